// Ranges and marks, from adding a feature to getting it back.

import seachart { BadRange, Builder, Chart, Point, Rect, ZoomRange }
import ./charts
import ./plain

fn told(file: [u8]) -> List<Text> {
  Chart.open(file).query(Rect.everywhere()).map(found => {
    "{found.bytes.utf8_lossy()}: {found.range}{if found.is_danger { ", danger" } else { "" }}"
  })
}

test "each result tells its range and its mark" {
  expect told(charts.approach()).sorted() == [
    "Coarse: 0 to 7",
    "Fairway: 4 to 15",
    "Fine: 8 to 15",
    "Fine: 8 to 15",
    "Kestrel: 12 to 15, danger",
    "Marigold: 12 to 15",
    "No 2: 10 to 15",
    "Old: 0 to 15",
  ]
}

test "every range and mark comes back as it was given" {
  var builder = Builder.new(), given = List<(ZoomRange, Bool)>()
  for last in 0..=15 {
    for first in 0..=last {
      for is_danger in [false, true] {
        range = ZoomRange.new(first, last)
        builder.add(:wreck, Rect.everywhere(), "", range, is_danger)
        given.push((range, is_danger))
      }
    }
  }

  file = builder.pack()
  expect Chart.open(file).query(Rect.everywhere()).map(found => (found.range, found.is_danger))
    == given
}

test "every piece of a contour has its range and its mark" {
  var builder = Builder.new()
  builder.add_contour(charts.long_line(), "2 m", ZoomRange.new(15, 15), is_danger: true)
  expect told(builder.pack()) == List.filled(4, Text("2 m: 15 to 15, danger"))
}

test "a bad range is refused, and nothing is added" {
  var builder = Builder.new()
  place = Rect.at(Point { x: 0, y: 0 })
  var refused = List<BadRange>()
  builder.add(:buoy, place, "", ZoomRange.new(9, 8)) catch e { refused.push(e) }
  builder.add_contour(charts.long_line(), "", ZoomRange.new(0, 16)) catch BadRange(e) {
    refused.push(e)
  }

  expect refused == [BadRange { first: 9, last: 8 }, BadRange { first: 0, last: 16 }]

  builder.add(:buoy, place, "", ZoomRange.new(9, 9))
  file = builder.pack()
  expect Chart.open(file).count() == 1
}

test "an old chart opens, with the range 0 to 15 and no dangers" {
  expect told(charts.old_bay()) == ["5 m: 0 to 15", "No 2, red: 0 to 15", "Marigold: 0 to 15"]
}

test "the plain packer writes an old chart just as the package did" {
  line = [Point { x: 0, y: 0 }, Point { x: 80, y: 30 }]
  wreck = Rect { min_x: 400, min_y: 10, max_x: 470, max_y: 40 }
  features = plain.pieces(line, "5 m", ZoomRange.all(), false) + [
    plain.Feature { kind: :buoy, bounds: Rect.at(Point { x: 100, y: 90 }), bytes: "No 2, red" },
    plain.Feature { kind: :wreck, bounds: wreck, bytes: "Marigold" },
  ]

  expect plain.pack(features, version: 1) == charts.old_bay()
}
