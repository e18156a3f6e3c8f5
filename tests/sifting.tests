// Sifted queries, using the package as a caller would.

import random
import seachart { Builder, Chart, Feature, Kind, Point, Rect, Zoom, ZoomRange }
import ./charts
import ./checks

fn square(side: i32) -> Rect { Rect { min_x: 0, min_y: 0, max_x: side, max_y: side } }

fn names(file: [u8], view: Rect, zoom: Zoom, kinds: [Kind]) -> Text {
  Chart.open(file)
    .sift(view, zoom, kinds)
    .map(found => found.bytes.utf8_lossy())
    .sorted()
    .join(", ")
}

test "each level shows the features that have it in their range, and the danger" {
  file = charts.approach()
  (zoom, expected) = each(
    (3, "Coarse, Kestrel, Old"),
    (4, "Coarse, Fairway, Kestrel, Old"),
    (7, "Coarse, Fairway, Kestrel, Old"),
    (8, "Fairway, Fine, Fine, Kestrel, Old"),
    (12, "Fairway, Fine, Fine, Kestrel, Marigold, No 2, Old"),
    (15, "Fairway, Fine, Fine, Kestrel, Marigold, No 2, Old"),
  )

  expect names(file, square(100), zoom, Kind.all) == expected
  expect Chart.open(file).query(square(100)).count() == 8 and Chart.open(file).count() == 8
}

test "only the chosen kinds show, and the danger" {
  file = charts.approach()
  expect names(file, square(100), 12, [:buoy]) == "Fairway, Kestrel, No 2, Old"
  expect names(file, square(100), 12, [:wreck]) == "Kestrel, Marigold"
  expect names(file, square(100), 12, [:wreck, :wreck]) == "Kestrel, Marigold"
  expect names(file, square(100), 12, []) == "Kestrel"
}

test "a sifted result tells its range and its mark" {
  file = charts.approach()
  chart = Chart.open(file)
  kestrel = try chart.sift(square(100), 12, []).first()
  expect kestrel.range == ZoomRange.new(12, 15) and kestrel.is_danger
  buoy = try chart.sift(square(100), 12, [:buoy]).first_where(found => found.bytes == "Old".bytes)
  expect buoy.range == ZoomRange.new(0, 15) and not buoy.is_danger
}

test "a danger shows only if it touches the view" {
  expect names(charts.approach(), square(39), 0, []) == ""
  expect names(charts.approach(), square(40), 0, []) == "Kestrel"
}

fn close_contour(is_danger: Bool) -> List<u8> {
  var builder = Builder.new()
  builder.add_contour(charts.long_line(), "2 m", ZoomRange.new(15, 15), is_danger)
  builder.pack()
}

test "a contour's pieces show and hide together" {
  expect names(close_contour(false), square(100), 15, Kind.all) == "2 m, 2 m, 2 m, 2 m"
  expect names(close_contour(false), square(100), 14, Kind.all) == ""

  file = close_contour(true)
  expect Chart.open(file).sift(square(100), 0, []).map(piece => piece.range)
    == List.filled(4, ZoomRange.new(15, 15))
}

test "an old chart is sifted by kind" {
  file = charts.old_bay()
  chart = Chart.open(file)
  expect chart.sift(Rect.everywhere(), 0, [:buoy]).list() == [
    Feature {
      kind: :buoy,
      bounds: Rect.at(Point { x: 100, y: 90 }),
      bytes: "No 2, red",
      point_bytes: [],
      range: ZoomRange.new(0, 15),
      is_danger: false,
    },
  ]

  expect chart.sift(Rect.everywhere(), 0, []).count() == 0
}

fn expect_sifts_as_by_hand(count: Size, odd_share: F64, seed: Int) {
  var rng = random.new(seed)
  file = charts.any_chart(edit rng, count, odd_share)
  view = charts.any_rect(edit rng, 60)
  expect checks.sifts_as_by_hand(Chart.open(file), Rect.everywhere())
  expect checks.sifts_as_by_hand(Chart.open(file), view)
  expect checks.sifts_as_by_hand(Chart.open(charts.as_old(file)), view)
}

test "any chart, old or new, is sifted as by hand" (count: u8, odd_bits: u8, seed: Int) {
  expect_sifts_as_by_hand(2 * Int(count), 1.0 / F64(1 << (odd_bits % 8)), seed)
}

test "a chart whose last nodes are full, nearly full or nearly empty is sifted as by hand" {
  count = each(0, 1, 15, 16, 17, 255, 256, 257, 4095, 4096, 4097, 4096 + 257)
  expect_sifts_as_by_hand(count, each(0.003, 1.0), count)
}

test "a lone danger is found at every level, wherever it is in the file" {
  for place in 0..290 {
    var builder = Builder.new()
    for n in 0..290 {
      builder.add(:wreck, square(1), "{n}", ZoomRange.new(15, 15), n == place)
    }

    file = builder.pack()
    for zoom in 0..=15 { expect names(file, square(0), zoom, [:buoy]) == "{place}" }
  }
}
