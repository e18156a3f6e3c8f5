// Compares queries with a full scan of what was supplied, using the package as a caller would.

import random
import seachart { Builder, Chart, Kind, Point, Rect }
import ./charts

data Supplied { kind: Kind, bounds: Rect, bytes: List<u8> }

fn pack(features: [Supplied]) -> List<u8> {
  var builder = Builder.new()
  for feature in features { builder.add(feature.kind, feature.bounds, feature.bytes) }
  builder.pack()
}

// This is written without the package's own test for touching.
fn full_scan(features: [Supplied], view: Rect) -> List<Supplied> {
  features.filter(feature => {
    box = feature.bounds
    max(box.min_x, view.min_x) <= min(box.max_x, view.max_x)
      and max(box.min_y, view.min_y) <= min(box.max_y, view.max_y)
  })
}

fn query(chart: Chart, view: Rect) -> List<Supplied> {
  chart.query(view).map(found => {
    Supplied { kind: found.kind, bounds: found.bounds, bytes: found.bytes }
  })
}

// Puts features in a standard order, and keeps any repeats.
fn in_order(features: [Supplied]) -> List<Supplied> {
  features.sorted_by(feature => {
    box = feature.bounds
    (feature.bytes[..], Int(feature.kind), box.min_x, box.min_y, box.max_x, box.max_y)
  })
}

fn expect_full_scans(features: [Supplied], views: [Rect]) {
  file = pack(features)
  chart = Chart.open(file)
  expect chart.count() == features.size
  expect in_order(query(chart, Rect.everywhere())) == in_order(features)
  for view in views {
    expect in_order(query(chart, view)) == in_order(full_scan(features, view))
  }
}

fn expect_full_scans_of_random_chart(count: Size, seed: Int) {
  var rng = random.new(seed)
  features = List.filled_by(count, i => Supplied {
    kind: Kind.all[rng.below(3)],
    bounds: charts.any_rect(edit rng, 6),
    bytes: concat(["{i}", rng.bytes(i % 5)]),
  })

  views = List.filled_by(8, _ => charts.any_rect(edit rng, 40))
  expect_full_scans(features, views + [Rect.at(Point { x: 0, y: 0 })])
}

test "a view has what touches it, even at a corner" {
  var builder = Builder.new()
  builder.add(:buoy, Rect.at(Point { x: 10, y: 10 }), "on the corner")
  builder.add(:buoy, Rect.at(Point { x: 11, y: 10 }), "just outside")
  builder.add(:wreck, Rect { min_x: -5, min_y: 4, max_x: 15, max_y: 6 }, "right across")
  file = builder.pack()
  view = Rect { min_x: 0, min_y: 0, max_x: 10, max_y: 10 }
  expect Chart.open(file).query(view).map(found => found.bytes.utf8_lossy()).sorted()
    == ["on the corner", "right across"]
}

test "any features and views match a full scan" (features: List<Supplied>, views: List<Rect>) {
  expect_full_scans(features, views + features.map(feature => feature.bounds))
}

test "a crowded chart matches a full scan" (count: u8, seed: Int) {
  expect_full_scans_of_random_chart(3 * Int(count), seed)
}

test "every size up to three levels matches a full scan" {
  for count in 0..=290 { expect_full_scans_of_random_chart(count, count) }
}

test "a last node that's full, nearly full or nearly empty matches a full scan, on four levels" {
  count = each(4095, 4096, 4097, 4096 + 17, 4096 + 257)
  expect_full_scans_of_random_chart(count, count)
}

test "features at the limits of the plane match a full scan" {
  limits = [i32.min_value(), -1, 0, i32.max_value()]
  points = limits.flat_map(x => limits.map(y => Point { x, y }))
  boxes = points.flat_map(a => points.map(b => Rect.spanning(a, b)))
  features = boxes.map(bounds => Supplied { kind: :wreck, bounds, bytes: [] })
  expect_full_scans(features, Set.of(boxes).keys())
}

test "coordinates don't wrap at 180 degrees" {
  var builder = Builder.new()
  builder.add(:buoy, Rect.at(Point { x: 0, y: 0 }), "Greenwich")
  builder.add(:wreck, Rect.at(Point { x: 179_950_000, y: 0 }), "Reef", is_danger: true)
  file = builder.pack()
  chart = Chart.open(file)
  (far_x, name) = each((-179_900_000, "Greenwich"), (180_100_000, "Reef"))
  view = Rect.spanning(Point { x: 179_900_000, y: 0 }, Point { x: i32(far_x), y: 0 })
  expect chart.query(view).map(found => found.bytes.utf8_lossy()) == [name]
  expect chart.sift(view, 0, Kind.all).list() == chart.query(view).list()
}

test "identical features are each returned" {
  buoy = Supplied { kind: :buoy, bounds: Rect.at(Point { x: 3, y: 4 }), bytes: [7] }
  expect_full_scans(List.filled(300, buoy), [buoy.bounds])
}

test "queries don't disturb each other, and one that has ended stays ended" {
  bounds = Rect.at(Point { x: 1, y: 1 })
  file = pack(List.filled_by(40, i => Supplied { kind: :buoy, bounds, bytes: [u8(i)] }))
  chart = Chart.open(file)
  var slow = chart.query(bounds)
  for i in 0..40 {
    expect (try slow.next()).bytes == [u8(i)]
    expect chart.query(bounds).count() == 40
  }

  expect slow.next() is none and slow.next() is none
}
