// Packs two million made-up features, times queries and compares their answers with a full scan.
// Exits with 1 if an answer is wrong, or if packing or a harbour view is slower than the spec
// allows.

import random
import seachart { Builder, Chart, Kind, Point, Rect }
import ./measure { Missed }
import ./sea { anywhere, feature_count, near, sea_width, square }

// A harbour is some 3 km across.
const harbour_width = 30_000

data Supplied { kind: Kind, bounds: Rect }

fn record(id: Int) -> Text { "{id} is made up" }

// Half of the features crowd into the harbours, and the rest are spread over the sea.
fn make_up(edit rng: random.Rng, harbours: [Point], edit builder: Builder) -> List<Supplied> {
  List.filled_by(feature_count, id => {
    place = if rng.chance(0.5) {
      near(edit rng, harbours[rng.below(harbours.size)], 2 * harbour_width)
    } else {
      anywhere(edit rng)
    }

    kind = Kind.all[rng.below(3)]
    bounds = match kind {
      :buoy => Rect.at(place)
      :wreck => Rect.spanning(place, near(edit rng, place, 2000))
      :contour => return Supplied { kind, bounds: add_contour(edit rng, place, id, edit builder) }
    }

    builder.add(kind, bounds, record(id))
    Supplied { kind, bounds }
  })
}

// Adds a contour that's short enough to be one piece, and returns its box.
fn add_contour(edit rng: random.Rng, start: Point, id: Int, edit builder: Builder) -> Rect {
  var line: List<Point> = [start], bounds = Rect.at(start)
  for i in 0..rng.between(1, 32) {
    line.push(near(edit rng, line[i], 1000))
    bounds = bounds.union(Rect.at(line[i + 1]))
  }

  builder.add_contour(line, record(id))
  bounds
}

fn full_scan(supplied: [Supplied], view: Rect) -> List<Int> {
  var ids = List<Int>()
  for id, feature in supplied {
    if feature.bounds.touches(view) { ids.push(id) }
  }

  ids
}

fn check_view(chart: Chart, supplied: [Supplied], view: Rect) {
  var ids = List<Int>()
  for found in chart.query(view) {
    id = found.bytes.cut(' ').0.to_int() else fail Missed { what: "a record has no id" }
    if found.bytes != record(id).bytes
        or supplied[id] != Supplied { kind: found.kind, bounds: found.bounds } {
      fail Missed { what: "feature {id} has changed" }
    }

    ids.push(id)
  }

  if ids.sorted() != full_scan(supplied, view) {
    fail Missed { what: "{view} differs from a full scan" }
  }
}

// Returns the mean time of a query, including a read of each result's box and first byte.
fn time_views(name: Str, chart: Chart, views: [Rect]) -> Duration {
  var results = 0, digest = 0
  start = Clock.monotonic()
  for view in views {
    for found in chart.query(view) {
      results += 1
      digest +%= Int(found.bytes[0]) + found.bounds.min_x
    }
  }

  total = Clock.monotonic() - start
  micros = (total.float_seconds() * 1e6 / F64(views.size)).to_fixed(1)
  Console.print("{name}: {micros} us for {results / views.size} features (digest {digest})")
  total / views.size
}

fn main() {
  var rng = random.new(1), builder = Builder.new()
  harbours = List.filled_by(1000, _ => anywhere(edit rng))
  start = Clock.monotonic()
  supplied = make_up(edit rng, harbours, edit builder)
  added = Clock.monotonic()
  file = builder.pack()
  packed = Clock.monotonic()
  chart = Chart.open(file)
  opened = Clock.monotonic()
  Console.print("make up and add {chart.count().with_commas()} features: {(added - start).ms()} ms")
  Console.print("pack {file.size / 1_000_000} MB: {(packed - added).ms()} ms")
  Console.print("open: {(opened - packed).ms()} ms")

  in_harbour = harbours.map(centre => square(centre, harbour_width))
  at_sea = List.filled_by(10_000, _ => square(anywhere(edit rng), harbour_width))
  coasts = harbours[..100].map(centre => square(centre, sea_width / 10))
  harbour_time = time_views("a new harbour", chart, in_harbour)
  _ = time_views("the same harbour again", chart, List.filled(1000, in_harbour[0]))
  _ = time_views("open sea", chart, at_sea)
  _ = time_views("a coast", chart, coasts)
  _ = time_views("everything", chart, List.filled(5, Rect.everywhere()))

  views = in_harbour[..50] + at_sea[..50] + coasts[..5] + [Rect.everywhere()]
  for view in views { check_view(chart, supplied, view) }
  Console.print("{views.size} views match a full scan")

  if packed - added > 10s { fail Missed { what: "packing is too slow" } }
  if harbour_time > 500us { fail Missed { what: "a harbour view is too slow" } }
}
