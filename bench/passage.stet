// Times a chart's whole life: two million made-up features are added and packed, the file is opened
// 20 times, and a long passage redraws it 200,000 times. The times go to standard error, and the
// answers to standard output, so that `stet profile` can compare two builds.

import crc
import random
import seachart { Builder, Chart, Kind, Point, Rect }
import ./sea { anywhere, feature_count, near, square }

const harbour_count = 500
const open_count = 20
const redraw_count = 200_000
const harbour_width = 60_000

// How much of the sea is in view.
table Scale | width: Int {
  harbour   | 20_000
  open_sea  | 70_000
  coast     | 1_200_000
}

// A contour has a line, and the others have only a box.
data Supplied { kind: Kind, bounds: Rect, line: List<Point>, bytes: List<u8> }

fn far_from(edit rng: random.Rng, harbours: [Point]) -> Point {
  loop {
    place = anywhere(edit rng)
    if not harbours.any(harbour => square(harbour, 4 * harbour_width).has(place)) { return place }
  }
}

// Returns a line of 3 to 3,000 points, which is as likely to have tens as hundreds.
fn wander(edit rng: random.Rng, start: Point, max_size: Int) -> List<Point> {
  size = min((3.0 * F64(1000).pow(rng.float())).to_int() else panic("it's under 3,000"), max_size)
  var line: List<Point> = [start]
  for i in 1..size { line.push(near(edit rng, line[i - 1], 600)) }
  line
}

// Three in five are in a harbour. Few are contours, but their pieces are a third of the features.
fn make_up(edit rng: random.Rng, harbours: [Point], room: Int) -> Supplied {
  place = if rng.chance(0.6) {
    near(edit rng, harbours[rng.below(harbours.size)], harbour_width)
  } else {
    anywhere(edit rng)
  }

  bytes = rng.bytes(rng.between(5, 100))
  if rng.chance(0.035) {
    line = wander(edit rng, place, 32 * room + 1)
    Supplied { kind: :contour, bounds: Rect.at(place), line, bytes }
  } else if rng.chance(0.5) {
    Supplied { kind: :buoy, bounds: Rect.at(place), line: [], bytes }
  } else {
    bounds = Rect.spanning(place, near(edit rng, place, 1000))
    Supplied { kind: :wreck, bounds, line: [], bytes }
  }
}

// The features are made up a batch at a time, so that neither their time nor their memory counts.
fn build(edit rng: random.Rng, harbours: [Point]) -> List<u8> {
  var builder = Builder.new(), room = feature_count, adding = 0s
  while room > 0 {
    var batch = List<Supplied>()
    while room > 0 and batch.size < 1000 {
      feature = make_up(edit rng, harbours, room)
      room -= max((feature.line.size - 1).ceil_div(32), 1)
      batch.push(feature)
    }

    start = Clock.monotonic()
    for feature in batch {
      if feature.kind == :contour {
        builder.add_contour(feature.line, feature.bytes)
      } else {
        builder.add(feature.kind, feature.bounds, feature.bytes)
      }
    }

    adding += Clock.monotonic() - start
  }

  start = Clock.monotonic()
  file = builder.pack()
  Log.line("add: {adding.ms()} ms")
  Log.line("pack: {(Clock.monotonic() - start).ms()} ms")
  file
}

// The passage is made of legs of some 25 redraws. Each leg jumps to a new place and scale, and then
// moves a fiftieth of the view at a time.
fn plan_passage(edit rng: random.Rng, harbours: [Point]) -> List<(Scale, List<Rect>)> {
  var legs = List<(Scale, List<Rect>)>(), left = redraw_count
  while left > 0 {
    scale: Scale = match legs.size % 100 {
      0 => :coast
      n if n % 10 == 5 => :open_sea
      else => :harbour
    }

    var centre = if scale == :open_sea {
      far_from(edit rng, harbours)
    } else {
      near(edit rng, harbours[rng.below(harbours.size)], harbour_width / 2)
    }

    heading = near(edit rng, Point { x: 0, y: 0 }, scale.width / 25)
    views = List.filled_by(min(rng.between(1, 49), left), _ => {
      centre = Point { x: centre.x + heading.x, y: centre.y + heading.y }
      square(centre, scale.width)
    })

    left -= views.size
    legs.push((scale, views))
  }

  legs
}

data Tally { views: Int = 0, results: Int = 0, digest: Int = 0, time: Duration = 0s }

// Reads every result's kind, box, bytes and points. The digest depends on the results' order.
fn Tally.redraw(edit self, chart: Chart, view: Rect) {
  var results = 0, digest = @digest
  for feature in chart.query(view) {
    box = feature.bounds
    var sum = Int(feature.kind) + box.min_x + box.min_y + box.max_x + box.max_y
    for byte in feature.bytes { sum +%= Int(byte) }
    for point in feature.points() { sum +%= Int(point.x) - point.y }
    digest = digest *% 31 +% sum
    results += 1
  }

  @views += 1
  @results += results
  @digest = digest
}

fn sail(chart: Chart, legs: [(Scale, List<Rect>)]) {
  var tallies = Scale.all.map(_ => Tally {})
  for (scale, views) in legs {
    edit tally = tallies[Int(scale)]
    start = Clock.monotonic()
    for view in views { tally.redraw(chart, view) }
    tally.time += Clock.monotonic() - start
  }

  for scale in Scale.all {
    tally = tallies[Int(scale)]
    each_has = tally.results / tally.views
    Console.print("{scale.name}: {tally.views} views of {each_has} features, digest {tally.digest}")
  }

  Log.line("harbour views: {tallies[Int(Scale.harbour)].time.ms()} ms")
  Log.line("open sea views: {tallies[Int(Scale.open_sea)].time.ms()} ms")
  Log.line("coast views: {tallies[Int(Scale.coast)].time.ms()} ms")
}

fn main() {
  var rng = random.new(1)
  harbours = List.filled_by(harbour_count, _ => anywhere(edit rng))
  file = build(edit rng, harbours)
  Console.print("{file.size.with_commas()} bytes, CRC {crc.crc32(0, file).hex(8)}")

  start = Clock.monotonic()
  for _ in 1..open_count { _ = Chart.open(file) }
  chart = Chart.open(file)
  Log.line("open {open_count} times: {(Clock.monotonic() - start).ms()} ms")
  Console.print("{chart.count().with_commas()} features")

  sail(chart, plan_passage(edit rng, harbours))
}
