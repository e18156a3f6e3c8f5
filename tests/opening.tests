// Which files open, and what a refusal says. Opening is compared with the plain checks, down to the
// offset that a refusal names.

import crc
import random
import seachart { Builder, Chart, Kind, Point, Query, Rect }
import ./charts { sealed }
import ./checks { refusal }
import ./plain
import /src/format { Layout }
import /src/skim { skim }

fn any_point(edit rng: random.Rng) -> Point {
  Point { x: i32(rng.between(-99, 99)), y: i32(rng.between(-99, 99)) }
}

// It has every sort of record, and about a quarter of them have points.
fn chart_with_lines(edit rng: random.Rng, count: Size, is_old: Bool) -> List<u8> {
  var builder = Builder.new()
  for _ in 0..count {
    bytes = rng.bytes(rng.below(4))
    (range, is_danger) = (charts.any_range(edit rng), rng.chance(0.05))
    line = List.filled_by(rng.between(1, 33), _ => any_point(edit rng))
    match rng.below(4) {
      0 => builder.add_contour(line, bytes, range, is_danger)
      1 => builder.add(:buoy, Rect.at(line[0]), bytes, range, is_danger)
      2 => builder.add(:wreck, Rect.spanning(line[0], any_point(edit rng)), bytes, range, is_danger)
      else => builder.add(:contour, Rect.at(line[0]), bytes, range, is_danger)
    }
  }

  file = builder.pack()
  if is_old { charts.as_old(file) } else { file }
}

const spot = Rect.at(Point { x: 5, y: 5 })

fn one_buoy() -> List<u8> {
  var builder = Builder.new()
  builder.add(:buoy, spot, "A")
  builder.pack()
}

test "a chart that's stored as a feature of another opens where it lies" {
  var builder = Builder.new()
  builder.add(:buoy, spot, "x")
  builder.add(:wreck, spot, one_buoy())
  file = builder.pack()
  expect one_buoy().size == 315 and file.size == 640

  wrecks = Chart.open(file).sift(Rect.everywhere(), 0, [:wreck]).list()
  expect wrecks.size == 1
  inner = Chart.open(wrecks[0].bytes)
  expect inner.query(Rect.everywhere()).map(found => found.bytes.utf8_lossy()) == ["A"]
}

fn words_of_refusal(file: [u8]) -> Text {
  if refusal(file) is some(reason) { "{reason}" } else { "it opens" }
}

test "each refusal prints its own words" {
  file = one_buoy()
  expect words_of_refusal("GIF89a") == "this isn't a chart file"
  expect words_of_refusal(file[..314]) == "the chart file is cut short"
  expect words_of_refusal([]) == "the chart file is cut short"
  expect words_of_refusal(file + file) == "there's more data after the end of the chart"
  expect words_of_refusal(file[..314] + ['B']) == "the chart file is damaged: its checksum is wrong"
  expect words_of_refusal(file[..8] + [3] + file[9..])
    == "the chart's format is version 3, which isn't supported"
}

fn names_and_boxes(results: Query) -> List<(Text, Rect)> {
  results.map(found => (found.bytes.utf8_lossy(), found.bounds))
}

test "a sound file that's out of Hilbert order opens, and is read in its own order" {
  (a, b) = (Rect.at(Point { x: 0, y: 0 }), Rect.at(Point { x: -1, y: -1 }))
  var builder = Builder.new()
  builder.add(:buoy, a, "A")
  builder.add(:buoy, b, "B")
  var file = builder.pack()
  expect names_and_boxes(Chart.open(file).query(Rect.everywhere())) == [("B", b), ("A", a)]

  layout = Layout.new(2)
  format.store_box(edit file, layout.box_at(0, 0), a)
  format.store_box(edit file, layout.box_at(0, 1), b)
  file.swap(layout.records_start(), layout.records_start() + 1)
  swapped = sealed(file)
  chart = Chart.open(swapped)
  expect names_and_boxes(chart.query(Rect.everywhere())) == [("A", a), ("B", b)]

  results = chart.sift(Rect.everywhere(), 0, Kind.all, budget: 1)
  expect names_and_boxes(results) == [("A", a)] and results.left_anything_out()
}

test "the fast pass vouches for every full leaf of a sound file" {
  var rng = random.new(1)
  count = each(17, 31, 32, 33, 64, 255, 256, 257, 600, 5000)
  is_old = each(false, true)
  file = chart_with_lines(edit rng, count, is_old)
  skimmed = skim(file, Layout.new(count, has_tags: not is_old))
  expect skimmed.sound_leaves == count / 16 and skimmed.checksum == crc.crc32c(0, file[16..])
}

test "whichever byte is changed, the answer is the plain one" {
  var rng = random.new(2)
  file = chart_with_lines(edit rng, 32, is_old: each(false, true))
  change = each(u8(1), 128, 255)
  for at in 0..file.size {
    var changed = copy file
    changed[at] +%= change
    expect refusal(changed) == plain.refusal(changed)
    changed = sealed(changed)
    expect refusal(changed) == plain.refusal(changed)
  }
}

test "a larger file with several bytes changed gets the plain checks' answer" (
  count: u8,
  seed: Int,
) {
  var rng = random.new(seed)
  file = chart_with_lines(edit rng, 2 * Int(count), is_old: each(false, true))
  for _ in 0..8 {
    var changed = copy file
    for _ in 0..rng.below(4) { changed[rng.below(file.size)] ^= u8(1) << rng.below(8) }
    expect refusal(changed) == plain.refusal(changed)
    changed = sealed(changed)
    expect refusal(changed) == plain.refusal(changed)
  }
}

// Another writer may make pieces of up to 255 points. Here the first of 17 features is one.
fn with_long_piece(line: [Point]) -> List<u8> {
  var builder = Builder.new(), bytes = List<u8>()
  for point in line {
    bytes.put_le32(u32.wrap(point.x))
    bytes.put_le32(u32.wrap(point.y))
  }

  for _ in 0..17 {
    builder.add(:contour, Rect.spanning(line[0], line[line.size - 1]), bytes)
  }

  var file = builder.pack()
  file[Layout.new(17).entry_at(0) + 7] = u8(line.size)
  sealed(file)
}

test "any point of a piece of any length is refused if it strays from its box" {
  size = if each(true, false) { each(1..=40) } else { 255 }
  var file = with_long_piece(List.filled_by(size, i => Point { x: i32(i), y: i32(-i) }))
  layout = Layout.new(17)
  expect refusal(file) is none and skim(file, layout).sound_leaves == 1
  for at in layout.records_start()..layout.records_start() + 8 * size by 4 {
    for stray in [-300, 300] {
      var changed = copy file
      changed.store_le32(at, u32.wrap(stray))
      expect refusal(sealed(changed)) == :inconsistent(layout.entry_at(0))
    }
  }
}
