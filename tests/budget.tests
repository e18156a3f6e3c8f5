// Sifted queries that have a budget, using the package as a caller would.

import random
import seachart { Budget, Builder, Chart, Feature, Kind, Point, Rect, Zoom, ZoomRange }
import sim
import tasks
import ./charts

const view = Rect { min_x: 0, min_y: 0, max_x: 10, max_y: 10 }
const spot = Rect.at(Point { x: 5, y: 5 })

// They're all in one place, so they come in this order.
fn five_features() -> List<u8> {
  var builder = Builder.new()
  builder.add(:buoy, spot, "A", ZoomRange.new(12, 15))
  builder.add(:wreck, spot, "B")
  builder.add(:buoy, spot, "C")
  builder.add(:buoy, spot, "D")
  builder.add(:buoy, spot, "E", ZoomRange.new(12, 15))
  builder.pack()
}

// Returns what a display would show, with a + for "Zoom in for more".
fn shown(file: [u8], zoom: Zoom, kinds: [Kind], budget: Budget, within: Rect = view) -> Text {
  results = Chart.open(file).sift(within, zoom, kinds, budget)
  var text = ""
  for found in results { text.add(found.bytes.utf8_lossy()) }
  if results.left_anything_out() { text + "+" } else { text }
}

test "a budget that's too small gives the first results" {
  expect shown(five_features(), 12, Kind.all, 3) == "ABC+"
  expect shown(five_features(), 12, Kind.all, 4) == "ABCD+"
}

test "a budget that's large enough gives what no budget does" {
  expect shown(five_features(), 12, Kind.all, each(5, 1_000_000, Int.max_value())) == "ABCDE"

  file = five_features()
  results = Chart.open(file).sift(view, 12, Kind.all)
  expect results.map(found => found.bytes.utf8_lossy()).join("") == "ABCDE"
  expect not results.left_anything_out()
}

test "a hidden feature spends nothing" {
  expect shown(five_features(), 3, [:buoy], 2) == "CD"
  expect shown(five_features(), 3, [:buoy], 1) == "C+"
}

test "a budget may be 0" {
  beside = Rect { min_x: 6, min_y: 6, max_x: 10, max_y: 10 }
  expect shown(five_features(), 12, Kind.all, 0) == "+"
  expect shown(five_features(), 12, [], 0) == ""
  expect shown(five_features(), 12, Kind.all, 0, beside) == ""
}

test "a query tells the same before, during and after its results" {
  file = five_features()
  budget = each(0..=6)
  var results = Chart.open(file).sift(view, 12, Kind.all, budget)
  for n in 0..8 {
    expect results.left_anything_out() == (budget < 5)
    expect (results.next() is not none) == (n < min(budget, 5))
  }
}

test "a query that's copied partway carries on in each copy" {
  var builder = Builder.new()
  for n in 0..40 {
    builder.add(:buoy, spot, "{n}", is_danger: n == 17 or n == 39)
  }

  file = builder.pack()
  results = Chart.open(file).sift(view, 0, Kind.all, 5)
  expect results.map(found => found.bytes.utf8_lossy()) == ["0", "1", "2", "17", "39"]

  var original = copy results
  for name in ["0", "1"] { expect (try original.next()).bytes == name.bytes }

  var copied = copy original
  for name in ["2", "17", "39"] { expect (try copied.next()).bytes == name.bytes }
  for name in ["2", "17", "39"] { expect (try original.next()).bytes == name.bytes }
  expect copied.next() is none and original.next() is none
  expect copied.left_anything_out() and original.left_anything_out()
}

test "a plain query leaves nothing out" {
  file = five_features()
  expect not Chart.open(file).query(view).left_anything_out()
}

fn count_within(budget: Int) -> Int {
  file = five_features()
  Chart.open(file).sift(view, 12, Kind.all, budget).count()
}

test "a budget below 0 panics" {
  sim.allow_panics(1)
  expect tasks.isolated(() => count_within(1)) == 1
  expect tasks.isolated(() => count_within(-1)) fails _
}

test "each piece of a contour spends one" {
  var builder = Builder.new()
  builder.add_contour(charts.long_line(), "~")
  file = builder.pack()
  chart = Chart.open(file)
  pieces = chart.sift(Rect.everywhere(), 0, Kind.all).list()
  expect pieces.size == 4
  expect chart.sift(Rect.everywhere(), 0, Kind.all, budget: 3).list() == pieces[..3]
  expect chart.sift(Rect.everywhere(), 0, Kind.all, budget: 4).list() == pieces
  expect shown(file, 0, Kind.all, 3, Rect.everywhere()) == "~~~+"
  expect shown(file, 0, Kind.all, 4, Rect.everywhere()) == "~~~~"
}

test "an old chart takes a budget" {
  var builder = Builder.new()
  builder.add(:buoy, spot, "A")
  builder.add(:wreck, spot, "B")
  builder.add(:buoy, spot, "C")
  file = charts.as_old(builder.pack())
  expect shown(file, 0, Kind.all, 2) == "AB+"
  expect shown(file, 0, [:buoy], 2) == "AC"
}

test "a danger spends the budget wherever it lies, and comes even if that's overspent" {
  var builder = Builder.new()
  builder.add(:wreck, spot, "X", is_danger: true)
  builder.add(:buoy, spot, "a")
  builder.add(:wreck, spot, "Y", is_danger: true)
  builder.add(:buoy, spot, "b")
  builder.add(:wreck, spot, "Z", ZoomRange.new(15, 15), is_danger: true)
  file = builder.pack()
  (budget, expected) =
    each((0, "XYZ+"), (1, "XYZ+"), (2, "XYZ+"), (3, "XYZ+"), (4, "XaYZ+"), (5, "XaYbZ"))

  expect shown(file, 0, Kind.all, budget) == expected
  expect shown(file, 0, [], budget) == "XYZ"
}

// C, E and F are dangers, and F is outside the usual view.
fn buoys_and_dangers() -> List<u8> {
  var builder = Builder.new()
  builder.add(:buoy, spot, "A")
  builder.add(:buoy, spot, "B")
  builder.add(:wreck, spot, "C", ZoomRange.new(12, 15), is_danger: true)
  builder.add(:buoy, spot, "D")
  builder.add(:wreck, spot, "E", is_danger: true)
  builder.add(:wreck, Rect.at(Point { x: 50, y: 50 }), "F", is_danger: true)
  builder.pack()
}

test "dangers spend the budget first, and the rest goes to the first of the others" {
  (budget, expected) = each((3, "ACE+"), (4, "ABCE+"), (5, "ABCDE"))
  expect shown(buoys_and_dangers(), 12, Kind.all, budget) == expected
}

test "if the dangers leave nothing, only they come" {
  expect shown(buoys_and_dangers(), 12, Kind.all, each(0, 1, 2)) == "CE+"
  expect shown(buoys_and_dangers(), 12, [], 1) == "CE"
}

test "a danger spends the budget whatever its kind and range" {
  expect shown(buoys_and_dangers(), 3, [:buoy], 3) == "ACE+"
}

test "a danger that only touches the view's corner spends the budget" {
  wider = Rect { min_x: 0, min_y: 0, max_x: 50, max_y: 50 }
  expect shown(buoys_and_dangers(), 12, Kind.all, 4, wider) == "ACEF+"
}

// The contour is a danger, in four pieces.
fn contour_and_buoys() -> List<u8> {
  var builder = Builder.new()
  builder.add_contour(charts.long_line(), "~", is_danger: true)
  for name in ["A", "B", "C"] { builder.add(:buoy, Rect.at(Point { x: 0, y: 0 }), name) }
  builder.pack()
}

test "each piece of a contour that's a danger spends the budget" {
  (budget, expected) = each((4, "~~~~+"), (5, "A~~~~+"), (7, "ABC~~~~"))
  expect shown(contour_and_buoys(), 0, Kind.all, budget, Rect.everywhere()) == expected
}

test "only the pieces in view spend a budget" {
  file = contour_and_buoys()
  pieces = Chart.open(file).query(Rect.everywhere()).filter(found => found.kind == :contour)
  (east, expected, piece_count) = each((31, "ABC~", 1), (32, "AB~~+", 2))
  within = Rect { min_x: 0, min_y: 0, max_x: i32(east), max_y: 0 }
  expect shown(file, 0, Kind.all, 4, within) == expected
  expect Chart.open(file).sift(within, 0, Kind.all, 4).filter(found => found.kind == :contour)
    == pieces.sorted_by(piece => piece.bounds.min_x)[..piece_count]
}

test "800 dangers among 7,000 buoys leave 200 of a budget of 1,000" {
  var builder = Builder.new(), rng = random.new(1)
  for n in 0..7000 {
    place = Point { x: i32(rng.below(10_000)), y: i32(rng.below(10_000)) }
    builder.add(:buoy, Rect.at(place), "{n}", is_danger: n < 800)
  }

  file = builder.pack()
  chart = Chart.open(file)
  results = chart.sift(Rect.everywhere(), 0, Kind.all, 1000)
  expect results.count() == 1000
  expect results.filter(found => not found.is_danger)
    == chart.query(Rect.everywhere()).filter(found => not found.is_danger)[..200]
  expect results.left_anything_out()
}

test "no budget hides a lone danger, wherever it is in the file" {
  for place in 0..290 {
    var builder = Builder.new()
    for n in 0..290 { builder.add(:wreck, spot, "{n}", is_danger: n == place) }
    file = builder.pack()
    for budget in [0, 1, 16, 256, place, place + 1] {
      results = Chart.open(file).sift(view, 0, Kind.all, budget)
      expect results.filter(found => found.is_danger).map(found => found.bytes.utf8_lossy())
        == ["{place}"]
    }
  }
}

// Strikes out the last result that isn't a danger, until the rest fit or they're all dangers.
fn spent_by_hand(results: [Feature], budget: Budget) -> List<Feature> {
  var kept = copy results
  for n in reverse 0..results.size {
    if kept.size > budget and not results[n].is_danger { _ = kept.remove(n) }
  }

  kept
}

fn expect_spends_as_by_hand(edit rng: random.Rng, chart: Chart, within: Rect) {
  for _ in 0..8 {
    (zoom, kinds) = (rng.below(16), Kind.all.filter(_ => rng.chance(0.8)))
    all = chart.sift(within, zoom, kinds).list()
    for budget in [0, 16, 256, rng.below(all.size + 1), max(all.size - 1, 0), all.size] {
      results = chart.sift(within, zoom, kinds, budget)
      expect results.list() == spent_by_hand(all, budget)
      expect results.left_anything_out() == (results.count() < all.size)
    }
  }
}

fn expect_any_chart_spends_as_by_hand(count: Size, odd_share: F64, seed: Int) {
  var rng = random.new(seed)
  file = charts.any_chart(edit rng, count, odd_share)
  for within in [Rect.everywhere(), charts.any_rect(edit rng, 60)] {
    expect_spends_as_by_hand(edit rng, Chart.open(file), within)
    expect_spends_as_by_hand(edit rng, Chart.open(charts.as_old(file)), within)
  }
}

test "in any chart, old or new, a budget is spent as by hand" (count: u8, odd_bits: u8, seed: Int) {
  expect_any_chart_spends_as_by_hand(2 * Int(count), 1.0 / F64(1 << (odd_bits % 8)), seed)
}

test "a budget is spent as by hand if the last nodes are full, nearly full or nearly empty" {
  count = each(0, 1, 15, 16, 17, 255, 256, 257, 4095, 4096, 4097, 4096 + 257)
  expect_any_chart_spends_as_by_hand(count, each(0.02, 1.0), count)
}
