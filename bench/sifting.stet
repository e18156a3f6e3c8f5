// Times sifted views of a whole chart of two million features, of which a scattered thousand show.
// Exits with 1 if an answer is wrong, or if a view takes a millisecond.

import random
import seachart { Builder, Chart, Kind, Rect, ZoomRange }
import ./measure { Missed, time_redraws }
import ./sea { feature_count }

const shown_count = 1000

// Every view is at this level, with wrecks alone.
const zoom = 3

type Hiding = by_level | by_kind | some_by_each | all_but_dangers

// Returns a feature's kind and range, and whether it's a danger.
fn Hiding.feature(self, id: Int, is_shown: Bool) -> (Kind, ZoomRange, Bool) {
  (always, close_in) = (ZoomRange.all(), ZoomRange.new(12, 15))
  if is_shown and self != :all_but_dangers { return (:wreck, always, false) }
  match self {
    :by_level => (:wreck, if id % 2 == 0 { close_in } else { ZoomRange.new(0, zoom - 1) }, false)
    :by_kind => (if id % 2 == 0 { :buoy } else { :contour }, always, false)
    :some_by_each => if id % 2 == 0 { (:buoy, always, false) } else { (:wreck, close_in, false) }
    :all_but_dangers => (:buoy, close_in, is_shown)
  }
}

// A feature's bytes are its id.
fn make_up(edit rng: random.Rng, hiding: Hiding, shown: Set<Int>) -> List<u8> {
  var builder = Builder.new()
  for id in 0..feature_count {
    place = sea.north_east(edit rng)
    (kind, range, is_danger) = hiding.feature(id, shown.has(id))
    builder.add(kind, Rect.at(place), u32(id).le_bytes(), range, is_danger)
  }

  builder.pack()
}

// Returns the time that a view takes, including a read of each result's bytes.
fn time_view(chart: Chart, shown: Set<Int>) -> Duration {
  var ids = List<Int>()
  ids.reserve(shown_count)
  start = Clock.monotonic()
  for found in chart.sift(Rect.everywhere(), zoom, [:wreck]) { ids.push(found.bytes.load_le32(0)) }
  time = Clock.monotonic() - start
  if ids.sorted() != shown.keys().sorted() { fail Missed { what: "the wrong features show" } }
  time
}

fn main() {
  var rng = random.new(1)
  for hiding in Hiding.all {
    // They're picked from the odd ids, which are the wrecks if half are buoys.
    var shown = Set<Int>()
    while shown.size < shown_count { shown.add(2 * rng.below(feature_count / 2) + 1) }
    file = make_up(edit rng, hiding, shown)
    chart = Chart.open(file)
    times = time_redraws(() => time_view(chart, shown))
    Console.print("hidden {hiding.name}: {times}")
    if times.median >= 1ms { fail Missed { what: "a sifted view is too slow" } }
  }
}
