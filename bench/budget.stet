// Times views of a whole chart of two million buoys with a budget of 1,000, on a new chart, an old
// one and two with scattered dangers. Exits with 1 if an answer is wrong, or if a view takes a
// millisecond.

import random
import seachart { Builder, Chart, Kind, Rect }
import ./measure { Missed, time_redraws }
import ./sea { feature_count }
import /src/format { Layout }

const budget = 1000

// A buoy's bytes are its id. The ids have nothing to do with the places, so dangers are scattered.
fn make_up(is_danger: fn(Int) -> Bool) -> List<u8> {
  var builder = Builder.new(), rng = random.new(1)
  for id in 0..feature_count {
    place = sea.north_east(edit rng)
    builder.add(:buoy, Rect.at(place), u32(id).le_bytes(), is_danger: is_danger(id))
  }

  builder.pack()
}

// Returns the file as it would have been packed before there were ranges, with no tags or
// summaries.
fn as_old(file: [u8]) -> List<u8> {
  layout = Layout.new(feature_count)
  var older = file[..layout.entries_end()] + file[layout.records_start()..]
  for index in 0..=feature_count {
    at = layout.entry_at(index)
    older.store_le64(at, older.load_le64(at) - u64(file.size - older.size))
  }

  older.store_le32(format.version_at, format.untagged_version)
  older.store_le64(format.file_size_at, u64(older.size))
  older.store_le32(format.checksum_at, format.checksum(older))
  older
}

// Returns the time that a view takes, including a read of each result's bytes, and asking whether
// anything was left out.
fn time_view(chart: Chart, expected: [u32]) -> Duration {
  var ids = List<u32>()
  ids.reserve(expected.size)
  start = Clock.monotonic()
  results = chart.sift(Rect.everywhere(), 0, Kind.all, budget)
  for found in results { ids.push(found.bytes.load_le32(0)) }
  has_more = results.left_anything_out()
  time = Clock.monotonic() - start
  if ids != expected { fail Missed { what: "the wrong features show" } }
  if not has_more {
    fail Missed { what: "it doesn't tell that something was left out" }
  }

  time
}

fn time_chart(name: Str, file: [u8]) {
  chart = Chart.open(file)
  all = chart.query(Rect.everywhere())
  for_others = budget - all.filter(found => found.is_danger).size
  var expected = List<u32>(), others = 0
  for found in all {
    if not found.is_danger { others += 1 }
    if found.is_danger or others <= for_others { expected.push(found.bytes.load_le32(0)) }
  }

  times = time_redraws(() => time_view(chart, expected))
  Console.print("{name}: {expected.size} results, {times}")
  if times.median >= 1ms { fail Missed { what: "a view with a budget is too slow" } }
}

fn main() {
  file = make_up(_ => false)
  time_chart("new", file)
  time_chart("with 800 dangers", make_up(id => id % 2500 == 0))
  time_chart("with 1,000 dangers", make_up(id => id < 1000))
  time_chart("old", as_old(file))
}
