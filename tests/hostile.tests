// Changes bytes of a file and then mends its checksum, as only a faulty or hostile writer would.

import random
import seachart { Builder, Chart, Point, Rect, ZoomRange }
import ./charts
import ./checks

fn sample() -> List<u8> {
  var builder = Builder.new()
  for i in 0..20 {
    corner = Point { x: i32(7 * i - 70), y: i32(i * i % 23 - 11) }
    builder.add(:buoy, Rect.at(corner), "{i}", ZoomRange.new(i / 2, 11), is_danger: i == 7)
    builder.add(:wreck, Rect.spanning(corner, Point { x: corner.x + 9, y: 0 }), "")
  }

  builder.add_contour(List.filled_by(40, i => Point { x: i32(i), y: i32(i % 3) }), "5 m")
  builder.pack()
}

// Returns whether the file was accepted.
fn expect_refused_or_sound(take changed: List<u8>) -> Bool {
  file = charts.sealed(changed)
  chart = Chart.open(file) catch _ { return false }
  everything = chart.query(Rect.everywhere()).list()
  expect everything.size == chart.count()
  expect checks.sifts_as_by_hand(chart, Rect.everywhere())
  for feature in everything {
    expect feature.points().all(point => feature.bounds.has(point))

    // A parent that's too small would hide a feature from one of its own corners.
    box = feature.bounds
    for corner in [Point { x: box.min_x, y: box.min_y }, Point { x: box.max_x, y: box.max_y }] {
      expect chart.query(Rect.at(corner)).count()
        == everything.count(other => other.bounds.has(corner))
    }
  }

  true
}

test "whichever byte is changed, the file is refused or its queries are still exact" {
  file = sample()
  var accepted = 0
  for at in 0..file.size {
    var changed = copy file
    changed[at] +%= 1
    accepted += Int(expect_refused_or_sound(changed))
  }

  // Some changes give another valid chart, such as one to a buoy's name.
  expect 0 < accepted < file.size
}

test "a file with several bytes changed is refused, or its queries are still exact" (seed: Int) {
  var rng = random.new(seed), file = sample()
  for _ in 0..20 {
    var changed = copy file
    for _ in 0..=rng.below(3) { changed[rng.below(file.size)] = u8(rng.below(256)) }

    // Building on each accepted change reaches files that are far from the sample.
    if expect_refused_or_sound(changed) { file = changed }
  }

  expect expect_refused_or_sound(file)
}

test "an old or a new chart is refused if it's cut short anywhere" {
  file = each(charts.approach(), charts.old_bay())
  for size in 0..file.size { expect Chart.open(file[..size]) fails :truncated }
}

test "with any byte at any other value it's refused, or with its checksum mended sifts as by hand" {
  set_time_limit(120s)
  file = each(charts.approach(), charts.old_bay())
  var accepted = 0
  for at in 0..file.size {
    for change in 1..=255 {
      var changed = copy file
      changed[at] +%= u8(change)
      expect Chart.open(changed) fails _

      changed = charts.sealed(changed)
      chart = Chart.open(changed) catch _ { continue }
      expect checks.sifts_as_by_hand(chart, Rect.everywhere())
      expect checks.sifts_as_by_hand(chart, Rect { min_x: 0, min_y: 0, max_x: 39, max_y: 39 })
      accepted += 1
    }
  }

  expect accepted > 0
}
