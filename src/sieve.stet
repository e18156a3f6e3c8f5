// Decides what a sifted query shows, by summaries.
//
// A summary is a u64 that says when a feature shows, or when anything under a node does
// (format.stet). A query wants some of its bits, and skips whatever has none of them. There are
// bits for each kind at each zoom level, since a mask of kinds and a mask of levels couldn't skip a
// node in which some features are hidden by their kind and the rest by their range.

import ./format { Count, Kind, Layout, Level, node_slots }
import ./model
import ./zoom { Zoom }

const bits_per_kind = 16
const danger_bit = 48

// Returns the bits that a query wants. The one for dangers is always among them.
pub fn wanted(zoom: Zoom, kinds: [Kind]) -> u64 {
  var bits = u64(1) << danger_bit
  for kind in kinds { bits |= u64(1) << (bits_per_kind * Int(kind) + zoom) }
  bits
}

// It's only of use for a sound entry and tag, but takes any, so that a loop needs no branches.
pub inline fn feature_summary(entry: u64, tag: u16) -> u64 {
  claim result == model.feature_summary(entry, tag)

  zooms = (u64(2) << format.last_zoom(tag)) -% (u64(1) << format.first_zoom(tag))
  (zooms <<% (bits_per_kind * (format.kind_number(entry) & 3)))
    | (u64(format.danger_number(tag) != 0) << danger_bit)
}

// Returns the summary of what's under a box. In a file with no tags, anything may be under a node.
inline fn summary(file: [u8], layout: Layout, level: Level, index: Count) -> u64 {
  proved require layout.records_start() <= file.size and level <= layout.root_level
  proved require index < layout.boxes(level)
  claim result == model.summary(file, layout, level, index)

  if level == 0 {
    tags = file[layout.tag_at(0)..layout.tags_end()]
    feature_summary(file.load_le64(layout.entry_at(index)), format.load_tag(tags, index))
  } else if layout.has_tags {
    file.load_le64(layout.summary_at(level - 1, index))
  } else {
    u64.max_value()
  }
}

// Works out what a node's summary should be, from those of its boxes.
internal fn node_summary(file: [u8], layout: Layout, level: Level, node: Count) -> u64 {
  spec summaries = model.summaries_in(file, layout, level, node)

  proved require layout.records_start() <= file.size and layout.has_node(level, node)
  claim result == model.merged(summaries, summaries.size)

  var bits = u64(0)
  for slot in 0..layout.slots_used(level, node) {
    bits |= summary(file, layout, level, node * node_slots + slot)
  }

  bits
}

// Returns a bit for each of a node's boxes that may have something under it that's wanted.
internal fn slots_wanted(file: [u8], layout: Layout, level: Level, node: Count, bits: u64) -> u16 {
  proved require layout.records_start() <= file.size and layout.has_node(level, node)

  var slots = u16(0)
  for slot in 0..layout.slots_used(level, node) {
    slots |= u16(summary(file, layout, level, node * node_slots + slot) & bits != 0) << slot
  }

  slots
}
