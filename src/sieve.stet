// Decides what a sifted query shows, by summaries.
//
// A summary is a u64 that says when a feature shows, or when anything under a node does
// (format.stet). A query wants some of its bits, and skips whatever has none of them. There are
// bits for each kind at each zoom level, since a mask of kinds and a mask of levels couldn't skip a
// node in which some features are hidden by their kind and the rest by their range.

part proofs/sieve

import masks
import ./format { Count, Kind, Layout, Level, entry_size, node_slots, summary_size, tag_size }
import ./model { merged, u16_at, u64_at }
import ./zoom { Zoom }

const bits_per_kind = 16
const danger_bit = 48

// All that a query wants when it counts the dangers, and once its budget is spent.
pub const dangers_only = u64(1) << danger_bit

// Returns the bits that a query wants. The one for dangers is always among them.
pub fn wanted(zoom: Zoom, kinds: [Kind]) -> u64 {
  claim result == bits_for(zoom, kinds)

  var bits = dangers_only
  for n, kind in kinds {
    invariant bits == bits_for(zoom, kinds[..n])

    bits |= u64(1) << (bits_per_kind * Int(kind) + zoom)
  }

  bits
}

// It's only of use for a sound entry and tag, but takes any, so that a loop needs no branches.
pub inline fn feature_summary(entry: u64, tag: u16) -> u64 {
  claim result == model.feature_summary(entry, tag)

  // It takes the fields apart as u64s, since vector code is slow to mix widths.
  wide = u64(tag)
  (first, last, danger) = (Int(wide & 15), Int((wide >> 4) & 15), (wide >> 8) & 1)
  kind_shift = Int((entry >> 44) & 0x30)
  (((u64(2) << last) -% (u64(1) << first)) <<% kind_shift) | (danger << danger_bit)
}

// Returns the summaries of a full leaf's features.
pub inline fn feature_summaries(entries: [u8], tags: [u8]) -> [u64; node_slots] {
  require entries.size >= node_slots * entry_size, tags.size >= node_slots * tag_size
  claim every slot in 0..16 {
    result[slot] == model.feature_summary(u64_at(entries, 8 * slot), u16_at(tags, 2 * slot))
  }

  var summaries = [u64(0); node_slots]
  for slot in 0..node_slots {
    summaries[slot] =
      feature_summary(entries.load_le64(slot * entry_size), tags.load_le16(slot * tag_size))
  }

  summaries
}

pub inline fn merge(summaries: [u64; node_slots]) -> u64 {
  claim result == merged(summaries, 16)

  var bits = u64(0)
  for summary in summaries { bits |= summary }
  bits
}

// Returns the summary of what's under a box. In a file with no tags, anything but a danger may
// be under a node.
fn summary(file: [u8], layout: Layout, level: Level, index: Count) -> u64 {
  proved require layout.records_start() <= file.size and level <= layout.root_level
  proved require index < layout.boxes(level)
  claim result == model.summary(file, layout, level, index)

  if level == 0 {
    tags = file[layout.tag_at(0)..layout.tags_end()]
    feature_summary(file.load_le64(layout.entry_at(index)), format.load_tag(tags, index))
  } else if layout.has_tags {
    file.load_le64(layout.summary_at(level - 1, index))
  } else {
    dangers_only - 1
  }
}

// Returns the summaries of a node's boxes, with zero for an empty slot. Nearly every node is full,
// and is read by vector instructions.
inline fn summaries_in(file: [u8], layout: Layout, level: Level, node: Count) -> [u64; node_slots] {
  proved require layout.records_start() <= file.size and layout.has_node(level, node)
  claim every slot in 0..16 {
    result[slot]
      == if 16 * node + slot < layout.level_boxes[level] {
        model.summary(file, layout, level, 16 * node + slot)
      } else {
        0
      }
  }

  first = node * node_slots
  used = layout.slots_used(level, node)
  var summaries = [u64(0); node_slots]
  if used < node_slots or not layout.has_tags {
    for slot in 0..used { summaries[slot] = summary(file, layout, level, first + slot) }
  } else if level == 0 {
    summaries = feature_summaries(file[layout.entry_at(first)..], file[layout.tag_at(first)..])
  } else {
    stored = file[layout.summary_at(level - 1, first)..][..node_slots * summary_size]
    for slot in 0..node_slots { summaries[slot] = stored.load_le64(slot * summary_size) }
  }

  summaries
}

// Works out what a node's summary should be, from those of its boxes.
internal simd fn node_summary(file: [u8], layout: Layout, level: Level, node: Count) -> u64 {
  spec in_use = model.summaries_in(file, layout, level, node)

  proved require layout.records_start() <= file.size and layout.has_node(level, node)
  claim result == merged(in_use, in_use.size)

  summaries = summaries_in(file, layout, level, node)
  proof same_merged(summaries, in_use, 16)
  merge(summaries)
}

// Returns a bit for each of a node's boxes that may have something under it that's wanted.
internal simd fn slots_wanted(
  file: [u8],
  layout: Layout,
  level: Level,
  node: Count,
  bits: u64,
) -> u16 {
  proved require layout.records_start() <= file.size and layout.has_node(level, node)
  claim every slot in 0..16 {
    has_bit(result, slot)
      == (16 * node + slot < layout.level_boxes[level]
        and model.summary(file, layout, level, 16 * node + slot) & bits != 0)
  }

  summaries = summaries_in(file, layout, level, node)
  masks.bitmask_x16(slot => summaries[slot] & bits != 0)
}
