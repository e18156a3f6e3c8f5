// The chart file's format. Numbers are little-endian, and the parts follow with no gaps.
//
// header   "SEACHART", the version (u32), the CRC-32C of all that follows it (u32), the file's size
//          (u64) and the number of features (u64).
// nodes    The levels of the tree, from the leaves up to the root, which is a single node. A node
//          has 16 boxes, stored as 16 min_x, 16 min_y, 16 max_x and 16 max_y (i32), so that vector
//          instructions can test them together. Box i of the lowest level is feature i's. Box i of
//          any other level is the union of node i of the level below, so there are no pointers.
//          Only a level's last node can have empty slots, and those are zero.
// entries  A u64 for each feature. Its low 48 bits are the offset in the file of the feature's
//          record, the next 8 are its kind, and the top 8 are its number of points. One more u64
//          repeats the file's size, so each record ends where the next entry points.
// tags     A u16 for each feature. Its low four bits are the first zoom level of the feature's
//          range, and the next four are the last. Its high byte is 1 for a danger, and otherwise 0.
// summary  A u64 for each node, in the same order, which says when anything under the node shows.
//          It has bit 16 * kind + zoom if a feature of that kind has that zoom level in its range,
//          and bit 48 if any feature is a danger. Its other bits are zero.
// records  Each feature's points, which only a contour can have, and then the bytes that were
//          supplied. If a feature has points, its box is the smallest that has them all.
//
// That's version 2. Version 1, which is read but never written, has no tags or summaries. The CRC
// doesn't cover the version, but neither kind of file can pass for the other: even an empty chart
// has a summary for its root, so its first entry would point to the wrong place.

import crc
import masks
import ./geometry { Rect }
import ./model {
  edges, edges_at, first_in, is_danger_in, is_sound_tag, kind_in, last_in, offset_in,
  point_count_in,
}
import ./points { point_size }
import ./zoom { Zoom, ZoomRange }

pub const magic = "SEACHART"
pub const version: u32 = 2
pub const untagged_version: u32 = 1

pub const version_at = 8
pub const checksum_at = 12
pub const summed_from = checksum_at + 4
pub const file_size_at = 16
pub const count_at = 24
pub const header_size = 32

pub const node_slots = 16
pub const column_size = 4 * node_slots
pub const node_size = 4 * column_size
pub const entry_size = 8
pub const tag_size = 2
pub const summary_size = 8
pub const empty_slot = Rect { min_x: 0, min_y: 0, max_x: 0, max_y: 0 }

// No list of bytes is longer than this. A chart has to be shorter, so that its size fits an entry.
pub const max_file_size = 1 << 48

// Returns a size or a count that a file has to hold. Memory runs out long before this panics.
pub inline fn within_limit(size: Int) -> Count {
  require size >= 0
  claim result == size and size < max_file_size

  if size >= max_file_size { panic("a chart has to be under 256 TB") }
  size
}

// This many levels have a slot for each byte of the largest file.
pub const max_levels = 12

pub type Count = Int where 0 <= it <= max_file_size
pub type Level = Int where 0 <= it < max_levels
pub type Offset = Int where 0 <= it <= 1 << 54
pub type Slot = Int where 0 <= it < node_slots

// A file stores a kind as its position here, so a new one goes last.
pub type Kind = buoy | wreck | contour

// A lookup here takes no branch, where a match on a chart's mixed kinds would be mispredicted.
pub const kinds: [Kind; 3] = [:buoy, :wreck, :contour]

pub fn checksum(file: [u8]) -> u32 {
  require file.size >= header_size

  crc.crc32c(0, file[summed_from..])
}

// Where each part of a file is. All of it follows from the version and the number of features.
pub type Layout {
  pub readonly count: Count,
  pub readonly has_tags: Bool,
  pub readonly root_level: Level,
  pub readonly level_boxes: [Count; max_levels],
  pub readonly level_starts: [Offset; max_levels],
  pub readonly entries_start: Offset,
}
  claim @level_boxes[0] == @count
  claim every level in 0..@root_level { @level_boxes[level + 1] == nodes_for(@level_boxes[level]) }
  claim every level in 0..=@root_level {
    @level_starts[level] + nodes_for(@level_boxes[level]) * node_size <= @entries_start
      and @level_starts[level] >= header_size
  }
  // The root is the first level that fits in one node, and the parts follow with no gaps.
  claim @level_starts[0] == 32
  claim every level in 0..@root_level {
    @level_boxes[level] > 16
      and @level_boxes[level + 1] == (@level_boxes[level] + 15) / 16
      and @level_starts[level + 1] == @level_starts[level] + 256 * @level_boxes[level + 1]
  }
  claim @level_boxes[@root_level] <= 16 and @entries_start == @level_starts[@root_level] + 256

pub fn Layout.new(count: Count, has_tags: Bool = true) -> Layout {
  claim result.count == count and result.has_tags == has_tags
  claim never panics
  claim terminates

  var level_boxes: [Count; max_levels] = [count; max_levels]
  var level_starts: [Offset; max_levels] = [header_size; max_levels]
  var level: Level = 0
  loop {
    invariant level_boxes[0] == count and level_boxes[level] <= max_file_size >> (4 * level)
    invariant level_starts[level] + 32 * level_boxes[level] <= 32 * count + 512 * (level + 1)
    invariant every below in 0..level {
      level_boxes[below + 1] == nodes_for(level_boxes[below])
        and level_starts[below] + nodes_for(level_boxes[below]) * node_size <= level_starts[level]
    }

    invariant level_starts[0] == 32 and every below in 0..=level { level_starts[below] >= 32 }
    invariant every below in 0..level {
      level_boxes[below] > 16
        and level_starts[below + 1] == level_starts[below] + 256 * level_boxes[below + 1]
    }

    nodes = nodes_for(level_boxes[level])
    end = level_starts[level] + nodes * node_size
    if nodes == 1 {
      return Layout {
        count,
        has_tags,
        root_level: level,
        level_boxes,
        level_starts,
        entries_start: end,
      }
    }

    level += 1
    level_boxes[level] = nodes
    level_starts[level] = end
  }
}

// The version makes no difference to where the entries start.
pub proof fn same_tree(a: Layout, b: Layout) {
  require a.count == b.count
  claim a.entries_start == b.entries_start

  prove every level in 0..=min(a.root_level, b.root_level) {
    a.level_boxes[level] == b.level_boxes[level] and a.level_starts[level] == b.level_starts[level]
  }
}

// A chart with no features still has a root.
fn nodes_for(boxes: Count) -> Count { max((boxes + node_slots - 1) / node_slots, 1) }

// Returns how many boxes a level has, which is how many nodes the level below has.
pub fn Layout.boxes(self, level: Level) -> Count { @level_boxes[level] }

pub fn Layout.nodes(self, level: Level) -> Count { nodes_for(@level_boxes[level]) }

pub spec fn Layout.has_node(self, level: Level, node: Int) -> Bool {
  level <= @root_level and 0 <= node < nodes_for(@level_boxes[level])
}

// Returns how many of a node's slots are in use.
pub fn Layout.slots_used(self, level: Level, node: Count) -> Int {
  min(@boxes(level) - node * node_slots, node_slots)
}

// Returns where a level's nodes end.
internal fn Layout.level_end(self, level: Level) -> Size {
  proved require level <= @root_level

  @level_starts[level] + nodes_for(@level_boxes[level]) * node_size
}

pub fn Layout.node_at(self, level: Level, node: Count) -> Size {
  require node <= max_file_size / node_slots

  @level_starts[level] + node * node_size
}

// Returns the offset of a box's min_x. Its other three numbers are each a column further on.
pub fn Layout.box_at(self, level: Level, index: Count) -> Size {
  @node_at(level, index / node_slots) + 4 * (index % node_slots)
}

pub fn Layout.entry_at(self, index: Count) -> Size { @entries_start + index * entry_size }

pub fn Layout.entries_end(self) -> Size { @entry_at(@count) + entry_size }

// In a file that has no tags, they take no room.
pub fn Layout.tag_at(self, index: Count) -> Size {
  @entries_end() + if @has_tags { index * tag_size } else { 0 }
}

pub fn Layout.tags_end(self) -> Size { @tag_at(@count) }

// Only a file that has tags has summaries.
pub fn Layout.summary_at(self, level: Level, node: Count) -> Size {
  @tags_end() + (@level_starts[level] / node_size + node) * summary_size
}

pub fn Layout.records_start(self) -> Size {
  @tags_end() + if @has_tags { @entries_start / node_size * summary_size } else { 0 }
}

// Takes the lowest slot out of a set that has a bit for each.
pub inline fn take_slot(edit slots: u16) -> Slot {
  require slots != 0
  claim has_bit(old slots, result) and every slot in 0..result { not has_bit(old slots, slot) }
  claim every slot in 0..16 {
    has_bit(slots, slot) == (slot > result and has_bit(old slots, slot))
  }

  claim slots < old slots

  slot = masks.first_set_bit(slots)
  slots &= slots - 1
  slot
}

pub fn store_box(edit file: [u8], at: Size, box: Rect) {
  require at + 3 * column_size + 4 <= file.size
  claim edges_at(file, at) == edges(box)
  claim every n in 0..file.size {
    file[n] == (old file)[n] or (at <= n < at + 196 and (n - at) % 64 < 4)
  }

  file.store_le32(at, u32.wrap(box.min_x))
  file.store_le32(at + column_size, u32.wrap(box.min_y))
  file.store_le32(at + 2 * column_size, u32.wrap(box.max_x))
  file.store_le32(at + 3 * column_size, u32.wrap(box.max_y))
}

// Returns none if the box is inside out.
pub fn load_box(file: [u8], at: Size) -> Rect? {
  require at + 3 * column_size + 4 <= file.size
  claim if result is some(box) {
    edges(box) == edges_at(file, at)
  } else {
    not edges_at(file, at).is_upright()
  }

  min_x = i32.wrap(file.load_le32(at))
  min_y = i32.wrap(file.load_le32(at + column_size))
  max_x = i32.wrap(file.load_le32(at + 2 * column_size))
  max_y = i32.wrap(file.load_le32(at + 3 * column_size))
  if min_x <= max_x and min_y <= max_y { Rect { min_x, min_y, max_x, max_y } } else { none }
}

// Returns the u64 that's stored for a feature.
pub fn entry(record_at: Size, kind: Kind, points: u8) -> u64 {
  require record_at < max_file_size
  claim offset_in(result) == record_at
    and kind_in(result) == Int(kind)
    and point_count_in(result) == points

  u64(record_at) | (u64(Int(kind)) << 48) | (u64(points) << 56)
}

// Returns the entry of a record that has moved to this offset.
pub fn moved(word: u64, record_at: Size) -> u64 {
  require record_at < max_file_size
  claim offset_in(result) == record_at
  claim kind_in(result) == kind_in(word) and point_count_in(result) == point_count_in(word)

  (word - word % max_file_size) | u64(record_at)
}

// These are the three fields of an entry.
pub fn record_start(word: u64) -> Size { Int(word % max_file_size) }
pub fn kind_number(word: u64) -> Int { Int((word >> 48) & 255) }
pub fn point_count(word: u64) -> Int { Int(word >> 56) }

// A record is at start..end, and its points are at start..points_end. An unknown kind is none.
pub data Entry { start: Size, points_end: Size, end: Size, kind: Kind? } where start <= points_end

pub fn load_entry(file: [u8], at: Size) -> Entry {
  require at + 2 * entry_size <= file.size

  word = file.load_le64(at)
  start = record_start(word)
  Entry {
    start,
    points_end: start + point_count(word) * point_size,
    end: record_start(file.load_le64(at + entry_size)),
    kind: kinds.get(kind_number(word)),
  }
}

// Returns the u16 that's stored for a feature.
pub fn tag(range: ZoomRange, is_danger: Bool) -> u16 {
  claim first_in(result) == range.first and last_in(result) == range.last
  claim is_danger_in(result) == is_danger and is_sound_tag(result)

  u16(range.first + 16 * range.last + 256 * Int(is_danger))
}

// These are the three fields of a tag.
pub fn first_zoom(tag: u16) -> Zoom { Int(tag & 15) }
pub fn last_zoom(tag: u16) -> Zoom { Int((tag >> 4) & 15) }
pub fn danger_number(tag: u16) -> Int { Int(tag >> 8) }

// Whether the range runs forwards, and the mark is 0 or 1.
pub inline fn is_valid_tag(tag: u16) -> Bool {
  claim result == is_sound_tag(tag)

  (first_zoom(tag) <= last_zoom(tag)) & (danger_number(tag) <= 1)
}

// Every feature of a file that has no tags is read as having this one.
const untagged: u16 = tag(ZoomRange.all(), false)

// Returns one of some tags, which are empty if the file has none.
pub inline fn load_tag(tags: [u8], index: Size) -> u16 { tags.le16(index * tag_size) else untagged }
