// What a chart file means, for claims to use. None of it runs.
//
// It follows the description in format.stet, and reads the bytes for itself, so that a slip in the
// code can't change it too. From the code it takes only the Hilbert curve, and a Layout, whose
// claims say where each part of a file is.

part proofs/model

import crc
import ./format { Kind, Layout, Level }
import ./geometry { Point, Rect }
import ./hilbert
import ./zoom { ZoomRange }

// Four numbers that should be a box, but may be inside out.
pub spec data Edges { min_x: Int, min_y: Int, max_x: Int, max_y: Int }

pub spec fn edges(box: Rect) -> Edges {
  Edges { min_x: box.min_x, min_y: box.min_y, max_x: box.max_x, max_y: box.max_y }
}

pub spec fn dot(point: Point) -> Edges {
  Edges { min_x: point.x, min_y: point.y, max_x: point.x, max_y: point.y }
}

pub spec fn Edges.is_upright(self) -> Bool { @min_x <= @max_x and @min_y <= @max_y }

pub spec fn Edges.covers(self, other: Edges) -> Bool {
  @min_x <= other.min_x
    and @min_y <= other.min_y
    and other.max_x <= @max_x
    and other.max_y <= @max_y
}

pub spec fn Edges.touches(self, view: Rect) -> Bool {
  @min_x <= view.max_x and view.min_x <= @max_x and @min_y <= view.max_y and view.min_y <= @max_y
}

pub spec fn Edges.join(self, other: Edges) -> Edges {
  Edges {
    min_x: min(@min_x, other.min_x),
    min_y: min(@min_y, other.min_y),
    max_x: max(@max_x, other.max_x),
    max_y: max(@max_y, other.max_y),
  }
}

// The smallest box that covers the first `count` of these.
pub spec fn hull(boxes: [Edges], count: Int) -> Edges {
  require 1 <= count <= boxes.size
  decreases count

  if count == 1 { boxes[0] } else { hull(boxes, count - 1).join(boxes[count - 1]) }
}

// Bytes. A number that's past the end reads as zero.

pub spec fn i32_at(bytes: [u8], at: Int) -> i32 {
  if 0 <= at <= bytes.size - 4 { i32.wrap(bytes.load_le32(at)) } else { 0 }
}

pub spec fn u16_at(bytes: [u8], at: Int) -> u16 {
  if 0 <= at <= bytes.size - 2 { bytes.load_le16(at) } else { 0 }
}

pub spec fn u64_at(bytes: [u8], at: Int) -> u64 {
  if 0 <= at <= bytes.size - 8 { bytes.load_le64(at) } else { 0 }
}

pub spec fn edges_at(bytes: [u8], at: Int) -> Edges {
  Edges {
    min_x: i32_at(bytes, at),
    min_y: i32_at(bytes, at + 64),
    max_x: i32_at(bytes, at + 128),
    max_y: i32_at(bytes, at + 192),
  }
}

// The 16 boxes of the node that starts at this offset.
pub spec fn boxes_at(bytes: [u8], at: Int) -> [Edges] {
  opaque

  claim result.size == 16 and every slot in 0..16 { result[slot] == edges_at(bytes, at + 4 * slot) }

  range_list(0, 16).map(slot => edges_at(bytes, at + 4 * slot))
}

pub spec fn point_at(bytes: [u8], at: Int) -> Point {
  Point { x: i32_at(bytes, at), y: i32_at(bytes, at + 4) }
}

pub spec fn points_in(bytes: [u8]) -> [Point] {
  opaque

  claim result.size == bytes.size / 8
  claim every n in 0..result.size { result[n] == point_at(bytes, 8 * n) }

  range_list(0, bytes.size / 8).map(n => point_at(bytes, 8 * n))
}

// The smallest box that has all the points of a line.
pub spec fn extent(line: [Point]) -> Edges {
  require line.size > 0

  hull(line.map(dot), line.size)
}

// The three fields of an entry.
pub spec fn offset_in(entry: u64) -> Int { entry % (1 << 48) }
pub spec fn kind_in(entry: u64) -> Int { (entry >> 48) % 256 }
pub spec fn point_count_in(entry: u64) -> Int { entry >> 56 }

// The three fields of a tag.
pub spec fn first_in(tag: u16) -> Int { tag % 16 }
pub spec fn last_in(tag: u16) -> Int { tag / 16 % 16 }
pub spec fn is_danger_in(tag: u16) -> Bool { tag / 256 % 2 == 1 }

// The range runs forwards, and the mark is 0 or 1.
pub spec fn is_sound_tag(tag: u16) -> Bool { first_in(tag) <= last_in(tag) and tag < 512 }

// The tree.

pub spec fn node_start(layout: Layout, level: Level, node: Int) -> Int {
  layout.level_starts[level] + 256 * node
}

pub spec fn box(file: [u8], layout: Layout, level: Level, index: Int) -> Edges {
  edges_at(file, node_start(layout, level, index / 16) + 4 * (index % 16))
}

// No box is inside out, and those that aren't in use are zero.
pub spec fn are_sound_boxes(boxes: [Edges], used: Int) -> Bool {
  every slot in 0..boxes.size {
    boxes[slot].is_upright()
      and (slot < used or boxes[slot] == Edges { min_x: 0, min_y: 0, max_x: 0, max_y: 0 })
  }
}

// A node's boxes are sound, and unless it's the root, its parent has exactly their hull.
pub spec fn is_sound_node(file: [u8], layout: Layout, level: Level, node: Int) -> Bool {
  opaque

  boxes = boxes_at(file, node_start(layout, level, node))
  used = min(layout.level_boxes[level] - 16 * node, 16)
  are_sound_boxes(boxes, used)
    and (level >= layout.root_level
      or (used > 0 and box(file, layout, level + 1, node) == hull(boxes, used)))
}

pub spec fn node_count(layout: Layout, level: Level) -> Int {
  max((layout.level_boxes[level] + 15) / 16, 1)
}

pub spec fn is_sound_level(file: [u8], layout: Layout, level: Level) -> Bool {
  every node in 0..node_count(layout, level) { is_sound_node(file, layout, level, node) }
}

pub spec fn has_sound_tree(file: [u8], layout: Layout) -> Bool {
  every level in 0..=layout.root_level { is_sound_level(file, layout, level) }
}

// The features.

pub spec fn entry(file: [u8], layout: Layout, index: Int) -> u64 {
  u64_at(file, layout.entries_start + 8 * index)
}

// A record is within the file, has room for its points and has a known kind. Only a contour has
// points, and then its box is the smallest that has them all.
pub spec fn is_sound_record(file: [u8], bounds: Edges, entry: u64, end: Int) -> Bool {
  opaque

  start = offset_in(entry)
  points_end = start + 8 * point_count_in(entry)
  points_end <= end <= file.size
    and kind_in(entry) <= 2
    and (points_end == start
      or (kind_in(entry) == 2 and bounds == extent(points_in(file[start..points_end]))))
}

// A feature's record ends where the next one starts.
pub spec fn is_sound_feature(file: [u8], layout: Layout, index: Int) -> Bool {
  end = offset_in(entry(file, layout, index + 1))
  is_sound_record(file, box(file, layout, 0, index), entry(file, layout, index), end)
}

pub spec fn tags_start(layout: Layout) -> Int { layout.entries_start + 8 * (layout.count + 1) }

// Each feature has a tag, and each node a summary, unless the file has neither.
pub spec fn records_start(layout: Layout) -> Int {
  tags_start(layout)
    + if layout.has_tags { 2 * layout.count + 8 * (layout.entries_start / 256) } else { 0 }
}

// The records follow one another, from where they should start to the end of the file.
pub spec fn has_sound_features(file: [u8], layout: Layout) -> Bool {
  offset_in(entry(file, layout, 0)) == records_start(layout)
    and (every index in 0..layout.count { is_sound_feature(file, layout, index) })
    and entry(file, layout, layout.count) == file.size
    and file.size < 1 << 48
}

// In a file with no tags, each feature has the range 0 to 15 and isn't a danger.
pub spec fn tag(file: [u8], layout: Layout, index: Int) -> u16 {
  if layout.has_tags { u16_at(file, tags_start(layout) + 2 * index) } else { 0x00f0 }
}

pub spec fn has_sound_tags_before(file: [u8], layout: Layout, end: Int) -> Bool {
  every index in 0..end { is_sound_tag(tag(file, layout, index)) }
}

pub spec fn has_sound_tags(file: [u8], layout: Layout) -> Bool {
  has_sound_tags_before(file, layout, layout.count)
}

// Summaries.

// There's a bit for the feature's kind at each level of its range, and one for a danger.
pub spec fn summary_of(kind: Int, first: Int, last: Int, is_danger: Bool) -> u64 {
  opaque

  zooms = (u64(2) << (last & 15)) -% (u64(1) << (first & 15))
  (zooms <<% (16 * (kind & 3))) | (u64(is_danger) << 48)
}

pub spec fn feature_summary(entry: u64, tag: u16) -> u64 {
  summary_of(kind_in(entry), first_in(tag), last_in(tag), is_danger_in(tag))
}

pub spec fn summary_start(layout: Layout, level: Level, node: Int) -> Int {
  tags_start(layout) + 2 * layout.count + 8 * (layout.level_starts[level] / 256 + node)
}

// The summary of what's under a box. In a file with no tags, anything but a danger may be under a
// node.
pub spec fn summary(file: [u8], layout: Layout, level: Level, index: Int) -> u64 {
  if level == 0 {
    return feature_summary(entry(file, layout, index), tag(file, layout, index))
  }

  if not layout.has_tags { return (1 << 48) - 1 }
  u64_at(file, summary_start(layout, level - 1, index))
}

// The summaries of the boxes that a node has in use.
pub spec fn summaries_in(file: [u8], layout: Layout, level: Level, node: Int) -> [u64] {
  opaque

  claim result.size == max(min(layout.level_boxes[level] - 16 * node, 16), 0)
  claim every slot in 0..result.size {
    result[slot] == summary(file, layout, level, 16 * node + slot)
  }

  range_list(0, max(min(layout.level_boxes[level] - 16 * node, 16), 0))
    .map(slot => summary(file, layout, level, 16 * node + slot))
}

// The bits that any of the first `count` of these has.
pub spec fn merged(summaries: [u64], count: Int) -> u64 {
  require 0 <= count <= summaries.size
  decreases count

  if count == 0 { 0 } else { merged(summaries, count - 1) | summaries[count - 1] }
}

// A node's summary has the bits of its boxes' summaries, and no others.
pub spec fn is_sound_summary(file: [u8], layout: Layout, level: Level, node: Int) -> Bool {
  opaque

  summaries = summaries_in(file, layout, level, node)
  u64_at(file, summary_start(layout, level, node)) == merged(summaries, summaries.size)
}

pub spec fn is_summed_up(file: [u8], layout: Layout, level: Level) -> Bool {
  every node in 0..node_count(layout, level) { is_sound_summary(file, layout, level, node) }
}

pub spec fn has_sound_summaries(file: [u8], layout: Layout) -> Bool {
  not layout.has_tags or every level in 0..=layout.root_level { is_summed_up(file, layout, level) }
}

// The whole file.

pub spec fn has_sound_header(file: [u8], layout: Layout) -> Bool {
  records_start(layout) <= file.size
    and file[..8] == "SEACHART"
    and i32_at(file, 8) == (if layout.has_tags { 2 } else { 1 })
    and u64_at(file, 16) == file.size
    and u64_at(file, 24) == layout.count
}

// The file is a chart with this layout, apart from its checksum.
pub spec fn is_sound_file(file: [u8], layout: Layout) -> Bool {
  has_sound_header(file, layout)
    and has_sound_tree(file, layout)
    and has_sound_features(file, layout)
    and has_sound_tags(file, layout)
    and has_sound_summaries(file, layout)
}

pub spec fn has_right_checksum(file: [u8]) -> Bool {
  file.size >= 16 and file.load_le32(12) == crc.crc32c_of(0, file[16..])
}

// These are the files that open.
pub spec fn is_chart(file: [u8]) -> Bool {
  is_sound_file(file, stated_layout(file)) and has_right_checksum(file)
}

// The layout that follows from the header, if any file could have that many features.
pub spec fn stated_layout(file: [u8]) -> Layout {
  Layout.new(Int(min(u64_at(file, 24), 1 << 48)), i32_at(file, 8) == 2)
}

// What a chart holds.

// A feature, as it's added and as it's found.
pub spec data Item {
  kind: Kind,
  bounds: Edges,
  line: List<Point>,
  bytes: List<u8>,
  first_zoom: Int = 0,
  last_zoom: Int = 15,
  is_danger: Bool = false,
}

// The same feature, with this range and mark.
pub spec fn Item.tagged(self, range: ZoomRange, is_danger: Bool) -> Item {
  Item { ..self, first_zoom: range.first, last_zoom: range.last, is_danger }
}

// The number of bytes in a feature's record.
pub spec fn Item.size(self) -> Int { 8 * @line.size + @bytes.size }

// Only a contour has points, and then its box is the smallest that has them all.
pub spec fn Item.is_sound(self) -> Bool {
  opaque

  @bounds.is_upright() and (@line.size == 0 or (@kind == :contour and @bounds == extent(@line)))
}

pub spec fn Item.summary(self) -> u64 {
  summary_of(Int(@kind), @first_zoom, @last_zoom, @is_danger)
}

// Where a feature's centre is on the curve.
pub spec fn Item.position(self) -> u64 {
  opaque

  hilbert.position(Point {
    x: i32.wrap((@bounds.min_x + @bounds.max_x) >> 1),
    y: i32.wrap((@bounds.min_y + @bounds.max_y) >> 1),
  })
}

// An entry has a known kind, its tag is sound, and its record has room for its points.
pub spec fn fits(entry: u64, tag: u16, record: [u8]) -> Bool {
  kind_in(entry) <= 2 and is_sound_tag(tag) and 8 * point_count_in(entry) <= record.size
}

// The feature that has this box, entry, tag and record.
pub spec fn item_of(bounds: Edges, entry: u64, tag: u16, record: [u8]) -> Item {
  points_size = min(8 * point_count_in(entry), record.size)
  Item {
    kind: match kind_in(entry) {
      0 => :buoy
      1 => :wreck
      else => :contour
    },
    bounds,
    line: points_in(record[..points_size]),
    bytes: record[points_size..],
    first_zoom: first_in(tag),
    last_zoom: last_in(tag),
    is_danger: is_danger_in(tag),
  }
}

pub spec fn item_at(file: [u8], layout: Layout, index: Int) -> Item {
  opaque

  claim result.bounds == box(file, layout, 0, index)

  start = offset_in(entry(file, layout, index))
  end = offset_in(entry(file, layout, index + 1))
  record = if start <= end <= file.size { file[start..end] } else { [] }
  item_of(box(file, layout, 0, index), entry(file, layout, index), tag(file, layout, index), record)
}

// All the features, in the file's order.
pub spec fn items_in(file: [u8], layout: Layout) -> [Item] {
  opaque

  claim result.size == layout.count
  claim every index in 0..layout.count { result[index] == item_at(file, layout, index) }

  range_list(0, layout.count).map(index => item_at(file, layout, index))
}

// What a query has to return.
pub spec fn full_scan(items: [Item], view: Rect) -> [Item] {
  items.filter(item => item.bounds.touches(view))
}

// What a sifted query has to keep of that.
pub spec fn sifted(items: [Item], zoom: Int, kinds: [Kind]) -> [Item] {
  items.filter(item => item.is_shown(zoom, kinds))
}

pub spec fn Item.is_shown(self, zoom: Int, kinds: [Kind]) -> Bool {
  @is_danger or (kinds.has(@kind) and @first_zoom <= zoom <= @last_zoom)
}

// What a budget has to keep of those. Each danger spends one, and the others get what remains.
pub spec fn budgeted(items: [Item], budget: Int) -> [Item] {
  with_first_others(items, max(budget - dangers(items).size, 0))
}

// All the dangers and the first `count` of the others, in the order that they had.
pub spec fn with_first_others(items: [Item], count: Int) -> [Item] {
  decreases items.size
  claim result.size == min(dangers(items).size + max(count, 0), items.size)

  if items.size == 0 { return [] }
  (first, rest) = (items[0], items[1..])
  if first.is_danger { return [first] + with_first_others(rest, count) }
  if count > 0 { [first] + with_first_others(rest, count - 1) } else { with_first_others(rest, 0) }
}

pub spec fn dangers(items: [Item]) -> [Item] { items.filter(item => item.is_danger) }

// `kept` is what's left of `all` when some are struck out, so it has no others and the same order.
pub spec fn is_thinned(kept: [Item], all: [Item]) -> Bool {
  decreases all.size

  if kept.size == 0 { return true }
  if all.size == 0 { return false }
  is_thinned(kept, all[1..]) or (kept[0] == all[0] and is_thinned(kept[1..], all[1..]))
}

// Order.

pub spec fn at_position(items: [Item], position: u64) -> [Item] {
  items.filter(item => item.position() == position)
}

// The two lists have the same features at each position on the curve, in the same order.
pub spec fn is_reordering(items: [Item], original: [Item]) -> Bool {
  every position: u64 {
    at_position(items, position) == at_position(original, position)
  }
}

// These are the original features in Hilbert order, and any that tie are in the order that they
// had.
pub spec fn is_hilbert_sort(items: [Item], original: [Item]) -> Bool {
  is_reordering(items, original) and items.sorted((a, b) => a.position() < b.position())
}
