// Checks a whole chart file, so that queries can trust it.
//
// The checksum catches accidents. The other checks don't rely on it, since a faulty or hostile
// writer would give a bad file the right checksum.

import ./format { Count, Entry, Layout, Level, header_size, node_slots }
import ./geometry { Rect }
import ./model {
  are_sound_boxes, boxes_at, edges, has_sound_features, has_sound_header, has_sound_tree, hull,
  is_sound_feature, is_sound_level, is_sound_node, is_sound_summary, offset_in, stated_layout,
}
import ./points
import ./sieve
import ./skim { skim }

pub type Refusal =
  | not_a_chart
  | unknown_version(u32)
  | truncated
  | trailing_bytes
  | bad_checksum
  | inconsistent(Size)  // The offset of a number that disagrees with the rest of the file.

pub Refusal is Shown {
  fn text(self) -> Text {
    match self {
      :not_a_chart => "this isn't a chart file"
      :unknown_version(version) => "the chart's format is version {version}, which isn't supported"
      :truncated => "the chart file is cut short"
      :trailing_bytes => "there's more data after the end of the chart"
      :bad_checksum => "the chart file is damaged: its checksum is wrong"
      :inconsistent(offset) => "the chart file is inconsistent at byte {offset}"
    }
  }
}

// Returns the file's layout, if the file is sound.
pub fn validate(file: [u8]) -> Layout fails Refusal {
  claim if succeeds {
    result == stated_layout(file) and model.is_sound_file(file, result)
  }

  claim succeeds == model.is_chart(file)
  claim if model.is_sound_file(file, stated_layout(file)) { succeeds or fails :bad_checksum }

  layout = check_header(file)

  // The fast pass vouches for nearly all of a sound file, and the plain checks do the rest.
  skimmed = skim(file, layout)
  check_checksum(file, skimmed.checksum)
  check_tree(file, layout, skimmed.sound_leaves)
  check_entries(file, layout, skimmed.sound_leaves * node_slots)
  check_tags(file, layout, skimmed.sound_leaves * node_slots)
  check_summaries(file, layout, skimmed.sound_leaves)
  layout
}

fn check_header(file: [u8]) -> Layout fails Refusal {
  claim succeeds == has_sound_header(file, stated_layout(file))
  claim if succeeds { result == stated_layout(file) }
  claim if succeeds { result.records_start() <= file.size }

  if not format.magic.bytes.starts_with(file.first_items(format.magic.size)) { fail :not_a_chart }
  if file.size < header_size { fail :truncated }
  version = file.load_le32(format.version_at)
  has_tags = version == format.version
  if not has_tags and version != format.untagged_version { fail :unknown_version(version) }

  file_size = file.load_le64(format.file_size_at)
  if u64(file.size) < file_size { fail :truncated }
  if u64(file.size) > file_size { fail :trailing_bytes }

  count = file.load_le64(format.count_at)
  if count <= file_size {
    layout = Layout.new(Int(count), has_tags)
    if layout.records_start() <= file.size { return layout }
  }

  // A count that's wrong by accident is damage, like any other.
  check_checksum(file, format.checksum(file))
  fail :inconsistent(format.count_at)
}

fn check_checksum(file: [u8], actual: u32) fails Refusal {
  require file.size >= header_size

  if file.load_le32(format.checksum_at) != actual { fail :bad_checksum }
}

// Checks that each box above the leaves is exactly the union of its node. A smaller one would hide
// features from queries. The leaves before `first_leaf` have been checked already.
fn check_tree(file: [u8], layout: Layout, first_leaf: Count) fails Refusal {
  require layout.records_start() <= file.size
  proved require every leaf in 0..first_leaf { is_sound_node(file, layout, 0, leaf) }
  claim succeeds == has_sound_tree(file, layout)

  for level in 0..layout.root_level {
    invariant every below in 0..level { is_sound_level(file, layout, below) }

    first = if level == 0 { first_leaf } else { 0 }
    for node in first..layout.boxes(level + 1) {
      invariant every done in 0..node { is_sound_node(file, layout, level, done) }

      at = layout.box_at(level + 1, node)
      prove if has_sound_tree(file, layout) { is_sound_node(file, layout, level, node) }
      if check_node(file, layout, level, node) != format.load_box(file, at) {
        fail :inconsistent(at)
      }
    }
  }

  prove is_sound_level(file, layout, layout.root_level)
    == is_sound_node(file, layout, layout.root_level, 0)
  _ = check_node(file, layout, layout.root_level, 0)
}

// Returns the union of a node's boxes, or none if it has none.
fn check_node(file: [u8], layout: Layout, level: Level, node: Count) -> Rect? fails Refusal {
  spec boxes = boxes_at(file, model.node_start(layout, level, node))
  spec count = min(layout.level_boxes[level] - 16 * node, 16)

  proved require layout.records_start() <= file.size and layout.has_node(level, node)
  claim succeeds == are_sound_boxes(boxes, count)
  claim if succeeds { is_hull(result, boxes, count) }

  start = layout.node_at(level, node)
  used = layout.slots_used(level, node)
  var union: Rect? = none
  for slot in 0..node_slots {
    invariant are_sound_boxes(boxes[..slot], used) and is_hull(union, boxes, min(slot, used))

    at = start + 4 * slot
    prove boxes[slot] == model.edges_at(file, at)
    box = format.load_box(file, at) else fail :inconsistent(at)
    if slot < used {
      union = box.union(union else box)
    } else if box != format.empty_slot {
      // No query would find a feature that was here.
      fail :inconsistent(at)
    }
  }

  union
}

spec fn is_hull(union: Rect?, boxes: [model.Edges], count: Int) -> Bool {
  if union is some(box) {
    1 <= count <= boxes.size and edges(box) == hull(boxes, count)
  } else {
    count == 0
  }
}

// Checks that the records follow one another, from where they should start to the end of the file.
// Those before `first` have been checked already.
fn check_entries(file: [u8], layout: Layout, first: Count) fails Refusal {
  require layout.records_start() <= file.size, first <= layout.count
  proved require every index in 0..first { is_sound_feature(file, layout, index) }
  proved require first == 0 or offset_in(model.entry(file, layout, 0)) == layout.records_start()
  claim succeeds == has_sound_features(file, layout)

  var expected = layout.records_start()
  if first > 0 {
    expected = format.load_entry(file, layout.entry_at(first - 1)).end
  }

  for index in first..layout.count {
    invariant every done in 0..index { is_sound_feature(file, layout, done) }
    invariant expected
      == if index == 0 {
        layout.records_start()
      } else {
        offset_in(model.entry(file, layout, index))
      }

    invariant index == 0 or offset_in(model.entry(file, layout, 0)) == layout.records_start()

    at = layout.entry_at(index)
    entry = format.load_entry(file, at)
    box = format.load_box(file, layout.box_at(0, index))
    prove is_valid_record(file, entry, box) == is_sound_feature(file, layout, index)

    if entry.start != expected or not is_valid_record(file, entry, box) { fail :inconsistent(at) }
    expected = entry.end
  }

  last_at = layout.entry_at(layout.count)
  if expected != file.size or file.load_le64(last_at) != u64(file.size) {
    fail :inconsistent(last_at)
  }
}

fn is_valid_record(file: [u8], entry: Entry, box: Rect?) -> Bool {
  if entry.kind is none or entry.points_end > entry.end or entry.end > file.size { return false }
  if entry.points_end == entry.start { return true }

  // A line that strayed from its box would be missing from some views that it crosses.
  entry.kind == :contour and points.bounds_of(file[entry.start..entry.points_end]) == box
}

// The tags before `first` have been checked already.
fn check_tags(file: [u8], layout: Layout, first: Count) fails Refusal {
  require layout.records_start() <= file.size
  proved require model.has_sound_tags_before(file, layout, first)
  claim succeeds == model.has_sound_tags(file, layout)

  if not layout.has_tags { return }
  for index in first..layout.count {
    at = layout.tag_at(index)
    if not format.is_valid_tag(file.load_le16(at)) { fail :inconsistent(at) }
  }
}

// Checks that each node's summary is exactly what's under it. A missing bit would hide features
// from sifted queries. The leaves before `first_leaf` have been checked already.
fn check_summaries(file: [u8], layout: Layout, first_leaf: Count) fails Refusal {
  require layout.records_start() <= file.size
  proved require not layout.has_tags
    or every leaf in 0..first_leaf { is_sound_summary(file, layout, 0, leaf) }
  claim succeeds == model.has_sound_summaries(file, layout)

  if not layout.has_tags { return }
  for level in 0..layout.root_level + 1 {
    invariant every below in 0..level { model.is_summed_up(file, layout, below) }

    first = if level == 0 { first_leaf } else { 0 }
    for node in first..layout.nodes(level) {
      invariant every done in 0..node { is_sound_summary(file, layout, level, done) }

      at = layout.summary_at(level, node)
      prove if model.has_sound_summaries(file, layout) {
        is_sound_summary(file, layout, level, node)
      }

      if file.load_le64(at) != sieve.node_summary(file, layout, level, node) {
        fail :inconsistent(at)
      }
    }
  }
}
