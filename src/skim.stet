// Checks a chart's full leaves with vector instructions, and works out its checksum in the same
// pass, so that the file is fetched from memory only once.
//
// It only vouches for leaves. The rest of the file, and the first leaf that's wrong, are left to
// the plain checks in validate.stet, which say where the fault is.

part proofs/skim

import crc
import masks
import ./checksum { Sum }
import ./format { Count, Kind, Layout, entry_size, node_size, node_slots, tag_size }
import ./geometry { Rect }
import ./lookahead { Lookahead, fetch_next_page }
import ./model {
  are_sound_boxes, boxes_at, dot, edges, edges_at, extent, hull, is_sound_feature, is_sound_node,
  is_sound_record, i32_at, kind_in, offset_in, point_count_in, points_in, u64_at,
}
import ./points { point_size }
import ./sieve

// The first `sound_leaves` leaves are full, agree with their parents, and have sound records, tags
// and summaries.
pub data Skimmed { checksum: u32, sound_leaves: Count }

// A leaf's entries, and the next one, which says where its last record ends.
const leaf_entries_size = (node_slots + 1) * entry_size

// The checksum catches up once in this many leaves, since each call has a fixed cost. Sixteen
// leaves and their entries are 6 KB, and the records of four are often about as much. The tags of
// 128 are 4 KB.
const leaves_per_index_sum = 16
const leaves_per_records_sum = 4
const leaves_per_tags_sum = 128

pub simd fn skim(file: [u8], layout: Layout) -> Skimmed {
  require layout.records_start() <= file.size
  claim result.sound_leaves * node_slots <= layout.count
  claim result.checksum == crc.crc32c_of(0, file[16..])

  // Its verdict is never too kind. One that's too harsh only leaves more to the plain checks.
  claim every leaf in 0..result.sound_leaves { is_sound_node(file, layout, 0, leaf) }
  claim every index in 0..16 * result.sound_leaves { is_sound_feature(file, layout, index) }
  claim model.has_sound_tags_before(file, layout, 16 * result.sound_leaves)
  claim not layout.has_tags
    or every leaf in 0..result.sound_leaves { model.is_sound_summary(file, layout, 0, leaf) }
  claim result.sound_leaves == 0
    or offset_in(model.entry(file, layout, 0)) == layout.records_start()

  records_start = layout.records_start()
  if layout.root_level == 0
      or format.record_start(file.load_le64(layout.entry_at(0))) != records_start {
    return Skimmed { checksum: format.checksum(file), sound_leaves: 0 }
  }

  nodes = file[format.summed_from..layout.entry_at(0)]
  entries = file[layout.entry_at(0)..layout.entries_end()]
  tags_and_summaries = file[layout.entries_end()..records_start]
  records = file[records_start..]
  var nodes_sum = Sum {}, entries_sum = Sum {}, tags_sum = Sum {}, records_sum = Sum {}
  var lookahead = Lookahead.new(records_start), leaf: Count = 0
  while leaf < layout.count / node_slots {
    // The leaves so far have sound boxes.
    invariant every done in 0..leaf { is_sound_node(file, layout, 0, done) }

    // Their records are sound.
    invariant every index in 0..16 * leaf { is_sound_feature(file, layout, index) }

    // So are their tags.
    invariant model.has_sound_tags_before(file, layout, 16 * leaf)

    // So are their summaries, if the file has any.
    invariant not layout.has_tags
      or every done in 0..leaf { model.is_sound_summary(file, layout, 0, done) }

    // Each sum is right as far as it's got.
    invariant nodes_sum.is_of(nodes)
      and entries_sum.is_of(entries)
      and records_sum.is_of(records)
      and tags_sum.is_of(tags_and_summaries)

    boxes = file[layout.node_at(0, leaf)..][..node_size]
    words = file[layout.entry_at(leaf * node_slots)..][..leaf_entries_size]
    end = format.record_start(words.load_le64(node_slots * entry_size))
    parent = format.load_box(file, layout.box_at(1, leaf)) else break
    if not (records_start <= end <= file.size
        and has_union(boxes, parent)
        and has_sound_entries(words)
        and has_points_in_boxes(file, boxes, words, edit lookahead)
        and (not layout.has_tags or has_sound_sieve(file, layout, leaf, words))) {
      break
    }

    proof leaf_is_sound(file, layout, leaf, boxes, words)
    lookahead.keep_ahead_of(file, end)
    fetch_next_page(file, layout.node_at(0, leaf), node_size)
    fetch_next_page(file, layout.entry_at(leaf * node_slots), node_slots * entry_size)
    fetch_next_page(file, layout.tag_at(leaf * node_slots), node_slots * tag_size)

    leaf += 1
    if leaf % leaves_per_records_sum == 0 { records_sum.catch_up(records, end - records_start) }
    if leaf % leaves_per_index_sum == 0 {
      nodes_sum.catch_up(nodes, leaf * node_size)
      entries_sum.catch_up(entries, leaf * node_slots * entry_size)
    }

    if leaf % leaves_per_tags_sum == 0 {
      tags_sum.catch_up(tags_and_summaries, leaf * node_slots * tag_size)
    }
  }

  nodes_sum.finish(nodes)
  entries_sum.finish(entries)
  tags_sum.finish(tags_and_summaries)
  records_sum.finish(records)
  spec (summed, to_tags, to_records) = (file[16..], nodes.size + entries.size, records_start - 16)
  proof checksum.joins(summed, nodes.size, to_tags)
  proof checksum.joins(summed, to_tags, to_records)
  proof checksum.joins(summed, to_records, summed.size)
  index_sum = checksum.joined(checksum.joined(nodes_sum.value, entries_sum), tags_sum)
  Skimmed { checksum: checksum.joined(index_sum, records_sum), sound_leaves: leaf }
}

// Whether no box of a full node is inside out, and the parent is exactly their union.
inline fn has_union(boxes: [u8], parent: Rect) -> Bool {
  require boxes.size == node_size
  claim result
    == (are_sound_boxes(boxes_at(boxes, 0), 16) and edges(parent) == hull(boxes_at(boxes, 0), 16))

  spec node = boxes_at(boxes, 0)
  var min_x = i32.max_value(), min_y = i32.max_value()
  var max_x = i32.min_value(), max_y = i32.min_value()
  for slot in 0..node_slots {
    invariant if slot == 0 {
      min_x == i32.max_value()
        and min_y == i32.max_value()
        and max_x == i32.min_value()
        and max_y == i32.min_value()
    } else {
      hull(node, slot) == model.Edges { min_x, min_y, max_x, max_y }
    }

    min_x = min(min_x, edge(boxes, 0, slot))
    min_y = min(min_y, edge(boxes, 1, slot))
    max_x = max(max_x, edge(boxes, 2, slot))
    max_y = max(max_y, edge(boxes, 3, slot))
  }

  inside_out = masks.bitmask_x16(slot => {
    (edge(boxes, 0, slot) > edge(boxes, 2, slot)) | (edge(boxes, 1, slot) > edge(boxes, 3, slot))
  })

  inside_out == 0 and has_edges(parent, min_x, min_y, max_x, max_y)
}

inline fn edge(boxes: [u8], column: Int, slot: format.Slot) -> i32 {
  require boxes.size == node_size, 0 <= column < 4

  i32.wrap(boxes.load_le32(4 * slot + column * format.column_size))
}

fn has_edges(box: Rect, min_x: i32, min_y: i32, max_x: i32, max_y: i32) -> Bool {
  box.min_x == min_x and box.min_y == min_y and box.max_x == max_x and box.max_y == max_y
}

// Whether each record has room for its points and a known kind, and only contours have points.
inline fn has_sound_entries(words: [u8]) -> Bool {
  require words.size == leaf_entries_size
  claim if result {
    every slot in 0..16 {
      is_sound_entry(u64_at(words, 8 * slot), u64_at(words, 8 * slot + 8))
    }
  }

  faulty = masks.bitmask_x16(slot => {
    word = words.load_le64(slot * entry_size)
    end = format.record_start(words.load_le64((slot + 1) * entry_size))
    (kind, point_count) = (format.kind_number(word), format.point_count(word))
    (format.record_start(word) + point_count * point_size > end)
      | (kind >= format.kinds.size)
      | ((point_count > 0) & (kind != Int(Kind.contour)))
  })

  faulty == 0
}

// Whether each of a full leaf's tags is sound, and its summary is exactly that of its features.
inline fn has_sound_sieve(file: [u8], layout: Layout, leaf: Count, words: [u8]) -> Bool {
  require words.size == leaf_entries_size
  proved require layout.has_tags
    and layout.records_start() <= file.size
    and leaf < layout.count / 16
  proved require words == file[layout.entries_start + 128 * leaf..][..136]
  claim if result {
    model.is_sound_summary(file, layout, 0, leaf) and every index in 16 * leaf..16 * leaf + 16 {
      model.is_sound_tag(model.tag(file, layout, index))
    }
  }

  tags = file[layout.tag_at(leaf * node_slots)..][..node_slots * tag_size]
  faulty = masks.bitmask_x16(slot => not format.is_valid_tag(tags.load_le16(slot * tag_size)))
  summaries = sieve.feature_summaries(words, tags)

  prove every index in 16 * leaf..16 * leaf + 16 {
    has_bit(faulty, index - 16 * leaf) != model.is_sound_tag(model.tag(file, layout, index))
  }

  proof sieve.same_merged(summaries, model.summaries_in(file, layout, 0, leaf), 16)
  faulty == 0 and sieve.merge(summaries) == file.load_le64(layout.summary_at(0, leaf))
}

// Whether each feature with points has the smallest box that has them all.
inline fn has_points_in_boxes(
  file: [u8],
  boxes: [u8],
  words: [u8],
  edit lookahead: Lookahead,
) -> Bool {
  require boxes.size == node_size, words.size == leaf_entries_size
  claim if result {
    every slot in 0..16 {
      has_points_in(file, edges_at(boxes, 4 * slot), u64_at(words, 8 * slot))
    }
  }

  var pieces = masks.bitmask_x16(slot => format.point_count(words.load_le64(slot * entry_size)) > 0)
  while pieces != 0 {
    invariant every done in 0..16 {
      has_bit(pieces, done)
        or has_points_in(file, edges_at(boxes, 4 * done), u64_at(words, 8 * done))
    }

    decreases pieces

    slot = format.take_slot(edit pieces)
    entry = format.load_entry(words, slot * entry_size)
    box = format.load_box(boxes, 4 * slot) else return false
    line = file.slice(entry.start, entry.points_end) else return false
    lookahead.keep_ahead_of(file, entry.points_end)
    if not is_bounds_of(box, line) { return false }
  }

  true
}

// A row is four points. Nine rows cover the longest piece that `add_contour` makes.
const row_size = 4 * point_size
const row_count = 9

inline fn is_bounds_of(box: Rect, line: [u8]) -> Bool {
  proved require line.size % 8 == 0
  claim if result { line.size >= 8 and edges(box) == extent(points_in(line)) }

  if not (row_size <= line.size <= row_count * row_size) { return points.bounds_of(line) == box }

  // A shorter line has its last row read again, which saves a branch on its length.
  var low = [i32.max_value(); 8], high = [i32.min_value(); 8]
  spec whole = extent(points_in(line))
  proof model.hull_covers(points_in(line).map(dot), line.size / 8)
  prove every n in 0..line.size / 8 { whole.covers(dot(points_in(line)[n])) }
  for row in 0..row_count {
    invariant whole.covers(across(low, high))
    invariant every n in 0..min(4 * row, line.size / 8) {
      across(low, high).covers(dot(points_in(line)[n]))
    }

    at = min(row * row_size, line.size - row_size)
    spec (was_low, was_high) = (low, high)
    for lane in 0..8 {
      invariant every n in 0..8 {
        if n < lane {
          low[n] == min(was_low[n], i32_at(line, at + 4 * n))
            and high[n] == max(was_high[n], i32_at(line, at + 4 * n))
        } else {
          low[n] == was_low[n] and high[n] == was_high[n]
        }
      }

      coordinate = i32.wrap(line.load_le32(at + 4 * lane))
      low[lane] = min(low[lane], coordinate)
      high[lane] = max(high[lane], coordinate)
    }

    prove every n in 0..4 { whole.covers(dot(model.point_at(line, at + 8 * n))) }
  }

  proof model.hull_is_smallest(points_in(line).map(dot), line.size / 8, across(low, high))

  // The even lanes have x, and the odd ones y.
  var half_low = [i32(0); 4], half_high = [i32(0); 4]
  for lane in 0..4 {
    half_low[lane] = min(low[lane], low[lane + 4])
    half_high[lane] = max(high[lane], high[lane + 4])
  }

  has_edges(
    box,
    min(half_low[0], half_low[2]),
    min(half_low[1], half_low[3]),
    max(half_high[0], half_high[2]),
    max(half_high[1], half_high[3]),
  )
}
