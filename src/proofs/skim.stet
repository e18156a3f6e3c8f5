// Words and lemmas for the proof of the fast pass.

part of skim

// What can be told of a record from its entry and the next.
spec fn is_sound_entry(entry: u64, next: u64) -> Bool {
  offset_in(entry) + 8 * point_count_in(entry) <= offset_in(next)
    and (kind_in(entry) == 2 or (kind_in(entry) < 2 and point_count_in(entry) == 0))
}

// A feature has no points, or they're within the file and its box is the smallest that has them.
spec fn has_points_in(file: [u8], bounds: model.Edges, entry: u64) -> Bool {
  opaque

  start = offset_in(entry)
  end = start + 8 * point_count_in(entry)
  end == start or (end <= file.size and bounds == extent(points_in(file[start..end])))
}

// The box that the lanes have found between them.
spec fn across(low: [i32; 8], high: [i32; 8]) -> model.Edges {
  model.Edges {
    min_x: min(min(low[0], low[4]), min(low[2], low[6])),
    min_y: min(min(low[1], low[5]), min(low[3], low[7])),
    max_x: max(max(high[0], high[4]), max(high[2], high[6])),
    max_y: max(max(high[1], high[5]), max(high[3], high[7])),
  }
}

// What the three checks say of a leaf's own bytes is true of the file.
proof fn leaf_is_sound(file: [u8], layout: Layout, leaf: Int, boxes: [u8], words: [u8]) {
  spec boxes_start = 32 + 256 * leaf
  spec words_start = layout.entries_start + 128 * leaf

  require layout.root_level > 0, 0 <= leaf < layout.count / 16
  require boxes_start + 256 <= file.size, boxes == file[boxes_start..boxes_start + 256]
  require words_start + 136 <= file.size, words == file[words_start..words_start + 136]
  require offset_in(u64_at(words, 128)) <= file.size
  require are_sound_boxes(boxes_at(boxes, 0), 16)
  require model.box(file, layout, 1, leaf) == hull(boxes_at(boxes, 0), 16)
  require every slot in 0..16 {
    is_sound_entry(u64_at(words, 8 * slot), u64_at(words, 8 * slot + 8))
  }

  require every slot in 0..16 {
    has_points_in(file, edges_at(boxes, 4 * slot), u64_at(words, 8 * slot))
  }

  claim is_sound_node(file, layout, 0, leaf)
  claim every index in 16 * leaf..16 * leaf + 16 { is_sound_feature(file, layout, index) }

  prove every slot in 0..16 {
    edges_at(boxes, 4 * slot) == edges_at(file, boxes_start + 4 * slot)
  }

  prove boxes_at(boxes, 0) == boxes_at(file, boxes_start)

  prove every back in 0..17 { offset_in(u64_at(words, 128 - 8 * back)) <= file.size }
  prove every index in 16 * leaf..16 * leaf + 16 { is_sound_feature(file, layout, index) } by {
    slot = index - 16 * leaf
    prove is_sound_entry(u64_at(words, 8 * slot), u64_at(words, 8 * slot + 8))
    prove has_points_in(file, edges_at(boxes, 4 * slot), u64_at(words, 8 * slot))
  }
}
