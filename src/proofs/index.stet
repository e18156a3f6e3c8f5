// Why the nodes, entries and tags that are stored make a sound file.

part of pack

spec fn boxes_of(features: [Indexed]) -> [Edges] { features.map(feature => edges(feature.bounds)) }

spec fn in_node(boxes: [Edges], node: Int) -> [Edges] {
  require 0 <= 16 * node < boxes.size

  boxes[16 * node..min(16 * node + 16, boxes.size)]
}

// The boxes of the level above.
spec fn parents(boxes: [Edges]) -> [Edges] {
  opaque

  claim result.size == (boxes.size + 15) / 16
  claim every node in 0..result.size {
    result[node] == hull(in_node(boxes, node), in_node(boxes, node).size)
  }

  range_list(0, (boxes.size + 15) / 16)
    .map(node => hull(in_node(boxes, node), in_node(boxes, node).size))
}

spec fn level_of(lowest: [Edges], level: Int) -> [Edges] {
  decreases level

  if level <= 0 { lowest } else { parents(level_of(lowest, level - 1)) }
}

spec fn nodes_of(file: [u8], layout: Layout, level: Level) -> [u8] {
  require level <= layout.root_level, layout.entries_start <= file.size

  file[layout.level_starts[level]..model.node_start(layout, level, node_count(layout, level))]
}

spec fn entries_of(file: [u8], layout: Layout) -> [u8] {
  require model.records_start(layout) <= file.size

  file[layout.entries_start..model.tags_start(layout)]
}

spec fn tags_of(file: [u8], layout: Layout) -> [u8] {
  require model.records_start(layout) <= file.size, layout.has_tags

  file[model.tags_start(layout)..model.tags_start(layout) + 2 * layout.count]
}

spec fn box_in(nodes: [u8], index: Int) -> Edges {
  edges_at(nodes, index / 16 * 256 + 4 * (index % 16))
}

spec fn box_or_blank(boxes: [Edges], index: Int) -> Edges {
  boxes.get(index) else Edges { min_x: 0, min_y: 0, max_x: 0, max_y: 0 }
}

// Some nodes have these boxes, and their other slots are empty.
spec fn holds_boxes(nodes: [u8], boxes: [Edges]) -> Bool {
  opaque

  every index in 0..nodes.size / 256 * 16 { box_in(nodes, index) == box_or_blank(boxes, index) }
}

spec fn holds_entries(entries: [u8], features: [Indexed]) -> Bool {
  every n in 0..features.size { model.u64_at(entries, 8 * n) == features[n].entry }
}

spec fn holds_tags(tags: [u8], features: [Indexed]) -> Bool {
  every n in 0..features.size { model.u16_at(tags, 2 * n) == features[n].tag }
}

// The lowest `done` levels have their boxes, and the rest are blank.
spec fn has_levels(file: [u8], layout: Layout, lowest: [Edges], done: Int) -> Bool {
  1 <= done <= layout.root_level + 1
    and layout.entries_start <= file.size
    and (every level in 0..done {
      holds_boxes(nodes_of(file, layout, level), level_of(lowest, level))
    })
    and every at in model.node_start(
      layout,
      done - 1,
      node_count(layout, done - 1),
    )..layout.entries_start {
      file[at] == 0
    }
}

// The file has these features' boxes, entries and tags, and nothing yet above the leaves.
spec fn has_index(file: [u8], layout: Layout, features: [Indexed]) -> Bool {
  model.records_start(layout) <= file.size
    and has_levels(file, layout, boxes_of(features), 1)
    and holds_entries(entries_of(file, layout), features)
    and layout.has_tags
    and holds_tags(tags_of(file, layout), features)
}

proof fn more_entries(before: [u8], entries: [u8], earlier: [Indexed], later: [Indexed]) {
  require before.size == entries.size, 8 * (earlier.size + later.size) <= entries.size
  require holds_entries(before, earlier), entries[..8 * earlier.size] == before[..8 * earlier.size]
  require holds_entries(entries[8 * earlier.size..], later)
  claim holds_entries(entries, earlier + later)
}

proof fn more_tags(before: [u8], tags: [u8], earlier: [Indexed], later: [Indexed]) {
  require before.size == tags.size, 2 * (earlier.size + later.size) <= tags.size
  require holds_tags(before, earlier), tags[..2 * earlier.size] == before[..2 * earlier.size]
  require holds_tags(tags[2 * earlier.size..], later)
  claim holds_tags(tags, earlier + later)
}

proof fn same_hull(a: [Edges], b: [Edges], count: Int) {
  require 1 <= count <= min(a.size, b.size), every n in 0..count { a[n] == b[n] }
  claim hull(a, count) == hull(b, count)
}

proof fn one_more_box(before: [u8], nodes: [u8], boxes: [Edges], index: Int) {
  spec at = index / 16 * 256 + 4 * (index % 16)

  require 0 <= index < boxes.size, before.size == nodes.size, holds_boxes(before, boxes[..index])
  require edges_at(nodes, at) == boxes[index]
  require every n in 0..nodes.size {
    nodes[n] == before[n] or (at <= n < at + 196 and (n - at) % 64 < 4)
  }

  claim holds_boxes(nodes, boxes[..index + 1])

  prove every other in 0..nodes.size / 256 * 16 {
    box_in(nodes, other) == box_or_blank(boxes[..index + 1], other)
  } by {
    if other != index {
      start = other / 16 * 256 + 4 * (other % 16)
      prove every column in 0..4 {
        model.i32_at(nodes, start + 64 * column) == model.i32_at(before, start + 64 * column)
      }
    }
  }
}

proof fn last_node(nodes: [u8], boxes: [Edges], node: Int) {
  require 0 <= 16 * node <= boxes.size, 256 * node + 256 <= nodes.size, holds_boxes(nodes, boxes)
  claim holds_boxes(nodes[256 * node..256 * node + 256], boxes[16 * node..])

  prove every slot in 0..16 {
    box_in(nodes[256 * node..256 * node + 256], slot) == box_or_blank(boxes[16 * node..], slot)
  }
}

proof fn last_node_grows(before: [u8], nodes: [u8], earlier: [Edges], boxes: [Edges], node: Int) {
  spec (start, end) = (256 * node, 256 * node + 256)

  require 0 <= 16 * node <= earlier.size <= boxes.size <= 16 * node + 16,
    earlier == boxes[..earlier.size]
  require end <= nodes.size, before.size == nodes.size, holds_boxes(before, earlier)
  require nodes[..start] == before[..start], nodes[end..] == before[end..]
  require holds_boxes(nodes[start..end], boxes[16 * node..])

  claim holds_boxes(nodes, boxes)

  prove every index in 0..nodes.size / 256 * 16 {
    box_in(nodes, index) == box_or_blank(boxes, index)
  } by {
    if index / 16 == node {
      prove box_in(nodes, index) == box_in(nodes[start..end], index % 16)
    }
  }
}

proof fn level_size(layout: Layout, lowest: [Edges], level: Level) {
  require lowest.size == layout.count, level <= layout.root_level
  decreases level
  claim level_of(lowest, level).size == layout.level_boxes[level]

  if level > 0 { level_size(layout, lowest, level - 1) }
}

proof fn one_more_level(before: [u8], file: [u8], layout: Layout, lowest: [Edges], level: Level) {
  spec start = layout.level_starts[level]
  spec end = model.node_start(layout, level, node_count(layout, level))

  require level <= layout.root_level,
    before.size == file.size,
    has_levels(before, layout, lowest, level)
  require file[..start] == before[..start], file[end..] == before[end..]
  require holds_boxes(nodes_of(file, layout, level), level_of(lowest, level))

  claim has_levels(file, layout, lowest, level + 1)
}

proof fn level_is_upright(lowest: [Edges], level: Int, index: Int) {
  require every box in lowest { box.is_upright() }
  require level >= 0, 0 <= index < level_of(lowest, level).size
  decreases level
  claim level_of(lowest, level)[index].is_upright()

  if level > 0 {
    below = in_node(level_of(lowest, level - 1), index)
    level_is_upright(lowest, level - 1, 16 * index)
    model.hull_covers(below, below.size)
  }
}

proof fn has_box(file: [u8], layout: Layout, lowest: [Edges], level: Level, index: Int) {
  require has_levels(file, layout, lowest, layout.root_level + 1), level <= layout.root_level
  require 0 <= index < 16 * node_count(layout, level)
  claim model.box(file, layout, level, index) == box_or_blank(level_of(lowest, level), index)

  prove holds_boxes(nodes_of(file, layout, level), level_of(lowest, level))
}

proof fn node_is_sound(file: [u8], layout: Layout, lowest: [Edges], level: Level, node: Int) {
  require has_levels(file, layout, lowest, layout.root_level + 1), lowest.size == layout.count
  require every box in lowest { box.is_upright() }
  require level <= layout.root_level, 0 <= node < node_count(layout, level)
  claim model.is_sound_node(file, layout, level, node)

  boxes = model.boxes_at(file, model.node_start(layout, level, node))
  used = min(layout.level_boxes[level] - 16 * node, 16)
  level_size(layout, lowest, level)
  prove every slot in 0..16 {
    boxes[slot] == box_or_blank(level_of(lowest, level), 16 * node + slot)
  } by {
    has_box(file, layout, lowest, level, 16 * node + slot)
  }

  prove every slot in 0..used { boxes[slot].is_upright() } by {
    level_is_upright(lowest, level, 16 * node + slot)
  }

  if level < layout.root_level {
    has_box(file, layout, lowest, level + 1, node)
    same_hull(boxes, in_node(level_of(lowest, level), node), used)
  }
}

proof fn tree_is_sound(file: [u8], layout: Layout, lowest: [Edges]) {
  require has_levels(file, layout, lowest, layout.root_level + 1), lowest.size == layout.count
  require every box in lowest { box.is_upright() }
  claim model.has_sound_tree(file, layout)
  claim every index in 0..layout.count { model.box(file, layout, 0, index) == lowest[index] }

  prove every level in 0..=layout.root_level { model.is_sound_level(file, layout, level) } by {
    prove every node in 0..node_count(layout, level) {
      model.is_sound_node(file, layout, level, node)
    } by {
      node_is_sound(file, layout, lowest, level, node)
    }
  }
}

proof fn features_are_sound(file: [u8], layout: Layout, features: [Indexed]) {
  spec start = model.records_start(layout)

  require features.size == layout.count,
    start <= file.size < 1 << 48,
    are_placed(file[start..], start, features)
  require every n in 0..layout.count { model.entry(file, layout, n) == features[n].entry }
  require every n in 0..layout.count { model.tag(file, layout, n) == features[n].tag }
  require every n in 0..layout.count { model.box(file, layout, 0, n) == edges(features[n].bounds) }
  require model.entry(file, layout, layout.count) == file.size

  claim model.has_sound_features(file, layout)
    and model.items_in(file, layout) == indexed_items(features)
  claim model.has_sound_tags(file, layout)

  prove every n in 0..layout.count {
    model.is_sound_feature(file, layout, n) and model.item_at(file, layout, n) == features[n].item()
  }
}
