// What follows from the model's words, for the other proofs to use.

part of model

pub proof fn hull_covers(boxes: [Edges], count: Int) {
  require 1 <= count <= boxes.size
  claim every n in 0..count { hull(boxes, count).covers(boxes[n]) }
}

pub proof fn hull_is_smallest(boxes: [Edges], count: Int, other: Edges) {
  require 1 <= count <= boxes.size, every n in 0..count { other.covers(boxes[n]) }
  claim other.covers(hull(boxes, count))
}

// This is why a query may skip all that's under a box that it doesn't touch.
pub proof fn parent_covers(file: [u8], layout: Layout, level: Level, index: Int) {
  require has_sound_tree(file, layout),
    level < layout.root_level,
    0 <= index < layout.level_boxes[level]
  claim box(file, layout, level + 1, index / 16).covers(box(file, layout, level, index))

  boxes = boxes_at(file, node_start(layout, level, index / 16))
  prove is_sound_node(file, layout, level, index / 16)
  hull_covers(boxes, min(layout.level_boxes[level] - index / 16 * 16, 16))
}

pub proof fn box_is_upright(file: [u8], layout: Layout, level: Level, index: Int) {
  require has_sound_tree(file, layout),
    level <= layout.root_level,
    0 <= index < layout.level_boxes[level]
  claim box(file, layout, level, index).is_upright()
}

proof fn merged_has_each(summaries: [u64], count: Int, n: Int, bits: u64) {
  require 0 <= n < count <= summaries.size, summaries[n] & bits != 0
  decreases count
  claim merged(summaries, count) & bits != 0

  if n < count - 1 { merged_has_each(summaries, count - 1, n, bits) }
}

// This is why a query may skip all that's under a box whose summary has none of its bits.
pub proof fn parent_has_bits(file: [u8], layout: Layout, level: Level, index: Int, bits: u64) {
  require has_sound_summaries(file, layout), has_sound_features(file, layout)
  require level < layout.root_level
  require 0 <= index < layout.level_boxes[level], summary(file, layout, level, index) & bits != 0
  claim summary(file, layout, level + 1, index / 16) & bits != 0

  if layout.has_tags {
    summaries = summaries_in(file, layout, level, index / 16)
    prove is_sound_summary(file, layout, level, index / 16)
    merged_has_each(summaries, summaries.size, index % 16, bits)
  } else if level == 0 {
    prove is_sound_feature(file, layout, index)
    end = offset_in(entry(file, layout, index + 1))
    unfold is_sound_record(file, box(file, layout, 0, index), entry(file, layout, index), end)
    unfold summary_of(kind_in(entry(file, layout, index)), 0, 15, false)
  }
}

pub proof fn only_others_are_left_out(items: [Item], count: Int) {
  spec kept = with_first_others(items, count)

  require count >= 0
  decreases items.size

  claim is_thinned(kept, items) and dangers(kept) == dangers(items)
  claim if count == 0 { kept == dangers(items) }
  claim if kept.size == items.size { kept == items }

  if items.size > 0 {
    only_others_are_left_out(items[1..], if items[0].is_danger { count } else { max(count - 1, 0) })
  }
}

pub proof fn a_budget_thins(items: [Item], budget: Int) {
  spec kept = budgeted(items, budget)

  claim is_thinned(kept, items) and dangers(kept) == dangers(items)
  claim kept.size <= budget or kept == dangers(items)
  claim if kept.size == items.size { kept == items }

  only_others_are_left_out(items, max(budget - dangers(items).size, 0))
}

pub proof fn reordering_keeps_each(items: [Item], original: [Item]) {
  require is_reordering(items, original)
  claim is_permutation(items, original)

  prove every item in items + original { items.count_of(item) == original.count_of(item) } by {
    all_at_its_position(items, item)
  }
}

proof fn all_at_its_position(items: [Item], item: Item) {
  claim at_position(items, item.position()).count_of(item) == items.count_of(item)
}
