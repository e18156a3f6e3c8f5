// Why storing one summary leaves those before it sound.

part of pack

// The summaries of the lower levels are sound, and so are those of this level's earlier nodes.
spec fn is_summed_before(file: [u8], layout: Layout, level: Int, node: Int) -> Bool {
  every done: Level {
    every n in 0..node_count(layout, done) {
      if done < level or (done == level and n < node) {
        model.is_sound_summary(file, layout, done, n)
      }
    }
  }
}

// What a node's summary should be depends only on the bytes between the header and that summary.
proof fn same_summaries(
  before: [u8],
  file: [u8],
  layout: Layout,
  level: Level,
  node: Int,
  end: Int,
) {
  require layout.has_tags, layout.has_node(level, node)
  require model.summary_start(layout, level, node) <= end <= min(before.size, file.size)
  require file[32..end] == before[32..end]
  claim model.summaries_in(file, layout, level, node)
    == model.summaries_in(before, layout, level, node)
}

proof fn summaries_are_in_order(layout: Layout, lower: Level, n: Int, level: Level, node: Int) {
  require layout.has_node(lower, n), lower < level <= layout.root_level, node >= 0
  decreases level
  claim model.summary_start(layout, lower, n) + 8 <= model.summary_start(layout, level, node)

  if lower < level - 1 { summaries_are_in_order(layout, lower, n, level - 1, 0) }
}

proof fn stays_summed(before: [u8], file: [u8], layout: Layout, level: Level, node: Int) {
  spec end = model.summary_start(layout, level, node)

  require layout.has_tags, level <= layout.root_level, 0 <= node <= node_count(layout, level)
  require end <= min(before.size, file.size), file[32..end] == before[32..end]
  require is_summed_before(before, layout, level, node)

  claim is_summed_before(file, layout, level, node)

  prove every done: Level {
    every n in 0..node_count(layout, done) {
      if done < level or (done == level and n < node) {
        model.is_sound_summary(file, layout, done, n)
      }
    }
  } by {
    if done < level { summaries_are_in_order(layout, done, n, level, node) }
    same_summaries(before, file, layout, done, n, end)
  }
}
