test "a level is added when the root overflows" {
  (count, root_level) = each((0, 0), (1, 0), (16, 0), (17, 1), (256, 1), (257, 2), (1 << 48, 11))
  expect Layout.new(count).root_level == root_level
}

test "the layout of 257 features, worked by hand" {
  layout = Layout.new(257)
  expect [layout.boxes(0), layout.boxes(1), layout.boxes(2)] == [257, 17, 2]
  expect layout.slots_used(0, 15) == 16 and layout.slots_used(0, 16) == 1
  expect layout.slots_used(1, 1) == 1 and layout.slots_used(2, 0) == 2

  // There are 17 leaves, two nodes above them and a root.
  expect layout.box_at(0, 18) == 32 + 256 + 8
  expect layout.node_at(1, 0) == 32 + 17 * 256 and layout.node_at(2, 0) == 32 + 19 * 256
  expect layout.entry_at(0) == 32 + 20 * 256
  expect layout.tag_at(0) == 32 + 20 * 256 + 258 * 8
  expect layout.summary_at(0, 0) == layout.tag_at(0) + 257 * 2
  expect layout.summary_at(1, 1) == layout.summary_at(0, 0) + 18 * 8
  expect layout.records_start() == layout.summary_at(0, 0) + 20 * 8
  expect Layout.new(257, has_tags: false).records_start() == 32 + 20 * 256 + 258 * 8
}

test "tags and summaries add no more than four bytes a feature, and 1 KB" {
  counts = List.filled_by(5000, n => n) + List.filled_by(48, n => (1 << n) + 1)
  for count in counts {
    growth = Layout.new(count).records_start() - Layout.new(count, has_tags: false).records_start()
    expect growth <= 4 * count + 1000
  }
}
