test "a level is added when the root overflows" {
  (count, root_level) = each((0, 0), (1, 0), (16, 0), (17, 1), (256, 1), (257, 2), (1 << 48, 11))
  expect Layout.new(count).root_level == root_level
}

test "the layout of 257 features, worked by hand" {
  layout = Layout.new(257)
  expect [layout.boxes(0), layout.boxes(1), layout.boxes(2)] == [257, 17, 2]
  expect layout.slots_used(0, 15) == 16 and layout.slots_used(0, 16) == 1
  expect layout.slots_used(1, 1) == 1 and layout.slots_used(2, 0) == 2

  // There are 17 leaves, two nodes above them and a root.
  expect layout.box_at(0, 18) == 32 + 256 + 8
  expect layout.node_at(1, 0) == 32 + 17 * 256 and layout.node_at(2, 0) == 32 + 19 * 256
  expect layout.entry_at(0) == 32 + 20 * 256
  expect layout.tag_at(0) == 32 + 20 * 256 + 258 * 8
  expect layout.records_start() == layout.tag_at(0) + 257 * 2
  expect Layout.new(257, has_tags: false).records_start() == 32 + 20 * 256 + 258 * 8
}
