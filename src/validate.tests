import /tests/charts { sealed }
import /tests/checks { refusal }
import ./builder { Builder }
import ./geometry { Point }
import ./zoom { ZoomRange }

// Wrecks along a diagonal, each with a record of two bytes.
fn sample(count: Size) -> List<u8> {
  var builder = Builder.new()
  for i in 0..count {
    n = i32(10 * i + 10)
    builder.add(:wreck, Rect { min_x: n, min_y: n, max_x: n + 5, max_y: n + 5 }, "ab")
  }

  builder.pack()
}

fn with_u32(take file: List<u8>, at: Size, value: Int) -> List<u8> {
  file.store_le32(at, u32.wrap(value))
  sealed(file)
}

test "what the builder packs is accepted" {
  count = each(0, 1, 15, 16, 17, 255, 256, 257, 4097)
  expect validate(sample(count)).count == count
}

test "a file that's cut short anywhere is refused" {
  file = sample(each(0, 1, 40))
  for size in 0..file.size { expect validate(file[..size]) fails :truncated }
}

test "a file with any one bit flipped is refused" {
  var file = sample(17)
  for at in 0..file.size {
    for bit in 0..8 {
      file[at] ^= u8(1) << bit
      expect validate(file) fails _
      file[at] ^= u8(1) << bit
    }
  }
}

test "a refusal says what's wrong" {
  var file = sample(3)
  expect validate("GIF89a") fails :not_a_chart
  expect validate(with_u32(file, format.version_at, 3)) fails :unknown_version(3)
  expect validate(file + [0]) fails :trailing_bytes
  file[file.size - 1] = 'x'
  expect validate(file) fails :bad_checksum
  expect "{Refusal.inconsistent(40)}" == "the chart file is inconsistent at byte 40"
}

test "a wrong count is refused, even with the right checksum" {
  count = each(0, 1, 16, 17, 40)
  file = sample(count)
  for wrong in 0..300 {
    if wrong != count {
      expect validate(with_u32(file, format.count_at, wrong)) fails :inconsistent(_)
    }
  }

  expect validate(with_u32(file, format.count_at + 4, -1)) fails :inconsistent(format.count_at)
}

test "any edge of any box above the leaves is refused if it's out by one" {
  file = sample(257)
  layout = Layout.new(257)
  (level, edge, error) = (each(1, 2), each(0..4), each(-1, 1))
  for index in 0..layout.boxes(level) {
    box_at = layout.box_at(level, index)
    at = box_at + edge * format.column_size
    expect refusal(with_u32(file, at, Int(file.load_le32(at)) + error)) == :inconsistent(box_at)
  }
}

test "a box that's inside out, outside its parent or in an empty slot is refused" {
  file = sample(40)
  layout = Layout.new(40)
  max_x = 2 * format.column_size
  expect validate(with_u32(file, layout.box_at(0, 5) + max_x, 0)) fails :inconsistent(_)
  expect validate(with_u32(file, layout.box_at(0, 5) + max_x, 9999)) fails :inconsistent(_)
  expect validate(with_u32(file, layout.box_at(0, 40) + max_x, 1)) fails :inconsistent(_)
  expect validate(with_u32(file, layout.box_at(1, 15) + max_x, 1)) fails :inconsistent(_)

  // Here the leaf is the root, and has no parent to disagree with.
  expect validate(with_u32(sample(3), header_size + max_x, 0)) fails :inconsistent(header_size)
}

test "records that overlap, leave a gap or run past the end are refused" {
  file = sample(3)
  layout = Layout.new(3)
  (index, offset) = each((0, -1), (0, 1), (1, -1), (1, 5), (2, 7), (3, 5), (3, 7))
  expect validate(
    with_u32(file, layout.entry_at(index), layout.records_start() + offset)
  ) fails :inconsistent(_)
}

test "an unknown kind is refused" {
  at = Layout.new(3).entry_at(each(0..=3))
  expect validate(with_u32(sample(3), at + 4, 3 << 16)) fails :inconsistent(_)
}

test "points that disagree with their box, their record or their kind are refused" {
  var builder = Builder.new()
  builder.add_contour([Point { x: 1, y: 2 }, Point { x: 3, y: 4 }], "5 m")
  file = builder.pack()
  layout = Layout.new(1)
  entry_at = layout.entry_at(0)
  expect refusal(file) is none
  expect refusal(with_u32(file, layout.records_start(), 0)) == :inconsistent(entry_at)

  // The top two bytes of an entry are its kind and its number of points.
  (kind, point_count) = each((2, 1), (2, 3), (2, 255), (0, 2), (1, 2))
  expect refusal(with_u32(file, entry_at + 4, (kind << 16) + (point_count << 24)))
    == :inconsistent(entry_at)
}

test "a range that runs backwards, or a mark that isn't 0 or 1, is refused" {
  var file = sample(40)
  at = Layout.new(40).tag_at(each(0, 15, 16, 31, 32, 39))
  file.store_le16(at, each(u16(0x0089), 0x000f, 0x02f0, 0x81f0))
  expect refusal(sealed(file)) == :inconsistent(at)
}

test "any node's summary is refused if any bit of it is wrong" {
  count = each(0, 3, 257)
  file = sample(count)
  layout = Layout.new(count)
  for at in layout.tags_end()..layout.records_start() by 8 {
    for bit in 0..64 {
      var changed = copy file
      changed.store_le64(at, file.load_le64(at) ^ (u64(1) << bit))
      expect refusal(sealed(changed)) == :inconsistent(at)
    }
  }
}

test "a danger, a kind or a range that its leaf's summary leaves out is refused" {
  var builder = Builder.new()
  for _ in 0..40 {
    builder.add(:wreck, Rect.everywhere(), "", ZoomRange.new(5, 9))
  }

  var file = builder.pack()
  (layout, index) = (Layout.new(40), each(0..40))
  (tag_at, kind_at) = (layout.tag_at(index), layout.entry_at(index) + 6)
  (at, byte) = each((tag_at + 1, 1), (kind_at, 0), (kind_at, 2), (tag_at, 0x94), (tag_at, 0xa5))
  file[at] = u8(byte)
  expect refusal(sealed(file)) == :inconsistent(layout.summary_at(0, index / 16))
}

test "a file can't pass for the other version" {
  file = sample(each(0, 1, 40))
  expect validate(with_u32(file, format.version_at, 1)) fails :inconsistent(_)
  expect validate(with_u32(charts.as_old(file), format.version_at, 2)) fails :inconsistent(_)
}
