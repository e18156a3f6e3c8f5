import crc
import ./geometry { Point }

test "a file of two features, worked by hand" {
  var builder = Builder.new()
  builder.add(:wreck, Rect { min_x: 5, min_y: 6, max_x: 7, max_y: 8 }, "Mary Rose")
  builder.add(:buoy, Rect.at(Point { x: -2, y: -1 }), "No 1")

  // The curve starts in the lower left, so the buoy comes first.
  var rest = List<u8>()
  for number in [325, 2] { rest.put_le64(u64(number)) }
  for (buoy, wreck) in [(-2, 5), (-1, 6), (-2, 7), (-1, 8)] {
    rest.put_le32(u32.wrap(buoy))
    rest.put_le32(u32.wrap(wreck))
    rest.grow_by(14 * 4, 0)
  }

  for entry in [312, 316 + (1 << 48), 325] { rest.put_le64(u64(entry)) }
  rest.extend("No 1Mary Rose")

  var expected = copy "SEACHART".bytes
  expected.put_le32(1)
  expected.put_le32(crc.crc32c(0, rest))
  expect builder.pack() == expected + rest
}

test "records are in the Hilbert order of their centres, and ties stay as added" (
  boxes: List<Rect>,
) {
  var builder = Builder.new(), added = List<(u64, Text)>()
  for index, box in boxes + boxes {
    builder.add(:wreck, box, "{index},")
    added.push((hilbert.position(box.centre()), "{index},"))
  }

  expected = added.sorted_by(pair => pair.0).map(pair => pair.1).join("")
  expect builder.pack()[Layout.new(added.size).records_start()..] == expected.bytes
}

test "the root has the union of each leaf, and nothing of its empty slots" {
  var builder = Builder.new()
  for _ in 0..16 { builder.add(:buoy, Rect.at(Point { x: -9, y: -8 }), "") }
  builder.add(:wreck, Rect { min_x: 5, min_y: 6, max_x: 7, max_y: 8 }, "")
  builder.add(:wreck, Rect { min_x: 3, min_y: 7, max_x: 4, max_y: 9 }, "")
  root = builder.pack()[32 + 2 * 256..32 + 3 * 256].load_le32s(n => Int(i32.wrap(n)))
  expect root.chunks(16).map(column => copy column[..3])
    == [[-9, 3, 0], [-8, 6, 0], [-9, 7, 0], [-8, 9, 0]]
}
