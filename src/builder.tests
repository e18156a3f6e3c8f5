import crc
import random
import /tests/charts
import /tests/plain
import ./format { Layout }
import ./geometry { Point }
import ./hilbert

test "a file of two features, worked by hand" {
  var builder = Builder.new()
  builder.add(
    :wreck,
    Rect { min_x: 5, min_y: 6, max_x: 7, max_y: 8 },
    "Mary Rose",
    ZoomRange.new(3, 12),
    is_danger: true,
  )
  builder.add(:buoy, Rect.at(Point { x: -2, y: -1 }), "No 1")

  // The curve starts in the lower left, so the buoy comes first.
  var rest = List<u8>()
  for number in [337, 2] { rest.put_le64(u64(number)) }
  for (buoy, wreck) in [(-2, 5), (-1, 6), (-2, 7), (-1, 8)] {
    rest.put_le32(u32.wrap(buoy))
    rest.put_le32(u32.wrap(wreck))
    rest.grow_by(14 * 4, 0)
  }

  for entry in [324, 328 + (1 << 48), 337] { rest.put_le64(u64(entry)) }
  rest.extend([0xf0, 0, 0xc3, 1])

  // Buoys show at every level and wrecks at 3 to 12, there are no contours, and there's a danger.
  for bits in [u16(0xffff), 0x1ff8, 0, 1] { rest.put_le16(bits) }
  rest.extend("No 1Mary Rose")

  var expected = copy "SEACHART".bytes
  expected.put_le32(2)
  expected.put_le32(crc.crc32c(0, rest))
  expect builder.pack() == expected + rest
}

test "records are in the Hilbert order of their centres, and ties stay as added" (
  boxes: List<Rect>,
) {
  var builder = Builder.new(), added = List<(u64, Text)>()
  for index, box in boxes + boxes {
    builder.add(:wreck, box, "{index},")
    added.push((hilbert.position(box.centre()), "{index},"))
  }

  expected = added.sorted_by(pair => pair.0).map(pair => pair.1).join("")
  expect builder.pack()[Layout.new(added.size).records_start()..] == expected.bytes
}

test "the root has the union of each leaf, and nothing of its empty slots" {
  var builder = Builder.new()
  for _ in 0..16 { builder.add(:buoy, Rect.at(Point { x: -9, y: -8 }), "") }
  builder.add(:wreck, Rect { min_x: 5, min_y: 6, max_x: 7, max_y: 8 }, "")
  builder.add(:wreck, Rect { min_x: 3, min_y: 7, max_x: 4, max_y: 9 }, "")
  root = builder.pack()[32 + 2 * 256..32 + 3 * 256].load_le32s(n => Int(i32.wrap(n)))
  expect root.chunks(16).map(column => copy column[..3])
    == [[-9, 3, 0], [-8, 6, 0], [-9, 7, 0], [-8, 9, 0]]
}

// Small parts make a small chart take the paths of a large one.
fn expect_plain_file(part_size: Size, count: Size, seed: Int, place: fn(Int) -> Point) {
  var rng = random.new(seed), builder = Builder { part_size }, features = List<plain.Feature>()
  for n in 0..count {
    bytes = concat(["{n}", rng.bytes(rng.below(40))])
    (range, is_danger) = (charts.any_range(edit rng), rng.chance(0.05))
    if rng.chance(0.1) {
      line = List.filled_by(rng.between(1, 70), _ => place(n))
      builder.add_contour(line, bytes, range, is_danger)
      features.append(plain.pieces(line, bytes, range, is_danger))
    } else {
      (kind, bounds) = (Kind.all[rng.below(3)], Rect.spanning(place(n), place(n)))
      builder.add(kind, bounds, bytes, range, is_danger)
      features.push(plain.Feature { kind, bounds, bytes, range, is_danger })
    }
  }

  expect builder.pack() == plain.pack(features)
}

test "the file is the plain one, byte for byte, whatever the size of a part" (
  count: u8,
  part_bits: u8,
  sea_bits: u8,
  seed: Int,
) {
  var rng = random.new(seed)
  half = 1 << (sea_bits % 32)
  expect_plain_file(1 << (part_bits % 17), 2 * Int(count), seed, _ => {
    Point { x: i32(rng.between(-half, half - 1)), y: i32(rng.between(-half, half - 1)) }
  })
}

test "the file is the plain one for features in one place, a few, a row or the curve's ends" {
  (pattern, part_size) = (each(0..5), each(1, 700, 30_000, 1 << 20))
  (low, high) = (i32.min_value(), i32.max_value())
  expect_plain_file(part_size, 1100, pattern, n => match pattern {
    0 => Point { x: 5, y: 5 }
    1 => Point { x: i32(n % 3), y: 0 }
    2 => Point { x: i32(n), y: i32(n) }
    3 => Point { x: i32(-n), y: 0 }
    else => Point { x: if n % 2 == 0 { low } else { high }, y: low }
  })
}

test "the file is the plain one for any features, even with no bytes" (
  added: List<(Kind, Rect, List<u8>)>,
  part_size: u8,
) {
  var builder = Builder { part_size: Int(part_size) + 1 }
  for (kind, bounds, bytes) in added { builder.add(kind, bounds, bytes) }
  expect builder.pack()
    == plain.pack(added.map(((kind, bounds, bytes)) => plain.Feature { kind, bounds, bytes }))
}

test "a builder can be packed twice, and added to afterward" {
  var builder = Builder { part_size: 50 }
  buoys = List.filled_by(9, n => {
    plain.Feature { kind: :buoy, bounds: Rect.at(Point { x: i32(-n), y: 0 }), bytes: [u8(n)] }
  })

  for n, buoy in buoys {
    expect builder.pack() == plain.pack(buoys[..n]) and builder.pack() == plain.pack(buoys[..n])
    builder.add(buoy.kind, buoy.bounds, buoy.bytes)
  }
}
