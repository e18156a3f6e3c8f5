// Charts that several tests use, and the things that they're made of.

import codec
import crc
import random
import seachart { Builder, Chart, Kind, Point, Rect, ZoomRange }
import ./plain

// Seven features that show at different levels. Fine is in two pieces.
pub fn approach() -> List<u8> {
  var builder = Builder.new()
  builder.add(:buoy, Rect.at(Point { x: 5, y: 5 }), "Old")
  builder.add(:buoy, Rect.at(Point { x: 0, y: 0 }), "Fairway", ZoomRange.new(4, 15))
  builder.add(:buoy, Rect.at(Point { x: 10, y: 10 }), "No 2", ZoomRange.new(10, 15))

  close_in = ZoomRange.new(12, 15)
  builder.add(:wreck, Rect { min_x: 20, min_y: 20, max_x: 30, max_y: 25 }, "Marigold", close_in)
  builder.add(:wreck, Rect.at(Point { x: 40, y: 40 }), "Kestrel", close_in, is_danger: true)

  line = List.filled_by(65, x => Point { x: i32(x), y: 50 })
  builder.add_contour([line[0], line[64]], "Coarse", ZoomRange.new(0, 7))
  builder.add_contour(line, "Fine", ZoomRange.new(8, 15))
  builder.pack()
}

// A buoy, a wreck and a contour, as the package packed them before there were ranges and marks.
pub fn old_bay() -> List<u8> {
  hex = """
    534541434841525401000000e1326c6464010000000000000300000000000000
    0000000064000000900100000000000000000000000000000000000000000000
    0000000000000000000000000000000000000000000000000000000000000000
    000000005a0000000a0000000000000000000000000000000000000000000000
    0000000000000000000000000000000000000000000000000000000000000000
    5000000064000000d60100000000000000000000000000000000000000000000
    0000000000000000000000000000000000000000000000000000000000000000
    1e0000005a000000280000000000000000000000000000000000000000000000
    0000000000000000000000000000000000000000000000000000000000000000
    400100000000020253010000000000005c010000000001006401000000000000
    0000000000000000500000001e00000035206d4e6f20322c207265644d617269
    676f6c64
    """

  codec.from_hex(hex.replace("\n", "")) else panic("it's all hex")
}

// Returns the same features in the old format, which loses their ranges and marks.
pub fn as_old(file: [u8]) -> List<u8> {
  features = Chart.open(file).query(Rect.everywhere()).map(found => {
    line = found.points().list()
    plain.Feature { kind: found.kind, bounds: found.bounds, line, bytes: found.bytes }
  })

  plain.pack(features, version: 1)
}

// Gives a file the right checksum, as a faulty or hostile writer would.
pub fn sealed(take file: List<u8>) -> List<u8> {
  file.store_le32(12, crc.crc32c(0, file[16..]))
  file
}

// The 100 points from (0, 0) to (99, 0), which make four pieces.
pub fn long_line() -> List<Point> { List.filled_by(100, x => Point { x: i32(x), y: 0 }) }

pub fn any_range(edit rng: random.Rng) -> ZoomRange {
  (a, b) = (rng.below(16), rng.below(16))
  ZoomRange.new(min(a, b), max(a, b))
}

// The sea is small, so that edges often meet, and it has the origin, where empty slots lie.
pub fn any_rect(edit rng: random.Rng, max_side: Int) -> Rect {
  (x, y) = (rng.between(-60, 40), rng.between(-60, 40))
  (width, height) = (rng.below(max_side), rng.below(max_side))
  Rect { min_x: i32(x), min_y: i32(y), max_x: i32(x + width), max_y: i32(y + height) }
}

// Most features may be alike, so that whole nodes are hidden and the odd ones are easy to lose.
pub fn any_chart(edit rng: random.Rng, count: Size, odd_share: F64) -> List<u8> {
  var builder = Builder.new()
  usual = (Kind.all[rng.below(3)], any_range(edit rng), false)
  for n in 0..count {
    odd = (Kind.all[rng.below(3)], any_range(edit rng), rng.chance(0.2))
    (kind, range, is_danger) = if rng.chance(odd_share) { odd } else { usual }
    builder.add(kind, any_rect(edit rng, 6), "{n}", range, is_danger)
  }

  builder.pack()
}
