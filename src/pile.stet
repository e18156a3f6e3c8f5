// Features that are waiting to be packed, one after another in a list of bytes.
//
// Each has its box (four i32s), its entry and then its record. The entry is as it will be in the
// file, except that it has the record's size in place of its offset. So a feature moves with one
// copy, and a pile is one block of memory, which can be given back as soon as it's been packed.

import ./format { Kind, entry_size }
import ./geometry { Point, Rect }
import ./hilbert
import ./points { point_size }

const entry_at = 16
const header_size = entry_at + entry_size

// A feature is known by its offset in `bytes`.
pub type Pile { bytes: List<u8> = [], pub readonly count: Size = 0 }

pub fn Pile.new() -> Pile { Pile {} }

// The allocator gives a block of this size back to the system when it's freed, and keeps a smaller
// one for itself. Room that's never used takes no memory.
const returned_block_size = 32 << 20

// Returns an empty pile that's expected to grow to about this size.
pub fn Pile.with_room(size: Size) -> Pile {
  var pile = Pile {}
  pile.bytes.reserve_exact(min(4 * size, returned_block_size))
  pile
}

pub fn Pile.size(self) -> Size { @bytes.size }

pub fn Pile.records_size(self) -> Size { @bytes.size - @count * header_size }

pub inline fn Pile.push(edit self, kind: Kind, bounds: Rect, line: [Point], bytes: [u8]) {
  var header = [u8(0); header_size]
  for n, edge in [bounds.min_x, bounds.min_y, bounds.max_x, bounds.max_y] {
    header.store_le32(4 * n, u32.wrap(edge))
  }

  header.store_le64(
    entry_at,
    format.entry(line.size * point_size + bytes.size, kind, u8(line.size)),
  )
  @bytes.extend(header)
  points.put_points(edit @bytes, line)
  @bytes.extend(bytes)
  @count += 1
}

// Copies in a feature of another pile.
pub inline fn Pile.push_from(edit self, other: Pile, at: Size) {
  @bytes.extend(other.bytes[at..other.end_of(at)])
  @count += 1
}

pub inline fn Pile.bounds(self, at: Size) -> Rect {
  box = @bytes[at..][..entry_at]
  Rect {
    min_x: i32.wrap(box.load_le32(0)),
    min_y: i32.wrap(box.load_le32(4)),
    max_x: i32.wrap(box.load_le32(8)),
    max_y: i32.wrap(box.load_le32(12)),
  }
}

pub inline fn Pile.entry(self, at: Size) -> u64 { @bytes.load_le64(at + entry_at) }

pub inline fn Pile.record(self, at: Size) -> [u8] { @bytes[at + header_size..@end_of(at)] }

inline fn Pile.end_of(self, at: Size) -> Size { at + header_size + format.record_start(@entry(at)) }

// Asks for a feature to be fetched from memory, or its first 256 bytes.
pub inline fn Pile.prefetch(self, at: Size) {
  for line in 0..4 { @bytes.prefetch(at + 64 * line) }
}

// Visits each feature in order, with its offset and the Hilbert position of its centre.
pub inline fn Pile.each_position(self, visit: fn(Size, u64)) {
  var at: Size = 0
  while at < @bytes.size {
    @prefetch(at + 4096)
    visit(at, hilbert.position(@bounds(at).centre()))
    at = @end_of(at)
  }
}
