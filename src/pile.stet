// Features that are waiting to be packed, one after another in a list of bytes.
//
// Each has a prefix, of its box (four i32s), its entry and its tag, and then its record. The entry
// is as it will be in the file, except that it has the record's size in place of its offset. So a
// feature moves with one copy, and a pile is one block of memory, which can be given back as soon
// as it's been packed.

part proofs/pile

import ./format { Count, Kind, entry_size, tag_size, within_limit }
import ./geometry { Point, Rect }
import ./hilbert
import ./model { Edges, Item, edges, i32_at, offset_in, u16_at, u64_at }
import ./points { point_size }
import ./zoom { ZoomRange }

const entry_in_prefix = 16
const tag_in_prefix = entry_in_prefix + entry_size
const prefix_size = tag_in_prefix + tag_size

// A feature is known by its offset in `bytes`.
pub type Pile {
  bytes: List<u8> = [],
  pub readonly count: Size = 0,
  pub readonly items: ProofOnly<List<Item>> = proof_only([]),
  pub readonly offsets: ProofOnly<List<Int>> = proof_only([]),
}
  claim @items.size == @count and @offsets.size == @count
  claim are_stored(@bytes, @offsets, @items)
  claim @bytes.size == prefix_size * @count + @items.sum(item => item.size())

pub fn Pile.new() -> Pile {
  claim result.items == []

  Pile {}
}

// The allocator gives a block of this size back to the system when it's freed, and keeps a smaller
// one for itself.
const returned_block_size = 32 << 20

// A pile of this size nearly fills such a block, and seldom has to grow for its last feature.
pub const default_part_size = returned_block_size - (2 << 20)

// Returns an empty pile with room for this many bytes. Spare room counts against a caller's limit
// on memory, so it's rounded up to a returned block only if it would fill most of one.
pub fn Pile.with_room(size: Size) -> Pile {
  claim result.items == []

  room = if size > returned_block_size / 2 { max(size, returned_block_size) } else { size }
  var pile = Pile {}
  pile.bytes.reserve_exact(room)
  pile
}

pub fn Pile.size(self) -> Size { @bytes.size }

pub fn Pile.records_size(self) -> Size {
  claim result == @items.sum(item => item.size())

  @bytes.size - @count * prefix_size
}

pub fn total_count(piles: [Pile]) -> Count {
  claim result == piles.sum(pile => pile.count)

  var total: Count = 0
  for pile in piles { total = within_limit(total + pile.count) }
  total
}

pub fn total_size(piles: [Pile]) -> Count {
  claim result == piles.sum(pile => pile.size())

  var total: Count = 0
  for pile in piles { total = within_limit(total + pile.size()) }
  total
}

// Returns how many of a pile's bytes a feature would take.
pub inline fn size_needed(line: [Point], bytes: [u8]) -> Size {
  prefix_size + record_size(line, bytes)
}

inline fn record_size(line: [Point], bytes: [u8]) -> Count {
  within_limit(line.size * point_size + bytes.size)
}

// Makes room for this many more bytes, and no more.
pub inline fn Pile.reserve_exact(edit self, size: Size) { @bytes.reserve_exact(size) }

internal inline fn Pile.push(
  edit self,
  kind: Kind,
  bounds: Rect,
  line: [Point],
  bytes: [u8],
  range: ZoomRange,
  is_danger: Bool,
) {
  spec item = Item { kind, bounds: edges(bounds), line, bytes }.tagged(range, is_danger)

  require line.size <= 255
  proved require item.is_sound()
  claim @items == old @items + [item] and @offsets == old @offsets + [old @size()]

  size = record_size(line, bytes)
  prefix = prefix_of(kind, bounds, u8(line.size), size, format.tag(range, is_danger))
  spec before = @bytes
  @bytes.extend(prefix)
  points.put_points(edit @bytes, line)
  spec point_bytes = @bytes[before.size + prefix_size..]
  @bytes.extend(bytes)
  spec stored = @bytes[before.size..]

  // What has just been written is the feature that was given.
  proof reads_back(prefix, point_bytes, item)
  proof one_more(before, @offsets, @items, stored, item)
  @offsets = proof_only(@offsets + [before.size])
  @items = proof_only(@items + [item])
  @count += 1
}

inline fn prefix_of(
  kind: Kind,
  bounds: Rect,
  point_count: u8,
  size: Size,
  tag: u16,
) -> [u8; prefix_size] {
  require size < format.max_file_size
  claim bounds_in(result) == edges(bounds)
  claim u64_at(result, entry_in_prefix) == format.entry(size, kind, point_count)
  claim u16_at(result, tag_in_prefix) == tag

  var prefix = [u8(0); prefix_size]
  for n, edge in [bounds.min_x, bounds.min_y, bounds.max_x, bounds.max_y] {
    prefix.store_le32(4 * n, u32.wrap(edge))
  }

  prefix.store_le64(entry_in_prefix, format.entry(size, kind, point_count))
  prefix.store_le16(tag_in_prefix, tag)
  prefix
}

// Copies in a feature of another pile.
internal inline fn Pile.push_from(edit self, other: Pile, at: Size) {
  proved require other.has_item(at)
  claim @items == old @items + [other.item(at)]

  spec before = @bytes
  @bytes.extend(other.bytes[at..other.end_of(at)])
  proof one_more(before, @offsets, @items, stored_at(other.bytes, at), other.item(at))
  @offsets = proof_only(@offsets + [before.size])
  @items = proof_only(@items + [other.item(at)])
  @count += 1
}

internal inline fn Pile.bounds(self, at: Size) -> Rect {
  proved require @has_item(at)
  claim edges(result) == @item(at).bounds

  box = @bytes[at..][..entry_in_prefix]
  Rect {
    min_x: i32.wrap(box.load_le32(0)),
    min_y: i32.wrap(box.load_le32(4)),
    max_x: i32.wrap(box.load_le32(8)),
    max_y: i32.wrap(box.load_le32(12)),
  }
}

internal inline fn Pile.entry(self, at: Size) -> u64 {
  proved require @has_item(at)

  @bytes.load_le64(at + entry_in_prefix)
}

internal inline fn Pile.tag(self, at: Size) -> u16 {
  proved require @has_item(at)

  @bytes.load_le16(at + tag_in_prefix)
}

internal inline fn Pile.record(self, at: Size) -> [u8] {
  proved require @has_item(at)

  @bytes[at + prefix_size..@end_of(at)]
}

// Returns how many of the pile's bytes a feature takes.
internal inline fn Pile.size_of(self, at: Size) -> Count {
  proved require @has_item(at)
  claim result == prefix_size + @item(at).size()

  @end_of(at) - at
}

inline fn Pile.end_of(self, at: Size) -> Size {
  proved require @has_item(at)
  claim result == at + prefix_size + @item(at).size() and result <= @size()

  at + prefix_size + format.record_start(@entry(at))
}

// Asks for a feature to be fetched from memory, or its first 256 bytes.
pub inline fn Pile.prefetch(self, at: Size) {
  for line in 0..4 { @bytes.prefetch(at + 64 * line) }
}

// Visits each feature in order, with its offset and the Hilbert position of its centre.
pub inline fn Pile.each_position(self, visit: fn(Int, u64)) {
  var at: Size = 0
  spec var done = 0
  while at < @bytes.size {
    invariant 0 <= done <= @count and at == @offset(done)
    decreases @count - done

    proof has_each_item(self)
    @prefetch(at + 4096)
    visit(at, @position(at))
    at = @end_of(at)
    spec done += 1
  }
}

inline fn Pile.position(self, at: Size) -> u64 {
  proved require @has_item(at)
  claim result == @item(at).position()

  hilbert.position(@bounds(at).centre())
}
