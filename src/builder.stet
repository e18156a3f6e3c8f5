// Collects features in piles. Packing deals them into parts (deal.stet), and then sorts each part
// and writes it out (pack.stet).

import ./deal { deal }
import ./format { Kind }
import ./geometry { Point, Rect }
import ./hilbert
import ./model {
  Item, dot, edges, extent, hull, is_chart, is_hilbert_sort, items_in, stated_layout,
}
import ./pack { pack }
import ./pile { Pile, default_part_size, items_of }
import ./zoom { ZoomRange }

// Shorter pieces have tighter boxes, so less is drawn outside the view, but they take more room.
const segments_per_piece = 32

// A contour with no points has no place on a chart.
pub data EmptyContour {}

pub EmptyContour is Shown {
  fn text(self) -> Text { "a contour needs at least one point" }
}

// Features go on `pile` until it's as large as a part. `sample` has the Hilbert positions of a few
// of them, from which `pack` chooses the parts. Only tests change the size of a part.
pub type Builder {
  full_piles: List<Pile> = [],
  pile: Pile = Pile.new(),
  sample: List<u64> = [],
  part_size: Size = default_part_size,
}
  claim 0 < @part_size <= 1 << 32
  claim @pile.has_short_offsets() and every full in @full_piles { full.has_short_offsets() }
  claim @full_piles.size == 0 or @pile.count > 0
  claim @pile.count == 0 or @sample.size > 0

const features_per_sample = 256

// All the features that have been added, in order.
pub spec fn Builder.items(self) -> [Item] { items_of(@full_piles) + @pile.items }

pub fn Builder.new() -> Builder {
  claim result.items() == []

  Builder {}
}

// Adds a feature. The bytes can be anything, and a query returns them as they are.
pub fn Builder.add(
  edit self,
  kind: Kind,
  bounds: Rect,
  bytes: [u8],
  range: ZoomRange = ZoomRange.all(),
  is_danger: Bool = false,
) {
  spec item = Item { kind, bounds: edges(bounds), line: [], bytes }.tagged(range, is_danger)

  claim @items() == (old self).items() + [item]
  claim never panics except [format.within_limit]
  claim terminates

  @push(kind, bounds, [], bytes, range, is_danger)
}

inline fn Builder.push(
  edit self,
  kind: Kind,
  bounds: Rect,
  line: [Point],
  bytes: [u8],
  range: ZoomRange,
  is_danger: Bool,
) {
  spec item = Item { kind, bounds: edges(bounds), line, bytes }.tagged(range, is_danger)

  require line.size <= 255
  proved require item.is_sound()
  claim @items() == (old self).items() + [item]

  // A pile is full once it's as large as a part. The feature that fills it gets just the room that
  // it needs, since a list doubles when it runs out, and a full pile would never use the rest.
  if @pile.size() >= @part_size {
    @full_piles.push(replace(edit @pile, Pile.with_room(@part_size)))
  }

  size = pile.size_needed(line, bytes)
  if @pile.size() + size >= @part_size { @pile.reserve_exact(size) }

  if @pile.count % features_per_sample == 0 { @sample.push(hilbert.position(bounds.centre())) }
  @pile.push(kind, bounds, line, bytes, range, is_danger)
}

// Adds a contour line, in pieces of up to 32 segments. Each piece starts at the point where the one
// before it ends, and is a feature with the line's range and mark, and its own copy of the bytes.
pub fn Builder.add_contour(
  edit self,
  line: [Point],
  bytes: [u8],
  range: ZoomRange = ZoomRange.all(),
  is_danger: Bool = false,
) fails EmptyContour {
  claim fails == line.is_empty()
  claim @items()
    == (old self).items() + if succeeds { pieces(line, bytes, range, is_danger) } else { [] }
  claim never panics except [format.within_limit]
  claim terminates

  if line.is_empty() { fail EmptyContour {} }

  // A single point has no segments, but is still a piece.
  for first in 0..max(line.size - 1, 1) by segments_per_piece {
    invariant @items() == (old self).items() + pieces(line, bytes, range, is_danger)[..first / 32]

    piece = line[first..min(first + segments_per_piece + 1, line.size)]
    @add_piece(piece, bytes, range, is_danger)
  }
}

spec fn contour(line: [Point], bytes: [u8]) -> Item {
  require line.size > 0

  Item { kind: :contour, bounds: extent(line), line, bytes }
}

// The features that a contour is split into.
pub spec fn pieces(line: [Point], bytes: [u8], range: ZoomRange, is_danger: Bool) -> [Item] {
  require line.size > 0

  count = max((line.size + 30) / 32, 1)
  range_list(0, count).map(n => {
    contour(line[32 * n..min(32 * n + 33, line.size)], bytes).tagged(range, is_danger)
  })
}

simd fn Builder.add_piece(
  edit self,
  piece: [Point],
  bytes: [u8],
  range: ZoomRange,
  is_danger: Bool,
) {
  require 1 <= piece.size <= segments_per_piece + 1
  claim @items() == (old self).items() + [contour(piece, bytes).tagged(range, is_danger)]

  var bounds = Rect.at(piece[0])
  for n, point in piece {
    invariant edges(bounds) == hull(piece.map(dot), max(n, 1))

    bounds = bounds.union(Rect.at(point))
  }

  @push(:contour, bounds, piece, bytes, range, is_danger)
}

// Returns the chart file. It uses the builder up, so that the features aren't in memory twice. A
// builder that's still needed afterward is copied first.
pub fn Builder.pack(take self) -> List<u8> {
  claim is_chart(result)
  claim is_hilbert_sort(items_in(result, stated_layout(result)), @items())
  claim never panics except [format.within_limit]
  claim terminates

  var piles = take @full_piles
  piles.push(take @pile)
  pack(if piles.size == 1 { piles } else { deal(piles, @sample, @part_size) })
}
