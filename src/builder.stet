// Collects features in piles. Packing deals them into parts (deal.stet), and then sorts each part
// and writes it out (pack.stet).

import ./deal { deal }
import ./format { Kind }
import ./geometry { Point, Rect }
import ./hilbert
import ./pack { pack }
import ./pile { Pile }

// Shorter pieces have tighter boxes, so less is drawn outside the view, but they take more room.
const segments_per_piece = 32

// A contour with no points has no place on a chart.
pub data EmptyContour {}

pub EmptyContour is Shown {
  fn text(self) -> Text { "a contour needs at least one point" }
}

// Features go on `pile` until it's as large as a part. `sample` has the Hilbert positions of a few
// of them, from which `pack` chooses the parts. Only tests change the size of a part.
pub type Builder {
  full_piles: List<Pile> = [],
  pile: Pile = Pile.new(),
  sample: List<u64> = [],
  part_size: Size = 10 << 20,
}

const features_per_sample = 256

pub fn Builder.new() -> Builder { Builder {} }

// Adds a feature. The bytes can be anything, and a query returns them as they are.
pub fn Builder.add(edit self, kind: Kind, bounds: Rect, bytes: [u8]) {
  @push(kind, bounds, [], bytes)
}

inline fn Builder.push(edit self, kind: Kind, bounds: Rect, line: [Point], bytes: [u8]) {
  if @pile.size() >= @part_size {
    @full_piles.push(replace(edit @pile, Pile.with_room(@part_size)))
  }

  if @pile.count % features_per_sample == 0 { @sample.push(hilbert.position(bounds.centre())) }
  @pile.push(kind, bounds, line, bytes)
}

// Adds a contour line, in pieces of up to 32 segments. Each piece starts at the point where the one
// before it ends, and is a feature with its own copy of the bytes.
pub fn Builder.add_contour(edit self, line: [Point], bytes: [u8]) fails EmptyContour {
  claim fails == line.is_empty()

  if line.is_empty() { fail EmptyContour {} }

  // A single point has no segments, but is still a piece.
  for first in 0..max(line.size - 1, 1) by segments_per_piece {
    @add_piece(line[first..min(first + segments_per_piece + 1, line.size)], bytes)
  }
}

simd fn Builder.add_piece(edit self, piece: [Point], bytes: [u8]) {
  require 1 <= piece.size <= segments_per_piece + 1

  var bounds = Rect.at(piece[0])
  for point in piece { bounds = bounds.union(Rect.at(point)) }
  @push(:contour, bounds, piece, bytes)
}

// Returns the chart file. It uses the builder up, so that the features aren't in memory twice. A
// builder that's still needed afterward is copied first.
pub fn Builder.pack(take self) -> List<u8> {
  var piles = take @full_piles
  piles.push(take @pile)
  pack(if piles.size == 1 { piles } else { deal(piles, @sample, @part_size) })
}
