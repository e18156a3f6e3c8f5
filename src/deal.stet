// Deals features out into parts, each of which has one stretch of the Hilbert curve. The parts can
// then be sorted separately, on all cores and in the cache.

import parallel
import ./pack { parts_at_once }
import ./pile { Pile }

// A larger chart has larger parts.
const part_bits = 8
const max_parts = 1 << part_bits

// Returns the parts in the curve's order. Within each, features stay in the order that they came.
// The sample is some of their positions, and decides only how even the parts are.
pub fn deal(take piles: List<Pile>, sample: [u64], part_size: Size) -> List<Pile> {
  part_count =
    min(piles.sum(pile => pile.size()).ceil_div(part_size).round_up(parts_at_once), max_parts)
  borders = borders_of(sample, part_count)

  // A hand is the offsets of a pile's features for one part. They're small, since a pile takes no
  // more features once it's as large as a part.
  hands = parallel.map(piles, pile => {
    var offsets = List.filled_by(part_count, _ => List<u32>())
    pile.each_position((at, position) => offsets[part_at(borders, position)].push(u32(at)))
    offsets
  })

  // Each pile is freed once it's dealt, so the features are never held twice.
  var parts = List.filled_by(part_count, _ => Pile.with_room(part_size))
  for n, edit pile in piles {
    parts.parallel_each((number, edit part) => copy_all(edit part, pile, hands[n][number]))
    pile = Pile.new()
  }

  parts
}

// A part has the positions that are above its border, up to and including the next one.
fn borders_of(sample: [u64], part_count: Size) -> [u64; max_parts] {
  require not sample.is_empty(), part_count <= max_parts

  sorted = sample.sorted()
  var borders = [u64.max_value(); max_parts]
  for part in 1..part_count { borders[part] = sorted[part * sorted.size / part_count] }
  borders
}

// This is a binary search with no branches.
inline fn part_at(borders: [u64; max_parts], position: u64) -> Size {
  var part = 0
  for bit in reverse 0..part_bits { part += Int(borders[part + (1 << bit)] < position) << bit }
  part
}

fn copy_all(edit part: Pile, pile: Pile, offsets: [u32]) {
  for n, at in offsets {
    if offsets.get(n + 8) is some(later) { pile.prefetch(later) }
    part.push_from(pile, at)
  }
}
