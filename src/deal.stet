// Deals features out into parts, each of which has one stretch of the Hilbert curve. The parts can
// then be sorted separately, on all cores and in the cache.

part proofs/deal

import parallel
import ./format { Count, within_limit }
import ./model { Item, at_position, is_reordering }
import ./pack { parts_at_once }
import ./pile { Pile, all_precede, are_in_order, has_each_item, items_of, total_size }

// A larger chart has larger parts.
const part_bits = 8
const max_parts = 1 << part_bits

// The offsets of a pile's features for one part, and how many bytes those features take. An offset
// is small, since a pile takes no more features once it's as large as a part.
type Hand { offsets: List<u32> = [], size: Size = 0 }

// Returns the parts in the curve's order. Within each, features stay in the order that they came.
// The sample is some of their positions, and decides only how even the parts are.
internal fn deal(take piles: List<Pile>, sample: [u64], part_size: Size) -> List<Pile> {
  proved require part_size > 0 and piles.size > 0 and piles[piles.size - 1].count > 0
  proved require sample.size > 0 and every pile in piles { pile.has_short_offsets() }
  claim is_reordering(items_of(result), items_of(piles))
  claim are_in_order(result)

  spec given = piles
  part_count = min(total_size(piles).ceil_div(part_size).round_up(parts_at_once), max_parts)
  borders = borders_of(sample, part_count)
  hands = hands_of_each(piles, borders, part_count)

  // Each pile is freed once it's dealt, so the features are never held twice.
  var parts = List.filled_by(part_count, number => Pile.with_room(size_of_part(hands, number)))
  for n, edit pile in piles {
    invariant every number in 0..part_count {
      parts[number].items == share(items_of(given[..n]), borders, number)
    }

    add_hands(edit parts, pile, hands[n], proof_only(borders))
    pile = Pile.new()
  }

  proof shares_lose_nothing(parts, items_of(given), borders)
  proof shares_are_in_order(parts, items_of(given), borders)
  parts
}

fn hands_of_each(piles: [Pile], borders: [u64; max_parts], part_count: Size) -> List<List<Hand>> {
  proved require are_borders(borders, part_count)
    and every pile in piles { pile.has_short_offsets() }
  claim result.size == piles.size
  claim every n, pile in piles {
    result[n].size == part_count and are_hands(result[n], pile, borders)
  }

  // With `parallel.map` here, an importer's proofs can't get past this function.
  parallel.filled_by(piles.size, n => hands_of(piles[n], borders, part_count))
}

fn hands_of(pile: Pile, borders: [u64; max_parts], part_count: Size) -> List<Hand> {
  proved require are_borders(borders, part_count) and pile.has_short_offsets()
  claim result.size == part_count and are_hands(result, pile, borders)

  var hands = List.filled_by(part_count, _ => Hand {})
  spec var done = 0
  proof has_each_item(pile)
  pile.each_position((at, position) => {
    invariant 0 <= done <= pile.count and at == pile.offset(done) and hands.size == part_count
    invariant every number in 0..part_count {
      is_hand(hands[number], pile, share(pile.items[..done], borders, number))
    }

    invariant every hand in hands { hand.size <= at }

    prove done < pile.count
      and pile.has_item(at)
      and pile.item(at) == pile.items[done]
      and position == pile.items[done].position()
    spec before = hands
    add_to_hand(edit hands, part_at(borders, position), at, pile.size_of(at))
    prove every number in 0..part_count {
      is_hand(hands[number], pile, share(pile.items[..done + 1], borders, number))
    } by {
      share_grows(pile.items, done, borders, number)
      prove is_hand(before[number], pile, share(pile.items[..done], borders, number))
    }

    spec done += 1
  })

  hands
}

fn add_to_hand(edit hands: [Hand], number: Size, at: Int, size: Count) {
  proved require number < hands.size and 0 <= at < 1 << 32 and hands[number].size <= at

  hands[number].offsets.push(u32(at))
  hands[number].size += size
}

// Parts can be far from even, so each is measured before it's given room.
fn size_of_part(hands: [List<Hand>], number: Size) -> Count {
  proved require every of_pile in hands { number < of_pile.size }

  var size: Count = 0
  for of_pile in hands { size = within_limit(size + of_pile[number].size) }
  size
}

fn add_hands(edit parts: [Pile], pile: Pile, hands: [Hand], borders: ProofOnly<[u64; max_parts]>) {
  proved require hands.size == parts.size and are_hands(hands, pile, borders)
  claim every number in 0..parts.size {
    parts[number].items == (old parts)[number].items + share(pile.items, borders, number)
  }

  parts.parallel_each((number, edit part) => copy_all(edit part, pile, hands[number].offsets))
}

// A part has the positions that are above its border, up to and including the next one.
fn borders_of(sample: [u64], part_count: Size) -> [u64; max_parts] {
  require not sample.is_empty(), 1 <= part_count <= max_parts
  claim are_borders(result, part_count)

  sorted = sample.sorted()
  var borders = [u64.max_value(); max_parts]
  for part in 1..part_count { borders[part] = sorted[part * sorted.size / part_count] }
  borders
}

// This is a binary search with no branches.
inline fn part_at(borders: [u64; max_parts], position: u64) -> Size {
  claim result == search(borders, position, 0, 128)

  var part = 0
  for bit in reverse 0..part_bits { part += Int(borders[part + (1 << bit)] < position) << bit }
  part
}

fn copy_all(edit part: Pile, pile: Pile, offsets: [u32]) {
  proved require every at in offsets { pile.has_item(at) }
  claim part.items == old part.items + offsets.map(at => pile.item(at))

  for n, at in offsets {
    if offsets.get(n + 8) is some(later) { pile.prefetch(later) }
    part.push_from(pile, at)
  }
}
