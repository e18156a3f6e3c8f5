// Why dealing keeps each feature once, and puts the parts in order.

part of deal

// No position is above the border of a part that isn't there.
spec fn are_borders(borders: [u64; max_parts], part_count: Int) -> Bool {
  part_count >= 1 and every part in part_count..max_parts { borders[part] == u64.max_value() }
}

// Looks for a position's part among the 2 * half that start at `first`.
spec fn search(borders: [u64; max_parts], position: u64, first: Int, half: Int) -> Int {
  require 0 <= first, 0 <= half, first + 2 * half <= max_parts
  decreases half
  claim first <= result < first + max(2 * half, 1)
  claim result == first or borders[result] < position

  if half == 0 { return first }
  search(
    borders,
    position,
    if borders[first + half] < position { first + half } else { first },
    half / 2,
  )
}

// This holds even if the borders are out of order.
proof fn search_keeps_order(borders: [u64; max_parts], low: u64, high: u64, first: Int, half: Int) {
  require 0 <= first, 0 <= half, first + 2 * half <= max_parts, low <= high
  decreases half
  claim search(borders, low, first, half) <= search(borders, high, first, half)

  if half > 0 {
    search_keeps_order(borders, low, high, first, half / 2)
    search_keeps_order(borders, low, high, first + half, half / 2)
  }
}

spec fn part_of(borders: [u64; max_parts], item: Item) -> Int {
  search(borders, item.position(), 0, 128)
}

// The features that go to one part.
spec fn share(items: [Item], borders: [u64; max_parts], number: Int) -> [Item] {
  items.filter(item => part_of(borders, item) == number)
}

spec fn is_hand(hand: Hand, pile: Pile, items: [Item]) -> Bool {
  (every at in hand.offsets { pile.has_item(at) })
    and hand.offsets.map(at => pile.item(at)) == items
}

spec fn are_hands(hands: [Hand], pile: Pile, borders: [u64; max_parts]) -> Bool {
  every number in 0..hands.size {
    is_hand(hands[number], pile, share(pile.items, borders, number))
  }
}

proof fn share_grows(items: [Item], done: Int, borders: [u64; max_parts], number: Int) {
  require 0 <= done < items.size
  claim share(items[..done + 1], borders, number)
    == share(items[..done], borders, number)
      + if part_of(borders, items[done]) == number { [items[done]] } else { [] }
}

proof fn shares_lose_nothing(parts: [Pile], items: [Item], borders: [u64; max_parts]) {
  require are_borders(borders, parts.size)
  require every number in 0..parts.size { parts[number].items == share(items, borders, number) }
  claim is_reordering(items_of(parts), items)

  prove every position: u64 {
    at_position(items_of(parts), position) == at_position(items, position)
  } by {
    shares_at_position(parts, items, borders, parts.size, position)
  }
}

proof fn shares_at_position(
  parts: [Pile],
  items: [Item],
  borders: [u64; max_parts],
  done: Int,
  position: u64,
) {
  require 0 <= done <= parts.size
  require every number in 0..parts.size { parts[number].items == share(items, borders, number) }
  decreases done
  claim at_position(items_of(parts[..done]), position)
    == if search(borders, position, 0, 128) < done { at_position(items, position) } else { [] }

  if done > 0 {
    shares_at_position(parts, items, borders, done - 1, position)
    share_at_position(items, borders, done - 1, position)
  }
}

proof fn share_at_position(items: [Item], borders: [u64; max_parts], number: Int, position: u64) {
  claim at_position(share(items, borders, number), position)
    == if search(borders, position, 0, 128) == number { at_position(items, position) } else { [] }
}

proof fn shares_are_in_order(parts: [Pile], items: [Item], borders: [u64; max_parts]) {
  require every number in 0..parts.size { parts[number].items == share(items, borders, number) }
  claim are_in_order(parts)

  prove every later in 0..parts.size {
    every earlier in 0..later { all_precede(parts[earlier].items, parts[later].items) }
  } by {
    share_precedes(items, borders, earlier, later)
  }
}

proof fn share_precedes(items: [Item], borders: [u64; max_parts], earlier: Int, later: Int) {
  require earlier < later
  claim all_precede(share(items, borders, earlier), share(items, borders, later))

  prove every first in share(items, borders, earlier) {
    every second in share(items, borders, later) { first.position() < second.position() }
  } by {
    if second.position() <= first.position() {
      search_keeps_order(borders, second.position(), first.position(), 0, 128)
    }
  }
}
