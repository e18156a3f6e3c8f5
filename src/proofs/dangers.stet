// Why a walk can count the dangers in view, and can narrow to them partway.

part of walk

// A budget only ever narrows a search, since each one wants dangers.
internal spec fn Search.wants_dangers(self) -> Bool {
  if @wanted is some(bits) { bits & sieve.dangers_only != 0 } else { true }
}

// A leaf has a result for each of its pending slots.
proof fn one_result_a_slot(chart: Chart, search: Search, node: Int, from: Int, slots: u16) {
  require chart.layout.has_node(0, node), are_pending(chart, search, 0, node, from, slots)
  decreases slots
  claim scan_from(chart, search, 0, from).size
    == slots.count_ones() + scan_from(chart, search, 0, 16 * node + 16).size

  if slots == 0 {
    skip_rest(chart, search, 0, node, from)
  } else {
    (slot, rest) = (masks.first_set_bit(slots), slots & (slots - 1))
    skip_to_slot(chart, search, 0, node, from, slots, slot)
    scan_finds(chart, search, 16 * node + slot)
    one_result_a_slot(chart, search, node, 16 * node + slot + 1, rest)
  }
}

proof fn ancestor_of_ancestor(node: Int, levels_up: Int) {
  require levels_up >= 0
  decreases levels_up
  claim ancestor(node, levels_up + 1) == ancestor(node, levels_up) / 16

  if levels_up > 0 { ancestor_of_ancestor(node / 16, levels_up - 1) }
}

internal proof fn narrowing_finds_less(chart: Chart, search: Search, level: Level) {
  require search.wants_dangers()
  claim every index: Int {
    if is_worth_visiting(chart, search.for_dangers(), level, index) {
      is_worth_visiting(chart, search, level, index)
    }
  }
}

// The slots that are pending for both searches are just those that are pending for dangers.
internal proof fn narrowed_slots(
  chart: Chart,
  search: Search,
  level: Level,
  node: Int,
  from: Int,
  slots: u16,
  earlier: Int,
  danger_slots: u16,
) {
  require search.wants_dangers(), are_pending(chart, search, level, node, from, slots)
  require earlier <= from,
    are_pending(chart, search.for_dangers(), level, node, earlier, danger_slots)
  claim are_pending(chart, search.for_dangers(), level, node, from, slots & danger_slots)
}

proof fn narrowed_past(
  chart: Chart,
  search: Search,
  level: Level,
  index: Int,
  slots: u16,
  danger_slots: u16,
) {
  spec node = index / 16

  require search.wants_dangers(), index >= 0, is_past(chart, search, level, index, slots)
  require are_pending(chart, search.for_dangers(), level, node, 16 * node, danger_slots)

  claim is_past(chart, search.for_dangers(), level, index, slots & danger_slots)

  narrowed_slots(chart, search, level, node, index + 1, slots, 16 * node, danger_slots)
}

// The narrowed search finds just the dangers of those that the whole one would.
internal proof fn scan_for_dangers(chart: Chart, search: Search, level: Level, from: Int) {
  require search.wants_dangers()
  decreases level
  claim scan_from(chart, search.for_dangers(), level, from)
    == dangers(scan_from(chart, search, level, from))

  if level > 0 {
    scan_for_dangers(chart, search, level - 1, 16 * from)
  } else {
    items = chart.items()
    prove every index in 0..items.size {
      search.for_dangers().finds(items[index])
        == (search.finds(items[index]) and items[index].is_danger)
    } by {
      sieve.danger_is_wanted(items[index])
    }

    filter_for_dangers(items[min(max(from, 0), chart.layout.count)..], search)
  }
}

proof fn filter_for_dangers(items: [Item], search: Search) {
  require every item in items {
    search.for_dangers().finds(item) == (search.finds(item) and item.is_danger)
  }

  decreases items.size
  claim items.filter(item => search.for_dangers().finds(item))
    == dangers(items.filter(item => search.finds(item)))

  if items.size > 0 { filter_for_dangers(items[..items.size - 1], search) }
}
