// Why the file that's packed is sound, and has the features that were added.

part of pack

// Sorting.

spec fn ranked_items(order: [Ranked], part: Pile) -> [Item] {
  order.map(ranked => part.item(ranked.at))
}

spec fn is_ranked(ranked: Ranked, part: Pile) -> Bool {
  part.has_item(ranked.at) and ranked.key == part.item(ranked.at).position() - (1 << 63)
}

spec fn with_key(order: [Ranked], key: Int) -> [Ranked] {
  order.filter(ranked => ranked.key == key)
}

proof fn sort_keeps_each(order: [Ranked], unsorted: [Ranked], part: Pile) {
  require unsorted.size == part.count
  require every n in 0..part.count {
    unsorted[n].at == part.offsets[n] and unsorted[n].key == part.items[n].position() - (1 << 63)
  }

  require order.sorted((a, b) => a.key < b.key),
    keeps_ties(order, unsorted, (a, b) => a.key < b.key)
  claim every ranked in order { part.has_item(ranked.at) }
  claim is_hilbert_sort(ranked_items(order, part), part.items)

  prove every ranked in unsorted { is_ranked(ranked, part) }

  permutation_all(order, unsorted, ranked => is_ranked(ranked, part))
  prove ranked_items(unsorted, part) == part.items
  prove every later in 0..part.count {
    every earlier in 0..later { part.offsets[earlier] < part.offsets[later] }
  }

  prove every position: u64 {
    at_position(ranked_items(order, part), position) == at_position(part.items, position)
  } by {
    ties_stay(order, unsorted, position - (1 << 63))
    key_is_position(unsorted, part, position)
  }
}

proof fn ties_stay(order: [Ranked], unsorted: [Ranked], key: Int) {
  require keeps_ties(order, unsorted, (a, b) => a.key < b.key)
  require every later in 0..unsorted.size {
    every earlier in 0..later { unsorted[earlier].at < unsorted[later].at }
  }

  claim with_key(order, key) == with_key(unsorted, key)

  permutation_sorted(with_key(order, key), with_key(unsorted, key), (a, b) => a.at < b.at)
}

proof fn key_is_position(order: [Ranked], part: Pile, position: u64) {
  require every ranked in order { is_ranked(ranked, part) }
  claim at_position(ranked_items(order, part), position)
    == ranked_items(with_key(order, position - (1 << 63)), part)
}

// Records.

spec fn Indexed.item(self) -> Item { model.item_of(edges(@bounds), @entry, @tag, @record) }

spec fn indexed_items(features: [Indexed]) -> [Item] { features.map(feature => feature.item()) }

// Where a feature's record starts, or after the last one, where the records end.
spec fn start_of(features: [Indexed], n: Int, end: Int) -> Int {
  if features.get(n) is some(feature) { offset_in(feature.entry) } else { end }
}

// A stretch of the file has these features' records, one after another, and nothing else.
spec fn are_placed(records: [u8], records_at: Int, features: [Indexed]) -> Bool {
  opaque

  end = records_at + records.size
  start_of(features, 0, end) == records_at and every n in 0..features.size {
    is_placed(records, records_at, features[n], start_of(features, n + 1, end))
  }
}

spec fn is_placed(records: [u8], records_at: Int, feature: Indexed, end: Int) -> Bool {
  start = offset_in(feature.entry)
  records_at <= start <= end <= records_at + records.size
    and records[start - records_at..end - records_at] == feature.record
}

proof fn placed_end_to_end(
  first: [u8],
  second: [u8],
  records_at: Int,
  earlier: [Indexed],
  later: [Indexed],
) {
  require are_placed(first, records_at, earlier), are_placed(second, records_at + first.size, later)
  claim are_placed(first + second, records_at, earlier + later)
}

spec fn is_stored_part(records: [u8], records_at: Int, features: [Indexed], part: Pile) -> Bool {
  opaque

  are_placed(records, records_at, features) and is_hilbert_sort(indexed_items(features), part.items)
}

// Each part has just the room that its records need.
spec fn are_starts(starts: [Int], parts: [Pile], end: Int) -> Bool {
  starts.size == parts.size + 1
    and (every n in 0..starts.size { 0 <= starts[n] <= end })
    and every n in 0..parts.size {
      starts[n] <= starts[n + 1]
        and starts[n + 1] == starts[n] + parts[n].items.sum(item => item.size())
    }
}

// Part after part.

spec fn joined(parts: [List<Indexed>]) -> [Indexed] { parts.flat_map(features => features) }

// The file has the index's features, whose records end here.
spec fn is_stored_up_to(file: [u8], layout: Layout, end: Int, index: Index) -> Bool {
  start = model.records_start(layout)
  start <= end <= file.size
    and has_index(file, layout, index.features)
    and are_placed(file[start..end], start, index.features)
}

proof fn starts_blank(file: [u8], layout: Layout, index: Index) {
  require model.records_start(layout) <= file.size,
    layout.has_tags,
    index.features == [],
    every byte in file { byte == 0 }
  claim is_stored_up_to(file, layout, model.records_start(layout), index)
}

proof fn all_are_counted(items: [Item], parts: [Pile], done: Int) {
  require 0 <= done <= parts.size, is_reordering(items, items_of(parts[..done]))
  claim items.size == parts[..done].sum(part => part.count)
    and items.size <= parts.sum(part => part.count)

  model.reordering_keeps_each(items, items_of(parts[..done]))
  counts_add_up(parts[..done])
}

proof fn counts_add_up(parts: [Pile]) {
  claim items_of(parts).size == parts.sum(part => part.count)
}

// Storing the records of the parts from `first` to `end` carries on from those before them.
proof fn parts_follow(
  before: [u8],
  file: [u8],
  layout: Layout,
  starts: [Int],
  parts: [Pile],
  first: Int,
  end: Int,
  earlier: [Indexed],
  indexed: [List<Indexed>],
) {
  spec start = model.records_start(layout)

  require 0 <= first <= end <= parts.size, indexed.size == end - first, are_in_order(parts)
  require before.size == file.size, are_starts(starts, parts, file.size), start <= starts[first]
  require file[..starts[first]] == before[..starts[first]], has_index(before, layout, earlier)
  require are_placed(before[start..starts[first]], start, earlier)
  require is_hilbert_sort(indexed_items(earlier), items_of(parts[..first]))
  require every n in first..end {
    is_stored_part(file[starts[n]..starts[n + 1]], starts[n], indexed[n - first], parts[n])
  }

  decreases end - first

  claim has_index(file, layout, earlier) and start <= starts[end]
  claim are_placed(file[start..starts[end]], start, earlier + joined(indexed))
  claim is_hilbert_sort(indexed_items(earlier + joined(indexed)), items_of(parts[..end]))
  claim (earlier + joined(indexed)).size <= parts.sum(part => part.count)

  if first < end {
    (last, so_far) = (indexed[end - first - 1], earlier + joined(indexed[..end - first - 1]))
    parts_follow(
      before,
      file,
      layout,
      starts,
      parts,
      first,
      end - 1,
      earlier,
      indexed[..end - first - 1],
    )
    prove earlier + joined(indexed) == so_far + last
    prove file[start..starts[end]]
      == file[start..starts[end - 1]] + file[starts[end - 1]..starts[end]]
    placed_end_to_end(
      file[start..starts[end - 1]],
      file[starts[end - 1]..starts[end]],
      start,
      so_far,
      last,
    )
    earlier_parts_precede(parts, end - 1, end - 1)
    sorted_end_to_end(
      indexed_items(so_far),
      items_of(parts[..end - 1]),
      indexed_items(last),
      parts[end - 1].items,
    )
    prove indexed_items(so_far + last) == indexed_items(so_far) + indexed_items(last)
  }

  all_are_counted(indexed_items(earlier + joined(indexed)), parts, end)
}

proof fn earlier_parts_precede(parts: [Pile], done: Int, later: Int) {
  require are_in_order(parts), 0 <= done <= later < parts.size
  decreases done
  claim all_precede(items_of(parts[..done]), parts[later].items)

  if done > 0 { earlier_parts_precede(parts, done - 1, later) }
}

proof fn sorted_end_to_end(first: [Item], first_was: [Item], second: [Item], second_was: [Item]) {
  require is_hilbert_sort(first, first_was),
    is_hilbert_sort(second, second_was),
    all_precede(first_was, second_was)
  claim is_hilbert_sort(first + second, first_was + second_was)

  model.reordering_keeps_each(first, first_was)
  model.reordering_keeps_each(second, second_was)
}
