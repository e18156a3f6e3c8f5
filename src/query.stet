// Hands out what a walk of the tree finds, a feature at a time.

import ./budget { Budget, limited, no_budget }
import ./chart { Chart }
import ./feature { Feature }
import ./format { entry_size }
import ./model { Item, with_first_others }
import ./walk {
  Leaf, Search, Walk, are_pending, item_has_tag, leaf_has_item, narrowed_slots,
  narrowing_finds_less, scan_finds, scan_for_dangers, scan_from, skip_rest, skip_to_slot,
}
import ./zoom { ZoomRange }

// All that a result needs but its tag is in `file` and `leaf`, which stay in registers in the
// caller's loop. The results so far are those before the feature numbered `from`.
//
// It gives every danger that its search finds, and the first `max_others` of the rest. Once it has
// given that many, the walk looks for dangers alone. With `no_budget`, the others aren't counted.
pub type Query {
  file: [u8],
  leaf: Leaf,
  walk: Walk,
  from: ProofOnly<Int>,
  search: Search,
  max_others: Budget,
  others_given: Budget,
}
  claim @file == @walk.chart.file
  claim @search.wants_dangers()
  claim if @others_given < @max_others { @walk.search == @search }
  claim if @walk.level == 0 {
    @leaf.is_at(@walk.chart, @walk.node)
      and are_pending(@walk.chart, @walk.search, 0, @walk.node, @from, @leaf.slots)
      and (@leaf.slots == 0 or @walk.from <= @from)
  } else {
    @leaf.slots == 0
  }

internal inline fn Query.new(chart: Chart, search: Search, max_others: Budget) -> Query {
  spec found = search.results_in(chart)

  proved require search.wants_dangers()
  claim result.remaining() == limited(found, max_others)
  claim result.is_cut_short() == (result.remaining().size < found.size)

  walk = Walk.new(chart, if max_others > 0 { search } else { search.for_dangers() })
  proof scan_for_dangers(chart, search, 0, 0)
  proof model.only_others_are_left_out(found, 0)
  Query {
    file: chart.file,
    leaf: walk.leaf(),
    walk,
    from: proof_only(0),
    search,
    max_others,
    others_given: 0,
  }
}

// Whether there's a budget, and it isn't spent yet.
inline fn Query.is_counting(self) -> Bool {
  @max_others != no_budget and @others_given < @max_others
}

// The results that are still to come.
pub spec fn Query.remaining(self) -> [Item] {
  if @is_counting() {
    with_first_others(@unvisited(), @max_others - @others_given)
  } else {
    @unvisited()
  }
}

// All that the walk has yet to find.
spec fn Query.unvisited(self) -> [Item] {
  scan_from(
    @walk.chart,
    @walk.search,
    @walk.level,
    if @walk.level == 0 { @from } else { @walk.from },
  )
}

// Whether the budget gives fewer results in all than no budget would.
pub spec fn Query.is_cut_short(self) -> Bool {
  found = @search.results_in(@walk.chart)
  limited(found, @max_others).size < found.size
}

// Returns whether the same query with no budget would give more. A loop doesn't advance a query
// that has a name, so this searches again from the start, as far as the first result that's left
// out. The answer is the same before, during and after the results.
pub fn Query.left_anything_out(self) -> Bool {
  claim result == @is_cut_short()
  claim never allocates
  claim never panics
  claim terminates

  if @max_others == no_budget { return false }
  var others: Budget = 0
  for feature in Query.new(@walk.chart, @search, no_budget) {
    spec rest = _rest.remaining()

    invariant others <= @max_others
    invariant @is_cut_short() == (with_first_others(rest, @max_others - others).size < rest.size)
    decreases rest.size

    if feature.is_danger { continue }
    if others == @max_others { return true }
    others += 1
  }

  false
}

pub Query is Iterator {
  inline fn next(edit self) -> Feature? {
    claim if result is some(feature) {
      (old self).remaining() == [feature.item()] + @remaining()
    } else {
      (old self).remaining() == [] and @remaining() == []
    }

    claim @is_cut_short() == (old self).is_cut_short()
    claim never allocates
    claim never panics
    claim terminates

    spec to_come = @unvisited()
    if @leaf.slots == 0 {
      proof if @walk.level == 0 { skip_rest(@walk.chart, @walk.search, 0, @walk.node, @from) }
      prove @walk.remaining() == to_come
      if not @walk.find_leaf() {
        @from = proof_only(16 * @walk.node + 16)
        return none
      }

      @leaf = @walk.leaf()
      @from = proof_only(16 * @walk.node)
    }

    spec slots = @leaf.slots
    slot = format.take_slot(edit @leaf.slots)
    spec index = 16 * @walk.node + slot
    proof skip_to_slot(@walk.chart, @walk.search, 0, @walk.node, @from, slots, slot)
    proof scan_finds(@walk.chart, @walk.search, index)
    proof leaf_has_item(@walk.chart, @walk.node, @leaf, slot)
    proof item_has_tag(@walk.chart, index)
    @from = proof_only(index + 1)
    prove to_come == [@walk.chart.items()[index]] + @unvisited()

    // This reads the tag for itself, so that a query with no budget doesn't have to.
    if @is_counting() and format.danger_number(@walk.tag(slot)) == 0 { @count_other() }

    prove (old self).remaining() == [@walk.chart.items()[index]] + @remaining()
    entry = format.load_entry(@leaf.entries[slot * entry_size..][..2 * entry_size], 0)

    // The leaf's entries say where the model's record is.
    spec word = model.entry(@file, @walk.chart.layout, index)
    prove entry.start == model.offset_in(word)
      and entry.points_end == entry.start + 8 * model.point_count_in(word)
      and entry.end == model.offset_in(model.entry(@file, @walk.chart.layout, index + 1))
      and entry.kind == @walk.chart.items()[index].kind

    // This can't panic, so it costs nothing if the caller reads neither the range nor the mark.
    tag = @walk.tag(slot)
    prove tag == model.tag(@file, @walk.chart.layout, index)

    Feature {
      kind: entry.kind else never,
      bounds: format.load_box(@leaf.boxes, 4 * slot) else never,
      bytes: @file[entry.points_end..entry.end],
      point_bytes: @file[entry.start..entry.points_end],
      range: ZoomRange.between(format.first_zoom(tag), format.last_zoom(tag)),
      is_danger: format.danger_number(tag) != 0,
    }
  }
}

// Counts a result that isn't a danger. If that spends the budget, only dangers come from here on.
inline fn Query.count_other(edit self) {
  proved require @is_counting()
  claim @remaining()
    == with_first_others((old self).unvisited(), @max_others - old @others_given - 1)
  claim @walk.chart == old @walk.chart and @search == old @search and @max_others == old @max_others

  @others_given += 1
  if @others_given == @max_others {
    proof model.only_others_are_left_out(@unvisited(), 0)
    @walk.keep_to_dangers()
    spec slots = @leaf.slots
    @leaf.slots &= @walk.pending[0]
    proof if @walk.level == 0 and slots != 0 {
      narrowed_slots(
        @walk.chart,
        @search,
        0,
        @walk.node,
        @from,
        slots,
        @walk.from,
        @walk.pending[0],
      )
    }

    proof if @walk.level == 0 { narrowing_finds_less(@walk.chart, @search, 0) }
    proof scan_for_dangers(
      @walk.chart,
      @search,
      @walk.level,
      if @walk.level == 0 { @from } else { @walk.from },
    )
  }
}
