// Reads a chart file in place.

import ./format { Kind, Layout, entry_size }
import ./geometry { Rect }
import ./model {
  Item, budgeted, dangers, edges, full_scan, is_chart, is_sound, items_in, points_in, sifted,
  stated_layout, with_first_others,
}
import ./points { Points }
import ./sieve
import ./validate { Refusal, validate }
import ./walk {
  Leaf, Search, Walk, are_pending, bits_do_the_sifting, item_has_tag, leaf_has_item, narrowed_slots,
  narrowing_finds_less, scan_finds, scan_for_dangers, scan_from, skip_rest, skip_to_slot,
}
import ./zoom { Zoom, ZoomRange }

// An open chart. It borrows the file's bytes, and has none of its own.
pub type Chart {
  internal readonly file: [u8],
  internal readonly layout: Layout,
  internal readonly tags: [u8],
}
  claim is_sound(@file, @layout) and @tags == @file[@layout.tag_at(0)..@layout.tags_end()]

// Checks the whole file, so that no query has to.
pub fn Chart.open(file: [u8]) -> Chart fails Refusal {
  claim succeeds == is_chart(file)
  claim if succeeds { result.items() == items_in(file, stated_layout(file)) }
  claim if is_sound(file, stated_layout(file)) { succeeds or fails :bad_checksum }
  claim never allocates
  claim never panics
  claim terminates

  layout = validate(file)
  Chart { file, layout, tags: file[layout.tag_at(0)..layout.tags_end()] }
}

// All the chart's features, in the file's order.
pub spec fn Chart.items(self) -> [Item] { items_in(@file, @layout) }

// Returns the number of features.
pub fn Chart.count(self) -> Size {
  claim result == @items().size

  @layout.count
}

// A feature in view. Both `bytes` and `point_bytes` are slices of the file.
pub data Feature {
  kind: Kind,
  bounds: Rect,
  bytes: [u8],
  point_bytes: [u8],
  range: ZoomRange = ZoomRange.all(),
  is_danger: Bool = false,
}

pub spec fn Feature.item(self) -> Item {
  Item { kind: @kind, bounds: edges(@bounds), line: points_in(@point_bytes), bytes: @bytes }.tagged(
    @range, @is_danger,
  )
}

// Returns the points of a piece that `add_contour` made. Any other feature has none.
pub fn Feature.points(self) -> Points {
  claim result.remaining() == @item().line
  claim never allocates

  Points.new(@point_bytes)
}

// Returns the features whose boxes touch the view, each once and in the file's order. They're found
// as you loop over them.
pub fn Chart.query(self, view: Rect) -> Query {
  claim result.remaining() == full_scan(@items(), view) and not result.is_cut_short()
  claim never allocates
  claim never panics
  claim terminates

  @start(Search { view, wanted: none })
}

// How many results a display can afford.
pub type Budget = Int where it >= 0

// More than any chart has. It's a number and not none, since that's what `Budget.of(-1)` returns.
const no_budget = Int.max_value()

// Returns those of the query's features that are dangers, or are of one of the kinds and have the
// zoom level in their range. They come in the same order. If there's a budget, every danger comes
// and spends one of it, and whatever remains goes to the first of the others.
pub fn Chart.sift(
  self,
  view: Rect,
  zoom: Zoom,
  kinds: [Kind],
  budget: Budget = no_budget,
) -> Query {
  spec by_hand = sifted(full_scan(@items(), view), zoom, kinds)

  claim result.remaining() == budgeted(by_hand, budget)
  claim if budget >= @items().size { result.remaining() == by_hand }
  claim result.is_cut_short() == (result.remaining().size < by_hand.size)
  claim never allocates
  claim never panics
  claim terminates

  search = Search { view, wanted: sieve.wanted(zoom, kinds) }
  proof bits_do_the_sifting(self, search, zoom, kinds)
  proof model.a_budget_thins(by_hand, budget)
  var results = @start(search)

  // A budget that covers the whole chart can't run out.
  if budget < @count() {
    ration = @left_after_dangers(search, budget)
    results.ration = ration
    results.allow_others(ration)
  }

  results
}

// Returns what remains of a budget once each danger in view has spent one, or 0 if nothing does.
fn Chart.left_after_dangers(self, search: Search, budget: Budget) -> Budget {
  spec all = dangers(@items().filter(item => search.finds(item)))

  proved require search.wants_dangers()
  claim result == max(budget - all.size, 0)

  // They're counted a leaf at a time, since none has to be read.
  var walk = Walk.new(self, search.for_dangers()), left = budget - walk.count_in_leaf()
  proof scan_for_dangers(self, search, 0, 0)
  while left > 0 and walk.find_leaf() {
    invariant left - walk.remaining().size == budget - all.size
    decreases left

    left -= walk.count_in_leaf()
  }

  max(left, 0)
}

inline fn Chart.start(self, search: Search) -> Query {
  proved require search.wants_dangers()
  claim result.unvisited() == @items().filter(item => search.finds(item))
  claim result.walk.chart == self and result.search == search and result.walk.search == search
  claim result.ration is none and result.unspent is none

  walk = Walk.new(self, search)
  Query {
    file: @file,
    leaf: walk.leaf(),
    walk,
    from: proof_only(0),
    search,
    ration: none,
    unspent: none,
  }
}

// All that a result needs but its tag is in `file` and `leaf`, which stay in registers in the
// caller's loop. The results so far are those before the feature numbered `from`.
//
// A budget pays for the dangers at the start, and `ration` is what that leaves for other results.
// `unspent` counts it down. When it runs out, the walk carries on as a search for dangers, and
// `unspent` becomes none. `search` and `ration` stay as they were at the start.
pub type Query {
  file: [u8],
  leaf: Leaf,
  walk: Walk,
  from: ProofOnly<Int>,
  search: Search,
  ration: Budget?,
  unspent: Budget?,
}
  claim @file == @walk.chart.file
  claim @search.wants_dangers()
  claim if @unspent is some(unspent) { unspent > 0 and @walk.search == @search }
  claim if @walk.level == 0 {
    @leaf.is_at(@walk.chart, @walk.node)
      and are_pending(@walk.chart, @walk.search, 0, @walk.node, @from, @leaf.slots)
      and (@leaf.slots == 0 or @walk.from <= @from)
  } else {
    @leaf.slots == 0
  }

// The results that are still to come.
pub spec fn Query.remaining(self) -> [Item] { rationed(@unvisited(), @unspent) }

// What a query gives of all that it finds. With no ration, that's everything.
spec fn rationed(items: [Item], ration: Int?) -> [Item] {
  if ration is some(count) { with_first_others(items, count) } else { items }
}

// All that the search has yet to find, whatever the budget.
spec fn Query.unvisited(self) -> [Item] {
  scan_from(
    @walk.chart,
    @walk.search,
    @walk.level,
    if @walk.level == 0 { @from } else { @walk.from },
  )
}

// Whether the budget gives fewer results in all than no budget would.
pub spec fn Query.is_cut_short(self) -> Bool {
  found = @walk.chart.items().filter(item => @search.finds(item))
  rationed(found, @ration).size < found.size
}

// Returns whether the same query with no budget would give more. A loop doesn't advance a query
// that has a name, so this searches again from the start, as far as the first result that's left
// out. The answer is the same before, during and after the results.
pub fn Query.left_anything_out(self) -> Bool {
  claim result == @is_cut_short()
  claim never allocates
  claim never panics
  claim terminates

  var left: Budget = @ration else return false
  for feature in @walk.chart.start(@search) {
    invariant @is_cut_short() == (rationed(_rest.remaining(), left).size < _rest.remaining().size)
    decreases _rest.remaining().size

    if feature.is_danger { continue }
    if left == 0 { return true }
    left -= 1
  }

  false
}

pub Query is Iterator {
  inline fn next(edit self) -> Feature? {
    claim if result is some(feature) {
      (old self).remaining() == [feature.item()] + @remaining()
    } else {
      (old self).remaining() == [] and @remaining() == []
    }

    claim @is_cut_short() == (old self).is_cut_short()
    claim never allocates
    claim never panics
    claim terminates

    spec to_come = @unvisited()
    if @leaf.slots == 0 {
      proof if @walk.level == 0 { skip_rest(@walk.chart, @walk.search, 0, @walk.node, @from) }
      prove @walk.remaining() == to_come
      if not @walk.find_leaf() {
        @from = proof_only(16 * @walk.node + 16)
        return none
      }

      @leaf = @walk.leaf()
      @from = proof_only(16 * @walk.node)
    }

    spec slots = @leaf.slots
    slot = format.take_slot(edit @leaf.slots)
    spec index = 16 * @walk.node + slot
    proof skip_to_slot(@walk.chart, @walk.search, 0, @walk.node, @from, slots, slot)
    proof scan_finds(@walk.chart, @walk.search, index)
    proof leaf_has_item(@walk.chart, @walk.node, @leaf, slot)
    proof item_has_tag(@walk.chart, index)
    @from = proof_only(index + 1)
    prove to_come == [@walk.chart.items()[index]] + @unvisited()

    // This reads the tag for itself, so that a query with no budget doesn't have to.
    if @unspent is some(unspent) and format.danger_number(@walk.tag(slot)) == 0 {
      @allow_others(unspent - 1)
    }

    prove (old self).remaining() == [@walk.chart.items()[index]] + @remaining()
    entry = format.load_entry(@leaf.entries[slot * entry_size..][..2 * entry_size], 0)

    // This can't panic, so it costs nothing if the caller reads neither the range nor the mark.
    tag = @walk.tag(slot)
    prove tag == model.tag(@file, @walk.chart.layout, index)

    Feature {
      kind: entry.kind else never,
      bounds: format.load_box(@leaf.boxes, 4 * slot) else never,
      bytes: @file[entry.points_end..entry.end],
      point_bytes: @file[entry.start..entry.points_end],
      range: ZoomRange.between(format.first_zoom(tag), format.last_zoom(tag)),
      is_danger: format.danger_number(tag) != 0,
    }
  }
}

// Lets this many more results come that aren't dangers. If it's 0, only dangers come from here on.
inline fn Query.allow_others(edit self, count: Budget) {
  proved require @walk.search == @search
  claim @remaining() == rationed((old self).unvisited(), count)
  claim @walk.chart == old @walk.chart and @search == old @search and @ration == old @ration

  if count > 0 {
    @unspent = count
  } else {
    proof model.only_others_are_left_out(@unvisited(), 0)
    @unspent = none
    @walk.keep_to_dangers()
    spec slots = @leaf.slots
    @leaf.slots &= @walk.pending[0]
    proof if @walk.level == 0 and slots != 0 {
      narrowed_slots(
        @walk.chart,
        @search,
        0,
        @walk.node,
        @from,
        slots,
        @walk.from,
        @walk.pending[0],
      )
    }

    proof if @walk.level == 0 { narrowing_finds_less(@walk.chart, @search, 0) }
    proof scan_for_dangers(
      @walk.chart,
      @search,
      @walk.level,
      if @walk.level == 0 { @from } else { @walk.from },
    )
  }
}
