// Reads a chart file in place.

part proofs/budget, proofs/chart

import masks
import ./format {
  Count, Kind, Layout, Level, column_size, entry_size, max_levels, node_size, node_slots,
}
import ./geometry { Rect }
import ./model {
  Item, budgeted, dangers, edges, full_scan, is_chart, is_sound, items_in, points_in, sifted,
  stated_layout, with_first_others,
}
import ./points { Points }
import ./sieve
import ./validate { Refusal, validate }
import ./zoom { Zoom, ZoomRange }

// An open chart. It borrows the file's bytes, and has none of its own.
pub type Chart { file: [u8], layout: Layout, tags: [u8] }
  claim is_sound(@file, @layout) and @tags == @file[@layout.tag_at(0)..@layout.tags_end()]

// Checks the whole file, so that no query has to.
pub fn Chart.open(file: [u8]) -> Chart fails Refusal {
  claim succeeds == is_chart(file)
  claim if succeeds { result.items() == items_in(file, stated_layout(file)) }
  claim if is_sound(file, stated_layout(file)) { succeeds or fails :bad_checksum }
  claim never allocates
  claim never panics
  claim terminates

  layout = validate(file)
  Chart { file, layout, tags: file[layout.tag_at(0)..layout.tags_end()] }
}

// All the chart's features, in the file's order.
pub spec fn Chart.items(self) -> [Item] { items_in(@file, @layout) }

// Returns the number of features.
pub fn Chart.count(self) -> Size {
  claim result == @items().size

  @layout.count
}

// A feature in view. Both `bytes` and `point_bytes` are slices of the file.
pub data Feature {
  kind: Kind,
  bounds: Rect,
  bytes: [u8],
  point_bytes: [u8],
  range: ZoomRange = ZoomRange.all(),
  is_danger: Bool = false,
}

pub spec fn Feature.item(self) -> Item {
  Item { kind: @kind, bounds: edges(@bounds), line: points_in(@point_bytes), bytes: @bytes }.tagged(
    @range, @is_danger,
  )
}

// Returns the points of a piece that `add_contour` made. Any other feature has none.
pub fn Feature.points(self) -> Points {
  claim result.remaining() == @item().line
  claim never allocates

  Points.new(@point_bytes)
}

// Returns the features whose boxes touch the view, each once and in the file's order. They're found
// as you loop over them.
pub fn Chart.query(self, view: Rect) -> Query {
  claim result.remaining() == full_scan(@items(), view) and not result.is_cut_short()
  claim never allocates
  claim never panics
  claim terminates

  @start(Search { view, wanted: none })
}

// How many results a display can afford.
pub type Budget = Int where it >= 0

// More than any chart has. It's a number and not none, since that's what `Budget.of(-1)` returns.
const no_budget = Int.max_value()

// Returns those of the query's features that are dangers, or are of one of the kinds and have the
// zoom level in their range. They come in the same order. If there's a budget, every danger comes
// and spends one of it, and whatever remains goes to the first of the others.
pub fn Chart.sift(
  self,
  view: Rect,
  zoom: Zoom,
  kinds: [Kind],
  budget: Budget = no_budget,
) -> Query {
  spec by_hand = sifted(full_scan(@items(), view), zoom, kinds)

  claim result.remaining() == budgeted(by_hand, budget)
  claim if budget >= @items().size { result.remaining() == by_hand }
  claim result.is_cut_short() == (result.remaining().size < by_hand.size)
  claim never allocates
  claim never panics
  claim terminates

  search = Search { view, wanted: sieve.wanted(zoom, kinds) }
  proof bits_do_the_sifting(self, search, zoom, kinds)
  proof model.a_budget_thins(by_hand, budget)
  var results = @start(search)

  // A budget that covers the whole chart can't run out.
  if budget < @count() {
    ration = @left_after_dangers(search, budget)
    results.ration = ration
    results.allow_others(ration)
  }

  results
}

// Returns what remains of a budget once each danger in view has spent one, or 0 if nothing does.
fn Chart.left_after_dangers(self, search: Search, budget: Budget) -> Budget {
  spec all = dangers(@items().filter(item => search.finds(item)))

  proved require search.wants_dangers()
  claim result == max(budget - all.size, 0)

  // They're counted a leaf at a time, since none has to be read.
  var walk = @start(search.for_dangers()).walk, left = budget - walk.count_in_leaf()
  proof scan_for_dangers(self, search, 0, 0)
  while left > 0 and walk.find_leaf() {
    invariant left - walk.remaining().size == budget - all.size
    decreases left

    left -= walk.count_in_leaf()
  }

  max(left, 0)
}

// What a query is looking for. A sifted one also wants some bits of a summary (sieve.stet).
type Search { view: Rect, wanted: u64? }

inline fn Search.for_dangers(self) -> Search { Search { view: @view, wanted: sieve.dangers_only } }

inline fn Chart.start(self, search: Search) -> Query {
  proved require search.wants_dangers()
  claim result.unvisited() == @items().filter(item => search.finds(item))
  claim result.walk.chart == self and result.search == search and result.walk.search == search
  claim result.ration is none and result.unspent is none

  root_level = @layout.root_level
  var pending = [u16(0); max_levels]
  pending[root_level] = @slots_to_visit(search, root_level, 0)
  proof scan_from_start(self, search, root_level)
  walk = Walk { chart: self, search, level: root_level, node: 0, pending, from: proof_only(0) }
  Query {
    file: @file,
    leaf: walk.leaf(),
    walk,
    from: proof_only(0),
    search,
    ration: none,
    unspent: none,
  }
}

// All that a result needs but its tag is in `file` and `leaf`, which stay in registers in the
// caller's loop. The results so far are those before the feature numbered `from`.
//
// A budget pays for the dangers at the start, and `ration` is what that leaves for other results.
// `unspent` counts it down. When it runs out, the walk carries on as a search for dangers, and
// `unspent` becomes none. `search` and `ration` stay as they were at the start.
pub type Query {
  file: [u8],
  leaf: Leaf,
  walk: Walk,
  from: ProofOnly<Int>,
  search: Search,
  ration: Budget?,
  unspent: Budget?,
}
  claim @file == @walk.chart.file
  claim @search.wants_dangers()
  claim if @unspent is some(unspent) { unspent > 0 and @walk.search == @search }
  claim if @walk.level == 0 {
    @leaf.is_at(@walk.chart, @walk.node)
      and are_pending(@walk.chart, @walk.search, 0, @walk.node, @from, @leaf.slots)
      and (@leaf.slots == 0 or @walk.from <= @from)
  } else {
    @leaf.slots == 0
  }

// The results that are still to come.
pub spec fn Query.remaining(self) -> [Item] { rationed(@unvisited(), @unspent) }

// All that the search has yet to find, whatever the budget.
spec fn Query.unvisited(self) -> [Item] {
  scan_from(
    @walk.chart,
    @walk.search,
    @walk.level,
    if @walk.level == 0 { @from } else { @walk.from },
  )
}

// Whether the budget gives fewer results in all than no budget would.
pub spec fn Query.is_cut_short(self) -> Bool {
  found = @walk.chart.items().filter(item => @search.finds(item))
  rationed(found, @ration).size < found.size
}

// Returns whether the same query with no budget would give more. A loop doesn't advance a query
// that has a name, so this searches again from the start, as far as the first result that's left
// out. The answer is the same before, during and after the results.
pub fn Query.left_anything_out(self) -> Bool {
  claim result == @is_cut_short()
  claim never allocates
  claim never panics
  claim terminates

  var left: Budget = @ration else return false
  for feature in @walk.chart.start(@search) {
    invariant @is_cut_short() == (rationed(_rest.remaining(), left).size < _rest.remaining().size)
    decreases _rest.remaining().size

    if feature.is_danger { continue }
    if left == 0 { return true }
    left -= 1
  }

  false
}

// A leaf's boxes, the file from its first entry on, and a bit for each result that's still to come.
type Leaf { boxes: [u8], entries: [u8], slots: u16 } where boxes.size == node_size

pub Query is Iterator {
  inline fn next(edit self) -> Feature? {
    claim if result is some(feature) {
      (old self).remaining() == [feature.item()] + @remaining()
    } else {
      (old self).remaining() == [] and @remaining() == []
    }

    claim @is_cut_short() == (old self).is_cut_short()
    claim never allocates
    claim never panics
    claim terminates

    spec to_come = @unvisited()
    if @leaf.slots == 0 {
      proof if @walk.level == 0 { skip_rest(@walk.chart, @walk.search, 0, @walk.node, @from) }
      prove @walk.remaining() == to_come
      if not @walk.find_leaf() {
        @from = proof_only(16 * @walk.node + 16)
        return none
      }

      @leaf = @walk.leaf()
      @from = proof_only(16 * @walk.node)
    }

    spec slots = @leaf.slots
    slot = format.take_slot(edit @leaf.slots)
    spec index = 16 * @walk.node + slot
    proof skip_to_slot(@walk.chart, @walk.search, 0, @walk.node, @from, slots, slot)
    proof scan_finds(@walk.chart, @walk.search, index)
    proof leaf_has_item(@walk.chart, @walk.node, @leaf, slot)
    proof item_has_tag(@walk.chart, index)
    @from = proof_only(index + 1)
    prove to_come == [@walk.chart.items()[index]] + @unvisited()

    // This reads the tag for itself, so that a query with no budget doesn't have to.
    if @unspent is some(unspent) and format.danger_number(@walk.tag(slot)) == 0 {
      @allow_others(unspent - 1)
    }

    prove (old self).remaining() == [@walk.chart.items()[index]] + @remaining()
    entry = format.load_entry(@leaf.entries[slot * entry_size..][..2 * entry_size], 0)

    // This can't panic, so it costs nothing if the caller reads neither the range nor the mark.
    tag = @walk.tag(slot)
    prove tag == model.tag(@file, @walk.chart.layout, index)

    Feature {
      kind: entry.kind else never,
      bounds: format.load_box(@leaf.boxes, 4 * slot) else never,
      bytes: @file[entry.points_end..entry.end],
      point_bytes: @file[entry.start..entry.points_end],
      range: ZoomRange.between(format.first_zoom(tag), format.last_zoom(tag)),
      is_danger: format.danger_number(tag) != 0,
    }
  }
}

// Lets this many more results come that aren't dangers. If it's 0, only dangers come from here on.
inline fn Query.allow_others(edit self, count: Budget) {
  proved require @walk.search == @search
  claim @remaining() == rationed((old self).unvisited(), count)
  claim @walk.chart == old @walk.chart and @search == old @search and @ration == old @ration

  if count > 0 {
    @unspent = count
  } else {
    proof model.only_others_are_left_out(@unvisited(), 0)
    @unspent = none
    @walk.keep_to_dangers()
    spec slots = @leaf.slots
    @leaf.slots &= @walk.pending[0]
    proof if @walk.level == 0 and slots != 0 {
      narrowed_slots(
        @walk.chart,
        @search,
        0,
        @walk.node,
        @from,
        slots,
        @walk.from,
        @walk.pending[0],
      )
    }

    proof if @walk.level == 0 { narrowing_finds_less(@walk.chart, @search, 0) }
    proof scan_for_dangers(
      @walk.chart,
      @search,
      @walk.level,
      if @walk.level == 0 { @from } else { @walk.from },
    )
  }
}

// A depth-first walk of the tree, which is at one node of one level. It needs no stack of nodes,
// since a node's parent is its number divided by 16. For that node and each one above it, `pending`
// has a bit for each slot that suits the search and hasn't been visited. On its own level, it has
// visited the boxes before the one numbered `from`.
type Walk {
  chart: read Chart,
  search: Search,
  level: Level,
  node: Count,
  pending: [u16; max_levels],
  from: ProofOnly<Int>,
}
  claim is_walk(@chart, @search, @level, @node, @from, @pending)

// The results that are under the boxes still to visit, leaving out the leaf that the walk is at.
spec fn Walk.remaining(self) -> [Item] {
  scan_from(@chart, @search, @level, if @level == 0 { 16 * @node + 16 } else { @from })
}

// Returns the leaf that the walk is at. If it's still at a higher node, the leaf has no results.
inline fn Walk.leaf(self) -> Leaf {
  proved require @level == 0 or @node == 0
  claim result.is_at(@chart, @node) and result.slots == @pending[0]

  start = @chart.layout.node_at(0, @node)
  Leaf {
    boxes: @chart.file[start..start + node_size],
    entries: @chart.file[@chart.layout.entry_at(@node * node_slots)..],
    slots: @pending[0],
  }
}

// Returns the number of results in the leaf that the walk is at.
inline fn Walk.count_in_leaf(self) -> Size {
  claim result + @remaining().size == scan_from(@chart, @search, @level, @from).size
  claim (result > 0) == (@pending[0] != 0)

  proof if @level == 0 {
    one_result_a_slot(@chart, @search, @node, @from, @pending[0])
  }

  @pending[0].count_ones()
}

// Returns the tag of a feature in the leaf that the walk is at.
inline fn Walk.tag(self, slot: format.Slot) -> u16 {
  format.load_tag(@chart.tags, @node * node_slots + slot)
}

// Moves on to the next leaf that has a result. Returns false if there are no more.
simd fn Walk.find_leaf(edit self) -> Bool {
  claim terminates
  claim @chart == old @chart and @search == old @search
  claim if result {
    @level == 0
      and @from == 16 * @node
      and @pending[0] != 0
      and scan_from(@chart, @search, 0, @from) == (old self).remaining()
  } else {
    @level == @chart.layout.root_level and @remaining() == [] and (old self).remaining() == []
  }

  spec to_come = @remaining()
  @pending[0] = 0
  @from = proof_only(if @level == 0 { 16 * @node + 16 } else { @from })
  while @pending[0] == 0 {
    invariant is_walk(@chart, @search, @level, @node, @from, @pending)
    invariant scan_from(@chart, @search, @level, @from) == to_come
    invariant @pending[0] == 0 or (@level == 0 and @from == 16 * @node)
    decreases (as_number(@pending), max_levels - @level)

    if @pending[@level] != 0 {
      spec (parent, slots) = (@node, @pending[@level])
      slot = format.take_slot(edit @pending[@level])
      proof skip_to_slot(@chart, @search, @level, parent, @from, slots, slot)
      @node = @node * node_slots + slot
      @level -= 1
      @from = proof_only(16 * @node)
      @pending[@level] = @chart.slots_to_visit(@search, @level, @node)
      prove every level in @level + 1..=@chart.layout.root_level {
        ancestor(@node, level - @level) == ancestor(parent, level - @level - 1)
      }
    } else if @level < @chart.layout.root_level {
      proof skip_rest(@chart, @search, @level, @node, @from)
      prove every level in @level + 1..=@chart.layout.root_level {
        ancestor(@node, level - @level) == ancestor(@node / 16, level - @level - 1)
      }

      @from = proof_only(@node + 1)
      @node /= node_slots
      @level += 1
    } else {
      proof skip_rest(@chart, @search, @level, @node, @from)
      proof scan_from_end(@chart, @search, @level, 16)
      return false
    }
  }

  true
}

// Narrows the search to dangers, and drops each pending slot that has none under it.
simd fn Walk.keep_to_dangers(edit self) {
  proved require @search.wants_dangers()
  claim @search == (old @search).for_dangers()
  claim @chart == old @chart and @level == old @level and @node == old @node and @from == old @from
  claim terminates

  search = @search.for_dangers()
  var node: Count = @node, pending = @pending
  for level in @level..@chart.layout.root_level + 1 {
    invariant node == ancestor(@node, level - @level)
    invariant level > @chart.layout.root_level or @chart.layout.has_node(level, node)
    invariant level == @level or are_pending(@chart, search, @level, @node, @from, pending[@level])
    invariant every above in @level + 1..level {
      is_past(@chart, search, above, ancestor(@node, above - @level - 1), pending[above])
    }

    slots = @chart.slots_to_visit(search, level, node)
    proof ancestor_of_ancestor(@node, level - @level)
    proof if level == @level {
      narrowed_slots(@chart, @search, level, node, @from, pending[level], 16 * node, slots)
    } else {
      narrowed_past(
        @chart,
        @search,
        level,
        ancestor(@node, level - @level - 1),
        pending[level],
        slots,
      )
    }

    pending[level] &= slots
    node /= node_slots
  }

  @search = search
  @pending = pending
}

// Returns a bit for each of a node's boxes that may have a result under it.
inline fn Chart.slots_to_visit(self, search: Search, level: Level, node: Count) -> u16 {
  proved require @layout.has_node(level, node)
  claim are_pending(self, search, level, node, 16 * node, result)

  touching = @slots_touching(search.view, level, node)
  wanted = search.wanted else return touching
  touching & sieve.slots_wanted(@file, @layout, level, node, wanted)
}

// Returns a bit for each of a node's boxes that touches the view.
inline fn Chart.slots_touching(self, view: Rect, level: Level, node: Count) -> u16 {
  proved require @layout.has_node(level, node)

  // The vector code agrees with the plain test, and never reports an empty slot.
  claim every slot in 0..16 {
    has_bit(result, slot) == is_in_view(self, view, level, 16 * node + slot)
  }

  claim every slot in 0..node_slots {
    if format.load_box(@file, @layout.node_at(level, node) + 4 * slot) is some(box) {
      has_bit(result, slot) == (slot < @layout.slots_used(level, node) and box.touches(view))
    }
  }

  start = @layout.node_at(level, node)
  boxes = @file[start..start + node_size]
  touching = masks.bitmask_x16(slot => {
    (i32.wrap(boxes.load_le32(4 * slot)) <= view.max_x)
      & (i32.wrap(boxes.load_le32(4 * slot + column_size)) <= view.max_y)
      & (i32.wrap(boxes.load_le32(4 * slot + 2 * column_size)) >= view.min_x)
      & (i32.wrap(boxes.load_le32(4 * slot + 3 * column_size)) >= view.min_y)
  })

  // Empty slots have to be left out by count. Whatever they held would touch a large enough view.
  touching & u16((1 << @layout.slots_used(level, node)) - 1)
}
