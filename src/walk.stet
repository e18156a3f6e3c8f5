// Walks a chart's tree, to each leaf that has something that a search is looking for.

part proofs/walk, proofs/dangers

import masks
import ./chart { Chart }
import ./format { Count, Kind, Level, column_size, max_levels, node_size, node_slots }
import ./geometry { Rect }
import ./model { Item, dangers, full_scan, points_in, sifted }
import ./sieve
import ./zoom { Zoom }

// What a query is looking for. A sifted one also wants some bits of a summary (sieve.stet).
internal data Search { view: Rect, wanted: u64? }

internal inline fn Search.for_dangers(self) -> Search {
  Search { view: @view, wanted: sieve.dangers_only }
}

// A depth-first walk of the tree, which is at one node of one level. It needs no stack of nodes,
// since a node's parent is its number divided by 16. For that node and each one above it, `pending`
// has a bit for each slot that suits the search and hasn't been visited. On its own level, it has
// visited the boxes before the one numbered `from`.
internal type Walk {
  internal readonly chart: read Chart,
  internal readonly search: Search,
  internal readonly level: Level,
  internal readonly node: Count,
  internal readonly pending: [u16; max_levels],
  internal readonly from: ProofOnly<Int>,
}
  claim is_walk(@chart, @search, @level, @node, @from, @pending)

// Starts at the root.
internal inline fn Walk.new(chart: Chart, search: Search) -> Walk {
  claim result.chart == chart and result.search == search and result.node == 0 and result.from == 0
  claim scan_from(chart, search, result.level, result.from) == search.results_in(chart)

  root_level = chart.layout.root_level
  var pending = [u16(0); max_levels]
  pending[root_level] = slots_to_visit(chart, search, root_level, 0)
  proof scan_from_start(chart, search, root_level)
  Walk { chart, search, level: root_level, node: 0, pending, from: proof_only(0) }
}

// The results that are under the boxes still to visit, leaving out the leaf that the walk is at.
internal spec fn Walk.remaining(self) -> [Item] {
  scan_from(@chart, @search, @level, if @level == 0 { 16 * @node + 16 } else { @from })
}

// A leaf's boxes, the file from its first entry on, and a bit for each result that's still to come.
internal data Leaf { boxes: [u8], entries: [u8], slots: u16 } where boxes.size == node_size

// Returns the leaf that the walk is at. If it's still at a higher node, the leaf has no results.
internal inline fn Walk.leaf(self) -> Leaf {
  proved require @level == 0 or @node == 0
  claim result.is_at(@chart, @node) and result.slots == @pending[0]

  start = @chart.layout.node_at(0, @node)
  Leaf {
    boxes: @chart.file[start..start + node_size],
    entries: @chart.file[@chart.layout.entry_at(@node * node_slots)..],
    slots: @pending[0],
  }
}

// Returns the number of results in the leaf that the walk is at.
internal inline fn Walk.count_in_leaf(self) -> Size {
  claim result + @remaining().size == scan_from(@chart, @search, @level, @from).size
  claim (result > 0) == (@pending[0] != 0)

  proof if @level == 0 {
    one_result_a_slot(@chart, @search, @node, @from, @pending[0])
  }

  @pending[0].count_ones()
}

// Returns the tag of a feature in the leaf that the walk is at.
internal inline fn Walk.tag(self, slot: format.Slot) -> u16 {
  format.load_tag(@chart.tags, @node * node_slots + slot)
}

// Moves on to the next leaf that has a result. Returns false if there are no more.
internal simd fn Walk.find_leaf(edit self) -> Bool {
  claim terminates
  claim @chart == old @chart and @search == old @search
  claim if result {
    @level == 0
      and @from == 16 * @node
      and @pending[0] != 0
      and scan_from(@chart, @search, 0, @from) == (old self).remaining()
  } else {
    @level == @chart.layout.root_level and @remaining() == [] and (old self).remaining() == []
  }

  spec to_come = @remaining()
  @pending[0] = 0
  @from = proof_only(if @level == 0 { 16 * @node + 16 } else { @from })
  while @pending[0] == 0 {
    invariant is_walk(@chart, @search, @level, @node, @from, @pending)
    invariant scan_from(@chart, @search, @level, @from) == to_come
    invariant @pending[0] == 0 or (@level == 0 and @from == 16 * @node)
    decreases (as_number(@pending), max_levels - @level)

    if @pending[@level] != 0 {
      spec (parent, slots) = (@node, @pending[@level])
      slot = format.take_slot(edit @pending[@level])
      proof skip_to_slot(@chart, @search, @level, parent, @from, slots, slot)
      @node = @node * node_slots + slot
      @level -= 1
      @from = proof_only(16 * @node)
      @pending[@level] = slots_to_visit(@chart, @search, @level, @node)
      prove every level in @level + 1..=@chart.layout.root_level {
        ancestor(@node, level - @level) == ancestor(parent, level - @level - 1)
      }
    } else if @level < @chart.layout.root_level {
      proof skip_rest(@chart, @search, @level, @node, @from)
      prove every level in @level + 1..=@chart.layout.root_level {
        ancestor(@node, level - @level) == ancestor(@node / 16, level - @level - 1)
      }

      @from = proof_only(@node + 1)
      @node /= node_slots
      @level += 1
    } else {
      proof skip_rest(@chart, @search, @level, @node, @from)
      proof scan_from_end(@chart, @search, @level, 16)
      return false
    }
  }

  true
}

// Narrows the search to dangers, and drops each pending slot that has none under it.
internal simd fn Walk.keep_to_dangers(edit self) {
  proved require @search.wants_dangers()
  claim @search == (old @search).for_dangers()
  claim @chart == old @chart and @level == old @level and @node == old @node and @from == old @from
  claim terminates

  search = @search.for_dangers()
  var node: Count = @node, pending = @pending
  for level in @level..@chart.layout.root_level + 1 {
    invariant node == ancestor(@node, level - @level)
    invariant level > @chart.layout.root_level or @chart.layout.has_node(level, node)
    invariant level == @level or are_pending(@chart, search, @level, @node, @from, pending[@level])
    invariant every above in @level + 1..level {
      is_past(@chart, search, above, ancestor(@node, above - @level - 1), pending[above])
    }

    slots = slots_to_visit(@chart, search, level, node)
    proof ancestor_of_ancestor(@node, level - @level)
    proof if level == @level {
      narrowed_slots(@chart, @search, level, node, @from, pending[level], 16 * node, slots)
    } else {
      narrowed_past(
        @chart,
        @search,
        level,
        ancestor(@node, level - @level - 1),
        pending[level],
        slots,
      )
    }

    pending[level] &= slots
    node /= node_slots
  }

  @search = search
  @pending = pending
}

// Returns a bit for each of a node's boxes that may have a result under it.
inline fn slots_to_visit(chart: Chart, search: Search, level: Level, node: Count) -> u16 {
  proved require chart.layout.has_node(level, node)
  claim are_pending(chart, search, level, node, 16 * node, result)

  touching = slots_touching(chart, search.view, level, node)
  wanted = search.wanted else return touching
  touching & sieve.slots_wanted(chart.file, chart.layout, level, node, wanted)
}

// Returns a bit for each of a node's boxes that touches the view.
inline fn slots_touching(chart: Chart, view: Rect, level: Level, node: Count) -> u16 {
  proved require chart.layout.has_node(level, node)

  // The vector code agrees with the model, and never reports an empty slot.
  claim every slot in 0..16 {
    has_bit(result, slot) == is_in_view(chart, view, level, 16 * node + slot)
  }

  start = chart.layout.node_at(level, node)
  boxes = chart.file[start..start + node_size]
  touching = masks.bitmask_x16(slot => {
    (i32.wrap(boxes.load_le32(4 * slot)) <= view.max_x)
      & (i32.wrap(boxes.load_le32(4 * slot + column_size)) <= view.max_y)
      & (i32.wrap(boxes.load_le32(4 * slot + 2 * column_size)) >= view.min_x)
      & (i32.wrap(boxes.load_le32(4 * slot + 3 * column_size)) >= view.min_y)
  })

  // Empty slots have to be left out by count. Whatever they held would touch a large enough view.
  touching & u16((1 << chart.layout.slots_used(level, node)) - 1)
}
