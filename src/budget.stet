// Shares a budget between the dangers in view and the other results.

import ./chart { Chart }
import ./model { dangers }
import ./walk { Search, Walk, scan_for_dangers }

// How many results a display can afford.
pub type Budget = Int where it >= 0

// More than any chart has. It's a number and not none, since that's what `Budget.of(-1)` returns.
internal const no_budget = Int.max_value()

// Returns what remains of a budget once each danger in view has spent one, or 0 if nothing does.
internal fn left_after_dangers(chart: Chart, search: Search, budget: Budget) -> Budget {
  spec all = dangers(chart.items().filter(item => search.finds(item)))

  proved require search.wants_dangers()
  claim result == max(budget - all.size, 0)

  // They're counted a leaf at a time, since none has to be read.
  var walk = Walk.new(chart, search.for_dangers()), left = budget - walk.count_in_leaf()
  proof scan_for_dangers(chart, search, 0, 0)
  while left > 0 and walk.find_leaf() {
    invariant left - walk.remaining().size == budget - all.size
    decreases left

    left -= walk.count_in_leaf()
  }

  max(left, 0)
}
