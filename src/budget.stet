// Shares a budget between the dangers in view and the other results. The dangers are paid for
// first, so all that a query has to keep to is a limit on the others.

import ./chart { Chart }
import ./model { Item, budgeted, dangers, with_first_others }
import ./walk { Search, Walk, scan_for_dangers }

// How many results a display can afford.
pub type Budget = Int where it >= 0

// More than any chart has. It's a number and not none, since that's what `Budget.of(-1)` returns.
internal const no_budget = Int.max_value()

// What a query gives of all that it finds.
internal spec fn limited(found: [Item], max_others: Int) -> [Item] {
  if max_others == no_budget { found } else { with_first_others(found, max_others) }
}

// Returns how many results a budget pays for besides the dangers. If it covers the whole chart it
// can't run out, so the answer is `no_budget`, and nothing has to be counted.
internal inline fn max_others(chart: Chart, search: Search, budget: Budget) -> Budget {
  spec found = search.results_in(chart)

  proved require search.wants_dangers()
  claim limited(found, result) == budgeted(found, budget)

  proof model.a_budget_thins(found, budget)
  if budget >= chart.count() { return no_budget }
  budget - count_dangers(chart, search, budget)
}

// Returns the number of dangers in view, but stops counting at the limit. They're counted a leaf at
// a time, since none has to be read.
fn count_dangers(chart: Chart, search: Search, limit: Size) -> Size {
  spec all = dangers(search.results_in(chart))

  proved require search.wants_dangers()
  claim result == min(all.size, limit)

  var walk = Walk.new(chart, search.for_dangers()), count = walk.count_in_leaf()
  proof scan_for_dangers(chart, search, 0, 0)
  while count < limit and walk.find_leaf() {
    invariant count + walk.remaining().size == all.size
    decreases limit - count

    count += walk.count_in_leaf()
  }

  min(count, limit)
}
