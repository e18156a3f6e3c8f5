// Laws about several calls. This file is only here for its proofs, and callers can't import it.

import ./src/chart { Chart }
import ./src/geometry { Rect }
import ./src/model { Item, full_scan }

// Of a file and a shorter start of it, at most one opens.
pub fn both_open(file: [u8], cut_at: Size) -> Bool {
  require cut_at < file.size
  claim not result

  _ = Chart.open(file) catch _ { return false }
  _ = Chart.open(file[..cut_at]) catch _ { return false }
  true
}

// A loop over a query ends, doesn't panic, and gets what a full scan would, in the same order.
pub fn redraw(chart: Chart, view: Rect) -> ProofOnly<List<Item>> {
  claim result == full_scan(chart.items(), view)
  claim never panics
  claim terminates

  spec var drawn = List<Item>()
  for feature in chart.query(view) {
    invariant drawn + _rest.remaining() == full_scan(chart.items(), view)
    decreases _rest.remaining().size

    spec drawn.push(feature.item())
  }

  proof_only(drawn)
}
