// Laws about several calls. This file is only here for its proofs, and callers can't import it.

import ./src/chart { Chart }

// Of a file and a shorter start of it, at most one opens.
pub fn both_open(file: [u8], cut_at: Size) -> Bool {
  require cut_at < file.size
  claim not result

  _ = Chart.open(file) catch _ { return false }
  _ = Chart.open(file[..cut_at]) catch _ { return false }
  true
}
