// Reads a chart file in place.

import ./format { Layout }
import ./validate { Refusal, validate }

// An open chart. It borrows the file's bytes, and has none of its own.
pub type Chart { file: [u8], layout: Layout }

// Checks the whole file, so that no query has to.
pub fn Chart.open(file: [u8]) -> Chart fails Refusal { Chart { file, layout: validate(file) } }

// Returns the number of features.
pub fn Chart.count(self) -> Size { @layout.count }
