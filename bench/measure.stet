// How the benchmarks time a redraw, and say that they've failed.

// An answer was wrong, or came too slowly.
pub data Missed { what: Text }

pub Missed is Shown {
  fn text(self) -> Text { @what }
}

pub data Times { first: Duration, median: Duration }

pub Times is Shown {
  fn text(self) -> Text { "{@first.micros()} us at first, then {@median.micros()} us" }
}

// Takes the time of a view 101 times. The median isn't thrown by a busy machine.
pub fn time_redraws(time_view: fn() -> Duration fails Missed) -> Times {
  times = List.filled_by(101, _ => time_view())
  Times { first: times[0], median: times.sorted()[times.size / 2] }
}
