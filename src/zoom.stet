// Zoom levels, and the range of them at which a feature shows.

// From 0, for an ocean, to 15, for a berth.
pub type Zoom = Int where 0 <= it <= 15

// The first and last levels at which a feature shows, both included. A caller can only get one that
// has been checked, so adding a feature with it can't go wrong.
pub type ZoomRange { pub readonly first: Zoom, pub readonly last: Zoom }
  claim @first <= @last

pub ZoomRange is Equal

pub ZoomRange is Shown {
  fn text(self) -> Text { "{@first} to {@last}" }
}

// A range that runs backwards, or goes outside 0 to 15.
pub data BadRange { first: Int, last: Int }

pub BadRange is Shown {
  fn text(self) -> Text {
    "a range of zoom levels has to run forwards, within 0 to 15, and {@first} to {@last} doesn't"
  }
}

pub fn ZoomRange.new(first: Int, last: Int) -> ZoomRange fails BadRange {
  claim succeeds == (0 <= first <= last <= 15)
  claim if succeeds { result.first == first and result.last == last }
  claim never panics

  if not (0 <= first <= last <= 15) { fail BadRange { first, last } }
  ZoomRange { first, last }
}

// Returns 0 to 15, which is the range of a feature that isn't given one.
pub fn ZoomRange.all() -> ZoomRange { ZoomRange { first: 0, last: 15 } }

// This is for a range in a file, which was checked on opening.
internal inline fn ZoomRange.between(first: Zoom, last: Zoom) -> ZoomRange {
  proved require first <= last

  ZoomRange { first, last }
}
