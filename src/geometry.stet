// Points and rectangles on a plane, in whatever unit the chart's maker chooses.

pub data Point { x: i32, y: i32 }

// A rectangle includes its edges, so it may be a line or a single point.
pub data Rect { min_x: i32, min_y: i32, max_x: i32, max_y: i32 }
  where min_x <= max_x and min_y <= max_y

// Returns the rectangle that's just this point.
pub fn Rect.at(point: Point) -> Rect {
  Rect { min_x: point.x, min_y: point.y, max_x: point.x, max_y: point.y }
}

// Returns the rectangle with these opposite corners, in either order.
pub fn Rect.spanning(a: Point, b: Point) -> Rect { Rect.at(a).union(Rect.at(b)) }

// Returns the whole plane.
pub fn Rect.everywhere() -> Rect {
  claim every point: Point { result.has(point) }

  low = i32.min_value()
  high = i32.max_value()
  Rect { min_x: low, min_y: low, max_x: high, max_y: high }
}

pub fn Rect.has(self, point: Point) -> Bool {
  @min_x <= point.x <= @max_x and @min_y <= point.y <= @max_y
}

// Whether the two have a point in common, even if it's only a corner.
pub fn Rect.touches(self, other: Rect) -> Bool {
  claim result == any point: Point { @has(point) and other.has(point) }

  // If they have any point in common, they have this one.
  spec corner = Point { x: max(@min_x, other.min_x), y: max(@min_y, other.min_y) }
  is_touching = @min_x <= other.max_x
    and other.min_x <= @max_x
    and @min_y <= other.max_y
    and other.min_y <= @max_y

  prove if is_touching { @has(corner) and other.has(corner) }
  is_touching
}

// Returns the smallest rectangle that covers both.
pub fn Rect.union(self, other: Rect) -> Rect {
  // This is why a query can skip all that's under a box that it doesn't touch.
  claim every view: Rect {
    if view.touches(self) or view.touches(other) { view.touches(result) }
  }

  Rect {
    min_x: min(@min_x, other.min_x),
    min_y: min(@min_y, other.min_y),
    max_x: max(@max_x, other.max_x),
    max_y: max(@max_y, other.max_y),
  }
}

// Returns the middle, rounded down.
pub fn Rect.centre(self) -> Point {
  claim @has(result)

  Point { x: i32((Int(@min_x) + @max_x) >> 1), y: i32((Int(@min_y) + @max_y) >> 1) }
}
