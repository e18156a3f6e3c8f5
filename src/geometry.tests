fn rect(min_x: i32, min_y: i32, max_x: i32, max_y: i32) -> Rect {
  Rect { min_x, min_y, max_x, max_y }
}

test "rectangles touch at an edge or a corner, but not across a gap" {
  harbour = rect(0, 0, 10, 10)
  for other in [rect(10, 3, 20, 4), rect(-5, -5, 0, 0), rect(4, 4, 4, 4), rect(-9, 4, 19, 5)] {
    expect harbour.touches(other) and other.touches(harbour)
  }

  for other in [rect(11, 0, 20, 10), rect(0, -5, 10, -1)] {
    expect not harbour.touches(other) and not other.touches(harbour)
  }
}

test "corners may come in either order" {
  expect Rect.spanning(Point { x: 7, y: -2 }, Point { x: 1, y: 5 }) == rect(1, -2, 7, 5)
}

test "a union is no larger than it has to be" {
  expect rect(0, 5, 2, 9).union(rect(1, -3, 4, 6)) == rect(0, -3, 4, 9)
}

test "the centre rounds down, and doesn't overflow at the edge of the plane" {
  expect rect(-3, 2, 0, 5).centre() == Point { x: -2, y: 3 }
  expect Rect.everywhere().centre() == Point { x: -1, y: -1 }
  corner = Point { x: i32.max_value(), y: i32.min_value() }
  expect Rect.at(corner).centre() == corner
}
