// The textbook method, which takes one bit at a time and turns the point instead of the curve.
fn plain_position(point: Point) -> u64 {
  var x = Int(point.x) + (1 << 31), y = Int(point.y) + (1 << 31), found = u64(0)
  for bit in reverse 0..32 {
    half = 1 << bit
    quadrant = if x < half {
      if y < half { 0 } else { 1 }
    } else {
      if y < half { 3 } else { 2 }
    }

    found = found * 4 + u64(quadrant)
    (x, y) = (x % half, y % half)
    if quadrant == 0 { (x, y) = (y, x) }
    if quadrant == 3 { (x, y) = (half - 1 - y, half - 1 - x) }
  }

  found
}

test "the table agrees with the textbook" (point: Point, scramble: u32) {
  expect position(point) == plain_position(point)

  // Generated numbers lean toward small ones, so this tries all the high bits too.
  far = Point { x: i32.wrap(scramble *% 2_654_435_761), y: i32.wrap(scramble *% 2_246_822_519) }
  expect position(far) == plain_position(far)
}

test "the curve runs from one lower corner of the plane to the other" {
  expect position(Point { x: i32.min_value(), y: i32.min_value() }) == 0
  expect position(Point { x: i32.max_value(), y: i32.min_value() }) == u64.max_value()
}

test "the curve fills a square in steps of one before it leaves" {
  corner = each(0, -32, 1_234_567 * 32)
  var points = List.filled_by(32 * 32, i => Point { x: i32(corner + i % 32), y: i32(i / 32) })
  points.sort_by(position)
  for i in 1..points.size {
    (a, b) = (points[i - 1], points[i])
    expect position(b) == position(a) + 1
    expect (a.x - b.x).abs() + (a.y - b.y).abs() == 1
  }
}
