// Finds a point's position along the Hilbert curve that fills the plane.
//
// The curve goes through every point, so a crowded harbour is ordered as well on a chart of the
// whole world as on a chart of its own.

import ./geometry { Point }

// Within each square, the curve is the basic one with its axes swapped, flipped, both or neither.
const swapped = 1
const flipped = 2

// Has an entry for each orientation and each four bits of x and y, at orientation, x, y read as one
// number. An entry is the next orientation, and then eight bits of the position.
type Step = u16 where it < 1024

const steps: List<Step> = List.filled_by(1024, i => step(i >> 8, (i >> 4) & 15, i & 15))

pub fn position(point: Point) -> u64 {
  claim never panics
  claim terminates

  x = Int(point.x) - i32.min_value()
  y = Int(point.y) - i32.min_value()
  var found = u64(0), orientation = 0
  for digit in reverse 0..8 {
    shift = 4 * digit
    next = steps[(orientation << 8) | (((x >> shift) & 15) << 4) | ((y >> shift) & 15)]
    found = (found <<% 8) | u64(next & 255)
    orientation = Int(next >> 8)
  }

  found
}

fn step(start: Int, x: Int, y: Int) -> Step {
  require 0 <= start < 4

  var orientation = start, found = 0
  for bit in reverse 0..4 {
    invariant 0 <= orientation < 4 and 0 <= found < 1 << (8 - 2 * bit)

    flip = Int(orientation & flipped != 0)
    var right = ((x >> bit) & 1) ^ flip, up = ((y >> bit) & 1) ^ flip
    if orientation & swapped != 0 { (right, up) = (up, right) }

    // The basic curve goes lower left, upper left, upper right, lower right.
    found = found * 4 + ((3 * right) ^ up)
    if up == 0 { orientation ^= swapped + right * flipped }
  }

  u16(orientation * 256 + found)
}
