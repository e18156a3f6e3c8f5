// The made-up sea that the benchmarks fill and view. Its units are millionths of a degree.

import random
import seachart { Point, Rect }

pub const feature_count = 2_000_000
pub const sea_width = 10_000_000

// Returns a place in the square of this width around the centre.
pub fn near(edit rng: random.Rng, centre: Point, width: Int) -> Point {
  x = centre.x + rng.below(width) - width / 2
  y = centre.y + rng.below(width) - width / 2
  Point { x: i32(x), y: i32(y) }
}

// Returns a place in a sea that has the origin at its centre.
pub fn anywhere(edit rng: random.Rng) -> Point { near(edit rng, Point { x: 0, y: 0 }, sea_width) }

// Returns a place in a sea that has the origin at its south-west corner.
pub fn north_east(edit rng: random.Rng) -> Point {
  Point { x: i32(rng.below(sea_width)), y: i32(rng.below(sea_width)) }
}

pub fn square(centre: Point, width: Int) -> Rect {
  half = i32(width / 2)
  Rect.spanning(
    Point { x: centre.x - half, y: centre.y - half },
    Point { x: centre.x + half, y: centre.y + half },
  )
}
