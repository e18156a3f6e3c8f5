// The points of a piece of contour, read in place. Each is stored as its x and then its y (i32).

import ./geometry { Point, Rect }
import ./model { dot, edges, extent, hull, points_in }

pub const point_size = 8

// Loop over it to get the points in order. The bytes are those of the points that are left.
pub type Points { bytes: [u8] }

internal fn Points.new(bytes: [u8]) -> Points { Points { bytes } }

// The points that are still to come.
pub spec fn Points.remaining(self) -> [Point] { points_in(@bytes) }

pub Points is Iterator {
  inline fn next(edit self) -> Point? {
    claim if result is some(point) {
      (old self).remaining() == [point] + @remaining()
    } else {
      (old self).remaining() == [] and @remaining() == []
    }

    claim never allocates
    claim never panics

    if @bytes.size < point_size { return none }
    point = Point { x: i32.wrap(@bytes.load_le32(0)), y: i32.wrap(@bytes.load_le32(4)) }
    @bytes = @bytes[point_size..]
    point
  }
}

// Returns the smallest rectangle that has all the points, or none if there are no points.
internal fn bounds_of(bytes: [u8]) -> Rect? {
  claim if result is some(box) {
    bytes.size >= 8 and edges(box) == extent(points_in(bytes))
  } else {
    bytes.size < 8
  }

  spec line = points_in(bytes)
  var bounds = Rect.at(try Points.new(bytes).first())
  for point in Points.new(bytes) {
    spec done = line.size - _rest.remaining().size

    invariant 0 <= done and _rest.remaining() == line[done..]
    invariant edges(bounds) == hull(line.map(dot), max(done, 1))

    bounds = bounds.union(Rect.at(point))
  }

  bounds
}

internal inline fn put_points(edit output: List<u8>, line: [Point]) {
  claim output.size == old output.size + 8 * line.size and output[..old output.size] == old output
  claim points_in(output[old output.size..]) == line

  output.put_le64s(line, point => u64(u32.wrap(point.x)) | (u64(u32.wrap(point.y)) << 32))
}
