// One result of a query.

import ./format { Kind }
import ./geometry { Rect }
import ./model { Item, edges, points_in }
import ./points { Points }
import ./zoom { ZoomRange }

// A feature in view. Both `bytes` and `point_bytes` are slices of the file.
pub data Feature {
  kind: Kind,
  bounds: Rect,
  bytes: [u8],
  point_bytes: [u8],
  range: ZoomRange = ZoomRange.all(),
  is_danger: Bool = false,
}

pub spec fn Feature.item(self) -> Item {
  Item { kind: @kind, bounds: edges(@bounds), line: points_in(@point_bytes), bytes: @bytes }.tagged(
    @range, @is_danger,
  )
}

// Returns the points of a piece that `add_contour` made. Any other feature has none.
pub fn Feature.points(self) -> Points {
  claim result.remaining() == @item().line
  claim never allocates

  Points.new(@point_bytes)
}
