// Collects features, and packs them into a chart file.

import ./format { Kind, Layout, node_slots }
import ./geometry { Point, Rect }
import ./hilbert
import ./points { put_point }

// Shorter pieces have tighter boxes, so less is drawn outside the view, but they take more room.
const segments_per_piece = 32

// A contour with no points has no place on a chart.
pub data EmptyContour {}

pub EmptyContour is Shown {
  fn text(self) -> Text { "a contour needs at least one point" }
}

// The features' records are all in one list, so adding one seldom allocates.
pub type Builder { items: List<Item>, records: List<u8> }

// A feature, whose record is at start..end of the builder's records.
type Item { bounds: Rect, start: Size, end: Size, kind: Kind, point_count: u8 }

pub fn Builder.new() -> Builder { Builder { items: [], records: [] } }

// Adds a feature. The bytes can be anything, and a query returns them as they are.
pub fn Builder.add(edit self, kind: Kind, bounds: Rect, bytes: [u8]) {
  start = @records.size
  @records.extend(bytes)
  @items.push(Item { bounds, start, end: @records.size, kind, point_count: 0 })
}

// Adds a contour line, in pieces of up to 32 segments. Each piece starts at the point where the one
// before it ends, and is a feature with its own copy of the bytes.
pub fn Builder.add_contour(edit self, line: [Point], bytes: [u8]) fails EmptyContour {
  claim fails == line.is_empty()

  if line.is_empty() { fail EmptyContour {} }

  // A single point has no segments, but is still a piece.
  for first in 0..max(line.size - 1, 1) by segments_per_piece {
    @add_piece(line[first..min(first + segments_per_piece + 1, line.size)], bytes)
  }
}

fn Builder.add_piece(edit self, piece: [Point], bytes: [u8]) {
  require 1 <= piece.size <= segments_per_piece + 1

  start = @records.size
  var bounds = Rect.at(piece[0])
  for point in piece {
    put_point(edit @records, point)
    bounds = bounds.union(Rect.at(point))
  }

  @records.extend(bytes)
  point_count = u8(piece.size)
  @items.push(Item { bounds, start, end: @records.size, kind: :contour, point_count })
}

// Returns the chart file.
pub fn Builder.pack(self) -> List<u8> {
  layout = Layout.new(@items.size)
  order = hilbert_order(@items)
  var file = List.filled(layout.records_start() + @records.size, u8(0))
  var boxes = List<Rect>(), record_at = layout.records_start()
  for index, ranked in order {
    item = @items[ranked.item]
    boxes.push(item.bounds)
    format.store_entry(edit file, layout.entry_at(index), record_at, item.kind, item.point_count)
    record = @records[item.start..item.end]
    file[record_at..record_at + record.size].copy_from(record)
    record_at += record.size
  }

  file.store_le64(layout.entry_at(layout.count), u64(file.size))
  store_tree(edit file, layout, boxes)
  store_header(edit file, layout.count)
  file
}

type Ranked { key: Int, item: Size }

fn hilbert_order(items: [Item]) -> List<Ranked> {
  var order = List.filled_by(items.size, item => {
    // Flipping the top bit fits a position in an Int, and keeps the order.
    key = Int.wrap(hilbert.position(items[item].bounds.centre()) ^ (u64(1) << 63))
    Ranked { key, item }
  })

  order.sort_by_int(ranked => ranked.key)
  order
}

// Stores each level's boxes, starting with the features' own.
fn store_tree(edit file: [u8], layout: Layout, take boxes: List<Rect>) {
  for level in 0..=layout.root_level {
    for index, box in boxes {
      format.store_box(edit file, layout.box_at(level, index), box)
    }

    boxes = boxes.chunks(node_slots).map(union_of)
  }
}

fn union_of(boxes: [Rect]) -> Rect {
  require not boxes.is_empty()

  var union = boxes[0]
  for box in boxes { union = union.union(box) }
  union
}

// This has to come last, since the checksum covers the rest.
fn store_header(edit file: [u8], count: Size) {
  file[..format.magic.size].copy_from(format.magic.bytes)
  file.store_le32(format.version_at, format.version)
  file.store_le64(format.file_size_at, u64(file.size))
  file.store_le64(format.count_at, u64(count))
  file.store_le32(format.checksum_at, format.checksum(file))
}
