// Collects features, and packs them into a chart file.

import ./format { Kind, Layout, node_slots }
import ./geometry { Rect }
import ./hilbert

// The features' records are all in one list, so adding one seldom allocates.
pub type Builder { items: List<Item>, records: List<u8> }

// A feature, whose record is at start..end of the builder's records.
type Item { bounds: Rect, start: Size, end: Size, kind: Kind }

pub fn Builder.new() -> Builder { Builder { items: [], records: [] } }

// Adds a feature. The bytes can be anything, and a query returns them as they are.
pub fn Builder.add(edit self, kind: Kind, bounds: Rect, bytes: [u8]) {
  start = @records.size
  @records.extend(bytes)
  @items.push(Item { bounds, start, end: @records.size, kind })
}

// Returns the chart file.
pub fn Builder.pack(self) -> List<u8> {
  layout = Layout.new(@items.size)
  order = hilbert_order(@items)
  var file = List.filled(layout.records_start() + @records.size, u8(0))
  var boxes = List<Rect>(), record_at = layout.records_start()
  for index, ranked in order {
    item = @items[ranked.item]
    boxes.push(item.bounds)
    format.store_entry(edit file, layout.entry_at(index), record_at, item.kind)
    record = @records[item.start..item.end]
    file[record_at..record_at + record.size].copy_from(record)
    record_at += record.size
  }

  file.store_le64(layout.entry_at(layout.count), u64(file.size))
  store_tree(edit file, layout, boxes)
  store_header(edit file, layout.count)
  file
}

type Ranked { key: Int, item: Size }

fn hilbert_order(items: [Item]) -> List<Ranked> {
  var order = List.filled_by(items.size, item => {
    // Flipping the top bit fits a position in an Int, and keeps the order.
    key = Int.wrap(hilbert.position(items[item].bounds.centre()) ^ (u64(1) << 63))
    Ranked { key, item }
  })

  order.sort_by_int(ranked => ranked.key)
  order
}

// Stores each level's boxes, starting with the features' own.
fn store_tree(edit file: [u8], layout: Layout, take boxes: List<Rect>) {
  for level in 0..=layout.root_level {
    for index, box in boxes {
      format.store_box(edit file, layout.box_at(level, index), box)
    }

    boxes = boxes.chunks(node_slots).map(union_of)
  }
}

fn union_of(boxes: [Rect]) -> Rect {
  require not boxes.is_empty()

  var union = boxes[0]
  for box in boxes { union = union.union(box) }
  union
}

// This has to come last, since the checksum covers the rest.
fn store_header(edit file: [u8], count: Size) {
  file[..format.magic.size].copy_from(format.magic.bytes)
  file.store_le32(format.version_at, format.version)
  file.store_le64(format.file_size_at, u64(file.size))
  file.store_le64(format.count_at, u64(count))
  file.store_le32(format.checksum_at, format.checksum(file))
}
