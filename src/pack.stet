// Sorts features into Hilbert order, and writes them out as a chart file.

import parallel
import ./checksum
import ./format { Layout, node_slots }
import ./geometry { Rect }
import ./pile { Pile }

// These parts are in memory twice for a moment, so more would cost memory.
pub const parts_at_once = 4

// What the index needs to know of a feature.
data Indexed { bounds: Rect, entry: u64 }

// Every feature of a part has to come before those of the next, on the Hilbert curve.
pub fn pack(take parts: List<Pile>) -> List<u8> {
  layout = Layout.new(parts.sum(part => part.count))
  var starts: List<Int> = [layout.records_start()]
  for n, part in parts { starts.push(starts[n] + part.records_size()) }

  // The file takes memory only as it's written, and the parts give theirs back as fast.
  var file = List.filled(starts[parts.size], u8(0)), stored: Size = 0, leaves = List<Rect>()
  for first in 0..parts.size by parts_at_once {
    end = min(first + parts_at_once, parts.size)
    indexed = parallel.map_parts(edit file, starts[first..end + 1], (n, edit records) => {
      store_records(edit records, starts[first + n], parts[first + n])
    })

    for edit part in parts[first..end] { part = Pile.new() }
    for features in indexed {
      store_features(edit file, layout, stored, features, edit leaves)
      stored += features.size
    }
  }

  file.store_le64(layout.entry_at(layout.count), u64(file.size))
  store_upper_levels(edit file, layout, leaves)
  store_header(edit file, layout.count)
  file
}

// Fills a stretch of the file with a part's records, and returns its features in the same order.
fn store_records(edit records: [u8], records_at: Size, part: Pile) -> List<Indexed> {
  order = hilbert_order(part)
  var filled: Size = 0
  List.filled_by(order.size, n => {
    if order.get(n + 8) is some(later) { part.prefetch(later.at) }
    at = order[n].at
    record = part.record(at)
    records[filled..filled + record.size].copy_from(record)
    entry = format.moved(part.entry(at), records_at + filled)
    filled += record.size
    Indexed { bounds: part.bounds(at), entry }
  })
}

type Ranked { key: Int, at: Size }

fn hilbert_order(part: Pile) -> List<Ranked> {
  var order = List<Ranked>()
  order.reserve_exact(part.count)

  // Flipping the top bit fits a position in an Int, and keeps the order.
  part.each_position((at, position) => order.push(Ranked {
    key: Int.wrap(position ^ (u64(1) << 63)),
    at,
  }))

  order.sort_by_int(ranked => ranked.key)
  order
}

// Stores the boxes and entries of the features from `first` on, and keeps the union of each leaf.
fn store_features(
  edit file: [u8],
  layout: Layout,
  first: Size,
  features: [Indexed],
  edit leaves: List<Rect>,
) {
  edit entries = file[layout.entry_at(first)..][..features.size * format.entry_size]
  for n, feature in features { entries.store_le64(n * format.entry_size, feature.entry) }

  // A part may begin or end in the middle of a leaf.
  end = first + features.size
  for leaf in first / node_slots..end.ceil_div(node_slots) {
    from = max(leaf * node_slots, first)
    in_leaf = features[from - first..min((leaf + 1) * node_slots, end) - first]
    edit node = file[layout.node_at(0, leaf)..][..format.node_size]
    var union = leaves.get(leaf) else in_leaf[0].bounds
    for n, feature in in_leaf {
      format.store_box(edit node, 4 * (from % node_slots + n), feature.bounds)
      union = union.union(feature.bounds)
    }

    leaves.truncate(leaf)
    leaves.push(union)
  }
}

// Stores each level's boxes, starting with those of the leaves.
fn store_upper_levels(edit file: [u8], layout: Layout, take boxes: List<Rect>) {
  for level in 1..=layout.root_level {
    for index, box in boxes {
      format.store_box(edit file, layout.box_at(level, index), box)
    }

    boxes = boxes.chunks(node_slots).map(union_of)
  }
}

fn union_of(boxes: [Rect]) -> Rect {
  require not boxes.is_empty()

  var union = boxes[0]
  for box in boxes { union = union.union(box) }
  union
}

// This has to come last, since the checksum covers the rest.
fn store_header(edit file: [u8], count: Size) {
  file[..format.magic.size].copy_from(format.magic.bytes)
  file.store_le32(format.version_at, format.version)
  file.store_le64(format.file_size_at, u64(file.size))
  file.store_le64(format.count_at, u64(count))
  file.store_le32(format.checksum_at, checksum.on_all_cores(file[format.summed_from..]))
}
