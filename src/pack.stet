// Sorts features into Hilbert order, and writes them out as a chart file.

part proofs/pack

import parallel
import ./checksum
import ./format { Layout, node_slots }
import ./geometry { Rect }
import ./model { Item, at_position, edges, is_hilbert_sort, is_reordering, offset_in }
import ./pile { Pile, has_each_item, has_parts }

// These parts are in memory twice for a moment, so more would cost memory.
pub const parts_at_once = 4

// What the index needs to know of a feature.
type Indexed { bounds: Rect, entry: u64, record: ProofOnly<List<u8>> }
  claim model.fits(@entry, @record) and model.item_of(edges(@bounds), @entry, @record).is_sound()

inline fn Indexed.new(bounds: Rect, entry: u64, _record: [u8]) -> Indexed {
  proved require model.fits(entry, _record)
    and model.item_of(edges(bounds), entry, _record).is_sound()

  Indexed { bounds, entry, record: proof_only(_record) }
}

// Every feature of a part has to come before those of the next, on the Hilbert curve.
pub fn pack(take parts: List<Pile>) -> List<u8> {
  layout = Layout.new(parts.sum(part => part.count))
  var starts: List<Int> = [layout.records_start()]
  for n, part in parts { starts.push(starts[n] + part.records_size()) }

  // The file takes memory only as it's written, and the parts give theirs back as fast.
  var file = List.filled(starts[parts.size], u8(0)), stored: Size = 0, leaves = List<Rect>()
  for first in 0..parts.size by parts_at_once {
    end = min(first + parts_at_once, parts.size)
    indexed = store_parts(edit file, starts[first..end + 1], parts[first..end])
    for edit part in parts[first..end] { part = Pile.new() }
    for features in indexed {
      store_features(edit file, layout, stored, features, edit leaves)
      stored += features.size
    }
  }

  file.store_le64(layout.entry_at(layout.count), u64(file.size))
  store_upper_levels(edit file, layout, leaves)
  store_header(edit file, layout.count)
  file
}

// Stores the records of a few parts at once, each between its start and the next.
fn store_parts(edit file: [u8], starts: [Int], parts: [Pile]) -> List<List<Indexed>> {
  proved require are_starts(starts, parts, file.size)
  claim result.size == parts.size and file[..starts[0]] == (old file)[..starts[0]]
  claim every n in 0..parts.size {
    is_stored_part(file[starts[n]..starts[n + 1]], starts[n], result[n], parts[n])
  }

  parallel.map_parts(edit file, starts, (n, edit records) => {
    store_records(edit records, starts[n], parts[n])
  })
}

// Fills a stretch of the file with a part's records, and returns its features in the same order.
fn store_records(edit records: [u8], records_at: Size, part: Pile) -> List<Indexed> {
  proved require records.size == part.items.sum(item => item.size())
  claim is_stored_part(records, records_at, result, part)

  order = hilbert_order(part)
  spec items = ranked_items(order, part)
  proof model.reordering_keeps_each(items, part.items)
  proof permutation_sum(items, part.items, item => item.size())
  var filled: Size = 0
  spec var done = List<Indexed>()
  features = List.filled_by(order.size, n => {
    invariant done.size == n and items_in(done) == items[..n]
    invariant filled == items[..n].sum(item => item.size()) and filled <= records.size
    invariant are_placed(records[..filled], records_at, done)

    if order.get(n + 8) is some(later) { part.prefetch(later.at) }
    at = order[n].at
    proof has_parts(part, at)
    record = part.record(at)
    spec before = records[..filled]
    records[filled..filled + record.size].copy_from(record)
    entry = format.moved(part.entry(at), records_at + filled)
    filled += record.size
    feature = Indexed.new(part.bounds(at), entry, record)
    prove feature.item() == items[n]
    prove records[..filled] == before + record
    prove are_placed(record, records_at + before.size, [feature])
    proof placed_end_to_end(before, record, records_at, done, [feature])
    spec done.push(feature)
    feature
  })

  prove features == done
  features
}

type Ranked { key: Int, at: Size }

fn hilbert_order(part: Pile) -> List<Ranked> {
  claim every ranked in result { part.has_item(ranked.at) }
  claim is_hilbert_sort(ranked_items(result, part), part.items)

  var order = List<Ranked>()
  order.reserve_exact(part.count)
  proof has_each_item(part)
  part.each_position((at, position) => {
    invariant order.size <= part.count and at == part.offset(order.size)
    invariant every n in 0..order.size {
      order[n].at == part.offsets[n] and order[n].key == part.items[n].position() - (1 << 63)
    }

    order.push(Ranked { key: key_of(position), at })
  })

  spec unsorted = order
  order.sort_by_int(ranked => ranked.key)
  proof sort_keeps_each(order, unsorted, part)
  order
}

// Flipping the top bit fits a position in an Int, and keeps the order.
inline fn key_of(position: u64) -> Int {
  claim result == position - (1 << 63)

  Int.wrap(position ^ (u64(1) << 63))
}

// Stores the boxes and entries of the features from `first` on, and keeps the union of each leaf.
fn store_features(
  edit file: [u8],
  layout: Layout,
  first: Size,
  features: [Indexed],
  edit leaves: List<Rect>,
) {
  edit entries = file[layout.entry_at(first)..][..features.size * format.entry_size]
  for n, feature in features { entries.store_le64(n * format.entry_size, feature.entry) }

  // A part may begin or end in the middle of a leaf.
  end = first + features.size
  for leaf in first / node_slots..end.ceil_div(node_slots) {
    from = max(leaf * node_slots, first)
    in_leaf = features[from - first..min((leaf + 1) * node_slots, end) - first]
    edit node = file[layout.node_at(0, leaf)..][..format.node_size]
    var union = leaves.get(leaf) else in_leaf[0].bounds
    for n, feature in in_leaf {
      format.store_box(edit node, 4 * (from % node_slots + n), feature.bounds)
      union = union.union(feature.bounds)
    }

    leaves.truncate(leaf)
    leaves.push(union)
  }
}

// Stores each level's boxes, starting with those of the leaves.
fn store_upper_levels(edit file: [u8], layout: Layout, take boxes: List<Rect>) {
  for level in 1..=layout.root_level {
    for index, box in boxes {
      format.store_box(edit file, layout.box_at(level, index), box)
    }

    boxes = boxes.chunks(node_slots).map(union_of)
  }
}

fn union_of(boxes: [Rect]) -> Rect {
  require not boxes.is_empty()

  var union = boxes[0]
  for box in boxes { union = union.union(box) }
  union
}

// This has to come last, since the checksum covers the rest.
fn store_header(edit file: [u8], count: Size) {
  file[..format.magic.size].copy_from(format.magic.bytes)
  file.store_le32(format.version_at, format.version)
  file.store_le64(format.file_size_at, u64(file.size))
  file.store_le64(format.count_at, u64(count))
  file.store_le32(format.checksum_at, checksum.on_all_cores(file[format.summed_from..]))
}
