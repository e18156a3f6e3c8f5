// Sorts features into Hilbert order, and writes them out as a chart file.

part proofs/pack, proofs/index, proofs/summaries

import parallel
import ./checksum
import ./format { Layout, Level, entry_size, node_size, node_slots, tag_size, within_limit }
import ./geometry { Rect }
import ./model {
  Edges, Item, at_position, edges, edges_at, hull, node_count, is_hilbert_sort, is_reordering,
  offset_in,
}
import ./pile { Pile, all_precede, are_in_order, has_each_item, has_parts, items_of, total_count }
import ./sieve

// These parts are in memory twice for a moment, so more would cost memory.
pub const parts_at_once = 4

// What the index needs to know of a feature.
type Indexed { bounds: Rect, entry: u64, tag: u16, record: ProofOnly<List<u8>> }
  claim model.fits(@entry, @tag, @record)
    and model.item_of(edges(@bounds), @entry, @tag, @record).is_sound()

inline fn Indexed.new(bounds: Rect, entry: u64, tag: u16, _record: [u8]) -> Indexed {
  proved require model.fits(entry, tag, _record)
    and model.item_of(edges(bounds), entry, tag, _record).is_sound()

  Indexed { bounds, entry, tag, record: proof_only(_record) }
}

// Every feature of a part has to come before those of the next, on the Hilbert curve.
internal fn pack(take parts: List<Pile>) -> List<u8> {
  proved require are_in_order(parts)
  claim model.is_chart(result)
  claim is_hilbert_sort(model.items_in(result, model.stated_layout(result)), items_of(parts))

  spec given = parts
  layout = Layout.new(total_count(parts))
  starts = starts_of(parts, layout.records_start())

  // The file takes memory only as it's written, and the parts give theirs back as fast.
  var file = List.filled(starts[parts.size], u8(0)), index = Index.new()
  prove is_stored_up_to(file, layout, starts[0], index) by { starts_blank(file, layout, index) }
  for first in 0..parts.size by parts_at_once {
    spec next = min(first, given.size)

    invariant every later in next..given.size { parts[later] == given[later] }
    invariant is_stored_up_to(file, layout, starts[next], index)
    invariant is_hilbert_sort(indexed_items(index.features), items_of(given[..next]))

    end = min(first + parts_at_once, parts.size)
    spec (before, earlier) = (file, index.features)
    indexed = store_parts(edit file, starts[first..end + 1], parts[first..end])
    proof parts_follow(before, file, layout, starts, given, first, end, earlier, indexed)
    for edit part in parts[first..end] { part = Pile.new() }
    index.store(edit file, layout, indexed)
  }

  proof all_are_counted(indexed_items(index.features), given, given.size)
  finish(edit file, layout, index)
  file
}

// Returns where each part's records start, and then where the file ends.
fn starts_of(parts: [Pile], records_start: Size) -> List<Int> {
  claim are_starts(result, parts, result[result.size - 1]) and result[0] == records_start
  claim every start in result { records_start <= start < format.max_file_size }

  var starts: List<Int> = [within_limit(records_start)]
  for n, part in parts {
    invariant starts.size == n + 1
      and starts[0] == records_start
      and are_starts(starts, parts[..n], starts[n])
    invariant every start in starts { records_start <= start < format.max_file_size }

    starts.push(within_limit(starts[n] + part.records_size()))
  }

  starts
}

// Stores the records of a few parts at once, each between its start and the next.
fn store_parts(edit file: [u8], starts: [Int], parts: [Pile]) -> List<List<Indexed>> {
  proved require are_starts(starts, parts, file.size) and file.size < format.max_file_size
  claim result.size == parts.size and file[..starts[0]] == (old file)[..starts[0]]
  claim every n in 0..parts.size {
    is_stored_part(file[starts[n]..starts[n + 1]], starts[n], result[n], parts[n])
  }

  parallel.map_parts(edit file, starts, (n, edit records) => {
    store_records(edit records, starts[n], parts[n])
  })
}

// Fills a stretch of the file with a part's records, and returns its features in the same order.
fn store_records(edit records: [u8], records_at: Size, part: Pile) -> List<Indexed> {
  proved require records.size == part.items.sum(item => item.size())
  proved require records_at + records.size < format.max_file_size
  claim is_stored_part(records, records_at, result, part)

  order = hilbert_order(part)
  spec items = ranked_items(order, part)
  proof model.reordering_keeps_each(items, part.items)
  proof permutation_sum(items, part.items, item => item.size())
  var filled: Size = 0
  spec var done = List<Indexed>()
  features = List.filled_by(order.size, n => {
    invariant done.size == n and indexed_items(done) == items[..n]
    invariant filled == items[..n].sum(item => item.size()) and filled <= records.size

    // The records so far follow one another, each where its entry points.
    invariant are_placed(records[..filled], records_at, done)

    if order.get(n + 8) is some(later) { part.prefetch(later.at) }
    at = order[n].at
    proof has_parts(part, at)
    record = part.record(at)
    spec before = records[..filled]
    records[filled..filled + record.size].copy_from(record)
    entry = format.moved(part.entry(at), records_at + filled)
    filled += record.size
    feature = Indexed.new(part.bounds(at), entry, part.tag(at), record)
    prove feature.item() == items[n]
    prove are_placed(record, records_at + before.size, [feature])
    proof placed_end_to_end(before, record, records_at, done, [feature])
    spec done.push(feature)
    feature
  })

  prove features == done
  features
}

type Ranked { key: Int, at: Size }

fn hilbert_order(part: Pile) -> List<Ranked> {
  claim every ranked in result { part.has_item(ranked.at) }
  claim is_hilbert_sort(ranked_items(result, part), part.items)

  var order = List<Ranked>()
  order.reserve_exact(part.count)
  proof has_each_item(part)
  part.each_position((at, position) => {
    invariant order.size <= part.count and at == part.offset(order.size)
    invariant every n in 0..order.size {
      order[n].at == part.offsets[n] and order[n].key == part.items[n].position() - (1 << 63)
    }

    order.push(Ranked { key: key_of(position), at })
  })

  spec unsorted = order
  order.sort_by_int(ranked => ranked.key)
  proof sort_keeps_each(order, unsorted, part)
  order
}

// Flipping the top bit fits a position in an Int, and keeps the order.
inline fn key_of(position: u64) -> Int {
  claim result == position - (1 << 63)

  Int.wrap(position ^ (u64(1) << 63))
}

// The number of features whose boxes, entries and tags have been stored, and the union of each
// leaf.
type Index { count: Size, leaves: List<Rect>, features: ProofOnly<List<Indexed>> }
  claim @count == @features.size and @leaves.map(edges) == parents(boxes_of(@features))

fn Index.new() -> Index {
  claim result.features == []

  Index { count: 0, leaves: [], features: proof_only([]) }
}

// Stores the boxes, entries and tags of the next few parts' features.
fn Index.store(edit self, edit file: [u8], layout: Layout, parts: [List<Indexed>]) {
  proved require has_index(file, layout, @features)
  proved require @count + joined(parts).size <= layout.count
  claim @features == old @features + joined(parts) and has_index(file, layout, @features)
  claim file[layout.records_start()..] == (old file)[layout.records_start()..]

  for n, features in parts {
    invariant @count == @features.size and @leaves.map(edges) == parents(boxes_of(@features))
    invariant @features == old @features + joined(parts[..n]) and has_index(file, layout, @features)

    prove joined(parts) == joined(parts[..n]) + features + joined(parts[n + 1..])

    spec before = file
    store_entries(edit file[layout.entry_at(0)..layout.entries_end()], @count, features)
    spec entered = file
    store_tags(edit file[layout.tag_at(0)..layout.tags_end()], @count, features)
    spec middle = file
    prove tags_of(entered, layout) == tags_of(before, layout)
    prove entries_of(middle, layout) == entries_of(entered, layout)
    prove nodes_of(middle, layout, 0) == nodes_of(before, layout, 0)
    store_leaves(
      edit file[format.header_size..layout.level_end(0)],
      @count,
      features,
      edit @leaves,
      proof_only(boxes_of(@features)),
    )

    prove entries_of(file, layout) == entries_of(middle, layout)
    prove boxes_of(@features + features) == boxes_of(@features) + boxes_of(features)
    prove holds_entries(entries_of(middle, layout), @features + features) by {
      more_entries(entries_of(before, layout), entries_of(middle, layout), @features, features)
    }

    prove tags_of(file, layout) == tags_of(middle, layout)
    prove holds_tags(tags_of(middle, layout), @features + features) by {
      more_tags(tags_of(before, layout), tags_of(middle, layout), @features, features)
    }

    @features = proof_only(@features + features)
    @count += features.size
  }
}

// Stores the entries of the features from `first` on.
fn store_entries(edit entries: [u8], first: Size, features: [Indexed]) {
  require (first + features.size) * entry_size <= entries.size
  claim entries[..8 * first] == (old entries)[..8 * first]
  claim holds_entries(entries[8 * first..], features)

  edit stretch = entries[first * entry_size..][..features.size * entry_size]
  for n, feature in features {
    invariant every done in 0..n { model.u64_at(stretch, 8 * done) == features[done].entry }

    stretch.store_le64(n * entry_size, feature.entry)
  }
}

// Stores the tags of the features from `first` on.
fn store_tags(edit tags: [u8], first: Size, features: [Indexed]) {
  require (first + features.size) * tag_size <= tags.size
  claim tags[..2 * first] == (old tags)[..2 * first]
  claim holds_tags(tags[2 * first..], features)

  edit stretch = tags[first * tag_size..][..features.size * tag_size]
  for n, feature in features { stretch.store_le16(n * tag_size, feature.tag) }
}

// Stores the boxes of the features from `first` on, and keeps the union of each leaf.
fn store_leaves(
  edit nodes: [u8],
  first: Size,
  features: [Indexed],
  edit leaves: List<Rect>,
  stored: ProofOnly<List<Edges>>,
) {
  spec all = stored + boxes_of(features)

  proved require first == stored.size and (all.size + 15) / 16 * 256 <= nodes.size
  proved require holds_boxes(nodes, stored) and leaves.map(edges) == parents(stored)
  claim holds_boxes(nodes, all) and leaves.map(edges) == parents(all)

  // A part may begin or end in the middle of a leaf.
  end = first + features.size
  for leaf in first / node_slots..end.ceil_div(node_slots) {
    spec done = all[..max(min(16 * leaf, end), first)]

    invariant holds_boxes(nodes, done) and leaves.map(edges) == parents(done)

    from = max(leaf * node_slots, first)
    in_leaf = features[from - first..min((leaf + 1) * node_slots, end) - first]
    spec (before, earlier, grown) = (nodes, all[..from], all[..from + in_leaf.size])
    prove grown[16 * leaf..] == earlier[16 * leaf..] + boxes_of(in_leaf)
    proof last_node(nodes, earlier, leaf)
    union = add_to_leaf(
      edit nodes[leaf * node_size..][..node_size],
      from % node_slots,
      in_leaf,
      leaves.get(leaf) else in_leaf[0].bounds,
      proof_only(earlier[16 * leaf..]),
    )

    proof last_node_grows(before, nodes, earlier, grown, leaf)
    spec was = leaves
    leaves.truncate(leaf)
    leaves.push(union)
    prove leaves.map(edges) == was.map(edges)[..leaf] + [edges(union)]
  }
}

// Stores more boxes in a leaf, and returns its new union.
inline fn add_to_leaf(
  edit node: [u8],
  first_slot: Size,
  features: [Indexed],
  so_far: Rect,
  stored: ProofOnly<List<Edges>>,
) -> Rect {
  spec all = stored + boxes_of(features)

  proved require node.size == node_size and first_slot == stored.size and 1 <= all.size <= 16
  proved require holds_boxes(node, stored)
  proved require edges(so_far) == if first_slot > 0 { hull(stored, first_slot) } else { all[0] }
  claim holds_boxes(node, all) and edges(result) == hull(all, all.size)

  proof if first_slot > 0 { same_hull(stored, all, first_slot) }
  var union = so_far
  for n, feature in features {
    invariant holds_boxes(node, all[..first_slot + n])
      and edges(union) == hull(all, max(first_slot + n, 1))

    spec before = node
    format.store_box(edit node, 4 * (first_slot + n), feature.bounds)
    proof one_more_box(before, node, all, first_slot + n)
    union = union.union(feature.bounds)
  }

  union
}

// Stores what has to wait for every feature: the last entry, the upper levels, the summaries and
// the header.
fn finish(edit file: [u8], layout: Layout, take index: Index) {
  proved require is_stored_up_to(file, layout, file.size, index) and index.count == layout.count
  proved require layout == Layout.new(layout.count) and file.size < format.max_file_size
  claim layout == model.stated_layout(file) and model.is_chart(file)
  claim model.items_in(file, layout) == indexed_items(index.features)

  spec (before, features) = (file, index.features)
  file.store_le64(layout.entry_at(layout.count), u64(file.size))
  spec ended = file
  store_upper_levels(edit file, layout, take index.leaves, proof_only(boxes_of(features)))
  spec built = file
  store_summaries(edit file, layout)
  spec summed = file
  store_header(edit file, layout.count)

  proof stays_summed(summed, file, layout, layout.root_level, 1)
  prove file[32..layout.tags_end()] == built[32..layout.tags_end()]
  prove file[layout.entries_start..layout.tags_end()]
    == ended[layout.entries_start..layout.tags_end()]
  prove tags_of(file, layout) == tags_of(before, layout)
  prove every n in 0..layout.count { model.tag(file, layout, n) == features[n].tag }

  prove file[layout.records_start()..] == before[layout.records_start()..]
  prove every n in 0..layout.count { model.entry(file, layout, n) == features[n].entry } by {
    prove model.entry(ended, layout, n) == model.u64_at(entries_of(before, layout), 8 * n)
  }

  prove model.entry(file, layout, layout.count) == model.entry(ended, layout, layout.count)
  proof tree_is_sound(file, layout, boxes_of(features))
  proof features_are_sound(file, layout, features)
}

// Stores each level's boxes, starting with those of the leaves.
fn store_upper_levels(
  edit file: [u8],
  layout: Layout,
  take boxes: List<Rect>,
  lowest: ProofOnly<List<Edges>>,
) {
  proved require layout.records_start() <= file.size and lowest.size == layout.count
  proved require has_levels(file, layout, lowest, 1) and boxes.map(edges) == parents(lowest)
  claim has_levels(file, layout, lowest, layout.root_level + 1)
  claim file[layout.entries_start..] == (old file)[layout.entries_start..]

  for level in 1..layout.root_level + 1 {
    invariant has_levels(file, layout, lowest, level)
      and boxes.map(edges) == level_of(lowest, level)

    spec before = file
    store_level(edit file[layout.node_at(level, 0)..layout.level_end(level)], boxes)
    proof one_more_level(before, file, layout, lowest, level)
    boxes = unions_of(boxes)
  }
}

fn store_level(edit nodes: [u8], boxes: [Rect]) {
  proved require (boxes.size + 15) / 16 * 256 <= nodes.size and holds_boxes(nodes, [])
  claim holds_boxes(nodes, boxes.map(edges))

  for index, box in boxes {
    spec before = nodes
    format.store_box(edit nodes, index / node_slots * node_size + 4 * (index % node_slots), box)
    proof one_more_box(before, nodes, boxes.map(edges), index)
  }
}

// Returns the boxes of the level above.
fn unions_of(boxes: [Rect]) -> List<Rect> {
  claim result.map(edges) == parents(boxes.map(edges))

  List.filled_by(boxes.size.ceil_div(node_slots), node => {
    union_of(boxes[node * node_slots..min((node + 1) * node_slots, boxes.size)])
  })
}

fn union_of(boxes: [Rect]) -> Rect {
  require not boxes.is_empty()
  claim edges(result) == hull(boxes.map(edges), boxes.size)

  var union = boxes[0]
  for n, box in boxes {
    invariant edges(union) == hull(boxes.map(edges), max(n, 1))

    union = union.union(box)
  }

  union
}

// Stores each node's summary, from the leaves up.
fn store_summaries(edit file: [u8], layout: Layout) {
  proved require layout.records_start() <= file.size and layout.has_tags
  claim is_summed_before(file, layout, layout.root_level, 1)
  claim file[..layout.tags_end()] == (old file)[..layout.tags_end()]
  claim file[layout.records_start()..] == (old file)[layout.records_start()..]

  for level in 0..layout.root_level + 1 {
    for node in 0..layout.nodes(level) {
      invariant is_summed_before(file, layout, level, node)

      at = layout.summary_at(level, node)
      summary = sieve.node_summary(file, layout, level, node)
      spec before = file
      file.store_le64(at, summary)
      proof stays_summed(before, file, layout, level, node)
      proof same_summaries(before, file, layout, level, node, at)
      prove model.is_sound_summary(file, layout, level, node)
    }
  }
}

// This has to come last, since the checksum covers the rest.
fn store_header(edit file: [u8], count: Size) {
  require file.size >= format.header_size
  claim file[..8] == "SEACHART" and model.i32_at(file, 8) == 2
  claim model.u64_at(file, 16) == file.size and model.u64_at(file, 24) == count
  claim model.has_right_checksum(file)
  claim file[32..] == (old file)[32..]

  file[..format.magic.size].copy_from(format.magic.bytes)
  file.store_le32(format.version_at, format.version)
  file.store_le64(format.file_size_at, u64(file.size))
  file.store_le64(format.count_at, u64(count))
  file.store_le32(format.checksum_at, checksum.on_all_cores(file[format.summed_from..]))
}
