// Why a walk of the tree finds what a full scan would.

part of walk

// Whether a level has this box, and it touches the view.
spec fn is_in_view(chart: Chart, view: Rect, level: Level, index: Int) -> Bool {
  index < chart.layout.level_boxes[level]
    and model.box(chart.file, chart.layout, level, index).touches(view)
}

// Whether the search wants anything that this summary stands for.
spec fn Search.wants(self, summary: u64) -> Bool {
  if @wanted is some(bits) { summary & bits != 0 } else { true }
}

spec fn Search.finds(self, item: Item) -> Bool {
  item.bounds.touches(@view) and @wants(item.summary())
}

// All that a search finds, whatever the budget.
internal spec fn Search.results_in(self, chart: Chart) -> [Item] {
  chart.items().filter(item => @finds(item))
}

spec fn is_worth_visiting(chart: Chart, search: Search, level: Level, index: Int) -> Bool {
  is_in_view(chart, search.view, level, index)
    and search.wants(model.summary(chart.file, chart.layout, level, index))
}

// A full scan of the features that are under a level's boxes, from one of them on.
internal spec fn scan_from(chart: Chart, search: Search, level: Level, from: Int) -> [Item] {
  decreases level

  if level > 0 { return scan_from(chart, search, level - 1, 16 * from) }
  chart.items()[min(max(from, 0), chart.layout.count)..].filter(item => search.finds(item))
}

// The bits are those of a node's boxes that are worth visiting, from one of them on.
internal spec fn are_pending(
  chart: Chart,
  search: Search,
  level: Level,
  node: Int,
  from: Int,
  slots: u16,
) -> Bool {
  16 * node <= from <= 16 * node + 16 and every slot in 0..16 {
    has_bit(slots, slot)
      == (16 * node + slot >= from and is_worth_visiting(chart, search, level, 16 * node + slot))
  }
}

spec fn ancestor(node: Int, levels_up: Int) -> Int {
  decreases levels_up

  if levels_up <= 0 { node } else { ancestor(node / 16, levels_up - 1) }
}

// Each node above the walk's own has been visited up to the slot that leads down to it.
spec fn is_walk(
  chart: Chart,
  search: Search,
  level: Level,
  node: Int,
  from: Int,
  pending: [u16; max_levels],
) -> Bool {
  chart.layout.has_node(level, node)
    and (level == 0 or pending[0] == 0)
    and are_pending(chart, search, level, node, from, pending[level])
    and every above in level + 1..=chart.layout.root_level {
      is_past(chart, search, above, ancestor(node, above - level - 1), pending[above])
    }
}

spec fn is_past(chart: Chart, search: Search, level: Level, index: Int, slots: u16) -> Bool {
  opaque

  are_pending(chart, search, level, index / 16, index + 1, slots)
}

// Reads the pending slots as one number, with the highest level first. Going down takes a slot from
// one level and only fills the level below, so it makes this smaller.
spec fn as_number(pending: [u16; max_levels]) -> Int {
  var number = 0
  for level in reverse 0..max_levels { number = (number << 16) + pending[level] }
  number
}

internal spec fn Leaf.is_at(self, chart: Chart, node: Int) -> Bool {
  boxes_start = 32 + 256 * node
  entries_start = chart.layout.entries_start + 128 * node
  node >= 0
    and boxes_start + 256 <= chart.file.size
    and @boxes == chart.file[boxes_start..boxes_start + 256]
    and entries_start <= chart.file.size
    and @entries == chart.file[entries_start..]
}

proof fn scan_from_start(chart: Chart, search: Search, level: Level) {
  claim scan_from(chart, search, level, 0) == search.results_in(chart)
}

proof fn scan_from_end(chart: Chart, search: Search, level: Level, from: Int) {
  require level <= chart.layout.root_level, from >= chart.layout.level_boxes[level]
  decreases level
  claim scan_from(chart, search, level, from) == []

  if level > 0 { scan_from_end(chart, search, level - 1, 16 * from) }
}

// A feature's range, mark and summary are what its tag says.
internal proof fn item_has_tag(chart: Chart, index: Int) {
  spec item = chart.items()[index]
  spec tag = model.tag(chart.file, chart.layout, index)

  require 0 <= index < chart.layout.count

  claim item.first_zoom == model.first_in(tag) and item.last_zoom == model.last_in(tag)
  claim item.is_danger == model.is_danger_in(tag) and model.is_sound_tag(tag)
  claim item.summary() == model.summary(chart.file, chart.layout, 0, index)

  prove model.is_sound_feature(chart.file, chart.layout, index)
  unfold model.item_at(chart.file, chart.layout, index)
}

// Searching for the bits is the same as sifting a full scan by hand.
internal proof fn bits_do_the_sifting(chart: Chart, search: Search, zoom: Zoom, kinds: [Kind]) {
  require search.wanted == sieve.bits_for(zoom, kinds)
  claim search.results_in(chart) == sifted(full_scan(chart.items(), search.view), zoom, kinds)

  items = chart.items()
  prove every index in 0..items.size {
    search.wants(items[index].summary()) == items[index].is_shown(zoom, kinds)
  } by {
    sieve.wanted_is_shown(items[index], zoom, kinds)
  }

  one_filter_does_both(items, search, zoom, kinds)
}

proof fn one_filter_does_both(items: [Item], search: Search, zoom: Zoom, kinds: [Kind]) {
  require every item in items { search.wants(item.summary()) == item.is_shown(zoom, kinds) }
  decreases items.size
  claim items.filter(item => search.finds(item))
    == sifted(full_scan(items, search.view), zoom, kinds)

  if items.size > 0 {
    (rest, last) = (items[..items.size - 1], items[items.size - 1])
    one_filter_does_both(rest, search, zoom, kinds)
  }
}

internal proof fn scan_finds(chart: Chart, search: Search, index: Int) {
  require index >= 0, is_worth_visiting(chart, search, 0, index)
  claim scan_from(chart, search, 0, index)
    == [chart.items()[index]] + scan_from(chart, search, 0, index + 1)

  item_has_tag(chart, index)
}

proof fn parent_is_worth_visiting(chart: Chart, search: Search, level: Level, index: Int) {
  require level < chart.layout.root_level,
    index >= 0,
    is_worth_visiting(chart, search, level, index)
  claim is_worth_visiting(chart, search, level + 1, index / 16)

  model.parent_covers(chart.file, chart.layout, level, index)
  if search.wanted is some(bits) {
    model.parent_has_bits(chart.file, chart.layout, level, index, bits)
  }
}

// No result is under boxes that aren't worth visiting.
proof fn skip(chart: Chart, search: Search, level: Level, from: Int, to: Int) {
  require level <= chart.layout.root_level, 0 <= from <= to
  require every index in from..to { not is_worth_visiting(chart, search, level, index) }
  decreases level
  claim scan_from(chart, search, level, from) == scan_from(chart, search, level, to)

  if level > 0 {
    prove every index in 16 * from..16 * to {
      not is_worth_visiting(chart, search, level - 1, index)
    } by {
      parent_is_worth_visiting(chart, search, level - 1, index)
    }

    skip(chart, search, level - 1, 16 * from, 16 * to)
  } else {
    items = chart.items()
    (first, end) = (min(from, items.size), min(to, items.size))
    prove every index in first..end { not search.finds(items[index]) } by {
      item_has_tag(chart, index)
    }
  }
}

internal proof fn skip_to_slot(
  chart: Chart,
  search: Search,
  level: Level,
  node: Int,
  from: Int,
  slots: u16,
  slot: Int,
) {
  require chart.layout.has_node(level, node), are_pending(chart, search, level, node, from, slots)
  require 0 <= slot < 16, has_bit(slots, slot), every lower in 0..slot { not has_bit(slots, lower) }
  claim from <= 16 * node + slot and is_worth_visiting(chart, search, level, 16 * node + slot)
  claim scan_from(chart, search, level, from) == scan_from(chart, search, level, 16 * node + slot)

  skip(chart, search, level, from, 16 * node + slot)
}

internal proof fn skip_rest(chart: Chart, search: Search, level: Level, node: Int, from: Int) {
  require chart.layout.has_node(level, node), are_pending(chart, search, level, node, from, 0)
  claim scan_from(chart, search, level, from) == scan_from(chart, search, level, 16 * node + 16)

  skip(chart, search, level, from, 16 * node + 16)
}

// A leaf's own slices have a feature's box and entries, and those are sound.
internal proof fn leaf_has_item(chart: Chart, node: Int, leaf: Leaf, slot: Int) {
  spec index = 16 * node + slot
  spec entry = model.entry(chart.file, chart.layout, index)
  spec next = model.entry(chart.file, chart.layout, index + 1)
  spec start = model.offset_in(entry)
  spec points_end = start + 8 * model.point_count_in(entry)
  spec end = model.offset_in(next)
  spec item = chart.items()[index]

  require leaf.is_at(chart, node), 0 <= slot < 16, index < chart.layout.count

  claim 8 * slot + 16 <= leaf.entries.size
  claim model.u64_at(leaf.entries, 8 * slot) == entry
    and model.u64_at(leaf.entries, 8 * slot + 8) == next
  claim points_end <= end <= chart.file.size and format.kinds.get(model.kind_in(entry)) == item.kind
  claim item.bounds == model.edges_at(leaf.boxes, 4 * slot) and item.bounds.is_upright()
  claim item.line == points_in(chart.file[start..points_end])
    and item.bytes == chart.file[points_end..end]

  prove model.is_sound_feature(chart.file, chart.layout, index)
  unfold model.is_sound_record(chart.file, item.bounds, entry, end)
  unfold model.item_at(chart.file, chart.layout, index)
  model.box_is_upright(chart.file, chart.layout, 0, index)
}
