// Reads a chart file in place.

import masks
import ./format {
  Count, Kind, Layout, Level, column_size, entry_size, max_levels, node_size, node_slots,
}
import ./geometry { Rect }
import ./model { is_sound, stated_layout }
import ./points { Points }
import ./validate { Refusal, validate }

// An open chart. It borrows the file's bytes, and has none of its own.
pub type Chart { file: [u8], layout: Layout }
  claim is_sound(@file, @layout)

// Checks the whole file, so that no query has to.
pub fn Chart.open(file: [u8]) -> Chart fails Refusal {
  claim if succeeds { is_sound(file, stated_layout(file)) }
  claim if is_sound(file, stated_layout(file)) { succeeds or fails :bad_checksum }
  claim never allocates
  claim never panics
  claim terminates

  Chart { file, layout: validate(file) }
}

// Returns the number of features.
pub fn Chart.count(self) -> Size { @layout.count }

// A feature in view. Both `bytes` and `point_bytes` are slices of the file.
pub data Feature { kind: Kind, bounds: Rect, bytes: [u8], point_bytes: [u8] }

// Returns the points of a piece that `add_contour` made. Any other feature has none.
pub fn Feature.points(self) -> Points { Points.new(@point_bytes) }

// Returns the features whose boxes touch the view, each once and in the file's order. They're found
// as you loop over them.
pub fn Chart.query(self, view: Rect) -> Query {
  claim never allocates

  root_level = @layout.root_level
  var pending = [u16(0); max_levels]
  pending[root_level] = @slots_touching(view, root_level, 0)
  walk = Walk { chart: self, view, level: root_level, node: 0, pending }
  Query { file: @file, leaf: walk.leaf(), walk }
}

// All that a result needs is in `file` and `leaf`, which stay in registers in the caller's loop.
pub type Query { file: [u8], leaf: Leaf, walk: Walk }

// A leaf's boxes, the file from its first entry on, and a bit for each result that's still to come.
type Leaf { boxes: [u8], entries: [u8], slots: u16 } where boxes.size == node_size

pub Query is Iterator {
  inline fn next(edit self) -> Feature? {
    claim never allocates

    if @leaf.slots == 0 {
      if not @walk.find_leaf() { return none }
      @leaf = @walk.leaf()
    }

    slot = format.take_slot(edit @leaf.slots)
    entry = format.load_entry(@leaf.entries[slot * entry_size..][..2 * entry_size], 0)

    Feature {
      kind: entry.kind else panic("open checked every kind"),
      bounds: format.load_box(@leaf.boxes, 4 * slot) else panic("open checked every box"),
      bytes: @file[entry.points_end..entry.end],
      point_bytes: @file[entry.start..entry.points_end],
    }
  }
}

// A depth-first walk of the tree, which is at one node of one level. It needs no stack of nodes,
// since a node's parent is its number divided by 16. For that node and each one above it, `pending`
// has a bit for each slot that touches the view and hasn't been visited.
type Walk { chart: read Chart, view: Rect, level: Level, node: Count, pending: [u16; max_levels] }

// Returns the leaf that the walk is at. If it's still at a higher node, the leaf has no results.
inline fn Walk.leaf(self) -> Leaf {
  start = @chart.layout.node_at(0, @node)
  Leaf {
    boxes: @chart.file[start..start + node_size],
    entries: @chart.file[@chart.layout.entry_at(@node * node_slots)..],
    slots: @pending[0],
  }
}

// Moves on to the next leaf that has a feature in view. Returns false if there are no more.
simd fn Walk.find_leaf(edit self) -> Bool {
  @pending[0] = 0
  while @pending[0] == 0 {
    if @pending[@level] != 0 {
      @node = @node * node_slots + format.take_slot(edit @pending[@level])
      @level -= 1
      @pending[@level] = @chart.slots_touching(@view, @level, @node)
    } else if @level < @chart.layout.root_level {
      @node /= node_slots
      @level += 1
    } else {
      return false
    }
  }

  true
}

// Returns a bit for each of a node's boxes that touches the view.
inline fn Chart.slots_touching(self, view: Rect, level: Level, node: Count) -> u16 {
  // The vector code agrees with the plain test, and never reports an empty slot.
  claim every slot in 0..node_slots {
    if format.load_box(@file, @layout.node_at(level, node) + 4 * slot) is some(box) {
      has_bit(result, slot) == (slot < @layout.slots_used(level, node) and box.touches(view))
    }
  }

  start = @layout.node_at(level, node)
  boxes = @file[start..start + node_size]
  touching = masks.bitmask_x16(slot => {
    (i32.wrap(boxes.load_le32(4 * slot)) <= view.max_x)
      & (i32.wrap(boxes.load_le32(4 * slot + column_size)) <= view.max_y)
      & (i32.wrap(boxes.load_le32(4 * slot + 2 * column_size)) >= view.min_x)
      & (i32.wrap(boxes.load_le32(4 * slot + 3 * column_size)) >= view.min_y)
  })

  // Empty slots have to be left out by count. Whatever they held would touch a large enough view.
  touching & u16((1 << @layout.slots_used(level, node)) - 1)
}
