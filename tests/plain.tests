// The plain way to check a file, as it was done before the tuning. It's a model for the fast code,
// so it reads the bytes for itself, and shares only the layout and the rectangles.

import crc
import seachart { Point, Rect, Refusal }
import /src/format { Layout }

// Returns why a file is refused, or none if it's sound.
pub fn refusal(file: [u8]) -> Refusal? {
  if not "SEACHART".bytes.starts_with(file.first_items(8)) { return :not_a_chart }
  if file.size < 32 { return :truncated }
  if file.load_le32(8) != 1 { return :unknown_version(file.load_le32(8)) }
  if u64(file.size) < file.load_le64(16) { return :truncated }
  if u64(file.size) > file.load_le64(16) { return :trailing_bytes }
  if file.load_le32(12) != crc.crc32c(0, file[16..]) { return :bad_checksum }
  if file.load_le64(24) > u64(file.size) { return :inconsistent(24) }
  layout = Layout.new(Int(file.load_le64(24)))
  if layout.records_start() > file.size { return :inconsistent(24) }
  :inconsistent(try (tree_fault(file, layout) else entry_fault(file, layout)))
}

fn tree_fault(file: [u8], layout: Layout) -> Size? {
  for level in 0..=layout.root_level {
    for node in 0..max(layout.boxes(level).ceil_div(16), 1) {
      var union: Rect? = none
      for index in 16 * node..16 * node + 16 {
        at = layout.box_at(level, index)
        box = box_at(file, at) else return at
        if index < layout.boxes(level) {
          union = box.union(union else box)
        } else if box != Rect.at(Point { x: 0, y: 0 }) {
          return at
        }
      }

      if level < layout.root_level and union != box_at(file, layout.box_at(level + 1, node)) {
        return layout.box_at(level + 1, node)
      }
    }
  }

  none
}

fn entry_fault(file: [u8], layout: Layout) -> Size? {
  var expected = layout.records_start()
  for index in 0..layout.count {
    at = layout.entry_at(index)
    start = Int(file.load_le64(at) % (1 << 48))
    end = Int(file.load_le64(at + 8) % (1 << 48))
    (kind, point_count) = (file[at + 6], Int(file[at + 7]))
    if start != expected or kind > 2 or not (start + 8 * point_count <= end <= file.size) {
      return at
    }

    var bounds: Rect? = none
    for point in file[start..start + 8 * point_count].chunks(8) {
      box = Rect.at(Point { x: i32.wrap(point.load_le32(0)), y: i32.wrap(point.load_le32(4)) })
      bounds = box.union(bounds else box)
    }

    if point_count > 0 and (kind != 2 or bounds != box_at(file, layout.box_at(0, index))) {
      return at
    }

    expected = end
  }

  last_at = layout.entry_at(layout.count)
  if expected == file.size and file.load_le64(last_at) == u64(file.size) { none } else { last_at }
}

fn box_at(file: [u8], at: Size) -> Rect? {
  (min_x, min_y) = (i32.wrap(file.load_le32(at)), i32.wrap(file.load_le32(at + 64)))
  (max_x, max_y) = (i32.wrap(file.load_le32(at + 128)), i32.wrap(file.load_le32(at + 192)))
  if min_x <= max_x and min_y <= max_y { Rect { min_x, min_y, max_x, max_y } } else { none }
}
