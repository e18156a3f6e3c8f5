// The plain ways to pack and to check a file, in either version of the format. They're models for
// the fast code, so they write and read the bytes for themselves. Besides its plain types, they
// share only the package's layout, its rectangles and its Hilbert curve.

import crc
import /src/format { Kind, Layout }
import /src/geometry { Point, Rect }
import /src/hilbert
import /src/validate { Refusal }
import /src/zoom { ZoomRange }

pub data Feature {
  kind: Kind,
  bounds: Rect,
  line: List<Point> = [],
  bytes: List<u8>,
  range: ZoomRange = ZoomRange.all(),
  is_danger: Bool = false,
}

pub fn pieces(line: [Point], bytes: [u8], range: ZoomRange, is_danger: Bool) -> List<Feature> {
  List.filled_by(max((line.size - 1).ceil_div(32), 1), n => {
    piece = line[32 * n..].first_items(33)
    bounds = union_of(piece.map(Rect.at))
    Feature { kind: :contour, bounds, line: piece, bytes, range, is_danger }
  })
}

// Version 1 is what the package wrote before there were ranges and marks.
pub fn pack(features: [Feature], version: u32 = 2) -> List<u8> {
  layout = Layout.new(features.size, version == 2)
  sorted = features.sorted_by(feature => hilbert.position(feature.bounds.centre()))
  var file = List.filled(layout.records_start(), u8(0))
  for index, feature in sorted {
    at = layout.entry_at(index)
    file.store_le64(at, u64(file.size))
    (file[at + 6], file[at + 7]) = (u8(Int(feature.kind)), u8(feature.line.size))
    if version == 2 {
      file[layout.tag_at(index)] = u8(feature.range.first + 16 * feature.range.last)
      file[layout.tag_at(index) + 1] = u8(feature.is_danger)
    }

    for point in feature.line {
      file.put_le32(u32.wrap(point.x))
      file.put_le32(u32.wrap(point.y))
    }

    file.extend(feature.bytes)
  }

  var boxes = sorted.map(feature => feature.bounds)
  for level in 0..=layout.root_level {
    for index, box in boxes {
      for column, edge in [box.min_x, box.min_y, box.max_x, box.max_y] {
        file.store_le32(layout.box_at(level, index) + 64 * column, u32.wrap(edge))
      }
    }

    boxes = boxes.chunks(16).map(union_of)
  }

  if version == 2 {
    for n, summary in summaries(file, layout) {
      file.store_le64(layout.tags_end() + 8 * n, summary)
    }
  }

  file.store_le64(layout.entry_at(layout.count), u64(file.size))
  file[..8].copy_from("SEACHART".bytes)
  file.store_le32(8, version)
  file.store_le64(16, u64(file.size))
  file.store_le64(24, u64(layout.count))
  file.store_le32(12, crc.crc32c(0, file[16..]))
  file
}

fn union_of(boxes: [Rect]) -> Rect {
  var union = boxes[0]
  for box in boxes { union = union.union(box) }
  union
}

// Returns why a file is refused, or none if it's sound.
pub fn refusal(file: [u8]) -> Refusal? {
  if not "SEACHART".bytes.starts_with(file.first_items(8)) { return :not_a_chart }
  if file.size < 32 { return :truncated }
  version = file.load_le32(8)
  if version != 1 and version != 2 { return :unknown_version(version) }
  if u64(file.size) < file.load_le64(16) { return :truncated }
  if u64(file.size) > file.load_le64(16) { return :trailing_bytes }
  if file.load_le32(12) != crc.crc32c(0, file[16..]) { return :bad_checksum }
  if file.load_le64(24) > u64(file.size) { return :inconsistent(24) }
  layout = Layout.new(Int(file.load_le64(24)), version == 2)
  if layout.records_start() > file.size { return :inconsistent(24) }
  :inconsistent(
    try (tree_fault(file, layout) else entry_fault(file, layout) else sifting_fault(file, layout))
  )
}

fn tree_fault(file: [u8], layout: Layout) -> Size? {
  for level in 0..=layout.root_level {
    for node in 0..max(layout.boxes(level).ceil_div(16), 1) {
      var union: Rect? = none
      for index in 16 * node..16 * node + 16 {
        at = layout.box_at(level, index)
        box = box_at(file, at) else return at
        if index < layout.boxes(level) {
          union = box.union(union else box)
        } else if box != Rect.at(Point { x: 0, y: 0 }) {
          return at
        }
      }

      if level < layout.root_level and union != box_at(file, layout.box_at(level + 1, node)) {
        return layout.box_at(level + 1, node)
      }
    }
  }

  none
}

fn entry_fault(file: [u8], layout: Layout) -> Size? {
  var expected = layout.records_start()
  for index in 0..layout.count {
    at = layout.entry_at(index)
    start = Int(file.load_le64(at) % (1 << 48))
    end = Int(file.load_le64(at + 8) % (1 << 48))
    (kind, point_count) = (file[at + 6], Int(file[at + 7]))
    if start != expected or kind > 2 or not (start + 8 * point_count <= end <= file.size) {
      return at
    }

    var bounds: Rect? = none
    for point in file[start..start + 8 * point_count].chunks(8) {
      box = Rect.at(Point { x: i32.wrap(point.load_le32(0)), y: i32.wrap(point.load_le32(4)) })
      bounds = box.union(bounds else box)
    }

    if point_count > 0 and (kind != 2 or bounds != box_at(file, layout.box_at(0, index))) {
      return at
    }

    expected = end
  }

  last_at = layout.entry_at(layout.count)
  if expected == file.size and file.load_le64(last_at) == u64(file.size) { none } else { last_at }
}

fn sifting_fault(file: [u8], layout: Layout) -> Size? {
  if not layout.has_tags { return none }
  for index in 0..layout.count {
    at = layout.tag_at(index)
    if file[at] % 16 > file[at] / 16 or file[at + 1] > 1 { return at }
  }

  for n, summary in summaries(file, layout) {
    at = layout.tags_end() + 8 * n
    if file.load_le64(at) != summary { return at }
  }

  none
}

// Returns what each node's summary should be, going straight from the features that are under it.
fn summaries(file: [u8], layout: Layout) -> List<u64> {
  var all = List<u64>()
  for level in 0..=layout.root_level {
    var nodes = List.filled(max(layout.boxes(level).ceil_div(16), 1), u64(0))
    for index in 0..layout.count {
      edit summary = nodes[index >> (4 * (level + 1))]
      (kind, range) = (Int(file[layout.entry_at(index) + 6]), Int(file[layout.tag_at(index)]))
      for zoom in range % 16..=range / 16 { summary |= u64(1) << (16 * kind + zoom) }
      if file[layout.tag_at(index) + 1] == 1 { summary |= u64(1) << 48 }
    }

    all.append(nodes)
  }

  all
}

fn box_at(file: [u8], at: Size) -> Rect? {
  (min_x, min_y) = (i32.wrap(file.load_le32(at)), i32.wrap(file.load_le32(at + 64)))
  (max_x, max_y) = (i32.wrap(file.load_le32(at + 128)), i32.wrap(file.load_le32(at + 192)))
  if min_x <= max_x and min_y <= max_y { Rect { min_x, min_y, max_x, max_y } } else { none }
}
