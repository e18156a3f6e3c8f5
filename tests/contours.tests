import seachart { Builder, Chart, EmptyContour, Point, Rect }

fn pack(line: [Point]) -> List<u8> {
  var builder = Builder.new()
  builder.add_contour(line, "10 m")
  builder.pack()
}

fn segments(line: [Point]) -> List<(i32, i32, i32, i32)> {
  List.filled_by(line.size - 1, i => (line[i].x, line[i].y, line[i + 1].x, line[i + 1].y))
}

fn segments_in_view(chart: Chart, view: Rect) -> List<(i32, i32, i32, i32)> {
  chart.query(view).map(piece => segments(piece.points().list())).flat_map(piece => piece)
}

fn zigzag(size: Size) -> List<Point> {
  List.filled_by(size, i => Point { x: i32(10 * i - 500), y: i32(i * i % 17) })
}

test "the pieces have each segment exactly once, whatever the contour's length" {
  for size in 1..=140 {
    line = zigzag(size)
    file = pack(line)
    chart = Chart.open(file)
    expect segments_in_view(chart, Rect.everywhere()).sorted() == segments(line)
    expect chart.count() == max((size - 1).ceil_div(32), 1)
    for piece in chart.query(Rect.everywhere()) {
      expect piece.kind == :contour and piece.bytes == "10 m".bytes
      expect piece.points().count() <= 33
    }
  }
}

test "no segment that may cross the view is missing" (wander: List<Point>, view: Rect) {
  line = zigzag(30) + wander + zigzag(40)
  file = pack(line)
  found = segments_in_view(Chart.open(file), view)
  for i, segment in segments(line) {
    if Rect.spanning(line[i], line[i + 1]).touches(view) { expect found.has(segment) }
  }
}

test "a small view gets only the nearby pieces of a long contour" {
  file = pack(zigzag(1000))
  chart = Chart.open(file)
  expect chart.query(Rect { min_x: 0, min_y: 0, max_x: 20, max_y: 20 }).map(piece => piece.bounds)
    == [Rect { min_x: -180, min_y: 0, max_x: 140, max_y: 16 }]
}

test "a contour of one point is kept, and one of none is refused" {
  point = Point { x: -4, y: 9 }
  var builder = Builder.new()
  expect builder.add_contour([], "") fails EmptyContour {}
  expect "{EmptyContour {}}" == "a contour needs at least one point"
  builder.add_contour([point], "")
  file = builder.pack()
  expect Chart.open(file).query(Rect.everywhere()).map(piece => piece.points().list()) == [[point]]
}

test "a contour that's added whole, in the caller's own encoding, has no points" {
  var builder = Builder.new()
  builder.add(:contour, Rect.everywhere(), "M 0 0 L 5 5")
  file = builder.pack()
  piece = try Chart.open(file).query(Rect.everywhere()).first()
  expect piece.points().count() == 0 and piece.bytes == "M 0 0 L 5 5".bytes
}
