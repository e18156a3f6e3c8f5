// Packs a small chart, and draws what's in view as a yacht sails into the bay. Units are metres.

import seachart { Builder, Chart, Point, Rect }

const columns = 64
const rows = 15

// A character is about twice as tall as it's wide.
const cell_width = 20
const cell_height = 40

fn make_chart() -> List<u8> {
  var builder = Builder.new()
  builder.add(:buoy, Rect.at(Point { x: -900, y: 40 }), "Fairway, safe water")
  builder.add(:buoy, Rect.at(Point { x: 100, y: -90 }), "No 1, green")
  builder.add(:buoy, Rect.at(Point { x: 100, y: 90 }), "No 2, red")
  builder.add(:wreck, Rect { min_x: -480, min_y: -160, max_x: -410, max_y: -130 }, "Marigold, 1911")
  builder.add_contour(bay(400), "10 m")
  builder.add_contour(bay(850), "5 m")
  builder.pack()
}

// A line round a bay that opens to the west, with its head at this x.
fn bay(head: Int) -> List<Point> {
  List.filled_by(801, i => {
    y = i - 400
    Point { x: i32(head - y * y / 55), y: i32(y) }
  })
}

fn draw(chart: Chart, yacht: Point) {
  (west, north) = (yacht.x - columns * cell_width / 2, yacht.y + rows * cell_height / 2)
  view = Rect {
    min_x: west,
    min_y: north - rows * cell_height + 1,
    max_x: west + columns * cell_width - 1,
    max_y: north,
  }

  var screen = [[u8(' '); columns]; rows], pieces = 0
  for feature in chart.query(view) {
    match feature.kind {
      :buoy => plot(edit screen, view, feature.bounds.centre(), 'B')
      :wreck => plot(edit screen, view, feature.bounds.centre(), 'W')
      :contour => for point in feature.points() { plot(edit screen, view, point, '.') }
    }

    if feature.kind == :contour {
      pieces += 1
    } else {
      Console.print("{feature.kind.name}: {feature.bytes.utf8_lossy()}")
    }
  }

  plot(edit screen, view, yacht, '>')
  Console.print(pieces.with_noun("piece of contour", "pieces of contour"))
  border = "+{"-".repeat(columns)}+"
  Console.print(border)
  for row in screen { Console.print("|{row.utf8_lossy()}|") }
  Console.print(border)
}

// A feature that touches the view may still reach outside it.
fn plot(edit screen: [[u8; columns]; rows], view: Rect, point: Point, symbol: u8) {
  if view.has(point) {
    screen[(view.max_y - point.y) / cell_height][(point.x - view.min_x) / cell_width] = symbol
  }
}

fn main() {
  file = make_chart()
  chart = Chart.open(file)
  Console.print("The chart has {chart.count()} features in {file.size.with_commas()} bytes.")
  for x in [i32(-700), -200, 300] {
    Console.print("\nThe yacht is at x = {x}.")
    draw(chart, Point { x, y: 0 })
  }
}
