# seachart
A Stet package that packs buoys, wrecks and depth contours into a static Hilbert-ordered R-tree, and returns whatever is in view as slices of the file. Opening a chart and querying it allocate nothing.

Add it to a program with `stet add PATH/TO/THIS/FOLDER sea/seachart`. This example also needs `may edit bay.chart` among the program's limits in its package.stet.

```stet
import io
import sea/seachart { Builder, Chart, Point, Rect }

fn main() {
  // Build the file once.
  var builder = Builder.new()
  builder.add(:buoy, Rect.at(Point { x: 100, y: 90 }), "No 2, red")
  builder.add(:wreck, Rect { min_x: 400, min_y: 10, max_x: 470, max_y: 40 }, "Marigold")
  builder.add_contour([Point { x: 0, y: 0 }, Point { x: 80, y: 30 }], "5 m")
  io.save("bay.chart", builder.pack())

  // Open it once, and query it on every redraw.
  file = io.read("bay.chart")
  chart = Chart.open(file)
  view = Rect.spanning(Point { x: 0, y: 0 }, Point { x: 100, y: 100 })
  for feature in chart.query(view) {
    Console.print("{feature.kind.name}: {feature.bytes.utf8_lossy()}")
    for point in feature.points() { Console.print("  {point.x}, {point.y}") }
  }
}
```

That prints the contour with its two points, and the buoy. demo/main.stet draws a chart as a yacht sails into a bay: `stet build demo/main.stet -o tmp/demo && tmp/demo`.

| Call | What it does |
|-|-|
| `builder.add(kind, bounds, bytes)` | Adds a `:buoy`, a `:wreck` or a `:contour`. The bytes can be anything. |
| `builder.add_contour(points, bytes)` | Adds a line in pieces of up to 32 segments, which share their end points. Each piece is a feature with a copy of the bytes. It fails with `EmptyContour` if there are no points. |
| `builder.pack()` | Returns the file. src/format.stet describes the format. |
| `Chart.open(file)` | Checks the whole file, and borrows it. It fails with a `Refusal`: `not_a_chart`, `unknown_version`, `truncated`, `trailing_bytes`, `bad_checksum` or `inconsistent`. |
| `chart.query(view)` | Iterates over the features whose boxes touch the view, even at a corner, in the file's order. Each has its `kind`, `bounds`, `bytes` and `points()`. |
| `chart.count()` | Returns the number of features. |

Coordinates are i32s on a plane, in any unit. Millionths of a degree give about 11 cm, with room to carry longitudes on past 180°. A `Rect` whose minimum is above its maximum panics where it's made, so use `Rect.spanning` for corners that may come in either order.

## Speed and size
A file takes about 25 bytes for each feature, besides its bytes and 8 for each point. A chart borrows the whole file, so that's the memory that a display needs.

bench/main.stet makes up two million features, half of them crowded into harbours, which pack into 178 MB. On one core of a recent Xeon:

| | Time |
|-|-:|
| Packing | 0.4 s |
| Opening | 50 ms |
| A harbour 3 km across, with 280 features | 8 µs |
| The same harbour again | 2 µs |
| A coast 100 km across, with 20,000 features | 0.4 ms |

To run it: `stet build bench/main.stet -o tmp/bench && tmp/bench`.

## What's proved
- Opening any bytes at all comes to an end, and doesn't panic.
- If a file opens, then it doesn't open when it's cut short, wherever the cut is.
- Opening a chart, querying it and stepping through the results and their points never allocate.
- Two rectangles touch exactly when they share a point, and a view that touches either of two boxes touches their union.
- Within one node, the vector test picks exactly the slots in use whose boxes touch the view. Finding the node and counting its slots are only tested.
- `add_contour` fails only if it's given no points.

## What's only tested
- That a whole query matches a full scan, with each feature once and its bytes unchanged. The walk from node to node and the packing aren't proved. They're tested at every size up to 290 features, around 4,096, on generated charts and on two million features.
- That what's packed opens, that damaged and inconsistent files are refused, and that queries on any file that opens are exact and don't panic. The tests flip every bit of one file, and change every byte of another and then mend its checksum. A query's reads are also bounds-checked at run time.
- That features are in Hilbert order, and that a contour's pieces have each segment once.
- The speed. test/two_million.sh fails if packing takes over 10 s, or the mean harbour view over 0.5 ms.
