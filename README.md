# seachart
A Stet package that packs buoys, wrecks and depth contours into a static Hilbert-ordered R-tree, and returns whatever is in view as slices of the file. Opening a chart and querying it allocate nothing.

Add it to a program with `stet add PATH/TO/THIS/FOLDER sea/seachart`. This example also needs `may edit bay.chart` among the program's limits in its package.stet.

```stet
import io
import sea/seachart { Builder, Chart, Point, Rect }

fn main() {
  // Build the file once.
  var builder = Builder.new()
  builder.add(:buoy, Rect.at(Point { x: 100, y: 90 }), "No 2, red")
  builder.add(:wreck, Rect { min_x: 400, min_y: 10, max_x: 470, max_y: 40 }, "Marigold")
  builder.add_contour([Point { x: 0, y: 0 }, Point { x: 80, y: 30 }], "5 m")
  io.save("bay.chart", builder.pack())

  // Open it once, and query it on every redraw.
  file = io.read("bay.chart")
  chart = Chart.open(file)
  view = Rect.spanning(Point { x: 0, y: 0 }, Point { x: 100, y: 100 })
  for feature in chart.query(view) {
    Console.print("{feature.kind.name}: {feature.bytes.utf8_lossy()}")
    for point in feature.points() { Console.print("  {point.x}, {point.y}") }
  }
}
```

That prints the contour with its two points, and the buoy. demo/main.stet draws a chart as a yacht sails into a bay: `stet build demo/main.stet -o tmp/demo && tmp/demo`.

| Call | What it does |
|-|-|
| `builder.add(kind, bounds, bytes)` | Adds a `:buoy`, a `:wreck` or a `:contour`. The bytes can be anything. |
| `builder.add_contour(points, bytes)` | Adds a line in pieces of up to 32 segments, which share their end points. Each piece is a feature with a copy of the bytes. It fails with `EmptyContour` if there are no points. |
| `builder.pack()` | Returns the file, working on all cores if it's large. It uses the builder up, so one that you still need afterward is copied first. src/format.stet describes the format. |
| `Chart.open(file)` | Checks the whole file, and borrows it. It fails with a `Refusal`: `not_a_chart`, `unknown_version`, `truncated`, `trailing_bytes`, `bad_checksum` or `inconsistent`. |
| `chart.query(view)` | Iterates over the features whose boxes touch the view, even at a corner, in the file's order. Each has its `kind`, `bounds`, `bytes` and `points()`. |
| `chart.count()` | Returns the number of features. |

Coordinates are i32s on a plane, in any unit. Millionths of a degree give about 11 cm, with room to carry longitudes on past 180°. A `Rect` whose minimum is above its maximum panics where it's made, so use `Rect.spanning` for corners that may come in either order.

## Speed and size
A file takes about 25 bytes for each feature, besides its bytes and 8 for each point. A chart borrows the whole file, so that's the memory that a display needs.

bench/passage.stet makes up two million features, three in five of them crowded into harbours, which pack into 327 MB. It opens the file 20 times and redraws it 200,000 times, reading every byte and point of every result. On a recent Xeon with four cores:

| | Time |
|-|-:|
| Adding the features | 0.1 s |
| Packing | 0.12 s, or 0.4 s on one core |
| Opening | 24 ms |
| A harbour, with 290 features | 4.7 µs |
| Open sea, with 40 | 0.8 µs |
| A coast, with 29,000 | 0.8 ms |

Most of a view's time is the caller's own loop over the bytes. Opening and querying use one core. The peak of memory is 424 MB, while packing, since the builder's features are freed as the file is written.

To run it: `stet build bench/passage.stet -o tmp/passage && tmp/passage`.

## What's proved
- Opening any bytes at all comes to an end, and doesn't panic.
- If a file opens, then it doesn't open when it's cut short, wherever the cut is.
- Opening a chart, querying it and stepping through the results and their points never allocate.
- Two rectangles touch exactly when they share a point, and a view that touches either of two boxes touches their union.
- Within one node, a query's vector test picks exactly the slots in use whose boxes touch the view. Finding the node and counting its slots are only tested.
- `add_contour` fails only if it's given no points.

## What's only tested
- That a whole query matches a full scan, with each feature once and its bytes unchanged. The walk from node to node and the packing aren't proved. They're tested at every size up to 290 features, around 4,096, on generated charts and on two million features.
- That what's packed opens, that damaged and inconsistent files are refused, and that queries on any file that opens are exact and don't panic. The tests flip every bit of one file, and change every byte of another and then mend its checksum. A query's reads are also bounds-checked at run time.
- That the fast packing and opening agree with the plain versions in tests/plain.tests: the same file byte for byte, and the same refusal at the same offset. test/passage.sh also checks that the benchmark's file and results are what they were before the package was tuned.
- That features are in Hilbert order, and that a contour's pieces have each segment once.
- The speed. test/two_million.sh fails if packing takes over 10 s, or the mean harbour view over 0.5 ms.
