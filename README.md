# seachart
A Stet package that packs buoys, wrecks and depth contours into a static Hilbert-ordered R-tree, and returns whatever is in view as slices of the file. Opening a chart and querying it allocate nothing.

Add it to a program with `stet add PATH/TO/THIS/FOLDER sea/seachart`, which can take two minutes the first time. This example also needs `may edit bay.chart` among the program's limits in its package.stet.

```stet
import io
import sea/seachart { Builder, Chart, Point, Rect }

fn main() {
  // Build the file once.
  var builder = Builder.new()
  builder.add(:buoy, Rect.at(Point { x: 100, y: 90 }), "No 2, red")
  builder.add(:wreck, Rect { min_x: 400, min_y: 10, max_x: 470, max_y: 40 }, "Marigold")
  builder.add_contour([Point { x: 0, y: 0 }, Point { x: 80, y: 30 }], "5 m")
  io.save("bay.chart", builder.pack())

  // Open it once, and query it on every redraw.
  file = io.read("bay.chart")
  chart = Chart.open(file)
  view = Rect.spanning(Point { x: 0, y: 0 }, Point { x: 100, y: 100 })
  for feature in chart.query(view) {
    Console.print("{feature.kind.name}: {feature.bytes.utf8_lossy()}")
    for point in feature.points() { Console.print("  {point.x}, {point.y}") }
  }
}
```

That prints:

```text
contour: 5 m
  0, 0
  80, 30
buoy: No 2, red
```

demo/main.stet draws a chart as a yacht sails into a bay: `stet build demo/main.stet -o tmp/demo && tmp/demo`.

| Call | What it does |
|-|-|
| `builder.add(kind, bounds, bytes)` | Adds a `:buoy`, a `:wreck` or a `:contour`. The bytes can be anything. |
| `builder.add_contour(points, bytes)` | Adds a line in pieces of up to 32 segments, which share their end points. Each piece is a feature with a copy of the bytes. It fails with `EmptyContour` if there are no points. |
| `builder.pack()` | Returns the file, working on all cores if it's large. It uses the builder up, so one that you still need afterward is copied first. src/format.stet describes the format. |
| `Chart.open(file)` | Checks the whole file, and borrows it. It fails with a `Refusal`: `not_a_chart`, `unknown_version`, `truncated`, `trailing_bytes`, `bad_checksum` or `inconsistent`. |
| `chart.query(view)` | Iterates over the features whose boxes touch the view, even at a corner, in the file's order. Each has its `kind`, `bounds`, `bytes` and `points()`. |
| `chart.count()` | Returns the number of features. |

Coordinates are i32s on a plane, in any unit. Millionths of a degree give about 11 cm. A `Rect` whose minimum is above its maximum panics where it's made, so use `Rect.spanning` for corners that may come in either order.

## Limits
- The display holds the whole file, which a chart borrows. A `Chart` can't be stored in one record with its file.
- Coordinates don't wrap at 180°, so a chart of Fiji has to carry its longitudes on past it. Otherwise a view from 179.9°E to 179.9°W gets the rest of the world.
- A sound file that's out of Hilbert order opens. Its answers are right, but slow: a harbour takes 7 ms among two million shuffled features.
- Each piece has its own copy of a contour's bytes, which suits a short label. A line of 100,000 points with 800 KB of bytes makes a file of 2.5 GB.
- The checksum is a CRC, which catches accidents. Someone who changes a chart on purpose can make it suit, and the chart opens if it's still sound.
- Opening uses one core, and takes no memory.

## Speed and size
A file takes about 25 bytes for each feature, besides its bytes and 8 for each point. A chart borrows the whole file, so that's the memory that a display needs.

bench/passage.stet makes up two million features, three in five of them crowded into harbours, which pack into 327 MB. It opens the file 20 times and redraws it 200,000 times, reading every byte and point of every result. On a recent Xeon with four cores:

| | Time |
|-|-:|
| Adding the features | 0.1 s |
| Packing | 0.12 s, or 0.4 s on one core |
| Opening | 24 ms |
| A harbour, with 290 features | 4.7 µs |
| Open sea, with 40 | 0.8 µs |
| A coast, with 29,000 | 0.8 ms |

Most of a view's time is the caller's own loop over the bytes. Opening and querying use one core. The peak of memory is 485 MB, while packing, since the builder's features are freed as the file is written.

A limit on a task's memory, such as a worker's, counts the whole file from the start, beside the features. Allow three times the file's size, and 100 MB and 64 bytes a feature more.

To run it: `stet build bench/passage.stet -o tmp/passage && tmp/passage`.

## What's proved
From adding to drawing (proved.stet):
- Whatever is packed opens, and a query of it gets exactly the added features whose boxes share a point with the view. Each comes as often as it was added, with the same kind, box, points and bytes.

Querying any file that opens, whoever wrote it:
- A query gives just what a full scan of the file gives, in the file's order. It ends and doesn't panic, and `points()` gives each of a piece's points in order.
- Opening a chart, querying it and stepping through the results and their points never allocate.

Opening:
- A file opens exactly when its header and CRC-32C are right and it's sound. In a sound file, no box is inside out, empty slots are zero, and each box above the leaves is the smallest that covers those below it. The records follow one another to the end of the file, each with a known kind and room for its points. Only a contour has points, and then its box is the smallest that has them all. This covers the fast pass as well as the plain checks.
- If a file opens, then it doesn't open when it's cut short anywhere, or when any one byte is changed.
- Opening any bytes at all comes to an end, and doesn't panic.

Packing:
- The file has each added feature once, sorted by the position that src/hilbert.stet gives its centre. Those with the same position stay in the order that they were added.
- A contour's pieces have each of its segments and no more, and a view that touches a segment's box touches its piece's. `add_contour` fails only if it's given no points, and then adds nothing.
- Adding and packing come to an end. The only place where they can panic is a check on sizes, which passes any that's under 256 TB.

### Where the proofs stop
- The claims are written in the words of src/model.stet, so read that as part of them. Tests tie the format to a file that was worked out by hand.
- They assume that memory doesn't run out, that Stet's own sort, CRC and other library calls keep their claims, and that a parallel loop gives a plain loop's result.
- Damage to several bytes that leaves a file sound is caught only by the CRC, which can miss it. Someone who changes a chart on purpose can mend the CRC.
- Some 50 bounds checks are proved never to fail, but still run. `stet add` counts without the claims, so it still reports two guards and one loop. They're a pile's count of its features, and the walk of the tree, and the claims cover both.
- Because of those checks, a caller that says `must not panic` is rejected. It can put `claim never panics` on its redraw instead.

## What's only tested
- That src/hilbert.stet's curve is Hilbert's. It's compared with the textbook method. A wrong curve would slow a query, but not change which features it finds.
- Which `Refusal` a bad file gets, and the offset that it names. They're compared with the plain checks in tests/plain.tests, on files with each byte changed.
- That the file is the same byte for byte as the plain packer's, whatever the size of a part. test/passage.sh also checks that the benchmark's file and results are what they were before the package was tuned.
- That the fast pass vouches for every full leaf of a sound file. If it gave up early, opening would only be slower.
- The speed. test/two_million.sh fails if packing takes over 10 s, or the mean harbour view over 0.5 ms.
- That packing fits the limit on memory that's given above (tests/memory.tests). The peak of 485 MB was only measured.
- That the example above prints what's shown (test/readme.sh).
- That it also runs in a new program, which doesn't have to prove this package's claims again once it's added (slow/importer.sh, which the gate doesn't run).
