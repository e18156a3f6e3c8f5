# seachart
A Stet package that packs buoys, wrecks and depth contours into a static Hilbert-ordered R-tree, and returns whatever is in view as slices of the file. It can sift them by zoom level, by kind and to a budget, and never hides a danger. Opening a chart and querying it allocate nothing.

Add it to a program with `stet add PATH/TO/THIS/FOLDER sea/seachart`, which can take two minutes the first time. This example also needs `may edit bay.chart` among the program's limits in its package.stet.

```stet
import io
import sea/seachart { Builder, Chart, Kind, Point, Rect, ZoomRange }

fn main() {
  // Build the file once. A feature shows at every zoom level, unless it's given a range.
  var builder = Builder.new()
  builder.add(:buoy, Rect.at(Point { x: 100, y: 90 }), "No 2, red")
  builder.add_contour([Point { x: 0, y: 0 }, Point { x: 80, y: 30 }], "5 m", ZoomRange.new(0, 7))

  // A danger is never sifted out, whatever its range.
  close_in = ZoomRange.new(12, 15)
  builder.add(:wreck, Rect { min_x: 20, min_y: 60, max_x: 30, max_y: 65 }, "Marigold", close_in)
  builder.add(:wreck, Rect.at(Point { x: 90, y: 40 }), "Kestrel", close_in, is_danger: true)
  io.save("bay.chart", builder.pack())

  // Open it once, and sift it on every redraw.
  file = io.read("bay.chart")
  chart = Chart.open(file)
  view = Rect.spanning(Point { x: 0, y: 0 }, Point { x: 100, y: 100 })
  for feature in chart.sift(view, zoom: 3, kinds: [:wreck, :contour]) {
    name = feature.bytes.utf8_lossy()
    Console.print("{feature.kind.name}: {name}, for levels {feature.range}")
    if feature.is_danger { Console.print("  Danger!") }
    for point in feature.points() { Console.print("  {point.x}, {point.y}") }
  }

  // Give it a budget if there may be more than the display has time to draw.
  results = chart.sift(view, zoom: 12, kinds: Kind.all, budget: 2)
  for feature in results { Console.print("On a budget: {feature.bytes.utf8_lossy()}") }
  if results.left_anything_out() { Console.print("Zoom in for more") }

  Console.print("{chart.query(view).count()} features are in view before sifting")
}
```

The buoy is left out by its kind, and Marigold by its range. Then a budget of two pays for the danger, and for the first of the others:

```text
contour: 5 m, for levels 0 to 7
  0, 0
  80, 30
wreck: Kestrel, for levels 12 to 15
  Danger!
On a budget: Marigold
On a budget: Kestrel
Zoom in for more
4 features are in view before sifting
```

demo/main.stet draws a chart as a yacht sails into a bay: `stet build demo/main.stet -o tmp/demo && tmp/demo`.

| Call | What it does |
|-|-|
| `ZoomRange.new(first, last)` | Returns a range of zoom levels, with both ends included. Levels run from 0, an ocean, to 15, a berth. It fails with `BadRange` if the range runs backwards or goes outside those, so nothing can be added with a bad one. |
| `builder.add(kind, bounds, bytes, range, is_danger)` | Adds a `:buoy`, a `:wreck` or a `:contour`. The bytes can be anything. If the last two are left out, it has the range 0 to 15 and isn't a danger. |
| `builder.add_contour(points, bytes, range, is_danger)` | Adds a line in pieces of up to 32 segments, which share their end points. Each piece is a feature with the line's range and mark, and a copy of the bytes. It fails with `EmptyContour` if there are no points. |
| `builder.pack()` | Returns the file, working on all cores if it's large. It uses the builder up, so one that you still need afterward is copied first. src/format.stet describes the format. |
| `Chart.open(file)` | Checks the whole file, and borrows it. It fails with a `Refusal`: `not_a_chart`, `unknown_version`, `truncated`, `trailing_bytes`, `bad_checksum` or `inconsistent`. |
| `chart.query(view)` | Iterates over the features whose boxes touch the view, even at a corner, in the file's order. Each has its `kind`, `bounds`, `bytes`, `range`, `is_danger` and `points()`. |
| `chart.sift(view, zoom, kinds)` | Iterates over those of the query's features that are dangers, or are of one of the kinds and have the level in their range. `kinds` may be `Kind.all`, some of them or `[]`. A level outside 0 to 15 panics, so test one from outside with `Zoom.of(level)`. |
| `chart.sift(view, zoom, kinds, budget)` | The same, but each result spends one of the budget, and so does each piece of a contour. Every danger in view comes, wherever it lies in the order, and whatever remains goes to the first of the others. So **dangers alone can exceed the budget**, and then nothing else comes. A budget below 0 panics, so test one from outside with `Budget.of(n)`. That returns none below 0, which `sift` doesn't take, so say what should happen then: `Budget.of(n) else 0` gives just the dangers. |
| `results.left_anything_out()` | Returns whether the same query with no budget would give more. It searches again as far as the first result that's left out, so ask once a redraw. The answer is the same before, during and after the results. |
| `chart.count()` | Returns the number of features, whether or not they show. |

A chart that was packed before there were ranges still opens. Its features have the range 0 to 15, and none is a danger. Sifting it gives the right answer, but looks at every feature in view, until any budget is spent. New charts are version 2 of the format, which an older copy of the package refuses as `unknown_version`. A program from before there were ranges may need one small edit: a pattern that names every field of a result, as in `Feature { kind, bounds, bytes, point_bytes } = found`, needs `..` at its end, and the compiler says so.

A program that passes `sift` a budget that may be absent, such as a `Budget?` or `none`, needs a small edit too, and doesn't build without it. Where none means that there's no budget, leave the argument out, or write `budget else Int.max_value()`. Where it comes from `Budget.of(n)`, write `else 0`.

Coordinates are i32s on a plane, in any unit. Millionths of a degree give about 11 cm. A `Rect` whose minimum is above its maximum panics where it's made, so use `Rect.spanning` for corners that may come in either order.

## Limits
- The display holds the whole file, which a chart borrows. A `Chart` can't be stored in one record with its file.
- Coordinates don't wrap at 180°, so a chart of Fiji has to carry its longitudes on past it. Otherwise a view from 179.9°E to 179.9°W gets the rest of the world.
- A sound file that's out of Hilbert order opens. Its answers are right, but slow: a harbour takes 7 ms among two million shuffled features.
- Each piece has its own copy of a contour's bytes, which suits a short label. A line of 100,000 points with 800 KB of bytes makes a file of 2.5 GB.
- The checksum is a CRC, which catches accidents. Someone who changes a chart on purpose can make it suit, and the chart opens if it's still sound.
- Opening uses one core, and takes no memory.
- **A budget may empty the middle of the view.** Besides the dangers, it keeps the first results in the file's order, which lie together. So the water around the boat can look clear when it isn't.
- **A budget may leave a hole in a contour that looks like a channel,** since it can leave out any of the pieces. Marking a contour as a danger keeps it whole.
- Hidden features may slow a view when tens of thousands of their boxes lie over it. A harbour under 25,000 hidden contours takes about 1 to 2 ms.

## Speed and size
A file takes about 28 bytes for each feature, of which 2.5 are for ranges, marks and sifting. That's besides its bytes and 8 for each point. A chart borrows the whole file, so that's the memory that a display needs.

bench/passage.stet makes up two million features, three in five of them crowded into harbours, which pack into 332 MB. It opens the file 20 times and redraws it 200,000 times, reading every byte and point of every result. On a recent Xeon with four cores:

| | Time |
|-|-:|
| Adding the features | 0.12 s |
| Packing | 0.2 s, or 0.6 s on one core |
| Opening | 31 ms |
| A harbour, with 290 features | 5.7 µs |
| Open sea, with 40 | 0.9 µs |
| A coast, with 29,000 | 1.0 ms |

Run side by side with the package as it was before sifting, plain queries take the same time, and packing and opening about 5% longer. At worst, for features with no bytes, opening takes a quarter longer.

Most of a view's time is the caller's own loop over the bytes. Opening and querying use one core. The peak of memory is 497 MB, while packing, since the builder's features are freed as the file is written.

A limit on a task's memory, such as a worker's, counts the whole file from the start, beside the features. Allow three times the file's size, and 100 MB and 64 bytes a feature more, for features of any size.

To run it: `stet build bench/passage.stet -o tmp/passage && tmp/passage`.

Each node of the tree says when anything under it shows, so sifting skips what's hidden. bench/sifting.stet views the whole of a chart of two million features, of which a scattered thousand show. That takes about 0.5 ms the first time and 0.15 ms on a redraw, whether the rest are hidden by level, by kind or some by each. It can take longer if the boxes of tens of thousands of hidden features lie over the view.

bench/budget.stet views the whole of two million buoys with a budget of 1,000, and asks whether anything was left out. That takes 10 to 40 µs, on a new chart or an old one, if there are no dangers. Dangers are found twice, once to count them and once to give them, so a scattered thousand take 0.4 to 1.1 ms the first time and 0.15 to 0.4 ms on a redraw. The long passage, which has no budget, redraws within 2% of its time before there were budgets.

Besides one that's under so many hidden boxes, two kinds of view can take over a millisecond despite a budget. Every danger still has to be found, so one with 5,000 takes 0.7 to 4 ms. And an old chart can't skip hidden kinds, so 1,000 wrecks among two million others take 23 ms, including the question. Packing it again cures that.

## What's proved
From adding to drawing (proved.stet):
- Whatever is packed opens, and a query of it gets exactly the added features whose boxes share a point with the view. Each comes as often as it was added, with the same kind, box, points, bytes, range and danger mark.
- A sifted query of it with no budget gets exactly those of them that are dangers, or are of a chosen kind with the level in their range. So every danger that was added and touches the view comes back, at any level and with any kinds.

Querying any file that opens, old or new, whoever wrote it:
- A query gives just what a full scan of the file gives, in the file's order. It ends and doesn't panic, and `points()` gives each of a piece's points in order.
- A sifted query with no budget gives just what sifting that full scan by hand gives, in the same order.
- With a budget of n, it gives all the dangers among those, and the first of the others until it has n in all. So a budget never adds a result, repeats one or changes their order, and one that's large enough changes nothing.
- There are more results than the budget only when they're all dangers.
- `left_anything_out()` is true exactly when the query gives less than it would with no budget, whenever it's asked.
- No level, no choice of kinds and no budget hides a danger in view. Only a feature that was added with `is_danger: true` is a danger, so any other wreck can be hidden.
- Given a level from 0 to 15 and any budget from 0 up, a sifted query ends and doesn't panic. The same goes for asking what it left out.
- Each feature of an old file has the range 0 to 15, and isn't a danger. So a budget can hide anything in an old chart.
- Opening a chart, querying or sifting it, asking what was left out, and stepping through the results and their points never allocate.

Opening:
- A file opens exactly when its header and CRC-32C are right and it's sound. In a sound file:
  - No box is inside out, the tree's empty slots are zero, and each box above the leaves is the smallest that covers those below it.
  - The features' records follow one another to the end of the file, each with a known kind and room for its points.
  - Only a contour has points, and then its box is the smallest that has them all.
  - Unless it's an old file, each range runs forwards, each danger mark is 0 or 1, and each node says exactly which kinds, levels and dangers are under it.
- If a file opens, then it doesn't open when it's cut short anywhere, or when any one byte is changed.
- Opening any bytes at all comes to an end, and doesn't panic.

Packing:
- The file has each added feature once, sorted by the position that src/hilbert.stet gives its centre. Those with the same position stay in the order that they were added.
- `ZoomRange.new` fails exactly when the range runs backwards or goes outside 0 to 15, and every `ZoomRange` runs forwards within those.
- Between them, a contour's pieces have each of its segments once, and each piece has its bytes, range and danger mark. A view that touches a segment gets its piece, unless that's sifted out.
- `add_contour` fails only if it's given no points, and then adds nothing.
- Adding and packing come to an end. The only place where they can panic is a check on sizes, which passes any that's under 256 TB. That the sizes it's given are no larger than the chart is only tested.

### Where the proofs stop
- The claims are written in the words of src/model.stet, so read that as part of them. Tests tie the format to a file that was worked out by hand, and the old format to one that the old package packed.
- They assume that memory doesn't run out, that Stet's own sort, CRC and other library calls keep their claims, and that a parallel loop gives a plain loop's result.
- That nothing allocates is checked on this package's own build. To have it checked in yours, put `claim never allocates` on your redraw. A JavaScript build doesn't check it.
- Damage to several bytes that leaves a file sound is caught only by the CRC, which can miss it. Someone who changes a chart on purpose can mend the CRC.
- Some 70 bounds checks are proved never to fail, but still run. `stet add` doesn't use the proofs, so it warns of three checks that could panic and three loops that may not end. The proofs above rule those out for adding, packing, opening and querying.
- Because of those checks, a caller that says `must not panic` is rejected. It can put `claim never panics` on its redraw instead, which takes about a minute to prove the first time.

## What's only tested
- That src/hilbert.stet's curve is Hilbert's. It's compared with the textbook method. A wrong curve would slow a query, but not change which features it finds.
- Which `Refusal` a bad file gets, and the offset that it names. They're compared with the plain checks in tests/plain.tests, on files with each byte changed.
- That the file is the same byte for byte as the plain packer's, whatever the size of a part. test/passage.sh also checks that the benchmark's file hasn't changed since the format did, and that its results are what they were before the package was tuned.
- That the fast pass vouches for every full leaf of a sound file. If it gave up early, opening would only be slower.
- The speed. test/pack_and_query.sh fails if packing takes over 10 s, or the mean harbour view over 0.5 ms. test/sifting.sh and test/budget.sh fail if the median sifted view takes 1 ms.
- That a budget below 0 panics, and that one that may be absent doesn't build (test/budget_from_outside.sh).
- That a feature that's added with no range or mark gets 0 to 15 and isn't a danger, and that a file is no more than four bytes a feature and 1 KB larger than an old one.
- That packing fits the limit on memory that's given above, with features from no bytes to hundreds of megabytes (tests/memory.tests). The peak of 497 MB was only measured.
- That the example above prints what's shown (test/readme.sh).
- That it also runs in a new program, which doesn't have to prove this package's claims again once it's added (slow/importer.sh, which the gate doesn't run).
