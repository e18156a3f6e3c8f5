# seachart
seachart is a Stet package for a chart display that has little memory and redraws often. You pack buoys, wrecks and depth contours into one file, which holds a static Hilbert-ordered R-tree. On each redraw you get whatever is in view as slices of that file, and nothing is allocated. You can sift the results by zoom level, by kind and to a budget, and none of those ever hides a feature that you've marked as a danger.

## Pack a chart and redraw it
Add the package to a program with `stet add PATH/TO/THIS/FOLDER sea/seachart`, which can take two minutes the first time. To run this example, also put `may edit bay.chart` among the limits in the program's package.stet.

```stet
import io
import sea/seachart { Builder, Chart, Kind, Point, Rect, ZoomRange }

fn main() {
  // Build the file once. A feature shows at every zoom level, unless it's given a range.
  var builder = Builder.new()
  builder.add(:buoy, Rect.at(Point { x: 100, y: 90 }), "No 2, red")
  builder.add_contour([Point { x: 0, y: 0 }, Point { x: 80, y: 30 }], "5 m", ZoomRange.new(0, 7))

  // A danger is never sifted out, whatever its range.
  close_in = ZoomRange.new(12, 15)
  builder.add(:wreck, Rect { min_x: 20, min_y: 60, max_x: 30, max_y: 65 }, "Marigold", close_in)
  builder.add(:wreck, Rect.at(Point { x: 90, y: 40 }), "Kestrel", close_in, is_danger: true)
  io.save("bay.chart", builder.pack())

  // Open it once, and sift it on every redraw.
  file = io.read("bay.chart")
  chart = Chart.open(file)
  view = Rect.spanning(Point { x: 0, y: 0 }, Point { x: 100, y: 100 })
  for feature in chart.sift(view, zoom: 3, kinds: [:wreck, :contour]) {
    name = feature.bytes.utf8_lossy()
    Console.print("{feature.kind.name}: {name}, for levels {feature.range}")
    if feature.is_danger { Console.print("  Danger!") }
    for point in feature.points() { Console.print("  {point.x}, {point.y}") }
  }

  // Give it a budget if there may be more than the display has time to draw.
  results = chart.sift(view, zoom: 12, kinds: Kind.all, budget: 2)
  for feature in results { Console.print("On a budget: {feature.bytes.utf8_lossy()}") }
  if results.left_anything_out() { Console.print("Zoom in for more") }

  Console.print("{chart.query(view).count()} features are in view before sifting")
}
```

It prints the lines below. The first redraw leaves out the buoy by its kind, and Marigold by its range. In the second, a budget of two pays for the danger, and for the first of the others.

```text
contour: 5 m, for levels 0 to 7
  0, 0
  80, 30
wreck: Kestrel, for levels 12 to 15
  Danger!
On a budget: Marigold
On a budget: Kestrel
Zoom in for more
4 features are in view before sifting
```

To see a chart drawn as a yacht sails into a bay, run `stet run demo/main.stet`.

### Packing
- Coordinates are i32s on a plane, in any unit. A `Rect` whose minimum is above its maximum panics, so use `Rect.spanning` for corners that may come in either order.
- Zoom levels run from 0, for an ocean, to 15, for a berth. `ZoomRange.new(first, last)` includes both ends, and fails with `BadRange` if the range runs backwards or goes outside those levels.
- `builder.add` takes a `:buoy`, a `:wreck` or a `:contour`, with any bytes. Unless you say otherwise, a feature shows at every level and isn't a danger, even if it's a wreck.
- `builder.add_contour` splits a line into pieces of up to 32 segments, which share their end points. Each piece is a feature with the line's bytes, range and danger mark. A line with no points fails with `EmptyContour`.
- `builder.pack()` returns the file, and works on all cores if it's large. src/format.stet describes the format.

### Redrawing
- `Chart.open(file)` checks the whole file, on one core. It fails with a `Refusal`, which is `not_a_chart`, `unknown_version`, `truncated`, `trailing_bytes`, `bad_checksum` or `inconsistent`. `chart.count()` then gives the number of features.
- `chart.query(view)` gives the features whose boxes touch the view, even at a corner, in the file's order. Each has its `kind`, `bounds`, `bytes`, `range`, `is_danger` and `points()`.
- `chart.sift(view, zoom, kinds)` keeps those that are dangers, or are of one of the kinds and have the level in their range. A level outside 0 to 15 panics, so test one from outside with `Zoom.of(level)`.
- If you give `sift` a `budget`, each result spends one of it, as does each piece of a contour. The dangers in view are paid for first, and whatever remains goes to the first of the others. A budget below 0 panics, so for a number from outside write `Budget.of(n) else 0`, which then gives just the dangers.
- `results.left_anything_out()` tells whether the same query with no budget would give more. It searches again as far as the first result that's left out, so ask once a redraw.

## Limits and warnings
- **Dangers alone can exceed a budget.** They all still come, and nothing else does.
- **A budget may empty the middle of the view.** It keeps the first results in the file's order, which lie together, so the water around the boat can look clear when it isn't.
- **A budget may leave a hole in a contour that looks like a channel.** Marking the contour as a danger keeps it whole.
- Coordinates don't wrap at 180°, so a chart of Fiji has to carry its longitudes on past it. Otherwise a view from 179.9°E to 179.9°W gets the rest of the world.
- The display holds the whole file, which a `Chart` borrows, so the two can't be stored in one record. A feature takes about 28 bytes, besides its own bytes and 8 for each point.
- Each piece has its own copy of a contour's bytes, so keep them short. A line of 100,000 points with 800 KB of bytes makes a file of 2.5 GB.
- To pack under a limit on memory, such as a worker's, allow three times the file's size, and 100 MB and 64 bytes a feature more. That holds for features of any size. **It doesn't cover the copy of a builder that's still used after `pack`.** Packing uses a builder up, so one that you still need is copied first.
- A chart has to be under 256 TB. Adding or packing panics past that.
- The checksum is a CRC, which catches accidents, though it can miss damage to several bytes. Someone who changes a chart on purpose can mend it, and the chart opens if it's still sound.

## Speed
bench/passage.stet packs two million made-up features into 332 MB, with a peak of 497 MB of memory. It then redraws them 200,000 times, and reads every byte and point of every result. To run it, use `stet build bench/passage.stet -o tmp/passage && tmp/passage`. These are its times on a recent Xeon with four cores.

| | Time |
|-|-:|
| Adding the features | 0.12 s |
| Packing | 0.2 s, or 0.6 s on one core |
| Opening | 31 ms |
| A harbour, with 290 features | 5.7 µs |
| Open sea, with 40 | 0.9 µs |
| A coast, with 29,000 | 1.0 ms |

What's hidden or left out costs next to nothing. A view of all two million that shows a scattered thousand redraws in about 0.15 ms (bench/sifting.stet). With a budget of 1,000 it takes 10 to 40 µs, or 0.15 to 0.4 ms if there are a thousand dangers (bench/budget.stet). The very first view is slower, and can take 1.1 ms.

Even with a budget, these views can take over a millisecond:
- Every danger has to be found, so a view with 5,000 takes 0.7 to 4 ms.
- Hidden features slow a view if tens of thousands of their boxes lie over it. A harbour under 25,000 hidden contours takes 1 to 2 ms.
- A sound file that another writer left out of Hilbert order opens and gives right answers, but a harbour among two million shuffled features takes 7 ms.

## Old charts and old programs
- An old chart is one in version 1 of the format, and it still opens. Its features have the range 0 to 15 and none is a danger, so **a budget can hide its wrecks**. Sifting it can't skip what's hidden, so finding 1,000 wrecks among two million others takes 23 ms. Pack it again to cure that, and mark its dangers as you do.
- The package writes version 2, which an old copy of the package refuses as `unknown_version`.
- A pattern such as `Feature { kind, bounds, bytes, point_bytes } = found` needs `..` at its end.
- `sift` doesn't take a budget that may be absent, such as a `Budget?` or `none`. Where none means no budget, leave the argument out, or write `budget else Int.max_value()`. Where it comes from `Budget.of(n)`, write `else 0`.

## What's proved
The claims are written in the words of src/model.stet, so read that as part of them. Those about several calls are in proved.stet, and the rest are on the functions themselves.

These hold for adding and packing:
- Whatever is packed opens, and has each feature as often as it was added, with the same kind, box, points, bytes, range and danger mark.
- The features are sorted by the position that src/hilbert.stet gives their centres. Those with the same position stay in the order that they were added.
- Between them, a contour's pieces have each of its segments once, and each piece has its bytes, range and danger mark. A view that touches a segment gets its piece, unless that's sifted out.
- `add_contour` fails only if it's given no points, and then adds nothing. `ZoomRange.new` fails exactly when the range runs backwards or goes outside 0 to 15, and every `ZoomRange` runs forwards within those.
- Adding and packing come to an end, and can panic only in a check on sizes, which passes any that's under 256 TB.

These hold for opening:
- A file opens exactly when its header and CRC are right and it's sound. In a sound file, no box is inside out, empty slots are zero, and each box above the leaves is the smallest that covers those below it. The records follow one another to the end of the file, each with a known kind and room for its points. Only a contour has points, and then its box is the smallest that has them all. Unless the chart is old, each range and mark is valid, and each node says exactly which kinds, levels and dangers are under it.
- If a file opens, then it doesn't open when it's cut short anywhere, or when any one byte is changed.
- Opening any bytes at all comes to an end, and doesn't panic or allocate.

These hold for any file that opens, whoever wrote it:
- A query gives just what a full scan of the file gives, in the same order, and `points()` gives each of a piece's points in order.
- A sifted query with no budget gives just what sifting that scan by hand gives, in the same order.
- With a budget of n, it gives all the dangers among those, and the first of the others until it has n in all. So a budget never adds a result, repeats one or changes their order, and only dangers exceed it.
- No level, no choice of kinds and no budget hides a danger in view.
- `left_anything_out()` is true exactly when the query gives less than it would with no budget, whenever it's asked.
- Each feature of an old chart has the range 0 to 15, and isn't a danger.
- Given a level from 0 to 15 and a budget from 0 up, querying, sifting and asking what was left out come to an end, and don't panic. They never allocate, and nor does stepping through the results and their points.

### Where the proofs stop
- They assume that memory doesn't run out, that Stet's own sort, CRC and other library calls keep their claims, and that a parallel loop gives a plain loop's result.
- That nothing allocates is checked on this package's own build. To have it checked in yours, put `claim never allocates` on your redraw. A JavaScript build doesn't check it.
- Some 70 bounds checks are proved never to fail, but still run. `stet add` doesn't use the proofs, so it warns of three checks that could panic and three loops that may not end, which the proofs rule out.
- Because of those checks, a caller that says `must not panic` is rejected. It can put `claim never panics` on its redraw instead, which takes about a minute to prove the first time.

## What's only tested
- The format matches a file that was worked out by hand, and version 1 matches a real old chart.
- The file is the same byte for byte as that of the plain packer in tests/plain.tests, however the work is shared out. A bad file gets the same `Refusal` as the plain checks there give it, down to the offset that it names.
- The curve is Hilbert's, and opening takes its fast path for every full leaf of a sound file. A fault in either would cost time, but wouldn't change which features are found.
- A feature that's added with no range or mark gets 0 to 15, and isn't a danger.
- The check on sizes is given none that's larger than the chart. Ranges, marks and sifting keep within the room that NOTES.md gives them.
- A budget below 0 panics, and one that may be absent doesn't build.
- Packing fits the allowance of memory, with features from no bytes to hundreds of megabytes.
- Two million features pack within 10 s, the mean harbour view takes no more than 0.5 ms, and the median view that's sifted or has a budget takes under 1 ms. The other times and the peak of memory were only measured. test/passage.sh checks the benchmark's file and every one of its results against known checksums.
- The example above prints what's shown (test/readme.sh). It also runs in a new program, which doesn't have to prove this package's claims again (slow/importer.sh).

To check it all, run `stet prove --thorough`, `stet test --thorough --scripts` and `sh slow/importer.sh`.
