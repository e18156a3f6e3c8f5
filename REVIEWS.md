# Reviews

## 2027-01-06, after budgets (bb343e2)
One bug, in how much memory packing needs. No wrong answer, lost data or panic was found.

### Bug: a chart of very large features can't be packed in the memory that the README allows
- **Input.** Add 50 wrecks with 17,000,000 bytes each, and pack them, inside `tasks.isolated(limits: tasks.Limits { memory: 2_654_866_380 }, …)`. Make the bytes outside the task. Each wreck is a point whose x and then y are `rng.below(1_000_000)`, from `random.new(1)`.
- **Right answer.** A file of 850,001,860 bytes, as it gives with no limit. The README says to allow "three times the file's size, and 100 MB and 64 bytes a feature more", which is that limit, and it sets no limit on a feature's bytes.
- **What it did.** The task was stopped in `pack`, and there was no file: "task stopped: Memory (its limit is 2592642 KB, and it's using 2513971 KB and asked for 99610 KB more)".
- **How far it goes.** So were 100 features of 11.2 MB, 300 of 8.5 MB, and 200 of 17 MB, which needed about 600 MB more than the allowance. Every chart that was tried with features of 7 MB or less fitted, so it takes something like a survey attached to each wreck.

### For the owner to decide
Each of these was tried. README.md or NOTES.md already names 1 to 4 and 6, at least in part.
1. **Should a budget empty the water around the boat?** Of 7,000 buoys spread evenly over a view, a budget of 1,000 drew 1 of the 305 nearest the middle. That water looks clear, and only "Zoom in for more" says otherwise. The ticket asks for this order.
2. **Should a budget hide an old chart's wrecks?** An old chart has no dangers, so nothing in it is protected. With 1,000 wrecks among two million features, a budget of 1,000 drew one wreck. Packing it again helps only if someone marks them.
3. **May dangers overrun the budget without limit?** With 100,000 dangers among two million, a budget of 1,000 gave 100,945 results in 13 ms, to a display that can draw a thousand. This is the first open question in NOTES.md. The second is as it says: rare kinds in an old chart took 26 ms, and 0.3 ms once it was packed again.
4. **Should a view across 180° be refused?** `Rect.spanning` from 179.9°E to 179.9°W gave a buoy at 0°, and missed a danger at 179.95°E, with no warning.
5. **Does "under a millisecond" cover hidden features with large boxes?** NOTES.md's rules 10 and 14 make no exception for them. Take two million scattered features, of which every twentieth is a contour for levels 0 to 7 whose box is half as wide and high as the chart. At level 14, a harbour with 40 results took 0.8 ms, or 1.7 ms with a budget of 1,000 and asking what was left out. It isn't counted as a bug, since a real chart is unlikely to have 25,000 contours over one harbour. With 8,500 smaller ones it took 0.2 ms.
6. **Are these two limits still acceptable?** A chart opened after a feature's bytes were changed and the CRC was mended. A contour of 100,000 points with 800 KB of bytes made a file of 2.5 GB.

### What was tried, and was right
- Queries, sifting and budgets, against a full scan written for this review, in 188,760 views with a budget. The charts had 0 to 65,537 features, with last nodes full and nearly empty, all in one place or at the ends of the plane, and with no dangers, some or nothing else. Budgets ran from 0 to the largest Int, and what was left out was asked before, during and after the results.
- Small files cut at every length and changed at every byte, a file twice over, and a chart stored as a feature of another.
- Two million features in one place, in a row, on a grid and in nested boxes. Each packed in 0.6 s or less.
- A chart of two million that the package packed before there were ranges, and the same chart packed again from its results.
- A feature of over 4 GB, packing in a canceled task, on one core and in four tasks at once.
- The README's example, and a new program that adds the package and claims that its redraw never panics or allocates.

Not tried: a sound file that's out of Hilbert order, which the README says is slow, and any other kind of processor.

## 2027-01-06, a second look at the same code (ece2121)
No new bug was found. The code hasn't changed, so the bug and the six questions above are still open.

### For the owner to decide
Each of these was tried. NOTES.md already names 8 and 9 in part.

7. **Should `Budget.of(-1)` mean no budget at all?** The README says to test a budget from outside with `Budget.of(n)`. That returns none below 0, and `sift` takes none as no budget, so `chart.sift(view, 0, Kind.all, budget: Budget.of(n))` builds with no warning. On two million buoys, an n of 1,000 gave 1,000 results. An n of -1 gave all two million, in 11 ms, and told that nothing was left out. So a display that works out its budget from the time it has left gets everything just when it's late. It isn't counted as a bug, since the caller skipped the test, but the README doesn't warn of it. A plain -1 panics, as it should.
8. **Should a budget leave a hole in the middle of a contour?** Add 7,000 buoys whose x and then y are `rng.below(10_000)`, from `random.new(1)`, and a contour of 1,001 evenly spaced points from (1500, 0) to (1500, 10000). A view of it all with a budget of 1,000 drew the line from y = 0 to 1,920, and again from 3,200 to 4,160. The hole between them could be taken for a channel. The ticket asks for this order, though its own case only loses a line's end.
9. **Should a budget keep room for the dangers?** Of 7,000 scattered buoys, 800 were dangers, and a budget of 1,000 gave 1,689 results. All the dangers and 200 others would have fitted it. The first open question in NOTES.md offers only an overrun or a hidden reef, and this is a third choice, which overruns only if the dangers alone do.

### What was tried, and was right
- 900 old and new files from a separate writer, made from src/format.stet, with no Hilbert order and pieces of up to 255 points. The 396 sound ones agreed with a full scan in 15,840 views, plain and with a budget. The other 504 had one point just outside its box, and were refused.
- Charts of 0 to over two million features, across the whole plane, in five builds: plain, development, without AVX-512, Wasm and JavaScript. The files and the answers had the same checksums in all five, even when a chart started at an odd address.
- The README's allowance of memory, on 455 charts of about 20 to 400 MB, with features of 0 bytes to 5 MB. They were scattered, in one place, in a row, laid out to mislead the packer's sample, or pieces of contour. All fitted.
- A chart of 16,777,217 features and 8.5 GB, which reaches the packer's limit of 256 parts. Each feature came back once, with its box and bytes.
- Two million buoys and pieces of contour, at four scales. A harbour with a budget took a median of 13 µs, and 20,000 views gave the same answers on all cores at once. A display that read the 327 MB file peaked at 328 MB, and carried on when the file was replaced.
- Hidden levels, a budget, up to 1,500 dangers and asking what was left out, all in one view of two million. The median was under 0.6 ms, even with the caches cleared before each redraw.
- Plain queries, beside the package as it was before budgets (d3f6a12). A caller that does almost nothing with each result runs 9% more instructions, and best times were 0 to 13% longer, on a noisy machine. The ticket says "as fast as today", but that's under half a nanosecond a result, so it isn't counted as a bug.
- Copying a query partway, stepping past its end, packing a builder twice, a caller from before budgets that passes `Chart.sift` as a function, and `stet release`.

Not tried: an ARM processor.
