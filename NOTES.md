# Notes

## Open questions
- **Can the display hold the whole file?** The spec says that it has little memory, but a chart borrows all of its file, which is 327 MB in the benchmark. A `Chart` can't be stored in one record with its file either, so a display that keeps its state that way would open it again for each redraw (24 ms). The alternatives are to read a page at a time, and a chart that owns its file.
- **Should coordinates wrap at the 180th meridian?** The spec speaks only of rectangles, so they lie on a plane and don't wrap. A chart of Fiji carries its longitudes on past 180°. If it doesn't, nothing warns: a view spanning 179.9°E to 179.9°W gets the rest of the world, and misses the buoy at 179.95°E.
- **Is a file inconsistent if its features aren't in Hilbert order?** It's accepted, since order changes only how fast a query is, and never its answer. But in a shuffled file of two million features, a harbour takes 7 ms.
- **Should a contour's pieces share its bytes?** Each has a copy, which suits a short label. A line of 100,000 points that's given its own 800 KB source as its bytes makes a file of 2.5 GB. Sharing would change the format.
- **Is a CRC enough?** Five bytes that are changed to suit it still open. Refusing a chart that someone has altered on purpose would take a signature.
- **May opening allocate, to use more cores?** It doesn't, since the README promises that it never allocates, and a parallel loop may. On four cores it would probably take under half the time.

## Rules that must always hold
1. I see every feature whose box touches my view, even at one corner.
2. I see nothing else, and nothing twice, however full the last nodes are.
3. What I get back for a feature is what I put in, byte for byte.
4. A chart that's cut short, damaged or at odds with itself is refused when I open it, and doesn't crash the display.
5. A contour that's split into pieces has no gaps.
6. Redrawing takes no memory: what I get are slices of the file.
7. Two million features pack in seconds, and a harbour comes up in well under a millisecond.

## Other rules
- The same features, added in the same order, give the same file, on any number of cores. Features with the same centre stay in the order that they were added.
- A feature that's added twice is two features.
- A chart may have no features, and a feature may have no bytes.
- A chart has to be under 256 TB, since an entry has 48 bits for an offset. Adding or packing panics past that.
