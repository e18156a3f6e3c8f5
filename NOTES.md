# Notes

## Open questions
None.

## Rules that must always hold
1. The plain query shows me every feature whose box touches my view, even at one corner.
2. I see nothing else, and nothing twice, however full the last nodes are.
3. What I get back for a feature is what I put in, byte for byte, with the range and the mark that I gave it.
4. A chart, old or new, that's cut short, damaged or at odds with itself is refused when I open it, and doesn't crash the display.
5. A contour that's split into pieces has no gaps, and every piece has its range and its mark.
6. Redrawing takes no memory: what I get are slices of the file.
7. Two million features pack in seconds, and a harbour comes up in well under a millisecond.
8. No level, no choice of kinds and no budget ever hides a danger that touches my view.
9. In any file that opens, a sifted query with no budget, or one that's large enough, gives exactly what I'd get by sifting a full scan by hand, in the same order. That's each feature that touches my view and either is a danger, or is of a chosen kind with the level in its range.
10. Hidden features cost next to nothing. A view of two million that shows a scattered thousand takes under a millisecond, unless the chart was packed before there were ranges, or the boxes of tens of thousands of hidden features lie over the view.
11. A chart that was packed before there were ranges still opens. Its features show at levels 0 to 15, and none is a danger, so a budget may hide its wrecks.
12. A budget only leaves results out. It never adds one, repeats one or changes their order. Every danger in view spends one of it, and whatever remains goes to the first of the others. I get more results than my budget only when they're all dangers.
13. I'm told that something was left out exactly when the same query with no budget would have given more.
14. What a budget leaves out costs next to nothing. A view of two million with a budget of 1,000 takes under a millisecond, on an old chart or a new one, even with a scattered thousand dangers. It may take longer if it has thousands of dangers, if the chosen kinds are rare in an old chart, or if the boxes of tens of thousands of hidden features lie over it.
15. A budget below 0 is never taken for no budget.
16. Any chart packs in the memory that the README allows, whatever the size of its features.

## Other rules
- The same features, added in the same order, give the same file, on any number of cores. Features with the same centre stay in the order that they were added.
- A feature that's added twice is two features.
- A chart may have no features, and a feature may have no bytes.
- A chart has to be under 256 TB, since an entry has 48 bits for an offset. Adding or packing panics past that.
- Ranges, marks and sifting may add no more than four bytes a feature, and 1 KB, to a file.
- Naming a kind twice in a sifted query is the same as naming it once.
