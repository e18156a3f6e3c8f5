# Notes

## Open questions
None.

## Rules that must always hold
1. A plain query shows me every feature whose box touches my view, even at one corner. I see nothing else, and nothing twice, however full the last nodes are.
2. What I get back for a feature is what I put in, byte for byte, with the range and the mark that I gave it. A contour that's split into pieces has no gaps, and every piece has its range and its mark.
3. A chart, old or new, that's cut short, damaged or at odds with itself is refused when I open it, and doesn't crash the display.
4. A chart that was packed before there were ranges opens. Its features show at levels 0 to 15, and none is a danger, so a budget may hide its wrecks.
5. No level, no choice of kinds and no budget ever hides a danger that touches my view.
6. In any file that opens, a sifted query with no budget, or one that's large enough, gives exactly what I'd get by sifting a full scan by hand, in the same order. That's each feature that touches my view and either is a danger, or is of a chosen kind with the level in its range.
7. A budget only leaves results out, and I'm told that it did exactly when the same query with no budget would have given more. It never adds a result, repeats one or changes their order. Every danger in view spends one of it, and whatever remains goes to the first of the others, so I get more results than my budget only when they're all dangers.
8. A budget below 0 is never taken for no budget.
9. Redrawing takes no memory: what I get are slices of the file.
10. Any chart packs in the memory that the README allows, whatever the size of its features. The allowance doesn't cover the copy of a builder that I still use after `pack`.
11. Two million features pack in seconds, a harbour comes up in well under a millisecond, and what's hidden or left out costs next to nothing. A view of all two million takes under a millisecond if it shows a scattered thousand, or if it has a budget of 1,000, even with a scattered thousand dangers. Such a view may take longer if it has thousands of dangers, or if the boxes of tens of thousands of hidden features lie over it. So may one of an old chart, unless it has a budget and the chosen kinds aren't rare.

## Other rules
- The same features, added in the same order, give the same file, on any number of cores.
- A chart may have no features, and a feature may have no bytes.
- Ranges, marks and sifting may add no more than four bytes a feature, and 1 KB, to a file.
- Naming a kind twice in a sifted query is the same as naming it once.
