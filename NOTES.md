# Notes

## Open questions
- **What becomes of a short stretch that has no corner to drop?** SPEC.md merges stretches that are too short for one repeat, but one between two junctions or ends has no single neighbor to merge with. It stays, with no repeats, and is reported.
- **Does a special piece come on top of the repeats, or in place of part of one?** Here it takes the place of the repeat's first motif, so a dash-dot border reads the same from either corner.

## Rules that must always hold
1. Every stretch holds a whole number of repeats, so a border never ends in a stub and a closed outline has no seam.
2. A stretch's pieces and gaps add up to its length.
3. A rigid ornament is never stretched or squeezed.
4. Every corner that's kept gets a dash or a corner piece, and a corner is only dropped when a stretch beside it would be too short for one repeat.
5. Every stretch that breaks the stretch limits is reported, and none breaks them if some number of repeats would fit.
6. Every part of every path is drawn, and an edge that paths share is drawn only once.
