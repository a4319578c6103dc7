# Notes

## Open questions
- **What becomes of a short stretch that has no corner to drop?** SPEC.md merges stretches that are too short for one repeat, but one between two junctions or ends has no single neighbor to merge with. It stays, with no repeats, and is reported.
- **Does a special piece come on top of the repeats, or in place of part of one?** Here it takes the place of the repeat's first motif, so a dash-dot border reads the same from either corner.
- **Should a fit that's only exact before rounding count as exact?** Lengths and limits are rounded to a millionth first. So touching beads of 10/6 on a side of 10 come out as five, spread out and reported, and a stretch at exactly a `max_scale` of 4/3 is reported. Allowing for the rounding would mean overlapping rigid ornaments by up to a millionth each, against rule 3. A caller can take 0.00001 off the bead and make that the gap.
- **Should ornaments be kept from overlapping everywhere?** Only the two at the ends of one stretch are compared. Of three junctions that are close in a row, the middle one may lose its piece while the outer two still overlap, and the stretches between them are reported. Ornaments on the two sides of a sharp corner, or on separate paths, can overlap with no report. The alternative is to drop or report those too.
- **Should there be a limit on the size of a layout?** There's none, and a piece takes about 300 bytes, so a pattern in the wrong unit can use up memory. The alternative is an option, with a `Refusal` beyond it.

## Rules that must always hold
1. Every stretch holds a whole number of repeats, so a border never ends in a stub and a closed outline has no seam.
2. A stretch's pieces and gaps add up to its length.
3. A rigid ornament is never stretched or squeezed.
4. Every corner that's kept gets a dash or a corner piece, and a corner is only dropped when a stretch beside it would be too short for one repeat.
5. Every stretch that breaks the stretch limits is reported, and none breaks them if some number of repeats would fit.
6. Every part of every path is drawn, and an edge that paths share is drawn only once.

## Other rules
- Of two corners that are too close, the sharper is kept. If they're equal, it's the one beside the longer side. An end or a junction always wins over a corner.
- Bends that are within `corner_reach` of each other count as one corner, so the others aren't listed as dropped.
- Within half of `corner_reach` of an end or a junction, a bend has to be sharper to be a corner: twice `corner_angle` at half that distance, and so on.
- A bend that keeps turning is a curve and not a corner. A right angle that's rounded by up to about 1.5 times `corner_reach` is one corner, at its middle.
- A curve can get corners if it's too tight for the tolerance to follow, which is if it turns by `corner_angle` within three tolerances.
- A closed outline with no corners has a piece centered on its first point. If that's an ornament longer than the whole outline, its angle is arbitrary.
- If two counts of repeats are both within the limits, or neither is, the one whose scale is nearer to 1 as a ratio is used.
- A pattern with nothing that can stretch, such as beads that touch, is spread out evenly and reported, unless it fits exactly.
- A stretch that's too short holds just the pieces at its ends. Dashes shrink until they meet. If ornaments would overlap, the end or junction with fewer arms gets no piece. An ornament that's longer than the stretch overhangs it: the piece keeps its length, and its span and lines have only the part that's on the stretch.
- A piece follows the direction of the first path that drew any of the run between two ends or junctions. On a curve it lies along its chord, and at a corner it's halfway between the directions in and out. A special end piece faces outward. A junction's piece points along the arm that follows its widest opening.
- A path that stops and another that starts at the same place are one path. A path that doubles back on itself has an end there.
- Junctions under four tolerances apart are one junction. So are the two ends of a tangent contact that's shorter than `corner_reach`. A sliver beside a junction is closed, if one side is straight and the other stays within two tolerances of it. Joining can move an edge by a few tolerances.
- A path that's smaller than the tolerance draws nothing.
