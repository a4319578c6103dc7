# Notes

## Open questions
None.

## Rules that must always hold
1. Every stretch holds a whole number of repeats, so a border never ends in a stub and a closed outline has no seam.
2. A stretch's pieces and gaps add up to its length.
3. A rigid ornament is never stretched or squeezed.
4. Every corner that's kept gets a dash or a corner piece, and a corner is only dropped when a stretch beside it would be too short for one repeat.
5. Every stretch that breaks the stretch limits is reported, and none breaks them if some number of repeats would fit.
6. Every part of every path is drawn, and an edge that paths share is drawn only once.
7. Every rounding or cut that counts is exactly one corner, at its middle, with a piece there or listed as dropped.
8. Where a path starts, which way it runs, how it's split into segments or paths, and drawing it twice never change which roundings and cuts count, or move their middles.
9. Without `corner_size`, no rounding or cut counts. With it, rules 1 to 6 still hold.
10. A stretch's number of repeats is a multiple of `repeat_multiple`, unless that would break rule 2, 3 or 5. Then it's the number that the stretch has without the option.
11. `repeat_multiple` changes only counts and spacing, and never the corners, ends or junctions. It doesn't change a stretch whose count is already a multiple, or one that's too short for a repeat.

## Other rules
- A stretch that's too short for a repeat, and has no corner to drop, stays and is reported.
- A special piece takes the place of the repeat's first motif.
- Lengths and limits are rounded to a millionth first, and a fit that's only exact before that isn't forgiven.
- Ornaments are only kept apart within a stretch.
- A layout's size has no limit.
- Of two corners that are too close, the sharper is kept. If they're equal, it's the one beside the longer side. An end or a junction always wins over a corner.
- Bends that are within `corner_reach` of each other count as one corner, so the others aren't listed as dropped.
- Within half of `corner_reach` of an end or a junction, a bend has to be sharper to be a corner: twice `corner_angle` at half that distance, and so on.
- Unless it counts as a rounding, a bend that keeps turning is a curve and not a corner. A right angle that's rounded by up to about 1.5 times `corner_reach` is one corner, at its middle.
- A corner where a curve starts or stops is centered on that joint, whether its sides are lines, arcs or Béziers. A joint that turns by less than `corner_angle`, by itself or across `corner_reach`, needn't be a corner. Short lines count as a curve here if four of their joints in a row turn alike.
- The joints at a curve's ends don't give it a corner of its own. So a quarter circle whose radius is at least twice `corner_reach` is a curve when it's scooped, and the scoop's only corners are at its two ends.
- A curve can get corners if it's too tight for the tolerance to follow, which is if it turns by `corner_angle` within three tolerances.
- A closed outline with no corners has a piece centered on its first point. If that's an ornament longer than the whole outline, its angle is arbitrary.
- If two counts of repeats are both within the limits, or neither is, the one whose scale is nearer to 1 as a ratio is used. With `repeat_multiple`, that's the choice among its multiples.
- `repeat_multiple` has to be from 1 to 1000.
- The stretch limits outrank `repeat_multiple`. With dashes of 6, gaps of 4 and a multiple of 2, a side of 10 keeps its one repeat, and isn't reported.
- A stretch that has room for a repeat, but not for the ornaments of the smallest multiple, keeps its usual count.
- If no number of repeats is within the limits, a stretch gets a multiple however far that squeezes its dashes and gaps, and is reported.
- A pattern with nothing that can stretch, such as beads that touch, is spread out evenly and reported, unless it fits exactly.
- A stretch that's too short holds just the pieces at its ends. Dashes shrink until they meet. If the ornaments need more than its length, the end or junction with fewer arms gets no piece, even if the other has only a dash. So an arrow of 8 on a stem of 7 is left off, and listed as dropped. An ornament that's kept and is longer than the stretch overhangs it: the piece keeps its length, and its span and lines have only the part that's on the stretch.
- A piece follows the direction of the first path that drew any of the run between two ends or junctions. On a curve it lies along its chord, and at a corner it's halfway between the directions in and out. A special end piece faces outward. A junction's piece points along the arm that follows its widest opening.
- A path that stops and another that starts at the same place are one path. A path that doubles back on itself has an end there.
- An end or an edge that's within the tolerance of a curve, as the caller gave it, is joined to it, and may be moved onto it. An end that's more than four tolerances away stays loose.
- A tangent contact that's shorter than `corner_reach` is one junction, with every arm that meets there. If another path meets the contact, the junction is there, and otherwise it may be anywhere on it. A longer contact may stay two junctions. An edge that paths really share isn't a contact, unless it's so short that the curves that leave it would have stayed within two tolerances of it.
- Paths that start at one point, and leave it in clearly different directions, are one junction there, whatever kind of segment they're made of. That's 4 degrees or more apart.
- Junctions under four tolerances apart are one junction. A sliver beside a junction is closed, if one side is straight and the other stays within two tolerances of it. Joining can move an edge by a few tolerances.
- A path that's smaller than the tolerance draws nothing.

### Roundings and cuts
These apply if `corner_size` is given, which has to be from 1e-6 to 1e9. The drawing is judged once its paths are joined.
- A *side* is a straight run that's at least `corner_reach` long. Points along it don't split it, but a junction does. A straight Bézier counts, if its control points are in line to within a millionth, or less if it's short. No part of any other curve is a side.
- Lines that wobble within the tolerance are one straight run, unless a joint turns by 5 degrees, or by `corner_angle` if that's less. Short lines that keep bending one way, until they stray by more than the tolerance, aren't part of that run.
- A Bézier gets no allowance for wobbling, so a slanting one whose control points were rounded off its line isn't a side.
- A *rounding* is all that lies between one side and the next, if it only ever turns one way, by at least `corner_angle` in all, and no joint in it or at its ends turns by `corner_angle` or more. Turning back by up to half a degree is forgiven. On a loop with one side, the next side is that same one.
- A *cut* is one straight run that directly joins two sides, each longer than it by more than the tolerance. Its ends turn the same way, by `corner_angle` to 150 degrees in all.
- A segment that's shorter than the tolerance is lost in joining, and doesn't add to a run's length if it's at the end of one.
- A rounding that turns by `corner_angle` within three tolerances may not count, since joining can make one sharp joint of the short segments in it. That's an accepted exception to rule 8. The only other is the gap that two tiny paths can leave, which README.md lists as a known fault.
- Neither counts if it's longer than `corner_size`, or has a junction on it, even at an end. A length within four tolerances of `corner_size` may go either way.
- Each is one corner, halfway along its length to within four tolerances. Its turn is the whole turn from side to side, which may be 180 degrees or more. Its angle is the incoming side's direction plus half of that.
- It replaces any other corner on it or at its ends, and those aren't listed as dropped.
- Beside another corner, it ranks as a sharp corner of the same turn would. If it loses, it's listed as dropped once, at its middle.
