# Notes

## Rules that must always hold
1. Every stretch holds a whole number of repeats, so a border never ends in a stub and a closed outline has no seam.
2. A stretch's pieces and gaps add up to its length.
3. A rigid ornament is never stretched or squeezed.
4. Every corner that's kept gets a dash or a corner piece, and a corner is only dropped when a stretch beside it would be too short for one repeat.
5. Every stretch that breaks the stretch limits is reported, and none breaks them if some number of repeats would fit.
6. Every part of every path is drawn, and an edge that paths share is drawn only once.
7. Every rounding or cut that counts is exactly one corner, at its middle, with a piece there or listed once as dropped. The corners that it replaces aren't listed.
8. Where a path starts, which way it runs, how it's split into segments or paths, and drawing it twice never change which roundings and cuts count, or move their middles. Two exceptions are accepted. A rounding that turns by `corner_angle` within three tolerances may not count, since joining can make one sharp joint of the short segments in it. The other is the gap that two tiny paths can leave, which README.md lists as a known fault.
9. Without `corner_size`, no rounding or cut counts.
10. A stretch's number of repeats is a multiple of `repeat_multiple`, unless that would break rule 2, 3 or 5. So a count that isn't a multiple stays only if it's within the limits and no multiple is, or if the smallest multiple's ornaments have no room. Otherwise it becomes a multiple, however far that squeezes the dashes and gaps. The option changes no other count, and no corner, end or junction.

## Other rules
### Joining
- A path that stops and another that starts at the same place are one path. A path that doubles back on itself has an end there.
- A path that's smaller than the tolerance draws nothing.
- Joining can move an edge by a few tolerances. Nearness to a curve is judged from the curve as the caller gave it, and an end or an edge that's joined to one may be moved onto it.
- A tangent contact that's one junction has every arm that meets there. Unless another path meets the contact, the junction may be anywhere on it. An edge that paths really share isn't a contact, unless it's so short that the curves that leave it would have stayed within two tolerances of it.
- Paths that start at one point, and leave it 4 degrees or more apart, are one junction there, whatever kind of segment they're made of.
- Junctions under four tolerances apart are one junction.
- A sliver beside a junction is closed, if one side is straight and the other stays within two tolerances of it.

### Corners
- Of two corners that are too close, the sharper is kept. A rounding or a cut ranks as a sharp corner of the same turn would. If they're equal, it's the one beside the longer side. An end or a junction always wins over a corner.
- Bends that are within `corner_reach` of each other count as one corner, so the others aren't listed as dropped.
- Within half of `corner_reach` of an end or a junction, a bend has to be sharper to be a corner: twice `corner_angle` at half that distance, and so on.
- Unless it counts as a rounding, a bend that keeps turning is a curve and not a corner. A right angle that's rounded by up to about 1.5 times `corner_reach` is one corner, at its middle. A curve can also get corners if it's too tight for the tolerance to follow, which is if it turns by `corner_angle` within three tolerances.
- A corner where a curve starts or stops is centered on that joint, whether its sides are lines, arcs or Béziers, and the joint doesn't give the curve a corner of its own. So a scooped quarter circle whose radius is at least twice `corner_reach` has corners only at its two ends. A joint that turns by less than `corner_angle`, by itself or across `corner_reach`, needn't be a corner. Short lines count as a curve here if four of their joints in a row turn alike.

### Spacing and pieces
- If two counts of repeats are both within the limits, or neither is, the one whose scale is nearer to 1 as a ratio is used. With `repeat_multiple`, that's the choice among its multiples.
- A pattern with nothing that can stretch, such as beads that touch, is spread out evenly and reported, unless it fits exactly.
- A stretch that's too short holds just the pieces at its ends. Dashes shrink until they meet. If the ornaments need more than its length, it's the end or junction with fewer arms that gets no piece. An ornament that's kept and is longer than the stretch overhangs it: the piece keeps its length, and its span and lines have only the part that's on the stretch.
- A closed outline with no corners has a piece centered on its first point. If that's an ornament longer than the whole outline, its angle is arbitrary.
- A piece follows the direction of the first path that drew any of the way between two ends or junctions. On a curve it lies along its chord, and at a corner it's halfway between the directions in and out. A special end piece faces outward. A junction's piece points along the arm that follows its widest opening.

### Roundings and cuts
README.md defines a side, a rounding and a cut. They're judged once the paths are joined, with these finer points.
- Points along a side don't split it, but a junction does.
- A straight Bézier can be a side, if its control points are in line to within a millionth, or less if it's short. So a slanting one whose control points were rounded off its line isn't. No part of any other curve is a side.
- Lines that wobble within the tolerance are one straight run, unless a joint turns by 5 degrees, or by `corner_angle` if that's less. Short lines that keep bending one way, until they stray by more than the tolerance, aren't part of that run.
- A segment that's shorter than the tolerance is lost in joining, and doesn't add to a run's length if it's at the end of one.
- A rounding is all that lies between one side and the next, and the joints at its ends count as its own. It may turn back by up to half a degree. On a loop with one side, the next side is that same one.
- A cut joins its two sides directly, and each has to be longer than it by more than the tolerance.
- A length within four tolerances of `corner_size` may count or not.
- The corner is halfway along to within four tolerances. Its turn is the whole turn from side to side, which may be 180 degrees or more. Its angle is the incoming side's direction plus half of that.
