# Reviews

Bugs 1, 2, 4, 5 and 6 below are mended, and the owner has settled bug 3 as built.

## 2027-01-09, at 692b486
Three bugs, all in the parts that are only tested. None is in `repeat_multiple`. The pattern is `Pattern.dashed(6.0, 4.0)` and the options are the defaults, unless a case says otherwise.

### What was tried
Everything went through `fit`, from a caller that isn't committed.
- About 42,000 stretches, with random patterns, special pieces, limits and multiples, against a model in exact fractions that tries every count. All agreed.
- Some 30 everyday drawings, such as bricks, pies, cards, scallops and touching circles, each turned, moved and rounded. A drawing that's far from the origin, or 1,000 times smaller or larger. Dense and noisy outlines, and pairs of close corners.
- 6,000 rounded or cut polygons with `corner_size`, made of arcs, Béziers or lines, started anywhere and split into paths.
- 30,000 degenerate drawings with extreme options. None panicked.
- Large drawings of up to 400,000 points. The times agree with README.md.

### Bugs
**1. A tangent point that another path meets breaks into several junctions.**
- Input: `Contour.circle(point(0.0, 0.0), 25.0)`, its tangent from (55,-10) to (-25,50), and its radius from (0,0) to (15,20). The pattern has `junction: Motif.ornament("star", 8.0)`.
- Right: one junction of five arms at (15,20), with one star, and nothing dropped or reported. All three paths meet exactly there. NOTES.md makes one junction of a tangent contact that's shorter than `corner_reach`, and this one is about 1 long, against 2.5. The same figure turned upright, so that it touches at (25,0), gets that answer.
- Got: three junctions of three arms. Two stars lie almost on top of each other, at (15.48,19.63) and (14.70,20.23), and the real junction is listed as dropped. Stretches of 0.60 and 0.38 are reported as too short.
- It's common. Of 400 such figures, with radii of 10 to 50 and turned by multiples of 15 degrees, 213 split. So did about 60% of pairs of touching circles with their common tangent, or with the line between their centers.
- A six-petal rosette has it too. Six circles of radius 40, centered 40 from (0,0) at every 60 degrees, should meet there in one junction of 12 arms. They get one of 8 arms, four more of 3 arms around it, and four stretches of 0.42 that are too short.

**2. A scooped corner gets an extra corner in the middle of its smooth arc.**
- Input: a closed contour from (0,0), with a line to (80,0), `:arc(point(100.0, 0.0), -90.0)`, and lines to (100,60) and (0,60). `corner_reach` is 10, and the pattern has `corner: Motif.ornament("rosette", 8.0)`.
- Right: five corners, with the arc as one stretch. By NOTES.md, a bend that keeps turning is a curve unless its radius is up to about 1.5 times `corner_reach`, and this is 2 times. A circle of that radius gets no corner, and nor does the same arc as an ordinary rounding.
- Got: six corners. The extra rosette is at (85.86,14.14), with a turn of -28.7, and both halves of the arc are reported as squeezed. That happens for radii up to 22.
- With the default options, a scoop of radius 4 or 5 has the same false corner, and lists it in `dropped`.

**3. An end loses its ornament though no other ornament is near.** This one is minor.
- Input: lines from (0,0) to (100,0) and from (50,0) to (50,7), with `end: Motif.ornament("arrow", 8.0)`.
- Right: three arrows. README.md only drops a piece that "would have overlapped its neighbor's ornament", and the junction has a plain dash. NOTES.md says that dashes shrink, and that an ornament that's longer than its stretch overhangs it.
- Got: two arrows, and the end at (50,7) is listed as dropped. With a stem of 8 it keeps its arrow. If that's wanted, those two sentences need to change.

### Named gaps, for the owner to decide
Each was tried, is as README.md or NOTES.md says, and could hurt a user.
- **A count that isn't a multiple isn't reported.** With `repeat_multiple` 2, a box of 110 by 28 has 3 repeats on its short sides, so their middles are gaps, and `problems()` is empty. This is NOTES.md's first open question.
- **A multiple can squeeze the gaps to nothing.** With `Pattern.dotted(4.0, 6.0)`, a side of 16 holds 2 repeats at 0.67. With a multiple of 4 it holds 4 at a scale of 0, so the dots touch. Both are reported alike, as squeezed.
- **A multiple of 2 misses the middle between an end and a corner.** On the path (0,0), (100,0), (100,100), the first side's middle dash is at 51.46.
- **Ornaments overlap inside a sharp corner, unreported.** With `Pattern.dotted(8.0, 2.0)` on (100,0), (0,0), (100,20), two dots of 8 are 1.92 apart.
- **A rounding made of coarse lines is silently no corner.** A card of 100 by 60 with a radius of 12, six lines to each rounding and `corner_size` 20 gets no corners, since each line is 3.13 long and so is a side.
- **Two tiny paths can break a line.** Draw (0,0) to (50,0), then 50 to 50.009, 50.016 to 100, and 50.009 to 50.016. The line gets two loose ends at its middle, and nothing is reported. The owner has accepted this.

The other known fault, at a retraced cusp, didn't show in 2,000 tries on symmetrical cusps.

## 2027-01-09, second review, at 9dc82b0
Three more bugs, numbered on from those above, and all in the geometry that's only tested. The pattern and options are as above.

### What was tried
Everything went through `fit`, from a separate project that added the package with `stet add`.
- The same figure drawn in different ways: as lines, as Béziers with a handle on its own end point, and as finely sampled lines, at tolerances of 0.01, 0.1 and 0.5. That found bug 6. At 0.5, a junction of finely sampled lines can also list a false corner beside it in `dropped`.
- Ends and copies of a curve that are off it by less than the tolerance. That found bug 4. Whole circles that close, and Béziers retraced with rounded coordinates, were merged correctly.
- 70,000 sharp corners between arcs or Béziers, against the known joint. That found bug 5. On 10,000 polylines with short sides, every corner was right.
- About 4,000 cards, with and without `corner_size`, with seven kinds of rounding or cut and five kinds of side. All got their four corners.
- 1,200 drawings of Béziers at tolerances from 0.05 to 1. Everything was drawn, to within three tolerances.
- Junction pieces of no length, and the times for nested lines, stacked boxes, rings, combs, spirals and noisy traces. Nothing was wrong, and nothing panicked.

### Bugs
**4. A path that stops within the tolerance of a curve isn't always joined to it.**
- Input: `Contour.circle(point(0.0, 0.0), 60.0)` and a ray from (42.43,42.43) to (70,70), with `end: Motif.ornament("arrow", 8.0)` and `junction: Motif.ornament("star", 8.0)`. The ray starts at the circle's point at 45 degrees, rounded to two places, which is 0.005 outside it.
- Right: a star where the ray meets the circle, and one arrow. README.md says that points and edges within the tolerance, here 0.01, are the same. A ray from (42.42,42.42) gets that answer, though it's further off, at 0.009 inside.
- Got: no junction, and a second arrow that points into the circle. Nothing is dropped or reported.
- Rounding to two places did it to 13 of 1,818 such rays. Of those that start 0.006 outside, about half aren't joined, and at 0.009 it's nine in ten. With `tolerance` 0.5, a ray from (30.24,40.32) to (48,64) isn't joined to a circle of radius 50, which is 0.4 away.
- A shared edge has it too. In place of the ray, draw `:arc(point(0.0, 0.0), 90.0)` from (42.43,42.43). It's 0.005 from the circle all the way, so the answer should be the plain ring. The ring gets two stars, and the arc's last 0.77 at each end is drawn a second time and reported as too short.

**5. Where two curves meet at a sharp corner, its piece can be put beside the corner.**
- Input: an open contour from (0,50), with `:arc(point(0.0, 25.0), 180.0)` and then `:arc(point(15.0, -20.0), -180.0)`. The pattern is `Pattern.dashed(24.0, 16.0)` with `corner: Motif.ornament("rosette", 8.0)`.
- Right: a rosette at (0,0), where the arcs meet with a turn of 36.87 degrees. It's the path's only joint, and README.md centers a corner's piece on the corner. Both arcs have a radius of 2.5 times `corner_reach`, so by NOTES.md they're curves.
- Got: one rosette, at (-4.88,0.48), on the smooth part of the first arc. It doesn't even touch the real corner. Nothing is dropped or reported.
- It happens where the two sides bend opposite ways, as on a wave's crest. With dashes of 6 and gaps of 4, a corner of 45 degrees between arcs of radius 6 is 0.89 off, and one of 30 degrees between arcs of radius 10 is 0.58 off.

**6. A hub of 12 or more Béziers breaks into several junctions.** Unlike bug 1, nothing here is tangent.
- Input: 12 straight spokes, one every 30 degrees, each from (0,0) to its `tip` 50 away. Draw each as `:cubic(point(0.0, 0.0), tip, tip)`, as drawing programs often store a line. The pattern has `junction: Motif.ornament("star", 8.0)`.
- Right: one junction of 12 arms, with nothing dropped or reported, which is what `:line(tip)` gets. The spokes all start at exactly one point, and NOTES.md makes one junction of any that are under four tolerances apart.
- Got: a star of 10 arms, two more junctions listed as dropped, and stretches of 0.02 and 0.03 reported as too short.
- Turned, moved and resized, 12 spokes split in 134 of 200 tries, and 16 in all 200. Ten or fewer never did. Curved spokes split as often if their first handle is on the hub, and so do 16 straight ones with a point every 0.02.

### More named gaps, for the owner to decide
Each is as README.md or NOTES.md says, and could hurt a user.
- **A large circle in its square can touch it twice on each side.** A circle of radius 300 that starts at (300,0) gets four junctions. Started at 45 degrees, it gets eight, and four stretches of 3.44 that are too short, since each contact is then longer than `corner_reach`.
- **A gentle corner beside a curve is silently no corner.** A line from (-50,0) to (0,0), then `:arc(point(5.0, -8.660254), -90.0)`, turns by 30 degrees at the joint. Measured across `corner_reach` that's under 25, so it gets no piece and isn't listed as dropped.
- **README.md's recipe for beads that touch fails on a ring.** With beads of 1/25 of a circle of radius 40, it lays 24, with gaps of 0.42, and reports the ring as stretched. The ring is measured 0.01 short, and it takes a `tolerance` of 0.00001 to get 25.
- **The outer two of three close junctions overlap.** With stems at 47, 50 and 53 along a line, two stars of 8 are 6 apart. Only the short stretches between them are reported.
- **The known fault at a retraced cusp is real.** It showed in 8 of 3,000 lopsided cusps, each retraced three times, which agrees with README.md.
