# Reviews

## 2027-01-09, at 692b486
Three bugs, all in the parts that are only tested. None is in `repeat_multiple`. The pattern is `Pattern.dashed(6.0, 4.0)` and the options are the defaults, unless a case says otherwise.

### What was tried
Everything went through `fit`, from a caller that isn't committed.
- About 42,000 stretches, with random patterns, special pieces, limits and multiples, against a model in exact fractions that tries every count. All agreed.
- Some 30 everyday drawings, such as bricks, pies, cards, scallops and touching circles, each turned, moved and rounded. A drawing that's far from the origin, or 1,000 times smaller or larger. Dense and noisy outlines, and pairs of close corners.
- 6,000 rounded or cut polygons with `corner_size`, made of arcs, Béziers or lines, started anywhere and split into paths.
- 30,000 degenerate drawings with extreme options. None panicked.
- Large drawings of up to 400,000 points. The times agree with README.md.

### Bugs
**1. A tangent point that another path meets breaks into several junctions.**
- Input: `Contour.circle(point(0.0, 0.0), 25.0)`, its tangent from (55,-10) to (-25,50), and its radius from (0,0) to (15,20). The pattern has `junction: Motif.ornament("star", 8.0)`.
- Right: one junction of five arms at (15,20), with one star, and nothing dropped or reported. All three paths meet exactly there. NOTES.md makes one junction of a tangent contact that's shorter than `corner_reach`, and this one is about 1 long, against 2.5. The same figure turned upright, so that it touches at (25,0), gets that answer.
- Got: three junctions of three arms. Two stars lie almost on top of each other, at (15.48,19.63) and (14.70,20.23), and the real junction is listed as dropped. Stretches of 0.60 and 0.38 are reported as too short.
- It's common. Of 400 such figures, with radii of 10 to 50 and turned by multiples of 15 degrees, 213 split. So did about 60% of pairs of touching circles with their common tangent, or with the line between their centers.
- A six-petal rosette has it too. Six circles of radius 40, centered 40 from (0,0) at every 60 degrees, should meet there in one junction of 12 arms. They get one of 8 arms, four more of 3 arms around it, and four stretches of 0.42 that are too short.

**2. A scooped corner gets an extra corner in the middle of its smooth arc.**
- Input: a closed contour from (0,0), with a line to (80,0), `:arc(point(100.0, 0.0), -90.0)`, and lines to (100,60) and (0,60). `corner_reach` is 10, and the pattern has `corner: Motif.ornament("rosette", 8.0)`.
- Right: five corners, with the arc as one stretch. By NOTES.md, a bend that keeps turning is a curve unless its radius is up to about 1.5 times `corner_reach`, and this is 2 times. A circle of that radius gets no corner, and nor does the same arc as an ordinary rounding.
- Got: six corners. The extra rosette is at (85.86,14.14), with a turn of -28.7, and both halves of the arc are reported as squeezed. That happens for radii up to 22.
- With the default options, a scoop of radius 4 or 5 has the same false corner, and lists it in `dropped`.

**3. An end loses its ornament though no other ornament is near.** This one is minor.
- Input: lines from (0,0) to (100,0) and from (50,0) to (50,7), with `end: Motif.ornament("arrow", 8.0)`.
- Right: three arrows. README.md only drops a piece that "would have overlapped its neighbor's ornament", and the junction has a plain dash. NOTES.md says that dashes shrink, and that an ornament that's longer than its stretch overhangs it.
- Got: two arrows, and the end at (50,7) is listed as dropped. With a stem of 8 it keeps its arrow. If that's wanted, those two sentences need to change.

### Named gaps, for the owner to decide
Each was tried, is as README.md or NOTES.md says, and could hurt a user.
- **A count that isn't a multiple isn't reported.** With `repeat_multiple` 2, a box of 110 by 28 has 3 repeats on its short sides, so their middles are gaps, and `problems()` is empty. This is NOTES.md's first open question.
- **A multiple can squeeze the gaps to nothing.** With `Pattern.dotted(4.0, 6.0)`, a side of 16 holds 2 repeats at 0.67. With a multiple of 4 it holds 4 at a scale of 0, so the dots touch. Both are reported alike, as squeezed.
- **A multiple of 2 misses the middle between an end and a corner.** On the path (0,0), (100,0), (100,100), the first side's middle dash is at 51.46.
- **Ornaments overlap inside a sharp corner, unreported.** With `Pattern.dotted(8.0, 2.0)` on (100,0), (0,0), (100,20), two dots of 8 are 1.92 apart.
- **A rounding made of coarse lines is silently no corner.** A card of 100 by 60 with a radius of 12, six lines to each rounding and `corner_size` 20 gets no corners, since each line is 3.13 long and so is a side.
- **Two tiny paths can break a line.** Draw (0,0) to (50,0), then 50 to 50.009, 50.016 to 100, and 50.009 to 50.016. The line gets two loose ends at its middle, and nothing is reported. The owner has accepted this.

The other known fault, at a retraced cusp, didn't show in 2,000 tries on symmetrical cusps.
