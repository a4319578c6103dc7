# borders

This Stet package fits dashes, dots or repeating ornaments along paths. An ordinary dashed border ends in a stub, and its corners fall in the gaps by chance. Here corners and junctions look deliberate, and closed outlines have no seam.

You give it paths and a pattern. It finds the ends, the junctions and the real corners, and fits a whole number of repeats into each *stretch* of path between them. It returns each piece's position, angle and length, for you to draw. An edge that paths share is drawn once.

## Laying out a border
Add the package to a Stet project with `stet add PATH/TO/borders local/borders`, and save this as src/main.stet. It puts dashes of 6 and gaps of 4 around a frame, with a rosette on each corner.

```stet
import local/borders { Contour, Motif, Pattern }

fn main() {
  frame = Contour.rectangle(0.0, 0.0, 35.0, 22.0)
  pattern = Pattern { ..Pattern.dashed(6.0, 4.0), corner: Motif.ornament("rosette", 8.0) }
  layout = borders.fit([frame], pattern)

  for piece in layout.pieces {
    (x, y) = (piece.position.x.round_to(2), piece.position.y.round_to(2))
    (angle, length) = (piece.angle.round_to(2), piece.length.round_to(2))
    Console.print("{piece.name} at {x},{y}, angle {angle}, length {length}")
  }

  Console.print("{layout.problems().size} of {layout.stretches.size} stretches break the limits")
}
```

`stet run src/main.stet` prints this. The rosettes keep their length, and the dashes on the long sides grow to fit.

```text
rosette at 0,0, angle -45, length 8
rosette at 35,0, angle 45, length 8
rosette at 35,22, angle 135, length 8
rosette at 0,22, angle -135, length 8
dash at 11.88,0, angle 0, length 6.75
dash at 23.13,0, angle 0, length 6.75
dash at 35,11, angle 90, length 6
dash at 23.13,22, angle 180, length 6.75
dash at 11.88,22, angle 180, length 6.75
dash at 0,11, angle -90, length 6
0 of 4 stretches break the limits
```

demo/main.stet shows how to draw the pieces. In this package's folder, `stet run demo/main.stet > sheet.svg` makes a sheet of eight samples.

## What you give
**A pattern** says what to draw. Its *repeat* is a list of *motifs*, which are dashes or ornaments, each with a gap after it. `Pattern.dashed(dash, gap)` and `Pattern.dotted(dot, gap)` make the usual patterns, and this one uses every field:

```stet
Pattern {
  repeat: [Motif.dash(14.0).then_gap(4.0), Motif.ornament("leaf", 9.0).then_gap(4.0)],
  min_scale: 0.8,  // The default is 0.75.
  max_scale: 1.5,  // The default is 1.25.
  corner: Motif.ornament("rosette", 12.0),
  end: Motif.ornament("arrow", 8.0),
  junction: Motif.dash(20.0, "cross"),
}
```

Dashes and gaps grow or shrink, all by the same scale within a stretch, and `min_scale` and `max_scale` are the limits on that scale. Ornaments are rigid. The repeat's first motif is centered on each corner and junction, and lies just inside each end. If you give a special piece for a `corner`, an `end` or a `junction`, it takes that motif's place there.

**The paths** say where to draw it, in any unit that you like. `Contour.rectangle`, `circle`, `polygon` and `polyline` make the usual ones. Any other is a `Contour { start, segments, is_closed }`, whose segments are `:line(to)`, `:quadratic(control, to)`, `:cubic(first, second, to)` and `:arc(center, degrees)`. All the paths in one call are one drawing, and join wherever they touch or cross.

**The options** are a third argument that you can leave out, such as `Options { tolerance: 0.5 }`.

| Option | Meaning | Default |
|-|-|-|
| `corner_angle` | The least turn that makes a corner | 25 degrees |
| `corner_reach` | How far to look on each side to measure a turn. Much smaller wiggles are ignored, and a curve that's about this tight is a corner | A quarter of a repeat |
| `tolerance` | Points and edges that are this close are the same | 0.01, or a thousandth of a repeat if that's less |
| `corner_size` | The greatest length, along the path, of a rounding or a cut that counts as one corner | None |
| `repeat_multiple` | Each stretch's number of repeats is a multiple of this, from 1 to 1000 | 1 |

A `repeat_multiple` of 2 puts a piece at the middle of each side, and 4 makes a ring's quarters alike.

## What you get
`fit` returns a `Layout`.
- **`pieces`** lists what to draw. Each piece has its motif's `name`, the `position` of its middle, an `angle` in degrees from the x axis toward the y axis, a `length` and a `role` (`:repeat`, `:corner(turn)`, `:end` or `:junction(arm_angles)`). Place an ornament by its position and angle. Stroke a dash along its `lines`, which bend with the path.
- **`stretches`** says how the paths were divided. Each stretch has a `start`, an `end`, a `length`, its number of `repeats`, their `scale`, and the `spans` that its pieces and gaps take up.
- **`problems()`** returns the stretches that break the limits. They're still filled. A stretch's `problem` is `:stretched` or `:squeezed` if no number of repeats fits it, and `:too_short` if it can't hold one and has no corner to merge across.
- **`dropped`** lists the corners that were given up to merge a short stretch. It also lists any end or junction that lost its piece because a stretch was too short for the ornaments at its ends. An arrow of 8 on a stem of 7 is left off and listed here, even where the junction has only a dash.

NOTES.md has the finer rules.

## Rounded and cut corners
With `corner_size`, each rounding or cut that's no longer than that is one corner, halfway along it. This card gets a rosette in the middle of each rounding:

```stet
import local/borders { Contour, Motif, Options, Pattern, point }

fn main() {
  // It's 100 by 60, with a radius of 8, so each rounding is 12.57 long.
  card = Contour {
    start: point(8.0, 0.0),
    segments: [
      :line(point(92.0, 0.0)),
      :arc(point(92.0, 8.0), 90.0),
      :line(point(100.0, 52.0)),
      :arc(point(92.0, 52.0), 90.0),
      :line(point(8.0, 60.0)),
      :arc(point(8.0, 52.0), 90.0),
      :line(point(0.0, 8.0)),
      :arc(point(8.0, 8.0), 90.0),
    ],
    is_closed: true,
  }

  pattern = Pattern { ..Pattern.dashed(6.0, 4.0), corner: Motif.ornament("rosette", 8.0) }
  layout = borders.fit([card], pattern, Options { corner_size: 20.0 })
  for piece in layout.pieces.filter(piece => piece.name == "rosette") {
    // The first is at 97.66,2.34.
    Console.print("{piece.position.x.to_fixed(2)},{piece.position.y.to_fixed(2)}")
  }
}
```

Roundings and cuts both lie between two *sides*, which are straight runs at least `corner_reach` long. A *rounding* is made of arcs, Béziers or short lines, and turns one way by `corner_angle` or more, with no joint as sharp as that. A *cut* is one straight run that's shorter than both sides, and whose ends turn the same way, by `corner_angle` to 150 degrees in all.

## Limits
**Numbers and sizes**
- Coordinates and lengths can be up to 1e9. An option that's a length has to be at least a millionth. `fit` fails with a `Refusal` if a number is out of range.
- Lengths and the limits on the scale are rounded to millionths, and a fit that's only exact before that isn't forgiven. So with no gap at all, six beads of 10/6 don't fit on a side of 10.
- `fit` doesn't limit how many pieces it makes, so bound the sizes in input that you don't trust.
- A drawing of a million short edges takes a few seconds. The time grows with the square of the number of long edges that slant side by side or meet at one point, as in diagonal hatching or a fan: 10,000 take about half a second, and 40,000 about eight.

**Ornaments**
- Ornaments are only kept apart within a stretch. Those on the two sides of a sharp corner, on separate paths, or on the outer two of three close junctions can overlap, and that isn't reported.
- To lay beads that touch along straight sides, take 0.00001 off the bead and make that the gap: `Pattern { ..Pattern.dotted(bead - 0.00001, 0.00001), max_scale: 3.0 }`. The recipe doesn't work on a curve, which is measured a little short: a ring that should hold 25 beads gets 24, and is reported as stretched.

**Counts of repeats**
- With a `repeat_multiple` of 2, the middle piece is off center if a side's two ends take up different lengths, as a loose end and a corner do.
- With `repeat_multiple`, a stretch keeps its usual count in two cases, and neither is a `problem` in itself. One is if that count is within the limits and no multiple is, as on a side that's one repeat long. The other is if even the smallest multiple's ornaments would overlap. Look at a stretch's `repeats` to find them, and widen `min_scale` and `max_scale` to get a multiple in the first case.

**Tangent paths**
- Paths that are tangent stay within the tolerance of each other for some way. That *contact* is one junction if it's shorter than `corner_reach`. A longer one may stay two junctions, with a short stretch between them.
- A circle touches a line for `sqrt(8 * radius * tolerance)`, so with a repeat of 10 and the default options, the limit is a radius of 78. For two circles, count the radius as `a * b / (a + b)` if they touch from outside, and `a * b / (a - b)` from inside. A smaller `tolerance` shortens a contact.

**Roundings and cuts**

These don't count as one corner, and get whatever corners they'd have without `corner_size`:
- A scooped corner doesn't, since it meets its sides sharply. Nor does an S-bend, which turns both ways.
- A circle doesn't, and nor does a rounding between curved sides, however gently they bend.
- The short end of a plain box isn't a cut, and nor is a side of a regular octagon.
- A rounding or a cut doesn't count if it's longer than `corner_size`, or has a junction on it, even at one of its ends.

### Known faults
- A cusp that other paths retrace can come out as a junction with a short stub, in place of a corner. The stub is reported as too short. That happens to about 1 in 800 random cusps that are each retraced three times.
- Two paths in a row that are each smaller than the tolerance can leave a gap between their neighbors, so that a rounding there doesn't count.
- A curve that's drawn as short lines can keep two junctions on a contact, if another path crosses the contact beside its middle. That happens to about 1 in 25 of those.
- With a tolerance as large as a fifth of `corner_reach`, joining can bend a path enough to give it a false corner. Beside a junction, that's listed in `dropped`.
- A curve whose radius is under twice `corner_reach` can get a corner of its own, beside a joint that turns the other way.
- A gentle joint beside a tight curve may get no corner, or rarely a misplaced one.
- A rounding that's made of lines as long as `corner_reach` is no corner, since each of those lines is a side.
- Where no count is within the limits, `repeat_multiple` can squeeze the gaps to nothing. The stretch is reported as squeezed.
- At an exact tie between two counts, equal sides can get different ones. Take a box of 100 by 60 with 10 cut from each corner, and dashes of 6 with gaps of 4. Three of its cuts hold one repeat, and the fourth holds two.

## What's proved
These are proved of the layout that `fit` returns, for any paths, pattern and options. They start from the ends, junctions, corners, roundings and cuts that were found. Joining the paths, measuring them and finding those places is only tested, and so is where each piece is put.

The pattern's lengths and limits are rounded to millionths first. Sums are exact in half-millionths, so adding up the layout's floats can be off in the last digits.
- A stretch's spans add up to exactly its length, and the stretches add up to the length of the joined paths.
- A stretch holds a whole number of repeats, with the pattern's motifs and gaps in order. It holds none only if it's too short for one, and then it's reported.
- The number of repeats is a multiple of `repeat_multiple` whenever some multiple is within the limits. If none is, it's still a multiple, unless the number that's used is within the limits, or the smallest multiple's ornaments are longer than the stretch.
- Every piece is the pattern's special piece for its role, or if there's none, one of the repeat's motifs. An ornament keeps its `length`. It takes up just that much of the path, except in a stretch that's shorter than the ornaments at its two ends.
- Every corner that's found is kept or listed in `dropped`. A kept corner has a piece, and each stretch that starts or stops on it holds a repeat.
- Each rounding or cut that's found is one corner, and replaces any sharp corner on it or at its ends. Elsewhere the same corners are found as without it, though which of them are dropped can change.
- A corner is only dropped if a repeat wouldn't fit between it and an end, a junction or a kept corner, or around its whole loop.
- If a stretch isn't reported, none of its spans is outside the limits by as much as a half-millionth. If it is, its `problem` is the right one, and no number of repeats would have fit. `problems()` lists just the reported stretches.

One more rule is proved of the step that spaces a single stretch, and only tested of whole layouts: `repeat_multiple` changes a stretch's spacing only when it turns a count that isn't a multiple into one that is.

The proofs cover the calls that return. That `fit` doesn't panic, and that it accepts valid input, is only tested.

## What's only tested
All the geometry is only tested, on examples and on generated drawings of lines, arcs and Béziers. The tests in tests/ measure layouts against the exact curves.
- **Every path is drawn, and a shared edge only once.** That's tested at the default tolerance, with curves that are drawn again in parts and backward. What's drawn has to stay within four tolerances of the curves, and within half of one on a lone arc.
- **Ends, junctions and corners are in the right places.** On straight paths, the tests know every one. On curves, they know each clean crossing or end, and check that there's no junction where nothing branches. With a range of options, they check that smooth curves and small wiggles have no corners, and that points along a straight side change none.
- **Where curves meet.** These figures are generated at any angle and position, and with their paths in any order. Most have their curves as Béziers or short lines too.
  - Circles and lines that are tangent have one junction, which is on any other path that meets the contact.
  - An end, a copy or a passing edge is joined within the tolerance of a curve, and an end stays loose beyond four.
  - Spokes that are 10 degrees apart or more have one hub.
  - A sharp joint between curves has the only corner, and an arc between two such joints has none of its own. Those curves have a radius of at least twice `corner_reach`.
- **Which roundings and cuts count, and their middles, turns and angles.** That's tested on chosen shapes at each limit, and on generated outlines that are split, reversed, started anywhere and drawn twice, at tolerances from 0.001 to 0.5. The generated test leaves out a rounding that turns by `corner_angle` within three tolerances, which may not count. It also leaves out a drawing in which two tiny paths leave a gap, which is a known fault.
- **`repeat_multiple` leaves the corners, ends and junctions where they are,** which is tested on generated drawings. The choice of the multiple that's nearest to scale 1 is tested against trying every one.
- **Every position, angle and line,** a stretch's `scale`, and the `length` of a dash at a corner, an end, a junction or a loop's start.
- **There are no other pieces** than those that the stretches' spans refer to.
- **The finer rules in NOTES.md,** such as which count of repeats is chosen, and when an end or a junction is left without a piece.
