# borders

Fits dashes, dots or repeating ornaments along paths, so that corners and junctions look deliberate and closed outlines have no seam. You give it paths and a pattern. It finds the real corners, fits a whole number of repeats into each *stretch* between them, and returns each piece's position, angle and length. An edge that paths share is drawn once.

Add it to a Stet project with `stet add PATH/TO/borders local/borders`, and then:

```stet
import local/borders { Contour, Motif, Pattern }

fn main() {
  // Two rooms that share a wall.
  rooms = [Contour.rectangle(0.0, 0.0, 60.0, 42.0), Contour.rectangle(60.0, 0.0, 33.0, 42.0)]
  pattern = Pattern { ..Pattern.dashed(6.0, 4.0), corner: Motif.ornament("rosette", 8.0) }
  layout = borders.fit(rooms, pattern)

  for piece in layout.pieces {
    at = piece.position
    Console.print("{piece.name} at {at.x},{at.y}, angle {piece.angle}, length {piece.length}")
  }

  for stretch in layout.problems() {
    Log.line("the stretch from {stretch.start.x},{stretch.start.y} breaks the limits")
  }
}
```

demo/main.stet draws six samples as SVG, and shows how to render pieces: `stet run demo/main.stet > sheet.svg`.

## What you give
**Paths.** `Contour.rectangle`, `circle`, `polygon` and `polyline` make the usual ones. Any other is a `Contour { start, segments, is_closed }`, whose segments are `:line(to)`, `:quadratic(control, to)`, `:cubic(first, second, to)` and `:arc(center, degrees)`. All the paths in one call are one drawing, and join wherever they touch or cross.

**A pattern.** `Pattern.dashed(dash, gap)` and `Pattern.dotted(dot, gap)` are the usual ones, and this has everything:

```stet
Pattern {
  repeat: [Motif.dash(14.0).then_gap(4.0), Motif.ornament("leaf", 9.0).then_gap(4.0)],
  min_scale: 0.8,  // The default is 0.75.
  max_scale: 1.5,  // The default is 1.25.
  corner: Motif.ornament("rosette", 12.0),
  end: Motif.ornament("arrow", 8.0),
  junction: Motif.dash(20.0, "cross"),
}
```

Dashes and gaps stretch, all by the same scale within a stretch. Ornaments are rigid. The repeat's first motif is centered on each corner and junction, and lies just inside each end. A special piece takes its place there.

Ornaments are only kept apart within a stretch. Those on the two sides of a sharp corner, on separate paths, or on the outer two of three close junctions can overlap, and that isn't reported.

To lay beads that touch, take 0.00001 off the bead and make that the gap: `Pattern { ..Pattern.dotted(bead - 0.00001, 0.00001), max_scale: 3.0 }`. Lengths are rounded to millionths, so with no gap at all, six beads of 10/6 don't fit on a side of 10.

**Options,** as a third argument, such as `Options { tolerance: 0.5 }`:

| Option | Meaning | Default |
|-|-|-|
| `corner_angle` | The least turn that makes a corner | 25 degrees |
| `corner_reach` | How far to look on each side to measure a turn. Much smaller wiggles are ignored, and a curve that's about this tight is a corner | A quarter of a repeat |
| `tolerance` | Points and edges that are this close are the same | 0.01, or a thousandth of a repeat if that's less |

Use any unit. Lengths are worked out to a millionth of it, and coordinates and lengths can be up to 1e9. `fit` fails with a `Refusal` if a number is out of range. It doesn't limit how many pieces it makes, so bound the sizes in input that you don't trust.

## What you get
- **`pieces`:** each has its motif's `name`, the `position` of its middle, an `angle` in degrees from the x axis toward the y axis, a `length` and a `role` (`:repeat`, `:corner(turn)`, `:end` or `:junction(arm_angles)`). Place an ornament by its position and angle. Stroke a dash along its `lines`, which bend with the path.
- **`stretches`:** each has a `start`, an `end`, a `length`, its number of `repeats`, their `scale`, and the `spans` that its pieces and gaps take up.
- **`problems()`:** the stretches that break the limits. They're still filled. A stretch's `problem` is `:stretched` or `:squeezed` if no number of repeats fits it, and `:too_short` if it can't hold one and has no corner to merge across.
- **`dropped`:** the corners that were given up to merge a short stretch, and any end or junction whose piece would have overlapped its neighbor's ornament.

NOTES.md has the finer rules.

## What's proved
These are proved of the layout that `fit` returns, for any paths, pattern and options. The proofs begin once the paths have been joined and measured and their corners found, and take all that as given. They use the pattern's lengths and limits as rounded to millionths, and count in whole half-millionths, which the layout gives as floats.
- A stretch's spans add up to exactly its length, and the stretches add up to the length of the joined paths.
- A stretch holds a whole number of repeats, with the pattern's motifs and gaps in order. That's zero only if one won't fit within the limits, and then it's reported.
- Every piece is the pattern's special piece for its role, or if there's none, one of the repeat's motifs. A rigid one has its own `length`. Its spans aren't resized either, except in a stretch that's shorter than the ornaments at its two ends.
- Every corner that's found is kept or listed in `dropped`. A kept corner has a piece, and each stretch that starts or stops on it holds a repeat.
- A corner is only dropped if a repeat wouldn't fit between it and an end, a junction or a kept corner, or around its whole loop.
- If a stretch isn't reported, none of its spans is outside the limits by as much as a half-millionth. If it is, its `problem` is the right one, and no number of repeats would have fit. `problems()` lists just the reported stretches.

The proofs cover the calls that return. That `fit` doesn't panic, and that it accepts valid input, is only tested.

## What's only tested
All the geometry is only tested, on examples and on generated drawings of lines, arcs and Béziers. The tests in tests/ measure layouts against the exact curves.
- **Every path is drawn, and a shared edge only once.** That's tested at the default tolerance, with curves that are drawn again in parts and backward. What's drawn has to stay within four tolerances of the curves, and within half of one on a lone arc.
- **Ends, junctions and corners are in the right places.** On straight paths, the tests know every one. On curves, they know each clean crossing or end, and check that there's no junction where nothing branches. With a range of options, they check that smooth curves and small wiggles have no corners, and that points along a straight side change none. Real corners on curves, and curves that only touch, are checked on chosen shapes.
- **Every position, angle and line,** a stretch's `scale`, and the `length` of a dash at a corner, an end, a junction or a loop's start.
- **There are no other pieces** than those that the stretches' spans refer to.
- **The finer rules in NOTES.md,** such as which count of repeats is chosen, and when an end or a junction is left without a piece.

One fault is known. A cusp that other paths retrace can come out as a junction with a short stub, in place of a corner. The stub is reported as too short. That happens to about 1 in 400 random cusps that are each retraced three times.

A drawing of a million short edges takes a few seconds. The time grows with the square of the number of long edges that slant side by side or meet at one point, as in diagonal hatching or a fan: 10,000 take about half a second, and 40,000 about eight.
