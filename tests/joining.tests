// Whatever is within the tolerance of a curve, as the caller gave it, is joined to it.

import borders { Contour, Motif, Options, Pattern, Point, fit, point }
import random { Rng }
import ./answers { ends_of, has_junctions, has_stretches, leeway, shortest_first }
import ./curves { Curve }
import ./figures { Placement, between, line, stars }
import ./samples { direction }

const stars_and_arrows = Pattern { ..stars, end: Motif.ornament("arrow", 8.0) }
const ring = Contour.circle(Point.zero(), 60.0)

test "a ray that rounding has left just outside a circle is joined to it" {
  start = point(42.43, 42.43)
  layout = fit([ring, line(start, point(70.0, 70.0))], stars_and_arrows)
  expect has_junctions(layout, [(start, 3)]) and ends_of(layout) == 1
  expect layout.problems().is_empty()
}

test "a ray is joined to a circle at a coarse tolerance too" {
  start = point(30.24, 40.32)
  paths = [Contour.circle(Point.zero(), 50.0), line(start, point(48.0, 64.0))]
  layout = fit(paths, stars_and_arrows, Options { tolerance: 0.5 })
  expect has_junctions(layout, [(start, 3)], 2.0) and ends_of(layout) == 1
  expect layout.problems().is_empty()
}

test "a ray that's more than four tolerances from a circle stays loose" {
  layout = fit([ring, line(point(42.46, 42.46), point(70.0, 70.0))], stars_and_arrows)
  expect has_junctions(layout, []) and ends_of(layout) == 2
  expect layout.problems().is_empty()
}

test "an arc that rounding has left just outside a circle is part of it" {
  quarter = Contour { start: point(42.43, 42.43), segments: [:arc(Point.zero(), 90.0)] }
  layout = fit([ring, quarter], stars_and_arrows)
  expect has_junctions(layout, []) and ends_of(layout) == 0
  expect has_stretches(shortest_first(layout), [(376.99, 38)], leeway)
    and layout.problems().is_empty()
}

// An arc or a Bézier from the origin to (100,0), which bends toward y all the way.
fn any_bow(edit rng: Rng) -> Curve {
  end = point(100.0, 0.0)
  first = point(between(edit rng, 20.0, 50.0), between(edit rng, -50.0, -30.0))
  second = point(between(edit rng, 50.0, 80.0), first.y)
  half = between(edit rng, 40.0, 110.0)
  Curve {
    start: Point.zero(),
    segment: match rng.below(3) {
      0 => :arc(point(50.0, 50.0 / half.to_radians().tan()), 2.0 * half)
      1 => :quadratic(first, end)
      else => :cubic(first, second, end)
    },
  }
}

// The point that's some way from a curve, on the outside of its bend if that's positive.
fn beside(curve: Curve, t: F64, gap: F64) -> Point {
  curve.at(t) - curve.heading(t).perpendicular() * gap
}

// A gap of less than the tolerance on either side, which is often only just less.
fn any_gap(edit rng: Rng, tolerance: F64) -> F64 {
  (1.0 - rng.float().powi(2)) * 0.999 * if rng.chance(0.7) { tolerance } else { -tolerance }
}

test "an end is joined within the tolerance of a curve, and is loose beyond four" (seed: u64) {
  var rng = random.new(seed)
  tolerance = each(0.01, 0.1, 0.5)
  (curve, t, placement) = (any_bow(edit rng), between(edit rng, 0.2, 0.8), Placement.any(edit rng))
  side = if rng.chance(0.5) { 1.0 } else { -1.0 }
  (gap, is_joined) = each((any_gap(edit rng, tolerance), true), (side * 4.001 * tolerance, false))
  ends = [beside(curve, t, gap), beside(curve, t, side * 15.0)]
  ray = if rng.chance(0.5) { line(ends[0], ends[1]) } else { line(ends[1], ends[0]) }

  layout = fit(placement.draw(edit rng, [curve.path(), ray]), stars, Options { tolerance })
  expected: List<(Point, Int)> = if is_joined { [(placement.of(ends[0]), 3)] } else { [] }
  expect has_junctions(layout, expected, 4.0 * tolerance)
  expect ends_of(layout) == if is_joined { 3 } else { 4 }
}

test "part of a curve that's drawn again within the tolerance adds nothing" (seed: u64) {
  var rng = random.new(seed)
  tolerance = each(0.01, 0.1, 0.5)
  curve = any_bow(edit rng)
  part = curve.part(between(edit rng, 0.1, 0.9), between(edit rng, 0.1, 0.9))
  offset = direction(between(edit rng, 0.0, 360.0)) * any_gap(edit rng, tolerance)
  moved = Placement { way: direction(0.0), offset }.draw(edit rng, [part.path()])

  paths = Placement.any(edit rng).draw(edit rng, moved + [curve.path()])
  layout = fit(paths, stars, Options { tolerance })
  expect has_junctions(layout, []) and ends_of(layout) == 2
}

test "a line or a curve that passes within the tolerance of a curve touches it" (seed: u64) {
  var rng = random.new(seed)
  (curve, t, placement) = (any_bow(edit rng), between(edit rng, 0.3, 0.7), Placement.any(edit rng))
  at = beside(curve, t, any_gap(edit rng, 0.01).abs())
  along = curve.heading(t) * 20.0
  center = beside(curve, t, between(edit rng, 10.0, 50.0))
  passing = each(line(at - along, at + along), Contour {
    start: center + (at - center).rotate(direction(-61.0)),
    segments: [:arc(center, 130.0)],
  })

  layout =
    fit(placement.draw(edit rng, [curve.path(), passing]), stars, Options { corner_reach: 5.0 })
  expect has_junctions(layout, [(placement.of(at), 4)], 2.5) and ends_of(layout) == 4
}
