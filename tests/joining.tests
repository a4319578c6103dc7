// Whatever is within the tolerance of a curve, as the caller gave it, is joined to it.

import borders { Contour, Motif, Options, Pattern, Point, fit, point }
import ./figures { ends_of, has_junctions, has_stretches, line, stars }

const stars_and_arrows = Pattern { ..stars, end: Motif.ornament("arrow", 8.0) }
const ring = Contour.circle(Point.zero(), 60.0)

test "a ray that rounding has left just outside a circle is joined to it" {
  start = point(42.43, 42.43)
  layout = fit([ring, line(start, point(70.0, 70.0))], stars_and_arrows)
  expect has_junctions(layout, [(start, 3)]) and ends_of(layout) == 1
  expect layout.problems().is_empty()
}

test "a ray is joined to a circle at a coarse tolerance too" {
  start = point(30.24, 40.32)
  paths = [Contour.circle(Point.zero(), 50.0), line(start, point(48.0, 64.0))]
  layout = fit(paths, stars_and_arrows, Options { tolerance: 0.5 })
  expect has_junctions(layout, [(start, 3)]) and ends_of(layout) == 1
  expect layout.problems().is_empty()
}

test "a ray that's more than four tolerances from a circle stays loose" {
  layout = fit([ring, line(point(42.46, 42.46), point(70.0, 70.0))], stars_and_arrows)
  expect has_junctions(layout, []) and ends_of(layout) == 2
  expect layout.problems().is_empty()
}

test "an arc that rounding has left just outside a circle is part of it" {
  quarter = Contour { start: point(42.43, 42.43), segments: [:arc(Point.zero(), 90.0)] }
  layout = fit([ring, quarter], stars_and_arrows)
  expect has_junctions(layout, []) and ends_of(layout) == 0
  expect has_stretches(layout, [(376.99, 38)]) and layout.problems().is_empty()
}
