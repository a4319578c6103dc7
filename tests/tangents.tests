// A tangent contact that's shorter than corner_reach is one junction, with all its arms.

import borders { Contour, Point, fit, point }
import ./figures { ends_of, has_junctions, has_stretches, line, stars }
import ./samples { direction }

test "a circle, its tangent and its radius meet at one junction" {
  contact = point(15.0, 20.0)
  tangent = line(point(55.0, -10.0), point(-25.0, 50.0))
  layout = fit([Contour.circle(Point.zero(), 25.0), tangent, line(Point.zero(), contact)], stars)
  expect has_junctions(layout, [(contact, 5)]) and ends_of(layout) == 3
  expect has_stretches(layout, [(25.0, 2), (50.0, 5), (50.0, 5), (157.08, 16)])
  expect layout.problems().is_empty()
}

// Where six circles meet, if each goes through the origin and has its center on two of the others.
fn rosette_junctions(radius: F64) -> List<(Point, Int)> {
  around = List.filled_by(12, i => {
    (direction(30.0 * F64(i)) * if i % 2 == 0 { radius } else { radius * 3.0.sqrt() }, 4)
  })

  around + [(Point.zero(), 12)]
}

test "a rosette has one junction at its center" {
  circles = List.filled_by(6, i => Contour.circle(direction(60.0 * F64(i)) * 40.0, 40.0))
  layout = fit(circles, stars)
  expect has_junctions(layout, rosette_junctions(40.0))
  expect has_stretches(layout, List.filled(24, (41.89, 4)) + List.filled(6, (83.78, 8)))
  expect layout.problems().is_empty()
}

test "circles that touch from inside have one junction" {
  layout = fit([Contour.circle(Point.zero(), 40.0), Contour.circle(point(20.0, 0.0), 20.0)], stars)
  expect has_junctions(layout, [(point(40.0, 0.0), 4)], 0.9)
  expect has_stretches(layout, [(125.66, 12), (251.33, 25)]) and layout.problems().is_empty()
}
