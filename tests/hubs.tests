// Paths that leave one point in clearly different directions are one junction there.

import borders { Contour, Point, fit }
import ./figures { ends_of, has_junctions, has_stretches, stars }
import ./samples { direction }

test "straight spokes that are stored as Béziers have one hub" {
  count = each(12, 16, 36, 72)
  spokes = List.filled_by(count, i => {
    tip = direction(360.0 * F64(i) / F64(count)) * 50.0
    Contour { start: Point.zero(), segments: [:cubic(Point.zero(), tip, tip)] }
  })

  layout = fit(spokes, stars)
  expect has_junctions(layout, [(Point.zero(), count)]) and ends_of(layout) == count
  expect has_stretches(layout, List.filled(count, (50.0, 5))) and layout.problems().is_empty()
}
