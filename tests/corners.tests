// Checks that only real corners are found, however a path is drawn and whatever the options are.

import borders { Contour, Layout, Options, Pattern, Point, fit }

const dashes = Pattern.dashed(6.0, 4.0)

// Every corner that was found, whether it got a piece or was dropped.
fn corners_of(layout: Layout) -> List<Point> {
  layout.pieces.filter(piece => piece.role is :corner(_)).map(piece => piece.position)
    + layout.dropped.filter(entry => entry.role is :corner(_)).map(entry => entry.position)
}

test "a circle has no corners at a coarse tolerance, or at a small corner angle" {
  (radius, options) =
    each((7.0, Options { tolerance: 0.5 }), (200.0, Options { corner_angle: 0.5 }))
  layout = fit([Contour.circle(Point.zero(), radius)], dashes, options)
  expect corners_of(layout).is_empty() and layout.problems().is_empty()
}
