// A corner between curves is on their joint, and their smooth parts have none.

import borders { Contour, Layout, Motif, Options, Pattern, Point, Segment, fit, point }
import ./figures { dashes, has_stretches, leeway }
import ./samples { distance }

const rosette = Motif.ornament("rosette", 8.0)

// Whether just these corners were found, in any order, and none was dropped.
fn has_corners(layout: Layout, expected: [Point], margin: F64 = leeway) -> Bool {
  found = layout.pieces.filter(piece => piece.role is :corner(_))
  layout.dropped.is_empty()
    and found.size == expected.size
    and expected.all(at => found.any(piece => distance(piece.position, at) <= margin))
}

fn crest(radius: F64) -> Contour {
  segments: List<Segment> = [
    :arc(point(0.0, radius), 180.0),
    :arc(point(0.6, -0.8) * radius, -180.0),
  ]
  Contour { start: point(0.0, 2.0 * radius), segments }
}

test "a wave's crest has its rosette on the joint" {
  layout = fit([crest(25.0)], Pattern { ..Pattern.dashed(24.0, 16.0), corner: rosette })
  expect has_corners(layout, [Point.zero()])
  expect has_stretches(layout, [(78.54, 2), (78.54, 2)]) and layout.problems().is_empty()
}

test "a small wave's crest has its rosette on the joint" {
  layout = fit([crest(6.0)], Pattern { ..dashes, corner: rosette })
  expect has_corners(layout, [Point.zero()])
  expect has_stretches(layout, [(18.85, 2), (18.85, 2)])
  expect layout.stretches.all(stretch => stretch.problem == :squeezed)
}
