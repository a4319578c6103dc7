import ./geometry { angle_of, point }
import ./meshes { unsmoothed }

fn sources_along(segments: [Segment], is_closed: Bool = false) -> List<Source> {
  contour = Contour { start: Point.zero(), segments, is_closed }
  outline = unsmoothed(contour, 0.25, 0.5)
  found = of(contour, outline)
  expect found.size == outline.points.size - 1
  found
}

// The angles at an edge's two ends, to a thousandth of a degree.
fn angles(source: Source, start: Point, end: Point) -> (F64, F64) {
  ways = source.directions(start, end)
  (angle_of(ways[0]).round_to(3), angle_of(ways[ways.size - 1]).round_to(3))
}

test "each line knows whether it came from a curve" {
  center = point(9.0, 2.0)
  segments: List<Segment> = [:line(point(9.0, 0.0)), :arc(center, 0.0), :arc(center, 90.0)]
  expect sources_along(segments, is_closed: true).map(source => source.is_straight())
    == [true, false, false, false, false, true]
}

test "a Bézier is only straight if its control points are in line" {
  (bow, is_straight) = each((0.0, true), (0.0001, false))
  (control, end) = (point(30.0, 10.0 + bow), point(90.0, 30.0))
  segment: Segment =
    each(:quadratic(control, end), :cubic(control, end, end), :cubic(end * 1.1, control, end))

  expect sources_along([segment]).all(source => source.is_straight() == is_straight)
}

test "a line keeps its source when a tiny one after it is left out" {
  (corner, end) = (point(9.0, 0.0), point(9.0, 0.1))
  expect sources_along([:line(corner), :line(end)]) is [source]
    and angles(source, Point.zero(), end) == (0.0, 0.0)
}

test "an edge has its curve's directions, wherever joining has put its ends" {
  center = point(0.0, 8.0)
  on_arc = [0.0, 5.0, 24.0].map(degrees => center + rotated(-center, degrees))
  first = sources_along([:arc(center, 90.0)])[0]
  expect angles(first, on_arc[1], on_arc[2]) == (5.0, 24.0)
  expect angles(first, on_arc[2], on_arc[1]) == (-156.0, -175.0)

  // The arc doesn't go on past its start.
  expect angles(first, point(-0.4, 0.0), on_arc[1]) == (0.0, 5.0)
}

test "a cubic whose handle has no length sets off toward its next control point" {
  controls = [Point.zero(), Point.zero(), point(8.0, 8.0), point(8.0, 16.0)]
  first = sources_along([:cubic(controls[1], controls[2], controls[3])])[0]
  expect angles(first, Point.zero(), cubic_at(controls, first.to)).0 == 45.0
}
