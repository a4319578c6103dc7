// Checks that only real corners are found, however a path is drawn and whatever the options are.

import borders { Contour, Layout, Options, Pattern, Point, fit, point }
import random
import ./answers { all_corners_of }
import ./curves { Curve }
import ./figures { dashes, through }
import ./samples { Coordinate, Sweep, Zoom, direction, distance }

data Setting { tolerance: F64, angle: F64, reach: F64 }

fn each_setting(check: fn(Setting)) {
  for tolerance in [0.01, 0.1, 0.5] {
    for angle in [1.0, 25.0, 60.0] {
      for reach in [0.1, 2.5, 10.0] { check(Setting { tolerance, angle, reach }) }
    }
  }
}

fn Setting.corners_on(self, path: Contour) -> List<Point> {
  options = Options { tolerance: @tolerance, corner_angle: @angle, corner_reach: @reach }
  all_corners_of(fit([path], dashes, options))
}

test "a circle or an arc has no corners, unless the tolerance is too coarse to follow it" (
  size: u8,
  sweep: Sweep,
) {
  each_setting(setting => {
    // NOTES.md gives this limit.
    radius = 3.0 * setting.tolerance / setting.angle.to_radians() + F64(size) / 8.0
    arc = Contour { start: point(radius, 0.0), segments: [:arc(Point.zero(), F64(sweep) * 15.0)] }
    expect setting.corners_on(arc) == []
    expect setting.corners_on(Contour.circle(Point.zero(), radius)) == []
  })
}

// The most that a curve's direction varies within some distance of a point, in degrees.
fn turn_near(curve: Curve, at: Point, reach: F64) -> F64 {
  headings = List
    .filled_by(4000, i => (F64(i) + 0.5) / 4000.0)
    .filter(t => distance(curve.at(t), at) <= reach)
    .map(t => curve.heading(t))
  turns = headings.map(way => headings[0].cross(way).atan2(headings[0].dot(way)).to_degrees())
  (turns.max() else 0.0) - (turns.min() else 0.0)
}

// These keep going along x. Where a curve meets itself, joining may bend it by a tolerance.
test "a Bézier only has a corner where it really turns" (heights: [Coordinate; 4], zoom: Zoom) {
  controls = List.filled_by(4, i => point(F64(2 * i), F64(heights[i])) * F64(zoom))
  curve = Curve { start: controls[0], segment: :cubic(controls[1], controls[2], controls[3]) }
  each_setting(setting => {
    for corner in setting.corners_on(curve.path()) {
      expect turn_near(curve, corner, setting.reach + 4.0 * setting.tolerance) >= setting.angle
    }
  })
}

// A side, in tenths, that follows a turn in steps of about 20 degrees.
data Side { turn: Turn, length: Tenths }
type Turn = Int where -5 <= it <= 5
type Tenths = Int where 10 <= it <= 60
type Parts = Int where 2 <= it <= 9

test "points along its straight sides don't change a path's corners" (
  sides: [Side; 2],
  last_turn: Turn,
  parts: Parts,
) {
  var plain: List<Point> = [point(-50.0, 0.0), Point.zero()], heading = 0.0

  // The odd amounts keep corners from being equal or just a reach apart, where rounding decides.
  for i, side in sides {
    heading += (21.3 + 0.4 * F64(i)) * F64(side.turn)
    length = F64(side.length) / 10.0 + 0.013
    plain.push(plain[plain.size - 1] + direction(heading) * length)
  }

  plain.push(plain[plain.size - 1] + direction(heading + 20.0 * F64(last_turn)) * 50.0)
  var sampled: List<Point> = [plain[0]]
  for i in 1..plain.size {
    for part in 1..parts {
      sampled.push(plain[i - 1].mix(plain[i], F64(part) / F64(parts)))
    }

    sampled.push(plain[i])
  }

  found = all_corners_of(fit([Contour.polyline(sampled)], dashes))
  expected = all_corners_of(fit([Contour.polyline(plain)], dashes))
  expect found.size == expected.size
  for i, corner in found { expect distance(corner, expected[i]) < 1e-6 }
}

// A line along the x axis, whose points stray to either side by up to a fortieth of the reach.
fn shaky_line(seed: u64, length: F64, reach: F64) -> Contour {
  var rng = random.new(seed), points = List<Point>(), x = 0.0
  while x < length {
    points.push(point(x, (rng.float() - 0.5) * reach / 20.0))
    x += (0.05 + 0.2 * rng.float()) * reach
  }

  Contour.polyline(points)
}

test "small wiggles are never corners, beside an end or a junction or anywhere else" (
  seed: u64,
  length: u8,
  crossing: u8,
) {
  reach = each(2.5, 40.0)
  x = F64(crossing) * reach / 50.0
  across = Contour.polyline([point(x, -90.0), point(x, 90.0)])
  stroke = shaky_line(seed, F64(length) * reach / 25.0, reach)
  expect all_corners_of(fit([stroke, across], dashes, Options { corner_reach: reach })) == []
}

test "a real corner near an end is still found" {
  (degrees, leg) = each((26.0, 1.3), (45.0, 0.8), (90.0, 0.4))
  hook: List<Point> = [point(-50.0, 0.0), Point.zero(), direction(degrees) * leg]
  expect all_corners_of(fit([Contour.polyline(each(hook, hook.reversed()))], dashes))
    == [Point.zero()]
}

test "a circle has no corners at a coarse tolerance, or at a small corner angle" {
  (radius, options) =
    each((7.0, Options { tolerance: 0.5 }), (200.0, Options { corner_angle: 0.5 }))
  layout = fit([Contour.circle(Point.zero(), radius)], dashes, options)
  expect all_corners_of(layout).is_empty() and layout.problems().is_empty()
}

test "a point in the middle of a narrow end doesn't take its corners away" {
  slot = [(-50.0, 0.0), (0.0, 0.0), (0.0, 1.325), (0.0, 2.65), (-50.0, 2.65)]
  layout = fit([through(slot)], dashes)
  expect all_corners_of(layout) == [point(0.0, 0.0), point(0.0, 2.65)]
}

test "a shaky line has no corners near its ends either" {
  stroke = Contour.polyline(List.filled_by(100, i => point(F64(i) * 8.0, F64(i % 2) * 4.0)))
  layout = fit([stroke], dashes, Options { corner_reach: 60.0 })
  expect all_corners_of(layout) == [] and layout.stretches.size == 1
}
