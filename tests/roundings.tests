// Checks which roundings and cuts count as corners, and what they get, on chosen shapes.

import borders { Contour, Layout, Options, Pattern, Point, fit, point }
import ./samples { direction, distance }

const dashes = Pattern.dashed(6.0, 4.0)
const usual = Options { corner_size: 20.0 }

fn points(pairs: [(F64, F64)]) -> List<Point> { pairs.map(((x, y)) => point(x, y)) }

// Whether the corners that got a piece are just these, in any order.
fn has_corners(layout: Layout, expected: [(F64, F64)], margin: F64 = 0.01) -> Bool {
  found = layout.pieces.filter(piece => piece.role is :corner(_))
  found.size == expected.size
    and points(expected).all(at => found.any(piece => distance(piece.position, at) <= margin))
}

// The turn and the angle of each corner that got a piece, to two places.
fn turns_and_angles(layout: Layout) -> List<(F64, F64)> {
  layout.pieces.filter_map(piece => {
    :corner(turn) = piece.role else return none
    (turn.round_to(2), piece.angle.round_to(2))
  })
}

// Whether the stretches have these lengths and numbers of repeats, in order.
fn has_stretches(layout: Layout, expected: [(F64, Int)]) -> Bool {
  layout.stretches.map(stretch => stretch.repeats) == expected.map(one => one.1)
    and List
      .filled_by(expected.size, i => layout.stretches[i].length - expected[i].0)
      .all(miss => miss.abs() <= 0.01)
}

fn is_as_before(path: Contour, options: Options = usual) -> Bool {
  fit([path], dashes, options) == fit([path], dashes, Options { ..options, corner_size: none })
}

const box_turns: List<(F64, F64)> = [(90.0, 45.0), (90.0, 135.0), (90.0, -135.0), (90.0, -45.0)]

fn cut_box(cut: F64) -> Contour {
  Contour.polygon(points([
    (cut, 0.0),
    (100.0 - cut, 0.0),
    (100.0, cut),
    (100.0, 60.0 - cut),
    (100.0 - cut, 60.0),
    (cut, 60.0),
    (0.0, 60.0 - cut),
    (0.0, cut),
  ]))
}

// Each step turns by some degrees, and then goes some way.
fn walk(steps: [(F64, F64)]) -> Contour {
  var passed: List<Point> = [Point.zero()], heading = 0.0
  for (turn, length) in steps {
    heading += turn
    passed.push(passed[passed.size - 1] + direction(heading) * length)
  }

  Contour.polyline(passed)
}

test "a cut box has one corner in the middle of each cut" {
  layout = fit([cut_box(10.0)], dashes, usual)
  expect has_corners(layout, [(95.0, 5.0), (95.0, 55.0), (5.0, 55.0), (5.0, 5.0)])
  expect turns_and_angles(layout) == box_turns
  expect has_stretches(layout, [(54.14, 5), (94.14, 9), (54.14, 5), (94.14, 9)])
  expect layout.dropped.is_empty() and layout.problems().is_empty()
}

test "a small cut has its piece in the middle too" {
  layout = fit([cut_box(1.0)], dashes, usual)
  expect has_corners(layout, [(99.5, 0.5), (99.5, 59.5), (0.5, 59.5), (0.5, 0.5)])
  expect layout.dropped.is_empty()
}

test "a cut's ends have to turn the same way, by corner_angle to 150 degrees in all" {
  (first, second, counts) = each(
    (12.5, 12.5, true),
    (12.5, 12.4, false),
    (10.0, 80.0, true),
    (75.0, 75.0, true),
    (75.0, 75.1, false),
    (90.0, -30.0, false),
  )

  way = each(1.0, -1.0)
  path = walk([(0.0, 50.0), (way * first, 10.0), (way * second, 50.0)])
  turn = way * (first + second)
  expect is_as_before(path) != counts
  if counts {
    expect turns_and_angles(fit([path], dashes, usual)) == [(turn, turn / 2.0)]
  }
}

test "a cut has to be shorter than both its sides, and no longer than corner_size" {
  (side, cut, counts) =
    each((15.02, 15.0, true), (15.01, 15.0, false), (50.0, 20.0, true), (50.0, 20.05, false))
  (before, after) = each((side, 50.0), (50.0, side))
  expect is_as_before(walk([(0.0, before), (45.0, cut), (45.0, after)])) != counts
}

test "a side has to be as long as corner_reach" {
  (side, counts) = each((2.5, true), (2.49, false))
  expect is_as_before(walk([(0.0, 50.0), (45.0, 1.0), (45.0, side)])) != counts
}

test "the short sides of a plain box or an octagon aren't cuts" {
  expect is_as_before(Contour.rectangle(0.0, 0.0, 100.0, 18.0))
  expect is_as_before(walk(List.filled(8, (45.0, 15.0))))
}

test "a cut with a junction on it doesn't count" {
  stem = Contour.polyline([each(point(90.0, 0.0), point(91.0, 1.0)), point(120.0, -20.0)])
  layout = fit([cut_box(10.0), stem], dashes, usual)
  expect has_corners(layout, [(95.0, 55.0), (5.0, 55.0), (5.0, 5.0), (100.0, 10.0)])
}
