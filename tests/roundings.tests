// Checks which roundings and cuts count as corners, and what they get, on chosen shapes.

import borders { Contour, Layout, Motif, Options, Pattern, Point, Segment, fit, point }
import ./answers { has_corners, has_stretches, is_clean, keeps_corners, leeway }
import ./curves { Curve, chords_of, curves_of, path_of }
import ./figures { cut_box, dashes, points, rosette, rounded_box, through, walk }
import ./samples { direction, distance }

const usual = Options { corner_size: 20.0 }

// How far a position or a length may be off, unless a test gives its own.
const margin = 0.01

// The turn and the angle of each corner that got a piece, to two places.
fn turns_and_angles(layout: Layout) -> List<(F64, F64)> {
  layout.pieces.filter_map(piece => {
    :corner(turn) = piece.role else return none
    (turn.round_to(2), piece.angle.round_to(2))
  })
}

fn is_as_without_corner_size(path: Contour, options: Options = usual) -> Bool {
  fit([path], dashes, options) == fit([path], dashes, Options { ..options, corner_size: none })
}

const box_turns: List<(F64, F64)> = [(90.0, 45.0), (90.0, 135.0), (90.0, -135.0), (90.0, -45.0)]

test "a cut box has one corner in the middle of each cut" {
  layout = fit([cut_box(10.0)], dashes, usual)
  expect keeps_corners(layout, points([(95.0, 5.0), (95.0, 55.0), (5.0, 55.0), (5.0, 5.0)]), margin)
  expect turns_and_angles(layout) == box_turns
  expect has_stretches(layout.stretches, [(54.14, 5), (94.14, 9), (54.14, 5), (94.14, 9)], margin)
  expect is_clean(layout)
}

test "a small cut has its piece in the middle too" {
  layout = fit([cut_box(1.0)], dashes, usual)
  expect keeps_corners(layout, points([(99.5, 0.5), (99.5, 59.5), (0.5, 59.5), (0.5, 0.5)]), margin)
  expect layout.dropped.is_empty()
}

test "a cut's ends have to turn the same way, by corner_angle to 150 degrees in all" {
  (first, second, counts) = each(
    (12.5, 12.5, true),
    (12.5, 12.4, false),
    (10.0, 80.0, true),
    (75.0, 75.0, true),
    (75.0, 75.1, false),
    (90.0, -30.0, false),
  )

  way = each(1.0, -1.0)
  path = walk([(0.0, 50.0), (way * first, 10.0), (way * second, 50.0)])
  turn = way * (first + second)
  expect is_as_without_corner_size(path) != counts
  if counts {
    expect turns_and_angles(fit([path], dashes, usual)) == [(turn, turn / 2.0)]
  }
}

test "a cut has to be shorter than both its sides, and no longer than corner_size" {
  (side, cut, counts) =
    each((15.02, 15.0, true), (15.01, 15.0, false), (50.0, 20.0, true), (50.0, 20.05, false))
  (before, after) = each((side, 50.0), (50.0, side))
  expect is_as_without_corner_size(walk([(0.0, before), (45.0, cut), (45.0, after)])) != counts
}

test "a side has to be as long as corner_reach" {
  (side, counts) = each((2.5, true), (2.49, false))
  expect is_as_without_corner_size(walk([(0.0, 50.0), (45.0, 1.0), (45.0, side)])) != counts
}

test "the short sides of a plain box or an octagon aren't cuts" {
  expect is_as_without_corner_size(Contour.rectangle(0.0, 0.0, 100.0, 18.0))
  expect is_as_without_corner_size(walk(List.filled(8, (45.0, 15.0))))
}

test "a cut with a junction on it doesn't count" {
  stem = Contour.polyline([each(point(90.0, 0.0), point(91.0, 1.0)), point(120.0, -20.0)])
  layout = fit([cut_box(10.0), stem], dashes, usual)
  expect keeps_corners(
    layout,
    points([(95.0, 55.0), (5.0, 55.0), (5.0, 5.0), (100.0, 10.0)]),
    margin,
  )
}

const card = rounded_box(100.0, 60.0, 8.0)
const card_corners = points([(97.66, 2.34), (97.66, 57.66), (2.34, 57.66), (2.34, 2.34)])

// The card, with each of its sides and roundings drawn in another way.
fn redrawn(side: fn(Curve) -> List<Curve>, rounding: fn(Curve) -> List<Curve>) -> Contour {
  path_of(curves_of([card]).flat_map(curve => {
    if curve.segment is :line(_) { side(curve) } else { rounding(curve) }
  }))
}

fn as_cubic(curve: Curve, handle: F64) -> Curve {
  end = curve.at(1.0)
  (first, second) = (curve.start + curve.heading(0.0) * handle, end - curve.heading(1.0) * handle)
  Curve { start: curve.start, segment: :cubic(first, second, end) }
}

// A side along the x axis, some arcs, and another side. Each arc has a joint before it, a radius
// and a sweep.
fn elbow(arcs: [(F64, F64, F64)], last_joint: F64 = 0.0) -> Contour {
  var at = point(50.0, 0.0), heading = 0.0, segments: List<Segment> = [:line(at)]
  for (joint, radius, sweep) in arcs {
    center = at + direction(heading + joint + if sweep > 0.0 { 90.0 } else { -90.0 }) * radius
    segments.push(:arc(center, sweep))
    at = center + (at - center).rotate(direction(sweep))
    heading += joint + sweep
  }

  segments.push(:line(at + direction(heading + last_joint) * 50.0))
  Contour { start: Point.zero(), segments }
}

test "a rounded box has one corner in the middle of each rounding" {
  layout = fit([card], dashes, usual)
  expect keeps_corners(layout, card_corners, margin) and turns_and_angles(layout) == box_turns
  expect has_stretches(layout.stretches, [(56.57, 6), (96.57, 10), (56.57, 6), (96.57, 10)], margin)
  expect is_clean(layout)
}

test "a rounding takes the corner piece" {
  layout = fit([card], Pattern { ..dashes, corner: rosette }, usual)
  rosettes = layout.pieces.filter(piece => piece.name == "rosette")
  expect rosettes.map(piece => piece.length) == [8.0, 8.0, 8.0, 8.0]
  expect keeps_corners(layout, card_corners, margin)
  expect layout.stretches.map(stretch => stretch.repeats) == [5, 9, 5, 9]
}

test "a rounding that's longer than corner_size doesn't count" {
  small = Options { corner_size: 12.0 }
  layout = fit([card], dashes, small)
  expect keeps_corners(layout, [], margin)
    and has_stretches(layout.stretches, [(306.26, 31)], margin)
  expect is_as_without_corner_size(card, small)
}

test "a rounded box has the same corners however it's drawn" {
  curves = curves_of([card])
  forward = [curves[1].part(0.3, 1.0)] + curves[2..] + [curves[0], curves[1].part(0.0, 0.3)]
  paths: List<Contour> = each(
    [path_of(forward.reversed().map(curve => curve.part(1.0, 0.0)))],
    [
      path_of(forward[..4] + [curves[5].part(0.0, 0.6)]),
      path_of([curves[5].part(0.6, 1.0)] + forward[5..]),
    ],
    [card, card],
    [redrawn(side => chords_of(side, 2), arc => [arc])],
    [redrawn(side => [as_cubic(side, 5.0)], arc => [as_cubic(arc, 4.418)])],
    [redrawn(side => [side], arc => [as_cubic(arc, 4.418)])],
    [redrawn(side => [side], arc => chords_of(arc, 8))],
    [redrawn(side => chords_of(side, 100), arc => chords_of(arc, 100))],
  )

  expect keeps_corners(fit(paths, dashes, usual), card_corners, margin)
  expect keeps_corners(fit(paths, dashes, Options { ..usual, tolerance: 0.5 }), card_corners, 0.5)
}

test "a rounding may turn by 180 degrees or more" {
  long = Options { corner_size: 50.0 }
  layout = fit([rounded_box(100.0, 30.0, 15.0)], dashes, long)
  expect keeps_corners(layout, points([(100.0, 15.0), (0.0, 15.0)]), margin)
  expect turns_and_angles(layout) == [(180.0, 90.0), (180.0, -90.0)]
  expect has_stretches(layout.stretches, [(117.12, 12), (117.12, 12)], margin)

  // Its sides stop before they cross.
  bulb = elbow([(0.0, 12.0, -200.0)])
  expect turns_and_angles(fit([bulb], dashes, long)) == [(-200.0, -100.0)]
}

test "no part of a wide rounding is a side, however coarse the tolerance is" {
  tolerance = each(0.01, 0.5)
  options = Options { corner_size: 400.0, tolerance }
  expected = points([(58.58, 58.58), (941.42, 58.58), (941.42, 541.42), (58.58, 541.42)])
  expect keeps_corners(
    fit([rounded_box(1000.0, 600.0, 200.0)], dashes, options),
    expected,
    tolerance,
  )
}

test "a circle, a scooped corner and an S-bend aren't roundings" {
  segments: List<Segment> = [
    :line(point(92.0, 0.0)),
    :arc(point(100.0, 0.0), -90.0),
    :line(point(100.0, 52.0)),
    :arc(point(100.0, 60.0), -90.0),
    :line(point(8.0, 60.0)),
    :arc(point(0.0, 60.0), -90.0),
    :line(point(0.0, 8.0)),
    :arc(point(0.0, 0.0), -90.0),
  ]

  expect is_as_without_corner_size(Contour.circle(Point.zero(), 3.0))
  expect is_as_without_corner_size(Contour { start: point(8.0, 0.0), segments, is_closed: true })
  expect is_as_without_corner_size(elbow([(0.0, 5.0, 90.0), (0.0, 5.0, -90.0)]))
}

test "a rounding between curved sides doesn't count" {
  options = Options { ..usual, tolerance: each(0.01, 0.5) }
  expect is_as_without_corner_size(
    elbow([(0.0, 1e5, 0.02), (0.0, 8.0, 90.0), (0.0, 1e5, 0.02)]),
    options,
  )
}

test "a rounding turns one way, by corner_angle or more, with no joint as sharp as that" {
  (path, counts) = each(
    (elbow([(0.0, 20.0, 25.0)]), true),
    (elbow([(0.0, 20.0, 24.9)]), false),
    (elbow([(24.9, 8.0, 40.0), (24.9, 4.0, 20.0)], 24.9), true),
    (elbow([(25.0, 8.0, 60.0)]), false),
    (elbow([(0.0, 8.0, 60.0)], 25.0), false),
    (elbow([(0.0, 8.0, 30.0), (25.0, 8.0, 30.0)]), false),
    (elbow([(-0.4, 8.0, 90.0)], -0.4), true),
    (elbow([(-0.6, 8.0, 90.0)]), false),
    (elbow([(0.0, 8.0, 90.0)], -0.6), false),
    (elbow([(0.0, 5.0, -60.0), (0.0, 5.0, 2.0), (0.0, 5.0, -30.0)]), false),
  )

  expect is_as_without_corner_size(path, Options { ..usual, tolerance: each(0.01, 0.5) }) != counts
}

test "a Bézier whose handles overshoot turns both ways" {
  (handle, counts) = each((1.0, true), (8.0, true), (9.5, false))
  expect is_as_without_corner_size(redrawn(side => [side], arc => [as_cubic(arc, handle)]))
    != counts
}

test "a rounding with a junction at its end doesn't count" {
  layout = fit([card, through([(100.0, 8.0), (140.0, 8.0)])], dashes, usual)
  expect keeps_corners(layout, card_corners[1..], margin) and layout.dropped.is_empty()
  expect layout.pieces.filter(piece => piece.role is :junction(_)) is [junction]
    and distance(junction.position, point(100.0, 8.0)) < 1e-9
  expect has_stretches(
    layout.stretches,
    [(50.28, 5), (96.57, 10), (56.57, 6), (102.85, 10), (40.0, 4)],
    margin,
  )
}

fn hook(onward: [Segment]) -> Contour {
  segments: List<Segment> = [
    :line(point(50.0, 0.0)),
    :arc(point(50.0, 4.0), 90.0),
    :line(point(54.0, 7.0)),
  ]
  Contour { start: Point.zero(), segments: segments + onward }
}

fn drops_only(layout: Layout, at: Point, turn: F64) -> Bool {
  layout.dropped is [dropped]
    and distance(dropped.position, at) < 0.01
    and dropped.role is :corner(own)
    and own.is_near(turn, 0.01)
}

test "a rounding that's too close to an end is dropped once, at its middle" {
  layout = fit([hook([])], dashes, usual)
  expect drops_only(layout, point(52.83, 1.17), 90.0)
    and has_stretches(layout.stretches, [(59.28, 5)], margin)
}

test "a rounding outranks a gentler corner, and gives way to a sharper one" {
  gentler = fit([hook([:line(point(94.0, 47.0))])], dashes, usual)
  expect keeps_corners(gentler, points([(52.83, 1.17)]), margin)
    and drops_only(gentler, point(54.0, 7.0), -45.0)

  sharper = fit([hook([:line(point(94.0, -13.0))])], dashes, usual)
  expect keeps_corners(sharper, points([(54.0, 7.0)]), margin)
    and drops_only(sharper, point(52.83, 1.17), 90.0)
}

test "a cut ties with a sharp corner of the same turn, and the one beside the longer side wins" {
  (before, after, turn) = each((50.0, 40.0, 90.0), (40.0, 50.0, -90.0))
  layout = fit([walk([(0.0, before), (45.0, 1.0), (45.0, 6.0), (-90.0, after)])], dashes, usual)
  expect turns_and_angles(layout).map(corner => corner.0) == [turn] and layout.dropped.size == 1
}

test "a side is never part of a rounding, even if it turns too much to be a cut" {
  (middle, counts) = each((2.0, true), (10.0, false))
  path = walk([(0.0, 50.0), (80.0, middle), (80.0, 50.0)])
  expect is_as_without_corner_size(path, Options { ..usual, corner_angle: 85.0 }) != counts
}

test "a loop with one side has one rounding, from that side back to it" {
  segments: List<Segment> = [
    :arc(point(3.0, 2.0), 90.0),
    :arc(point(1.5, 2.0), 180.0),
    :arc(point(0.0, 2.0), 90.0),
  ]

  dome = Contour { start: point(3.0, 0.0), segments, is_closed: true }
  layout = fit([dome], dashes, usual)
  expect keeps_corners(layout, points([(1.5, 5.5)]), margin)
    and turns_and_angles(layout) is [(turn, angle)]
    and (turn, angle.abs()) == (360.0, 180.0)
}

test "a slanting card keeps its corners when a file has rounded its coordinates" {
  (way, places) = (direction(each(7.0, 33.0, 61.0)), each(2, 3))
  drawn = each(
    redrawn(side => chords_of(side, 2), arc => [as_cubic(arc, 4.418)]),
    redrawn(side => chords_of(side, 60), arc => [as_cubic(arc, 4.418)]),
    redrawn(side => chords_of(side, 2), arc => chords_of(arc, 8)),
  )

  saved = Contour {
    start: as_saved(drawn.start, way, places),
    segments: drawn.segments.map(segment => match segment {
      :line(to) => Segment.line(as_saved(to, way, places))
      :cubic(a, b, c) =>
        :cubic(as_saved(a, way, places), as_saved(b, way, places), as_saved(c, way, places))
      else => panic("it has only lines and cubics")
    }),
  }

  expected = card_corners.map(at => at.rotate(way))
  expect keeps_corners(fit([saved], dashes, usual), expected, 0.04)
}

fn as_saved(at: Point, way: Point, places: Int) -> Point {
  at.rotate(way).map(coordinate => coordinate.round_to(places))
}

test "a scoop has two corners and a rounding has one, on the same box" {
  segments: List<Segment> = [
    :line(point(88.0, 0.0)),
    :arc(point(100.0, 0.0), -90.0),
    :line(point(100.0, 52.0)),
    :arc(point(92.0, 52.0), 90.0),
    :line(point(0.0, 60.0)),
  ]

  outline = Contour { start: Point.zero(), segments, is_closed: true }
  layout = fit([outline], dashes, Options { ..usual, repeat_multiple: 2 })
  corners = points([(0.0, 0.0), (88.0, 0.0), (100.0, 12.0), (97.66, 57.66), (0.0, 60.0)])
  stretches = [(88.0, 8), (18.85, 2), (46.28, 4), (98.28, 10), (60.0, 6)]
  expect has_corners(layout, corners) and is_clean(layout)
  expect has_stretches(layout.stretches, stretches, leeway)
}

// A card whose roundings have a radius of 12, and are each drawn as some equal chords.
fn card_of_chords(count: Int) -> Contour {
  path_of(curves_of([rounded_box(100.0, 60.0, 12.0)]).flat_map(curve => {
    chords_of(curve, if curve.segment is :line(_) { 1 } else { count })
  }))
}

test "a rounding is no corner if its lines are long enough to be sides" {
  coarse = fit([card_of_chords(6)], dashes, usual)
  expect has_corners(coarse, []) and is_clean(coarse)
  expect has_stretches(coarse.stretches, [(299.18, 30)], leeway)

  fine = fit([card_of_chords(8)], dashes, usual)
  expect has_corners(fine, points([(96.49, 3.51), (96.49, 56.49), (3.51, 56.49), (3.51, 3.51)]))
  expect is_clean(fine)
}
