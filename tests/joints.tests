// A corner between curves is on their joint, and their smooth parts have none.

import borders { Contour, Layout, Motif, Options, Pattern, Point, Segment, fit, point }
import random { Rng }
import ./answers { has_corners, has_stretches, is_clean, leeway, shortest_first }
import ./curves { Curve, as_cubic, chords_of, path_of }
import ./figures { Placement, between, dashes, points, rosette }
import ./samples { degrees_of, direction, distance }

fn crest(radius: F64) -> Contour {
  segments: List<Segment> = [
    :arc(point(0.0, radius), 180.0),
    :arc(point(0.6, -0.8) * radius, -180.0),
  ]
  Contour { start: point(0.0, 2.0 * radius), segments }
}

test "a wave's crest has its rosette on the joint" {
  layout = fit([crest(25.0)], Pattern { ..Pattern.dashed(24.0, 16.0), corner: rosette })
  expect has_corners(layout, [Point.zero()])
  expect has_stretches(shortest_first(layout), [(78.54, 2), (78.54, 2)], leeway)
    and layout.problems().is_empty()
}

test "a small wave's crest has its rosette on the joint" {
  layout = fit([crest(6.0)], Pattern { ..dashes, corner: rosette })
  expect has_corners(layout, [Point.zero()])
  expect has_stretches(shortest_first(layout), [(18.85, 2), (18.85, 2)], leeway)
  expect layout.stretches.all(stretch => stretch.problem == :squeezed)
}

// These leave room for every corner, so that none is dropped.
const fine_dashes = Pattern.dashed(0.6, 0.4)

// The same arc or line as itself, as Béziers or as short lines.
fn redrawn(edit rng: Rng, curve: Curve) -> List<Curve> {
  match rng.below(4) {
    0 => List.filled_by(4, i => as_cubic(curve.part(F64(i) / 4.0, F64(i + 1) / 4.0)))
    1 => chords_of(curve, 100)
    else => [curve]
  }
}

// A side that leaves the origin. It's straight, or bends either way with a radius of 2 reaches or
// more, and so is a curve.
fn any_side(edit rng: Rng, degrees: F64, reach: F64) -> Curve {
  way = direction(degrees)
  if rng.chance(0.2) {
    return Curve { start: Point.zero(), segment: :line(way * 8.0 * reach) }
  }

  sign = if rng.chance(0.5) { 1.0 } else { -1.0 }
  radius = (2.0 + 6.0 * rng.float().powi(3)) * reach
  Curve { start: Point.zero(), segment: :arc(way.perpendicular() * sign * radius, sign * 100.0) }
}

// The way from a side's start to the point that's some distance along it.
fn chord_of(side: Curve, length: F64) -> Point {
  side.at(length * 1e-4 / distance(side.start, side.at(1e-4)))
}

test "a joint that counts has the only corner, whichever way its sides bend" (seed: u64) {
  var rng = random.new(seed)
  reach = each(2.5, 10.0)
  turn = between(edit rng, 5.0, if rng.chance(0.7) { 50.0 } else { 100.0 })
  (before, after) = (any_side(edit rng, 180.0, reach), any_side(edit rng, turn, reach))
  curves = redrawn(edit rng, before.part(1.0, 0.0)) + redrawn(edit rng, after)
  way_round = if rng.chance(0.5) {
    curves
  } else {
    curves.reversed().map(one => one.part(1.0, 0.0))
  }

  placement = Placement.any(edit rng)
  paths = placement.draw(edit rng, [path_of(way_round)])
  layout = fit(paths, fine_dashes, Options { corner_reach: reach, tolerance: 0.01 })

  // A joint that's gentle, by itself or across the reach, may have no corner instead.
  across = degrees_of(chord_of(after, reach)) - degrees_of(-chord_of(before, reach))
  is_gentle = min(turn, across) < 26.0
  expect has_corners(layout, [placement.offset]) or (is_gentle and has_corners(layout, []))
}

// A box of 100 by 60, with one of its corners scooped out.
fn scooped_box(radius: F64) -> Contour {
  segments: List<Segment> = [
    :line(point(100.0 - radius, 0.0)),
    :arc(point(100.0, 0.0), -90.0),
    :line(point(100.0, 60.0)),
    :line(point(0.0, 60.0)),
  ]

  Contour { start: Point.zero(), segments, is_closed: true }
}

fn scooped_corners(radius: F64) -> List<Point> {
  points([(0.0, 0.0), (100.0 - radius, 0.0), (100.0, radius), (100.0, 60.0), (0.0, 60.0)])
}

test "a scooped corner is one stretch, between the corners at its ends" {
  layout =
    fit([scooped_box(20.0)], Pattern { ..dashes, corner: rosette }, Options { corner_reach: 10.0 })
  expect has_corners(layout, scooped_corners(20.0)) and layout.problems().is_empty()
  expect layout.stretches[1].length.is_near(31.42, leeway) and layout.stretches[1].repeats == 3
}

test "a small scoop has no third corner to drop" {
  layout = fit([scooped_box(5.0)], dashes)
  expect has_corners(layout, scooped_corners(5.0)) and layout.problems().is_empty()
}

test "an arc between two sharp joints has no corner of its own, whichever way they turn" (
  seed: u64,
) {
  var rng = random.new(seed)
  reach = each(2.5, 10.0)
  radius = (2.0 + 3.0 * rng.float().powi(4)) * reach
  sweep = if rng.chance(0.5) { 90.0 } else { between(edit rng, 70.0, 140.0) }
  arc = Curve { start: point(radius, 0.0), segment: :arc(Point.zero(), sweep) }

  // Each side leaves outward, as at a scoop, or inward. It's too short to meet the other.
  [first, last] = [0.0, 1.0].map(t => {
    way = arc.at(t) / radius * if rng.chance(0.8) { 5.0 * reach } else { -1.9 * reach }
    Curve { start: arc.at(t), segment: :line(arc.at(t) + way) }
  }) else panic("it has two ends")

  placement = Placement.any(edit rng)
  path = path_of([first.part(1.0, 0.0)] + redrawn(edit rng, arc) + [last])
  layout = fit(placement.draw(edit rng, [path]), fine_dashes, Options {
    corner_reach: reach,
    tolerance: 0.01,
  })

  expect has_corners(layout, [placement.of(first.start), placement.of(last.start)])
}

test "a scalloped edge has a rosette between each two arcs" {
  segments = [15.0, 45.0, 75.0, 105.0].map(x => Segment.arc(point(x, 15.0), 90.0))
  layout = fit([Contour { start: Point.zero(), segments }], Pattern { ..dashes, corner: rosette })
  expect has_corners(layout, points([(30.0, 0.0), (60.0, 0.0), (90.0, 0.0)])) and is_clean(layout)
  expect has_stretches(layout.stretches, List.filled(4, (33.32, 3)), leeway)
  expect layout.stretches.map(stretch => stretch.scale.round_to(3)) == [0.977, 1.055, 1.055, 0.977]
}
