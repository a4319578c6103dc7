// A tangent contact that's shorter than corner_reach is one junction, with all its arms.

import borders { Contour, Layout, Point, Segment, fit, point }
import math { tau }
import random { Rng }
import ./answers { ends_of, has_junctions, has_stretches, junctions_of, leeway, shortest_first }
import ./curves { as_cubic, chords_of, curves_of, path_of }
import ./figures { Placement, any_circle, arc, between, dashes, line, stars }
import ./samples { direction }

test "a circle, its tangent and its radius meet at one junction" {
  contact = point(15.0, 20.0)
  tangent = line(point(55.0, -10.0), point(-25.0, 50.0))
  layout = fit([Contour.circle(Point.zero(), 25.0), tangent, line(Point.zero(), contact)], stars)
  expect has_junctions(layout, [(contact, 5)]) and ends_of(layout) == 3
  expect has_stretches(
    shortest_first(layout),
    [(25.0, 2), (50.0, 5), (50.0, 5), (157.08, 16)],
    leeway,
  )
  expect layout.problems().is_empty()
}

// Where six circles meet, if each goes through the origin and has its center on two of the others.
fn rosette_junctions(radius: F64) -> List<(Point, Int)> {
  around = List.filled_by(12, i => {
    (direction(30.0 * F64(i)) * if i % 2 == 0 { radius } else { radius * 3.0.sqrt() }, 4)
  })

  around + [(Point.zero(), 12)]
}

test "a rosette has one junction at its center" {
  circles = List.filled_by(6, i => Contour.circle(direction(60.0 * F64(i)) * 40.0, 40.0))
  layout = fit(circles, stars)
  expect has_junctions(layout, rosette_junctions(40.0))
  expect has_stretches(
    shortest_first(layout),
    List.filled(24, (41.89, 4)) + List.filled(6, (83.78, 8)),
    leeway,
  )
  expect layout.problems().is_empty()
}

test "circles that touch from inside have one junction" {
  layout = fit([Contour.circle(Point.zero(), 40.0), Contour.circle(point(20.0, 0.0), 20.0)], stars)
  expect has_junctions(layout, [(point(40.0, 0.0), 4)], 0.9)
  expect has_stretches(shortest_first(layout), [(125.66, 12), (251.33, 25)], leeway)
    and layout.problems().is_empty()
}

// A circle that touches the y axis at the origin. A negative radius puts it on the left.
fn touching(edit rng: Rng, radius: F64) -> Contour {
  any_circle(edit rng, point(radius, 0.0), radius.abs())
}

const y_axis = line(point(0.0, -50.0), point(0.0, 50.0))

// Two circles of these radii stay within 0.01 of each other for this far. A line's is infinite.
fn contact_length(first: F64, second: F64) -> F64 {
  (0.08 / (1.0 / first - 1.0 / second).abs()).sqrt()
}

// The radii of up to three circles, whose contacts with each other and with the y axis are all
// shorter than corner_reach.
fn any_radii(edit rng: Rng) -> List<F64> {
  var radii = List<F64>()
  for _ in 0..3 {
    radius = (77.0 - 74.0 * rng.float().sqrt()) * if rng.chance(0.7) { 1.0 } else { -1.0 }
    if radii.all(other => contact_length(other, radius) < 2.5) { radii.push(radius) }
  }

  radii
}

// The same circle as arcs that are separate paths, as Béziers, or as short lines.
fn redrawn(edit rng: Rng, circle: Contour) -> List<Contour> {
  whole = curves_of([circle])[0]
  eighths = List.filled_by(8, i => whole.part(F64(i) / 8.0, F64(i + 1) / 8.0))
  match rng.below(6) {
    0 => eighths.map(eighth => eighth.path())
    1 => [path_of(eighths.map(as_cubic))]
    2 => [path_of(chords_of(whole, 2000))]
    else => [circle]
  }
}

// Whether all of each path was drawn, and no part twice.
fn draws(layout: Layout, length: F64) -> Bool {
  layout.stretches
    .sum(stretch => stretch.length)
    .is_near(length, leeway * F64(layout.stretches.size))
}

test "curves that touch have one junction on their contact, however they're drawn" (seed: u64) {
  var rng = random.new(seed)
  (radii, placement) = (any_radii(edit rng), Placement.any(edit rng))
  var paths = radii.flat_map(radius => redrawn(edit rng, touching(edit rng, radius)))
  lines = if radii.size == 1 { 1 } else { rng.below(2) }
  paths.extend(List.filled(lines, y_axis))

  layout = fit(placement.draw(edit rng, paths), stars)
  expect has_junctions(layout, [(placement.offset, 2 * (radii.size + lines))], 1.25)
  expect draws(layout, radii.sum(radius => tau * radius.abs()) + 100.0 * F64(lines))
}

test "a path that meets a contact has the junction, with every arm" (seed: u64) {
  var rng = random.new(seed)
  (radii, placement) = (any_radii(edit rng), Placement.any(edit rng))
  circles = radii.flat_map(radius => redrawn(edit rng, touching(edit rng, radius)))

  // It stops at the touching point or crosses there, and is too short to meet anything else.
  way = direction(between(edit rng, -60.0, 60.0)) * if rng.chance(0.5) { 2.0 } else { -2.0 }
  (other, arms) = each((line(Point.zero(), way), 1), (line(-way, way), 2))
  layout = fit(placement.draw(edit rng, circles + [y_axis, other]), dashes)
  expect has_junctions(layout, [(placement.offset, 2 * radii.size + 2 + arms)])
  expect draws(layout, radii.sum(radius => tau * radius.abs()) + 100.0 + 2.0 * F64(arms))
}

test "a path that crosses a contact beside its middle has the junction" (seed: u64) {
  var rng = random.new(seed)
  (radius, placement) = (between(edit rng, 6.0, 77.0), Placement.any(edit rng))
  at = point(0.0, between(edit rng, -0.45, 0.45) * contact_length(radius, F64.infinity()))
  across = line(at - point(9.0, 0.0), at + point(9.0, 0.0))
  layout = fit(placement.draw(edit rng, [touching(edit rng, radius), y_axis, across]), dashes)
  expect has_junctions(layout, [(placement.of(at), 6)])
}

test "a contact is one junction, though a copy of one of its paths stops on it" (seed: u64) {
  var rng = random.new(seed)
  (radius, placement) = (between(edit rng, 6.0, 77.0), Placement.any(edit rng))
  y = between(edit rng, -0.5, 0.5) * contact_length(radius, F64.infinity())
  (center, way) = (point(-radius, 0.0), if rng.chance(0.5) { 1.0 } else { -1.0 })
  again = each(
    arc(center, radius, (y / radius).to_degrees(), 90.0 * way),
    line(point(0.0, y), point(0.0, 20.0 * way)),
  )

  paths = [touching(edit rng, -radius), y_axis, line(center, Point.zero()), again]
  layout = fit(placement.draw(edit rng, paths), dashes)
  expect has_junctions(layout, [(placement.offset, 5)])
  expect draws(layout, tau * radius + 100.0 + radius)
}

test "circles and their common tangent meet where they touch" (seed: u64) {
  var rng = random.new(seed)
  (radii, placement) = (any_radii(edit rng), Placement.any(edit rng))
  if radii.size == 1 { return }
  paths = radii.map(radius => touching(edit rng, radius)) + [y_axis]
  layout = fit(placement.draw(edit rng, paths), stars)
  expect has_junctions(layout, [(placement.offset, 2 * paths.size)])
}

test "a stem that forks smoothly has its junction where the branches start" {
  side = each(-1.0, 0.0)
  branches = [1.0, side].map(y => {
    segment = Segment.cubic(point(6.0, 0.0), point(10.0, 0.0), point(12.0, 9.0 * y))
    Contour { start: Point.zero(), segments: [segment] }
  })

  stem = line(point(-40.0, 0.0), Point.zero())
  expect has_junctions(fit(branches + [stem], stars), [(Point.zero(), 3)])
}

test "a line keeps its end, though a curve sets off along it from nearby" {
  (origin, start) = (Point.zero(), point(5.0, 0.0))
  curve = Contour { start, segments: [:cubic(origin, point(0.0, 1.0), origin)] }
  layout = fit([curve, line(point(6.0, 0.0), point(3.0, 0.0))], dashes)
  expect junctions_of(layout) is [(_, 3)] and ends_of(layout) == 3
}

test "a line keeps its end, wherever a curve starts along it" (seed: u64) {
  var rng = random.new(seed)
  (radius, start) = (between(edit rng, 5.0, 300.0), between(edit rng, 0.1, 2.0))
  branch = curves_of([arc(point(start, radius), radius, -90.0, 10.0)])[0]
  paths = [line(Point.zero(), point(90.0, 0.0)), path_of(chords_of(branch, 1000))]
  layout = fit(Placement.any(edit rng).draw(edit rng, paths), dashes)
  expect junctions_of(layout) is [(_, 3)] and ends_of(layout) == 3
}

test "a curve that nearly has a cusp has no junction, and no ends but its own" {
  segment = Segment.cubic(point(6.0, 3.0), point(1.0, 0.0), point(6.0, 4.0))
  layout = fit([Contour { start: point(2.0, 1.0), segments: [segment] }], dashes)
  expect junctions_of(layout).is_empty() and ends_of(layout) == 2
}

test "a curve's contact stops where a line takes over from it" {
  (joint, crossing) = (point(12.0, 12.0), point(12.0, 12.5625))
  doubled = Contour { start: joint, segments: [:quadratic(point(12.0, 16.0), point(12.0, 4.0))] }
  segment = Segment.cubic(point(8.0, 12.0), point(12.0, 4.0), joint)
  layout = fit([doubled, Contour { start: point(16.0, 16.0), segments: [segment] }], dashes)
  expect junctions_of(layout).filter(junction => junction.1 > 3) == [(crossing, 4)]
}

test "a rosette has the same junctions however it's drawn" (seed: u64) {
  var rng = random.new(seed)
  (radius, placement) = (between(edit rng, 10.0, 150.0), Placement.any(edit rng))
  circles = List.filled_by(6, i => any_circle(edit rng, direction(60.0 * F64(i)) * radius, radius))
  layout = fit(placement.draw(edit rng, circles), stars)
  expect has_junctions(
    layout,
    rosette_junctions(radius).map(((at, arms)) => (placement.of(at), arms)),
  )
  expect draws(layout, 6.0 * tau * radius)
}

// Two paths curve away from each other at both ends of the part that they share.
test "an edge that's really shared keeps a junction at each end, however smoothly paths leave it" (
  seed: u64,
) {
  var rng = random.new(seed)
  (radius, length) = (between(edit rng, 3.0, 12.0), between(edit rng, 2.0, 6.0))
  paths = [1.0, -1.0].flat_map(side => [
    arc(point(0.0, side * radius), radius, -90.0 * side, -90.0 * side),
    line(Point.zero(), point(length, 0.0)),
    arc(point(length, side * radius), radius, -90.0 * side, 90.0 * side),
  ])

  placement = Placement.any(edit rng)
  layout = fit(placement.draw(edit rng, paths), dashes)
  ends = [Point.zero(), point(length, 0.0)].map(at => (placement.of(at), 3))
  expect has_junctions(layout, ends, contact_length(radius, -radius) / 2.0)
}
