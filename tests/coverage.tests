// Rule 6, measured against the exact curves, with the default options. A pattern without gaps shows
// all that's drawn.

import borders { Contour, Layout, Options, Pattern, Point, fit, point }
import random
import ./curves { Curve, curves_of, passes }
import ./samples { Drawing, Sweep, direction, distance, distance_to_line, length_of }

const solid = Pattern.dashed(10.0, 0.0)

// The default, for a repeat of that length.
const tolerance = 0.01

// NOTES.md lets joining move an edge by a few tolerances.
const leeway = 4.0 * tolerance

// A part of one of the drawing's curves that's drawn again, as a neighboring shape would. Its ends
// are in twelfths of the curve, and it may run backward.
type Twelfth = Int where 0 <= it <= 12
data Retrace { curve: u8, from: Twelfth, to: Twelfth }
type Retraces = List<Retrace> where it.size <= 3

fn retraced(paths: [Contour], retraces: Retraces) -> List<Contour> {
  curves = curves_of(paths)
  if curves.is_empty() { return copy paths }

  paths + retraces.map(retrace => {
    curve = curves[Int(retrace.curve) % curves.size]
    curve.part(F64(retrace.from) / 12.0, F64(retrace.to) / 12.0).path()
  })
}

fn edges_of(layout: Layout) -> List<[Point; 2]> {
  var edges = List<[Point; 2]>()
  for line in layout.pieces.flat_map(piece => piece.lines) {
    for i in 1..line.size { edges.push([line[i - 1], line[i]]) }
  }

  edges
}

// These fall between the places where the grid's paths tend to meet.
const probes = List.filled_by(16, i => (F64(i) + 0.3719) / 16.0)

test "every part of every curve is drawn" (drawing: Drawing, retraces: Retraces) {
  paths = retraced(drawing.paths(), retraces)
  ink = edges_of(fit(paths, solid))
  for curve in curves_of(paths) {
    for t in probes + [0.0, 0.5, 1.0] {
      at = curve.at(t)
      expect ink.any(edge => distance_to_line(at, edge) <= leeway)
    }
  }
}

test "corner_size changes nothing about what's drawn" (drawing: Drawing, retraces: Retraces) {
  paths = retraced(drawing.paths(), retraces)
  plain = edges_of(fit(paths, solid))
  ink = edges_of(fit(paths, solid, Options { corner_size: 50.0 }))
  expect ink.sum(edge => length_of(edge)).is_near(plain.sum(edge => length_of(edge)), 1e-6)
  for index in 0..plain.size by 1 + plain.size / 40 {
    [a, b] = plain[index]
    expect ink.any(edge => distance_to_line(a.mix(b, 0.5), edge) < 1e-6)
  }
}

test "nothing is drawn but the curves" (drawing: Drawing, retraces: Retraces) {
  paths = retraced(drawing.paths(), retraces)
  curves = curves_of(paths)
  ink = edges_of(fit(paths, solid))
  for index in 0..ink.size by 1 + ink.size / 40 {
    [a, b] = ink[index]
    for at in [a, a.mix(b, 0.5)] { expect not passes(curves, at, leeway).is_empty() }
  }
}

// How many edges cross a short line that's laid across a curve.
fn strands_across(ink: [[Point; 2]], at: Point, heading: Point) -> Int {
  ink.count(([a, b]) => {
    (before, after) = (heading.dot(a - at), heading.dot(b - at))
    (before < 0.0) != (after < 0.0) and distance(at, a.mix(b, before / (before - after))) <= leeway
  })
}

test "a curve that several paths share is drawn once" (drawing: Drawing, retraces: Retraces) {
  paths = retraced(drawing.paths(), retraces)
  curves = curves_of(paths)
  ink = edges_of(fit(paths, solid))
  for curve in curves {
    for t in probes {
      (at, heading) = (curve.at(t), curve.heading(t))

      // Where another curve comes close, or this one turns back, there may rightly be two strands.
      // An end may be a tolerance short.
      is_alone = passes(curves, at, 3.0 * leeway).all(pass => {
        pass.distance < 1e-8
          and pass.curve.heading(pass.t).cross(heading).abs() < 1e-4
          and pass.curve.runs_on(pass.t, 3.0 * leeway)
      })

      if is_alone { expect strands_across(ink, at, heading) == 1 }
    }
  }
}

fn length_drawn(paths: [Contour]) -> F64 {
  edges_of(fit(paths, solid)).sum(edge => length_of(edge))
}

// The probes above could miss a short stretch that's doubled, and this couldn't.
test "a circle or an arc is followed to half a tolerance, however it's cut up" (
  radius: u8,
  sweep: Sweep,
  retraces: Retraces,
) {
  size = 1.0 + F64(radius)
  arc = Contour { start: point(size, 0.0), segments: [:arc(Point.zero(), F64(sweep) * 15.0)] }
  ink = edges_of(fit(retraced([arc], retraces), solid))
  expect ink
    .sum(edge => length_of(edge))
    .is_near(size * (F64(sweep.abs()) * 15.0).to_radians(), 2.0 * tolerance)
  for [a, b] in ink {
    expect [a, a.mix(b, 0.5), b].all(at => at.length().is_near(size, tolerance / 2.0))
  }
}

// A curve whose two sides close in on each other until they meet at t = 0.5, and never cross.
fn cusp_from(edit rng: random.Rng) -> Curve {
  turn = direction(F64(rng.below(360)))
  across = point(F64(rng.between(1, 40)), 0.0).rotate(turn)
  up = point(F64(rng.between(-40, 40)), F64(rng.between(10, 40))).rotate(turn)
  Curve { start: Point.zero(), segment: :cubic(across + up, up, across) }
}

// Without a loop, a drawing that's all joined up has one stretch fewer than places where they stop.
fn loops_in(layout: Layout) -> Int {
  var stops = List<Point>()
  for stretch in layout.stretches {
    for at in [stretch.start, stretch.end] { stops.push_unique(at) }
  }

  layout.stretches.size + 1 - stops.size
}

// Ten cusps, each of whose tips is drawn again by three other paths.
fn retraced_cusps(seed: u64) -> List<List<Contour>> {
  var rng = random.new(seed), drawings = List<List<Contour>>()
  for _ in 0..10 {
    cusp = cusp_from(edit rng)
    var paths: List<Contour> = [cusp.path()]
    for _ in 0..3 {
      paths.push(cusp.part(rng.float() / 2.0, 1.0 - rng.float() / 2.0).path())
    }

    drawings.push(paths)
  }

  drawings
}

// The test of shared curves skips a cusp. A strand that's doubled there closes a loop.
test "a curve that doesn't cross itself encloses nothing, however it's retraced" (seed: u64) {
  for paths in retraced_cusps(seed) { expect loops_in(fit(paths, solid)) == 0 }
}

// README.md gives the rate of this known fault as about 1 in 800.
test "a cusp that's retraced seldom becomes a junction" {
  var junctions = 0
  for seed in 0..100 {
    for paths in retraced_cusps(u64(seed)) {
      junctions += fit(paths, solid).pieces.count(piece => piece.role is :junction(_))
    }
  }

  expect junctions <= 5
}

test "a junction doesn't slide along its stub, and cut off a curve that bends back" {
  arch = Contour { start: point(1.0, 0.0), segments: [:quadratic(point(1.0, 1.0), Point.zero())] }
  base = Contour.polyline([Point.zero(), point(2.0, 0.0)])
  expect length_drawn([arch, base]).is_near(length_drawn([arch]) + 2.0, tolerance)
}

test "a curve that crosses a shared arc doesn't double part of it" {
  drawing = Drawing {
    shapes: [:curve((4, 2), (1, 2), (2, 0), (4, 2)), :ring((0, 0), 3)],
    zoom: 2,
    turn: 46,
  }

  paths = retraced(drawing.paths(), [Retrace { curve: 1, from: 3, to: 1 }])
  expect length_drawn(paths).is_near(length_drawn(drawing.paths()), tolerance)
}

test "a cusp that's drawn again in parts is still one corner" {
  [first, second, to] = [point(-4.5, 15.0), point(-7.5, 15.0), point(3.0, 0.0)].map(
    at => at.rotate(direction(253.0))
  ) else panic("there are three")
  cusp = Contour { start: Point.zero(), segments: [:cubic(first, second, to)] }
  parts: Retraces = [Retrace { curve: 0, from: 6, to: 2 }, Retrace { curve: 0, from: 3, to: 12 }]
  layout = fit(retraced([cusp], parts), solid)
  expect layout.stretches.size == 2
  expect layout.pieces.count(piece => piece.role is :corner(_)) == 1
}

test "a sliver at a cusp is closed though its longest edge isn't at a junction" {
  for paths in retraced_cusps(532132993745411793) { expect loops_in(fit(paths, solid)) == 0 }
}
