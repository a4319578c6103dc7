// Rules 7 and 8, on generated outlines whose corners are known from the exact curves.

import borders { Contour, Layout, Options, Pattern, Point, fit, point }
import random { Rng }
import ./answers { kept_corners_of }
import ./curves { Curve, chords_of, curves_of, path_of }
import ./figures { between, dashes }
import ./samples { degrees_of, direction, distance, is_same_angle, length_of }

// One vertex of a polygon, once it's been rounded or cut. `length` is along its curves.
data Bend { curves: List<Curve>, length: F64, middle: Point, turn: F64, angle: F64 }

// A polygon that may turn either way, with sides of at least 60.
fn vertices(edit rng: Rng) -> List<Point> {
  (count, first) = (rng.between(3, 7), between(edit rng, 0.0, 360.0))
  center = point(between(edit rng, -1e4, 1e4), between(edit rng, -1e4, 1e4))
  List.filled_by(count, i => {
    center + direction(first + 360.0 * F64(i) / F64(count)) * between(edit rng, 80.0, 200.0)
  })
}

fn bend_at(edit rng: Rng, previous: Point, vertex: Point, next: Point) -> Bend {
  (inward, outward) = ((vertex - previous).normalize_or_zero(), (next - vertex).normalize_or_zero())
  turn = inward.cross(outward).atan2(inward.dot(outward)).to_degrees()
  (before, after) = (between(edit rng, 4.0, 12.0), between(edit rng, 4.0, 12.0))
  (start, end) = (vertex - inward * before, vertex + outward * after)
  radius = before / (turn / 2.0).to_radians().tan()
  arc = Curve { start, segment: :arc(start + inward.perpendicular() * radius, turn) }
  (first, second) = (start.mix(vertex, rng.float()), end.mix(vertex, rng.float()))
  curves: List<Curve> = match rng.below(6) {
    0 => [arc]
    1 => chords_of(arc, rng.between(12, 24))
    2 => [Curve { start, segment: :quadratic(vertex, end) }]
    3 => [Curve { start, segment: :cubic(first, second, end) }]
    4 => [Curve { start, segment: :cubic(start, vertex, end) }]
    else => [Curve { start, segment: :line(end) }]
  }

  line = curves.flat_map(curve => List.filled_by(201, i => curve.at(F64(i) / 200.0)))
  length = length_of(line)
  angle = degrees_of(inward) + turn / 2.0
  Bend { curves, length, middle: point_along(line, length / 2.0), turn, angle }
}

fn point_along(line: [Point], length: F64) -> Point {
  var left = length
  for i in 1..line.size {
    step = distance(line[i - 1], line[i])
    if left < step { return line[i - 1].mix(line[i], left / step) }
    left -= step
  }

  panic("the line is longer than that")
}

fn bends(edit rng: Rng) -> List<Bend> {
  around = vertices(edit rng)
  List.filled_by(around.size, i => {
    bend_at(edit rng, around[i], around[(i + 1) % around.size], around[(i + 2) % around.size])
  })
}

fn outline_of(all: [Bend]) -> List<Curve> {
  var curves = List<Curve>()
  for i, bend in all {
    curves.extend(bend.curves)
    end = curves[curves.size - 1].at(1.0)
    curves.push(Curve { start: end, segment: :line(all[(i + 1) % all.size].curves[0].start) })
  }

  curves
}

// Splits the curves anywhere, starts at any of them, and makes paths of them that run either way.
fn redraw(edit rng: Rng, curves: [Curve]) -> List<Contour> {
  split: List<Curve> = curves.flat_map(curve => {
    t = rng.float()
    var halves: List<Curve> = [curve]
    if rng.chance(0.5) { halves = [curve.part(0.0, t), curve.part(t, 1.0)] }
    halves
  })

  first = rng.below(split.size)
  var left = split[first..] + split[..first], paths = List<Contour>()
  while not left.is_empty() {
    forward = left.split_off(if rng.chance(0.4) { 0 } else { rng.below(left.size) })
    backward = forward.reversed().map(curve => curve.part(1.0, 0.0))
    paths.push(path_of(if rng.chance(0.5) { forward } else { backward }))
  }

  rng.shuffle(edit paths)
  paths
}

// Whether a bend is one corner, at its middle, with its turn and angle in either direction.
fn is_one_corner(bend: Bend, layout: Layout, tolerance: F64) -> Bool {
  near = layout.pieces.filter(piece => {
    piece.role is :corner(_) and distance(piece.position, bend.middle) <= bend.length
  })

  [piece] = near else return false
  :corner(turn) = piece.role else return false
  (own_turn, angle) = if turn * bend.turn > 0.0 {
    (bend.turn, bend.angle)
  } else {
    (-bend.turn, bend.angle + 180.0)
  }

  // A side can go on through a vertex that's straight to within the tolerance, and is over 50 long.
  margin = 0.001 + (2.0 * tolerance / 50.0).to_degrees()
  distance(piece.position, bend.middle) <= 4.0 * tolerance
    and turn.is_near(own_turn, margin)
    and is_same_angle(piece.angle, angle, margin)
}

// Whether it turns by corner_angle within three tolerances. Joining can then leave a sharp joint,
// as NOTES.md says.
fn Bend.is_too_tight(self, tolerance: F64) -> Bool {
  // These crowd toward each curve's ends, where a short handle makes it turn quickly.
  shares = List.filled_by(41, i => (1.0 - direction(4.5 * F64(i)).x) / 2.0)
  passed =
    @curves.flat_map(curve => shares.map(t => (curve.at(t), curve.heading(t.clamp(1e-5, 1.0)))))
  var near = 0
  for (at, heading) in passed {
    while distance(passed[near].0, at) > 3.0 * tolerance { near += 1 }
    if passed[near].1.dot(heading) < direction(25.0).x { return true }
  }

  false
}

fn check(seed: u64, tolerance: F64) {
  var rng = random.new(seed)
  all = bends(edit rng)
  corner_size = between(edit rng, 8.0, 30.0)
  var paths = redraw(edit rng, outline_of(all))
  if rng.chance(0.5) { paths += redraw(edit rng, outline_of(all)) }

  layout = fit(paths, dashes, Options { corner_size, tolerance })
  plain = fit(paths, dashes, Options { tolerance })

  // A path that's smaller than the tolerance draws nothing, so two in a row can leave a gap.
  specks = paths.count(path => curves_of([path])
    .all(curve => { distance(path.start, curve.at(1.0)) <= tolerance }))

  if specks >= 2 and plain.pieces.any(piece => piece.role == :end) { return }

  for bend in all {
    if bend.length > corner_size + 4.0 * tolerance or bend.turn.abs() < 24.9 {
      expect corners_near(bend, layout) == corners_near(bend, plain)
    } else if bend.length < corner_size - 4.0 * tolerance and 25.1 < bend.turn.abs() < 149.9 {
      if bend.is_too_tight(tolerance) { continue }
      expect is_one_corner(bend, layout, tolerance)
      expect corners_near(bend, layout).size == 1
    }
  }
}

// Every corner that was found on or beside a bend, whether it got a piece or was dropped.
fn corners_near(bend: Bend, layout: Layout) -> List<Point> {
  all = kept_corners_of(layout) + layout.dropped.map(entry => entry.position)
  all.filter(at => distance(at, bend.middle) <= bend.length)
}

test "each rounding or cut is one corner at its middle, however the outline is drawn" (seed: u64) {
  check(seed, each(0.001, 0.01, 0.1, 0.5))
}

test "a sliver of a Bézier isn't taken for part of a side" { check(each(7225, 45864), 0.001) }

test "a short line that joining has lengthened isn't a side" { check(36234, 0.5) }
