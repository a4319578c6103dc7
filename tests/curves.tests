// The caller's paths as exact curves, worked out from their textbook formulas. The package follows
// them by straight lines, so these are what its answers are measured against.

import borders { Contour, Point, Segment }
import ./samples { direction, distance }

pub data Curve { start: Point, segment: Segment }

// The curves of some paths, leaving out those that stay in one place.
pub fn curves_of(paths: [Contour]) -> List<Curve> {
  var curves = List<Curve>()
  for path in paths {
    var start = path.start
    for segment in path.segments {
      curve = Curve { start, segment }
      curves.push(curve)
      start = curve.at(1.0)
    }

    if path.is_closed { curves.push(Curve { start, segment: :line(path.start) }) }
  }

  curves.filter(curve => [0.3, 0.5, 1.0].any(t => distance(curve.start, curve.at(t)) > 1e-9))
}

pub fn Curve.path(self) -> Contour { Contour { start: @start, segments: [@segment] } }

pub fn path_of(curves: [Curve]) -> Contour {
  Contour { start: curves[0].start, segments: curves.map(curve => curve.segment) }
}

pub fn chords_of(curve: Curve, count: Int) -> List<Curve> {
  List.filled_by(count, i => Curve {
    start: curve.at(F64(i) / F64(count)),
    segment: :line(curve.at(F64(i + 1) / F64(count))),
  })
}

// The usual Bézier for an arc of up to 45 degrees.
pub fn as_cubic(arc: Curve) -> Curve {
  (end, from, to) = (arc.at(1.0), arc.heading(0.0), arc.heading(1.0))
  quarter_turn = from.cross(to).atan2(from.dot(to)) / 4.0
  handle = distance(arc.start, end) / (3.0 * quarter_turn.cos().powi(2))
  Curve { start: arc.start, segment: :cubic(arc.start + from * handle, end - to * handle, end) }
}

// The curve runs from t = 0 to t = 1.
pub fn Curve.at(self, t: F64) -> Point { @blossom(t, t, t) }

// With three equal arguments this is a point on the curve. With others, it's a control point of
// one of a Bézier's parts.
fn Curve.blossom(self, r: F64, s: F64, t: F64) -> Point {
  match @segment {
    :line(to) => @start.mix(to, t)
    :quadratic(control, to) => @start.mix(control, s).mix(control.mix(to, s), t)
    :cubic(first, second, to) => {
      (a, b, c) = (@start.mix(first, r), first.mix(second, r), second.mix(to, r))
      a.mix(b, s).mix(b.mix(c, s), t)
    }
    :arc(center, sweep) => center + (@start - center).rotate(direction(sweep * t))
  }
}

// Part of the curve, as a curve of its own. It runs backward if `to` is less than `from`.
pub fn Curve.part(self, from: F64, to: F64) -> Curve {
  segment: Segment = match @segment {
    :line(_) => :line(@at(to))
    :quadratic(_, _) => :quadratic(@blossom(from, from, to), @at(to))
    :cubic(_, _, _) => :cubic(@blossom(from, from, to), @blossom(from, to, to), @at(to))
    :arc(center, sweep) => :arc(center, sweep * (to - from))
  }

  Curve { start: @at(from), segment }
}

// The way that it's going, with a length of 1.
pub fn Curve.heading(self, t: F64) -> Point { @velocity(t).normalize_or_zero() }

fn Curve.velocity(self, t: F64) -> Point { (@at(t + 1e-6) - @at(t - 1e-6)) / 2e-6 }

// Whether it goes on for `reach` on either side of t, and keeps within 25 degrees of its heading.
pub fn Curve.runs_on(self, t: F64, reach: F64) -> Bool {
  @runs_toward(t, -0.002, reach) and @runs_toward(t, 0.002, reach)
}

fn Curve.runs_toward(self, t: F64, step: F64, reach: F64) -> Bool {
  var beside = t
  while distance(@at(t), @at(beside)) < reach {
    next = (beside + step).clamp(0.0, 1.0)
    if next == beside or @heading(beside).dot(@heading(t)) < 0.9 { return false }
    beside = next
  }

  true
}

// A place where a curve is nearer to some point than it is just before or after.
pub data Pass { curve: Curve, t: F64, distance: F64 }

// Like `runs_on`, but the curve may start or stop at the pass itself.
pub fn Pass.leaves_gently(self, reach: F64) -> Bool {
  (@t < 1e-9 or @curve.runs_toward(@t, -0.002, reach))
    and (@t > 1.0 - 1e-9 or @curve.runs_toward(@t, 0.002, reach))
}

const steps = 64

// Every pass that comes within `reach` of a point.
pub fn passes(curves: [Curve], at: Point, reach: F64) -> List<Pass> {
  var found = List<Pass>()
  for curve in curves { curve.add_passes(edit found, at, reach) }
  found
}

fn Curve.add_passes(self, edit found: List<Pass>, at: Point, reach: F64) {
  count = if @segment is :line(_) { 1 } else { steps }
  var from = @start
  for step in 0..count {
    (low, high) = (F64(step) / F64(count), F64(step + 1) / F64(count))
    to = @at(high)
    if distance(at, from) <= reach + 2.0 * distance(from, to) + 0.1 {
      t = @nearest(at, low, high)
      pass = Pass { curve: self, t, distance: distance(at, @at(t)) }
      if pass.distance <= reach and @is_nearest(at, t) { found.push(pass) }
    }

    from = to
  }
}

fn Curve.nearest(self, at: Point, from: F64, to: F64) -> F64 {
  var low = from, high = to
  while high - low > 1e-12 {
    (a, b) = (low + 0.49 * (high - low), low + 0.51 * (high - low))
    if distance(at, @at(a)) < distance(at, @at(b)) { high = b } else { low = a }
  }

  low
}

fn Curve.is_nearest(self, at: Point, t: F64) -> Bool {
  [max(t - 1e-5, 0.0), min(t + 1e-5, 1.0)].all(beside => {
    distance(at, @at(beside)) >= distance(at, @at(t)) - 1e-9
  })
}

// The different points at which the curves leave a circle.
pub fn exits(curves: [Curve], center: Point, radius: F64) -> List<Point> {
  var found = List<Point>()
  for pass in passes(curves, center, radius) {
    for step in [-0.002, 0.002] {
      exit = pass.curve.exit(center, radius, pass.t, step) else continue
      if found.all(other => distance(other, exit) > 1e-8) { found.push(exit) }
    }
  }

  found
}

// Returns none if the curve stops inside the circle.
fn Curve.exit(self, center: Point, radius: F64, from: F64, step: F64) -> Point? {
  var inside = from, outside = from
  while distance(center, @at(outside)) <= radius {
    if outside == if step < 0.0 { 0.0 } else { 1.0 } { return none }
    (inside, outside) = (outside, (outside + step).clamp(0.0, 1.0))
  }

  for _ in 0..40 {
    middle = (inside + outside) / 2.0
    if distance(center, @at(middle)) <= radius { inside = middle } else { outside = middle }
  }

  @at(inside)
}

// The different places where a curve starts or stops, or where two cross at an angle.
pub fn landmarks(curves: [Curve]) -> List<Point> {
  var places = curves.flat_map(curve => [curve.start, curve.at(1.0)])
  for index, curve in curves {
    for other in curves[index..] { places.extend(curve.crossings(other)) }
  }

  var different = List<Point>()
  for place in places {
    if different.all(other => distance(other, place) > 1e-8) { different.push(place) }
  }

  different
}

// Newton's method, started from each pair of places that are close.
fn Curve.crossings(self, other: Curve) -> List<Point> {
  var found = List<Point>()
  for (s, t) in @close_pairs(other) {
    var mine = s, theirs = t
    for _ in 0..12 {
      (u, v) = (@velocity(mine), other.velocity(theirs))
      if u.cross(v).abs() <= 1e-3 * u.length() * v.length() { break }

      miss = other.at(theirs) - @at(mine)
      if miss.length() < 1e-11 {
        if 0.0 < mine < 1.0 and 0.0 < theirs < 1.0 { found.push(@at(mine)) }
        break
      }

      mine += miss.cross(v) / u.cross(v)
      theirs += miss.cross(u) / u.cross(v)
    }
  }

  found
}

fn Curve.close_pairs(self, other: Curve) -> List<(F64, F64)> {
  if @segment is :line(_) and other.segment is :line(_) { return [(0.5, 0.5)] }

  starts = List.filled_by(16, i => (F64(i) + 0.5) / 16.0)
  theirs = starts.map(t => (t, other.at(t), other.velocity(t).length() / 16.0))
  starts.flat_map(s => {
    (here, reach) = (@at(s), @velocity(s).length() / 16.0)
    theirs.filter(near => distance(here, near.1) <= reach + near.2).map(near => (s, near.0))
  })
}
