// The caller's paths, and how their curves become straight lines.

import ./geometry { Point, distance, point, rotated, turn_between }
import ./units

// Each segment starts where the one before it stopped.
pub type Segment =
  | line(Point)
  // A control point, and the end.
  | quadratic(Point, Point)
  // Two control points, and the end.
  | cubic(Point, Point, Point)
  // A center, and how many degrees to go around it, from -360 to 360.
  | arc(Point, F64)

// One path. If it's closed, a straight line leads from its last point back to its start.
pub data Contour { start: Point, segments: List<Segment>, is_closed: Bool = false }

pub fn Contour.polyline(points: [Point]) -> Contour {
  // Without segments nothing is drawn, so any start will do.
  start = points.first() else return Contour { start: Point.zero(), segments: [] }
  Contour { start, segments: points[1..].map(to => Segment.line(to)) }
}

pub fn Contour.polygon(points: [Point]) -> Contour {
  Contour { ..Contour.polyline(points), is_closed: true }
}

pub fn Contour.rectangle(x: F64, y: F64, width: F64, height: F64) -> Contour {
  Contour.polygon([
    point(x, y),
    point(x + width, y),
    point(x + width, y + height),
    point(x, y + height),
  ])
}

pub fn Contour.circle(center: Point, radius: F64) -> Contour {
  Contour { start: center + point(radius, 0.0), segments: [:arc(center, 360.0)], is_closed: true }
}

pub fn is_in_range(contour: Contour) -> Bool {
  is_valid(contour.start) and contour.segments.all(segment => match segment {
    :line(to) => is_valid(to)
    :quadratic(control, to) => is_valid(control) and is_valid(to)
    :cubic(first, second, to) => is_valid(first) and is_valid(second) and is_valid(to)
    :arc(center, sweep) => is_valid(center) and sweep.abs() <= 360.0
  })
}

fn is_valid(at: Point) -> Bool { units.is_length(at.x.abs()) and units.is_length(at.y.abs()) }

// The joints between a curve's lines mustn't pass for corners. So a line covers no more of a curve
// than turns by `max_turn` degrees, unless it's no longer than `short`.
pub data Smoothing { max_turn: F64, short: F64 }

// A contour as straight lines. The line from each point to the next stands for part of the segment
// at its index in `segments`, and stops at that segment's `ts`, which run from 0 to 1.
pub data Outline { points: List<Point>, segments: List<Int> = [], ts: List<F64> = [] }

fn Outline.add(edit self, at: Point, t: F64) {
  @points.push(at)
  @ts.push(t)
}

// Returns points on the contour, whose straight lines never stray from it by more than `error`.
// But points that come within `clearance` of an end, just before it, are left out.
pub fn flatten(contour: Contour, error: F64, clearance: F64, smoothing: Smoothing) -> Outline {
  var outline = Outline { points: [contour.start] }
  for index, segment in contour.segments {
    first_new = outline.points.size
    from = outline.points[first_new - 1]
    match segment {
      :line(to) => outline.add(to, 1.0)
      :quadratic(control, to) =>
        add_cubic(edit outline, as_cubic(from, control, to), error, smoothing)
      :cubic(first, second, to) =>
        add_cubic(edit outline, [from, first, second, to], error, smoothing)
      :arc(center, sweep) => add_arc(edit outline, center, from - center, sweep, error, smoothing)
    }

    outline.segments.grow_to(outline.ts.size, index)
    clear_end(edit outline, first_new, clearance)
  }

  if contour.is_closed {
    // The line that closes it counts as one more segment.
    outline.add(contour.start, 1.0)
    outline.segments.push(contour.segments.size)
  } else {
    clear_end(edit outline, 1, clearance)
  }

  outline
}

// Points crowd together where a Bézier slows to a stop. Joining keeps the first of any that are
// close, which would move the end off whatever it touches. Those before `first` always stay.
fn clear_end(edit outline: Outline, first: Int, clearance: F64) {
  edit points = outline.points
  while points.size - 2 >= first
      and distance(points[points.size - 2], points[points.size - 1]) < clearance {
    points.remove(points.size - 2)
  }

  // The last line is now mostly the first of those that it replaces.
  outline.segments.truncate(outline.points.size - 1)
  outline.ts.truncate(outline.points.size - 1)
}

// The control points of the cubic that's the same curve as a quadratic.
pub fn as_cubic(from: Point, control: Point, to: Point) -> [Point; 4] {
  third = 1.0 / 3.0
  [from, control.mix(from, third), control.mix(to, third), to]
}

fn add_cubic(edit outline: Outline, controls: [Point; 4], error: F64, smoothing: Smoothing) {
  [a, b, c, d] = controls
  acceleration = 6.0 * max(distance(b - a, c - b), distance(c - b, d - c))

  // A cubic that's a straight line needs no points inside it, but still has to reach its end.
  steps = max(steps_for(acceleration, error), 1)
  for step in 1..=steps {
    (from, to) = (F64(step - 1) / F64(steps), F64(step) / F64(steps))
    add_between(edit outline, controls, from, to, smoothing)
    outline.add(if step < steps { cubic_at(controls, to) } else { d }, to)
  }
}

// Adds the points that a step along a cubic needs inside it, if it turns too much.
fn add_between(
  edit outline: Outline,
  controls: [Point; 4],
  from: F64,
  to: F64,
  smoothing: Smoothing,
) {
  middle = (from + to) / 2.0
  (first, second, third) =
    (velocity_at(controls, from), velocity_at(controls, middle), velocity_at(controls, to))
  if (to - from) * second.length() <= smoothing.short { return }
  if turn_between(first, second).abs() + turn_between(second, third).abs() <= smoothing.max_turn {
    return
  }

  // allow(may-not-terminate): each level halves the step, and it stops at one that's short.
  add_between(edit outline, controls, from, middle, smoothing)
  outline.add(cubic_at(controls, middle), middle)
  add_between(edit outline, controls, middle, to, smoothing)
}

pub fn cubic_at(controls: [Point; 4], t: F64) -> Point {
  [a, b, c, d] = controls
  middle = b.mix(c, t)
  a.mix(b, t).mix(middle, t).mix(middle.mix(c.mix(d, t), t), t)
}

pub fn velocity_at(controls: [Point; 4], t: F64) -> Point {
  [a, b, c, d] = controls
  (b - a).mix(c - b, t).mix((c - b).mix(d - c, t), t) * 3.0
}

fn add_arc(
  edit outline: Outline,
  center: Point,
  radius: Point,
  sweep: F64,
  error: F64,
  smoothing: Smoothing,
) {
  length = radius.length() * sweep.abs().to_radians()
  smooth_steps = whole_steps(min(sweep.abs() / smoothing.max_turn, length / smoothing.short))
  steps = max(steps_for(radius.length() * sweep.to_radians().powi(2), error), smooth_steps)
  for step in 1..=steps {
    outline.add(center + rotated(radius, sweep * F64(step) / F64(steps)), F64(step) / F64(steps))
  }
}

// A chord that covers 1/n of a curve strays by at most its greatest second derivative over 8n².
fn steps_for(acceleration: F64, error: F64) -> Int {
  whole_steps((acceleration / (8.0 * error)).sqrt())
}

// With a multiple of four steps, a curve's middle and a circle's extremes are among the points.
fn whole_steps(least: F64) -> Int {
  (least.ceil().to_int() else panic("points are in range")).round_up(4)
}
