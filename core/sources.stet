// What the caller drew where a flattened line now is. The lines alone can't tell a gentle curve
// from a side, how sharply two curves meet, or how near a point is to one.
//
// There are two ways to ask about a curve:
// - To measure how a track turns, ask along one of its edges, by `directions`. That keeps to the
//   segment, and goes the edge's way.
// - To join paths, ask beside a point, by `foot` and `tangent`. Those are quick enough to search
//   with, and can look past the segment's ends.
//
// Each has its own search for the nearest place, and merging them would change answers. They stop
// at slightly different places, which shows in a rounding's turn. Near a cusp they can also settle
// on different sides of it, which decides whether it's a corner or a junction.

import ./contours { Contour, Outline, Segment, as_cubic, cubic_at, velocity_at }
import ./geometry { Point, distance, nearest_on_line, rotated, turn_between }
import ./units

type Form =
  // Its start and its end.
  | straight(Point, Point)
  // A center, the radius to the start, and a sweep in degrees.
  | arc(Point, Point, F64)
  | cubic([Point; 4])

// The part of a segment that one line stands for. The whole segment runs from 0 to 1.
// `neighbors` are the steps from this line to the one before it and the one after, or 0 for none.
pub type Source { form: Form, from: F64, to: F64, pub readonly neighbors: [Int; 2] = [-1, 1] }

// Returns a source for each of the outline's lines.
pub fn of(contour: Contour, outline: Outline) -> List<Source> {
  var found = List<Source>(), start = contour.start
  for index, segment in contour.segments + [Segment.line(contour.start)] {
    form = form_of(start, segment)
    var from = 0.0
    while outline.segments.get(found.size) == index {
      to = outline.ts[found.size]
      found.push(Source { form, from, to })
      from = to
    }

    start = match segment {
      :line(to) | :quadratic(_, to) | :cubic(_, _, to) => to
      :arc(center, sweep) => center + rotated(start - center, sweep)
    }
  }

  if not found.is_empty() {
    last = found.size - 1
    is_loop = distance(outline.points[0], outline.points[last + 1]) < units.smallest_length
    found[0].neighbors[0] = if is_loop { last } else { 0 }
    found[last].neighbors[1] = if is_loop { -last } else { 0 }
  }

  found
}

fn form_of(start: Point, segment: Segment) -> Form {
  match segment {
    :line(to) => :straight(start, to)
    :quadratic(control, to) => form_of_cubic(as_cubic(start, control, to))
    :cubic(first, second, to) => form_of_cubic([start, first, second, to])
    :arc(center, sweep) => :arc(center, start - center, sweep)
  }
}

// The tolerance has no say in this, since even the gentlest of curves isn't straight. A short
// cubic is allowed less, or any small enough part of a curve would pass.
fn form_of_cubic(controls: [Point; 4]) -> Form {
  [start, first, second, end] = controls
  length = distance(start, end)
  float_error = 4.0 * F64.epsilon() * start.max_abs_component()
  bow = min(units.smallest_length, 1e-7 * length) + float_error
  if [first, second].all(at => (end - start).cross(at - start).abs() < bow * length) {
    :straight(start, end)
  } else {
    :cubic(controls)
  }
}

pub fn Source.is_straight(self) -> Bool { @form is :straight(_, _) }

pub fn Source.straight_ends(self) -> (Point, Point)? {
  if @form is :straight(start, end) { (start, end) } else { none }
}

pub fn Source.is_same_segment(self, other: Source) -> Bool { @form == other.form }

// The true direction of an edge that came from this source, unless that's a curve.
pub fn Source.line_along(self, start: Point, end: Point) -> Point? {
  if @is_straight() { @direction_at(@from, end - start) } else { none }
}

// Where a straight source was drawn to, if joining has moved one of its ends to this point.
pub fn Source.before_joining(self, at: Point, tolerance: F64) -> Point {
  :straight(start, end) = @form else return at
  nearer = if distance(start, at) <= distance(end, at) { start } else { end }
  if distance(nearer, at) <= tolerance { nearer } else { at }
}

// A cubic could turn back and forth between an edge's ends, so it's looked at in this many steps.
const steps = 4

// The true directions along an edge that came from this source, from its start to its end. Joining
// may have moved the edge's ends, split it or reversed it.
pub fn Source.directions(self, start: Point, end: Point) -> List<Point> {
  (first, last) = (@place_of_end(start), @place_of_end(end))
  List.filled_by(steps + 1, step => {
    @direction_at(first + (last - first) * F64(step) / F64(steps), end - start)
  })
}

// Places on a segment are found to within this share of it.
const precision = 1e-7

// Of the two ways along the segment, this is the one that goes with `chord`.
fn Source.direction_at(self, t: F64, chord: Point) -> Point {
  way = match @form {
    :straight(start, end) => end - start
    :arc(_, radius, sweep) => rotated(radius, sweep * t).perpendicular()

    // A cubic stands still at an end whose handle has no length.
    :cubic(controls) => velocity_at(controls, t.clamp(precision, 1.0 - precision))
  }

  along = way.dot(chord)
  if along > 0.0 { way } else if along < 0.0 { -way } else { chord }
}

// The place on the segment, from 0 to 1, that's nearest to one of an edge's ends. The search starts
// from the nearer end of this part, which is that very place unless joining has changed the edge.
fn Source.place_of_end(self, at: Point) -> F64 {
  var t = if @miss(@from, at) <= @miss(@to, at) { @from } else { @to }
  var miss = @miss(t, at), step = (@to - @from) / 2.0
  while miss > units.smallest_length and step > precision {
    nearer = [max(t - step, 0.0), min(t + step, 1.0)].first_where(next => @miss(next, at) < miss)
    if nearer is some(next) { (t, miss) = (next, @miss(next, at)) } else { step /= 2.0 }
  }

  t
}

// How far a place on the segment is from a point. On a straight one, any place will do.
fn Source.miss(self, t: F64, at: Point) -> F64 {
  match @form {
    :straight(_, _) => 0.0
    :arc(center, radius, sweep) => distance(center + rotated(radius, sweep * t), at)
    :cubic(controls) => distance(cubic_at(controls, t), at)
  }
}

// How much of a source to look at. `onward` carries its segment on past both ends.
pub type Extent = part | segment | onward

// The source's nearest point to one that's close to its part, but may be on another path.
pub fn Source.foot(self, at: Point, extent: Extent) -> Point {
  (low, high) = match extent {
    :part => (@from, @to)
    :segment => (0.0, 1.0)
    :onward => (-1.0, 2.0)
  }

  match @form {
    :straight(start, end) if extent == :onward => {
      way = (end - start).normalize_or_zero()
      start + way * way.dot(at - start)
    }
    :straight(start, end) => nearest_on_line(at, start, end)
    :arc(center, radius, _) if extent == :onward =>
      center + (at - center).normalize_or_zero() * radius.length()
    :arc(center, radius, sweep) => {
      middle = rotated(radius, sweep * (low + high) / 2.0)
      half = sweep.abs() * (high - low) / 2.0
      center + rotated(middle, turn_between(middle, at - center).clamp(-half, half))
    }
    :cubic(controls) => cubic_at(controls, @slide(controls, at, low, high))
  }
}

// Slides along a cubic from the middle of this part, for as long as that gets nearer to a point.
// Each step goes to where its tangent is nearest, or part of the way.
fn Source.slide(self, controls: [Point; 4], at: Point, low: F64, high: F64) -> F64 {
  var t = (@from + @to) / 2.0, offset = at - cubic_at(controls, t)
  loop {
    way = velocity_at(controls, t)
    if way == Point.zero() { return t }

    var next = (t + (offset.dot(way) / way.length_squared()).clamp(-0.1, 0.1)).clamp(low, high)
    loop {
      if (next - t).abs() < precision { return next }
      moved = at - cubic_at(controls, next)
      if moved.length_squared() < offset.length_squared() {
        (t, offset) = (next, moved)
        break
      }

      next = (t + next) / 2.0
    }
  }
}

// The segment's direction, either way, beside a point that's close to this part. Its length is 1.
pub fn Source.tangent(self, at: Point) -> Point {
  way = match @form {
    :straight(start, end) => end - start
    :arc(center, _, _) => (at - center).perpendicular()
    :cubic(controls) => velocity_at(controls, @slide(controls, at, precision, 1.0 - precision))
  }

  way.normalize_or_zero()
}
