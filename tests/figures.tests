// Small figures whose junctions and corners are known, and ways to draw them differently.

import borders { Contour, Layout, Motif, Pattern, Point, Segment, point }
import random { Rng }
import ./samples { direction, distance }

pub const dashes = Pattern.dashed(6.0, 4.0)
pub const rosette = Motif.ornament("rosette", 8.0)
pub const stars = Pattern { ..dashes, junction: Motif.ornament("star", 8.0) }

// How far a position or a length may be off: four times the default tolerance.
pub const leeway = 0.04

pub fn between(edit rng: Rng, low: F64, high: F64) -> F64 { low + (high - low) * rng.float() }

pub fn line(from: Point, to: Point) -> Contour { Contour.polyline([from, to]) }

pub fn points(pairs: [(F64, F64)]) -> List<Point> { pairs.map(((x, y)) => point(x, y)) }

pub fn through(pairs: [(F64, F64)]) -> Contour { Contour.polyline(points(pairs)) }

// Each step turns by some degrees, and then goes some way.
pub fn walk(steps: [(F64, F64)]) -> Contour {
  var passed: List<Point> = [Point.zero()], heading = 0.0
  for (turn, length) in steps {
    heading += turn
    passed.push(passed[passed.size - 1] + direction(heading) * length)
  }

  Contour.polyline(passed)
}

// A box of 100 by 60, with this much cut from each corner.
pub fn cut_box(cut: F64) -> Contour {
  Contour.polygon(points([
    (cut, 0.0),
    (100.0 - cut, 0.0),
    (100.0, cut),
    (100.0, 60.0 - cut),
    (100.0 - cut, 60.0),
    (cut, 60.0),
    (0.0, 60.0 - cut),
    (0.0, cut),
  ]))
}

pub fn rounded_box(width: F64, height: F64, radius: F64) -> Contour {
  (right, bottom) = (width - radius, height - radius)
  segments: List<Segment> = [
    :line(point(right, 0.0)),
    :arc(point(right, radius), 90.0),
    :line(point(width, bottom)),
    :arc(point(right, bottom), 90.0),
    :line(point(radius, height)),
    :arc(point(radius, bottom), 90.0),
    :line(point(0.0, radius)),
    :arc(point(radius, radius), 90.0),
  ]

  Contour { start: point(radius, 0.0), segments, is_closed: true }
}

// It starts at `from` degrees around the center.
pub fn arc(center: Point, radius: F64, from: F64, sweep: F64) -> Contour {
  Contour { start: center + direction(from) * radius, segments: [:arc(center, sweep)] }
}

// A circle that starts anywhere, and runs either way.
pub fn any_circle(edit rng: Rng, center: Point, radius: F64) -> Contour {
  from = between(edit rng, 0.0, 360.0)
  whole = arc(center, radius, from, if rng.chance(0.5) { 360.0 } else { -360.0 })
  Contour { ..whole, is_closed: rng.chance(0.5) }
}

// A turn about the origin, and then a move.
pub data Placement { way: Point, offset: Point }

pub fn Placement.any(edit rng: Rng) -> Placement {
  way = direction(between(edit rng, 0.0, 360.0))
  Placement { way, offset: point(between(edit rng, -1e3, 1e3), between(edit rng, -1e3, 1e3)) }
}

pub fn Placement.of(self, at: Point) -> Point { at.rotate(@way) + @offset }

// The paths once they've been turned and moved, in any order.
pub fn Placement.draw(self, edit rng: Rng, paths: [Contour]) -> List<Contour> {
  var placed = paths.map(path => {
    segments = path.segments.map(segment => match segment {
      :line(to) => Segment.line(@of(to))
      :quadratic(control, to) => :quadratic(@of(control), @of(to))
      :cubic(first, second, to) => :cubic(@of(first), @of(second), @of(to))
      :arc(center, sweep) => :arc(@of(center), sweep)
    })

    Contour { start: @of(path.start), segments, is_closed: path.is_closed }
  })

  rng.shuffle(edit placed)
  placed
}

// Each junction that got a piece, and how many arms it has.
pub fn junctions_of(layout: Layout) -> List<(Point, Int)> {
  layout.pieces.filter_map(piece => {
    :junction(angles) = piece.role else return none
    (piece.position, angles.size)
  })
}

// Whether there are just these junctions, in any order, and nothing was dropped.
pub fn has_junctions(layout: Layout, expected: [(Point, Int)], margin: F64 = leeway) -> Bool {
  found = junctions_of(layout)
  layout.dropped.is_empty() and found.size == expected.size and expected.all(((at, arms)) => {
    found.any(junction => distance(junction.0, at) <= margin and junction.1 == arms)
  })
}

pub fn ends_of(layout: Layout) -> Int { layout.pieces.count(piece => piece.role == :end) }

// Whether the stretches have these lengths and numbers of repeats, from the shortest up.
pub fn has_stretches(layout: Layout, expected: [(F64, Int)]) -> Bool {
  found = layout.stretches.sorted_by(stretch => stretch.length)
  found.map(stretch => stretch.repeats) == expected.map(one => one.1)
    and List
      .filled_by(found.size, i => found[i].length - expected[i].0)
      .all(miss => { miss.abs() <= leeway })
}
