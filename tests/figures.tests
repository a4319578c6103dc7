// The patterns and the small figures that tests share, and ways to draw those differently.

import borders { Contour, Layout, Motif, Pattern, Point, Segment, point }
import random { Rng }
import ./samples { direction, distance }

pub const dashes = Pattern.dashed(6.0, 4.0)
pub const rosette = Motif.ornament("rosette", 8.0)
pub const stars = Pattern { ..dashes, junction: Motif.ornament("star", 8.0) }

pub fn between(edit rng: Rng, low: F64, high: F64) -> F64 { low + (high - low) * rng.float() }

pub fn line(from: Point, to: Point) -> Contour { Contour.polyline([from, to]) }

pub fn points(pairs: [(F64, F64)]) -> List<Point> { pairs.map(((x, y)) => point(x, y)) }

pub fn through(pairs: [(F64, F64)]) -> Contour { Contour.polyline(points(pairs)) }

// Each step turns by some degrees, and then goes some way.
pub fn walk(steps: [(F64, F64)]) -> Contour {
  var passed: List<Point> = [Point.zero()], heading = 0.0
  for (turn, length) in steps {
    heading += turn
    passed.push(passed[passed.size - 1] + direction(heading) * length)
  }

  Contour.polyline(passed)
}

// A box of 100 by 60, with this much cut from each corner.
pub fn cut_box(cut: F64) -> Contour {
  Contour.polygon(points([
    (cut, 0.0),
    (100.0 - cut, 0.0),
    (100.0, cut),
    (100.0, 60.0 - cut),
    (100.0 - cut, 60.0),
    (cut, 60.0),
    (0.0, 60.0 - cut),
    (0.0, cut),
  ]))
}

pub fn rounded_box(width: F64, height: F64, radius: F64) -> Contour {
  (right, bottom) = (width - radius, height - radius)
  segments: List<Segment> = [
    :line(point(right, 0.0)),
    :arc(point(right, radius), 90.0),
    :line(point(width, bottom)),
    :arc(point(right, bottom), 90.0),
    :line(point(radius, height)),
    :arc(point(radius, bottom), 90.0),
    :line(point(0.0, radius)),
    :arc(point(radius, radius), 90.0),
  ]

  Contour { start: point(radius, 0.0), segments, is_closed: true }
}

// It starts at `from` degrees around the center.
pub fn arc(center: Point, radius: F64, from: F64, sweep: F64) -> Contour {
  Contour { start: center + direction(from) * radius, segments: [:arc(center, sweep)] }
}

// A circle that starts anywhere, and runs either way.
pub fn any_circle(edit rng: Rng, center: Point, radius: F64) -> Contour {
  from = between(edit rng, 0.0, 360.0)
  whole = arc(center, radius, from, if rng.chance(0.5) { 360.0 } else { -360.0 })
  Contour { ..whole, is_closed: rng.chance(0.5) }
}

// A turn about the origin, and then a move.
pub data Placement { way: Point, offset: Point }

pub fn Placement.any(edit rng: Rng) -> Placement {
  way = direction(between(edit rng, 0.0, 360.0))
  Placement { way, offset: point(between(edit rng, -1e3, 1e3), between(edit rng, -1e3, 1e3)) }
}

pub fn Placement.of(self, at: Point) -> Point { at.rotate(@way) + @offset }

// The paths once they've been turned and moved, in any order.
pub fn Placement.draw(self, edit rng: Rng, paths: [Contour]) -> List<Contour> {
  var placed = paths.map(path => {
    segments = path.segments.map(segment => match segment {
      :line(to) => Segment.line(@of(to))
      :quadratic(control, to) => :quadratic(@of(control), @of(to))
      :cubic(first, second, to) => :cubic(@of(first), @of(second), @of(to))
      :arc(center, sweep) => :arc(@of(center), sweep)
    })

    Contour { start: @of(path.start), segments, is_closed: path.is_closed }
  })

  rng.shuffle(edit placed)
  placed
}
