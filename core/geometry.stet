// Points and angles. Angles are in degrees, from the x axis toward the y axis.

import vectors { Vec2 }

pub type Point = Vec2<F64>

pub fn point(x: F64, y: F64) -> Point { Point { x, y } }

pub fn distance(a: Point, b: Point) -> F64 { (b - a).length() }

// The distance to the nearest part of the line from a to b.
pub fn distance_to_line(at: Point, a: Point, b: Point) -> F64 {
  if (b - a).dot(at - a) <= 0.0 { return distance(at, a) }
  if (a - b).dot(at - b) <= 0.0 { return distance(at, b) }
  (b - a).cross(at - a).abs() / distance(a, b)
}

pub fn nearest_on_line(at: Point, a: Point, b: Point) -> Point {
  along = (b - a).dot(at - a)
  if along <= 0.0 { return a }
  if along >= (b - a).length_squared() { return b }
  a.mix(b, along / (b - a).length_squared())
}

pub fn angle_of(direction: Point) -> F64 { direction.y.atan2(direction.x).to_degrees() }

// The angle from one direction to another, from -180 to 180.
pub fn turn_between(from: Point, to: Point) -> F64 {
  from.cross(to).atan2(from.dot(to)).to_degrees()
}

// Angles are compared in whole steps, so that rounding doesn't set equal corners apart.
pub fn thousandths(degrees: F64) -> Int {
  (degrees * 1000.0).round().to_int() else panic("angles are finite")
}

pub fn rotated(direction: Point, degrees: F64) -> Point {
  radians = degrees.to_radians()
  direction.rotate(point(radians.cos(), radians.sin()))
}

// The angle that's halfway from one to another, by the shorter way around.
pub fn halfway(from: F64, to: F64) -> F64 { wrapped(from + wrapped(to - from) / 2.0) }

fn wrapped(angle: F64) -> F64 { angle - 360.0 * (angle / 360.0).round() }
