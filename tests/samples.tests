// The drawings and patterns that the other tests here generate, and ways to measure a layout. None
// of it uses the package's own geometry.

import borders { Contour, Motif, Pattern, Piece, Point, point }
import random

// On a small grid, shapes often share edges, touch and cross.
pub type Coordinate = Int where 0 <= it <= 6
pub type Spot = (Coordinate, Coordinate)
pub type Spots = List<Spot> where it.size <= 6

pub type Shape =
  | open(Spots)
  | closed(Spots)
  | ring(Spot, Coordinate)
  | curve(Spot, Spot, Spot, Spot)
  | parabola(Spot, Spot, Spot)
  // A start, a center, and a sweep in steps of 15 degrees.
  | bow(Spot, Spot, Sweep)

pub type Sweep = Int where -24 <= it <= 24
pub type Shapes = List<Shape> where it.size <= 4
pub type Zoom = Int where 1 <= it <= 12

// The grid is turned by some degrees. Unless that's 0, paths only meet to within rounding.
// Generated lists tend to be short and to repeat their points, so a seed scatters some more shapes.
pub data Drawing { shapes: Shapes, zoom: Zoom, turn: u8 = 0, seed: u64? = none }

fn Drawing.all_shapes(self) -> List<Shape> {
  var shapes: List<Shape> = copy @shapes
  var rng = random.new(@seed else return shapes)
  for _ in 0..rng.between(1, 3) {
    var spots = List<Spot>()
    for _ in 0..rng.between(4, 6) { spots.push((rng.between(0, 6), rng.between(0, 6))) }

    shapes.push(match rng.below(8) {
      0 | 1 => :open(spots)
      2 | 3 => :closed(spots)
      4 => :ring(spots[0], spots[1].0)
      5 => :curve(spots[0], spots[1], spots[2], spots[3])
      6 => :parabola(spots[0], spots[1], spots[2])
      else => :bow(spots[0], spots[1], rng.between(-24, 24))
    })
  }

  shapes
}

pub fn Drawing.at(self, spot: Spot) -> Point {
  (point(F64(spot.0), F64(spot.1)) * F64(@zoom)).rotate(direction(F64(@turn)))
}

pub fn Drawing.paths(self) -> List<Contour> { @paths_of(@all_shapes()) }

pub fn Drawing.straight_paths(self) -> List<Contour> {
  @paths_of(@all_shapes().filter(shape => shape is :open(_) | :closed(_)))
}

fn Drawing.paths_of(self, shapes: [Shape]) -> List<Contour> {
  shapes.map(shape => match shape {
    :open(spots) => Contour.polyline(spots.map(spot => @at(spot)))
    :closed(spots) => Contour.polygon(spots.map(spot => @at(spot)))
    :ring(center, radius) => Contour.circle(@at(center), F64(radius * @zoom))
    :curve(a, b, c, d) => Contour { start: @at(a), segments: [:cubic(@at(b), @at(c), @at(d))] }
    :parabola(a, b, c) => Contour { start: @at(a), segments: [:quadratic(@at(b), @at(c))] }
    :bow(a, center, sweep) => Contour {
      start: @at(a),
      segments: [:arc(@at(center), F64(sweep) * 15.0)],
    }
  })
}

pub data Mark { is_rigid: Bool, length: Coordinate }
pub type Marks = List<(Mark, Coordinate)> where 1 <= it.size <= 3

pub data Style {
  marks: Marks,
  corner: Mark?,
  end: Mark?,
  junction: Mark?,
  shrink: Coordinate,
  grow: Coordinate,
}

fn Mark.motif(self, name: Str) -> Motif {
  Motif { name, length: F64(@length) * 1.1, is_rigid: @is_rigid }
}

pub fn Style.pattern(self) -> Pattern {
  var repeat =
    List.filled_by(@marks.size, i => { @marks[i].0.motif("motif {i}").then_gap(F64(@marks[i].1)) })

  // A repeat of no length would be refused.
  if repeat.all(step => step.motif.length + step.gap == 0.0) { repeat[0].gap = 1.0 }
  Pattern {
    repeat,
    min_scale: F64(10 - @shrink) / 10.0,
    max_scale: F64(10 + @grow) / 10.0,
    corner: @corner.map(mark => mark.motif("corner")),
    end: @end.map(mark => mark.motif("end")),
    junction: @junction.map(mark => mark.motif("junction")),
  }
}

pub fn motif_of(piece: Piece, pattern: Pattern) -> Motif {
  motifs = pattern.repeat.map(step => step.motif)
    + [pattern.corner, pattern.end, pattern.junction].filter_map(motif => motif)
  motifs.first_where(motif => motif.name == piece.name) else panic("{piece.name} is no motif")
}

pub fn direction(degrees: F64) -> Point {
  point(degrees.to_radians().cos(), degrees.to_radians().sin())
}

// From the x axis toward the y axis.
pub fn degrees_of(way: Point) -> F64 { way.y.atan2(way.x).to_degrees() }

pub fn is_same_angle(a: F64, b: F64, margin: F64) -> Bool {
  (a - b + 180.0).floor_mod(360.0).is_near(180.0, margin)
}

pub fn distance(a: Point, b: Point) -> F64 { (b - a).length() }

pub fn length_of(line: [Point]) -> F64 {
  List.filled_by(line.size - 1, i => distance(line[i], line[i + 1])).sum()
}

pub fn distance_to_line(at: Point, line: [Point]) -> F64 {
  var least = distance(at, line[0])
  for i in 1..line.size {
    along = line[i] - line[i - 1]
    if along == Point.zero() { continue }
    share = (along.dot(at - line[i - 1]) / along.length_squared()).clamp(0.0, 1.0)
    least = min(least, distance(at, line[i - 1] + along * share))
  }

  least
}
