// A mesh laid over what the caller drew, to ask where the paths behind its edges really go. Each of
// those is carried on past the end of its segment, since the next one usually follows smoothly.

import ./geometry { Point, distance, distance_to_line }
import ./mesh { Mesh }
import ./routes
import ./source_search { follow_toward, gap_at }
import ./sources { Source }

pub data Overlay { mesh: read Mesh, edges_at: List<List<Int>>, by_line: [Source], tolerance: F64 }

pub fn Overlay.point(self, index: Int) -> Point { @mesh.points[index] }

pub fn Overlay.other_end(self, edge: Int, end: Int) -> Int { @mesh.edges[edge].other_end(end) }

pub const fewest_junction_arms = 3

pub fn Overlay.is_junction(self, index: Int) -> Bool {
  @edges_at[index].size >= fewest_junction_arms
}

pub fn Overlay.is_loose_end(self, index: Int) -> Bool { @edges_at[index].size == 1 }

pub fn Overlay.source(self, edge: Int) -> Source { @by_line[@mesh.edges[edge].line] }

// The paths of some edges, as they are near a point.
pub fn Overlay.paths(self, edges: [Int], near: Point) -> List<Source> {
  edges.map(edge => @path(edge, near))
}

fn Overlay.path(self, edge: Int, near: Point) -> Source {
  follow_toward(@by_line, @mesh.edges[edge].line, near)
}

// The nearest point of an edge's path.
pub fn Overlay.foot(self, edge: Int, at: Point) -> Point { @path(edge, at).foot(at, :onward) }

// Whether a point is within some tolerances of an edge's segment, as far as that was drawn.
pub fn Overlay.is_on_segment(self, edge: Int, at: Point, tolerances: F64) -> Bool {
  distance(@source(edge).foot(at, :segment), at) <= tolerances * @tolerance
}

// Whether the paths of some edges all pass within some tolerances of a point.
pub fn Overlay.all_pass(self, edges: [Int], at: Point, tolerances: F64) -> Bool {
  edges.all(edge => distance(@foot(edge, at), at) <= tolerances * @tolerance)
}

// How many tolerances the furthest of them is from it.
pub fn Overlay.miss_tolerances(self, edges: [Int], at: Point) -> F64 {
  (edges.map(edge => distance(@foot(edge, at), at)).max() else 0.0) / @tolerance
}

// How many tolerances they are from each other, beside it.
pub fn Overlay.gap_tolerances(self, edges: [Int], at: Point) -> F64 {
  gap_at(@paths(edges, at), at, :onward) / @tolerance
}

// How far they are from being parallel there, from 0 to 90 degrees.
pub fn Overlay.spread_degrees(self, edges: [Int], at: Point) -> F64 {
  tangents = @paths(edges, at).map(path => path.tangent(at))
  sine = tangents.map(tangent => tangent.cross(tangents[0]).abs()).max() else 0.0
  min(sine, 1.0).asin().to_degrees()
}

// The points that it takes to follow an edge's path between two of its own.
pub fn Overlay.points_between(self, edge: Int, from: Point, to: Point) -> List<Point> {
  middle = @foot(edge, from.mix(to, 0.5))
  is_between = max(distance(from, middle), distance(middle, to)) < 0.75 * distance(from, to)
  if not is_between or distance_to_line(middle, from, to) <= @tolerance / 2.0 { return [] }

  // allow(may-not-terminate): each level is shorter, and a short one can't stray.
  @points_between(edge, from, middle) + [middle] + @points_between(edge, middle, to)
}

// Some edges in a row, and the points from their start to their end.
pub data Trail { edges: List<Int>, points: List<Int> }

pub fn Trail.end(self) -> Int { @points[@points.size - 1] }

// Follows an edge to the next end or junction, or until it's at `home` or too far from there.
pub fn Overlay.trail_from(self, start: Int, first: Int, home: Int, farthest: F64) -> Trail {
  var trail = Trail { edges: [], points: [start] }
  for hop in routes.walk(@mesh, @edges_at, start, first) {
    trail.edges.push(hop.edge)
    trail.points.push(hop.to)
    if hop.to == home or distance(@point(home), @point(hop.to)) > farthest { break }
  }

  trail
}
