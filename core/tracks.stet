// A polyline that's measured in ticks, so that a distance along it can be turned into a point.

import ./geometry { Point, angle_of, distance }
import ./spacing { Ticks }
import ./units

// A loop's last point is its first, and distances along it may be negative or go around again.
pub type Track {
  pub readonly points: List<Point>,
  pub readonly distances: List<Ticks>,
  pub readonly is_loop: Bool,
} where points.size == distances.size and points.size >= 2
  claim @distances[0] == 0
  claim every j, further in @distances {
    every i in 0..j { @distances[i] < further }
  }

// Returns none if the track would be too long to measure. Neighbors have to be at least
// units.smallest_length apart.
pub fn Track.through(take points: List<Point>, is_loop: Bool) -> Track? {
  var distances: List<Ticks> = [0], total = 0.0
  for i in 1..points.size {
    total += distance(points[i - 1], points[i])
    if total > units.longest_track { return none }

    // Billions of units along, an F64 can't register the shortest of edges. Each still needs a
    // tick, or it would have no direction.
    distances.push(max(units.to_ticks(total), distances[i - 1] + 1))
  }

  Track { points, distances, is_loop }
}

pub fn Track.length(self) -> Ticks { @distances[@distances.size - 1] }

pub fn Track.edge_count(self) -> Int { @points.size - 1 }

// On a loop, vertices and edges are numbered onward from one lap to the next.
pub fn Track.vertex(self, index: Int) -> Point {
  @points[if @is_loop { index.floor_mod(@edge_count()) } else { index }]
}

pub fn Track.distance_to(self, index: Int) -> Int {
  if not @is_loop { return @distances[index] }
  index.floor_div(@edge_count()) * @length() + @distances[index.floor_mod(@edge_count())]
}

// At a vertex, this is the edge that leaves it, unless it's an open track's last.
fn Track.edge_at(self, at: Int) -> Int {
  require @is_loop or 0 <= at <= @length()

  laps = if @is_loop { at.floor_div(@length()) } else { 0 }
  on_lap = at - laps * @length()
  laps * @edge_count() + @distances[1..@edge_count()].partition_point(start => start <= on_lap)
}

pub fn Track.point_at(self, at: Int) -> Point {
  edge = @edge_at(at)
  start = @distance_to(edge)
  end = @distance_to(edge + 1)
  if at == end { return @vertex(edge + 1) }
  @vertex(edge) + (@vertex(edge + 1) - @vertex(edge)) * (F64(at - start) / F64(end - start))
}

// How far it is from a vertex to the nearer of its neighbors. It mustn't be an open track's end.
pub fn Track.to_nearest_vertex(self, at: Int) -> Ticks {
  edge = @edge_at(at)
  min(at - @distance_to(edge - 1), @distance_to(edge + 1) - at)
}

// The part of the track between two distances, with every vertex on the way.
pub fn Track.between(self, from: Int, to: Int) -> List<Point> {
  var points: List<Point> = [@point_at(from)], next = @edge_at(from) + 1
  while @distance_to(next) < to {
    points.push(@vertex(next))
    next += 1
  }

  points.push(@point_at(to))
  points
}

// The angle of the chord between two distances, or of the track itself if they're the same.
pub fn Track.heading(self, from: Int, to: Int) -> F64 {
  if from != to { return angle_of(@point_at(to) - @point_at(from)) }
  edge = @edge_at(from)
  angle_of(@vertex(edge + 1) - @vertex(edge))
}
