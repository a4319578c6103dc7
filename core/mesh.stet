// Joins polylines into one set of edges that meet only at their ends, with no edge in it twice.

import ./box_tree { Bounds, BoxTree }
import ./geometry { Point, distance, distance_to_line, nearest_on_line }
import ./source_search { closest_between }
import ./sources { Source }
import ./tips { Tips }

// `from` and `to` are indexes of points. `line` is the first line that drew the edge, counting
// through all the polylines.
pub data Edge { from: Int, to: Int, line: Int }

pub fn Edge.other_end(self, end: Int) -> Int {
  if @from == end { @to } else { @from }
}

// The edges are in the order, and the direction, in which they were first drawn.
pub data Mesh { points: List<Point>, edges: List<Edge>, tips: Tips }

// `by_line` has what the caller drew for each of the polylines' lines.
pub fn Mesh.of(polylines: [List<Point>], by_line: [Source], tolerance: F64) -> Mesh {
  var welder = Welder { tolerance }, drawn = EdgeSet {}, tips = Tips {}, line = 0
  for polyline in polylines {
    indexes = polyline.map(at => welder.index_of(at))
    tips.add(polyline, indexes, by_line[line..])
    for i in 1..indexes.size {
      drawn.add_route(indexes[i - 1..=i], line)
      line += 1
    }
  }

  // Overlaps are merged first, since two copies of a curve would seem to cross again and again.
  merged = split_at_points(drawn.edges, welder.points, tolerance, by_line)
  for meeting in meetings(merged.edges, welder.points, by_line, tolerance) {
    _ = welder.index_of(meeting)
  }

  // The number of passes is fixed, since each can move an edge by the tolerance. Passes that went
  // on until nothing changed would zip a tangent onto its curve.
  edges = split_at_points(merged.edges, welder.points, tolerance, none).edges
  var mesh = Mesh { points: welder.points, edges, tips }
  mesh.move_onto_curves(welder, merged, by_line)
  mesh
}

// Replaces each point by the one at its index in `targets`.
pub fn Mesh.redirect(edit self, targets: [Int]) {
  var moved = EdgeSet {}
  for edge in @edges {
    moved.add_route([targets[edge.from], targets[edge.to]], edge.line)
  }

  @edges = take moved.edges
  @tips.redirect(targets)
}

// Replaces the edge at each of these indexes by a route of points between its ends.
pub fn Mesh.reroute(edit self, routes: Map<Int, List<Int>>) {
  var moved = EdgeSet {}
  for index, edge in @edges {
    moved.add_route(routes.get(index) else [edge.from, edge.to], edge.line)
  }

  @edges = take moved.edges
}

// The indexes of the edges at each point.
pub fn Mesh.edges_at(self) -> List<List<Int>> {
  var edges_at = List.filled(@points.size, List<Int>())
  for index, edge in @edges {
    edges_at[edge.from].push(index)
    edges_at[edge.to].push(index)
  }

  edges_at
}

// Gives the same index to points that are within the tolerance of each other. Points are filed in
// square cells, each as a chain from its `latest` point through `earlier`.
type Welder {
  tolerance: F64,
  points: List<Point> = [],
  latest: Map<(Int, Int), Int> = Map(),
  earlier: List<Int?> = [],
}

// With cells this many tolerances wide, a search seldom has to look in more than one or two.
const cell_size = 8.0

fn Welder.cell(self, coordinate: F64) -> Int {
  (coordinate / (cell_size * @tolerance) + 0.5).floor().to_int() else panic("points are in range")
}

fn Welder.index_of(edit self, at: Point) -> Int {
  if @nearest(at) is some(index) { return index }

  cell = (@cell(at.x), @cell(at.y))
  @earlier.push(@latest.get(cell))
  @latest[cell] = @points.size
  @points.push(at)
  @points.size - 1
}

fn Welder.nearest(self, at: Point) -> Int? {
  var nearest: Int? = none, least = @tolerance
  for column in @cell(at.x - @tolerance)..=@cell(at.x + @tolerance) {
    for row in @cell(at.y - @tolerance)..=@cell(at.y + @tolerance) {
      var next: Int? = @latest.get((column, row))
      while next is some(index) {
        apart = distance(at, @points[index])
        if apart <= least { (nearest, least) = (index, apart) }
        next = @earlier[index]
      }
    }
  }

  nearest
}

type EdgeSet { edges: List<Edge> = [], seen: Set<(Int, Int)> = Set() }

fn EdgeSet.add_route(edit self, route: [Int], line: Int) {
  for i in 1..route.size {
    (from, to) = (route[i - 1], route[i])
    if from != to and @seen.add((min(from, to), max(from, to))) {
      @edges.push(Edge { from, to, line })
    }
  }
}

// A line strays from its curve by up to half a tolerance, and welding can move it by one more. So
// what's within the tolerance of the curve can be this many from its edge.
const search_margin_tolerances = 2.5

// `is_stop` says of each point whether an edge was rerouted through it.
data Split { edges: List<Edge>, is_stop: List<Bool> }

// Reroutes each edge through the points that lie on it, or on its curve if there are sources. Edges
// that overlap then have the same parts, which are kept once.
fn split_at_points(edges: [Edge], points: [Point], tolerance: F64, by_line: [Source]?) -> Split {
  tree = BoxTree.of(points.map(at => Bounds.around(at, at)))
  var parts = EdgeSet {}, is_stop = List.filled(points.size, false)
  for edge in edges {
    (a, b) = (points[edge.from], points[edge.to])
    length = distance(a, b)
    direction = (b - a) / length
    var stops = List<(F64, Int)>()
    tree.each_near(a, b, search_margin_tolerances * tolerance, index => {
      if index == edge.from or index == edge.to { return }
      offset = points[index] - a
      var along = direction.dot(offset)
      if not (0.0 < along < length and direction.cross(offset).abs() <= tolerance) {
        known = by_line else return
        foot = known[edge.line].foot(points[index], :part)
        along = direction.dot(foot - a)
        if not (0.0 < along < length and distance(foot, points[index]) <= tolerance) { return }
      }

      stops.push((along, index))
      is_stop[index] = true
    })

    stops.sort_by(stop => stop)
    var route: List<Int> = [edge.from]
    for (_, index) in stops { route.push(index) }
    route.push(edge.to)
    parts.add_route(route, edge.line)
  }

  Split { edges: take parts.edges, is_stop }
}

// A curve that was pulled to the stops beside it would zigzag, and could get false corners. So each
// stop that's noticeably off the first curve through it moves onto that, or to a point that's
// there. A straight line that was drawn first keeps its points, except at a path's end.
fn Mesh.move_onto_curves(edit self, welder: Welder, split: Split, by_line: [Source]) {
  var may_move = split.is_stop + List.filled(@points.size - split.is_stop.size, false)
  var targets = List.filled_by(@points.size, index => index), has_welded = false
  for edge in split.edges {
    for end in [edge.from, edge.to] {
      is_straight = by_line[edge.line].is_straight()
      if not may_move[end] or (is_straight and @tips.is_end(end)) { continue }
      may_move[end] = false
      if is_straight { continue }
      foot = by_line[edge.line].foot(@points[end], :segment)
      if distance(foot, @points[end]) <= welder.tolerance / 10.0 { continue }
      if welder.nearest(foot) is some(other) and targets[other] != end {
        targets[end] = targets[other]
        may_move[other] = false
        has_welded = true
      } else {
        @points[end] = foot
      }
    }
  }

  if has_welded { @redirect(targets) }
}

// The points where edges cross or touch, away from their ends.
fn meetings(edges: [Edge], points: [Point], by_line: [Source], tolerance: F64) -> List<Point> {
  tree = BoxTree.of(edges.map(edge => Bounds.around(points[edge.from], points[edge.to])))
  var found = List<Point>()
  for index, edge in edges {
    (a, b) = (points[edge.from], points[edge.to])
    tree.each_near(a, b, search_margin_tolerances * tolerance, later => {
      if later <= index { return }
      other = edges[later]
      meeting = crossing(a, b, points[other.from], points[other.to])
        else touch(edge, other, points, by_line, tolerance)
      if meeting is some(at) { found.push(at) }
    })
  }

  found
}

// Where the line from a to b passes through the one from c to d. Touching at an end doesn't count.
fn crossing(a: Point, b: Point, c: Point, d: Point) -> Point? {
  (side_a, side_b) = ((d - c).cross(a - c), (d - c).cross(b - c))
  (side_c, side_d) = ((b - a).cross(c - a), (b - a).cross(d - a))
  if side_a * side_b >= 0.0 or side_c * side_d >= 0.0 { return none }

  // If the two are in line, those sides are just rounding, and they may not even overlap.
  at = a + (b - a) * (side_a / (side_a - side_b))
  if (at - c).dot(d - at) > 0.0 { at } else { none }
}

// Where two edges' curves come within the tolerance of each other, though their ends don't. It's
// halfway between the curves, and so within the tolerance of both edges.
fn touch(edge: Edge, other: Edge, points: [Point], by_line: [Source], tolerance: F64) -> Point? {
  if by_line[edge.line].is_straight() and by_line[other.line].is_straight() { return none }
  if [edge.from, edge.to].any(end => end == other.from or end == other.to) { return none }

  // Curves touch where they're parallel, so their edges roughly are too.
  (a, b, c, d) = (points[edge.from], points[edge.to], points[other.from], points[other.to])
  if (b - a).cross(d - c).abs() > (b - a).dot(d - c).abs() { return none }

  // Only the part of the edge that's abreast of the other is searched.
  (from, to) = (nearest_on_line(c, a, b), nearest_on_line(d, a, b))
  if from == to
      or [from, to].all(at => distance_to_line(at, c, d) > search_margin_tolerances * tolerance) {
    return none
  }

  curves = [by_line[edge.line], by_line[other.line]]
  near = curves[0].foot(try closest_between(curves, from, to, :part, tolerance), :part)
  far = curves[1].foot(near, :part)
  if distance(near, far) <= tolerance { near.mix(far, 0.5) } else { none }
}
