// Follows a mesh's edges from one end or junction to the next.

import ./mesh { Mesh }

// An edge, and the point that it leads to.
pub data Hop { edge: Int, to: Int }

// `edge` is the one that leaves `at`, or none once the walk is over.
pub type Walk { mesh: read Mesh, edges_at: [List<Int>], start: Int, at: Int, edge: Int? }

// The hops from a point along one of its edges, as far as the next end or junction, or back to that
// point.
pub fn walk(mesh: Mesh, edges_at: [List<Int>], start: Int, first: Int) -> Walk {
  Walk { mesh, edges_at, start, at: start, edge: first }
}

pub Walk is Iterator {
  fn next(edit self) -> Hop? {
    edge = try @edge
    @at = @mesh.edges[edge].other_end(@at)
    @edge = match @edges_at[@at] {
      [a, b] if @at != @start => if a == edge { b } else { a }
      else => none
    }

    Hop { edge, to: @at }
  }
}

// Each route is a list of points, and goes the way of the first of its edges to be drawn. A loop
// that meets nothing starts and stops at the same point. `edges_at` has the edges at each point.
pub data Routes { routes: List<List<Int>>, edges_at: List<List<Int>> }

pub fn Routes.of(mesh: Mesh) -> Routes {
  edges_at = mesh.edges_at()
  var is_used = List.filled(mesh.edges.size, false), routes = List<List<Int>>()
  for index, edge in mesh.edges {
    if is_used[index] { continue }

    // A route goes both ways from this edge, unless the way ahead comes back to it.
    ahead = points_of(walk(mesh, edges_at, edge.from, index), edit is_used)
    var route: List<Int> = if ahead.last() == edge.from {
      [edge.from]
    } else {
      points_of(walk(mesh, edges_at, edge.to, index), edit is_used)
    }

    route.reverse()
    route.extend(ahead)
    routes.push(route)
  }

  Routes { routes, edges_at }
}

// The points that a walk comes to. Its edges are marked as used.
fn points_of(take hops: Walk, edit is_used: [Bool]) -> List<Int> {
  var points = List<Int>()
  for hop in take hops {
    is_used[hop.edge] = true
    points.push(hop.to)
  }

  points
}
