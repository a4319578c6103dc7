// Follows a mesh's edges from one end or junction to the next.

import ./mesh { Edge, Mesh }

// Each route is a list of points, and goes the way of the first of its edges to be drawn. A loop
// that meets nothing starts and stops at the same point. `edges_at` has the edges at each point.
pub data Routes { routes: List<List<Int>>, edges_at: List<List<Int>> }

pub fn Routes.of(mesh: Mesh) -> Routes {
  var walker = Walker.new(mesh), routes = List<List<Int>>()
  for index in 0..mesh.edges.size {
    if not walker.is_used[index] { routes.push(walker.route_through(mesh.edges, index)) }
  }

  Routes { routes, edges_at: take walker.edges_at }
}

type Walker { edges_at: List<List<Int>>, is_used: List<Bool> }

fn Walker.new(mesh: Mesh) -> Walker {
  Walker { edges_at: mesh.edges_at(), is_used: List.filled(mesh.edges.size, false) }
}

// The points of the whole route that an edge is in.
fn Walker.route_through(edit self, edges: [Edge], index: Int) -> List<Int> {
  @is_used[index] = true
  ahead = @walk(edges, edges[index].to)
  @walk(edges, edges[index].from).reversed() + ahead
}

// Goes on from a point along unused edges, until it reaches an end or a junction, or has closed a
// loop.
fn Walker.walk(edit self, edges: [Edge], start: Int) -> List<Int> {
  var route: List<Int> = [start], at = start
  while @edges_at[at].size == 2 {
    next = @edges_at[at].first_where(index => not @is_used[index]) else break
    at = edges[next].other_end(at)
    @is_used[next] = true
    route.push(at)
  }

  route
}
