// Follows a mesh's edges into chains that run from one end or junction to the next.

import ./geometry { Point }
import ./mesh { Edge, Mesh }
import ./tracks { Track }

// A loose end has one arm, and a junction has three or more.
pub data Node { position: Point, arms: Int }

// `ends` are the indexes of the nodes where it starts and stops. A loop that meets nothing has
// none.
pub data Chain { track: Track, ends: (Int, Int)? }

pub data Network { nodes: List<Node>, chains: List<Chain> }

// Each chain goes the way of the first of its edges to be drawn. Returns none if a chain is too
// long to measure.
pub fn Network.of(mesh: Mesh) -> Network? {
  var walker = Walker.new(mesh), nodes = List<Node>(), node_at = Map<Int, Int>()
  for index, edges in walker.edges_at {
    if edges.is_empty() or edges.size == 2 { continue }
    node_at[index] = nodes.size
    nodes.push(Node { position: mesh.points[index], arms: edges.size })
  }

  var chains = List<Chain>()
  for index in 0..mesh.edges.size {
    if walker.is_used[index] { continue }
    route = walker.route_through(mesh.edges, index)
    ends = if node_at.get(route[0]) is some(first) {
      some((first, node_at.get(route[route.size - 1]) else panic("a chain has two ends or none")))
    } else {
      none
    }

    track = try Track.through(route.map(at => mesh.points[at]), ends is none)
    chains.push(Chain { track, ends })
  }

  Network { nodes, chains }
}

type Walker { edges_at: List<List<Int>>, is_used: List<Bool> }

fn Walker.new(mesh: Mesh) -> Walker {
  var edges_at = List.filled(mesh.points.size, List<Int>())
  for index, edge in mesh.edges {
    edges_at[edge.from].push(index)
    edges_at[edge.to].push(index)
  }

  Walker { edges_at, is_used: List.filled(mesh.edges.size, false) }
}

// The points of the whole chain that an edge is in.
fn Walker.route_through(edit self, edges: [Edge], index: Int) -> List<Int> {
  @is_used[index] = true
  ahead = @walk(edges, edges[index].to)
  @walk(edges, edges[index].from).reversed() + ahead
}

// Goes on from a point along unused edges, until it reaches a node or has closed a loop.
fn Walker.walk(edit self, edges: [Edge], start: Int) -> List<Int> {
  var route: List<Int> = [start], at = start
  while @edges_at[at].size == 2 {
    next = @edges_at[at].first_where(index => not @is_used[index]) else break
    at = if edges[next].from == at { edges[next].to } else { edges[next].from }
    @is_used[next] = true
    route.push(at)
  }

  route
}
