// A drawing as its ends and junctions, and the measured chains between them.

import ./corners { Rounding }
import ./geometry { Point }
import ./joints { Joint }
import ./mesh { Mesh }
import ./roundings
import ./routes { Routes }
import ./sources { Source }
import ./tracks { Track }

// A loose end has one arm, and a junction has three or more.
pub data Node { position: Point, arms: Int }

// `ends` are the indexes of the nodes where it starts and stops. A loop that meets nothing has
// none.
pub data Chain { track: Track, ends: (Int, Int)?, joints: List<Joint>, roundings: List<Rounding> }
  where track.is_loop == (ends is none)

pub data Network { nodes: List<Node>, chains: List<Chain> }

// Returns none if a chain is too long to measure. Without a rule for them, it has no roundings.
pub fn Network.of(mesh: Mesh, by_line: [Source], rule: roundings.Rule?) -> Network? {
  Routes { routes, edges_at } = Routes.of(mesh)
  var nodes = List<Node>(), node_at = Map<Int, Int>()
  for index, edges in edges_at {
    if edges.is_empty() or edges.size == 2 { continue }
    node_at[index] = nodes.size
    nodes.push(Node { position: mesh.points[index], arms: edges.size })
  }

  var chains = List<Chain>()
  for route in routes {
    ends = if node_at.get(route[0]) is some(first) {
      some((first, node_at.get(route[route.size - 1]) else panic("a chain has two ends or none")))
    } else {
      none
    }

    track = try Track.through(route.map(at => mesh.points[at]), ends is none)
    chains.push(chain_of(track, ends, lines_along(route, mesh, edges_at), by_line, rule))
  }

  Network { nodes, chains }
}

// `lines` has each edge's index in `by_line`.
fn chain_of(
  take track: Track,
  ends: (Int, Int)?,
  lines: [Int],
  by_line: [Source],
  rule: roundings.Rule?,
) -> Chain {
  found_joints = joints.find(track, lines, by_line)
  found_roundings =
    rule.map(given => roundings.find(track, lines.map(line => by_line[line]), given))
  Chain { track, ends, joints: found_joints, roundings: found_roundings else [] }
}

// The line that first drew each of a route's edges.
fn lines_along(route: [Int], mesh: Mesh, edges_at: [List<Int>]) -> List<Int> {
  List.filled_by(route.size - 1, i => line_between(mesh, edges_at, route[i], route[i + 1]))
}

fn line_between(mesh: Mesh, edges_at: [List<Int>], a: Int, b: Int) -> Int {
  // One end may be the middle of a large fan.
  (from, to) = if edges_at[a].size <= edges_at[b].size { (a, b) } else { (b, a) }
  index = edges_at[from].first_where(index => mesh.edges[index].other_end(from) == to)
  mesh.edges[index else panic("a route follows edges")].line
}
