// A drawing as its ends and junctions, and the measured chains between them.

import ./geometry { Point }
import ./mesh { Mesh }
import ./routes { Routes }
import ./tracks { Track }

// A loose end has one arm, and a junction has three or more.
pub data Node { position: Point, arms: Int }

// `ends` are the indexes of the nodes where it starts and stops. A loop that meets nothing has
// none.
pub data Chain { track: Track, ends: (Int, Int)? } where track.is_loop == (ends is none)

pub data Network { nodes: List<Node>, chains: List<Chain> }

// Returns none if a chain is too long to measure.
pub fn Network.of(mesh: Mesh) -> Network? {
  Routes { routes, edges_at } = Routes.of(mesh)
  var nodes = List<Node>(), node_at = Map<Int, Int>()
  for index, edges in edges_at {
    if edges.is_empty() or edges.size == 2 { continue }
    node_at[index] = nodes.size
    nodes.push(Node { position: mesh.points[index], arms: edges.size })
  }

  var chains = List<Chain>()
  for route in routes {
    ends = if node_at.get(route[0]) is some(first) {
      some((first, node_at.get(route[route.size - 1]) else panic("a chain has two ends or none")))
    } else {
      none
    }

    track = try Track.through(route.map(at => mesh.points[at]), ends is none)
    chains.push(Chain { track, ends })
  }

  Network { nodes, chains }
}
