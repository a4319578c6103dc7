// Two copies of a curve can be split apart by a third path. One copy is pulled to a point of that
// path, and the other is just too far from it, so they run side by side for an edge. This module
// closes such slivers.

import ./geometry { distance, distance_to_line }
import ./mesh { Edge, Mesh }

// Joining moves a copy by up to a tolerance, and it was up to half of one from the other before.
const widest = 2.0

// Each pass closes one sliver of any that lie side by side. Their number is fixed, since each can
// move an edge.
const passes = 2

pub fn close(edit mesh: Mesh, tolerance: F64) {
  for _ in 0..passes {
    edges_at = mesh.edges_at()
    var detours = Map<Int, List<Int>>()
    for index, edge in mesh.edges {
      if detour(mesh, edges_at, edge, widest * tolerance) is some(route) { detours[index] = route }
    }

    if detours.is_empty() { return }
    mesh.reroute(detours)
  }
}

// The points of another way between an edge's ends, which stays within `width` of it. Its edges
// have to be shorter, or two sides of a small triangle could each give way to the other.
fn detour(mesh: Mesh, edges_at: [List<Int>], edge: Edge, width: F64) -> List<Int>? {
  if edges_at[edge.from].size < 3 and edges_at[edge.to].size < 3 { return none }

  (a, b) = (mesh.points[edge.from], mesh.points[edge.to])
  var route = List<Int>(), at = edge.from
  while at != edge.to {
    here = mesh.points[at]
    step = try edges_at[at].first_where(index => {
      next = mesh.points[mesh.edges[index].other_end(at)]
      distance(next, b) < distance(here, b)
        and distance(here, next) < distance(a, b)
        and distance_to_line(next, a, b) <= width
    })

    route.push(at)
    at = mesh.edges[step].other_end(at)
  }

  route + [edge.to]
}
