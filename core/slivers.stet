// Two copies of a curve can be split apart by a third path. One copy is pulled to a point of that
// path, and the other is just too far from it, so they run side by side for an edge. This module
// closes such slivers.

import ./geometry { distance, distance_to_line }
import ./mesh { Edge, Mesh }

// Joining moves a copy by up to a tolerance, and it was up to half of one from the other before.
const widest_tolerances = 2.0

// Each pass closes one sliver of any that lie side by side. Their number is fixed, since each can
// move an edge.
const passes = 2

pub fn close(edit mesh: Mesh, tolerance: F64) {
  for _ in 0..passes {
    edges_at = mesh.edges_at()
    var detours = Map<Int, List<Int>>()
    for index, edge in mesh.edges {
      if detour(mesh, edges_at, edge, widest_tolerances * tolerance) is some(route) {
        detours[index] = route
      }
    }

    if detours.is_empty() { return }
    mesh.reroute(detours)
  }
}

// The points of another way between an edge's ends, which stays within `width` of it. Its edges
// have to be shorter, or two sides of a small triangle could each give way to the other.
fn detour(mesh: Mesh, edges_at: [List<Int>], edge: Edge, width: F64) -> List<Int>? {
  // The first step that stays near may lead to a dead end, so every such step is tried.
  (a, b) = (mesh.points[edge.from], mesh.points[edge.to])
  var reached: List<Int> = [edge.to], leads_to = Map<Int, Int>(), searched = 0
  while not leads_to.has(edge.from) {
    at = try reached.get(searched)
    searched += 1
    for index in edges_at[at] {
      next = mesh.edges[index].other_end(at)
      is_near = distance(mesh.points[at], mesh.points[next]) < distance(a, b)
        and distance_to_line(mesh.points[next], a, b) <= width
      if is_near and next != edge.to and not leads_to.has(next) {
        leads_to[next] = at
        reached.push(next)
      }
    }
  }

  var route: List<Int> = [edge.from]
  while leads_to.get(route[route.size - 1]) is some(next) { route.push(next) }

  // A loop that meets nothing is the caller's own, however thin it is.
  if route.any(at => edges_at[at].size >= 3) { route } else { none }
}
