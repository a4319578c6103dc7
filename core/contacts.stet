// Shrinks a short, straight route to a point, wherever the drawing would look the same. That makes
// one junction of two, or a corner of a junction and its stub. It goes by the mesh's shape alone,
// and never asks what the caller drew.

import ./geometry { Point, distance, distance_to_line }
import ./mesh { Mesh }
import ./routes { Routes, walk }

// A crossing of finely sampled paths can take several passes. Each one moves edges a little, so
// their number is fixed, to keep a dense drawing from collapsing.
const passes = 4

// How far an edge may move sideways in one pass.
const sideways_tolerances = 2.0

// Only contacts that are shorter than `longest` are tightened.
pub fn tighten(edit mesh: Mesh, tolerance: F64, longest: F64) {
  for _ in 0..passes {
    if not tighten_once(edit mesh, sideways_tolerances * tolerance, longest) { return }
  }
}

// Returns whether anything changed.
fn tighten_once(edit mesh: Mesh, slack: F64, longest: F64) -> Bool {
  Routes { routes, edges_at } = Routes.of(mesh)
  point_count = mesh.points.size
  var targets = List.filled_by(point_count, index => index)
  for route in routes {
    ends = [route[0], route[route.size - 1]]
    if ends.all(end => edges_at[end].size < 3) or ends.any(end => targets[end] != end) { continue }
    if length_of(mesh, route) >= longest { continue }

    // A cusp's tip stays where it is.
    (a, b) = (ends[0], ends[1])
    tip = ends.first_where(end => edges_at[end].size == 1)
    target = if tip is some(end) {
      mesh.points[end]
    } else {
      mesh.points[a].mix(mesh.points[b], 0.5)
    }

    if tip is some(end) and is_only_one_path(mesh, route, end, slack) { continue }
    if not can_shrink_to(mesh, edges_at, route, target, slack) { continue }

    for index in route { targets[index] = mesh.points.size }
    mesh.points.push(target)
  }

  if mesh.points.size == point_count { return false }
  mesh.redirect(targets)
  true
}

// Whether a stub isn't a cusp, because just one path gets to its end, and another stops or turns
// back before it gets there.
fn is_only_one_path(mesh: Mesh, route: [Int], end: Int, slack: F64) -> Bool {
  near = route.filter(index => distance(mesh.points[index], mesh.points[end]) <= 2.0 * slack)
  mesh.tips.is_end(end)
    and not near.any(index => mesh.tips.is_turn(index))
    and route.any(index => mesh.tips.has(index) and not near.has(index))
}

fn length_of(mesh: Mesh, route: [Int]) -> F64 {
  var length = 0.0
  for i in 1..route.size {
    length += distance(mesh.points[route[i - 1]], mesh.points[route[i]])
  }

  length
}

// Whether the drawing would look the same if a route shrank to the target, and the other edges at
// its ends were drawn from there.
fn can_shrink_to(
  mesh: Mesh,
  edges_at: [List<Int>],
  route: [Int],
  target: Point,
  slack: F64,
) -> Bool {
  (first, last) = (route[0], route[route.size - 1])
  is_straight = route.all(index => {
    distance_to_line(mesh.points[index], mesh.points[first], mesh.points[last]) <= slack
  })

  is_straight and [(first, route[1]), (last, route[route.size - 2])].all(((end, inward)) => {
    edges_at[end].all(index => {
      next = mesh.edges[index].other_end(end)
      next == inward
        or distance(mesh.points[end], target) <= slack
        or arm_leads_from(mesh, edges_at, end, index, target, slack)
    })
  })
}

// Whether an arm would still pass its start, if it were drawn from the target. Its first edge may
// be too short to tell, so it's followed until it's as far from its start as the target is. Every
// point on the way counts, since an arm that leaves sideways may bend back into line.
fn arm_leads_from(
  mesh: Mesh,
  edges_at: [List<Int>],
  start: Int,
  first_edge: Int,
  target: Point,
  slack: F64,
) -> Bool {
  from = mesh.points[start]
  for hop in walk(mesh, edges_at, start, first_edge) {
    at = mesh.points[hop.to]
    if distance_to_line(from, target, at) > slack { return false }
    if distance(from, at) >= distance(from, target) { return true }
  }

  false
}
