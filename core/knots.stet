// Makes one junction of each knot, by asking where the caller's paths really meet.
//
// Paths that part slowly share the mesh's edges for some way from their *center*. The mesh has a
// false junction, or *fork*, wherever one leaves the rest. A center and its forks are a *knot*.
// It's untied by giving each arm edges of its own from the center.
//
// A name that ends in `tolerances` counts those, and any other distance is a length.

import ./geometry { Point, distance, distance_to_line }
import ./mesh { Mesh }
import ./overlays { Overlay, Trail, fewest_junction_arms }
import ./source_search { closest_between }
import ./sources { Source }

// A path that passes this near a center comes from it. Gaps between paths are no surer than this.
const near_tolerances = 2.0

// How far joining may have moved a point off its path.
const stray_tolerances = 3.0

// A path that passes this near a point was drawn through it.
const exact_tolerances = 0.001

// Paths that part by this many degrees aren't tangent, and they've left each other within
// `hub_tolerances`. So their knot is untied however short the reach is.
const clear_degrees = 4.0
const hub_tolerances = 50.0

// A tangent's fork has to be less than `reach` from the center. That allows twice the length of a
// contact that has to be one junction, since joining can make a contact longer than it is.
pub fn untie(edit mesh: Mesh, by_line: [Source], tolerance: F64, reach: F64) {
  overlay = Overlay { mesh, edges_at: mesh.edges_at(), by_line, tolerance }
  var is_taken = List.filled(mesh.points.size, false), knots = List<Knot>()
  for junction in firmest_first(overlay) {
    if is_taken[junction] { continue }
    knot = Search { overlay, is_taken, reach }.knot_around(junction) else continue
    for index in knot.points { is_taken[index] = true }
    knots.push(knot)
  }

  if not knots.is_empty() { redraw(edit mesh, knots) }
}

// A junction that a path crosses can't move, so it gets the first claim on the forks around it.
fn firmest_first(overlay: Overlay) -> List<Int> {
  var ranks = List<(F64, Int)>()
  for index, edges in overlay.edges_at {
    if overlay.is_junction(index) {
      ranks.push((-overlay.spread_degrees(edges, overlay.point(index)), index))
    }
  }

  ranks.sorted_by(rank => rank).map(rank => rank.1)
}

// `points` and `edges` are the indexes of those that it replaces.
data Knot { center: Point, points: List<Int>, edges: List<Int>, arms: List<Arm> }

// An edge that leaves a knot from `start`, and the points that lead from the center to its other
// end instead.
data Arm { edge: Int, start: Int, lead: List<Point> }

fn redraw(edit mesh: Mesh, knots: [Knot]) {
  var routes = Map<Int, List<Int>>()
  for knot in knots {
    center = mesh.points.size
    mesh.points.push(knot.center)
    for edge in knot.edges { routes[edge] = [] }
    for arm in knot.arms {
      lead = [center] + List.filled_by(arm.lead.size, i => mesh.points.size + i)
      mesh.points.extend(arm.lead)

      // The edge's other end may be in a knot too.
      edge = mesh.edges[arm.edge]
      edit route = routes.get_or_insert(arm.edge, [edge.from, edge.to])
      route = if arm.start == edge.from {
        lead + route[1..]
      } else {
        route[..route.size - 1] + lead.reversed()
      }
    }
  }

  mesh.reroute(routes)
}

// `is_taken` says of each point whether it's in a knot already.
type Search { overlay: read Overlay, is_taken: [Bool], reach: F64 }

fn Search.stray_length(self) -> F64 { stray_tolerances * @overlay.tolerance }

// Every fork is nearer than this to its center.
fn Search.knot_radius(self) -> F64 { max(@reach, hub_tolerances * @overlay.tolerance) }

fn Search.knot_diameter(self) -> F64 { 2.0 * @knot_radius() }

fn Search.trail_from(self, start: Int, first: Int, center: Center) -> Trail {
  @overlay.trail_from(start, first, center.root, @knot_diameter())
}

// Finds the center of a junction's paths, then the forks around that, and then the arms that leave
// those. Returns none if there's nothing to untie.
fn Search.knot_around(self, junction: Int) -> Knot? {
  edges = @edges_leaving(junction)
  center = @center_of(junction, edges)
  members = @members_around(center)
  if @is_untied(members, center) or @is_plain_touch(members, center, edges) { return none }
  @knot_of(members, center)
}

// An edge for each of a junction's arms. It's a little way out, since the very first edge of a path
// may have been drawn by its neighbor.
fn Search.edges_leaving(self, junction: Int) -> List<Int> {
  @overlay.edges_at[junction].map(first => {
    trail = @overlay.trail_from(junction, first, junction, @stray_length())
    trail.edges[trail.edges.size - 1]
  })
}

// Whether the mesh has a point at the center already, and no forks around it.
fn Search.is_untied(self, members: Set<Int>, center: Center) -> Bool {
  members.size == 1 and distance(@overlay.point(center.root), center.at) <= @stray_length()
}

const arms_of_two_paths = 4

// Whether two paths only touch, and have one junction. That's already as good as any place on their
// contact. But where a stem branches, the paths' ends say just where the junction belongs.
fn Search.is_plain_touch(self, members: Set<Int>, center: Center, edges: [Int]) -> Bool {
  members.count(index => @overlay.is_junction(index) or @overlay.is_loose_end(index)) == 1
    and edges.size <= arms_of_two_paths
    and @overlay.mesh.tips.ends_at(center.root) < fewest_junction_arms
    and @are_tangent(@overlay.edges_at[center.root] + edges, center.at)
}

fn Search.are_tangent(self, edges: [Int], at: Point) -> Bool {
  @overlay.spread_degrees(edges, at) < clear_degrees
}

// The first step finds the center.

// Where some paths really meet, and how far the furthest of them is from there. `root` is one of
// the mesh's points that's next to it.
data Center { at: Point, root: Int, miss_tolerances: F64 }

// Where to look for a center: around `start`, and within some width of all these edges' paths.
data Corridor { start: Point, edges: [Int], width_tolerances: F64 }

// Paths that cross at this many degrees always have one of the mesh's points close to the crossing.
const steep_degrees = 30.0

// Goes from a junction along the edges that some paths all stay near, to where those come closest
// together. That may be at one of the mesh's points, or between two.
fn Search.center_of(self, junction: Int, edges: [Int]) -> Center {
  start = @overlay.point(junction)
  var best = Center {
    at: start,
    root: junction,
    miss_tolerances: @overlay.miss_tolerances(edges, start),
  }

  corridor = Corridor { start, edges, width_tolerances: stray_tolerances + best.miss_tolerances }
  spread_degrees = @overlay.spread_degrees(edges, start)
  var waiting: List<Int> = [junction], seen = Set.of(waiting)
  while waiting.pop() is some(from) {
    for edge in @overlay.edges_at[from] {
      next = @overlay.other_end(edge, from)
      is_along = @is_along(corridor, from, next)
      if is_along and not seen.add(next) { continue }

      // A tangent point can also be just past the last of the edges that its paths share.
      may_be_between = spread_degrees < if is_along { steep_degrees } else { clear_degrees }
      between = if may_be_between { @meeting_between(corridor, from, next, best) } else { none }
      if is_along {
        waiting.push(next)
        best = @better_center(best, edges, @overlay.point(next), next)
      }

      if between is some(at) { best = @better_center(best, edges, at, from) }
    }
  }

  best
}

// Whether the edge between two points stays in a corridor, and out of any other knot.
fn Search.is_along(self, corridor: Corridor, from: Int, to: Int) -> Bool {
  (a, b) = (@overlay.point(from), @overlay.point(to))
  not @is_taken[to]
    and distance(corridor.start, b) < @knot_diameter()
    and [b, a.mix(b, 0.5)].all(at => @is_in(corridor, at))
}

fn Search.is_in(self, corridor: Corridor, at: Point) -> Bool {
  @overlay.all_pass(corridor.edges, at, corridor.width_tolerances)
}

// Where a corridor's paths come closest between two points, if that could beat the best center yet.
fn Search.meeting_between(self, corridor: Corridor, from: Int, to: Int, best: Center) -> Point? {
  (a, b) = (@overlay.point(from), @overlay.point(to))
  within = best.miss_tolerances * @overlay.tolerance
  at = try closest_between(@overlay.paths(corridor.edges, a), a, b, :onward, within)
  if @is_in(corridor, a.mix(at, 0.5)) { @overlay.foot(corridor.edges[0], at) } else { none }
}

// A place is better if these edges' paths pass nearer to it, and its root's paths come from it.
fn Search.better_center(self, best: Center, edges: [Int], at: Point, root: Int) -> Center {
  miss_tolerances = @overlay.miss_tolerances(edges, at)
  is_better = miss_tolerances < best.miss_tolerances and @come_from(@overlay.edges_at[root], at)
  if is_better { Center { at, root, miss_tolerances } } else { best }
}

fn Search.come_from(self, edges: [Int], center: Point) -> Bool {
  @overlay.all_pass(edges, center, near_tolerances)
}

// The second step finds the forks.

// The root, and each fork that it leads to.
fn Search.members_around(self, center: Center) -> Set<Int> {
  var waiting: List<Int> = [center.root], members = Set.of(waiting)
  while waiting.pop() is some(from) {
    for edge in @overlay.edges_at[from] {
      trail = @trail_from(from, edge, center)
      if members.has(trail.end()) or not @is_fork(trail.end(), center.at) { continue }

      is_free = not trail.points[1..].any(index => @is_taken[index])
      if is_free and @is_radial(trail, center.at) and not @only_seems_radial(trail, center) {
        members.add(trail.end())
        waiting.push(trail.end())
      }
    }
  }

  members
}

// Whether a point is only a junction because some paths from the center get too far apart there.
fn Search.is_fork(self, index: Int, center: Point) -> Bool {
  (at, edges) = (@overlay.point(index), @overlay.edges_at[index][..])
  radius = distance(at, center)
  if not (@overlay.is_junction(index) and radius < @knot_radius() and @come_from(edges, center)) {
    return false
  }

  match @parting_at(at, edges, center) {
    :meeting_again | :abrupt => false
    :one_path => true
    :gradual => {
      is_long_contact = radius >= @reach and @are_tangent(edges, center)
      not is_long_contact and not @is_drawn_branch(at, edges, center)
    }
  }
}

// How the paths at a junction behave on their way out from a center.
type Parting =
  // They've been further apart than they are here.
  | meeting_again
  // They part more quickly than tangents do, so they're leaving an edge that they really shared.
  | abrupt
  // They don't part at all, since joining can leave a path meeting only itself.
  | one_path
  | gradual

// The gap between tangents grows with the square of the distance, and so by 2.25 times when that's
// half as far again. This leaves room for curves that tighten.
const most_gradual_growth = 3.0

// Compares the gap between some paths at a junction with those halfway back to the center, and as
// far again beyond it.
fn Search.parting_at(self, at: Point, edges: [Int], center: Point) -> Parting {
  half = (at - center) / 2.0
  before_tolerances = @overlay.gap_tolerances(edges, at - half)
  here_tolerances = @overlay.gap_tolerances(edges, at)
  beyond_tolerances = @overlay.gap_tolerances(edges, at + half)
  if before_tolerances > here_tolerances + near_tolerances { return :meeting_again }

  // Growth widens the doubt in a gap too.
  gradual_tolerances = most_gradual_growth * here_tolerances + 2.0 * near_tolerances
  if beyond_tolerances > gradual_tolerances { return :abrupt }
  if beyond_tolerances <= exact_tolerances { :one_path } else { :gradual }
}

// Whether a line was drawn to leave the other paths at this very point, clear of the center. Then
// it hasn't drifted away from them.
fn Search.is_drawn_branch(self, at: Point, edges: [Int], center: Point) -> Bool {
  distance(at, center) > @stray_length()
    and @overlay.miss_tolerances(edges, at) <= exact_tolerances
    and edges.any(edge => {
      source = @overlay.source(edge)
      source.is_straight()
        and distance(source.foot(center, :segment), at) <= exact_tolerances * @overlay.tolerance
    })
}

// Whether all of a trail is on paths from the center, and no further out than its ends are.
fn Search.is_radial(self, trail: Trail, center: Point) -> Bool {
  radii = trail.points.map(index => distance(@overlay.point(index), center))
  greatest_radius = max(radii[0], radii[radii.size - 1]) + @stray_length()
  radii.all(radius => radius <= greatest_radius) and @come_from(trail.edges, center)
}

// A path that turns back or starts along a trail only seems to come from the center. But one that
// starts there may be a copy of part of another, which does.
fn Search.only_seems_radial(self, trail: Trail, center: Center) -> Bool {
  on_way =
    trail.points[1..].filter(index => distance(@overlay.point(index), center.at) > @stray_length())
  on_way.any(index => @overlay.mesh.tips.is_turn(index))
    or (on_way.any(index => @overlay.mesh.tips.is_end(index))
      and not @are_arms_drawn_from(center, trail.end()))
}

// Whether each of a fork's arms lies on a segment that was drawn all the way from the center. A
// copy can hide that segment here, so it's looked for at the root's other forks too.
fn Search.are_arms_drawn_from(self, center: Center, fork: Int) -> Bool {
  root = center.root
  forks = @overlay.edges_at[root].map(first => @trail_from(root, first, center).end()) + [fork]
  from_center = forks
    .flat_map(index => @overlay.edges_at[index])
    .filter(edge => @overlay.is_on_segment(edge, center.at, near_tolerances))
  @overlay.edges_at[fork].all(edge => {
    at = @overlay.foot(edge, @overlay.point(@overlay.other_end(edge, fork)))
    from_center.any(other => @overlay.is_on_segment(other, at, exact_tolerances))
  })
}

// The last step finds the arms.

// A knot whose root is a loose end is a cusp, which is one path going in and coming out.
const arms_of_a_cusp = 2

// Returns none unless its arms make a junction or a cusp, and draw all that the knot did.
fn Search.knot_of(self, members: Set<Int>, center: Center) -> Knot? {
  var knot = Knot { center: center.at, points: members.keys(), edges: [], arms: [] }
  var strokes = List<List<Point>>()
  for start in members {
    for edge in @overlay.edges_at[start] {
      trail = @trail_from(start, edge, center)
      if (@is_stub(trail) or members.has(trail.end())) and @is_radial(trail, center.at) {
        knot.points.extend(trail.points)
        knot.edges.extend(trail.edges)
        continue
      }

      // An arm that heads inward would have to double back.
      (at, next) = (@overlay.point(start), @overlay.point(trail.points[1]))
      if distance(next, center.at) < distance(at, center.at) - @stray_length() { return none }

      (from, to) = (@overlay.foot(edge, center.at), @overlay.foot(edge, next))
      lead = @overlay.points_between(edge, from, to)
      knot.arms.push(Arm { edge, start, lead })
      strokes.push([center.at] + lead + [next])
    }
  }

  is_drawn = knot.points.all(index => strokes.any(stroke => {
    any i in 1..stroke.size {
      distance_to_line(@overlay.point(index), stroke[i - 1], stroke[i]) <= @stray_length()
    }
  }))

  fewest_arms = if @overlay.is_loose_end(center.root) {
    arms_of_a_cusp
  } else {
    fewest_junction_arms
  }

  if is_drawn and knot.arms.size >= fewest_arms { knot } else { none }
}

// Joining can leave a tiny stub in a knot, by moving two points off their path in opposite ways.
fn Search.is_stub(self, trail: Trail) -> Bool {
  @overlay.is_loose_end(trail.end())
    and distance(@overlay.point(trail.points[0]), @overlay.point(trail.end()))
      <= 2.0 * @stray_length()
}
