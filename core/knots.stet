// Paths that meet at a tangent or a small angle stay within the tolerance of each other for some
// way. The mesh shares their edges that far, and has a false junction, or fork, wherever one leaves
// the rest. A point and the forks around it are a knot. This module finds each by asking what the
// caller drew, and gives all its arms edges of their own from that point.

import ./geometry { Point, distance, distance_to_line }
import ./mesh { Mesh }
import ./overlays { Overlay, Trail }
import ./sources { Source, closest_between }

// In tolerances: how near a path has to pass to a knot's center, how far joining may have moved it,
// and how near it is to a point that it was drawn through.
const widest_miss = 2.0
const widest_stray = 3.0
const exact = 0.001

// Paths that part by this many degrees aren't tangent, and they've left each other within
// `widest_hub` tolerances. So their knot is untied however short the reach is.
const clear_angle = 4.0
const widest_hub = 50.0

// Paths that cross at this many degrees always have one of the mesh's points close to the crossing.
const steep_angle = 30.0

// A tangent's fork has to be less than `reach` from the center. That allows twice the length of a
// contact that has to be one junction, since joining can make a contact longer than it is.
pub fn untie(edit mesh: Mesh, by_line: [Source], tolerance: F64, reach: F64) {
  overlay = Overlay { mesh, edges_at: mesh.edges_at(), by_line, tolerance }
  var is_taken = List.filled(mesh.points.size, false), knots = List<Knot>()
  for junction in firmest_first(overlay) {
    if is_taken[junction] { continue }
    knot = Search { overlay, is_taken, reach }.knot_around(junction) else continue
    for index in knot.points { is_taken[index] = true }
    knots.push(knot)
  }

  if not knots.is_empty() { redraw(edit mesh, knots) }
}

// A junction that a path crosses can't move, so it gets the first claim on the forks around it.
fn firmest_first(overlay: Overlay) -> List<Int> {
  var ranks = List<(F64, Int)>()
  for index, edges in overlay.edges_at {
    if edges.size >= 3 {
      ranks.push((-overlay.spread(edges, overlay.point(index)), index))
    }
  }

  ranks.sorted_by(rank => rank).map(rank => rank.1)
}

// `points` and `edges` are the indexes of those that it replaces.
data Knot { center: Point, points: List<Int>, edges: List<Int>, arms: List<Arm> }

// An edge that leaves a knot from `start`, and the points that lead from the center to its other
// end instead.
data Arm { edge: Int, start: Int, lead: List<Point> }

fn redraw(edit mesh: Mesh, knots: [Knot]) {
  var routes = Map<Int, List<Int>>()
  for knot in knots {
    center = mesh.points.size
    mesh.points.push(knot.center)
    for edge in knot.edges { routes[edge] = [] }
    for arm in knot.arms {
      lead = [center] + List.filled_by(arm.lead.size, i => mesh.points.size + i)
      mesh.points.extend(arm.lead)

      // The edge's other end may be in a knot too.
      edge = mesh.edges[arm.edge]
      edit route = routes.get_or_insert(arm.edge, [edge.from, edge.to])
      route = if arm.start == edge.from {
        lead + route[1..]
      } else {
        route[..route.size - 1] + lead.reversed()
      }
    }
  }

  mesh.reroute(routes)
}

// `is_taken` says of each point whether it's in a knot already.
type Search { overlay: read Overlay, is_taken: [Bool], reach: F64 }

// Where some paths really meet. `root` is one of the mesh's points that's next to it.
data Center { at: Point, root: Int }

fn Search.farthest(self) -> F64 { max(@reach, widest_hub * @overlay.tolerance) }

fn Search.stray(self) -> F64 { widest_stray * @overlay.tolerance }

fn Search.knot_around(self, junction: Int) -> Knot? {
  // The very first edge of a path may have been drawn by its neighbor.
  edges = @overlay.edges_at[junction].map(first => {
    trail = @overlay.trail_from(junction, first, junction, @stray())
    trail.edges[trail.edges.size - 1]
  })

  center = @center_of(junction, edges)
  members = @members_around(center)
  root_edges = @overlay.edges_at[center.root][..]
  if members.size == 1 and distance(@overlay.point(center.root), center.at) <= @stray() {
    return none
  }

  // If two paths only touch, their one junction is already as good as any place on their contact.
  is_lone = members.count(index => @overlay.edges_at[index].size != 2) == 1
  only_touch = edges.size <= 4
    and @overlay.mesh.tips.ends_at(center.root) < 3
    and @overlay.spread(root_edges + edges, center.at) < clear_angle
  if is_lone and only_touch { return none }

  @knot_of(members, center)
}

// Goes from a junction along the edges that some paths all stay near, to where those come closest
// together.
fn Search.center_of(self, junction: Int, edges: [Int]) -> Center {
  start = @overlay.point(junction)
  var best = Center { at: start, root: junction }, least = @overlay.miss(edges, start)
  (width, spread) = (widest_stray + least, @overlay.spread(edges, start))
  var waiting: List<Int> = [junction], seen = Set.of(waiting)
  while waiting.pop() is some(from) {
    for edge in @overlay.edges_at[from] {
      next = @overlay.mesh.edges[edge].other_end(from)
      (a, b) = (@overlay.point(from), @overlay.point(next))
      is_along = not @is_taken[next]
        and distance(start, b) < 2.0 * @farthest()
        and [b, a.mix(b, 0.5)].all(at => @overlay.all_pass(edges, at, width))

      // A tangent point can also be just past the last of the edges that its paths share.
      if not (if is_along { seen.add(next) } else { spread < clear_angle }) { continue }

      var places = List<Center>()
      if is_along {
        waiting.push(next)
        places.push(Center { at: b, root: next })
      }

      if spread < steep_angle
          and closest_between(@overlay.paths(edges, a), a, b, :onward, least * @overlay.tolerance)
            is some(between)
          and @overlay.all_pass(edges, a.mix(between, 0.5), width) {
        places.push(Center { at: @overlay.foot(edges[0], between), root: from })
      }

      for place in places {
        miss = @overlay.miss(edges, place.at)
        if miss < least
            and @overlay.all_pass(@overlay.edges_at[place.root], place.at, widest_miss) {
          (best, least) = (place, miss)
        }
      }
    }
  }

  best
}

fn Search.trail_from(self, start: Int, first: Int, center: Center) -> Trail {
  @overlay.trail_from(start, first, center.root, 2.0 * @farthest())
}

// The root, and each fork that it leads to.
fn Search.members_around(self, center: Center) -> Set<Int> {
  var waiting: List<Int> = [center.root], members = Set.of(waiting)
  while waiting.pop() is some(from) {
    for edge in @overlay.edges_at[from] {
      trail = @trail_from(from, edge, center)
      if members.has(trail.end()) or not @is_fork(trail.end(), center.at) { continue }

      is_free = not trail.points[1..].any(index => @is_taken[index])
      if is_free and @is_radial(trail, center.at) and not @only_seems_radial(trail, center) {
        members.add(trail.end())
        waiting.push(trail.end())
      }
    }
  }

  members
}

// Whether a point is only a junction because some paths from the center get too far apart there.
fn Search.is_fork(self, index: Int, center: Point) -> Bool {
  (at, edges) = (@overlay.point(index), @overlay.edges_at[index][..])
  apart = distance(at, center)
  if edges.size < 3 or apart >= @farthest() { return false }
  if not @overlay.all_pass(edges, center, widest_miss) { return false }

  // Paths that have been further apart are meeting again. Any that part more quickly than a tangent
  // does are leaving an edge that they really shared.
  half = (at - center) / 2.0
  here = @overlay.gap(edges, at)
  (before, beyond) = (@overlay.gap(edges, at - half), @overlay.gap(edges, at + half))
  if before > here + widest_miss or beyond > 3.0 * here + 2.0 * widest_miss { return false }

  // Joining can leave a path meeting only itself.
  if beyond <= exact { return true }
  if apart >= @reach and @overlay.spread(edges, center) < clear_angle { return false }

  // A line that was drawn to leave the others at this very point hasn't drifted away from them.
  apart <= @stray() or @overlay.miss(edges, at) > exact or not edges.any(edge => {
    source = @overlay.source(edge)
    source.is_straight()
      and distance(source.foot(center, :segment), at) <= exact * @overlay.tolerance
  })
}

// Whether all of a trail is on paths from the center, and no further out than its ends are.
fn Search.is_radial(self, trail: Trail, center: Point) -> Bool {
  out = trail.points.map(index => distance(@overlay.point(index), center))
  limit = max(out[0], out[out.size - 1]) + @stray()
  out.all(apart => apart <= limit) and @overlay.all_pass(trail.edges, center, widest_miss)
}

// A path that starts or turns back along a trail only seems to come from the center.
fn Search.only_seems_radial(self, trail: Trail, center: Center) -> Bool {
  on_way = trail.points[1..].filter(index => distance(@overlay.point(index), center.at) > @stray())
  if on_way.any(index => @overlay.mesh.tips.is_turn(index)) { return true }
  if not on_way.any(index => @overlay.mesh.tips.is_end(index)) { return false }

  // One that starts there may be a copy of part of another, which then shows at some other fork.
  (fork, root) = (trail.end(), center.root)
  forks = @overlay.edges_at[root].map(first => @trail_from(root, first, center).end()) + [fork]
  from_center = forks
    .flat_map(index => @overlay.edges_at[index])
    .filter(edge => @overlay.is_on_segment(edge, center.at, widest_miss))
  not @overlay.edges_at[fork].all(edge => {
    at = @overlay.foot(edge, @overlay.point(@overlay.mesh.edges[edge].other_end(fork)))
    from_center.any(other => @overlay.is_on_segment(other, at, exact))
  })
}

// Returns none unless its arms make a junction or a cusp, and draw all that the knot did.
fn Search.knot_of(self, members: Set<Int>, center: Center) -> Knot? {
  var knot = Knot { center: center.at, points: members.keys(), edges: [], arms: [] }
  var strokes = List<List<Point>>()
  for start in members {
    for edge in @overlay.edges_at[start] {
      trail = @trail_from(start, edge, center)
      (at, next) = (@overlay.point(start), @overlay.point(trail.points[1]))

      // Joining can leave a tiny stub in a knot.
      is_stub = @overlay.edges_at[trail.end()].size == 1
        and distance(at, @overlay.point(trail.end())) <= 2.0 * @stray()
      if (is_stub or members.has(trail.end())) and @is_radial(trail, center.at) {
        knot.points.extend(trail.points)
        knot.edges.extend(trail.edges)
        continue
      }

      // An arm that heads inward would have to double back.
      if distance(next, center.at) < distance(at, center.at) - @stray() { return none }

      (from, to) = (@overlay.foot(edge, center.at), @overlay.foot(edge, next))
      lead = @overlay.points_between(edge, from, to)
      knot.arms.push(Arm { edge, start, lead })
      strokes.push([center.at] + lead + [next])
    }
  }

  is_drawn = knot.points.all(index => strokes.any(stroke => {
    any i in 1..stroke.size {
      distance_to_line(@overlay.point(index), stroke[i - 1], stroke[i]) <= @stray()
    }
  }))

  fewest_arms = if @overlay.edges_at[center.root].size == 1 { 2 } else { 3 }
  if is_drawn and knot.arms.size >= fewest_arms { knot } else { none }
}
