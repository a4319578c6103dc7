// Finds the places where a track turns sharply enough to have a corner.

import ./corners { Corner, Rule, are_in_order, distance_to, lap_of, lie_along }
import ./geometry { angle_of, rotated, thousandths, turn_between }
import ./joints { Flanks, Joint, flanks_of, own_turn, turn_without }
import ./spacing { Ticks }
import ./thinning { thin_out }
import ./tracks { Track }

// When the reach is doubled, a sharp corner's turn stays the same and a circle's doubles. A corner
// has at least this share of the wider turn.
const least_share = 0.6

// For its length, the track turns at a corner itself by at least this share of how it turns nearby.
const least_own_share = 0.1

// A joint that's gentler than a corner still matters to a bend, if it has this share of its turn.
const least_joint_share = 0.3

pub fn find_sharp(track: Track, rule: Rule, joints: [Joint]) -> List<Corner> {
  claim lie_along(result, track)

  first = if track.is_loop { 0 } else { 1 }
  vertices = track.distances[first..track.distances.size - 1]
  bends = vertices.filter_map(at => bend_at(track, at, rule))
  lap = lap_of(track)
  prove are_in_order(bends, lap)

  var places = Set<Int>()
  for index, bend in bends {
    place = place_for(track, bend, is_peak(bends, index, rule.reach, lap), rule, joints)
    if place is some(at) { places.add(at) }
  }

  thin_out(bends.filter(bend => places.has(bend.at)), rule.reach, track.length(), lap)
}

// Where a bend's corner is, if it has one. The vertices around a corner seem to bend too, so a bend
// only counts if it's on a joint, or is the peak of its group. Peaks are chosen before the test for
// a curve, which the two shoulders of a short arc would pass.
fn place_for(track: Track, bend: Corner, is_a_peak: Bool, rule: Rule, joints: [Joint]) -> Int? {
  is_on_joint = is_on_own_joint(bend, is_a_peak, rule, joints)
  if not (is_on_joint or is_a_peak) or is_curve(track, bend, rule) { return none }
  if is_on_joint or joints.is_empty() { bend.at } else { place_among(joints, track, bend, rule) }
}

// Returns what the corner at a vertex would be, if the track turns enough there.
fn bend_at(track: Track, at: Ticks, rule: Rule) -> Corner? {
  claim if result is some(bend) { bend.at == at }

  reach = reach_at(track, at, rule)
  turn = turn_at(track, at, reach)
  if thousandths(turn.abs()) < thousandths(rule.min_turn) { return none }
  if goes_straight_on(track, at, turn, reach) or is_wiggle(track, at, rule) { return none }

  incoming = track.point_at(at) - track.point_at(at - reach)
  Corner {
    at,
    angle: angle_of(rotated(incoming, turn / 2.0)),
    turn,
    sharpness: thousandths(turn.abs() + turn_at(track, at, 2 * reach).abs()),
  }
}

// A point along a straight side seems to bend if there are corners in reach, and could outrank
// them.
fn goes_straight_on(track: Track, at: Ticks, turn: F64, reach: Ticks) -> Bool {
  own_reach = min(track.to_nearest_vertex(at), reach)
  turn_at(track, at, own_reach).abs() * F64(reach) < least_own_share * turn.abs() * F64(own_reach)
}

// Near an end the reach shrinks, until any wiggle seems to bend. So the turn also has to show from
// as far away as the track allows, and counts for less if the end is within half the reach.
fn is_wiggle(track: Track, at: Ticks, rule: Rule) -> Bool {
  if track.is_loop { return false }

  (behind, ahead) = (min(rule.reach, at), min(rule.reach, track.length() - at))
  here = track.point_at(at)
  turn = turn_between(here - track.point_at(at - behind), track.point_at(at + ahead) - here)
  weight = min(2.0 * F64(min(behind, ahead)) / F64(rule.reach), 1.0)
  thousandths(turn.abs() * weight) < thousandths(rule.min_turn)
}

// Whether a bend is at least as sharp as each of its neighbors that's in reach.
fn is_peak(bends: [Corner], index: Int, reach: Ticks, lap: Ticks?) -> Bool {
  [-1, 1].all(way => {
    apart = distance_to(bends, index, way, lap) else return true
    apart >= reach or bends[(index + way).floor_mod(bends.size)].sharpness <= bends[index].sharpness
  })
}

fn is_curve(track: Track, bend: Corner, rule: Rule) -> Bool {
  bend.turn.abs() < least_share * turn_at(track, bend.at, 2 * reach_at(track, bend.at, rule)).abs()
}

// Whether a bend is on a joint that turns its way. A notable joint will do for a peak. Any other
// bend needs one that's a corner by itself, since the curve beside it seems sharper.
fn is_on_own_joint(bend: Corner, is_a_peak: Bool, rule: Rule, joints: [Joint]) -> Bool {
  turn = own_turn(joints, bend.at) * if bend.turn > 0.0 { 1.0 } else { -1.0 }
  if is_a_peak {
    turn >= notable_turn(bend, rule)
  } else {
    thousandths(turn) >= thousandths(rule.min_turn)
  }
}

// The least that a joint has to turn to matter to a peak.
fn notable_turn(peak: Corner, rule: Rule) -> F64 {
  min(rule.min_turn, least_joint_share * peak.turn.abs())
}

// Where the corner is for a peak that isn't on a joint. It's only at the peak if it would be one
// without the joints around it. A joint in reach lends it some turn, and then has the corner
// itself. One that's further off can hide that the curve keeps turning.
fn place_among(joints: [Joint], track: Track, peak: Corner, rule: Rule) -> Int? {
  reach = reach_at(track, peak.at, rule)
  nearest = flanking_joints(track, peak, reach, joints, 0.0)
  if is_sharp_up_close(track, peak.at, reach, nearest, rule) { return peak.at }

  // A slight kink at each end of a tight rounding doesn't make it part of a circle.
  notable = flanking_joints(track, peak, reach, joints, notable_turn(peak, rule))
  turn = turn_without(track, peak.at, reach, nearest).abs()
  wider = turn_without(track, peak.at, 2 * reach, notable).abs()
  if thousandths(turn) >= thousandths(rule.min_turn) and turn >= least_share * wider {
    return peak.at
  }

  lenders = [notable.behind, notable.ahead, nearest.behind, nearest.ahead].filter_map(at => at)
  (try lenders.first_where(at => (at - peak.at).abs() < reach)).floor_mod(track.length())
}

// Whether a place turns enough within a small part of the reach, and so owes nothing to any joint.
fn is_sharp_up_close(track: Track, at: Ticks, reach: Ticks, flanks: Flanks, rule: Rule) -> Bool {
  // This is too short for a curve beside a sharp vertex to take back much of its turn.
  across_vertex = reach / 16

  // This takes in a tiny rounding, but only 7 degrees of a curve whose radius is twice the reach.
  across_rounding = reach / 4
  [across_vertex, across_rounding].any(across => {
    turn_without(track, at, across, flanks).abs() >= rule.min_turn
  })
}

// The nearest joints around a peak that turn by some degrees. One that's in reach only counts if it
// turns the same way.
fn flanking_joints(
  track: Track,
  peak: Corner,
  reach: Ticks,
  joints: [Joint],
  least_turn: F64,
) -> Flanks {
  flanks_of(joints, track, peak.at, 2 * reach, (at, turn) => {
    turn.abs() >= least_turn and ((at - peak.at).abs() >= reach or turn * peak.turn > 0.0)
  })
}

// Twice the reach has to stay on an open track, and see no more than half of a loop.
fn reach_at(track: Track, at: Ticks, rule: Rule) -> Ticks {
  room = if track.is_loop { track.length() / 4 } else { min(at, track.length() - at) }
  min(rule.reach, room / 2)
}

fn turn_at(track: Track, at: Ticks, reach: Ticks) -> F64 {
  here = track.point_at(at)
  turn_between(here - track.point_at(at - reach), track.point_at(at + reach) - here)
}
