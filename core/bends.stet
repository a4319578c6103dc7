// Finds the places where a track turns sharply enough to have a corner.

import ./corners { Corner, Rule, are_in_order, distance_to, lap_of, lie_along }
import ./geometry { angle_of, rotated, thousandths, turn_between }
import ./joints { Joint, nearest, turn_without }
import ./spacing { Ticks }
import ./thinning { thin_out }
import ./tracks { Track }

// When the reach is doubled, a sharp corner's turn stays the same and a circle's doubles. A corner
// has at least this share of the wider turn.
const least_share = 0.6

// For its length, the track turns at a corner itself by at least this share of how it turns nearby.
const least_own_share = 0.1

// A joint that's gentler than a corner still matters to a bend, if it has this share of its turn.
const least_joint_share = 0.3

pub fn find_sharp(track: Track, rule: Rule, joints: [Joint]) -> List<Corner> {
  claim lie_along(result, track)

  first = if track.is_loop { 0 } else { 1 }
  vertices = track.distances[first..track.distances.size - 1]
  bends = vertices.filter_map(at => bend_at(track, at, rule))
  lap = lap_of(track)
  prove are_in_order(bends, lap)

  // The vertices around a corner seem to bend too, so only the sharpest in each group counts. That
  // comes before the test for a curve, which the two shoulders of a short arc would pass.
  var places = Set<Int>()
  for index, bend in bends {
    if is_peak(bends, index, rule.reach, lap) {
      if is_curve(track, bend, rule) { continue }
      if place_for(track, bend, rule, joints) is some(at) { places.add(at) }
    } else if thousandths(joint_turn(bend, joints)) >= thousandths(rule.min_turn) {
      // A sharp joint is a corner, though the curve beside it may seem sharper.
      if not is_curve(track, bend, rule) { places.add(bend.at) }
    }
  }

  peaks = bends.filter(bend => places.has(bend.at))
  thin_out(peaks, rule.reach, track.length(), lap)
}

// Returns what the corner at a vertex would be, if the track turns enough there.
fn bend_at(track: Track, at: Ticks, rule: Rule) -> Corner? {
  claim if result is some(bend) { bend.at == at }

  reach = reach_at(track, at, rule)
  turn = turn_at(track, at, reach)
  if thousandths(turn.abs()) < thousandths(rule.min_turn) { return none }
  if goes_straight_on(track, at, turn, reach) or is_wiggle(track, at, rule) { return none }

  incoming = track.point_at(at) - track.point_at(at - reach)
  Corner {
    at,
    angle: angle_of(rotated(incoming, turn / 2.0)),
    turn,
    sharpness: thousandths(turn.abs() + turn_at(track, at, 2 * reach).abs()),
  }
}

// A point along a straight side seems to bend if there are corners in reach, and could outrank
// them.
fn goes_straight_on(track: Track, at: Ticks, turn: F64, reach: Ticks) -> Bool {
  own_reach = min(track.to_nearest_vertex(at), reach)
  turn_at(track, at, own_reach).abs() * F64(reach) < least_own_share * turn.abs() * F64(own_reach)
}

// Near an end the reach shrinks, until any wiggle seems to bend. So the turn also has to show from
// as far away as the track allows, and counts for less if the end is within half the reach.
fn is_wiggle(track: Track, at: Ticks, rule: Rule) -> Bool {
  if track.is_loop { return false }

  (behind, ahead) = (min(rule.reach, at), min(rule.reach, track.length() - at))
  here = track.point_at(at)
  turn = turn_between(here - track.point_at(at - behind), track.point_at(at + ahead) - here)
  weight = min(2.0 * F64(min(behind, ahead)) / F64(rule.reach), 1.0)
  thousandths(turn.abs() * weight) < thousandths(rule.min_turn)
}

fn is_peak(bends: [Corner], index: Int, reach: Ticks, lap: Ticks?) -> Bool {
  [-1, 1].all(way => {
    apart = distance_to(bends, index, way, lap) else return true
    apart >= reach or bends[(index + way).floor_mod(bends.size)].sharpness <= bends[index].sharpness
  })
}

fn is_curve(track: Track, bend: Corner, rule: Rule) -> Bool {
  bend.turn.abs() < least_share * turn_at(track, bend.at, 2 * reach_at(track, bend.at, rule)).abs()
}

// How far a bend turns at a joint that's right on it, if there's one. It's negative if they
// disagree.
fn joint_turn(bend: Corner, joints: [Joint]) -> F64 {
  joint = joints.get(joints.partition_point(joint => joint.at < bend.at)) else return 0.0
  if joint.at != bend.at { 0.0 } else if bend.turn > 0.0 { joint.turn } else { -joint.turn }
}

// Where a peak's corner is. It's only at the peak if it would be one without the joints around it.
// A joint in reach lends it some turn, and then has the corner itself. One that's further off can
// hide that the curve keeps turning.
fn place_for(track: Track, peak: Corner, rule: Rule, joints: [Joint]) -> Int? {
  reach = reach_at(track, peak.at, rule)
  notable = min(rule.min_turn, least_joint_share * peak.turn.abs())
  if joints.is_empty() or joint_turn(peak, joints) >= notable { return peak.at }

  all = joints_around(track, peak, reach, joints, 0.0)
  is_sharp_itself = [reach / 16, reach / 4].any(across => {
    turn_without(track, peak.at, across, all[0], all[1]).abs() >= rule.min_turn
  })

  if is_sharp_itself { return peak.at }

  // A slight kink at each end of a tight rounding doesn't make it part of a circle.
  sharp = joints_around(track, peak, reach, joints, notable)
  turn = turn_without(track, peak.at, reach, all[0], all[1]).abs()
  wider = turn_without(track, peak.at, 2 * reach, sharp[0], sharp[1]).abs()
  if thousandths(turn) >= thousandths(rule.min_turn) and turn >= least_share * wider {
    return peak.at
  }

  lender = (sharp + all).filter_map(joint => joint).first_where(at => (at - peak.at).abs() < reach)
  (try lender).floor_mod(track.length())
}

// The nearest joints behind a peak and ahead of it that turn by some degrees. One that's in reach
// only counts if it turns the same way.
fn joints_around(
  track: Track,
  peak: Corner,
  reach: Ticks,
  joints: [Joint],
  least_turn: F64,
) -> List<Int?> {
  [-2 * reach, 2 * reach].map(offset => nearest(joints, track, peak.at, offset, (at, turn) => {
    turn.abs() >= least_turn and ((at - peak.at).abs() >= reach or turn * peak.turn > 0.0)
  }))
}

// Twice the reach has to stay on an open track, and see no more than half of a loop.
fn reach_at(track: Track, at: Ticks, rule: Rule) -> Ticks {
  room = if track.is_loop { track.length() / 4 } else { min(at, track.length() - at) }
  min(rule.reach, room / 2)
}

fn turn_at(track: Track, at: Ticks, reach: Ticks) -> F64 {
  here = track.point_at(at)
  turn_between(here - track.point_at(at - reach), track.point_at(at + reach) - here)
}
