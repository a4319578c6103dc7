// Finds a track's real corners, and decides which to keep when they're too close together.

import ./geometry { angle_of, rotated, thousandths, turn_between }
import ./joints { Joint, nearest, turn_without }
import ./spacing { Ticks }
import ./tracks { Track }

// `angle` is halfway between the directions in and out, and `turn` leads from one to the other.
// `sharpness` only ranks corners.
pub data Corner { at: Ticks, angle: F64, turn: F64, sharpness: Int }

// A rounding or a cut that counts as the corner at its middle. On a loop, `from` and `to` may be on
// the laps before and after.
pub data Rounding { corner: Corner, from: Int, to: Int }

// A corner turns by at least `min_turn` degrees within `reach` on either side. Looking that far
// smooths out jitter, and lets a tightly rounded corner count as one.
pub data Rule { min_turn: F64, reach: Ticks }

// When the reach is doubled, a sharp corner's turn stays the same and a circle's doubles. A corner
// has at least this share of the wider turn.
const least_share = 0.6

// For its length, the track turns at a corner itself by at least this share of how it turns nearby.
const least_own_share = 0.1

// A joint that's gentler than a corner still matters to a bend, if it has this share of its turn.
const least_joint_share = 0.3

// Returns the corners in order along the track. Each rounding replaces any others that are on it.
pub fn find(track: Track, rule: Rule, roundings: [Rounding], joints: [Joint]) -> List<Corner> {
  require every i in 1..roundings.size { roundings[i - 1].corner.at < roundings[i].corner.at }
  require every rounding in roundings {
    rounding.from <= rounding.corner.at <= rounding.to
      and rounding.corner.at < track.length()
      and (track.is_loop or rounding.corner.at > 0)
  }

  claim lie_along(result, track)
  claim have_roundings(result, roundings, track)

  // Everywhere else, the corners are those that there would be without any roundings.
  claim every corner in find_sharp(track, rule, joints) {
    is_among(corner, result) or is_covered(corner, roundings, track.length())
  }

  claim every corner in result {
    is_among(corner, find_sharp(track, rule, joints))
      or is_covered(corner, roundings, track.length())
  }

  sharp = uncovered(find_sharp(track, rule, joints), roundings, track.length())
  (sharp + roundings.map(rounding => rounding.corner)).sorted_by(corner => corner.at)
}

// The corners that aren't on any rounding.
fn uncovered(corners: [Corner], roundings: [Rounding], length: Ticks) -> List<Corner> {
  proved require are_in_order(corners, none)

  claim are_in_order(result, none)
  claim every corner in result {
    is_among(corner, corners) and not is_covered(corner, roundings, length)
  }

  claim every corner in corners {
    is_among(corner, result) or is_covered(corner, roundings, length)
  }

  var covered = Set<Int>()
  for index, rounding in roundings {
    invariant every corner in corners {
      covered.has(corner.at) == any i in 0..index { roundings[i].covers(corner.at, length) }
    }

    add_places(edit covered, corners, rounding.from - length, rounding.to - length)
    add_places(edit covered, corners, rounding.from, rounding.to)
    add_places(edit covered, corners, rounding.from + length, rounding.to + length)
  }

  corners.filter(corner => not covered.has(corner.at))
}

// Adds the place of each corner that's from one distance to another.
fn add_places(edit places: Set<Int>, corners: [Corner], from: Int, to: Int) {
  proved require are_in_order(corners, none)

  claim every corner in corners {
    places.has(corner.at) == ((old places).has(corner.at) or from <= corner.at <= to)
  }

  first = corners.partition_point(corner => corner.at < from)
  end = corners.partition_point(corner => corner.at <= to)
  for index in first..end { places.add(corners[index].at) }
}

fn find_sharp(track: Track, rule: Rule, joints: [Joint]) -> List<Corner> {
  claim lie_along(result, track)

  first = if track.is_loop { 0 } else { 1 }
  vertices = track.distances[first..track.distances.size - 1]
  bends = vertices.filter_map(at => bend_at(track, at, rule))
  lap = lap_of(track)
  prove are_in_order(bends, lap)

  // The vertices around a corner seem to bend too, so only the sharpest in each group counts. That
  // comes before the test for a curve, which the two shoulders of a short arc would pass.
  var places = Set<Int>()
  for index, bend in bends {
    if is_peak(bends, index, rule.reach, lap) {
      if is_curve(track, bend, rule) { continue }
      if place_for(track, bend, rule, joints) is some(at) { places.add(at) }
    } else if thousandths(joint_turn(bend, joints)) >= thousandths(rule.min_turn) {
      // A sharp joint is a corner, though the curve beside it may seem sharper.
      if not is_curve(track, bend, rule) { places.add(bend.at) }
    }
  }

  peaks = bends.filter(bend => places.has(bend.at))
  thin_out(peaks, rule.reach, track.length(), lap)
}

pub fn lap_of(track: Track) -> Ticks? {
  if track.is_loop { track.length() } else { none }
}

// Returns what the corner at a vertex would be, if the track turns enough there.
fn bend_at(track: Track, at: Ticks, rule: Rule) -> Corner? {
  claim if result is some(bend) { bend.at == at }

  reach = reach_at(track, at, rule)
  turn = turn_at(track, at, reach)
  if thousandths(turn.abs()) < thousandths(rule.min_turn) { return none }
  if goes_straight_on(track, at, turn, reach) or is_wiggle(track, at, rule) { return none }

  incoming = track.point_at(at) - track.point_at(at - reach)
  Corner {
    at,
    angle: angle_of(rotated(incoming, turn / 2.0)),
    turn,
    sharpness: thousandths(turn.abs() + turn_at(track, at, 2 * reach).abs()),
  }
}

// A point along a straight side seems to bend if there are corners in reach, and could outrank
// them.
fn goes_straight_on(track: Track, at: Ticks, turn: F64, reach: Ticks) -> Bool {
  own_reach = min(track.to_nearest_vertex(at), reach)
  turn_at(track, at, own_reach).abs() * F64(reach) < least_own_share * turn.abs() * F64(own_reach)
}

// Near an end the reach shrinks, until any wiggle seems to bend. So the turn also has to show from
// as far away as the track allows, and counts for less if the end is within half the reach.
fn is_wiggle(track: Track, at: Ticks, rule: Rule) -> Bool {
  if track.is_loop { return false }

  (behind, ahead) = (min(rule.reach, at), min(rule.reach, track.length() - at))
  here = track.point_at(at)
  turn = turn_between(here - track.point_at(at - behind), track.point_at(at + ahead) - here)
  weight = min(2.0 * F64(min(behind, ahead)) / F64(rule.reach), 1.0)
  thousandths(turn.abs() * weight) < thousandths(rule.min_turn)
}

fn is_peak(bends: [Corner], index: Int, reach: Ticks, lap: Ticks?) -> Bool {
  [-1, 1].all(way => {
    apart = distance_to(bends, index, way, lap) else return true
    apart >= reach or bends[(index + way).floor_mod(bends.size)].sharpness <= bends[index].sharpness
  })
}

fn is_curve(track: Track, bend: Corner, rule: Rule) -> Bool {
  bend.turn.abs() < least_share * turn_at(track, bend.at, 2 * reach_at(track, bend.at, rule)).abs()
}

// How far a bend turns at a joint that's right on it, if there's one. It's negative if they
// disagree.
fn joint_turn(bend: Corner, joints: [Joint]) -> F64 {
  joint = joints.get(joints.partition_point(joint => joint.at < bend.at)) else return 0.0
  if joint.at != bend.at { 0.0 } else if bend.turn > 0.0 { joint.turn } else { -joint.turn }
}

// Where a peak's corner is. It's only at the peak if it would be one without the joints around it.
// A joint in reach lends it some turn, and then has the corner itself. One that's further off can
// hide that the curve keeps turning.
fn place_for(track: Track, peak: Corner, rule: Rule, joints: [Joint]) -> Int? {
  reach = reach_at(track, peak.at, rule)
  notable = min(rule.min_turn, least_joint_share * peak.turn.abs())
  if joints.is_empty() or joint_turn(peak, joints) >= notable { return peak.at }

  all = joints_around(track, peak, reach, joints, 0.0)
  is_sharp_itself = [reach / 16, reach / 4].any(across => {
    turn_without(track, peak.at, across, all[0], all[1]).abs() >= rule.min_turn
  })

  if is_sharp_itself { return peak.at }

  // A slight kink at each end of a tight rounding doesn't make it part of a circle.
  sharp = joints_around(track, peak, reach, joints, notable)
  turn = turn_without(track, peak.at, reach, all[0], all[1]).abs()
  wider = turn_without(track, peak.at, 2 * reach, sharp[0], sharp[1]).abs()
  if thousandths(turn) >= thousandths(rule.min_turn) and turn >= least_share * wider {
    return peak.at
  }

  lender = (sharp + all).filter_map(joint => joint).first_where(at => (at - peak.at).abs() < reach)
  (try lender).floor_mod(track.length())
}

// The nearest joints behind a peak and ahead of it that turn by some degrees. One that's in reach
// only counts if it turns the same way.
fn joints_around(
  track: Track,
  peak: Corner,
  reach: Ticks,
  joints: [Joint],
  least_turn: F64,
) -> List<Int?> {
  [-2 * reach, 2 * reach].map(offset => nearest(joints, track, peak.at, offset, (at, turn) => {
    turn.abs() >= least_turn and ((at - peak.at).abs() >= reach or turn * peak.turn > 0.0)
  }))
}

// Twice the reach has to stay on an open track, and see no more than half of a loop.
fn reach_at(track: Track, at: Ticks, rule: Rule) -> Ticks {
  room = if track.is_loop { track.length() / 4 } else { min(at, track.length() - at) }
  min(rule.reach, room / 2)
}

fn turn_at(track: Track, at: Ticks, reach: Ticks) -> F64 {
  here = track.point_at(at)
  turn_between(here - track.point_at(at - reach), track.point_at(at + reach) - here)
}

// Keeps corners that are at least `spacing` apart, and drops one only for a corner that's as sharp
// or sharper. `length` is the track's, and so is `lap` if it's a loop.
pub fn thin_out(corners: [Corner], spacing: Int, length: Ticks, lap: Ticks?) -> List<Corner> {
  proved require are_in_order(corners, lap)

  claim are_in_order(result, lap)
  claim every kept in result { is_among(kept, corners) }
  claim every j, kept in result {
    every i in 0..j { gap(result[i].at, kept.at, lap) >= spacing }
  }

  claim every corner in corners {
    any kept in result {
      identical(kept, corner) or kept.displaces(corner, spacing, lap)
    }
  }

  is_dropped = choose_dropped(corners, spacing, length, lap)
  var kept = List<Corner>()
  for index, corner in corners {
    invariant every one in kept {
      any i in 0..index { not is_dropped[i] and identical(one, corners[i]) }
    }

    invariant every i in 0..index { is_dropped[i] or is_among(corners[i], kept) }

    if not is_dropped[index] { kept.push(corner) }
  }

  kept
}

fn choose_dropped(corners: [Corner], spacing: Int, length: Ticks, lap: Ticks?) -> List<Bool> {
  proved require are_in_order(corners, lap)

  claim result.size == corners.size
  claim every i, a in corners {
    every j, b in corners {
      i == j or result[i] or result[j] or gap(a.at, b.at, lap) >= spacing
    }
  }

  claim every j, corner in corners {
    not result[j]
      or any i, kept in corners { not result[i] and kept.displaces(corner, spacing, lap) }
  }

  order = sharpest_first(corners, length, lap)
  var is_dropped = List.filled(corners.size, false)
  for turn, index in order {
    invariant every t in 0..turn {
      i = order[t]
      every j, b in corners {
        i == j or is_dropped[i] or is_dropped[j] or gap(corners[i].at, b.at, lap) >= spacing
      }
    }

    invariant every j, corner in corners {
      not is_dropped[j] or any t in 0..turn {
        not is_dropped[order[t]] and corners[order[t]].displaces(corner, spacing, lap)
      }
    }

    if is_dropped[index] { continue }
    drop_near(edit is_dropped, corners, index, -1, spacing, lap)
    drop_near(edit is_dropped, corners, index, 1, spacing, lap)
  }

  is_dropped
}

// Drops the corners that are less than `spacing` from one of them, going one way.
fn drop_near(
  edit is_dropped: [Bool],
  corners: [Corner],
  index: Int,
  way: Int,
  spacing: Int,
  lap: Ticks?,
) {
  proved require are_in_order(corners, lap) and is_dropped.size == corners.size
  proved require 0 <= index < corners.size and (way == 1 or way == -1)

  claim every j, corner in corners {
    is_dropped[j]
      == ((old is_dropped)[j] or comes_within(corners[index].at, corner.at, way, spacing, lap))
  }

  var steps = 1
  while distance_to(corners, index, way * steps, lap) is some(apart) and apart < spacing {
    invariant every j, corner in corners {
      ahead = if way == 1 { j - index } else { index - j }
      is_passed = 0 < ahead < steps or (ahead < 0 and ahead + corners.size < steps)
      is_dropped[j] == ((old is_dropped)[j] or is_passed)
        and (not is_passed or comes_within(corners[index].at, corner.at, way, spacing, lap))
    }

    is_dropped[(index + way * steps).floor_mod(corners.size)] = true
    steps += 1
  }
}

// Of two equal corners, the one beside the longer side comes first. That keeps the border of a
// symmetrical shape, such as a rectangle with cut corners, symmetrical too.
fn sharpest_first(corners: [Corner], length: Ticks, lap: Ticks?) -> List<Int> {
  claim every index in result { 0 <= index < corners.size }
  claim every index in 0..corners.size { result.has(index) }
  claim every j, later in result {
    every i in 0..j { corners[result[i]].sharpness >= corners[later].sharpness }
  }

  ranks = List.filled_by(corners.size, index => {
    behind = distance_to(corners, index, -1, lap) else corners[index].at
    ahead = distance_to(corners, index, 1, lap) else (length - corners[index].at)
    (-corners[index].sharpness, -max(behind, ahead), index)
  })

  ranks.sorted().map(rank => rank.2)
}

// The distance from a corner to the one that's some steps ahead or behind, if there's another
// there.
fn distance_to(corners: [Corner], index: Int, steps: Int, lap: Ticks?) -> Int? {
  other = index + steps
  if 0 <= other < corners.size { return (corners[other].at - corners[index].at).abs() }
  if steps.abs() >= corners.size { return none }
  (try lap) - (corners[other.floor_mod(corners.size)].at - corners[index].at).abs()
}

// The claims above are written in these terms, which are never compiled.

pub spec fn are_in_order(corners: [Corner], lap: Ticks?) -> Bool {
  every j, corner in corners {
    corner.at < (lap else corner.at + 1) and every i in 0..j { corners[i].at < corner.at }
  }
}

// They're in order, and none is at an open track's end.
pub spec fn lie_along(corners: [Corner], track: Track) -> Bool {
  are_in_order(corners, lap_of(track)) and every corner in corners {
    corner.at < track.length() and (track.is_loop or corner.at > 0)
  }
}

// Each rounding is one of the corners, and the only corners on any rounding are the roundings' own.
pub spec fn have_roundings(corners: [Corner], roundings: [Rounding], track: Track) -> Bool {
  (every rounding in roundings { is_among(rounding.corner, corners) }) and every corner in corners {
    not is_covered(corner, roundings, track.length())
      or any rounding in roundings { identical(rounding.corner, corner) }
  }
}

spec fn is_covered(corner: Corner, roundings: [Rounding], length: Int) -> Bool {
  any rounding in roundings { rounding.covers(corner.at, length) }
}

// Whether a place is on it or at one of its ends. It may run over the start of a loop this long.
spec fn Rounding.covers(self, at: Int, length: Int) -> Bool {
  @from <= at <= @to or @from <= at - length <= @to or @from <= at + length <= @to
}

pub spec fn is_among(corner: Corner, corners: [Corner]) -> Bool {
  any other in corners { identical(other, corner) }
}

// The distance between two places on a track, by the shorter way if it's a loop.
pub spec fn gap(a: Int, b: Int, lap: Ticks?) -> Int {
  direct = (a - b).abs()
  if lap is some(length) { min(direct, length - direct) } else { direct }
}

pub spec fn Corner.displaces(self, other: Corner, spacing: Int, lap: Ticks?) -> Bool {
  @at != other.at and gap(@at, other.at, lap) < spacing and @sharpness >= other.sharpness
}

spec fn comes_within(from: Int, to: Int, way: Int, spacing: Int, lap: Ticks?) -> Bool {
  ahead = if way == 1 { to - from } else { from - to }
  0 < ahead < spacing or (ahead < 0 and lap is some(length) and ahead + length < spacing)
}
