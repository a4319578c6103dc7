// Finds a track's real corners, and decides which to keep when they're too close together.

import ./geometry { angle_of, rotated, turn_between }
import ./spacing { Ticks }
import ./tracks { Track }

// `angle` is halfway between the directions in and out, and `turn` leads from one to the other.
// `sharpness` only ranks corners.
pub data Corner { at: Ticks, angle: F64, turn: F64, sharpness: Int }

// A corner turns by at least `min_turn` degrees within `reach` on either side. Looking that far
// smooths out jitter, and lets a tightly rounded corner count as one.
pub data Rule { min_turn: F64, reach: Ticks }

// When the reach is doubled, a sharp corner's turn stays the same and a circle's doubles. A corner
// has at least this share of the wider turn.
const least_share = 0.6

// Returns the corners in order along the track.
pub fn find(track: Track, rule: Rule) -> List<Corner> {
  first = if track.is_loop { 0 } else { 1 }
  vertices = track.distances[first..track.distances.size - 1]
  bends = vertices.filter_map(at => bend_at(track, at, rule))
  lap: Ticks? = if track.is_loop { track.length() } else { none }

  // The vertices around a corner seem to bend too, so only the sharpest in each group counts. That
  // comes before the test for a curve, which the two shoulders of a short arc would pass.
  var peaks = List<Corner>()
  for index, bend in bends {
    if is_peak(bends, index, rule.reach, lap) and not is_curve(track, bend, rule) {
      peaks.push(bend)
    }
  }

  thin_out(peaks, rule.reach, lap)
}

// Returns what the corner at a vertex would be, if the track turns enough there.
fn bend_at(track: Track, at: Ticks, rule: Rule) -> Corner? {
  reach = reach_at(track, at, rule)
  turn = turn_at(track, at, reach)
  if thousandths(turn.abs()) < thousandths(rule.min_turn) { return none }

  incoming = track.point_at(at) - track.point_at(at - reach)
  Corner {
    at,
    angle: angle_of(rotated(incoming, turn / 2.0)),
    turn,
    sharpness: thousandths(turn.abs() + turn_at(track, at, 2 * reach).abs()),
  }
}

fn is_peak(bends: [Corner], index: Int, reach: Ticks, lap: Ticks?) -> Bool {
  [-1, 1].all(way => {
    apart = distance_to(bends, index, way, lap) else return true
    apart >= reach or bends[(index + way).floor_mod(bends.size)].sharpness <= bends[index].sharpness
  })
}

fn is_curve(track: Track, bend: Corner, rule: Rule) -> Bool {
  bend.turn.abs() < least_share * turn_at(track, bend.at, 2 * reach_at(track, bend.at, rule)).abs()
}

// Twice the reach has to stay on an open track, and see no more than half of a loop.
fn reach_at(track: Track, at: Ticks, rule: Rule) -> Ticks {
  room = if track.is_loop { track.length() / 4 } else { min(at, track.length() - at) }
  min(rule.reach, room / 2)
}

fn turn_at(track: Track, at: Ticks, reach: Ticks) -> F64 {
  here = track.point_at(at)
  turn_between(here - track.point_at(at - reach), track.point_at(at + reach) - here)
}

// Angles are compared in whole steps, so that rounding doesn't set equal corners apart.
fn thousandths(degrees: F64) -> Int {
  (degrees * 1000.0).round().to_int() else panic("an angle is at most 360")
}

// Keeps corners that are at least `spacing` apart, and drops one only for a corner that's as sharp
// or sharper. They have to be in order. `lap` is the track's length, if it's a loop.
pub fn thin_out(corners: [Corner], spacing: Int, lap: Ticks?) -> List<Corner> {
  var is_dropped = List.filled(corners.size, false)
  for index in sharpest_first(corners, lap) {
    if is_dropped[index] { continue }
    for way in [-1, 1] {
      var steps = 1
      while distance_to(corners, index, way * steps, lap) is some(apart) and apart < spacing {
        is_dropped[(index + way * steps).floor_mod(corners.size)] = true
        steps += 1
      }
    }
  }

  var kept = List<Corner>()
  for index, corner in corners {
    if not is_dropped[index] { kept.push(corner) }
  }

  kept
}

// Of two equal corners, the one beside the longer side comes first. That keeps the border of a
// symmetrical shape, such as a rectangle with cut corners, symmetrical too.
fn sharpest_first(corners: [Corner], lap: Ticks?) -> List<Int> {
  ranks = List.filled_by(corners.size, index => {
    sides = [-1, 1].filter_map(way => distance_to(corners, index, way, lap))
    (-corners[index].sharpness, -(sides.max() else 0), index)
  })

  ranks.sorted().map(rank => rank.2)
}

// The distance from a corner to the one that's some steps ahead or behind, if there's another
// there.
fn distance_to(corners: [Corner], index: Int, steps: Int, lap: Ticks?) -> Int? {
  other = index + steps
  if 0 <= other < corners.size { return (corners[other].at - corners[index].at).abs() }
  if steps.abs() >= corners.size { return none }
  (try lap) - (corners[other.floor_mod(corners.size)].at - corners[index].at).abs()
}
