// Finds where a curve starts or stops at an angle. A turn that's measured across some reach can't
// tell: a point beside such a joint seems to turn by most of it, and by all of its own curve.

import ./geometry { Point, turn_between }
import ./sources { Source }
import ./spacing { Ticks }
import ./tracks { Track }

// The path turns by `turn` degrees at the joint itself.
pub data Joint { at: Ticks, turn: F64 }

// A joint that turns by less is only as uneven as a file's rounded coordinates leave it.
const least_turn = 1.0

// Returns the joints in order along the track. `lines` has each edge's index in `by_line`.
pub fn find(track: Track, lines: [Int], by_line: [Source]) -> List<Joint> {
  var found = List<Joint>()
  for index in (if track.is_loop { 0 } else { 1 })..track.edge_count() {
    (before, after) = (by_line[lines[(index - 1).floor_mod(lines.size)]], by_line[lines[index]])
    turn = if before.is_straight() and after.is_straight() {
      own = turn_of(track, index)
      if own.abs() < least_turn or not ends_sampled_curve(track, index) { continue }
      own
    } else {
      if before.is_same_segment(after) { continue }
      (a, b, c) = (track.vertex(index - 1), track.vertex(index), track.vertex(index + 1))
      turn_between(
        before.directions(a, b).last() else panic("it has some"),
        after.directions(b, c)[0],
      )
    }

    if turn.abs() >= least_turn { found.push(Joint { at: track.distances[index], turn }) }
  }

  found
}

// Lines stand for a curve if this many vertices in a row turn alike, which is to within this ratio.
const fewest_steps = 4
const widest_ratio = 1.2

// Whether a vertex is next to such a row, and isn't part of it.
fn ends_sampled_curve(track: Track, index: Int) -> Bool {
  [-1, 1].any(way => {
    if not (track.is_loop or 0 < index + way * fewest_steps < track.edge_count()) { return false }

    not is_like_next(track, index, way)
      and every step in 1..fewest_steps { is_like_next(track, index + way * step, way) }
  })
}

fn is_like_next(track: Track, index: Int, way: Int) -> Bool {
  1.0 / widest_ratio < turn_of(track, index) / turn_of(track, index + way) < widest_ratio
}

fn turn_of(track: Track, index: Int) -> F64 {
  at = track.vertex(index)
  turn_between(at - track.vertex(index - 1), track.vertex(index + 1) - at)
}

// The turn of the joint at a place, or 0 if there's none.
pub fn own_turn(joints: [Joint], at: Ticks) -> F64 {
  joint = joints.get(joints.partition_point(joint => joint.at < at)) else return 0.0
  if joint.at == at { joint.turn } else { 0.0 }
}

// Where a joint is on each side of some place. On a loop, they may be on the laps before and after.
pub data Flanks { behind: Int?, ahead: Int? }

// The nearest joints that are less than `within` from a place, and whose own place and turn pass a
// test.
pub fn flanks_of(
  joints: [Joint],
  track: Track,
  at: Int,
  within: Int,
  test: fn(Int, F64) -> Bool,
) -> Flanks {
  Flanks {
    behind: nearest(joints, track, at, -within, test),
    ahead: nearest(joints, track, at, within, test),
  }
}

// One side of `flanks_of`. `offset` is negative to look behind.
fn nearest(
  joints: [Joint],
  track: Track,
  at: Int,
  offset: Int,
  test: fn(Int, F64) -> Bool,
) -> Int? {
  ahead = joints.partition_point(joint => joint.at < at + max(offset.sign(), 0))
  for step in 0..joints.size {
    index = if offset > 0 { ahead + step } else { ahead - 1 - step }
    laps = index.floor_div(joints.size)
    joint = joints[index.floor_mod(joints.size)]
    place = joint.at + laps * track.length()
    if (laps != 0 and not track.is_loop) or (place - at).abs() >= offset.abs() { break }
    if test(place, joint.turn) { return place }
  }

  none
}

// The turn that a place would have across some reach, if its curve went on as it was through the
// joints that flank it.
pub fn turn_without(track: Track, at: Int, reach: Int, flanks: Flanks) -> F64 {
  here = track.point_at(at)
  from = point_without(track, at, at - reach, flanks.behind)
  turn_between(here - from, point_without(track, at, at + reach, flanks.ahead) - here)
}

// Past the joint, a curve goes on as its own mirror image, which keeps an arc on its circle.
fn point_without(track: Track, at: Int, to: Int, joint: Int?) -> Point {
  end = joint else return track.point_at(to)
  if (to - at).abs() <= (end - at).abs() { return track.point_at(to) }

  // The mirror is square to a chord, since joining may have turned the very last edge.
  start = end - (end - at) / 8
  (a, b) = (track.point_at(start), track.point_at(end))
  (image, way) = (track.point_at(start + end - to), (b - a).normalize_or_zero())
  image - way * (2.0 * way.dot(image - a.mix(b, 0.5)))
}
