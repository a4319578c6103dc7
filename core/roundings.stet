// Finds the roundings and cuts that each count as one corner. README.md and NOTES.md define them.

import ./corners { Corner, Rounding }
import ./geometry { Point, angle_of, rotated, thousandths, turn_between }
import ./parts { Part, length_error }
import ./sources { Source }
import ./spacing { Ticks }
import ./tracks { Track }
import ./units

// `size` is the greatest length that counts.
pub data Rule { min_turn: F64, reach: Ticks, size: Ticks, tolerance: F64 }

// A cut that turns by more is the end of a narrow shape, with a corner on either side.
const widest_cut = 150.0

// A rounding may turn back by this many degrees, since a file's rounded coordinates leave such
// kinks.
const widest_kink = 0.5

// `by_edge` has the source of each of the track's edges.
pub fn find(track: Track, by_edge: [Source], rule: Rule) -> List<Rounding> {
  // A loop may start anywhere, so it's followed for three laps, and only the middle one counts.
  (laps, start) = if track.is_loop { (3, track.length()) } else { (1, 0) }
  exact = parts.of(track, by_edge, laps * track.edge_count(), rule.tolerance)
  all = parts.straighten(exact, track, rule.min_turn, rule.reach, rule.tolerance)

  var found = List<Rounding>()
  for index, before in all {
    if not before.is_side(rule.reach) { continue }

    // A cut may be long enough to be a side itself.
    has_cut = is_cut(all[index..].first_items(3), rule)
    to_next_side = all[index + 1..].find_where(part => part.is_side(rule.reach)) else break
    count = if has_cut { 1 } else { to_next_side }
    if count == 0 { continue }

    around = all[index..index + count + 2]
    (from, to) = (track.distance_to(before.last), track.distance_to(around[count].last))
    middle = from + (to - from) / 2 - start
    if to - from > rule.size + length_error or not (0 <= middle < track.length()) { continue }

    sweep = sweep_along(around, track, by_edge)
    if not (has_cut or sweep.is_rounding(rule)) { continue }

    corner = corner_at(middle, direction_of(before), sweep.turn)
    found.push(Rounding { corner, from: from - start, to: to - start })
  }

  found
}

// It's as sharp as a corner whose sides meet at a point, which turns as much at either reach.
fn corner_at(at: Ticks, incoming: Point, turn: F64) -> Corner {
  angle = angle_of(rotated(incoming, turn / 2.0))
  Corner { at, angle, turn, sharpness: thousandths(2.0 * turn.abs()) }
}

fn direction_of(run: Part) -> Point { run.direction else panic("a run is straight") }

// Whether these are a side, a cut and another side.
fn is_cut(around: [Part], rule: Rule) -> Bool {
  [before, cut, after] = around else return false
  direction = cut.direction else return false
  longer = cut.length + units.to_ticks(rule.tolerance) + length_error
  if [before, after].any(side => not side.is_side(rule.reach) or side.length <= longer) {
    return false
  }

  first = turn_between(direction_of(before), direction)
  second = turn_between(direction, direction_of(after))
  first * second > 0.0
    and thousandths(rule.min_turn) <= thousandths((first + second).abs()) <= thousandths(widest_cut)
}

fn Sweep.is_rounding(self, rule: Rule) -> Bool {
  turns_back = if @turn > 0.0 { @fall } else { @rise }
  turns_back <= widest_kink
    and thousandths(@sharpest_joint) < thousandths(rule.min_turn) <= thousandths(@turn.abs())
}

// How the path that the caller drew turns, from the first of these parts to the last.
fn sweep_along(around: [Part], track: Track, by_edge: [Source]) -> Sweep {
  var sweep = Sweep { direction: direction_of(around[0]) }
  for part in around[1..] {
    if part.direction is some(direction) {
      sweep.follow([direction])
      continue
    }

    for edge in part.first..part.last {
      source = by_edge[edge % by_edge.size]
      sweep.follow(source.directions(track.vertex(edge), track.vertex(edge + 1)))
    }
  }

  sweep
}

// How a path has turned so far, in degrees.
type Sweep {
  direction: Point,
  turn: F64 = 0.0,
  sharpest_joint: F64 = 0.0,
  // The extremes of `turn`, and the furthest that it has risen or fallen from an earlier one.
  lowest: F64 = 0.0,
  highest: F64 = 0.0,
  rise: F64 = 0.0,
  fall: F64 = 0.0,
}

// Goes through a joint to the first of these directions, and smoothly through the rest.
fn Sweep.follow(edit self, directions: [Point]) {
  @sharpest_joint = max(@sharpest_joint, turn_between(@direction, directions[0]).abs())
  for direction in directions {
    @turn += turn_between(@direction, direction)
    @direction = direction
    (@lowest, @highest) = (min(@lowest, @turn), max(@highest, @turn))
    (@rise, @fall) = (max(@rise, @turn - @lowest), max(@fall, @highest - @turn))
  }
}
