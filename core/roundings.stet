// Finds the roundings and cuts that each count as one corner. NOTES.md defines them.

import ./corners { Corner, Rounding }
import ./geometry { Point, angle_of, rotated, thousandths, turn_between }
import ./parts { Part, length_error }
import ./sources { Source }
import ./spacing { Ticks }
import ./tracks { Track }
import ./units

// `size` is the greatest length that counts.
pub data Rule { min_turn: F64, reach: Ticks, size: Ticks, tolerance: F64 }

// A cut that turns by more is the end of a narrow shape, with a corner on either side.
const widest_cut = 150.0

// `sources` has one for each of the track's edges.
pub fn find(track: Track, sources: [Source], rule: Rule) -> List<Rounding> {
  // A loop may start anywhere, so it's followed for three laps, and only the middle one counts.
  (laps, start) = if track.is_loop { (3, track.length()) } else { (1, 0) }
  exact = parts.of(track, sources, laps * track.edge_count())
  all = parts.straighten(exact, track, rule.min_turn, rule.reach, rule.tolerance)

  var found = List<Rounding>()
  for index, before in all {
    if not before.is_side(track, rule.reach) { continue }
    around = all[index..].first_items(3)
    if not is_cut(around, track, rule) { continue }

    after = around[around.size - 1]
    (from, to) = (track.distance_to(before.last), track.distance_to(after.first))
    middle = from + (to - from) / 2 - start
    if to - from > rule.size + length_error or not (0 <= middle < track.length()) { continue }

    turn = cut_turn(around, rule) else continue
    corner = corner_at(middle, direction_of(before), turn)
    found.push(Rounding { corner, from: from - start, to: to - start })
  }

  found
}

// It's as sharp as a corner whose sides meet at a point, which turns as much at either reach.
fn corner_at(at: Ticks, incoming: Point, turn: F64) -> Corner {
  angle = angle_of(rotated(incoming, turn / 2.0))
  Corner { at, angle, turn, sharpness: thousandths(2.0 * turn.abs()) }
}

fn direction_of(run: Part) -> Point { run.direction else panic("a run is straight") }

// Whether these are a straight run between two longer sides.
fn is_cut(around: [Part], track: Track, rule: Rule) -> Bool {
  [before, run, after] = around else return false
  longer = run.length(track) + units.to_ticks(rule.tolerance) + length_error
  run.direction is not none
    and [before, after].all(side => side.is_side(track, rule.reach) and side.length(track) > longer)
}

// The whole turn of a cut between its sides, if it counts.
fn cut_turn(around: [Part], rule: Rule) -> F64? {
  first = turn_between(direction_of(around[0]), direction_of(around[1]))
  second = turn_between(direction_of(around[1]), direction_of(around[2]))
  whole = thousandths((first + second).abs())
  if first * second > 0.0 and thousandths(rule.min_turn) <= whole <= thousandths(widest_cut) {
    first + second
  } else {
    none
  }
}
