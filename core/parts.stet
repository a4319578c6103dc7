// Divides a track into straight runs and the curves between them.

import ./geometry { Point, distance_to_line, thousandths, turn_between }
import ./sources { Source }
import ./spacing { Ticks }
import ./tracks { Track }

// The track from one vertex to another. It has a direction if it's a straight run.
pub data Part { first: Int, last: Int, direction: Point? }

pub fn Part.length(self, track: Track) -> Int {
  track.distance_to(@last) - track.distance_to(@first)
}

// Measured lengths can differ by this many ticks, just from where a track starts.
pub const length_error = 2

pub fn Part.is_side(self, track: Track, reach: Ticks) -> Bool {
  @direction is not none and @length(track) + length_error >= reach
}

// Returns the parts of a track's first `edge_count` edges, which may be several laps of a loop.
// Lines that are exactly in line are one run. `sources` has one for each edge of a lap.
pub fn of(track: Track, sources: [Source], edge_count: Int) -> List<Part> {
  var parts = List<Part>()
  for edge in 0..edge_count {
    direction = sources[edge % sources.size].line_along(track.vertex(edge), track.vertex(edge + 1))
    if parts.last() is some(last) and goes_on(last.direction, direction) {
      parts[parts.size - 1].last = edge + 1
    } else {
      parts.push(Part { first: edge, last: edge + 1, direction })
    }
  }

  parts
}

fn goes_on(before: Point?, after: Point?) -> Bool {
  from = before else return after is none
  after is some(to) and thousandths(turn_between(from, to)) == 0
}

// A joint that turns by this many degrees was meant, even if a coarse tolerance would cover it.
const widest_wobble = 5.0

// Makes one run of any that only wobble within the tolerance, as they do when a file has rounded
// their points. A joint that turns by `min_turn` degrees is never a wobble.
pub fn straighten(
  parts: [Part],
  track: Track,
  min_turn: F64,
  reach: Ticks,
  tolerance: F64,
) -> List<Part> {
  whole = merge(parts, gentle_turns(parts, min_turn), track, tolerance)

  // A side may lead into short lines that bend a little at each joint. The first few of those are
  // within the tolerance too, so each bend is judged as a whole, and is left out if it's real.
  var turns = gentle_turns(whole, min_turn)
  bends = groups(turns.size, i => turns[i] == turns[i - 1] and not whole[i].is_side(track, reach))
  for (from, to) in bends {
    if turns[from] != 0 and not is_straight(whole[from..=to], track, tolerance) {
      for i in from..to { turns[i] = 0 }
    }
  }

  merge(whole, turns, track, tolerance)
}

// For each joint, the way that it turns if it's a gentle one between straight runs, or else 0.
fn gentle_turns(parts: [Part], min_turn: F64) -> List<Int> {
  List.filled_by(parts.size - 1, i => {
    (some(from), some(to)) = (parts[i].direction, parts[i + 1].direction) else return 0
    turn = thousandths(turn_between(from, to))
    if turn.abs() < thousandths(min(min_turn, widest_wobble)) { turn.sign() } else { 0 }
  })
}

// Merges each group of runs that gentle turns link, if the whole group is straight.
fn merge(parts: [Part], turns: [Int], track: Track, tolerance: F64) -> List<Part> {
  var merged = List<Part>()
  for (from, to) in groups(parts.size, i => turns[i - 1] != 0) {
    group = parts[from..to]
    if group.size > 1 and is_straight(group, track, tolerance) {
      (first, last) = (group[0].first, group[group.size - 1].last)
      merged.push(Part { first, last, direction: track.vertex(last) - track.vertex(first) })
    } else {
      merged.extend(group)
    }
  }

  merged
}

fn is_straight(runs: [Part], track: Track, tolerance: F64) -> Bool {
  (start, end) = (track.vertex(runs[0].first), track.vertex(runs[runs.size - 1].last))
  runs.all(run => distance_to_line(track.vertex(run.last), start, end) <= tolerance)
}

// Splits the indexes below `count` into ranges. An index that's linked stays with the one before.
fn groups(count: Int, is_linked: fn(Int) -> Bool) -> List<(Int, Int)> {
  var ranges = List<(Int, Int)>(), from = 0
  for to in 1..=count {
    if to < count and is_linked(to) { continue }
    ranges.push((from, to))
    from = to
  }

  ranges
}
