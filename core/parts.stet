// Divides a track into straight runs and the curves between them.

import ./geometry { Point, distance, distance_to_line, thousandths, turn_between }
import ./sources { Source }
import ./spacing { Ticks }
import ./tracks { Track }
import ./units

// The track from one vertex to another. It has a direction if it's a straight run. `length` is
// between its ends as they were drawn, since joining could make a short line as long as a side.
pub data Part { first: Int, last: Int, direction: Point?, length: Int }

// Measured lengths can be out by this many ticks.
pub const length_error = 2

pub fn Part.is_side(self, reach: Ticks) -> Bool {
  @direction is not none and @length + length_error >= reach
}

// Returns the parts of a track's first `edge_count` edges, which may be several laps of a loop.
// Lines that are exactly in line are one run. `by_edge` has each edge's source, for one lap.
pub fn of(track: Track, by_edge: [Source], edge_count: Int, tolerance: F64) -> List<Part> {
  var parts = List<Part>()
  for edge in 0..edge_count {
    direction = by_edge[edge % by_edge.size].line_along(track.vertex(edge), track.vertex(edge + 1))
    if parts.last() is some(last) and goes_on(last.direction, direction) {
      parts[parts.size - 1].last = edge + 1
    } else {
      parts.push(Part { first: edge, last: edge + 1, direction, length: 0 })
    }
  }

  for edit part in parts {
    (first, last) = (by_edge[part.first % by_edge.size], by_edge[(part.last - 1) % by_edge.size])
    start = first.before_joining(track.vertex(part.first), tolerance)
    end = last.before_joining(track.vertex(part.last), tolerance)
    part.length = units.to_ticks(distance(start, end))
  }

  parts
}

fn goes_on(before: Point?, after: Point?) -> Bool {
  from = before else return after is none
  after is some(to) and thousandths(turn_between(from, to)) == 0
}

// A joint that turns by this many degrees was meant, even if a coarse tolerance would cover it.
const widest_wobble = 5.0

// Makes one run of any that only wobble within the tolerance, as they do when a file has rounded
// their points. A joint that turns by `min_turn` degrees is never a wobble.
pub fn straighten(
  parts: [Part],
  track: Track,
  min_turn: F64,
  reach: Ticks,
  tolerance: F64,
) -> List<Part> {
  turns = List.filled_by(parts.size - 1, i => gentle_turn(parts[i], parts[i + 1], min_turn))
  var is_wobble = turns.map(turn => 0 < turn.abs() < thousandths(widest_wobble))

  // A side may lead into short lines that keep bending one way. The first few of those are within
  // the tolerance too, so each bend is judged as a whole. Wobbles can stray to both sides of a
  // line.
  bends = groups(turns.size, i => {
    turns[i].sign() == turns[i - 1].sign() and not parts[i].is_side(reach)
  })

  for (from, to) in bends {
    if is_straight(parts[from..=to], track, 2.0 * tolerance) { continue }
    for i in from..to { is_wobble[i] = false }
  }

  var merged = List<Part>()
  for (from, to) in groups(parts.size, i => is_wobble[i - 1]) {
    if to - from > 1 and is_straight(parts[from..to], track, tolerance) {
      (first, last) = (parts[from].first, parts[to - 1].last)
      direction = track.vertex(last) - track.vertex(first)
      merged.push(Part { first, last, direction, length: parts[from..to].sum(run => run.length) })
    } else {
      merged.extend(parts[from..to])
    }
  }

  merged
}

// The turn between two straight runs in thousandths of a degree, if it's under `min_turn`, or
// else 0.
fn gentle_turn(before: Part, after: Part, min_turn: F64) -> Int {
  (some(from), some(to)) = (before.direction, after.direction) else return 0
  turn = thousandths(turn_between(from, to))
  if turn.abs() < thousandths(min_turn) { turn } else { 0 }
}

fn is_straight(runs: [Part], track: Track, tolerance: F64) -> Bool {
  (start, end) = (track.vertex(runs[0].first), track.vertex(runs[runs.size - 1].last))
  runs.all(run => distance_to_line(track.vertex(run.last), start, end) <= tolerance)
}

// Splits the indexes below `count` into ranges. An index that's linked stays with the one before.
fn groups(count: Int, is_linked: fn(Int) -> Bool) -> List<(Int, Int)> {
  var ranges = List<(Int, Int)>(), from = 0
  for to in 1..=count {
    if to < count and is_linked(to) { continue }
    ranges.push((from, to))
    from = to
  }

  ranges
}
