// Searches across several sources: along one path's lines, or for where some paths come closest.

import ./geometry { Point, distance, distance_to_line, turn_between }
import ./sources { Extent, Source }
import ./units

// Lines that turn by less than this many degrees may stand for a curve.
const widest_step = 30.0

// A curve may have been drawn as many short lines. This follows those from one of them toward a
// point, and returns the last that gets nearer.
pub fn follow_toward(by_line: [Source], line: Int, at: Point) -> Source {
  if not by_line[line].is_straight() { return by_line[line] }

  var best = line
  for side in 0..2 {
    var next = best
    while by_line[next].neighbors[side] != 0 {
      next += by_line[next].neighbors[side]
      (some((a, b)), some((c, d))) =
        (by_line[best].straight_ends(), by_line[next].straight_ends()) else break
      if next != best and distance(c, d) < units.smallest_length { continue }
      if turn_between(b - a, d - c).abs() >= widest_step { break }
      if distance_to_line(at, c, d) >= distance_to_line(at, a, b) { break }
      best = next
    }
  }

  by_line[best]
}

// How far apart some sources are, beside a point that's close to them all.
pub fn gap_at(sources: [Source], at: Point, extent: Extent) -> F64 {
  foot = sources[0].foot(at, extent)
  var gap = 0.0
  for source in sources[1..] { gap = max(gap, distance(source.foot(at, extent), foot)) }
  gap
}

// Each step of the search keeps two thirds of the line, so these find a place to a 3,000th of it.
const search_steps = 20

// Where some sources are closest together, beside the line from a to b. Returns none if that's at
// one of its ends, or if they plainly never get `within` some distance.
pub fn closest_between(
  sources: [Source],
  a: Point,
  b: Point,
  extent: Extent,
  within: F64,
) -> Point? {
  // The gap grows ever faster on both sides of its least.
  widest = max(gap_at(sources, a, extent), gap_at(sources, b, extent))
  if 2.0 * gap_at(sources, a.mix(b, 0.5), extent) - widest > within { return none }

  var low = a, high = b
  for _ in 0..search_steps {
    (first, second) = (low.mix(high, 1.0 / 3.0), high.mix(low, 1.0 / 3.0))
    if gap_at(sources, first, extent) <= gap_at(sources, second, extent) {
      high = second
    } else {
      low = first
    }
  }

  if low == a or high == b { none } else { low.mix(high, 0.5) }
}
