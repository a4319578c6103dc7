// The points of a mesh where a path goes no further. Its edges don't show that, if the path has
// been joined to another that does.

import ./geometry { Point, angle_of, thousandths }
import ./sources { Source }
import ./units

// `ends` has the paths that start or stop at each point. A copy of a path adds none.
pub data Tips { ends: Map<Int, Set<End>> = Map(), turns: Set<Int> = Set() }

// How a path leaves one of its ends. `heading` is in thousandths of a degree.
pub data End { heading: Int, is_straight: Bool }

// `indexes` has the mesh's point for each of the polyline's, and `by_line` has each line's source.
pub fn Tips.add(edit self, polyline: [Point], indexes: [Int], by_line: [Source]) {
  last = polyline.size - 1
  second = indexes.find_where(index => index != indexes[0]) else return
  next_to_last = indexes.find_last_where(index => index != indexes[last]) else return
  for (end, next, line) in [(0, second, second - 1), (last, next_to_last, next_to_last)] {
    heading = thousandths(angle_of(polyline[next] - polyline[end]))
    @ends.get_or_insert(indexes[end], Set())
      .add(End { heading, is_straight: by_line[line].is_straight() })
  }

  var before = Point.zero()
  for i in 1..polyline.size {
    after = polyline[i] - polyline[i - 1]
    if after.max_abs_component() < units.smallest_length { continue }
    if before.dot(after) < 0.0 { @turns.add(indexes[i - 1]) }
    before = after
  }
}

pub fn Tips.ends_at(self, index: Int) -> Int { @ends.get(index)?.size else 0 }

// Whether a line or a curve stops there, and no other of its kind takes over.
pub fn Tips.is_end(self, index: Int) -> Bool {
  ends = @ends.get(index) else return false
  ends.size % 2 == 1 or ends.count(end => end.is_straight) % 2 == 1
}

// Whether a path turns by more than a right angle there.
pub fn Tips.is_turn(self, index: Int) -> Bool { @turns.has(index) }

pub fn Tips.has(self, index: Int) -> Bool { @is_end(index) or @is_turn(index) }

// Replaces each point by the one at its index in `targets`.
pub fn Tips.redirect(edit self, targets: [Int]) {
  var moved = Map<Int, Set<End>>()
  for index, ends in @ends { moved.get_or_insert(targets[index], Set()).add_all(ends) }
  @ends = moved
  @turns = Set.of(@turns.map(index => targets[index]))
}
