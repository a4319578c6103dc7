// The points of a mesh where a path goes no further. Its edges don't show that, if the path has
// been joined to another that does.

import ./geometry { Point, angle_of, thousandths }
import ./units

// `ends` has, for each point that paths start or stop at, the directions that they leave it in. A
// copy of a path adds none.
pub data Tips { ends: Map<Int, Set<Int>> = Map(), turns: Set<Int> = Set() }

// `indexes` has the mesh's point for each of the polyline's.
pub fn Tips.add(edit self, polyline: [Point], indexes: [Int]) {
  for end in [0, polyline.size - 1] {
    next = if end == 0 {
      indexes.find_where(index => index != indexes[end])
    } else {
      indexes.find_last_where(index => index != indexes[end])
    }

    heading = thousandths(angle_of(polyline[next else return] - polyline[end]))
    @ends.get_or_insert(indexes[end], Set()).add(heading)
  }

  var before = Point.zero()
  for i in 1..polyline.size {
    after = polyline[i] - polyline[i - 1]
    if after.max_abs_component() < units.smallest_length { continue }
    if before.dot(after) < 0.0 { @turns.add(indexes[i - 1]) }
    before = after
  }
}

pub fn Tips.ends_at(self, index: Int) -> Int { @ends.get(index)?.size else 0 }

// Whether a path stops there, and no other takes over.
pub fn Tips.is_end(self, index: Int) -> Bool { @ends_at(index) % 2 == 1 }

// Whether a path turns by more than a right angle there.
pub fn Tips.is_turn(self, index: Int) -> Bool { @turns.has(index) }

pub fn Tips.has(self, index: Int) -> Bool { @is_end(index) or @is_turn(index) }

// Replaces each point by the one at its index in `targets`.
pub fn Tips.redirect(edit self, targets: [Int]) {
  var moved = Map<Int, Set<Int>>()
  for index, headings in @ends { moved.get_or_insert(targets[index], Set()).add_all(headings) }
  @ends = moved
  @turns = Set.of(@turns.map(index => targets[index]))
}
