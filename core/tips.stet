// The points of a mesh where a path goes no further. Its edges don't show that, if the path has
// been joined to another that does.

import ./geometry { Point, angle_of, thousandths }
import ./units

// `headings` has each point that a path starts or stops at, with the direction that it leaves in.
pub data Tips { ends: Set<Int> = Set(), turns: Set<Int> = Set(), headings: Set<(Int, Int)> = Set() }

// `indexes` has the mesh's point for each of the polyline's.
pub fn Tips.add(edit self, polyline: [Point], indexes: [Int]) {
  for end in [0, polyline.size - 1] {
    next = if end == 0 {
      indexes.find_where(index => index != indexes[end])
    } else {
      indexes.find_last_where(index => index != indexes[end])
    }

    // Where one path stops and another starts, their ends cancel. A copy's don't.
    heading = thousandths(angle_of(polyline[next else return] - polyline[end]))
    if @headings.add((indexes[end], heading)) and not @ends.add(indexes[end]) {
      _ = @ends.swap_remove(indexes[end])
    }
  }

  var before = Point.zero()
  for i in 1..polyline.size {
    after = polyline[i] - polyline[i - 1]
    if after.max_abs_component() < units.smallest_length { continue }
    if before.dot(after) < 0.0 { @turns.add(indexes[i - 1]) }
    before = after
  }
}

// Whether a path stops there, and no other takes over.
pub fn Tips.is_end(self, index: Int) -> Bool { @ends.has(index) }

// Whether a path turns by more than a right angle there.
pub fn Tips.is_turn(self, index: Int) -> Bool { @turns.has(index) }

pub fn Tips.has(self, index: Int) -> Bool { @is_end(index) or @is_turn(index) }

// Replaces each point by the one at its index in `targets`.
pub fn Tips.redirect(edit self, targets: [Int]) {
  @ends = Set.of(@ends.map(index => targets[index]))
  @turns = Set.of(@turns.map(index => targets[index]))
}
