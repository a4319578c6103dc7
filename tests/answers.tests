// Ways to read a layout, and to compare it with a known answer.

import borders { Layout, Point, Stretch }
import ./samples { distance }

// How far a position or a length may be off: four times the default tolerance.
pub const leeway = 0.04

pub fn is_clean(layout: Layout) -> Bool {
  layout.dropped.is_empty() and layout.problems().is_empty()
}

pub fn ends_of(layout: Layout) -> Int { layout.pieces.count(piece => piece.role == :end) }

// Each junction that got a piece, and how many arms it has.
pub fn junctions_of(layout: Layout) -> List<(Point, Int)> {
  layout.pieces.filter_map(piece => {
    :junction(angles) = piece.role else return none
    (piece.position, angles.size)
  })
}

// Whether there are just these junctions, in any order, and nothing was dropped.
pub fn has_junctions(layout: Layout, expected: [(Point, Int)], margin: F64 = leeway) -> Bool {
  found = junctions_of(layout)
  layout.dropped.is_empty() and found.size == expected.size and expected.all(((at, arms)) => {
    found.any(junction => distance(junction.0, at) <= margin and junction.1 == arms)
  })
}

pub fn kept_corners_of(layout: Layout) -> List<Point> {
  layout.pieces.filter(piece => piece.role is :corner(_)).map(piece => piece.position)
}

pub fn dropped_corners_of(layout: Layout) -> List<Point> {
  layout.dropped.filter(entry => entry.role is :corner(_)).map(entry => entry.position)
}

pub fn all_corners_of(layout: Layout) -> List<Point> {
  kept_corners_of(layout) + dropped_corners_of(layout)
}

// Whether just these corners got a piece, in any order. Others may have been dropped.
pub fn keeps_corners(layout: Layout, expected: [Point], margin: F64) -> Bool {
  found = kept_corners_of(layout)
  found.size == expected.size
    and expected.all(at => found.any(corner => distance(corner, at) <= margin))
}

// Whether there are just these corners, in any order, and nothing was dropped.
pub fn has_corners(layout: Layout, expected: [Point]) -> Bool {
  layout.dropped.is_empty() and keeps_corners(layout, expected, leeway)
}

// Whether some stretches have these lengths and numbers of repeats, in this order.
pub fn has_stretches(found: [Stretch], expected: [(F64, Int)], margin: F64) -> Bool {
  found.size == expected.size and every i, stretch in found {
    (stretch.length - expected[i].0).abs() <= margin and stretch.repeats == expected[i].1
  }
}

pub fn shortest_first(layout: Layout) -> List<Stretch> {
  layout.stretches.sorted_by(stretch => stretch.length)
}
