// Paths that leave one point in clearly different directions are one junction there.

import borders { Contour, Options, Point, fit }
import random { Rng }
import ./answers { ends_of, has_junctions, has_stretches, junctions_of, leeway, shortest_first }
import ./curves { Curve, chords_of, path_of }
import ./figures { Placement, between, stars }
import ./samples { direction, distance }

test "straight spokes that are stored as Béziers have one hub" {
  count = each(12, 16, 36, 72)
  spokes = List.filled_by(count, i => {
    tip = direction(360.0 * F64(i) / F64(count)) * 50.0
    Contour { start: Point.zero(), segments: [:cubic(Point.zero(), tip, tip)] }
  })

  layout = fit(spokes, stars)
  expect has_junctions(layout, [(Point.zero(), count)]) and ends_of(layout) == count
  expect has_stretches(shortest_first(layout), List.filled(count, (50.0, 5)), leeway)
    and layout.problems().is_empty()
}

// A spoke from the origin toward `tip`, as any kind of segment that runs either way. If `bend`
// isn't 0, it's a curve that stops that many degrees to the side.
fn any_spoke(edit rng: Rng, tip: Point, bend: F64) -> Contour {
  (hub, end) = (Point.zero(), tip.rotate(direction(bend)))
  whole = Curve {
    start: hub,
    segment: match rng.below(if bend == 0.0 { 4 } else { 1 }) {
      0 => :cubic(hub, tip / 2.0, end)
      1 => :cubic(hub, tip, tip)
      2 => :quadratic(hub, tip)
      else => :line(tip)
    },
  }

  var curves: List<Curve> = [whole]
  if rng.chance(0.2) {
    curves = chords_of(whole.part(0.0, 0.1), 200) + [whole.part(0.1, 1.0)]
  }

  path_of(if rng.chance(0.5) { curves } else { curves.reversed().map(one => one.part(1.0, 0.0)) })
}

test "spokes of any kind have one junction, where they start" (seed: u64) {
  var rng = random.new(seed)
  tolerance = each(0.01, 0.1, 0.5)
  bend = if rng.chance(0.5) { 0.0 } else { between(edit rng, -30.0, 30.0) }

  // They're at least 10 degrees apart, and may all be on one side.
  slots = List.filled_by(if rng.chance(0.5) { 36 } else { 8 }, i => direction(10.0 * F64(i)))
  ways = rng.sample(slots, rng.between(3, slots.size))
  spokes = ways.map(way => any_spoke(edit rng, way * 80.0, bend))

  placement = Placement.any(edit rng)
  layout = fit(placement.draw(edit rng, spokes), stars, Options { tolerance })
  expect junctions_of(layout) is [(at, arms)]
    and arms == ways.size
    and distance(at, placement.offset) <= 4.0 * tolerance

  // Joining moves an edge by a few tolerances, which can pass for a corner if that's near the
  // reach.
  expect layout.dropped.all(entry => tolerance == 0.5 and entry.role is :corner(_))
  expect ends_of(layout) == ways.size and layout.stretches.size == ways.size

  length = fit(spokes[..1], stars).stretches[0].length
  expect layout.stretches.all(stretch => stretch.length.is_near(length, 4.0 * tolerance))
}
