import ./contours { Contour }
import ./geometry { point }
import ./meshes
import ./units { from_ticks, to_ticks }
import /tests/figures { dashes, through }

fn plan_of(contours: [Contour], pattern: Pattern) -> Plan {
  joined = meshes.welded(contours)
  network = Network.of(joined.mesh, joined.by_line, none) else panic("it's short")
  Plan.of(network, pattern, patterns.rhythm_of(pattern), Rule {
    min_turn: 25.0,
    reach: to_ticks(2.5),
  })
}

fn Plan.lengths(self) -> List<F64> {
  @stretches.map(stretch => from_ticks(stretch.to - stretch.from).round_to(3))
}

// One repeat of the dashes can be squeezed into 7.5.
test "a side with just enough room for a repeat keeps both its corners" {
  plan = plan_of([Contour.rectangle(0.0, 0.0, 40.0, 7.5)], dashes)
  expect plan.lengths() == [40.0, 7.5, 40.0, 7.5] and plan.dropped.is_empty()
}

test "a side that's too short is merged with a neighbor" {
  plan = plan_of([Contour.rectangle(0.0, 0.0, 40.0, 7.4)], dashes)
  expect plan.lengths() == [40.0, 54.8] and plan.dropped.size == 2
}

test "the sharper corner is the one that's kept" {
  plan = plan_of([through([(0.0, 0.0), (40.0, 0.0), (44.0, 3.0), (14.0, 43.0)])], dashes)
  expect plan.lengths() == [45.0, 50.0]
  expect plan.dropped is [dropped] and dropped.corner.at == to_ticks(40.0)
}

test "of two equal corners, the one beside the longer side is kept" {
  (before, after, lengths) = each((30.0, 40.0, [35.0, 40.0]), (40.0, 30.0, [40.0, 35.0]))
  step = through([(-before, 0.0), (0.0, 0.0), (0.0, 5.0), (after, 5.0)])
  expect plan_of([step], dashes).lengths() == lengths
}

test "a corner needs more room beside an end, which has a whole dash" {
  expect plan_of([through([(0.0, 0.0), (9.0, 0.0), (9.0, 40.0)])], dashes).lengths() == [49.0]
  expect plan_of([through([(0.0, 0.0), (40.0, 0.0), (40.0, 9.0)])], dashes).lengths() == [49.0]
  expect plan_of([through([(0.0, 0.0), (10.0, 0.0), (10.0, 10.0)])], dashes).lengths()
    == [10.0, 10.0]
}

test "a corner piece needs room too" {
  pattern = Pattern { ..dashes, corner: Motif.ornament("rosette", 20.0) }
  expect plan_of([Contour.rectangle(0.0, 0.0, 40.0, 23.0)], pattern).dropped.is_empty()
  expect plan_of([Contour.rectangle(0.0, 0.0, 40.0, 22.9)], pattern).dropped.size == 2
}

test "a loop with no corners, or no room for any, is pinned by a seam" {
  loop_path = each(Contour.circle(point(0.0, 0.0), 9.0), Contour.rectangle(0.0, 0.0, 1.0, 1.0))
  plan = plan_of([loop_path], dashes)
  expect plan.anchors.map(anchor => anchor.site) == [:seam]
  expect plan.stretches is [stretch] and stretch.first == 0 and stretch.last == 0
}

test "an end gives way to a junction if their dots would overlap" {
  (overshoot, blank) = each((5.0, 1), (6.0, 0))
  cross = [through([(-overshoot, 0.0), (40.0, 0.0)]), through([(0.0, -40.0), (0.0, 40.0)])]
  plan = plan_of(cross, Pattern.dotted(4.0, 4.0))
  expect plan.anchors.count(anchor => anchor.motif is none) == blank
  expect plan.anchors.all(anchor => anchor.site == :end or anchor.motif is not none)
}
