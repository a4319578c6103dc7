import math { tau }
import ./tests/figures { dashes, line, stars }

const dots = Pattern.dotted(2.0, 4.0)

fn piece_at(layout: Layout, x: F64, y: F64) -> Piece {
  near = layout.pieces.filter(piece => geometry.distance(piece.position, point(x, y)) < 1e-5)
  [piece] = near else panic("{near.size} pieces are at {x}, {y}")
  piece
}

fn names_along(layout: Layout, stretch: Int) -> List<Text> {
  layout.stretches[stretch].spans.filter_map(
    span => span.piece.map(index => layout.pieces[index].name)
  )
}

test "a rectangle has a dash bent around each corner" {
  layout = fit([Contour.rectangle(0.0, 0.0, 40.0, 22.0)], dashes)
  expect layout.stretches.map(stretch => stretch.repeats) == [4, 2, 4, 2]
  expect layout.stretches[1].spans.map(span => span.length) == [3.3, 4.4, 6.6, 4.4, 3.3]
  expect layout.pieces.size == 12 and layout.problems().is_empty()

  corner = piece_at(layout, 40.0, 0.0)
  expect corner.role == :corner(90.0) and corner.angle.is_near(45.0, 1e-9) and corner.length == 6.3
  expect corner.lines == [[point(37.0, 0.0), point(40.0, 0.0), point(40.0, 3.3)]]
  expect piece_at(layout, 40.0, 11.0).angle == 90.0
}

test "an open path starts and stops with a whole dash" {
  layout = fit([line(point(0.0, 0.0), point(26.0, 0.0))], dashes)
  expect layout.stretches[0].spans.map(span => span.length) == [6.0, 4.0, 6.0, 4.0, 6.0]
  for x in [3.0, 23.0] {
    piece = piece_at(layout, x, 0.0)
    expect piece.role == :end and piece.angle == 0.0 and piece.length == 6.0
  }
}

test "a circle has no seam" {
  layout = fit([Contour.circle(point(0.0, 0.0), 20.0)], dashes)
  expect layout.pieces.size == 13
  for index, piece in layout.pieces {
    turn = 360.0 / 13.0 * F64(index)
    expect piece.role == :repeat and piece.length.is_near(layout.pieces[0].length, 2e-6)
    expect geometry.distance(piece.position, geometry.rotated(point(20.0, 0.0), turn)) < 0.01
    expect (piece.angle - turn).floor_mod(360.0).is_near(90.0, 0.1)
  }
}

test "end pieces face outward" {
  layout = fit([line(point(0.0, 0.0), point(0.0, 50.0))], Pattern {
    ..dashes,
    end: Motif.ornament("arrow", 8.0),
  })

  expect names_along(layout, 0) == ["arrow", "dash", "dash", "dash", "arrow"]
  expect piece_at(layout, 0.0, 4.0).angle == -90.0 and piece_at(layout, 0.0, 46.0).angle == 90.0
}

test "a corner piece takes the place of the first motif" {
  pattern = Pattern {
    repeat: [Motif.dash(6.0).then_gap(2.0), Motif.ornament("dot", 0.1).then_gap(2.0)],
    corner: Motif.ornament("rosette", 7.0),
  }

  layout = fit([Contour.rectangle(0.0, 0.0, 22.0, 22.0)], pattern)
  expect names_along(layout, 0) == ["rosette", "dot", "dash", "dot", "rosette"]
  expect piece_at(layout, 0.0, 0.0).length == 7.0
}

test "two rooms share one wall, with one piece at each end of it" {
  rooms = [0.0, 30.0].map(x => Contour.rectangle(x, 0.0, 30.0, 20.0))
  layout = fit(rooms, Pattern { ..dashes, junction: Motif.ornament("tee", 6.0) })
  expect layout.stretches.sum(stretch => stretch.length) == 180.0
  expect piece_at(layout, 30.0, 10.0).name == "dash"

  tee = piece_at(layout, 30.0, 0.0)
  expect tee.name == "tee" and tee.angle == 0.0 and tee.role == :junction([0.0, 90.0, 180.0])
  expect tee.lines is [bar, stem]
    and bar == [point(27.0, 0.0), point(30.0, 0.0), point(33.0, 0.0)]
    and stem == [point(30.0, 0.0), point(30.0, 3.0)]
  expect piece_at(layout, 30.0, 20.0).angle.abs() == 180.0
}

test "a curve that slows to a stop on a circle joins it" {
  tip = geometry.rotated(point(0.0, 1.0), 1.0)
  (start, control) = (tip * 2.0, geometry.rotated(point(2.0, 6.0), 1.0))

  // It may end there, or turn a corner and go on.
  onward: List<Segment> = each([], [:line(point(-3.0, 4.0))])
  curve = Contour { start, segments: [Segment.cubic(control, tip, tip)] + onward }
  layout = fit([curve, Contour.circle(point(0.0, 0.0), 1.0)], dashes)
  expect piece_at(layout, tip.x, tip.y).role is :junction(arms) and arms.size == 3 + onward.size
}

test "a corner that's merged away is listed" {
  layout = fit([Contour.polyline([point(0.0, 0.0), point(50.0, 0.0), point(50.0, 6.0)])], dashes)
  expect layout.stretches is [stretch] and stretch.length == 56.0 and stretch.problem is none
  expect layout.dropped == [Dropped { role: :corner(90.0), position: point(50.0, 0.0) }]
}

test "stretches that break the limits are reported" {
  layout =
    fit([Contour.rectangle(0.0, 0.0, 40.0, 13.0), line(point(0.0, 50.0), point(5.0, 50.0))], dashes)
  expect layout.problems().map(stretch => (stretch.length, stretch.problem))
    == [(13.0, :stretched), (13.0, :stretched), (5.0, :too_short)]
}

test "a path that's too short for two dots gets one, at its own size" {
  layout = fit([line(point(0.0, 0.0), point(1.0, 0.0))], dots)
  expect layout.pieces is [dot] and dot.length == 2.0 and dot.position == point(0.5, 0.0)
  expect layout.dropped == [Dropped { role: :end, position: point(1.0, 0.0) }]
}

test "an arrow that's longer than its stem is dropped, though the junction has only a dash" {
  paths = [line(point(0.0, 0.0), point(100.0, 0.0)), line(point(50.0, 0.0), point(50.0, 7.0))]
  layout = fit(paths, Pattern { ..dashes, end: Motif.ornament("arrow", 8.0) })
  expect layout.pieces.count(piece => piece.name == "arrow") == 2
  expect layout.dropped == [Dropped { role: :end, position: point(50.0, 7.0) }]
  expect layout.problems().map(stretch => (stretch.length, stretch.problem)) == [(7.0, :too_short)]
}

test "of three close junctions, the middle one loses its star" {
  stems = [47.0, 50.0, 53.0].map(x => line(point(x, 0.0), point(x, 40.0)))
  layout = fit([line(Point.zero(), point(100.0, 0.0))] + stems, stars)
  expect layout.pieces.filter(piece => piece.name == "star").map(piece => piece.position)
    == [point(47.0, 0.0), point(53.0, 0.0)]
  expect layout.dropped is [dropped]
    and dropped.role is :junction(_)
    and dropped.position == point(50.0, 0.0)
  expect layout.problems().map(stretch => (stretch.length, stretch.problem))
    == [(3.0, :too_short), (3.0, :too_short)]
}

test "beads touch if a little of each is made into a gap, as README.md says" {
  count = each(2..40)
  bead = 10.0 / F64(count)
  beads = Pattern { ..Pattern.dotted(bead - 0.00001, 0.00001), max_scale: 3.0 }
  (path, sides) =
    each((line(point(0.0, 0.0), point(10.0, 0.0)), 1), (Contour.rectangle(0.0, 0.0, 10.0, 10.0), 4))
  layout = fit([path], beads)
  expect layout.pieces.size == sides * count and layout.problems().is_empty()
}

test "that recipe loses a bead on a ring, which is measured a little short" {
  bead = tau * 40.0 / 25.0
  beads = Pattern { ..Pattern.dotted(bead - 0.00001, 0.00001), max_scale: 3.0 }
  layout = fit([Contour.circle(Point.zero(), 40.0)], beads)
  expect layout.pieces.size == 24 and layout.dropped.is_empty()
  expect layout.stretches is [stretch] and stretch.problem == :stretched
}

test "a fit that's only exact before rounding isn't forgiven" {
  layout = fit([Contour.rectangle(0.0, 0.0, 10.0, 10.0)], Pattern.dotted(10.0 / 6.0, 0.0))
  expect layout.problems().map(stretch => stretch.repeats) == [5, 5, 5, 5]
}

test "the options decide what's a corner and what's shared" {
  square = [Contour.rectangle(0.0, 0.0, 40.0, 40.0)]
  expect fit(square, dashes, Options { corner_angle: 91.0 }).stretches.size == 1

  jog = [Contour.polyline([point(0.0, 0.0), point(40.0, 0.0), point(40.0, 0.2), point(80.0, 0.2)])]
  expect fit(jog, dashes).stretches.size == 1
  expect fit(jog, dashes, Options { corner_reach: 0.1 }).stretches.size == 2

  rails = [line(point(0.0, 0.0), point(40.0, 0.0)), line(point(0.0, 0.3), point(40.0, 0.3))]
  expect fit(rails, dashes).stretches.size == 2
  expect fit(rails, dashes, Options { tolerance: 0.5 }).stretches.size == 1
}

test "the default options shrink with a small pattern" {
  (size, tolerance) = each((0.1, 0.001), (1.0, 0.01), (100.0, 0.01))
  pattern = Pattern.dashed(6.0 * size, 4.0 * size)
  for (apart, count) in [(0.9 * tolerance, 1), (1.1 * tolerance, 2)] {
    rails = [0.0, apart].map(y => line(point(0.0, y), point(40.0 * size, y)))
    expect fit(rails, pattern).stretches.size == count
  }

  // A right angle is a corner if it's rounded by up to about 1.5 quarters of a repeat.
  for (radius, count) in [(3.6 * size, 2), (3.9 * size, 1)] {
    segments: List<Segment> = [:arc(point(0.0, radius), 90.0), :line(point(radius, 50.0 * size))]
    elbow = Contour { start: point(-50.0 * size, 0.0), segments: [:line(Point.zero())] + segments }
    expect fit([elbow], pattern).stretches.size == count
  }
}

test "a junction that's dropped still has its arms' angles" {
  ladder = [
    line(point(0.0, -20.0), point(0.0, 20.0)),
    line(point(-20.0, 0.0), point(1.0, 0.0)),
    line(point(1.0, -20.0), point(1.0, 20.0)),
  ]
  expect fit(ladder, dots).dropped is [dropped]
    and dropped.position == point(1.0, 0.0)
    and dropped.role is :junction(arms)
    and arms.map(angle => angle.floor_mod(360.0)).sorted_by(angle => angle) == [90.0, 180.0, 270.0]
}

test "nothing to draw gives an empty layout" {
  empty = Layout { pieces: [], stretches: [], dropped: [] }
  expect fit([], dashes) == empty
  expect fit([Contour.polygon([]), Contour.circle(point(1.0, 1.0), 0.0)], dashes) == empty
}

test "bad input is refused" {
  good = line(point(0.0, 0.0), point(9.0, 0.0))
  bad = each(F64.nan(), F64.infinity(), 0.0, -1.0)
  expect fit([good, line(point(0.0, 0.0), point(F64.nan(), 0.0))], dashes) fails :bad_contour(1)
  expect fit([good], Pattern { repeat: [] }) fails :bad_pattern(:bad_repeat)
  expect fit([good], dashes, Options { corner_angle: bad }) fails :bad_corner_angle
  expect fit([good], dashes, Options { corner_reach: bad }) fails :bad_corner_reach
  expect fit([good], dashes, Options { tolerance: bad }) fails :bad_tolerance
}

test "a corner size that's out of range has its own refusal" {
  corner_size = each(0.0, -1.0, 9e-7, 2e9, F64.nan())
  expect fit([], dashes, Options { corner_size }) fails :bad_corner_size
  expect "{Refusal.bad_corner_size}" == "corner_size has to be from 1e-6 to 1e9"
  expect fit([], dashes, Options { corner_size: each(1e-6, 1e9) }).pieces.is_empty()
}

test "a path that's too long to measure is refused" {
  zigzag = Contour.polyline(List.filled_by(1100, i => point(F64(i) * 1e5, F64(i % 2) * 1e9)))
  expect fit([zigzag], Pattern.dashed(1e8, 1e8)) fails :too_long
}

test "a refusal says what to change" {
  expect "{Refusal.bad_pattern(:bad_gap("leaf"))}" == "the gap after leaf has to be from 0 to 1e9"
  expect "{Refusal.bad_contour(3)}".starts_with("contour 3 has to keep its coordinates")
}

test "a repeat multiple that's out of range has its own refusal" {
  repeat_multiple = each(0, -2, 1001, Int.min_value(), Int.max_value())
  expect fit([], dashes, Options { repeat_multiple }) fails :bad_repeat_multiple
  expect "{Refusal.bad_repeat_multiple}" == "repeat_multiple has to be from 1 to 1000"
  expect fit([], dashes, Options { repeat_multiple: each(1, 1000) }).pieces.is_empty()
}
