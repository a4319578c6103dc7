// Checks what `repeat_multiple` changes, and what it leaves alone.

import borders { Contour, Layout, Motif, Options, Pattern, Piece, Point, Problem, Role, fit, point }
import ./answers { is_clean }
import ./figures { cut_box, dashes, line, rosette, through }
import ./samples { Drawing, Style, distance }

const even = Options { repeat_multiple: 2 }

fn box(width: F64, height: F64) -> Contour { Contour.rectangle(0.0, 0.0, width, height) }

fn counts(layout: Layout) -> List<Int> { layout.stretches.map(stretch => stretch.repeats) }

// Whether the stretches have these numbers of repeats, in order, and these scales to two places.
fn holds(layout: Layout, expected: [(Int, F64)]) -> Bool {
  layout.stretches.map(stretch => (stretch.repeats, stretch.scale.round_to(2))) == expected
}

// Each stretch's length to two places, and its number of repeats, from the shortest up.
fn counts_by_length(layout: Layout) -> List<(F64, Int)> {
  layout.stretches
    .map(stretch => (stretch.length.round_to(2), stretch.repeats))
    .sorted_by(one => one)
}

fn has_pieces(layout: Layout, name: Str, places: [(F64, F64)]) -> Bool {
  places.all(((x, y)) => {
    layout.pieces.any(piece => piece.name == name and distance(piece.position, point(x, y)) < 0.01)
  })
}

const middles: List<(F64, F64)> = [(55.0, 0.0), (110.0, 35.0), (55.0, 70.0), (0.0, 35.0)]

test "a box gets a dash at the middle of each side" {
  expect counts(fit([box(110.0, 70.0)], dashes)) == [11, 7, 11, 7]

  layout = fit([box(110.0, 70.0)], dashes, even)
  expect holds(layout, [(12, 0.92), (8, 0.88), (12, 0.92), (8, 0.88)])
  expect has_pieces(layout, "dash", middles) and is_clean(layout)
}

test "a multiple that's within the limits beats a nearer one that isn't" {
  (min_scale, side) = each((0.9, (12, 0.92)), (0.95, (10, 1.1)))
  layout = fit([box(110.0, 110.0)], Pattern { ..dashes, min_scale }, even)
  expect holds(layout, [side, side, side, side]) and is_clean(layout)
}

test "a box whose counts are even already doesn't change" {
  layout = fit([box(100.0, 60.0)], dashes, even)
  expect layout == fit([box(100.0, 60.0)], dashes) and is_clean(layout)
}

test "a box gets an ornament at the middle of each side" {
  pattern = Pattern { ..Pattern.dotted(4.0, 6.0), corner: rosette }
  layout = fit([box(110.0, 70.0)], pattern, even)
  expect holds(layout, [(10, 1.1), (6, 1.17), (10, 1.1), (6, 1.17)])
  expect has_pieces(layout, "dot", middles) and is_clean(layout)
}

test "a ring's quarters are alike" {
  ring = Contour.circle(point(0.0, 0.0), 40.0)
  expect counts(fit([ring], dashes)) == [25]

  layout = fit([ring], dashes, Options { repeat_multiple: each(4, 12) })
  expect holds(layout, [(24, 1.05)]) and is_clean(layout)
  expect has_pieces(layout, "dash", [(40.0, 0.0), (0.0, 40.0), (-40.0, 0.0), (0.0, -40.0)])
}

test "an open line gets a dash at its middle" {
  expect counts(fit([line(Point.zero(), point(96.0, 0.0))], dashes)) == [9]

  (repeat_multiple, expected) = each((2, (10, 0.91)), (4, (8, 1.12)))
  layout = fit([line(Point.zero(), point(96.0, 0.0))], dashes, Options { repeat_multiple })
  expect holds(layout, [expected])
  expect has_pieces(layout, "dash", [(48.0, 0.0)]) and is_clean(layout)
}

test "the middle dash is off center on a side between an end and a corner" {
  layout = fit([through([(0.0, 0.0), (100.0, 0.0), (100.0, 100.0)])], dashes, even)
  expect holds(layout, [(10, 0.97), (10, 0.97)])
  expect has_pieces(layout, "dash", [(51.46, 0.0)]) and is_clean(layout)
}

test "two rooms keep their corners and junctions, and their shared wall is even too" {
  layout = fit([box(70.0, 50.0), Contour.rectangle(70.0, 0.0, 90.0, 50.0)], dashes, even)
  expect counts_by_length(layout)
    == [(50.0, 6), (50.0, 6), (50.0, 6), (70.0, 8), (70.0, 8), (90.0, 10), (90.0, 10)]

  corners = layout.pieces.filter(piece => piece.role is :corner(_))
  junctions = layout.pieces.filter(piece => piece.role is :junction(_))
  expect corners.map(piece => (piece.position.x, piece.position.y)).sorted_by(at => at)
    == [(0.0, 0.0), (0.0, 50.0), (160.0, 0.0), (160.0, 50.0)]
  expect junctions.map(piece => piece.position) == [point(70.0, 0.0), point(70.0, 50.0)]
  expect is_clean(layout)
}

test "a cut box keeps a corner in the middle of each cut" {
  layout = fit([cut_box(10.0)], dashes, Options { ..even, corner_size: 20.0 })
  expect counts_by_length(layout) == [(54.14, 6), (54.14, 6), (94.14, 10), (94.14, 10)]

  corners = layout.pieces.filter(piece => piece.role is :corner(_))
  expect corners.map(piece => (piece.position.x.round_to(2), piece.position.y.round_to(2)))
    == [(95.0, 5.0), (95.0, 55.0), (5.0, 55.0), (5.0, 5.0)]
  expect is_clean(layout)
}

test "a side that no count fits gets the nearest multiple, and is still reported" {
  exact = Pattern { ..dashes, min_scale: 1.0, max_scale: 1.0 }
  (options, side, problem) =
    each((Options {}, (5, 1.04), Problem.stretched), (even, (6, 0.87), Problem.squeezed))
  layout = fit([box(52.0, 52.0)], exact, options)
  expect holds(layout, [side, side, side, side]) and layout.dropped.is_empty()
  expect layout.stretches.all(stretch => stretch.problem == problem)
}

test "a line that's too short for a repeat is as it was" {
  layout = fit([line(Point.zero(), point(8.0, 0.0))], dashes, even)
  expect layout == fit([line(Point.zero(), point(8.0, 0.0))], dashes) and layout.dropped.is_empty()
  expect layout.problems() is [stretch] and stretch.repeats == 0 and stretch.problem == :too_short
}

test "a side keeps a count that's within the limits, if no multiple is" {
  layout = fit([box(110.0, 10.0)], dashes, even)
  expect holds(layout, [(12, 0.92), (1, 1.0), (12, 0.92), (1, 1.0)]) and is_clean(layout)
}

test "a side keeps its count and its corners, if a multiple's ornaments would overlap" {
  layout = fit([box(100.0, 15.0)], Pattern.dotted(8.0, 2.0), even)
  expect holds(layout, [(10, 1.0), (1, 3.5), (10, 1.0), (1, 3.5)]) and layout.dropped.is_empty()
  expect layout.problems().map(stretch => stretch.problem) == [:stretched, :stretched]
}

// Where the corners, ends and junctions are, each with its role and the name of its piece. A
// junction's angles are left out, since on a curve they depend on how long its dash is.
fn landmarks(layout: Layout) -> List<(Point, Text)> {
  var found = List<(Point, Text)>()
  for stretch in layout.stretches {
    last = stretch.spans[stretch.spans.size - 1]
    for (at, span) in [(stretch.start, stretch.spans[0]), (stretch.end, last)] {
      found.push((at, span.piece.map(index => describe(layout.pieces[index])) else "blank"))
    }
  }

  found + layout.dropped.map(dropped => (dropped.position, describe_role(dropped.role)))
}

fn describe(piece: Piece) -> Text { "{piece.name} {describe_role(piece.role)}" }

fn describe_role(role: Role) -> Text {
  if role is :junction(arms) { "junction of {arms.size}" } else { "{role}" }
}

test "only counts and spacing change, and no more is reported" (drawing: Drawing, style: Style) {
  (paths, pattern) = (drawing.paths(), style.pattern())
  (repeat_multiple, corner_size) = each<(Int, F64?)>((2, none), (3, 50.0), (12, none))
  plain = fit(paths, pattern, Options { corner_size })
  layout = fit(paths, pattern, Options { corner_size, repeat_multiple })
  expect landmarks(layout) == landmarks(plain)
  for index, stretch in layout.stretches {
    before = plain.stretches[index]
    expect stretch.length == before.length
    expect (stretch.problem is none) == (before.problem is none)
    if before.repeats % repeat_multiple == 0 or stretch.repeats % repeat_multiple != 0 {
      expect stretch.repeats == before.repeats and stretch.problem == before.problem
      expect stretch.spans.map(span => span.length) == before.spans.map(span => span.length)
    }
  }
}

test "the largest multiple can squeeze the smallest pattern to nothing" {
  exact = Pattern { ..Pattern.dashed(3e-6, 2e-6), min_scale: 1.0, max_scale: 1.0 }
  layout = fit([line(Point.zero(), point(2e-5, 0.0))], exact, Options { repeat_multiple: 1000 })
  expect layout.problems() is [stretch] and stretch.repeats == 1000 and stretch.problem == :squeezed
  expect layout.pieces.all(piece => piece.position.x.is_finite() and piece.angle == 0.0)
}

test "the largest multiple can nearly double the count on the longest path" {
  coil = Contour.polyline(List.filled_by(1000, i => point(F64(i) * 1e5, F64(i % 2) * 1e9)))
  pattern = Pattern { ..Pattern.dashed(5e8, 4.9e8), min_scale: 0.5, max_scale: 1.0 }
  options = Options { corner_angle: 180.0 }
  expect counts(fit([coil], pattern, options)) == [1009]
  expect holds(fit([coil], pattern, Options { ..options, repeat_multiple: 1000 }), [(2000, 0.5)])
}
