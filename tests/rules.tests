// Checks the rules in NOTES.md on generated drawings, using only what a caller can see.

import borders { Contour, Motif, Options, Pattern, fit, point }
import ./curves { curves_of }
import ./figures { dashes }
import ./samples { Drawing, Spot, Style, Zoom, distance_to_line, length_of, motif_of }

fn each_options() -> Options {
  each(Options {}, Options { corner_size: 50.0 }, Options { repeat_multiple: 4 })
}

test "every stretch is whole repeats that add up to its length" (drawing: Drawing, style: Style) {
  pattern = style.pattern()
  layout = fit(drawing.paths(), pattern, each_options())
  for stretch in layout.stretches {
    expect stretch.spans.all(span => span.length >= 0.0)
    expect stretch.spans.sum(span => span.length).is_near(stretch.length, 1e-9)
    expect (stretch.repeats == 0) == (stretch.problem == :too_short)

    var expected = List<Text?>()
    for _ in 0..stretch.repeats {
      for step in pattern.repeat { expected.extend([some(step.motif.name), none]) }
    }

    names = stretch.spans.map(span => span.piece.map(index => layout.pieces[index].name))
    inner = names[1..names.size - 1]
    expect if stretch.repeats == 0 { inner == [none] } else { inner == expected[1..] }
  }
}

test "a piece covers its length, and a rigid one keeps its own" (drawing: Drawing, style: Style) {
  pattern = style.pattern()
  layout = fit(drawing.paths(), pattern, each_options())
  var spanned = List.filled(layout.pieces.size, 0.0), overhangs = Set<Int>()
  for stretch in layout.stretches {
    for span in stretch.spans {
      index = span.piece else continue
      spanned[index] += span.length
      if stretch.problem == :too_short { overhangs.add(index) }
    }
  }

  for index, piece in layout.pieces {
    motif = motif_of(piece, pattern)
    expect not motif.is_rigid or piece.length == motif.length
    expect piece.lines.sum(line => length_of(line)).is_near(spanned[index], 1e-5)
    expect distance_to_line(piece.position, piece.lines[0]) < 1e-5
    expect piece.angle.abs() <= 180.0
    if not (motif.is_rigid and overhangs.has(index)) {
      expect length_of(piece.lines[0]).is_near(piece.length, 1e-5)
    }
  }
}

test "stretches start and stop on the right piece" (drawing: Drawing, style: Style) {
  pattern = style.pattern()
  layout = fit(drawing.paths(), pattern, each_options())
  for stretch in layout.stretches {
    last = stretch.spans[stretch.spans.size - 1]
    for (at, span) in [(stretch.start, stretch.spans[0]), (stretch.end, last)] {
      index = span.piece else {
        expect layout.dropped.any(
          dropped => dropped.position == at and dropped.role is not :corner(_)
        )
        continue
      }

      piece = layout.pieces[index]
      special = match piece.role {
        :repeat => none
        :corner(_) => pattern.corner
        :end => pattern.end
        :junction(_) => pattern.junction
      }

      expect piece.name == (special else pattern.repeat[0].motif).name
      expect if piece.role == :end { piece.lines[0].has(at) } else { piece.position == at }
      if piece.role is :corner(_) { expect stretch.repeats >= 1 }
    }
  }
}

test "a stretch that isn't reported is within the limits" (drawing: Drawing, style: Style) {
  pattern = style.pattern()
  layout = fit(drawing.paths(), pattern, each_options())
  for stretch in layout.stretches {
    if stretch.problem == :too_short { continue }
    expect (stretch.problem == :squeezed) == (stretch.scale < pattern.min_scale)
    expect (stretch.problem == :stretched) == (stretch.scale > pattern.max_scale)
    if stretch.problem is not none { continue }

    for i in 1..stretch.spans.size - 1 {
      step = pattern.repeat[i / 2 % pattern.repeat.size]
      asked = if i % 2 == 0 { step.motif.length } else { step.gap }
      given = stretch.spans[i].length
      expect asked * pattern.min_scale - 1e-6 <= given <= asked * pattern.max_scale + 1e-6
    }
  }
}

test "drawing everything again changes nothing" (drawing: Drawing, style: Style) {
  paths = drawing.paths()
  (pattern, options) = (style.pattern(), each_options())
  expect fit(paths + paths.reversed(), pattern, options) == fit(paths, pattern, options)
}

// Without gaps, the pieces show all that's drawn. The tolerance is fine enough that no two lines on
// the grid count as one unless they really overlap.
test "straight paths are covered once, and nothing else is" (
  strokes: List<(Spot, Spot)>,
  zoom: Zoom,
) {
  drawing = Drawing { shapes: [], zoom }
  lines = strokes.first_items(6).map(((a, b)) => [drawing.at(a), drawing.at(b)])
  paths = lines.map(line => Contour.polyline(line))
  layout = fit(paths, Pattern.dashed(4.0, 0.0), Options { tolerance: 1e-6 })
  inked = layout.pieces.flat_map(piece => piece.lines)
  for ink in inked {
    expect ink.all(at => lines.any(line => distance_to_line(at, line) < 1e-5))
  }

  // Each line is cut into steps. A step counts in full only for the first line that has it.
  var total = 0.0
  for index, line in lines {
    if line[0] == line[1] { continue }
    for step in 0..60 {
      at = line[0].mix(line[1], (F64(step) + 0.37) / 60.0)
      expect inked.any(ink => distance_to_line(at, ink) < 1e-5)
      if not lines[..index].any(earlier => distance_to_line(at, earlier) < 1e-9) {
        total += length_of(line) / 60.0
      }
    }
  }

  expect inked.sum(ink => length_of(ink)).is_near(total, 1e-4)
}

// The claims on `fit` cover the calls that return, so this looks for a panic. Patterns are kept to
// the drawing's own size, since nothing limits the number of pieces.
test "the smallest and largest drawings are laid out" (drawing: Drawing, style: Style) {
  (size, shift) = each((1e-6, 0.0), (1e-3, 9.9e8), (1.0, -9.9e8), (5e6, 0.0))
  (min_scale, max_scale) = each((0.0, 1e9), (1.0, 1.0))
  usual = style.pattern()
  pattern = Pattern {
    repeat: usual.repeat.map(step => resized(step.motif, size).then_gap(step.gap * size)),
    min_scale,
    max_scale,
    corner: usual.corner.map(motif => resized(motif, size)),
    end: usual.end.map(motif => resized(motif, size)),
    junction: usual.junction.map(motif => resized(motif, size)),
  }

  paths = drawing.straight_paths().map(path => {
    points = curves_of([path]).flat_map(curve => [curve.start, curve.at(1.0)])
    Contour.polyline(points.map(at => at * size + point(shift, shift)))
  })

  options = each(Options {}, Options { corner_size: 1e9 }, Options { repeat_multiple: 12 })
  for piece in fit(paths, pattern, options).pieces {
    expect [piece.position.x, piece.position.y, piece.angle, piece.length].all(x => x.is_finite())
  }
}

fn resized(motif: Motif, size: F64) -> Motif { Motif { ..motif, length: motif.length * size } }

type Sides = Int where 3 <= it <= 12

test "a regular polygon keeps every corner if its sides have room" (
  sides: Sides,
  side: u8,
  turn: u8,
) {
  length = 7.6 + F64(side)
  radius = length / 2.0 / (180.0 / F64(sides)).to_radians().sin()
  vertices = List.filled_by(sides, i => {
    angle = (F64(turn) + 360.0 * F64(i) / F64(sides)).to_radians()
    point(angle.cos(), angle.sin()) * radius
  })

  layout = fit([Contour.polygon(vertices)], dashes)
  corners = layout.pieces.filter(piece => piece.role is :corner(_))
  expect corners.map(piece => piece.position) == vertices
  expect layout.dropped.is_empty()
}
