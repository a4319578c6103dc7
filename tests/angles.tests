// Checks which way each piece points, by the rules in NOTES.md.

import borders { Layout, Motif, Options, Pattern, Piece, Point, fit }
import ./curves { curves_of, exits, passes }
import ./samples { Drawing, Style, degrees_of, direction, distance, is_same_angle, length_of }

// Positions are rounded to a half-millionth, so a very short piece's angle is less exact.
const margin = 0.01

// The direction from a line's start to its end, unless those are too close to tell.
fn chord(line: [Point]) -> Point? {
  way = line[line.size - 1] - line[0]
  if way.length() > 0.01 { way.normalize() } else { none }
}

fn is_along(angle: F64, way: Point?) -> Bool {
  is_same_angle(angle, degrees_of(way else return true), margin)
}

// A piece's line, cut where it passes the piece's position.
fn halves(piece: Piece) -> (List<Point>, List<Point>) {
  line = piece.lines[0]
  at = line.find(piece.position)
    else panic("a piece that joins stretches has its place on its line")
  (copy line[..at + 1], copy line[at..])
}

fn middle_of(line: [Point]) -> Point {
  var left = length_of(line) / 2.0
  for i in 1..line.size {
    edge = distance(line[i - 1], line[i])
    if left < edge { return line[i - 1].mix(line[i], left / edge) }
    left -= edge
  }

  line[0]
}

test "a piece within a stretch is centered on its line, and lies along its chord" (
  drawing: Drawing,
  style: Style,
) {
  layout = fit(drawing.paths(), style.pattern())
  for stretch in layout.stretches {
    var behind = stretch.start, between = stretch.spans[0].length
    for span in stretch.spans[1..stretch.spans.size - 1] {
      index = span.piece else {
        between += span.length
        continue
      }

      piece = layout.pieces[index]
      expect piece.role == :repeat and piece.lines.size == 1

      line = piece.lines[0]
      expect distance(piece.position, middle_of(line)) < 1e-5
      expect is_along(piece.angle, chord(line))

      // It runs the same way as the stretch, and starts no further on than the spans say.
      expect distance(behind, line[0]) < between + 1e-5
      (behind, between) = (line[line.size - 1], 0.0)
    }

    last = stretch.spans[stretch.spans.size - 1]
    expect distance(behind, stretch.end) < between + last.length + 1e-5
  }
}

test "a special end piece faces outward, and any other follows the path" (
  drawing: Drawing,
  style: Style,
) {
  layout = fit(drawing.paths(), style.pattern())
  for stretch in layout.stretches {
    last = stretch.spans[stretch.spans.size - 1]
    for (at, span, is_start) in [
      (stretch.start, stretch.spans[0], true),
      (stretch.end, last, false),
    ] {
      piece = layout.pieces[span.piece else continue]
      if piece.role != :end { continue }

      line = piece.lines[0]
      expect at == if is_start and style.end is none { line[0] } else { line[line.size - 1] }
      expect distance(piece.position, middle_of(line)) < 1e-5
      expect is_along(piece.angle, chord(line))
    }
  }
}

test "a seam's piece is halfway between its two halves" (drawing: Drawing, style: Style) {
  layout = fit(drawing.paths(), style.pattern())
  for stretch in layout.stretches {
    piece = layout.pieces[stretch.spans[0].piece else continue]
    if piece.role != :repeat { continue }

    expect stretch.spans[stretch.spans.size - 1].piece == stretch.spans[0].piece
    (before, after) = halves(piece)
    (way_in, way_out) = (chord(before) else continue, chord(after) else continue)
    expect is_along(piece.angle, chord([Point.zero(), way_in + way_out]))
  }
}

test "a junction's piece points along the arm that follows its widest opening" (
  drawing: Drawing,
  style: Style,
) {
  for piece in fit(drawing.paths(), style.pattern()).pieces {
    :junction(angles) = piece.role else continue
    expect angles.size >= 3 and angles.size == piece.lines.size + 1 and piece.angle == angles[0]

    // The arms go around once, and the opening that closes the circle is the widest.
    turns = angles.map(angle => (angle - angles[0]).floor_mod(360.0))
    widest = 360.0 - turns[turns.size - 1]
    for i in 1..turns.size { expect -1e-9 <= turns[i] - turns[i - 1] <= widest + 0.001 }

    // The first line comes in along the last arm, and leaves along the first.
    (before, after) = halves(piece)
    for i, arm in [after] + piece.lines[1..] + [before.reversed()] {
      expect arm[0] == piece.position and is_along(angles[i], chord(arm))
    }
  }
}

// With these, each bend on the grid is far enough from the next to be judged alone.
const exact = Options { tolerance: 1e-5, corner_reach: 4e-4 }

test "a corner's piece is halfway between the directions in and out" (
  drawing: Drawing,
  style: Style,
) {
  paths = drawing.straight_paths()
  curves = curves_of(paths)
  for piece in fit(paths, style.pattern(), exact).pieces {
    :corner(turn) = piece.role else continue
    way_in = direction(piece.angle - turn / 2.0)
    way_out = direction(piece.angle + turn / 2.0)
    sides = exits(curves, piece.position, 1e-4).map(exit => (exit - piece.position) / 1e-4)
    expect sides.size == 2 and turn.abs() < 180.0
    expect [-way_in, way_out].all(way => sides.any(side => distance(side, way) < 0.01))

    // The way out is the way that its line goes on.
    (_, after) = halves(piece)
    expect is_along(degrees_of(way_out), chord(after[..min(2, after.size)]))
  }
}

test "a dot with no length points along the path" (drawing: Drawing) {
  curves = curves_of(drawing.straight_paths())
  for piece in fit(drawing.straight_paths(), Pattern.dotted(0.0, 1.3), exact).pieces {
    ways = passes(curves, piece.position, 1e-5).map(pass => pass.curve.heading(pass.t))
    angles = match piece.role {
      :corner(_) => []
      :junction(arms) => arms
      :repeat | :end => [piece.angle]
    }

    expect angles.all(angle => ways.any(way => way.cross(direction(angle)).abs() < 1e-6))
  }
}

// The edges of each chain between two ends or junctions, in the direction that its pieces have.
fn chains_of(layout: Layout) -> List<List<[Point; 2]>> {
  var chains = List<List<[Point; 2]>>(), corner: Int? = none
  for stretch in layout.stretches {
    if corner is none or stretch.spans[0].piece != corner { chains.push([]) }
    corner = none
    for span in stretch.spans {
      index = span.piece else continue
      piece = layout.pieces[index]
      corner = if piece.role is :corner(_) { index } else { none }
      line = piece.lines[0]
      for i in 1..line.size {
        if chord(line[i - 1..i + 1]) is not none {
          chains[chains.size - 1].push([line[i - 1], line[i]])
        }
      }
    }
  }

  chains
}

test "a chain follows the direction of the first path that drew any of it" (drawing: Drawing) {
  // All of a chain is then covered by pieces of its own. The zoom makes every edge long enough to
  // have a direction.
  pattern = Pattern { ..Pattern.dashed(9.0, 0.0), junction: Motif.ornament("pin", 0.0) }
  paths = Drawing { ..drawing, zoom: 12 }.straight_paths()
  curves = curves_of(paths)
  for chain in chains_of(fit(paths, pattern, exact)) {
    var drawn = List<(Int, F64)>()
    for [a, b] in chain {
      first = curves.find_where(curve => not passes([curve], a.mix(b, 0.5), 1e-6).is_empty())
      index = first else panic("an edge is on no path")
      drawn.push((index, curves[index].heading(0.5).dot(b - a)))
    }

    if drawn.min_by(edge => edge.0) is some((_, agreement)) { expect agreement > 0.0 }
  }
}
