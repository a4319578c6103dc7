// Lays out drawings that are too big for the tests. Comparing every pair of their edges would take
// hours.

import borders { Contour, Options, Pattern, Point, Segment, point }

const side = 200

fn check(what: Str, found: Int, expected: Int) {
  if found != expected {
    panic("there are {found} {what}, and there should be {expected}")
  }
}

fn grid_of_cells() {
  cells = List.filled_by(side * side, i => {
    Contour.rectangle(F64(i % side) * 30.0, F64(i / side) * 20.0, 30.0, 20.0)
  })

  layout = borders.fit(cells, Pattern.dashed(6.0, 4.0))
  walls = side * (side + 1)
  check("stretches", layout.stretches.size, 2 * walls)

  // There's a dash at each vertex, two more along each wide wall, and one along each narrow one.
  check("dashes", layout.pieces.size, (side + 1) * (side + 1) + 3 * walls)
  check("problems", layout.problems().size, 0)
}

// No count is within these limits, so every wall is squeezed to the multiple.
fn grid_at_the_largest_multiple() {
  across = side / 10
  cells = List.filled_by(across * across, i => {
    Contour.rectangle(F64(i % across) * 52.0, F64(i / across) * 52.0, 52.0, 52.0)
  })

  exact = Pattern { ..Pattern.dashed(6.0, 4.0), min_scale: 1.0, max_scale: 1.0 }
  layout = borders.fit(cells, exact, Options { repeat_multiple: 1000 })
  walls = 2 * across * (across + 1)
  check("dashes", layout.pieces.size, (across + 1) * (across + 1) + 999 * walls)
  check("problems", layout.problems().size, walls)
}

// At the default tolerance, this circle has some 300,000 edges.
fn circle_at_the_edge_of_the_range() {
  layout = borders.fit([Contour.circle(point(9e8, -9e8), 1e8)], Pattern.dotted(2e3, 8e3))
  check("stretches", layout.stretches.size, 1)
  check("dots", layout.pieces.size, 62_832)
}

fn sheet_of_labels() {
  labels = List.filled_by(side * side / 4, i => {
    at = point(F64(i % side) * 50.0, F64(i / side) * 50.0)
    var segments = List<Segment>()
    for way in [point(1.0, 0.0), point(0.0, 1.0), point(-1.0, 0.0), point(0.0, -1.0)] {
      center = at + (way - way.perpendicular()) * 12.0
      segments.extend([:line(center - way.perpendicular() * 8.0), :arc(center, 90.0)])
    }

    Contour { start: at + point(-12.0, -20.0), segments }
  })

  layout = borders.fit(labels, Pattern.dashed(6.0, 4.0), Options { corner_size: 20.0 })
  check("corners", layout.pieces.count(piece => piece.role is :corner(_)), 4 * labels.size)
}

// One loop, each of whose teeth has a cut at its tip and its root.
fn long_outline_of_cuts() {
  teeth = side * side
  top = List.filled_by(4 * teeth, i => {
    point(F64(i / 4) * 70.0 + [0.0, 5.0, 35.0, 40.0][i % 4], if i % 4 < 2 { 0.0 } else { 20.0 })
  })

  outline = Contour.polygon(top + [top[top.size - 1] + point(0.0, 90.0), point(0.0, 110.0)])
  layout = borders.fit([outline], Pattern.dashed(6.0, 4.0), Options { corner_size: 20.0 })

  // The last tip isn't a cut, since its ends turn opposite ways.
  check("stretches", layout.stretches.size, 2 * teeth + 2)
  check("dropped corners", layout.dropped.size, 1)
}

// Each coin touches its four neighbors, and a rule runs through each row of those contacts.
fn sheet_of_coins() {
  across = side / 4
  coins = List.filled_by(across * across, i => {
    Contour.circle(point(F64(i % across), F64(i / across)) * 50.0, 25.0)
  })

  rules = List.filled_by(across, row => {
    Contour.polyline([point(-40.0, F64(row) * 50.0), point(F64(across) * 50.0, F64(row) * 50.0)])
  })

  layout = borders.fit(coins + rules, Pattern.dashed(6.0, 4.0))
  junctions = layout.pieces.count(piece => piece.role is :junction(_))
  check("junctions", junctions, 2 * across * across)
  check("dropped junctions", layout.dropped.size, 0)
}

fn hub_of_curves() {
  count = 90
  spokes = List.filled_by(count, i => {
    angle = (4.0 * F64(i)).to_radians()
    tip = point(angle.cos(), angle.sin()) * 1e4
    Contour {
      start: Point.zero(),
      segments: [:cubic(Point.zero(), tip, tip + tip.perpendicular())],
    }
  })

  check("stretches", borders.fit(spokes, Pattern.dashed(6.0, 4.0)).stretches.size, count)
}

fn main() {
  grid_of_cells()
  grid_at_the_largest_multiple()
  circle_at_the_edge_of_the_range()
  sheet_of_labels()
  long_outline_of_cuts()
  sheet_of_coins()
  hub_of_curves()
}
