// Lays out drawings that are too big for the tests. Comparing every pair of their edges would take
// hours.

import borders { Contour, Pattern, point }

const side = 200

fn check(what: Str, found: Int, expected: Int) {
  if found != expected {
    panic("there are {found} {what}, and there should be {expected}")
  }
}

fn grid_of_cells() {
  cells = List.filled_by(side * side, i => {
    Contour.rectangle(F64(i % side) * 30.0, F64(i / side) * 20.0, 30.0, 20.0)
  })

  layout = borders.fit(cells, Pattern.dashed(6.0, 4.0))
  walls = side * (side + 1)
  check("stretches", layout.stretches.size, 2 * walls)

  // There's a dash at each vertex, two more along each wide wall, and one along each narrow one.
  check("dashes", layout.pieces.size, (side + 1) * (side + 1) + 3 * walls)
  check("problems", layout.problems().size, 0)
}

// At the default tolerance, this circle has some 300,000 edges.
fn circle_at_the_edge_of_the_range() {
  layout = borders.fit([Contour.circle(point(9e8, -9e8), 1e8)], Pattern.dotted(2e3, 8e3))
  check("stretches", layout.stretches.size, 1)
  check("dots", layout.pieces.size, 62_832)
}

fn main() {
  grid_of_cells()
  circle_at_the_edge_of_the_range()
}
