// Checks that ends, junctions and corners are where the exact curves have them, and nowhere else.

import borders { Layout, Options, Pattern, Point, Role, fit }
import ./curves { Curve, curves_of, exits, landmarks, passes }
import ./figures { dashes }
import ./samples { Drawing, Style, distance }

// An end, a junction or a corner, whether it got a piece or was dropped.
data Feature { role: Role, position: Point }

fn features_of(layout: Layout) -> List<Feature> {
  var features = layout.dropped.map(entry => Feature { role: entry.role, position: entry.position })
  for piece in layout.pieces {
    if piece.role is :corner(_) | :junction(_) {
      features.push(Feature { role: piece.role, position: piece.position })
    }
  }

  // An end's piece lies inside it, so the stretch says where it is.
  for stretch in layout.stretches {
    last = stretch.spans[stretch.spans.size - 1]
    for (position, span) in [(stretch.start, stretch.spans[0]), (stretch.end, last)] {
      if span.piece is some(index) and layout.pieces[index].role == :end {
        features.push(Feature { role: :end, position })
      }
    }
  }

  features
}

fn Feature.arms(self) -> Int {
  match @role {
    :end => 1
    :repeat | :corner(_) => 2
    :junction(angles) => angles.size
  }
}

// No two lines on the grid come this close unless they meet.
const fine = 1e-5

test "straight paths have just the ends and junctions that their lines make" (
  drawing: Drawing,
  style: Style,
) {
  paths = drawing.straight_paths()
  curves = curves_of(paths)
  layout = fit(paths, style.pattern(), Options { tolerance: fine })
  nodes = features_of(layout).filter(feature => feature.role is not :corner(_))
  var expected = 0
  for at in landmarks(curves) {
    arms = exits(curves, at, 10.0 * fine).size
    if arms == 2 { continue }
    expected += 1
    expect nodes.any(node => distance(node.position, at) < fine and node.arms() == arms)
  }

  expect nodes.size == expected
  expect layout.pieces.count(piece => piece.role == :end)
    == nodes.count(node => node.role == :end) - layout.dropped.count(entry => entry.role == :end)
}

// With this reach, each bend on the grid is far enough from the next to be judged alone.
const short_reach = Options { tolerance: fine, corner_reach: 4e-4 }

test "straight paths have a corner at each bend of 25 degrees or more" (
  drawing: Drawing,
  style: Style,
) {
  paths = drawing.straight_paths()
  curves = curves_of(paths)
  corners = features_of(fit(paths, style.pattern(), short_reach))
    .filter(feature => feature.role is :corner(_))
  var expected = 0
  for at in landmarks(curves) {
    [a, b] = exits(curves, at, 10.0 * fine) else continue
    turn = (at - a).cross(b - at).atan2((at - a).dot(b - at)).to_degrees().abs()
    if turn < 25.0 { continue }
    expected += 1
    expect corners.any(corner => {
      distance(corner.position, at) < fine
        and corner.role is :corner(found)
        and found.abs().is_near(turn, 0.5)
    })
  }

  expect corners.size == expected
}

// The default tolerance, for the dashes.
const tolerance = 0.01

// The arms at a place, if they're well apart and nothing else is near enough to be joined to them.
fn clear_arms(curves: [Curve], at: Point) -> List<Point>? {
  arms = exits(curves, at, 0.2)
  is_clear = passes(curves, at, 0.4).all(pass => pass.distance < 1e-8 and pass.leaves_gently(0.4))
    and arms.all(a => arms.count(b => distance(a, b) < 0.1) == 1)
  if is_clear { arms } else { none }
}

test "curves that stop or cross cleanly have one end or junction there" (drawing: Drawing) {
  curves = curves_of(drawing.paths())
  nodes = features_of(fit(drawing.paths(), dashes)).filter(feature => feature.arms() != 2)
  for at in landmarks(curves) {
    arms = clear_arms(curves, at) else continue
    near = nodes.filter(node => distance(node.position, at) < 0.2)
    expect near.map(node => node.arms()) == if arms.size == 2 { [] } else { [arms.size] }
    expect near.all(node => distance(node.position, at) <= 4.0 * tolerance)
  }
}

test "curves have no junction unless they branch, and no end unless they stop or turn back" (
  drawing: Drawing,
) {
  curves = curves_of(drawing.paths())
  for node in features_of(fit(drawing.paths(), dashes)) {
    if node.role is :corner(_) { continue }

    at = node.position
    radii = [1.0, 2.0, 4.0, 8.0].map(size => size * tolerance)
    if node.role is :junction(_) {
      expect radii.any(radius => exits(curves, at, radius).size >= 3)
      continue
    }

    expect curves.any(curve => {
      stops = [0.0, 1.0].any(t => distance(curve.at(t), at) <= tolerance)

      // The two sides of a cusp leave a little apart.
      stops or radii.any(radius => {
        ring = exits([curve], at, radius)
        ring.first() is some(a) and ring.all(b => distance(a, b) <= radius)
      })
    })
  }
}
