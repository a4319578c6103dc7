import ./contours { Contour }
import ./geometry { Point, point, rotated }
import ./meshes { tolerance }
import /tests/figures { through }

fn closed_mesh(contours: [Contour]) -> Mesh {
  var mesh = meshes.welded(contours).mesh
  close(edit mesh, tolerance)
  mesh
}

// Each loop adds one more edge than it does points.
fn Mesh.extra_edges(self) -> Int {
  @edges.size - @edges_at().count(edges => not edges.is_empty())
}

test "a spoke that stops near a shared arc doesn't split its two copies" {
  radius = 6.0
  circle = Contour.circle(Point.zero(), radius)
  arc = Contour {
    start: rotated(point(radius, 0.0), F64(each(0..9)) / 2.0),
    segments: [:arc(Point.zero(), each(7.0, 30.0))],
  }

  // The circle has a point at every 4.5 degrees.
  tip = rotated(point(radius + F64(each(-16..=12)) / 1000.0, 0.0), each(4.5, 5.5, 6.75, 9.03))
  mesh = closed_mesh([Contour.polyline([Point.zero(), tip]), circle, arc])
  is_joined = mesh.edges_at().any(edges => edges.size > 2)
  expect mesh.extra_edges() == if is_joined { 0 } else { -1 }
}

test "a sliver is closed in the direction that it was first drawn" {
  bowed = through([(9.0, 0.0), (6.0, 0.015), (3.0, 0.015), (0.0, 0.0)])
  mesh = closed_mesh([through([(-1.0, 0.0), (0.0, 0.0), (9.0, 0.0)]), bowed])
  expect mesh.edges.map(edge => mesh.points[edge.to].x) == [0.0, 3.0, 6.0, 9.0]
}

test "two slivers that lie side by side are both closed" {
  straight = through([(-1.0, 0.0), (0.0, 0.0), (9.0, 0.0)])
  bowed = through([(0.0, 0.0), (6.0, 0.015), (9.0, 0.0)])
  further = through([(0.0, 0.0), (3.0, 0.023), (6.0, 0.015)])
  expect closed_mesh([straight, bowed, further]).extra_edges() == -1
}

test "a gap of more than two tolerances stays open" {
  bowed = through([(0.0, 0.0), (4.0, 0.021), (9.0, 0.0)])
  expect closed_mesh([through([(-1.0, 0.0), (0.0, 0.0), (9.0, 0.0)]), bowed]).extra_edges() == 0
}

test "a sliver is closed though a branch leaves it at a shallow angle" {
  branch = through([(3.0, 0.012), (8.0, 0.019), (20.0, 0.3)])
  bowed = through([(0.0, 0.0), (3.0, 0.012), (9.0, 0.0)])
  straight = through([(-1.0, 0.0), (0.0, 0.0), (9.0, 0.0)])
  expect closed_mesh([branch, bowed, straight]).extra_edges() == -1
}

test "a thin loop that meets nothing stays a loop" {
  thin = through([(0.0, 0.0), (4.0, 0.015), (9.0, 0.0), (0.0, 0.0)])
  expect closed_mesh([thin]).extra_edges() == 0
}
