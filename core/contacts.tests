import ./contours { Contour }
import ./geometry { point, rotated }
import ./meshes
import /tests/figures { line }

// The ends and junctions, as their positions and how many edges meet there.
fn nodes_of(contours: [Contour]) -> List<(Point, Int)> {
  var mesh = meshes.welded(contours).mesh
  tighten(edit mesh, meshes.tolerance, 2.5)
  var nodes = List<(Point, Int)>()
  for index, edges in Routes.of(mesh).edges_at {
    if not edges.is_empty() and edges.size != 2 { nodes.push((mesh.points[index], edges.size)) }
  }

  nodes
}

fn arms_of(contours: [Contour]) -> List<Int> { nodes_of(contours).map(node => node.1).sorted() }

test "circles that touch have one junction" (size: u8, degrees: u8) {
  radius = 5.0 + F64(size) / 4.0
  contact = rotated(point(radius, 0.0), F64(degrees))
  nodes = nodes_of([Contour.circle(Point.zero(), radius), Contour.circle(contact * 2.0, radius)])
  expect nodes is [(at, 4)] and distance(at, contact) < 1.0
}

fn sampled(center: Point, degrees: F64, step: F64) -> Contour {
  Contour.polyline(
    List.filled_by(81, i => center + rotated(point(F64(i - 40) * step, 0.0), degrees))
  )
}

test "finely sampled lines cross at one junction" (offset: u8, degrees: u8, spacing: u8) {
  step = 0.005 + F64(spacing) / 5000.0
  across = sampled(point(F64(offset) / 5000.0, 0.003), 20.0 + F64(degrees) / 2.0, step)
  expect arms_of([sampled(Point.zero(), 0.0, step), across]) == [1, 1, 1, 1, 4]
}

test "an arm isn't lost to a tangle at its junction" {
  lines = [sampled(Point.zero(), 0.0, 0.006), sampled(point(0.007, 0.003), 85.0, 0.006)]
  expect arms_of(lines) == [1, 1, 1, 1, 4]
}

test "a thin spike keeps its tip, and has no junction" {
  points = [point(50.0, 0.0), point(1.0, 0.0), Point.zero(), point(1.0, 0.005), point(50.0, 0.25)]
  expect arms_of([Contour.polyline(points)]) == [1, 1]
}

test "a real stub stays, however finely the line that it leaves is sampled" {
  expect arms_of([sampled(Point.zero(), 0.0, 0.011), line(point(0.0, 0.0), point(0.0, 1.0))])
    == [1, 1, 1, 3]
}

test "a junction stays where it is, though an arm bends back into line with its stub" {
  arch = Contour { start: point(1.0, 0.0), segments: [:quadratic(point(1.0, 1.0), Point.zero())] }
  expect nodes_of([arch, line(point(0.0, 0.0), point(2.0, 0.0))])
    == [(point(1.0, 0.0), 3), (point(2.0, 0.0), 1)]
}

test "junctions that are really apart stay apart" {
  offset_stems = [
    line(point(-9.0, 0.0), point(9.0, 0.0)),
    line(point(0.0, 0.0), point(0.0, 9.0)),
    line(point(0.05, 0.0), point(0.05, -9.0)),
  ]
  expect arms_of(offset_stems) == [1, 1, 1, 1, 3, 3]
}

test "junctions that are under four tolerances apart become one" {
  offset_stems = [
    line(point(-9.0, 0.0), point(9.0, 0.0)),
    line(point(0.0, 0.0), point(0.0, 9.0)),
    line(point(0.039, 0.0), point(0.039, -9.0)),
  ]
  expect arms_of(offset_stems) == [1, 1, 1, 1, 4]
}

test "a long edge stays shared, however gently the paths part" {
  grazing = [point(-90.0, 0.02), point(-5.0, 0.0), point(5.0, 0.0), point(90.0, 0.02)]
  expect arms_of([line(point(-90.0, 0.0), point(90.0, 0.0)), Contour.polyline(grazing)])
    == [1, 1, 1, 1, 3, 3]
}
