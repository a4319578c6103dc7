import ./contours { Contour }
import ./geometry { point, rotated }
import ./meshes { tolerance }
import /tests/figures { line }

fn mesh_of(contours: [Contour]) -> Mesh { meshes.welded(contours).mesh }

fn Mesh.length(self) -> F64 {
  @edges.sum(edge => distance(@points[edge.from], @points[edge.to]))
}

// How many edges meet at each point where that isn't two, in rising order.
fn Mesh.branches(self) -> List<Int> {
  var degrees = List.filled(@points.size, 0)
  for edge in @edges {
    degrees[edge.from] += 1
    degrees[edge.to] += 1
  }

  degrees.filter(degree => degree != 2).sorted()
}

test "an edge that's drawn twice is kept once, in its first direction" {
  mesh =
    mesh_of([line(point(0.0, 0.0), point(9.0, 0.0)), line(point(9.004, 0.0), point(0.0, -0.009))])
  expect mesh.points == [point(0.0, 0.0), point(9.0, 0.0)]
  expect mesh.edges == [Edge { from: 0, to: 1, line: 0 }]
}

test "ends that are within the tolerance are one point, wherever they are" {
  first = point(0.007, 0.005) * F64(each(0..24))
  second = first + rotated(point(0.009, 0.0), F64(each(0..8)) * 45.0)
  far = point(9.0, 0.0)
  expect mesh_of([first, second].map(end => Contour.polyline([end, far]))).points == [first, far]
}

test "lines further apart than the tolerance stay apart" {
  expect mesh_of([
    line(point(0.0, 0.0), point(9.0, 0.0)),
    line(point(0.0, 0.011), point(9.0, 0.011)),
  ]).edges.size == 2
}

test "rectangles that share part of a side" {
  mesh =
    mesh_of([Contour.rectangle(0.0, 0.0, 10.0, 10.0), Contour.rectangle(10.0, 4.0, 10.0, 10.0)])
  expect mesh.length() == 74.0
  expect mesh.branches() == [3, 3]
}

test "a line that stops just short of another, or just past it, joins it" {
  stem = line(point(5.0, 9.0), point(5.0, each(-0.009, 0.0, 0.009)))
  expect mesh_of([line(point(0.0, 0.0), point(9.0, 0.0)), stem]).branches() == [1, 1, 1, 3]
}

test "lines that cross at one place share one point" {
  spokes = [0.0, 50.0, 120.0].map(degrees => {
    arm = rotated(point(10.0, 0.0), degrees)
    Contour.polyline([point(0.3, 0.7) - arm, point(0.3, 0.7) + arm * 2.0])
  })

  expect mesh_of(spokes).branches() == [1, 1, 1, 1, 1, 1, 6]
}

test "a curve is shared even if it's cut up differently" (start: u8, sweep: i8, radius: u8) {
  center = point(3.0, 4.0)
  size = F64(radius) + 1.0
  circle = Contour.circle(center, size)
  arc = Contour {
    start: center + rotated(point(size, 0.0), F64(start)),
    segments: [:arc(center, F64(sweep))],
  }

  mesh = mesh_of([circle, arc])
  expect mesh.branches().is_empty()
  expect mesh.length().is_near(mesh_of([circle]).length(), 2.0 * tolerance)
}

test "a path that stays in one place has no edges" {
  expect mesh_of([line(point(1.0, 1.0), point(1.0, 1.001)), Contour.polygon([])]).edges.is_empty()
}

type Coordinate = Int where 0 <= it <= 5
type GridLines = List<(Coordinate, Coordinate, Coordinate, Coordinate)> where it.size <= 8

// On a small grid, lines often overlap, touch and cross. It's turned so that none of that is exact.
test "edges cover the lines once, and meet only at their ends" (on_grid: GridLines, degrees: u8) {
  lines = on_grid.map(((x0, y0, x1, y1)) => {
    ends: List<Point> = [point(F64(x0), F64(y0)), point(F64(x1), F64(y1))]
    ends.map(at => rotated(at * 100.0, F64(degrees)))
  })

  mesh = mesh_of(lines.map(ends => Contour.polyline(ends)))
  ends = mesh.edges.map(edge => (mesh.points[edge.from], mesh.points[edge.to]))
  for drawn in lines {
    on_it = ends.filter(((a, b)) => is_on(a, drawn[0], drawn[1]) and is_on(b, drawn[0], drawn[1]))
    expect on_it.sum(((a, b)) => distance(a, b)).is_near(distance(drawn[0], drawn[1]), 1e-6)
  }

  for (a, b) in ends {
    expect lines.any(drawn => is_on(a, drawn[0], drawn[1]) and is_on(b, drawn[0], drawn[1]))
    expect mesh.points.all(at => at == a or at == b or not is_on(at, a, b))
    expect ends.all(((c, d)) => crossing(a, b, c, d) is none)
  }
}

fn is_on(at: Point, a: Point, b: Point) -> Bool {
  distance(a, at) + distance(at, b) <= distance(a, b) + 1e-9
}

test "parts of one line don't cross each other, though rounding puts them out of line" {
  lines: List<List<Point>> = [(1, 0, 0, 3), (3, 3, 0, 2), (2, 2, 0, 3)].map(((x0, y0, x1, y1)) => {
    [point(F64(x0), F64(y0)), point(F64(x1), F64(y1))].map(at => rotated(at * 100.0, 64.0))
  })

  mesh = mesh_of(lines.map(ends => Contour.polyline(ends)))
  ends = mesh.edges.map(edge => (mesh.points[edge.from], mesh.points[edge.to]))
  for (a, b) in ends { expect ends.all(((c, d)) => crossing(a, b, c, d) is none) }
}
