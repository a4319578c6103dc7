// Builds the meshes that the tests here start from.

import ./contours { Contour, flatten }
import ./mesh { Mesh }
import ./sources

pub fn of(contours: [Contour], tolerance: F64) -> Mesh {
  outlines = contours.map(contour => flatten(contour, tolerance / 2.0))
  by_line = List.filled_by(contours.size, i => sources.of(contours[i], outlines[i])).join([])
  Mesh.of(outlines.map(outline => outline.points), by_line, tolerance)
}
