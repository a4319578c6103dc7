import ./contours { Contour }
import ./geometry { Point, distance, point, rotated }
import ./meshes { unsmoothed }
import ./units { to_ticks }

fn track_of(contour: Contour) -> Track {
  Track.through(unsmoothed(contour, 0.005).points, contour.is_closed) else panic("it's short")
}

fn found_on(track: Track) -> List<Corner> {
  find(track, Rule { min_turn: 25.0, reach: to_ticks(2.5) }, roundings: [], joints: [])
}

fn positions(contour: Contour) -> List<Point> {
  track = track_of(contour)
  found_on(track).map(corner => track.point_at(corner.at))
}

// A line along the x axis that turns toward y, by an arc of this radius.
fn rounded_elbow(radius: F64) -> Contour {
  Contour {
    start: point(-50.0, 0.0),
    segments: [
      :line(point(-radius, 0.0)),
      :arc(point(-radius, radius), 90.0),
      :line(point(0.0, 50.0)),
    ],
  }
}

test "a rectangle has four corners, each with its angle and turn" {
  corners = found_on(track_of(Contour.rectangle(0.0, 0.0, 40.0, 20.0)))
  expect corners.map(corner => corner.angle.round()) == [-45.0, 45.0, 135.0, -135.0]
  expect corners.all(corner => corner.turn.is_near(90.0, 1e-9))
}

test "the points along a side aren't corners, however near they are to one" {
  points = List.filled_by(201, i => point(F64(min(i, 100)), F64(max(i - 100, 0))) * 0.1)
  expect positions(Contour.polyline(points)) == [point(10.0, 0.0)]
}

test "a circle or an arc has no corners, at any size" {
  radius = each(0.2, 1.0, 1.5, 3.0, 4.5, 100.0)
  arc = Contour { start: point(radius, 0.0), segments: [:arc(Point.zero(), each(90.0, 270.0))] }
  circle = Contour { ..arc, segments: [:arc(Point.zero(), 360.0)] }
  expect positions(arc).is_empty()
  expect found_on(Track.through(unsmoothed(circle, 0.005).points, true) else panic("short"))
    .is_empty()
}

test "a shaky line has no corners" {
  points = List.filled_by(300, i => point(F64(i) * 0.2, F64(i % 2) * 0.2))
  expect positions(Contour.polyline(points)).is_empty()
}

test "a gentle bend isn't a corner" {
  (degrees, count) = each((24.0, 0), (25.0, 1), (-25.0, 1), (170.0, 1))
  bend = Contour.polyline([point(-50.0, 0.0), Point.zero(), rotated(point(50.0, 0.0), degrees)])
  expect positions(bend).size == count
}

test "a tightly rounded corner is one corner, at its middle" {
  radius = each(0.1, 1.0, 3.0, 3.7)
  inset = radius * (1.0 - 0.5.sqrt())
  expect positions(rounded_elbow(radius)) is [at] and distance(at, point(-inset, inset)) < 1e-6
}

test "a widely rounded corner is a curve, and so are its shoulders" {
  expect positions(rounded_elbow(each(3.8, 4.0, 4.5, 5.0, 6.0, 20.0))).is_empty()
}

test "a cut corner is always found" {
  cut = each(0.1, 1.0, 1.77, 2.5, 3.0, 10.0)
  points = [point(-50.0, 0.0), point(-cut, 0.0), point(0.0, cut), point(0.0, 50.0)]
  expect positions(Contour.polyline(points)).size == if cut < 1.77 { 1 } else { 2 }
}
