import ./meshes { unsmoothed }

test "a closed contour comes back to its start" {
  expect unsmoothed(Contour.rectangle(1.0, 2.0, 3.0, 4.0), 0.01).points
    == [point(1.0, 2.0), point(4.0, 2.0), point(4.0, 6.0), point(1.0, 6.0), point(1.0, 2.0)]
}

test "a circle's chords stay within the error" {
  radius = each(0.001, 1.0, 500.0)
  center = point(7.0, -3.0)
  points = unsmoothed(Contour.circle(center, radius), 0.01).points
  for i in 1..points.size {
    expect distance(center, points[i]).is_near(radius, 1e-9)
    expect distance(center, points[i - 1].mix(points[i], 0.5)) >= radius - 0.01
  }
}

test "a negative arc goes the other way" {
  arc = Contour { start: point(5.0, 0.0), segments: [:arc(point(0.0, 0.0), -90.0)] }
  expect unsmoothed(arc, 0.01).points.last() is some(end) and distance(end, point(0.0, -5.0)) < 1e-9
}

test "a quadratic follows its parabola" {
  parabola = Contour {
    start: point(-10.0, 100.0),
    segments: [:quadratic(point(0.0, -100.0), point(10.0, 100.0))],
  }

  points = unsmoothed(parabola, 0.01).points
  for i in 1..points.size {
    middle = points[i - 1].mix(points[i], 0.5)
    expect points[i].y.is_near(points[i].x.powi(2), 1e-9)
    expect middle.y.is_near(middle.x.powi(2), 0.01 + 1e-9)
  }
}

test "a cubic's chords stay within the error" (controls: [(i8, i8); 4]) {
  [a, b, c, d] = controls.map(((x, y)) => point(F64(x), F64(y))) else panic("there are four")
  points = unsmoothed(Contour { start: a, segments: [:cubic(b, c, d)] }, 0.1).points
  for i in 1..points.size {
    t = (F64(i) - 0.5) / F64(points.size - 1)
    u = 1.0 - t
    exact = a * u.powi(3) + b * (3.0 * u * u * t) + c * (3.0 * u * t * t) + d * t.powi(3)
    expect distance(exact, points[i - 1].mix(points[i], 0.5)) <= 0.1 + 1e-9
  }
}

test "points that crowd an end are left out, and the rest stay" {
  line = Contour.polyline(List.filled_by(11, i => point(F64(i), 0.0)))
  expect unsmoothed(line, 0.01, 2.5).points.map(at => at.x)
    == [0.0, 1.0, 2.0, 3.0, 4.0, 5.0, 6.0, 7.0, 10.0]
  expect unsmoothed(line, 0.01, 99.0).points.map(at => at.x) == [0.0, 10.0]
}

test "a number that's out of range is noticed in any position" {
  number = each(F64.nan(), F64.infinity(), -2e9)
  bad = each(point(number, 0.0), point(0.0, number))
  good = point(1e9, -1e9)
  segment: Segment = each(
    :line(bad),
    :quadratic(bad, good),
    :quadratic(good, bad),
    :cubic(bad, good, good),
    :cubic(good, bad, good),
    :cubic(good, good, bad),
    :arc(bad, 90.0),
    :arc(good, number),
  )

  expect is_in_range(Contour { start: good, segments: [:line(good)] })
  expect not is_in_range(Contour { start: bad, segments: [] })
  expect not is_in_range(Contour { start: good, segments: [segment] })
}
