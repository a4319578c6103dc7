import ./contours { Contour, Segment }
import ./geometry { point, rotated }
import ./meshes { unsmoothed }
import ./sources
import ./units { from_ticks, to_ticks }
import /tests/figures { walk }

// The lengths of the straight runs along an open path, with none for each curve.
fn runs_of(path: Contour, tolerance: F64 = 0.01) -> List<F64?> {
  outline = unsmoothed(path, tolerance / 2.0)
  track = Track.through(outline.points, false) else panic("it's short")
  exact = of(track, sources.of(path, outline), track.edge_count(), tolerance)
  straighten(exact, track, 25.0, to_ticks(2.5), tolerance)
    .map(part => { part.direction.map(_ => from_ticks(part.length).round_to(2)) })
}

// Twenty steps of 1, which stray by up to 0.009 from their line.
const wobbles: List<(F64, F64)> =
  List.filled_by(20, i => (if i % 2 == 0 { 0.5 } else { -0.5 }, 1.0))

test "lines and straight Béziers that are in line are one run" {
  segments: List<Segment> = [
    :line(point(3.0, 4.0)),
    :quadratic(point(3.3, 4.4), point(6.0, 8.0)),
    :line(point(9.0, 12.0)),
    :line(point(9.0, 19.0)),
  ]

  expect runs_of(Contour { start: Point.zero(), segments }) == [15.0, 7.0]
}

test "no part of a curve is a run, however gentle it is" {
  gentle: Segment =
    each(:arc(point(9.0, 1e6), 0.005), :quadratic(point(50.0, 0.0), point(90.0, 0.001)))
  path = Contour { start: Point.zero(), segments: [:line(point(9.0, 0.0)), gentle] }
  expect runs_of(path, each(0.01, 0.5)) == [9.0, none]
}

test "lines that wobble within the tolerance are one run" {
  expect runs_of(walk(wobbles + [(90.0, 7.0)])) == [20.0, 7.0]
  expect runs_of(walk(wobbles), tolerance: 0.001).size == 20
}

test "short lines that keep bending stay apart, though the first few are within the tolerance" {
  side: List<(F64, F64)> = each([(0.0, 20.0)], wobbles, [(0.0, 10.0), (0.01, 10.0)])
  bend = List.filled(100, (0.3, 0.5))
  expect runs_of(walk(side + bend), each(0.01, 0.5)) == [some(20.0)] + List.filled(100, some(0.5))
}

test "a clear joint splits a run, however coarse the tolerance is" {
  expect runs_of(walk([(0.0, 20.0), (5.0, 0.6)]), tolerance: 0.5) == [20.0, 0.6]
  expect runs_of(walk([(0.0, 20.0), (4.9, 0.6)]), tolerance: 0.5) == [20.6]
}

test "a bend's first line isn't taken for a wobble, though its joint turns half as much" {
  chords = [(3.0, 0.1)] + List.filled(14, (6.0, 0.1))
  expect runs_of(walk([(0.0, 20.0)] + chords + [(3.0, 20.0)]))
    == [some(20.0)] + List.filled(15, some(0.1)) + [some(20.0)]
}
