import ./geometry { point }
import ./units { to_ticks }

const triangle: List<Point> = [point(0.0, 0.0), point(4.0, 0.0), point(4.0, 3.0), point(0.0, 0.0)]

fn track(is_loop: Bool) -> Track { Track.through(triangle, is_loop) else panic("it's short") }

test "a distance along a track becomes a point" {
  open = track(false)
  expect open.length() == to_ticks(12.0)
  expect open.point_at(0) == point(0.0, 0.0)
  expect open.point_at(to_ticks(5.5)) == point(4.0, 1.5)
  expect open.point_at(open.length()) == point(0.0, 0.0)
}

test "a part has the vertices that it passes, and none twice" {
  expect track(false).between(to_ticks(3.0), to_ticks(7.0))
    == [point(3.0, 0.0), point(4.0, 0.0), point(4.0, 3.0)]
  expect track(false).between(to_ticks(4.0), to_ticks(5.5)) == [point(4.0, 0.0), point(4.0, 1.5)]
}

test "a part of a loop can cross its start" {
  across: List<Point> = [point(2.0, 1.5), point(0.0, 0.0), point(1.0, 0.0)]
  expect track(true).between(-to_ticks(2.5), to_ticks(1.0)) == across
  expect track(true).between(to_ticks(9.5), to_ticks(13.0)) == across
}

test "a heading follows the chord, or the edge if there's no chord" {
  expect track(false).heading(to_ticks(3.0), to_ticks(5.0)).is_near(45.0, 1e-9)
  expect track(false).heading(to_ticks(5.0), to_ticks(5.0)).is_near(90.0, 1e-9)
}

test "a track that's too long to count in ticks is refused" {
  zigzag = List.filled_by(1100, i => point(F64(i), F64(i % 2) * 1e9))
  expect Track.through(zigzag, false) is none
  expect Track.through(copy zigzag[..900], false) is not none
}
