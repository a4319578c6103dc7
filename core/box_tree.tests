import random
import ./geometry { point }

test "a line is near a box only if it passes within the margin" {
  box = Bounds.around(point(0.0, 0.0), point(2.0, 2.0))
  expect box.is_near(point(-5.0, 1.0), point(5.0, 1.0), 0.0)
  expect box.is_near(point(1.0, 1.0), point(1.0, 1.0), 0.0)
  expect box.is_near(point(2.5, 1.0), point(9.0, 1.0), 0.5)
  expect not box.is_near(point(2.6, 1.0), point(9.0, 1.0), 0.5)
  expect not box.is_near(point(0.0, 6.0), point(6.0, 0.0), 0.5)
}

fn any_point(edit rng: random.Rng, side: Int) -> Point {
  point(F64(rng.below(side)), F64(rng.below(side)))
}

test "the tree finds what looking at every box does" (seed: u8, count: u8, is_crowded: Bool) {
  side = if is_crowded { 2 } else { 100 }
  var rng = random.new(seed), boxes = List<Bounds>()
  for _ in 0..count {
    corner = any_point(edit rng, side)
    boxes.push(Bounds.around(corner, corner + any_point(edit rng, side / 10 + 1)))
  }

  a = any_point(edit rng, side)
  b = any_point(edit rng, side)
  var found = List<Int>(), expected = List<Int>()
  BoxTree.of(boxes).each_near(a, b, 0.5, index => found.push(index))
  for index, box in boxes {
    if box.is_near(a, b, 0.5) { expected.push(index) }
  }

  expect found.sorted() == expected
}
