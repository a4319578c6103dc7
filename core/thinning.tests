type Small = Int where 1 <= it <= 8

test "thinning keeps corners apart, and drops one only for a neighbor that's as sharp" (
  steps: List<(Small, Small)>,
  spacing: Small,
  is_loop: Bool,
) {
  var corners = List<Corner>(), length = 0
  for (step, sharpness) in steps {
    corners.push(Corner { at: length, angle: 0.0, turn: 90.0, sharpness })
    length += step
  }

  lap: Ticks? = if is_loop { length } else { none }
  kept = thin_out(corners, spacing, length, lap)
  dropped = corners.filter(corner => not kept.has(corner))
  expect (kept + dropped).sorted_by(corner => corner.at) == corners
  expect kept.map(corner => corner.at).is_sorted()
  for a in kept { expect kept.all(b => a == b or apart(a, b, lap) >= spacing) }
  for a in dropped {
    expect kept.any(b => apart(a, b, lap) < spacing and b.sharpness >= a.sharpness)
  }
}

fn apart(a: Corner, b: Corner, lap: Ticks?) -> Int {
  direct = (a.at - b.at).abs()
  if lap is some(length) { min(direct, length - direct) } else { direct }
}
