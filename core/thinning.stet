// Decides which corners to keep when they're too close together.

import ./corners { Corner, are_in_order, distance_to, gap, is_among }
import ./spacing { Ticks }

// Keeps corners that are at least `spacing` apart, and drops one only for a corner that's as sharp
// or sharper. `length` is the track's, and so is `lap` if it's a loop.
pub fn thin_out(corners: [Corner], spacing: Int, length: Ticks, lap: Ticks?) -> List<Corner> {
  proved require are_in_order(corners, lap)

  claim are_in_order(result, lap)
  claim every kept in result { is_among(kept, corners) }
  claim every j, kept in result {
    every i in 0..j { gap(result[i].at, kept.at, lap) >= spacing }
  }

  claim every corner in corners {
    any kept in result {
      identical(kept, corner) or kept.displaces(corner, spacing, lap)
    }
  }

  is_dropped = choose_dropped(corners, spacing, length, lap)
  var kept = List<Corner>()
  for index, corner in corners {
    invariant every one in kept {
      any i in 0..index { not is_dropped[i] and identical(one, corners[i]) }
    }

    invariant every i in 0..index { is_dropped[i] or is_among(corners[i], kept) }

    if not is_dropped[index] { kept.push(corner) }
  }

  kept
}

fn choose_dropped(corners: [Corner], spacing: Int, length: Ticks, lap: Ticks?) -> List<Bool> {
  proved require are_in_order(corners, lap)

  claim result.size == corners.size
  claim every i, a in corners {
    every j, b in corners {
      i == j or result[i] or result[j] or gap(a.at, b.at, lap) >= spacing
    }
  }

  claim every j, corner in corners {
    not result[j]
      or any i, kept in corners { not result[i] and kept.displaces(corner, spacing, lap) }
  }

  order = sharpest_first(corners, length, lap)
  var is_dropped = List.filled(corners.size, false)
  for turn, index in order {
    invariant every t in 0..turn {
      i = order[t]
      every j, b in corners {
        i == j or is_dropped[i] or is_dropped[j] or gap(corners[i].at, b.at, lap) >= spacing
      }
    }

    invariant every j, corner in corners {
      not is_dropped[j] or any t in 0..turn {
        not is_dropped[order[t]] and corners[order[t]].displaces(corner, spacing, lap)
      }
    }

    if is_dropped[index] { continue }
    drop_near(edit is_dropped, corners, index, -1, spacing, lap)
    drop_near(edit is_dropped, corners, index, 1, spacing, lap)
  }

  is_dropped
}

// Drops the corners that are less than `spacing` from one of them, going one way.
fn drop_near(
  edit is_dropped: [Bool],
  corners: [Corner],
  index: Int,
  way: Int,
  spacing: Int,
  lap: Ticks?,
) {
  proved require are_in_order(corners, lap) and is_dropped.size == corners.size
  proved require 0 <= index < corners.size and (way == 1 or way == -1)

  claim every j, corner in corners {
    is_dropped[j]
      == ((old is_dropped)[j] or comes_within(corners[index].at, corner.at, way, spacing, lap))
  }

  var steps = 1
  while distance_to(corners, index, way * steps, lap) is some(apart) and apart < spacing {
    invariant every j, corner in corners {
      ahead = if way == 1 { j - index } else { index - j }
      is_passed = 0 < ahead < steps or (ahead < 0 and ahead + corners.size < steps)
      is_dropped[j] == ((old is_dropped)[j] or is_passed)
        and (not is_passed or comes_within(corners[index].at, corner.at, way, spacing, lap))
    }

    is_dropped[(index + way * steps).floor_mod(corners.size)] = true
    steps += 1
  }
}

// Of two equal corners, the one beside the longer side comes first. That keeps the border of a
// symmetrical shape, such as a rectangle with cut corners, symmetrical too.
fn sharpest_first(corners: [Corner], length: Ticks, lap: Ticks?) -> List<Int> {
  claim every index in result { 0 <= index < corners.size }
  claim every index in 0..corners.size { result.has(index) }
  claim every j, later in result {
    every i in 0..j { corners[result[i]].sharpness >= corners[later].sharpness }
  }

  ranks = List.filled_by(corners.size, index => {
    behind = distance_to(corners, index, -1, lap) else corners[index].at
    ahead = distance_to(corners, index, 1, lap) else (length - corners[index].at)
    (-corners[index].sharpness, -max(behind, ahead), index)
  })

  ranks.sorted().map(rank => rank.2)
}

// The claims above are written in this term, which is never compiled.

spec fn comes_within(from: Int, to: Int, way: Int, spacing: Int, lap: Ticks?) -> Bool {
  ahead = if way == 1 { to - from } else { from - to }
  0 < ahead < spacing or (ahead < 0 and lap is some(length) and ahead + length < spacing)
}
