// Finds a track's real corners, which are its roundings and the sharp bends that aren't on those.

import ./bends { find_sharp }
import ./corners { Corner, Rounding, Rule, are_in_order, is_among, lie_along }
import ./joints { Joint }
import ./spacing { Ticks }
import ./tracks { Track }

// Returns the corners in order along the track. Each rounding replaces any others that are on it.
pub fn find(track: Track, rule: Rule, roundings: [Rounding], joints: [Joint]) -> List<Corner> {
  require every i in 1..roundings.size { roundings[i - 1].corner.at < roundings[i].corner.at }
  require every rounding in roundings {
    rounding.from <= rounding.corner.at <= rounding.to
      and rounding.corner.at < track.length()
      and (track.is_loop or rounding.corner.at > 0)
  }

  claim lie_along(result, track)
  claim have_roundings(result, roundings, track)

  // Everywhere else, the corners are those that there would be without any roundings.
  claim every corner in find_sharp(track, rule, joints) {
    is_among(corner, result) or is_covered(corner, roundings, track.length())
  }

  claim every corner in result {
    is_among(corner, find_sharp(track, rule, joints))
      or is_covered(corner, roundings, track.length())
  }

  sharp = uncovered(find_sharp(track, rule, joints), roundings, track.length())
  (sharp + roundings.map(rounding => rounding.corner)).sorted_by(corner => corner.at)
}

// The corners that aren't on any rounding.
fn uncovered(corners: [Corner], roundings: [Rounding], length: Ticks) -> List<Corner> {
  proved require are_in_order(corners, none)

  claim are_in_order(result, none)
  claim every corner in result {
    is_among(corner, corners) and not is_covered(corner, roundings, length)
  }

  claim every corner in corners {
    is_among(corner, result) or is_covered(corner, roundings, length)
  }

  var covered = Set<Int>()
  for index, rounding in roundings {
    invariant every corner in corners {
      covered.has(corner.at) == any i in 0..index { roundings[i].covers(corner.at, length) }
    }

    add_places(edit covered, corners, rounding.from - length, rounding.to - length)
    add_places(edit covered, corners, rounding.from, rounding.to)
    add_places(edit covered, corners, rounding.from + length, rounding.to + length)
  }

  corners.filter(corner => not covered.has(corner.at))
}

// Adds the place of each corner that's from one distance to another.
fn add_places(edit places: Set<Int>, corners: [Corner], from: Int, to: Int) {
  proved require are_in_order(corners, none)

  claim every corner in corners {
    places.has(corner.at) == ((old places).has(corner.at) or from <= corner.at <= to)
  }

  first = corners.partition_point(corner => corner.at < from)
  end = corners.partition_point(corner => corner.at <= to)
  for index in first..end { places.add(corners[index].at) }
}

// The claims above are written in these terms, which are never compiled.

// Each rounding is one of the corners, and the only corners on any rounding are the roundings' own.
pub spec fn have_roundings(corners: [Corner], roundings: [Rounding], track: Track) -> Bool {
  (every rounding in roundings { is_among(rounding.corner, corners) }) and every corner in corners {
    not is_covered(corner, roundings, track.length())
      or any rounding in roundings { identical(rounding.corner, corner) }
  }
}

spec fn is_covered(corner: Corner, roundings: [Rounding], length: Int) -> Bool {
  any rounding in roundings { rounding.covers(corner.at, length) }
}
