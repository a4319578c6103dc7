// What a corner is, and how corners lie along a track.

import ./spacing { Ticks }
import ./tracks { Track }

// `angle` is halfway between the directions in and out, and `turn` leads from one to the other.
// `sharpness` only ranks corners.
pub data Corner { at: Ticks, angle: F64, turn: F64, sharpness: Int }

// A rounding or a cut that counts as the corner at its middle. On a loop, `from` and `to` may be on
// the laps before and after.
pub data Rounding { corner: Corner, from: Int, to: Int }

// A corner turns by at least `min_turn` degrees within `reach` on either side. Looking that far
// smooths out jitter, and lets a tightly rounded corner count as one.
pub data Rule { min_turn: F64, reach: Ticks }

pub fn lap_of(track: Track) -> Ticks? {
  if track.is_loop { track.length() } else { none }
}

// The distance from a corner to the one that's some steps ahead or behind, if there's another
// there.
pub fn distance_to(corners: [Corner], index: Int, steps: Int, lap: Ticks?) -> Int? {
  other = index + steps
  if 0 <= other < corners.size { return (corners[other].at - corners[index].at).abs() }
  if steps.abs() >= corners.size { return none }
  (try lap) - (corners[other.floor_mod(corners.size)].at - corners[index].at).abs()
}

// Claims about corners are written in these terms, which are never compiled.

pub spec fn are_in_order(corners: [Corner], lap: Ticks?) -> Bool {
  every j, corner in corners {
    corner.at < (lap else corner.at + 1) and every i in 0..j { corners[i].at < corner.at }
  }
}

// They're in order, and none is at an open track's end.
pub spec fn lie_along(corners: [Corner], track: Track) -> Bool {
  are_in_order(corners, lap_of(track)) and every corner in corners {
    corner.at < track.length() and (track.is_loop or corner.at > 0)
  }
}

// Whether a place is on it or at one of its ends. It may run over the start of a loop this long.
pub spec fn Rounding.covers(self, at: Int, length: Int) -> Bool {
  @from <= at <= @to or @from <= at - length <= @to or @from <= at + length <= @to
}

pub spec fn is_among(corner: Corner, corners: [Corner]) -> Bool {
  any other in corners { identical(other, corner) }
}

// The distance between two places on a track, by the shorter way if it's a loop.
pub spec fn gap(a: Int, b: Int, lap: Ticks?) -> Int {
  direct = (a - b).abs()
  if lap is some(length) { min(direct, length - direct) } else { direct }
}

pub spec fn Corner.displaces(self, other: Corner, spacing: Int, lap: Ticks?) -> Bool {
  @at != other.at and gap(@at, other.at, lap) < spacing and @sharpness >= other.sharpness
}
