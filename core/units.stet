// Converts between the caller's numbers and the whole ticks that lengths are added up in.

import ./spacing { Ticks }

// The caller's lengths are rounded to a millionth. That's two ticks, so that a piece can be split
// into equal halves at a corner.
const ticks_per_unit = 2_000_000.0

pub const smallest_length = 1e-6

// Up to this, an F64 still tells millionths apart, with a few bits to spare.
pub const largest_number = 1e9

// The longest track whose ticks fit in an Int.
pub const longest_track = 1e12

// This is false for a NaN.
pub fn is_length(length: F64) -> Bool { 0.0 <= length <= largest_number }

pub fn to_ticks(length: F64) -> Ticks {
  (length * ticks_per_unit).round().to_int(0, 1 << 61) else panic("lengths are checked on entry")
}

pub fn to_even_ticks(length: F64) -> Ticks {
  claim is_rounded(result, length)

  2 * to_ticks(length / 2.0)
}

pub fn from_ticks(ticks: Int) -> F64 {
  claim identical(result, in_units(ticks))

  F64(ticks) / ticks_per_unit
}

// A number of half-millionths, as the nearest F64.
pub spec fn in_units(ticks: Int) -> F64 { F64(ticks) / 2e6 }

// Whether some half-millionths are a length that's been rounded to a whole number of millionths.
pub spec fn is_rounded(ticks: Int, length: F64) -> Bool {
  ticks % 2 == 0 and F64(ticks / 2) == (length / 2.0 * 2e6).round()
}
