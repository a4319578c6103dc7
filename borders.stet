// Fits dashes, dots or repeating ornaments along paths, so that corners and junctions look
// deliberate and closed outlines have no seam.
//
//     layout = borders.fit([Contour.rectangle(0.0, 0.0, 100.0, 62.0)], Pattern.dashed(6.0, 4.0))
//
// Lengths are in any unit that you like, and angles are in degrees.

pub module

import ./core/contours
import ./core/corners
import ./core/geometry
import ./core/joining
import ./core/layouts
import ./core/network { Network }
import ./core/patterns
import ./core/plans { Plan }
import ./core/roundings
import ./core/spacing
import ./core/units

pub type Point = geometry.Point
pub type Segment = contours.Segment
pub type Contour = contours.Contour

pub type Motif = patterns.Motif
pub type Step = patterns.Step
pub type Pattern = patterns.Pattern
pub type BadPattern = patterns.BadPattern

pub type Layout = layouts.Layout
pub type Piece = layouts.Piece
pub type Role = layouts.Role
pub type Stretch = layouts.Stretch
pub type Span = layouts.Span
pub type Dropped = layouts.Dropped
pub type Problem = spacing.Problem

pub fn point(x: F64, y: F64) -> Point { geometry.point(x, y) }

pub data Options {
  // The least turn that makes a corner, in degrees.
  corner_angle: F64 = 25.0,
  // How far to look on each side of a point when measuring its turn. Wiggles that are much smaller
  // are ignored, and curves that are about this tight are corners. The default is a quarter of a
  // repeat.
  corner_reach: F64? = none,
  // Points and edges that are this close are the same, and curves are followed to within half of
  // it. The default is 0.01, or a thousandth of a repeat if that's less.
  tolerance: F64? = none,
  // The greatest length, along the path, of a rounding or a cut that counts as one corner. By
  // default none does.
  corner_size: F64? = none,
  // Each stretch's number of repeats is a multiple of this, so 2 puts a piece at the middle of each
  // side. A stretch keeps its usual count if that's within the limits and no multiple is, or if no
  // multiple leaves room for its ornaments.
  repeat_multiple: Int = 1,
}

// Why nothing could be laid out.
pub type Refusal =
  | bad_pattern(BadPattern)
  // The index of a contour that has a number out of range.
  | bad_contour(Int)
  | bad_corner_angle
  | bad_corner_reach
  | bad_tolerance
  | too_long
  | bad_corner_size
  | bad_repeat_multiple

Refusal is Shown {
  fn text(self) -> Text {
    match self {
      :bad_pattern(reason) => "{reason}"
      :bad_contour(index) =>
        "contour {index} has to keep its coordinates within ±1e9, and its arcs within ±360 degrees"
      :bad_corner_angle => "corner_angle has to be from 0.001 to 180"
      :bad_corner_reach => "corner_reach has to be from 1e-6 to 1e9"
      :bad_corner_size => "corner_size has to be from 1e-6 to 1e9"
      :bad_repeat_multiple => "repeat_multiple has to be from 1 to 1000"
      :bad_tolerance => "tolerance has to be from 1e-6 to 1e9"
      :too_long => "a path runs for more than 1e12 without a junction"
    }
  }
}

// Lays a pattern along some paths. They're treated as one drawing, so they join wherever they touch
// or cross, and an edge that they share is drawn once. A stretch that breaks the pattern's limits
// is still filled, and is listed by the layout's `problems`.
pub fn fit(paths: [Contour], pattern: Pattern, options: Options = Options {}) -> Layout
    fails Refusal {
  // Rules 1 to 5, 7 and 10 in NOTES.md hold, for the chains, corners and roundings that the
  // geometry finds.
  claim if survey(paths, pattern, options) returns found {
    succeeds
      and patterns.is_rhythm_of(found.rhythm, pattern)
      and found.multiple == options.repeat_multiple
      and any plan: Plan {
        plan.is_sound(found.network, pattern, found.rhythm, found.rule)
          and layouts.follows(result, plan, pattern, found.rhythm, found.multiple)
      }
  } else {
    fails
  }

  // Whatever the plan was, no ornament is resized, and no corner is left beside a stub.
  claim if succeeds {
    every piece in result.pieces { layouts.is_from(piece, pattern) }
  }

  claim if succeeds {
    every stretch in result.stretches {
      stretch.repeats > 0 or not layouts.meets_corner(stretch, result.pieces)
    }
  }

  Survey { network, rhythm, rule, multiple } = survey(paths, pattern, options)
  layouts.lay_out(network, Plan.of(network, pattern, rhythm, rule), pattern, rhythm, multiple)
}

// The caller's input, once it's been checked and its paths have been joined and measured.
data Survey {
  network: Network,
  rhythm: spacing.Rhythm,
  rule: corners.Rule,
  multiple: spacing.Multiple,
}

fn survey(paths: [Contour], pattern: Pattern, options: Options) -> Survey fails Refusal {
  claim if succeeds { patterns.is_rhythm_of(result.rhythm, pattern) }
  claim if succeeds { result.multiple == options.repeat_multiple }

  settings = settings_of(pattern, options)
  if paths.find_where(path => not contours.is_in_range(path)) is some(index) {
    fail :bad_contour(index)
  }

  joined = joining.join(paths, settings.joining)
  network = Network.of(joined.mesh, joined.by_line, settings.roundings) else fail :too_long
  Survey { network, rhythm: settings.rhythm, rule: settings.corners, multiple: settings.multiple }
}

// The pattern and the options, once they've been checked, as each step needs them.
data Settings {
  joining: joining.Rule,
  corners: corners.Rule,
  roundings: roundings.Rule?,
  rhythm: spacing.Rhythm,
  multiple: spacing.Multiple,
}

fn settings_of(pattern: Pattern, options: Options) -> Settings fails Refusal {
  claim if succeeds { patterns.is_rhythm_of(result.rhythm, pattern) }
  claim if succeeds { result.multiple == options.repeat_multiple }

  rhythm = patterns.rhythm_of(pattern) catch reason { fail Refusal.bad_pattern(reason) }
  repeat = units.from_ticks(rhythm.length())
  tolerance = length_or(options.tolerance, min(0.01, repeat / 1000.0)) else fail :bad_tolerance
  reach = length_or(options.corner_reach, repeat / 4.0) else fail :bad_corner_reach
  if not (0.001 <= options.corner_angle <= 180.0) { fail :bad_corner_angle }
  if options.corner_size is some(size) and not is_valid_length(size) { fail :bad_corner_size }
  multiple = spacing.Multiple.of(options.repeat_multiple) else fail :bad_repeat_multiple

  (min_turn, reach_ticks) = (options.corner_angle, units.to_ticks(reach))
  Settings {
    joining: joining.Rule { tolerance, min_turn, reach },
    corners: corners.Rule { min_turn, reach: reach_ticks },
    roundings: options.corner_size.map(size => {
      roundings.Rule { min_turn, reach: reach_ticks, size: units.to_ticks(size), tolerance }
    }),
    rhythm,
    multiple,
  }
}

// Returns none if the caller gave a length that's out of range.
fn length_or(given: F64?, default: F64) -> F64? {
  length = given else max(default, units.smallest_length)
  if is_valid_length(length) { length } else { none }
}

fn is_valid_length(length: F64) -> Bool { units.smallest_length <= length <= units.largest_number }
