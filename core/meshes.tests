// Builds the outlines and the meshes that the tests here start from.

import ./contours { Contour, Outline, Smoothing }
import ./joining { Joined, Rule }

pub const tolerance = 0.01

// The paths as `fit` has them before any repairs, for a repeat of 10 and the default options.
pub fn welded(paths: [Contour]) -> Joined {
  joining.weld(paths, Rule { tolerance, min_turn: 25.0, reach: 2.5 })
}

// A path's lines, with only as many points as the error calls for.
pub fn unsmoothed(path: Contour, error: F64, clearance: F64 = 0.0) -> Outline {
  contours.flatten(path, error, clearance, Smoothing { max_turn: 360.0, short: 1.0 })
}
