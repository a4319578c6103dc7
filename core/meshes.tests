// Builds the meshes that the tests here start from.

import ./contours { Contour }
import ./joining { Joined, Rule }

pub const tolerance = 0.01

// The paths as `fit` has them before any repairs, for a repeat of 10 and the default options.
pub fn welded(paths: [Contour]) -> Joined {
  joining.weld(paths, Rule { tolerance, min_turn: 25.0, reach: 2.5 })
}
