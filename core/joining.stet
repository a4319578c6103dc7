// Joins the caller's paths into one mesh, which has a junction just where they really meet.

import ./contacts
import ./contours { Contour, Smoothing }
import ./knots
import ./mesh { Mesh }
import ./slivers
import ./sources { Source }

// Points and edges within `tolerance` are the same. Corners will be found by `min_turn` degrees
// within `reach`, so joining mustn't make any that the caller didn't draw.
pub data Rule { tolerance: F64, min_turn: F64, reach: F64 }

// `by_line` has what the caller drew for each line that the mesh's edges came from.
pub data Joined { mesh: Mesh, by_line: List<Source> }

// Paths that meet stay within the tolerance of each other for some way, so welding them leaves
// false junctions. Three repairs remove those, and each relies on the ones before it.
pub fn join(paths: [Contour], rule: Rule) -> Joined {
  var joined = weld(paths, rule)

  // A sliver is a shared curve that's split into two strands for an edge. It's closed first, or the
  // other repairs would take its ends for real junctions, and its strands for two arms.
  slivers.close(edit joined.mesh, rule.tolerance)

  // A knot is a tangent point or a hub, whose paths part at any number of false junctions. It's
  // untied by comparing the mesh with the caller's curves, so the two still have to agree.
  knots.untie(edit joined.mesh, joined.by_line, rule.tolerance, rule.reach)

  // What's left is mended by its shape alone: two junctions on a straight contact or under four
  // tolerances apart, a crossing of finely sampled lines, or a cusp that became a stub. This comes
  // last, since it moves junctions off the caller's curves, to halfway between them.
  contacts.tighten(edit joined.mesh, rule.tolerance, rule.reach)
  joined
}

// Flattens the paths and makes one mesh of their lines, without any repairs.
pub fn weld(paths: [Contour], rule: Rule) -> Joined {
  // Joining would undo lines much shorter than this, and a turn is measured across many of them.
  short = max(2.0 * rule.tolerance, rule.reach / 8.0)
  smoothing = Smoothing { max_turn: rule.min_turn / 2.0, short }
  outlines =
    paths.map(path => contours.flatten(path, rule.tolerance / 2.0, rule.tolerance, smoothing))
  var by_line = List<Source>()
  for index, path in paths { by_line.append(sources.of(path, outlines[index])) }
  mesh = Mesh.of(outlines.map(outline => outline.points), by_line, rule.tolerance)
  Joined { mesh, by_line }
}
