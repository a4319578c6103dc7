// Rules 4 and 5 on whole drawings. The room that a repeat needs is worked out here from README.md.

import borders { Layout, Motif, Options, Pattern, Point, Role, Stretch, fit }
import ./answers { all_corners_of, dropped_corners_of, kept_corners_of }
import ./samples { Drawing, Style }

// Lengths are rounded to a millionth.
const margin = 1e-5

// The role of the piece that a stretch starts or stops on, or would if it hadn't been dropped.
data Stop { role: Role, has_piece: Bool }

fn stops_of(layout: Layout, stretch: Stretch) -> List<Stop> {
  ends = [(stretch.start, stretch.spans[0]), (stretch.end, stretch.spans[stretch.spans.size - 1])]
  ends.map(((at, span)) => {
    if span.piece is some(index) {
      return Stop { role: layout.pieces[index].role, has_piece: true }
    }

    dropped = layout.dropped.first_where(entry => entry.position == at) else panic("it's unlisted")
    Stop { role: dropped.role, has_piece: false }
  })
}

// The part of its piece that goes on one stretch. A place that's left blank can stretch.
fn Stop.cap(self, pattern: Pattern) -> Motif {
  (special, share) = match @role {
    :repeat => (none, 0.5)
    :corner(_) => (pattern.corner, 0.5)
    :junction(_) => (pattern.junction, 0.5)
    :end => (pattern.end, 1.0)
  }

  motif = special else pattern.repeat[0].motif
  Motif { ..motif, length: motif.length * share, is_rigid: motif.is_rigid and @has_piece }
}

// The pieces and gaps of a stretch, as they'd be at a scale of 1.
fn parts_of(pattern: Pattern, stops: [Stop], repeats: Int) -> List<Motif> {
  var parts = List<Motif>()
  for _ in 0..repeats {
    for step in pattern.repeat { parts.extend([step.motif, Motif.dash(step.gap, "gap")]) }
  }

  parts[0] = stops[0].cap(pattern)
  parts + [stops[1].cap(pattern)]
}

fn length_at(parts: [Motif], scale: F64) -> F64 {
  parts.sum(part => if part.is_rigid { part.length } else { part.length * scale })
}

fn room_needed(pattern: Pattern, stops: [Stop]) -> F64 {
  length_at(parts_of(pattern, stops, 1), pattern.min_scale)
}

// With the same options, this finds the same corners as any other pattern. It can shrink to
// nothing, so it keeps them all, and its stretches are the distances between them.
const keeps_all = Pattern { ..Pattern.dashed(60.0, 40.0), min_scale: 0.0 }

type Reach = Int where 1 <= it <= 8

fn options_with(reach: Reach) -> Options {
  Options { corner_reach: F64(reach) / 4.0, tolerance: 0.01 }
}

test "every corner gets a piece or is listed as dropped, and merging loses no length" (
  drawing: Drawing,
  style: Style,
  reach: Reach,
) {
  unmerged = fit(drawing.paths(), keeps_all, options_with(reach))
  layout = fit(drawing.paths(), style.pattern(), options_with(reach))
  expect unmerged.dropped.is_empty()
  expect all_corners_of(layout).sorted_by(at => (at.x, at.y))
    == kept_corners_of(unmerged).sorted_by(at => (at.x, at.y))
  expect layout.stretches
    .sum(stretch => stretch.length)
    .is_near(unmerged.stretches.sum(stretch => stretch.length), margin)
}

// Goes from a dropped corner past any others, and returns how far that is and where it stops. On a
// loop that has kept no corner, it comes back to where it began.
fn side_of(corner: Point, is_forward: Bool, unmerged: Layout, dropped: [Point]) -> (F64, Point) {
  var length = 0.0, at = corner
  loop {
    next =
      unmerged.stretches.first_where(side => at == if is_forward { side.start } else { side.end })
    stretch = next else panic("a corner has two sides")
    length += stretch.length
    at = if is_forward { stretch.end } else { stretch.start }
    if at == corner or not dropped.has(at) { return (length, at) }
  }
}

fn stop_at(layout: Layout, at: Point) -> Stop {
  for stretch in layout.stretches {
    if stretch.start == at { return stops_of(layout, stretch)[0] }
    if stretch.end == at { return stops_of(layout, stretch)[1] }
  }

  panic("no stretch stops there")
}

test "a corner is only dropped if a stretch beside it would be too short for a repeat" (
  drawing: Drawing,
  style: Style,
  reach: Reach,
) {
  pattern = style.pattern()
  unmerged = fit(drawing.paths(), keeps_all, options_with(reach))
  layout = fit(drawing.paths(), pattern, options_with(reach))
  dropped = dropped_corners_of(layout)
  if_kept = Stop { role: :corner(90.0), has_piece: true }
  for corner in dropped {
    expect [false, true].any(is_forward => {
      (length, at) = side_of(corner, is_forward, unmerged, dropped)
      neighbor = if at == corner { if_kept } else { stop_at(layout, at) }
      length < room_needed(pattern, [if_kept, neighbor]) + margin
    })
  }
}

test "an end or a junction only loses its piece to a neighbor's ornament" (
  drawing: Drawing,
  style: Style,
) {
  pattern = style.pattern()
  layout = fit(drawing.paths(), pattern)
  for entry in layout.dropped.filter(entry => entry.role is not :corner(_)) {
    expect layout.stretches.any(stretch => {
      stops = stops_of(layout, stretch)
      caps = stops.map(stop => Stop { ..stop, has_piece: true }.cap(pattern))
      [stretch.start, stretch.end].has(entry.position)
        and stops.any(stop => stop.has_piece)
        and length_at(caps, 0.0) > stretch.length - margin
    })
  }
}

test "a stretch is a problem just if no number of repeats fits it" (
  drawing: Drawing,
  style: Style,
) {
  pattern = style.pattern()
  layout = fit(drawing.paths(), pattern)
  expect layout.problems() == layout.stretches.filter(stretch => stretch.problem is not none)
  for stretch in layout.stretches {
    stops = stops_of(layout, stretch)
    if stretch.problem == :too_short {
      expect stretch.length < room_needed(pattern, stops) + margin
      expect stops.all(stop => stop.role is not :corner(_))
      continue
    }

    expect stretch.length > room_needed(pattern, stops) - margin
    parts = parts_of(pattern, stops, stretch.repeats)
    if stretch.problem is none {
      for i, part in parts {
        given = stretch.spans[i].length
        expect length_at([part], pattern.min_scale) - margin <= given
        expect given <= length_at([part], pattern.max_scale) + margin
      }

      continue
    }

    // More repeats only need more room, so the search stops at the first count that's too many.
    var tried = parts_of(pattern, stops, 1), repeats = 1
    while length_at(tried, pattern.min_scale) + margin < stretch.length {
      expect length_at(tried, pattern.max_scale) < stretch.length + margin
      repeats += 1
      tried = parts_of(pattern, stops, repeats)
    }
  }
}
