// The result that the caller gets, and how a plan is turned into it.

import ./geometry { Point, turn_between }
import ./network { Network }
import ./patterns { Motif, Pattern }
import ./plans { Anchor, Plan, PlannedStretch, Site }
import ./spacing { Multiple, Problem, Rhythm, Spacing }
import ./tracks { Track }
import ./units { from_ticks, in_units }

// Where a piece is.
pub type Role =
  // Along a stretch.
  | repeat
  // On a corner, where the path turns by this many degrees. A positive turn is from x toward y.
  | corner(F64)
  // At a loose end.
  | end
  // On a junction, whose arms leave it at these angles.
  | junction(List<F64>)

// One dash, dot or ornament.
pub data Piece {
  // Its motif's name.
  name: Text,
  role: Role,
  // Its middle, which is on the path.
  position: Point,
  // The way it points, in degrees from the x axis toward the y axis, from -180 to 180.
  angle: F64,
  // Measured along the path. At a junction, that's along the first of its lines.
  length: F64,
  // The path that it covers, as polylines to stroke. Only a junction has more than one.
  lines: List<List<Point>>,
}

// Part of a stretch: a gap, or the piece at this index. A piece that several stretches meet at has
// a span in each, for the part of it that lies there.
pub data Span { piece: Int?, length: F64 }

// The path from one corner, end or junction to the next, or the whole of a loop that has none.
pub data Stretch {
  start: Point,
  end: Point,
  length: F64,
  repeats: Int,
  // What its gaps and dashes were multiplied by. It's infinite if a pattern without any had to be
  // spread out.
  scale: F64,
  problem: Problem?,
  // Its pieces and gaps, in order.
  spans: List<Span>,
}

// A corner, an end or a junction that was too close to another to have a piece of its own.
pub data Dropped { role: Role, position: Point }

pub data Layout { pieces: List<Piece>, stretches: List<Stretch>, dropped: List<Dropped> }

// The stretches that break the pattern's limits.
pub fn Layout.problems(self) -> List<Stretch> {
  claim identical(result, @stretches.filter(stretch => stretch.problem is not none))

  @stretches.filter(stretch => stretch.problem is not none)
}

// The part of an anchor's piece that lies on one stretch, once it's on the path. Its line and its
// angle lead away from the anchor.
data PlacedCap { line: List<Point>, angle: F64, ticks: Int, middle: Point, starts_stretch: Bool }

pub fn lay_out(
  network: Network,
  plan: Plan,
  pattern: Pattern,
  rhythm: Rhythm,
  multiple: Multiple,
) -> Layout {
  proved require every anchor in plan.anchors { anchor.suits(pattern) }

  claim follows(result, plan, pattern, rhythm, multiple)
  claim every piece in result.pieces { is_from(piece, pattern) }

  spacings = plan.stretches.map(
    planned => rhythm.space(plan.caps(planned), planned.to - planned.from, multiple)
  )
  var caps = List.filled(plan.anchors.size, List<PlacedCap>())
  for index, planned in plan.stretches {
    track = network.chains[planned.chain].track
    lengths = spacings[index].lengths
    caps[planned.first].push(place_cap(track, planned.from, lengths[0], true))
    caps[planned.last].push(place_cap(track, planned.to, lengths[lengths.size - 1], false))
  }

  var layout = Layout { pieces: [], stretches: [], dropped: [] }, anchor_pieces = List<Int?>()
  for index, anchor in plan.anchors {
    invariant every piece in layout.pieces { is_from(piece, pattern) }
    invariant every entry in layout.dropped { entry.role is not :corner(_) }
    invariant anchor_pieces.size == index and layout.stretches.is_empty()
    invariant every i in 0..index {
      is_drawn_as(plan.anchors[i], anchor_pieces[i], layout.pieces)
    }

    anchor_pieces.push(layout.add_anchor(anchor, caps[index], pattern))
  }

  for index, planned in plan.stretches {
    invariant layout.stretches.size == index
    invariant every i, anchor in plan.anchors {
      is_drawn_as(anchor, anchor_pieces[i], layout.pieces)
    }

    invariant every i in 0..index {
      layout.stretches[i].shows(plan.stretches[i], spacings[i])
        and layout.stretches[i].has_repeats(pattern, layout.pieces)
        and layout.stretches[i].joins(plan, plan.stretches[i], layout.pieces)
    }

    ends = (anchor_pieces[planned.first], anchor_pieces[planned.last])
    layout.add_stretch(network.chains[planned.chain].track, planned, spacings[index], ends, pattern)
  }

  for dropped in plan.dropped {
    position = network.chains[dropped.chain].track.point_at(dropped.corner.at)
    layout.dropped.push(Dropped { role: :corner(dropped.corner.turn), position })
  }

  layout
}

fn place_cap(track: Track, at: Int, ticks: Int, starts_stretch: Bool) -> PlacedCap {
  (from, to) = if starts_stretch { (at, at + ticks) } else { (at - ticks, at) }
  line = track.between(from, to)
  angle = track.heading(from, to)
  PlacedCap {
    line: if starts_stretch { line } else { line.reversed() },
    angle: if starts_stretch { angle } else { opposite(angle) },
    ticks,
    middle: track.point_at(from + ticks / 2),
    starts_stretch,
  }
}

fn opposite(angle: F64) -> F64 {
  if angle > 0.0 { angle - 180.0 } else { angle + 180.0 }
}

fn length_of(motif: Motif, ticks: Int) -> F64 {
  claim if motif.is_rigid { identical(result, motif.length) }

  if motif.is_rigid { motif.length } else { from_ticks(ticks) }
}

fn Layout.add_stretch(
  edit self,
  track: Track,
  planned: PlannedStretch,
  spacing: Spacing,
  ends: (Int?, Int?),
  pattern: Pattern,
) {
  proved require spacing.lengths.size >= 3

  claim @stretches.size == old @stretches.size + 1 and identical(@dropped, old @dropped)
  claim every i in (old @pieces).size..@pieces.size { is_from(@pieces[i], pattern) }
  claim every i, stretch in old @stretches { identical(@stretches[i], stretch) }
  claim extends(@pieces, old @pieces)
  claim @stretches.last() is some(added)
    and added.shows(planned, spacing)
    and added.has_repeats(pattern, @pieces)
    and added.spans[0].piece == ends.0
    and added.spans[added.spans.size - 1].piece == ends.1

  var spans = List<Span>(), at = planned.from
  for index, ticks in spacing.lengths {
    invariant index == 0 or spans[0].piece == ends.0
    invariant index < spacing.lengths.size or spans[index - 1].piece == ends.1
    invariant every i in 1..min(index, spacing.lengths.size - 1) {
      spans[i].is_part(i, pattern, @pieces)
    }

    piece: Int? = if index == 0 {
      ends.0
    } else if index == spacing.lengths.size - 1 {
      ends.1
    } else if index % 2 == 1 {
      none
    } else {
      @add(piece_along(track, at, ticks, pattern.repeat[index / 2 % pattern.repeat.size].motif))
    }

    spans.push(Span { piece, length: from_ticks(ticks) })
    at += ticks
  }

  @stretches.push(Stretch {
    start: track.point_at(planned.from),
    end: track.point_at(planned.to),
    length: from_ticks(planned.to - planned.from),
    repeats: spacing.repeats,
    scale: spacing.scale,
    problem: spacing.problem,
    spans,
  })
}

fn Layout.add(edit self, take piece: Piece) -> Int {
  @pieces.push(piece)
  @pieces.size - 1
}

fn piece_along(track: Track, from: Int, ticks: Int, motif: Motif) -> Piece {
  claim result.role == :repeat and result.is_a(motif)
  claim motif.is_rigid or identical(result.length, in_units(ticks))

  Piece {
    name: motif.name,
    role: :repeat,
    position: track.point_at(from + ticks / 2),
    angle: track.heading(from, from + ticks),
    length: length_of(motif, ticks),
    lines: [track.between(from, from + ticks)],
  }
}

// Returns the index of the anchor's piece, if it has one.
fn Layout.add_anchor(edit self, anchor: Anchor, caps: [PlacedCap], pattern: Pattern) -> Int? {
  claim is_drawn_as(anchor, result, @pieces)
  claim extends(@pieces, old @pieces) and identical(@stretches, old @stretches)
  claim every i in (old @pieces).size..@pieces.size { result == i }
  claim every entry in @dropped {
    entry.role is not :corner(_) or any earlier in old @dropped { identical(earlier, entry) }
  }

  motif = anchor.motif else {
    role: Role = if anchor.site == :end { :end } else { :junction(caps.map(cap => cap.angle)) }
    @dropped.push(Dropped { role, position: caps[0].line[0] })
    return none
  }

  @add(match anchor.site {
    :end => end_piece(motif, caps[0], pattern.end is not none)
    :junction => junction_piece(motif, caps)
    :corner(corner) => {
      Piece { ..joining_piece(motif, caps), role: :corner(corner.turn), angle: corner.angle }
    }
    :seam => joining_piece(motif, caps)
  })
}

// A special piece faces outward, as an arrowhead would. The pattern's own follows the path.
fn end_piece(motif: Motif, cap: PlacedCap, faces_outward: Bool) -> Piece {
  is_flipped = faces_outward or not cap.starts_stretch
  Piece {
    name: motif.name,
    role: :end,
    position: cap.middle,
    angle: if is_flipped { opposite(cap.angle) } else { cap.angle },
    length: length_of(motif, cap.ticks),
    lines: [if is_flipped { cap.line.reversed() } else { cap.line }],
  }
}

// The piece where one stretch stops and the next starts.
fn joining_piece(motif: Motif, caps: [PlacedCap]) -> Piece {
  (incoming, outgoing) = if caps[0].starts_stretch {
    (caps[1], caps[0])
  } else {
    (caps[0], caps[1])
  }

  piece_through(motif, incoming, outgoing)
}

fn piece_through(motif: Motif, incoming: PlacedCap, outgoing: PlacedCap) -> Piece {
  var line = incoming.line.reversed()
  line.extend(outgoing.line[1..])
  Piece {
    name: motif.name,
    role: :repeat,
    position: outgoing.line[0],
    angle: geometry.halfway(opposite(incoming.angle), outgoing.angle),
    length: length_of(motif, incoming.ticks + outgoing.ticks),
    lines: [line],
  }
}

// The arms on either side of the widest opening make one line, since that's where two strokes would
// leave a notch. The piece points along the second of them, so on a T it lies along the bar, with
// the stem at 90 degrees more.
fn junction_piece(motif: Motif, caps: [PlacedCap]) -> Piece {
  claim result.role is :junction(_) and result.is_a(motif)

  var around = caps.sorted_by(cap => cap.angle)
  openings = List.filled_by(around.size, i => {
    (around[i].angle - around[(i - 1).floor_mod(around.size)].angle).floor_mod(360.0)
  })

  widest = openings.find_max_by(opening => opening.round_to(3)) else panic("a junction has arms")
  ordered = around[widest..] + around[..widest]
  var piece = piece_through(motif, ordered[ordered.size - 1], ordered[0])
  piece.role = :junction(ordered.map(cap => cap.angle))
  piece.angle = ordered[0].angle
  for cap in ordered[1..ordered.size - 1] { piece.lines.push(cap.line) }
  piece
}

// The claims above are written in these terms, which are never compiled.

// The layout has each of the plan's stretches. Its lengths keep the rules of spacing, and its
// pieces are the pattern's.
pub spec fn follows(
  layout: Layout,
  plan: Plan,
  pattern: Pattern,
  rhythm: Rhythm,
  multiple: Multiple,
) -> Bool {
  layout.lists_dropped(plan)
    and layout.stretches.size == plan.stretches.size
    and every i, planned in plan.stretches {
      stretch = layout.stretches[i]
      stretch.has_repeats(pattern, layout.pieces)
        and stretch.joins(plan, planned, layout.pieces)
        and any spacing: Spacing {
          stretch.shows(planned, spacing)
            and rhythm.accepts(plan.caps(planned), planned.to - planned.from, multiple, spacing)
        }
    }
}

// The corners that it lists as dropped are the plan's, and come after any ends and junctions.
spec fn Layout.lists_dropped(self, plan: Plan) -> Bool {
  others = @dropped.size - plan.dropped.size
  others >= 0 and every i, entry in @dropped {
    if i < others {
      entry.role is not :corner(_)
    } else {
      entry.role is :corner(turn) and identical(turn, plan.dropped[i - others].corner.turn)
    }
  }
}

pub spec fn meets_corner(stretch: Stretch, pieces: [Piece]) -> Bool {
  any span in stretch.spans {
    span.piece is some(index) and pieces.get(index) is some(piece) and piece.role is :corner(_)
  }
}

// It's the pattern's special piece for its role, or if there's none, one of the repeat's motifs.
pub spec fn is_from(piece: Piece, pattern: Pattern) -> Bool {
  special = match piece.role {
    :repeat => none
    :corner(_) => pattern.corner
    :end => pattern.end
    :junction(_) => pattern.junction
  }

  if special is some(motif) {
    piece.is_a(motif)
  } else {
    any step in pattern.repeat { piece.is_a(step.motif) }
  }
}

// Its numbers are the spacing's, in the caller's units.
spec fn Stretch.shows(self, planned: PlannedStretch, spacing: Spacing) -> Bool {
  identical(@length, in_units(planned.to - planned.from))
    and @repeats == spacing.repeats
    and @problem == spacing.problem
    and @spans.size == spacing.lengths.size
    and every i, span in @spans { identical(span.length, in_units(spacing.lengths[i])) }
}

// Between the pieces at its ends, it has the pattern's gaps and motifs in order.
spec fn Stretch.has_repeats(self, pattern: Pattern, pieces: [Piece]) -> Bool {
  every i in 1..@spans.size - 1 { @spans[i].is_part(i, pattern, pieces) }
}

spec fn Span.is_part(self, index: Int, pattern: Pattern, pieces: [Piece]) -> Bool {
  if index % 2 == 1 { return @piece is none }

  at = @piece else return false
  piece = pieces.get(at) else return false
  step = pattern.step_at(index / 2) else return false
  piece.role == :repeat
    and piece.is_a(step.motif)
    and (step.motif.is_rigid or identical(piece.length, @length))
}

// Its first and last spans belong to the pieces of the planned stretch's anchors.
spec fn Stretch.joins(self, plan: Plan, planned: PlannedStretch, pieces: [Piece]) -> Bool {
  plan.has_anchors_of(planned)
    and @spans.size >= 3
    and is_drawn_as(plan.anchors[planned.first], @spans[0].piece, pieces)
    and is_drawn_as(plan.anchors[planned.last], @spans[@spans.size - 1].piece, pieces)
}

spec fn is_drawn_as(anchor: Anchor, index: Int?, pieces: [Piece]) -> Bool {
  motif = anchor.motif else return index is none
  at = index else return false
  piece = pieces.get(at) else return false
  piece.is_a(motif) and match anchor.site {
    :end => piece.role is :end
    :junction => piece.role is :junction(_)
    :corner(corner) => piece.role is :corner(turn) and identical(turn, corner.turn)
    :seam => piece.role is :repeat
  }
}

// It has the motif's name, and if that's rigid, its length too.
spec fn Piece.is_a(self, motif: Motif) -> Bool {
  @name == motif.name and (not motif.is_rigid or identical(@length, motif.length))
}

spec fn extends(pieces: [Piece], earlier: [Piece]) -> Bool {
  earlier.size <= pieces.size and every i, piece in earlier { identical(pieces[i], piece) }
}
