// What the caller wants drawn along the paths.

import ./spacing { Kind, Limits, Rhythm, Slot, full_scale }
import ./units

// Something to draw. The name is the caller's own, and comes back on each piece.
pub data Motif { name: Text, length: F64, is_rigid: Bool }

// A motif, and the gap that follows it.
pub data Step { motif: Motif, gap: F64 }

pub data Pattern {
  // One repeat. Its first motif goes wherever there's no special piece for a corner, an end or a
  // junction.
  repeat: List<Step>,
  // How far gaps, and motifs that aren't rigid, may shrink and grow.
  min_scale: F64 = 0.75,
  max_scale: F64 = 1.25,
  // Centered on each corner, so that it covers half its length on either side.
  corner: Motif? = none,
  // Lies just inside each loose end.
  end: Motif? = none,
  // Centered on each junction, so that it covers half its length along every arm.
  junction: Motif? = none,
}

// A motif that stretches and bends with the path.
pub fn Motif.dash(length: F64, name: Str = "dash") -> Motif {
  Motif { name, length, is_rigid: false }
}

// A motif that always keeps its length.
pub fn Motif.ornament(name: Str, length: F64) -> Motif { Motif { name, length, is_rigid: true } }

pub fn Motif.then_gap(take self, gap: F64) -> Step { Step { motif: self, gap } }

pub fn Pattern.dashed(dash: F64, gap: F64) -> Pattern {
  Pattern { repeat: [Motif.dash(dash).then_gap(gap)] }
}

pub fn Pattern.dotted(dot: F64, gap: F64) -> Pattern {
  Pattern { repeat: [Motif.ornament("dot", dot).then_gap(gap)] }
}

// Why a pattern was refused. A Text is the name of the motif at fault.
pub type BadPattern = bad_length(Text) | bad_gap(Text) | bad_repeat | bad_limits

BadPattern is Shown {
  fn text(self) -> Text {
    match self {
      :bad_length(name) => "the length of {name} has to be from 0 to 1e9"
      :bad_gap(name) => "the gap after {name} has to be from 0 to 1e9"
      :bad_repeat => "a repeat's length has to be from 1e-6 to 1e9"
      :bad_limits => "min_scale has to be from 0 to 1, and max_scale from 1 to 1e9"
    }
  }
}

// Checks the whole pattern, and returns its repeat and limits in whole numbers.
pub fn rhythm_of(pattern: Pattern) -> Rhythm {
  claim if succeeds { is_rhythm_of(result, pattern) }

  for step in pattern.repeat {
    step.motif.check()
    if not units.is_length(step.gap) { fail BadPattern.bad_gap(step.motif.name) }
  }

  for special in [pattern.corner, pattern.end, pattern.junction] {
    if special is some(motif) { motif.check() }
  }

  if not units.is_length(pattern.repeat.sum(step => step.motif.length + step.gap)) {
    fail BadPattern.bad_repeat
  }

  var repeat = List<Slot>()
  for at, step in pattern.repeat {
    invariant repeat.size == 2 * at
    invariant every i in 0..at {
      pattern.repeat[i].has_slots(repeat[2 * i], repeat[2 * i + 1])
    }

    repeat.push(step.motif.slot())
    repeat.push(Slot { kind: :gap, length: units.to_even_ticks(step.gap) })
  }

  if repeat.all(slot => slot.length == 0) { fail BadPattern.bad_repeat }
  Rhythm { repeat, limits: pattern.limits() }
}

fn Pattern.limits(self) -> Limits {
  if not (0.0 <= @min_scale <= 1.0 <= @max_scale <= units.largest_number) {
    fail BadPattern.bad_limits
  }

  Limits { min_scale: millionths(@min_scale), max_scale: millionths(@max_scale) }
}

fn millionths(scale: F64) -> Int {
  (scale * F64(full_scale)).round().to_int() else panic("the scale was checked")
}

fn Motif.check(self) {
  if not units.is_length(@length) { fail BadPattern.bad_length(@name) }
}

internal fn Motif.slot(self) -> Slot {
  Slot { kind: if @is_rigid { :rigid } else { :elastic }, length: units.to_even_ticks(@length) }
}

internal fn Motif.half_slot(self) -> Slot { Slot { ..@slot(), length: @slot().length / 2 } }

// Whether a rhythm has a pattern's motifs, gaps and limits, rounded to millionths.
pub spec fn is_rhythm_of(rhythm: Rhythm, pattern: Pattern) -> Bool {
  rhythm.repeat.size == 2 * pattern.repeat.size
    and F64(rhythm.limits.min_scale) == (pattern.min_scale * 1e6).round()
    and F64(rhythm.limits.max_scale) == (pattern.max_scale * 1e6).round()
    and every i, step in pattern.repeat {
      step.has_slots(rhythm.repeat[2 * i], rhythm.repeat[2 * i + 1])
    }
}

spec fn Step.has_slots(self, piece: Slot, gap: Slot) -> Bool {
  piece.kind == @motif.kind()
    and units.is_rounded(piece.length, @motif.length)
    and gap.kind == :gap
    and units.is_rounded(gap.length, @gap)
}

internal spec fn Motif.kind(self) -> Kind {
  if @is_rigid { :rigid } else { :elastic }
}

// The steps go on from one repeat to the next.
internal spec fn Pattern.step_at(self, index: Int) -> Step? {
  if @repeat.is_empty() { none } else { @repeat.get(index % @repeat.size) }
}
