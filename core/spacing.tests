const usual = Limits { min_scale: 750_000, max_scale: 1_250_000 }

fn rigid(length: Ticks) -> Slot { Slot { kind: :rigid, length } }

fn elastic(length: Ticks) -> Slot { Slot { kind: :elastic, length } }

fn gap(length: Ticks) -> Slot { Slot { kind: :gap, length } }

fn both(cap: Slot) -> Caps { Caps { lead: cap, tail: cap } }

const dashes = Rhythm { repeat: [elastic(60), gap(40)], limits: usual }
const dots = Rhythm { repeat: [rigid(20), gap(40)], limits: usual }

test "dashes and gaps stretch alike" {
  spacing = dashes.space(both(elastic(30)), 220, 1)
  expect spacing == Spacing { repeats: 2, lengths: [33, 44, 66, 44, 33], scale: 1.1, problem: none }
}

test "only the gaps between dots stretch" {
  expect dots.space(both(rigid(10)), 130, 1).lengths == [10, 45, 20, 45, 10]
}

test "the limits themselves are allowed, and a tick beyond them is reported" {
  caps = both(elastic(30))
  expect dashes.space(caps, 74, 1).problem == :too_short
  expect dashes.space(caps, 75, 1).problem is none
  expect dashes.space(caps, 125, 1).problem is none
  expect dashes.space(caps, 126, 1).problem == :stretched
  expect dashes.space(caps, 149, 1).problem == :squeezed
  expect dashes.space(caps, 150, 1).problem is none
}

test "a count that's within the limits beats a nearer one that isn't" {
  only_grows = Rhythm { ..dashes, limits: Limits { min_scale: 1_000_000, max_scale: 2_000_000 } }
  spacing = only_grows.space(both(elastic(30)), 199, 1)
  expect spacing.repeats == 1 and spacing.problem is none
}

test "beads that touch are spread out evenly, and reported, unless they fit exactly" {
  beads = Rhythm { repeat: [rigid(10), gap(0)], limits: usual }
  expect beads.space(both(rigid(5)), 20, 1).problem is none
  expect beads.space(both(rigid(5)), 26, 1).lengths == [5, 3, 10, 3, 5]
  expect beads.space(both(rigid(5)), 26, 1).problem == :stretched
}

test "a stretch that's too short holds only its caps" {
  expect dashes.space(both(elastic(30)), 70, 1).lengths == [30, 10, 30]
  expect dashes.space(both(elastic(30)), 40, 1).lengths == [20, 0, 20]
  expect dashes.space(Caps { lead: elastic(30), tail: rigid(35) }, 40, 1).lengths == [5, 0, 35]
  expect dashes.space(Caps { lead: elastic(30), tail: rigid(50) }, 40, 1).lengths == [0, 0, 40]
}

test "the multiple that's nearest to scale 1 as a ratio is used, and the smaller one in a tie" {
  pliant = Rhythm { ..dashes, limits: Limits { min_scale: 0, max_scale: 2_000_000 } }
  caps = both(elastic(30))
  expect pliant.space(caps, 565, 4).repeats == 4 and pliant.space(caps, 566, 4).repeats == 8

  // Four repeats have gaps at a scale of 1.5, and six at 2/3.
  spaced = Rhythm { repeat: [rigid(30), gap(30)], limits: pliant.limits }
  expect spaced.space(both(rigid(15)), 300, 2).repeats == 4
  expect spaced.space(both(rigid(15)), 301, 2).repeats == 6
}

test "a count that's within the limits beats every multiple that isn't" {
  caps = both(elastic(30))
  length = each(100, 280)
  expect dashes.space(caps, length, 2) == dashes.space(caps, length, 1)
  expect dashes.space(caps, length, 2).problem is none
  expect dashes.space(caps, 299, 2).repeats == 3 and dashes.space(caps, 300, 2).repeats == 4
}

test "if no count is within the limits, a multiple is used so long as its ornaments have room" {
  caps = both(rigid(10))
  expect dots.space(caps, 80, 4).lengths == [10, 0, 20, 0, 20, 0, 20, 0, 10]
  expect dots.space(caps, 80, 4).problem == :squeezed
  expect dots.space(caps, 79, 4).lengths == [10, 59, 10]
  expect dots.space(caps, 79, 4).problem == :stretched
}

type Small = Int where 0 <= it <= 20
type Percent = Int where 0 <= it <= 100
type Few = Int where 1 <= it <= 6
type Length = Int where 0 <= it <= 200
data Mark { is_rigid: Bool, length: Small }
type Steps = List<(Mark, Small)> where 1 <= it.size <= 3

fn Mark.slot(self) -> Slot {
  if @is_rigid { rigid(@length) } else { elastic(@length) }
}

// The slots of a stretch, written out a repeat at a time.
fn written_out(repeat: [Slot], caps: Caps, repeats: Int) -> List<Slot> {
  var slots = List<Slot>()
  for _ in 0..repeats { slots.extend(repeat) }
  slots[0] = caps.lead
  slots + [caps.tail]
}

// The least and the most that some slots can fill, in hundredths of a tick.
fn extent(slots: [Slot], shrink: Percent, grow: Percent) -> (Int, Int) {
  (
    slots.sum(slot => slot.length * if slot.kind == :rigid { 100 } else { 100 - shrink }),
    slots.sum(slot => slot.length * if slot.kind == :rigid { 100 } else { 100 + grow }),
  )
}

test "it agrees with trying every count" (
  steps: Steps,
  lead: Mark,
  tail: Mark,
  shrink: Percent,
  grow: Percent,
  length: Length,
  few: Few,
) {
  var repeat = List<Slot>()
  for (mark, after) in steps { repeat.extend([mark.slot(), gap(after)]) }
  if repeat.all(slot => slot.length == 0) { return }  // A Pattern like this is refused.

  limits = Limits { min_scale: (100 - shrink) * 10_000, max_scale: (100 + grow) * 10_000 }
  caps = Caps { lead: lead.slot(), tail: tail.slot() }
  spacing = Rhythm { repeat, limits }.space(caps, length, each(1, few))
  expect spacing.lengths.sum() == length

  if extent(written_out(repeat, caps, 1), shrink, grow).0 > length * 100 {
    expect spacing.repeats == 0 and spacing.problem == :too_short
    return
  }

  var fitting = List<Int>()
  for repeats in 1..=length + 21 {
    (least, most) = extent(written_out(repeat, caps, repeats), shrink, grow)
    if least <= length * 100 <= most { fitting.push(repeats) }
  }

  expect (spacing.problem is none) == fitting.has(spacing.repeats)
  expect (spacing.problem is none) == not fitting.is_empty()

  slots = written_out(repeat, caps, spacing.repeats)
  expect spacing.lengths.size == slots.size
  for i, slot in slots {
    if slot.kind == :rigid {
      expect spacing.lengths[i] == slot.length
    } else if spacing.scale.is_finite() {
      expect F64(spacing.lengths[i]).is_near(F64(slot.length) * spacing.scale, 1.0)
    }
  }
}

// How far some slots are from scale 1 on a stretch, as a ratio of 1 or more. It's none if the rigid
// ones don't have room.
fn strain(slots: [Slot], length: Length) -> F64? {
  room = length - slots.filter(slot => slot.kind == :rigid).sum(slot => slot.length)
  asked = slots.filter(slot => slot.kind != :rigid).sum(slot => slot.length)
  if room < 0 { return none }
  if room == asked { 1.0 } else { F64(max(room, asked)) / F64(min(room, asked)) }
}

test "its choice of a multiple agrees with trying every one" (
  steps: Steps,
  lead: Mark,
  tail: Mark,
  shrink: Percent,
  grow: Percent,
  length: Length,
) {
  var repeat = List<Slot>()
  for (mark, after) in steps { repeat.extend([mark.slot(), gap(after)]) }
  if repeat.all(slot => slot.length == 0) { return }  // A Pattern like this is refused.

  limits = Limits { min_scale: (100 - shrink) * 10_000, max_scale: (100 + grow) * 10_000 }
  (rhythm, caps) = (Rhythm { repeat, limits }, Caps { lead: lead.slot(), tail: tail.slot() })
  plain = rhythm.space(caps, length, 1)
  for multiple in [1, 2, 3, 4, 12, 100] {
    var possible = List<(Int, F64)>(), fitting = List<(Int, F64)>()
    for repeats in multiple..=length + 21 + multiple by multiple {
      slots = written_out(repeat, caps, repeats)
      ratio = strain(slots, length) else break
      possible.push((repeats, ratio))
      (least, most) = extent(slots, shrink, grow)
      if least <= length * 100 <= most { fitting.push((repeats, ratio)) }
    }

    spacing = rhythm.space(caps, length, multiple)
    allowed = if fitting.is_empty() and plain.problem is not none { possible } else { fitting }
    if plain.repeats % multiple == 0 or allowed.is_empty() { expect spacing == plain }
    if plain.repeats > 0 and allowed.min_by(one => one.1) is some(nearest) {
      expect allowed.has((spacing.repeats, nearest.1))
    }
  }
}
