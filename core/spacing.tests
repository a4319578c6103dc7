const usual = Limits { min_scale: 750_000, max_scale: 1_250_000 }

fn rigid(length: Ticks) -> Slot { Slot { kind: :rigid, length } }

fn elastic(length: Ticks) -> Slot { Slot { kind: :elastic, length } }

fn gap(length: Ticks) -> Slot { Slot { kind: :gap, length } }

fn both(cap: Slot) -> Caps { Caps { lead: cap, tail: cap } }

const dashes = Rhythm { repeat: [elastic(60), gap(40)], limits: usual }
const dots = Rhythm { repeat: [rigid(20), gap(40)], limits: usual }

test "dashes and gaps stretch alike" {
  spacing = dashes.space(both(elastic(30)), 220)
  expect spacing == Spacing { repeats: 2, lengths: [33, 44, 66, 44, 33], scale: 1.1, problem: none }
}

test "only the gaps between dots stretch" {
  expect dots.space(both(rigid(10)), 130).lengths == [10, 45, 20, 45, 10]
}

test "the limits themselves are allowed, and a tick beyond them is reported" {
  caps = both(elastic(30))
  expect dashes.space(caps, 74).problem == :too_short
  expect dashes.space(caps, 75).problem is none
  expect dashes.space(caps, 125).problem is none
  expect dashes.space(caps, 126).problem == :stretched
  expect dashes.space(caps, 149).problem == :squeezed
  expect dashes.space(caps, 150).problem is none
}

test "a count that's within the limits beats a nearer one that isn't" {
  only_grows = Rhythm { ..dashes, limits: Limits { min_scale: 1_000_000, max_scale: 2_000_000 } }
  spacing = only_grows.space(both(elastic(30)), 199)
  expect spacing.repeats == 1 and spacing.problem is none
}

test "beads that touch are spread out evenly, and reported, unless they fit exactly" {
  beads = Rhythm { repeat: [rigid(10), gap(0)], limits: usual }
  expect beads.space(both(rigid(5)), 20).problem is none
  expect beads.space(both(rigid(5)), 26).lengths == [5, 3, 10, 3, 5]
  expect beads.space(both(rigid(5)), 26).problem == :stretched
}

test "a stretch that's too short holds only its caps" {
  expect dashes.space(both(elastic(30)), 70).lengths == [30, 10, 30]
  expect dashes.space(both(elastic(30)), 40).lengths == [20, 0, 20]
  expect dashes.space(Caps { lead: elastic(30), tail: rigid(35) }, 40).lengths == [5, 0, 35]
  expect dashes.space(Caps { lead: elastic(30), tail: rigid(50) }, 40).lengths == [0, 0, 40]
}

type Small = Int where 0 <= it <= 20
type Percent = Int where 0 <= it <= 100
type Length = Int where 0 <= it <= 200
data Mark { is_rigid: Bool, length: Small }
type Steps = List<(Mark, Small)> where 1 <= it.size <= 3

fn Mark.slot(self) -> Slot {
  if @is_rigid { rigid(@length) } else { elastic(@length) }
}

// The slots of a stretch, written out a repeat at a time.
fn written_out(repeat: [Slot], caps: Caps, repeats: Int) -> List<Slot> {
  var slots = List<Slot>()
  for _ in 0..repeats { slots.extend(repeat) }
  slots[0] = caps.lead
  slots + [caps.tail]
}

// The least and the most that some slots can fill, in hundredths of a tick.
fn extent(slots: [Slot], shrink: Percent, grow: Percent) -> (Int, Int) {
  (
    slots.sum(slot => slot.length * if slot.kind == :rigid { 100 } else { 100 - shrink }),
    slots.sum(slot => slot.length * if slot.kind == :rigid { 100 } else { 100 + grow }),
  )
}

test "it agrees with trying every count" (
  steps: Steps,
  lead: Mark,
  tail: Mark,
  shrink: Percent,
  grow: Percent,
  length: Length,
) {
  var repeat = List<Slot>()
  for (mark, after) in steps { repeat.extend([mark.slot(), gap(after)]) }
  if repeat.all(slot => slot.length == 0) { return }  // A Pattern like this is refused.

  limits = Limits { min_scale: (100 - shrink) * 10_000, max_scale: (100 + grow) * 10_000 }
  caps = Caps { lead: lead.slot(), tail: tail.slot() }
  spacing = Rhythm { repeat, limits }.space(caps, length)
  expect spacing.lengths.sum() == length

  if extent(written_out(repeat, caps, 1), shrink, grow).0 > length * 100 {
    expect spacing.repeats == 0 and spacing.problem == :too_short
    return
  }

  var fitting = List<Int>()
  for repeats in 1..=length + 21 {
    (least, most) = extent(written_out(repeat, caps, repeats), shrink, grow)
    if least <= length * 100 <= most { fitting.push(repeats) }
  }

  expect (spacing.problem is none) == fitting.has(spacing.repeats)
  expect (spacing.problem is none) == not fitting.is_empty()

  slots = written_out(repeat, caps, spacing.repeats)
  expect spacing.lengths.size == slots.size
  for i, slot in slots {
    if slot.kind == :rigid {
      expect spacing.lengths[i] == slot.length
    } else if spacing.scale.is_finite() {
      expect F64(spacing.lengths[i]).is_near(F64(slot.length) * spacing.scale, 1.0)
    }
  }
}
