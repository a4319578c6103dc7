// Spaces a pattern along one stretch. This module knows nothing of geometry, and works in whole
// numbers so that lengths add up exactly.

// A length in the smallest step that the package works in.
pub type Ticks = Int where 0 <= it <= 1 << 61

// Scales are in millionths, so this one leaves a length as it is.
pub const full_scale = 1_000_000

pub type Kind = rigid | elastic | gap

// The place that a piece or a gap asks for, before any stretching.
pub data Slot { kind: Kind, length: Ticks }

fn Slot.rigid_length(self) -> Ticks {
  claim (@kind == :rigid and result == @length) or (@kind != :rigid and result == 0)

  if @kind == :rigid { @length } else { 0 }
}

fn Slot.elastic_length(self) -> Ticks {
  claim result + @rigid_length() == @length
  claim @kind == :rigid or result == @length

  if @kind == :rigid { 0 } else { @length }
}

// Returns a length for each slot. Rigid slots keep theirs, and the others share what's left in
// proportion. If they all ask for nothing, as between beads that touch, the gaps share it equally.
fn share_out(slots: [Slot], length: Ticks) -> List<Ticks> {
  spec spare = length - slots.sum(slot => slot.rigid_length())
  spec asked = slots.sum(slot => slot.elastic_length())

  claim result.size == slots.size and result.sum() == length
  claim every i, slot in slots {
    if slot.kind == :rigid {
      result[i] == slot.length
    } else if asked > 0 {
      is_share(result[i], spare, slot.length, asked)
    } else {
      spare > 0 or result[i] == 0
    }
  }

  room = length - slots.sum(slot => slot.rigid_length())
  can_stretch = slots.any(slot => slot.elastic_length() > 0)
  shares = divide(room, slots.map(slot => slot.weight(can_stretch)))
  List.filled_by(slots.size, i => slots[i].rigid_length() + shares[i])
}

fn Slot.weight(self, can_stretch: Bool) -> Ticks {
  if can_stretch { @elastic_length() } else if @kind == :gap { 1 } else { 0 }
}

// Divides an amount in proportion to the weights. What rounding takes from one share is carried to
// the next, so that the error never builds up along a stretch.
fn divide(amount: Ticks, weights: [Ticks]) -> List<Ticks> {
  require weights.sum() > 0

  claim result.size == weights.size and result.sum() == amount
  claim every i, weight in weights { is_share(result[i], amount, weight, weights.sum()) }

  whole = i128(weights.sum())
  var shares = List<Ticks>(), carry: i128 = 0
  for at, weight in weights {
    invariant shares.size == at and 0 <= carry < whole
    invariant shares.sum() * whole + carry == amount * weights[..at].sum()

    due = i128(amount) * weight + carry
    shares.push(Int(due / whole))
    carry = due % whole
  }

  shares
}

// Whether a share is less than a tick from its exact part of the amount.
spec fn is_share(share: Int, amount: Int, weight: Int, whole: Int) -> Bool {
  -whole < share * whole - amount * weight < whole
}

pub data Limits { min_scale: Int, max_scale: Int } where 0 <= min_scale <= full_scale <= max_scale

// A repeat's slots are a piece, a gap, a piece, a gap and so on.
pub data Rhythm { repeat: List<Slot>, limits: Limits } where repeat.size >= 2

// What each stretch's number of repeats should be a multiple of.
pub type Multiple = Int where 1 <= it <= 1000

// A stretch runs from the middle of one repeat's first piece to the middle of another's. So it
// begins with a `lead` and finishes with a `tail`, which together stand in for one such piece.
pub data Caps { lead: Slot, tail: Slot }

// How a stretch breaks the limits.
pub type Problem =
  // Its gaps and dashes are longer than the limits allow.
  | stretched
  // They're shorter than the limits allow.
  | squeezed
  // It has no room for a repeat, so it holds only the pieces at its two ends.
  | too_short

// The lengths alternate between pieces and gaps, and the first and last are the caps'.
pub data Spacing { repeats: Int, lengths: List<Ticks>, scale: F64, problem: Problem? }

// What some slots leave for those that can stretch, and how much those ask for.
data Budget { room: Int, asked: Int }

fn Budget.problem(self, limits: Limits) -> Problem? {
  given = i128(@room) * full_scale
  if given < i128(@asked) * limits.min_scale { return :squeezed }
  if given > i128(@asked) * limits.max_scale { return :stretched }
  none
}

fn Budget.scale(self) -> F64 {
  if @room == @asked { 1.0 } else { F64(@room) / F64(@asked) }
}

fn Rhythm.budget(self, caps: Caps, length: Ticks, repeats: Int) -> Budget {
  first = @repeat[0]
  rigid = repeats * @repeat.sum(slot => slot.rigid_length()) - first.rigid_length()
  elastic = repeats * @repeat.sum(slot => slot.elastic_length()) - first.elastic_length()
  Budget {
    room: length - caps.rigid_length() - rigid,
    asked: caps.lead.elastic_length() + caps.tail.elastic_length() + elastic,
  }
}

pub fn Caps.rigid_length(self) -> Int { @lead.rigid_length() + @tail.rigid_length() }

pub fn Rhythm.length(self) -> Int { @repeat.sum(slot => slot.length) }

// The length of one repeat between these caps, when it's squeezed as far as the limits allow.
pub fn Rhythm.shortest(self, caps: Caps) -> Int {
  claim @is_least_room(caps, result)

  budget = @budget(caps, 0, 1)
  squeezed = (i128(budget.asked) * @limits.min_scale + full_scale - 1) / full_scale
  Int(squeezed) - budget.room
}

// The scale falls as repeats are added, so the best count is one of the two on either side of
// scale 1.
fn Rhythm.best_count(self, caps: Caps, length: Ticks) -> Int {
  proved require @can_squeeze(caps, 1, length)

  claim result >= 1
  claim every count: Int {
    if count >= 1 and @fits(caps, count, length) { @fits(caps, result, length) }
  }

  open_length = length - caps.lead.length - caps.tail.length + @repeat[0].length
  fewer = max(open_length / @length(), 1)
  prove @repeat.sum(slot => slot.length)
    == @repeat.sum(slot => slot.rigid_length()) + @repeat.sum(slot => slot.elastic_length())
  prove fewer == 1 or @rigid_total(caps, fewer) + @elastic_total(caps, fewer) <= length
  prove @rigid_total(caps, fewer + 1) + @elastic_total(caps, fewer + 1) > length
  prove every count: Int {
    if count >= 1 and @fits(caps, count, length) {
      @fits(caps, fewer, length) or @fits(caps, fewer + 1, length)
    }
  } by {
    nearest_counts_suffice(self, caps, length, fewer, count)
  }

  @better_count(caps, length, fewer, fewer + 1)
}

// The best multiple is one of the two on either side of the best count. But no ornament is squeezed
// for the sake of a multiple, and no limit is broken that could have been kept.
fn Rhythm.best_multiple(self, caps: Caps, length: Ticks, multiple: Multiple) -> Int {
  proved require @can_squeeze(caps, 1, length)

  claim result >= 1 and @rigid_total(caps, result) <= length
  claim every count: Int {
    if count >= 1 and @fits(caps, count, length) { @fits(caps, result, length) }
  }

  claim @keeps_to_multiple(caps, length, multiple, result)

  // It's only ever changed from a count that isn't a multiple to one that is.
  claim result == @best_count(caps, length)
    or (result % multiple == 0 and @best_count(caps, length) % multiple != 0)

  usual = @best_count(caps, length)
  if usual % multiple == 0 { return usual }

  fewer = usual - usual % multiple
  best = if fewer == 0 { multiple } else { @better_count(caps, length, fewer, fewer + multiple) }
  prove every count: Int {
    if count >= 1 and count % multiple == 0 and @fits(caps, count, length) {
      @fits(caps, best, length)
    }
  } by {
    prove count <= fewer or count >= fewer + multiple
    counts_between_fit(self, caps, length, count, fewer, usual)
    counts_between_fit(self, caps, length, usual, fewer + multiple, count)
  }

  budget = @budget(caps, length, best)
  if budget.problem(@limits) is none { return best }

  usual_fits = @budget(caps, length, usual).problem(@limits) is none
  if usual_fits or budget.room < 0 { usual } else { best }
}

// Chooses between two counts on either side of scale 1. One that's within the limits wins, and
// otherwise the one that's out by the smaller ratio.
fn Rhythm.better_count(self, caps: Caps, length: Ticks, fewer: Int, more: Int) -> Int {
  loose = @budget(caps, length, fewer)
  tight = @budget(caps, length, more)
  if tight.room < 0 { return fewer }

  loose_fits = loose.problem(@limits) is none
  tight_fits = tight.problem(@limits) is none
  prefers_tight = if loose_fits != tight_fits {
    tight_fits
  } else {
    i128(loose.room) * tight.room > i128(loose.asked) * tight.asked
  }

  if prefers_tight { more } else { fewer }
}

fn Rhythm.slots(self, caps: Caps, repeats: Int) -> List<Slot> {
  require repeats >= 1

  claim result.size == repeats * @repeat.size + 1
  claim every i, slot in result { slot == @slot_at(caps, repeats, i) }
  claim result.sum(slot => slot.rigid_length()) == @rigid_total(caps, repeats)
  claim result.sum(slot => slot.elastic_length()) == @elastic_total(caps, repeats)

  var slots: List<Slot> = [caps.lead]
  slots.extend(@repeat[1..])
  for done in 1..repeats {
    invariant slots.size == done * @repeat.size and slots[0] == caps.lead
    invariant slots.sum(slot => slot.rigid_length()) + caps.tail.rigid_length()
      == @rigid_total(caps, done)
    invariant slots.sum(slot => slot.elastic_length()) + caps.tail.elastic_length()
      == @elastic_total(caps, done)

    slots.extend(@repeat)
  }

  slots.push(caps.tail)
  slots
}

// Fits a whole number of repeats to a stretch.
pub fn Rhythm.space(self, caps: Caps, length: Ticks, multiple: Multiple) -> Spacing {
  claim @accepts(caps, length, multiple, result)

  if length < @shortest(caps) { return space_caps_alone(caps, length) }

  repeats = @best_multiple(caps, length, multiple)
  budget = @budget(caps, length, repeats)
  slots = @slots(caps, repeats)
  lengths = share_out(slots, length)
  prove every slot in slots { slot.elastic_length() <= budget.asked }
  prove every i, slot in slots {
    if @fits(caps, repeats, length) { is_within(lengths[i], slot.length, @limits) }
  } by {
    share_is_within(lengths[i], budget.room, slot.length, budget.asked, @limits)
  }

  Spacing { repeats, lengths, scale: budget.scale(), problem: budget.problem(@limits) }
}

// The caps keep their lengths if they can, with a gap between them. Otherwise elastic ones shrink
// until they meet. A rigid one that's longer than the stretch overhangs it, and only the part
// that's on the stretch is counted.
fn space_caps_alone(caps: Caps, length: Ticks) -> Spacing {
  claim result.lengths.sum() == length and result.repeats == 0 and result.problem == :too_short
  claim result.lengths.size == 3
  claim if caps.rigid_length() <= length {
    caps.lead.is_kept(result.lengths.first()) and caps.tail.is_kept(result.lengths.last())
  }

  rigid_lead = min(caps.lead.rigid_length(), length)
  rigid_tail = min(caps.tail.rigid_length(), length - rigid_lead)
  asked = caps.lead.elastic_length() + caps.tail.elastic_length()
  room = min(length - rigid_lead - rigid_tail, asked)
  elastic_lead = if asked == 0 { 0 } else { Int(i128(room) * caps.lead.elastic_length() / asked) }
  lead = rigid_lead + elastic_lead
  tail = rigid_tail + room - elastic_lead
  Spacing {
    repeats: 0,
    lengths: [lead, length - lead - tail, tail],
    scale: Budget { room, asked }.scale(),
    problem: :too_short,
  }
}

// The claims above are written in these terms, which are never compiled.

// Everything that's promised of one stretch.
pub spec fn Rhythm.accepts(
  self,
  caps: Caps,
  length: Int,
  multiple: Multiple,
  spacing: Spacing,
) -> Bool {
  spacing.lengths.sum() == length
    and @has_whole_repeats(caps, length, spacing)
    and @keeps_rigid_lengths(caps, length, spacing)
    and @reports_rightly(caps, length, spacing)
    and @keeps_to_multiple(caps, length, multiple, spacing.repeats)
}

// A count is a multiple, unless no multiple is within the limits. Even then it is one, unless it's
// within the limits itself, or the smallest multiple's ornaments are longer than the stretch.
spec fn Rhythm.keeps_to_multiple(
  self,
  caps: Caps,
  length: Int,
  multiple: Multiple,
  repeats: Int,
) -> Bool {
  if repeats % multiple == 0 { return true }

  (@fits(caps, repeats, length) or @rigid_total(caps, multiple) > length) and every count: Int {
    if count >= 1 and count % multiple == 0 { not @fits(caps, count, length) }
  }
}

// Only a stretch that can't hold one repeat has none. It has a gap between its caps.
spec fn Rhythm.has_whole_repeats(self, caps: Caps, length: Int, spacing: Spacing) -> Bool {
  spacing.repeats >= 0
    and (spacing.repeats == 0) == not @can_squeeze(caps, 1, length)
    and spacing.lengths.size
      == if spacing.repeats == 0 { 3 } else { spacing.repeats * @repeat.size + 1 }
}

// This leaves out only a stretch that's shorter than the rigid pieces at its ends.
spec fn Rhythm.keeps_rigid_lengths(self, caps: Caps, length: Int, spacing: Spacing) -> Bool {
  if spacing.repeats == 0 {
    return caps.lead.rigid_length() + caps.tail.rigid_length() > length
      or (caps.lead.is_kept(spacing.lengths.first()) and caps.tail.is_kept(spacing.lengths.last()))
  }

  every i, given in spacing.lengths { @slot_at(caps, spacing.repeats, i).is_kept(given) }
}

spec fn Slot.is_kept(self, given: Int?) -> Bool { @kind != :rigid or given == @length }

spec fn Rhythm.reports_rightly(self, caps: Caps, length: Int, spacing: Spacing) -> Bool {
  is_as_reported = match spacing.problem {
    :too_short => spacing.repeats == 0
    :squeezed => spacing.repeats > 0 and not @can_squeeze(caps, spacing.repeats, length)
    :stretched => spacing.repeats > 0 and not @can_stretch(caps, spacing.repeats, length)
    // No piece or gap is a whole tick outside the limits.
    none => spacing.repeats > 0 and every i, given in spacing.lengths {
      is_within(given, @slot_at(caps, spacing.repeats, i).length, @limits)
    }
  }

  // A stretch is only reported if no number of repeats would fit it.
  is_as_reported and every count: Int {
    if count >= 1 and @fits(caps, count, length) { spacing.problem is none }
  }
}

spec fn Rhythm.slot_at(self, caps: Caps, repeats: Int, index: Int) -> Slot {
  if index <= 0 { return caps.lead }
  if index == repeats * @repeat.size { caps.tail } else { @repeat[index % @repeat.size] }
}

spec fn Rhythm.rigid_total(self, caps: Caps, repeats: Int) -> Int {
  caps.lead.rigid_length()
    + caps.tail.rigid_length()
    - @repeat[0].rigid_length()
    + repeats * @repeat.sum(slot => slot.rigid_length())
}

spec fn Rhythm.elastic_total(self, caps: Caps, repeats: Int) -> Int {
  caps.lead.elastic_length()
    + caps.tail.elastic_length()
    - @repeat[0].elastic_length()
    + repeats * @repeat.sum(slot => slot.elastic_length())
}

// Whether a stretch of this length can hold one repeat within the limits, and a shorter one can't.
pub spec fn Rhythm.is_least_room(self, caps: Caps, length: Int) -> Bool {
  @can_squeeze(caps, 1, length) and not @can_squeeze(caps, 1, length - 1)
}

pub spec fn Rhythm.can_squeeze(self, caps: Caps, repeats: Int, length: Int) -> Bool {
  (length - @rigid_total(caps, repeats)) * full_scale
    >= @elastic_total(caps, repeats) * @limits.min_scale
}

spec fn Rhythm.can_stretch(self, caps: Caps, repeats: Int, length: Int) -> Bool {
  (length - @rigid_total(caps, repeats)) * full_scale
    <= @elastic_total(caps, repeats) * @limits.max_scale
}

spec fn Rhythm.fits(self, caps: Caps, repeats: Int, length: Int) -> Bool {
  @can_squeeze(caps, repeats, length) and @can_stretch(caps, repeats, length)
}

spec fn is_within(given: Int, asked: Int, limits: Limits) -> Bool {
  (given + 1) * full_scale > asked * limits.min_scale
    and (given - 1) * full_scale < asked * limits.max_scale
}

// A stretch is spaced just as it is without a multiple, if its count was one already or still
// isn't.
pub proof fn only_a_new_multiple_changes_spacing(
  rhythm: Rhythm,
  caps: Caps,
  length: Ticks,
  multiple: Multiple,
) {
  claim if rhythm.space(caps, length, 1) returns plain
      and rhythm.space(caps, length, multiple) returns spacing
      and (plain.repeats % multiple == 0 or spacing.repeats % multiple != 0) {
    identical(spacing, plain)
  }
}

proof fn share_is_within(share: Int, amount: Int, weight: Int, whole: Int, limits: Limits) {
  claim if weight >= 0
      and is_share(share, amount, weight, whole)
      and whole * limits.min_scale <= amount * full_scale <= whole * limits.max_scale {
    is_within(share, weight, limits)
  }
}

// If any count fits, then so does one of the two on either side of scale 1.
proof fn nearest_counts_suffice(rhythm: Rhythm, caps: Caps, length: Int, fewer: Int, count: Int) {
  require fewer >= 1, rhythm.can_squeeze(caps, 1, length)
  require fewer == 1
    or rhythm.rigid_total(caps, fewer) + rhythm.elastic_total(caps, fewer) <= length
  require rhythm.rigid_total(caps, fewer + 1) + rhythm.elastic_total(caps, fewer + 1) > length

  claim if count >= 1 and rhythm.fits(caps, count, length) {
    rhythm.fits(caps, if count <= fewer { fewer } else { fewer + 1 }, length)
  }
}

// The counts that fit are all in a row.
proof fn counts_between_fit(
  rhythm: Rhythm,
  caps: Caps,
  length: Int,
  low: Int,
  count: Int,
  high: Int,
) {
  claim if low <= count <= high
      and rhythm.fits(caps, low, length)
      and rhythm.fits(caps, high, length) {
    rhythm.fits(caps, count, length)
  }
}
