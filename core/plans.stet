// Decides where the pattern is pinned to the paths, and so where each stretch starts and stops.

import ./corner_search
import ./corners { Corner, Rule, gap, is_among, lap_of, lie_along }
import ./network { Chain, Network, Node }
import ./patterns { Motif, Pattern }
import ./spacing { Caps, Rhythm, Slot }
import ./thinning { thin_out }
import ./units

// A place where stretches meet or stop. A seam pins a loop that has no corners.
pub type Site = end | junction | corner(Corner) | seam

// `cap` is the part of its piece that goes on each stretch. An end or a junction has no motif if
// its neighbor's ornament leaves no room for one.
pub data Anchor { site: Site, motif: Motif?, cap: Slot }

// A stretch, as two distances along a chain, and the anchors at them.
pub data PlannedStretch { chain: Int, from: Int, to: Int, first: Int, last: Int }

pub data DroppedCorner { chain: Int, corner: Corner }

// The first anchors are the network's nodes, in the same order.
pub data Plan {
  anchors: List<Anchor>,
  stretches: List<PlannedStretch>,
  dropped: List<DroppedCorner>,
}

pub fn Plan.of(network: Network, pattern: Pattern, rhythm: Rhythm, rule: Rule) -> Plan {
  claim result.is_sound(network, pattern, rhythm, rule)

  var plan = Plan { anchors: node_anchors(network, pattern), stretches: [], dropped: [] }
  for index, chain in network.chains {
    invariant plan.anchors.size >= network.nodes.size
    invariant every i in 0..network.nodes.size { plan.anchors[i].site is :end | :junction }
    invariant every anchor in plan.anchors { anchor.suits(pattern) }
    invariant every stretch in plan.stretches {
      0 <= stretch.chain < index and plan.has_room_for(stretch, rhythm)
    }

    invariant every dropped in plan.dropped {
      0 <= dropped.chain < index
        and plan.has_no_room_for(dropped, network.chains[dropped.chain], pattern, rhythm)
    }

    invariant every i in 0..index { plan.length_of(i) == network.chains[i].track.length() }
    invariant every i in 0..index {
      corners_on(network.chains[i], rule) returns _
        and plan.accounts_for(corners_on(network.chains[i], rule), i)
    }

    plan.add_chain(index, chain, corners_on(chain, rule), pattern, rhythm)
  }

  plan
}

fn corners_on(chain: Chain, rule: Rule) -> List<Corner> {
  claim corner_search.have_roundings(result, chain.roundings, chain.track)

  corner_search.find(chain.track, rule, chain.roundings, chain.joints)
}

fn Plan.add_chain(
  edit self,
  index: Int,
  chain: Chain,
  found: [Corner],
  pattern: Pattern,
  rhythm: Rhythm,
) {
  proved require lie_along(found, chain.track) and @has_nodes_of(chain)

  claim @adds_to(old self, index, pattern)
  claim every i in (old @stretches).size..@stretches.size { @has_room_for(@stretches[i], rhythm) }
  claim @stretches[(old @stretches).size..].sum(stretch => stretch.to - stretch.from)
    == chain.track.length()
  claim every i in (old @dropped).size..@dropped.size {
    @dropped[i].chain == index and @has_no_room_for(@dropped[i], chain, pattern, rhythm)
  }

  claim @accounts_for(found, index)

  kept = @corners_with_room(chain, found, pattern, rhythm)
  dropped = dropped_from(found, kept, index)
  stops = @add_stops(chain, kept, pattern)
  stretches = stretches_between(stops, index)

  spec half = corner_cap(pattern)
  spec first_kept = if chain.ends is none { 0 } else { 1 }

  // A stretch has room whether it's beside an end or between two corners.
  prove every corner in kept { @leaves_room(chain, corner.at, half, rhythm) }
  prove every i in 1..kept.size { @has_room_for(stretches[first_kept + i - 1], rhythm) }
  prove every stretch in stretches { @has_room_for(stretch, rhythm) }

  @stretches.extend(stretches)
  @dropped.extend(dropped)

  // This names the anchor that each dropped corner would have had.
  prove every one in dropped { @has_no_room_for(one, chain, pattern, rhythm) } by {
    if_kept = Anchor {
      site: :corner(one.corner),
      motif: pattern.corner else pattern.repeat[0].motif,
      cap: half,
    }

    prove if_kept.is_at(one.corner) and if_kept.suits(pattern)
  }
}

fn dropped_from(found: [Corner], kept: [Corner], chain: Int) -> List<DroppedCorner> {
  claim every dropped in result {
    dropped.chain == chain
      and is_among(dropped.corner, found)
      and every corner in kept { corner.at != dropped.corner.at }
  }

  claim every corner in found {
    (any one in kept { one.at == corner.at })
      or any dropped in result { identical(dropped, DroppedCorner { chain, corner }) }
  }

  kept_at = Set.of(kept.map(corner => corner.at))
  found.filter(corner => not kept_at.has(corner.at)).map(corner => DroppedCorner { chain, corner })
}

pub fn Plan.caps(self, stretch: PlannedStretch) -> Caps {
  claim result.lead == @anchors[stretch.first].cap and result.tail == @anchors[stretch.last].cap

  Caps { lead: @anchors[stretch.first].cap, tail: @anchors[stretch.last].cap }
}

fn anchor_at(site: Site, pattern: Pattern) -> Anchor {
  claim identical(result.site, site) and result.suits(pattern) and result.motif is not none

  special = match site {
    :end => pattern.end
    :junction => pattern.junction
    :corner(_) => pattern.corner
    :seam => none
  }

  motif = special else pattern.repeat[0].motif

  // An end gets a whole piece, since half of one would be a stub.
  Anchor { site, motif, cap: if site == :end { motif.slot() } else { motif.half_slot() } }
}

// Ends and junctions can't be merged away as corners can. So where two are so close that their
// ornaments would overlap, the one with fewer arms leaves its place blank.
fn node_anchors(network: Network, pattern: Pattern) -> List<Anchor> {
  claim result.size == network.nodes.size
  claim every anchor in result { anchor.site is :end | :junction and anchor.suits(pattern) }
  claim every chain in network.chains {
    if chain.ends is some((first, last)) { 0 <= first < result.size and 0 <= last < result.size }
  }

  var anchors = network.nodes.map(node => {
    anchor_at(if node.arms == 1 { :end } else { :junction }, pattern)
  })

  var rivals = List.filled(anchors.size, List<Int>())
  for chain in network.chains {
    (first, last) = chain.ends else continue
    caps = Caps { lead: anchors[first].cap, tail: anchors[last].cap }
    if first != last and caps.rigid_length() > chain.track.length() {
      rivals[first].push(last)
      rivals[last].push(first)
    }
  }

  for index in List.filled_by(anchors.size, i => i).sorted_by(i => -network.nodes[i].arms) {
    if anchors[index].motif is none { continue }
    for rival in rivals[index] {
      anchors[rival].motif = none
      anchors[rival].cap.kind = :gap
    }
  }

  anchors
}

// The corners that leave room for a repeat on both sides. Dropping the others merges the stretches
// that would be too short into their neighbors.
fn Plan.corners_with_room(
  self,
  chain: Chain,
  found: [Corner],
  pattern: Pattern,
  rhythm: Rhythm,
) -> List<Corner> {
  proved require lie_along(found, chain.track)

  spec half = corner_cap(pattern)

  claim lie_along(result, chain.track) and every kept in result { is_among(kept, found) }

  // The corners that are kept have room on every side.
  claim every j, kept in result {
    every i in 0..j {
      has_room(rhythm, half, half, gap(result[i].at, kept.at, lap_of(chain.track)))
    }
  }

  claim every kept in result { @leaves_room(chain, kept.at, half, rhythm) }

  // Each of the others hasn't.
  claim every corner in found {
    is_among(corner, result)
      or not @leaves_room(chain, corner.at, half, rhythm)
      or any kept in result {
        kept.at != corner.at
          and not has_room(rhythm, half, half, gap(kept.at, corner.at, lap_of(chain.track)))
      }
  }

  cap = corner_cap(pattern)
  spacing = rhythm.shortest(Caps { lead: cap, tail: cap })
  length = chain.track.length()
  (first, last) = chain.ends else {
    return if length < spacing { [] } else { thin_out(found, spacing, length, lap: length) }
  }

  from = rhythm.shortest(Caps { lead: @anchors[first].cap, tail: cap })
  to = length - rhythm.shortest(Caps { lead: cap, tail: @anchors[last].cap })
  thin_out(found.filter(corner => from <= corner.at <= to), spacing, length, lap: none)
}

fn corner_cap(pattern: Pattern) -> Slot {
  (pattern.corner else pattern.repeat[0].motif).half_slot()
}

data Stop { at: Int, anchor: Int }

// Gives each kept corner an anchor, and returns all the stops along the chain. A loop's last stop
// is its first, a lap later.
fn Plan.add_stops(edit self, chain: Chain, kept: [Corner], pattern: Pattern) -> List<Stop> {
  spec first_kept = if chain.ends is none { 0 } else { 1 }
  spec length = chain.track.length()

  claim @adds_anchors_to(old self, pattern)
  claim @stretches == old @stretches and identical(@dropped, old @dropped)
  claim every i, corner in kept {
    stop = result[first_kept + i]
    stop.at == corner.at
      and @anchors.get(stop.anchor) is some(anchor)
      and anchor.is_at(corner)
      and anchor.cap == corner_cap(pattern)
  }

  claim if chain.ends is some((first, last)) {
    result.size == kept.size + 2
      and result[0] == Stop { at: 0, anchor: first }
      and result[result.size - 1] == Stop { at: length, anchor: last }
  } else {
    result.size == max(kept.size, 1) + 1
      and result[result.size - 1].at == result[0].at + length
      and result[result.size - 1].anchor == result[0].anchor
      and (kept.size > 0 or (@anchors.get(result[0].anchor) is some(seam) and seam.site is :seam))
  }

  var stops = List<Stop>()
  for at, corner in kept {
    invariant stops.size == at
    invariant every i, stop in stops {
      stop.at == kept[i].at
        and @anchors.get(stop.anchor) is some(anchor)
        and anchor.is_at(kept[i])
        and anchor.cap == corner_cap(pattern)
    }

    stops.push(@add_stop(corner.at, :corner(corner), pattern))
  }

  if chain.ends is some((first, last)) {
    stops.insert(0, Stop { at: 0, anchor: first })
    stops.push(Stop { at: chain.track.length(), anchor: last })
  } else {
    if stops.is_empty() { stops.push(@add_stop(0, :seam, pattern)) }
    stops.push(Stop { at: stops[0].at + chain.track.length(), anchor: stops[0].anchor })
  }

  stops
}

fn stretches_between(stops: [Stop], chain: Int) -> List<PlannedStretch> {
  require stops.size >= 2

  claim result.size == stops.size - 1
  claim every i, stretch in result {
    (from, to) = (stops[i], stops[i + 1])
    stretch
      == PlannedStretch { chain, from: from.at, to: to.at, first: from.anchor, last: to.anchor }
  }

  claim result.sum(stretch => stretch.to - stretch.from) == stops[stops.size - 1].at - stops[0].at

  var stretches = List<PlannedStretch>()
  for i in 1..stops.size {
    (from, to) = (stops[i - 1], stops[i])
    stretches.push(PlannedStretch {
      chain,
      from: from.at,
      to: to.at,
      first: from.anchor,
      last: to.anchor,
    })
  }

  stretches
}

fn Plan.add_stop(edit self, at: Int, site: Site, pattern: Pattern) -> Stop {
  @anchors.push(anchor_at(site, pattern))
  Stop { at, anchor: @anchors.size - 1 }
}

// The claims above are written in these terms, which are never compiled.

// Everything that's promised of a plan.
pub spec fn Plan.is_sound(
  self,
  network: Network,
  pattern: Pattern,
  rhythm: Rhythm,
  rule: Rule,
) -> Bool {
  (every anchor in @anchors { anchor.suits(pattern) })
    and (every stretch in @stretches {
      0 <= stretch.chain < network.chains.size and @has_room_for(stretch, rhythm)
    })
    and (every dropped in @dropped {
      network.chains.get(dropped.chain) is some(chain)
        and @has_no_room_for(dropped, chain, pattern, rhythm)
    })
    and every index, chain in network.chains {
      @length_of(index) == chain.track.length()
        and corners_on(chain, rule) returns _
        and @accounts_for(corners_on(chain, rule), index)
    }
}

// It has the motif that the pattern gives its site. Only an end or a junction may be left blank.
pub spec fn Anchor.suits(self, pattern: Pattern) -> Bool {
  wanted = match @site {
    :end => pattern.end
    :junction => pattern.junction
    :corner(_) => pattern.corner
    :seam => none
  }

  chosen = if wanted is none { pattern.repeat.first().map(step => step.motif) } else { wanted }
  motif = chosen else return false
  whole = if @site is :end { @cap.length } else { 2 * @cap.length }
  units.is_rounded(whole, motif.length) and match @motif {
    some(own) => identical(own, motif) and @cap.kind == motif.kind()
    none => @site is :end | :junction and @cap.kind == :gap
  }
}

spec fn Anchor.is_at(self, corner: Corner) -> Bool {
  @site is :corner(own) and identical(own, corner)
}

// A stretch that starts or stops at a corner can hold a repeat.
spec fn Plan.has_room_for(self, stretch: PlannedStretch, rhythm: Rhythm) -> Bool {
  first = @anchors.get(stretch.first) else return false
  last = @anchors.get(stretch.last) else return false
  (first.site is not :corner(_) and last.site is not :corner(_))
    or has_room(rhythm, first.cap, last.cap, stretch.to - stretch.from)
}

// If the corner were kept, a repeat wouldn't fit between it and some end, junction or kept corner
// of its chain, or around the chain if that's a loop.
spec fn Plan.has_no_room_for(
  self,
  dropped: DroppedCorner,
  chain: Chain,
  pattern: Pattern,
  rhythm: Rhythm,
) -> Bool {
  at = dropped.corner.at
  any if_kept: Anchor {
    if_kept.is_at(dropped.corner)
      and if_kept.suits(pattern)
      and (not @leaves_room(chain, at, if_kept.cap, rhythm) or any stretch in @stretches {
        stretch.chain == dropped.chain
          and stretch.from != at
          and @anchors.get(stretch.first) is some(kept)
          and kept.site is :corner(_)
          and not has_room(
            rhythm,
            kept.cap,
            if_kept.cap,
            gap(stretch.from, at, lap_of(chain.track)),
          )
      })
      and @has_nodes_of(chain)
  }
}

// Each corner that was found on a chain starts one of its stretches, or else is listed as dropped.
spec fn Plan.accounts_for(self, found: [Corner], chain: Int) -> Bool {
  every corner in found {
    (any dropped in @dropped { dropped.chain == chain and identical(dropped.corner, corner) })
      or any stretch in @stretches {
        stretch.chain == chain
          and stretch.from == corner.at
          and @anchors.get(stretch.first) is some(anchor)
          and anchor.is_at(corner)
      }
  }
}

spec fn Plan.length_of(self, chain: Int) -> Int {
  @stretches.sum(stretch => if stretch.chain == chain { stretch.to - stretch.from } else { 0 })
}

spec fn Plan.has_nodes_of(self, chain: Chain) -> Bool {
  (first, last) = chain.ends else return true
  [first, last].all(node => @anchors.get(node) is some(anchor) and anchor.site is :end | :junction)
}

// It has all that an earlier plan had, and its new stretches are on this chain.
spec fn Plan.adds_to(self, earlier: Plan, chain: Int, pattern: Pattern) -> Bool {
  @adds_anchors_to(earlier, pattern)
    and @stretches.size >= earlier.stretches.size
    and @dropped.size >= earlier.dropped.size
    and @stretches[..earlier.stretches.size] == earlier.stretches
    and identical(@dropped[..earlier.dropped.size], earlier.dropped)
    and every i in earlier.stretches.size..@stretches.size { @stretches[i].chain == chain }
}

spec fn Plan.adds_anchors_to(self, earlier: Plan, pattern: Pattern) -> Bool {
  @anchors.size >= earlier.anchors.size
    and identical(@anchors[..earlier.anchors.size], earlier.anchors)
    and every i in earlier.anchors.size..@anchors.size { @anchors[i].suits(pattern) }
}

pub spec fn Plan.has_anchors_of(self, stretch: PlannedStretch) -> Bool {
  0 <= stretch.first < @anchors.size and 0 <= stretch.last < @anchors.size
}

// Whether one repeat fits within the limits between two caps.
spec fn has_room(rhythm: Rhythm, lead: Slot, tail: Slot, length: Int) -> Bool {
  rhythm.can_squeeze(Caps { lead, tail }, 1, length)
}

// Whether a repeat fits between a corner and each end of its chain, or around it if it's a loop.
spec fn Plan.leaves_room(self, chain: Chain, at: Int, cap: Slot, rhythm: Rhythm) -> Bool {
  length = chain.track.length()
  (first, last) = chain.ends else return has_room(rhythm, cap, cap, length)
  @anchors.get(first) is some(start)
    and @anchors.get(last) is some(end)
    and has_room(rhythm, start.cap, cap, at)
    and has_room(rhythm, cap, end.cap, length - at)
}
