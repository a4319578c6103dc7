// Decides where the pattern is pinned to the paths, and so where each stretch starts and stops.

import ./corners { Corner, Rule, gap, is_among, lap_of, lie_along }
import ./network { Chain, Network, Node }
import ./patterns { Motif, Pattern }
import ./spacing { Caps, Rhythm, Slot }

// A place where stretches meet or stop. A seam pins a loop that has no corners.
pub type Site = end | junction | corner(Corner) | seam

// `cap` is the part of its piece that goes on each stretch. An end or a junction has no motif if
// its neighbor's ornament leaves no room for one.
pub data Anchor { site: Site, motif: Motif?, cap: Slot }

// A stretch, as two distances along a chain, and the anchors at them.
pub data Run { chain: Int, from: Int, to: Int, first: Int, last: Int }

pub data DroppedCorner { chain: Int, corner: Corner }

// The first anchors are the network's nodes, in the same order.
pub data Plan { anchors: List<Anchor>, runs: List<Run>, dropped: List<DroppedCorner> }

pub fn Plan.of(network: Network, pattern: Pattern, rhythm: Rhythm, rule: Rule) -> Plan {
  var plan = Plan { anchors: node_anchors(network, pattern), runs: [], dropped: [] }
  for index, chain in network.chains {
    found = corners.find(chain.track, rule)
    kept = plan.corners_with_room(chain, found, pattern, rhythm)
    kept_at = Set.of(kept.map(corner => corner.at))
    for corner in found {
      if not kept_at.has(corner.at) { plan.dropped.push(DroppedCorner { chain: index, corner }) }
    }

    plan.add_runs(index, chain, kept, pattern)
  }

  plan
}

pub fn Plan.caps(self, run: Run) -> Caps {
  Caps { lead: @anchors[run.first].cap, tail: @anchors[run.last].cap }
}

fn anchor_at(site: Site, pattern: Pattern) -> Anchor {
  special = match site {
    :end => pattern.end
    :junction => pattern.junction
    :corner(_) => pattern.corner
    :seam => none
  }

  motif = special else pattern.repeat[0].motif

  // An end gets a whole piece, since half of one would be a stub.
  Anchor { site, motif, cap: if site == :end { motif.slot() } else { motif.half_slot() } }
}

// Ends and junctions can't be merged away as corners can. So where two are so close that their
// ornaments would overlap, the one with fewer arms leaves its place blank.
fn node_anchors(network: Network, pattern: Pattern) -> List<Anchor> {
  var anchors = network.nodes.map(node => {
    anchor_at(if node.arms == 1 { :end } else { :junction }, pattern)
  })

  var rivals = List.filled(anchors.size, List<Int>())
  for chain in network.chains {
    (first, last) = chain.ends else continue
    caps = Caps { lead: anchors[first].cap, tail: anchors[last].cap }
    if first != last and caps.rigid_length() > chain.track.length() {
      rivals[first].push(last)
      rivals[last].push(first)
    }
  }

  for index in List.filled_by(anchors.size, i => i).sorted_by(i => -network.nodes[i].arms) {
    if anchors[index].motif is none { continue }
    for rival in rivals[index] {
      anchors[rival].motif = none
      anchors[rival].cap.kind = :gap
    }
  }

  anchors
}

// The corners that leave room for a repeat on both sides. Dropping the others merges the stretches
// that would be too short into their neighbors.
fn Plan.corners_with_room(
  self,
  chain: Chain,
  found: [Corner],
  pattern: Pattern,
  rhythm: Rhythm,
) -> List<Corner> {
  proved require lie_along(found, chain.track)

  spec half = corner_cap(pattern)

  claim lie_along(result, chain.track) and every kept in result { is_among(kept, found) }

  // The corners that are kept have room on every side.
  claim every j, kept in result {
    every i in 0..j {
      has_room(rhythm, half, half, gap(result[i].at, kept.at, lap_of(chain.track)))
    }
  }

  claim every kept in result { @leaves_room(chain, kept.at, half, rhythm) }

  // Each of the others hasn't.
  claim every corner in found {
    is_among(corner, result)
      or not @leaves_room(chain, corner.at, half, rhythm)
      or any kept in result {
        kept.at != corner.at
          and not has_room(rhythm, half, half, gap(kept.at, corner.at, lap_of(chain.track)))
      }
  }

  cap = corner_cap(pattern)
  spacing = rhythm.shortest(Caps { lead: cap, tail: cap })
  length = chain.track.length()
  (first, last) = chain.ends else {
    return if length < spacing { [] } else { corners.thin_out(found, spacing, length) }
  }

  from = rhythm.shortest(Caps { lead: @anchors[first].cap, tail: cap })
  to = length - rhythm.shortest(Caps { lead: cap, tail: @anchors[last].cap })
  corners.thin_out(found.filter(corner => from <= corner.at <= to), spacing, none)
}

fn corner_cap(pattern: Pattern) -> Slot {
  (pattern.corner else pattern.repeat[0].motif).half_slot()
}

data Stop { at: Int, anchor: Int }

fn Plan.add_runs(edit self, index: Int, chain: Chain, kept: [Corner], pattern: Pattern) {
  var stops = List<Stop>()
  for corner in kept { stops.push(@add_stop(corner.at, :corner(corner), pattern)) }

  length = chain.track.length()
  if chain.ends is some((first, last)) {
    stops.insert(0, Stop { at: 0, anchor: first })
    stops.push(Stop { at: length, anchor: last })
  } else {
    if stops.is_empty() { stops.push(@add_stop(0, :seam, pattern)) }
    stops.push(Stop { at: stops[0].at + length, anchor: stops[0].anchor })
  }

  for i in 1..stops.size {
    (from, to) = (stops[i - 1], stops[i])
    @runs.push(Run { chain: index, from: from.at, to: to.at, first: from.anchor, last: to.anchor })
  }
}

fn Plan.add_stop(edit self, at: Int, site: Site, pattern: Pattern) -> Stop {
  @anchors.push(anchor_at(site, pattern))
  Stop { at, anchor: @anchors.size - 1 }
}

pub spec fn Plan.has_anchors_of(self, run: Run) -> Bool {
  0 <= run.first < @anchors.size and 0 <= run.last < @anchors.size
}

// Whether one repeat fits within the limits between two caps.
spec fn has_room(rhythm: Rhythm, lead: Slot, tail: Slot, length: Int) -> Bool {
  rhythm.can_squeeze(Caps { lead, tail }, 1, length)
}

// Whether a repeat fits between a corner and each end of its chain, or around it if it's a loop.
spec fn Plan.leaves_room(self, chain: Chain, at: Int, cap: Slot, rhythm: Rhythm) -> Bool {
  length = chain.track.length()
  (first, last) = chain.ends else return has_room(rhythm, cap, cap, length)
  @anchors.get(first) is some(start)
    and @anchors.get(last) is some(end)
    and has_room(rhythm, start.cap, cap, at)
    and has_room(rhythm, cap, end.cap, length - at)
}
