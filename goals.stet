// Picks one design from a layout's front: the most reliable, or the cheapest that reaches a target.

import ./builds { Build, cost_of, fits, ways_of, weight_of }
import ./candidates { Candidate }
import ./gains
import ./parts { Chance, Load, certain }
import ./search
import ./layouts { Layout, allows }

internal fn most_reliable(layout: Layout, room: Load) -> Candidate? {
  claim if result is some(chosen) { chosen.tally.is_for(layout) and chosen.load.is_within(room) }
  claim every rival: Build {
    if allows(layout, rival) and fits(rival, room) {
      result is some(chosen)
        and leads_on_reliability(chosen.tally.build.value, rival, layout.needed)
    }
  }

  found = search.front(layout, room)
  var leader: Candidate? = none
  for at, candidate in found {
    invariant if leader is some(ahead) { found.has(ahead) }
    invariant every seen in found[..at] {
      leader is some(ahead)
        and leads_on_reliability(ahead.tally.build.value, seen.tally.build.value, layout.needed)
    }

    if leader is some(ahead) {
      (gain, cost, weight) = changes(ahead, candidate)
      if (-gain, cost, weight) >= (0, 0, 0) { continue }
    }

    leader = candidate
  }

  leader
}

internal fn cheapest(layout: Layout, target: Chance, room: Load) -> Candidate? {
  claim is_cheapest(result, layout, target, room)

  found = search.front(layout, room)
  var leader: Candidate? = none
  for at, candidate in found {
    invariant if leader is some(ahead) {
      found.has(ahead) and reaches(ahead.tally.build.value, layout.needed, target)
    }

    invariant every seen in found[..at] {
      if reaches(seen.tally.build.value, layout.needed, target) {
        leader is some(ahead)
          and leads_on_cost(ahead.tally.build.value, seen.tally.build.value, layout.needed)
      }
    }

    if not candidate.tally.reliability(layout).reaches(target) { continue }
    if leader is some(ahead) {
      (gain, cost, weight) = changes(ahead, candidate)
      if (cost, -gain, weight) >= (0, 0, 0) { continue }
    }

    leader = candidate
  }

  leader
}

// Returns the sign of the change in reliability, and the changes in cost and weight.
fn changes(from: Candidate, to: Candidate) -> (Int, Int, Int) {
  gain = to.tally.ways[0].compare(from.tally.ways[0])
  (gain, to.load.cost - from.load.cost, to.load.weight - from.load.weight)
}

// The rest is for the claims.

// `a` is more reliable, or else as reliable and cheaper, or else ties on both and is no heavier.
internal spec fn leads_on_reliability(a: Build, b: Build, needed: Int) -> Bool {
  gain = gains.gain(a, b, needed)
  if gain != 0 { return gain > 0 }
  if cost_of(a) != cost_of(b) { cost_of(a) < cost_of(b) } else { weight_of(a) <= weight_of(b) }
}

// `a` is cheaper, or else as cheap and more reliable, or else ties on both and is no heavier.
internal spec fn leads_on_cost(a: Build, b: Build, needed: Int) -> Bool {
  if cost_of(a) != cost_of(b) {
    cost_of(a) < cost_of(b)
  } else {
    leads_on_reliability(a, b, needed)
  }
}

internal spec fn reaches(build: Build, needed: Int, target: Chance) -> Bool {
  ways_of(build, needed) * certain >= target.units * builds.outcomes_of(build)
}

internal spec fn is_cheapest(
  found: Candidate?,
  layout: Layout,
  target: Chance,
  room: Load,
) -> Bool {
  (if found is some(chosen) {
    chosen.tally.is_for(layout)
      and chosen.load.is_within(room)
      and reaches(chosen.tally.build.value, layout.needed, target)
  })
    and every rival: Build {
      if allows(layout, rival) and fits(rival, room) and reaches(rival, layout.needed, target) {
        found is some(chosen) and leads_on_cost(chosen.tally.build.value, rival, layout.needed)
      }
    }
}
