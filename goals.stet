// Picks one design from a layout's front: the most reliable, or the cheapest that reaches a target.

import ./builds { Build, cost_of, fits, ways_of, weight_of }
import ./candidates { Candidate }
import ./efforts { Effort }
import ./forecasts
import ./layouts { Layout, allows }
import ./parts { Chance, Load, certain }
import ./search
import ./specs/gains
import ./specs/meanings
import ./systems { System }

internal fn most_reliable(layout: Layout, room: Load) -> Candidate? {
  claim if result is some(chosen) { chosen.tally.is_for(layout) and chosen.load.is_within(room) }
  claim every rival: Build {
    if allows(layout, rival) and fits(rival, room) {
      result is some(chosen)
        and leads_on_reliability(chosen.tally.build.value, rival, layout.needed)
    }
  }

  found = search.front(layout, room)
  proof ways_decide(layout)
  var leader: Candidate? = none
  for at, candidate in found {
    invariant if leader is some(ahead) { found.has(ahead) }
    invariant every seen in found[..at] {
      leader is some(ahead)
        and leads_on_reliability(ahead.tally.build.value, seen.tally.build.value, layout.needed)
    }

    if leader is some(ahead) {
      (gain, cost, weight) = changes(ahead, candidate)
      if (-gain, cost, weight) >= (0, 0, 0) { continue }
    }

    leader = candidate
  }

  proof if leader is some(ahead) {
    leading_the_front(ahead.tally.build.value, found, layout, room)
  }

  leader
}

internal fn cheapest(
  layout: Layout,
  target: Chance,
  room: Load,
  edit effort: Effort,
) -> Candidate? {
  claim if succeeds { is_cheapest(result, layout, target, room) }

  found = forecasts.front_for(layout, target, :reach, room, edit effort)
  proof ways_decide(layout)
  var leader: Candidate? = none
  for at, candidate in found {
    invariant if leader is some(ahead) {
      found.has(ahead) and reaches(ahead.tally.build.value, layout.needed, target)
    }

    invariant every seen in found[..at] {
      if reaches(seen.tally.build.value, layout.needed, target) {
        leader is some(ahead)
          and leads_on_cost(ahead.tally.build.value, seen.tally.build.value, layout.needed)
      }
    }

    if not candidate.tally.reliability(layout).reaches(target) { continue }
    if leader is some(ahead) {
      (gain, cost, weight) = changes(ahead, candidate)
      if (cost, -gain, weight) >= (0, 0, 0) { continue }
    }

    leader = candidate
  }

  leader
}

// Returns the sign of the change in reliability, and the changes in cost and weight.
fn changes(from: Candidate, to: Candidate) -> (Int, Int, Int) {
  gain = to.tally.ways[0].compare(from.tally.ways[0])
  (gain, to.load.cost - from.load.cost, to.load.weight - from.load.weight)
}

// The rest is for the claims.

// `a` is more reliable, or else as reliable and cheaper, or else ties on both and is no heavier.
internal spec fn leads_on_reliability(a: Build, b: Build, needed: Int) -> Bool {
  gain = gains.gain(a, b, needed)
  if gain != 0 { return gain > 0 }
  if cost_of(a) != cost_of(b) { cost_of(a) < cost_of(b) } else { weight_of(a) <= weight_of(b) }
}

// `a` is cheaper, or else as cheap and more reliable, or else ties on both and is no heavier.
internal spec fn leads_on_cost(a: Build, b: Build, needed: Int) -> Bool {
  if cost_of(a) != cost_of(b) {
    cost_of(a) < cost_of(b)
  } else {
    leads_on_reliability(a, b, needed)
  }
}

internal spec fn reaches(build: Build, needed: Int, target: Chance) -> Bool {
  ways_of(build, needed) * certain >= target.units * builds.outcomes_of(build)
}

// Whether no design that fits in `room` reaches the target. If `room` is none, no design at all
// does.
internal spec fn is_beyond(system: System, target: Chance, room: Load?) -> Bool {
  every rival: Build {
    if meanings.permits(system, rival) and (if room is some(limits) { fits(rival, limits) }) {
      not reaches(rival, system.needed, target)
    }
  }
}

spec fn is_cheapest(found: Candidate?, layout: Layout, target: Chance, room: Load) -> Bool {
  (if found is some(chosen) {
    chosen.tally.is_for(layout)
      and chosen.load.is_within(room)
      and reaches(chosen.tally.build.value, layout.needed, target)
  })
    and every rival: Build {
      if allows(layout, rival) and fits(rival, room) and reaches(rival, layout.needed, target) {
        found is some(chosen) and leads_on_cost(chosen.tally.build.value, rival, layout.needed)
      }
    }
}

// All of a layout's builds have the same number of outcomes, so the one that works in more ways is
// the more reliable.
internal proof fn ways_decide(layout: Layout) {
  claim every a: Build {
    every b: Build {
      if allows(layout, a) and allows(layout, b) {
        gains.gain(a, b, layout.needed).sign()
          == (ways_of(a, layout.needed) - ways_of(b, layout.needed)).sign()
      }
    }
  } by {
    layouts.known_of_design(layout, a)
    layouts.known_of_design(layout, b)
  }

  claim every build: Build {
    if allows(layout, build) { builds.outcomes_of(build) == layout.outcomes.value() }
  } by {
    layouts.known_of_design(layout, build)
  }
}

internal proof fn a_lead_passes_on(leader: Build, build: Build, rival: Build, needed: Int) {
  require cost_of(build) <= cost_of(rival), weight_of(build) <= weight_of(rival)
  require gains.gain(build, rival, needed) >= 0

  claim if leads_on_reliability(leader, build, needed) {
    leads_on_reliability(leader, rival, needed)
  }

  claim if leads_on_cost(leader, build, needed) { leads_on_cost(leader, rival, needed) }

  gains.gains_chain(leader, build, rival, needed)
}

internal proof fn a_no_weaker_one_reaches(build: Build, rival: Build, needed: Int, target: Chance) {
  require gains.gain(build, rival, needed) >= 0

  claim if reaches(rival, needed, target) { reaches(build, needed, target) }
}

proof fn leading_the_front(leader: Build, found: [Candidate], layout: Layout, room: Load) {
  require search.is_front(found, layout, room)
  require every seen in found {
    leads_on_reliability(leader, seen.tally.build.value, layout.needed)
  }

  claim every rival: Build {
    if allows(layout, rival) and fits(rival, room) {
      leads_on_reliability(leader, rival, layout.needed)
    }
  } by {
    ways_decide(layout)
    if found.first_where(it => it.is_as_good_as(rival, layout.needed, layout.needed))
        is some(seen) {
      a_lead_passes_on(leader, seen.tally.build.value, rival, layout.needed)
    }
  }
}
