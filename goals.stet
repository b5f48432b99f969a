// Picks one design from a system's front: the most reliable, or the cheapest that reaches a target.

import ./builds { Build, cost_of, fits, ways_of, weight_of }
import ./candidates { Candidate }
import ./parts { Amount, Chance, Load, certain }
import ./search
import ./systems { System, allows }
import ./tallies

internal fn most_reliable(system: System, room: Load) -> Candidate? {
  claim if result is some(chosen) { chosen.tally.is_for(system) and chosen.load.is_within(room) }
  claim every rival: Build {
    if allows(system, rival) and fits(rival, room) {
      result is some(chosen) and leads_on_reliability(chosen.tally.build.value, rival, system)
    }
  }

  found = search.front(system, room)
  var leader: Candidate? = none
  for at, candidate in found {
    invariant if leader is some(ahead) { found.has(ahead) }
    invariant every seen in found[..at] {
      leader is some(ahead)
        and leads_on_reliability(ahead.tally.build.value, seen.tally.build.value, system)
    }

    if leader is some(ahead) {
      (gain, cost, weight) = changes(ahead, candidate)
      if (-gain, cost, weight) >= (0, 0, 0) { continue }
    }

    leader = candidate
  }

  leader
}

internal fn cheapest(system: System, target: Chance, room: Load) -> Candidate? {
  claim is_cheapest(result, system, target, room)

  ceiling = tallies.strongest(system)
  if not ceiling.reliability(system).reaches(target) { return none }

  // Without weights there are far fewer undominated designs, so that search soon finds the least
  // that the target could cost. Unless the weight limit is in the way, it's the budget that we
  // need.
  guess = cheapest_from(system.least.cost, system.weightless(), target, room)
  cheapest_from(guess?.load.cost else room.cost, system, target, room)
}

// A search is far quicker with a small budget, so this raises the budget until a design reaches the
// target. Whatever is cheaper than that design was within the budget too.
fn cheapest_from(first_budget: Amount, system: System, target: Chance, room: Load) -> Candidate? {
  claim is_cheapest(result, system, target, room)

  if not system.least.is_within(room) {
    prove every rival: Build {
      if allows(system, rival) { not fits(rival, room) }
    } by {
      systems.known_of_design(system, rival)
    }

    return none
  }

  dearest = system.dearest_cost()
  var budget = min(first_budget, room.cost)
  loop {
    decreases room.cost - budget

    found = cheapest_within(system, target, Load { ..room, cost: budget })
    if found is not none or budget == room.cost { return found }

    // Once every design is affordable, more small steps would only repeat the same search.
    next = i128(budget) + max(budget - system.least.cost, 0) / 2 + 1
    budget = if next < room.cost and next < dearest { Amount(next) } else { room.cost }
  }
}

fn cheapest_within(system: System, target: Chance, room: Load) -> Candidate? {
  claim is_cheapest(result, system, target, room)

  found = search.front(system, room)
  var leader: Candidate? = none
  for at, candidate in found {
    invariant if leader is some(ahead) {
      found.has(ahead) and reaches(ahead.tally.build.value, system, target)
    }

    invariant every seen in found[..at] {
      if reaches(seen.tally.build.value, system, target) {
        leader is some(ahead)
          and leads_on_cost(ahead.tally.build.value, seen.tally.build.value, system)
      }
    }

    if not candidate.tally.reliability(system).reaches(target) { continue }
    if leader is some(ahead) {
      (gain, cost, weight) = changes(ahead, candidate)
      if (cost, -gain, weight) >= (0, 0, 0) { continue }
    }

    leader = candidate
  }

  leader
}

// Returns the sign of the change in reliability, and the changes in cost and weight.
fn changes(from: Candidate, to: Candidate) -> (Int, Int, Int) {
  gain = to.tally.ways[0].compare(from.tally.ways[0])
  (gain, to.load.cost - from.load.cost, to.load.weight - from.load.weight)
}

// The rest is for the claims. Two designs for one system have the same number of outcomes, so the
// one that works in more ways is the more reliable.

// `a` is more reliable, or else as reliable and cheaper, or else ties on both and is no heavier.
internal spec fn leads_on_reliability(a: Build, b: Build, system: System) -> Bool {
  gain = ways_of(a, system.needed) - ways_of(b, system.needed)
  if gain != 0 { return gain > 0 }
  if cost_of(a) != cost_of(b) { cost_of(a) < cost_of(b) } else { weight_of(a) <= weight_of(b) }
}

// `a` is cheaper, or else as cheap and more reliable, or else ties on both and is no heavier.
internal spec fn leads_on_cost(a: Build, b: Build, system: System) -> Bool {
  if cost_of(a) != cost_of(b) {
    cost_of(a) < cost_of(b)
  } else {
    leads_on_reliability(a, b, system)
  }
}

internal spec fn reaches(build: Build, system: System, target: Chance) -> Bool {
  ways_of(build, system.needed) * certain >= target.units * system.outcomes.value()
}

internal spec fn is_cheapest(
  found: Candidate?,
  system: System,
  target: Chance,
  room: Load,
) -> Bool {
  (if found is some(chosen) {
    chosen.tally.is_for(system)
      and chosen.load.is_within(room)
      and reaches(chosen.tally.build.value, system, target)
  })
    and every rival: Build {
      if allows(system, rival) and fits(rival, room) and reaches(rival, system, target) {
        found is some(chosen) and leads_on_cost(chosen.tally.build.value, rival, system)
      }
    }
}
