// Works out how much room a system's required copies could leave for spares.
//
// A slack is how much more than the system's least a design may cost and weigh. But the cheapest
// models may be too heavy, and the lightest too dear, so that no design leaves nearly that much.

part proofs/slacks

import ./builds { Build, cost_of, weight_of }
import ./parts { Load }
import ./specs/meanings { copies_in, has_copies_of, permits, permits_first }
import ./systems { Component, System }

// Returns slacks that include the most that any design leaves of `slack`.
internal fn left_by(system: System, slack: Load) -> List<Load> {
  claim every build: Build {
    if permits(system, build) { leaves_at_most(result, [slack], build, system.least) }
  }

  // There can be very many, so they're only listed if the models could use up much of both limits.
  (cost, weight) = dearest_upgrades(system)
  if cost <= slack.cost / 8 or weight <= slack.weight / 8 {
    prove every build: Build {
      if permits(system, build) { leaves_at_most([slack], [slack], build, system.least) }
    } by {
      meanings.least_is_least(system, build)
    }

    return [slack]
  }

  after(system, [slack])
}

// The most that the choice of models could add to the least cost, and to the least weight.
fn dearest_upgrades(system: System) -> (i128, i128) {
  var cost: i128 = 0, weight: i128 = 0
  match system.kind {
    :component(component) => for upgrade in upgrades_of(component) {
      cost = max(cost, i128(upgrade.cost) * component.min_copies)
      weight = max(weight, i128(upgrade.weight) * component.min_copies)
    }
    :shared(_) => {}
    :group(members) => for member in members {
      inside = dearest_upgrades(member)
      cost += inside.0
      weight += inside.1
    }
  }

  (cost, weight)
}

// How much more each model costs and weighs than the least that a copy could.
fn upgrades_of(component: Component) -> List<Load> {
  component.models.map(it => Load { cost: it.cost, weight: it.weight }.minus(component.least_each))
}

fn after(system: System, slacks: [Load]) -> List<Load> {
  claim every build: Build {
    if permits(system, build) { leaves_at_most(result, slacks, build, system.least) }
  }

  var left = copy slacks
  match system.kind {
    :component(component) => for done in 0..component.min_copies {
      next = after_one_of(upgrades_of(component), left)
      prove every build: Build { follows_copies(next, slacks, component, done + 1, build) } by {
        one_more_copy(next, left, slacks, component, done, build)
      }

      left = next
    }
    :shared(_) => {}
    :group(members) => for done, member in members {
      next = after(member, left)
      prove every build: Build { follows_members(next, slacks, members, done + 1, build) } by {
        one_more_member(next, left, slacks, members, done, build)
      }

      left = next
    }
  }

  left
}

fn after_one_of(upgrades: [Load], slacks: [Load]) -> List<Load> {
  claim every upgrade in upgrades { leaves(result, slacks, upgrade.cost, upgrade.weight) }

  var left = List<Load>()
  for done, upgrade in upgrades {
    invariant every it in upgrades[..done] { leaves(left, slacks, it.cost, it.weight) }

    for slack in slacks {
      if upgrade.is_within(slack) { left.push(slack.minus(upgrade)) }
    }
  }

  largest(left)
}

// Drops each slack that's within another.
fn largest(take slacks: List<Load>) -> List<Load> {
  claim every slack in old slacks { has_room(result, slack.cost, slack.weight) }

  slacks.sort_by(slack => (-slack.cost, -slack.weight))
  var kept = List<Load>()
  for at, slack in slacks {
    invariant every seen in slacks[..at] { has_room(kept, seen.cost, seen.weight) }

    if not (kept.last() is some(last) and slack.is_within(last)) { kept.push(slack) }
  }

  kept
}

// The rest is for the claims.

internal spec fn has_room(slacks: [Load], cost: Int, weight: Int) -> Bool {
  any slack in slacks { slack.cost >= cost and slack.weight >= weight }
}

// Whether `left` has room for what remains of each slack, once this much is taken out of it.
spec fn leaves(left: [Load], slacks: [Load], cost: Int, weight: Int) -> Bool {
  every slack in slacks {
    if cost <= slack.cost and weight <= slack.weight {
      has_room(left, slack.cost - cost, slack.weight - weight)
    }
  }
}

// The same, for what a build takes beyond the least that it could.
internal spec fn leaves_at_most(left: [Load], slacks: [Load], build: Build, least: Load) -> Bool {
  leaves(left, slacks, cost_of(build) - least.cost, weight_of(build) - least.weight)
}
