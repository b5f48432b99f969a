// Narrows a system to the limits. It works out how much room the required copies could leave, and
// then how many spares of each component could fit in that.
//
// A slack is how much more than the system's least a design may cost and weigh. But the cheapest
// models may be too heavy, and the lightest too dear, so that no design leaves nearly that much.

part proofs/narrowing

import ./builds { Build, cost_of, fits, weight_of }
import ./parts { Load }
import ./placing
import ./specs/meanings {
  copies_in, first_copies, first_cost, first_weight, has_copies_of, least_is_least, permits,
  permits_first, spare_copies_can_go, takes_at_least,
}
import ./systems { Component, System, names_in }

// Returns the system without the copies that couldn't fit in `room`, or none if nothing could. So a
// generous `max_copies` costs no time.
internal fn within(system: System, room: Load) -> System? {
  claim keeps_what_fits(result, system, room)

  prove every build: Build {
    if permits(system, build) {
      takes_at_least(build, system.least.cost, system.least.weight)
    }
  } by {
    least_is_least(system, build)
  }

  if not system.least.is_within(room) { return none }
  left = left_by(system, room.minus(system.least))
  prove every build: Build {
    if permits(system, build) and fits(build, room) {
      has_room_for_spares(left, build, without_spares(system, build))
    }
  } by {
    spares_can_go(system, build)
  }

  if left.is_empty() { none } else { narrowed(system, left) }
}

// The same, but by each limit alone, so it may keep more copies. What both limits leave together
// can take as long to work out as a search.
internal fn within_each_limit(system: System, room: Load) -> System? {
  claim keeps_what_fits(result, system, room)

  by_cost = try within(system, Load { ..parts.largest_load, cost: room.cost })
  within(by_cost, Load { ..parts.largest_load, weight: room.weight })
}

// A design's spare copies have to fit in one of the slacks.
fn narrowed(system: System, left: [Load]) -> System {
  claim narrows(result, system, left)
  claim names_in(result) == names_in(system)

  match system.kind {
    :component(component) =>
      system.with_max_copies(max(most_copies(component, left), system.needed))
    :shared(_) => system
    :group(members) => {
      narrow = system.with_members(members.map(member => narrowed(member, left)))
      proof if narrow.kind is :group(inside) {
        prove every build: Build { narrows_first(inside, members, members.size, left, build) } by {
          narrow_members(inside, members, members.size, left, build)
        }
      }

      narrow
    }
  }
}

// No design has more copies than this, even if the component gets all of the slack.
fn most_copies(component: Component, left: [Load]) -> Int {
  claim component.min_copies <= result <= component.max_copies
  claim every build: Build {
    if has_copies_of(component, build)
        and component.min_copies <= copies_in(build) <= component.max_copies
        and has_room_for_spares(left, build, first_copies(build, component.min_copies)) {
      copies_in(build) <= result
    }
  }

  var spares = 0
  for slack in left { spares = max(spares, most_spares(component, slack)) }

  component.min_copies + spares
}

fn most_spares(component: Component, slack: Load) -> Int {
  claim 0 <= result <= component.max_copies - component.min_copies
    and holds_spares(component, slack, result)

  // If one model costs nothing and another weighs nothing, it takes both limits to hold them down.
  // So this adds the shares of the two that a copy takes, which doesn't depend on their units.
  (cost, weight) = (i128(slack.cost), i128(slack.weight))
  shares = component.models.map(model => model.cost * (weight + 1) + model.weight * (cost + 1))
  least_share = shares.min() else panic("a component has a model")
  both_limits = cost * (weight + 1) + weight * (cost + 1)

  var most = i128(component.max_copies - component.min_copies)
  if component.least_each.cost > 0 { most = min(most, cost / component.least_each.cost) }
  if component.least_each.weight > 0 { most = min(most, weight / component.least_each.weight) }
  if least_share > 0 { most = min(most, both_limits / least_share) }

  prove every build: Build {
    if has_spares_in(component, build, slack) { copies_in(build) - component.min_copies <= most }
  } by {
    shares_add_up(component, build, 1, 0, component.least_each.cost)
    shares_add_up(component, build, 0, 1, component.least_each.weight)
    shares_add_up(component, build, weight + 1, cost + 1, least_share)
  }

  Int(most)
}

// If the choice of models can take no more than one part in this many of a slack's cost, or of its
// weight, then some design leaves nearly all of both. Listing the slacks would rule out few copies.
const small_share = 8

// Returns slacks that include the most that any design leaves of `slack`.
fn left_by(system: System, slack: Load) -> List<Load> {
  claim every build: Build {
    if permits(system, build) { leaves_at_most(result, [slack], build, system.least) }
  }

  // There can be very many, so they're only listed if the models could use up much of both limits.
  (cost, weight) = dearest_upgrades(system)
  if cost <= slack.cost / small_share or weight <= slack.weight / small_share {
    prove every build: Build {
      if permits(system, build) { leaves_at_most([slack], [slack], build, system.least) }
    } by {
      least_is_least(system, build)
    }

    return [slack]
  }

  after(system, [slack])
}

// The most that the choice of models could add to the least cost, and to the least weight.
fn dearest_upgrades(system: System) -> (i128, i128) {
  var cost: i128 = 0, weight: i128 = 0
  match system.kind {
    :component(component) => for upgrade in upgrades_of(component) {
      cost = max(cost, i128(upgrade.cost) * component.min_copies)
      weight = max(weight, i128(upgrade.weight) * component.min_copies)
    }
    :shared(_) => {}
    :group(members) => for member in members {
      inside = dearest_upgrades(member)
      cost += inside.0
      weight += inside.1
    }
  }

  (cost, weight)
}

// How much more each model costs and weighs than the least that a copy could.
fn upgrades_of(component: Component) -> List<Load> {
  component.models.map(it => Load { cost: it.cost, weight: it.weight }.minus(component.least_each))
}

fn after(system: System, slacks: [Load]) -> List<Load> {
  claim every build: Build {
    if permits(system, build) { leaves_at_most(result, slacks, build, system.least) }
  }

  var left = copy slacks
  match system.kind {
    :component(component) => for done in 0..component.min_copies {
      next = after_one_of(upgrades_of(component), left)
      prove every build: Build { follows_copies(next, slacks, component, done + 1, build) } by {
        one_more_copy(next, left, slacks, component, done, build)
      }

      left = next
    }
    :shared(_) => {}
    :group(members) => for done, member in members {
      next = after(member, left)
      prove every build: Build { follows_members(next, slacks, members, done + 1, build) } by {
        one_more_member(next, left, slacks, members, done, build)
      }

      left = next
    }
  }

  left
}

fn after_one_of(upgrades: [Load], slacks: [Load]) -> List<Load> {
  claim every upgrade in upgrades { leaves(result, slacks, upgrade.cost, upgrade.weight) }

  var left = List<Load>()
  for done, upgrade in upgrades {
    invariant every it in upgrades[..done] { leaves(left, slacks, it.cost, it.weight) }

    for slack in slacks {
      if upgrade.is_within(slack) { left.push(slack.minus(upgrade)) }
    }
  }

  largest(left)
}

// Drops each slack that's within another.
fn largest(take slacks: List<Load>) -> List<Load> {
  claim every slack in old slacks { has_room(result, slack.cost, slack.weight) }

  slacks.sort_by(slack => (-slack.cost, -slack.weight))
  var kept = List<Load>()
  for at, slack in slacks {
    invariant every seen in slacks[..at] { has_room(kept, seen.cost, seen.weight) }

    if not (kept.last() is some(last) and slack.is_within(last)) { kept.push(slack) }
  }

  kept
}

// The rest is for the claims.

// The narrowed system has none but the system's designs, and all of those that fit in `room`.
spec fn keeps_what_fits(narrowed: System?, system: System, room: Load) -> Bool {
  (if narrowed is some(narrow) { narrow.needed == system.needed })
    and (every build: Build {
      if narrowed is some(narrow) and permits(narrow, build) { permits(system, build) }
    })
    and every build: Build {
      if permits(system, build) and fits(build, room) {
        narrowed is some(narrow) and permits(narrow, build)
      }
    }
}

spec fn has_room(slacks: [Load], cost: Int, weight: Int) -> Bool {
  any slack in slacks { slack.cost >= cost and slack.weight >= weight }
}

// Whether `left` has room for what remains of each slack, once this much is taken out of it.
spec fn leaves(left: [Load], slacks: [Load], cost: Int, weight: Int) -> Bool {
  every slack in slacks {
    if cost <= slack.cost and weight <= slack.weight {
      has_room(left, slack.cost - cost, slack.weight - weight)
    }
  }
}

// The same, for what a build takes beyond the least that it could.
spec fn leaves_at_most(left: [Load], slacks: [Load], build: Build, least: Load) -> Bool {
  leaves(left, slacks, cost_of(build) - least.cost, weight_of(build) - least.weight)
}
