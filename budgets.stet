// Finds the cheapest design for a target. A search is far quicker with a small budget, so this
// raises the budget until a design reaches the target. Whatever is cheaper than that design was
// within the budget too. It's also quicker with few copies, so their caps are only raised when more
// might help. With a weight limit, it stops between steps to see if the target is out of reach.

import ./allowances { Allowances }
import ./builds { Build, fits }
import ./candidates { Candidate }
import ./caps { Capped }
import ./ceilings
import ./doubts { Doubts, is_beyond }
import ./efforts { Effort, Exhausted }
import ./goals
import ./parts { Amount, Chance, Load }
import ./solutions { Solution }
import ./systems { System }

// The limits may rule out more than this, so a step that doesn't fully heed them stops here.
const many_spares = 50

internal fn cheapest(system: System, target: Chance, room: Load) -> Solution? {
  claim is_cheapest(result, system, target, room)

  affordable = try within_each_limit(system, room)
  if ceilings.is_out_of_reach(affordable, target, many_spares) { return none }

  var allowed = Allowances(), doubts = Doubts(room)
  start = min(try first_budget(affordable, target, room, edit allowed, edit doubts), room.cost)
  if start == room.cost and ceilings.is_out_of_reach(try affordable.within(room), target) {
    return none
  }

  var budget = start
  while not doubts.rule_out(affordable, target, room) {
    trial = Load { ..room, cost: budget }
    found = cheapest_within(
      affordable,
      target,
      trial,
      edit allowed,
      edit doubts.effort,
    ) catch Exhausted(_) {
      continue
    }

    if found is not none or budget == room.cost { return found }
    budget = next_budget(budget, start, affordable, room, allowed)
  }

  none
}

// What both limits leave together can take as long to work out as a search, so that waits until
// there's a budget.
fn within_each_limit(system: System, room: Load) -> System? {
  claim if result is some(narrow) { narrow.needed == system.needed }
  claim every build: Build {
    (if result is some(narrow) and systems.permits(narrow, build) {
      systems.permits(system, build)
    })
      and if systems.permits(system, build) and fits(build, room) {
        result is some(narrow) and systems.permits(narrow, build)
      }
  }

  by_cost = try system.within(Load { ..parts.largest_load, cost: room.cost })
  by_cost.within(Load { ..parts.largest_load, weight: room.weight })
}

// Without weights there are far fewer undominated designs, so these searches soon find about the
// least that the target could cost. Unless the weight limit is in the way, that budget is enough.
// It returns none if a doubt proves right first.
fn first_budget(
  system: System,
  target: Chance,
  room: Load,
  edit allowed: Allowances,
  edit doubts: Doubts,
) -> Amount? {
  claim if result is none { is_beyond(system, target, room) }

  var start = system.least.cost, budget = start
  while not doubts.rule_out(system, target, room) {
    trial = Load { ..room, cost: budget }
    if system.within(trial) is some(narrow) and not ceilings.is_out_of_reach(narrow, target) {
      capped = caps.cap(narrow, allowed)

      // With the cheap parts for free, this is what the dear ones have to cost. A budget that's far
      // above that would buy any design for the rest, so it starts again from there.
      if capped.floor.price_gaps().last() is some(free) {
        dear = estimate(
          capped.eased(free, room.weight),
          target,
          trial,
          edit doubts.effort,
        ) catch Exhausted(_) {
          continue
        }

        if dear is some((cost, _)) and cost > start {
          (start, budget) = (cost, cost)
          continue
        }
      }

      guess = estimate(
        capped.eased(0, room.weight),
        target,
        trial,
        edit doubts.effort,
      ) catch Exhausted(_) {
        continue
      }

      if guess is some((cost, threat)) {
        // It's also far quicker to find out here which caps are too low.
        if threat is some(design) and capped.caps.all(cap => cap.spares <= many_spares) {
          allowed.raise_for(design, capped.caps, spare_weight: 0)
          continue
        }

        return cost
      }
    }

    if budget == room.cost { return budget }
    budget = next_budget(budget, start, system, room, allowed)
  }

  none
}

// Returns the least that the target could cost, and the design if that's only with a perfect
// backup.
fn estimate(
  capped: Capped,
  target: Chance,
  room: Load,
  edit effort: Effort,
) -> (Amount, Candidate?)? {
  guess = goals.cheapest(capped.floor, target, room, edit effort).map(found => found.load.cost)
  if guess != capped.floor.least.cost {
    cheaper = Load { ..room, cost: guess.map(cost => Amount(cost - 1)) else room.cost }
    if capped.threats_to(none, target, cheaper, edit effort).first() is some(threat) {
      return (threat.load.cost, threat)
    }
  }

  (try guess, none)
}

// Doubles what the budget has risen by since `start`.
fn next_budget(
  budget: Amount,
  start: Amount,
  system: System,
  room: Load,
  allowed: Allowances,
) -> Amount {
  claim if budget < room.cost { budget < result <= room.cost }

  capped = caps.cap(system, allowed)
  rise = max(budget - start, 0)
  upgrades = capped.floor.upgrades()

  // Once the rise would buy all of the cheaper upgrades together, more small steps would only
  // repeat the same search, so it goes on to the next price. But a cap only applies once the budget
  // buys more than its spares, so this leaves a margin for the last step to have tried the caps.
  enough = upgrades.sum(prices => i128(prices.filter(it => it <= rise).max() else 0))
  step = if rise < enough * (if capped.is_whole() { 1 } else { 2 }) {
    i128(rise) + 1
  } else {
    i128(upgrades.flat_map(prices => prices.filter(it => it > rise)).min() else return room.cost)
  }

  Amount(min(budget + step, room.cost))
}

fn cheapest_within(
  system: System,
  target: Chance,
  room: Load,
  edit allowed: Allowances,
  edit effort: Effort,
) -> Solution? {
  claim if succeeds { is_cheapest(result, system, target, room) }

  narrow = try system.within(room)
  loop {
    capped = caps.cap(narrow, allowed)
    chosen = goals.cheapest(capped.floor, target, room, edit effort)
    found: Solution? = if chosen is some(it) { Solution.of(it, capped.floor) } else { none }
    threats = capped.threats_to(found, target, room, edit effort)
    threat = threats.first() else {
      proof caps.the_floor_settles(capped, narrow, found, target, room)
      return found
    }

    allowed.raise_for(threat, capped.caps, room.weight - threat.load.weight)
  }
}

// The rest is for the claims.

internal spec fn is_cheapest(found: Solution?, system: System, target: Chance, room: Load) -> Bool {
  (if found is some(design) {
    design.is_for(system)
      and fits(design.build.value, room)
      and goals.reaches(design.build.value, system.needed, target)
  })
    and every rival: Build {
      if systems.permits(system, rival)
          and fits(rival, room)
          and goals.reaches(rival, system.needed, target) {
        found is some(design) and goals.leads_on_cost(design.build.value, rival, system.needed)
      }
    }
}
