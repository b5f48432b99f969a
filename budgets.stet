// Finds the cheapest design for a target. A search is far quicker with a small budget, so this
// raises the budget until a design reaches the target. Whatever is cheaper than that design was
// within the budget too. It's also quicker with few copies, so their caps are only raised when more
// might help.

import ./allowances { Allowances }
import ./builds { Build, fits }
import ./caps
import ./ceilings
import ./goals
import ./parts { Amount, Chance, Load }
import ./solutions { Solution }
import ./systems { System }

internal fn cheapest(system: System, target: Chance, room: Load) -> Solution? {
  claim is_cheapest(result, system, target, room)

  affordable = try system.within(room)
  if ceilings.is_out_of_reach(affordable, target) { return none }

  var allowed = Allowances()
  var budget = min(first_budget(affordable, target, room, edit allowed), room.cost)
  loop {
    decreases room.cost - budget

    found = cheapest_within(affordable, target, Load { ..room, cost: budget }, edit allowed)
    if found is not none or budget == room.cost { return found }
    budget = next_budget(budget, affordable, room, allowed)
  }
}

// Without weights there are far fewer undominated designs, so these searches soon find about the
// least that the target could cost. Unless the weight limit is in the way, that budget is enough.
fn first_budget(system: System, target: Chance, room: Load, edit allowed: Allowances) -> Amount {
  var budget = system.least.cost
  loop {
    trial = Load { ..room, cost: budget }
    narrow = system.within(trial) else {
      if budget == room.cost { return budget }
      budget = next_budget(budget, system, room, allowed)
      continue
    }

    capped = caps.cap(narrow, allowed).weightless()
    guess = goals.cheapest(capped.floor, target, trial).map(found => found.load.cost)
    if guess == system.least.cost { return system.least.cost }

    // It's also far quicker to find out here which caps are too low.
    cheaper = Load { ..room, cost: guess.map(cost => Amount(cost - 1)) else budget }
    threats = capped.threats_to(none, target, cheaper)
    if threats.first() is some(threat) {
      allowed.raise_for(threat, capped.caps, spare_weight: 0)
    } else if guess is none and budget < room.cost {
      budget = next_budget(budget, system, room, allowed)
    } else {
      return guess else budget
    }
  }
}

fn next_budget(budget: Amount, system: System, room: Load, allowed: Allowances) -> Amount {
  // Once every design within the caps is affordable, more small steps would only repeat the same
  // search. But a cap only applies once the budget buys more than its spares, so this leaves a
  // margin for the last step to have tried the caps.
  capped = caps.cap(system, allowed)
  enough = i128(capped.floor.dearest_cost()) * if capped.is_whole() { 1 } else { 4 }
  next = i128(budget) + max(budget - system.least.cost, 0) / 2 + 1
  if next < room.cost and next < enough { Amount(next) } else { room.cost }
}

fn cheapest_within(
  system: System,
  target: Chance,
  room: Load,
  edit allowed: Allowances,
) -> Solution? {
  claim is_cheapest(result, system, target, room)

  narrow = try system.within(room)
  loop {
    capped = caps.cap(narrow, allowed)
    chosen = goals.cheapest(capped.floor, target, room)
    found: Solution? = if chosen is some(it) { Solution.of(it, capped.floor) } else { none }
    threats = capped.threats_to(found, target, room)
    threat = threats.first() else {
      proof caps.the_floor_settles(capped, narrow, found, target, room)
      return found
    }

    allowed.raise_for(threat, capped.caps, room.weight - threat.load.weight)
  }
}

// The rest is for the claims.

internal spec fn is_cheapest(found: Solution?, system: System, target: Chance, room: Load) -> Bool {
  (if found is some(design) {
    design.is_for(system)
      and fits(design.build.value, room)
      and goals.reaches(design.build.value, system.needed, target)
  })
    and every rival: Build {
      if systems.permits(system, rival)
          and fits(rival, room)
          and goals.reaches(rival, system.needed, target) {
        found is some(design) and goals.leads_on_cost(design.build.value, rival, system.needed)
      }
    }
}
