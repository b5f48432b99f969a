// Finds the cheapest design for a target. A search is far quicker with a small budget, so this
// raises the budget until a design reaches the target. Whatever is cheaper than that design was
// within the budget too. It's also quicker with few copies, so their caps are only raised when more
// might help.

import ./builds { Build, fits }
import ./caps
import ./ceilings
import ./designs { Design }
import ./goals
import ./parts { Amount, Chance, Load }
import ./systems { System }

// Any size gives the same answers. With this one, a modest `max_copies` isn't capped at all.
const first_batch = 4

internal fn cheapest(system: System, target: Chance, room: Load) -> Design? {
  claim is_cheapest(result, system, target, room)

  affordable = try system.within(room)
  if ceilings.is_out_of_reach(affordable, target) { return none }

  var batch = first_batch
  var budget = min(first_budget(affordable, target, room, edit batch), room.cost)
  loop {
    decreases room.cost - budget

    found = cheapest_within(affordable, target, Load { ..room, cost: budget }, edit batch)
    if found is not none or budget == room.cost { return found }
    budget = next_budget(budget, affordable, room, batch)
  }
}

// Without weights there are far fewer undominated designs, so these searches soon find about the
// least that the target could cost. Unless the weight limit is in the way, that budget is enough.
fn first_budget(system: System, target: Chance, room: Load, edit batch: Int) -> Amount {
  var budget = system.least.cost
  loop {
    trial = Load { ..room, cost: budget }
    narrow = system.within(trial) else panic("the least fits")
    capped = caps.cap(narrow, batch, room.weight - system.least.weight).weightless()
    if goals.cheapest(capped.floor, target, trial) is some(guess) { return guess.load.cost }

    if capped.may_beat(none, target, trial) {
      batch *= 2
    } else if budget < room.cost {
      budget = next_budget(budget, system, room, batch)
    } else {
      return budget
    }
  }
}

fn next_budget(budget: Amount, system: System, room: Load, batch: Int) -> Amount {
  // Once every design within the caps is affordable, more small steps would only repeat the same
  // search. But a cap only applies once the budget buys two batches, so this leaves a margin for
  // the last step to have tried the caps.
  dearest = caps.cap(system, 4 * batch, room.weight - system.least.weight).floor.dearest_cost()
  next = i128(budget) + max(budget - system.least.cost, 0) / 2 + 1
  if next < room.cost and next < dearest { Amount(next) } else { room.cost }
}

fn cheapest_within(system: System, target: Chance, room: Load, edit batch: Int) -> Design? {
  claim is_cheapest(result, system, target, room)

  narrow = try system.within(room)
  loop {
    capped = caps.cap(narrow, batch, room.weight - system.least.weight)
    chosen = goals.cheapest(capped.floor, target, room)
    found: Design? = if chosen is some(it) { Design.of(it, capped.floor) } else { none }
    if not capped.may_beat(found, target, room) {
      proof caps.the_floor_settles(capped, narrow, found, target, room)
      return found
    }

    batch *= 2
  }
}

// The rest is for the claims.

internal spec fn is_cheapest(found: Design?, system: System, target: Chance, room: Load) -> Bool {
  (if found is some(design) {
    design.is_for(system)
      and fits(design.build.value, room)
      and goals.reaches(design.build.value, system.needed, target)
  })
    and every rival: Build {
      if systems.permits(system, rival)
          and fits(rival, room)
          and goals.reaches(rival, system.needed, target) {
        found is some(design) and goals.leads_on_cost(design.build.value, rival, system.needed)
      }
    }
}
