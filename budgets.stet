// Finds the cheapest design for a target. A search is far quicker with a small budget, so this
// raises the budget until a design reaches the target. Whatever is cheaper than that design was
// within the budget too.

import ./builds { Build, fits }
import ./ceilings
import ./designs { Design }
import ./goals
import ./layouts { allows }
import ./parts { Amount, Chance, Load }
import ./placing
import ./systems { System }

internal fn cheapest(system: System, target: Chance, room: Load) -> Design? {
  claim is_cheapest(result, system, target, room)

  affordable = try system.within(room)
  if ceilings.is_out_of_reach(affordable, target) { return none }

  var budget = min(first_budget(affordable, target, room), room.cost)
  loop {
    decreases room.cost - budget

    found = cheapest_within(affordable, target, Load { ..room, cost: budget })
    if found is not none or budget == room.cost { return found }
    budget = next_budget(budget, affordable, room)
  }
}

// Without weights there are far fewer undominated designs, so these searches soon find the least
// that the target could cost. Unless the weight limit is in the way, it's the budget that we need.
fn first_budget(system: System, target: Chance, room: Load) -> Amount {
  var budget = system.least.cost
  loop {
    decreases room.cost - budget

    trial = Load { ..room, cost: budget }
    layout = placing.lay_out_within(system, trial) else panic("the least fits")
    if goals.cheapest(layout.weightless(), target, trial) is some(guess) { return guess.load.cost }
    if budget >= room.cost { return budget }
    budget = next_budget(budget, system, room)
  }
}

fn next_budget(budget: Amount, system: System, room: Load) -> Amount {
  // Once every design is affordable, more small steps would only repeat the same search.
  next = i128(budget) + max(budget - system.least.cost, 0) / 2 + 1
  if next < room.cost and next < system.dearest_cost() { Amount(next) } else { room.cost }
}

fn cheapest_within(system: System, target: Chance, room: Load) -> Design? {
  claim is_cheapest(result, system, target, room)

  layout = try placing.lay_out_within(system, room)
  found = goals.cheapest(layout, target, room)
  prove every rival: Build {
    every build: Build {
      if placing.stands_in_for(build, rival)
          and allows(layout, build)
          and fits(rival, room)
          and goals.reaches(rival, system.needed, target) {
        found is some(chosen)
          and goals.leads_on_cost(chosen.tally.build.value, rival, system.needed)
      }
    }
  } by {
    goals.a_stand_in_reaches(build, rival, system.needed, target)
    if found is some(chosen) {
      goals.a_lead_passes_on(chosen.tally.build.value, build, rival, system.needed)
    }
  }

  Design.of(try found, layout)
}

// The rest is for the claims.

internal spec fn is_cheapest(found: Design?, system: System, target: Chance, room: Load) -> Bool {
  (if found is some(design) {
    design.is_for(system)
      and fits(design.build.value, room)
      and goals.reaches(design.build.value, system.needed, target)
  })
    and every rival: Build {
      if systems.permits(system, rival)
          and fits(rival, room)
          and goals.reaches(rival, system.needed, target) {
        found is some(design) and goals.leads_on_cost(design.build.value, rival, system.needed)
      }
    }
}
