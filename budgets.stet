// Finds the cheapest design for a target. A search is far quicker with a small budget, so this
// raises the budget until a design reaches the target. Whatever is cheaper than that design was
// within the budget too.

import ./ceilings
import ./designs { Design }
import ./goals
import ./parts { Amount, Chance, Load }
import ./placing
import ./systems { System }

internal fn cheapest(system: System, target: Chance, room: Load) -> Design? {
  affordable = try system.within(room)
  if ceilings.is_out_of_reach(affordable, target) { return none }

  var budget = min(first_budget(affordable, target, room), room.cost)
  loop {
    decreases room.cost - budget

    found = cheapest_within(affordable, target, Load { ..room, cost: budget })
    if found is not none or budget == room.cost { return found }
    budget = next_budget(budget, affordable, room)
  }
}

// Without weights there are far fewer undominated designs, so these searches soon find the least
// that the target could cost. Unless the weight limit is in the way, it's the budget that we need.
fn first_budget(system: System, target: Chance, room: Load) -> Amount {
  var budget = system.least.cost
  loop {
    decreases room.cost - budget

    trial = Load { ..room, cost: budget }
    layout = placing.lay_out(system.within(trial) else panic("the least fits"))
    if goals.cheapest(layout.weightless(), target, trial) is some(guess) { return guess.load.cost }
    if budget >= room.cost { return budget }
    budget = next_budget(budget, system, room)
  }
}

fn next_budget(budget: Amount, system: System, room: Load) -> Amount {
  // Once every design is affordable, more small steps would only repeat the same search.
  next = i128(budget) + max(budget - system.least.cost, 0) / 2 + 1
  if next < room.cost and next < system.dearest_cost() { Amount(next) } else { room.cost }
}

fn cheapest_within(system: System, target: Chance, room: Load) -> Design? {
  layout = placing.lay_out(try system.within(room))
  Design.of(try goals.cheapest(layout, target, room), layout)
}
