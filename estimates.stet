// Finds a budget and caps for the search for a target to begin with. Without weights there are far
// fewer undominated designs, so these rough searches soon find about the least that the target
// could cost. Unless the weight limit is in the way, that budget is enough.
//
// It's only advice. The search is proved to find the cheapest design from any start.

import ./allowances { Allowances, Cap }
import ./candidates { Candidate }
import ./caps { Capped }
import ./ceilings
import ./efforts { Effort }
import ./goals
import ./layouts { Waiver }
import ./narrowing
import ./parts { Amount, Chance, Load }
import ./systems { System }

// An estimate mostly ignores weight, so it may ask for copies that the weight limit rules out. Once
// a component has room for more spares than this, raising the caps is left to the real search.
const most_estimated_spares = 50

internal type Advice =
  // The dear parts alone have to cost this much.
  | restart_from(Amount)
  // The cheapest design is over some of these caps.
  | raise_caps(Candidate, List<Cap>)
  // Nothing within the budget reaches the target.
  | raise_budget
  // The target costs about this much.
  | search_from(Amount)

// The least that a target could cost. If it takes a perfect backup to get it for that little, then
// `threat` is the design that has one.
type Estimate { cost: Amount, threat: Candidate? = none }

// Says what to try after the budget in `trial`, which has risen from `start`.
internal fn advise(
  system: System,
  target: Chance,
  trial: Load,
  start: Amount,
  allowed: Allowances,
  edit effort: Effort,
) -> Advice {
  narrow = narrowing.within(system, trial) else return :raise_budget
  if ceilings.is_out_of_reach(narrow, target) { return :raise_budget }

  // With the cheap parts for free, this is what the dear ones have to cost. A budget that's far
  // above that would buy any design for the rest, so it starts again from there.
  capped = caps.cap(narrow, allowed)
  if capped.floor.price_gaps().last() is some(cheap_price) {
    dear_only = capped.eased(Waiver.rough(cheap_price, trial))
    if estimate(dear_only, target, trial, edit effort) is some(dear) and dear.cost > start {
      return :restart_from(dear.cost)
    }
  }

  fully_priced = capped.eased(Waiver.rough(cost: 0, trial))
  guess = estimate(fully_priced, target, trial, edit effort) else return :raise_budget

  // It's also far quicker to find out here which caps are too low.
  if guess.threat is some(threat) and capped.caps.all(cap => cap.spares <= most_estimated_spares) {
    return :raise_caps(threat, capped.caps)
  }

  :search_from(guess.cost)
}

// Returns none if nothing that fits in `room` reaches the target.
fn estimate(capped: Capped, target: Chance, room: Load, edit effort: Effort) -> Estimate? {
  guess = goals.cheapest(capped.floor, target, room, edit effort).map(found => found.load.cost)
  if guess != capped.floor.least.cost {
    cheaper = Load { ..room, cost: guess.map(cost => Amount(cost - 1)) else room.cost }
    if capped.threat_to(none, target, cheaper, edit effort) is some(threat) {
      return Estimate { cost: threat.load.cost, threat }
    }
  }

  Estimate { cost: try guess }
}
