// The rules that compare two calls. They use only what a caller can see.

import ./spares { Chance, Limits, System, best, cheapest }

pub proof fn raising_a_limit_never_hurts(system: System, low: Limits, high: Limits) {
  require low.cost <= high.cost, low.weight <= high.weight

  claim if best(system, low) returns some(before) and best(system, high) returns raised {
    raised is some(after)
      and if after.reliability.compare(before.reliability) returns order { order >= 0 }
  }
}

// Nobody is told to pay more for a target, or that it's out of reach, when a smaller budget meets
// it.
pub proof fn nobody_overpays(system: System, target: Chance, limits: Limits, smaller: Limits) {
  require smaller.cost <= limits.cost, smaller.weight <= limits.weight

  claim if best(system, smaller) returns some(offer)
      and offer.reliability.reaches(target) returns true
      and cheapest(system, target, limits) returns found {
    found is some(chosen) and chosen.cost <= offer.cost
  }
}
