// Chooses which components to duplicate, and with which models, so that a nested system is most
// likely to work within limits on cost and weight.

pub module

import ./breakdowns
import ./budgets
import ./builds { Build, cost_of, weight_of }
import ./designs
import ./goals
import ./layouts
import ./listing
import ./parts
import ./placing
import ./reliability
import ./search
import ./sharing
import ./solutions { Solution }
import ./specs/gains { gain }
import ./specs/meanings
import ./systems
import ./wiring

pub type Amount = parts.Amount
pub type Fraction = parts.Fraction
pub type Chance = parts.Chance
pub type Model = parts.Model
pub type Part = parts.Part
pub type System = systems.System
pub type Problem = systems.Problem
pub type Reliability = reliability.Reliability
pub type Design = designs.Design
pub type Line = breakdowns.Line

// The most that a design may cost and weigh. A limit that's left out is the largest Int. A
// search panics if these and `max_copies` leave it over a million copies of a component to try.
pub data Limits { cost: Amount = Int.max_value(), weight: Amount = Int.max_value() }

// Returns the designs within the limits that no other dominates, by cost and then weight. One
// design dominates another if it's at least as reliable, and costs and weighs no more.
pub fn trade_offs(system: System, limits: Limits = Limits {}) -> List<Design> {
  spec wired = wiring.wire(system)

  claim every design in result { is_answer(design, system, wired, limits) }

  // A design is left out only for one that's at least as reliable, and costs and weighs no more.
  claim every rival: Build {
    if is_feasible(rival, wired, limits) {
      any design in result {
        design.cost <= cost_of(rival)
          and design.weight <= weight_of(rival)
          and gain(design.build.value, rival, wired.needed) >= 0
      }
    }
  }

  // Each design is dearer than those before it, or else as dear and heavier. So it can't dominate
  // them, and it's more reliable than each of them that's as light, so they don't dominate it.
  claim every at, later in result {
    every earlier in result[..at] {
      (earlier.cost, earlier.weight) < (later.cost, later.weight)
        and (later.weight < earlier.weight or later.reliability.exceeds(earlier.reliability))
    }
  }

  layout = placing.lay_out_within(wiring.wire(system), limits.room()) else return []
  found = search.front(layout, limits.room())
  proof goals.ways_decide(layout)
  prove every rival: Build {
    every build: Build {
      if placing.stands_in_for(build, rival)
          and layouts.allows(layout, build)
          and builds.fits(rival, limits.room()) {
        any candidate in found {
          candidate.load.cost <= cost_of(rival)
            and candidate.load.weight <= weight_of(rival)
            and gain(candidate.tally.build.value, rival, wired.needed) >= 0
        }
      }
    }
  } by {
    prove search.covers(found, build, layout.needed, layout.needed)
    if found.first_where(it => it.is_as_good_as(build, layout.needed, layout.needed))
        is some(candidate) {
      gains.gains_chain(candidate.tally.build.value, build, rival, wired.needed)
    }
  }

  described = Frozen.of(system)
  order = listing.order_of(system)
  found.map(candidate => Design.of(Solution.of(candidate, layout), described, order))
}

// Returns the most reliable design within the limits, or none if no design fits. A tie goes to the
// cheapest, and then to the lightest.
pub fn best(system: System, limits: Limits) -> Design? {
  spec wired = wiring.wire(system)

  claim if result is some(design) { is_answer(design, system, wired, limits) }
  claim every rival: Build {
    if is_feasible(rival, wired, limits) {
      result is some(design) and goals.leads_on_reliability(design.build.value, rival, wired.needed)
    }
  }

  layout = try placing.lay_out_within(wiring.wire(system), limits.room())
  found = goals.most_reliable(layout, limits.room())
  prove every rival: Build {
    every build: Build {
      if placing.stands_in_for(build, rival)
          and layouts.allows(layout, build)
          and builds.fits(rival, limits.room()) {
        found is some(chosen)
          and goals.leads_on_reliability(chosen.tally.build.value, rival, wired.needed)
      }
    }
  } by {
    if found is some(chosen) {
      goals.a_lead_passes_on(chosen.tally.build.value, build, rival, wired.needed)
    }
  }

  Design.of(Solution.of(try found, layout), Frozen.of(system), listing.order_of(system))
}

// Returns the cheapest design within the limits whose reliability is at least `target`, or none if
// there isn't one. A tie goes to the most reliable, and then to the lightest.
pub fn cheapest(system: System, target: Chance, limits: Limits = Limits {}) -> Design? {
  spec wired = wiring.wire(system)

  claim if result is some(design) {
    is_answer(design, system, wired, limits)
      and goals.reaches(design.build.value, wired.needed, target)
  }

  claim every rival: Build {
    if is_feasible(rival, wired, limits) and goals.reaches(rival, wired.needed, target) {
      result is some(design) and goals.leads_on_cost(design.build.value, rival, wired.needed)
    }
  }

  found = try budgets.cheapest(wiring.wire(system), target, limits.room())
  Design.of(found, Frozen.of(system), listing.order_of(system))
}

fn Limits.room(self) -> parts.Load { parts.Load { cost: @cost, weight: @weight } }

// `wired` is the system with each shared thing in it once. If it shares nothing, they're the same.
spec fn is_answer(design: Design, system: System, wired: System, limits: Limits) -> Bool {
  design.is_for(wired)
    and design.system.value == system
    and design.cost <= limits.cost
    and design.weight <= limits.weight
    and wiring.is_wiring_of(wired, system)
    and if sharing.shares_nothing(system) { wired == system and design.order is none }
}

spec fn is_feasible(build: Build, system: System, limits: Limits) -> Bool {
  meanings.permits(system, build)
    and cost_of(build) <= limits.cost
    and weight_of(build) <= limits.weight
}
