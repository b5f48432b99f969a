// Why a design with many copies of a component can either be cut down to a few at no loss, or has a
// whole batch of spares that can work. It's all for the claims of caps.stet.

import ../builds { Build, cost_of, outcomes_of, ways_of, weight_of }
import ../parts { Model }
import ../placing { joined }
import ../systems { Component }
import ./gains { gain }
import ./meanings { copies_in, has_copies_of }
import ./outages { Outage, nothing_down }

pub spec fn takes_no_more(a: Build, b: Build) -> Bool {
  cost_of(a) <= cost_of(b) and weight_of(a) <= weight_of(b)
}

pub spec fn never_fails(build: Build, needed: Int) -> Bool {
  ways_of(build, needed) == outcomes_of(build)
}

// A dud is a model that never works.
pub spec fn has_no_duds(build: Build, component: Component) -> Bool {
  every model in component.models { model.chance.units > 0 or copies_of(build, model) == 0 }
}

// Nothing was lost. It's only left with too many copies if it could fail, and they all can work.
pub spec fn is_cut_from(
  kept: Build,
  rival: Build,
  component: Component,
  needed: Int,
  most: Int,
) -> Bool {
  has_copies_of(component, kept)
    and copies_in(kept) >= component.min_copies
    and takes_no_more(kept, rival)
    and gain(kept, rival, needed) >= 0
    and (copies_in(kept) <= most
      or (has_no_duds(kept, component) and not never_fails(kept, needed)))
}

pub proof fn cutting_down(rival: Build, component: Component, needed: Int, most: Int) {
  require has_copies_of(component, rival), copies_in(rival) >= component.min_copies
  require 1 <= needed <= most, component.min_copies <= most

  decreases copies_in(rival)

  claim any kept: Build { is_cut_from(kept, rival, component, needed, most) }

  if copies_in(rival) > most and never_fails(rival, needed) {
    surest = surest_copies(rival, most)
    perfect_parts_stay(rival, component, most)
    only_perfect_parts_never_fail(surest, component, needed)
  } else if copies_in(rival) > most
      and component.models.first_where(it => it.chance.units == 0 and copies_of(rival, it) > 0)
        is some(dud) {
    fewer = without(rival, dud, 1)
    taking_out(rival, component, dud, 1)
    duds_are_no_loss(rival, component, dud, 1)
    cutting_down(fewer, component, needed, most)
    prove every kept: Build {
      if is_cut_from(kept, fewer, component, needed, most) {
        is_cut_from(kept, rival, component, needed, most)
      }
    } by {
      gains.gains_chain(kept, fewer, rival, needed)
    }
  }
}

pub proof fn no_weaker_never_fails(kept: Build, rival: Build, needed: Int) {
  require gain(kept, rival, needed) >= 0

  claim if never_fails(rival, needed) { never_fails(kept, needed) }
}

spec fn holds(slot: Build, model: Model) -> Bool {
  slot is :fitted(fitting) and fitting.part is some(part) and part.model == model
}

spec fn copies_of(build: Build, model: Model) -> Int {
  claim result >= 0

  :joined(earlier, last) = build else return 0
  copies_of(earlier.value, model) + Int(holds(last.build.value, model))
}

spec fn perfect_in(build: Build) -> Int {
  claim result >= 0

  :joined(earlier, last) = build else return 0
  perfect_in(earlier.value) + Int(never_fails(last.build.value, 1))
}

// Leaves out the last `count` copies of a model.
spec fn without(build: Build, model: Model, count: Int) -> Build {
  :joined(earlier, last) = build else return build
  if count > 0 and holds(last.build.value, model) {
    return without(earlier.value, model, count - 1)
  }

  joined(without(earlier.value, model, count), last.build.value, last.needed, last.supplies)
}

proof fn taking_out(build: Build, component: Component, model: Model, count: Int) {
  require has_copies_of(component, build), 0 <= count <= copies_of(build, model)

  spec fewer = without(build, model, count)

  claim has_copies_of(component, fewer) and copies_in(fewer) == copies_in(build) - count
  claim cost_of(fewer) == cost_of(build) - count * model.cost
  claim weight_of(fewer) == weight_of(build) - count * model.weight

  if build is :joined(earlier, last) {
    taking_out(
      earlier.value,
      component,
      model,
      count - Int(count > 0 and holds(last.build.value, model)),
    )
  }
}

// Leaves out all but `count` copies, and keeps the perfect ones first.
spec fn surest_copies(build: Build, count: Int) -> Build {
  :joined(earlier, last) = build else return build
  if copies_in(build) <= count { return build }
  if count <= 0 or not never_fails(last.build.value, 1) {
    return surest_copies(earlier.value, count)
  }

  joined(surest_copies(earlier.value, count - 1), last.build.value, last.needed, last.supplies)
}

proof fn perfect_parts_stay(build: Build, component: Component, count: Int) {
  require has_copies_of(component, build), 0 <= count <= copies_in(build)

  spec surest = surest_copies(build, count)

  claim has_copies_of(component, surest) and copies_in(surest) == count
  claim takes_no_more(surest, build) and perfect_in(surest) >= min(perfect_in(build), count)

  if copies_in(build) > count and build is :joined(earlier, last) {
    perfect_parts_stay(
      earlier.value,
      component,
      count - Int(count > 0 and never_fails(last.build.value, 1)),
    )
  }
}

proof fn duds_are_no_loss(build: Build, component: Component, model: Model, count: Int) {
  require has_copies_of(component, build), model.chance.units == 0

  claim gains.is_no_weaker(without(build, model, count), build)

  if build is :joined(earlier, last) {
    fewer = without(build, model, count)
    if count > 0 and holds(last.build.value, model) {
      duds_are_no_loss(earlier.value, component, model, count - 1)
      gains.empty_slots_change_nothing(build, fewer)
    } else {
      duds_are_no_loss(earlier.value, component, model, count)
      prove every needed: Int {
        every down: Outage { gains.gain_while(fewer, build, needed, down) >= 0 }
      } by {
        gains.joining_keeps_gains(fewer, build, needed, down)
      }
    }
  }
}

proof fn only_perfect_parts_never_fail(build: Build, component: Component, needed: Int) {
  require has_copies_of(component, build)

  claim never_fails(build, needed) == (perfect_in(build) >= needed)

  if needed > 0 and build is :joined(earlier, last) {
    only_perfect_parts_never_fail(earlier.value, component, needed - 1)
    only_perfect_parts_never_fail(earlier.value, component, needed)
    builds.working_helps(earlier.value, none, needed, nothing_down())
    a_sure_mix(
      ways_of(earlier.value, needed - 1),
      ways_of(earlier.value, needed),
      outcomes_of(earlier.value),
      ways_of(last.build.value, 1),
      outcomes_of(last.build.value),
    )
  }
}

// The names are those of a Mix, in gains.stet.
proof fn a_sure_mix(nearly: Int, enough: Int, all: Int, works: Int, last_all: Int) {
  require enough <= nearly <= all, 0 <= works <= last_all, last_all > 0

  claim (nearly * works + enough * (last_all - works) == all * last_all)
    == if works == last_all { nearly == all } else { enough == all }
}
