// Why a design with many copies of a component can be cut down to a few, a batch at a time, and
// what that loses. It's all for the claims of caps.stet.

import ./builds { Build, cost_of, outcomes_of, ways_of, weight_of }
import ./gains { gain }
import ./outages { Outage, nothing_down }
import ./parts { Model, certain }
import ./placing { joined }
import ./batch_sizes { Sizes }
import ./systems { Component, copies_in, has_copies_of }

internal spec fn takes_no_more(a: Build, b: Build) -> Bool {
  cost_of(a) <= cost_of(b) and weight_of(a) <= weight_of(b)
}

internal spec fn never_fails(build: Build, needed: Int) -> Bool {
  ways_of(build, needed) == outcomes_of(build)
}

// Whether `kept` leaves enough of the rival's cost and weight for a batch of a model that can work.
internal spec fn saves_a_batch(kept: Build, rival: Build, model: Model, batch: Int) -> Bool {
  model.chance.units > 0
    and cost_of(kept) + batch * model.cost <= cost_of(rival)
    and weight_of(kept) + batch * model.weight <= weight_of(rival)
}

// Either nothing was lost, or the rival could fail and a batch was saved.
internal spec fn is_cut_from(
  kept: Build,
  rival: Build,
  component: Component,
  needed: Int,
  sizes: Sizes,
) -> Bool {
  takes_no_more(kept, rival)
    and (gain(kept, rival, needed) >= 0
      or (not never_fails(rival, needed) and any model in component.models {
        saves_a_batch(kept, rival, model, sizes.batch(component.name, model))
      }))
}

internal spec fn can_cut(
  rival: Build,
  component: Component,
  needed: Int,
  sizes: Sizes,
  most: Int,
) -> Bool {
  any kept: Build {
    has_copies_of(component, kept)
      and component.min_copies <= copies_in(kept) <= most
      and is_cut_from(kept, rival, component, needed, sizes)
  }
}

// With more copies of a model than this, a batch can go and leave `needed` perfect ones.
internal spec fn quota_of(model: Model, needed: Int, batch: Int) -> Int {
  if model.chance.units == certain { batch + needed } else { batch }
}

internal proof fn cutting_down(
  rival: Build,
  component: Component,
  needed: Int,
  sizes: Sizes,
  most: Int,
) {
  require has_copies_of(component, rival), copies_in(rival) >= component.min_copies
  require needed >= 1
  require most
    >= component.min_copies
      + component.models.sum(it => quota_of(it, needed, sizes.batch(component.name, it)))

  decreases copies_in(rival)

  claim can_cut(rival, component, needed, sizes, most)

  if copies_in(rival) <= most { return }

  some_model_is_over(rival, component, needed, sizes)
  if component.models.first_where(
    it => copies_of(rival, it) > quota_of(it, needed, sizes.batch(component.name, it))
  ) is some(model) {
    batch = sizes.batch(component.name, model)
    fewer = without(rival, model, batch)
    taking_out(rival, component, model, batch)
    cutting_down(fewer, component, needed, sizes, most)
    prove every kept: Build {
      if is_cut_from(kept, fewer, component, needed, sizes) {
        is_cut_from(kept, rival, component, needed, sizes)
      }
    } by {
      one_more_batch(kept, rival, component, model, needed, sizes)
    }
  }
}

proof fn one_more_batch(
  kept: Build,
  rival: Build,
  component: Component,
  model: Model,
  needed: Int,
  sizes: Sizes,
) {
  require has_copies_of(component, rival), component.models.has(model), needed >= 1
  require copies_of(rival, model) > quota_of(model, needed, sizes.batch(component.name, model))
  require is_cut_from(
    kept,
    without(rival, model, sizes.batch(component.name, model)),
    component,
    needed,
    sizes,
  )

  claim is_cut_from(kept, rival, component, needed, sizes)

  batch = sizes.batch(component.name, model)
  fewer = without(rival, model, batch)
  taking_out(rival, component, model, batch)
  if never_fails(rival, needed) {
    only_perfect_parts_never_fail(rival, component, needed)
    only_perfect_parts_never_fail(fewer, component, needed)
    perfect_parts_stay(rival, component, model, batch)
    gains.gains_chain(kept, fewer, rival, needed)
  } else if model.chance.units == 0 {
    duds_are_no_loss(rival, component, model, batch)
    gains.gains_chain(kept, fewer, rival, needed)
  } else {
    // This batch did some good, and it's the one that pays for a perfect part.
    prove saves_a_batch(kept, rival, model, batch)
  }
}

spec fn holds(slot: Build, model: Model) -> Bool {
  slot is :fitted(fitting) and fitting.part is some(part) and part.model == model
}

spec fn copies_of(build: Build, model: Model) -> Int {
  claim result >= 0

  :joined(earlier, last) = build else return 0
  copies_of(earlier.value, model) + Int(holds(last.build.value, model))
}

spec fn perfect_in(build: Build) -> Int {
  claim result >= 0

  :joined(earlier, last) = build else return 0
  perfect_in(earlier.value) + Int(never_fails(last.build.value, 1))
}

// Leaves out the last `count` copies of a model.
spec fn without(build: Build, model: Model, count: Int) -> Build {
  :joined(earlier, last) = build else return build
  if count > 0 and holds(last.build.value, model) {
    return without(earlier.value, model, count - 1)
  }

  joined(without(earlier.value, model, count), last.build.value, last.needed, last.supplies)
}

proof fn taking_out(build: Build, component: Component, model: Model, count: Int) {
  require has_copies_of(component, build), 0 <= count <= copies_of(build, model)

  spec fewer = without(build, model, count)

  claim has_copies_of(component, fewer) and copies_in(fewer) == copies_in(build) - count
  claim cost_of(fewer) == cost_of(build) - count * model.cost
  claim weight_of(fewer) == weight_of(build) - count * model.weight

  if build is :joined(earlier, last) {
    taking_out(
      earlier.value,
      component,
      model,
      count - Int(count > 0 and holds(last.build.value, model)),
    )
  }
}

proof fn perfect_parts_stay(build: Build, component: Component, model: Model, count: Int) {
  require has_copies_of(component, build), count >= 0

  claim perfect_in(without(build, model, count))
    >= if model.chance.units == certain {
      copies_of(build, model) - count
    } else {
      perfect_in(build)
    }

  if build is :joined(earlier, last) {
    perfect_parts_stay(
      earlier.value,
      component,
      model,
      count - Int(count > 0 and holds(last.build.value, model)),
    )
  }
}

proof fn duds_are_no_loss(build: Build, component: Component, model: Model, count: Int) {
  require has_copies_of(component, build), model.chance.units == 0

  claim gains.is_no_weaker(without(build, model, count), build)

  if build is :joined(earlier, last) {
    fewer = without(build, model, count)
    if count > 0 and holds(last.build.value, model) {
      duds_are_no_loss(earlier.value, component, model, count - 1)
      gains.empty_slots_change_nothing(build, fewer)
    } else {
      duds_are_no_loss(earlier.value, component, model, count)
      prove every needed: Int {
        every down: Outage { gains.gain_while(fewer, build, needed, down) >= 0 }
      } by {
        gains.joining_keeps_gains(fewer, build, needed, down)
      }
    }
  }
}

proof fn only_perfect_parts_never_fail(build: Build, component: Component, needed: Int) {
  require has_copies_of(component, build)

  claim never_fails(build, needed) == (perfect_in(build) >= needed)

  if needed > 0 and build is :joined(earlier, last) {
    only_perfect_parts_never_fail(earlier.value, component, needed - 1)
    only_perfect_parts_never_fail(earlier.value, component, needed)
    builds.working_helps(earlier.value, none, needed, nothing_down())
    a_sure_mix(
      ways_of(earlier.value, needed - 1),
      ways_of(earlier.value, needed),
      outcomes_of(earlier.value),
      ways_of(last.build.value, 1),
      outcomes_of(last.build.value),
    )
  }
}

// The names are those of a Mix, in gains.stet.
proof fn a_sure_mix(nearly: Int, enough: Int, all: Int, works: Int, last_all: Int) {
  require enough <= nearly <= all, 0 <= works <= last_all, last_all > 0

  claim (nearly * works + enough * (last_all - works) == all * last_all)
    == if works == last_all { nearly == all } else { enough == all }
}

proof fn some_model_is_over(build: Build, component: Component, needed: Int, sizes: Sizes) {
  require has_copies_of(component, build)
  require copies_in(build)
    > component.models.sum(it => quota_of(it, needed, sizes.batch(component.name, it)))

  claim any model in component.models {
    copies_of(build, model) > quota_of(model, needed, sizes.batch(component.name, model))
  }

  every_copy_has_a_model(build, component)
}

proof fn every_copy_has_a_model(build: Build, component: Component) {
  require has_copies_of(component, build)

  claim copies_in(build) <= component.models.sum(it => copies_of(build, it))

  if build is :joined(earlier, _) { every_copy_has_a_model(earlier.value, component) }
}
