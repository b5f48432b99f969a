// Why every design of a system has a bracket within its caps, and why that settles the answer.

part of caps

spec fn replaces_a_batch(fittings: [Fitting], model: Model, batch: Int) -> Bool {
  model.chance.units == 0 or any fitting in fittings {
    fitting.ways == fitting.outcomes
      and fitting.load.cost <= batch * model.cost
      and fitting.load.weight <= batch * model.weight
  }
}

spec fn is_backup(slot: Layout, component: Component, sizes: Sizes) -> Bool {
  slot.supplies is none
    and slot.shape is :slot(fittings)
    and fittings[0].part is none
    and every model in component.models {
      replaces_a_batch(fittings, model, sizes.batch(component.name, model))
    }
}

proof fn a_whole_layout_is_its_own_ceiling(layout: Layout, system: System) {
  require placing.is_layout_of(layout, system)

  claim are_caps(layout, layout, true, system)
}

proof fn backups_make_a_ceiling(
  floor: Layout,
  ceiling: Layout,
  backup: Layout,
  few: System,
  system: System,
  component: Component,
  sizes: Sizes,
  most: Int,
) {
  require system.kind is :component(only) and only == component
  require placing.is_layout_of(floor, few), few.needed == system.needed
  require every build: Build {
    permits(few, build) == (permits(system, build) and systems.copies_in(build) <= most)
  }

  require is_backup(backup, component, sizes), backs_up(ceiling, floor, backup)
  require most <= component.max_copies
  require most
    >= component.min_copies + component.models.sum(
      it => batches.quota_of(it, system.needed, sizes.batch(component.name, it))
    )

  claim are_caps(floor, ceiling, false, system)

  prove every rival: Build {
    if permits(system, rival) { has_bracket(rival, floor, ceiling) }
  } by {
    batches.cutting_down(rival, component, system.needed, sizes, most)
    prove every kept: Build {
      every low: Build {
        if batches.is_cut_from(kept, rival, component, system.needed, sizes)
            and allows(floor, low)
            and placing.stands_in_for(low, kept) {
          has_bracket(rival, floor, ceiling)
        }
      }
    } by {
      if gain(kept, rival, system.needed) >= 0 {
        gains.gains_chain(low, kept, rival, system.needed)
      }

      systems.copies_rely_on_nothing(component, low)
      backing_up(low, rival, floor, ceiling, backup, component, sizes)
    }
  }
}

spec fn backs_up(ceiling: Layout, floor: Layout, backup: Layout) -> Bool {
  ceiling.needed == 1
    and ceiling.supplies is none
    and floor.supplies is none
    and backup.supplies is none
    and ceiling.shape is :group(pair)
    and pair.size == 2
    and pair[0] == floor
    and pair[1] == backup
}

spec fn with_backup(low: Build, needed: Int, fitting: Fitting) -> Build {
  placing.joined(
    placing.joined(Build.no_members, low, needed, none),
    Build.fitted(Frozen.of(fitting)),
    1,
    none,
  )
}

proof fn what_a_backup_adds(
  low: Build,
  fitting: Fitting,
  floor: Layout,
  ceiling: Layout,
  backup: Layout,
) {
  require backs_up(ceiling, floor, backup), allows(floor, low)
  require backup.shape is :slot(fittings) and fittings.has(fitting)

  spec high = with_backup(low, floor.needed, fitting)

  claim allows(ceiling, high)
  claim cost_of(high) == cost_of(low) + fitting.load.cost
  claim weight_of(high) == weight_of(low) + fitting.load.weight
  claim outcomes_of(high) == outcomes_of(low) * fitting.outcomes
  claim ways_of(high, 1)
    == outcomes_of(low) * fitting.ways
      + ways_of(low, floor.needed) * (fitting.outcomes - fitting.ways)
  claim if relies_on_nothing(low) {
    every down: Outage { builds.ways_while(high, 1, down) == ways_of(high, 1) }
  }
}

// The backup is left out if nothing was lost, and otherwise it's paid for by the batch.
proof fn backing_up(
  low: Build,
  rival: Build,
  floor: Layout,
  ceiling: Layout,
  backup: Layout,
  component: Component,
  sizes: Sizes,
) {
  require backs_up(ceiling, floor, backup), is_backup(backup, component, sizes), allows(floor, low)
  require batches.is_cut_from(low, rival, component, floor.needed, sizes)
  require relies_on_nothing(low), relies_on_nothing(rival)

  claim has_bracket(rival, floor, ceiling)

  needed = floor.needed
  if backup.shape is :slot(fittings) {
    if gain(low, rival, needed) >= 0 {
      high = with_backup(low, needed, fittings[0])
      what_a_backup_adds(low, fittings[0], floor, ceiling, backup)
      prove gain_across(high, 1, rival, needed, nothing_down())
        == gain(low, rival, needed) * fittings[0].outcomes
      no_outage_matters(rival, low, needed, high)
    } else {
      prove every fitting in fittings {
        if fitting.ways == fitting.outcomes
            and cost_of(low) + fitting.load.cost <= cost_of(rival)
            and weight_of(low) + fitting.load.weight <= weight_of(rival) {
          has_bracket(rival, floor, ceiling)
        }
      } by {
        high = with_backup(low, needed, fitting)
        what_a_backup_adds(low, fitting, floor, ceiling, backup)
        certainty_is_a_ceiling(rival, low, needed, high)
      }
    }
  }
}

proof fn certainty_is_a_ceiling(rival: Build, low: Build, needed: Int, high: Build) {
  require never_fails(high, 1), not never_fails(rival, needed)

  claim is_between(rival, low, needed, high, 1, nothing_down())
}

proof fn no_outage_matters(rival: Build, low: Build, needed: Int, high: Build) {
  require takes_no_more(low, rival), takes_no_more(high, rival), 1 <= needed <= Int.max_value()
  require is_between(rival, low, needed, high, 1, nothing_down())
  require relies_on_nothing(low), relies_on_nothing(rival)
  require every down: Outage { builds.ways_while(high, 1, down) == ways_of(high, 1) }

  claim is_bracketed(rival, low, needed, high, 1)
}

// Whether some ways to fill the first `count` members bracket the rival, however many are needed.
spec fn brackets_first(floors: [Layout], ceilings: [Layout], count: Int, rival: Build) -> Bool {
  any low: Build {
    any high: Build {
      allows_first(floors, count, low)
        and allows_first(ceilings, count, high)
        and always_bracketed(rival, low, high)
    }
  }
}

spec fn always_bracketed(rival: Build, low: Build, high: Build) -> Bool {
  takes_no_more(low, rival)
    and takes_no_more(high, rival)
    and gains.is_no_weaker(high, rival)
    and gains.is_no_weaker(high, low)
    and every needed: Int {
      every down: Outage {
        if gain_while(high, rival, needed, down) == 0 { gain_while(high, low, needed, down) == 0 }
      }
    }
}

proof fn brackets_join(rival: Build, low: Build, high: Build) {
  require rival is :joined(start, last)
    and low is :joined(low_start, low_last)
    and high is :joined(high_start, high_last)
    and low_last.needed == last.needed
    and low_last.supplies == last.supplies
    and high_last.supplies == last.supplies
    and always_bracketed(start.value, low_start.value, high_start.value)
    and is_bracketed(
      last.build.value, low_last.build.value, last.needed, high_last.build.value, high_last.needed,
    )

  claim always_bracketed(rival, low, high)

  prove every needed: Int {
    every down: Outage { is_between(rival, low, needed, high, needed, down) }
  } by {
    gains.joining_keeps_gains(high, rival, needed, down)
    gains.joining_keeps_gains(high, low, needed, down)
  }
}

proof fn bracket_next(
  floors: [Layout],
  ceilings: [Layout],
  at: Int,
  rival: Build,
  low: Build,
  high: Build,
) {
  require 0 <= at < floors.size, ceilings.size == floors.size
  require allows_first(floors, at, low), allows_first(ceilings, at, high)
  require rival is :joined(start, last)
    and last.needed == floors[at].needed
    and last.supplies == floors[at].supplies
    and last.supplies == ceilings[at].supplies
    and always_bracketed(start.value, low, high)
    and has_bracket(last.build.value, floors[at], ceilings[at])

  claim brackets_first(floors, ceilings, at + 1, rival)

  if rival is :joined(_, last) {
    prove every low_last: Build {
      every high_last: Build {
        if allows(floors[at], low_last)
            and allows(ceilings[at], high_last)
            and is_bracketed(
              last.build.value,
              low_last,
              last.needed,
              high_last,
              ceilings[at].needed,
            ) {
          brackets_first(floors, ceilings, at + 1, rival)
        }
      }
    } by {
      lower = placing.joined(low, low_last, last.needed, last.supplies)
      higher = placing.joined(high, high_last, ceilings[at].needed, last.supplies)
      brackets_join(rival, lower, higher)
    }
  }
}

proof fn first_members_are_capped(
  floors: [Layout],
  ceilings: [Layout],
  members: [System],
  count: Int,
  build: Build,
) {
  require floors.size == members.size, ceilings.size == members.size
  require every at, member in members { are_caps(floors[at], ceilings[at], false, member) }

  claim if allows_first(floors, count, build) { permits_first(members, count, build) }
  claim if permits_first(members, count, build) { brackets_first(floors, ceilings, count, build) }

  if 0 < count <= members.size and build is :joined(earlier, _) {
    first_members_are_capped(floors, ceilings, members, count - 1, earlier.value)
    if permits_first(members, count, build) {
      prove every low: Build {
        every high: Build {
          if allows_first(floors, count - 1, low)
              and allows_first(ceilings, count - 1, high)
              and always_bracketed(earlier.value, low, high) {
            brackets_first(floors, ceilings, count, build)
          }
        }
      } by {
        bracket_next(floors, ceilings, count - 1, build, low, high)
      }
    }
  }
}

proof fn members_cap_their_group(floor: Layout, ceiling: Layout, is_whole: Bool, system: System) {
  require floor.needed == system.needed, ceiling.needed == system.needed
  require floor.supplies == system.supplies, ceiling.supplies == system.supplies
  require system.kind is :group(members)
    and floor.shape is :group(floors)
    and ceiling.shape is :group(ceilings)
    and floors.size == members.size
    and ceilings.size == members.size
    and every at, member in members { are_caps(floors[at], ceilings[at], is_whole, member) }

  claim are_caps(floor, ceiling, is_whole, system)

  if is_whole { placing.laid_out(floor, system) }
  if system.kind is :group(members)
      and floor.shape is :group(floors)
      and ceiling.shape is :group(ceilings) {
    prove every build: Build {
      if allows(floor, build) { permits(system, build) }
    } by {
      first_members_are_capped(floors, ceilings, members, members.size, build)
    }

    prove every rival: Build {
      if permits(system, rival) { has_bracket(rival, floor, ceiling) }
    } by {
      first_members_are_capped(floors, ceilings, members, members.size, rival)
      prove every low: Build {
        every high: Build {
          if always_bracketed(rival, low, high) {
            is_bracketed(rival, low, system.needed, high, system.needed)
          }
        }
      }
    }
  }
}

// Each pair is a fraction's top and bottom.
proof fn fractions_chain(a: (Int, Int), b: (Int, Int), c: (Int, Int)) {
  require a.1 > 0, b.1 > 0, c.1 > 0, b.0 * c.1 >= c.0 * b.1

  claim if a.0 * b.1 >= b.0 * a.1 { a.0 * c.1 >= c.0 * a.1 }
  claim if a.0 * b.1 >= b.0 * a.1 and a.0 * c.1 == c.0 * a.1 {
    a.0 * b.1 == b.0 * a.1 and b.0 * c.1 == c.0 * b.1
  }
}

// Whether `found` is as good an answer as the rival, if that reaches the target within the room.
internal spec fn answers_for(
  found: Solution?,
  rival: Build,
  needed: Int,
  target: Chance,
  room: Load,
) -> Bool {
  if fits(rival, room) and goals.reaches(rival, needed, target) {
    found is some(design) and goals.leads_on_cost(design.build.value, rival, needed)
  }
}

proof fn an_answer_passes_on(
  found: Solution?,
  build: Build,
  rival: Build,
  needed: Int,
  target: Chance,
  room: Load,
) {
  require answers_for(found, build, needed, target, room)
  require takes_no_more(build, rival), gain(build, rival, needed) >= 0

  claim answers_for(found, rival, needed, target, room)

  goals.a_stand_in_reaches(build, rival, needed, target)
  if found is some(design) {
    goals.a_lead_passes_on(design.build.value, build, rival, needed)
  }
}

// Either the ceiling's build is over the target, and `found` leads it, or it ties with the rival,
// and then so does the floor's.
proof fn a_bracket_settles(
  found: Solution?,
  rival: Build,
  low: Build,
  needed: Int,
  high: Build,
  high_needs: Int,
  target: Chance,
  room: Load,
) {
  require is_bracketed(rival, low, needed, high, high_needs)
  require answers_for(found, low, needed, target, room)
  require if fits(high, room) { is_no_threat(high, high_needs, found, target) }
  require if found is some(design) { design.is_rated(needed) }

  claim answers_for(found, rival, needed, target, room)

  top = (ways_of(high, high_needs), outcomes_of(high))
  middle = (ways_of(rival, needed), outcomes_of(rival))
  if not fits(rival, room) or not goals.reaches(rival, needed, target) { return }
  if top.0 * certain <= target.units * top.1 {
    // The rival is squeezed between the target and the ceiling's build, so all three tie.
    prove gain_across(high, high_needs, rival, needed, nothing_down()) == 0
    an_answer_passes_on(found, low, rival, needed, target, room)
  } else if found is some(design) {
    fractions_chain(
      (ways_of(design.build.value, needed), outcomes_of(design.build.value)),
      top,
      middle,
    )
  }
}

// The floor's answer is the system's, if nothing in the ceiling is a threat to it.
internal proof fn the_floor_settles(
  capped: Capped,
  system: System,
  found: Solution?,
  target: Chance,
  room: Load,
) {
  require capped.is_for(system), if found is some(design) { design.is_rated(system.needed) }
  require every low: Build {
    if allows(capped.floor, low) { answers_for(found, low, system.needed, target, room) }
  }

  require every high: Build {
    if not capped.is_whole and allows(capped.ceiling, high) and fits(high, room) {
      is_no_threat(high, capped.ceiling.needed, found, target)
    }
  }

  claim every rival: Build {
    if permits(system, rival) { answers_for(found, rival, system.needed, target, room) }
  } by {
    if capped.is_whole {
      prove every low: Build {
        if allows(capped.floor, low) and placing.stands_in_for(low, rival) {
          answers_for(found, rival, system.needed, target, room)
        }
      } by {
        an_answer_passes_on(found, low, rival, system.needed, target, room)
      }
    } else {
      prove every low: Build {
        every high: Build {
          if allows(capped.floor, low)
              and allows(capped.ceiling, high)
              and is_bracketed(rival, low, system.needed, high, capped.ceiling.needed) {
            answers_for(found, rival, system.needed, target, room)
          }
        }
      } by {
        a_bracket_settles(
          found, rival, low, system.needed, high, capped.ceiling.needed, target, room,
        )
      }
    }
  }
}
