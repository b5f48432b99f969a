// Why every design of a system has a bracket within its caps, and why that settles the answer.

part of caps

// Whether the slot may be empty, or have a perfect part in place of any model that can work.
spec fn offers_perfection(slot: Layout, component: Component) -> Bool {
  slot.supplies is none
    and slot.shape is :slot(fittings)
    and fittings[0].part is none
    and every model in component.models {
      model.chance.units == 0 or any fitting in fittings { replaces(fitting, model) }
    }
}

spec fn replaces(fitting: Fitting, model: Model) -> Bool {
  fitting.ways == fitting.outcomes
    and fitting.load.cost <= model.cost
    and fitting.load.weight <= model.weight
}

spec fn is_backup(backup: Layout, component: Component) -> Bool {
  backup.supplies is none
    and backup.shape is :group(slots)
    and slots.size == backup.needed
    and every slot in slots { offers_perfection(slot, component) }
}

proof fn a_whole_layout_is_its_own_ceiling(layout: Layout, system: System) {
  require placing.is_layout_of(layout, system)

  claim are_caps(layout, layout, true, system)
}

proof fn backups_make_a_ceiling(
  floor: Layout,
  ceiling: Layout,
  backup: Layout,
  few: System,
  system: System,
  component: Component,
  most: Int,
) {
  require system.kind is :component(only) and only == component
  require placing.is_layout_of(floor, few), few.needed == system.needed
  require every build: Build {
    permits(few, build) == (permits(system, build) and copies_in(build) <= most)
  }

  require is_backup(backup, component), backs_up(ceiling, floor, backup)
  require max(system.needed, component.min_copies) <= most <= component.max_copies
  require component.min_copies + backup.needed == most + 1

  claim are_caps(floor, ceiling, false, system)

  needed = system.needed
  prove every rival: Build {
    if permits(system, rival) { has_bracket(rival, floor, ceiling) }
  } by {
    batches.cutting_down(rival, component, needed, most)
    prove every kept: Build {
      if batches.is_cut_from(kept, rival, component, needed, most) {
        has_bracket(rival, floor, ceiling)
      }
    } by {
      // The backup is left empty if nothing was lost, and otherwise it's paid for by the batch.
      is_within = copies_in(kept) <= most
      base = if is_within { kept } else { meanings.first_copies(kept, component.min_copies) }
      meanings.spare_copies_can_go(component, kept, component.min_copies)
      prove permits(few, base)
      prove every low: Build {
        if allows(floor, low) and placing.stands_in_for(low, base) {
          has_bracket(rival, floor, ceiling)
        }
      } by {
        meanings.copies_rely_on_nothing(component, low)
        if is_within {
          gains.gains_chain(low, kept, rival, needed)
          with_an_empty_backup(low, rival, floor, ceiling, backup, component)
        } else {
          batches.no_weaker_never_fails(kept, rival, needed)
          with_a_full_backup(low, kept, rival, floor, ceiling, backup, component)
        }
      }
    }
  }
}

spec fn backs_up(ceiling: Layout, floor: Layout, backup: Layout) -> Bool {
  ceiling.needed == 1
    and ceiling.supplies is none
    and floor.supplies is none
    and backup.supplies is none
    and ceiling.shape is :group(pair)
    and pair.size == 2
    and pair[0] == floor
    and pair[1] == backup
}

spec fn with_backup(low: Build, needed: Int, spare: Build, batch: Int) -> Build {
  placing.joined(placing.joined(Build.no_members, low, needed, none), spare, batch, none)
}

proof fn what_a_backup_adds(
  low: Build,
  spare: Build,
  floor: Layout,
  ceiling: Layout,
  backup: Layout,
) {
  require backs_up(ceiling, floor, backup), allows(floor, low), allows(backup, spare)
  require relies_on_nothing(low), relies_on_nothing(spare)

  spec high = with_backup(low, floor.needed, spare, backup.needed)
  spec works = ways_of(spare, backup.needed)

  claim allows(ceiling, high)
  claim cost_of(high) == cost_of(low) + cost_of(spare)
  claim weight_of(high) == weight_of(low) + weight_of(spare)
  claim outcomes_of(high) == outcomes_of(low) * outcomes_of(spare)
  claim ways_of(high, 1)
    == outcomes_of(low) * works + ways_of(low, floor.needed) * (outcomes_of(spare) - works)
  claim every down: Outage { builds.ways_while(high, 1, down) == ways_of(high, 1) }
}

spec fn is_empty_row(spare: Build) -> Bool {
  relies_on_nothing(spare) and cost_of(spare) == 0 and weight_of(spare) == 0 and every count: Int {
    if count >= 1 { ways_of(spare, count) == 0 }
  }
}

proof fn slots_may_be_empty(slots: [Layout], component: Component, count: Int) {
  require 0 <= count <= slots.size, every slot in slots { offers_perfection(slot, component) }

  decreases count

  claim any spare: Build { allows_first(slots, count, spare) and is_empty_row(spare) }

  if count == 0 {
    prove allows_first(slots, 0, Build.no_members) and is_empty_row(Build.no_members)
  } else if slots[count - 1].shape is :slot(fittings) {
    slots_may_be_empty(slots, component, count - 1)
    prove every start: Build {
      if allows_first(slots, count - 1, start) and is_empty_row(start) {
        any spare: Build { allows_first(slots, count, spare) and is_empty_row(spare) }
      }
    } by {
      row = placing.joined(start, Build.fitted(Frozen.of(fittings[0])), 1, none)
      builds.a_slot_relies_on_nothing(row)
    }
  }
}

proof fn with_an_empty_backup(
  low: Build,
  rival: Build,
  floor: Layout,
  ceiling: Layout,
  backup: Layout,
  component: Component,
) {
  require backs_up(ceiling, floor, backup), is_backup(backup, component), allows(floor, low)
  require takes_no_more(low, rival), gain(low, rival, floor.needed) >= 0
  require relies_on_nothing(low), relies_on_nothing(rival)

  claim has_bracket(rival, floor, ceiling)

  if backup.shape is :group(slots) { slots_may_be_empty(slots, component, slots.size) }
  prove every spare: Build {
    if allows(backup, spare) and is_empty_row(spare) { has_bracket(rival, floor, ceiling) }
  } by {
    high = with_backup(low, floor.needed, spare, backup.needed)
    what_a_backup_adds(low, spare, floor, ceiling, backup)
    prove gain_across(high, 1, rival, floor.needed, nothing_down())
      == gain(low, rival, floor.needed) * outcomes_of(spare)
    brackets.no_outage_matters(rival, low, floor.needed, high, 1)
  }
}

// Whether the row has `count` perfect parts, which the spares in `kept` would pay for.
spec fn is_paid_for(row: Build, count: Int, kept: Build, component: Component) -> Bool {
  required = meanings.first_copies(kept, component.min_copies)
  relies_on_nothing(row)
    and never_fails(row, count)
    and cost_of(required) + cost_of(row) <= cost_of(kept)
    and weight_of(required) + weight_of(row) <= weight_of(kept)
}

spec fn can_fill(slots: [Layout], count: Int, kept: Build, component: Component) -> Bool {
  any row: Build {
    allows_first(slots, count, row) and is_paid_for(row, count, kept, component)
  }
}

proof fn spares_fill_slots(slots: [Layout], count: Int, kept: Build, component: Component) {
  require 0 <= count <= slots.size, every slot in slots { offers_perfection(slot, component) }
  require has_copies_of(component, kept), batches.has_no_duds(kept, component)
  require copies_in(kept) >= component.min_copies + count

  decreases builds.size_of(kept)

  claim can_fill(slots, count, kept, component)

  if count == 0 {
    prove allows_first(slots, 0, Build.no_members)
      and is_paid_for(Build.no_members, 0, kept, component)
  } else if kept is :joined(earlier, last) and last.build.value is :fitted(bought) {
    if bought.part is some(part) and slots[count - 1].shape is :slot(fittings) {
      spares_fill_slots(slots, count - 1, earlier.value, component)
      prove every start: Build {
        every fitting in fittings {
          if allows_first(slots, count - 1, start)
              and is_paid_for(start, count - 1, earlier.value, component)
              and replaces(fitting, part.model) {
            can_fill(slots, count, kept, component)
          }
        }
      } by {
        row = placing.joined(start, Build.fitted(Frozen.of(fitting)), 1, none)
        builds.a_slot_relies_on_nothing(row)
      }
    } else {
      spares_fill_slots(slots, count, earlier.value, component)
    }
  }
}

proof fn with_a_full_backup(
  low: Build,
  kept: Build,
  rival: Build,
  floor: Layout,
  ceiling: Layout,
  backup: Layout,
  component: Component,
) {
  require backs_up(ceiling, floor, backup), is_backup(backup, component), allows(floor, low)
  require has_copies_of(component, kept), batches.has_no_duds(kept, component)
  require copies_in(kept) >= component.min_copies + backup.needed
  require takes_no_more(low, meanings.first_copies(kept, component.min_copies))
  require takes_no_more(kept, rival), not never_fails(rival, floor.needed)
  require relies_on_nothing(low), relies_on_nothing(rival)

  claim has_bracket(rival, floor, ceiling)

  if backup.shape is :group(slots) { spares_fill_slots(slots, slots.size, kept, component) }
  prove every spare: Build {
    if allows(backup, spare) and is_paid_for(spare, backup.needed, kept, component) {
      has_bracket(rival, floor, ceiling)
    }
  } by {
    high = with_backup(low, floor.needed, spare, backup.needed)
    what_a_backup_adds(low, spare, floor, ceiling, backup)
    certainty_is_a_ceiling(rival, low, floor.needed, high)
    brackets.no_outage_matters(rival, low, floor.needed, high, 1)
  }
}

proof fn certainty_is_a_ceiling(rival: Build, low: Build, needed: Int, high: Build) {
  require never_fails(high, 1), not never_fails(rival, needed)

  claim is_between(rival, low, needed, high, 1, nothing_down())
}

// Whether some ways to fill the first `count` members bracket the rival, however many are needed.
spec fn brackets_first(floors: [Layout], ceilings: [Layout], count: Int, rival: Build) -> Bool {
  any low: Build {
    any high: Build {
      allows_first(floors, count, low)
        and allows_first(ceilings, count, high)
        and always_bracketed(rival, low, high)
    }
  }
}

spec fn always_bracketed(rival: Build, low: Build, high: Build) -> Bool {
  takes_no_more(low, rival)
    and takes_no_more(high, rival)
    and gains.is_no_weaker(high, rival)
    and gains.is_no_weaker(high, low)
    and every needed: Int {
      every down: Outage {
        if gain_while(high, rival, needed, down) == 0 { gain_while(high, low, needed, down) == 0 }
      }
    }
}

proof fn brackets_join(rival: Build, low: Build, high: Build) {
  require rival is :joined(start, last)
    and low is :joined(low_start, low_last)
    and high is :joined(high_start, high_last)
    and low_last.needed == last.needed
    and low_last.supplies == last.supplies
    and high_last.supplies == last.supplies
    and always_bracketed(start.value, low_start.value, high_start.value)
    and is_cheaply_bracketed(
      last.build.value, low_last.build.value, last.needed, high_last.build.value, high_last.needed,
    )

  claim always_bracketed(rival, low, high)

  prove every needed: Int {
    every down: Outage { is_between(rival, low, needed, high, needed, down) }
  } by {
    gains.joining_keeps_gains(high, rival, needed, down)
    gains.joining_keeps_gains(high, low, needed, down)
  }
}

proof fn bracket_next(
  floors: [Layout],
  ceilings: [Layout],
  at: Int,
  rival: Build,
  low: Build,
  high: Build,
) {
  require 0 <= at < floors.size, ceilings.size == floors.size
  require allows_first(floors, at, low), allows_first(ceilings, at, high)
  require rival is :joined(start, last)
    and last.needed == floors[at].needed
    and last.supplies == floors[at].supplies
    and last.supplies == ceilings[at].supplies
    and always_bracketed(start.value, low, high)
    and has_bracket(last.build.value, floors[at], ceilings[at])

  claim brackets_first(floors, ceilings, at + 1, rival)

  if rival is :joined(_, last) {
    prove every low_last: Build {
      every high_last: Build {
        if allows(floors[at], low_last)
            and allows(ceilings[at], high_last)
            and is_cheaply_bracketed(
              last.build.value,
              low_last,
              last.needed,
              high_last,
              ceilings[at].needed,
            ) {
          brackets_first(floors, ceilings, at + 1, rival)
        }
      }
    } by {
      lower = placing.joined(low, low_last, last.needed, last.supplies)
      higher = placing.joined(high, high_last, ceilings[at].needed, last.supplies)
      brackets_join(rival, lower, higher)
    }
  }
}

proof fn first_members_are_capped(
  floors: [Layout],
  ceilings: [Layout],
  members: [System],
  count: Int,
  build: Build,
) {
  require floors.size == members.size, ceilings.size == members.size
  require every at, member in members { are_caps(floors[at], ceilings[at], false, member) }

  claim if allows_first(floors, count, build) { permits_first(members, count, build) }
  claim if permits_first(members, count, build) { brackets_first(floors, ceilings, count, build) }

  if 0 < count <= members.size and build is :joined(earlier, _) {
    first_members_are_capped(floors, ceilings, members, count - 1, earlier.value)
    if permits_first(members, count, build) {
      prove every low: Build {
        every high: Build {
          if allows_first(floors, count - 1, low)
              and allows_first(ceilings, count - 1, high)
              and always_bracketed(earlier.value, low, high) {
            brackets_first(floors, ceilings, count, build)
          }
        }
      } by {
        bracket_next(floors, ceilings, count - 1, build, low, high)
      }
    }
  }
}

proof fn members_cap_their_group(floor: Layout, ceiling: Layout, is_whole: Bool, system: System) {
  require floor.needed == system.needed, ceiling.needed == system.needed
  require floor.supplies == system.supplies, ceiling.supplies == system.supplies
  require system.kind is :group(members)
    and floor.shape is :group(floors)
    and ceiling.shape is :group(ceilings)
    and floors.size == members.size
    and ceilings.size == members.size
    and every at, member in members { are_caps(floors[at], ceilings[at], is_whole, member) }

  claim are_caps(floor, ceiling, is_whole, system)

  if is_whole { placing.laid_out(floor, system) }
  if system.kind is :group(members)
      and floor.shape is :group(floors)
      and ceiling.shape is :group(ceilings) {
    prove every build: Build {
      if allows(floor, build) { permits(system, build) }
    } by {
      first_members_are_capped(floors, ceilings, members, members.size, build)
    }

    prove every rival: Build {
      if permits(system, rival) { has_bracket(rival, floor, ceiling) }
    } by {
      first_members_are_capped(floors, ceilings, members, members.size, rival)
      prove every low: Build {
        every high: Build {
          if always_bracketed(rival, low, high) {
            is_cheaply_bracketed(rival, low, system.needed, high, system.needed)
          }
        }
      }
    }
  }
}

// Each pair is a fraction's top and bottom.
proof fn fractions_chain(a: (Int, Int), b: (Int, Int), c: (Int, Int)) {
  require a.1 > 0, b.1 > 0, c.1 > 0, b.0 * c.1 >= c.0 * b.1

  claim if a.0 * b.1 >= b.0 * a.1 { a.0 * c.1 >= c.0 * a.1 }
  claim if a.0 * b.1 >= b.0 * a.1 and a.0 * c.1 == c.0 * a.1 {
    a.0 * b.1 == b.0 * a.1 and b.0 * c.1 == c.0 * b.1
  }
}

// Whether `found` is as good an answer as the rival, if that reaches the target within the room.
internal spec fn answers_for(
  found: Solution?,
  rival: Build,
  needed: Int,
  target: Chance,
  room: Load,
) -> Bool {
  if fits(rival, room) and goals.reaches(rival, needed, target) {
    found is some(design) and goals.leads_on_cost(design.build.value, rival, needed)
  }
}

proof fn an_answer_passes_on(
  found: Solution?,
  build: Build,
  rival: Build,
  needed: Int,
  target: Chance,
  room: Load,
) {
  require answers_for(found, build, needed, target, room)
  require takes_no_more(build, rival), gain(build, rival, needed) >= 0

  claim answers_for(found, rival, needed, target, room)

  goals.a_no_weaker_one_reaches(build, rival, needed, target)
  if found is some(design) {
    goals.a_lead_passes_on(design.build.value, build, rival, needed)
  }
}

// Either the ceiling's build is over the target, and `found` leads it, or it ties with the rival,
// and then so does the floor's.
proof fn a_bracket_settles(
  found: Solution?,
  rival: Build,
  low: Build,
  needed: Int,
  high: Build,
  high_needs: Int,
  target: Chance,
  room: Load,
) {
  require is_cheaply_bracketed(rival, low, needed, high, high_needs)
  require answers_for(found, low, needed, target, room)
  require if fits(high, room) { is_no_threat(high, high_needs, found, target) }
  require if found is some(design) { design.is_rated(needed) }

  claim answers_for(found, rival, needed, target, room)

  top = (ways_of(high, high_needs), outcomes_of(high))
  middle = (ways_of(rival, needed), outcomes_of(rival))
  if not fits(rival, room) or not goals.reaches(rival, needed, target) { return }
  if top.0 * certain <= target.units * top.1 {
    // The rival is squeezed between the target and the ceiling's build, so all three tie.
    prove gain_across(high, high_needs, rival, needed, nothing_down()) == 0
    an_answer_passes_on(found, low, rival, needed, target, room)
  } else if found is some(design) {
    fractions_chain(
      (ways_of(design.build.value, needed), outcomes_of(design.build.value)),
      top,
      middle,
    )
  }
}

// The floor's answer is the system's, if nothing in the ceiling is a threat to it.
internal proof fn the_floor_settles(
  capped: Capped,
  system: System,
  found: Solution?,
  target: Chance,
  room: Load,
) {
  require capped.is_for(system), if found is some(design) { design.is_rated(system.needed) }
  require every low: Build {
    if allows(capped.floor, low) { answers_for(found, low, system.needed, target, room) }
  }

  require every high: Build {
    if not capped.is_whole() and allows(capped.ceiling, high) and fits(high, room) {
      is_no_threat(high, capped.ceiling.needed, found, target)
    }
  }

  claim every rival: Build {
    if permits(system, rival) { answers_for(found, rival, system.needed, target, room) }
  } by {
    if capped.is_whole() {
      prove every low: Build {
        if allows(capped.floor, low) and placing.stands_in_for(low, rival) {
          answers_for(found, rival, system.needed, target, room)
        }
      } by {
        an_answer_passes_on(found, low, rival, system.needed, target, room)
      }
    } else {
      prove every low: Build {
        every high: Build {
          if allows(capped.floor, low)
              and allows(capped.ceiling, high)
              and is_cheaply_bracketed(rival, low, system.needed, high, capped.ceiling.needed) {
            answers_for(found, rival, system.needed, target, room)
          }
        }
      } by {
        a_bracket_settles(
          found, rival, low, system.needed, high, capped.ceiling.needed, target, room,
        )
      }
    }
  }
}
