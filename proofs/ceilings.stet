// Why a bracket holds for every design of its system.

part of ceilings

spec fn Bracket.holds_for(self, system: System) -> Bool {
  @floor.needed == system.needed
    and @ceiling.needed == system.needed
    and @floor.supplies == system.supplies
    and @ceiling.supplies == system.supplies
    and every rival: Build {
      if permits(system, rival) {
        is_bracketed(rival, @floor.build(), system.needed, @ceiling.build(), system.needed)
      }
    }
}

spec fn Assembly.build(self) -> Build { @tally.build.value }

// Whether the build is made of the first `count` members, and nothing else.
spec fn is_made_of(build: Build, members: [Assembly], count: Int) -> Bool {
  if count <= 0 or count > members.size { return count == 0 and build is :no_members }
  build is :joined(earlier, last)
    and is_made_of(earlier.value, members, count - 1)
    and last.build.value == members[count - 1].build()
    and last.needed == members[count - 1].needed
    and last.supplies == members[count - 1].supplies
}

// Whether it's `count` slots, each of which works with this chance.
spec fn is_bank(build: Build, chance: Chance, count: Int) -> Bool {
  :joined(earlier, last) = build else return build is :no_members and count == 0
  is_bank(earlier.value, chance, count - 1)
    and count > 0
    and last.needed == 1
    and last.supplies is none
    and last.build.value is :fitted(_)
    and ways_of(last.build.value, 1) * certain == chance.units * outcomes_of(last.build.value)
}

proof fn like_slots_make_a_bank(build: Build, slots: [Assembly], chance: Chance, count: Int) {
  require is_made_of(build, slots, count)
  require every slot in slots {
    slot.needed == 1
      and slot.supplies is none
      and slot.build() is :fitted(_)
      and ways_of(slot.build(), 1) * certain == chance.units * outcomes_of(slot.build())
  }

  claim is_bank(build, chance, count) and builds.relies_on_nothing(build)

  if 0 < count <= slots.size and build is :joined(earlier, _) {
    like_slots_make_a_bank(earlier.value, slots, chance, count - 1)
  }
}

spec fn has_none_above(component: Component, chance: Chance) -> Bool {
  every model in component.models { model.chance.units <= chance.units }
}

// A slot of the rival's works with no more than the chance of the best model.
proof fn last_slot_is_no_better(component: Component, chance: Chance, rival: Build) {
  require has_copies_of(component, rival), has_none_above(component, chance)

  claim if rival is :joined(_, last) {
    ways_of(last.build.value, 1) * certain <= chance.units * outcomes_of(last.build.value)
  }
}

proof fn a_full_bank_is_best(
  bank: Build,
  copies: Int,
  component: Component,
  chance: Chance,
  rival: Build,
) {
  require is_bank(bank, chance, copies), has_none_above(component, chance)
  require has_copies_of(component, rival), meanings.copies_in(rival) <= copies

  decreases builds.size_of(rival)

  claim gains.is_no_weaker(bank, rival)

  if rival is :joined(earlier, last) and last.build.value is :fitted(fitting) {
    if fitting.part is none {
      a_full_bank_is_best(bank, copies, component, chance, earlier.value)
      gains.empty_slots_change_nothing(rival, bank)
    } else if bank is :joined(fewer, slot) {
      a_full_bank_is_best(fewer.value, copies - 1, component, chance, earlier.value)
      last_slot_is_no_better(component, chance, rival)
      prove gain(slot.build.value, last.build.value, 1) >= 0
      prove every count: Int {
        every down: Outage { gain_while(bank, rival, count, down) >= 0 }
      } by {
        gains.joining_keeps_gains(bank, rival, count, down)
      }
    }
  }
}

proof fn perfect_parts_never_fail(bank: Build, chance: Chance, copies: Int, needed: Int) {
  require is_bank(bank, chance, copies), chance.units == certain, needed <= copies

  claim ways_of(bank, needed) == outcomes_of(bank)

  if bank is :joined(earlier, _) {
    perfect_parts_never_fail(earlier.value, chance, copies - 1, needed - 1)
  }
}

proof fn copies_are_like_their_models(
  component: Component,
  chance: Chance,
  rival: Build,
  needed: Int,
) {
  require has_copies_of(component, rival), has_none_above(component, chance), needed >= 1

  claim if chance.units == 0 { ways_of(rival, needed) == 0 }
  claim if chance.units < certain { ways_of(rival, needed) < outcomes_of(rival) }

  if rival is :joined(earlier, last) {
    copies_are_like_their_models(component, chance, earlier.value, needed)
    last_slot_is_no_better(component, chance, rival)
    if chance.units < certain {
      works = ways_of(last.build.value, 1)
      prove ways_of(earlier.value, needed - 1) * works <= outcomes_of(earlier.value) * works
    }
  }
}

proof fn members_bracket_their_group(
  members: [System],
  inside: [Bracket],
  floors: [Assembly],
  ceilings: [Assembly],
  count: Int,
  rival: Build,
  floor: Build,
  ceiling: Build,
) {
  require inside.size == members.size, floors.size == members.size, ceilings.size == members.size
  require every at, member in members {
    inside[at].holds_for(member)
      and floors[at] == inside[at].floor
      and ceilings[at] == inside[at].ceiling
  }

  require meanings.permits_first(members, count, rival)
  require is_made_of(floor, floors, count), is_made_of(ceiling, ceilings, count)

  claim every needed: Int { is_bracketed(rival, floor, needed, ceiling, needed) }

  if 0 < count <= members.size
      and rival is :joined(start, last)
      and floor is :joined(low, low_last)
      and ceiling is :joined(high, high_last) {
    members_bracket_their_group(
      members,
      inside,
      floors,
      ceilings,
      count - 1,
      start.value,
      low.value,
      high.value,
    )
    prove gains.is_no_weaker(high.value, start.value) and gains.is_no_weaker(high.value, low.value)
    prove every needed: Int {
      every down: Outage { is_between(rival, floor, needed, ceiling, needed, down) }
    } by {
      prove is_between(
        last.build.value, low_last.build.value, last.needed, high_last.build.value, last.needed,
        down,
      )
      gains.joining_keeps_gains(ceiling, rival, needed, down)
      gains.joining_keeps_gains(ceiling, floor, needed, down)
    }
  }
}

// A rival that reached the target would tie with the ceiling, and then so would the floor.
proof fn nothing_between_reaches(
  rival: Build,
  floor: Build,
  ceiling: Build,
  needed: Int,
  target: Chance,
) {
  require is_between(rival, floor, needed, ceiling, needed, nothing_down()),
    not goals.reaches(floor, needed, target)
  require ways_of(ceiling, needed) * certain <= target.units * outcomes_of(ceiling)

  claim not goals.reaches(rival, needed, target)

  if goals.reaches(rival, needed, target) {
    goals.a_no_weaker_one_reaches(ceiling, rival, needed, target)
    prove gain(ceiling, rival, needed) * certain <= 0
    goals.a_no_weaker_one_reaches(floor, ceiling, needed, target)
  }
}
