// Why a layout has the same designs as its system, but for where the empty slots are.

part of placing

// Whether it's a slot that takes any one of the models and no other, or nothing if that's allowed.
spec fn offers(layout: Layout, component: Component, may_be_empty: Bool) -> Bool {
  first = Int(may_be_empty)
  layout.shape is :slot(fittings)
    and layout.supplies is none
    and fittings.size == first + component.models.size
    and (if may_be_empty { fittings[0].part is none })
    and every at, model in component.models {
      fittings[first + at].part is some(part)
        and part.component == component.name
        and part.model == model
    }
}

spec fn are_slots_for(slots: [Layout], component: Component) -> Bool {
  slots.size == component.max_copies
    and every at, slot in slots { offers(slot, component, at >= component.min_copies) }
}

// Whether some way to fill the first `count` members stands in for the rival.
spec fn can_place(members: [Layout], count: Int, rival: Build) -> Bool {
  any build: Build {
    allows_first(members, count, build) and stands_in_for(build, rival)
  }
}

proof fn slots_hold_copies(slots: [Layout], component: Component, count: Int, build: Build) {
  require are_slots_for(slots, component), allows_first(slots, count, build)

  claim has_copies_of(component, build)
  claim min(count, component.min_copies) <= copies_in(build) <= count

  if 0 < count <= slots.size and build is :joined(earlier, member) {
    slots_hold_copies(slots, component, count - 1, earlier.value)
  }
}

// The rival's parts go in the first slots.
proof fn copies_fit_slots(slots: [Layout], component: Component, rival: Build) {
  require are_slots_for(slots, component), has_copies_of(component, rival)
  require copies_in(rival) <= slots.size

  claim can_place(slots, copies_in(rival), rival)

  if rival is :joined(earlier, member) and member.build.value is :fitted(fitting) {
    copies_fit_slots(slots, component, earlier.value)
    at = copies_in(earlier.value)
    prove every start: Build {
      if allows_first(slots, at, start) and stands_in_for(start, earlier.value) {
        can_place(slots, copies_in(rival), rival)
      }
    } by {
      if fitting.part is some(part) {
        if slots[at].shape is :slot(fittings)
            and component.models.find(part.model) is some(choice) {
          same = fittings[Int(at >= component.min_copies) + choice]
          last = Build.fitted(Frozen.of(same))
          place_next(slots, at, start, last, rival)
        }
      } else {
        gains.empty_slots_change_nothing(rival, start)
      }
    }
  }
}

// The later slots are left empty.
proof fn spare_slots_stay_empty(slots: [Layout], component: Component, count: Int, rival: Build) {
  require are_slots_for(slots, component), has_copies_of(component, rival)
  require component.min_copies <= copies_in(rival) <= count <= slots.size

  decreases count

  claim can_place(slots, count, rival)

  if count == copies_in(rival) {
    copies_fit_slots(slots, component, rival)
  } else {
    spare_slots_stay_empty(slots, component, count - 1, rival)
    prove every start: Build {
      if allows_first(slots, count - 1, start) and stands_in_for(start, rival) {
        can_place(slots, count, rival)
      }
    } by {
      if slots[count - 1].shape is :slot(fittings) {
        build = joined(start, Build.fitted(Frozen.of(fittings[0])), 1, none)
        gains.empty_slots_change_nothing(build, rival)
      }
    }
  }
}

internal spec fn joined(start: Build, last: Build, needed: Int, supplies: Frozen<Text>?) -> Build {
  Build.joined(Frozen.of(start), builds.Member { build: Frozen.of(last), needed, supplies })
}

// Stand-ins for the two halves of a rival make one for the whole.
proof fn place_next(members: [Layout], at: Int, start: Build, last: Build, rival: Build) {
  require 0 <= at < members.size, allows_first(members, at, start), allows(members[at], last)
  require rival is :joined(earlier, member)
    and member.needed == members[at].needed
    and member.supplies == members[at].supplies
    and stands_in_for(start, earlier.value)
    and cost_of(last) == cost_of(member.build.value)
    and weight_of(last) == weight_of(member.build.value)
    and every down: Outage {
      gain_while(last, member.build.value, member.needed, down) >= 0
    }

  claim can_place(members, at + 1, rival)

  build = joined(start, last, members[at].needed, members[at].supplies)
  prove every count: Int {
    every down: Outage { gain_while(build, rival, count, down) >= 0 }
  } by {
    gains.joining_keeps_gains(build, rival, count, down)
  }
}

proof fn members_correspond(inside: [Layout], members: [System], count: Int, build: Build) {
  require inside.size == members.size
  require every at, member in members { is_layout_of(inside[at], member) }

  claim if allows_first(inside, count, build) { permits_first(members, count, build) }
  claim if permits_first(members, count, build) { can_place(inside, count, build) }

  if 0 < count <= members.size and build is :joined(earlier, member) {
    members_correspond(inside, members, count - 1, earlier.value)
    if permits_first(members, count, build) {
      prove every start: Build {
        every last: Build {
          if allows_first(inside, count - 1, start)
              and stands_in_for(start, earlier.value)
              and allows(inside[count - 1], last)
              and stands_in_for(last, member.build.value) {
            can_place(inside, count, build)
          }
        }
      } by {
        place_next(inside, count - 1, start, last, build)
      }
    }
  }
}

internal proof fn laid_out(layout: Layout, system: System) {
  require layout.needed == system.needed, layout.supplies == system.supplies
  require layout.shape is :group(inside) and match system.kind {
    :component(component) => are_slots_for(inside, component)
    :shared(_) => false
    :group(members) => inside.size == members.size
      and every at, member in members { is_layout_of(inside[at], member) }
  }

  claim is_layout_of(layout, system)

  if layout.shape is :group(inside) {
    prove every build: Build {
      if allows(layout, build) { permits(system, build) }
    } by {
      if system.kind is :component(component) {
        slots_hold_copies(inside, component, inside.size, build)
      }

      if system.kind is :group(members) { members_correspond(inside, members, members.size, build) }
    }

    prove every rival: Build {
      if permits(system, rival) { can_place(inside, inside.size, rival) }
    } by {
      if system.kind is :component(component) {
        spare_slots_stay_empty(inside, component, inside.size, rival)
      }

      // A group's stand-in is made of its members' stand-ins.
      if system.kind is :group(members) { members_correspond(inside, members, members.size, rival) }
    }
  }
}
