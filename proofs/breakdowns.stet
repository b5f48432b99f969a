// Why a subsystem that's given a design's parts has that subsystem's true chance of working.

part of breakdowns

spec fn are_charges(charges: [Load], subsystems: [System], bought: [Part]) -> Bool {
  charges.size == subsystems.size
    and charges.sum(it => it.cost) == bought.sum(part => part.model.cost)
    and charges.sum(it => it.weight) == bought.sum(part => part.model.weight)
    and every at, charge in charges {
      charge.cost == charged_to(subsystems, at, bought).sum(part => part.model.cost)
        and charge.weight == charged_to(subsystems, at, bought).sum(part => part.model.weight)
    }
}

proof fn only_its_first_user_pays(subsystems: [System], bought: [Part], next: Int, payer: Int) {
  require 0 <= next < bought.size, is_first_user(subsystems, payer, bought[next].component)

  claim every at in 0..subsystems.size {
    charged_to(subsystems, at, bought[..next + 1])
      == charged_to(subsystems, at, bought[..next]) + if at == payer { [bought[next]] } else { [] }
  }
}

proof fn wiring_keeps_components(wired: System, system: System) {
  require wiring.is_wiring_of(wired, system)

  claim every component: System {
    has_component(wired, component) == includes(system, component)
  }

  claim every name: Text { names_in(wired).has(name) == depends_on(system, name) }

  things = sharing.things_in(system)
  sharing.things_are_in_order([], system)
  prove every at, thing in things { sharing.is_built_on(thing.description.value, things) } by {
    sharing.more_things_will_do(thing.description.value, things[..at], things)
  }

  prove every component: System {
    has_component(wired, component) == includes(system, component)
  } by {
    it_is_in_some_thing(system, things, component)
    its_own_are_included(system, component)
    its_things_are_included([], system, component)
  }

  prove every name: Text { names_in(wired).has(name) == depends_on(system, name) } by {
    names_are_of_components(wired, name)
  }
}

spec fn is_in_things(things: [Shared], component: System) -> Bool {
  any thing in things { has_component(thing.description.value, component) }
}

proof fn it_is_in_some_thing(system: System, things: [Shared], component: System) {
  require sharing.is_built_on(system, things)
  require every thing in things { sharing.is_built_on(thing.description.value, things) }

  claim if includes(system, component) {
    has_component(system, component) or is_in_things(things, component)
  }

  if system.kind is :shared(thing) {
    it_is_in_some_thing(thing.description.value, things, component)
  }

  if system.kind is :group(members) {
    prove every member in members {
      if includes(member, component) {
        has_component(member, component) or is_in_things(things, component)
      }
    } by {
      it_is_in_some_thing(member, things, component)
    }
  }
}

proof fn its_own_are_included(system: System, component: System) {
  claim if has_component(system, component) { includes(system, component) }

  if system.kind is :group(members) {
    prove every member in members {
      if has_component(member, component) { includes(member, component) }
    } by {
      its_own_are_included(member, component)
    }
  }
}

proof fn its_things_are_included(known: [Shared], system: System, component: System) {
  claim if is_in_things(sharing.adding_things(known, system), component) {
    is_in_things(known, component) or includes(system, component)
  }

  if system.kind is :shared(thing) {
    its_things_are_included(known, thing.description.value, component)
    its_own_are_included(thing.description.value, component)
  }

  if system.kind is :group(members) {
    first_things_are_included(known, members, members.size, component)
  }
}

proof fn first_things_are_included(
  known: [Shared],
  members: [System],
  count: Int,
  component: System,
) {
  require 0 <= count <= members.size

  claim if is_in_things(sharing.adding_first(known, members, count), component) {
    is_in_things(known, component) or any member in members { includes(member, component) }
  }

  if count > 0 {
    first_things_are_included(known, members, count - 1, component)
    before = sharing.adding_first(known, members, count - 1)
    its_things_are_included(before, members[count - 1], component)
  }
}

spec fn has_one_named(system: System, name: Text) -> Bool {
  any component: System {
    has_component(system, component) and is_named(component, name)
  }
}

proof fn names_are_of_components(system: System, name: Text) {
  claim names_in(system).has(name) == has_one_named(system, name)

  if system.kind is :component(_) { prove has_component(system, system) }
  if system.kind is :group(members) {
    prove every member in members { names_in(member).has(name) == has_one_named(member, name) } by {
      names_are_of_components(member, name)
    }
  }
}

// A design for the wired system has parts that the description allows.
internal proof fn a_design_suits(wired: System, system: System, build: Build) {
  require wiring.is_wiring_of(wired, system), permits(wired, build)

  claim may_have(system, parts_of(build))

  wiring_keeps_components(wired, system)
  prove every component: System {
    if has_component(wired, component) { suits(component, parts_of(build)) }
  } by {
    a_component_is_suited(wired, build, component)
  }
}

proof fn a_component_is_suited(system: System, build: Build, component: System) {
  require permits(system, build), has_component(system, component)

  claim suits(component, parts_of(build))

  if system.kind is :component(own) { copies_are_its_own(own, build) }
  if system.kind is :group(members)
      and members.find_where(member => has_component(member, component)) is some(at) {
    a_member_is_suited(members, members.size, build, at, component)
  }
}

proof fn copies_are_its_own(component: Component, build: Build) {
  require meanings.has_copies_of(component, build)

  claim copies_of(parts_of(build), component.name) == parts_of(build)
  claim every part in parts_of(build) { component.models.has(part.model) }

  if build is :joined(earlier, _) { copies_are_its_own(component, earlier.value) }
}

proof fn a_member_is_suited(
  members: [System],
  count: Int,
  build: Build,
  at: Int,
  component: System,
) {
  require 0 <= at < count <= members.size, permits_first(members, count, build)
  require systems.has_no_repeats(first_names(members, count)), has_component(members[at], component)

  claim suits(component, parts_of(build))

  if build is :joined(earlier, last) {
    (before, own) = (parts_of(earlier.value), parts_of(last.build.value))
    meanings.first_parts_are_named(members, count - 1, earlier.value)
    meanings.parts_are_named(members[count - 1], last.build.value)
    prove first_names(members, count)
      == first_names(members, count - 1) + names_in(members[count - 1])
    if at == count - 1 {
      a_component_is_suited(members[at], last.build.value, component)
    } else {
      a_member_is_suited(members, count - 1, earlier.value, at, component)
    }

    if component.kind is :component(it) {
      names_are_of_components(members[at], it.name)
      prove names_in(members[at]).has(it.name)
      if at == count - 1 {
        prove not first_names(members, count - 1).has(it.name)
        prove copies_of(before + own, it.name) == copies_of(own, it.name)
      } else {
        prove first_names(members, count - 1).has(it.name)
        prove copies_of(before + own, it.name) == copies_of(before, it.name)
      }
    }
  }
}

// It doesn't look inside shared things.
spec fn own_are_suited(system: System, bought: [Part]) -> Bool {
  every component: System {
    if has_component(system, component) { suits(component, bought) }
  }
}

// The parts that were bought for these components, in their order.
spec fn bought_for(names: [Text], bought: [Part]) -> [Part] {
  names.flat_map(name => copies_of(bought, name))
}

// Each of the layout's builds is a design for the system, with just the parts that were bought.
spec fn is_as_bought(layout: Layout, system: System, bought: [Part]) -> Bool {
  layout.needed == system.needed and layout.supplies == system.supplies and every build: Build {
    if allows(layout, build) {
      permits(system, build) and parts_of(build) == bought_for(names_in(system), bought)
    }
  }
}

// Each copy has a slot that takes nothing else, and any later slots are empty.
spec fn are_slots_for(slots: [Layout], copies: [Part]) -> Bool {
  slots.size >= copies.size and every at, slot in slots {
    slot.supplies is none
      and slot.shape is :slot(fittings)
      and fittings.size == 1
      and fittings[0].part == copies.get(at)
  }
}

proof fn slots_hold_copies(
  slots: [Layout],
  component: Component,
  copies: [Part],
  count: Int,
  build: Build,
) {
  require are_slots_for(slots, copies), 0 <= count <= slots.size, allows_first(slots, count, build)
  require every part in copies {
    part.component == component.name and component.models.has(part.model)
  }

  claim meanings.has_copies_of(component, build)
  claim parts_of(build) == copies[..min(count, copies.size)]

  if count > 0 and build is :joined(earlier, _) {
    slots_hold_copies(slots, component, copies, count - 1, earlier.value)
  }
}

proof fn members_are_as_bought(
  inside: [Layout],
  members: [System],
  count: Int,
  build: Build,
  bought: [Part],
) {
  require inside.size == members.size, 0 <= count <= members.size
  require every at, member in members { is_as_bought(inside[at], member, bought) }
  require allows_first(inside, count, build)

  claim permits_first(members, count, build)
  claim parts_of(build) == bought_for(first_names(members, count), bought)

  if count > 0 and build is :joined(earlier, _) {
    members_are_as_bought(inside, members, count - 1, earlier.value, bought)
    (before, own) = (first_names(members, count - 1), names_in(members[count - 1]))
    prove first_names(members, count) == before + own
    flat_map_join(before, own, name => copies_of(bought, name))
  }
}

proof fn laid_out(layout: Layout, system: System, bought: [Part]) {
  require layout.needed == system.needed, layout.supplies == system.supplies
  require layout.shape is :group(inside) and match system.kind {
    :component(component) =>
      suits(system, bought) and are_slots_for(inside, copies_of(bought, component.name))
    :shared(_) => false
    :group(members) => inside.size == members.size
      and every at, member in members { is_as_bought(inside[at], member, bought) }
  }

  claim is_as_bought(layout, system, bought)

  if layout.shape is :group(inside) {
    prove every build: Build {
      if allows(layout, build) {
        permits(system, build) and parts_of(build) == bought_for(names_in(system), bought)
      }
    } by {
      if system.kind is :component(component) {
        slots_hold_copies(inside, component, copies_of(bought, component.name), inside.size, build)
      }

      if system.kind is :group(members) {
        members_are_as_bought(inside, members, members.size, build, bought)
      }
    }
  }
}

proof fn each_name_has_its_copies(names: [Text], bought: [Part], name: Text) {
  require systems.has_no_repeats(names)

  claim copies_of(bought_for(names, bought), name)
    == if names.has(name) { copies_of(bought, name) } else { [] }

  if names.last() is some(last) {
    earlier = names[..names.size - 1]
    each_name_has_its_copies(earlier, bought, name)
    prove copies_of(copies_of(bought, last), name)
      == if last == name { copies_of(bought, name) } else { [] }
  }
}

proof fn successes_are_good_throws(wired: System, system: System, dice: Build, throws: Int) {
  require wiring.is_wiring_of(wired, system), permits(wired, dice)

  claim outcomes.successes(dice, wired.needed, nothing_down(), throws)
    == good_throws(system, dice, throws)

  if throws > 0 { successes_are_good_throws(wired, system, dice, throws - 1) }
}

proof fn the_chance_is_true(found: Solution, wired: System, system: System, bought: [Part]) {
  require wiring.is_wiring_of(wired, system), found.is_for(wired)
  require parts_of(found.build.value) == bought_for(names_in(wired), bought)

  claim is_true_chance(found.reliability, system, bought)

  dice = found.build.value
  wiring_keeps_components(wired, system)
  successes_are_good_throws(wired, system, dice, outcomes_of(dice))
  prove every name: Text {
    if depends_on(system, name) { copies_of(parts_of(dice), name) == copies_of(bought, name) }
  } by {
    each_name_has_its_copies(names_in(wired), bought, name)
  }
}
