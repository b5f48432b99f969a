// Why wiring a system changes neither its components nor when it works.
//
// In each throw, some set of shared things is truly down. Wiring keeps each place and each supply
// true to that set, and leaves no place without a supply. So a design's places are all told the
// truth.

part of wiring

spec fn uses(system: System, name: Text) -> Bool {
  match system.kind {
    :component(_) => false
    :shared(thing) => thing.name == name
    :group(members) => any member in members { uses(member, name) }
  }
}

// Whether it has a place for the thing that it doesn't supply itself.
spec fn lacks(system: System, name: Text) -> Bool {
  match system.kind {
    :component(_) => false
    :shared(thing) => thing.name == name
    :group(members) => any at, member in members {
      lacks(member, name) and not is_supplied_in(members, at + 1, members.size, name)
    }
  }
}

spec fn is_supplied_in(members: [System], from: Int, to: Int, name: Text) -> Bool {
  any at in from..to {
    0 <= at < members.size and members[at].supplies is some(supplied) and supplied.value == name
  }
}

// Whether each of its places and supplies works just if `truth` has that thing up.
spec fn is_true(system: System, throw: Throw, truth: Outage) -> Bool {
  (if system.supplies is some(name) { truth.has(name.value) != works(system, throw) })
    and match system.kind {
      :component(_) => true
      :shared(thing) => truth.has(thing.name) != works(thing.description.value, throw)
      :group(members) => every member in members { is_true(member, throw, truth) }
    }
}

spec fn is_true_of(thing: Shared, throw: Throw, truth: Outage) -> Bool {
  is_true(thing.description.value, throw, truth)
    and truth.has(thing.name) != works(thing.description.value, throw)
}

// `wired` is the system with one more thing in it.
spec fn is_supplied(wired: System, system: System, thing: Shared) -> Bool {
  wired.supplies == system.supplies
    and adds_components(wired, system, thing)
    and fills_places(wired, system, thing)
    and works_alike(wired, system, thing)
}

spec fn adds_components(wired: System, system: System, thing: Shared) -> Bool {
  every component: System {
    has_component(wired, component)
      == (has_component(system, component) or has_component(thing.description.value, component))
  }
}

spec fn fills_places(wired: System, system: System, thing: Shared) -> Bool {
  every name: Text {
    if lacks(wired, name) {
      (lacks(system, name) and name != thing.name) or lacks(thing.description.value, name)
    }
  }
}

spec fn works_alike(wired: System, system: System, thing: Shared) -> Bool {
  every throw: Throw {
    every truth: Outage {
      if is_true(system, throw, truth) and is_true_of(thing, throw, truth) {
        is_true(wired, throw, truth) and works(wired, throw) == works(system, throw)
      }
    }
  }
}

spec fn voters(members: [System], throw: Throw) -> Int {
  members.count(it => it.supplies is none and works(it, throw))
}

proof fn what_it_lacks_it_uses(system: System, name: Text) {
  claim if lacks(system, name) { uses(system, name) }

  if system.kind is :group(members) {
    prove every member in members {
      if lacks(member, name) { uses(member, name) }
    } by {
      what_it_lacks_it_uses(member, name)
    }
  }
}

proof fn supplying_a_member(wired: System, system: System, thing: Shared) {
  require wired.needed == system.needed, wired.supplies == system.supplies, uses(system, thing.name)
  require wired.kind is :group(inside)
    and system.kind is :group(members)
    and inside.size == members.size
    and every at, member in members {
      if uses(member, thing.name) {
        is_supplied(inside[at], member, thing)
      } else {
        inside[at] == member
      }
    }

  claim is_supplied(wired, system, thing)

  if wired.kind is :group(inside) and system.kind is :group(members) {
    prove every at, member in members { fills_places(inside[at], member, thing) } by {
      what_it_lacks_it_uses(member, thing.name)
    }

    prove fills_places(wired, system, thing)
    prove every throw: Throw {
      every truth: Outage {
        if is_true(system, throw, truth) and is_true_of(thing, throw, truth) {
          is_true(wired, throw, truth) and works(wired, throw) == works(system, throw)
        }
      }
    } by {
      prove every at, member in members {
        is_true(inside[at], throw, truth)
          and works(inside[at], throw) == works(member, throw)
          and inside[at].supplies == member.supplies
      }
    }
  }
}

// Whether it's a group of the users, followed by the thing as their supply.
spec fn is_sourced(wired: System, needed: Int, users: [System], thing: Shared) -> Bool {
  wired.needed == 1
    and wired.kind is :group(pair)
    and pair.size == 2
    and systems.is_group(pair[0], needed, users)
    and pair[0].supplies is none
    and systems.is_group(pair[1], 1, [thing.description.value])
    and pair[1].supplies is some(name)
    and name.value == thing.name
}

proof fn what_a_source_adds(wired: System, needed: Int, users: [System], thing: Shared) {
  require is_sourced(wired, needed, users, thing), thing.description.supplies is none

  claim every component: System {
    has_component(wired, component)
      == (has_component(thing.description.value, component)
        or any user in users { has_component(user, component) })
  }

  claim every name: Text {
    if lacks(wired, name) {
      lacks(thing.description.value, name)
        or (name != thing.name and any at, user in users {
          lacks(user, name) and not is_supplied_in(users, at + 1, users.size, name)
        })
    }
  }

  claim every throw: Throw { works(wired, throw) == (voters(users, throw) >= needed) }
  claim every throw: Throw {
    every truth: Outage {
      if is_true_of(thing, throw, truth)
          and (every user in users { is_true(user, throw, truth) })
          and (if wired.supplies is some(name) { truth.has(name.value) != works(wired, throw) }) {
        is_true(wired, throw, truth)
      }
    }
  }
}

proof fn sourcing_a_group(wired: System, system: System, thing: Shared) {
  require system.kind is :group(members) and is_sourced(wired, system.needed, members, thing)
  require wired.supplies == system.supplies, thing.description.supplies is none

  claim is_supplied(wired, system, thing)

  if system.kind is :group(members) { what_a_source_adds(wired, system.needed, members, thing) }
}

proof fn regrouping(
  wired: System,
  system: System,
  thing: Shared,
  supplied: System,
  users: [System],
  others: [System],
) {
  require system.kind is :group(members)
    and (system.needed == 1 or system.needed == members.size)
    and (every member in members { member.supplies is none })
    and users == members.filter(it => uses(it, thing.name))
    and others == members.filter(it => not uses(it, thing.name))
  require is_sourced(supplied, if system.needed > 1 { users.size } else { 1 }, users, thing)
  require systems.is_group(
    wired,
    if system.needed > 1 { others.size + 1 } else { 1 },
    [supplied] + others,
  )
  require wired.supplies == system.supplies, supplied.supplies is none
  require thing.description.supplies is none

  claim is_supplied(wired, system, thing)

  if system.kind is :group(members) {
    what_a_source_adds(supplied, if system.needed > 1 { users.size } else { 1 }, users, thing)
    prove every member in members { users.has(member) or others.has(member) }
    prove every member in users + others { members.has(member) }
    prove adds_components(wired, system, thing)
    prove every other in others { not lacks(other, thing.name) } by {
      what_it_lacks_it_uses(other, thing.name)
    }

    prove every name: Text {
      every member in members {
        if lacks(member, name) { lacks(system, name) }
      }
    }

    prove fills_places(wired, system, thing)
    prove every throw: Throw { works(wired, throw) == works(system, throw) } by {
      voters_split(members, thing.name, throw)
      prove voters([supplied] + others, throw)
        == Int(works(supplied, throw)) + voters(others, throw)
    }

    prove works_alike(wired, system, thing)
  }
}

proof fn voters_split(members: [System], name: Text, throw: Throw) {
  spec users = members.filter(it => uses(it, name))
  spec others = members.filter(it => not uses(it, name))

  claim users.size + others.size == members.size
  claim voters(users, throw) + voters(others, throw) == voters(members, throw)
}

// The things that fail in this throw.
spec fn truth_of(things: [Shared], throw: Throw) -> Outage {
  Outage { things: things.filter(it => not works(it.description.value, throw)).map(it => it.name) }
}

proof fn a_description_is_true(system: System, things: [Shared], throw: Throw) {
  require is_as_described(system), is_built_on(system, things), sharing.may_be_shared(things)

  claim is_true(system, throw, truth_of(things, throw))

  if system.kind is :group(members) {
    prove every member in members { is_true(member, throw, truth_of(things, throw)) } by {
      a_description_is_true(member, things, throw)
    }
  }
}

proof fn the_truth_is_true(thing: Shared, things: [Shared], throw: Throw) {
  require things.has(thing), sharing.may_be_shared(things)

  claim truth_of(things, throw).has(thing.name) != works(thing.description.value, throw)
}

proof fn it_only_lacks_its_things(system: System, things: [Shared], name: Text) {
  require is_built_on(system, things)

  claim if lacks(system, name) {
    any thing in things { thing.name == name }
  }

  if system.kind is :group(members) {
    prove every member in members {
      if lacks(member, name) {
        any thing in things { thing.name == name }
      }
    } by {
      it_only_lacks_its_things(member, things, name)
    }
  }
}

// All but the first `left` things are in it.
spec fn is_partly_wired(wired: System, system: System, things: [Shared], left: Int) -> Bool {
  0 <= left <= things.size
    and (every component: System {
      has_component(wired, component)
        == (has_component(system, component)
          or any at in left..things.size { has_component(things[at].description.value, component) })
    })
    and (every name: Text {
      if lacks(wired, name) {
        any at in 0..left { things[at].name == name }
      }
    })
    and every throw: Throw {
      is_true(wired, throw, truth_of(things, throw)) and works(wired, throw) == works(system, throw)
    }
}

proof fn an_unwired_system_is_a_start(system: System, things: [Shared]) {
  require things == sharing.things_in(system),
    is_as_described(system),
    sharing.may_be_shared(things)

  claim sharing.are_in_order(things) and is_partly_wired(system, system, things, things.size)

  sharing.things_are_in_order([], system)
  prove every name: Text {
    if lacks(system, name) {
      any at in 0..things.size { things[at].name == name }
    }
  } by {
    it_only_lacks_its_things(system, things, name)
  }

  prove every throw: Throw { is_true(system, throw, truth_of(things, throw)) } by {
    a_description_is_true(system, things, throw)
  }
}

proof fn one_more_is_wired(next: System, wired: System, system: System, things: [Shared], at: Int) {
  require sharing.are_in_order(things),
    sharing.are_as_described(things),
    sharing.may_be_shared(things)
  require 0 <= at < things.size, is_partly_wired(wired, system, things, at + 1)
  require is_supplied(next, wired, things[at])

  claim is_partly_wired(next, system, things, at)

  inside = things[at].description.value
  sharing.more_things_will_do(inside, things[..at], things)
  prove every name: Text {
    if lacks(next, name) {
      any earlier in 0..at { things[earlier].name == name }
    }
  } by {
    it_only_lacks_its_things(inside, things[..at], name)
  }

  prove every throw: Throw {
    is_true(next, throw, truth_of(things, throw)) and works(next, throw) == works(system, throw)
  } by {
    a_description_is_true(inside, things, throw)
    the_truth_is_true(things[at], things, throw)
  }
}

proof fn all_are_wired(wired: System, system: System, things: [Shared]) {
  require things == sharing.things_in(system), is_partly_wired(wired, system, things, 0)

  claim is_wiring_of(wired, system)

  prove every throw: Throw {
    if permits(wired, throw.build) {
      (working_in(throw.build, throw.number, nothing_down()) >= wired.needed)
        == works(system, throw)
    }
  } by {
    a_design_is_true(wired, throw, nothing_down(), throw, truth_of(things, throw))
  }
}

// Whether `piece` has all of the whole throw's working copies of these components.
spec fn is_piece_of(piece: Throw, whole: Throw, names: [Text]) -> Bool {
  every name in names {
    working_copies(piece.build, piece.number, name)
      == working_copies(whole.build, whole.number, name)
  }
}

proof fn a_design_is_true(system: System, piece: Throw, down: Outage, whole: Throw, truth: Outage) {
  require permits(system, piece.build), is_piece_of(piece, whole, systems.names_in(system))
  require is_true(system, whole, truth)
  require every name: Text {
    if lacks(system, name) { down.has(name) == truth.has(name) }
  }

  claim (working_in(piece.build, piece.number, down) >= system.needed) == works(system, whole)

  if system.kind is :component(component) {
    copies_work(component, piece.build, piece.number, down)
  }

  if system.kind is :group(members) {
    first_members_are_true(members, members.size, piece, down, whole, truth)
  }
}

proof fn copies_work(component: systems.Component, build: Build, throw: Int, down: Outage) {
  require meanings.has_copies_of(component, build), throw >= 0

  claim working_in(build, throw, down) == working_copies(build, throw, component.name)

  if build is :joined(earlier, _) {
    copies_work(component, earlier.value, throw % builds.outcomes_of(earlier.value), down)
  }
}

proof fn other_components_add_nothing(build: Build, throw: Int, names: [Text], name: Text) {
  require meanings.uses_only(build, names), not names.has(name)

  claim working_copies(build, throw, name) == 0

  if build is :joined(earlier, last) {
    base = builds.outcomes_of(earlier.value)
    other_components_add_nothing(earlier.value, throw % base, names, name)
    other_components_add_nothing(last.build.value, throw / base, names, name)
  }
}

internal spec fn first_names(members: [System], count: Int) -> [Text] {
  if count < 0 or count > members.size { return [] }
  members[..count].flat_map(member => systems.names_in(member))
}

proof fn a_piece_splits(
  members: [System],
  count: Int,
  piece: Throw,
  start: Throw,
  last: Throw,
  whole: Throw,
) {
  require 0 < count <= members.size, permits_first(members, count, piece.build)
  require systems.has_no_repeats(first_names(members, count))
  require is_piece_of(piece, whole, first_names(members, count))
  require piece.build is :joined(earlier, member)
    and start
      == Throw { build: earlier.value, number: piece.number % builds.outcomes_of(earlier.value) }
    and last == Throw {
      build: member.build.value,
      number: piece.number / builds.outcomes_of(earlier.value),
    }

  spec before = first_names(members, count - 1)
  spec own = systems.names_in(members[count - 1])

  claim systems.has_no_repeats(before)
  claim is_piece_of(start, whole, before) and is_piece_of(last, whole, own)

  meanings.first_parts_are_named(members, count - 1, start.build)
  meanings.parts_are_named(members[count - 1], last.build)
  prove every name in before { working_copies(last.build, last.number, name) == 0 } by {
    other_components_add_nothing(last.build, last.number, own, name)
  }

  prove every name in own { working_copies(start.build, start.number, name) == 0 } by {
    other_components_add_nothing(start.build, start.number, before, name)
  }
}

// Whether `down` is right about each thing that the first `count` members need from outside.
spec fn tells_the_truth(down: Outage, truth: Outage, members: [System], count: Int) -> Bool {
  every at, member in members {
    every name: Text {
      if at < count and lacks(member, name) and not is_supplied_in(members, at + 1, count, name) {
        down.has(name) == truth.has(name)
      }
    }
  }
}

proof fn first_members_are_true(
  members: [System],
  count: Int,
  piece: Throw,
  down: Outage,
  whole: Throw,
  truth: Outage,
) {
  require 0 <= count <= members.size, permits_first(members, count, piece.build)
  require systems.has_no_repeats(first_names(members, count))
  require is_piece_of(piece, whole, first_names(members, count))
  require every member in members { is_true(member, whole, truth) }
  require tells_the_truth(down, truth, members, count)

  claim working_in(piece.build, piece.number, down) == voters(members[..count], whole)

  if count > 0 and piece.build is :joined(earlier, member) {
    base = builds.outcomes_of(earlier.value)
    start = Throw { build: earlier.value, number: piece.number % base }
    last = Throw { build: member.build.value, number: piece.number / base }
    a_piece_splits(members, count, piece, start, last, whole)
    a_design_is_true(members[count - 1], last, down, whole, truth)
    is_up = works(members[count - 1], whole)
    next = if is_up { if_up(member.supplies, down) } else { if_down(member.supplies, down) }
    first_members_are_true(members, count - 1, start, next, whole, truth)
  }
}
