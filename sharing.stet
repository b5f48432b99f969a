// Keeps track of a system's shared things: lists them, refuses those that clash, and sees that a
// system holds just one value for each.

part proofs/sharing

import ./systems { Problem, System }

// Each shared thing doubles the number of outages that a search may have to count.
internal const max_shared = 8

// One real thing, however many places it's in.
internal data Shared { name: Text, description: Frozen<System> }

// Lists each shared thing once, after those that are inside it.
internal fn things_of(system: System) -> List<Shared> {
  claim result == things_in(system) and may_be_shared(result)
  claim is_as_described(system) and are_as_described(result)

  var things = List<Shared>()
  add_things(system, edit things)
  refuse_clashes(things) catch _ { panic("it was checked when it was described") }
  things
}

// Fails if a system that's being described has shared things that can't go together.
internal fn check(system: System) fails Problem {
  claim succeeds == may_be_shared(things_in(system))

  var things = List<Shared>()
  add_things(system, edit things)
  refuse_clashes(things)
}

// Adds the system's shared things that aren't listed yet.
fn add_things(system: System, edit things: List<Shared>) {
  proved require are_as_described(things)
  require system.supplies is none

  claim is_as_described(system) and are_as_described(things)
  claim things == adding_things(old things, system)

  match system.kind {
    :component(_) => {}
    // It looks from the end, so a thing that clashes with an earlier one is only compared with it
    // once.
    :shared(thing) => if things.find_last_where(it => it == thing) is none {
      add_things(thing.description.value, edit things)
      things.push(thing)
    }
    :group(members) => for member in members { add_things(member, edit things) }
  }
}

// Fails at the first thing that has an earlier one's name, or is one too many.
fn refuse_clashes(things: [Shared]) fails Problem {
  claim succeeds == may_be_shared(things)

  for at, thing in things {
    if things[..at].any(other => other.name == thing.name) { fail :conflicting_shared(thing.name) }
    if at == max_shared { fail :too_many_shared(thing.name) }
  }
}

// Lists the members' shared things, and returns the members with one value for each of those.
//
// A value is found to equal itself at once. But two descriptions are compared place by place, which
// for nested things would take exponential time. So a System never holds two of one thing.
internal fn gather(members: [System], edit things: List<Shared>) -> List<System> fails Problem {
  proved require things.is_empty()

  claim succeeds == may_be_shared(adding_first([], members, members.size))
  claim if succeeds {
    result == members and things == adding_first([], members, members.size)
  }

  var alike = List<System>()
  for at, member in members {
    invariant alike == members[..at] and things == adding_first([], members, at)

    proof a_refusal_stands([], members, at + 1, members.size)
    same = reusing(member, things)
    add_things(same, edit things)
    refuse_clashes(things)
    alike.push(same)
  }

  alike
}

// Returns an equal system, which has the value from `known` for each shared thing that's there.
fn reusing(system: System, known: [Shared]) -> System {
  claim result == system

  if known.is_empty() { return system }

  // The inner things go first, so an outer one is compared without going into them again.
  var swaps = List<Swap>()
  for thing in things_of(system) {
    rebuilt = Shared { ..thing, description: Frozen.of(swapping(thing.description.value, swaps)) }
    swaps.push(Swap { own: thing, same: known.first_where(it => it == rebuilt) else rebuilt })
  }

  swapping(system, swaps)
}

// One of a system's shared things, and the value that's to replace it.
type Swap { own: Shared, same: Shared }
  claim @own == @same

fn swapping(system: System, swaps: [Swap]) -> System {
  claim result == system

  match system.kind {
    :component(_) => system
    :shared(thing) => systems.place_of(
      swaps.first_where(it => it.own == thing)?.same else panic("it's been listed")
    )
    :group(members) => system.with_members(members.map(member => swapping(member, swaps)))
  }
}

// The rest is for the claims.

internal spec fn may_be_shared(things: [Shared]) -> Bool {
  things.size <= 8 and things.all_distinct(thing => thing.name)
}

// Each different shared thing, however deep it is, after those that are inside it.
internal spec fn things_in(system: System) -> [Shared] { adding_things([], system) }

internal spec fn adding_things(known: [Shared], system: System) -> [Shared] {
  claim known.is_prefix_of(result)

  match system.kind {
    :component(_) => known
    :shared(thing) => if known.has(thing) {
      known
    } else {
      adding_things(known, thing.description.value) + [thing]
    }
    :group(members) => adding_first(known, members, members.size)
  }
}

// The same, for the first `count` members of a group.
internal spec fn adding_first(known: [Shared], members: [System], count: Int) -> [Shared] {
  claim known.is_prefix_of(result)

  if count <= 0 or count > members.size { return known }
  adding_things(adding_first(known, members, count - 1), members[count - 1])
}

// Whether it's as a caller could have described it, with no member that supplies others.
internal spec fn is_as_described(system: System) -> Bool {
  system.supplies is none and match system.kind {
    :component(_) => true
    :shared(thing) => is_as_described(thing.description.value)
    :group(members) => every member in members { is_as_described(member) }
  }
}

internal spec fn are_as_described(things: [Shared]) -> Bool {
  every thing in things { is_as_described(thing.description.value) }
}

internal spec fn shares_nothing(system: System) -> Bool { things_in(system).size == 0 }
