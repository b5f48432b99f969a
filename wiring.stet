// Puts each shared thing into a system once, as a member that supplies all of its places.
//
// Until a shared thing is supplied, the search has to keep the designs that are best with it up,
// with it down, and with any mix of the two. So each goes in the smallest group that it can.

import ./systems { Shared, System }

// Returns the system in the form that's searched. Its designs include those of the shared things.
internal fn wire(system: System) -> System {
  claim if systems.shares_nothing(system) { result == system }

  things = system.shared_things()
  if things.is_empty() { return system }

  // The outer things go first, since they bring more places for those inside them.
  var wired = system
  for thing in reverse things { wired = supply(wired, thing) }
  wired
}

// The system has to have a place for the thing.
fn supply(system: System, thing: Shared) -> System {
  // A thing that's only in one place simply takes that place.
  :group(members) = system.kind else return copy thing.description.value

  users = members.filter(member => has_place(member, thing.name))
  others = members.filter(member => not has_place(member, thing.name))
  if users.size == 1 {
    inside = members.map(it => if has_place(it, thing.name) { supply(it, thing) } else { copy it })
    return group(system.needed, inside, system.supplies)
  }

  // In a group that needs all or any of its members, the users can be a group of their own.
  if others.is_empty() or 1 < system.needed < members.size {
    return group(1, [group(system.needed, members), source(thing)], system.supplies)
  }

  needs_all = system.needed > 1
  supplied = group(1, [group(if needs_all { users.size } else { 1 }, users), source(thing)])
  group(if needs_all { others.size + 1 } else { 1 }, [supplied] + others, system.supplies)
}

fn source(thing: Shared) -> System { group(1, [thing.description.value], Frozen.of(thing.name)) }

fn has_place(system: System, name: Text) -> Bool {
  match system.kind {
    :component(_) => false
    :shared(thing) => thing.name == name
    :group(members) => members.any(member => has_place(member, name))
  }
}

fn group(needed: Int, members: [System], supplies: Frozen<Text>? = none) -> System {
  systems.group(needed, members, supplies) catch _ { panic("the whole system was checked") }
}
