// Puts each shared thing into a system once, as a member that supplies all of its places.
//
// Until a shared thing is supplied, the search has to keep the designs that are best with it up,
// with it down, and with any mix of the two. So each goes in the smallest group that it can.

part proofs/wiring

import ./builds { Build }
import ./sharing { Shared, is_as_described, is_built_on }
import ./specs/meanings { permits, permits_first }
import ./specs/outages { Outage, if_down, if_up, nothing_down }
import ./specs/outcomes { working_in }
import ./systems { System }

// Returns the system in the form that's searched. Its designs include those of the shared things.
internal fn wire(system: System) -> System {
  claim if sharing.shares_nothing(system) { result == system }
  claim is_wiring_of(result, system)

  things = sharing.things_of(system)
  proof an_unwired_system_is_a_start(system, things)

  // The outer things go first, since they bring more places for those inside them.
  var wired = system
  for at, thing in reverse things {
    // It works as the system does, and only lacks the things that are still to come.
    invariant is_partly_wired(wired, system, things, at)

    next = supply(wired, thing)
    proof one_more_is_wired(next, wired, system, things, at)
    wired = next
  }

  proof all_are_wired(wired, system, things)
  wired
}

fn supply(system: System, thing: Shared) -> System {
  proved require is_as_described(thing.description.value)
  require has_place(system, thing.name)

  claim is_supplied(result, system, thing)

  // A thing that's only in one place simply takes that place.
  :group(members) = system.kind else return copy thing.description.value

  users = members.filter(member => has_place(member, thing.name))
  others = members.filter(member => not has_place(member, thing.name))

  // Another name for a shared thing needs no supply of its own, which would only have the search
  // keep designs for outages that can't happen.
  if users.size == 1 or thing.description.kind is :shared(_) {
    inside = members.map(it => if has_place(it, thing.name) { supply(it, thing) } else { copy it })
    outer = group(system.needed, inside, system.supplies)
    proof supplying_a_member(outer, system, thing)
    return outer
  }

  // If the group needs all or any of its members, the users can be a group of their own. But a
  // supply has to stay with the members that it's for.
  if others.is_empty()
      or 1 < system.needed < members.size
      or members.any(it => it.supplies is not none) {
    outer = with_source(system.needed, members, thing, system.supplies)
    proof sourcing_a_group(outer, system, thing)
    return outer
  }

  needs_all = system.needed > 1
  supplied = with_source(if needs_all { users.size } else { 1 }, users, thing, none)
  spec (first, rest) = (supplied, others)
  outer = group(if needs_all { others.size + 1 } else { 1 }, [supplied] + others, system.supplies)
  proof regrouping(outer, system, thing, first, users, rest)
  outer
}

// A group of users, followed by the thing that they use.
fn with_source(needed: Int, users: [System], thing: Shared, supplies: Frozen<Text>?) -> System {
  claim result.supplies == supplies and is_sourced(result, needed, users, thing)

  source = group(1, [thing.description.value], Frozen.of(thing.name))
  group(1, [group(needed, users), source], supplies)
}

fn has_place(system: System, name: Text) -> Bool {
  claim result == uses(system, name)

  match system.kind {
    :component(_) => false
    :shared(thing) => thing.name == name
    :group(members) => members.any(member => has_place(member, name))
  }
}

fn group(needed: Int, members: [System], supplies: Frozen<Text>? = none) -> System {
  claim systems.is_group(result, needed, members) and result.supplies == supplies

  systems.group(needed, members, supplies) catch _ { panic("the whole system was checked") }
}

// The rest is for the claims.

// `wired` has just the components that were described, and as in any System, each is there once.
// Each of its designs works in just the throws in which the description says that it should.
internal spec fn is_wiring_of(wired: System, system: System) -> Bool {
  (every component: System {
    has_component(wired, component)
      == (has_component(system, component) or any thing in sharing.things_in(system) {
        has_component(thing.description.value, component)
      })
  })
    and every throw: Throw {
      if permits(wired, throw.build) {
        (working_in(throw.build, throw.number, nothing_down()) >= wired.needed)
          == works(system, throw)
      }
    }
}

// One throw of all of a design's dice, as in specs/outcomes.stet.
internal spec data Throw { build: Build, number: Int } where number >= 0

// What a description means. Each place of a shared thing looks at the same parts.
internal spec fn works(system: System, throw: Throw) -> Bool {
  match system.kind {
    :component(component) =>
      working_copies(throw.build, throw.number, component.name) >= system.needed
    :shared(thing) => works(thing.description.value, throw)
    :group(members) =>
      members.count(it => it.supplies is none and works(it, throw)) >= system.needed
  }
}

spec fn working_copies(build: Build, throw: Int, component: Text) -> Int {
  match build {
    :fitted(fitting) =>
      Int(fitting.part is some(part) and part.component == component and throw < fitting.ways)
    :place(_) | :no_members => 0
    :joined(earlier, member) => {
      base = builds.outcomes_of(earlier.value)
      working_copies(earlier.value, throw % base, component)
        + working_copies(member.build.value, throw / base, component)
    }
  }
}

// It doesn't look inside shared things.
internal spec fn has_component(system: System, component: System) -> Bool {
  match system.kind {
    :component(_) => system == component
    :shared(_) => false
    :group(members) => any member in members { has_component(member, component) }
  }
}
