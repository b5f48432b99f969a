// Why a system's shared things are listed in order.

part of sharing

// Later members only add shared things, so they can't mend a conflict among the earlier ones.
proof fn a_refusal_stands(known: [Shared], members: [System], count: Int, more: Int) {
  require 0 <= count <= more <= members.size

  decreases more

  claim if may_be_shared(adding_first(known, members, more)) {
    may_be_shared(adding_first(known, members, count))
  }

  if count < more { a_refusal_stands(known, members, count, more - 1) }
}

// Whether each of its places is for one of these things.
internal spec fn is_built_on(system: System, things: [Shared]) -> Bool {
  match system.kind {
    :component(_) => true
    :shared(thing) => things.has(thing)
    :group(members) => every member in members { is_built_on(member, things) }
  }
}

internal spec fn are_in_order(things: [Shared]) -> Bool {
  every at, thing in things { is_built_on(thing.description.value, things[..at]) }
}

internal proof fn more_things_will_do(system: System, things: [Shared], more: [Shared]) {
  require is_built_on(system, things), things.is_prefix_of(more)

  claim is_built_on(system, more)

  if system.kind is :group(members) {
    prove every member in members { is_built_on(member, more) } by {
      more_things_will_do(member, things, more)
    }
  }
}

internal proof fn things_are_in_order(known: [Shared], system: System) {
  require are_in_order(known)

  claim are_in_order(adding_things(known, system))
  claim is_built_on(system, adding_things(known, system))

  if system.kind is :shared(thing) and not known.has(thing) {
    things_are_in_order(known, thing.description.value)
  }

  if system.kind is :group(members) { first_things_are_in_order(known, members, members.size) }
}

proof fn first_things_are_in_order(known: [Shared], members: [System], count: Int) {
  require are_in_order(known), 0 <= count <= members.size

  spec things = adding_first(known, members, count)

  claim are_in_order(things) and every at in 0..count { is_built_on(members[at], things) }

  if count > 0 {
    before = adding_first(known, members, count - 1)
    first_things_are_in_order(known, members, count - 1)
    things_are_in_order(before, members[count - 1])
    prove every at in 0..count - 1 { is_built_on(members[at], things) } by {
      more_things_will_do(members[at], before, things)
    }
  }
}
