// Why no design that fits is lost when a system is narrowed to the limits, and why its shared
// things are listed in order.

part of systems

proof fn shares_add_up(
  component: Component,
  build: Build,
  per_cost: Int,
  per_weight: Int,
  least: Int,
) {
  require has_copies_of(component, build), copies_in(build) >= component.min_copies
  require every model in component.models {
    least <= model.cost * per_cost + model.weight * per_weight
  }

  spec required = first_copies(build, component.min_copies)

  claim (cost_of(build) - cost_of(required)) * per_cost
      + (weight_of(build) - weight_of(required)) * per_weight
    >= (copies_in(build) - component.min_copies) * least

  if copies_in(build) > component.min_copies and build is :joined(earlier, _) {
    shares_add_up(component, earlier.value, per_cost, per_weight, least)
  }
}

// The same design, with just the copies that each component has to have.
spec fn without_spares(system: System, build: Build) -> Build {
  claim takes_at_least(build, cost_of(result), weight_of(result))

  match system.kind {
    :component(component) => first_copies(build, component.min_copies)
    :shared(_) => build
    :group(members) => first_without_spares(members, members.size, build)
  }
}

spec fn first_without_spares(members: [System], count: Int, build: Build) -> Build {
  claim takes_at_least(build, cost_of(result), weight_of(result))

  if count <= 0 or count > members.size { return build }
  :joined(earlier, last) = build else return build
  placing.joined(
    first_without_spares(members, count - 1, earlier.value),
    without_spares(members[count - 1], last.build.value),
    last.needed,
    last.supplies,
  )
}

proof fn spares_can_go(system: System, build: Build) {
  require permits(system, build)

  claim permits(system, without_spares(system, build))

  if system.kind is :component(it) { spare_copies_can_go(it, build, it.min_copies) }
  if system.kind is :group(members) { first_spares_can_go(members, members.size, build) }
}

proof fn first_spares_can_go(members: [System], count: Int, build: Build) {
  require permits_first(members, count, build)

  claim permits_first(members, count, first_without_spares(members, count, build))

  if 0 < count <= members.size and build is :joined(earlier, member) {
    first_spares_can_go(members, count - 1, earlier.value)
    spares_can_go(members[count - 1], member.build.value)
  }
}

spec fn has_room_for_spares(left: [Load], build: Build, required: Build) -> Bool {
  has_room(left, cost_of(build) - cost_of(required), weight_of(build) - weight_of(required))
}

// Whether it's a design for the component, whose spares fit in the slack.
spec fn has_spares_in(component: Component, build: Build, slack: Load) -> Bool {
  required = first_copies(build, component.min_copies)
  has_copies_of(component, build)
    and component.min_copies <= copies_in(build) <= component.max_copies
    and cost_of(build) - cost_of(required) <= slack.cost
    and weight_of(build) - weight_of(required) <= slack.weight
}

spec fn holds_spares(component: Component, slack: Load, most: Int) -> Bool {
  every build: Build {
    if has_spares_in(component, build, slack) { copies_in(build) - component.min_copies <= most }
  }
}

// `narrow` has none but the system's designs, and all of those whose spares fit in a slack.
spec fn narrows(narrow: System, system: System, left: [Load]) -> Bool {
  narrow.needed == system.needed
    and narrow.supplies == system.supplies
    and narrow.least == system.least
    and (every build: Build {
      if permits(narrow, build) { permits(system, build) }
    })
    and every build: Build {
      if permits(system, build)
          and has_room_for_spares(left, build, without_spares(system, build)) {
        permits(narrow, build)
      }
    }
}

// The same, for the first `count` members of a group and one build.
spec fn narrows_first(
  inside: [System],
  members: [System],
  count: Int,
  left: [Load],
  build: Build,
) -> Bool {
  (if permits_first(inside, count, build) { permits_first(members, count, build) })
    and if permits_first(members, count, build)
        and has_room_for_spares(left, build, first_without_spares(members, count, build)) {
          permits_first(inside, count, build)
        }
}

proof fn narrow_members(
  inside: [System],
  members: [System],
  count: Int,
  left: [Load],
  build: Build,
) {
  require inside.size == members.size
  require every at, member in members { narrows(inside[at], member, left) }

  claim narrows_first(inside, members, count, left, build)

  if 0 < count <= members.size and build is :joined(earlier, _) {
    narrow_members(inside, members, count - 1, left, earlier.value)
  }
}

// Later members only add shared things, so they can't mend a conflict among the earlier ones.
proof fn a_refusal_stands(known: [Shared], members: [System], count: Int, more: Int) {
  require 0 <= count <= more <= members.size

  decreases more

  claim if may_be_shared(adding_first(known, members, more)) {
    may_be_shared(adding_first(known, members, count))
  }

  if count < more { a_refusal_stands(known, members, count, more - 1) }
}

// Whether each of its places is for one of these things.
internal spec fn is_built_on(system: System, things: [Shared]) -> Bool {
  match system.kind {
    :component(_) => true
    :shared(thing) => things.has(thing)
    :group(members) => every member in members { is_built_on(member, things) }
  }
}

internal spec fn are_in_order(things: [Shared]) -> Bool {
  every at, thing in things { is_built_on(thing.description.value, things[..at]) }
}

internal proof fn more_things_will_do(system: System, things: [Shared], more: [Shared]) {
  require is_built_on(system, things), things.is_prefix_of(more)

  claim is_built_on(system, more)

  if system.kind is :group(members) {
    prove every member in members { is_built_on(member, more) } by {
      more_things_will_do(member, things, more)
    }
  }
}

internal proof fn things_are_in_order(known: [Shared], system: System) {
  require are_in_order(known)

  claim are_in_order(adding_things(known, system))
  claim is_built_on(system, adding_things(known, system))

  if system.kind is :shared(thing) and not known.has(thing) {
    things_are_in_order(known, thing.description.value)
  }

  if system.kind is :group(members) { first_things_are_in_order(known, members, members.size) }
}

proof fn first_things_are_in_order(known: [Shared], members: [System], count: Int) {
  require are_in_order(known), 0 <= count <= members.size

  spec things = adding_first(known, members, count)

  claim are_in_order(things) and every at in 0..count { is_built_on(members[at], things) }

  if count > 0 {
    before = adding_first(known, members, count - 1)
    first_things_are_in_order(known, members, count - 1)
    things_are_in_order(before, members[count - 1])
    prove every at in 0..count - 1 { is_built_on(members[at], things) } by {
      more_things_will_do(members[at], before, things)
    }
  }
}
