// Why no design that fits is lost when a system is narrowed to the limits, and why a design's parts
// belong to the components that were named.

part of systems

spec fn takes_at_least(build: Build, cost: Int, weight: Int) -> Bool {
  cost_of(build) >= cost and weight_of(build) >= weight
}

internal spec fn first_cost(members: [System], count: Int) -> Int {
  if count <= 0 or count > members.size { return 0 }
  members[..count].sum(member => member.least.cost)
}

internal spec fn first_weight(members: [System], count: Int) -> Int {
  if count <= 0 or count > members.size { return 0 }
  members[..count].sum(member => member.least.weight)
}

proof fn copies_add_up(component: Component, build: Build) {
  require has_copies_of(component, build)

  claim cost_of(build) >= copies_in(build) * component.least_each.cost
  claim weight_of(build) >= copies_in(build) * component.least_each.weight

  if build is :joined(earlier, _) { copies_add_up(component, earlier.value) }
}

internal proof fn copies_rely_on_nothing(component: Component, build: Build) {
  require has_copies_of(component, build)

  claim builds.relies_on_nothing(build)

  if build is :joined(earlier, _) {
    copies_rely_on_nothing(component, earlier.value)
    builds.a_slot_relies_on_nothing(build)
  }
}

proof fn shares_add_up(
  component: Component,
  build: Build,
  per_cost: Int,
  per_weight: Int,
  least: Int,
) {
  require has_copies_of(component, build), copies_in(build) >= component.min_copies
  require every model in component.models {
    least <= model.cost * per_cost + model.weight * per_weight
  }

  spec required = first_copies(build, component.min_copies)

  claim (cost_of(build) - cost_of(required)) * per_cost
      + (weight_of(build) - weight_of(required)) * per_weight
    >= (copies_in(build) - component.min_copies) * least

  if copies_in(build) > component.min_copies and build is :joined(earlier, _) {
    shares_add_up(component, earlier.value, per_cost, per_weight, least)
  }
}

internal proof fn least_is_least(system: System, build: Build) {
  require permits(system, build)

  claim takes_at_least(build, system.least.cost, system.least.weight)

  if system.kind is :component(component) { copies_add_up(component, build) }
  if system.kind is :group(members) { least_of_first(members, members.size, build) }
}

proof fn least_of_first(members: [System], count: Int, build: Build) {
  require permits_first(members, count, build)

  claim takes_at_least(build, first_cost(members, count), first_weight(members, count))

  if 0 < count <= members.size and build is :joined(earlier, member) {
    least_of_first(members, count - 1, earlier.value)
    least_is_least(members[count - 1], member.build.value)
  }
}

// Leaves out a component's last copies, until it has no more than `count`.
internal spec fn first_copies(build: Build, count: Int) -> Build {
  claim takes_at_least(build, cost_of(result), weight_of(result))

  :joined(earlier, _) = build else return build
  if copies_in(build) > count { first_copies(earlier.value, count) } else { build }
}

// The same design, with just the copies that each component has to have.
spec fn without_spares(system: System, build: Build) -> Build {
  claim takes_at_least(build, cost_of(result), weight_of(result))

  match system.kind {
    :component(component) => first_copies(build, component.min_copies)
    :shared(_) => build
    :group(members) => first_without_spares(members, members.size, build)
  }
}

spec fn first_without_spares(members: [System], count: Int, build: Build) -> Build {
  claim takes_at_least(build, cost_of(result), weight_of(result))

  if count <= 0 or count > members.size { return build }
  :joined(earlier, last) = build else return build
  placing.joined(
    first_without_spares(members, count - 1, earlier.value),
    without_spares(members[count - 1], last.build.value),
    last.needed,
    last.supplies,
  )
}

internal proof fn spare_copies_can_go(component: Component, build: Build, count: Int) {
  require has_copies_of(component, build), 0 <= count <= copies_in(build)

  claim has_copies_of(component, first_copies(build, count))
  claim copies_in(first_copies(build, count)) == count

  if copies_in(build) > count and build is :joined(earlier, _) {
    spare_copies_can_go(component, earlier.value, count)
  }
}

proof fn spares_can_go(system: System, build: Build) {
  require permits(system, build)

  claim permits(system, without_spares(system, build))

  if system.kind is :component(it) { spare_copies_can_go(it, build, it.min_copies) }
  if system.kind is :group(members) { first_spares_can_go(members, members.size, build) }
}

proof fn first_spares_can_go(members: [System], count: Int, build: Build) {
  require permits_first(members, count, build)

  claim permits_first(members, count, first_without_spares(members, count, build))

  if 0 < count <= members.size and build is :joined(earlier, member) {
    first_spares_can_go(members, count - 1, earlier.value)
    spares_can_go(members[count - 1], member.build.value)
  }
}

spec fn has_room_for_spares(left: [Load], build: Build, required: Build) -> Bool {
  has_room(left, cost_of(build) - cost_of(required), weight_of(build) - weight_of(required))
}

// Whether it's a design for the component, whose spares fit in the slack.
spec fn has_spares_in(component: Component, build: Build, slack: Load) -> Bool {
  required = first_copies(build, component.min_copies)
  has_copies_of(component, build)
    and component.min_copies <= copies_in(build) <= component.max_copies
    and cost_of(build) - cost_of(required) <= slack.cost
    and weight_of(build) - weight_of(required) <= slack.weight
}

spec fn holds_spares(component: Component, slack: Load, most: Int) -> Bool {
  every build: Build {
    if has_spares_in(component, build, slack) { copies_in(build) - component.min_copies <= most }
  }
}

// `narrow` has none but the system's designs, and all of those whose spares fit in a slack.
spec fn narrows(narrow: System, system: System, left: [Load]) -> Bool {
  narrow.needed == system.needed
    and narrow.supplies == system.supplies
    and narrow.least == system.least
    and (every build: Build {
      if permits(narrow, build) { permits(system, build) }
    })
    and every build: Build {
      if permits(system, build)
          and has_room_for_spares(left, build, without_spares(system, build)) {
        permits(narrow, build)
      }
    }
}

// The same, for the first `count` members of a group and one build.
spec fn narrows_first(
  inside: [System],
  members: [System],
  count: Int,
  left: [Load],
  build: Build,
) -> Bool {
  (if permits_first(inside, count, build) { permits_first(members, count, build) })
    and if permits_first(members, count, build)
        and has_room_for_spares(left, build, first_without_spares(members, count, build)) {
          permits_first(inside, count, build)
        }
}

proof fn narrow_members(
  inside: [System],
  members: [System],
  count: Int,
  left: [Load],
  build: Build,
) {
  require inside.size == members.size
  require every at, member in members { narrows(inside[at], member, left) }

  claim narrows_first(inside, members, count, left, build)

  if 0 < count <= members.size and build is :joined(earlier, _) {
    narrow_members(inside, members, count - 1, left, earlier.value)
  }
}

internal spec fn uses_only(build: Build, names: [Text]) -> Bool {
  every part in builds.parts_of(build) { names.has(part.component) }
}

proof fn copies_are_named(component: Component, build: Build) {
  require has_copies_of(component, build)

  claim uses_only(build, [component.name])

  if build is :joined(earlier, _) { copies_are_named(component, earlier.value) }
}

internal proof fn parts_are_named(system: System, build: Build) {
  require permits(system, build)

  claim uses_only(build, names_in(system))

  if system.kind is :component(component) { copies_are_named(component, build) }
  if system.kind is :group(members) { first_parts_are_named(members, members.size, build) }
}

internal proof fn first_parts_are_named(members: [System], count: Int, build: Build) {
  require 0 <= count <= members.size, permits_first(members, count, build)

  claim uses_only(build, members[..count].flat_map(member => names_in(member)))

  if count > 0 and build is :joined(earlier, member) {
    first_parts_are_named(members, count - 1, earlier.value)
    parts_are_named(members[count - 1], member.build.value)
  }
}

// Later members only add shared things, so they can't mend a conflict among the earlier ones.
proof fn a_refusal_stands(known: [Shared], members: [System], count: Int, more: Int) {
  require 0 <= count <= more <= members.size

  decreases more

  claim if may_be_shared(adding_first(known, members, more)) {
    may_be_shared(adding_first(known, members, count))
  }

  if count < more { a_refusal_stands(known, members, count, more - 1) }
}

// Whether each of its places is for one of these things.
internal spec fn is_built_on(system: System, things: [Shared]) -> Bool {
  match system.kind {
    :component(_) => true
    :shared(thing) => things.has(thing)
    :group(members) => every member in members { is_built_on(member, things) }
  }
}

internal spec fn are_in_order(things: [Shared]) -> Bool {
  every at, thing in things { is_built_on(thing.description.value, things[..at]) }
}

internal proof fn more_things_will_do(system: System, things: [Shared], more: [Shared]) {
  require is_built_on(system, things), things.is_prefix_of(more)

  claim is_built_on(system, more)

  if system.kind is :group(members) {
    prove every member in members { is_built_on(member, more) } by {
      more_things_will_do(member, things, more)
    }
  }
}

internal proof fn things_are_in_order(known: [Shared], system: System) {
  require are_in_order(known)

  claim are_in_order(adding_things(known, system))
  claim is_built_on(system, adding_things(known, system))

  if system.kind is :shared(thing) and not known.has(thing) {
    things_are_in_order(known, thing.description.value)
  }

  if system.kind is :group(members) { first_things_are_in_order(known, members, members.size) }
}

proof fn first_things_are_in_order(known: [Shared], members: [System], count: Int) {
  require are_in_order(known), 0 <= count <= members.size

  spec things = adding_first(known, members, count)

  claim are_in_order(things) and every at in 0..count { is_built_on(members[at], things) }

  if count > 0 {
    before = adding_first(known, members, count - 1)
    first_things_are_in_order(known, members, count - 1)
    things_are_in_order(before, members[count - 1])
    prove every at in 0..count - 1 { is_built_on(members[at], things) } by {
      more_things_will_do(members[at], before, things)
    }
  }
}
