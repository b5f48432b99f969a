// Why no design leaves more room than the slacks say, so none that fits is lost when a system is
// narrowed.

part of narrowing

// Whether `left` allows for the build, if it has at least `count` copies of the component.
spec fn follows_copies(
  left: [Load],
  slacks: [Load],
  component: Component,
  count: Int,
  build: Build,
) -> Bool {
  if has_copies_of(component, build) and copies_in(build) >= count {
    leaves(
      left,
      slacks,
      cost_of(build) - count * component.least_each.cost,
      weight_of(build) - count * component.least_each.weight,
    )
  }
}

// The same, if it's a design for the first `count` members.
spec fn follows_members(
  left: [Load],
  slacks: [Load],
  members: [System],
  count: Int,
  build: Build,
) -> Bool {
  if permits_first(members, count, build) {
    leaves(
      left,
      slacks,
      cost_of(build) - first_cost(members, count),
      weight_of(build) - first_weight(members, count),
    )
  }
}

proof fn one_more_copy(
  next: [Load],
  left: [Load],
  slacks: [Load],
  component: Component,
  count: Int,
  build: Build,
) {
  require count >= 0, every fewer: Build { follows_copies(left, slacks, component, count, fewer) }
  require every model in component.models {
    leaves(
      next,
      left,
      model.cost - component.least_each.cost,
      model.weight - component.least_each.weight,
    )
  }

  claim follows_copies(next, slacks, component, count + 1, build)

  if has_copies_of(component, build)
      and copies_in(build) > count
      and build is :joined(earlier, last)
      and last.build.value is :fitted(fitting) {
    if fitting.part is none {
      one_more_copy(next, left, slacks, component, count, earlier.value)
    }
  }
}

proof fn one_more_member(
  next: [Load],
  left: [Load],
  slacks: [Load],
  members: [System],
  count: Int,
  build: Build,
) {
  require 0 <= count < members.size
  require every start: Build { follows_members(left, slacks, members, count, start) }
  require every last: Build {
    if permits(members[count], last) { leaves_at_most(next, left, last, members[count].least) }
  }

  claim follows_members(next, slacks, members, count + 1, build)

  if permits_first(members, count + 1, build) and build is :joined(earlier, last) {
    least_is_least(members[count], last.build.value)
  }
}

proof fn shares_add_up(
  component: Component,
  build: Build,
  per_cost: Int,
  per_weight: Int,
  least: Int,
) {
  require has_copies_of(component, build), copies_in(build) >= component.min_copies
  require every model in component.models {
    least <= model.cost * per_cost + model.weight * per_weight
  }

  spec required = first_copies(build, component.min_copies)

  claim (cost_of(build) - cost_of(required)) * per_cost
      + (weight_of(build) - weight_of(required)) * per_weight
    >= (copies_in(build) - component.min_copies) * least

  if copies_in(build) > component.min_copies and build is :joined(earlier, _) {
    shares_add_up(component, earlier.value, per_cost, per_weight, least)
  }
}

// The same design, with just the copies that each component has to have.
spec fn without_spares(system: System, build: Build) -> Build {
  claim takes_at_least(build, cost_of(result), weight_of(result))

  match system.kind {
    :component(component) => first_copies(build, component.min_copies)
    :shared(_) => build
    :group(members) => first_without_spares(members, members.size, build)
  }
}

spec fn first_without_spares(members: [System], count: Int, build: Build) -> Build {
  claim takes_at_least(build, cost_of(result), weight_of(result))

  if count <= 0 or count > members.size { return build }
  :joined(earlier, last) = build else return build
  placing.joined(
    first_without_spares(members, count - 1, earlier.value),
    without_spares(members[count - 1], last.build.value),
    last.needed,
    last.supplies,
  )
}

proof fn spares_can_go(system: System, build: Build) {
  require permits(system, build)

  claim permits(system, without_spares(system, build))

  if system.kind is :component(it) { spare_copies_can_go(it, build, it.min_copies) }
  if system.kind is :group(members) { first_spares_can_go(members, members.size, build) }
}

proof fn first_spares_can_go(members: [System], count: Int, build: Build) {
  require permits_first(members, count, build)

  claim permits_first(members, count, first_without_spares(members, count, build))

  if 0 < count <= members.size and build is :joined(earlier, member) {
    first_spares_can_go(members, count - 1, earlier.value)
    spares_can_go(members[count - 1], member.build.value)
  }
}

spec fn has_room_for_spares(left: [Load], build: Build, required: Build) -> Bool {
  has_room(left, cost_of(build) - cost_of(required), weight_of(build) - weight_of(required))
}

// Whether it's a design for the component, whose spares fit in the slack.
spec fn has_spares_in(component: Component, build: Build, slack: Load) -> Bool {
  required = first_copies(build, component.min_copies)
  has_copies_of(component, build)
    and component.min_copies <= copies_in(build) <= component.max_copies
    and cost_of(build) - cost_of(required) <= slack.cost
    and weight_of(build) - weight_of(required) <= slack.weight
}

spec fn holds_spares(component: Component, slack: Load, most: Int) -> Bool {
  every build: Build {
    if has_spares_in(component, build, slack) { copies_in(build) - component.min_copies <= most }
  }
}

// `narrow` has none but the system's designs, and all of those whose spares fit in a slack.
spec fn narrows(narrow: System, system: System, left: [Load]) -> Bool {
  narrow.needed == system.needed
    and narrow.supplies == system.supplies
    and narrow.least == system.least
    and (every build: Build {
      if permits(narrow, build) { permits(system, build) }
    })
    and every build: Build {
      if permits(system, build)
          and has_room_for_spares(left, build, without_spares(system, build)) {
        permits(narrow, build)
      }
    }
}

// The same, for the first `count` members of a group and one build.
spec fn narrows_first(
  inside: [System],
  members: [System],
  count: Int,
  left: [Load],
  build: Build,
) -> Bool {
  (if permits_first(inside, count, build) { permits_first(members, count, build) })
    and if permits_first(members, count, build)
        and has_room_for_spares(left, build, first_without_spares(members, count, build)) {
          permits_first(inside, count, build)
        }
}

proof fn narrow_members(
  inside: [System],
  members: [System],
  count: Int,
  left: [Load],
  build: Build,
) {
  require inside.size == members.size
  require every at, member in members { narrows(inside[at], member, left) }

  claim narrows_first(inside, members, count, left, build)

  if 0 < count <= members.size and build is :joined(earlier, _) {
    narrow_members(inside, members, count - 1, left, earlier.value)
  }
}
