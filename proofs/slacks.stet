// Why no design leaves more room than the slacks say.

part of slacks

// Whether `left` allows for the build, if it has at least `count` copies of the component.
spec fn follows_copies(
  left: [Load],
  slacks: [Load],
  component: Component,
  count: Int,
  build: Build,
) -> Bool {
  if has_copies_of(component, build) and copies_in(build) >= count {
    leaves(
      left,
      slacks,
      cost_of(build) - count * component.least_each.cost,
      weight_of(build) - count * component.least_each.weight,
    )
  }
}

// The same, if it's a design for the first `count` members.
spec fn follows_members(
  left: [Load],
  slacks: [Load],
  members: [System],
  count: Int,
  build: Build,
) -> Bool {
  if permits_first(members, count, build) {
    leaves(
      left,
      slacks,
      cost_of(build) - meanings.first_cost(members, count),
      weight_of(build) - meanings.first_weight(members, count),
    )
  }
}

proof fn one_more_copy(
  next: [Load],
  left: [Load],
  slacks: [Load],
  component: Component,
  count: Int,
  build: Build,
) {
  require count >= 0, every fewer: Build { follows_copies(left, slacks, component, count, fewer) }
  require every model in component.models {
    leaves(
      next,
      left,
      model.cost - component.least_each.cost,
      model.weight - component.least_each.weight,
    )
  }

  claim follows_copies(next, slacks, component, count + 1, build)

  if has_copies_of(component, build)
      and copies_in(build) > count
      and build is :joined(earlier, last)
      and last.build.value is :fitted(fitting) {
    if fitting.part is none {
      one_more_copy(next, left, slacks, component, count, earlier.value)
    }
  }
}

proof fn one_more_member(
  next: [Load],
  left: [Load],
  slacks: [Load],
  members: [System],
  count: Int,
  build: Build,
) {
  require 0 <= count < members.size
  require every start: Build { follows_members(left, slacks, members, count, start) }
  require every last: Build {
    if permits(members[count], last) { leaves_at_most(next, left, last, members[count].least) }
  }

  claim follows_members(next, slacks, members, count + 1, build)

  if permits_first(members, count + 1, build) and build is :joined(earlier, last) {
    meanings.least_is_least(members[count], last.build.value)
  }
}
