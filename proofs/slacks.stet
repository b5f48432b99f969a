// Why no design leaves more room than the slacks say.

part of slacks

// Whether `left` allows for the build, if it has at least `count` copies of the component.
spec fn follows_copies(
  left: [Load],
  slacks: [Load],
  component: Component,
  count: Int,
  build: Build,
) -> Bool {
  if has_copies_of(component, build) and copies_in(build) >= count {
    leaves(
      left,
      slacks,
      cost_of(build) - count * component.least_each.cost,
      weight_of(build) - count * component.least_each.weight,
    )
  }
}

// The same, if it's a design for the first `count` members.
spec fn follows_members(
  left: [Load],
  slacks: [Load],
  members: [System],
  count: Int,
  build: Build,
) -> Bool {
  if permits_first(members, count, build) {
    leaves(
      left,
      slacks,
      cost_of(build) - systems.first_cost(members, count),
      weight_of(build) - systems.first_weight(members, count),
    )
  }
}

// Each pair is a cost and a weight.
proof fn taking_twice(next: [Load], left: [Load], slacks: [Load], a: (Int, Int), b: (Int, Int)) {
  require leaves(left, slacks, a.0, a.1), leaves(next, left, b.0, b.1), b.0 >= 0, b.1 >= 0

  claim leaves(next, slacks, a.0 + b.0, a.1 + b.1)
}

proof fn one_more_copy(
  next: [Load],
  left: [Load],
  slacks: [Load],
  component: Component,
  count: Int,
  build: Build,
) {
  require count >= 0, every fewer: Build { follows_copies(left, slacks, component, count, fewer) }
  require every model in component.models {
    leaves(
      next,
      left,
      model.cost - component.least_each.cost,
      model.weight - component.least_each.weight,
    )
  }

  claim follows_copies(next, slacks, component, count + 1, build)

  if has_copies_of(component, build)
      and copies_in(build) > count
      and build is :joined(earlier, last)
      and last.build.value is :fitted(fitting) {
    if fitting.part is some(part) {
      least = component.least_each
      prove follows_copies(left, slacks, component, count, earlier.value)
      taking_twice(
        next,
        left,
        slacks,
        (
          cost_of(earlier.value) - count * least.cost,
          weight_of(earlier.value) - count * least.weight,
        ),
        (part.model.cost - least.cost, part.model.weight - least.weight),
      )
    } else {
      one_more_copy(next, left, slacks, component, count, earlier.value)
    }
  }
}

proof fn one_more_member(
  next: [Load],
  left: [Load],
  slacks: [Load],
  members: [System],
  count: Int,
  build: Build,
) {
  require 0 <= count < members.size
  require every start: Build { follows_members(left, slacks, members, count, start) }
  require every last: Build {
    if permits(members[count], last) { leaves_at_most(next, left, last, members[count].least) }
  }

  claim follows_members(next, slacks, members, count + 1, build)

  if permits_first(members, count + 1, build) and build is :joined(earlier, last) {
    least = members[count].least
    systems.least_is_least(members[count], last.build.value)
    prove follows_members(left, slacks, members, count, earlier.value)
    taking_twice(
      next,
      left,
      slacks,
      (
        cost_of(earlier.value) - systems.first_cost(members, count),
        weight_of(earlier.value) - systems.first_weight(members, count),
      ),
      (cost_of(last.build.value) - least.cost, weight_of(last.build.value) - least.weight),
    )
  }
}
