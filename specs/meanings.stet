// Says which builds are a system's designs, and what's true of all of them: they take at least its
// least load, and their parts belong to the components that it names.

import ../builds { Build, cost_of, weight_of }
import ../systems { Component, System, names_in }

// Whether the build is one of the system's designs.
pub spec fn permits(system: System, build: Build) -> Bool {
  match system.kind {
    :component(component) => has_copies_of(component, build)
      and component.min_copies <= copies_in(build) <= component.max_copies
    :shared(thing) => build is :place(name) and name.value == thing.name
    :group(members) => permits_first(members, members.size, build)
  }
}

// Whether the build has a design for each of the first `count` members, and nothing else.
pub spec fn permits_first(members: [System], count: Int, build: Build) -> Bool {
  if count <= 0 or count > members.size { return count == 0 and build is :no_members }
  build is :joined(earlier, member)
    and permits_first(members, count - 1, earlier.value)
    and permits(members[count - 1], member.build.value)
    and member.needed == members[count - 1].needed
    and member.supplies == members[count - 1].supplies
}

// Whether it's a row of slots, each of which is empty or has one of the component's models.
pub spec fn has_copies_of(component: Component, build: Build) -> Bool {
  :joined(earlier, member) = build else return build is :no_members
  has_copies_of(component, earlier.value)
    and member.needed == 1
    and member.supplies is none
    and member.build.value is :fitted(fitting)
    and if fitting.part is some(part) {
      part.component == component.name and component.models.has(part.model)
    }
}

pub spec fn copies_in(build: Build) -> Int { builds.parts_of(build).size }

// Leaves out a component's last copies, until it has no more than `count`.
pub spec fn first_copies(build: Build, count: Int) -> Build {
  claim takes_at_least(build, cost_of(result), weight_of(result))

  :joined(earlier, _) = build else return build
  if copies_in(build) > count { first_copies(earlier.value, count) } else { build }
}

pub proof fn spare_copies_can_go(component: Component, build: Build, count: Int) {
  require has_copies_of(component, build), 0 <= count <= copies_in(build)

  claim has_copies_of(component, first_copies(build, count))
  claim copies_in(first_copies(build, count)) == count

  if copies_in(build) > count and build is :joined(earlier, _) {
    spare_copies_can_go(component, earlier.value, count)
  }
}

pub proof fn copies_rely_on_nothing(component: Component, build: Build) {
  require has_copies_of(component, build)

  claim builds.relies_on_nothing(build)

  if build is :joined(earlier, _) {
    copies_rely_on_nothing(component, earlier.value)
    builds.a_slot_relies_on_nothing(build)
  }
}

pub spec fn takes_at_least(build: Build, cost: Int, weight: Int) -> Bool {
  cost_of(build) >= cost and weight_of(build) >= weight
}

pub spec fn first_cost(members: [System], count: Int) -> Int {
  if count <= 0 or count > members.size { return 0 }
  members[..count].sum(member => member.least.cost)
}

pub spec fn first_weight(members: [System], count: Int) -> Int {
  if count <= 0 or count > members.size { return 0 }
  members[..count].sum(member => member.least.weight)
}

proof fn copies_add_up(component: Component, build: Build) {
  require has_copies_of(component, build)

  claim cost_of(build) >= copies_in(build) * component.least_each.cost
  claim weight_of(build) >= copies_in(build) * component.least_each.weight

  if build is :joined(earlier, _) { copies_add_up(component, earlier.value) }
}

pub proof fn least_is_least(system: System, build: Build) {
  require permits(system, build)

  claim takes_at_least(build, system.least.cost, system.least.weight)

  if system.kind is :component(component) { copies_add_up(component, build) }
  if system.kind is :group(members) { least_of_first(members, members.size, build) }
}

proof fn least_of_first(members: [System], count: Int, build: Build) {
  require permits_first(members, count, build)

  claim takes_at_least(build, first_cost(members, count), first_weight(members, count))

  if 0 < count <= members.size and build is :joined(earlier, member) {
    least_of_first(members, count - 1, earlier.value)
    least_is_least(members[count - 1], member.build.value)
  }
}

pub spec fn uses_only(build: Build, names: [Text]) -> Bool {
  every part in builds.parts_of(build) { names.has(part.component) }
}

proof fn copies_are_named(component: Component, build: Build) {
  require has_copies_of(component, build)

  claim uses_only(build, [component.name])

  if build is :joined(earlier, _) { copies_are_named(component, earlier.value) }
}

pub proof fn parts_are_named(system: System, build: Build) {
  require permits(system, build)

  claim uses_only(build, names_in(system))

  if system.kind is :component(component) { copies_are_named(component, build) }
  if system.kind is :group(members) { first_parts_are_named(members, members.size, build) }
}

pub proof fn first_parts_are_named(members: [System], count: Int, build: Build) {
  require 0 <= count <= members.size, permits_first(members, count, build)

  claim uses_only(build, members[..count].flat_map(member => names_in(member)))

  if count > 0 and build is :joined(earlier, member) {
    first_parts_are_named(members, count - 1, earlier.value)
    parts_are_named(members[count - 1], member.build.value)
  }
}

// In any design, a group's member has no component in common with the members before it.
pub proof fn members_share_no_component(group: System, count: Int, build: Build) {
  require group.kind is :group(members) and permits_first(members, count, build)

  claim if build is :joined(earlier, last) {
    every one in builds.parts_of(earlier.value) {
      every other in builds.parts_of(last.build.value) { one.component != other.component }
    }
  }

  if group.kind is :group(members) and build is :joined(earlier, last) {
    first_parts_are_named(members, count - 1, earlier.value)
    parts_are_named(members[count - 1], last.build.value)
  }
}
