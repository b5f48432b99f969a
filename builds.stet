// Records which part went in each slot.

import ./parts { Fitting, Load, Part }
import ./specs/outages { Outage, if_down, if_up, nothing_down }

// A filled slot, one of a shared thing's places, or the members of a group so far. Builds that
// begin alike share their beginning.
internal type Build =
  | fitted(Frozen<Fitting>)
  | place(Frozen<Text>)
  | no_members
  | joined(Frozen<Build>, Member)

// A group's latest member, which works if `needed` of its own members do. One that `supplies` a
// shared thing is that thing itself. It doesn't count toward the group, but if it fails, then so do
// all of that thing's places in the earlier members.
internal data Member { build: Frozen<Build>, needed: Int, supplies: Frozen<Text>? = none }

// Lists the parts in the order of their slots. It doesn't recurse, since a wide group is a deep
// build.
internal fn parts_in(take build: Frozen<Build>) -> List<Part> {
  claim terminates
  claim result == parts_of(old build.value)
  claim result.sum(part => part.model.cost) == cost_of(old build.value)
  claim result.sum(part => part.model.weight) == weight_of(old build.value)

  var found = List<Part>(), pending: List<Frozen<Build>> = [build]
  while pending.pop() is some(next) {
    invariant found + parts_left(pending) == parts_of(old build.value)
    invariant found.sum(part => part.model.cost) + pending.sum(it => cost_of(it.value))
      == cost_of(old build.value)
    invariant found.sum(part => part.model.weight) + pending.sum(it => weight_of(it.value))
      == weight_of(old build.value)
    decreases pending.sum(it => nodes_in(it.value))

    match next.value {
      :fitted(fitting) => if fitting.part is some(part) { found.push(part) }
      :place(_) | :no_members => {}
      :joined(earlier, member) => {
        pending.push(member.build)
        pending.push(earlier)
      }
    }
  }

  found
}

// The rest says what a build's cost, weight and reliability are, for the claims.

internal spec fn parts_of(build: Build) -> [Part] {
  match build {
    :fitted(fitting) => if fitting.part is some(part) { [part] } else { [] }
    :place(_) | :no_members => []
    :joined(earlier, member) => parts_of(earlier.value) + parts_of(member.build.value)
  }
}

spec fn parts_left(pending: [Frozen<Build>]) -> [Part] {
  top = pending.last() else return []
  parts_of(top.value) + parts_left(pending[..pending.size - 1])
}

spec fn nodes_in(build: Build) -> Int {
  claim result >= 1

  :joined(earlier, member) = build else return 1
  1 + nodes_in(earlier.value) + nodes_in(member.build.value)
}

internal spec fn cost_of(build: Build) -> Int {
  claim result >= 0

  match build {
    :fitted(fitting) => fitting.load.cost
    :place(_) | :no_members => 0
    :joined(earlier, member) => cost_of(earlier.value) + cost_of(member.build.value)
  }
}

internal spec fn weight_of(build: Build) -> Int {
  claim result >= 0

  match build {
    :fitted(fitting) => fitting.load.weight
    :place(_) | :no_members => 0
    :joined(earlier, member) => weight_of(earlier.value) + weight_of(member.build.value)
  }
}

internal spec fn fits(build: Build, room: Load) -> Bool {
  cost_of(build) <= room.cost and weight_of(build) <= room.weight
}

// How many members it has. A slot or a place counts as a group of one.
internal spec fn size_of(build: Build) -> Int {
  claim result >= 0

  match build {
    :fitted(_) | :place(_) => 1
    :no_members => 0
    :joined(earlier, _) => size_of(earlier.value) + 1
  }
}

// Parts are independent, so each combination of their outcomes is equally likely.
internal spec fn outcomes_of(build: Build) -> Int {
  claim result > 0

  match build {
    :fitted(fitting) => fitting.outcomes
    :place(_) | :no_members => 1
    :joined(earlier, member) => outcomes_of(earlier.value) * outcomes_of(member.build.value)
  }
}

// The number of those outcomes in which at least `count` of its members work.
internal spec fn ways_of(build: Build, count: Int) -> Int {
  ways_while(build, count, nothing_down())
}

// The same, while the shared things in `down` don't work.
internal spec fn ways_while(build: Build, count: Int, down: Outage) -> Int {
  claim 0 <= result <= outcomes_of(build)

  if count <= 0 { return outcomes_of(build) }
  match build {
    :fitted(fitting) => if count == 1 { fitting.ways } else { 0 }
    :place(name) => Int(count == 1 and not down.has(name.value))
    :no_members => 0
    :joined(earlier, member) => {
      works = ways_while(member.build.value, member.needed, down)
      breaks = outcomes_of(member.build.value) - works
      ways_while(earlier.value, count - votes(member.supplies), if_up(member.supplies, down))
          * works
        + ways_while(earlier.value, count, if_down(member.supplies, down)) * breaks
    }
  }
}

// How much a member that works adds to its group's count.
internal spec fn votes(supplies: Frozen<Text>?) -> Int { Int(supplies is none) }

internal spec fn relies_on_nothing(build: Build) -> Bool {
  every count: Int {
    every down: Outage { ways_while(build, count, down) == ways_of(build, count) }
  }
}

internal proof fn a_slot_relies_on_nothing(build: Build) {
  require build is :joined(earlier, last)
    and relies_on_nothing(earlier.value)
    and last.supplies is none
    and last.build.value is :fitted(_)

  claim relies_on_nothing(build)
}

internal proof fn too_few_members(build: Build, count: Int, down: Outage) {
  claim if count > size_of(build) { ways_while(build, count, down) == 0 }

  if build is :joined(earlier, last) {
    too_few_members(earlier.value, count - votes(last.supplies), if_up(last.supplies, down))
    too_few_members(earlier.value, count, if_down(last.supplies, down))
  }
}

// A member that works is never worse for the earlier ones than a member that fails.
internal proof fn working_helps(earlier: Build, supplies: Frozen<Text>?, count: Int, down: Outage) {
  claim ways_while(earlier, count, if_down(supplies, down))
    <= ways_while(earlier, count - votes(supplies), if_up(supplies, down))

  needing_more_is_harder(
    earlier,
    count - votes(supplies),
    if_up(supplies, down),
    count,
    if_down(supplies, down),
  )
}

proof fn needing_more_is_harder(
  build: Build,
  count: Int,
  down: Outage,
  more: Int,
  more_down: Outage,
) {
  require count <= more, every name in down.things { more_down.has(name) }

  claim ways_while(build, more, more_down) <= ways_while(build, count, down)

  if count > 0 and build is :joined(earlier, last) {
    start = earlier.value
    fewer = count - votes(last.supplies)
    fewer_more = more - votes(last.supplies)
    (up, up_more) = (if_up(last.supplies, down), if_up(last.supplies, more_down))
    (out, out_more) = (if_down(last.supplies, down), if_down(last.supplies, more_down))
    needing_more_is_harder(start, fewer, up, fewer_more, up_more)
    needing_more_is_harder(start, count, out, more, out_more)
    needing_more_is_harder(start, fewer, up, count, out)
    needing_more_is_harder(last.build.value, last.needed, down, last.needed, more_down)
  }
}

// Each triple is the ways for the earlier members if the new one works, for them if it fails, and
// for the new member, which has `all` outcomes.
internal proof fn mix_rises(a: (Int, Int, Int), b: (Int, Int, Int), all: Int) {
  require a.0 >= b.0, a.1 >= b.1, all >= a.2 >= b.2 >= 0, a.0 >= a.1

  claim a.0 * a.2 + a.1 * (all - a.2) >= b.0 * b.2 + b.1 * (all - b.2)
}
