// Why combining the fronts of a group's members gives the group's front.

part of search

// Like `is_front`, but for the first `count` members of a group.
spec fn is_front_of_first(
  found: [Candidate],
  needed: Int,
  members: [Layout],
  count: Int,
  cost: Int,
  weight: Int,
) -> Bool {
  (every candidate in found {
    candidate.tally.is_for_first(needed, members, count)
      and candidate.load.cost <= cost
      and candidate.load.weight <= weight
  })
    and every rival: Build {
      if allows_first(members, count, rival)
          and cost_of(rival) <= cost
          and weight_of(rival) <= weight {
        covers(found, rival, fewest_after(needed, members, count), min(needed, count))
      }
    }
}

// Whether the build joins one of the earlier designs with one of the options.
spec fn is_pair(build: Build, earlier: [Candidate], options: [Candidate], step: Step) -> Bool {
  build is :joined(start, last)
    and last.needed == step.member.grid.fewest
    and last.supplies == step.supplies
    and (any before in earlier { before.tally.build.value == start.value })
    and any option in options { option.tally.build.value == last.build.value }
}

spec fn are_pairs(
  found: [Candidate],
  earlier: [Candidate],
  options: [Candidate],
  step: Step,
  room: Load,
) -> Bool {
  every pair in found {
    is_pair(pair.tally.build.value, earlier, options, step)
      and pair.tally.grid.value == step.grid.value
      and pair.load.is_within(room)
  }
}

spec fn covers_pairs(
  found: [Candidate],
  earlier: [Candidate],
  options: [Candidate],
  step: Step,
  room: Load,
) -> Bool {
  every pair: Build {
    if is_pair(pair, earlier, options, step) and fits(pair, room) {
      covers(found, pair, step.grid.fewest, step.grid.most)
    }
  }
}

// Any design for one more member is matched, half by half, by a pair that `combine` has covered.
proof fn fronts_combine(
  needed: Int,
  members: [Layout],
  at: Int,
  step: Step,
  earlier: [Candidate],
  options: [Candidate],
  found: [Candidate],
  earlier_cost: Int,
  earlier_weight: Int,
  member_room: Load,
  room: Load,
) {
  require 1 <= needed <= members.size, 0 <= at < members.size
  require is_front_of_first(earlier, needed, members, at, earlier_cost, earlier_weight)
  require is_front(options, members[at], member_room)
  require earlier_cost == room.cost - members[at].least.cost,
    earlier_weight == room.weight - members[at].least.weight
  require member_room.cost == room.cost - layouts.least_cost(members, at),
    member_room.weight == room.weight - layouts.least_weight(members, at)
  require step.member.grid.fewest == members[at].needed, step.supplies == members[at].supplies
  require step.grid.fewest == fewest_after(needed, members, at + 1)
  require step.grid.most == min(needed, at + 1)
  require are_pairs(found, earlier, options, step, room)
  require covers_pairs(found, earlier, options, step, room)

  claim is_front_of_first(found, needed, members, at + 1, room.cost, room.weight)

  fewest = fewest_after(needed, members, at + 1)
  most = min(needed, at + 1)
  member = members[at]
  prove every rival: Build {
    if allows_first(members, at + 1, rival) and fits(rival, room) {
      covers(found, rival, fewest, most)
    }
  } by {
    if rival is :joined(start, last) {
      layouts.known_of_first(members, at, start.value)
      layouts.known_of_design(member, last.build.value)

      // Each half of the rival fits in its own room, so its own front matches it.
      prove covers(earlier, start.value, fewest_after(needed, members, at), min(needed, at))
      if earlier.first_where(
        it => it.is_as_good_as(start.value, fewest_after(needed, members, at), min(needed, at))
      ) is some(before)
          and options.first_where(
            it => it.is_as_good_as(last.build.value, member.needed, member.needed)
          ) is some(option) {
        pair = Build.joined(before.tally.build, builds.Member {
          build: option.tally.build,
          needed: member.needed,
          supplies: member.supplies,
        })

        tallies.better_members_make_a_better_group(needed, members, at, pair, rival)
        prove is_pair(pair, earlier, options, step) and fits(pair, room)
      }
    }
  }
}
