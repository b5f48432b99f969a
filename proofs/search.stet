// Why combining the fronts of a group's members gives the group's front.

part of search

// Whether `left` is the room that the later members leave for the first `count`.
spec fn is_room_for_first(
  left: Load,
  group: Layout,
  members: [Layout],
  count: Int,
  room: Load,
) -> Bool {
  group.shape is :group(all)
    and all == members
    and group.least.is_within(room)
    and 0 <= count <= members.size
    and left.cost == room.cost - group.least.cost + layouts.least_cost(members, count)
    and left.weight == room.weight - group.least.weight + layouts.least_weight(members, count)
}

// What's kept is a front for the first `count` members, as far as the outlook admits them.
spec fn Progress.is_at(
  self,
  group: Layout,
  members: [Layout],
  count: Int,
  room: Load,
  outlook: Outlook,
) -> Bool {
  is_room_for_first(@room, group, members, count, room)
    and outlook.suits(members)
    and @stage.outcomes.value() == layouts.joint_outcomes(members, count)
    and (every candidate in @kept {
      candidate.tally.is_for_first(group.needed, members, count)
        and candidate.tally.grid.value == @stage.grid
        and candidate.load.is_within(@room)
    })
    and every rival: Build {
      if allows_first(members, count, rival)
          and fits(rival, @room)
          and admits_first(outlook.previews, count, rival) {
        covers(@kept, rival, fewest_after(group.needed, members, count), min(group.needed, count))
      }
    }
}

// It has fronts for the member at `at` and for those before it, and the step that joins them.
internal spec fn Pairing.is_at(
  self,
  group: Layout,
  members: [Layout],
  at: Int,
  room: Load,
  outlook: Outlook,
) -> Bool {
  if at < 0 or not is_room_for_first(@room, group, members, at + 1, room) { return false }
  member = members[at]
  preview = outlook.preview(at)
  outlook.suits(members)
    and member.least.is_within(group.least)
    and @step.earlier.outcomes.value() == layouts.joint_outcomes(members, at)
    and @step.member.outcomes.value() == member.outcomes.value()
    and @step.member.grid.fewest == member.needed
    and @step.supplies == member.supplies
    and @step.grid.fewest == fewest_after(group.needed, members, at + 1)
    and @step.grid.most == min(group.needed, at + 1)
    and is_hopeful_front(@options, member, room_for(member, group, room), preview.member)
    and (every before in @earlier { before.tally.is_for_first(group.needed, members, at) })
    and every rival: Build {
      if allows_first(members, at, rival)
          and cost_of(rival) <= @room.cost - member.least.cost
          and weight_of(rival) <= @room.weight - member.least.weight
          and admits_first(outlook.previews, at, rival)
          and not preview.earlier.rules_out(rival) {
        covers(@earlier, rival, fewest_after(group.needed, members, at), min(group.needed, at))
      }
    }
}

// Whether the trail is empty, or has the pairing that a search made for each member.
internal spec fn is_trail(layout: Layout, trail: [Leg], room: Load, known: Outlook) -> Bool {
  decreases groups_in(layout)

  if trail.size == 0 { return true }
  :group(members) = layout.shape else return false
  layout.least.is_within(room) and trail.size == members.size and every at, member in members {
    trail[at].pairing.is_at(layout, members, at, room, known)
      and is_trail(
        member,
        trail[at].inside,
        room_for(member, layout, room),
        known.preview(at).member,
      )
  }
}

spec fn groups_in(layout: Layout) -> Int {
  claim result >= 0
  claim if layout.shape is :group(members) {
    every member in members { groups_in(member) < result }
  }

  match layout.shape {
    :slot(_) | :place(_) => 0
    :group(members) => 1 + members.sum(member => groups_in(member))
  }
}

// Whether the build joins one of the earlier designs with one of the options.
spec fn is_pair(build: Build, earlier: [Candidate], options: [Candidate], step: Step) -> Bool {
  build is :joined(start, last)
    and last.needed == step.member.grid.fewest
    and last.supplies == step.supplies
    and (any before in earlier { before.tally.build.value == start.value })
    and any option in options { option.tally.build.value == last.build.value }
}

spec fn are_pairs(
  found: [Candidate],
  earlier: [Candidate],
  options: [Candidate],
  step: Step,
  room: Load,
) -> Bool {
  every pair in found {
    is_pair(pair.tally.build.value, earlier, options, step)
      and pair.tally.grid.value == step.grid.value
      and pair.load.is_within(room)
  }
}

spec fn covers_pairs(
  found: [Candidate],
  earlier: [Candidate],
  options: [Candidate],
  step: Step,
  room: Load,
) -> Bool {
  every pair: Build {
    if is_pair(pair, earlier, options, step) and fits(pair, room) {
      covers(found, pair, step.grid.fewest, step.grid.most)
    }
  }
}

// Each half of a design for one more member fits in its own room, so its own front matches it.
internal proof fn halves_are_covered(
  pairing: Pairing,
  group: Layout,
  members: [Layout],
  at: Int,
  room: Load,
  outlook: Outlook,
  rival: Build,
) {
  require pairing.is_at(group, members, at, room, outlook)
  require allows_first(members, at + 1, rival), fits(rival, pairing.room)
  require admits_first(outlook.previews, at + 1, rival)

  claim rival is :joined(start, last)
    and fits(last.build.value, room_for(members[at], group, room))
    and outlook.preview(at).member.admits(last.build.value)
    and not outlook.preview(at).earlier.rules_out(start.value)
    and covers(
      pairing.earlier,
      start.value,
      fewest_after(group.needed, members, at),
      min(group.needed, at),
    )
    and covers(pairing.options, last.build.value, members[at].needed, members[at].needed)

  if rival is :joined(start, last) {
    layouts.known_of_first(members, at, start.value)
    layouts.known_of_design(members[at], last.build.value)
  }
}

// Any design for one more member is matched, half by half, by a pair that `combine` has covered.
proof fn fronts_combine(
  pairing: Pairing,
  found: [Candidate],
  group: Layout,
  members: [Layout],
  at: Int,
  room: Load,
  outlook: Outlook,
) {
  require pairing.is_at(group, members, at, room, outlook)
  require are_pairs(found, pairing.earlier, pairing.options, pairing.step, pairing.room)
  require covers_pairs(found, pairing.earlier, pairing.options, pairing.step, pairing.room)

  claim every pair in found { pair.tally.is_for_first(group.needed, members, at + 1) }
  claim every rival: Build {
    if allows_first(members, at + 1, rival)
        and fits(rival, pairing.room)
        and admits_first(outlook.previews, at + 1, rival) {
      covers(found, rival, pairing.step.grid.fewest, pairing.step.grid.most)
    }
  } by {
    halves_are_covered(pairing, group, members, at, room, outlook, rival)
    (needed, member) = (group.needed, members[at])
    if rival is :joined(start, last)
        and pairing.earlier.first_where(
          it => it.is_as_good_as(start.value, fewest_after(needed, members, at), min(needed, at))
        ) is some(before)
        and pairing.options.first_where(
          it => it.is_as_good_as(last.build.value, member.needed, member.needed)
        ) is some(option) {
      pair = Build.joined(before.tally.build, builds.Member {
        build: option.tally.build,
        needed: member.needed,
        supplies: member.supplies,
      })

      tallies.better_members_make_a_better_group(needed, members, at, pair, rival)
      prove is_pair(pair, pairing.earlier, pairing.options, pairing.step)
        and fits(pair, pairing.room)
    }
  }
}
