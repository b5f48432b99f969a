// Why a forecast admits every design that could be wanted.

part of forecasts

spec fn are_for(cutoffs: [Cutoff], designs: [Candidate]) -> Bool {
  cutoffs.size == designs.size and every at, cutoff in cutoffs { cutoff.like == designs[at] }
}

// A design is ruled out if it's no better than this pair, and one of its halves is over its cutoff.
spec fn bounds_pair(before: Cutoff, option: Cutoff, pairing: Pairing, later: Cutoffs) -> Bool {
  grid = pairing.step.grid
  pair = placing.joined(
    before.like.tally.build.value, option.like.tally.build.value, pairing.step.member.grid.fewest,
    pairing.step.supplies,
  )
  headroom = min(before.most_cost - before.like.load.cost, option.most_cost - option.like.load.cost)
  every rival: Build {
    if fits(rival, pairing.room)
        and batches.takes_no_more(pair, rival)
        and tallies.as_reliable(pair, rival, grid.fewest, grid.most)
        and cost_of(rival) > cost_of(pair) + headroom {
      later.rules_out(rival)
    }
  }
}

spec fn are_cutoffs_for(
  earlier: [Cutoff],
  options: [Cutoff],
  pairing: Pairing,
  later: Cutoffs,
) -> Bool {
  are_for(earlier, pairing.earlier)
    and are_for(options, pairing.options)
    and every before in earlier {
      every option in options { bounds_pair(before, option, pairing, later) }
    }
}

// Whether it's a design for the first `count` members, which nothing has ruled out yet.
spec fn is_hopeful(
  build: Build,
  cutoffs: Cutoffs,
  group: Layout,
  members: [Layout],
  count: Int,
  room: Load,
  known: Outlook,
) -> Bool {
  allows_first(members, count, build)
    and cost_of(build) - layouts.least_cost(members, count) <= room.cost - group.least.cost
    and weight_of(build) - layouts.least_weight(members, count) <= room.weight - group.least.weight
    and admits_first(known.previews, count, build)
    and not cutoffs.rules_out(build)
}

// The cutoffs for the members up to and including this one.
spec fn after(previews: [Preview], at: Int, last: Cutoffs) -> Cutoffs {
  if 0 <= at + 1 < previews.size { previews[at + 1].earlier } else { last }
}

// The preview admits both halves of each design that's hopeful once this member is added.
spec fn passes_back(
  preview: Preview,
  later: Cutoffs,
  group: Layout,
  members: [Layout],
  at: Int,
  room: Load,
  known: Outlook,
) -> Bool {
  every rival: Build {
    if is_hopeful(rival, later, group, members, at + 1, room, known)
        and rival is :joined(start, last) {
      not preview.earlier.rules_out(start.value) and preview.member.admits(last.build.value)
    }
  }
}

proof fn cutoffs_pass_back(
  preview: Preview,
  later: Cutoffs,
  earlier: [Cutoff],
  options: [Cutoff],
  pairing: Pairing,
  group: Layout,
  members: [Layout],
  at: Int,
  room: Load,
  known: Outlook,
) {
  require pairing.is_at(group, members, at, room, known)
  require are_cutoffs_for(earlier, options, pairing, later)
  require every start: Build {
    if preview.earlier.rules_out(start) {
      known.preview(at).earlier.rules_out(start) or outlooks.any_rules_out(earlier, start)
    }
  }

  require every last: Build {
    if allows(members[at], last)
        and fits(last, search.room_for(members[at], group, room))
        and known.preview(at).member.admits(last)
        and not outlooks.any_rules_out(options, last) {
      preview.member.admits(last)
    }
  }

  claim passes_back(preview, later, group, members, at, room, known)

  prove every rival: Build {
    if is_hopeful(rival, later, group, members, at + 1, room, known)
        and rival is :joined(start, last) {
      not preview.earlier.rules_out(start.value) and preview.member.admits(last.build.value)
    }
  } by {
    search.halves_are_covered(pairing, group, members, at, room, known, rival)
    if rival is :joined(start, last) {
      // Each half has a match. A cutoff that ruled it out would be one too.
      prove any before in earlier { before.like.is_no_worse_than(start.value) }
      prove any option in options { option.like.is_no_worse_than(last.build.value) }
      prove every before in earlier {
        every option in options {
          if before.like.is_no_worse_than(start.value)
              and option.like.is_no_worse_than(last.build.value) {
            not before.rules_out(start.value) and not option.rules_out(last.build.value)
          }
        }
      } by {
        pair = placing.joined(
          before.like.tally.build.value,
          option.like.tally.build.value,
          members[at].needed,
          members[at].supplies,
        )
        tallies.better_members_make_a_better_group(group.needed, members, at, pair, rival)
        prove bounds_pair(before, option, pairing, later)
      }
    }
  }
}

proof fn previews_admit(
  previews: [Preview],
  cutoffs: Cutoffs,
  group: Layout,
  members: [Layout],
  count: Int,
  room: Load,
  known: Outlook,
  rival: Build,
) {
  require previews.size == members.size, known.suits(members)
  require every at in 0..members.size {
    passes_back(previews[at], after(previews, at, cutoffs), group, members, at, room, known)
  }

  require 0 <= count <= members.size
  require is_hopeful(rival, after(previews, count - 1, cutoffs), group, members, count, room, known)

  claim admits_first(previews, count, rival)

  if count > 0 and rival is :joined(start, last) {
    at = count - 1
    layouts.known_of_design(members[at], last.build.value)
    previews_admit(previews, cutoffs, group, members, at, room, known, start.value)
  }
}
