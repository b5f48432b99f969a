// Finds a layout's undominated designs, by combining those of its members one member at a time.

part proofs/search

import big { Nat }
import ./builds { Build, cost_of, fits, weight_of }
import ./candidates { Candidate, is_pruned }
import ./parts { Fitting, Load }
import ./layouts { Layout, allows, allows_first }
import ./tallies { Step, fewest_after }

// Returns the undominated designs that fit in `room`, by cost and then weight.
internal fn front(layout: Layout, room: Load) -> List<Candidate> {
  claim is_front(result, layout, room)
  claim is_pruned(result)

  if not layout.least.is_within(room) {
    prove every rival: Build {
      if allows(layout, rival) { not fits(rival, room) }
    } by {
      layouts.known_of_design(layout, rival)
    }

    return []
  }

  match layout.shape {
    :slot(fittings) => slot_front(fittings, room)
    :place(name) => [Candidate.of_place(name)]
    :group(members) => group_front(layout, members, room)
  }
}

fn slot_front(fittings: [Fitting], room: Load) -> List<Candidate> {
  claim is_pruned(result)
  claim every kept in result {
    kept.load.is_within(room)
      and kept.tally.counts(1, 1)
      and kept.tally.build.value is :fitted(fitting)
      and fittings.has(fitting.value)
  }

  claim every rival: Build {
    if rival is :fitted(fitting) and fittings.has(fitting.value) and fits(rival, room) {
      covers(result, rival, 1, 1)
    }
  }

  var found = List<Candidate>()
  for at, fitting in fittings {
    invariant every kept in found {
      kept.load.is_within(room)
        and kept.tally.counts(1, 1)
        and kept.tally.build.value is :fitted(used)
        and fittings.has(used.value)
    }

    invariant every rival: Build {
      if rival is :fitted(used) and fittings[..at].has(used.value) and fits(rival, room) {
        covers(found, rival, 1, 1)
      }
    }

    if fitting.load.is_within(room) { found.push(Candidate.of(fitting)) }
  }

  prune(found, 1, 1)
}

fn group_front(group: Layout, members: [Layout], room: Load) -> List<Candidate> {
  proved require group.shape is :group(all) and all == members and group.least.is_within(room)

  claim is_front(result, group, room)
  claim is_pruned(result)

  var kept: List<Candidate> = [Candidate.of_no_members()]
  var outcomes = Nat.from_u64(1), reserved = group.least
  for at, member in members {
    // What's kept is a front for the members so far, in the room that the later ones leave.
    invariant is_front_of_first(
      kept,
      group.needed,
      members,
      at,
      room.cost - reserved.cost,
      room.weight - reserved.weight,
    )

    // Room is set aside for the least that the other members could take. So however large the
    // layout is, only designs with as many spares as the limits allow are ever made.
    member_room = room.minus(group.least.minus(member.least))
    options = front(member, member_room)
    spec earlier_cost = room.cost - reserved.cost
    spec earlier_weight = room.weight - reserved.weight
    reserved = reserved.minus(member.least)
    if kept.is_empty() or options.is_empty() { return [] }

    earlier = kept[0].tally.stage(outcomes)
    added = options[0].tally.stage(member.outcomes)
    step = Step(group.needed, members.size, at, earlier, added, member.supplies)

    prove every option in options { step.adds(option.tally) } by {
      layouts.known_of_design(member, option.tally.build.value)
    }

    joint_room = room.minus(reserved)
    next = combine(step, kept, options, joint_room)
    proof fronts_combine(
      group.needed, members, at, kept, options, next, earlier_cost, earlier_weight, member_room,
      joint_room,
    )
    kept = next
    outcomes = outcomes.mul(member.outcomes)
  }

  kept
}

// Returns the undominated pairs of a design for the earlier members and one for the new member.
fn combine(step: Step, earlier: [Candidate], options: [Candidate], room: Load) -> List<Candidate> {
  proved require every before in earlier { step.starts_from(before.tally) }
  proved require every option in options { step.adds(option.tally) }

  claim is_pruned(result)
  claim are_pairs(
    result, earlier, options, step.member.grid.fewest, step.grid.fewest, step.grid.most, room,
  )
  claim covers_pairs(
    result, earlier, options, step.member.grid.fewest, step.grid.fewest, step.grid.most, room,
  )

  var found = List<Candidate>(), survivors = 0
  for done, option in options {
    invariant found.size >= survivors and if found.size == survivors { is_pruned(found) }
    invariant are_pairs(
      found, earlier, options, step.member.grid.fewest, step.grid.fewest, step.grid.most, room,
    )

    for at, before in earlier {
      invariant covers_pairs(
        found,
        earlier,
        options[..done],
        step.member.grid.fewest,
        step.grid.fewest,
        step.grid.most,
        room,
      )
      invariant covers_pairs(
        found,
        earlier[..at],
        [option],
        step.member.grid.fewest,
        step.grid.fewest,
        step.grid.most,
        room,
      )

      if before.join(option, step, room) is some(pair) { found.push(pair) }
    }

    // Pruning along the way keeps memory in proportion to the survivors, and not to the pairs.
    if found.size > 2 * survivors {
      found = prune(found, step.grid.fewest, step.grid.most)
      survivors = found.size
    }
  }

  if found.size > survivors { prune(found, step.grid.fewest, step.grid.most) } else { found }
}

fn prune(take found: List<Candidate>, fewest: Int, most: Int) -> List<Candidate> {
  proved require every candidate in found { candidate.tally.counts(fewest, most) }

  claim is_pruned(result)
  claim every survivor in result { (old found).has(survivor) }
  claim every rival: Build {
    if covers(old found, rival, fewest, most) { covers(result, rival, fewest, most) }
  }

  candidates.undominated(found)
}

// The rest is for the claims.

// Whether one of the candidates is at least as reliable as the rival, and costs and weighs no more.
internal spec fn covers(found: [Candidate], rival: Build, fewest: Int, most: Int) -> Bool {
  any candidate in found { candidate.is_as_good_as(rival, fewest, most) }
}

// These are designs for the layout that fit, and no design that fits is better than all of them.
internal spec fn is_front(found: [Candidate], layout: Layout, room: Load) -> Bool {
  (every candidate in found {
    candidate.tally.is_for(layout) and candidate.load.is_within(room)
  })
    and every rival: Build {
      if allows(layout, rival) and fits(rival, room) {
        covers(found, rival, layout.needed, layout.needed)
      }
    }
}
