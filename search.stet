// Finds a layout's undominated designs, by combining those of its members one member at a time.

part proofs/search

import ./builds { Build, cost_of, fits, weight_of }
import ./candidates { Candidate, is_pruned }
import ./grids { Grid }
import ./parts { Fitting, Load }
import ./layouts { Layout, allows, allows_first }
import ./tallies { Stage, Step, fewest_after }

// Returns the undominated designs that fit in `room`, by cost and then weight.
internal fn front(layout: Layout, room: Load) -> List<Candidate> {
  claim is_front(result, layout, room)
  claim is_pruned(result)

  if not layout.least.is_within(room) {
    prove every rival: Build {
      if allows(layout, rival) { not fits(rival, room) }
    } by {
      layouts.known_of_design(layout, rival)
    }

    return []
  }

  match layout.shape {
    :slot(fittings) => slot_front(fittings, room)
    :place(name) => [Candidate.of_place(name)]
    :group(members) => group_front(layout, members, room)
  }
}

fn slot_front(fittings: [Fitting], room: Load) -> List<Candidate> {
  claim is_pruned(result)
  claim every kept in result {
    kept.load.is_within(room)
      and kept.tally.grid.value == Grid { fewest: 1, most: 1 }
      and kept.tally.build.value is :fitted(fitting)
      and fittings.has(fitting.value)
  }

  claim every rival: Build {
    if rival is :fitted(fitting) and fittings.has(fitting.value) and fits(rival, room) {
      covers(result, rival, 1, 1)
    }
  }

  var found = List<Candidate>()
  for at, fitting in fittings {
    invariant every kept in found {
      kept.load.is_within(room)
        and kept.tally.grid.value == Grid { fewest: 1, most: 1 }
        and kept.tally.build.value is :fitted(used)
        and fittings.has(used.value)
    }

    invariant every rival: Build {
      if rival is :fitted(used) and fittings[..at].has(used.value) and fits(rival, room) {
        covers(found, rival, 1, 1)
      }
    }

    if fitting.load.is_within(room) { found.push(Candidate.of(fitting)) }
  }

  prune(found, Grid { fewest: 1, most: 1 })
}

fn group_front(group: Layout, members: [Layout], room: Load) -> List<Candidate> {
  proved require group.shape is :group(all) and all == members and group.least.is_within(room)

  claim is_front(result, group, room)
  claim is_pruned(result)

  var kept: List<Candidate> = [Candidate.of_no_members()]
  var stage = Stage.of_no_members(), reserved = group.least
  for at, member in members {
    // What's kept is a front for the members so far, in the room that the later ones leave.
    invariant is_front_of_first(
      kept,
      group.needed,
      members,
      at,
      room.cost - reserved.cost,
      room.weight - reserved.weight,
    )

    invariant stage.outcomes.value() == layouts.joint_outcomes(members, at)
    invariant every before in kept { before.tally.grid.value == stage.grid }

    // Room is set aside for the least that the other members could take. So however large the
    // layout is, only designs with as many spares as the limits allow are ever made.
    member_room = room.minus(group.least.minus(member.least))
    options = front(member, member_room)
    spec earlier_cost = room.cost - reserved.cost
    spec earlier_weight = room.weight - reserved.weight
    reserved = reserved.minus(member.least)
    step = Step(group.needed, members.size, at, stage, stage_of(member, options), member.supplies)

    prove every before in kept { step.starts_from(before.tally) } by {
      layouts.known_of_first(members, at, before.tally.build.value)
    }

    prove every option in options { step.adds(option.tally) } by {
      layouts.known_of_design(member, option.tally.build.value)
    }

    joint_room = room.minus(reserved)
    next = combine(step, kept, options, joint_room)
    proof fronts_combine(
      group.needed, members, at, step, kept, options, next, earlier_cost, earlier_weight,
      member_room, joint_room,
    )
    kept = next
    stage = step.after()
  }

  kept
}

// A member's designs all rely on the same things.
fn stage_of(member: Layout, options: [Candidate]) -> Stage {
  relies_on: List<Text> = if options.is_empty() { [] } else { options[0].tally.grid.relies_on }
  Stage {
    grid: Grid { fewest: member.needed, most: member.needed, relies_on },
    outcomes: member.outcomes,
  }
}

// Returns the undominated pairs of a design for the earlier members and one for the new member.
fn combine(step: Step, earlier: [Candidate], options: [Candidate], room: Load) -> List<Candidate> {
  proved require every before in earlier { step.starts_from(before.tally) }
  proved require every option in options { step.adds(option.tally) }

  claim is_pruned(result)
  claim are_pairs(result, earlier, options, step, room)
  claim covers_pairs(result, earlier, options, step, room)

  var found = List<Candidate>(), survivors = 0
  for done, option in options {
    invariant found.size >= survivors and if found.size == survivors { is_pruned(found) }
    invariant are_pairs(found, earlier, options, step, room)

    for at, before in earlier {
      invariant covers_pairs(found, earlier, options[..done], step, room)
      invariant covers_pairs(found, earlier[..at], [option], step, room)

      if before.join(option, step, room) is some(pair) { found.push(pair) }
    }

    // Pruning along the way keeps memory in proportion to the survivors, and not to the pairs.
    if found.size > 2 * survivors {
      found = prune(found, step.grid.value)
      survivors = found.size
    }
  }

  if found.size > survivors { prune(found, step.grid.value) } else { found }
}

fn prune(take found: List<Candidate>, grid: Grid) -> List<Candidate> {
  proved require every candidate in found { candidate.tally.grid.value == grid }

  claim is_pruned(result)
  claim every survivor in result { (old found).has(survivor) }
  claim every rival: Build {
    if covers(old found, rival, grid.fewest, grid.most) {
      covers(result, rival, grid.fewest, grid.most)
    }
  }

  spec all = found
  survivors = candidates.undominated(found)
  prove every survivor in survivors {
    every other in all {
      if survivor.beats(other) {
        survivor.is_as_good_as(other.tally.build.value, grid.fewest, grid.most)
      }
    }
  } by {
    // A design is only beaten by one that's as reliable whichever shared things are down.
    tallies.counts_decide(survivor.tally, other.tally)
  }

  survivors
}

// The rest is for the claims.

// Whether one of the candidates is at least as reliable as the rival, and costs and weighs no more.
internal spec fn covers(found: [Candidate], rival: Build, fewest: Int, most: Int) -> Bool {
  any candidate in found { candidate.is_as_good_as(rival, fewest, most) }
}

// These are designs for the layout that fit, and no design that fits is better than all of them.
internal spec fn is_front(found: [Candidate], layout: Layout, room: Load) -> Bool {
  (every candidate in found {
    candidate.tally.is_for(layout)
      and candidate.load.is_within(room)
      and candidate.tally.grid.value == found[0].tally.grid.value
  })
    and every rival: Build {
      if allows(layout, rival) and fits(rival, room) {
        covers(found, rival, layout.needed, layout.needed)
      }
    }
}
