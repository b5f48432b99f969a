// Finds a system's undominated designs, by combining those of its members one member at a time.

import big { Nat }
import ./candidates { Candidate }
import ./parts { Amount, Chance, Fitting, Load }
import ./systems { System }
import ./tallies { Step, Tally }

internal fn most_reliable(system: System, room: Load) -> Candidate? {
  var leader: Candidate? = none
  for candidate in front(system, room) {
    if leader is some(ahead) and ahead.tally.is_as_reliable_as(candidate.tally) { continue }
    leader = candidate
  }

  leader
}

internal fn cheapest(system: System, target: Chance, room: Load) -> Candidate? {
  if not system.least.is_within(room) { return none }
  if not tallies.strongest(system).reliability(system).reaches(target) { return none }

  // Without weights there are far fewer undominated designs, so that search soon finds the least
  // that the target could cost. Unless the weight limit is in the way, it's the budget that we
  // need.
  guess = cheapest_from(system.least.cost, system.weightless(), target, room)
  cheapest_from(guess?.load.cost else room.cost, system, target, room)
}

// A search is far quicker with a small budget, so this raises the budget until a design reaches the
// target. Whatever is cheaper than that design was within the budget too.
fn cheapest_from(first_budget: Amount, system: System, target: Chance, room: Load) -> Candidate? {
  dearest = system.dearest_cost()
  var budget = min(first_budget, room.cost)
  loop {
    found = cheapest_within(system, target, Load { ..room, cost: budget })
    if found is not none or budget == room.cost { return found }

    // Once every design is affordable, more small steps would only repeat the same search.
    next = i128(budget) + max(budget - system.least.cost, 0) / 2 + 1
    budget = if next < room.cost and next < dearest { Amount(next) } else { room.cost }
  }
}

// Of the designs that cost the least, this returns the most reliable.
fn cheapest_within(system: System, target: Chance, room: Load) -> Candidate? {
  var leader: Candidate? = none
  for candidate in front(system, room) {
    if leader is some(ahead) and ahead.load.cost < candidate.load.cost { break }

    // In a front, a design that costs the same as an earlier one is heavier and more reliable.
    if candidate.tally.reliability(system).reaches(target) { leader = candidate }
  }

  leader
}

// Returns the undominated designs that fit in `room`, by cost and then weight.
internal fn front(system: System, room: Load) -> List<Candidate> {
  if not system.least.is_within(room) { return [] }
  match system.shape {
    :slot(fittings) => slot_front(fittings, room)
    :group(members) => group_front(system, members, room)
  }
}

fn slot_front(fittings: [Fitting], room: Load) -> List<Candidate> {
  var found = List<Candidate>()
  for fitting in fittings {
    if not fitting.load.is_within(room) { continue }
    found.push(Candidate { load: fitting.load, tally: Tally.of(fitting) })
  }

  candidates.undominated(found)
}

fn group_front(group: System, members: [System], room: Load) -> List<Candidate> {
  var kept: List<Candidate> = [Candidate { load: parts.no_load, tally: Tally.of_no_members() }]
  var outcomes = Nat.from_u64(1), reserved = group.least
  for at, member in members {
    // Room is set aside for the least that the other members could take. So however large the
    // system is, only designs with as many spares as the limits allow are ever made.
    options = front(member, room.minus(group.least.minus(member.least)))
    reserved = reserved.minus(member.least)
    kept = combine(Step(group.needed, members, at, outcomes), kept, options, room.minus(reserved))
    outcomes = outcomes.mul(member.outcomes)
  }

  kept
}

// Returns the undominated pairs of a design for the earlier members and one for the new member.
fn combine(step: Step, earlier: [Candidate], options: [Candidate], room: Load) -> List<Candidate> {
  var found = List<Candidate>(), survivors = 0
  for option in options {
    for before in earlier {
      load = before.load.plus_within(option.load, room) else continue
      found.push(Candidate { load, tally: step.join(before.tally, option.tally) })
    }

    // Pruning along the way keeps memory in proportion to the survivors, and not to the pairs.
    if found.size > 2 * survivors {
      found = candidates.undominated(found)
      survivors = found.size
    }
  }

  if found.size > survivors { candidates.undominated(found) } else { found }
}
