// Finds a system's undominated designs, by combining those of its members one member at a time.

import big { Nat }
import ./builds { Build, Member }
import ./candidates { Candidate }
import ./parts { Fitting, Load }
import ./systems { System }

internal fn most_reliable(system: System, room: Load) -> Candidate? {
  var leader: Candidate? = none
  for candidate in front(system, room) {
    if leader is some(ahead) and ahead.ways[0].compare(candidate.ways[0]) >= 0 { continue }
    leader = candidate
  }

  leader
}

// Returns the undominated designs that fit in `room`. Each has one count, of the ways that it
// works.
internal fn front(system: System, room: Load) -> List<Candidate> {
  if not system.least.is_within(room) { return [] }
  match system.shape {
    :slot(fittings) => slot_front(fittings, room)
    :group(members) => group_front(system, members, room)
  }
}

fn slot_front(fittings: [Fitting], room: Load) -> List<Candidate> {
  var found = List<Candidate>()
  for fitting in fittings {
    if not fitting.load.is_within(room) { continue }
    build = Frozen.of(Build.fitted(Frozen.of(fitting)))
    found.push(Candidate {
      load: fitting.load,
      fewest: 1,
      ways: [Nat.from_u64(fitting.ways)],
      build,
    })
  }

  candidates.undominated(found)
}

fn group_front(group: System, members: [System], room: Load) -> List<Candidate> {
  start = Candidate { load: parts.no_load, fewest: 1, ways: [], build: Frozen.of(Build.no_members) }
  var kept: List<Candidate> = [start], outcomes = Nat.from_u64(1), reserved = group.least
  for at, member in members {
    // Room is set aside for the least that the other members could take. So however large the
    // system is, only designs with as many spares as the limits allow are ever made.
    options = front(member, room.minus(group.least.minus(member.least)))
    reserved = reserved.minus(member.least)
    step = Step {
      earlier_outcomes: outcomes,
      member_outcomes: member.outcomes,
      member_needs: member.needed,
      fewest: max(group.needed - (members.size - at - 1), 1),
      most: min(group.needed, at + 1),
      room: room.minus(reserved),
    }

    kept = step.combine(kept, options)
    outcomes = outcomes.mul(member.outcomes)
  }

  kept
}

// Adds one member to a group. Afterward, it only matters whether at least `fewest`, and so on up to
// `most`, of the members so far work. Fewer would be too few even if all of the rest worked.
data Step {
  earlier_outcomes: Nat,
  member_outcomes: Nat,
  member_needs: Int,
  fewest: Int,
  most: Int,
  room: Load,
}

// Returns the undominated pairs of a design for the earlier members and one for the new member.
fn Step.combine(self, earlier: [Candidate], options: [Candidate]) -> List<Candidate> {
  var found = List<Candidate>(), survivors = 0
  for option in options {
    fails_in = @member_outcomes.checked_sub(option.ways[0]) else panic("a chance is at most 1")
    for before in earlier {
      load = before.load.plus_within(option.load, @room) else continue
      found.push(@join(before, option, fails_in, load))
    }

    // Pruning along the way keeps memory in proportion to the survivors, and not to the pairs.
    if found.size > 2 * survivors {
      found = candidates.undominated(found)
      survivors = found.size
    }
  }

  if found.size > survivors { candidates.undominated(found) } else { found }
}

// At least n members work if the new one does and n - 1 earlier ones do, or if it fails and n do.
fn Step.join(self, before: Candidate, option: Candidate, fails_in: Nat, load: Load) -> Candidate {
  var ways = List<Nat>()
  for count in @fewest..@most + 1 {
    with_member = if count == 1 {
      @earlier_outcomes.mul(option.ways[0])
    } else {
      before.ways[count - 1 - before.fewest].mul(option.ways[0])
    }

    // There's no such count if it's more than the number of earlier members.
    ways.push(match before.ways.get(count - before.fewest) {
      some(enough) => with_member.add(enough.mul(fails_in))
      none => with_member
    })
  }

  member = Member { build: option.build, needed: @member_needs }
  Candidate { load, fewest: @fewest, ways, build: Frozen.of(:joined(before.build, member)) }
}
