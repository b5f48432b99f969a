// Works out how reliable a group is, one member at a time.

import big { Nat }
import ./builds { Build, Member }
import ./parts { Fitting }
import ./reliability { Reliability }
import ./systems { System }

// The reliability of a slot's build, or of one for the first few members of a group.
//
// One number can't say how reliable an unfinished group is. If it needs two of three, then whether
// one pair beats another may depend on the third member. So `ways[i]` counts the outcomes in which
// at least `fewest + i` members work, for each number that could still decide the matter. A slot or
// a finished group has just one count.
internal type Tally {
  internal readonly build: Frozen<Build>,
  internal readonly fewest: Int,
  internal readonly ways: List<Nat>,
}

internal fn Tally.of(fitting: Fitting) -> Tally {
  build = Frozen.of(Build.fitted(Frozen.of(fitting)))
  Tally { build, fewest: 1, ways: [Nat.from_u64(fitting.ways)] }
}

internal fn Tally.of_no_members() -> Tally {
  Tally { build: Frozen.of(Build.no_members), fewest: 1, ways: [] }
}

// Both have to count the same numbers of members, out of the same outcomes.
internal fn Tally.is_as_reliable_as(self, other: Tally) -> Bool {
  for at, ways in @ways {
    if ways.compare(other.ways[at]) < 0 { return false }
  }

  true
}

// Adds one member to a group. Afterward, it only matters whether at least `fewest`, and so on up to
// `most`, of the members so far work. Fewer would be too few even if all of the rest worked.
internal type Step {
  earlier_outcomes: Nat,
  member_outcomes: Nat,
  member_needs: Int,
  fewest: Int,
  most: Int,
}

// The step that adds `members[at]` to a group that needs `needed` of them.
internal fn Step.new(needed: Int, members: [System], at: Size, earlier_outcomes: Nat) -> Step {
  Step {
    earlier_outcomes,
    member_outcomes: members[at].outcomes,
    member_needs: members[at].needed,
    fewest: max(needed - (members.size - at - 1), 1),
    most: min(needed, at + 1),
  }
}

// At least n members work if the new one does and n - 1 earlier ones do, or if it fails and n do.
internal fn Step.join(self, earlier: Tally, member: Tally) -> Tally {
  works = member.ways[0]
  var ways = List<Nat>()
  for count in @fewest..@most + 1 {
    var total = if count == 1 {
      @earlier_outcomes.mul(works)
    } else {
      earlier.ways[count - 1 - earlier.fewest].mul(works)
    }

    // This is none if count is more than the number of earlier members.
    if earlier.ways.get(count - earlier.fewest) is some(enough) {
      breaks = @member_outcomes.checked_sub(works) else panic("a chance is at most 1")
      total = total.add(enough.mul(breaks))
    }

    ways.push(total)
  }

  build = Build.joined(earlier.build, Member { build: member.build, needed: @member_needs })
  Tally { build: Frozen.of(build), fewest: @fewest, ways }
}

// Returns the most reliable build that the system allows, whatever it costs and weighs.
internal fn strongest(system: System) -> Tally {
  match system.shape {
    :slot(fittings) => {
      var leader = 0
      for at, fitting in fittings {
        if fitting.ways > fittings[leader].ways { leader = at }
      }

      Tally.of(fittings[leader])
    }
    :group(members) => {
      var tally = Tally.of_no_members(), outcomes = Nat.from_u64(1)
      for at, member in members {
        tally = Step(system.needed, members, at, outcomes).join(tally, strongest(member))
        outcomes = outcomes.mul(member.outcomes)
      }

      tally
    }
  }
}

// The tally has to be of a whole design for this system.
internal fn Tally.reliability(self, system: System) -> Reliability {
  Reliability { ways: @ways[0], outcomes: system.outcomes }
}
