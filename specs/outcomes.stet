// Says what a chance of working is without any formula for it, and proves that `ways_while` agrees.
//
// Think of each part as a die that has `outcomes` sides, and works on `ways` of them. A number
// below `outcomes_of(build)` is one throw of all the dice, with a digit for each part. Every throw
// is equally likely, so a design's chance is the share of throws in which it works.

import ../builds { Build, outcomes_of, votes, ways_while }
import ./outages { Outage, if_down, if_up }

// How many of its members work in this throw, while the shared things in `down` don't. A shared
// thing's dice are thrown once, and that decides all of its places.
pub spec fn working_in(build: Build, throw: Int, down: Outage) -> Int {
  claim result >= 0

  match build {
    :fitted(fitting) => Int(throw < fitting.ways)
    :place(name) => Int(not down.has(name.value))
    :no_members => 0
    :joined(earlier, member) => {
      base = outcomes_of(earlier.value)
      if working_in(member.build.value, throw / base, down) >= member.needed {
        working_in(earlier.value, throw % base, if_up(member.supplies, down))
          + votes(member.supplies)
      } else {
        working_in(earlier.value, throw % base, if_down(member.supplies, down))
      }
    }
  }
}

// In how many of the first `throws` throws at least `needed` of its members work.
pub spec fn successes(build: Build, needed: Int, down: Outage, throws: Int) -> Int {
  if throws <= 0 { return 0 }
  successes(build, needed, down, throws - 1) + Int(working_in(build, throws - 1, down) >= needed)
}

pub proof fn ways_are_successes(build: Build, needed: Int, down: Outage) {
  claim ways_while(build, needed, down) == successes(build, needed, down, outcomes_of(build))

  if needed <= 0 { return }
  if build is :joined(earlier, member) {
    ways_are_successes(earlier.value, needed - votes(member.supplies), if_up(member.supplies, down))
    ways_are_successes(earlier.value, needed, if_down(member.supplies, down))
    ways_are_successes(member.build.value, member.needed, down)
    whole_rounds(build, needed, down, outcomes_of(member.build.value))
  } else {
    one_die(build, needed, down, outcomes_of(build))
  }
}

proof fn one_die(build: Build, needed: Int, down: Outage, throws: Int) {
  require build is not :joined(_, _), needed >= 1, 0 <= throws <= outcomes_of(build)

  claim successes(build, needed, down, throws) == min(throws, ways_while(build, needed, down))

  if throws > 0 { one_die(build, needed, down, throws - 1) }
}

// A round is every throw of the earlier members, with one throw of the last.
proof fn whole_rounds(build: Build, needed: Int, down: Outage, rounds: Int) {
  require rounds >= 0

  claim if build is :joined(earlier, member) {
    base = outcomes_of(earlier.value)
    good_rounds = successes(member.build.value, member.needed, down, rounds)
    left = needed - votes(member.supplies)
    successes(build, needed, down, rounds * base)
      == successes(earlier.value, left, if_up(member.supplies, down), base) * good_rounds
        + successes(earlier.value, needed, if_down(member.supplies, down), base)
          * (rounds - good_rounds)
  }

  if rounds > 0 and build is :joined(earlier, _) {
    whole_rounds(build, needed, down, rounds - 1)
    part_of_a_round(build, needed, down, rounds - 1, outcomes_of(earlier.value))
  }
}

proof fn part_of_a_round(build: Build, needed: Int, down: Outage, round: Int, throws: Int) {
  require round >= 0, throws >= 0

  decreases throws

  claim if build is :joined(earlier, member) and throws <= outcomes_of(earlier.value) {
    start = round * outcomes_of(earlier.value)
    successes(build, needed, down, start + throws)
      == successes(build, needed, down, start)
        + if working_in(member.build.value, round, down) >= member.needed {
          successes(
            earlier.value,
            needed - votes(member.supplies),
            if_up(member.supplies, down),
            throws,
          )
        } else {
          successes(earlier.value, needed, if_down(member.supplies, down), throws)
        }
  }

  if build is :joined(earlier, _) and 0 < throws <= outcomes_of(earlier.value) {
    part_of_a_round(build, needed, down, round, throws - 1)
  }
}
