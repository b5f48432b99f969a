// What a search settles on: a whole layout's build, and its totals.

import ./builds { Build }
import ./candidates { Candidate }
import ./layouts { Layout }
import ./parts { Amount }
import ./reliability { Reliability }
import ./specs/meanings
import ./specs/outages { nothing_down }
import ./specs/outcomes
import ./systems { System }

internal type Solution {
  internal readonly cost: Amount,
  internal readonly weight: Amount,
  internal readonly reliability: Reliability,
  internal readonly build: Frozen<Build>,
}
  claim @cost == builds.cost_of(@build.value) and @weight == builds.weight_of(@build.value)

internal fn Solution.of(candidate: Candidate, layout: Layout) -> Solution {
  proved require candidate.tally.is_for(layout)

  claim result.reliability.outcomes.value() == layout.outcomes.value()
  claim candidate.tally.ways.size == 1
  claim result.is_rated(layout.needed) and result.build.value == candidate.tally.build.value

  proof layouts.known_of_design(layout, candidate.tally.build.value)
  proof outcomes.ways_are_successes(candidate.tally.build.value, layout.needed, nothing_down())
  Solution {
    cost: candidate.load.cost,
    weight: candidate.load.weight,
    reliability: candidate.tally.reliability(layout),
    build: candidate.tally.build,
  }
}

// The rest is for the claims.

// Whether the system allows it, and its reliability is the true one.
internal spec fn Solution.is_for(self, system: System) -> Bool {
  meanings.permits(system, @build.value) and @is_rated(system.needed)
}

internal spec fn Solution.is_rated(self, needed: Int) -> Bool {
  rates(@reliability, @build.value, needed)
}

// Whether the chance is the share of outcomes in which at least `needed` of the members work.
internal spec fn rates(chance: Reliability, build: Build, needed: Int) -> Bool {
  all = builds.outcomes_of(build)
  chance.outcomes.value() == all
    and chance.ways.value() == outcomes.successes(build, needed, nothing_down(), all)
    and chance.ways.value() == builds.ways_of(build, needed)
}
