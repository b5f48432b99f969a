// A design as the package's callers see it.

import ./builds { Build }
import ./candidates { Candidate }
import ./layouts { Layout }
import ./listing { Order }
import ./outages { nothing_down }
import ./outcomes
import ./parts { Amount, Part }
import ./reliability { Reliability }
import ./systems { System }

// A choice of parts for a whole system.
pub type Design {
  pub readonly cost: Amount,
  pub readonly weight: Amount,
  pub readonly reliability: Reliability,
  internal readonly build: Frozen<Build>,
  internal readonly order: Frozen<Order>? = none,
}
  claim @cost == builds.cost_of(@build.value) and @weight == builds.weight_of(@build.value)

internal fn Design.of(candidate: Candidate, layout: Layout) -> Design {
  proved require candidate.tally.is_for(layout)

  claim result.reliability.outcomes.value() == layout.outcomes.value()
  claim result.order is none and candidate.tally.ways.size == 1
  claim result.is_rated(layout.needed) and result.build.value == candidate.tally.build.value

  proof layouts.known_of_design(layout, candidate.tally.build.value)
  proof outcomes.ways_are_successes(candidate.tally.build.value, layout.needed, nothing_down())
  Design {
    cost: candidate.load.cost,
    weight: candidate.load.weight,
    reliability: candidate.tally.reliability(layout),
    build: candidate.tally.build,
  }
}

internal fn Design.listed_in(take self, order: Frozen<Order>?) -> Design {
  Design { ..self, order }
}

// Lists each copy that it uses, with the components in the order that they were described. A shared
// thing's are listed once, where it first appears.
pub fn Design.parts(self) -> List<Part> {
  claim is_permutation(result, builds.parts_of(@build.value))
  claim if @order is none { result == builds.parts_of(@build.value) }
  claim result.sum(part => part.model.cost) == @cost
  claim result.sum(part => part.model.weight) == @weight

  var parts = builds.parts_in(@build)
  if @order is some(order) { parts.sort_by(part => order.position(part.component)) }
  parts
}

// Returns how many copies of a component it uses, of all models.
pub fn Design.copies(self, component: Str) -> Int {
  claim result == builds.parts_of(@build.value).count(part => part.component == component)

  builds.parts_in(@build).count(part => part.component == component)
}

// Writes its totals, and then a line such as "pump: 2 x basic, 1 x sturdy" for each component that
// it uses.
pub Design is Shown {
  fn text(self) -> Text {
    spec totals = "cost {@cost}, weight {@weight}, reliability {@reliability.text()}"

    claim has_first_line(result, totals)

    var text = "cost {@cost}, weight {@weight}, reliability {@reliability}"
    for component, copies in @parts().group_by(part => part.component) {
      names = copies.map(part => part.model.name).sorted()
      counts = names.group_by(name => name).map((name, same) => "{same.size} x {name}")
      text.add("\n{component}: {counts.join(", ")}")
    }

    text
  }
}

// Whether the system allows it, and its reliability is the true one.
internal spec fn Design.is_for(self, system: System) -> Bool {
  systems.permits(system, @build.value) and @is_rated(system.needed)
}

// Whether its reliability is the share of outcomes in which at least `needed` of its members work.
internal spec fn Design.is_rated(self, needed: Int) -> Bool {
  all = builds.outcomes_of(@build.value)
  @reliability.outcomes.value() == all
    and @reliability.ways.value() == outcomes.successes(@build.value, needed, nothing_down(), all)
    and @reliability.ways.value() == builds.ways_of(@build.value, needed)
}

spec fn has_first_line(text: [u8], line: [u8]) -> Bool {
  line.is_prefix_of(text) and (text.size == line.size or text[line.size] == '\n')
}
