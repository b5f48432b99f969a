// A design as the package's callers see it.

import ./breakdowns { Line }
import ./builds { Build }
import ./listing { Order }
import ./parts { Amount, Part }
import ./reliability { Reliability }
import ./solutions { Solution }
import ./specs/meanings
import ./systems { System }
import ./wiring

// A choice of parts for a whole system.
pub type Design {
  pub readonly cost: Amount,
  pub readonly weight: Amount,
  pub readonly reliability: Reliability,
  internal readonly build: Frozen<Build>,
  // The system as it was described, which may not be the form that was searched.
  internal readonly system: Frozen<System>,
  internal readonly order: Frozen<Order>?,
}
  claim @cost == builds.cost_of(@build.value) and @weight == builds.weight_of(@build.value)
  claim breakdowns.may_have(@system.value, builds.parts_of(@build.value))

internal fn Design.of(found: Solution, system: Frozen<System>, order: Frozen<Order>?) -> Design {
  proved require any wired: System {
    wiring.is_wiring_of(wired, system.value) and found.is_for(wired)
  }

  prove every wired: System {
    if wiring.is_wiring_of(wired, system.value) and found.is_for(wired) {
      breakdowns.may_have(system.value, builds.parts_of(found.build.value))
    }
  } by {
    breakdowns.a_design_suits(wired, system.value, found.build.value)
  }

  Design {
    cost: found.cost,
    weight: found.weight,
    reliability: found.reliability,
    build: found.build,
    system,
    order,
  }
}

// Lists each copy that it uses, with the components in the order that they were described. A shared
// thing's are listed once, where it first appears.
pub fn Design.parts(self) -> List<Part> {
  claim is_permutation(result, builds.parts_of(@build.value))
  claim if @order is none { result == builds.parts_of(@build.value) }
  claim result.sum(part => part.model.cost) == @cost
  claim result.sum(part => part.model.weight) == @weight

  var parts = builds.parts_in(@build)
  if @order is some(order) { parts.sort_by(part => order.position(part.component)) }
  parts
}

// Returns how many copies of a component it uses, of all models.
pub fn Design.copies(self, component: Str) -> Int {
  claim result == builds.parts_of(@build.value).count(part => part.component == component)

  builds.parts_in(@build).count(part => part.component == component)
}

// Returns a line for each member of the system's outermost group, in the order that they were
// described, or one line if the system is just a component. A shared thing is charged to the first
// subsystem that uses it, and counts in the reliability of them all.
pub fn Design.breakdown(self) -> List<Line> {
  claim breakdowns.is_breakdown(result, @system.value, builds.parts_of(@build.value))

  // Nothing is charged twice, and nothing goes uncharged.
  claim result.sum(line => line.cost) == @cost and result.sum(line => line.weight) == @weight

  breakdowns.lines_of(@system.value, builds.parts_in(@build))
}

// Writes its totals, and then a line such as "pump: 2 x basic, 1 x sturdy" for each component that
// it uses.
pub Design is Shown {
  fn text(self) -> Text {
    spec totals = "cost {@cost}, weight {@weight}, reliability {@reliability.text()}"

    claim has_first_line(result, totals)

    var text = "cost {@cost}, weight {@weight}, reliability {@reliability}"
    for component, copies in @parts().group_by(part => part.component) {
      names = copies.map(part => part.model.name).sorted()
      counts = names.group_by(name => name).map((name, same) => "{same.size} x {name}")
      text.add("\n{component}: {counts.join(", ")}")
    }

    text
  }
}

// Whether the system allows it, and its reliability is the true one.
internal spec fn Design.is_for(self, system: System) -> Bool {
  meanings.permits(system, @build.value)
    and solutions.rates(@reliability, @build.value, system.needed)
}

spec fn has_first_line(text: [u8], line: [u8]) -> Bool {
  line.is_prefix_of(text) and (text.size == line.size or text[line.size] == '\n')
}
