// Breaks a design down by subsystem.
//
// The search regroups a system that shares things, so a design's build may have no piece that's one
// subsystem. Instead each is wired as a system of its own, and given the parts that were bought.

import ./goals
import ./layouts { Layout }
import ./parts { Amount, Fitting, Load, Part }
import ./reliability { Reliability }
import ./systems { Component, System }
import ./wiring

// What a design buys for one subsystem, and how likely that subsystem is to work.
pub type Line {
  pub readonly cost: Amount,
  pub readonly weight: Amount,
  pub readonly reliability: Reliability,
}

// Writes it as a design's first line is written.
pub Line is Shown {
  fn text(self) -> Text { "cost {@cost}, weight {@weight}, reliability {@reliability}" }
}

// The parts that a design has for each component.
type Copies = Map<Text, List<Part>>

// `bought` is the parts of a design for the system.
internal fn lines_of(system: System, bought: [Part]) -> List<Line> {
  subsystems = subsystems_of(system)
  charges = charges_of(subsystems, bought)
  copies = bought.group_by(part => part.component)
  List.filled_by(subsystems.size, at => Line {
    cost: charges[at].cost,
    weight: charges[at].weight,
    reliability: reliability_of(subsystems[at], copies),
  })
}

// Marking a whole system as shared doesn't hide its outermost group.
fn subsystems_of(system: System) -> List<System> {
  match system.kind {
    :component(_) => [system]
    :shared(thing) => subsystems_of(thing.description.value)
    :group(members) => members
  }
}

// A shared thing is only paid for once, so each part is charged to the first subsystem that uses
// it.
fn charges_of(subsystems: [System], bought: [Part]) -> List<Load> {
  var payers = Map<Text, Int>()
  for at, subsystem in subsystems {
    for name in wiring.wire(subsystem).component_names() {
      if not payers.has(name) { payers[name] = at }
    }
  }

  var charges = List.filled(subsystems.size, parts.no_load)
  for part in bought {
    payer = payers.get(part.component) else panic("each part is for one of the subsystems")
    charges[payer].cost += part.model.cost
    charges[payer].weight += part.model.weight
  }

  charges
}

fn reliability_of(subsystem: System, copies: Copies) -> Reliability {
  layout = lay_out(wiring.wire(subsystem), copies)
  only = goals.most_reliable(layout, parts.largest_load) else panic("the whole design fits")
  only.tally.reliability(layout)
}

// Returns a layout with just one design, which has these copies.
fn lay_out(system: System, copies: Copies) -> Layout {
  inside = match system.kind {
    :component(component) => slots_for(component, system.needed, copies.get(component.name) else [])
    :shared(thing) => return layouts.place(thing.name)
    :group(members) => members.map(member => lay_out(member, copies))
  }

  layouts.group(system.needed, inside, system.supplies)
}

// A group can't need more members than it has, so empty slots make up for too few copies.
fn slots_for(component: Component, needed: Int, copies: [Part]) -> List<Layout> {
  outcomes = parts.common_denominator(component.models)
  empty = layouts.slot([Fitting.empty(outcomes)], outcomes)
  copies.map(part => layouts.slot([Fitting.of(component.name, part.model, outcomes)], outcomes))
    + List.filled(max(needed - copies.size, 0), empty)
}
