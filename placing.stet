// Lays a system out for the search, with a slot for each copy that a component may have.

import ./layouts { Layout }
import ./parts { Fitting }
import ./systems { Component, System, max_slots }

internal fn lay_out(system: System) -> Layout {
  inside = match system.kind {
    :component(component) => slots_for(component)
    :group(members) => members.map(member => lay_out(member))
  }

  layouts.group(system.needed, inside)
}

// The first `min_copies` slots have to be filled, and the rest may be left empty.
fn slots_for(component: Component) -> List<Layout> {
  // Going on would run out of memory, which ends the whole program and doesn't say why.
  if component.max_copies > max_slots {
    panic("the limits leave room for over a million copies of a component, so lower max_copies")
  }

  outcomes = parts.common_denominator(component.models)
  fittings = component.models.map(model => Fitting.of(component.name, model, outcomes))
  filled = layouts.slot(fittings, outcomes)
  spare = layouts.slot([Fitting.empty(outcomes)] + fittings, outcomes)
  List.filled(component.min_copies, filled)
    + List.filled(component.max_copies - component.min_copies, spare)
}
