// Lays a system out for the search, with a slot for each copy that a component may have.

import ./layouts { Layout }
import ./parts { Fitting }
import ./systems { Component, System }

internal fn lay_out(system: System) -> Layout {
  inside = match system.kind {
    :component(component) => slots_for(component, component.max_copies)
    :group(members) => members.map(member => lay_out(member))
  }

  layouts.group(system.needed, inside)
}

// The first `min_copies` slots have to be filled, and the rest may be left empty.
fn slots_for(component: Component, count: Int) -> List<Layout> {
  outcomes = parts.common_denominator(component.models)
  fittings = component.models.map(model => Fitting.of(component.name, model, outcomes))
  filled = layouts.slot(fittings, outcomes)
  spare = layouts.slot([Fitting.empty(outcomes)] + fittings, outcomes)
  List.filled(component.min_copies, filled) + List.filled(count - component.min_copies, spare)
}
