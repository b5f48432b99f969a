// Lays a system out for the search, with a slot for each copy that the limits could allow. So a
// generous `max_copies` costs no time.

import ./layouts { Layout }
import ./parts { Fitting, Load }
import ./systems { Component, System, max_slots }

// `slack` is how much more than the system's least a design may cost and weigh.
internal fn lay_out(system: System, slack: Load) -> Layout {
  inside = match system.kind {
    :component(component) => slots_for(component, max(most_copies(component, slack), system.needed))
    :group(members) => members.map(member => lay_out(member, slack))
  }

  layouts.group(system.needed, inside)
}

// The first `min_copies` slots have to be filled, and the rest may be left empty.
fn slots_for(component: Component, count: Int) -> List<Layout> {
  // Going on would run out of memory, which ends the whole program and doesn't say why.
  if count > max_slots {
    panic("the limits leave room for over a million copies of a component, so lower max_copies")
  }

  outcomes = parts.common_denominator(component.models)
  fittings = component.models.map(model => Fitting.of(component.name, model, outcomes))
  filled = layouts.slot(fittings, outcomes)
  spare = layouts.slot([Fitting.empty(outcomes)] + fittings, outcomes)
  List.filled(component.min_copies, filled) + List.filled(count - component.min_copies, spare)
}

// No design has more copies than this, even if the component gets all of the slack.
fn most_copies(component: Component, slack: Load) -> Int {
  each_copy = component.least_each
  cost = i128(component.min_copies) * each_copy.cost + slack.cost
  weight = i128(component.min_copies) * each_copy.weight + slack.weight

  // If one model costs nothing and another weighs nothing, only the sum limits their copies.
  sums = component.models.map(model => i128(model.cost) + model.weight)
  least_sum = sums.min() else panic("a component has a model")

  var most = i128(component.max_copies)
  if each_copy.cost > 0 { most = min(most, cost / each_copy.cost) }
  if each_copy.weight > 0 { most = min(most, weight / each_copy.weight) }
  if least_sum > 0 { most = min(most, (cost + weight) / least_sum) }
  max(Int(most), component.min_copies)
}
