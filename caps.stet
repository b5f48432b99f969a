// Lets the search for a target try just a few copies of each component, and tells when that may
// have been too few. A budget can buy millions of a cheap part, but the cheapest design seldom has
// more than a handful.
//
// A design that's over a component's cap has a whole batch of one model, which could be taken out
// to leave enough copies. That batch does no more for it than one part that never fails, and costs
// and weighs as much. So if such perfect parts don't give a better answer, more copies won't.

import ./designs { Design }
import ./layouts { Layout }
import ./parts { Amount, Chance, Fitting, Load, Model }
import ./placing
import ./reliability { Reliability }
import ./search
import ./systems { Component, System }

internal data Capped {
  // The designs that are within the caps.
  floor: Layout,
  // The same, but a component that's capped may be backed up by a perfect part.
  ceiling: Layout,
  // No component was capped, so the floor has every design.
  is_whole: Bool,
}

// Leaves each component room for a batch of this many spares of each model. `spare_weight` is how
// much more than the whole system's least a design may weigh.
internal fn cap(system: System, batch: Int, spare_weight: Amount) -> Capped {
  require batch >= 1

  match system.kind {
    :component(component) => cap_copies(component, system.needed, batch, spare_weight)
    :group(members) => {
      var floors = List<Layout>(), ceilings = List<Layout>(), is_whole = true
      for member in members {
        inside = cap(member, batch, spare_weight)
        is_whole = is_whole and inside.is_whole
        floors.push(take inside.floor)
        ceilings.push(take inside.ceiling)
      }

      floor = layouts.group(system.needed, floors)
      Capped { floor, ceiling: layouts.group(system.needed, ceilings), is_whole }
    }
  }
}

fn cap_copies(component: Component, needed: Int, batch: Int, spare_weight: Amount) -> Capped {
  require 1 <= needed <= component.max_copies, batch >= 1

  // A tie in cost goes to the most reliable, so the copies that cost nothing are always wanted.
  wanted = max(needed, component.most_copies(Load { cost: 0, weight: spare_weight }))
  spares = component.models.sum(model => quota(model, needed, batch))

  // A cap takes a second search, so it has to save at least half of the spares.
  copies = if 2 * spares < component.max_copies - wanted {
    wanted + Int(spares)
  } else {
    component.max_copies
  }

  floor = layouts.group(needed, placing.slots_for(component.with_max_copies(copies)))
  if copies == component.max_copies { return Capped { floor, ceiling: floor, is_whole: true } }

  // A batch of a model that never works is no use, however large it is.
  perfect = component.models
    .filter(model => model.chance > 0)
    .map(model => Fitting.of(component.name, perfect_for(model, batch), 1))
  backup = layouts.slot([Fitting.empty(1)] + perfect, 1)
  Capped { floor, ceiling: layouts.group(1, [floor, backup]), is_whole: false }
}

// With more copies of a model than this, a batch can go. A component that never failed still won't.
fn quota(model: Model, needed: Int, batch: Int) -> i128 {
  if model.chance == 1 { i128(batch) + needed } else { batch }
}

// A part that never fails, and costs and weighs as much as a batch, or the largest Int if that's
// less.
fn perfect_for(model: Model, batch: Int) -> Model {
  cost = min(i128(model.cost) * batch, Int.max_value())
  weight = min(i128(model.weight) * batch, Int.max_value())
  Model { ..model, chance: 1, cost: Amount(cost), weight: Amount(weight) }
}

// Whether a design that's over a cap might reach the target and be a better answer than `found`,
// which is the floor's.
internal fn Capped.may_beat(self, found: Design?, target: Chance, room: Load) -> Bool {
  if @is_whole { return false }

  budget = found?.cost else room.cost
  for candidate in search.front(@ceiling, Load { ..room, cost: budget }) {
    // Real copies only ever approach a perfect part, so meeting the target isn't enough.
    reliability = candidate.tally.reliability(@ceiling)
    if reliability.compare(Reliability.of(target)) <= 0 { continue }

    design = found else return true
    gain = reliability.compare(design.reliability)
    if (candidate.load.cost, -gain, candidate.load.weight) < (design.cost, 0, design.weight) {
      return true
    }
  }

  false
}

internal fn Capped.weightless(self) -> Capped {
  Capped { ..self, floor: @floor.weightless(), ceiling: @ceiling.weightless() }
}
