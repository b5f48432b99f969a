// Lets the search for a target try just a few copies of each component, and tells when that may
// have been too few. A budget can buy millions of a cheap part, but the cheapest design seldom has
// more than a handful.
//
// A design that's over a component's cap has a whole batch of one model, which could be taken out
// to leave enough copies. That batch does no more for it than one part that never fails, and costs
// and weighs as much. So if such perfect parts don't give a better answer, more copies won't.

part proofs/caps

import ./batches { never_fails, takes_no_more }
import ./builds { Build, cost_of, fits, outcomes_of, relies_on_nothing, ways_of, weight_of }
import ./candidates { Candidate }
import ./gains { gain, gain_across, gain_while }
import ./goals
import ./layouts { Layout, allows, allows_first }
import ./outages { Outage, nothing_down }
import ./parts { Amount, Chance, Fitting, Load, Model, certain }
import ./placing
import ./reliability { Reliability }
import ./search
import ./batch_sizes { Sizes }
import ./solutions { Solution }
import ./systems { Component, System, permits, permits_first }

internal data Capped {
  // The designs that are within the caps.
  floor: Layout,
  // The same, but a component that's capped may be backed up by a perfect part.
  ceiling: Layout,
  // No component was capped, so the floor has every design.
  is_whole: Bool,
}

// Leaves each component room for a batch of spares of each model. `spare_weight` is how
// much more than the whole system's least a design may weigh.
internal fn cap(system: System, sizes: Sizes, spare_weight: Amount) -> Capped {
  claim result.is_for(system)

  match system.kind {
    :component(component) => cap_copies(system, component, sizes, spare_weight)
    :shared(_) => uncapped(system)
    :group(members) => {
      var floors = List<Layout>(), ceilings = List<Layout>(), is_whole = true
      for member in members {
        inside = cap(member, sizes, spare_weight)
        is_whole = is_whole and inside.is_whole
        floors.push(take inside.floor)
        ceilings.push(take inside.ceiling)
      }

      floor = layouts.group(system.needed, floors, system.supplies)
      ceiling = layouts.group(system.needed, ceilings, system.supplies)
      proof members_cap_their_group(floor, ceiling, is_whole, system)
      Capped { floor, ceiling, is_whole }
    }
  }
}

fn cap_copies(system: System, component: Component, sizes: Sizes, spare_weight: Amount) -> Capped {
  proved require system.kind is :component(only) and only == component

  claim result.is_for(system)

  // A tie in cost goes to the most reliable, so the copies that cost nothing are always wanted.
  wanted = max(system.needed, component.most_copies([Load { cost: 0, weight: spare_weight }]))
  spares =
    component.models.sum(model => quota(model, system.needed, sizes.batch(component.name, model)))

  // A cap takes a second search, so it has to save at least half of the spares.
  if 2 * spares >= component.max_copies - wanted { return uncapped(system) }

  most = wanted + Int(spares)
  few = system.with_max_copies(most)
  floor = placing.lay_out(few)
  backup = backup_for(component, sizes)
  spec slot = backup
  ceiling = layouts.group(1, [floor, backup])
  proof backups_make_a_ceiling(floor, ceiling, slot, few, system, component, sizes, most)
  Capped { floor, ceiling, is_whole: false }
}

fn uncapped(system: System) -> Capped {
  claim result.is_for(system)

  whole = placing.lay_out(system)
  proof a_whole_layout_is_its_own_ceiling(whole, system)
  Capped { floor: whole, ceiling: whole, is_whole: true }
}

// With more copies of a model than this, a batch can go. A component that never failed still won't.
fn quota(model: Model, needed: Int, batch: Int) -> i128 {
  if model.chance == 1 { i128(batch) + needed } else { batch }
}

// A slot that's empty, or has a perfect part in place of a batch of one of the models.
fn backup_for(component: Component, sizes: Sizes) -> Layout {
  claim is_backup(result, component, sizes)

  var fittings: List<Fitting> = [Fitting.empty(1)]
  for model in component.models {
    // A batch of a model that never works is no use, however large it is.
    if model.chance == 0 { continue }

    batch = sizes.batch(component.name, model)
    cost = min(i128(model.cost) * batch, Int.max_value())
    weight = min(i128(model.weight) * batch, Int.max_value())
    perfect = Model { ..model, chance: 1, cost: Amount(cost), weight: Amount(weight) }
    fittings.push(Fitting.of(component.name, perfect, 1))
  }

  layouts.slot(fittings, 1)
}

// Returns the designs with perfect backups that are better answers than `found`, which is the
// floor's. If there are none, then no design that's over a cap is better either.
internal fn Capped.threats_to(
  self,
  found: Solution?,
  target: Chance,
  room: Load,
) -> List<Candidate> {
  claim every high: Build {
    if result.is_empty() and not @is_whole and allows(@ceiling, high) and fits(high, room) {
      is_no_threat(high, @ceiling.needed, found, target)
    }
  }

  if @is_whole { return [] }

  budget = min(found?.cost else room.cost, room.cost)
  front = search.front(@ceiling, Load { ..room, cost: budget })
  proof goals.ways_decide(@ceiling)
  var threats = List<Candidate>()
  for at, candidate in front {
    invariant if threats.is_empty() {
      every seen in front[..at] {
        is_no_threat(seen.tally.build.value, @ceiling.needed, found, target)
      }
    }

    // Real copies only ever approach a perfect part, so meeting the target isn't enough.
    reliability = candidate.tally.reliability(@ceiling)
    if reliability.compare(Reliability.of(target)) <= 0 { continue }

    if found is some(design) {
      rise = reliability.compare(design.reliability)
      if (candidate.load.cost, -rise, candidate.load.weight) >= (design.cost, 0, design.weight) {
        continue
      }
    }

    threats.push(candidate)
  }

  threats
}

internal fn Capped.weightless(self) -> Capped {
  Capped { ..self, floor: @floor.weightless(), ceiling: @ceiling.weightless() }
}

// The rest is for the claims.

internal spec fn Capped.is_for(self, system: System) -> Bool {
  are_caps(@floor, @ceiling, @is_whole, system)
}

// The floor has none but the system's designs, and each design of the system has a bracket.
spec fn are_caps(floor: Layout, ceiling: Layout, is_whole: Bool, system: System) -> Bool {
  floor.needed == system.needed
    and floor.supplies == system.supplies
    and ceiling.supplies == system.supplies
    and (if is_whole { placing.is_layout_of(floor, system) })
    and (every build: Build {
      if allows(floor, build) { permits(system, build) }
    })
    and every rival: Build {
      if permits(system, rival) { has_bracket(rival, floor, ceiling) }
    }
}

spec fn has_bracket(rival: Build, floor: Layout, ceiling: Layout) -> Bool {
  any low: Build {
    any high: Build {
      allows(floor, low)
        and allows(ceiling, high)
        and is_bracketed(rival, low, floor.needed, high, ceiling.needed)
    }
  }
}

// Neither costs or weighs more than the rival, and they bracket it whatever is down.
spec fn is_bracketed(rival: Build, low: Build, needed: Int, high: Build, high_needs: Int) -> Bool {
  takes_no_more(low, rival)
    and takes_no_more(high, rival)
    and every down: Outage { is_between(rival, low, needed, high, high_needs, down) }
}

// `high` is as reliable as the other two, and only ties with the rival if it also ties with `low`.
spec fn is_between(
  rival: Build,
  low: Build,
  needed: Int,
  high: Build,
  high_needs: Int,
  down: Outage,
) -> Bool {
  over_rival = gain_across(high, high_needs, rival, needed, down)
  over_low = gain_across(high, high_needs, low, needed, down)
  over_rival >= 0 and over_low >= 0 and if over_rival == 0 { over_low == 0 }
}

// The build doesn't exceed the target, or is no better an answer than `found`.
spec fn is_no_threat(build: Build, needed: Int, found: Solution?, target: Chance) -> Bool {
  if ways_of(build, needed) * certain <= target.units * outcomes_of(build) { return true }
  design = found else return false
  rise = ways_of(build, needed) * design.reliability.outcomes.value()
    - design.reliability.ways.value() * outcomes_of(build)
  if cost_of(build) != design.cost { return cost_of(build) > design.cost }
  if rise != 0 { rise < 0 } else { weight_of(build) >= design.weight }
}
