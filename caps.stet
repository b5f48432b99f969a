// Lets the search for a target try just a few copies of each component, and tells when that may
// have been too few. A budget can buy millions of a cheap part, but the cheapest design seldom has
// more than a handful.
//
// A design that's over a component's cap has a whole batch of copies beyond those that it has to
// have. That batch does no more for it than a backup that never fails, and costs and weighs as
// much. So if such perfect backups don't give a better answer, more copies won't.

part proofs/caps

import ./allowances { Allowances, Cap }
import ./builds { Build, cost_of, fits, outcomes_of, relies_on_nothing, ways_of, weight_of }
import ./candidates { Candidate }
import ./efforts { Effort }
import ./forecasts
import ./goals
import ./layouts { Layout, Waiver, allows, allows_first }
import ./parts { Chance, Fitting, Load, Model, certain }
import ./placing
import ./solutions { Solution }
import ./specs/batches { never_fails, takes_no_more }
import ./specs/brackets { is_between, is_bracketed }
import ./specs/gains { gain, gain_across, gain_while }
import ./specs/meanings { copies_in, has_copies_of, permits, permits_first }
import ./specs/outages { Outage, nothing_down }
import ./systems { Component, System }

internal data Capped {
  // The designs that are within the caps.
  floor: Layout,
  // The same, but a component that's capped may have a perfect backup. That takes it over its cap.
  ceiling: Layout,
  caps: List<Cap>,
}

// Whether the floor has every design.
internal fn Capped.is_whole(self) -> Bool { @caps.is_empty() }

// Leaves each component room for its allowance of spares.
internal fn cap(system: System, allowed: Allowances) -> Capped {
  claim result.is_for(system)

  match system.kind {
    :component(component) => cap_copies(system, component, allowed.spares(component))
    :shared(_) => uncapped(system)
    :group(members) => {
      var floors = List<Layout>(), ceilings = List<Layout>(), caps = List<Cap>()
      for member in members {
        inside = cap(member, allowed)
        caps.append(take inside.caps)
        floors.push(take inside.floor)
        ceilings.push(take inside.ceiling)
      }

      floor = layouts.group(system.needed, floors, system.supplies)
      ceiling = layouts.group(system.needed, ceilings, system.supplies)
      proof members_cap_their_group(floor, ceiling, caps.is_empty(), system)
      Capped { floor, ceiling, caps }
    }
  }
}

fn cap_copies(system: System, component: Component, spares: allowances.Spares) -> Capped {
  proved require system.kind is :component(only) and only == component

  claim result.is_for(system)

  // A cap takes a second search, so it has to save more than its next raise would add.
  wanted = max(system.needed, component.min_copies)
  if component.max_copies - wanted - spares <= allowances.raise_from(spares) {
    return uncapped(system)
  }

  most_copies = wanted + spares
  few = system.with_max_copies(most_copies)
  floor = placing.lay_out(few)
  backup = backup_for(component, most_copies + 1 - component.min_copies)
  spec batch = backup
  ceiling = layouts.group(1, [floor, backup])
  proof backups_make_a_ceiling(floor, ceiling, batch, few, system, component, most_copies)
  Capped { floor, ceiling, caps: [Cap { component, spares, most_copies }] }
}

fn uncapped(system: System) -> Capped {
  claim result.is_for(system)

  whole = placing.lay_out(system)
  proof a_whole_layout_is_its_own_ceiling(whole, system)
  Capped { floor: whole, ceiling: whole, caps: [] }
}

// A row of slots that never fails if it has a whole batch of copies, and otherwise never works.
fn backup_for(component: Component, batch: Int) -> Layout {
  require batch >= 1

  claim is_backup(result, component) and result.needed == batch

  var fittings: List<Fitting> = [Fitting.empty(1)]
  for model in component.models {
    // Copies of a model that never works are no use, however many there are.
    if model.chance > 0 {
      fittings.push(Fitting.of(component.name, Model { ..model, chance: 1 }, 1))
    }
  }

  layouts.group(batch, List.filled(batch, layouts.slot(fittings, 1)), is_component: true)
}

// Returns the cheapest design with perfect backups that's a better answer than `found`, which is
// the floor's. If there's none, then no design that's over a cap is better either.
internal fn Capped.threat_to(
  self,
  found: Solution?,
  target: Chance,
  room: Load,
  edit effort: Effort,
) -> Candidate? {
  claim every high: Build {
    if succeeds
        and result is none
        and not @is_whole()
        and allows(@ceiling, high)
        and fits(high, room) {
      is_no_threat(high, @ceiling.needed, found, target)
    }
  }

  if @is_whole() { return none }

  // Real copies only ever approach a perfect part, so meeting the target isn't enough.
  bar = forecasts.Bar.exceed
  budget = min(found?.cost else room.cost, room.cost)
  front = forecasts.front_for(@ceiling, target, bar, Load { ..room, cost: budget }, edit effort)
  proof goals.ways_decide(@ceiling)
  for at, candidate in front {
    invariant every seen in front[..at] {
      is_no_threat(seen.tally.build.value, @ceiling.needed, found, target)
    }

    if forecasts.falls_short(candidate, @ceiling, target, bar) { continue }

    design = found else return candidate
    rise = candidate.tally.reliability(@ceiling).compare(design.reliability)
    if (candidate.load.cost, -rise, candidate.load.weight) < (design.cost, 0, design.weight) {
      return candidate
    }
  }

  none
}

internal fn Capped.eased(self, waiver: Waiver) -> Capped {
  Capped { ..self, floor: @floor.eased(waiver), ceiling: @ceiling.eased(waiver) }
}

// The rest is for the claims.

internal spec fn Capped.is_for(self, system: System) -> Bool {
  are_caps(@floor, @ceiling, @is_whole(), system)
}

// The floor has none but the system's designs, and each design of the system has a bracket.
spec fn are_caps(floor: Layout, ceiling: Layout, is_whole: Bool, system: System) -> Bool {
  floor.needed == system.needed
    and floor.supplies == system.supplies
    and ceiling.supplies == system.supplies
    and (if is_whole { placing.is_layout_of(floor, system) })
    and (every build: Build {
      if allows(floor, build) { permits(system, build) }
    })
    and every rival: Build {
      if permits(system, rival) { has_bracket(rival, floor, ceiling) }
    }
}

spec fn has_bracket(rival: Build, floor: Layout, ceiling: Layout) -> Bool {
  any low: Build {
    any high: Build {
      allows(floor, low)
        and allows(ceiling, high)
        and is_cheaply_bracketed(rival, low, floor.needed, high, ceiling.needed)
    }
  }
}

// Neither costs or weighs more than the rival, and they bracket it whatever is down.
spec fn is_cheaply_bracketed(
  rival: Build,
  low: Build,
  needed: Int,
  high: Build,
  high_needs: Int,
) -> Bool {
  takes_no_more(low, rival)
    and takes_no_more(high, rival)
    and is_bracketed(rival, low, needed, high, high_needs)
}

// The build doesn't exceed the target, or is no better an answer than `found`.
spec fn is_no_threat(build: Build, needed: Int, found: Solution?, target: Chance) -> Bool {
  if ways_of(build, needed) * certain <= target.units * outcomes_of(build) { return true }
  design = found else return false
  rise = ways_of(build, needed) * design.reliability.outcomes.value()
    - design.reliability.ways.value() * outcomes_of(build)
  if cost_of(build) != design.cost { return cost_of(build) > design.cost }
  if rise != 0 { rise < 0 } else { weight_of(build) >= design.weight }
}
