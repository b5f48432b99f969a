// Breaks a design down by subsystem.
//
// The search regroups a system that shares things, so a design's build may have no piece that's one
// subsystem. Instead each is wired as a system of its own, and given the parts that were bought.

part proofs/breakdowns

import ./builds { Build, outcomes_of, parts_of }
import ./goals
import ./layouts { Layout, allows, allows_first }
import ./parts { Amount, Fitting, Load, Part }
import ./reliability { Reliability }
import ./sharing { Shared }
import ./solutions { Solution }
import ./specs/meanings { permits, permits_first }
import ./specs/outages { nothing_down }
import ./specs/outcomes
import ./systems { Component, System, names_in }
import ./wiring { Throw, first_names, has_component }

// What a design buys for one subsystem, and how likely that subsystem is to work.
pub type Line {
  pub readonly cost: Amount,
  pub readonly weight: Amount,
  pub readonly reliability: Reliability,
}

// Writes it as a design's first line is written.
pub Line is Shown {
  fn text(self) -> Text { "cost {@cost}, weight {@weight}, reliability {@reliability}" }
}

// A design's parts, with a quick way to find one component's.
type Purchase { parts: List<Part>, by_component: Map<Text, List<Part>> }
  claim every name: Text { (@by_component.get(name) else []) == copies_of(@parts, name) }

internal fn lines_of(system: System, bought: [Part]) -> List<Line> {
  proved require may_have(system, bought)

  claim is_breakdown(result, system, bought)
  claim result.sum(line => line.cost) == bought.sum(part => part.model.cost)
  claim result.sum(line => line.weight) == bought.sum(part => part.model.weight)

  subsystems = subsystems_of(system)
  charges = charges_of(subsystems, bought)
  purchase = Purchase { parts: bought, by_component: bought.group_by(part => part.component) }
  var lines = List<Line>()
  for at, charge in charges {
    invariant lines.size == at
      and every done, line in lines { is_line_for(line, subsystems, done, bought) }

    invariant lines.sum(line => line.cost) == charges[..at].sum(it => it.cost)
    invariant lines.sum(line => line.weight) == charges[..at].sum(it => it.weight)

    chance = reliability_of(subsystems[at], purchase)
    lines.push(Line { cost: charge.cost, weight: charge.weight, reliability: chance })
  }

  lines
}

// Marking a whole system as shared doesn't hide its outermost group.
fn subsystems_of(system: System) -> List<System> {
  claim result == subsystems_in(system)
  claim every subsystem in result {
    every component: System {
      if includes(subsystem, component) { includes(system, component) }
    }
  }

  match system.kind {
    :component(_) => [system]
    :shared(thing) => subsystems_of(thing.description.value)
    :group(members) => members
  }
}

// A shared thing is only paid for once, so each part is charged to the first subsystem that uses
// it.
fn charges_of(subsystems: [System], bought: [Part]) -> List<Load> {
  claim are_charges(result, subsystems, bought)

  payers = first_users(subsystems)
  var charges = List.filled(subsystems.size, parts.no_load)
  for done, part in bought {
    invariant are_charges(charges, subsystems, bought[..done])

    payer = payers.get(part.component) else panic("each part is for one of the subsystems")
    proof only_its_first_user_pays(subsystems, bought, done, payer)
    charges[payer].cost += part.model.cost
    charges[payer].weight += part.model.weight
  }

  charges
}

// Returns the position of the first subsystem that uses each component.
fn first_users(subsystems: [System]) -> Map<Text, Int> {
  claim every name: Text {
    if result.get(name) is some(first) { is_first_user(subsystems, first, name) }
  }

  var users = Map<Text, Int>()
  for at, subsystem in subsystems {
    invariant every name: Text {
      if users.get(name) is some(first) {
        is_first_user(subsystems, first, name)
      } else {
        every earlier in 0..at { not depends_on(subsystems[earlier], name) }
      }
    }

    wired = wiring.wire(subsystem)
    proof wiring_keeps_components(wired, subsystem)
    names = wired.component_names()
    spec before = users
    for done, name in names {
      invariant every other: Text {
        users.get(other)
          == if not before.has(other) and names[..done].has(other) { at } else { before.get(other) }
      }

      if not users.has(name) { users[name] = at }
    }
  }

  users
}

fn reliability_of(subsystem: System, purchase: Purchase) -> Reliability {
  proved require may_have(subsystem, purchase.parts)

  claim is_true_chance(result, subsystem, purchase.parts)

  wired = wiring.wire(subsystem)
  proof wiring_keeps_components(wired, subsystem)
  layout = lay_out(wired, purchase)
  only = goals.most_reliable(layout, parts.largest_load) else panic("the whole design fits")
  found = Solution.of(only, layout)
  proof the_chance_is_true(found, wired, subsystem, purchase.parts)
  found.reliability
}

// Returns a layout with just one design, which has the parts that were bought.
fn lay_out(system: System, purchase: Purchase) -> Layout {
  proved require own_are_suited(system, purchase.parts)

  claim is_as_bought(result, system, purchase.parts)

  inside = match system.kind {
    :component(component) =>
      slots_for(component, system.needed, purchase.by_component.get(component.name) else [])
    :shared(thing) => return layouts.place(thing.name)
    :group(members) => {
      var laid = List<Layout>()
      for at, member in members {
        invariant laid.size == at
        invariant every done, layout in laid { is_as_bought(layout, members[done], purchase.parts) }

        laid.push(lay_out(member, purchase))
      }

      laid
    }
  }

  is_component = system.kind is :component(_)
  layout = layouts.group(system.needed, inside, system.supplies, is_component)
  proof laid_out(layout, system, purchase.parts)
  layout
}

// A group can't need more members than it has, so empty slots make up for too few copies.
fn slots_for(component: Component, needed: Int, copies: [Part]) -> List<Layout> {
  proved require every part in copies { part.component == component.name }

  claim result.size >= needed and are_slots_for(result, copies)

  sides = parts.common_denominator(component.models)
  empty = layouts.slot([Fitting.empty(sides)], sides)
  copies.map(part => layouts.slot([Fitting.of(component.name, part.model, sides)], sides))
    + List.filled(max(needed - copies.size, 0), empty)
}

// The rest is for the claims.

// Each subsystem has one line, in order.
internal spec fn is_breakdown(lines: [Line], system: System, bought: [Part]) -> Bool {
  lines.size == subsystems_in(system).size
    and every at, line in lines { is_line_for(line, subsystems_in(system), at, bought) }
}

spec fn subsystems_in(system: System) -> [System] {
  match system.kind {
    :component(_) => [system]
    :shared(thing) => subsystems_in(thing.description.value)
    :group(members) => members
  }
}

spec fn is_line_for(line: Line, subsystems: [System], at: Int, bought: [Part]) -> Bool {
  0 <= at < subsystems.size
    and line.cost == charged_to(subsystems, at, bought).sum(part => part.model.cost)
    and line.weight == charged_to(subsystems, at, bought).sum(part => part.model.weight)
    and is_true_chance(line.reliability, subsystems[at], bought)
}

spec fn charged_to(subsystems: [System], at: Int, bought: [Part]) -> [Part] {
  bought.filter(part => is_first_user(subsystems, at, part.component))
}

spec fn is_first_user(subsystems: [System], at: Int, name: Text) -> Bool {
  0 <= at < subsystems.size
    and depends_on(subsystems[at], name)
    and every earlier in 0..at { not depends_on(subsystems[earlier], name) }
}

// Take a die for each part that was bought for the system's components, as in specs/outcomes.stet.
// The chance is the share of their throws in which its description says that it works.
spec fn is_true_chance(chance: Reliability, system: System, bought: [Part]) -> Bool {
  any dice: Build {
    (every name: Text {
      if depends_on(system, name) { copies_of(parts_of(dice), name) == copies_of(bought, name) }
    })
      and chance.outcomes.value() == outcomes_of(dice)
      and chance.ways.value() == good_throws(system, dice, outcomes_of(dice))
  }
}

// In how many of the first `throws` throws it works.
spec fn good_throws(system: System, dice: Build, throws: Int) -> Int {
  if throws <= 0 { return 0 }
  good_throws(system, dice, throws - 1)
    + Int(wiring.works(system, Throw { build: dice, number: throws - 1 }))
}

spec fn copies_of(bought: [Part], name: Text) -> List<Part> {
  bought.filter(part => part.component == name)
}

// Whether the component is anywhere in the system, even inside a shared thing.
spec fn includes(system: System, component: System) -> Bool {
  match system.kind {
    :component(_) => system == component
    :shared(thing) => includes(thing.description.value, component)
    :group(members) => any member in members { includes(member, component) }
  }
}

spec fn depends_on(system: System, name: Text) -> Bool {
  any component: System { includes(system, component) and is_named(component, name) }
}

spec fn is_named(system: System, name: Text) -> Bool {
  system.kind is :component(component) and component.name == name
}

// Whether each of the system's components may have the copies that were bought for it.
internal spec fn may_have(system: System, bought: [Part]) -> Bool {
  every component: System {
    if includes(system, component) { suits(component, bought) }
  }
}

spec fn suits(system: System, bought: [Part]) -> Bool {
  :component(component) = system.kind else return false
  copies = copies_of(bought, component.name)
  component.min_copies <= copies.size <= component.max_copies
    and every part in copies { component.models.has(part.model) }
}
