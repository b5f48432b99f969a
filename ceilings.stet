// Finds out whether a target is beyond all of a system's designs, whatever they cost and weigh.
//
// The most reliable design may have far too many copies to work out. So it's bracketed between a
// design with only a few spares, and a ceiling in which those components never fail.

import big { Nat }
import ./builds { Build }
import ./goals
import ./parts { Chance, Fitting, Model }
import ./reliability { Reliability }
import ./systems { Component, System }
import ./tallies { Step, Tally }

internal fn is_out_of_reach(system: System, target: Chance) -> Bool {
  claim every rival: Build {
    if result and systems.permits(system, rival) { not goals.reaches(rival, system.needed, target) }
  }

  var spares = 8
  loop {
    Bracket { floor, ceiling } = bracket(system, spares)
    if floor.reliability().reaches(target) { return false }

    // A ceiling that's above the floor is only ever approached, so meeting the target isn't enough.
    if ceiling.reliability().compare(Reliability.of(target)) <= 0 { return true }

    // The floor is too large to raise any further, so leave it to the search and its limits.
    if spares > systems.max_slots / 2 { return false }
    spares *= 2
  }
}

// A finished design for a slot, a component or a group.
type Assembly { tally: Tally, needed: Int, outcomes: Nat }

// No design is more reliable than the ceiling, and none is as reliable unless the floor is too.
type Bracket { floor: Assembly, ceiling: Assembly }

// The floor has up to this many spares for each component, all of its most reliable model.
fn bracket(system: System, spares: Int) -> Bracket {
  match system.kind {
    :component(component) => bracket_copies(component, system.needed, spares)
    :group(members) => {
      inside = members.map(member => bracket(member, spares))
      Bracket {
        floor: assemble(system.needed, inside.map(member => member.floor)),
        ceiling: assemble(system.needed, inside.map(member => member.ceiling)),
      }
    }
  }
}

fn bracket_copies(component: Component, needed: Int, spares: Int) -> Bracket {
  model = component.models.max_by(model => model.chance) else panic("a component has a model")
  copies = needed + min(spares, component.max_copies - needed)
  floor = bank(component.name, model, copies, needed)
  if copies == component.max_copies or model.chance == 0 {
    return Bracket { floor, ceiling: floor }
  }

  Bracket { floor, ceiling: bank(component.name, Model { ..model, chance: 1 }, needed, needed) }
}

// Copies of one model, of which `needed` have to work.
fn bank(component: Str, model: Model, copies: Int, needed: Int) -> Assembly {
  fitting = Fitting.of(component, model, parts.common_denominator([model]))
  slot = Assembly { tally: Tally.of(fitting), needed: 1, outcomes: Nat.from_u64(fitting.outcomes) }
  assemble(needed, List.filled(copies, slot))
}

fn assemble(needed: Int, members: [Assembly]) -> Assembly {
  var tally = Tally.of_no_members(), outcomes = Nat.from_u64(1)
  for at, member in members {
    step = Step(needed, members.size, at, outcomes, member.outcomes, member.needed)
    tally = step.join(tally, member.tally)
    outcomes = outcomes.mul(member.outcomes)
  }

  Assembly { tally, needed, outcomes }
}

fn Assembly.reliability(self) -> Reliability {
  Reliability { ways: @tally.ways[0], outcomes: @outcomes }
}
