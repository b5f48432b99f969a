// Finds out whether a target is beyond all of a system's designs, whatever they cost and weigh.
//
// The most reliable design may have far too many copies to work out. So it's bracketed between a
// design with only a few spares, and a ceiling in which those components never fail.

part proofs/ceilings

import big { Nat }
import ./builds { Build, outcomes_of, ways_of }
import ./goals
import ./parts { Chance, Fitting, Model, certain }
import ./reliability { Reliability }
import ./specs/brackets { is_between, is_bracketed }
import ./specs/gains { gain, gain_while }
import ./specs/meanings { has_copies_of, permits }
import ./specs/outages { Outage, nothing_down }
import ./systems { Component, System }
import ./tallies { Stage, Step, Tally }

// It gives up, and returns false, once it has tried more than `most_spares` of each component.
internal fn is_out_of_reach(
  system: System,
  target: Chance,
  most_spares: Int = systems.max_slots / 2,
) -> Bool {
  claim if result { goals.is_beyond(system, target, room: none) }

  var spares = 8
  loop {
    Bracket { floor, ceiling } = bracket(system, spares)
    if floor.reliability().reaches(target) { return false }

    // A ceiling that's above the floor is only ever approached, so meeting the target isn't enough.
    if ceiling.reliability().compare(Reliability.of(target)) <= 0 {
      prove every rival: Build {
        if permits(system, rival) { not goals.reaches(rival, system.needed, target) }
      } by {
        nothing_between_reaches(rival, floor.build(), ceiling.build(), system.needed, target)
      }

      return true
    }

    // The floor is too large to raise any further, so leave it to the search and its limits.
    if spares > most_spares { return false }
    spares *= 2
  }
}

// A finished design for a slot, a place, a component or a group.
type Assembly { tally: Tally, needed: Int, outcomes: Nat, supplies: Frozen<Text>? = none }
  claim @tally.counts(@needed, @needed) and @outcomes.value() == outcomes_of(@tally.build.value)

// No design is more reliable than the ceiling, and none is as reliable unless the floor is too.
type Bracket { floor: Assembly, ceiling: Assembly }

// The floor has up to this many spares for each component, all of its most reliable model.
fn bracket(system: System, spares: Int) -> Bracket {
  require spares >= 0

  claim result.holds_for(system)

  match system.kind {
    :component(component) => bracket_copies(component, system.needed, spares)
    :shared(thing) => {
      place = Assembly { tally: Tally.of_place(thing.name), needed: 1, outcomes: Nat.from_u64(1) }
      Bracket { floor: place, ceiling: place }
    }
    :group(members) => {
      inside = members.map(member => bracket(member, spares))
      prove every at, member in members { inside[at].holds_for(member) }
      floors = inside.map(member => member.floor)
      ceilings = inside.map(member => member.ceiling)
      floor = assemble(system.needed, floors, system.supplies)
      ceiling = assemble(system.needed, ceilings, system.supplies)
      prove every rival: Build {
        if permits(system, rival) {
          is_bracketed(rival, floor.build(), system.needed, ceiling.build(), system.needed)
        }
      } by {
        members_bracket_their_group(
          members,
          inside,
          floors,
          ceilings,
          members.size,
          rival,
          floor.build(),
          ceiling.build(),
        )
      }

      Bracket { floor, ceiling }
    }
  }
}

fn bracket_copies(component: Component, needed: Int, spares: Int) -> Bracket {
  require 1 <= needed <= component.max_copies, spares >= 0

  claim result.floor.needed == needed and result.ceiling.needed == needed
  claim result.floor.supplies is none and result.ceiling.supplies is none
  claim every rival: Build {
    if has_copies_of(component, rival) and meanings.copies_in(rival) <= component.max_copies {
      is_bracketed(rival, result.floor.build(), needed, result.ceiling.build(), needed)
    }
  }

  model = component.models.max_by(model => model.chance) else panic("a component has a model")
  copies = needed + min(spares, component.max_copies - needed)
  floor = bank(component.name, model, copies, needed)
  if copies == component.max_copies or model.chance == 0 {
    prove every rival: Build {
      if has_copies_of(component, rival) and meanings.copies_in(rival) <= component.max_copies {
        is_bracketed(rival, floor.build(), needed, floor.build(), needed)
      }
    } by {
      copies_are_like_their_models(component, model.chance, rival, needed)
      if copies == component.max_copies {
        a_full_bank_is_best(floor.build(), copies, component, model.chance, rival)
      }

      meanings.copies_rely_on_nothing(component, rival)
    }

    return Bracket { floor, ceiling: floor }
  }

  ceiling = bank(component.name, Model { ..model, chance: 1 }, needed, needed)
  proof perfect_parts_never_fail(ceiling.build(), 1, needed, needed)

  // A rival only ties with this ceiling if there's a perfect model, and then so does the floor.
  proof if model.chance == 1 {
    perfect_parts_never_fail(floor.build(), model.chance, copies, needed)
  }

  prove every rival: Build {
    if has_copies_of(component, rival) {
      is_bracketed(rival, floor.build(), needed, ceiling.build(), needed)
    }
  } by {
    copies_are_like_their_models(component, model.chance, rival, needed)
    brackets.no_outage_matters(rival, floor.build(), needed, ceiling.build(), needed)
  }

  Bracket { floor, ceiling }
}

// Copies of one model, of which `needed` have to work.
fn bank(component: Str, model: Model, copies: Int, needed: Int) -> Assembly {
  require 1 <= needed <= copies

  claim result.needed == needed and is_bank(result.build(), model.chance, copies)
  claim result.supplies is none and builds.relies_on_nothing(result.build())

  fitting = Fitting.of(component, model, parts.common_denominator([model]))
  slot = Assembly { tally: Tally.of(fitting), needed: 1, outcomes: Nat.from_u64(fitting.outcomes) }
  slots = List.filled(copies, slot)
  whole = assemble(needed, slots)
  proof like_slots_make_a_bank(whole.build(), slots, model.chance, copies)
  whole
}

fn assemble(needed: Int, members: [Assembly], supplies: Frozen<Text>? = none) -> Assembly {
  require 1 <= needed <= members.size

  claim result.needed == needed and is_made_of(result.build(), members, members.size)
  claim result.supplies == supplies

  var tally = Tally.of_no_members(), stage = Stage.of_no_members()
  for at, member in members {
    invariant is_made_of(tally.build.value, members, at) and builds.size_of(tally.build.value) == at
    invariant tally.grid.value == stage.grid
      and stage.outcomes.value() == outcomes_of(tally.build.value)

    added = Stage { grid: member.tally.grid.value, outcomes: member.outcomes }
    step = Step(needed, members.size, at, stage, added, member.supplies)
    tally = step.join(tally, member.tally)
    stage = step.after()
  }

  Assembly { tally, needed, outcomes: stage.outcomes, supplies }
}

fn Assembly.reliability(self) -> Reliability {
  Reliability { ways: @tally.ways[0], outcomes: @outcomes }
}
