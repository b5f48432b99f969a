// Checks every digit of a reliability, on more parts and finer chances than the slow model can. It
// adds up the chance of each set of working parts, so it shares no formula with the package.

import big { Nat }
import random
import spares { Chance, Limits, Model, Reliability, System }

// A system with just one design. A part is its position in a list of chances.
type Wiring = single(Int) | shared(Int, Wiring) | group(Int, List<Wiring>)

const one = 1_000_000_000_000_000_000

fn nat(n: Int) -> Nat { Nat.from_u64(u64(n)) }

fn draw(edit rng: random.Rng, first: Int, count: Int) -> Wiring {
  if count == 1 { return :single(first) }

  var members = List<Wiring>(), used = 0
  while used < count {
    share = 1 + rng.below(min(count - used, count / 2))
    members.push(draw(edit rng, first + used, share))
    used += share
  }

  :group(1 + rng.below(members.size), members)
}

// Marks up to eight parts and groups as shared, and adds them to the groups that come after.
fn share(take wiring: Wiring, edit things: List<Wiring>, edit rng: random.Rng) -> Wiring {
  if wiring is :group(_, members) {
    var inside = members.map(member => share(member, edit things, edit rng))
    for _ in 0..rng.below(5) {
      if rng.choice(things) is some(thing) { inside.push_unique(thing) }
    }

    rng.shuffle(edit inside)
    wiring = :group(1 + rng.below(inside.size), inside)
  }

  if things.size == 8 or rng.below(2) == 0 { return wiring }
  thing = Wiring.shared(things.size, wiring)
  things.push(thing)
  thing
}

fn model_of(units: Int) -> Model { Model { name: "only", chance: Chance.units(units), cost: 1 } }

fn system_of(wiring: Wiring, chances: [Int]) -> System {
  match wiring {
    :single(at) => System.component("part {at}", [model_of(chances[at])], 1)
    :shared(number, inside) => System.shared("thing {number}", system_of(inside, chances))
    :group(needed, members) => System.at_least(needed, members.map(it => system_of(it, chances)))
  }
}

// Each bit of `state` says whether a part works.
fn works(wiring: Wiring, state: Int) -> Bool {
  match wiring {
    :single(at) => (state >> at) % 2 == 1
    :shared(_, inside) => works(inside, state)
    :group(needed, members) => members.count(member => works(member, state)) >= needed
  }
}

// Returns a reliability in units of 10^(-18 * parts).
fn digits_of(reliability: Reliability, parts: Int) -> Nat {
  Nat.parse_decimal(reliability.to_fixed(18 * parts).replace(".", "")) else panic("it's a number")
}

fn all_digits(system: System, parts: Int) -> Nat {
  design = spares.best(system, Limits {}) else panic("there are no limits")
  digits_of(design.reliability, parts)
}

// Draws a system, with and without sharing, and the chances of its parts.
fn draw_system(seed: u32) -> (Wiring, List<Int>) {
  var rng = random.new(seed)
  chances = List.filled_by(1 + rng.below(12), _ => rng.below(one + 1))
  var wiring = draw(edit rng, 0, chances.size), things = List<Wiring>()
  if each(false, true) { wiring = share(wiring, edit things, edit rng) }
  (wiring, chances)
}

// The chance of each state of the parts.
fn states_of(chances: [Int]) -> List<Nat> {
  var states: List<Nat> = [nat(1)]
  for chance in chances {
    states = states.map(it => it.mul(nat(one - chance))) + states.map(it => it.mul(nat(chance)))
  }

  states
}

fn total_chance(wiring: Wiring, states: [Nat]) -> Nat {
  var total = Nat.zero()
  for state, chance in states {
    if works(wiring, state) { total = total.add(chance) }
  }

  total
}

test "a reliability is the total chance of the states in which the system works" (seed: u32) {
  (wiring, chances) = draw_system(seed)
  expect all_digits(system_of(wiring, chances), chances.size)
    == total_chance(wiring, states_of(chances))
}

fn subsystems(wiring: Wiring) -> List<Wiring> {
  match wiring {
    :single(_) => [wiring]
    :shared(_, inside) => subsystems(inside)
    :group(_, members) => members
  }
}

test "a line's is that of the whole system's states in which its subsystem works" (seed: u32) {
  (wiring, chances) = draw_system(seed)
  states = states_of(chances)
  design = spares.best(system_of(wiring, chances), Limits {}) else panic("there are no limits")
  expect design.breakdown().map(line => digits_of(line.reliability, chances.size))
    == subsystems(wiring).map(subsystem => total_chance(subsystem, states))
}

test "60 like parts follow the binomial distribution" {
  chance = 612_345_678_901_234_567
  needed = each(1, 2, 37, 59, 60)

  var total = Nat.zero(), choices = 1
  for working in reverse needed..61 {
    both = nat(chance).pow(working).mul(nat(one - chance).pow(60 - working))
    total = total.add(nat(choices).mul(both))
    choices = Int(i128(choices) * working / (61 - working))
  }

  separate = List.filled_by(60, at => System.component("part {at}", [model_of(chance)], 1))
  expect all_digits(System.at_least(needed, separate), 60) == total
  expect all_digits(System.component("bank", [model_of(chance)], 60, needed), 60) == total
}
