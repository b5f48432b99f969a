// A slow model, written from the spec. It lists every design, and adds up the chance of each way
// that a group's members could work or fail. It shares no arithmetic with the package.

import random
import spares { Chance, Design, Limits, Model, Part, System }

pub type Plan = component(Component) | group(Int, List<Plan>)

pub data Component {
  name: Text,
  models: List<Model>,
  needed: Int,
  min_copies: Int,
  max_copies: Int,
}

// The reliability is in units of 10^-18. That's exact for up to nine parts with two places each.
pub data Score { cost: Int, weight: Int, reliability: Int }

const one = 1_000_000_000_000_000_000
const max_parts = 7

pub fn score_of(design: Design) -> Score {
  Score {
    cost: design.cost,
    weight: design.weight,
    reliability: design.reliability.to_chance().units,
  }
}

pub fn system_of(plan: Plan) -> System {
  match plan {
    :component(it) => System.component(it.name, it.models, it.max_copies, it.needed, it.min_copies)
    :group(needed, members) => System.at_least(needed, members.map(member => system_of(member)))
  }
}

// Lists the parts of every design, with each component's copies in every order.
pub fn all_designs(plan: Plan) -> List<List<Part>> {
  match plan {
    :component(component) => {
      choices: List<List<Part>> =
        component.models.map(model => List.filled(1, Part { component: component.name, model }))
      range(component.min_copies, component.max_copies)
        .flat_map(copies => one_of_each(List.filled(copies, choices)))
    }
    :group(_, members) => one_of_each(members.map(member => all_designs(member)))
  }
}

fn range(first: Int, last: Int) -> List<Int> { List.filled_by(last - first + 1, i => first + i) }

fn one_of_each(choices: [List<List<Part>>]) -> List<List<Part>> {
  var found: List<List<Part>> = [[]]
  for options in choices {
    found = found.flat_map(start => options.map(option => start + option))
  }

  found
}

pub fn score(plan: Plan, parts: [Part]) -> Score {
  Score {
    cost: parts.sum(part => Int(part.model.cost)),
    weight: parts.sum(part => Int(part.model.weight)),
    reliability: reliability(plan, parts),
  }
}

fn reliability(plan: Plan, parts: [Part]) -> Int {
  match plan {
    :component(component) => {
      copies = parts.filter(part => part.component == component.name)
      at_least(component.needed, copies.map(part => part.model.chance.units))
    }
    :group(needed, members) => at_least(needed, members.map(member => reliability(member, parts)))
  }
}

fn at_least(needed: Int, chances: [Int]) -> Int {
  var total = 0
  for state in 0..1 << chances.size {
    var chance = one, working = 0
    for at, works in chances {
      is_working = (state >> at) % 2 == 1
      product = i128(chance) * if is_working { works } else { one - works }
      expect product % one == 0
      chance = Int(product / one)
      working += Int(is_working)
    }

    if working >= needed { total += chance }
  }

  total
}

pub fn scores_within(plan: Plan, limits: Limits) -> List<Score> {
  scores = all_designs(plan).map(parts => score(plan, parts))
  Set.of(scores.filter(it => it.cost <= limits.cost and it.weight <= limits.weight)).keys()
}

// Draws a small system. It has few different numbers, so that designs often tie.
pub fn draw_plan(edit rng: random.Rng) -> Plan { draw(edit rng, "c", 1 + rng.below(max_parts)) }

fn draw(edit rng: random.Rng, name: Str, parts: Int) -> Plan {
  if parts <= 4 and rng.below(parts + 1) <= 1 {
    var models = List<Model>()
    for at in 0..1 + rng.below(3) {
      percent = rng.choice([0, 10, 50, 50, 64, 75, 80, 90, 90, 99, 100]) else panic("it has items")
      chance = Chance.units(percent * (one / 100))
      models.push(Model { name: "m{at}", chance, cost: rng.below(6), weight: rng.below(6) })
    }

    needed = 1 + rng.below(parts)
    min_copies = if rng.below(2) == 0 { needed } else { rng.below(parts + 1) }
    return :component(Component { name, models, needed, min_copies, max_copies: parts })
  }

  var members = List<Plan>(), left = parts
  while left > 0 {
    share = 1 + rng.below(min(left, parts / 2 + 1))
    members.push(draw(edit rng, "{name}.{members.size}", share))
    left -= share
  }

  :group(1 + rng.below(members.size), members)
}

pub fn draw_limits(edit rng: random.Rng) -> Limits {
  var limits = Limits {}
  if rng.below(4) > 0 { limits.cost = rng.below(22) }
  if rng.below(4) > 0 { limits.weight = rng.below(22) }
  limits
}
