// A slow model, written from the spec. It lists every design, and adds up the chance of each way
// that a group's members could work or fail. It shares no arithmetic with the package.

import random
import spares { Chance, Design, Limits, Model, Part, System }

pub type Plan = component(Component) | shared(Text, Plan) | group(Int, List<Plan>)

pub data Component {
  name: Text,
  models: List<Model>,
  needed: Int,
  min_copies: Int,
  max_copies: Int,
}

// The reliability is in units of 10^-18. That's exact for up to nine parts with two places each.
pub data Score { cost: Int, weight: Int, reliability: Int }

const one = 1_000_000_000_000_000_000
const max_parts = 7

pub fn score_of(design: Design) -> Score {
  Score {
    cost: design.cost,
    weight: design.weight,
    reliability: design.reliability.to_chance().units,
  }
}

pub fn breakdown_of(design: Design) -> List<Score> {
  design.breakdown().map(line => Score {
    cost: line.cost,
    weight: line.weight,
    reliability: line.reliability.to_chance().units,
  })
}

pub fn system_of(plan: Plan) -> System {
  match plan {
    :component(it) => System.component(it.name, it.models, it.max_copies, it.needed, it.min_copies)
    :shared(name, inside) => System.shared(name, system_of(inside))
    :group(needed, members) => System.at_least(needed, members.map(member => system_of(member)))
  }
}

// Lists the component in each place, so a shared thing's may be there many times.
fn places(plan: Plan) -> List<Component> {
  match plan {
    :component(component) => [component]
    :shared(_, inside) => places(inside)
    :group(_, members) => members.flat_map(member => places(member))
  }
}

// Lists each component once, where it first appears.
pub fn components(plan: Plan) -> List<Component> {
  var found = List<Component>()
  for component in places(plan) { found.push_unique(component) }
  found
}

// Lists the parts of every design, with each component's copies in every order.
pub fn all_designs(plan: Plan) -> List<List<Part>> {
  one_of_each(components(plan).map(component => {
    choices: List<List<Part>> =
      component.models.map(model => List.filled(1, Part { component: component.name, model }))
    range(component.min_copies, component.max_copies)
      .flat_map(copies => one_of_each(List.filled(copies, choices)))
  }))
}

fn range(first: Int, last: Int) -> List<Int> { List.filled_by(last - first + 1, i => first + i) }

fn one_of_each(choices: [List<List<Part>>]) -> List<List<Part>> {
  var found: List<List<Part>> = [[]]
  for options in choices {
    found = found.flat_map(start => options.map(option => start + option))
  }

  found
}

pub fn score(plan: Plan, parts: [Part]) -> Score {
  Score {
    cost: parts.sum(part => Int(part.model.cost)),
    weight: parts.sum(part => Int(part.model.weight)),
    reliability: reliability(plan, parts),
  }
}

// A part that several subsystems use is charged to the first.
pub fn breakdown(plan: Plan, parts: [Part]) -> List<Score> {
  if plan is :shared(_, inside) { return breakdown(inside, parts) }
  :group(_, members) = plan else return [score(plan, parts)]

  var lines = List<Score>(), unpaid = copy parts
  for member in members {
    names = components(member).map(component => component.name)
    own = unpaid.filter(part => names.has(part.component))
    unpaid.retain(part => not names.has(part.component))
    lines.push(Score { ..score(member, own), reliability: reliability(member, parts) })
  }

  lines
}

fn reliability(plan: Plan, parts: [Part]) -> Int {
  var chances = Map<Text, Int>()
  for component in components(plan) {
    copies = parts.filter(part => part.component == component.name)
    chances[component.name] =
      at_least(component.needed, copies.map(part => part.model.chance.units))
  }

  names = places(plan).map(component => component.name)
  settling(plan, chances, chances.keys().filter(name => names.count(it => it == name) > 1))
}

// Tries each component that's in several places as working in all of them, and as failing in all.
fn settling(plan: Plan, take chances: Map<Text, Int>, repeated: [Text]) -> Int {
  name = repeated.first() else return if_independent(plan, chances)
  works = chances.get(name) else panic("each component has a chance")
  chances[name] = one
  if_up = settling(plan, chances, repeated[1..])
  chances[name] = 0
  times(if_up, works) + times(settling(plan, chances, repeated[1..]), one - works)
}

fn if_independent(plan: Plan, chances: Map<Text, Int>) -> Int {
  match plan {
    :component(component) => chances.get(component.name) else panic("each component has a chance")
    :shared(_, inside) => if_independent(inside, chances)
    :group(needed, members) => at_least(needed, members.map(it => if_independent(it, chances)))
  }
}

fn times(a: Int, b: Int) -> Int {
  product = i128(a) * b
  expect product % one == 0
  Int(product / one)
}

fn at_least(needed: Int, chances: [Int]) -> Int {
  var total = 0
  for state in 0..1 << chances.size {
    var chance = one, working = 0
    for at, works in chances {
      is_working = (state >> at) % 2 == 1
      chance = times(chance, if is_working { works } else { one - works })
      working += Int(is_working)
    }

    if working >= needed { total += chance }
  }

  total
}

pub fn scores_within(plan: Plan, limits: Limits) -> List<Score> {
  scores = all_designs(plan).map(parts => score(plan, parts))
  Set.of(scores.filter(it => it.cost <= limits.cost and it.weight <= limits.weight)).keys()
}

// Draws a small system. It has few different numbers, so that designs often tie.
pub fn draw_plan(edit rng: random.Rng) -> Plan { draw(edit rng, "c", 1 + rng.below(max_parts)) }

fn draw(edit rng: random.Rng, name: Str, parts: Int) -> Plan {
  if parts <= 4 and rng.below(parts + 1) <= 1 {
    var models = List<Model>()
    for at in 0..1 + rng.below(3) {
      percent = rng.choice([0, 10, 50, 50, 64, 75, 80, 90, 90, 99, 100]) else panic("it has items")
      chance = Chance.units(percent * (one / 100))
      models.push(Model { name: "m{at}", chance, cost: rng.below(6), weight: rng.below(6) })
    }

    needed = 1 + rng.below(parts)
    min_copies = if rng.below(2) == 0 { needed } else { rng.below(parts + 1) }
    return :component(Component { name, models, needed, min_copies, max_copies: parts })
  }

  var members = List<Plan>(), left = parts
  while left > 0 {
    share = 1 + rng.below(min(left, parts / 2 + 1))
    members.push(draw(edit rng, "{name}.{members.size}", share))
    left -= share
  }

  :group(1 + rng.below(members.size), members)
}

// Runs the test on the plan as it is, and again with some of it shared.
pub fn with_and_without_sharing(plan: Plan, edit rng: random.Rng) -> Plan {
  if each(false, true) { with_sharing(plan, 2, edit rng) } else { plan }
}

// Marks some components and groups as shared, and gives each group up to `more` of them as well.
pub fn with_sharing(plan: Plan, more: Int, edit rng: random.Rng) -> Plan {
  var things = List<Plan>()
  share(plan, more, edit things, edit rng)
}

fn share(take plan: Plan, more: Int, edit things: List<Plan>, edit rng: random.Rng) -> Plan {
  if plan is :group(needed, members) {
    var inside = members.map(member => share(member, more, edit things, edit rng))
    for _ in 0..more {
      if rng.choice(things) is some(thing) { inside.push_unique(thing) }
    }

    rng.shuffle(edit inside)
    plan = :group(needed + rng.below(inside.size - members.size + 1), inside)
  }

  while things.size < 8 and rng.below(3) == 0 {
    plan = :shared("s{things.size}", plan)
    things.push(plan)
  }

  plan
}

pub fn draw_limits(edit rng: random.Rng) -> Limits {
  var limits = Limits {}
  if rng.below(4) > 0 { limits.cost = rng.below(22) }
  if rng.below(4) > 0 { limits.weight = rng.below(22) }
  limits
}
