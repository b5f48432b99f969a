// Compares the package with the slow model, on small random systems, with and without sharing.

import random
import spares { Chance, Design, Limits, Model, Part }
import ./plain { Component, Plan, Score }

fn draw_plan(edit rng: random.Rng) -> Plan {
  plain.with_and_without_sharing(plain.draw_plan(edit rng), edit rng)
}

fn is_no_worse(a: Score, b: Score) -> Bool {
  a.cost <= b.cost and a.weight <= b.weight and a.reliability >= b.reliability
}

fn in_order(parts: [Part]) -> List<(Text, Text)> {
  parts.map(part => (part.component, part.model.name)).sorted()
}

// The plan allows each design's parts, they're in its order, and they give the design's numbers
// and its breakdown.
fn expect_genuine(plan: Plan, designs: [Design]) {
  allowed = Set.of(plain.all_designs(plan).map(parts => in_order(parts)))
  for design in designs {
    expect allowed.has(in_order(design.parts()))
    expect plain.score(plan, design.parts()) == plain.score_of(design)

    lines = plain.breakdown_of(design)
    expect lines == plain.breakdown(plan, design.parts())
    expect lines.sum(it => it.cost) == design.cost and lines.sum(it => it.weight) == design.weight

    described = plain.components(plan).map(component => component.name)
    expect design.parts().map(part => part.component)
      == described.flat_map(name => List.filled(design.copies(name), name))
  }
}

test "the trade-offs are just the undominated designs within the limits" (seed: u32) {
  var rng = random.new(seed)
  plan = draw_plan(edit rng)
  limits = plain.draw_limits(edit rng)
  found = spares.trade_offs(plain.system_of(plan), limits)
  expect_genuine(plan, found)

  scores = plain.scores_within(plan, limits)
  expected = scores.filter(it => not scores.any(other => other != it and is_no_worse(other, it)))
  expect found.map(plain.score_of) == expected.sorted_by(it => (it.cost, it.weight))
}

test "the best design is the most reliable, then the cheapest, then the lightest" (seed: u32) {
  var rng = random.new(seed)
  plan = draw_plan(edit rng)
  limits = plain.draw_limits(edit rng)
  found = spares.best(plain.system_of(plan), limits)
  if found is some(design) { expect_genuine(plan, [design]) }

  scores = plain.scores_within(plan, limits)
  expect found.map(plain.score_of) == scores.min_by(it => (-it.reliability, it.cost, it.weight))
}

test "raising a limit never gives a less reliable design" (seed: u32, more: u8) {
  var rng = random.new(seed)
  system = plain.system_of(draw_plan(edit rng))
  low = Limits { cost: rng.below(22), weight: rng.below(22) }
  high = each(Limits { ..low, cost: low.cost + more }, Limits { ..low, weight: low.weight + more })
  before = spares.best(system, low) else return
  expect spares.best(system, high) is some(after)
    and after.reliability.compare(before.reliability) >= 0
}

test "the cheapest design for a target is then the most reliable, then the lightest" (seed: u32) {
  var rng = random.new(seed)
  plan = draw_plan(edit rng)
  limits = plain.draw_limits(edit rng)

  // The target is one that some design meets exactly, or misses by the least that it can.
  design = rng.choice(plain.all_designs(plan)) else panic("a plan has a design")
  units = plain.score(plan, design).reliability + each(0, 1)
  target = Chance.units(min(units, 10.pow(18)))
  found = spares.cheapest(plain.system_of(plan), target, limits)
  if found is some(chosen) { expect_genuine(plan, [chosen]) }

  scores = plain.scores_within(plan, limits).filter(it => it.reliability >= target.units)
  expect found.map(plain.score_of) == scores.min_by(it => (it.cost, -it.reliability, it.weight))
}

test "marking things as shared, with one place each, changes no answer" (seed: u32) {
  var rng = random.new(seed)
  plan = plain.draw_plan(edit rng)
  marked = plain.with_sharing(plan, 0, edit rng)
  limits = plain.draw_limits(edit rng)
  expect spares.trade_offs(plain.system_of(marked), limits).map(plain.score_of)
    == spares.trade_offs(plain.system_of(plan), limits).map(plain.score_of)
}

// Changes the component in each place. Make a random change before the plan shares anything, or one
// thing's places would get different descriptions, and be refused.
fn map_components(plan: Plan, change: fn(Component) -> Component) -> Plan {
  match plan {
    :component(it) => :component(change(it))
    :shared(name, inside) => :shared(name, map_components(inside, change))
    :group(needed, members) => :group(needed, members.map(member => map_components(member, change)))
  }
}

// Lifts each component's `max_copies`. Every copy costs something, so that a budget holds them
// down.
fn without_max_copies(plan: Plan) -> Plan {
  map_components(plan, it => {
    models = it.models.map(model => Model { ..model, cost: model.cost + 1 })
    Component { ..it, models, max_copies: Int.max_value() }
  })
}

// No model can list all of these designs. But this shows that the search ends, as no claim does.
test "with any number of copies, a target is met for the least that it can be, or given up" (
  seed: u32,
) {
  var rng = random.new(seed)
  system = plain.system_of(without_max_copies(draw_plan(edit rng)))
  target = each(Chance(0.1), Chance(0.5), Chance(1))
  found = spares.cheapest(system, target)
  if found is some(design) { expect design.reliability.reaches(target) }

  too_little = (found?.cost else 40) - 1
  if too_little >= 0 and spares.best(system, Limits { cost: too_little }) is some(cheaper) {
    expect not cheaper.reliability.reaches(target)
  }
}

// Gives each model a price on a scale of its own, and takes the weight off some. A model that then
// weighs nothing costs something, so that the best answer is never an endless one. Models that
// seldom work become useless, since the slow search below couldn't list enough of their copies.
fn with_uneven_prices(plan: Plan, edit rng: random.Rng) -> Plan {
  map_components(plan, it => {
    var models = it.models
    for edit model in models {
      if rng.below(2) == 0 { model.weight = 0 }
      if model.weight == 0 { model.cost += 1 }
      model.cost *= 1000.pow(rng.below(4))
      if model.chance < 0.5 { model.chance = 0 }
    }

    Component { ..it, models }
  })
}

fn with_max_copies(plan: Plan, max_copies: fn(Component) -> Int) -> Plan {
  map_components(plan, it => Component { ..it, max_copies: max_copies(it) })
}

// `trade_offs` tries every copy that it's allowed, so it's given a few more than the answer has.
test "with any number of copies, the cheapest design is found whatever the prices and weights" (
  seed: u32,
) {
  set_time_limit(120s)
  var rng = random.new(seed)
  priced = with_uneven_prices(plain.draw_plan(edit rng), edit rng)
  plan = plain.with_and_without_sharing(priced, edit rng)
  unlimited = plain.system_of(with_max_copies(plan, _ => Int.max_value()))
  limits = Limits { weight: rng.below(22) }
  target = each(Chance(0.5), Chance(0.9), Chance(0.99), Chance(1))
  found = spares.cheapest(unlimited, target, limits)

  roomy = with_max_copies(plan, it => max(it.max_copies, found?.copies(it.name) else 0) + 2)
  within = Limits { ..limits, cost: found?.cost else limits.cost }
  enough = spares.trade_offs(plain.system_of(roomy), within)
    .filter(design => design.reliability.reaches(target))

  // Of the trade-offs that cost the same, the last is the most reliable.
  expected = enough.last_where(design => design.cost == enough[0].cost)
  expect found.map(plain.score_of) == expected.map(plain.score_of)
}

// Makes about half of the components ten million times as dear and as heavy. No model is free.
fn with_large_parts(plan: Plan, edit rng: random.Rng) -> Plan {
  map_components(plan, it => {
    scale = 10_000_000.pow(rng.below(2))
    var models = it.models
    for edit model in models {
      if model.weight == 0 { model.cost += 1 }
      model.cost *= scale
      model.weight *= scale
    }

    Component { ..it, models }
  })
}

// Whether any design within the limits has one more copy than the plan allows.
fn fits_one_more(plan: Plan, component: Component, limits: Limits) -> Bool {
  more = with_max_copies(plan, it => it.max_copies + Int(it == component))
  plain.all_designs(more).any(parts => {
    parts.count(part => part.component == component.name) > component.max_copies
      and parts.sum(part => Int(part.model.cost)) <= limits.cost
      and parts.sum(part => Int(part.model.weight)) <= limits.weight
  })
}

test "allowing copies that the limits rule out changes nothing" (seed: u32) {
  var rng = random.new(seed)
  priced = with_large_parts(plain.draw_plan(edit rng), edit rng)
  plan = plain.with_and_without_sharing(priced, edit rng)

  // One design just meets both limits, or just misses one.
  design = rng.choice(plain.all_designs(plan)) else panic("a plan has a design")
  exact = plain.score(plan, design)
  limits = Limits { cost: max(exact.cost - each(0, 1), 0), weight: exact.weight }
  generous = with_max_copies(plan, it => {
    if fits_one_more(plan, it, limits) { it.max_copies } else { Int.max_value() }
  })

  (few, many) = (plain.system_of(plan), plain.system_of(generous))
  expect spares.trade_offs(many, limits).map(plain.score_of)
    == spares.trade_offs(few, limits).map(plain.score_of)
  expect spares.best(many, limits).map(plain.score_of)
    == spares.best(few, limits).map(plain.score_of)

  target = Chance.units(exact.reliability)
  expect spares.cheapest(many, target, limits).map(plain.score_of)
    == spares.cheapest(few, target, limits).map(plain.score_of)
}
