// Targets that a weight limit puts out of reach, or only just allows.

import random
import spares { Chance, Design, Limits, Model, System }
import ./helpers { component, summary }

fn graded_part(i: Int, max_copies: Int) -> System {
  models = [
    Model { name: "a", chance: 0.99, cost: 1000 + 37 * i % 400, weight: 500 + 53 * i % 200 },
    Model { name: "b", chance: 0.995, cost: 1500 + 71 * i % 400, weight: 450 + 29 * i % 200 },
    Model { name: "c", chance: 0.998, cost: 2000 + 13 * i % 400, weight: 400 + 41 * i % 200 },
  ]

  System.component("part {i}", models, max_copies)
}

fn sixty_parts() -> System {
  max_copies = each(3, Int.max_value())
  System.all_of(List.filled_by(60, i => graded_part(i, max_copies)))
}

const limits = Limits { weight: 30_000 }

test "sixty parts, and a target that's far out of reach" {
  expect spares.cheapest(sixty_parts(), each(Chance(0.99), Chance(0.9)), limits) is none
}

test "sixty parts, and a target that the best design just meets" {
  set_time_limit(120s)
  system = sixty_parts()
  expected = "131410 29770 0.886813870546916068"
  expect spares.best(system, limits).map(summary) == expected
  expect spares.cheapest(system, 0.886813870546916068, limits).map(summary) == expected
}

test "sixty parts, and a target that the best design just misses" {
  expect spares.cheapest(sixty_parts(), 0.886813870546916069, limits) is none
}

test "sixty parts, and a target that's in reach" {
  set_time_limit(120s)
  expect spares.cheapest(sixty_parts(), 0.87, limits).map(summary)
    == "126725 29993 0.870017517142329072"
}

test "sixty parts, and a cost limit that makes no difference" {
  expect spares.cheapest(sixty_parts(), 0.99, Limits { ..limits, cost: 200_000 }) is none
}

test "sixty parts, and a target that it takes both limits to rule out" {
  set_time_limit(120s)
  expect spares.cheapest(sixty_parts(), 0.87, Limits { ..limits, cost: 126_724 }) is none
}

fn two_lines() -> System {
  model = Model { name: "supply", chance: 0.99, cost: 5000 }
  supply = System.shared("supply", System.component("supply", [model], 2))
  System.any_of([0, 30].map(first => {
    System.all_of(List.filled_by(30, i => graded_part(first + i, 3)) + [supply])
  }))
}

test "the best design for two lines on one supply" {
  set_time_limit(120s)
  expect spares.best(two_lines(), Limits { weight: 29_500 })?.reliability.to_chance()
    == 0.996008876290704149
}

test "two lines on one supply, and a target that's out of reach" {
  expect spares.cheapest(two_lines(), 0.999, Limits { weight: 29_500 }) is none
}

fn links(count: Int) -> List<System> {
  List.filled_by(count, at => {
    component("link {at}", if at < 3 { 0.9 } else { 0.9999 }, weight: 1, max_copies: 2)
  })
}

test "a long chain needs a spare for each of its three weak links" {
  chain = System.all_of(links(1000))
  expect spares.cheapest(chain, 0.85, Limits { weight: 1002 }) is none

  design = spares.cheapest(chain, 0.85, Limits { weight: 1003 }) else panic("it's in reach")
  expect summary(design) == "1003 1003 0.87822189200878797"
  expect [0, 1, 2].all(at => design.copies("link {at}") == 2)
}

// Each is either heavy or dear.
fn frames(count: Int) -> List<System> {
  List.filled_by(count, at => {
    heavy = Model { name: "heavy", chance: 1, cost: 0, weight: 30_000 }
    light = Model { name: "light", chance: 1, cost: 20_000_000 }
    System.component("frame {at}", [heavy, light], 1)
  })
}

test "a long chain, with money for all but one light frame, and then weight for ten spares" {
  system = System.all_of(frames(20) + links(2000))
  expect spares.cheapest(system, 0.9, Limits { cost: 390_000_000, weight: 32_010 }) is none
}

// Raising the caps for one price and chance at a time would take dozens of searches.
test "hundreds of alternatives of every price, with any number of copies" {
  system = System.all_of(List.filled_by(4, job => System.any_of(List.filled_by(200, at => {
    chance = Chance.units((5 + at % 3) * 10.pow(17))
    model = Model { name: "only", chance, cost: 2.pow(at % 25), weight: 1 }
    System.component("way {job}.{at}", [model], Int.max_value(), min_copies: 0)
  }))))

  best = spares.best(system, Limits { weight: 20 }) else panic("a design fits")
  target = Chance.units(best.reliability.to_chance().units + 1)
  expect spares.cheapest(system, target, Limits { weight: 20 }) is none
}

// The lightest model of each weighs 2, and the prices seldom tie.
fn draw_parts(edit rng: random.Rng, count: Int) -> List<System> {
  max_copies = rng.choice([2, 3, Int.max_value()]) else panic("it has items")
  List.filled_by(count, at => {
    models = List.filled_by(1 + rng.below(2), grade => Model {
      name: "grade {grade}",
      chance: Chance.units((990 + 5 * grade + rng.below(5)) * 10.pow(15)),
      cost: 1000 + 500 * grade + rng.below(1000),
      weight: 2 + grade,
    })

    System.component("part {at}", models, max_copies)
  })
}

// The parts are in series, or in lines that back each other up, and may share a weightless supply.
fn draw_arrangement(edit rng: random.Rng, parts: [System]) -> System {
  model = Model { name: "supply", chance: 0.999, cost: 5000 }
  supply = System.shared("supply", System.component("supply", [model], 2))
  supplies = List.filled(rng.below(2), supply)
  count = 1 + rng.below(3)
  lines = parts.chunks(parts.size / count).map(line => System.all_of(copy line + supplies))
  System.at_least(1 + rng.below(count), lines)
}

// The weight limit leaves room for a few spares at most, so `best` is quick. But money would buy
// one for every part, unless it goes on light frames.
fn draw_problem(edit rng: random.Rng, count: Int) -> (System, Limits) {
  parts = draw_parts(edit rng, count)
  weight = 2 * count + rng.below(6)
  match rng.below(3) {
    0 => (draw_arrangement(edit rng, parts), Limits { weight })
    1 => (
      draw_arrangement(edit rng, parts),
      Limits { cost: count * (2500 + rng.below(4000)), weight },
    )
    else => {
      some_frames = frames(1 + rng.below(20))
      cost = some_frames.size * 20_000_000 - 1
      (System.all_of(some_frames + parts), Limits { cost, weight: weight + 30_000 })
    }
  }
}

test "a target that the best design misses is given up in time" (seed: u32) {
  var rng = random.new(seed)
  (system, within) = draw_problem(edit rng, 120)
  best = spares.best(system, within) else panic("a design fits")
  nearest = best.reliability.to_chance().units + 1
  target = Chance.units(nearest + (10.pow(18) - nearest) / 4 * rng.below(4))
  expect spares.cheapest(system, target, within) is none
}

test "a target that the best design only just meets is never given up" (seed: u32) {
  var rng = random.new(seed)
  (system, within) = draw_problem(edit rng, 48)
  best = spares.best(system, within) else panic("a design fits")
  expect spares.cheapest(system, best.reliability.to_chance(), within).map(summary) == summary(best)
}
