// Targets for systems with a part whose price would buy thousands of each of the others.

import random
import spares { Chance, Design, Limits, Model, System }
import ./helpers { component, summary, unlimited }

const engine = Model { name: "engine", chance: 0.9, cost: 20_000, weight: 5000 }

fn small_parts(count: Int, max_copies: Int) -> List<System> {
  List.filled_by(
    count,
    at => System.component(
      "part {at}",
      [
        Model { name: "a", chance: 0.9, cost: 10 + at, weight: 80 - 3 * at },
        Model { name: "b", chance: 0.95, cost: 20 + 2 * at, weight: 55 + at },
        Model { name: "c", chance: 0.98, cost: 35 + at, weight: 30 + 2 * at },
      ],
      max_copies,
    ),
  )
}

fn with_an_engine(members: [System]) -> System {
  System.all_of([System.component("engine", [engine], 3)] + members)
}

test "an engine and six small parts" {
  system = with_an_engine(small_parts(6, each(4, 10, 20, 100, Int.max_value())))
  design = spares.cheapest(system, 0.98) else panic("it's in reach")
  expect summary(design) == "40225 11305 0.98407483021484406"
  expect design.parts().map(it => it.model.name)
    == List<Text>.filled(2, "engine") + List<Text>.filled(18, "a")
}

test "an engine and eight small parts" {
  system = with_an_engine(small_parts(8, each(20, Int.max_value())))
  limits = each(Limits {}, Limits { cost: 50_000, weight: 12_000 })
  expect spares.cheapest(system, 0.98, limits).map(summary) == "40324 11668 0.982107664629244587"
}

test "an engine and twenty small parts" {
  system = with_an_engine(small_parts(20, each(4, Int.max_value())))
  expect spares.cheapest(system, 0.98).map(it => "{it.cost} {it.weight}") == "41335 13805"
}

test "an engine and small parts that need six copies each" {
  system = with_an_engine(small_parts(8, each(7, Int.max_value())))
  expect spares.cheapest(system, 0.98999).map(it => "{it.cost} {it.weight}") == "40648 13336"
}

// These answers are those of a search with no forecast.
test "an engine and small parts, when the weight limit rules out the cheapest design" {
  system = with_an_engine(small_parts(8, Int.max_value()))
  (weight, expected) = each((11_200, "40393 11198"), (10_700, "40513 10700"), (10_500, "none"))
  found = spares.cheapest(system, 0.98, Limits { weight })
  expect (found.map(it => "{it.cost} {it.weight}") else "none") == expected
}

test "no small parts make up for a third engine, if two only just meet the target" {
  system = with_an_engine(small_parts(8, Int.max_value()))
  expect spares.cheapest(system, 0.99).map(summary) == "60324 16668 0.991035916125874083"
}

test "small parts on two dear supplies" {
  supplies = ["a", "b"].map(name => System.shared(name, System.component(name, [engine], 3)))
  units = small_parts(8, Int.max_value())
  system = System.all_of(List.filled_by(4, stage => System.any_of([
    System.all_of([units[stage], supplies[0]]),
    System.all_of([units[stage + 4], supplies[1]]),
  ])))

  design = spares.cheapest(system, 0.998) else panic("it's in reach")
  expect design.copies("a") + design.copies("b") == 3
  expect summary(design) == "60262 16414 0.998214318228695436"
}

test "an engine, a pump and a fuse, on three scales of price" {
  system = System.all_of([
    component("engine", 0.9, 2_000_000, 500, max_copies: 3),
    unlimited("pump", [
      Model { name: "plain", chance: 0.9, cost: 2000, weight: 40 },
      Model { name: "light", chance: 0.95, cost: 3000, weight: 10 },
    ]),
    component("fuse", 0.8, 2, 1, max_copies: Int.max_value()),
  ])

  expect spares.cheapest(system, 0.98).map(design => "{design}") == """
    cost 4004012, weight 1086, reliability 0.9800372736
    engine: 2 x only
    pump: 2 x plain
    fuse: 6 x only
    """
  expect spares.cheapest(system, 0.98, Limits { weight: 1024 }).map(design => "{design}") == """
    cost 4006008, weight 1024, reliability 0.98594496
    engine: 2 x only
    pump: 2 x light
    fuse: 4 x only
    """
  expect spares.cheapest(system, 0.98, Limits { weight: 1023 }) is none
}

test "a cheap model that almost never works is only bought to make up a hair" {
  poor = Model { name: "poor", chance: 0.000001, cost: 1 }
  good = Model { name: "good", chance: 0.9, cost: 20_000 }
  pump = System.component("pump", [poor, good], 20)
  expect spares.cheapest(pump, 0.99).map(design => "{design}")
    == "cost 40000, weight 0, reliability 0.99\npump: 2 x good"
  expect spares.cheapest(pump, 0.9900001).map(design => "{design}")
    == "cost 40011, weight 0, reliability 0.990000109999450001\npump: 2 x good, 11 x poor"
}

// One of several ways for the system to need dear parts.
fn draw_dear(edit rng: random.Rng, scale: Int) -> System {
  models = List.filled_by(2, at => Model {
    ..engine,
    cost: 10.pow(4 + rng.below(5)) * (at + 1),
    weight: rng.below(5000) * scale,
  })

  main = System.component("main", models[..1], 4)
  backup = System.component("backup", models[1..], 4, min_copies: 0)
  fuel = System.shared("fuel", System.component("fuel", models[..1], 4))
  match rng.below(4) {
    0 => main
    1 => System.any_of([main, backup])
    2 => System.at_least(2, [main, backup, fuel])
    else => System.any_of([System.all_of([main, fuel]), System.all_of([backup, fuel])])
  }
}

// Twelve small parts in nested groups, and dear ones anywhere among them. Each weight is multiplied
// by `scale`.
fn draw_system(seed: u32, scale: Int) -> System {
  var rng = random.new(seed)
  max_copies = rng.choice([6, 20, Int.max_value()]) else panic("it has items")
  var members = List.filled_by(12, at => {
    models = List.filled_by(3, grade => Model {
      name: "grade {grade}",
      chance: Chance.units((88 + 4 * grade + rng.below(3)) * 10.pow(16)),
      cost: 10 + 12 * grade + rng.below(12),
      weight: (80 - 25 * grade + rng.below(20)) * scale,
    })

    System.component("part {at}", models, max_copies)
  })

  members.insert(rng.below(13), draw_dear(edit rng, scale))
  for _ in 0..rng.below(4) {
    inner = members.split_off(members.size - 2 - rng.below(3))
    members.insert(rng.below(members.size), System.all_of(inner))
  }

  System.all_of(members)
}

// With no weight limit, weights only break ties. No test could wait for all that they leave
// undominated.
test "the cheapest design is found in time, whatever the dear parts are and wherever" (seed: u32) {
  target = if seed % 2 == 0 { Chance(0.97) } else { Chance(0.99) }
  found = spares.cheapest(draw_system(seed, scale: 1), target)
  weightless = spares.cheapest(draw_system(seed, scale: 0), target)
  expect found.map(it => "{it.cost} {it.reliability}")
    == weightless.map(it => "{it.cost} {it.reliability}")
}
