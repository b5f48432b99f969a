// Targets for systems that have a part that never fails, and many alternatives.

import random
import spares { Chance, Design, Limits, Model, System }
import ./helpers { summary }

fn frame(max_copies: Int, cost: Int = 100) -> System {
  System.component("frame", [Model { name: "frame", chance: 1, cost }], max_copies)
}

fn radios(count: Int, chance: Chance, max_copies: Int) -> System {
  System.any_of(List.filled_by(count, at => {
    model = Model { name: "radio", chance, cost: 100 + at }
    System.component("radio {at}", [model], max_copies, min_copies: 0)
  }))
}

test "a perfect frame, and any of many radios" {
  system = System.all_of([frame(1), radios(each(31, 70), 0.5, 20)])
  design = spares.cheapest(system, 0.99999) else panic("it's in reach")
  expect summary(design) == "1800 0 0.99999237060546875" and design.copies("radio 0") == 17
}

test "any number of perfect frames, and any of six radios" {
  system = System.all_of([frame(Int.max_value()), radios(6, 0.3, Int.max_value())])
  design = spares.cheapest(system, 0.999999) else panic("it's in reach")
  expect summary(design) == "4000 0 0.99999909045631987"
  expect design.copies("frame") == 1 and design.copies("radio 0") == 39
}

test "a perfect frame, a dear engine and a lamp with 18 models" {
  lamps = List.filled_by(18, at => Model { name: "m{at}", chance: 0.9, cost: 100 + at })
  system = System.all_of([
    frame(Int.max_value(), cost: 1),
    System.component("engine", [Model { name: "engine", chance: 0.9, cost: 2_000_000 }], 8),
    System.component("lamp", lamps, Int.max_value()),
  ])

  expect spares.cheapest(system, 0.9999989).map(design => "{design}")
    == "cost 12000701, weight 0, reliability 0.9999989000001\nframe: 1 x frame\nengine: 6 x engine\nlamp: 7 x m0"
}

// Dozens of like ways to do one job: models of a component, components, or pairs of components.
fn draw_alternatives(edit rng: random.Rng, max_copies: Int) -> System {
  models = List.filled_by(20 + rng.below(30), at => {
    chance = Chance.units((50 + rng.below(4)) * 10.pow(16))
    Model { name: "m{at}", chance, cost: 100 + rng.below(40) }
  })

  style = rng.below(3)
  if style == 0 { return System.component("radio", models, max_copies) }

  System.any_of(models.map(model => {
    radio = System.component("radio {model.name}", [model], max_copies, min_copies: 0)
    perfect = Model { ..model, chance: 1 }
    mast = System.component("mast {model.name}", [perfect], max_copies, min_copies: 0)
    if style == 1 { radio } else { System.all_of([radio, mast]) }
  }))
}

// `cheapest` is checked against `trade_offs`, which uses no perfect backups (see caps.stet). The
// answer's cost holds its copies down.
test "parts that never fail don't get in the way of a target, among any alternatives" (seed: u32) {
  var rng = random.new(seed)
  max_copies = each(25, Int.max_value())
  models = [
    Model { name: "perfect", chance: 1, cost: 80 + rng.below(200) },
    Model { name: "plain", chance: 0.9, cost: 50 + rng.below(200) },
  ]

  var members: List<System> = [
    System.component("frame", models[..1 + rng.below(2)], max_copies, needed: 1 + rng.below(2)),
    draw_alternatives(edit rng, max_copies),
  ]

  rng.shuffle(edit members)
  system = System.all_of(members)
  target = Chance.units(10.pow(18) - 10.pow(13 + rng.below(3)))
  design = spares.cheapest(system, target) else panic("it's in reach")
  enough = spares.trade_offs(system, Limits { cost: design.cost })
    .filter(it => it.reliability.reaches(target))
  expect enough.map(summary) == [summary(design)]
}
