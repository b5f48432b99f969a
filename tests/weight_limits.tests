// Targets that a weight limit puts out of reach, or only just allows.

import spares { Chance, Design, Limits, Model, System }

fn summary(design: Design) -> Text { "{design.cost} {design.weight} {design.reliability}" }

fn part(i: Int, max_copies: Int) -> System {
  models = [
    Model { name: "a", chance: 0.99, cost: 1000 + 37 * i % 400, weight: 500 + 53 * i % 200 },
    Model { name: "b", chance: 0.995, cost: 1500 + 71 * i % 400, weight: 450 + 29 * i % 200 },
    Model { name: "c", chance: 0.998, cost: 2000 + 13 * i % 400, weight: 400 + 41 * i % 200 },
  ]

  System.component("part {i}", models, max_copies)
}

fn sixty_parts() -> System {
  max_copies = each(3, Int.max_value())
  System.all_of(List.filled_by(60, i => part(i, max_copies)))
}

const limits = Limits { weight: 30_000 }

test "sixty parts, and a target that's far out of reach" {
  expect spares.cheapest(sixty_parts(), each(Chance(0.99), Chance(0.9)), limits) is none
}

test "sixty parts, and a target that the best design just meets" {
  set_time_limit(120s)
  system = sixty_parts()
  expected = "131410 29770 0.886813870546916068"
  expect spares.best(system, limits).map(summary) == expected
  expect spares.cheapest(system, 0.886813870546916068, limits).map(summary) == expected
}

test "sixty parts, and a target that the best design just misses" {
  expect spares.cheapest(sixty_parts(), 0.886813870546916069, limits) is none
}

test "sixty parts, and a target that's in reach" {
  set_time_limit(120s)
  expect spares.cheapest(sixty_parts(), 0.87, limits).map(summary)
    == "126725 29993 0.870017517142329072"
}

test "sixty parts, and a cost limit that makes no difference" {
  expect spares.cheapest(sixty_parts(), 0.99, Limits { ..limits, cost: 200_000 }) is none
}

test "sixty parts, and a target that it takes both limits to rule out" {
  set_time_limit(120s)
  expect spares.cheapest(sixty_parts(), 0.87, Limits { ..limits, cost: 126_724 }) is none
}

fn two_lines() -> System {
  model = Model { name: "supply", chance: 0.99, cost: 5000 }
  supply = System.shared("supply", System.component("supply", [model], 2))
  System.any_of([0, 30].map(first => {
    System.all_of(List.filled_by(30, i => part(first + i, 3)) + [supply])
  }))
}

test "the best design for two lines on one supply" {
  set_time_limit(120s)
  expect spares.best(two_lines(), Limits { weight: 29_500 })?.reliability.to_chance()
    == 0.996008876290704149
}

test "two lines on one supply, and a target that's out of reach" {
  expect spares.cheapest(two_lines(), 0.999, Limits { weight: 29_500 }) is none
}

fn links(count: Int) -> List<System> {
  List.filled_by(count, at => {
    model = Model { name: "link", chance: if at < 3 { 0.9 } else { 0.9999 }, cost: 1, weight: 1 }
    System.component("link {at}", [model], 2)
  })
}

test "a long chain needs a spare for each of its three weak links" {
  chain = System.all_of(links(1000))
  expect spares.cheapest(chain, 0.85, Limits { weight: 1002 }) is none

  design = spares.cheapest(chain, 0.85, Limits { weight: 1003 }) else panic("it's in reach")
  expect summary(design) == "1003 1003 0.87822189200878797"
  expect [0, 1, 2].all(at => design.copies("link {at}") == 2)
}

// Money would make up for any one of the heavy frames, and so leave weight for every spare.
test "a long chain, on frames whose light models are each affordable, but not all together" {
  frames = List.filled_by(20, at => {
    heavy = Model { name: "heavy", chance: 1, cost: 0, weight: 30_000 }
    light = Model { name: "light", chance: 1, cost: 200_000 }
    System.component("frame {at}", [heavy, light], 1)
  })

  system = System.all_of(frames + links(2000))
  expect spares.cheapest(system, 0.9, Limits { cost: 3_900_000, weight: 32_010 }) is none
}
