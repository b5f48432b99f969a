// Limits that only hold a component's copies down together, through the models of other components.

import spares { Design, Limits, Model, System }
import ./helpers { summary, unlimited }

const lead = Model { name: "lead", chance: 0.95, cost: 500_000, weight: 30_000 }
const lithium = Model { name: "lithium", chance: 0.95, cost: 2_000_000, weight: 8000 }
const fuse = Model { name: "fuse", chance: 0.9, cost: 1 }

fn battery(name: Str = "battery") -> System { System.component(name, [lead, lithium], 1) }

test "the weight limit rules out the cheap battery, and the other leaves money for five fuses" {
  system = System.all_of([battery(), unlimited("fuse", [fuse])])
  limits = Limits { cost: 2_000_005, weight: 10_000 }
  expect spares.best(system, limits).map(summary) == "2000005 8000 0.9499905"
  expect spares.trade_offs(system, limits).map(summary) == [
    "2000001 8000 0.855",
    "2000002 8000 0.9405",
    "2000003 8000 0.94905",
    "2000004 8000 0.949905",
    "2000005 8000 0.9499905",
  ]
}

test "nothing fits if one battery is too heavy and the other too dear" {
  system = System.all_of([battery(), unlimited("fuse", [fuse])])
  limits = Limits { cost: 1_900_000, weight: 10_000 }
  expect spares.best(system, limits) is none and spares.trade_offs(system, limits).is_empty()
}

test "no time goes on the thousands of fuses that the heavy battery would leave money for" {
  models = [Model { ..lead, cost: 20_000 }, Model { ..lithium, cost: 90_000 }]
  system = System.all_of([
    System.component("battery", models, 1),
    unlimited("fuse", [Model { ..fuse, cost: 10 }]),
  ])
  expect spares.best(system, Limits { cost: 90_050, weight: 10_000 }).map(summary)
    == "90050 8000 0.9499905"
}

test "the limits may only rule out two models together" {
  system = System.all_of([battery("first"), battery("second"), unlimited("fuse", [fuse])])
  expect spares.best(system, Limits { cost: 2_500_005, weight: 40_000 }).map(summary)
    == "2500005 38000 0.902490975"
}

// The fuse costs nothing, and the light battery would leave weight for millions.
fn on_a_shared_battery() -> System {
  models = [
    Model { ..lead, cost: 500, weight: 3_000_000 },
    Model { ..lithium, cost: 2000, weight: 800_000 },
  ]

  shared = System.shared("battery", System.component("battery", models, 1))
  pump = Model { name: "pump", chance: 0.9, cost: 10 }
  System.all_of([
    unlimited("fuse", [Model { ..fuse, cost: 0, weight: 1 }]),
    System.any_of([
      System.all_of([System.component("left", [pump], 1), shared]),
      System.all_of([System.component("right", [pump], 1), shared]),
    ]),
  ])
}

test "the cost limit rules out the light model of a shared battery" {
  expect spares.best(on_a_shared_battery(), Limits { cost: 1000, weight: 3_000_003 }).map(summary)
    == "520 3000003 0.9395595"
}

test "a target that the heavy battery reaches gets no more free fuses than that leaves room for" {
  limits = Limits { cost: each(1000, Int.max_value()), weight: 3_000_003 }
  expect spares.cheapest(on_a_shared_battery(), 0.93, limits).map(summary)
    == "520 3000003 0.9395595"
}

test "nor does it if the light battery is only a little dearer than the answer" {
  models = [
    Model { ..lead, cost: 500, weight: 3_000_000 },
    Model { ..lithium, cost: 501, weight: 800_000 },
  ]

  system = System.all_of([
    System.component("battery", models, 1),
    System.component("pump", [Model { ..fuse, cost: 10 }], Int.max_value()),
    unlimited("fuse", [Model { ..fuse, cost: 0, weight: 1 }]),
  ])

  expect spares.cheapest(system, 0.945, Limits { weight: 3_000_003 }).map(summary)
    == "530 3000003 0.94810095"
}

test "a target that both limits rule out is given up, even if it needs a billion fuses" {
  system = System.all_of([battery(), unlimited("fuse", [Model { ..fuse, chance: 0.000000001 }])])
  expect spares.cheapest(system, 0.5, Limits { cost: 2_000_005, weight: 10_000 }) is none
}

test "no time goes on thousands of a weak model that the weight limit rules out" {
  weak = Model { name: "weak", chance: 0.0001, cost: 1, weight: 100 }
  pump = System.component("pump", [weak, Model { ..fuse, cost: 200_000 }], Int.max_value())
  expect spares.cheapest(pump, 0.99, Limits { weight: 5000 }).map(summary) == "400000 0 0.99"
}

// The models trade cost for weight in a billion ways, none of which is better than another.
test "an easy target is met at once, however many ways the two limits could be shared out" {
  system = System.all_of(
    List.filled_by(
      30,
      at => System.component(
        "part {at}",
        [
          Model { name: "heavy", chance: 0.99, cost: 1, weight: 1 + 2.pow(at) },
          Model { name: "dear", chance: 0.99, cost: 1 + 2.pow(at), weight: 1 },
        ],
        Int.max_value(),
      ),
    )
  )

  limits = Limits { cost: 2.pow(31), weight: 2.pow(31) }
  expect spares.cheapest(system, 0.5, limits)?.cost == 30
}
