// Plans the spares for a weather station that nobody can visit until spring. Costs are in dollars,
// weights are in grams, and each chance is that of lasting the winter.

import spares { Limits, Model, System }

fn station() -> System {
  panel = Model { name: "panel", chance: 0.93, cost: 180, weight: 2500 }
  turbine = Model { name: "turbine", chance: 0.8, cost: 260, weight: 4000 }
  lead = Model { name: "lead-acid", chance: 0.9, cost: 70, weight: 6000 }
  lithium = Model { name: "lithium", chance: 0.97, cost: 210, weight: 1800 }
  hobby = Model { name: "hobby", chance: 0.85, cost: 40, weight: 100 }
  rugged = Model { name: "rugged", chance: 0.98, cost: 220, weight: 400 }
  probe = Model { name: "probe", chance: 0.92, cost: 30, weight: 150 }
  modem = Model { name: "modem", chance: 0.88, cost: 60, weight: 200 }
  terminal = Model { name: "terminal", chance: 0.97, cost: 400, weight: 900 }

  System.all_of([
    System.any_of([
      System.component("solar", [panel], max_copies: 3),
      System.component("wind", [turbine], max_copies: 1, min_copies: 0),
    ]),
    System.component("battery", [lead, lithium], max_copies: 3),
    System.component("logger", [hobby, rugged], max_copies: 3),
    // A reading is only trusted if two thermometers agree.
    System.component("thermometer", [probe], max_copies: 5, needed: 2),
    System.any_of([
      System.component("cellular", [modem], max_copies: 2, min_copies: 0),
      System.component("satellite", [terminal], max_copies: 1, min_copies: 0),
    ]),
  ])
}

fn main() {
  system = station()

  Console.print("The best for $1,000 and 12 kg:")
  match spares.best(system, Limits { cost: 1000, weight: 12_000 }) {
    some(design) => {
      Console.print("{design}\n\nBy subsystem:")
      names = ["power", "battery", "logger", "thermometer", "radio"]
      for at, line in design.breakdown() { Console.print("{names[at]}: {line}") }
    }
    none => Console.print("nothing fits")
  }

  Console.print("\nThe cheapest with a 99% chance:")
  match spares.cheapest(system, 0.99) {
    some(design) => Console.print("{design}")
    none => Console.print("it's out of reach")
  }

  Console.print("\nWhat more money buys, within 12 kg:")
  for cost in 500..=1500 by 250 {
    design = spares.best(system, Limits { cost, weight: 12_000 }) else continue
    Console.print("${cost}: {design.reliability.to_fixed(4)}")
  }
}
