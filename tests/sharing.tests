// Systems whose branches lean on the same things.

import spares { Chance, Design, Limits, Model, System }
import ./helpers { component, summary }

fn two_pumps() -> System {
  supply = System.shared("supply", component("supply", 0.9, 30, 5, max_copies: 2))
  System.any_of([
    System.all_of([component("left", 0.9, 10, 1, max_copies: 2), supply]),
    System.all_of([component("right", 0.8, 10, 1, max_copies: 2), supply]),
  ])
}

test "one supply for two pumps is paid for and weighed once" {
  design = spares.best(two_pumps(), Limits { cost: 50, weight: 7 }) else panic("a design fits")
  expect summary(design) == "50 7 0.882" and design.copies("supply") == 1
  expect spares.best(two_pumps(), each(Limits { cost: 49 }, Limits { weight: 6 })) is none
}

test "a shared thing's parts are listed and printed once, where it first appears" {
  limits = Limits { cost: 50, weight: 7 }
  found = each(
    spares.best(two_pumps(), limits),
    spares.cheapest(two_pumps(), 0.88),
    spares.trade_offs(two_pumps()).first(),
  )

  design = found else panic("a design fits")
  expect design.parts().map(it => it.component) == ["left", "supply", "right"]
  expect "{design}"
    == "cost 50, weight 7, reliability 0.882\nleft: 1 x only\nsupply: 1 x only\nright: 1 x only"
}

test "a supply's copies are chosen along with the rest" {
  rich = spares.best(two_pumps(), Limits { cost: 80 }) else panic("a design fits")
  expect summary(rich) == "80 12 0.9702" and rich.copies("supply") == 2

  light = spares.best(two_pumps(), Limits { cost: 80, weight: 11 }) else panic("a design fits")
  expect summary(light) == "70 9 0.89964"
    and light.copies("left") == 2
    and light.copies("right") == 2
  expect spares.trade_offs(two_pumps()).map(summary) == [
    "50 7 0.882", "60 8 0.8982", "70 9 0.89964", "80 12 0.9702", "90 13 0.98802", "100 14 0.989604",
  ]
}

fn with_backup(diesel_cost: Int) -> System {
  mains = System.shared("mains", component("mains", 0.9, 0))
  electric = System.all_of([component("electric", 0.95, 20, min_copies: 0), mains])
  backup = System.any_of([electric, component("diesel", 0.8, diesel_cost, min_copies: 0)])
  System.any_of([System.all_of([component("duty", 0.95, 20), mains]), backup])
}

test "the weaker backup is the better one, if it doesn't lean on the mains" {
  design = spares.best(with_backup(20), Limits { cost: 40 }) else panic("a design fits")
  expect summary(design) == "40 0 0.971"
  expect design.parts().map(it => it.component) == ["duty", "mains", "diesel"]
  expect spares.best(with_backup(21), Limits { cost: 40 }).map(summary) == "40 0 0.89775"
  expect spares.best(with_backup(20), Limits { cost: 60 }).map(summary) == "60 0 0.97955"
}

fn with_a_generator(min_copies: Int) -> System {
  generator = System.shared("generator", component("generator", 0.9, 500, min_copies: min_copies))
  backup = System.all_of([component("backup", 0.95, 20, min_copies: 0), generator])
  System.any_of([component("main", 0.95, 20, max_copies: 2), backup])
}

test "a shared thing is bought even if all that relies on it is left out" {
  expect spares.best(with_a_generator(min_copies: 1), Limits { cost: 40 }) is none
  expect spares.best(with_a_generator(min_copies: 1), Limits { cost: 540 }).map(it => "{it}")
    == "cost 540, weight 0, reliability 0.9975\nmain: 2 x only\ngenerator: 1 x only"
}

test "a shared thing is left out if its own description allows that" {
  limits = Limits { cost: each(40, 540) }
  expect spares.best(with_a_generator(min_copies: 0), limits).map(summary) == "40 0 0.9975"
}

test "names that only differ in case are different things" {
  system = System.all_of([
    System.shared("Bus", component("Pump", 0.9, 10, 1)),
    System.shared("bus", component("pump", 0.8, 10, 1, max_copies: 2)),
  ])

  design = spares.best(system, Limits {}) else panic("there are no limits")
  expect summary(design) == "30 3 0.864"
  expect ["Pump", "pump", "bus", "fan"].map(name => design.copies(name)) == [1, 2, 0, 0]
}

fn link(name: Str, cost: Int) -> System {
  System.shared(name, component(name, 0.9, cost, max_copies: 2))
}

test "a bridge" {
  (a, b, c, d, e) = (link("a", 10), link("b", 11), link("c", 12), link("d", 13), link("e", 5))
  bridge = System.any_of([
    System.all_of([a, c]),
    System.all_of([b, d]),
    System.all_of([a, e, d]),
    System.all_of([b, e, c]),
  ])

  expect spares.best(bridge, Limits { cost: 51 }).map(summary) == "51 0 0.97848"
  better = spares.best(bridge, Limits { cost: 61 }) else panic("a design fits")
  expect summary(better) == "61 0 0.988038" and better.copies("a") == 2
  enough = spares.cheapest(bridge, 0.99) else panic("it's in reach")
  expect summary(enough) == "73 0 0.9978228" and enough.copies("a") == 2 and enough.copies("c") == 2
}

test "two out of three, with any number of copies" {
  supply = System.shared("supply", component("supply", 0.95, 30))
  vote = System.at_least(2, [
    System.all_of([component("x", 0.9, 10, max_copies: Int.max_value()), supply]),
    System.all_of([component("y", 0.9, 11, max_copies: Int.max_value()), supply]),
    component("z", 0.9, 12, max_copies: Int.max_value()),
  ])

  expect spares.best(vote, Limits { cost: 63 }).map(summary) == "63 0 0.9234"
  design = spares.cheapest(vote, 0.949) else panic("it's in reach")
  expect summary(design) == "96 0 0.9497169" and ["x", "y", "z"].all(it => design.copies(it) == 2)
  expect spares.cheapest(vote, 0.95) is none
}

fn bus(name: Str, diesel_cost: Int, diesel_weight: Int) -> System {
  grid = System.shared("grid", component("grid", 0.95, 0))
  diesel = component("diesel {name}", 0.9, diesel_cost, diesel_weight, min_copies: 0)
  breaker = component("breaker {name}", 0.99, 40, 2, max_copies: 2)
  System.shared("bus {name}", System.all_of([breaker, System.any_of([grid, diesel])]))
}

fn unit(name: Str, stage: Int, extra_cost: Int) -> System {
  basic = Model { name: "basic", chance: 0.9, cost: 20 + 7 * stage + extra_cost, weight: 3 }
  sturdy = Model { name: "sturdy", chance: 0.97, cost: 50 + 9 * stage + extra_cost, weight: 2 }
  System.component("unit {name}{stage}", [basic, sturdy], 2, min_copies: 0)
}

fn plant() -> System {
  var stages = List<System>()
  for stage in 1..=4 {
    stages.push(System.any_of([
      System.all_of([unit("A", stage, 0), bus("A", 300, 50)]),
      System.all_of([unit("B", stage, 1), bus("B", 340, 30)]),
    ]))
  }

  System.all_of(stages)
}

fn exact_summary(design: Design) -> Text {
  "{design.cost} {design.weight} {design.reliability.to_fixed(60).without_trailing_zeros()}"
}

const plant_limits = Limits { cost: 900, weight: 80 }

test "the best plant on two buses" {
  expect spares.best(plant(), plant_limits).map(exact_summary) == "890 79 0.986574881156481416745"
}

test "the cheapest plant on two buses" {
  expect spares.cheapest(plant(), 0.98, plant_limits).map(exact_summary)
    == "856 80 0.98450120759985183915"
}

test "a target that no plant within the limits reaches" {
  expect spares.cheapest(plant(), 0.99, plant_limits) is none
}

test "eight shared things" {
  var things = List<System>()
  for at in 1..=8 {
    things.push(System.shared("s{at}", component("s{at}", 0.9, 1)))
  }

  system = System.any_of([System.all_of(things), System.all_of(things)])
  expect spares.best(system, Limits { cost: 8 }).map(summary) == "8 0 0.43046721"

  things.push(System.shared("s9", component("s9", 0.9, 1)))
  expect System.all_of(things) fails :too_many_shared("s9")
}
