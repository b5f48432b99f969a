// A very large `max_copies` is how a user asks for as many copies as the limits allow.

import runtime
import sim
import spares { Chance, Design, Limits, Model, System }
import tasks
import ./helpers { summary, unlimited }

const basic = Model { name: "basic", chance: 0.9, cost: 10, weight: 1 }

test "either limit holds the copies down, however many are allowed" {
  pump = System.component("pump", [basic], each(10_000, 100_000, 1_000_000, Int.max_value()))
  limits = each(Limits { cost: 50 }, Limits { cost: 59 }, Limits { weight: 5 })
  expect spares.best(pump, limits).map(summary) == "50 5 0.99999"
  expect spares.trade_offs(pump, limits).map(design => design.copies("pump")) == [1, 2, 3, 4, 5]
}

test "it takes both limits, if one model costs nothing and another weighs nothing" {
  pump =
    unlimited("pump", [Model { ..basic, name: "in stock", cost: 0 }, Model { ..basic, weight: 0 }])
  expect spares.best(pump, Limits { cost: 20, weight: 3 }).map(summary) == "20 3 0.99999"
}

test "the copies are held down however far apart the units of cost and weight are" {
  (price, mass) = each((1, 10.pow(18)), (10.pow(18), 1), (10.pow(18), 10.pow(18)))
  in_stock = Model { ..basic, name: "in stock", cost: 0, weight: mass }
  pump = unlimited("pump", [in_stock, Model { ..basic, cost: price, weight: 0 }])
  expect spares.best(pump, Limits { cost: 2 * price, weight: 3 * mass })?.copies("pump") == 5
}

test "the largest costs, weights and limits overflow nothing" {
  pump = unlimited("pump", [Model { ..basic, cost: Int.max_value(), weight: Int.max_value() }])
  expect spares.best(pump, Limits {})?.copies("pump") == 1
}

test "what the other components need isn't there for copies" {
  hull = System.component("hull", [Model { ..basic, chance: 1, cost: 10.pow(15) }], 1)
  boat = System.all_of([hull, unlimited("pump", [basic])])
  expect spares.best(boat, Limits { cost: 10.pow(15) + 30 })?.copies("pump") == 3
}

test "a target holds the copies down, with no limits at all" {
  pump = System.component("pump", [basic], each(10_000, 100_000, 1_000_000, Int.max_value()))
  expect spares.cheapest(pump, 0.9999).map(summary) == "40 4 0.9999"
  expect spares.cheapest(pump, 0.999999999999999999)?.cost == 180
  expect spares.cheapest(pump, 1) is none
}

test "a part with no spares caps what any number of other copies can reach" {
  boat = System.all_of([System.component("hull", [basic], 1), unlimited("pump", [basic])])
  expect spares.cheapest(boat, 0.8999).map(summary) == "50 5 0.89991"
  expect spares.cheapest(boat, each(Chance(0.9), Chance(0.91))) is none
}

test "copies that cost nothing are held down by their weight" {
  pump = unlimited("pump", [Model { ..basic, cost: 0 }])
  expect spares.cheapest(pump, 0.99, Limits { weight: 5 }).map(summary) == "0 5 0.99999"
}

test "a target that the limits rule out is given up, even if it needs a billion copies" {
  pump = unlimited("pump", [Model { ..basic, chance: 0.000000001 }])
  expect spares.cheapest(pump, 0.5, each(Limits { cost: 50 }, Limits { weight: 5 })) is none
}

test "with no limit either, the best design is too large to list" {
  pump = unlimited("pump", [basic])
  sim.allow_panics(1)
  expect tasks.isolated(() => spares.best(pump, Limits {}).map(summary)) fails _
  expect runtime.last_stop() is some(stop) and stop.message.contains("over a million copies")
}

// The budget for two engines would buy millions of fuses.
test "copies of a cheap part don't hold up a target that needs a dear one" {
  engine = System.component("engine", [Model { ..basic, cost: 2_000_000 }], 3)
  fuse = unlimited("fuse", [Model { ..basic, chance: 0.99, cost: 1 }])
  boat = System.all_of([engine, fuse])
  expect spares.cheapest(boat, 0.95).map(summary) == "4000001 3 0.9801"

  // Two engines work with a chance of just 0.99, so no number of fuses makes up for the third.
  expect spares.cheapest(boat, 0.99).map(summary) == "6000002 5 0.9989001"
}

test "a target that only the weight limit rules out is given up, even if copies weigh nothing" {
  hulls = [Model { ..basic, chance: 0.5 }, Model { ..basic, name: "steel", weight: 100 }]
  pump = unlimited("pump", [Model { ..basic, weight: 0 }])
  boat = System.all_of([System.component("hull", hulls, 1), pump])
  expect spares.cheapest(boat, each(Chance(0.5), Chance(0.8)), Limits { weight: 10 }) is none
}

test "with no weight limit, the cheapest design has too many copies that cost nothing" {
  pump = unlimited("pump", [basic, Model { ..basic, name: "in stock", cost: 0 }])
  sim.allow_panics(1)
  expect tasks.isolated(() => spares.cheapest(pump, 0.99).map(summary)) fails _
  expect runtime.last_stop() is some(stop) and stop.message.contains("over a million copies")
}

// The answer has 21 copies of b, and a few of each other component. Their prices are far apart, so
// the test would be slow if the search gave them all room for as many as b.
test "one model that takes dozens of copies doesn't have all the others try as many" {
  set_time_limit(120s)
  system = System.all_of([
    priced("a", [(0.5, 0, 2), (0, 1000, 0), (0.8, 6_000_000_000, 0)]),
    priced("b", [(0.5, 3, 0), (0, 1_000_000, 1), (0.99, 5_000_000, 0)]),
    System.all_of([
      priced("c", [(0.75, 3000, 0)], 0),
      priced("d", [(0.8, 3_000_000_000, 2), (0.8, 6_000_000_000, 0), (0, 4_000_000, 2)], 0),
    ]),
    priced("e", [(0.64, 2, 0), (0.5, 0, 3), (0.99, 4000, 3)], 0),
  ])

  design = spares.cheapest(system, 0.99, Limits { weight: 11 }) else panic("it's in reach")
  expect summary(design) == "27000024093 10 0.990000202622201095" and design.copies("b") == 21
}

fn two_pumps_on(supply: System) -> System {
  shared = System.shared("supply", supply)
  System.any_of([
    System.all_of([unlimited("left", [Model { ..basic, weight: 0 }]), shared]),
    System.all_of([unlimited("right", [Model { ..basic, cost: 11, weight: 0 }]), shared]),
  ])
}

test "a shared thing may have any number of copies too" {
  system = two_pumps_on(unlimited("supply", [basic]))
  expect spares.best(system, Limits { cost: 41 }).map(summary) == "41 2 0.9801"
  expect spares.cheapest(system, 0.9999).map(summary) == "101 5 0.9999800001"
  expect spares.cheapest(system, 1) is none
}

test "a target is given up if the weight limit keeps a shared thing from reaching it" {
  system = two_pumps_on(unlimited("supply", [basic]))
  expect spares.cheapest(system, each(Chance(0.99), Chance(0.995)), Limits { weight: 2 }) is none
}

test "copies of cheap pumps don't hold up a target that needs a dear supply" {
  system = two_pumps_on(System.component("supply", [Model { ..basic, cost: 2_000_000 }], 3))
  expect spares.cheapest(system, 0.99).map(summary) == "6000031 3 0.998001"
  expect spares.cheapest(system, 0.999) is none
}

// The three names are always up or down together. The test would run out of time if the search kept
// designs for the outages in which they differ.
test "one supply under three shared names is searched as one" {
  first = System.shared("first", priced("a", [(0.8, 6, 1), (0.9, 1, 0)]))
  second = System.shared("second", first)
  third = System.shared("third", second)
  backup = System.any_of([priced("d", [(0.64, 2, 2), (0, 4, 3)]), third])
  system = System.at_least(2, [
    System.at_least(3, [
      third,
      second,
      priced("b", [(0.64, 3, 0)], 0),
      priced("c", [(0.5, 2, 0)], 0),
    ]),
    first,
    System.at_least(2, [backup, priced("e", [(0.9, 1, 5), (0.64, 1, 2)]), first, second]),
    priced("f", [(1, 2, 4)]),
    third,
  ])

  design = spares.best(system, Limits { cost: 39 }) else panic("a design fits")
  expect summary(design) == "39 11 0.999999999999999999" and design.copies("a") == 34
  expect spares.cheapest(system, 1) is none
}

// Each row is a model's chance, cost and weight.
fn priced(name: Str, rows: [(Chance, Int, Int)], min_copies: Int = 1) -> System {
  var models = List<Model>()
  for at, (chance, cost, weight) in rows {
    models.push(Model { name: "m{at}", chance, cost, weight })
  }

  unlimited(name, models, min_copies)
}
