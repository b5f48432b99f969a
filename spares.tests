import ./tests/helpers { component, summary }

const basic = Model { name: "basic", chance: 0.9, cost: 10, weight: 4 }
const sturdy = Model { name: "sturdy", chance: 0.95, cost: 25, weight: 3 }

test "a group works if all, any or enough of its members do" {
  members = [component("a", 0.9, 10, 4), component("b", 0.8, 10, 4), component("c", 0.5, 10, 4)]
  expect trade_offs(System.all_of(members)).map(summary) == ["30 12 0.36"]
  expect trade_offs(System.any_of(members)).map(summary) == ["30 12 0.99"]
  expect trade_offs(System.at_least(2, members)).map(summary) == ["30 12 0.85"]
}

test "a component's copies may mix models" {
  found = trade_offs(System.component("pump", [basic, sturdy], 2))
  expect found.map(summary) == ["10 4 0.9", "20 8 0.99", "25 3 0.95", "35 7 0.995", "50 6 0.9975"]
  expect found[3].parts().map(part => part.model.name).sorted() == ["basic", "sturdy"]
  expect found[3].copies("pump") == 2
}

test "a design may meet a limit exactly" {
  pump = System.component("pump", [basic, sturdy], 2)
  expect trade_offs(pump, Limits { cost: 35, weight: 7 }).map(summary)
    == ["10 4 0.9", "25 3 0.95", "35 7 0.995"]
}

test "nothing fits if the cheap model is too heavy and the light one too costly" {
  pump = System.component("pump", [basic, sturdy], 2)
  expect trade_offs(pump, Limits { cost: 24, weight: 3 }).is_empty()
}

test "a total that would overflow is over the limit" {
  pump = System.component("pump", [Model { ..basic, cost: Int.max_value() }], 3)
  expect trade_offs(pump).map(summary) == ["{Int.max_value()} 4 0.9"]
}

test "the one spare goes where it helps most" {
  weak = System.component("weak", [Model { ..basic, chance: 0.7 }], 2)
  strong = System.component("strong", [basic], 2)
  design = best(System.all_of([strong, weak]), Limits { cost: 39 }) else panic("two parts fit")
  expect summary(design) == "30 12 0.819"
  expect design.copies("weak") == 2 and design.copies("strong") == 1
}

test "there's no best design if the required parts don't fit" {
  expect best(component("pump", 0.9, 10, 4), each(Limits { cost: 9 }, Limits { weight: 3 })) is none
}

test "the best design that fits may be one that never works" {
  system = System.all_of([component("a", 0.9, 10), component("b", 0.9, 10, min_copies: 0)])
  limits = Limits { cost: 10 }
  expect best(system, limits).map(design => "{design}")
    == "cost 10, weight 0, reliability 0\na: 1 x only"
  expect cheapest(system, 0.000000000000000001, limits) is none
}

test "nothing is spent on a spare that doesn't help" {
  pump = System.component("pump", [Model { ..basic, chance: 1 }], 3)
  expect best(pump, Limits {}).map(summary) == "10 4 1"
}

test "a gain that's too small for a float still counts" {
  pump = System.component("pump", [Model { ..basic, chance: 0.999999 }], 6)
  expect best(pump, Limits {}).map(design => design.reliability.to_fixed(37))
    == "0.{"9".repeat(36)}0"
}

// With 0.9 and 0.5 both work more often than with 0.99 and 0.4, but at least one works less often.
test "a pair that's worse alone is kept, if it's better with a third member" {
  first = System.component(
    "a",
    [Model { name: "even", chance: 0.9, cost: 0 }, Model { name: "skewed", chance: 0.99, cost: 1 }],
    1,
  )
  second = System.component(
    "b",
    [Model { name: "even", chance: 0.5, cost: 1 }, Model { name: "skewed", chance: 0.4, cost: 0 }],
    1,
  )

  (third, expected) = each((Chance(0), "11 4 0.45"), (Chance(1), "11 4 0.994"))
  vote = System.at_least(2, [first, second, component("c", third, 10, 4)])
  expect best(vote, Limits { cost: 11 }).map(summary) == expected
}

// In floats, 0.7 + 0.3 * 0.7 is a little under 0.91.
test "a target that's met exactly needs no more spares" {
  pump = System.component("pump", [Model { ..basic, chance: 0.7 }], 4)
  expect cheapest(pump, 0.91).map(summary) == "20 8 0.91"
  expect cheapest(pump, 0.910000000000000001).map(summary) == "30 12 0.973"
}

test "a weight limit can make a target cost more, or put it out of reach" {
  pump = System.component("pump", [basic, sturdy], 2)
  expect cheapest(pump, 0.99).map(summary) == "20 8 0.99"
  expect cheapest(pump, 0.99, Limits { weight: 6 }).map(summary) == "50 6 0.9975"
  expect cheapest(pump, 0.99, each(Limits { weight: 5 }, Limits { cost: 19 })) is none
}

test "a target of 0 is always met, and one of 1 needs a perfect part" {
  pump = System.component("pump", [basic, sturdy], 9, min_copies: 0)
  expect cheapest(pump, 0).map(summary) == "0 0 0"
  expect cheapest(pump, 1) is none
  expect cheapest(component("rock", 1, 10, 4), 1).map(summary) == "10 4 1"
}

test "the budget rises as far as the largest cost" {
  gold = Model { ..sturdy, cost: Int.max_value() }
  pump = System.component("pump", [basic, gold], 2)
  expect cheapest(pump, 0.95, Limits { weight: 4 }).map(summary) == "{Int.max_value()} 3 0.95"
  expect cheapest(pump, 0.995) is none
}

test "a design is written as a shopping list" {
  pump = System.component("pump", [sturdy, basic], 3)
  fan = System.component("fan", [Model { ..basic, cost: 99 }], 1, min_copies: 0)
  system =
    System.any_of([fan, pump, System.component("bucket", [Model { ..basic, chance: 0.5 }], 1)])
  design = best(system, Limits { cost: 55 }) else panic("a design fits")
  expect "{design}"
    == "cost 55, weight 15, reliability 0.99975\npump: 2 x basic, 1 x sturdy\nbucket: 1 x basic"
}

test "all 18 places of a chance are used" {
  close = Model { ..basic, name: "close", chance: 0.999999999999999998 }
  closer = Model { ..basic, name: "closer", chance: 0.999999999999999999 }
  design = best(System.component("pump", [close, closer], 2), Limits {}) else panic("a design fits")
  expect design.reliability.to_fixed(37) == "0.{"9".repeat(36)}0"
}

// This is the first example in README.md.
test "a cooling loop" {
  fan = Model { name: "fan", chance: 0.8, cost: 5, weight: 1 }
  system = System.all_of([
    System.component("pump", [basic, sturdy], max_copies: 3),
    System.component("fan", [fan], max_copies: 5, needed: 2),
  ])

  expect best(system, Limits { cost: 50, weight: 12 }).map(design => "{design}")
    == "cost 40, weight 12, reliability 0.963072\npump: 2 x basic\nfan: 4 x fan"
  expect cheapest(system, 0.99).map(summary) == "55 17 0.99228672"
}

// This is README.md's example of sharing.
test "a backup that doesn't need the mains" {
  pump = Model { name: "pump", chance: 0.95, cost: 20 }
  engine = Model { name: "engine", chance: 0.8, cost: 20 }
  line = Model { name: "line", chance: 0.9, cost: 0 }

  mains = System.shared("mains", System.component("mains", [line], max_copies: 1))
  system = System.any_of([
    System.all_of([System.component("duty", [pump], max_copies: 1), mains]),
    System.all_of([System.component("electric", [pump], max_copies: 1, min_copies: 0), mains]),
    System.component("diesel", [engine], max_copies: 1, min_copies: 0),
  ])

  expect best(system, Limits { cost: 40 }).map(design => "{design}")
    == "cost 40, weight 0, reliability 0.971\nduty: 1 x pump\nmains: 1 x line\ndiesel: 1 x engine"
}
