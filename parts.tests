fn with_chance(chance: Chance) -> Model { Model { name: "pump", chance, cost: 1 } }

expect common_denominator([with_chance(0.9), with_chance(0.875)]) == 40
expect common_denominator([with_chance(0), with_chance(1)]) == 1

test "a fitting keeps its model's chance exactly" (a: Chance, b: Chance) {
  models = [with_chance(a), with_chance(b)]
  fitting = Fitting.of("pump", models[0], common_denominator(models))
  expect i128(fitting.ways) * certain == i128(a.units) * fitting.outcomes
}

test "a sum may reach its room, but not pass it or overflow" {
  one = Load { cost: 1, weight: 1 }
  two = Load { cost: 2, weight: 2 }
  expect one.plus_within(one, two) == two
  expect one.plus_within(one, each(Load { ..two, cost: 1 }, Load { ..two, weight: 1 })) is none
  expect largest_load.plus_within(one, largest_load) is none
}
