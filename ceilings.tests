fn copies_of(name: Str, chance: Chance, max_copies: Int = Int.max_value()) -> System {
  System.component(name, [Model { name: "only", chance, cost: 1 }], max_copies)
}

test "the most reliable design is in reach, and a hair more isn't" {
  // These are just under the chances of 1 - 0.9^copies.
  (copies, most) = each((3, 271_000_000_000_000_000), (100, 999_973_438_601_112_412))
  pump = copies_of("pump", 0.1, copies)
  expect not is_out_of_reach(pump, Chance.units(most))
  expect is_out_of_reach(pump, Chance.units(most + 1))
}

test "any number of copies comes close to certainty, but only a perfect part reaches it" {
  expect not is_out_of_reach(copies_of("pump", 0.1), 0.999999999999999999)
  expect is_out_of_reach(copies_of("pump", 0.1), 1)
  expect not is_out_of_reach(copies_of("pump", 1), 1)
}

test "no number of copies helps a model that never works" {
  expect is_out_of_reach(copies_of("pump", 0), 0.000000000000000001)
  expect not is_out_of_reach(copies_of("pump", 0), 0)
}

test "a part's own chance is out of reach if it's in series with parts that can fail" {
  system = System.all_of([copies_of("hull", 0.99, 1), copies_of("pump", 0.9)])
  expect is_out_of_reach(system, 0.99)
  expect not is_out_of_reach(system, 0.989999999999999999)
}

test "the ceiling is in reach if the unlimited component makes no difference" {
  useless = System.all_of([copies_of("pump", 0.9), copies_of("broken", 0, 1)])
  expect not is_out_of_reach(System.any_of([copies_of("hull", 0.99, 1), useless]), 0.99)
}
