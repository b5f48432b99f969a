import ./tests/helpers { component }

const any_number = Int.max_value()

test "the most reliable design is in reach, and a hair more isn't" {
  // These are just under the chances of 1 - 0.9^copies.
  (copies, most) = each((3, 271_000_000_000_000_000), (100, 999_973_438_601_112_412))
  pump = component("pump", 0.1, max_copies: copies)
  expect not is_out_of_reach(pump, Chance.units(most))
  expect is_out_of_reach(pump, Chance.units(most + 1))
}

test "any number of copies comes close to certainty, but only a perfect part reaches it" {
  expect not is_out_of_reach(component("pump", 0.1, max_copies: any_number), 0.999999999999999999)
  expect is_out_of_reach(component("pump", 0.1, max_copies: any_number), 1)
  expect not is_out_of_reach(component("pump", 1, max_copies: any_number), 1)
}

test "no number of copies helps a model that never works" {
  expect is_out_of_reach(component("pump", 0, max_copies: any_number), 0.000000000000000001)
  expect not is_out_of_reach(component("pump", 0, max_copies: any_number), 0)
}

test "a part's own chance is out of reach if it's in series with parts that can fail" {
  system = System.all_of([component("hull", 0.99), component("pump", 0.9, max_copies: any_number)])
  expect is_out_of_reach(system, 0.99)
  expect not is_out_of_reach(system, 0.989999999999999999)
}

test "the ceiling is in reach if the unlimited component makes no difference" {
  useless = System.all_of([component("pump", 0.9, max_copies: any_number), component("broken", 0)])
  expect not is_out_of_reach(System.any_of([component("hull", 0.99), useless]), 0.99)
}
