import ./parts { Model }

test "the budget only leaps to the limit once it has been enough to try the caps" {
  system = System.component("fuse", [Model { name: "only", chance: 0.5, cost: 1 }], Int.max_value())
  batch = each(4, 512)
  var budget = 1
  while next_budget(budget, system, parts.largest_load, batch) < Int.max_value() {
    budget = next_budget(budget, system, parts.largest_load, batch)
  }

  narrow = system.within(Load { ..parts.largest_load, cost: budget }) else panic("one copy fits")
  expect not caps.cap(narrow, batch, Int.max_value()).is_whole
  expect budget <= 4 * batch
}
