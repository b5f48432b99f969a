import ./candidates { Candidate }
import ./parts { Fitting, Model }

test "the budget only leaps to the limit once it has been enough to try the caps" {
  model = Model { name: "only", chance: 0.5, cost: 1 }
  system = System.component("fuse", [model], Int.max_value())
  var sizes = Sizes(), budget = 1
  for _ in 0..each(0, 7) {
    sizes.raise_for([Candidate.of(Fitting.of("fuse", Model { ..model, chance: 1 }, 1))])
  }

  while next_budget(budget, system, parts.largest_load, sizes) < Int.max_value() {
    budget = next_budget(budget, system, parts.largest_load, sizes)
  }

  narrow = system.within(Load { ..parts.largest_load, cost: budget }) else panic("one copy fits")
  expect not caps.cap(narrow, sizes, Int.max_value()).is_whole
  expect budget <= 4 * (1 + sizes.batch("fuse", model))
}
