// What many of the tests need: short ways to describe a component, and to write down an answer.
// The models in plain.tests and exactness.tests use none of it, so that they stay independent.

import spares { Chance, Design, Model, System }

// A design's cost, weight and reliability, as in "40 12 0.963072".
pub fn summary(design: Design) -> Text { "{design.cost} {design.weight} {design.reliability}" }

// A component with one model, which is named "only".
pub fn component(
  name: Str,
  chance: Chance = 0.9,
  cost: Int = 1,
  weight: Int = 0,
  max_copies: Int = 1,
  needed: Int = 1,
  min_copies: Int? = none,
) -> System {
  model = Model { name: "only", chance, cost, weight }
  System.component(name, [model], max_copies, needed, min_copies)
}

// A component with any number of copies.
pub fn unlimited(name: Str, models: [Model], min_copies: Int = 1) -> System {
  System.component(name, models, Int.max_value(), min_copies: min_copies)
}
