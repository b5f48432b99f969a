// The usual benchmark for this problem: Fyffe, Hines and Lee's 14 components in series (1968), with
// Nakagawa and Miyazaki's weight limits (1981), and up to eight copies in any mix of models.

import spares { Chance, Limits, Model, System }

// Each model is its chance as a percentage, its cost and its weight.
const catalog: List<List<(Int, Int, Int)>> = [
  [(90, 1, 3), (93, 1, 4), (91, 2, 2), (95, 2, 5)],
  [(95, 2, 8), (94, 1, 10), (93, 1, 9)],
  [(85, 2, 7), (90, 3, 5), (87, 1, 6), (92, 4, 4)],
  [(83, 3, 5), (87, 4, 6), (85, 5, 4)],
  [(94, 2, 4), (93, 2, 3), (95, 3, 5)],
  [(99, 3, 5), (98, 3, 4), (97, 2, 5), (96, 2, 4)],
  [(91, 4, 7), (92, 4, 8), (94, 5, 9)],
  [(81, 3, 4), (90, 5, 7), (91, 6, 6)],
  [(97, 2, 8), (99, 3, 9), (96, 4, 7), (91, 3, 8)],
  [(83, 4, 6), (85, 4, 5), (90, 5, 6)],
  [(94, 3, 5), (95, 4, 6), (96, 5, 6)],
  [(79, 2, 4), (82, 3, 5), (85, 4, 6), (90, 5, 7)],
  [(98, 2, 5), (99, 3, 5), (97, 2, 6)],
  [(90, 4, 6), (92, 4, 7), (95, 5, 6), (99, 6, 9)],
]

fn benchmark() -> System {
  var components = List<System>()
  for number, rows in catalog {
    var models = List<Model>()
    for at, (percent, cost, weight) in rows {
      chance = Chance.units(percent * 10.pow(16))
      models.push(Model { name: "model {at + 1}", chance, cost, weight })
    }

    components.push(System.component("component {number + 1}", models, 8))
  }

  System.all_of(components)
}

test "it finds the benchmark's known optima" {
  set_time_limit(120s)
  (weight, optimum) = each((159, "0.954565"), (191, "0.986811"))
  design = spares.best(benchmark(), Limits { cost: 130, weight }) else panic("a design fits")
  expect design.cost <= 130 and design.weight <= weight
  expect F64(design.reliability.to_chance()).to_fixed(6) == optimum
}
