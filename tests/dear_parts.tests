// Targets for systems with a part whose price would buy thousands of each of the others.

import spares { Chance, Design, Limits, Model, System }

fn summary(design: Design) -> Text { "{design.cost} {design.weight} {design.reliability}" }

const engine = Model { name: "engine", chance: 0.9, cost: 20_000, weight: 5000 }

fn small_parts(count: Int, max_copies: Int) -> List<System> {
  List.filled_by(
    count,
    at => System.component(
      "part {at}",
      [
        Model { name: "a", chance: 0.9, cost: 10 + at, weight: 80 - 3 * at },
        Model { name: "b", chance: 0.95, cost: 20 + 2 * at, weight: 55 + at },
        Model { name: "c", chance: 0.98, cost: 35 + at, weight: 30 + 2 * at },
      ],
      max_copies,
    ),
  )
}

fn with_an_engine(members: [System]) -> System {
  System.all_of([System.component("engine", [engine], 3)] + members)
}

test "an engine and six small parts" {
  system = with_an_engine(small_parts(6, each(4, 10, 20, 100, Int.max_value())))
  design = spares.cheapest(system, 0.98) else panic("it's in reach")
  expect summary(design) == "40225 11305 0.98407483021484406"
  expect design.parts().map(it => it.model.name)
    == List<Text>.filled(2, "engine") + List<Text>.filled(18, "a")
}

test "an engine and eight small parts" {
  system = with_an_engine(small_parts(8, each(20, Int.max_value())))
  limits = each(Limits {}, Limits { cost: 50_000, weight: 12_000 })
  expect spares.cheapest(system, 0.98, limits).map(summary) == "40324 11668 0.982107664629244587"
}

test "an engine and twenty small parts" {
  system = with_an_engine(small_parts(20, each(4, Int.max_value())))
  expect spares.cheapest(system, 0.98).map(it => "{it.cost} {it.weight}") == "41335 13805"
}

test "an engine and small parts that need six copies each" {
  system = with_an_engine(small_parts(8, each(7, Int.max_value())))
  expect spares.cheapest(system, 0.98999).map(it => "{it.cost} {it.weight}") == "40648 13336"
}
