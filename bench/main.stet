// Times the package on large made-up systems, whose costs and weights seldom tie.

import random
import spares { Chance, Design, Limits, Model, System }

// Three models, of which the better tend to cost more. The cheapest is about 1,500, and weighs 500.
fn component(edit rng: random.Rng, name: Str, max_copies: Int, needed: Int = 1) -> System {
  var models = List<Model>()
  for grade in 0..3 {
    models.push(Model {
      name: "grade {grade}",
      chance: Chance.units((1000 - 1 - rng.below(30 - 10 * grade)) * 10.pow(15)),
      cost: 1000 + 500 * grade + rng.below(1000),
      weight: 250 + rng.below(500),
    })
  }

  System.component(name, models, max_copies, needed)
}

fn chain(edit rng: random.Rng, name: Str, length: Int) -> System {
  var members = List<System>()
  for at in 0..length { members.push(component(edit rng, "{name} {at}", 3)) }
  System.all_of(members)
}

fn chains(edit rng: random.Rng, count: Int, length: Int) -> List<System> {
  var members = List<System>()
  for at in 0..count { members.push(chain(edit rng, "line {at}", length)) }
  members
}

// Allows about one part for each component, and this many more.
fn with_spares(components: Int, spares_count: Int) -> Limits {
  Limits { cost: 1500 * (components + spares_count), weight: 500 * (components + spares_count) }
}

fn report(title: Str, solve: fn() -> Design?) {
  start = Clock.monotonic()
  answer = solve().map(design => "{design.reliability.to_fixed(9)} for {design.cost}") else "none"
  Console.print("{title}: {answer}, in {(Clock.monotonic() - start).ms()} ms")
  _ = Stdout.flush()
}

// Each stage needs either of two units, and each unit needs its bus. A bus serves `reach` stages in
// a row.
fn plant(edit rng: random.Rng, stages: Int, reach: Int) -> System {
  var buses = List<System>(), members = List<System>()
  for stage in 0..stages {
    if stage % reach == 0 {
      buses = [shared(edit rng, "bus A{stage}"), shared(edit rng, "bus B{stage}")]
    }

    a = System.all_of([component(edit rng, "unit A{stage}", 2), buses[0]])
    b = System.all_of([component(edit rng, "unit B{stage}", 2), buses[1]])
    members.push(System.any_of([a, b]))
  }

  System.all_of(members)
}

fn shared(edit rng: random.Rng, name: Str) -> System {
  System.shared(name, component(edit rng, name, 2))
}

fn time_sharing() {
  var rng = random.new(2)
  supply = shared(edit rng, "supply")
  lines = chains(edit rng, 2, 20)
  one_place = System.all_of([supply, System.any_of(lines)])
  report("2 lines of 20 after a supply", () => spares.best(one_place, with_spares(41, 5)))
  two_places = System.any_of(lines.map(line => System.all_of([copy supply, line])))
  report("2 lines of 20 that share it", () => spares.best(two_places, with_spares(41, 5)))

  for (stages, reach) in [(8, 2), (4, 4), (8, 8)] {
    system = plant(edit rng, stages, reach)
    buses = 2 * stages / reach
    report(
      "{stages} stages on {buses} buses",
      () => spares.best(system, with_spares(2 * stages + buses, 5)),
    )
  }

  for count in [4, 8] {
    var buses = List<System>(), feeds = List<System>()
    for at in 0..count { buses.push(shared(edit rng, "bus {at}")) }
    for at in 0..count {
      either_bus = System.any_of([buses[at], buses[(at + 1) % count]])
      feeds.push(System.all_of([component(edit rng, "unit {at}", 2), either_bus]))
    }

    vote = System.at_least(count / 2, feeds)
    report(
      "half of {count} units on a ring of buses",
      () => spares.best(vote, with_spares(2 * count, 3)),
    )
  }
}

// Small parts with any number of copies, and an engine whose price would buy thousands of them.
fn time_a_dear_part() {
  var rng = random.new(3)
  engine = Model { name: "engine", chance: 0.9, cost: 20_000_000, weight: 5000 }
  var members: List<System> = [System.component("engine", [engine], 3)]
  for at in 0..50 {
    members.push(component(edit rng, "part {at}", Int.max_value()))
  }

  system = System.all_of(members)
  report("an engine and 50 parts, cheapest for 0.98", () => spares.cheapest(system, 0.98))
}

fn main() {
  var rng = random.new(1)
  for length in [20, 50, 100] {
    series = chain(edit rng, "part", length)
    report("{length} in series, 5 spares", () => spares.best(series, with_spares(length, 5)))
  }

  either = System.any_of(chains(edit rng, 2, 30))
  report("either of 2 lines of 30, 5 spares", () => spares.best(either, with_spares(60, 5)))
  vote = System.at_least(2, chains(edit rng, 3, 15))
  report("2 of 3 lines of 15, 5 spares", () => spares.best(vote, with_spares(45, 5)))
  wide = System.at_least(10, chains(edit rng, 20, 1))
  report("10 of 20 components, 3 spares", () => spares.best(wide, with_spares(20, 3)))
  bank = component(edit rng, "cell", 30, 20)
  report("20 of up to 30 copies", () => spares.best(bank, with_spares(20, 10)))

  series = chain(edit rng, "part", 50)
  for target in [Chance(0.7), Chance(0.8), Chance(0.99), Chance(0.999999999)] {
    report(
      "50 in series, cheapest for {target.text().without_trailing_zeros()}",
      () => spares.cheapest(series, target),
    )
  }

  report(
    "50 in series, cheapest for 0.99 within a weight limit",
    () => spares.cheapest(series, 0.99, Limits { weight: 42_000 }),
  )

  report(
    "50 in series, cheapest for 0.99 within a weight limit that rules it out",
    () => spares.cheapest(series, 0.99, Limits { weight: 30_000 }),
  )

  report(
    "50 in series, cheapest for 0.99 within two limits that rule it out together",
    () => spares.cheapest(series, 0.99, Limits { cost: 152_000, weight: 42_000 }),
  )

  time_a_dear_part()
  time_sharing()
}
