import ./goals

const fuse = Model { name: "fuse", chance: 0.9, cost: 1, weight: 1 }

fn unlimited(models: [Model]) -> System { System.component("fuse", models, Int.max_value()) }

// The cost of the floor's answer, with batches of four, and whether more copies may beat it.
fn answer(system: System, target: Chance, room: Load = parts.largest_load) -> (Int?, Bool) {
  capped = cap(system, Sizes(), room.weight - system.least.weight)
  found = goals.cheapest(capped.floor, target, room).map(it => Solution.of(it, capped.floor))
  (found.map(design => Int(design.cost)), not capped.threats_to(found, target, room).is_empty())
}

test "a component is only capped if it may have more than two batches of spares" {
  expect cap(System.component("fuse", [fuse], 9), Sizes(), 99).is_whole
  expect not cap(System.component("fuse", [fuse], 10), Sizes(), 99).is_whole
}

test "copies that cost nothing are never left out" {
  expect cap(System.component("fuse", [Model { ..fuse, cost: 0 }], 50), Sizes(), 99).is_whole
}

test "an answer stands if it's cheaper than a batch, and otherwise more copies may beat it" {
  expect answer(unlimited([fuse]), 0.9999) == (4, false)
  expect answer(unlimited([fuse]), 0.99999) == (5, true)
  expect answer(unlimited([fuse]), 0.999999) == (none, true)
}

test "more copies can't help if only a perfect part would reach the target" {
  expect answer(unlimited([fuse]), 1) == (none, false)
}

test "more copies can't help if a batch doesn't fit, or never works" {
  room = Load { cost: 99, weight: 1 }
  dud = Model { name: "dud", chance: 0, cost: 1 }
  expect answer(unlimited([fuse]), 0.999, room) == (none, false)
  expect answer(unlimited([fuse, dud]), 0.999, room) == (none, false)
}

test "only the model that a threat stands in for gets a larger batch" {
  dear = Model { ..fuse, name: "dear", cost: 100 }
  var sizes = Sizes()
  threats =
    cap(unlimited([fuse, dear]), sizes, 99).threats_to(none, 0.9999999999, parts.largest_load)
  sizes.raise_for(threats)
  expect sizes.batch("fuse", fuse) == 8 and sizes.batch("fuse", dear) == 4
  expect sizes.batch("spare fuse", fuse) == 4
}
