import ./goals

const fuse = Model { name: "fuse", chance: 0.9, cost: 1, weight: 1 }

fn unlimited(models: [Model]) -> System { System.component("fuse", models, Int.max_value()) }

// The cost of the floor's answer, with batches of two, and whether more copies may beat it.
fn answer(system: System, target: Chance, room: Load = parts.largest_load) -> (Int?, Bool) {
  capped = cap(system, 2, room.weight - system.least.weight)
  found = goals.cheapest(capped.floor, target, room).map(it => Design.of(it, capped.floor))
  (found.map(design => Int(design.cost)), capped.may_beat(found, target, room))
}

test "a component is only capped if it may have more than two batches of spares" {
  expect cap(System.component("fuse", [fuse], 5), 2, 99).is_whole
  expect not cap(System.component("fuse", [fuse], 6), 2, 99).is_whole
}

test "copies that cost nothing are never left out" {
  expect cap(System.component("fuse", [Model { ..fuse, cost: 0 }], 50), 2, 99).is_whole
}

test "an answer stands if it's cheaper than a batch, and otherwise more copies may beat it" {
  expect answer(unlimited([fuse]), 0.99) == (2, false)
  expect answer(unlimited([fuse]), 0.999) == (3, true)
  expect answer(unlimited([fuse]), 0.9999) == (none, true)
}

test "more copies can't help if only a perfect part would reach the target" {
  expect answer(unlimited([fuse]), 1) == (none, false)
}

test "more copies can't help if a batch doesn't fit, or never works" {
  room = Load { cost: 99, weight: 1 }
  dud = Model { name: "dud", chance: 0, cost: 1 }
  expect answer(unlimited([fuse]), 0.999, room) == (none, false)
  expect answer(unlimited([fuse, dud]), 0.999, room) == (none, false)
}
