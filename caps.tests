import ./goals
import ./tests/helpers { unlimited }

const fuse = Model { name: "fuse", chance: 0.9, cost: 1, weight: 1 }

// The cost of the floor's answer, with one spare, and whether more copies may beat it.
fn answer(system: System, target: Chance, room: Load = parts.largest_load) -> (Int?, Bool) {
  capped = cap(system, Allowances())
  var effort = Effort()
  found =
    goals.cheapest(capped.floor, target, room, edit effort).map(it => Solution.of(it, capped.floor))
  threat = capped.threat_to(found, target, room, edit effort)
  (found.map(design => Int(design.cost)), threat is not none)
}

// The most copies that each component is left room for, once the cheapest threat has raised them.
fn after_a_raise(system: System, target: Chance, spare_weight: Int = 0) -> List<Int> {
  var allowed = Allowances(), effort = Effort()
  capped = cap(system, allowed)
  threat = capped.threat_to(none, target, parts.largest_load, edit effort)
    else panic("more copies would help")
  allowed.raise_for(threat, capped.caps, spare_weight)
  cap(system, allowed).caps.map(it => it.most_copies)
}

test "a component is only capped if that saves more spares than a raise would add" {
  expect cap(System.component("fuse", [fuse], 3), Allowances()).is_whole()
  expect not cap(System.component("fuse", [fuse], 4), Allowances()).is_whole()
}

test "copies that cost nothing are never left out" {
  free = Model { ..fuse, cost: 0 }
  expect answer(System.component("fuse", [free], 50), 0.9) == (0, true)
  expect after_a_raise(unlimited("fuse", [free]), 0.99999, spare_weight: 45) == [47]
}

test "an answer stands if it's cheaper than a batch, and otherwise more copies may beat it" {
  expect answer(unlimited("fuse", [fuse]), 0.99) == (2, false)
  expect answer(
    unlimited("fuse", [fuse, Model { ..fuse, name: "dear", chance: 0.99, cost: 2 }]),
    0.9999,
  ) == (4, true)
  expect answer(unlimited("fuse", [fuse]), 0.999) == (none, true)
}

test "more copies can't help if only a perfect part would reach the target" {
  expect answer(unlimited("fuse", [fuse]), 1) == (none, false)
}

test "more copies can't help if a batch doesn't fit, or never works" {
  room = Load { cost: 99, weight: 1 }
  dud = Model { name: "dud", chance: 0, cost: 1 }
  expect answer(unlimited("fuse", [fuse]), 0.999, room) == (none, false)
  expect answer(unlimited("fuse", [fuse, dud]), 0.999, room) == (none, false)
}

fn spare(name: Str, chance: Chance, cost: Int) -> System {
  unlimited(name, [Model { ..fuse, chance, cost }], min_copies: 0)
}

test "only a component that the threat has too many of gets more, and those that are like it" {
  others = [spare("like", 0.52, 101), spare("dear", 0.5, 1000), spare("weak", 0.1, 102)]
  system =
    System.all_of([spare("perfect", 1, 1), System.any_of([spare("best", 0.5, 100)] + others)])
  expect after_a_raise(system, 0.999) == [2, 3, 3, 2, 2]
}
