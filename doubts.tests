import ./parts { Model }
import ./tests/helpers { unlimited }

const pump = Model { name: "pump", chance: 0.9, cost: 1, weight: 1 }

// The verdict of one turn, once the search for the target has spent this much, and the
// `waived_cost` of each doubt that's then still open.
fn turn(system: System, target: Chance, room: Load, spent: Int = head_start) -> (Bool, List<Int>) {
  var doubts = Doubts(room)
  if doubts.rule_out(system, target, room, spent) { return (true, []) }

  expect (doubts.effort_limit() == efforts.unlimited) == doubts.open.is_empty()
  (false, doubts.open.map(doubt => Int(doubt.waived_cost)))
}

fn weight_of(weight: Amount) -> Load { Load { ..parts.largest_load, weight } }

test "a target is ruled out if the weight limit misses it, however narrowly" {
  pumps = unlimited("pump", [pump])
  expect turn(pumps, 0.999990000000000001, weight_of(5)) == (true, [])
  expect turn(pumps, 0.99999, weight_of(5)) == (false, [])
}

test "there's nothing to doubt without a weight limit" {
  expect turn(unlimited("pump", [pump]), 1, Load { ..parts.largest_load, cost: 5 }) == (false, [])
}

test "a quick search for a target is never held up" {
  expect turn(unlimited("pump", [pump]), 1, Load { cost: 80, weight: 5 }, head_start - 1)
    == (false, [10, 0])
}

test "any number of weightless copies can't make up for the rest" {
  system =
    System.all_of([unlimited("pump", [pump]), unlimited("fuse", [Model { ..pump, weight: 0 }])])
  expect turn(system, 0.99, weight_of(2)) == (true, [])
  expect turn(system, 0.989999999999999999, weight_of(2)) == (false, [])
}

test "it may take both limits to rule a target out" {
  pumps = unlimited("pump", [Model { ..pump, cost: 0 }, Model { ..pump, name: "light", weight: 0 }])
  expect turn(pumps, 0.99999999999, Load { cost: 8, weight: 2 }) == (true, [])
  expect turn(pumps, 0.9999999999, Load { cost: 8, weight: 2 }) == (false, [])
}

test "a doubt stays open if it would take far more than the search for the target has" {
  weak = unlimited("pump", [Model { ..pump, chance: 0.000000001, cost: 0 }])
  expect turn(weak, 0.5, Load { cost: 80, weight: 10_000_000 }) == (false, [10, 0])
}

test "a step that runs out of effort has more when it's taken again" {
  weak = unlimited("pump", [Model { ..pump, chance: 0.000000001, cost: 0 }])
  room = Load { cost: 80, weight: 10_000_000 }
  var doubts = Doubts(room), effort = Effort(doubts.effort_limit())
  expect effort.check(ahead: 5 * effort.limit) fails Exhausted {}
  expect not doubts.rule_out(weak, 0.5, room, effort.spent)
  expect 5 * effort.limit < doubts.effort_limit() - effort.spent
  expect doubts.effort_limit() < efforts.unlimited
}
