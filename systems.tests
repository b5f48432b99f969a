import ./tests/helpers { component }

const light = Model { name: "light", chance: 0.9, cost: 7, weight: 2 }
const cheap = Model { name: "cheap", chance: 0.875, cost: 3, weight: 5 }

test "a component needs models, with different names" {
  expect System.component("pump", [], 1) fails :no_models("pump")
  expect System.component("pump", [light, cheap, light], 1) fails :repeated_model("pump", "light")
}

test "a component's numbers of copies have to agree" {
  expect System.component("pump", [light], each(0, -1, Int.min_value())) fails :bad_copies("pump")
  expect System.component("pump", [light], 2, needed: each(-1, 0, 3)) fails :bad_copies("pump")
  expect System.component("pump", [light], 2, min_copies: each(-1, 3)) fails :bad_copies("pump")
}

test "a group needs from one to all of its members" {
  pump = System.component("pump", [light], 2)
  expect System.all_of([]) fails :bad_group(0, 0)
  expect System.any_of([]) fails :bad_group(1, 0)
  expect System.at_least(0, [pump]) fails :bad_group(0, 1)
  expect System.at_least(2, [pump]) fails :bad_group(2, 1)
}

test "a component can't be in two places, however deep they are" {
  power = System.component("power", [light], 2, min_copies: 0)
  left = System.all_of([power, System.component("left pump", [light], 2)])
  right = System.all_of([System.component("right pump", [light], 2), power])
  expect System.any_of([left, right]) fails :repeated_component("power")
  expect System.any_of([power, power]) fails :repeated_component("power")
}

test "the least load counts only the copies that are required" {
  pumps = System.component("pump", [light, cheap], 5, needed: 2)
  backup = System.component("backup", [light], 3, min_copies: 0)
  expect System.any_of([pumps, backup]).least == Load { cost: 6, weight: 4 }
}

test "a system whose least cost or weight would overflow is refused" {
  huge = each(Model { ..light, cost: Int.max_value() }, Model { ..light, weight: Int.max_value() })
  pump = System.component("pump", [huge], 2)
  expect System.component("pump", [huge], 2, needed: 2) fails :too_large
  expect System.any_of([pump, System.component("fan", [light], 1)]) fails :too_large
}

test "a component is refused if no limits could keep it to a million copies" {
  free = Model { ..cheap, cost: 0, weight: 0 }
  many = each(1_000_001, Int.max_value())
  expect System.component("pump", [light, free], many) fails :too_many_copies("pump")
  expect System.component("pump", [light], many, min_copies: many) fails :too_many_copies("pump")
  expect System.component("pump", [light], many, many, 0) fails :too_many_copies("pump")
  expect System.component("pump", [light, free], 1_000_000) succeeds
  expect System.component("pump", [light], many, needed: 1_000_000) succeeds
}

test "a problem says what to mend" {
  expect "{Problem.repeated_model("pump", "light")}" == "pump has two models named light"
  expect "{Problem.too_many_copies("pump")}"
    == "pump would have over 1,000,000 copies, whatever the limits are"
  expect "{Problem.bad_group(3, 2)}"
    == "a group needs 3 of its 2 members, but must need from one to all of them"
}

// Either of two pumps, each of which also needs something else.
fn branches(left: System, right: System) -> System {
  System.any_of([
    System.all_of([component("left"), left]),
    System.all_of([component("right"), right]),
  ])
}

test "the same name with the same description is the same thing, at any depth" {
  bus = System.shared("bus", System.any_of([
    System.shared("grid", component("grid")),
    component("diesel"),
  ]))
  system = branches(bus, System.all_of([bus, System.shared("grid", component("grid"))]))
  expect sharing.things_of(system).map(thing => thing.name) == ["grid", "bus"]
}

test "a shared name is apart from the names of components" {
  expect branches(System.shared("left", component("supply")), component("fan")) succeeds
}

test "one shared name can't have two descriptions" {
  supply = System.shared("supply", component("supply", cost: 30))
  other =
    System.shared("supply", each(component("supply", cost: 31), component("battery", cost: 30)))
  expect branches(supply, other) fails :conflicting_shared("supply")
  expect System.any_of([supply, other]) fails :conflicting_shared("supply")
  expect branches(System.shared("bus", supply), other) fails :conflicting_shared("supply")
  expect System.shared("supply", System.all_of([supply])) fails :conflicting_shared("supply")
}

test "the same members or models in another order are another description" {
  bus = System.shared("bus", System.all_of([component("a"), component("b")]))
  turned = System.shared("bus", System.all_of([component("b"), component("a")]))
  expect branches(bus, turned) fails :conflicting_shared("bus")

  basic = Model { name: "basic", chance: 0.9, cost: 10 }
  sturdy = Model { name: "sturdy", chance: 0.95, cost: 25 }
  expect branches(
    System.shared("bus", System.component("a", [basic, sturdy], 1)),
    System.shared("bus", System.component("a", [sturdy, basic], 1)),
  ) fails :conflicting_shared("bus")
}

test "a component is only in two places through one shared thing" {
  supply = System.shared("supply", component("supply"))
  expect branches(supply, component("supply")) fails :repeated_component("supply")
  expect branches(supply, System.shared("other", component("supply"))) fails :repeated_component(
    "supply"
  )

  bus_a = System.shared("bus A", System.all_of([component("fuse"), component("breaker A")]))
  bus_b = System.shared("bus B", System.all_of([component("fuse"), component("breaker B")]))
  expect branches(bus_a, bus_b) fails :repeated_component("fuse")
  expect System.all_of([
    component("fuse"),
    System.shared("plant", bus_a),
  ]) fails :repeated_component("fuse")
  expect branches(
    System.all_of([supply, component("pump")]),
    System.all_of([supply, component("pump")]),
  ) fails :repeated_component("pump")
}

test "a group can't list a shared thing twice" {
  supply = System.shared("supply", component("supply"))
  expect System.at_least(2, [supply, supply, component("pump")]) fails :repeated_shared("supply")
  expect System.at_least(2, [supply, System.all_of([supply]), component("pump")]) succeeds
}

test "a system may share eight things, but not nine" {
  var things = List<System>()
  for at in 1..=9 { things.push(System.shared("s{at}", component("c{at}"))) }

  eight = branches(System.all_of(things[..8]), System.all_of(things[..8]))
  expect System.all_of(things) fails :too_many_shared("s9")
  expect System.any_of([eight, things[8]]) fails :too_many_shared("s9")
  expect System.shared("all", eight) fails :too_many_shared("all")
}

test "a shared thing counts once toward the least cost, which mustn't overflow" {
  supply = System.shared("supply", component("supply", cost: Int.max_value() - 2))
  expect branches(supply, supply) succeeds
  expect System.all_of([supply, component("pump", cost: 3)]) fails :too_large
}

test "a problem with sharing names the thing" {
  expect "{Problem.conflicting_shared("bus")}" == "the shared bus has two different descriptions"
  expect "{Problem.repeated_shared("bus")}" == "a group lists the shared bus twice"
  expect "{Problem.too_many_shared("bus")}"
    == "a system may share 8 things, and bus is one too many"
}

// If each place were gone through, the innermost thing would be reached 20^7 times.
test "shared things may be nested eight deep, with many places in each" {
  var thing = System.shared("level 1", component("source"))
  for level in 2..=8 {
    var feeds = List<System>()
    for at in 0..20 {
      feeds.push(System.all_of([thing, component("feed {level}.{at}")]))
    }

    thing = System.shared("level {level}", System.any_of(feeds))
  }

  expect sharing.things_of(branches(thing, thing)).size == 8
}
