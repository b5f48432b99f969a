const light = Model { name: "light", chance: 0.9, cost: 7, weight: 2 }
const cheap = Model { name: "cheap", chance: 0.875, cost: 3, weight: 5 }

test "a component needs models, with different names" {
  expect System.component("pump", [], 1) fails :no_models("pump")
  expect System.component("pump", [light, cheap, light], 1) fails :repeated_model("pump", "light")
}

test "a component's numbers of copies have to agree" {
  expect System.component("pump", [light], each(0, -1, Int.min_value())) fails :bad_copies("pump")
  expect System.component("pump", [light], 2, needed: each(-1, 0, 3)) fails :bad_copies("pump")
  expect System.component("pump", [light], 2, min_copies: each(-1, 3)) fails :bad_copies("pump")
}

test "a group needs from one to all of its members" {
  pump = System.component("pump", [light], 2)
  expect System.all_of([]) fails :bad_group(0, 0)
  expect System.any_of([]) fails :bad_group(1, 0)
  expect System.at_least(0, [pump]) fails :bad_group(0, 1)
  expect System.at_least(2, [pump]) fails :bad_group(2, 1)
}

test "a component can't be in two places, however deep they are" {
  power = System.component("power", [light], 2, min_copies: 0)
  left = System.all_of([power, System.component("left pump", [light], 2)])
  right = System.all_of([System.component("right pump", [light], 2), power])
  expect System.any_of([left, right]) fails :repeated_component("power")
  expect System.any_of([power, power]) fails :repeated_component("power")
}

test "the least load counts only the copies that are required" {
  pumps = System.component("pump", [light, cheap], 5, needed: 2)
  backup = System.component("backup", [light], 3, min_copies: 0)
  expect System.any_of([pumps, backup]).least == Load { cost: 6, weight: 4 }
}

test "a system whose least cost or weight would overflow is refused" {
  huge = each(Model { ..light, cost: Int.max_value() }, Model { ..light, weight: Int.max_value() })
  pump = System.component("pump", [huge], 2)
  expect System.component("pump", [huge], 2, needed: 2) fails :too_large
  expect System.any_of([pump, System.component("fan", [light], 1)]) fails :too_large
}

test "a component is refused if no limits could keep it to a million copies" {
  free = Model { ..cheap, cost: 0, weight: 0 }
  many = each(1_000_001, Int.max_value())
  expect System.component("pump", [light, free], many) fails :too_many_copies("pump")
  expect System.component("pump", [light], many, min_copies: many) fails :too_many_copies("pump")
  expect System.component("pump", [light], many, many, 0) fails :too_many_copies("pump")
  expect System.component("pump", [light, free], 1_000_000) succeeds
  expect System.component("pump", [light], many, needed: 1_000_000) succeeds
}

test "a problem says what to mend" {
  expect "{Problem.repeated_model("pump", "light")}" == "pump has two models named light"
  expect "{Problem.too_many_copies("pump")}"
    == "pump would have over 1,000,000 copies, whatever the limits are"
  expect "{Problem.bad_group(3, 2)}"
    == "a group needs 3 of its 2 members, but must need from one to all of them"
}
