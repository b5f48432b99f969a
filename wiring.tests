import ./tests/helpers { component }

fn bus(name: Str) -> System { System.shared(name, component(name)) }

fn on(supply: System, name: Str) -> System { System.all_of([component(name), supply]) }

// A place is "@name", a group is "needed(members)", and a supply starts with "name=".
fn sketch(system: System) -> Text {
  role = system.supplies.map(name => "{name.value}=") else ""
  match system.kind {
    :component(it) => it.name
    :shared(thing) => "@{thing.name}"
    :group(members) => "{role}{system.needed}({members.map(it => sketch(it)).join(" ")})"
  }
}

test "a thing that's only in one place is searched as if it weren't shared" {
  plain = System.any_of([on(component("s"), "a"), component("b")])
  expect wire(plain) == plain
  expect wire(System.any_of([on(bus("s"), "a"), component("b")])) == plain
  expect wire(System.shared("outer", System.shared("inner", plain))) == plain
}

test "a thing is supplied to just the members that use it, if the group needs all or any" {
  members = [on(bus("s"), "a"), component("b"), bus("s"), component("c")]
  expect sketch(wire(System.all_of(members))) == "3(1(2(2(a @s) @s) s=1(s)) b c)"
  expect sketch(wire(System.any_of(members))) == "1(1(1(2(a @s) @s) s=1(s)) b c)"
  expect sketch(wire(System.at_least(2, members))) == "1(2(2(a @s) b @s c) s=1(s))"
}

test "a thing is supplied to the shared things that use it" {
  a = System.shared("A", on(bus("grid"), "a"))
  b = System.shared("B", on(bus("grid"), "b"))
  expect sketch(wire(System.any_of([on(a, "x"), a, b])))
    == "1(1(1(1(2(x @A) @A) A=1(2(a @grid))) 2(b @grid)) grid=1(grid))"
}

test "another name for a shared thing gives way to that thing" {
  alias = System.shared("alias", bus("s"))
  expect sketch(wire(System.any_of([on(alias, "a"), alias, bus("s")])))
    == "1(1(2(a @s) @s @s) s=1(s))"
}
