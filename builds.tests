import ./parts { Model }

fn fitted(component: Str) -> Frozen<Build> {
  Frozen.of(:fitted(Frozen.of(Fitting.of(component, Model { name: "m", chance: 1, cost: 1 }, 1))))
}

fn group_of(members: [Frozen<Build>]) -> Frozen<Build> {
  var group = Frozen.of(Build.no_members)
  for build in members {
    group = Frozen.of(:joined(group, Member { build, needed: 1 }))
  }

  group
}

test "parts are listed in order, without the empty slots" {
  empty = Frozen.of(Build.fitted(Frozen.of(Fitting.empty(1))))
  build = group_of([fitted("a"), group_of([fitted("b"), empty, fitted("c")]), fitted("d")])
  expect parts_in(build).map(part => part.component) == ["a", "b", "c", "d"]
}
