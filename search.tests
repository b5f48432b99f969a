import ./parts { Chance, Model }

fn fitting_for(name: Str, chance: Chance) -> Fitting {
  Fitting.of(name, Model { name: "only", chance, cost: 1 }, 100)
}

fn one_of(fittings: List<Fitting>) -> Layout { layouts.slot(fittings, 100) }

fn on_mains(fitting: Fitting) -> Layout {
  layouts.group(2, [one_of([fitting]), layouts.place("mains")])
}

fn with_mains(users: Layout) -> Layout {
  mains = layouts.group(1, [one_of([fitting_for("mains", 0.9)])], Frozen.of(Text("mains")))
  layouts.group(1, [users, mains])
}

fn reliabilities(layout: Layout, cost: Int) -> List<Text> {
  front(layout, Load { cost, weight: 0 }).map(it => "{it.tally.reliability(layout)}")
}

test "a supply works or fails in all of its places together, and is paid for once" {
  pumps =
    layouts.group(1, [on_mains(fitting_for("left", 0.9)), on_mains(fitting_for("right", 0.8))])
  expect reliabilities(with_mains(pumps), 3) == ["0.882"]
  expect reliabilities(with_mains(pumps), 2).is_empty()
}

test "a design that's weaker alone is kept, if it does better when a shared thing is down" {
  electric = one_of([Fitting.empty(100), fitting_for("electric", 0.95)])
  diesel = one_of([Fitting.empty(100), fitting_for("diesel", 0.8)])
  backup = layouts.group(1, [layouts.group(2, [electric, layouts.place("mains")]), diesel])
  expect front(backup, Load { cost: 1, weight: 0 }).map(it => "{it.tally.ways}")
    == ["[0, 0]", "[9500, 0]", "[8000, 8000]"]

  system = with_mains(layouts.group(1, [on_mains(fitting_for("duty", 0.95)), backup]))
  expect reliabilities(system, 3) == ["0.855", "0.971"]
}

// Each part may be left out, and any of them will do.
fn alternatives(count: Int) -> Layout {
  layouts.group(1, List.filled_by(count, at => one_of([
    Fitting.empty(100),
    fitting_for("{at}", 0.5),
  ])))
}

test "a search that's allowed enough effort finds the whole front, and otherwise gives up" {
  (layout, room) = (alternatives(100), Load { cost: 10, weight: 0 })
  var counted = Effort()
  expect hopeful_front(layout, room, Outlook {}, edit counted) == front(layout, room)

  var ample = Effort(2 * counted.spent), scant = Effort(counted.spent / 2)
  expect hopeful_front(layout, room, Outlook {}, edit ample) == front(layout, room)
  expect hopeful_front(layout, room, Outlook {}, edit scant) fails efforts.Exhausted {}
  expect scant.spent == scant.limit
}

test "a search's effort grows with the designs that it keeps" {
  var few = Effort(), many = Effort()
  _ = hopeful_front(alternatives(100), Load { cost: 2, weight: 0 }, Outlook {}, edit few)
  _ = hopeful_front(alternatives(100), Load { cost: 100, weight: 0 }, Outlook {}, edit many)
  expect many.spent > 10 * few.spent
}

test "a trail goes through each group, but not into a component or a very wide group" {
  pump = layouts.group(1, [one_of([fitting_for("pump", 0.9)])], is_component: true)
  layout = layouts.group(3, [pump, alternatives(2), alternatives(max_trail_members + 1)])
  room = Load { cost: 2, weight: 0 }
  var effort = Effort()
  traced = survey(layout, room, Outlook {}, wants_trail: true, edit effort)
  expect traced.trail.map(leg => leg.inside.size) == [0, 2, 0]

  plain = survey(layout, room, Outlook {}, wants_trail: false, edit effort)
  expect plain.trail.is_empty()
    and plain.front.map(it => it.load) == traced.front.map(it => it.load)
}
