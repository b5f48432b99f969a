// A shared thing is the same thing, whether its places get one value or each describes it afresh.

import spares { Design, Limits, Model, System }

fn summary(design: Design) -> Text { "{design.cost} {design.weight} {design.reliability}" }

fn part(name: Str, cost: Int = 1) -> System {
  System.component(name, [Model { name: "only", chance: 0.9, cost }], 1)
}

// Eight levels, each of which is in 20 places of the next.
fn supply(last_feed_cost: Int = 1) -> System {
  var below = System.shared("level 0", part("source"))
  for level in 1..8 {
    branches = List.filled_by(20, at => {
      cost = if level == 7 and at == 19 { last_feed_cost } else { 1 }
      System.all_of([part("feed {level}.{at}", cost), below])
    })

    below = System.shared("level {level}", System.any_of(branches))
  }

  below
}

fn two_users(first: System, second: System) -> System {
  System.any_of([System.all_of([part("x"), first]), System.all_of([part("y"), second])])
}

test "a nested supply may be described twice" {
  expect spares.best(two_users(supply(), supply()), Limits {}).map(summary)
    == "143 0 0.890999999999999999"
}

test "a nested supply is refused if its descriptions only differ at the very end" {
  expect two_users(supply(), supply(last_feed_cost: 2)) fails :conflicting_shared("level 7")
}
