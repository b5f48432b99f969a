// A shared thing is the same thing, whether its places get one value or each describes it afresh.

import random
import spares { Design, Limits, Model, System }
import ./helpers { component, summary }

// Eight levels, each of which is in 20 places of the next.
fn supply(last_feed_cost: Int = 1) -> System {
  var below = System.shared("level 0", component("source"))
  for level in 1..8 {
    branches = List.filled_by(20, at => {
      cost = if level == 7 and at == 19 { last_feed_cost } else { 1 }
      System.all_of([component("feed {level}.{at}", cost: cost), below])
    })

    below = System.shared("level {level}", System.any_of(branches))
  }

  below
}

fn two_users(first: System, second: System) -> System {
  System.any_of([System.all_of([component("x"), first]), System.all_of([component("y"), second])])
}

test "a nested supply may be described twice" {
  expect spares.best(two_users(supply(), supply()), Limits {}).map(summary)
    == "143 0 0.890999999999999999"
}

test "a nested supply is refused if its descriptions only differ at the very end" {
  expect two_users(supply(), supply(last_feed_cost: 2)) fails :conflicting_shared("level 7")
}

// Describes each level `versions` times. A place takes any of the descriptions of the level below,
// but a level's first place keeps to its own version. The second version of level `odd` is dearer.
fn mixed_supply(widths: [Int], versions: Int, edit rng: random.Rng, odd: Int? = none) -> System {
  var below = List<System>()
  for level, width in widths {
    var here = List<System>()
    for version in 0..versions {
      var branches = List<System>()
      for at in 0..width {
        is_odd = level == odd and version == 1 and at == width - 1
        feed = component("feed {level}.{at}", cost: 1 + Int(is_odd))
        source = below.get(if at == 0 { version } else { rng.below(versions) })
        branches.push(System.all_of(if source is some(it) { [feed, it] } else { [feed] }))
      }

      here.push(System.shared("level {level}", System.any_of(branches)))
    }

    below = here
  }

  two_users(below[0], below[versions - 1])
}

// No test could wait for a comparison that went through each place of each level.
test "describing things again changes no answer, however the descriptions are mixed" (seed: u32) {
  var rng = random.new(seed)
  widths = List.filled_by(8, _ => 15 + rng.below(10))
  again = mixed_supply(widths, 2 + rng.below(3), edit rng)
  once = mixed_supply(widths, 1, edit rng)
  expect spares.best(again, Limits {}).map(with_breakdown)
    == spares.best(once, Limits {}).map(with_breakdown)

  odd = rng.below(8)
  expect mixed_supply(widths, 2, edit rng, odd) fails :conflicting_shared("level {odd}")
}

fn with_breakdown(design: Design) -> Text { "{design}\n{design.breakdown()}" }
