// Finds out whether the weight limit puts a target out of reach, while the search for it goes on.
//
// That search is slow to tell. Its budget rises until it buys every spare, and its rough searches
// mostly ignore weight. A search for the best design tells at once if the limit is tight, but may
// never finish if it's loose. There's no knowing beforehand which is quicker, so they take turns.

import ./allowances { Allowances, Spares }
import ./builds { Build }
import ./caps
import ./efforts { Effort, Exhausted }
import ./forecasts { Bar }
import ./goals { is_beyond }
import ./layouts { Layout, Waiver }
import ./outlooks { Outlook }
import ./parts { Amount, Chance, Load }
import ./search
import ./systems { System }

// Most searches for a target are over before they've spent this much.
const head_start = 20_000_000

// A part is cheap if the cost limit has room for what it adds this many times over. Only a few
// dearer ones fit together, so charging for them keeps a doubt quick, and still shows if they're
// unaffordable.
const cheap_parts_per_limit = 8

internal type Doubts {
  open: List<Doubt>,
  // The doubts get their next turn once the search for the target has spent this much.
  next_turn: Int,
}

// That no design reaches the target, even if each part is let off what it adds to its slot's least
// cost, where that's no more than `waived_cost`. Each component has room for `spares` so far.
type Doubt { waived_cost: Amount, spares: Spares = 1 }

internal fn Doubts.new(room: Load) -> Doubts {
  var open = List<Doubt>()
  if room.weight < parts.largest_load.weight {
    // Ignoring all but the largest costs leaves far fewer undominated designs. But the target may
    // only be out of reach by both limits together, and it takes the real costs to see that.
    open.push(Doubt { waived_cost: room.cost / cheap_parts_per_limit })
    if room.cost < parts.largest_load.cost { open.push(Doubt { waived_cost: 0 }) }
  }

  Doubts { open, next_turn: head_start }
}

// Gives the open doubts a turn if one is due, and returns whether any proved right. `spent` is the
// effort that the search for the target has taken so far.
internal fn Doubts.rule_out(
  edit self,
  system: System,
  target: Chance,
  room: Load,
  spent: Int,
) -> Bool {
  claim if result { is_beyond(system, target, room) }

  if spent >= @next_turn {
    // Each turn starts afresh, with twice the effort or more, so the earlier ones waste little.
    @next_turn = 2 * spent
    var still_open = List<Doubt>()
    for edit doubt in @open {
      var turn = Effort(spent / 2)
      is_right = doubt.is_right(system, target, room, edit turn) catch Exhausted(_) {
        still_open.push(doubt)
        continue
      }

      if is_right { return true }

      // The target is in reach at these prices, and so at any that are lower.
      still_open.retain(other => other.waived_cost < doubt.waived_cost)
    }

    @open = still_open
  }

  false
}

// How much the search for the target may have spent before it has to stop in the middle of a step.
// That's well past the next turn, so a step is only cut short if it takes far more than all of
// those before it.
internal fn Doubts.effort_limit(self) -> Int {
  if @open.is_empty() { efforts.unlimited } else { 4 * @next_turn }
}

fn Doubt.is_right(
  edit self,
  system: System,
  target: Chance,
  room: Load,
  edit effort: Effort,
) -> Bool {
  claim if succeeds and result { is_beyond(system, target, room) }

  loop {
    capped = caps.cap(system, Allowances(@spares))
    if @any_clears(capped.floor, target, :reach, room, edit effort) { return false }

    if capped.is_whole() or not @any_clears(capped.ceiling, target, :exceed, room, edit effort) {
      proof caps.the_floor_settles(capped, system, none, target, room)
      return true
    }

    // A round may take as long as `best` does, so there have to be few of them.
    @spares *= 4
  }
}

// Whether a design that fits at this doubt's prices clears the bar.
fn Doubt.any_clears(
  self,
  layout: Layout,
  target: Chance,
  bar: Bar,
  room: Load,
  edit effort: Effort,
) -> Bool {
  claim every rival: Build {
    if succeeds and not result { not forecasts.is_wanted(rival, layout, target, bar, room) }
  }

  eased = layout.eased(Waiver { cost: @waived_cost })
  search.hopeful_front(eased, room, Outlook {}, edit effort)
    .any(it => not forecasts.falls_short(it, eased, target, bar))
}
