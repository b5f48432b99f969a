// Finds the cheapest design for a target. A search is far quicker with a small budget, so this
// raises the budget until a design reaches the target. Whatever is cheaper than that design was
// within the budget too. It's also quicker with few copies, so their caps are only raised when more
// might help. With a weight limit, it stops between steps to see if the target is out of reach.

import ./allowances { Allowances }
import ./builds { Build, fits }
import ./caps
import ./ceilings
import ./doubts { Doubts }
import ./efforts { Effort, Exhausted }
import ./estimates
import ./goals
import ./narrowing
import ./parts { Amount, Chance, Load }
import ./solutions { Solution }
import ./specs/meanings
import ./systems { System }

// The first look at a target takes each limit alone. Together they may leave room for far fewer
// spares, so it gives up once it has tried more than this many.
const first_look_spares = 50

internal fn cheapest(system: System, target: Chance, room: Load) -> Solution? {
  claim is_cheapest(result, system, target, room)

  // Narrowing it by both limits together can be slow, so that waits until there's a budget.
  affordable = try narrowing.within_each_limit(system, room)
  if ceilings.is_out_of_reach(affordable, target, first_look_spares) { return none }

  var hunt = Hunt(affordable, target, room), doubts = Doubts(room), effort = Effort()
  while not doubts.rule_out(hunt.system, target, room, effort.spent) {
    // A step that runs out of effort is taken again. It has spent enough for the doubts to get a
    // turn first, and each turn raises this limit, so the step is finished in the end.
    effort.limit = doubts.effort_limit()
    outcome = hunt.step(edit effort) catch Exhausted(_) { continue }
    if outcome is :answered(found) { return found }
  }

  none
}

// How far the search for a target has got.
type Hunt {
  system: System,
  target: Chance,
  room: Load,
  phase: Phase = :estimating,
  allowed: Allowances,
  // The most that the next step's designs may cost, and what that has risen from.
  budget: Amount,
  start: Amount,
}
  claim @budget <= @room.cost

// Quick estimates find a budget and caps to begin with. Only the search gives a design.
type Phase = estimating | searching

type Outcome = unfinished | answered(Solution?)

fn Hunt.new(take system: System, target: Chance, room: Load) -> Hunt {
  start = min(system.least.cost, room.cost)
  Hunt { system, target, room, allowed: Allowances(), budget: start, start }
}

// Tries the budget once. If its effort runs out, the budget stays as it was.
fn Hunt.step(edit self, edit effort: Effort) -> Outcome {
  claim if succeeds and result is :answered(found) { is_cheapest(found, @system, @target, @room) }

  trial = Load { ..@room, cost: @budget }
  match @phase {
    :estimating => @follow(estimates.advise(@system, @target, trial, @start, @allowed, edit effort))
    :searching => {
      found = cheapest_within(@system, @target, trial, edit @allowed, edit effort)
      if found is not none or @budget == @room.cost { return :answered(found) }

      @raise_budget()
      :unfinished
    }
  }
}

fn Hunt.follow(edit self, advice: estimates.Advice) -> Outcome {
  claim if result is :answered(found) { is_cheapest(found, @system, @target, @room) }

  match advice {
    :restart_from(cost) => @start_from(cost)
    :raise_caps(threat, low) => @allowed.raise_for(threat, low, spare_weight: 0)
    :raise_budget if @budget < @room.cost => @raise_budget()
    :raise_budget => return @begin_search(@room.cost)
    :search_from(cost) => return @begin_search(cost)
  }

  :unfinished
}

fn Hunt.begin_search(edit self, budget: Amount) -> Outcome {
  claim if result is :answered(found) { is_cheapest(found, @system, @target, @room) }

  @phase = :searching
  @start_from(budget)
  if @budget < @room.cost { return :unfinished }

  // No smaller budget is left to try, so it's now worth a look at what both limits leave.
  narrow = narrowing.within(@system, @room) else return :answered(none)
  if ceilings.is_out_of_reach(narrow, @target) { :answered(none) } else { :unfinished }
}

fn Hunt.start_from(edit self, cost: Amount) {
  @start = min(cost, @room.cost)
  @budget = @start
}

fn Hunt.raise_budget(edit self) {
  proved require @budget < @room.cost

  @budget = next_budget(@budget, @start, @system, @room, @allowed)
}

// Returns the budget to try after one that was too small. It doubles the rise since `start`, while
// that can buy something new. After that it skips ahead by the price of the next dearer upgrade, or
// leaps to the limit if there's none.
fn next_budget(
  budget: Amount,
  start: Amount,
  system: System,
  room: Load,
  allowed: Allowances,
) -> Amount {
  claim if budget < room.cost { budget < result <= room.cost }

  capped = caps.cap(system, allowed)
  upgrades = capped.floor.upgrades()
  rise = max(budget - start, 0)

  // A cap only applies once the budget buys more than its spares. So with caps, it doubles once
  // more, for the last step to have tried them.
  margin = if capped.is_whole() { 1 } else { 2 }
  step = if rise < margin * total_up_to(upgrades, rise) {
    i128(rise) + 1
  } else {
    i128(next_price(upgrades, rise) else return room.cost)
  }

  Amount(min(budget + step, room.cost))
}

// What it costs to give every slot its dearest upgrade, of those that are no dearer than `price`.
fn total_up_to(upgrades: [List<Int>], price: Int) -> i128 {
  upgrades.sum(prices => i128(prices.filter(it => it <= price).max() else 0))
}

// The price of the cheapest upgrade that's dearer than `price`.
fn next_price(upgrades: [List<Int>], price: Int) -> Int? {
  upgrades.flat_map(prices => prices.filter(it => it > price)).min()
}

fn cheapest_within(
  system: System,
  target: Chance,
  room: Load,
  edit allowed: Allowances,
  edit effort: Effort,
) -> Solution? {
  claim if succeeds { is_cheapest(result, system, target, room) }

  narrow = try narrowing.within(system, room)
  loop {
    capped = caps.cap(narrow, allowed)
    chosen = goals.cheapest(capped.floor, target, room, edit effort)
    found: Solution? = if chosen is some(it) { Solution.of(it, capped.floor) } else { none }
    threat = capped.threat_to(found, target, room, edit effort) else {
      proof caps.the_floor_settles(capped, narrow, found, target, room)
      return found
    }

    allowed.raise_for(threat, capped.caps, room.weight - threat.load.weight)
  }
}

// The rest is for the claims.

internal spec fn is_cheapest(found: Solution?, system: System, target: Chance, room: Load) -> Bool {
  (if found is some(design) {
    design.is_for(system)
      and fits(design.build.value, room)
      and goals.reaches(design.build.value, system.needed, target)
  })
    and every rival: Build {
      if meanings.permits(system, rival)
          and fits(rival, room)
          and goals.reaches(rival, system.needed, target) {
        found is some(design) and goals.leads_on_cost(design.build.value, rival, system.needed)
      }
    }
}
