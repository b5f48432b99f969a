// Finds out beforehand how much each group's designs may cost, if they're to be part of one that
// reaches a target.
//
// A budget alone rules out little if one part is dear, since its price would buy any design for the
// rest. But a rough search, in which parts are cheaper or lighter than they really are, keeps far
// fewer designs. Going back from its end shows how much of the budget each of them could spare, and
// a real design that's no better can spare no more.

part proofs/forecasts

import ./builds { Build, cost_of, fits, outcomes_of, ways_of, weight_of }
import ./candidates { Candidate }
import ./efforts { Effort }
import ./layouts { Layout, Waiver, allows, allows_first }
import ./outlooks { Cutoff, Cutoffs, Outlook, Preview, admits_first }
import ./parts { Chance, Load, certain }
import ./placing
import ./reliability { Reliability }
import ./search { Leg, Pairing, is_trail }
import ./specs/batches
import ./tallies

// Whether a design has to reach its target, or exceed it.
internal type Bar = reach | exceed

// Returns designs that fit in `room`, by cost and then weight. They include the undominated ones
// that clear the bar.
internal fn front_for(
  layout: Layout,
  target: Chance,
  bar: Bar,
  room: Load,
  edit effort: Effort,
) -> List<Candidate> {
  claim if succeeds {
    every it in result { it.tally.is_for(layout) and it.load.is_within(room) }
  }

  claim every rival: Build {
    if succeeds and is_wanted(rival, layout, target, bar, room) {
      search.covers(result, rival, layout.needed, layout.needed)
    }
  }

  // The first rough search only charges for the dearest parts, and the last for all of them. Each
  // is kept small by what those before it ruled out.
  var outlook = Outlook {}
  for cheap_price in layout.price_gaps() + [0] {
    invariant every rival: Build {
      if is_wanted(rival, layout, target, bar, room) { outlook.admits(rival) }
    }

    eased = layout.eased(Waiver.rough(cheap_price, room))
    if eased == layout { continue }

    rough = search.survey(eased, room, outlook, wants_trail: true, edit effort)
    if rough.front.all(it => falls_short(it, eased, target, bar)) { return [] }

    misses = misses_in(rough.front, eased, target, bar)
    outlook = forecast(eased, room, outlook, rough.trail, misses, edit effort)
  }

  search.hopeful_front(layout, room, outlook, edit effort)
}

// Returns a cutoff for each design that doesn't clear the bar.
fn misses_in(found: [Candidate], layout: Layout, target: Chance, bar: Bar) -> List<Cutoff> {
  proved require every it in found { it.tally.is_for(layout) }

  claim every rival: Build {
    if allows(layout, rival) and clears(rival, layout.needed, target, bar) {
      not outlooks.any_rules_out(result, rival)
    }
  }

  var misses = List<Cutoff>()
  for design in found {
    if falls_short(design, layout, target, bar) { misses.push(useless(design)) }
  }

  misses
}

internal fn falls_short(design: Candidate, layout: Layout, target: Chance, bar: Bar) -> Bool {
  proved require design.tally.is_for(layout)

  claim every rival: Build {
    if result and allows(layout, rival) and design.is_no_worse_than(rival) {
      not clears(rival, layout.needed, target, bar)
    }
  } by {
    layouts.known_of_design(layout, rival)
  }

  order = design.tally.reliability(layout).compare(Reliability.of(target))
  if bar == :reach { order < 0 } else { order <= 0 }
}

// Adds cutoffs to what's known of a layout, and goes back along the trail to see what follows for
// its members.
fn forecast(
  layout: Layout,
  room: Load,
  known: Outlook,
  trail: [Leg],
  more: [Cutoff],
  edit effort: Effort,
) -> Outlook {
  proved require is_trail(layout, trail, room, known)

  claim every rival: Build {
    if succeeds
        and allows(layout, rival)
        and fits(rival, room)
        and known.admits(rival)
        and not outlooks.any_rules_out(more, rival) {
      result.admits(rival)
    }
  }

  cutoffs = known.cutoffs.plus(more)
  if trail.is_empty() { return Outlook { cutoffs } }

  :group(members) = layout.shape else panic("only a group has a trail")
  var previews = List.filled(members.size, Preview {})
  for at, leg in reverse trail {
    // Each later member's preview admits both halves of whatever is still of use after it.
    invariant every done in at..members.size {
      passes_back(
        previews[done],
        after(previews, done, cutoffs),
        layout,
        members,
        done,
        room,
        known,
      )
    }

    before = known.preview(at)
    later = previews.get(at + 1)?.earlier else cutoffs
    (earlier, options) = cutoffs_for(leg.pairing, later, edit effort)
    member_room = search.room_for(members[at], layout, room)
    preview = Preview {
      earlier: before.earlier.plus(earlier),
      member: forecast(members[at], member_room, before.member, leg.inside, options, edit effort),
    }

    proof cutoffs_pass_back(
      preview, later, earlier, options, leg.pairing, layout, members, at, room, known,
    )
    previews[at] = preview
  }

  prove every rival: Build {
    if is_hopeful(rival, cutoffs, layout, members, members.size, room, known) {
      admits_first(previews, members.size, rival)
    }
  } by {
    previews_admit(previews, cutoffs, layout, members, members.size, room, known, rival)
  }

  Outlook { cutoffs, previews }
}

// Returns a cutoff for each of the earlier designs, and for each option. A design can spare as much
// as the best of its pairs can.
fn cutoffs_for(
  pairing: Pairing,
  later: Cutoffs,
  edit effort: Effort,
) -> (List<Cutoff>, List<Cutoff>) {
  claim if succeeds { are_cutoffs_for(result.0, result.1, pairing, later) }

  var earlier = pairing.earlier.map(useless), options = pairing.options.map(useless)
  for first, before in pairing.earlier {
    invariant every i in 0..first {
      every j in 0..options.size { bounds_pair(earlier[i], options[j], pairing, later) }
    }

    effort.check()
    for second, option in pairing.options {
      invariant are_for(earlier, pairing.earlier) and are_for(options, pairing.options)

      invariant every j in 0..second { bounds_pair(earlier[first], options[j], pairing, later) }

      pair = before.join(option, pairing.step, pairing.room) else continue
      headroom = later.headroom_for(pair, pairing.room.cost)

      // A pair that's of use may have been compared with many of the cutoffs.
      effort.spend(pairing.step.work() + if headroom >= 0 { later.all.size } else { 0 })
      earlier[first].most_cost = max(earlier[first].most_cost, before.load.cost + headroom)
      options[second].most_cost = max(options[second].most_cost, option.load.cost + headroom)
    }
  }

  (earlier, options)
}

fn useless(like: Candidate) -> Cutoff { Cutoff { like, most_cost: like.load.cost - 1 } }

// The rest is for the claims.

internal spec fn is_wanted(
  build: Build,
  layout: Layout,
  target: Chance,
  bar: Bar,
  room: Load,
) -> Bool {
  allows(layout, build) and fits(build, room) and clears(build, layout.needed, target, bar)
}

spec fn clears(build: Build, needed: Int, target: Chance, bar: Bar) -> Bool {
  excess = ways_of(build, needed) * certain - target.units * outcomes_of(build)
  if bar == :reach { excess >= 0 } else { excess > 0 }
}
