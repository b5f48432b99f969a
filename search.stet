// Finds a layout's undominated designs, by combining those of its members one member at a time.

part proofs/search

import ./builds { Build, cost_of, fits, weight_of }
import ./candidates { Candidate, is_pruned }
import ./efforts { Effort }
import ./grids { Grid }
import ./layouts { Layout, allows, allows_first }
import ./outlooks { Outlook, admits_first }
import ./parts { Fitting, Load }
import ./tallies { Stage, Step, fewest_after }

// About how many of a member's designs each earlier one is joined with.
const usual_options = 4

// A trail keeps the designs for each member, which in a wider group could fill the memory.
const max_trail_members = 1000

// What a search found. If it kept a trail, that has a leg for each of the group's members.
internal data Survey { front: List<Candidate>, trail: List<Leg> = [] }

// How a search added one member to a group, and how it went through that member's own.
internal data Leg { pairing: Pairing, inside: List<Leg> }

// Returns the undominated designs that fit in `room`, by cost and then weight.
internal fn front(layout: Layout, room: Load) -> List<Candidate> {
  claim is_front(result, layout, room)
  claim is_pruned(result)

  var effort = Effort()
  hopeful_front(layout, room, Outlook {}, edit effort) catch _ { panic("it has no limit") }
}

// The same, without those that the outlook shows to be of no use. It fails if that takes too much
// effort.
internal fn hopeful_front(
  layout: Layout,
  room: Load,
  outlook: Outlook,
  edit effort: Effort,
) -> List<Candidate> {
  claim if succeeds { is_hopeful_front(result, layout, room, outlook) }
  claim if succeeds and outlook.cutoffs.all.is_empty() { is_pruned(result) }

  survey(layout, room, outlook, wants_trail: false, edit effort).front
}

// The same, but it can also keep a trail for forecasts.stet to go back along. A component or a very
// wide group leaves none.
internal fn survey(
  layout: Layout,
  room: Load,
  outlook: Outlook,
  wants_trail: Bool,
  edit effort: Effort,
) -> Survey {
  claim if succeeds { is_hopeful_front(result.front, layout, room, outlook) }
  claim if succeeds and outlook.cutoffs.all.is_empty() { is_pruned(result.front) }
  claim if succeeds { is_trail(layout, result.trail, room, outlook) }

  if not layout.least.is_within(room) {
    prove every rival: Build {
      if allows(layout, rival) { not fits(rival, room) }
    } by {
      layouts.known_of_design(layout, rival)
    }

    return Survey { front: [] }
  }

  found = match layout.shape {
    :slot(fittings) => Survey { front: slot_front(fittings, room, edit effort) }
    :place(name) => Survey { front: [Candidate.of_place(name)] }
    :group(members) => {
      keeps_trail = wants_trail and not layout.is_component and members.size <= max_trail_members
      survey_group(layout, members, room, outlook, keeps_trail, edit effort)
    }
  }

  Survey { front: outlook.cutoffs.sift(take found.front), trail: take found.trail }
}

fn slot_front(fittings: [Fitting], room: Load, edit effort: Effort) -> List<Candidate> {
  claim is_pruned(result)
  claim every kept in result {
    kept.load.is_within(room)
      and kept.tally.grid.value == Grid { fewest: 1, most: 1 }
      and kept.tally.build.value is :fitted(fitting)
      and fittings.has(fitting.value)
  }

  claim every rival: Build {
    if rival is :fitted(fitting) and fittings.has(fitting.value) and fits(rival, room) {
      covers(result, rival, 1, 1)
    }
  }

  var found = List<Candidate>()
  for at, fitting in fittings {
    invariant every kept in found {
      kept.load.is_within(room)
        and kept.tally.grid.value == Grid { fewest: 1, most: 1 }
        and kept.tally.build.value is :fitted(used)
        and fittings.has(used.value)
    }

    invariant every rival: Build {
      if rival is :fitted(used) and fittings[..at].has(used.value) and fits(rival, room) {
        covers(found, rival, 1, 1)
      }
    }

    if fitting.load.is_within(room) { found.push(Candidate.of(fitting)) }
  }

  prune(found, Grid { fewest: 1, most: 1 }, edit effort)
}

fn survey_group(
  group: Layout,
  members: [Layout],
  room: Load,
  outlook: Outlook,
  keeps_trail: Bool,
  edit effort: Effort,
) -> Survey {
  proved require group.shape is :group(all) and all == members and group.least.is_within(room)

  claim if succeeds { is_hopeful_front(result.front, group, room, outlook) }
  claim if succeeds { is_pruned(result.front) }
  claim if succeeds { is_trail(group, result.trail, room, outlook) }

  var so_far = Progress(group, room, outlook), trail = List<Leg>()
  for at, member in members {
    invariant so_far.is_at(group, members, at, room, outlook)
    invariant trail.size == (if keeps_trail { at } else { 0 }) and every done, leg in trail {
      leg.pairing.is_at(group, members, done, room, outlook)
        and is_trail(
          members[done],
          leg.inside,
          room_for(members[done], group, room),
          outlook.preview(done).member,
        )
    }

    member_room = room_for(member, group, room)
    inside = survey(member, member_room, outlook.preview(at).member, keeps_trail, edit effort)
    pairing = Pairing(so_far, take inside.front, group, members, at, room, outlook)
    so_far = pairing.progress(group, members, at, room, outlook, edit effort)
    if keeps_trail { trail.push(Leg { pairing, inside: take inside.trail }) }
  }

  Survey { front: so_far.kept, trail }
}

// The designs that are kept for a group's first few members, in the room that the later ones leave.
data Progress { kept: List<Candidate>, stage: Stage, room: Load }

fn Progress.new(group: Layout, room: Load, outlook: Outlook) -> Progress {
  require group.shape is :group(members) and outlook.suits(members)

  Progress {
    kept: [Candidate.of_no_members()],
    stage: Stage.of_no_members(),
    room: room.minus(group.least),
  }
}

// The designs for a member and for those before it, whose pairs have to fit in `room`.
internal type Pairing {
  internal readonly earlier: List<Candidate>,
  internal readonly options: List<Candidate>,
  internal readonly step: Step,
  internal readonly room: Load,
}
  claim every before in @earlier { @step.starts_from(before.tally) }
  claim every option in @options { @step.adds(option.tally) }

fn Pairing.new(
  take so_far: Progress,
  take options: List<Candidate>,
  group: Layout,
  members: [Layout],
  at: Size,
  room: Load,
  outlook: Outlook,
) -> Pairing {
  proved require at < members.size and so_far.is_at(group, members, at, room, outlook)
  proved require members[at].least.is_within(group.least)
  proved require is_hopeful_front(
    options,
    members[at],
    room_for(members[at], group, room),
    outlook.preview(at).member,
  )

  claim result.is_at(group, members, at, room, outlook)

  member = members[at]
  step =
    Step(group.needed, members.size, at, so_far.stage, stage_of(member, options), member.supplies)
  earlier = outlook.preview(at).earlier.sift(take so_far.kept)

  prove every before in earlier { step.starts_from(before.tally) } by {
    layouts.known_of_first(members, at, before.tally.build.value)
  }

  prove every option in options { step.adds(option.tally) } by {
    layouts.known_of_design(member, option.tally.build.value)
  }

  cost = so_far.room.cost + member.least.cost
  weight = so_far.room.weight + member.least.weight
  Pairing { earlier, options, step, room: Load { cost, weight } }
}

fn Pairing.progress(
  self,
  group: Layout,
  members: [Layout],
  at: Size,
  room: Load,
  outlook: Outlook,
  edit effort: Effort,
) -> Progress {
  proved require @is_at(group, members, at, room, outlook)

  claim if succeeds {
    result.is_at(group, members, at + 1, room, outlook) and is_pruned(result.kept)
  }

  // Fronts seldom shrink, so a search that's hopeless can give up long before it reaches its limit.
  pairs = i128(@earlier.size) * min(@options.size, usual_options)
  effort.check(ahead: pairs * @step.work() * (members.size - at))

  kept = combine(@step, @earlier, @options, @room, edit effort)
  proof fronts_combine(self, kept, group, members, at, room, outlook)
  Progress { kept, stage: @step.after(), room: @room }
}

// Room is set aside for the least that the other members could take. So however large the layout
// is, only designs with as many spares as the limits allow are ever made.
internal fn room_for(member: Layout, group: Layout, room: Load) -> Load {
  require member.least.is_within(group.least), group.least.is_within(room)

  room.minus(group.least.minus(member.least))
}

// A member's designs all rely on the same things.
fn stage_of(member: Layout, options: [Candidate]) -> Stage {
  relies_on: List<Text> = if options.is_empty() { [] } else { options[0].tally.grid.relies_on }
  Stage {
    grid: Grid { fewest: member.needed, most: member.needed, relies_on },
    outcomes: member.outcomes,
  }
}

// Returns the undominated pairs of a design for the earlier members and one for the new member.
fn combine(
  step: Step,
  earlier: [Candidate],
  options: [Candidate],
  room: Load,
  edit effort: Effort,
) -> List<Candidate> {
  proved require every before in earlier { step.starts_from(before.tally) }
  proved require every option in options { step.adds(option.tally) }

  claim if succeeds { is_pruned(result) }
  claim if succeeds { are_pairs(result, earlier, options, step, room) }
  claim if succeeds { covers_pairs(result, earlier, options, step, room) }

  var found = List<Candidate>(), survivors = 0
  for done, option in options {
    invariant found.size >= survivors and if found.size == survivors { is_pruned(found) }
    invariant are_pairs(found, earlier, options, step, room)

    effort.check()
    effort.spend(2 * earlier.size)
    for at, before in earlier {
      invariant covers_pairs(found, earlier, options[..done], step, room)
      invariant covers_pairs(found, earlier[..at], [option], step, room)

      if before.join(option, step, room) is some(pair) {
        effort.spend(step.work())
        found.push(pair)
      }
    }

    // Pruning along the way keeps memory in proportion to the survivors, and not to the pairs.
    if found.size > 2 * survivors {
      found = prune(found, step.grid.value, edit effort)
      survivors = found.size
    }
  }

  if found.size > survivors { prune(found, step.grid.value, edit effort) } else { found }
}

fn prune(take found: List<Candidate>, grid: Grid, edit effort: Effort) -> List<Candidate> {
  proved require every candidate in found { candidate.tally.grid.value == grid }

  claim is_pruned(result)
  claim every survivor in result { (old found).has(survivor) }
  claim every rival: Build {
    if covers(old found, rival, grid.fewest, grid.most) {
      covers(result, rival, grid.fewest, grid.most)
    }
  }

  spec all = found
  survivors = candidates.undominated(found, edit effort)
  prove every survivor in survivors {
    every other in all {
      if survivor.beats(other) {
        survivor.is_as_good_as(other.tally.build.value, grid.fewest, grid.most)
      }
    }
  } by {
    // A design is only beaten by one that's as reliable whichever shared things are down.
    tallies.counts_decide(survivor.tally, other.tally)
  }

  survivors
}

// The rest is for the claims.

// Whether one of the candidates is at least as reliable as the rival, and costs and weighs no more.
internal spec fn covers(found: [Candidate], rival: Build, fewest: Int, most: Int) -> Bool {
  any candidate in found { candidate.is_as_good_as(rival, fewest, most) }
}

// These are designs for the layout that fit, and no design that fits is better than all of them.
internal spec fn is_front(found: [Candidate], layout: Layout, room: Load) -> Bool {
  are_designs(found, layout, room) and every rival: Build {
    if allows(layout, rival) and fits(rival, room) {
      covers(found, rival, layout.needed, layout.needed)
    }
  }
}

// The same, but only of the designs that the outlook admits.
internal spec fn is_hopeful_front(
  found: [Candidate],
  layout: Layout,
  room: Load,
  outlook: Outlook,
) -> Bool {
  are_designs(found, layout, room) and every rival: Build {
    if allows(layout, rival) and fits(rival, room) and outlook.admits(rival) {
      covers(found, rival, layout.needed, layout.needed)
    }
  }
}

spec fn are_designs(found: [Candidate], layout: Layout, room: Load) -> Bool {
  every candidate in found {
    candidate.tally.is_for(layout)
      and candidate.load.is_within(room)
      and candidate.tally.grid.value == found[0].tally.grid.value
  }
}
