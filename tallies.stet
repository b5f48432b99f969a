// Works out how reliable a group is, one member at a time.

part proofs/tallies

import big { Nat }
import ./builds { Build, Member, outcomes_of, votes, ways_of, ways_while }
import ./grids { Grid, Need }
import ./layouts { Layout, allows, allows_first }
import ./parts { Fitting }
import ./reliability { Reliability }
import ./specs/outages { Outage, if_down, if_up, outage_of }

// The reliability of a slot's build, or of one for the first few members of a group.
//
// One number can't say how reliable an unfinished group is. If it needs two of three, then whether
// one pair beats another may depend on the third member. Nor can it for a group that relies on a
// shared thing, since the weaker design may be the one that works when the rest of the system is
// down. So `ways` counts the outcomes that meet each need that could still decide the matter. A
// slot, or a finished group that relies on nothing, has just one count.
internal type Tally {
  internal readonly build: Frozen<Build>,
  internal readonly grid: Frozen<Grid>,
  internal readonly ways: List<Nat>,
}
  claim are_ways_of(@build.value, @grid.value, @ways)
  claim @ways.size == @grid.size()

  // The first count is with nothing down.
  claim if @grid.fewest <= @grid.most {
    @ways.size > 0 and @ways[0].value() == ways_of(@build.value, @grid.fewest)
  }

internal fn Tally.of(fitting: Fitting) -> Tally {
  build = Frozen.of(Build.fitted(Frozen.of(fitting)))
  Tally { build, grid: Frozen.of(Grid { fewest: 1, most: 1 }), ways: [Nat.from_u64(fitting.ways)] }
}

internal fn Tally.of_place(name: Text) -> Tally {
  Tally {
    build: Frozen.of(Build.place(Frozen.of(name))),
    grid: Frozen.of(Grid { fewest: 1, most: 1, relies_on: [name] }),
    ways: [Nat.from_u64(1), Nat.zero()],
  }
}

internal fn Tally.of_no_members() -> Tally {
  Tally {
    build: Frozen.of(Build.no_members),
    grid: Frozen.of(Grid { fewest: 1, most: 0 }),
    ways: [],
  }
}

// Both have to count the same numbers of members, out of the same outcomes.
internal fn Tally.is_as_reliable_as(self, other: Tally) -> Bool {
  require @ways.size == other.ways.size

  claim result == every at, ways in @ways { ways.value() >= other.ways[at].value() }

  for at, ways in @ways {
    if ways.compare(other.ways[at]) < 0 { return false }
  }

  true
}

// Adds one member to a group.
internal type Step {
  internal readonly earlier: Stage,
  internal readonly member: Stage,
  internal readonly supplies: Frozen<Text>?,
  internal readonly grid: Frozen<Grid>,
  // Where the counts for each of the grid's needs come from.
  sources: List<Source>,
} where 1 <= grid.fewest <= grid.most
  claim are_sources(@sources, @grid.value, @earlier.grid, @member.grid, @supplies)

// What all of the designs for a member, or for the members before it, have in common.
internal data Stage { grid: Grid, outcomes: Nat }

internal fn Stage.of_no_members() -> Stage {
  Stage { grid: Grid { fewest: 1, most: 0 }, outcomes: Nat.from_u64(1) }
}

// A need is met if the member works and the earlier ones meet what's left of it, or if the member
// fails and they do without it. `member` is a position in the member's tally.
data Source { member: Int, if_works: Earlier, if_fails: Earlier }

// The outcomes in which the earlier members meet a need, unless it's a position in their tally.
type Earlier = all | at(Int) | too_few

// The step that adds the member at `at` to a group that needs `needed` of its `size` members.
internal fn Step.new(
  needed: Int,
  size: Size,
  at: Size,
  earlier: Stage,
  member: Stage,
  supplies: Frozen<Text>?,
) -> Step {
  require 1 <= needed <= size, at < size

  claim result.earlier == earlier and result.member == member and result.supplies == supplies
  claim result.grid.fewest == max(needed - (size - at - 1), 1)
  claim result.grid.most == min(needed, at + 1)

  // Once a shared thing is supplied, its chance is in the counts, so it needs none of its own.
  var relies_on = earlier.grid.relies_on.filter(name => name != supplies?.value)
  for name in member.grid.relies_on { relies_on.push_unique(name) }

  // Fewer members than this would be too few even if all of the rest worked.
  grid = Grid { fewest: max(needed - (size - at - 1), 1), most: min(needed, at + 1), relies_on }
  needs = grid.needs()
  sources = needs.map(need => source_of(need, earlier.grid, member.grid, supplies))
  proof each_need_has_its_source(sources, needs, grid, earlier.grid, member.grid, supplies)
  Step { earlier, member, supplies, grid: Frozen.of(grid), sources }
}

fn source_of(need: Need, earlier: Grid, member: Grid, supplies: Frozen<Text>?) -> Source {
  claim is_source(result, need.count, outage_of(need.down), earlier, member, supplies)

  (if_works, if_fails) = match supplies {
    none => (look_up(earlier, need.count - 1, need.down), look_up(earlier, need.count, need.down))
    some(name) => (
      look_up(earlier, need.count, need.down.filter(other => other != name.value)),
      look_up(earlier, need.count, need.down + [name.value]),
    )
  }

  Source { member: member.position(member.fewest, need.down), if_works, if_fails }
}

fn look_up(grid: Grid, count: Int, down: [Text]) -> Earlier {
  claim points_to(result, grid, count, outage_of(down))

  if count <= 0 {
    :all
  } else if count > grid.most {
    :too_few
  } else {
    :at(grid.position(count, down))
  }
}

internal fn Step.join(self, earlier: Tally, member: Tally) -> Tally {
  proved require @starts_from(earlier) and @adds(member)

  claim result.grid.value == @grid.value
  claim @makes(result.build.value, earlier.build.value, member.build.value)

  var ways = List<Nat>()
  for source in @sources {
    works = member.ways[source.member]
    var total = @times(earlier, source.if_works, works)
    if source.if_fails is not :too_few {
      breaks = @member.outcomes.checked_sub(works) else panic("a chance is at most 1")
      total = total.add(@times(earlier, source.if_fails, breaks))
    }

    ways.push(total)
  }

  last = Member { build: member.build, needed: @member.grid.fewest, supplies: @supplies }
  build = Build.joined(earlier.build, last)
  proof the_totals_are_right(self, earlier, member, build, ways)
  Tally { build: Frozen.of(build), grid: @grid, ways }
}

// These are rough times, in the nanoseconds of efforts.stet. A pair has a build to allocate, and a
// place to find in a sort. Each of its counts is a new big integer, whose multiplications go
// through each limb of one number for each limb of the other.
const work_per_pair = 150
const work_per_count = 50
const work_per_limb_product = 2

// About how much effort it takes to make a pair, and to sort it among the others.
internal fn Step.work(self) -> Int {
  multiplying = work_per_limb_product * @earlier.outcomes.limbs.size * @member.outcomes.limbs.size
  work_per_pair + @sources.size * (work_per_count + multiplying)
}

fn Step.times(self, earlier: Tally, which: Earlier, factor: Nat) -> Nat {
  claim result.value() == @value(earlier, which) * factor.value()

  match which {
    :all => @earlier.outcomes.mul(factor)
    :at(position) => earlier.ways[position].mul(factor)
    :too_few => Nat.zero()
  }
}

// The stage that the next step starts from.
internal fn Step.after(self) -> Stage {
  Stage { grid: @grid.value, outcomes: @earlier.outcomes.mul(@member.outcomes) }
}

internal fn Tally.reliability(self, layout: Layout) -> Reliability {
  proved require @is_for(layout)

  // Otherwise it would take a shared thing that nothing supplies never to fail.
  require @grid.relies_on.is_empty()

  claim result.ways.value() == ways_of(@build.value, layout.needed)
  claim result.outcomes.value() == layout.outcomes.value()

  Reliability { ways: @ways[0], outcomes: layout.outcomes }
}

// The rest is for the claims.

spec fn are_ways_of(build: Build, grid: Grid, ways: [Nat]) -> Bool {
  every count in grid.fewest..grid.most + 1 {
    every down: Outage {
      at = grid.position_of(count, down)
      0 <= at < ways.size and ways[at].value() == ways_while(build, count, down)
    }
  }
}

// Whether it has the counts from `fewest` to `most`, and no others.
internal spec fn Tally.counts(self, fewest: Int, most: Int) -> Bool {
  @grid.fewest == fewest and @grid.most == most
}

// Whether it's the tally of one of the layout's designs.
internal spec fn Tally.is_for(self, layout: Layout) -> Bool {
  allows(layout, @build.value) and @counts(layout.needed, layout.needed)
}

// Whether it's the tally of a design for the first `count` members of a group.
internal spec fn Tally.is_for_first(self, needed: Int, members: [Layout], count: Int) -> Bool {
  allows_first(members, count, @build.value)
    and @counts(fewest_after(needed, members, count), min(needed, count))
}

internal spec fn fewest_after(needed: Int, members: [Layout], count: Int) -> Int {
  max(needed - (members.size - count), 1)
}

internal spec fn Step.starts_from(self, earlier: Tally) -> Bool {
  earlier.grid.value == @earlier.grid
    and earlier.counts(
      max(@grid.fewest - 1, 1),
      min(@grid.most, builds.size_of(earlier.build.value)),
    )
    and outcomes_of(earlier.build.value) == @earlier.outcomes.value()
}

internal spec fn Step.adds(self, member: Tally) -> Bool {
  member.grid.value == @member.grid
    and @member.grid.fewest == @member.grid.most
    and outcomes_of(member.build.value) == @member.outcomes.value()
}

internal spec fn Step.makes(self, build: Build, earlier: Build, member: Build) -> Bool {
  build is :joined(start, last)
    and start.value == earlier
    and last.build.value == member
    and last.needed == @member.grid.fewest
    and last.supplies == @supplies
}

// This compares reliabilities in every outage, if both builds have the same number of outcomes.
internal spec fn as_reliable(a: Build, b: Build, fewest: Int, most: Int) -> Bool {
  every count in fewest..most + 1 {
    every down: Outage { ways_while(a, count, down) >= ways_while(b, count, down) }
  }
}

// Comparing two tallies covers every outage, since the things that they don't count don't matter.
internal proof fn counts_decide(a: Tally, b: Tally) {
  require a.grid.value == b.grid.value
  require every at, ways in a.ways { ways.value() >= b.ways[at].value() }

  claim as_reliable(a.build.value, b.build.value, a.grid.fewest, a.grid.most)
}

// This is why it's safe to discard a dominated design: nothing that's built on it can overtake
// what's built on the better one.
internal proof fn better_members_make_a_better_group(
  needed: Int,
  members: [Layout],
  at: Int,
  a: Build,
  b: Build,
) {
  require 1 <= needed <= members.size, 0 <= at < members.size
  require allows_first(members, at + 1, a), allows_first(members, at + 1, b)
  require a is :joined(a_start, a_last)
    and b is :joined(b_start, b_last)
    and as_reliable(
      a_start.value,
      b_start.value,
      fewest_after(needed, members, at),
      min(needed, at),
    )
    and as_reliable(a_last.build.value, b_last.build.value, members[at].needed, members[at].needed)

  claim as_reliable(a, b, fewest_after(needed, members, at + 1), min(needed, at + 1))

  if a is :joined(a_start, a_last) and b is :joined(b_start, b_last) {
    layouts.known_of_first(members, at, a_start.value)
    layouts.known_of_first(members, at, b_start.value)
    layouts.known_of_design(members[at], a_last.build.value)
    layouts.known_of_design(members[at], b_last.build.value)
    supplies = members[at].supplies
    prove every count in fewest_after(needed, members, at + 1)..min(needed, at + 1) + 1 {
      every down: Outage { ways_while(a, count, down) >= ways_while(b, count, down) }
    } by {
      left = count - votes(supplies)
      builds.too_few_members(b_start.value, left, if_up(supplies, down))
      builds.working_helps(a_start.value, supplies, count, down)
      builds.mix_rises(
        (
          ways_while(a_start.value, left, if_up(supplies, down)),
          ways_while(a_start.value, count, if_down(supplies, down)),
          ways_while(a_last.build.value, members[at].needed, down),
        ),
        (
          ways_while(b_start.value, left, if_up(supplies, down)),
          ways_while(b_start.value, count, if_down(supplies, down)),
          ways_while(b_last.build.value, members[at].needed, down),
        ),
        members[at].outcomes.value(),
      )
    }
  }
}
