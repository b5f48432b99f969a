// Works out how reliable a group is, one member at a time.

import big { Nat }
import ./builds { Build, Member, outcomes_of, ways_of }
import ./parts { Fitting }
import ./reliability { Reliability }
import ./layouts { Layout, allows, allows_first }

// The reliability of a slot's build, or of one for the first few members of a group.
//
// One number can't say how reliable an unfinished group is. If it needs two of three, then whether
// one pair beats another may depend on the third member. So `ways[i]` counts the outcomes in which
// at least `fewest + i` members work, for each number that could still decide the matter. A slot or
// a finished group has just one count.
internal type Tally {
  internal readonly build: Frozen<Build>,
  internal readonly fewest: Int,
  internal readonly ways: List<Nat>,
}
  claim every at, ways in @ways { ways.value() == ways_of(@build.value, @fewest + at) }

internal fn Tally.of(fitting: Fitting) -> Tally {
  build = Frozen.of(Build.fitted(Frozen.of(fitting)))
  Tally { build, fewest: 1, ways: [Nat.from_u64(fitting.ways)] }
}

internal fn Tally.of_no_members() -> Tally {
  Tally { build: Frozen.of(Build.no_members), fewest: 1, ways: [] }
}

// Both have to count the same numbers of members, out of the same outcomes.
internal fn Tally.is_as_reliable_as(self, other: Tally) -> Bool {
  require @ways.size == other.ways.size

  claim result == every at, ways in @ways { ways.value() >= other.ways[at].value() }

  for at, ways in @ways {
    if ways.compare(other.ways[at]) < 0 { return false }
  }

  true
}

// Adds one member to a group. Afterward, it only matters whether at least `fewest`, and so on up to
// `most`, of the members so far work. Fewer would be too few even if all of the rest worked.
internal type Step {
  internal readonly earlier_size: Size,
  internal readonly earlier_outcomes: Nat,
  internal readonly member_outcomes: Nat,
  internal readonly member_needs: Int,
  internal readonly fewest: Int,
  internal readonly most: Int,
} where 1 <= fewest <= most <= earlier_size + 1

// The step that adds the member at `at` to a group that needs `needed` of its `size` members.
internal fn Step.new(
  needed: Int,
  size: Size,
  at: Size,
  earlier_outcomes: Nat,
  member_outcomes: Nat,
  member_needs: Int,
) -> Step {
  Step {
    earlier_size: at,
    earlier_outcomes,
    member_outcomes,
    member_needs,
    fewest: max(needed - (size - at - 1), 1),
    most: min(needed, at + 1),
  }
}

// At least n members work if the new one does and n - 1 earlier ones do, or if it fails and n do.
internal fn Step.join(self, earlier: Tally, member: Tally) -> Tally {
  proved require @starts_from(earlier) and @adds(member)

  claim result.counts(@fewest, @most)
  claim is_join(result.build.value, earlier.build.value, member.build.value, @member_needs)

  build = Build.joined(earlier.build, Member { build: member.build, needed: @member_needs })
  works = member.ways[0]
  var ways = List<Nat>()
  for count in @fewest..@most + 1 {
    invariant ways.size == count - @fewest
    invariant every at, counted in ways { counted.value() == ways_of(build, @fewest + at) }

    var total = if count == 1 {
      @earlier_outcomes.mul(works)
    } else {
      earlier.ways[count - 1 - earlier.fewest].mul(works)
    }

    // This is none if count is more than the number of earlier members.
    if earlier.ways.get(count - earlier.fewest) is some(enough) {
      breaks = @member_outcomes.checked_sub(works) else panic("a chance is at most 1")
      total = total.add(enough.mul(breaks))
    }

    proof builds.too_few_members(earlier.build.value, count)
    ways.push(total)
  }

  Tally { build: Frozen.of(build), fewest: @fewest, ways }
}

internal fn Tally.reliability(self, layout: Layout) -> Reliability {
  proved require @is_for(layout)

  claim result.ways.value() == ways_of(@build.value, layout.needed)
  claim result.outcomes.value() == layout.outcomes.value()

  Reliability { ways: @ways[0], outcomes: layout.outcomes }
}

// The rest is for the claims.

// Whether it has the counts from `fewest` to `most`, and no others.
internal spec fn Tally.counts(self, fewest: Int, most: Int) -> Bool {
  @fewest == fewest and @ways.size == most - fewest + 1
}

// Whether it's the tally of one of the layout's designs.
internal spec fn Tally.is_for(self, layout: Layout) -> Bool {
  allows(layout, @build.value) and @counts(layout.needed, layout.needed)
}

// Whether it's the tally of a design for the first `count` members of a group.
internal spec fn Tally.is_for_first(self, needed: Int, members: [Layout], count: Int) -> Bool {
  allows_first(members, count, @build.value)
    and @counts(fewest_after(needed, members, count), min(needed, count))
}

internal spec fn fewest_after(needed: Int, members: [Layout], count: Int) -> Int {
  max(needed - (members.size - count), 1)
}

internal spec fn Step.starts_from(self, earlier: Tally) -> Bool {
  earlier.counts(max(@fewest - 1, 1), min(@most, @earlier_size))
    and builds.size_of(earlier.build.value) == @earlier_size
    and outcomes_of(earlier.build.value) == @earlier_outcomes.value()
}

internal spec fn Step.adds(self, member: Tally) -> Bool {
  member.counts(@member_needs, @member_needs)
    and outcomes_of(member.build.value) == @member_outcomes.value()
}

internal spec fn is_join(build: Build, earlier: Build, member: Build, needed: Int) -> Bool {
  build is :joined(start, last)
    and start.value == earlier
    and last.build.value == member
    and last.needed == needed
}

// This compares reliabilities if both builds have the same number of outcomes.
internal spec fn as_reliable(a: Build, b: Build, fewest: Int, most: Int) -> Bool {
  every count in fewest..most + 1 { ways_of(a, count) >= ways_of(b, count) }
}

// This is why it's safe to discard a dominated design: nothing that's built on it can overtake
// what's built on the better one.
internal proof fn better_members_make_a_better_group(
  needed: Int,
  members: [Layout],
  at: Int,
  a: Build,
  b: Build,
) {
  require 1 <= needed <= members.size, 0 <= at < members.size
  require allows_first(members, at + 1, a), allows_first(members, at + 1, b)
  require a is :joined(a_start, a_last)
    and b is :joined(b_start, b_last)
    and as_reliable(
      a_start.value,
      b_start.value,
      fewest_after(needed, members, at),
      min(needed, at),
    )
    and ways_of(a_last.build.value, members[at].needed)
      >= ways_of(b_last.build.value, members[at].needed)

  claim as_reliable(a, b, fewest_after(needed, members, at + 1), min(needed, at + 1))

  if a is :joined(a_start, a_last) and b is :joined(b_start, b_last) {
    layouts.known_of_first(members, at, a_start.value)
    layouts.known_of_first(members, at, b_start.value)
    layouts.known_of_design(members[at], a_last.build.value)
    layouts.known_of_design(members[at], b_last.build.value)
    prove every count in fewest_after(needed, members, at + 1)..min(needed, at + 1) + 1 {
      ways_of(a, count) >= ways_of(b, count)
    } by {
      builds.too_few_members(b_start.value, count)
      builds.needing_more_is_harder(a_start.value, count)
      mix_rises(
        (
          ways_of(a_start.value, count - 1),
          ways_of(a_start.value, count),
          ways_of(a_last.build.value, members[at].needed),
        ),
        (
          ways_of(b_start.value, count - 1),
          ways_of(b_start.value, count),
          ways_of(b_last.build.value, members[at].needed),
        ),
        members[at].outcomes.value(),
      )
    }
  }
}

// Each triple is the ways for one fewer of the earlier members, for enough of them, and for the new
// member, which has `all` outcomes.
proof fn mix_rises(a: (Int, Int, Int), b: (Int, Int, Int), all: Int) {
  require a.0 >= b.0, a.1 >= b.1, all >= a.2 >= b.2 >= 0, a.0 >= a.1

  claim a.0 * a.2 + a.1 * (all - a.2) >= b.0 * b.2 + b.1 * (all - b.2)
}
