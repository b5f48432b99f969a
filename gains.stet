// Compares the reliabilities of two builds that may have different numbers of outcomes, as when one
// has more slots than the other.

import ./builds { Build, outcomes_of, ways_of }

// It's above 0 if at least `count` of a's members are more likely to work than as many of b's, and
// 0 if the two are as likely.
internal spec fn gain(a: Build, b: Build, count: Int) -> Int {
  ways_of(a, count) * outcomes_of(b) - ways_of(b, count) * outcomes_of(a)
}

// The same, for builds that need different numbers of members.
internal spec fn gain_across(a: Build, a_needs: Int, b: Build, b_needs: Int) -> Int {
  ways_of(a, a_needs) * outcomes_of(b) - ways_of(b, b_needs) * outcomes_of(a)
}

// Whether `a` is at least as reliable, however many members are needed.
internal spec fn is_no_weaker(a: Build, b: Build) -> Bool {
  every count: Int { gain(a, b, count) >= 0 }
}

internal proof fn gains_chain(a: Build, b: Build, c: Build, count: Int) {
  require gain(b, c, count) >= 0

  claim if gain(a, b, count) >= 0 { gain(a, c, count) >= 0 }
  claim if gain(a, b, count) > 0 { gain(a, c, count) > 0 }

  prove gain(a, c, count) * outcomes_of(b)
    == gain(a, b, count) * outcomes_of(c) + gain(b, c, count) * outcomes_of(a)
}

// Adding a member that never works changes no chance.
internal proof fn empty_slots_change_nothing(build: Build, other: Build) {
  require build is :joined(_, member) and ways_of(member.build.value, member.needed) == 0

  claim if build is :joined(earlier, _) {
    (if is_no_weaker(earlier.value, other) { is_no_weaker(build, other) })
      and if is_no_weaker(other, earlier.value) { is_no_weaker(other, build) }
  }

  if build is :joined(earlier, member) {
    all = outcomes_of(member.build.value)
    prove every count: Int {
      gain(build, other, count) == gain(earlier.value, other, count) * all
        and gain(other, build, count) == gain(other, earlier.value, count) * all
    }
  }
}

// If both halves of `a` are no weaker than b's, then neither is `a`. It only ties if each half that
// could decide the matter does.
internal proof fn joining_keeps_gains(a: Build, b: Build, count: Int) {
  require a is :joined(a_start, a_last)
    and b is :joined(b_start, b_last)
    and is_no_weaker(a_start.value, b_start.value)
    and gain_across(a_last.build.value, a_last.needed, b_last.build.value, b_last.needed) >= 0
  require Int.min_value() <= count <= Int.max_value()

  claim gain(a, b, count) >= 0
  claim if count > 0 and a is :joined(a_start, a_last) and b is :joined(b_start, b_last) {
    works = ways_of(a_last.build.value, a_last.needed)
    is_sure = works == outcomes_of(a_last.build.value)
    last_ties =
      gain_across(a_last.build.value, a_last.needed, b_last.build.value, b_last.needed) == 0
    (gain(a, b, count) == 0)
      == ((gain(a_start.value, b_start.value, count - 1) == 0 or works == 0)
        and (gain(a_start.value, b_start.value, count) == 0 or (is_sure and last_ties))
        and (last_ties or ways_of(a_start.value, count - 1) == ways_of(a_start.value, count)))
  }

  if count > 0 and a is :joined(a_start, a_last) and b is :joined(b_start, b_last) {
    builds.needing_more_is_harder(a_start.value, count)
    mine = mix_of(a_start.value, a_last.build.value, a_last.needed, count)
    theirs = mix_of(b_start.value, b_last.build.value, b_last.needed, count)
    prove ways_of(a, count) == mine.ways() and outcomes_of(a) == mine.all * mine.last_all
    mixes_compare(
      mine,
      theirs,
      gain(a_start.value, b_start.value, count - 1),
      gain(a_start.value, b_start.value, count),
      gain_across(a_last.build.value, a_last.needed, b_last.build.value, b_last.needed),
      gain(a, b, count),
    )
  }
}

// The numbers that a join's chance is made of. Out of `all` outcomes, the earlier members are at
// most one short in `nearly`, and enough in `enough`. The last member works in `works` out of
// `last_all`.
spec data Mix { nearly: Int, enough: Int, all: Int, works: Int, last_all: Int }

spec fn mix_of(start: Build, last: Build, last_needs: Int, count: Int) -> Mix {
  Mix {
    nearly: ways_of(start, count - 1),
    enough: ways_of(start, count),
    all: outcomes_of(start),
    works: ways_of(last, last_needs),
    last_all: outcomes_of(last),
  }
}

spec fn Mix.is_valid(self) -> Bool {
  @nearly >= @enough and @all > 0 and 0 <= @works <= @last_all and @last_all > 0
}

spec fn Mix.ways(self) -> Int { @nearly * @works + @enough * (@last_all - @works) }

// The last four are a's gains over b, for each of those chances and for the join.
proof fn mixes_compare(a: Mix, b: Mix, nearly: Int, enough: Int, last: Int, total: Int) {
  require nearly == a.nearly * b.all - b.nearly * a.all
  require enough == a.enough * b.all - b.enough * a.all
  require last == a.works * b.last_all - b.works * a.last_all
  require total == a.ways() * (b.all * b.last_all) - b.ways() * (a.all * a.last_all)
  require a.is_valid(), b.is_valid(), nearly >= 0, enough >= 0, last >= 0

  claim total >= 0
  claim (total == 0)
    == ((nearly == 0 or a.works == 0)
      and (enough == 0 or (a.works == a.last_all and last == 0))
      and (last == 0 or a.nearly == a.enough))

  // The total is a sum of three terms that can't be negative.
  prove total
    == nearly * a.works * b.last_all
      + enough * (a.last_all - a.works) * b.last_all
      + last * (b.nearly - b.enough) * a.all

  sign_of_product(last, b.nearly - b.enough, a.all)
}

proof fn sign_of_product(a: Int, b: Int, c: Int) {
  require a >= 0, b >= 0, c > 0

  claim a * b * c >= 0 and (a * b * c == 0) == (a == 0 or b == 0)
}
