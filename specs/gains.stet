// Compares the reliabilities of two builds that may have different numbers of outcomes, as when one
// has more slots than the other.

import ../builds { Build, Member, outcomes_of, votes, ways_while }
import ./outages { Outage, if_down, if_up, nothing_down }

// It's above 0 if at least `count` of a's members are more likely to work than as many of b's, and
// 0 if the two are as likely.
pub spec fn gain(a: Build, b: Build, count: Int) -> Int { gain_while(a, b, count, nothing_down()) }

// The same, while these shared things are down.
pub spec fn gain_while(a: Build, b: Build, count: Int, down: Outage) -> Int {
  gain_across(a, count, b, count, down)
}

// The same, for builds that need different numbers of members.
pub spec fn gain_across(a: Build, a_needs: Int, b: Build, b_needs: Int, down: Outage) -> Int {
  ways_while(a, a_needs, down) * outcomes_of(b) - ways_while(b, b_needs, down) * outcomes_of(a)
}

// Whether `a` is at least as reliable, however many members are needed and whatever is down.
pub spec fn is_no_weaker(a: Build, b: Build) -> Bool {
  every count: Int {
    every down: Outage { gain_while(a, b, count, down) >= 0 }
  }
}

pub proof fn gains_chain(a: Build, b: Build, c: Build, count: Int) {
  require gain(b, c, count) >= 0

  claim if gain(a, b, count) >= 0 { gain(a, c, count) >= 0 }
  claim if gain(a, b, count) > 0 { gain(a, c, count) > 0 }

  prove gain(a, c, count) * outcomes_of(b)
    == gain(a, b, count) * outcomes_of(c) + gain(b, c, count) * outcomes_of(a)
}

// Adding a slot that never works changes no chance.
pub proof fn empty_slots_change_nothing(build: Build, other: Build) {
  require build is :joined(_, member)
    and member.supplies is none
    and member.needed == 1
    and member.build.value is :fitted(fitting)
    and fitting.ways == 0

  claim if build is :joined(earlier, _) {
    (if is_no_weaker(earlier.value, other) { is_no_weaker(build, other) })
      and if is_no_weaker(other, earlier.value) { is_no_weaker(other, build) }
  }

  if build is :joined(earlier, member) {
    all = outcomes_of(member.build.value)
    prove every count: Int {
      every down: Outage {
        gain_while(build, other, count, down) == gain_while(earlier.value, other, count, down) * all
          and gain_while(other, build, count, down)
            == gain_while(other, earlier.value, count, down) * all
      }
    }
  }
}

// If both halves of `a` are no weaker than b's, then neither is `a`. It only ties if each half that
// could decide the matter does.
pub proof fn joining_keeps_gains(a: Build, b: Build, count: Int, down: Outage) {
  require a is :joined(a_start, a_last)
    and b is :joined(b_start, b_last)
    and a_last.supplies == b_last.supplies
    and is_no_weaker(a_start.value, b_start.value)
    and gain_across(a_last.build.value, a_last.needed, b_last.build.value, b_last.needed, down) >= 0
  require Int.min_value() <= count <= Int.max_value()

  claim gain_while(a, b, count, down) >= 0
  claim if count > 0 and a is :joined(a_start, a_last) and b is :joined(b_start, b_last) {
    mine = mix_of(a_start.value, a_last, count, down)
    (nearly, enough, last) = gains_of(a_start.value, a_last, b_start.value, b_last, count, down)
    (gain_while(a, b, count, down) == 0) == mine.ties(nearly, enough, last)
  }

  if count > 0 and a is :joined(a_start, a_last) and b is :joined(b_start, b_last) {
    builds.working_helps(a_start.value, a_last.supplies, count, down)
    builds.working_helps(b_start.value, b_last.supplies, count, down)
    mine = mix_of(a_start.value, a_last, count, down)
    theirs = mix_of(b_start.value, b_last, count, down)
    (nearly, enough, last) = gains_of(a_start.value, a_last, b_start.value, b_last, count, down)
    prove ways_while(a, count, down) == mine.ways() and outcomes_of(a) == mine.all * mine.last_all
    prove ways_while(b, count, down) == theirs.ways()
      and outcomes_of(b) == theirs.all * theirs.last_all
    mixes_compare(mine, theirs, nearly, enough, last, gain_while(a, b, count, down))
  }
}

// The numbers that a join's chance is made of. Out of `all` outcomes, the earlier members will do
// if the last one works in `nearly`, and even if it fails in `enough`. The last member works in
// `works` out of `last_all`.
spec data Mix { nearly: Int, enough: Int, all: Int, works: Int, last_all: Int }

spec fn mix_of(start: Build, last: Member, count: Int, down: Outage) -> Mix {
  Mix {
    nearly: ways_while(start, count - votes(last.supplies), if_up(last.supplies, down)),
    enough: ways_while(start, count, if_down(last.supplies, down)),
    all: outcomes_of(start),
    works: ways_while(last.build.value, last.needed, down),
    last_all: outcomes_of(last.build.value),
  }
}

// One join's gains over another, in `nearly`, `enough` and `works`.
spec fn gains_of(
  a: Build,
  a_last: Member,
  b: Build,
  b_last: Member,
  count: Int,
  down: Outage,
) -> (Int, Int, Int) {
  (
    gain_while(a, b, count - votes(a_last.supplies), if_up(a_last.supplies, down)),
    gain_while(a, b, count, if_down(a_last.supplies, down)),
    gain_across(a_last.build.value, a_last.needed, b_last.build.value, b_last.needed, down),
  )
}

// Whether a join with these gains over another only ties with it.
spec fn Mix.ties(self, nearly: Int, enough: Int, last: Int) -> Bool {
  (nearly == 0 or @works == 0)
    and (enough == 0 or (@works == @last_all and last == 0))
    and (last == 0 or @nearly == @enough)
}

spec fn Mix.is_valid(self) -> Bool {
  @nearly >= @enough and @all > 0 and 0 <= @works <= @last_all and @last_all > 0
}

spec fn Mix.ways(self) -> Int { @nearly * @works + @enough * (@last_all - @works) }

// The last four are a's gains over b, for each of those chances and for the join.
proof fn mixes_compare(a: Mix, b: Mix, nearly: Int, enough: Int, last: Int, total: Int) {
  require nearly == a.nearly * b.all - b.nearly * a.all
  require enough == a.enough * b.all - b.enough * a.all
  require last == a.works * b.last_all - b.works * a.last_all
  require total == a.ways() * (b.all * b.last_all) - b.ways() * (a.all * a.last_all)
  require a.is_valid(), b.is_valid(), nearly >= 0, enough >= 0, last >= 0

  claim total >= 0
  claim (total == 0) == a.ties(nearly, enough, last)

  // The total is a sum of three terms that can't be negative.
  prove total
    == nearly * a.works * b.last_all
      + enough * (a.last_all - a.works) * b.last_all
      + last * (b.nearly - b.enough) * a.all

  sign_of_product(last, b.nearly - b.enough, a.all)
}

proof fn sign_of_product(a: Int, b: Int, c: Int) {
  require a >= 0, b >= 0, c > 0

  claim a * b * c >= 0 and (a * b * c == 0) == (a == 0 or b == 0)
}
