// What a search may pass over, because it can't be part of any design that's wanted.

import ./builds { Build, cost_of }
import ./candidates { Candidate }
import ./layouts { Layout }
import ./tallies

// For one layout. If it's a group, `previews` is either empty or has one for each member.
internal data Outlook { cutoffs: Cutoffs = Cutoffs {}, previews: List<Preview> = [] }

// For one of a group's members, and for the designs of those before it.
internal data Preview { earlier: Cutoffs = Cutoffs {}, member: Outlook = Outlook {} }

// A design that's dominated by `like` is of no use if it costs more than `most_cost`.
internal data Cutoff { like: Candidate, most_cost: Int }

// They're in order of `most_cost`, though only speed depends on that.
internal data Cutoffs { all: List<Cutoff> = [] }

// If reliability is one number, only the last few cutoffs below a design's cost are worth trying.
const nearby = 8

const no_preview = Preview {}

internal fn Outlook.preview(self, at: Int) -> read Preview { @previews.get(at) else no_preview }

internal fn Outlook.suits(self, members: [Layout]) -> Bool {
  @previews.size == members.size or @previews.is_empty()
}

internal fn Cutoffs.plus(self, more: [Cutoff]) -> Cutoffs {
  claim every build: Build {
    if result.rules_out(build) { @rules_out(build) or any_rules_out(more, build) }
  }

  Cutoffs { all: (copy @all + more).sorted_by(it => it.most_cost) }
}

// Leaves out the candidates that are of no use.
internal fn Cutoffs.sift(self, take found: List<Candidate>) -> List<Candidate> {
  claim if @all.is_empty() { result == old found }
  claim every kept in result { (old found).has(kept) }
  claim every it in old found {
    result.has(it) or every rival: Build {
      if it.is_no_worse_than(rival) { @rules_out(rival) }
    }
  }

  if not @all.is_empty() { found.retain(it => not @exclude(it)) }
  found
}

// Whether the candidate is of no use, along with all that it dominates.
fn Cutoffs.exclude(self, candidate: Candidate) -> Bool {
  claim every rival: Build {
    if result and candidate.is_no_worse_than(rival) { @rules_out(rival) }
  }

  end = @all.partition_point(it => it.most_cost < candidate.load.cost)
  start = if candidate.tally.ways.size == 1 { max(end - nearby, 0) } else { 0 }
  for cutoff in reverse @all[start..end] {
    if cutoff.most_cost < candidate.load.cost and cutoff.applies_to(candidate) { return true }
  }

  false
}

// Returns how much more the candidate could cost and still be of use, or -1 if it's of none.
internal fn Cutoffs.headroom_for(self, candidate: Candidate, limit: Int) -> Int {
  require candidate.load.cost <= limit

  claim -1 <= result <= limit - candidate.load.cost
  claim every rival: Build {
    if candidate.is_no_worse_than(rival)
        and candidate.load.cost + result < cost_of(rival) <= limit {
      @rules_out(rival)
    }
  }

  if @exclude(candidate) { return -1 }

  start = @all.partition_point(it => it.most_cost < candidate.load.cost)
  most = @all[start..].first_where(it => it.applies_to(candidate))?.most_cost else limit
  most.clamp(candidate.load.cost - 1, limit) - candidate.load.cost
}

fn Cutoff.applies_to(self, candidate: Candidate) -> Bool {
  claim every rival: Build {
    if result and candidate.is_no_worse_than(rival) { @like.is_no_worse_than(rival) }
  }

  if not (@like.dominates(candidate) and @like.tally.grid == candidate.tally.grid) { return false }

  // Comparing the counts covers every outage, since both rely on the same things.
  proof tallies.counts_decide(@like.tally, candidate.tally)
  true
}

// The rest is for the claims.

internal spec fn Cutoff.rules_out(self, build: Build) -> Bool {
  @like.is_no_worse_than(build) and cost_of(build) > @most_cost
}

internal spec fn any_rules_out(cutoffs: [Cutoff], build: Build) -> Bool {
  any cutoff in cutoffs { cutoff.rules_out(build) }
}

internal spec fn Cutoffs.rules_out(self, build: Build) -> Bool { any_rules_out(@all, build) }

// Whether nothing in the build is ruled out.
internal spec fn Outlook.admits(self, build: Build) -> Bool {
  not @cutoffs.rules_out(build) and admits_first(@previews, @previews.size, build)
}

// The same, inside a build for the first `count` members.
internal spec fn admits_first(previews: [Preview], count: Int, build: Build) -> Bool {
  if count <= 0 or count > previews.size { return true }
  :joined(earlier, last) = build else return true
  not previews[count - 1].earlier.rules_out(earlier.value)
    and previews[count - 1].member.admits(last.build.value)
    and admits_first(previews, count - 1, earlier.value)
}
