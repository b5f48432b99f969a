// Keeps the designs of a group that no other dominates.

part proofs/candidates

import ./builds { Build, cost_of, weight_of }
import ./efforts { Effort }
import ./parts { Fitting, Load }
import ./tallies { Step, Tally }

// A design for a slot, or for the first few members of a group.
internal type Candidate { internal readonly load: Load, internal readonly tally: Tally }
  claim @load.cost == cost_of(@tally.build.value) and @load.weight == weight_of(@tally.build.value)

internal fn Candidate.of(fitting: Fitting) -> Candidate {
  Candidate { load: fitting.load, tally: Tally.of(fitting) }
}

internal fn Candidate.of_place(name: Text) -> Candidate {
  Candidate { load: parts.no_load, tally: Tally.of_place(name) }
}

internal fn Candidate.of_no_members() -> Candidate {
  Candidate { load: parts.no_load, tally: Tally.of_no_members() }
}

// Adds a design for the next member, or returns none if the two don't fit in `room`.
internal fn Candidate.join(self, member: Candidate, step: Step, room: Load) -> Candidate? {
  proved require step.starts_from(@tally) and step.adds(member.tally)

  load = try @load.plus_within(member.load, room)
  Candidate { load, tally: step.join(@tally, member.tally) }
}

internal fn Candidate.dominates(self, other: Candidate) -> Bool {
  claim result == @beats(other)

  @load.is_within(other.load) and @tally.is_as_reliable_as(other.tally)
}

// Orders by cost, weight and then falling reliability, so no candidate is beaten by a later one.
fn comes_before(a: Candidate, b: Candidate) -> Bool {
  require a.tally.ways.size == b.tally.ways.size

  claim result == precedes(a, b)

  if a.load.cost != b.load.cost { return a.load.cost < b.load.cost }
  if a.load.weight != b.load.weight { return a.load.weight < b.load.weight }
  for at, ways in a.tally.ways {
    order = ways.compare(b.tally.ways[at])
    if order != 0 { return order > 0 }
  }

  false
}

// Returns the candidates that no other dominates, by cost and then weight. Of several that tie in
// every way, it keeps the first.
internal fn undominated(take candidates: List<Candidate>, edit effort: Effort) -> List<Candidate> {
  proved require are_comparable(candidates)

  claim is_pruned(result)
  claim every survivor in result { (old candidates).has(survivor) }

  // A candidate is discarded only for one that's at least as good.
  claim every candidate in old candidates {
    any survivor in result { survivor.beats(candidate) }
  }

  proof precedes_is_an_order(candidates)
  candidates.sort_with(comes_before)

  var kept = List<Candidate>(), rivals = Rivals {}
  spec sorted = candidates
  prove every j in 0..sorted.size {
    every i in 0..j { not precedes(sorted[j], sorted[i]) }
  }

  for at, candidate in take candidates {
    invariant every earlier in sorted[..at] {
      any survivor in kept { survivor.beats(earlier) }
    }

    invariant every survivor in kept { sorted[..at].has(survivor) }

    // The rivals are enough to test against, so nothing that's dominated is ever kept.
    invariant rivals.are_enough_for(kept) and is_pruned(kept)

    // With several counts, it may be compared with every rival.
    if candidate.tally.ways.size > 1 { effort.spend(4 * rivals.positions.size) }

    prove every survivor in kept { not precedes(candidate, survivor) }
    if rivals.dominate(candidate, kept) { continue }
    prove every survivor in kept { not candidate.beats(survivor) } by {
      a_later_one_can_only_tie(survivor, candidate)
    }

    rivals.add(candidate, kept)
    kept.push(candidate)
  }

  kept
}

// The positions of the kept candidates that a later one has to be compared with, lightest first. A
// later one never costs less, so a rival can go once another is as light and as reliable.
type Rivals { positions: List<Size> = [] }

fn Rivals.dominate(self, candidate: Candidate, kept: [Candidate]) -> Bool {
  proved require @are_enough_for(kept) and may_follow(candidate, kept)

  claim result == any rival in kept { rival.beats(candidate) }

  end = @positions.partition_point(at => kept[at].load.weight <= candidate.load.weight)

  // If reliability is one number, it rises with the rivals' weight, so only the last can dominate.
  start = if candidate.tally.ways.size == 1 { max(end - 1, 0) } else { 0 }
  for at in reverse @positions[start..end] {
    if kept[at].dominates(candidate) { return true }
  }

  prove every i in 0..@positions.size { not kept[@positions[i]].replaces(candidate) } by {
    if i < start { prove rises(kept[@positions[i]], kept[@positions[start]]) }
  }

  false
}

// Adds the candidate that's about to be pushed onto `kept`.
fn Rivals.add(edit self, candidate: Candidate, kept: [Candidate]) {
  proved require @are_enough_for(kept) and may_follow(candidate, kept)
  proved require every rival in kept { not rival.beats(candidate) }

  claim @are_enough_for(kept + [candidate])

  start = @positions.partition_point(at => kept[at].load.weight < candidate.load.weight)
  prove every i, at in @positions {
    (i < start) == (kept[at].load.weight < candidate.load.weight)
  }

  spec before = @positions
  if candidate.tally.ways.size == 1 {
    beaten =
      @positions[start..].partition_point(at => candidate.tally.is_as_reliable_as(kept[at].tally))

    @positions.remove_range(start, start + beaten)

    prove belongs_at(start, candidate, @positions, kept)
  } else {
    @positions.retain(at => {
      kept[at].load.weight < candidate.load.weight
        or not candidate.tally.is_as_reliable_as(kept[at].tally)
    })

    prove @positions == not_replaced(before, kept, candidate)
    proof lighter_ones_stay(before, kept, candidate, start)

    prove are_ranked(@positions, kept)
    prove belongs_at(start, candidate, @positions, kept)
  }

  @positions.insert(start, kept.size)
  proof replacements_are_enough(before, @positions, kept, candidate)
}

// The rest is for the claims.

internal spec fn Candidate.beats(self, other: Candidate) -> Bool {
  @load.cost <= other.load.cost
    and @load.weight <= other.load.weight
    and @tally.ways.size <= other.tally.ways.size
    and every at, ways in @tally.ways { ways.value() >= other.tally.ways[at].value() }
}

// They're in order of cost and then weight, and none beats or ties with another.
internal spec fn is_pruned(found: [Candidate]) -> Bool {
  every at, later in found {
    every earlier in found[..at] {
      (earlier.load.cost, earlier.load.weight) <= (later.load.cost, later.load.weight)
        and not earlier.beats(later)
        and not later.beats(earlier)
    }
  }
}

// They all count the same numbers of members.
internal spec fn are_comparable(found: [Candidate]) -> Bool {
  every candidate in found { candidate.tally.ways.size == found[0].tally.ways.size }
}

internal spec fn Candidate.is_as_good_as(self, rival: Build, fewest: Int, most: Int) -> Bool {
  @load.cost <= cost_of(rival)
    and @load.weight <= weight_of(rival)
    and tallies.as_reliable(@tally.build.value, rival, fewest, most)
}

// The same, for all of the counts that it has.
internal spec fn Candidate.is_no_worse_than(self, rival: Build) -> Bool {
  @is_as_good_as(rival, @tally.grid.fewest, @tally.grid.most)
}
