// Keeps the designs of a group that no other dominates.

import ./builds { Build, cost_of, weight_of }
import ./parts { Fitting, Load }
import ./tallies { Step, Tally }

// A design for a slot, or for the first few members of a group.
internal type Candidate { internal readonly load: Load, internal readonly tally: Tally }
  claim @load.cost == cost_of(@tally.build.value) and @load.weight == weight_of(@tally.build.value)

internal fn Candidate.of(fitting: Fitting) -> Candidate {
  Candidate { load: fitting.load, tally: Tally.of(fitting) }
}

internal fn Candidate.of_no_members() -> Candidate {
  Candidate { load: parts.no_load, tally: Tally.of_no_members() }
}

// Adds a design for the next member, or returns none if the two don't fit in `room`.
internal fn Candidate.join(self, member: Candidate, step: Step, room: Load) -> Candidate? {
  proved require step.starts_from(@tally) and step.adds(member.tally)

  load = try @load.plus_within(member.load, room)
  Candidate { load, tally: step.join(@tally, member.tally) }
}

fn Candidate.dominates(self, other: Candidate) -> Bool {
  claim result == @beats(other)

  @load.is_within(other.load) and @tally.is_as_reliable_as(other.tally)
}

// Orders by cost, weight and then falling reliability, so no candidate is beaten by a later one.
fn comes_before(a: Candidate, b: Candidate) -> Bool {
  if a.load.cost != b.load.cost { return a.load.cost < b.load.cost }
  if a.load.weight != b.load.weight { return a.load.weight < b.load.weight }
  for at, ways in a.tally.ways {
    order = ways.compare(b.tally.ways[at])
    if order != 0 { return order > 0 }
  }

  false
}

// Returns the candidates that no other dominates, by cost and then weight. Of several that tie in
// every way, it keeps the first.
internal fn undominated(take candidates: List<Candidate>) -> List<Candidate> {
  claim every survivor in result { (old candidates).has(survivor) }

  // A candidate is discarded only for one that's at least as good.
  claim every candidate in old candidates {
    any survivor in result { survivor.beats(candidate) }
  }

  candidates.sort_with(comes_before)

  var kept = List<Candidate>(), rivals = Rivals {}
  spec sorted = candidates
  for at, candidate in take candidates {
    invariant every earlier in sorted[..at] {
      any survivor in kept { survivor.beats(earlier) }
    }

    if rivals.dominate(candidate, kept) { continue }
    rivals.add(candidate, kept)
    kept.push(candidate)
  }

  kept
}

// The positions of the kept candidates that a later one has to be compared with, lightest first. A
// later one never costs less, so a rival can go once another is as light and as reliable.
type Rivals { positions: List<Size> = [] }

fn Rivals.dominate(self, candidate: Candidate, kept: [Candidate]) -> Bool {
  claim if result {
    any rival in kept { rival.beats(candidate) }
  }

  end = @positions.partition_point(at => kept[at].load.weight <= candidate.load.weight)

  // If reliability is one number, it rises with the rivals' weight, so only the last can dominate.
  start = if candidate.tally.ways.size == 1 { max(end - 1, 0) } else { 0 }
  for at in reverse @positions[start..end] {
    if kept[at].dominates(candidate) { return true }
  }

  false
}

// Adds the candidate that's about to be pushed onto `kept`.
fn Rivals.add(edit self, candidate: Candidate, kept: [Candidate]) {
  start = @positions.partition_point(at => kept[at].load.weight < candidate.load.weight)
  if candidate.tally.ways.size == 1 {
    beaten =
      @positions[start..].partition_point(at => candidate.tally.is_as_reliable_as(kept[at].tally))
    @positions.remove_range(start, start + beaten)
  } else {
    @positions.retain(at => {
      kept[at].load.weight < candidate.load.weight
        or not candidate.tally.is_as_reliable_as(kept[at].tally)
    })
  }

  @positions.insert(start, kept.size)
}

// The rest is for the claims.

internal spec fn Candidate.beats(self, other: Candidate) -> Bool {
  @load.cost <= other.load.cost
    and @load.weight <= other.load.weight
    and @tally.ways.size <= other.tally.ways.size
    and every at, ways in @tally.ways { ways.value() >= other.tally.ways[at].value() }
}

internal spec fn Candidate.is_as_good_as(self, rival: Build, fewest: Int, most: Int) -> Bool {
  @load.cost <= cost_of(rival)
    and @load.weight <= weight_of(rival)
    and tallies.as_reliable(@tally.build.value, rival, fewest, most)
}
