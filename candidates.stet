// Keeps the designs of a group that no other dominates.

import ./parts { Load }
import ./tallies { Tally }

// A design for a slot, or for the first few members of a group.
internal data Candidate { load: Load, tally: Tally }

fn Candidate.dominates(self, other: Candidate) -> Bool {
  @load.is_within(other.load) and @tally.is_as_reliable_as(other.tally)
}

// Orders by cost, weight and then falling reliability, so no candidate is beaten by a later one.
fn comes_before(a: Candidate, b: Candidate) -> Bool {
  if a.load.cost != b.load.cost { return a.load.cost < b.load.cost }
  if a.load.weight != b.load.weight { return a.load.weight < b.load.weight }
  for at, ways in a.tally.ways {
    order = ways.compare(b.tally.ways[at])
    if order != 0 { return order > 0 }
  }

  false
}

// Returns the candidates that no other dominates, by cost and then weight. Of several that tie in
// every way, it keeps the first.
internal fn undominated(take candidates: List<Candidate>) -> List<Candidate> {
  candidates.sort_with(comes_before)

  var kept = List<Candidate>(), rivals = Rivals {}
  for candidate in take candidates {
    if rivals.dominate(candidate, kept) { continue }
    rivals.add(candidate, kept)
    kept.push(candidate)
  }

  kept
}

// The positions of the kept candidates that a later one has to be compared with, lightest first. A
// later one never costs less, so a rival can go once another is as light and as reliable.
type Rivals { positions: List<Size> = [] }

fn Rivals.dominate(self, candidate: Candidate, kept: [Candidate]) -> Bool {
  end = @positions.partition_point(at => kept[at].load.weight <= candidate.load.weight)

  // If reliability is one number, it rises with the rivals' weight, so only the last can dominate.
  start = if candidate.tally.ways.size == 1 { max(end - 1, 0) } else { 0 }
  for at in reverse @positions[start..end] {
    if kept[at].dominates(candidate) { return true }
  }

  false
}

// Adds the candidate that's about to be pushed onto `kept`.
fn Rivals.add(edit self, candidate: Candidate, kept: [Candidate]) {
  start = @positions.partition_point(at => kept[at].load.weight < candidate.load.weight)
  if candidate.tally.ways.size == 1 {
    beaten =
      @positions[start..].partition_point(at => candidate.tally.is_as_reliable_as(kept[at].tally))
    @positions.remove_range(start, start + beaten)
  } else {
    @positions.retain(at => {
      kept[at].load.weight < candidate.load.weight
        or not candidate.tally.is_as_reliable_as(kept[at].tally)
    })
  }

  @positions.insert(start, kept.size)
}
