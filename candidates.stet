// Keeps the designs of a group that no other dominates.

import big { Nat }
import ./builds { Build }
import ./parts { Load }

// A design for a slot, or for the first few members of a group.
//
// One number can't say how reliable an unfinished group is. If it needs two of three, then whether
// one pair beats another may depend on the third member. So `ways[i]` counts the outcomes in which
// at least `fewest + i` members work, for each number that could still decide the matter.
// Candidates that are compared count the same numbers, out of the same outcomes.
internal data Candidate { load: Load, fewest: Int, ways: List<Nat>, build: Frozen<Build> }

fn Candidate.dominates(self, other: Candidate) -> Bool {
  @load.is_within(other.load) and @is_as_reliable_as(other)
}

fn Candidate.is_as_reliable_as(self, other: Candidate) -> Bool {
  for at, ways in @ways {
    if ways.compare(other.ways[at]) < 0 { return false }
  }

  true
}

// Orders by cost, weight and then falling reliability, so no candidate is beaten by a later one.
fn comes_before(a: Candidate, b: Candidate) -> Bool {
  if a.load.cost != b.load.cost { return a.load.cost < b.load.cost }
  if a.load.weight != b.load.weight { return a.load.weight < b.load.weight }
  for at, ways in a.ways {
    order = ways.compare(b.ways[at])
    if order != 0 { return order > 0 }
  }

  false
}

// Returns the candidates that no other dominates, by cost and then weight. Of several that tie in
// every way, it keeps the first.
internal fn undominated(take candidates: List<Candidate>) -> List<Candidate> {
  candidates.sort_with(comes_before)

  var kept = List<Candidate>(), rivals = Rivals {}
  for candidate in take candidates {
    if rivals.dominate(candidate, kept) { continue }
    rivals.add(candidate, kept)
    kept.push(candidate)
  }

  kept
}

// The positions of the kept candidates that a later one has to be compared with, lightest first. A
// later one never costs less, so a rival can go once another is as light and as reliable.
type Rivals { positions: List<Size> = [] }

fn Rivals.dominate(self, candidate: Candidate, kept: [Candidate]) -> Bool {
  end = @positions.partition_point(at => kept[at].load.weight <= candidate.load.weight)

  // If reliability is one number, it rises with the rivals' weight, so only the last can dominate.
  start = if candidate.ways.size == 1 { max(end - 1, 0) } else { 0 }
  for at in reverse @positions[start..end] {
    if kept[at].dominates(candidate) { return true }
  }

  false
}

// Adds the candidate that's about to be pushed onto `kept`.
fn Rivals.add(edit self, candidate: Candidate, kept: [Candidate]) {
  start = @positions.partition_point(at => kept[at].load.weight < candidate.load.weight)
  if candidate.ways.size == 1 {
    beaten = @positions[start..].partition_point(at => candidate.is_as_reliable_as(kept[at]))
    @positions.remove_range(start, start + beaten)
  } else {
    @positions.retain(at => {
      kept[at].load.weight < candidate.load.weight or not candidate.is_as_reliable_as(kept[at])
    })
  }

  @positions.insert(start, kept.size)
}
