// Why one pass over the sorted candidates, with a short list of rivals, leaves none dominated.

part of candidates

spec fn precedes(a: Candidate, b: Candidate) -> Bool {
  if a.load.cost != b.load.cost { return a.load.cost < b.load.cost }
  if a.load.weight != b.load.weight { return a.load.weight < b.load.weight }
  leads_from(a.tally, b.tally, 0)
}

// Whether `a` is ahead at the first count, from `at` on, where the two differ.
spec fn leads_from(a: Tally, b: Tally, at: Int) -> Bool {
  decreases a.ways.size - at

  if at < 0 or at >= a.ways.size or at >= b.ways.size { return false }
  gain = a.ways[at].value() - b.ways[at].value()
  if gain != 0 { gain > 0 } else { leads_from(a, b, at + 1) }
}

proof fn precedes_is_an_order(found: [Candidate]) {
  require are_comparable(found)

  claim is_strict_weak_order(found, (a, b) => precedes(a, b))
  claim is_strict_weak_order(found, comes_before)

  prove every a in found {
    every b in found { not (precedes(a, b) and precedes(b, a)) }
  } by {
    leading_is_an_order(a.tally, b.tally, b.tally, 0)
  }

  prove every a in found {
    every b in found {
      every c in found { not precedes(a, c) or precedes(a, b) or precedes(b, c) }
    }
  } by {
    leading_is_an_order(a.tally, b.tally, c.tally, 0)
  }
}

proof fn leading_is_an_order(a: Tally, b: Tally, c: Tally, at: Int) {
  require a.ways.size == b.ways.size == c.ways.size, at >= 0

  decreases a.ways.size - at

  claim not (leads_from(a, b, at) and leads_from(b, a, at))
  claim if leads_from(a, c, at) { leads_from(a, b, at) or leads_from(b, c, at) }

  if at < a.ways.size { leading_is_an_order(a, b, c, at + 1) }
}

proof fn a_later_one_can_only_tie(earlier: Candidate, later: Candidate) {
  require earlier.tally.ways.size == later.tally.ways.size, not precedes(later, earlier)

  claim if later.beats(earlier) { earlier.beats(later) }
}

// Whether it counts what the kept ones count, and costs no less than any of them.
spec fn may_follow(candidate: Candidate, kept: [Candidate]) -> Bool {
  every earlier in kept {
    earlier.tally.ways.size == candidate.tally.ways.size
      and earlier.load.cost <= candidate.load.cost
  }
}

// Whether it's as light and as reliable as the other, whatever the two cost.
spec fn Candidate.replaces(self, other: Candidate) -> Bool {
  @load.weight <= other.load.weight
    and @tally.ways.size == other.tally.ways.size
    and every at, ways in @tally.ways { ways.value() >= other.tally.ways[at].value() }
}

// The order of the rivals. If reliability is one number, it rises with their weight.
spec fn rises(a: Candidate, b: Candidate) -> Bool {
  a.load.weight <= b.load.weight
    and if a.tally.ways.size == 1 and b.tally.ways.size == 1 {
      a.tally.ways[0].value() <= b.tally.ways[0].value()
    }
}

spec fn are_ranked(positions: [Size], kept: [Candidate]) -> Bool {
  (every at in positions { at < kept.size }) and every j in 0..positions.size {
    every i in 0..j { rises(kept[positions[i]], kept[positions[j]]) }
  }
}

spec fn replace_all(positions: [Size], kept: [Candidate]) -> Bool {
  every candidate in kept {
    any at in positions { at < kept.size and kept[at].replaces(candidate) }
  }
}

// Whether comparing a later candidate with the rivals is as good as comparing it with all that's
// kept.
spec fn Rivals.are_enough_for(self, kept: [Candidate]) -> Bool {
  are_ranked(@positions, kept) and replace_all(@positions, kept)
}

spec fn belongs_at(start: Int, candidate: Candidate, positions: [Size], kept: [Candidate]) -> Bool {
  0 <= start <= positions.size and every i, at in positions {
    at < kept.size
      and if i < start { rises(kept[at], candidate) } else { rises(candidate, kept[at]) }
  }
}

spec fn not_replaced(positions: [Size], kept: [Candidate], candidate: Candidate) -> [Size] {
  positions.filter(at => not (at < kept.size and candidate.replaces(kept[at])))
}

proof fn lighter_ones_stay(positions: [Size], kept: [Candidate], candidate: Candidate, start: Int) {
  require 0 <= start <= positions.size
  require every at in positions[..start] {
    at < kept.size and kept[at].load.weight < candidate.load.weight
  }

  claim not_replaced(positions, kept, candidate)
    == positions[..start] + not_replaced(positions[start..], kept, candidate)

  prove positions == positions[..start] + positions[start..]
}

proof fn replacements_are_enough(
  before: [Size],
  after: [Size],
  kept: [Candidate],
  candidate: Candidate,
) {
  require replace_all(before, kept), after.has(kept.size)
  require every at in before {
    at < kept.size and (after.has(at) or candidate.replaces(kept[at]))
  }

  claim replace_all(after, kept + [candidate])
}
