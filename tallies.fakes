// A tally with any counts, for tests of code that only compares them.
pub fn with_counts(counts: [Int]) -> Tally {
  Tally { ..Tally.of_no_members(), ways: counts.map(ways => Nat.from_u64(u64(ways))) }
}
