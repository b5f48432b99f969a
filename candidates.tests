// With so few values, many candidates tie.
type Small = Int where 0 <= it <= 4

// A cost, a weight, and one or more counts of ways.
fn candidate_of(row: [Int]) -> Candidate {
  Candidate { load: Load { cost: row[0], weight: row[1] }, tally: tallies.with_counts(row[2..]) }
}

fn survivors(rows: [List<Int>]) -> List<List<Int>> {
  var effort = Effort()
  undominated(rows.map(row => candidate_of(row)), edit effort).map(kept => {
    var row: List<Int> = [kept.load.cost, kept.load.weight]
    for ways in kept.tally.ways {
      row.push(Int(ways.to_u64() else panic("it came from an Int")))
    }

    row
  })
}

fn plain_survivors(rows: [List<Int>]) -> List<List<Int>> {
  var kept = rows.filter(row => not rows.any(other => other != row and is_no_worse(other, row)))
  kept.sort()
  kept.dedup()
  kept
}

fn is_no_worse(a: [Int], b: [Int]) -> Bool {
  for at in 2..a.size {
    if a[at] < b[at] { return false }
  }

  a[0] <= b[0] and a[1] <= b[1]
}

test "a design survives by being cheaper, lighter or more reliable" {
  expect survivors([[5, 5, 5], [4, 9, 1], [9, 4, 1], [9, 9, 6], [5, 6, 5], [5, 5, 5], [5, 5, 4]])
    == [[4, 9, 1], [5, 5, 5], [9, 4, 1], [9, 9, 6]]
}

test "an unfinished group survives if any of its counts is better" {
  expect survivors([[1, 1, 8, 4], [1, 1, 9, 3], [1, 1, 8, 3]]) == [[1, 1, 9, 3], [1, 1, 8, 4]]
}

test "just the undominated are kept" (drawn: List<[Small; 5]>) {
  counts = each(1..=3)
  rows: List<List<Int>> = drawn.map(row => List.filled_by(2 + counts, at => Int(row[at])))
  expect survivors(rows).sorted() == plain_survivors(rows)
}
