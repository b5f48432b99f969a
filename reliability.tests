fn ratio(ways: Int, outcomes: Int) -> Reliability {
  Reliability { ways: nat(ways), outcomes: nat(outcomes) }
}

test "a target is reached exactly, and not by a hair less" {
  expect ratio(99, 100).reaches(0.99)
  expect not ratio(99, 100).reaches(0.990000000000000001)
  expect ratio(0, 1).reaches(0) and ratio(5, 5).reaches(1)
}

test "reliabilities compare by value" {
  expect ratio(1, 2).compare(ratio(50, 100)) == 0
  expect ratio(1, 2).compare(ratio(3, 5)) == -1
  expect ratio(3, 5).compare(ratio(59, 100)) == 1
}

test "near certainty isn't rounded up to it" {
  outcomes = nat(10).pow(30)
  nearly = Reliability { ways: outcomes.checked_sub(nat(1)) else panic("it's positive"), outcomes }
  expect not nearly.reaches(1)
  expect "{nearly}" == "0.{"9".repeat(18)}"
  expect nearly.to_fixed(32) == "0.{"9".repeat(30)}00"
}

test "it's written rounded down" {
  expect ratio(2, 3).to_fixed(3) == "0.666" and ratio(2, 3).to_fixed(0) == "0"
  expect ratio(1, 200).to_fixed(4) == "0.0050"
  expect ratio(0, 7).to_fixed(2) == "0.00" and ratio(7, 7).to_fixed(2) == "1.00"
  expect "{ratio(99, 100)} {ratio(0, 1)} {ratio(1, 1)}" == "0.99 0 1"
}

test "a chance comes back unchanged" (chance: Chance) {
  expect ratio(chance.units, certain).to_chance() == chance
}

// Long division gives the digits of a fraction one at a time, and never rounds up.
fn by_long_division(ways: Int, outcomes: Int, places: Int) -> Text {
  var text = "{ways / outcomes}.", left = i128(ways % outcomes)
  for _ in 0..places {
    text.add("{left * 10 / outcomes}")
    left = left * 10 % outcomes
  }

  text
}

test "any reliability is written as long division gives it" (ways: Size, more: Size, places: u8) {
  outcomes = max(ways + more, 1)
  expect ratio(ways, outcomes).to_fixed(places)
    == by_long_division(ways, outcomes, places).trim_suffix(".")
  expect "{ratio(ways, outcomes)}" == by_long_division(ways, outcomes, 18).without_trailing_zeros()
}
