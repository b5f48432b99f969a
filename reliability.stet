// An exact chance of working. A float would miss a target that's met exactly, and would pay more
// for a design that's only better by a rounding error.

import big { Nat }
import ./parts { Chance, certain }

// A design works in `ways` out of `outcomes` equally likely outcomes.
pub type Reliability { internal ways: Nat, internal outcomes: Nat }
  where not outcomes.is_zero() and ways.compare(outcomes) <= 0

// Whether it's at least `target`.
pub fn Reliability.reaches(self, target: Chance) -> Bool {
  claim result == (@ways.value() * certain >= target.units * @outcomes.value())

  @compare(Reliability { ways: nat(target.units), outcomes: nat(certain) }) >= 0
}

// Returns -1, 0 or 1 if it's less than, equal to or greater than `other`.
pub fn Reliability.compare(self, other: Reliability) -> Int {
  claim result
    == (@ways.value() * other.outcomes.value() - other.ways.value() * @outcomes.value()).sign()

  @ways.mul(other.outcomes).compare(other.ways.mul(@outcomes))
}

// Rounds it down to 18 places, so the result is a target that it reaches.
pub fn Reliability.to_chance(self) -> Chance {
  claim result.units == @ways.value() * certain / @outcomes.value()

  units = @times(nat(certain)).to_u64() else panic("a reliability is at most 1")
  Chance.units(Int(units))
}

// Writes it with this many decimal places. It's rounded down, so that it's never overstated.
pub fn Reliability.to_fixed(self, places: Size) -> Text {
  digits = @times(nat(10).pow(places)).decimal().pad_start(places + 1, '0')
  if places == 0 { digits } else { "{digits.first_bytes(1)}.{digits.last_bytes(places)}" }
}

pub Reliability is Shown {
  fn text(self) -> Text { @to_chance().text().without_trailing_zeros() }
}

// Multiplies it by a whole number, and rounds down.
fn Reliability.times(self, factor: Nat) -> Nat {
  division = @ways.mul(factor).div_rem(@outcomes) else panic("there's at least one outcome")
  division.quotient
}

fn nat(n: Int) -> Nat { Nat.from_u64(u64(n)) }

// The rest is for the claims.

internal spec fn Reliability.exceeds(self, other: Reliability) -> Bool {
  @ways.value() * other.outcomes.value() > other.ways.value() * @outcomes.value()
}
