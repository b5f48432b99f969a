// An exact chance of working. A float would miss a target that's met exactly, and would pay more
// for a design that's only better by a rounding error.

part proofs/reliability

import big { Nat }
import ./parts { Chance, certain }

// A design works in `ways` out of `outcomes` equally likely outcomes.
pub type Reliability { internal ways: Nat, internal outcomes: Nat }
  where not outcomes.is_zero() and ways.compare(outcomes) <= 0

internal fn Reliability.of(chance: Chance) -> Reliability {
  Reliability { ways: nat(chance.units), outcomes: nat(certain) }
}

// Whether it's at least `target`.
pub fn Reliability.reaches(self, target: Chance) -> Bool {
  claim result == (@ways.value() * certain >= target.units * @outcomes.value())

  @compare(Reliability.of(target)) >= 0
}

// Returns -1, 0 or 1 if it's less than, equal to or greater than `other`.
pub fn Reliability.compare(self, other: Reliability) -> Int {
  claim result
    == (@ways.value() * other.outcomes.value() - other.ways.value() * @outcomes.value()).sign()

  @ways.mul(other.outcomes).compare(other.ways.mul(@outcomes))
}

// Rounds it down to 18 places, so the result is a target that it reaches.
pub fn Reliability.to_chance(self) -> Chance {
  claim result.units == @ways.value() * certain / @outcomes.value()

  units = @times(nat(certain)).to_u64() else panic("a reliability is at most 1")
  Chance.units(Int(units))
}

// Writes it with this many decimal places. It's rounded down, so that it's never overstated.
pub fn Reliability.to_fixed(self, places: Size) -> Text {
  claim @is_written_as(result, places)

  units = @times(nat(10).pow(places))
  digits = units.decimal().pad_start(places + 1, '0')
  proof powers_of_ten(places)
  proof padded_digits(units.value(), places)
  proof a_digit_is_one_char(decimal(units.value()))
  if places == 0 { digits } else { "{digits.first_bytes(1)}.{digits.last_bytes(places)}" }
}

// Writes it to 18 places, rounded down, and without the zeros at the end.
pub Reliability is Shown {
  fn text(self) -> Text {
    spec shown = max(result.size - 2, 0)

    claim shown <= 18 and @is_written_as(result, shown)
    claim value_of_digits(digits_of(result), 10) * Int(10).power(18 - shown) == @to_chance().units

    var units = @to_chance().units, places = 18
    spec all_units = units
    while places > 0 and units % 10 == 0 {
      invariant 0 <= places <= 18 and units * Int(10).power(18 - places) == all_units

      units /= 10
      places -= 1
    }

    text = @to_fixed(places)
    proof dropping_zeros(
      @ways.value() * Int(10).power(places),
      @outcomes.value(),
      Int(10).power(18 - places),
      units,
      value_of_digits(digits_of(text), 10),
    )
    text
  }
}

// Multiplies it by a whole number, and rounds down.
fn Reliability.times(self, factor: Nat) -> Nat {
  claim result.value() == @ways.value() * factor.value() / @outcomes.value()

  division = @ways.mul(factor).div_rem(@outcomes) else panic("there's at least one outcome")
  division.quotient
}

fn nat(n: Int) -> Nat { Nat.from_u64(u64(n)) }

// The rest is for the claims.

internal spec fn Reliability.exceeds(self, other: Reliability) -> Bool {
  @ways.value() * other.outcomes.value() > other.ways.value() * @outcomes.value()
}

// Whether the text is a number with this many decimal places, which is no more than the
// reliability, and would be more if it were one higher in its last place.
internal spec fn Reliability.is_written_as(self, text: [u8], places: Int) -> Bool {
  if text.size != (if places == 0 { 1 } else { places + 2 }) or places < 0 { return false }
  if places > 0 and text[1] != '.' { return false }

  units = value_of_digits(digits_of(text), 10)
  scaled = @ways.value() * Int(10).power(places)
  (every digit in digits_of(text) { '0' <= digit <= '9' })
    and units * @outcomes.value() <= scaled < (units + 1) * @outcomes.value()
}

// Leaves out the point, which follows the first digit.
internal spec fn digits_of(text: [u8]) -> [u8] {
  if text.size < 2 { text } else { text[..1] + text[2..] }
}
