// The arithmetic of writing a fraction in decimal.

part of reliability

proof fn padded_digits(units: Int, places: Int) {
  require places >= 0, 0 <= units <= Int(10).power(places)

  claim decimal(units).size <= places + 1
  claim value_of_digits(repeated_byte('0', places + 1 - decimal(units).size) + decimal(units), 10)
    == units
}

proof fn powers_of_ten(places: Int) {
  require places >= 0

  claim big.power(10, places) == Int(10).power(places)
}

// If a fraction's last places are zeros, then writing fewer gives the same number.
proof fn dropping_zeros(scaled: Int, outcomes: Int, step: Int, units: Int, written: Int) {
  require scaled >= 0, outcomes > 0, step > 0
  require units * step == scaled * step / outcomes
  require written * outcomes <= scaled < (written + 1) * outcomes

  claim written == units
}

proof fn a_digit_is_one_char(digits: [u8]) {
  require every digit in digits { '0' <= digit <= '9' }

  claim digits.char_count() == digits.size
}
