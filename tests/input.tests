// A caller can check numbers from outside before it makes a Model of them.

import spares { Amount, Chance, Fraction }

fn read_chance(text: Str) -> Chance? { Chance.of(try Fraction.read(text)) }

expect read_chance("0.995") == 0.995

test "a chance that's out of range, or would have to be rounded, is refused" {
  expect read_chance(each("1.5", "-0.1", "likely", "0.9999999999999999999")) is none
}

expect Amount.of(0) == 0 and Amount.of(-1) is none
