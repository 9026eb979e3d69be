// Turns fair bits into one of any number of equally likely outcomes, with the fewest bits possible
// on average (Lumbroso, "Optimal discrete uniform generation from coin flips", 2013).

import big { Nat }

// A draw that hasn't ended. Its `value` is equally likely to be any number below `range`.
pub type Draw { outcomes: Nat, range: Nat, value: Nat }

pub fn Draw.new(take outcomes: Nat) -> Draw {
  Draw { outcomes, range: Nat.from_u64(1), value: Nat.zero() }
}

// How many more bits make the range cover the outcomes. Callers are told this figure, so it must
// never depend on `value`.
pub fn Draw.wanted(self) -> Size {
  gap = @outcomes.bit_length() - @range.bit_length()
  if @range.shl(gap).compare(@outcomes) < 0 { gap + 1 } else { gap }
}

// Reads the bits that were wanted, and returns an outcome, counted from 0. If the value is past the
// last outcome, it returns none, and keeps how far past for the next round.
pub fn Draw.advance(edit self, bits: [Bool]) -> Nat? {
  value = @value.shl(bits.size).add(number_from(bits))
  @value = value.checked_sub(@outcomes) else return value
  @range = @range.shl(bits.size).checked_sub(@outcomes) else panic("the range is above the value")
  none
}

// Reads bits as a binary number, with the first highest.
fn number_from(bits: [Bool]) -> Nat {
  if bits.size > 64 {
    low = bits.size / 2
    high = bits.size - low
    return number_from(bits[..high]).shl(low).add(number_from(bits[high..]))
  }

  var word: u64 = 0
  for bit in bits { word = 2 * word + u64(bit) }
  Nat.from_u64(word)
}
