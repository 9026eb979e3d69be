// Turns fair bits into one of any number of equally likely outcomes, with the fewest bits possible
// on average (Lumbroso, "Optimal discrete uniform generation from coin flips", 2013).

part proofs/uniform

import big { Nat }

// A draw that hasn't ended. Its `value` is equally likely to be any number below `range`.
pub type Draw {
  pub readonly outcomes: Nat,
  range: Nat,
  value: Nat,
  // The bits that it has read, which only proofs keep.
  pub readonly seen: ProofOnly<List<Bool>> = proof_only([]),
}
  claim @value.value() < @range.value() <= @outcomes.value()
  claim @range.value()
    == if @seen.size == 0 { 1 } else { big.power(2, @seen.size) % @outcomes.value() }
  claim @range.value() - @value.value() == big.power(2, @seen.size) - number_of(@seen)

pub fn Draw.new(take outcomes: Nat) -> Draw {
  require not outcomes.is_zero()
  claim result.outcomes == old outcomes and result.seen.size == 0

  Draw { outcomes, range: Nat.from_u64(1), value: Nat.zero() }
}

// How many more bits make the range cover the outcomes. Callers are told this figure, so it must
// never depend on `value`.
pub fn Draw.wanted(self) -> Size {
  claim @wants(result)

  gap = @outcomes.bit_length() - @range.bit_length()
  proof lining_up(@range.value(), @outcomes.value())
  if @range.shl(gap).compare(@outcomes) < 0 { gap + 1 } else { gap }
}

// Reads the bits that were wanted, and returns an outcome, counted from 0. If the value is past the
// last outcome, it returns none, and keeps how far past for the next round.
pub fn Draw.advance(edit self, bits: [Bool]) -> Nat? {
  proved require @wants(bits.size)

  spec all = old @seen + bits
  claim @outcomes == old @outcomes
  claim if result is some(outcome) {
    ends_at(all, @outcomes.value()) and outcome.value() == outcome_from(all, @outcomes.value())
  } else {
    @seen == all and bits.size > 0
  }

  proof reading_on(self, bits)
  proof reading_on(self, bits[..max(bits.size - 1, 0)])
  value = @value.shl(bits.size).add(number_from(bits))
  @value = value.checked_sub(@outcomes) else return value
  @range = @range.shl(bits.size).checked_sub(@outcomes) else panic("the range is above the value")
  @seen = proof_only(@seen + bits)
  none
}

// Reads bits as a binary number, with the first highest.
fn number_from(bits: [Bool]) -> Nat {
  claim result.value() == number_of(bits)
  claim terminates
  decreases bits.size

  if bits.size > 64 {
    low = bits.size / 2
    high = bits.size - low
    proof numbers_join(bits[..high], bits[high..])

    // allow(deep-input): each level halves the bits.
    return number_from(bits[..high]).shl(low).add(number_from(bits[high..]))
  }

  var word: u64 = 0
  for bit in bits { word = 2 * word + u64(bit) }
  Nat.from_u64(word)
}
