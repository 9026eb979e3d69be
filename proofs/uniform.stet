// The rule that a Draw follows, and why it's fair. Of the 2^k numbers that k bits can make, those
// below the largest multiple of the outcomes are hits. A draw stops at its first hit, and its
// outcome is that number's remainder.

part of uniform

// Whether a draw reads just these bits.
pub spec fn ends_at(bits: [Bool], outcomes: Int) -> Bool {
  is_hit(bits, outcomes) and (bits.size == 0 or not is_hit(bits[..bits.size - 1], outcomes))
}

pub spec fn outcome_from(bits: [Bool], outcomes: Int) -> Int {
  if outcomes < 1 { 0 } else { number_of(bits) % outcomes }
}

pub spec fn is_hit(bits: [Bool], outcomes: Int) -> Bool {
  outcomes >= 1 and number_of(bits) / outcomes < big.power(2, bits.size) / outcomes
}

spec fn number_of(bits: [Bool]) -> Int {
  claim 0 <= result < big.power(2, bits.size)

  last = bits.last() else return 0
  2 * number_of(bits[..bits.size - 1]) + Int(last)
}

// Whether `count` is the fewest bits that make a draw's range cover its outcomes.
pub spec fn Draw.wants(self, count: Int) -> Bool {
  @range.value() * big.power(2, count) >= @outcomes.value()
    and (count == 0 or @range.value() * big.power(2, count - 1) < @outcomes.value())
}

// Shifting a number to the length of a larger one brings it within a factor of two.
proof fn lining_up(small: Int, large: Int) {
  require 1 <= small <= large

  spec gap = big.bit_size(large) - big.bit_size(small)
  claim gap >= 0 and small * big.power(2, gap + 1) > large
  claim gap == 0 or small * big.power(2, gap - 1) < large
}

proof fn numbers_join(a: [Bool], b: [Bool]) {
  claim number_of(a + b) == number_of(a) * big.power(2, b.size) + number_of(b)

  if b.size > 0 { numbers_join(a, b[..b.size - 1]) }
}

// What any more bits do to a draw, as long as its range stays below twice the outcomes.
proof fn reading_on(draw: Draw, more: [Bool]) {
  spec earlier = draw.seen
  spec outcomes = draw.outcomes.value()
  spec scale = big.power(2, more.size)
  spec range = draw.range.value() * scale
  spec value = draw.value.value() * scale + number_of(more)
  spec all = big.power(2, earlier.size + more.size)

  require range < 2 * outcomes

  claim value < range and range - value == all - number_of(earlier + more)
  claim is_hit(earlier + more, outcomes) == (value < outcomes <= range)
  claim if outcomes <= range { all % outcomes == range - outcomes }

  numbers_join(earlier, more)

  // The hits so far took whole sets of outcomes from the bottom.
  sets = big.power(2, earlier.size) / outcomes
  taken = if earlier.size == 0 { 0 } else { sets * scale }
  prove all == taken * outcomes + range
  dividing(taken, outcomes, value)
}

pub proof fn fewer_bits_never_hit(draw: Draw) {
  claim every count: Int, more: [Bool] {
    if draw.wants(count) and more.size < count {
      not is_hit(draw.seen + more, draw.outcomes.value())
    }
  } by {
    if draw.wants(count) and more.size < count {
      big.power_of_two_is_monotonic(more.size, count - 1)
      reading_on(draw, more)
    }
  }
}

proof fn dividing(whole: Int, divisor: Int, rest: Int) {
  require whole >= 0, divisor >= 1, rest >= 0
  claim (whole * divisor + rest) / divisor == whole + rest / divisor
  claim (whole * divisor + rest) % divisor == rest % divisor
}

pub proof fn hits_stay_hits(bits: [Bool], longer: [Bool], outcomes: Int) {
  require bits.is_prefix_of(longer), is_hit(bits, outcomes)
  claim is_hit(longer, outcomes)

  if longer.size > bits.size {
    rest = longer[..longer.size - 1]
    hits_stay_hits(bits, rest, outcomes)
    sets = big.power(2, rest.size) / outcomes
    prove number_of(rest) < sets * outcomes <= big.power(2, rest.size)

    // Another bit doubles the sets of outcomes, and they still fit.
    prove number_of(longer) < 2 * sets * outcomes <= big.power(2, longer.size)
  }
}

// A run of bits has just one place where a draw can end.
pub proof fn one_ending(a: [Bool], b: [Bool], outcomes: Int) {
  require a.is_prefix_of(b), ends_at(a, outcomes), ends_at(b, outcomes)
  claim a == b

  if a.size < b.size { hits_stay_hits(a, b[..b.size - 1], outcomes) }
}

// All outcomes are exactly equally likely, at every cost. Each run of bits that gives one of them
// is matched with a run of its own that's just as long, and gives any other that's `wanted`.
pub proof fn outcomes_are_equally_likely(bits: [Bool], outcomes: Int, wanted: Int) {
  require ends_at(bits, outcomes), 0 <= wanted < outcomes

  spec partner = steered(bits, outcomes, wanted)
  claim partner.size == bits.size and ends_at(partner, outcomes)
  claim outcome_from(partner, outcomes) == wanted
  claim steered(partner, outcomes, outcome_from(bits, outcomes)) == bits

  set = number_of(bits) / outcomes
  dividing(set, outcomes, wanted)
  spelling_reads_back(set * outcomes + wanted, bits.size)
  reading_spells_back(bits)
  if bits.size > 0 {
    earlier_hits_fill_sets(bits, outcomes)
    earlier_hits_fill_sets(partner, outcomes)
  }
}

spec fn steered(bits: [Bool], outcomes: Int, wanted: Int) -> [Bool] {
  spelling(number_of(bits) - outcome_from(bits, outcomes) + wanted, bits.size)
}

// Whether there was a hit before the last bit doesn't depend on the remainder.
proof fn earlier_hits_fill_sets(bits: [Bool], outcomes: Int) {
  require bits.size > 0, outcomes >= 1

  spec rest = bits[..bits.size - 1]
  spec sets = big.power(2, rest.size) / outcomes
  claim is_hit(rest, outcomes) == (number_of(bits) / outcomes < 2 * sets)
}

spec fn spelling(number: Int, size: Int) -> [Bool] {
  claim result.size == max(size, 0)

  if size <= 0 { [] } else { spelling(number / 2, size - 1) + [number % 2 == 1] }
}

proof fn spelling_reads_back(number: Int, size: Int) {
  require size >= 0, 0 <= number < big.power(2, size)
  claim number_of(spelling(number, size)) == number
  decreases size

  if size > 0 { spelling_reads_back(number / 2, size - 1) }
}

proof fn reading_spells_back(bits: [Bool]) {
  claim spelling(number_of(bits), bits.size) == bits

  if bits.size > 0 { reading_spells_back(bits[..bits.size - 1]) }
}
