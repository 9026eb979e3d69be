import ./helpers { all_inputs }

// The outcome and the count of bits that it took, or none if the bits run out.
fn outcome_of(outcomes: u64, bits: [Bool]) -> (Nat, Int)? {
  var draw = Draw(Nat.from_u64(outcomes)), spent = 0
  loop {
    from = spent
    spent += draw.wanted()
    if spent > bits.size { return none }
    if draw.advance(bits[from..spent]) is some(outcome) { return (outcome, spent) }
  }
}

test "each outcome is as likely as any other at every cost, and the mean cost is under the limit" {
  outcomes = each(1..=40)
  var by_cost = Map<Int, Map<Nat, Int>>(), total = 0, unfinished = 0
  for flips in all_inputs(2, 10) {
    if outcome_of(u64(outcomes), flips.map(flip => flip == 1)) is some((outcome, cost)) {
      expect outcome.compare(Nat.from_u64(u64(outcomes))) < 0
      by_cost.get_or_insert(cost, Map()).increment(outcome)
      total += cost
    } else {
      unfinished += 1
    }
  }

  expect by_cost.all((_, counts) => counts.size == outcomes and Set.of(counts.values()).size == 1)

  // No fair rule could leave fewer inputs unfinished. Each costs at most a new draw more.
  expect unfinished == 1024 % outcomes
  limit = F64(outcomes).log2() + 2.0
  expect F64(total) + F64(unfinished) * (10.0 + limit) < 1024.0 * limit
}

test "a long run of bits is read with its first highest" {
  size = each(0, 1, 63, 64, 65, 129, 1000)
  bits = List.filled_by(size, at => at % 7 != 3)
  number = number_from(bits)
  expect number.bit_length() == size
  expect List.filled_by(size, at => number.has_bit(size - 1 - at)) == bits
}
