// How fairness is proved. For each position in the output, every input has a twin: an input that's
// exactly as likely, whose output differs in that bit alone, and whose own twin is the first input.
// So the inputs that give one output pair off with those that give the other, whatever the bias.

// The same bits, but for the one at `at`, if there is one.
pub spec fn flipped(bits: [Bool], at: Int) -> [Bool] {
  claim result.size == bits.size

  if 0 <= at < bits.size { bits.with_item_at(at, not bits[at]) } else { bits }
}

pub proof fn flipped_join(a: [Bool], b: [Bool], at: Int) {
  claim flipped(a + b, at) == flipped(a, at) + flipped(b, at - a.size)
}
