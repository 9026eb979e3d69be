# Notes

## Open questions about the spec
- **Should a long run inside a block halt the output?** The spec asks for exact fairness and for a
  check that halts. A check that halts on the *order* of symbols, as the usual repetition test does,
  withholds some arrangements of a block and not others, which biases the rest. Exactness wins here:
  the checks that halt only count the symbols in whole blocks, and a run inside a block gets a
  warning that doesn't halt.
- **How stuck or lopsided is failing?** The bias is unknown, so no limit is right for every source.
  The defaults are a judgement, and the caller can change each of them.

## Rules that must always hold
1. If my source is what I declared, all outputs of the same length are exactly equally likely,
   whatever its bias, and even when a health check trips.
2. How I split my input into chunks never changes the bits, the figures or the warnings.
3. A source that always shows the same symbol gives me no bits.
4. Once a health check has tripped, I get no more bits until I reset it.
5. A source that sticks for good trips the check, and I get no bits from the block in which it stuck.
6. Every symbol that I feed in is accounted for: it was used, is waiting or was discarded.
