# Notes

## Open questions about the spec
- **Should a long run inside a block halt the output?** The spec asks for exact fairness and for a
  check that halts. A check that halts on the *order* of symbols, as the usual repetition test does,
  withholds some arrangements of a block and not others, which biases the rest. Exactness wins here:
  the checks that halt only count the symbols in whole blocks, and a run inside a block gets a
  warning that doesn't halt. With the defaults, a run of 470 can pass, and give 71 equal bits in a
  row. The alternative is to halt on any long run, at the cost of a bias that's as small as the odds
  of such a run from a working source.
- **Should a source that has just stuck make `finish` and `extract` fail?** Today they only warn.
  `extract` on 100 good rolls and 219 stuck ones gave 424 bits, with 187 equal ones in a row. The
  alternative is the one above. A caller who can spare the last two blocks can already avoid it, by
  only pushing.
- **Should the rest of a chunk survive a halt?** Today it's discarded, so a caller who resets
  whenever a push fails gets different bits from different chunks. The spec's rule on chunks is read
  as covering the pushes between two resets. The alternative is for `push` to stop at the halt, and
  leave the rest to the caller or keep it until the reset.
- **How stuck or lopsided is failing?** The bias is unknown, so no limit is right for every source.
  The defaults are a judgement, and the caller can change each of them. With them, fewer than 100
  symbols are never called lopsided, even if 95 of 99 are the same.
- **Should other patterns count as failing?** Only runs, alternation and lopsidedness are watched. A
  reading that just counts upward, declared `:independent`, gives nothing but ones and no warning.
  The alternative is a further check, such as one on the bits themselves.

## Rules that must always hold
1. If my source is what I declared, all outputs of the same length are exactly equally likely,
   whatever its bias, and even when a health check trips.
2. How I split my input into chunks never changes the bits, the figures or the warnings, as long as
   my finishes and resets come after the same symbols.
3. A source that always shows the same symbol gives me no bits.
4. Once a health check has tripped, I get no more bits until I reset it.
5. If my source sticks for good and I keep feeding it in, the check trips, and I get no bits from the
   block in which it stuck, unless I finish before it trips or have turned halting off.
6. Every symbol that I feed in is accounted for: it was used, is waiting or was discarded.

## Other rules
- A push that trips a check still appends the bits that were ready before the trip. The symbols that
  were waiting are discarded, and so is all that's pushed before the reset. `extract` gives no bits
  at all if a check trips.
- `finish` treats the unfinished block as a whole one, and gives out all that's waiting unless that
  block trips a check. The extractor can then take more input, and the checks keep their counts.
- A reset discards the waiting symbols even if nothing had halted, and clears the warnings. The
  yield figures carry on.
- If two symbols tie as a window's commonest, which takes a limit below 50%, a `:lopsided` warning
  or halt names the lower one.
- Under `:markov` each block stands alone, so a block of fewer than four symbols gives no bits.
- A copy of an extractor has the same symbols waiting, so both give out those bits.
- `take_bytes` puts a byte's first bit highest.
