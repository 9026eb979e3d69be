# Notes

## Rules that must always hold
1. If my source is what I declared, all outputs of the same length are exactly equally likely,
   whatever its bias, and even when a health check trips.
2. If my source is what I declared, all outcomes of a request that succeeds are exactly equally
   likely, whatever earlier requests gave or reported. That includes when I answer a shortage by
   rolling on, or by asking for something else.
3. As long as my finishes and resets come after the same symbols, how I split my input into chunks
   never changes the bits, the figures or the warnings. Nor does it change the answers, if I repeat
   each request until it succeeds. How early I asked changes those only by whether a request was
   answered before or after a reset that lifted a halt.
4. A source that always shows the same symbol gives me no bits.
5. Once a health check has tripped, I get no more bits or answers until I reset it, and no bit from
   before the halt has any part in an answer after it.
6. If my source sticks for good and I keep feeding it in, the check trips, and I get no bits from
   the block in which it stuck, unless I finish before it trips or have turned halting off. If I do
   finish first, I get a `:stuck` warning in its place, once the run has reached `warn_run`.
7. No warning changes the bits, the yield figures, or when and why output halts.
8. Everything is accounted for. Each symbol that I feed in was used, is waiting or was discarded,
   and a drawer's spent and unspent bits add up to the yield's bits.
9. Taking back either fails and changes nothing, or leaves the same bits, answers, figures and
   warnings as if I'd never fed those symbols. It never lifts a halt, and never reaches a symbol
   that was used or that let others be used, even if their bits are unspent or they had none. In
   the other rules, my source and my input are the symbols that I haven't taken back. Fairness
   covers corrections, and not rerolls.
10. What's kept for taking back doesn't grow with my input, even if each block shows one symbol.
11. Anyone who follows README.md's steps for checking a raffle, with only what they tell me to
    publish, gets the answers that I got.

## Other rules
- A push that trips a check still appends the bits that were ready before the trip. The symbols that
  were waiting are discarded, and so is all that's pushed before the reset. `extract` gives no bits
  at all if a check trips.
- `finish` treats the unfinished block as a whole one, and gives out all that's waiting unless that
  block trips a check. The extractor can then take more input.
- A reset discards the waiting symbols even if nothing had halted, and clears the warnings. The
  yield figures carry on.
- If two symbols tie as a window's commonest, which takes a limit below 50%, a `:lopsided` warning
  or halt names the lower one.
- Under `:markov` each block stands alone, so a block of fewer than four symbols gives no bits.
- A copy of an extractor has the same symbols waiting, so both give out those bits. A copy of a
  drawer has the same unspent bits too, so both give the same answers.
- A request that spends no bits changes nothing.
- A range whose low end is above its high end is impossible even if I ask for no numbers from it.
- A shortage's figure is at least 1. A first try at more than 100 numbers or items gets it from
  logarithms, rounded so that it's never too high. It can be a little low, and the next try then
  says so.
- A count is a `Size`. A negative one is the caller's mistake and panics, as a bad option does.
- A finish or a reset limits what I can take back even if nothing was waiting.
- A stuck key's first block is out of reach if it happens to be a 10,000th waiting block, though I
  can take back the rest of the run.
- Taking back never fails with `Halted`. Taking back none succeeds even while output has halted.
