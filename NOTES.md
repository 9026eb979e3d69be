# Notes

## Open questions about the spec
- Is it all right that a stuck key's first block is final if it happens to be a 10,000th waiting
  block? That takes about 20,000 waiting symbols before it, and the rest of the run can still be
  taken back. For now it's final. Sparing it would let a slip that I'd corrected shorten how far I
  can take back, against rule 11.

## Rules that must always hold
1. If my source is what I declared, all outputs of the same length are exactly equally likely,
   whatever its bias, and even when a health check trips.
2. How I split my input into chunks never changes the bits, the figures or the warnings, as long as
   my finishes and resets come after the same symbols.
3. A source that always shows the same symbol gives me no bits.
4. Once a health check has tripped, I get no more bits, and no answers from a drawer, until I reset
   it.
5. If my source sticks for good and I keep feeding it in, the check trips, and I get no bits from the
   block in which it stuck, unless I finish before it trips or have turned halting off. If I do
   finish first, I get a `:stuck` warning in its place, once the run has reached `warn_run`.
6. Every symbol that I feed in is accounted for: it was used, is waiting or was discarded.
7. No warning changes the bits, the yield figures, or when and why output halts.
8. If my source is what I declared, all outcomes of a request that succeeds are exactly equally
   likely, whatever earlier requests gave or reported. That includes when I answer a shortage by
   rolling on, or by asking for something else.
9. If I repeat each request until it succeeds, the answers don't depend on my chunks, as long as my
   finishes and resets come after the same symbols. How early I asked changes them only by whether
   a request was answered before or after a reset that lifted a halt.
10. A drawer's spent and unspent bits add up to the yield's bits.
11. Once I've taken back the wrong symbols and fed the right ones, I get the same bits, answers,
    figures and warnings as if I'd typed them correctly. So in the rules above, my source and my
    input are the symbols that I haven't taken back. Fairness covers corrections, and not rerolls.
12. If taking back fails, nothing changes.
13. Taking back never lifts a halt. It never reaches a symbol that was used or that let others be
    used, even if their bits are unspent or they had none.
14. No bit from before a halt has any part in an answer that I get after it.
15. Anyone who follows README.md's steps for checking a raffle, with only what they tell me to
    publish, gets the answers that I got.
16. What's kept for taking back doesn't grow with my input, even if each block shows one symbol.

## Other rules
- Exactness wins over halting. A check that halted on the order of a block's symbols would bias the
  bits, so a run inside a block only warns, however long it is. So does a source that sticks just
  before a finish, and any other pattern.
- The rest of a chunk is discarded at a halt, since it came from a source that nobody had mended.
- The default limits are those in README.md, which the owner has confirmed.
- A push that trips a check still appends the bits that were ready before the trip. The symbols that
  were waiting are discarded, and so is all that's pushed before the reset. `extract` gives no bits
  at all if a check trips.
- `finish` treats the unfinished block as a whole one, and gives out all that's waiting unless that
  block trips a check. The extractor can then take more input, and the checks keep their counts.
- A reset discards the waiting symbols even if nothing had halted, and clears the warnings. The
  yield figures carry on.
- If two symbols tie as a window's commonest, which takes a limit below 50%, a `:lopsided` warning
  or halt names the lower one.
- Under `:markov` each block stands alone, so a block of fewer than four symbols gives no bits.
- A copy of an extractor has the same symbols waiting, so both give out those bits. A copy of a
  drawer has the same unspent bits too, so both give the same answers.
- `take_bytes` puts a byte's first bit highest.
- A request gives its whole answer or fails: first if it's impossible, then if output has halted,
  and then if it runs short. A request that spends no bits changes nothing.
- A request that ran short carries on when I come back to it, unless another request has spent bits
  or a reset has lifted a halt in between. Then its progress is gone.
- A shortage's figure is at least 1, and with fewer new bits the request would surely fail again. A
  first try with fewer bits than it could possibly need spends none.
- On average a request spends under two bits more than the base-2 logarithm of its outcomes.
- A range whose low end is above its high end is impossible even if I ask for no numbers from it.
- A first try at more than 100 numbers or items gets its figure from logarithms, rounded so that
  it's never too high. It can be a little low, and the next try then says so.
- A count is a `Size`. A negative one is the caller's mistake and panics, as a bad option does.
- A finish that's refused because output had already halted changes nothing, so it doesn't limit
  what I can take back. Any other finish or reset does, even if nothing was waiting.
- Taking back never fails with `Halted`. Taking back none succeeds even while output has halted.
