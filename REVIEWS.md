# Reviews

## 2027-01-07, of 872c416 (taking back mistyped rolls)
I found one bug, in memory use. I saw no wrong bit, answer, figure or warning.

### What I tried
- A caller that adds the package as README.md says, against a separate model in Python. All 226,800
  calls in 2,800 sessions agreed. They mixed pushes, finishes, resets, taking back and every request,
  under both methods and declarations, with blocks of 2 to 300, odd limits and the extremes of an
  Int. The sources were fair, stuck, lopsided, cycling and trending.
- Taking back at the edge of its reach, across blocks, while halted and after a shortage.
- The shortages of 343 large requests, against exact arithmetic. None was high, and six were 1 low.
- Large inputs. A shuffle of a million items takes 2 s, and three million numbers 0.5 s. Taking back
  one roll takes 0.5 s just after a ranked block of 65,536.
- The three demos, and the gaps that README.md and NOTES.md name.

### Bugs
1. **A short cycle can fill the memory of a program that never takes anything back.**
   - Input: make `Extractor(:independent, Options { block_size: 2 })`, and push 1, 1, 2, 2 over and
     over, 10,240 symbols at a time. It warns of a cycle of 4, gives no bits and never halts.
   - Right answer: memory stays flat. The ticket says that a program that never takes anything back
     behaves as it did, and at 46e2fe1 this one stays within 14 MB. README.md says that what's kept
     for taking back stays small even if the source "has a short cycle".
   - What it did: it peaked at 84 MB after 10 million symbols, and 820 MB after 102 million. With
     blocks of 8, and a cycle of eight 1s and eight 2s, it reached 206 MB after 102 million. It takes
     a small block size: with the defaults, I saw no more memory used than before.

### Gaps for the owner to decide
These are documented, but could hurt a user. Each is for an independent source with the defaults,
unless it says otherwise. The second to fourth are the open questions in NOTES.md.

1. **A die that sticks briefly before a finish decides a raffle, with no warning.** Push 39 fair
   rolls, a 2 and ten 1s, finish, and pick 2 from A to H. A and B won all 1,000 such raffles, and
   none had a warning. A ranked block's first bits come from its last rolls, so the fair rolls before
   them don't help. README.md's advice to read the warnings doesn't cover a run this short.
2. **A stuck key that trips a check loses the good rolls.** Push the ticket's twelve and 244 3s.
   Output halts, the twelve are discarded, and it says "can't take back 244: the most is 0". With 243
   3s, they can all be taken back.
3. **A slip in the 512th roll, or in any 256th after it, can never be corrected.** Push 511 rolls and
   a 66, and it says "can't take back 1: the most is 0", even in a drawer that has spent nothing.
   With blocks of 2, that already happens after 6, 2, 6, 66.
4. **Rerolling biases the bits, even without looking.** With blocks of 2 and a coin that shows 1
   three times in four, push four flips, try to take back one, push one more and finish. Counted over
   every input, the output is "0" 28.7% of the time and "1" 22.9%.
