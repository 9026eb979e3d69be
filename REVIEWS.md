# Reviews

## 2027-01-07, of 872c416 (taking back mistyped rolls)
I found one bug, in memory use. I saw no wrong bit, answer, figure or warning.

### What I tried
- A caller that adds the package as README.md says, against a separate model in Python. All 226,800
  calls in 2,800 sessions agreed. They mixed pushes, finishes, resets, taking back and every request,
  under both methods and declarations, with blocks of 2 to 300, odd limits and the extremes of an
  Int. The sources were fair, stuck, lopsided, cycling and trending.
- Taking back at the edge of its reach, across blocks, while halted and after a shortage.
- The shortages of 343 large requests, against exact arithmetic. None was high, and six were 1 low.
- Large inputs. A shuffle of a million items takes 2 s, and three million numbers 0.5 s. Taking back
  one roll takes 0.5 s just after a ranked block of 65,536.
- The three demos, and the gaps that README.md and NOTES.md name.

### Bugs
1. **A short cycle can fill the memory of a program that never takes anything back.**
   - Input: make `Extractor(:independent, Options { block_size: 2 })`, and push 1, 1, 2, 2 over and
     over, 10,240 symbols at a time. It warns of a cycle of 4, gives no bits and never halts.
   - Right answer: memory stays flat. The ticket says that a program that never takes anything back
     behaves as it did, and at 46e2fe1 this one stays within 14 MB. README.md says that what's kept
     for taking back stays small even if the source "has a short cycle".
   - What it did: it peaked at 84 MB after 10 million symbols, and 820 MB after 102 million. With
     blocks of 8, and a cycle of eight 1s and eight 2s, it reached 206 MB after 102 million. It takes
     a small block size: with the defaults, I saw no more memory used than before.

### Gaps for the owner to decide
These are documented, but could hurt a user. Each is for an independent source with the defaults,
unless it says otherwise. The second to fourth are the open questions in NOTES.md.

1. **A die that sticks briefly before a finish decides a raffle, with no warning.** Push 39 fair
   rolls, a 2 and ten 1s, finish, and pick 2 from A to H. A and B won all 1,000 such raffles, and
   none had a warning. A ranked block's first bits come from its last rolls, so the fair rolls before
   them don't help. README.md's advice to read the warnings doesn't cover a run this short.
2. **A stuck key that trips a check loses the good rolls.** Push the ticket's twelve and 244 3s.
   Output halts, the twelve are discarded, and it says "can't take back 244: the most is 0". With 243
   3s, they can all be taken back.
3. **A slip in the 512th roll, or in any 256th after it, can never be corrected.** Push 511 rolls and
   a 66, and it says "can't take back 1: the most is 0", even in a drawer that has spent nothing.
   With blocks of 2, that already happens after 6, 2, 6, 66.
4. **Rerolling biases the bits, even without looking.** With blocks of 2 and a coin that shows 1
   three times in four, push four flips, try to take back one, push one more and finish. Counted over
   every input, the output is "0" 28.7% of the time and "1" 22.9%.

## 2027-01-07, of 49da669 (a second look, where the first didn't go)
I found one bug, in checking a raffle. I saw no panic, and no unfair answer from a source that was
as declared. The code hasn't changed since the review above, so its bug and gaps still stand.

### What I tried
- README.md's steps for checking a raffle, after giving up on a request that ran short.
- A drawer's fairness over whole sessions, counted exactly over every input of 17 flips and of 11
  rolls of a three-sided die, under both methods and declarations. The caller sized each batch by
  the shortage, reset after halts, and either repeated or changed its request. In 4.9 million
  sessions, each answer was exactly even, whatever came before it.
- Callers built natively, for JavaScript and for WebAssembly, with the extremes of an Int as symbols
  and ranges. All three agreed. Records, lists and borrowed text shuffle just as Ints do.
- Readings of up to 60 bits, very biased coins, the longest window, and asking again after each roll
  for a shuffle of 100,000. Just one case was slow: a million 24-bit readings, with a finish after
  every 100, took 20 s with a `window` of a million, against 0.06 s with the default.
- A die that fails and is mended, long cycles, and the same rolls fed twice.

### Bugs
1. **An honest raffle can fail README.md's check, if an earlier one was given up.**
   - Input: make `Drawer(:independent)`, push 6, 2, 5, 2, 4, 5 and finish. A pick of 2 from A to H
     runs short, with `spent()` at 6. Give up on it. Push 6, 2, 6, 6, 1, 4, 6, 3, 6, 6, 5, 2, finish,
     and pick 2 from eight other entrants, S to Z.
   - Right answer: S and Z, with 12 bits spent. README.md says to publish `spent()` on giving up,
     "since the next request starts there". The six bits from there are 000110, which is a hit, and
     gives the choices 0 and 6.
   - What it did: it picked U and V, with 9 bits spent. Of 1,460 raffles that were given up in this
     way, 1,299 had a result that the check rules out. None did when the second list had nine
     entrants. NOTES.md counts picks from lists of one length as the same request, but the steps
     that a checker follows make no such exception, so the organizer would seem to have cheated.

### Gaps for the owner to decide
These are documented, but could hurt a user. Each is with the defaults, and the first two are for an
independent source.

1. **A reset keeps a failing die's bits, and clears the warning about them.** Push 40 fair rolls, a
   2 and fifty-nine 1s into a drawer, and finish, which warns. Push a hundred more 1s and finish,
   which halts. Mend the die, reset, push 100 fair rolls, finish, and pick 2 from A to H. A and B won
   all 1,000 such raffles, and none had a warning by then. README.md doesn't advise dropping the
   unspent bits after a halt.
2. **A counter that wraps after 17 to 32 values gets no warning, and nor do rolls fed twice.**
   Counting from 1 to 20 over and over gave 408,806 bits from 100,000 symbols, though README.md names
   a counter as what `:trending` catches. Pushing and finishing the same 100 rolls twice gave the
   same 238 bits twice.
3. **Wide readings that are declared `:markov` are used up for nothing, with no warning.** 100,000
   fair 16-bit readings gave no bits, and 12-bit ones gave 67. README.md says to use larger blocks,
   but a caller who answers each shortage by reading more, as demo/deck.stet does, isn't told why
   the shortage lasts.
