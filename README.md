# fairbits

A Stet package that extracts fair bits from crooked coins, dice and noise readings, without knowing
their bias. You feed in symbols, which can be any Ints, and declare whether they're `:independent`
or `:markov`, meaning that each may depend on the one before. If that's true, then for a given
number of symbols, all outputs of the same length are exactly equally likely.

It can't confirm your declaration, and it claims no cryptographic strength.

## Using it
Add it with `stet add PATH/TO/THIS/FOLDER dice/fairbits`.

```stet
import dice/fairbits { Extractor, Options }

fn main() {
  // All at once. This prints 18 bits from 12 rolls.
  found = fairbits.extract([6, 2, 6, 6, 1, 4, 6, 3, 6, 6, 5, 2], :independent)
  Console.print("{found.bits.size} bits from {found.yield.used} rolls")
  for warning in found.warnings { Log.line("{warning}") }

  // Or as they arrive, in chunks of any size. This prints 5 bits.
  var extractor = Extractor(:markov, Options { method: :peres }), bits = List<Bool>()
  extractor.push([0, 0, 1, 0, 1, 1, 1], edit bits)
  extractor.push([0, 0, 0, 1, 1, 0], edit bits)
  extractor.finish(edit bits)
  Console.print("{bits.size} bits")
  for warning in extractor.warnings() { Log.line("{warning}") }
}
```

| Call | What it does |
|-|-|
| `extract(symbols, dependence, options)` | Returns the `bits`, `yield` and `warnings` of a whole input. |
| `extractor.push(symbols, edit bits)` | Appends the bits that are ready. They run a block behind, in case the source has died. |
| `extractor.finish(edit bits)` | Ends the input, and appends the rest of its bits. |
| `extractor.yield` | Counts the symbols `fed`, `used`, `waiting` and `discarded`, and the `bits`. It has `bits_per_symbol()`. |
| `extractor.warnings()` | The latest warning of each kind, in the order of the table of signs below. |
| `extractor.halted`, `extractor.reset()` | Say why output has halted, and lift the halt. |
| `take_bytes(edit bits)` | Takes whole bytes from the front, and leaves the odd bits. |

The first three fail with `Halted` when a health check has tripped. demo/main.stet shows how to
recover. Don't choose when to finish or reset by looking at the symbols, since that biases the bits.

A halt discards the rest of its chunk. So if you reset whenever a push fails, your chunks decide
where each reset falls, and that changes the bits. To avoid it, reset and then push the chunk's last
`extractor.yield.fed - halted.after` symbols again. The figures count those as fed twice.

## Options
`method` is `:rank`, the default, which ranks each block among all its rearrangements (Elias), or
`:peres`, which pairs symbols up repeatedly. For a Markov source, either is applied to the followers
of each symbol (Zhou and Bruck).

`block_size` is 256 unless you change it. It should be many times the number of faces, or for a
Markov source many times its square. These figures for fair sources are from bench/main.stet:

| Source | Block | `:rank`, bits and time a symbol | `:peres` |
|-|-|-|-|
| Coin, independent | 256 | 0.98, 79 ns | 0.80, 48 ns |
| Six faces, independent | 256 | 2.49, 87 ns | 1.95, 71 ns |
| Six faces, independent | 65,536 | 2.58, 8,900 ns | 2.47, 67 ns |
| Six faces, Markov | 256 | 2.13, 85 ns | 1.45, 100 ns |
| 256 faces, Markov | 256 | 0.10, 129 ns | 0.10, 101 ns |
| 256 faces, Markov | 65,536 | 6.11, 90 ns | 4.32, 160 ns |

The time that `:rank` takes for a block grows with at least the square of its size, to some 20
seconds for 262,144 rolls. For blocks that large, use `:peres`.

`limits` sets the health checks. Loosen them for a source that's very biased by nature, or pass
`Limits.never_halt()`.

| Sign | Warns | Halts |
|-|-|-|
| `:stuck` on one symbol | at 32 in a row (`warn_run`) | at 64 in a row that fill whole blocks (`halt_run`) |
| `:alternating` between two | at 32 in a row (`warn_run`) | never |
| `:lopsided`, over the fewest whole blocks with 100 symbols (`window`) | when one has over 75% (`warn_percent`) | over 95% (`halt_percent`) |
| `:trending` one way, as a counter does | at 32 rises without a fall, or the reverse (`warn_run`) | never |
| `:cycling` through a round of 3 to 16 symbols | at 32 in a row after the first round (`warn_run`) | never |

No check can catch every pattern. Cycles longer than 16, and a source that merely tends to repeat
itself, can pass with no warning.

A warning prints as a sentence, and holds its figures: `:stuck(symbol, run)`,
`:alternating(low, high, run)`, `:lopsided(symbol, count, window)`, `:trending(direction, steps)`
and `:cycling(period, run)`. A trend is `:rising` or `:falling`, and a symbol that equals the one
before neither adds to it nor ends it. A cycle is given by its shortest period, and its run includes
the first round. Streaks carry on across blocks and finishes, and a reset clears them.

A `finish` that succeeds also judges the unfinished window, if it has at least half of `window`
symbols. That can warn but never halts, and the window goes on filling. So with the defaults, 50
rolls are enough to be called lopsided, and 49 aren't.

Only counts in whole blocks can halt the output, because halting on the symbols' order would itself
bias the bits. So a source that sticks briefly and recovers gets a warning, but its bits are still
given out. So are those of a source that sticks shortly before a `finish`, or near the end of what
you give `extract`. Such bits can be far from even, so read the warnings.

## What's proved
These hold for both methods and both declarations, with any symbols, block size and limits.

- **All outputs of the same length are exactly equally likely,** even when checks trip. That covers
  `extract`, and any series of pushes, finishes and resets that's chosen beforehand, including
  resets that are only made if the output has halted.
- The bits given out are those of the blocks that were used, in order, each read by Elias's or
  Peres's definition. Discarded and waiting symbols give none.
- A check trips exactly when whole blocks reach `halt_run` or exceed `halt_percent`, and the order
  of the symbols within a block can't change that. A reset keeps your limits, and a finish keeps the
  checks' counts. `Limits.never_halt()` never halts.
- `halted`, and the failure of any call, say truly which check tripped, on what counts and after how
  many symbols. The order of the symbols within a block can't change that either.
- After a check trips, `push` and `finish` fail and give no bits until a reset.
- Once a source sticks, pushing more of that symbol gives no bits from the block in which it stuck,
  or from any later one. A check has tripped by the time that you've pushed `halt_run` of them and
  two blocks more. A `finish` before then, like the one that ends `extract`, does give out that
  block's bits.
- Unless output has halted, a run of `warn_run` or more at the end of the input so far has a `:stuck`
  warning, with its symbol and its whole length since the last reset. That still holds after a
  `finish`, and for `extract`.
- If `finish` or `extract` succeeds, and the unfinished window is at least half full and over
  `warn_percent`, there's a `:lopsided` warning with that window's true figures.
- A source that only ever shows one symbol gives no bits.
- Pushing symbols in any chunks, with no finish or reset between them, gives the same bits, figures,
  warnings and halt as one push.
- Each symbol fed is counted as used, waiting or discarded, and those counts and the count of bits
  are exact.
- `take_bytes` loses and repeats no bit, and puts each byte's first bit highest.

### Where the proofs stop
- The prover doesn't deal in probabilities. It shows that each input that gives one output has a
  partner of its own that gives any other of that length. The partner has the same symbols, and
  under `:markov` the same first symbol and the same steps from one symbol to the next. That such
  inputs are equally likely is what your declaration means, and nothing checks that it's true.
- They're about calls that return. Indexes and sums that aren't proved safe are checked at run time,
  and so are the ranges of the options.
- They rely on the claims of Stet's own libraries, such as its big numbers.

The fairness law is `outputs_are_equally_likely`, in proved.stet. It's about the ledger in
proofs/ledger.stet, which the Extractor is proved to follow, and proofs/twins.stet gives the idea.

## What's only tested
- The rest of when a warning is given and what it says, and that none is given without cause. That's
  compared with a plain account of the checks, over generated calls and limits.
- That changing `warn_run` or `warn_percent` changes nothing but the warnings.
- That chunks don't change the bits if you push the rest of a chunk again after each halt.
- That the defaults are those given above.
- How many bits a die gives for each roll, and `bits_per_symbol()`.
- That blocks of 65,536 symbols are extracted without a panic.

As a check on the claims themselves, the tests also count fairness exactly over every input of
several lengths, up to 14 coin flips or 8 rolls of a small die, and give long outputs a chi-square
test.
