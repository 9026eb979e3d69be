# fairbits

A Stet package that extracts fair bits from crooked coins, dice and noise readings, without knowing
their bias. You feed in symbols, which can be any Ints, and declare whether they're `:independent`
or `:markov`, meaning that each may depend on the one before. If that's true, then for a given
number of symbols, all outputs of the same length are exactly equally likely. A drawer turns those
bits into numbers, a raffle's winners or a shuffled deck.

It can't confirm your declaration, and it claims no cryptographic strength.

## Using it
Add it with `stet add PATH/TO/THIS/FOLDER dice/fairbits`.

```stet
import dice/fairbits { Extractor, Options }

fn main() {
  // All at once. This prints 18 bits from 12 rolls.
  found = fairbits.extract([6, 2, 6, 6, 1, 4, 6, 3, 6, 6, 5, 2], :independent)
  Console.print("{found.bits.size} bits from {found.yield.used} rolls")
  for warning in found.warnings { Log.line("{warning}") }

  // Or as they arrive, in chunks of any size. This prints 5 bits.
  var extractor = Extractor(:markov, Options { method: :peres }), bits = List<Bool>()
  extractor.push([0, 0, 1, 0, 1, 1, 1], edit bits)
  extractor.push([0, 0, 0, 1, 1, 0], edit bits)
  extractor.finish(edit bits)
  Console.print("{bits.size} bits")
  for warning in extractor.warnings() { Log.line("{warning}") }
}
```

| Call | What it does |
|-|-|
| `extract(symbols, dependence, options)` | Returns the `bits`, `yield` and `warnings` of a whole input. |
| `extractor.push(symbols, edit bits)` | Appends the bits that are ready. They run a block behind, in case the source has died. |
| `extractor.finish(edit bits)` | Ends the input, and appends the rest of its bits. |
| `extractor.take_back(count)` | Forgets the last symbols fed. See "Correcting a slip" below. |
| `extractor.yield` | Counts the symbols `fed`, `used`, `waiting` and `discarded`, and the `bits`. It has `bits_per_symbol()`. |
| `extractor.warnings()` | The latest warning of each kind, in the order of the table of signs below. |
| `extractor.halted`, `extractor.reset()` | Say why output has halted, and lift the halt. |
| `take_bytes(edit bits)` | Takes whole bytes from the front, and leaves the odd bits. |

The first three fail with `Halted` when a health check has tripped. demo/main.stet shows how to
recover. Don't choose when to finish or reset by looking at the symbols, since that biases the bits.

A halt discards the rest of its chunk. So if you reset whenever a push fails, your chunks decide
where each reset falls, and that changes the bits. To avoid it, reset and then push the chunk's last
`extractor.yield.fed - halted.after` symbols again. The figures count those as fed twice.

## Drawing numbers, picks and shuffles
A `Drawer` takes the same declarations and options as an extractor, and keeps the bits to answer
your requests with. This is demo/deck.stet:

```stet
import dice/fairbits { Drawer, Shortage }

// This stands in for a real die.
fn roll(count: Size) -> List<Int> { List.filled_by(count, _ => 1 + Random.below(6)) }

fn main() {
  var deck = List<Text>()
  for suit in "CDHS".chars {
    for rank in "A23456789TJQK".chars { deck.push("{rank}{suit}") }
  }

  var drawer = Drawer(:independent)
  loop {
    shuffled = drawer.shuffle(deck) catch Shortage(short) {
      // A roll gives about two bits, but a short batch gives fewer, and one roll alone gives none.
      count = max(short.needed / 2, 20)
      Console.print("Rolling {count} times ({short}).")
      drawer.push(roll(count))
      drawer.finish()
      continue
    }

    for warning in drawer.warnings() { Console.print("Warning: {warning}.") }
    Console.print(shuffled.join(" "))
    return
  }
}
```

| Call | What it gives |
|-|-|
| `drawer.number(low, high)` | A number from `low` to `high`, both included. They can be any Ints. |
| `drawer.numbers(count, low, high)` | That many such numbers, which may repeat. |
| `drawer.pick(count, items)` | Copies of that many items, in random order, with no position picked twice. |
| `drawer.shuffle(items)` | A pick of the whole list. |
| `drawer.bits(count)` | The oldest unspent bits, in the extractor's order. |
| `drawer.spent()`, `drawer.unspent()` | Counts of bits, which add up to `drawer.yield().bits`. |
| `push(symbols)`, `finish()`, `reset()`, `take_back(count)`, `warnings()`, `halted()`, `yield()` | As for an extractor, but see below for a reset after a halt. |

On average a request spends under two bits more than the base-2 logarithm of its number of outcomes,
so ask for several numbers at once if you can. Given the bits, a shuffle of 10,000 items takes about
7 ms, and a million separate numbers from 1 to 6 take 0.2 seconds.

A request gives its whole answer, or fails with the first of these that applies:

1. `Impossible`, which is `:empty_range(low, high)` or `:too_few_items(count, size)`. This changes
   nothing.
2. `Halted`, even if there are bits to spare. This changes nothing either.
3. `Shortage`, if it needs at least `needed` more bits. Waiting symbols don't count, and a request
   never finishes the input for you.

A first try with fewer bits than it could possibly need spends none. Otherwise a request that runs
short may have spent some, and the same request carries on from there. You can ask for something
else instead, and once that spends a bit, the first one's progress is gone. Both are fair. Throwing
away an answer that you don't like isn't.

A reset that lifts a halt throws away the unspent bits, which count as spent, and the progress of a
request that ran short. So only what you roll after that reset decides the later answers. Any other
reset keeps both.

### A few rolls decide the first answers
The bits aren't mixed, so an answer doesn't rest on all your rolls, and rolling more doesn't change
that. With the defaults, **the first answers rest on the last few rolls of the first block.** Those
are the rolls just before your first finish, or those just up to the 256th if you roll more than
that. Later answers reach further back into that block until its bits run out, and the next block's
first answers again rest on its last few rolls. So do the first answers after a halt. With `:peres`,
it's a block's first few rolls instead. Under `:markov`, it's the last or first few of the rolls
that followed the block's lowest face.

So **a run that's too short for a warning can decide them.** After 44 fair rolls, a 2, five 1s and a
finish, A and B won a pick of 2 from A to H in all of 1,000 raffles, and none had a warning. A fair
die can roll that too, and then the raffle is fair. But if your die stuck for a moment, or someone
placed those few rolls, reading the warnings won't protect you. Every roll has to be sound.

### Checking a raffle
Before you roll, publish the declaration, the options, the entrants in order and the requests that
you plan. Afterward, publish one record of all these, in the order that they came:

- The rolls, leaving out any that you took back.
- Each finish and each reset.
- Each try at a request, with its count, and its range or its entrants in order. That includes every
  try that ran short, whether you then repeated it, came back to it later or gave up on it.

To check a raffle, go through its record in order. Give the rolls, finishes and resets to an
extractor, even while it's halted, and keep the bits that it has given out so far. Keep track of how
many are spent, and of the *open request*, which is one that ran short and can carry on. At first no
bit is spent and no request is open. After a reset that lifts a halt, all the bits so far are spent
and no request is open. Any other reset changes neither.

Skip a try that's impossible, or that comes while output has halted. Any other follows this rule:

1. **List its bases.** For numbers, there's one of `high - low + 1` for each number. For a pick from
   n items they're n, n - 1, n - 2 and so on, one for each item picked. For bits, each is 2. N is
   their product, or 1 if there are none. If N is 1, go straight to step 5, with an X of 0.
2. **Find its start.** If it's the same as the open request, it starts where that one started.
   Otherwise it starts at the first unspent bit. Two requests are the same if they ask for as many
   numbers from the same range, or for as many items from lists of the same length, whoever is on
   them. `number` asks for one number, and `shuffle` for all the items.
3. **Read the fewest bits from there that make a hit.** Read as a binary number with the first
   highest, k bits make X. That's a hit if X < N × floor(2^k / N). Those k bits are then spent, no
   request is open, and you go to step 5.
4. **If the bits so far make no hit, the try ran short,** and has no answer. Of the values of k that
   you tried, find the largest for which floor(2^k / N) is odd. Those k bits are spent, and this is
   now the only open request. If there's no such k, nothing changes.
5. **Split X into choices.** Divide it by the last base, and the remainder is the last choice.
   Divide the quotient by the base before for the choice before, and so on to the first. Ignore the
   final quotient.
6. **Read off the answer.** A number is `low` plus its choice, and a bit is its choice. For a pick,
   take the list's places in turn from the first, one for each choice, and swap the item there with
   the one that many places further on. Those places then hold the pick, in order.

For example, the rolls 6, 2, 6, 6, 1, 4, 6, 3, 6, 6, 5, 2 and a finish give 001100101001010000, for
an independent source with the defaults.

- A pick of 2 from A to H has the bases 8 and 7, so N is 56. The six bits 001100 make 12, which is a
  hit. That's 1 × 7 + 5, so the choices are 1 and 5. A swaps with B, and then from second place with
  G. The winners are B and G.
- A number from 1 to 5 comes next. 101 makes 5, which isn't below 5, but 1010 makes 10, which is
  below 15. Its remainder by 5 is 0, so the number is 1.

In another raffle, the rolls 6, 2, 5, 2, 4, 5 and a finish give 1110100, and a pick of 2 from A to H
runs short. floor(2^k / 56) is 1 for six bits and 2 for seven, so six are spent. The organizer gives
up on it, adds the twelve rolls above and a finish, and then asks for one of these:

- A pick of 2 from the eight entrants S to Z is the same request, so it starts at the first bit.
  111010000 makes 464, which is below 504. The choices are 2 and 2, so U and V win, with 9 spent.
- A pick of 2 from the nine entrants R to Z isn't, so it starts at the seventh. N is 72, and 0001100
  makes 12. The choices are 1 and 4, so S and W win, with 13 spent.

It's easier to trust a raffle that repeats each request until it succeeds.

## Correcting a slip
`take_back(count)` leaves an extractor or a drawer as though its last `count` symbols had never been
fed, in its figures and its warnings too. This is demo/slip.stet:

```stet
import dice/fairbits { Drawer, TooFarBack }

fn main() {
  var drawer = Drawer(:independent)
  drawer.push([6, 2, 6, 6, 1, 4, 6, 3, 66])  // That 66 should have been 6, 6.
  drawer.push([5, 2])

  drawer.take_back(3)
  drawer.push([6, 6, 5, 2])

  // This prints "can't take back 13: the most is 12", and changes nothing.
  drawer.take_back(13) catch TooFarBack(refusal) { Console.print("{refusal}") }

  // B and G win, just as if there had been no slip.
  drawer.finish()
  Console.print(drawer.pick(2, ["A", "B", "C", "D", "E", "F", "G", "H"]).join(" and "))
}
```

It takes back all that you ask for, or changes nothing and fails with `TooFarBack`, which has your
`count` and the `most` that it could take. It reaches back as far as the latest of these:

- **A finish or a reset.**
- **The end of a block that let earlier symbols be used,** since bits that are out can't be recalled.
  With the defaults, that first happens at the 512th roll after a finish or a reset, and then at
  every 256th. Once such a roll is in, it and all before it are final. For longer runs by hand, raise
  `block_size`.
- **The symbol that tripped a check,** which is final too, since only a reset lifts a halt. Those
  that were fed after it can be taken back.
- **The end of every 10,000th waiting block,** not counting a block that just repeats the one
  before. So a stuck key's blocks count as one, however many it fills. So many only wait if block
  after block shows a single symbol, as 1, 1, 2, 2 does in blocks of 2, and keeping them all would
  fill the memory.

Only use it to make the record match what was rolled. Taking back real rolls and rolling again can
bias the bits, even if you don't look at them, since whether it's refused depends on the rolls.

It works by feeding in again the symbols that stay, from a recent checkpoint. So with the defaults a
call costs about as much as pushing a block or two, and more if more symbols are waiting.

## Options
`method` is `:rank`, the default, which ranks each block among all its rearrangements (Elias), or
`:peres`, which pairs symbols up repeatedly. For a Markov source, either is applied to the followers
of each symbol (Zhou and Bruck).

`block_size` is 256 unless you change it. It should be many times the number of faces, or for a
Markov source many times its square. These figures for fair sources are from bench/main.stet:

| Source | Block | `:rank`, bits and time a symbol | `:peres` |
|-|-|-|-|
| Coin, independent | 256 | 0.98, 79 ns | 0.80, 48 ns |
| Six faces, independent | 256 | 2.49, 87 ns | 1.95, 71 ns |
| Six faces, independent | 65,536 | 2.58, 8,900 ns | 2.47, 67 ns |
| Six faces, Markov | 256 | 2.13, 85 ns | 1.45, 100 ns |
| 256 faces, Markov | 256 | 0.10, 129 ns | 0.10, 101 ns |
| 256 faces, Markov | 65,536 | 6.11, 90 ns | 4.32, 160 ns |

The time that `:rank` takes for a block grows with at least the square of its size, to some 20
seconds for 262,144 rolls. For blocks that large, use `:peres`.

`limits` sets the health checks. Loosen them for a source that's very biased by nature, or pass
`Limits.never_halt()`.

| Sign | Warns | Halts |
|-|-|-|
| `:stuck` on one symbol | at 32 in a row (`warn_run`) | at 64 in a row that fill whole blocks (`halt_run`) |
| `:alternating` between two | at 32 in a row (`warn_run`) | never |
| `:lopsided`, over the fewest whole blocks with 100 symbols (`window`) | when one has over 75% (`warn_percent`) | over 95% (`halt_percent`) |
| `:trending` one way, as a counter does | at 32 rises without a fall, or the reverse (`warn_run`) | never |
| `:cycling` through a round of 3 to 16 symbols | at 32 in a row after the first round (`warn_run`) | never |

No check can catch every pattern. Cycles longer than 16, and a source that merely tends to repeat
itself, can pass with no warning.

A warning prints as a sentence, and holds its figures: `:stuck(symbol, run)`,
`:alternating(low, high, run)`, `:lopsided(symbol, count, window)`, `:trending(direction, steps)`
and `:cycling(period, run)`. A trend is `:rising` or `:falling`, and a symbol that equals the one
before neither adds to it nor ends it. A cycle is given by its shortest period, and its run includes
the first round. Streaks carry on across blocks and finishes, and a reset clears them.

A `finish` that succeeds also judges the unfinished window, if it has at least half of `window`
symbols. That can warn but never halts, and the window goes on filling. So with the defaults, 50
rolls are enough to be called lopsided, and 49 aren't. A window keeps a count for each different
symbol in it, so a long one takes memory if your readings are wide.

Only counts in whole blocks can halt the output, because halting on the symbols' order would itself
bias the bits. So the bits of a source that sticks briefly and recovers are still given out. So are
those of a source that sticks shortly before a `finish`, or near the end of what you give `extract`.
Such bits can be far from even, and there's only a warning if the run reaches `warn_run`. A much
shorter one can decide a raffle, as "A few rolls decide the first answers" explains above.

## What's proved
These hold for both methods and both declarations, with any symbols, block size and limits.

- **If your source is as you declared, all outputs of the same length are exactly equally likely,**
  even when checks trip. That covers `extract`, and any series of pushes, finishes and resets that's
  chosen beforehand, including resets that are only made if the output has halted. It still holds
  once you've corrected a slip, but not if you take back real rolls and roll again.
- The bits given out are those of the blocks that were used, in order, each read by Elias's or
  Peres's definition. Discarded and waiting symbols give none.
- A check trips exactly when whole blocks reach `halt_run` or exceed `halt_percent`, and the order
  of the symbols within a block can't change that. A reset keeps your limits, and a finish keeps the
  checks' counts. `Limits.never_halt()` never halts.
- `halted`, and the failure of any call, say truly which check tripped, on what counts and after how
  many symbols. The order of the symbols within a block can't change that either.
- After a check trips, `push` and `finish` fail and give no bits until a reset.
- Once a source sticks, pushing more of that symbol gives no bits from the block in which it stuck,
  or from any later one. A check has tripped by the time that you've pushed `halt_run` of them and
  two blocks more. A `finish` before then, like the one that ends `extract`, does give out that
  block's bits.
- Unless output has halted, a run of `warn_run` or more at the end of the input so far has a `:stuck`
  warning, with its symbol and its whole length since the last reset. That still holds after a
  `finish`, and for `extract`.
- If `finish` or `extract` succeeds, and the unfinished window is at least half full and over
  `warn_percent`, there's a `:lopsided` warning with that window's true figures.
- A source that only ever shows one symbol gives no bits.
- Pushing symbols in any chunks, with no finish or reset between them, gives the same bits, figures,
  warnings and halt as one push.
- Each symbol fed is counted as used, waiting or discarded, and those counts and the count of bits
  are exact.
- **Once symbols are taken back, the bits, yield figures and halts are as if you'd never fed them,**
  then and after any later pushes, finishes and resets. That the warnings are too is only tested.
- You can take back just as many symbols in two goes as in one.
- All of your last push can be taken back, unless it tripped a check, let any symbols be used or
  ended a 10,000th waiting block. That last limit never applies while at most 10,000 symbols are
  waiting, nor to a push of one symbol over and over that begins by then.
- Taking back never reaches past a reset or a finish. A finish that's refused because output had
  already halted doesn't count.
- Taking back never lifts a halt, or changes the counts of used symbols and bits. It changes nothing
  at all if it fails or takes back none. An extractor's `TooFarBack` has the true figures.
- `take_bytes` loses and repeats no bit, and puts each byte's first bit highest.

For a drawer:

- Its bits are those that an extractor would give. It spends them in order, and the spent and
  unspent ones add up to the yield's. A request never finishes or otherwise changes the input.
- **Every answer follows the rule above,** for the bits that its request spent in that try and in
  those that it carried on from. That a published record leads to those bits is only tested.
- **No bit from before a halt has any part in an answer after it.**
- The unspent bits, and the progress of a request that ran short, are kept across a push, a finish,
  taking back, or a reset that lifts no halt.
- **Given fair bits, that rule makes all of a request's answers exactly equally likely,** whatever
  number of bits it spends. That's three laws: each outcome comes from as many runs of bits as any
  other, each series of choices from one outcome, and each unpicked position from one choice.
- Numbers are in their range, and no position is picked twice.
- A request fails with `Impossible` exactly when it's impossible, and otherwise with `Halted`
  exactly when output has halted. Neither changes anything, and only a reset lifts a halt.
- For bits, and for up to 100 numbers or items, fewer new bits than a shortage asks for can't be
  enough. So such a request never runs short when it has the bits that the rule needs. For larger
  ones, both are only tested.

### Where the proofs stop
- The prover doesn't deal in probabilities. It shows that each input that gives one output has a
  partner of its own that gives any other of that length. The partner has the same symbols, and
  under `:markov` the same first symbol and the same steps from one symbol to the next. That such
  inputs are equally likely is what your declaration means, and nothing checks that it's true.
- They're about calls that return. Indexes and sums that aren't proved safe are checked at run time,
  and so are the ranges of the options.
- They rely on the claims of Stet's own libraries, such as its big numbers.
- Picks and shuffles are proved for lists of Ints. The code is the same for other types.

The fairness law is `outputs_are_equally_likely`, in proved.stet. It's about the ledger in
proofs/ledger.stet, which the Extractor is proved to follow, and proofs/twins.stet gives the idea.
The drawer's three laws are in proofs/uniform.stet and proofs/requests.stet, and the two about taking
back are in proved.stet.

## What's only tested
- The rest of when a warning is given and what it says, and that none is given without cause. That's
  compared with a plain account of the checks, over generated calls and limits.
- That taking back leaves the same warnings too. That's compared with an extractor that was never fed
  those symbols, over generated calls.
- That what's kept for taking back stays small for a fair die, a stuck one, the cycle 1, 2, 3, and
  generated sources whose blocks each show only one symbol.
- That a long `window` takes at most a few times as long as the default one, however often you
  finish or take back.
- That changing `warn_run` or `warn_percent` changes nothing but the warnings.
- That chunks don't change the bits if you push the rest of a chunk again after each halt.
- That the defaults are those given above.
- How many bits a die gives for each roll, and `bits_per_symbol()`.
- That blocks of 65,536 symbols are extracted without a panic.
- That the laws add up over a drawer's whole session, so that answers stay fair whatever earlier
  requests gave or reported, and don't depend on how early you asked, except by which side of a halt
  they fall on. Fairness is counted exactly over every input of 15 coin flips, with halts, with
  rolling on and with giving up.
- That the steps for checking a raffle lead from its record to the drawer's answers. tests/raffle.tests
  follows them over generated raffles, with tries that run short, halts, resets and corrections.
- How many bits requests spend on average, and how long they take.
- A shortage's exact figure, and that a first try with too few bits spends none.
- That a request for more than 100 numbers or items never asks for more bits than it needs.
- That a drawer passes on its extractor's warnings, figures, halts and `TooFarBack`. That and its
  answers are compared with a plain account of the rule, over generated calls.

As a check on the claims themselves, the tests also count fairness exactly over every input of
several lengths, up to 14 coin flips or 8 rolls of a small die, and give long outputs a chi-square
test.
