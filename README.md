# fairbits

Real coins, dice and noise readings are rarely even. This Stet package turns them into fair bits
without knowing their bias, and turns those bits into numbers, a raffle's winners or a shuffled
deck. It also watches the source. It warns you of suspicious patterns, and halts its output if the
source sticks or becomes very lopsided.

You feed in *symbols*, which can be any Ints, such as the faces that a die showed. You declare
whether they're `:independent`, or `:markov`, which means that each may depend on the one before.
The output is only fair if that's true. The package can't confirm it, and it claims no cryptographic
strength.

## Getting started
Add the package with `stet add PATH/TO/THIS/FOLDER dice/fairbits`, and run this program. To try it
in this folder, run `stet run demo/raffle.stet`.

```stet
import dice/fairbits { Drawer }

fn main() {
  rolls = [6, 2, 6, 6, 1, 4, 6, 3, 6, 6, 5, 2]

  // This prints "18 bits from 12 rolls".
  found = fairbits.extract(rolls, :independent)
  Console.print("{found.bits.size} bits from {found.yield.used} rolls")

  // A drawer spends those same bits on your requests. This prints "B and G".
  var drawer = Drawer(:independent)
  drawer.push(rolls)
  drawer.finish()
  for warning in drawer.warnings() { Console.print("Warning: {warning}.") }
  Console.print(drawer.pick(2, ["A", "B", "C", "D", "E", "F", "G", "H"]).join(" and "))
}
```

A request fails with `Shortage` if you haven't rolled enough, and with `Halted` if a health check
has tripped. The [reference](#reference) says how to carry on from each, how to correct a mistyped
roll, and how anyone can [check a raffle](#checking-a-raffle).

## A few rolls decide the first answers
The bits aren't mixed, so an answer doesn't rest on all your rolls, and rolling more doesn't change
that. Rolls are read in blocks, and with the defaults, **the first answers rest on the last few
rolls of the first block.** Those are the rolls just before your first finish, or those just up to
the 256th if you roll more than that. Later answers reach further back into that block until its
bits run out, and the next block's first answers again rest on its last few rolls. So do the first
answers after a halt. With `:peres`, it's a block's first few rolls instead. Under `:markov`, it's
the last or first few of the rolls that followed the block's lowest face.

So **a run that's too short for a warning can decide them.** After 44 fair rolls, a 2, five 1s and a
finish, A and B won a pick of 2 from A to H in all of 1,000 raffles, and none had a warning. A fair
die can roll that too, and then the raffle is fair. But if your die stuck for a moment, or someone
placed those few rolls, reading the warnings won't protect you. Every roll has to be sound.

## What's proved
The compiler proves these for both methods and both declarations, with any symbols, block size and
limits. [The laws](#the-laws) has their names, and says where the proofs stop.

- **The bits are fair.** If your source is as you declared, then for a given number of symbols, all
  outputs of the same length are exactly equally likely, even when checks trip. That holds for any
  pushes, finishes and resets that you choose beforehand, and after you've corrected a slip.
- **Given fair bits, all of a request's answers are exactly equally likely.** Numbers are in their
  range, no position is picked twice, and a drawer spends its bits in order.
- **Chunks don't matter.** With no finish or reset between them, any chunks give the same bits,
  figures, warnings and halt as one push.
- **A dead source is caught.** One that only ever shows one symbol gives no bits. If one sticks,
  then pushing more of that symbol gives no bits from the block in which it stuck, and trips a check
  within `halt_run` symbols and two blocks. A finish before then does give out that block's bits,
  with a warning if the run has reached `warn_run`.
- **A halt is true, and it holds.** A check trips exactly when whole blocks break your limits. You
  then get no bits or answers until you reset, and no bit from before the halt has any part in an
  answer after it.
- **Everything is counted.** Each symbol is used, waiting or discarded, each of a drawer's bits is
  spent or unspent, and `take_bytes` loses and repeats no bit.
- **Taking back leaves the bits, figures and halts as if you'd never fed those symbols,** then and
  later. It never lifts a halt or recalls a bit, and it changes nothing if it fails.

## What's only tested
- It's only tested that a drawer stays fair over a whole session, whatever earlier requests gave or
  reported, and that asking early doesn't change its answers, except across a halt. Fairness is
  counted exactly over every input of 15 coin flips, with halts, rolling on and giving up.
- The steps for checking a raffle are followed over generated raffles, in tests/raffle.tests.
- Most of when a warning is given and what it says, and that none is given without cause, is
  compared with a slow, plain model. Tests also show that the limits for warnings change nothing
  else, and that taking back leaves the same warnings.
- A drawer is compared with a plain model too. That covers a shortage's exact figure, that a first
  try with too few bits spends none, and that it passes on its extractor's warnings, figures, halts
  and `TooFarBack`. Other tests show that a request for over 100 numbers or items never asks for
  more bits than it needs.
- Tests show that chunks don't change the bits if you push the rest of a chunk again after each
  halt.
- The defaults, the bits that each roll gives and the bits that a request spends are only tested.
- So are time and memory. The tests time large requests and long windows, extract blocks of 65,536
  symbols, and check that little is kept for taking back, even of a source that sticks or cycles.

As a check on the proved claims themselves, the tests also count fairness exactly over every input
of several lengths, up to 14 coin flips or 8 rolls of a small die, and give long outputs a
chi-square test.

# Reference

## Extracting bits
`extract` takes a whole input, and an `Extractor` takes one as it arrives, in chunks of any size.
Both cut the input into *blocks*, of 256 symbols by default. A block *waits* until a later one shows
that the source is still alive, or until you finish. It's then *used*, and its bits are given out.

```stet
import dice/fairbits { Extractor, Options }

fn main() {
  var extractor = Extractor(:markov, Options { method: :peres }), bits = List<Bool>()
  extractor.push([0, 0, 1, 0, 1, 1, 1], edit bits)
  extractor.push([0, 0, 0, 1, 1, 0], edit bits)
  extractor.finish(edit bits)
  Console.print("{bits.size} bits")  // This prints "5 bits".
  for warning in extractor.warnings() { Log.line("{warning}") }
}
```

| Call | What it does |
|-|-|
| `extract(symbols, dependence, options)` | Returns the `bits`, `yield` and `warnings` of a whole input. |
| `extractor.push(symbols, edit bits)` | Appends the bits that are ready. They run a block behind, in case the source has died. |
| `extractor.finish(edit bits)` | Ends the input, and appends the rest of its bits. |
| `extractor.take_back(count)` | Forgets the last symbols fed. See "Correcting a slip" below. |
| `extractor.yield` | Counts the symbols `fed`, `used`, `waiting` and `discarded`, and the `bits`. It has `bits_per_symbol()`. |
| `extractor.warnings()` | The latest warning of each kind, in the order of the table under "Health checks". |
| `extractor.halted`, `extractor.reset()` | Say why output has halted, and lift the halt. |
| `take_bytes(edit bits)` | Takes whole bytes from the front, each with its first bit highest, and leaves the odd bits. |

The first three fail with `Halted` when a health check has tripped. demo/main.stet shows how to
recover. Don't choose when to finish or reset by looking at the symbols, since that biases the bits.

A halt discards the rest of its chunk. So if you reset whenever a push fails, your chunks decide
where each reset falls, and that changes the bits. To avoid it, reset and then push the chunk's last
`extractor.yield.fed - halted.after` symbols again. The figures count those as fed twice.

## Drawing numbers, picks and shuffles
A `Drawer` takes the same declarations and options as an extractor, and keeps the bits to answer
your requests with. If a request runs short, push more rolls, finish and ask again, as
demo/deck.stet does to shuffle a deck. A roll of a die gives about two bits, but a short batch gives
fewer, and one roll alone gives none.

| Call | What it gives |
|-|-|
| `drawer.number(low, high)` | A number from `low` to `high`, both included. They can be any Ints. |
| `drawer.numbers(count, low, high)` | That many such numbers, which may repeat. |
| `drawer.pick(count, items)` | Copies of that many items, in random order, with no position picked twice. |
| `drawer.shuffle(items)` | A pick of the whole list. |
| `drawer.bits(count)` | The oldest unspent bits, in the extractor's order. |
| `drawer.spent()`, `drawer.unspent()` | Counts of bits, which add up to `drawer.yield().bits`. |
| `push(symbols)`, `finish()`, `reset()`, `take_back(count)`, `warnings()`, `halted()`, `yield()` | As for an extractor, but see below for a reset after a halt. |

On average a request spends under two bits more than the base-2 logarithm of its number of outcomes,
so ask for several numbers at once if you can. Given the bits, a shuffle of 10,000 items takes about
7 ms, and a million separate numbers from 1 to 6 take 0.2 seconds.

A request gives its whole answer, or fails with the first of these that applies:

1. `Impossible`, which is `:empty_range(low, high)` or `:too_few_items(count, size)`. This changes
   nothing.
2. `Halted`, even if there are bits to spare. This changes nothing either.
3. `Shortage`, if it needs at least `needed` more bits. Waiting symbols don't count, and a request
   never finishes the input for you.

A first try with fewer bits than it could possibly need spends none. Otherwise a request that runs
short may have spent some, and the same request carries on from there. You can ask for something
else instead, and once that spends a bit, the first one's progress is gone. Both are fair. Throwing
away an answer that you don't like isn't.

A reset that lifts a halt throws away the unspent bits, which count as spent, and the progress of a
request that ran short. So only what you roll after that reset decides the later answers. Any other
reset keeps both.

## Checking a raffle
Before you roll, publish the declaration, the options, the entrants in order and the requests that
you plan. Afterward, publish one record of all these, in the order that they came:

- The rolls, leaving out any that you took back.
- Each finish and each reset.
- Each try at a request, with its count, and its range or its entrants in order. That includes every
  try that ran short, whether you then repeated it, came back to it later or gave up on it.

To check a raffle, go through its record in order. Give the rolls, finishes and resets to an
extractor, even while it's halted, and keep the bits that it has given out so far. Keep track of how
many are spent, and of the *open request*, which is one that ran short and can carry on. At first no
bit is spent and no request is open. After a reset that lifts a halt, all the bits so far are spent
and no request is open. Any other reset changes neither.

Skip a try that's impossible, or that comes while output has halted. Any other follows this rule:

1. **List its bases.** For numbers, there's one of `high - low + 1` for each number. For a pick from
   n items they're n, n - 1, n - 2 and so on, one for each item picked. For bits, each is 2. N is
   their product, or 1 if there are none. If N is 1, go straight to step 5, with an X of 0.
2. **Find its start.** If it's the same as the open request, it starts where that one started.
   Otherwise it starts at the first unspent bit. Two requests are the same if they ask for as many
   numbers from the same range, or for as many items from lists of the same length, whoever is on
   them. `number` asks for one number, and `shuffle` for all the items.
3. **Read the fewest bits from there that make a hit.** Read as a binary number with the first
   highest, k bits make X. That's a hit if X < N × floor(2^k / N). Those k bits are then spent, no
   request is open, and you go to step 5.
4. **If the bits so far make no hit, the try ran short,** and has no answer. Of the values of k that
   you tried, find the largest for which floor(2^k / N) is odd. Those k bits are spent, and this is
   now the only open request. If there's no such k, nothing changes.
5. **Split X into choices.** Divide it by the last base, and the remainder is the last choice.
   Divide the quotient by the base before for the choice before, and so on to the first. Ignore the
   final quotient.
6. **Read off the answer.** A number is `low` plus its choice, and a bit is its choice. For a pick,
   take the list's places in turn from the first, one for each choice, and swap the item there with
   the one that many places further on. Those places then hold the pick, in order.

For example, the rolls 6, 2, 6, 6, 1, 4, 6, 3, 6, 6, 5, 2 and a finish give 001100101001010000, for
an independent source with the defaults.

- A pick of 2 from A to H has the bases 8 and 7, so N is 56. The six bits 001100 make 12, which is a
  hit. That's 1 × 7 + 5, so the choices are 1 and 5. A swaps with B, and then from second place with
  G. The winners are B and G.
- A number from 1 to 5 comes next. 101 makes 5, which isn't below 5, but 1010 makes 10, which is
  below 15. Its remainder by 5 is 0, so the number is 1.

In another raffle, the rolls 6, 2, 5, 2, 4, 5 and a finish give 1110100, and a pick of 2 from A to H
runs short. floor(2^k / 56) is 1 for six bits and 2 for seven, so six are spent. The organizer gives
up on it, adds the twelve rolls above and a finish, and then asks for one of these:

- A pick of 2 from the eight entrants S to Z is the same request, so it starts at the first bit.
  111010000 makes 464, which is below 504. The choices are 2 and 2, so U and V win, with 9 spent.
- A pick of 2 from the nine entrants R to Z isn't, so it starts at the seventh. N is 72, and 0001100
  makes 12. The choices are 1 and 4, so S and W win, with 13 spent.

It's easier to trust a raffle that repeats each request until it succeeds.

## Correcting a slip
`take_back(count)` leaves an extractor or a drawer as though its last `count` symbols had never been
fed, in its figures and its warnings too. If you typed 66, 5, 2 for the rolls 6, 6, 5, 2, then take
back 3 and push the right ones, as demo/slip.stet does.

It takes back all that you ask for, or changes nothing and fails with `TooFarBack`, which has your
`count` and the `most` that it could take. It reaches back as far as the latest of these:

- **A finish or a reset.** A finish that's refused because output had already halted doesn't count.
- **The end of a block that let earlier symbols be used,** since bits that are out can't be
  recalled. With the defaults, that first happens at the 512th roll after a finish or a reset, and
  then at every 256th. Once such a roll is in, it and all before it are out of reach. For longer
  runs by hand, raise `block_size`.
- **The symbol that tripped a check,** since only a reset lifts a halt. Only those that were fed
  after it can be taken back.
- **The end of every 10,000th waiting block,** not counting a block that just repeats the one
  before. So a stuck key's blocks count as one, however many it fills. So many only wait if block
  after block shows a single symbol, as 1, 1, 2, 2 does in blocks of 2, and keeping them all would
  fill the memory. This limit never applies while at most 10,000 symbols are waiting, nor to a push
  of one symbol over and over that begins by then.

A drawer keeps its unspent bits, and the progress of a request that ran short.

Only use it to make the record match what was rolled. Taking back real rolls and rolling again can
bias the bits, even if you don't look at them, since whether it's refused depends on the rolls.

With the defaults, a call costs about as much as pushing a block or two, and more if more symbols
are waiting.

## Options
`method` is `:rank`, the default, which ranks each block among all its rearrangements (Elias), or
`:peres`, which pairs symbols up repeatedly. For a Markov source, either is applied to the followers
of each symbol (Zhou and Bruck).

`block_size` is 256 unless you change it. It should be many times the number of faces, or for a
Markov source many times its square. These figures for fair sources are from bench/main.stet:

| Source | Block | `:rank`, bits and time a symbol | `:peres` |
|-|-|-|-|
| Coin, independent | 256 | 0.98, 79 ns | 0.80, 48 ns |
| Six faces, independent | 256 | 2.49, 87 ns | 1.95, 71 ns |
| Six faces, independent | 65,536 | 2.58, 8,900 ns | 2.47, 67 ns |
| Six faces, Markov | 256 | 2.13, 85 ns | 1.45, 100 ns |
| 256 faces, Markov | 256 | 0.10, 129 ns | 0.10, 101 ns |
| 256 faces, Markov | 65,536 | 6.11, 90 ns | 4.32, 160 ns |

The time that `:rank` takes for a block grows with at least the square of its size, to some 20
seconds for 262,144 rolls. For blocks that large, use `:peres`.

## Health checks
The option `limits` sets the health checks. Loosen them for a source that's very biased by nature,
or pass `Limits.never_halt()`. A finish keeps the checks' counts. A reset clears those, and keeps
your limits.

| Sign | Warns | Halts |
|-|-|-|
| `:stuck` on one symbol | at 32 in a row (`warn_run`) | at 64 in a row that fill whole blocks (`halt_run`) |
| `:alternating` between two | at 32 in a row (`warn_run`) | never |
| `:lopsided`, over the fewest whole blocks with 100 symbols (`window`) | when one has over 75% (`warn_percent`) | over 95% (`halt_percent`) |
| `:trending` one way, as a counter does | at 32 rises without a fall, or the reverse (`warn_run`) | never |
| `:cycling` through a round of 3 to 16 symbols | at 32 in a row after the first round (`warn_run`) | never |

No check can catch every pattern. Cycles longer than 16, and a source that merely tends to repeat
itself, can pass with no warning.

A warning prints as a sentence, and holds its figures: `:stuck(symbol, run)`,
`:alternating(low, high, run)`, `:lopsided(symbol, count, window)`, `:trending(direction, steps)`
and `:cycling(period, run)`. A trend is `:rising` or `:falling`, and a symbol that equals the one
before neither adds to it nor ends it. A cycle is given by its shortest period, and its run includes
the first round. Streaks carry on across blocks and finishes, and a reset clears them.

A `finish` that succeeds also judges the unfinished window, if it has at least half of `window`
symbols. That can warn but never halts, and the window goes on filling. So with the defaults, 50
rolls are enough to be called lopsided, and 49 aren't. A window keeps a count for each different
symbol in it, so a long one takes memory if your readings are wide.

Only counts in whole blocks can halt the output, because halting on the symbols' order would itself
bias the bits. So the bits of a source that sticks briefly and recovers are still given out. So are
those of a source that sticks shortly before a `finish`, or near the end of what you give `extract`.
Such bits can be far from even, and there's only a warning if the run reaches `warn_run`. A much
shorter one can decide a raffle, as "A few rolls decide the first answers" explains above.

## The laws
| What it shows | Law | File |
|-|-|-|
| Outputs of one length are equally likely, including with resets that are only made at a halt. | `outputs_are_equally_likely`, `session`, `extract_is_a_session` | proved.stet |
| Chunks don't matter. | `push_both_ways` | proved.stet |
| Taking back undoes a push, and reaches as far in two goes as in one. | `push_and_take_back`, `take_back_both_ways` | proved.stet |
| The order of a block's symbols can't change whether a check trips, or why. | `order_never_trips`, `order_never_changes_the_cause` | proofs/health.stet |
| `Limits.never_halt()` never halts. | `halting_can_be_turned_off` | proofs/health.stet |
| Each outcome of a request comes from as many runs of bits as any other, at every cost. | `outcomes_are_equally_likely` | proofs/uniform.stet |
| Each series of choices comes from one outcome. | `choices_have_outcomes_of_their_own` | proofs/requests.stet |
| Each unpicked position comes from one choice. | `unpicked_positions_have_choices_of_their_own` | proofs/requests.stet |

The first law is about the `Ledger` in proofs/ledger.stet, which an extractor is proved to follow,
and proofs/twins.stet gives the idea. The rest of what's proved is claimed at the top of each call,
in fairbits.stet, packing.stet, extractor.stet and drawer.stet. That includes these:

- The bits follow Elias's or Peres's definition, and `Halted` has the true cause and figures.
- A long run at the end of the input gets a true `:stuck` warning, unless output has halted. A
  lopsided window that's at least half full gets a true warning at a finish that succeeds.
- A whole push can be taken back, unless it met one of the limits under "Correcting a slip".
- Every answer follows the rule under "Checking a raffle", for the bits that its request read. That
  a published record leads to those bits is only tested.
- A request fails with `Impossible` or `Halted` exactly when it should, and never changes the input.
- For bits, and for up to 100 numbers or items, fewer new bits than a shortage asks for can't be
  enough.

### Where the proofs stop
- The prover doesn't deal in probabilities. It shows that each input that gives one output has a
  partner of its own that gives any other of that length. The partner has the same symbols, and
  under `:markov` the same first symbol and the same steps from one symbol to the next. That such
  inputs are equally likely is what your declaration means, and nothing checks that it's true.
- They're about calls that return. Indexes and sums that aren't proved safe are checked at run time,
  and so are the ranges of the options.
- They rely on the claims of Stet's own libraries, such as its big numbers.
- Picks and shuffles are proved for lists of Ints. The code is the same for other types.
