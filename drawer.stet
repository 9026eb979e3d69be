// Answers requests from the bits of an Extractor.

import ./fairbits { Dependence, Extractor, Halted, Options, TooFarBack, Warning, Yield }
import ./proofs/ledger { Ledger }
import ./purse { Purse, Shortage }
import ./requests { Request, picked_by }
import ./uniform { ends_at, outcome_from }

// A request has no outcomes, so no bits could answer it.
pub type Impossible = empty_range(low: Int, high: Int) | too_few_items(count: Size, size: Size)

Impossible is Shown {
  fn text(self) -> Text {
    match self {
      :empty_range(low, high) =>
        "impossible request: the low end {low} is above the high end {high}"
      :too_few_items(count, size) => "impossible request: a pick of {count} from a list of {size}"
    }
  }
}

// Takes symbols as an Extractor does, and keeps their bits to answer requests with.
pub type Drawer { extractor: Extractor, purse: Purse }
  // Its bits are the extractor's, and it spends them in order.
  claim @extractor.follows_ledger()
  claim @purse.spent + @purse.unspent().size == @extractor.yield.bits
  claim @purse.unspent()
    == @extractor.ledger.bits()[min(@purse.spent, @extractor.ledger.bits().size)..]

  // A request never touches the input.
  claim every pub method except [push, finish, reset, take_back] {
    identical(@extractor, old @extractor)
  }

  // Nothing but a reset lifts a halt, and nothing is spent until then.
  claim every pub method except [reset] {
    if (old self).halted() is not none {
      @halted() == (old self).halted() and @spent() == (old self).spent()
    }
  }

  // Once a halt is over, no request can read a bit from before it.
  claim every pub method {
    if (old self).halted() is not none and @halted() is none { @purse.is_empty() }
  }

pub fn Drawer.new(dependence: Dependence, options: Options = Options {}) -> Drawer {
  claim result.extractor.ledger == Ledger { dependence, options }

  Drawer { extractor: Extractor(dependence, options), purse: Purse() }
}

// Feeds in the next symbols. If a check trips partway, the bits that were ready before then count
// as unspent until the reset, and the remaining symbols are discarded.
pub fn Drawer.push(edit self, symbols: [Int]) fails Halted {
  claim @extractor.ledger == (old @extractor).ledger.after_push(symbols)
    and @keeps_progress(old self)

  var ready = List<Bool>()
  @extractor.push(symbols, edit ready) catch halted {
    @purse.add(ready)
    fail halted
  }

  @purse.add(ready)
}

// Ends the input, and keeps the bits of the symbols that were waiting. What's pushed next starts a
// new block. Choose when to finish without looking at the symbols, or the choice biases the
// answers.
pub fn Drawer.finish(edit self) fails Halted {
  claim @extractor.ledger == (old @extractor).ledger.after_finish() and @keeps_progress(old self)

  var ready = List<Bool>()
  @extractor.finish(edit ready)
  @purse.add(ready)
}

// Lifts a halt, discards the symbols that were waiting and starts the health checks afresh. If
// output had halted, it also throws away the unspent bits, which count as spent, and the progress
// of a request that ran short, since the source may have been failing when it gave them.
pub fn Drawer.reset(edit self) {
  claim @extractor.ledger == (old @extractor).ledger.after_reset()
  claim if (old self).halted() is none { identical(@purse, old @purse) }

  if @halted() is not none { @purse.discard() }
  @extractor.reset()
}

// Takes back the last `count` symbols as an Extractor does, or fails and changes nothing. It keeps
// the unspent bits, and the progress of a request that ran short.
pub fn Drawer.take_back(edit self, count: Size) fails TooFarBack {
  claim fails == (count > (old @extractor).reach())
  claim if fails { identical(self, old self) }
  claim if succeeds { @extractor.ledger == (old @extractor).ledger_before(count) }
  claim identical(@purse, old @purse)

  @extractor.take_back(count)
}

pub fn Drawer.warnings(self) -> List<Warning> { @extractor.warnings() }
pub fn Drawer.halted(self) -> Halted? { @extractor.halted }
pub fn Drawer.yield(self) -> Yield { @extractor.yield }

// These two counts add up to the yield's bits.
pub fn Drawer.spent(self) -> Size { @purse.spent }
pub fn Drawer.unspent(self) -> Size { @purse.unspent().size }

// A number from `low` to `high`, both included.
pub fn Drawer.number(edit self, low: Int, high: Int) -> Int fails Impossible | Halted | Shortage {
  claim (fails Impossible(_)) == (low > high)
  claim (fails Halted(_)) == (low <= high and (old self).halted() is not none)
  claim if fails Impossible(_) or fails Halted(_) { identical(self, old self) }
  claim if succeeds { @drew([result], 1, low, high, old self) }
  claim if fails Shortage(short) { @purse.ran_short(short, :numbers(1, low, high), old @purse) }

  @numbers(1, low, high)[0]
}

// `count` numbers from `low` to `high`, which may repeat. One request wastes fewer bits than many.
pub fn Drawer.numbers(edit self, count: Size, low: Int, high: Int) -> List<Int>
    fails Impossible | Halted | Shortage {
  claim (fails Impossible(_)) == (low > high)
  claim (fails Halted(_)) == (low <= high and (old self).halted() is not none)
  claim if fails Impossible(_) or fails Halted(_) { identical(self, old self) }
  claim if succeeds { @drew(result, count, low, high, old self) }
  claim if fails Shortage(short) {
    @purse.ran_short(short, :numbers(count, low, high), old @purse)
  }

  claim if succeeds {
    result.size == count and every number in result { low <= number <= high }
  }

  if low > high { fail Impossible.empty_range(low, high) }
  @choose(:numbers(count, low, high)).map(choice => Int(i128(low) + choice))
}

// `count` of the items, in random order. No position is picked twice, and equal items count as
// separate entries.
pub fn Drawer.pick<Item: Copy>(edit self, count: Size, items: [Item]) -> List<Item>
    fails Impossible | Halted | Shortage {
  claim (fails Impossible(_)) == (count > items.size)
  claim (fails Halted(_)) == (count <= items.size and (old self).halted() is not none)
  claim if fails Impossible(_) or fails Halted(_) { identical(self, old self) }
  claim if succeeds { @dealt(result, count, items, old self) }
  claim if fails Shortage(short) {
    @purse.ran_short(short, :pick(count, items.size), old @purse)
  }

  if count > items.size { fail Impossible.too_few_items(count, items.size) }
  @deal(count, items)
}

// All the items, in random order.
pub fn Drawer.shuffle<Item: Copy>(edit self, items: [Item]) -> List<Item> fails Halted | Shortage {
  claim (fails Halted(_)) == ((old self).halted() is not none)
  claim if fails Halted(_) { identical(self, old self) }
  claim if succeeds { @dealt(result, items.size, items, old self) }
  claim if fails Shortage(short) {
    @purse.ran_short(short, :pick(items.size, items.size), old @purse)
  }

  @deal(items.size, items)
}

// The oldest `count` unspent bits, in the order that an Extractor gives them.
pub fn Drawer.bits(edit self, count: Size) -> List<Bool> fails Halted | Shortage {
  claim (fails Halted(_)) == ((old self).halted() is not none)
  claim if fails Shortage(short) { short.needed == count - @unspent() }
  claim if fails { identical(self, old self) }
  claim if succeeds {
    result.size == count and (old @purse).unspent() == result + @purse.unspent()
  }

  if @halted() is some(halted) { fail halted }
  @purse.spend(count)
}

fn Drawer.deal<Item: Copy>(edit self, count: Size, items: [Item]) -> List<Item> {
  proved require count <= items.size
  claim if succeeds { @dealt(result, count, items, old self) }

  choices = @choose(:pick(count, items.size))
  proof requests.no_position_is_picked_twice(choices, items.size)
  requests.positions(choices).map(position => items[position])
}

fn Drawer.choose(edit self, request: Request) -> List<u64> {
  proved require request.is_possible()
  claim if succeeds { @chose(result, request, old self) }

  if @halted() is some(halted) { fail halted }
  request.choices(@purse.draw(request))
}

// The claims above are written in terms of these definitions, which are never compiled.

spec fn Drawer.keeps_progress(self, before: Drawer) -> Bool {
  @spent() == before.spent()
    and every request: Request { @purse.seen_by(request) == before.purse.seen_by(request) }
}

// Whether these are the choices that the rule gives, for the bits that the request has read. No
// later request can read those again.
spec fn Drawer.chose(self, choices: [u64], request: Request, before: Drawer) -> Bool {
  bits = @purse.read_for(request, before.purse)
  @purse.has_paid_for(request, before.purse)
    and @purse.seen_by(request).size == 0
    and ends_at(bits, request.total())
    and request.spells(choices, outcome_from(bits, request.total()))
}

spec fn Drawer.drew(
  self,
  numbers: [Int],
  count: Size,
  low: Int,
  high: Int,
  before: Drawer,
) -> Bool {
  any choices: [u64] {
    @chose(choices, :numbers(count, low, high), before)
      and numbers == choices.map(choice => low + Int(choice))
  }
}

spec fn Drawer.dealt<Item: Exact>(
  self,
  hand: [Item],
  count: Size,
  items: [Item],
  before: Drawer,
) -> Bool {
  any choices: [u64] {
    @chose(choices, :pick(count, items.size), before)
      and hand.size == choices.size
      and every at, position in picked_by(choices) {
        identical(items.get(position), some(hand[at]))
          and not picked_by(choices)[..at].has(position)
      }
  }
}
