// Answers requests from the bits of an Extractor.

import ./fairbits { Dependence, Extractor, Halted, Options, Warning, Yield }
import ./purse { Purse, Shortage }
import ./requests { Request }

// A request has no outcomes, so no bits could answer it.
pub type Impossible = empty_range(low: Int, high: Int) | too_few_items(count: Size, size: Size)

Impossible is Shown {
  fn text(self) -> Text {
    match self {
      :empty_range(low, high) =>
        "impossible request: the low end {low} is above the high end {high}"
      :too_few_items(count, size) => "impossible request: a pick of {count} from a list of {size}"
    }
  }
}

// Takes symbols as an Extractor does, and keeps their bits to answer requests with.
pub type Drawer { extractor: Extractor, purse: Purse }

pub fn Drawer.new(dependence: Dependence, options: Options = Options {}) -> Drawer {
  Drawer { extractor: Extractor(dependence, options), purse: Purse() }
}

// Feeds in the next symbols. If a check trips partway, the bits that were ready before then are
// still kept, and the remaining symbols are discarded.
pub fn Drawer.push(edit self, symbols: [Int]) fails Halted {
  var ready = List<Bool>()
  @extractor.push(symbols, edit ready) catch halted {
    @purse.add(ready)
    fail halted
  }

  @purse.add(ready)
}

// Ends the input, and keeps the bits of the symbols that were waiting. What's pushed next starts a
// new block. Choose when to finish without looking at the symbols, or the choice biases the
// answers.
pub fn Drawer.finish(edit self) fails Halted {
  var ready = List<Bool>()
  @extractor.finish(edit ready)
  @purse.add(ready)
}

// Lifts a halt, discards the symbols that were waiting and starts the health checks afresh. It
// keeps the unspent bits, and the progress of a request that ran short.
pub fn Drawer.reset(edit self) { @extractor.reset() }

pub fn Drawer.warnings(self) -> List<Warning> { @extractor.warnings() }
pub fn Drawer.halted(self) -> Halted? { @extractor.halted }
pub fn Drawer.yield(self) -> Yield { @extractor.yield }

// These two counts add up to the yield's bits.
pub fn Drawer.spent(self) -> Size { @purse.spent }
pub fn Drawer.unspent(self) -> Size { @purse.unspent().size }

// A number from `low` to `high`, both included.
pub fn Drawer.number(edit self, low: Int, high: Int) -> Int fails Impossible | Halted | Shortage {
  @numbers(1, low, high)[0]
}

// `count` numbers from `low` to `high`, which may repeat. They cost fewer bits than separate ones.
pub fn Drawer.numbers(edit self, count: Size, low: Int, high: Int) -> List<Int>
    fails Impossible | Halted | Shortage {
  if low > high { fail Impossible.empty_range(low, high) }
  @choose(:numbers(count, low, high)).map(choice => Int(i128(low) + choice))
}

// `count` of the items, in random order. No position is picked twice, and equal items count as
// separate entries.
pub fn Drawer.pick<Item: Copy>(edit self, count: Size, items: [Item]) -> List<Item>
    fails Impossible | Halted | Shortage {
  if count > items.size { fail Impossible.too_few_items(count, items.size) }
  @deal(count, items)
}

// All the items, in random order.
pub fn Drawer.shuffle<Item: Copy>(edit self, items: [Item]) -> List<Item> fails Halted | Shortage {
  @deal(items.size, items)
}

// The oldest `count` unspent bits, in the order that an Extractor gives them.
pub fn Drawer.bits(edit self, count: Size) -> List<Bool> fails Halted | Shortage {
  if @halted() is some(halted) { fail halted }
  @purse.spend(count)
}

fn Drawer.deal<Item: Copy>(edit self, count: Size, items: [Item]) -> List<Item> {
  proved require count <= items.size

  requests.positions(@choose(:pick(count, items.size))).map(position => items[position])
}

fn Drawer.choose(edit self, request: Request) -> List<u64> {
  proved require request.is_possible()

  if @halted() is some(halted) { fail halted }
  request.choices(@purse.draw(request))
}
