// Answers requests from the bits of an Extractor.

import ./fairbits { Dependence, Extractor, Halted, Options, Warning, Yield }
import ./purse { Purse, Shortage }

// Takes symbols as an Extractor does, and keeps their bits to answer requests with.
pub type Drawer { extractor: Extractor, purse: Purse }

pub fn Drawer.new(dependence: Dependence, options: Options = Options {}) -> Drawer {
  Drawer { extractor: Extractor(dependence, options), purse: Purse() }
}

// Feeds in the next symbols. If a check trips partway, the bits that were ready before then are
// still kept, and the remaining symbols are discarded.
pub fn Drawer.push(edit self, symbols: [Int]) fails Halted {
  var ready = List<Bool>()
  @extractor.push(symbols, edit ready) catch halted {
    @purse.add(ready)
    fail halted
  }

  @purse.add(ready)
}

// Ends the input, and keeps the bits of the symbols that were waiting. What's pushed next starts a
// new block. Choose when to finish without looking at the symbols, or the choice biases the
// answers.
pub fn Drawer.finish(edit self) fails Halted {
  var ready = List<Bool>()
  @extractor.finish(edit ready)
  @purse.add(ready)
}

// Lifts a halt, discards the symbols that were waiting and starts the health checks afresh. It
// keeps the unspent bits.
pub fn Drawer.reset(edit self) { @extractor.reset() }

pub fn Drawer.warnings(self) -> List<Warning> { @extractor.warnings() }
pub fn Drawer.halted(self) -> Halted? { @extractor.halted }
pub fn Drawer.yield(self) -> Yield { @extractor.yield }

// These two counts add up to the yield's bits.
pub fn Drawer.spent(self) -> Size { @purse.spent }
pub fn Drawer.unspent(self) -> Size { @purse.unspent().size }

// The oldest `count` unspent bits, in the order that an Extractor gives them.
pub fn Drawer.bits(edit self, count: Size) -> List<Bool> fails Halted | Shortage {
  if @halted() is some(halted) { fail halted }
  @purse.spend(count)
}
