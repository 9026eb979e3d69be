// Extracts fair bits from crooked coins, dice and noise readings, without knowing their bias, and
// draws numbers, picks and shuffles with them.
//
// A symbol is any Int. If the source is what you declare it to be, then for a given number of
// symbols, all outputs of the same length are exactly equally likely. Nothing here can confirm that
// declaration, and the bits aren't claimed to be fit for cryptography.
//
// There are three ways in:
// - `extract`, below, turns a whole input into bits.
// - An `Extractor`, in extractor.stet, does that for a stream, and can take back a slip.
// - A `Drawer`, in drawer.stet, keeps a stream's bits, and answers requests with them.
//
// `take_bytes`, in packing.stet, packs bits into bytes.

pub module

part packing

import ./blocks
import ./drawer
import ./extractor
import ./health
import ./proofs/ledger { Ledger }
import ./purse

pub data Extraction { bits: List<Bool>, yield: Yield, warnings: List<Warning> }

// Extracts the bits of a whole input at once. It gives none if a check trips.
pub fn extract(symbols: [Int], dependence: Dependence, options: Options = Options {}) -> Extraction
    fails Halted {
  // A constant source gives no bits.
  claim if succeeds and symbols.all(symbol => symbol == symbols[0]) { result.bits.is_empty() }

  // Every symbol is used.
  claim if succeeds {
    result.yield == Yield { fed: symbols.size, used: symbols.size, bits: result.bits.size }
  }

  // It's a push and a finish, and only fails if they trip a check.
  spec expected = Ledger { dependence, options }.after_push(symbols).after_finish()
  claim fails == expected.is_halted
  claim if fails Halted(reported) { expected.explains(reported) }
  claim if succeeds { result.bits == expected.bits() }
  claim if succeeds {
    health.reports_window(result.warnings, expected.checked(), options.limits)
  }

  claim if succeeds { health.reports_run(result.warnings, symbols, options.limits) } by {
    ledger.pushing_forgets_nothing(Ledger { dependence, options }, symbols)
    ledger.ending_moves_blocks(Ledger { dependence, options }.after_push(symbols))
  }

  var extractor = Extractor(dependence, options), bits = List<Bool>()
  prove extractor.holds_only(symbols.first() else 0)
  extractor.push(symbols, edit bits)
  extractor.finish(edit bits)
  Extraction { bits, yield: extractor.yield, warnings: extractor.warnings() }
}

pub type Extractor = extractor.Extractor
pub type Drawer = drawer.Drawer
pub type Impossible = drawer.Impossible
pub type Shortage = purse.Shortage
pub type Dependence = blocks.Dependence
pub type Method = blocks.Method
pub type Limits = health.Limits
pub type Length = health.Length
pub type Percent = health.Percent
pub type Direction = health.Direction
pub type Warning = health.Warning

// One symbol has no order to draw on.
pub type BlockSize = Int where it >= 2

pub data Options {
  method: Method = :rank,
  // Larger blocks give more bits for each symbol, but give them later. A block should be many times
  // the number of faces, or for a Markov source many times its square.
  block_size: BlockSize = 256,
  limits: Limits = Limits {},
}

// What has become of the symbols so far.
pub data Yield {
  fed: Size = 0,
  used: Size = 0,  // Their bits, if they had any, have been given out.
  waiting: Size = 0,
  discarded: Size = 0,  // They were lost to a halt or a reset.
  bits: Size = 0,
}

// Returns none until some symbols have been used.
pub fn Yield.bits_per_symbol(self) -> F64? {
  if @used == 0 { none } else { F64(@bits) / F64(@used) }
}

// A health check tripped, when `after` symbols had been fed in.
pub data Halted { cause: Warning, after: Size }

Halted is Shown {
  fn text(self) -> Text { "output halted after {@after} symbols: {@cause}" }
}

// It was asked to take back `count` symbols, and could only have taken back `most`.
pub data TooFarBack { count: Size, most: Size }

TooFarBack is Shown {
  fn text(self) -> Text { "can't take back {@count}: the most is {@most}" }
}
