// Extracts fair bits from crooked coins, dice and noise readings, without knowing their bias.
//
// A symbol is any Int. If the source is what you declare it to be, then for a given number of
// symbols, all outputs of the same length are exactly equally likely. Nothing here can confirm that
// declaration, and the bits aren't claimed to be fit for cryptography.

pub module

import ./blocks

pub type Dependence = blocks.Dependence
pub type Method = blocks.Method

// One symbol has no order to draw on.
pub type BlockSize = Int where it >= 2

pub data Options {
  method: Method = :rank,
  // Larger blocks give more bits for each symbol, but give them later. A block should be many times
  // the number of faces, or for a Markov source many times its square.
  block_size: BlockSize = 256,
}

// What has become of the symbols so far.
pub data Yield {
  fed: Size = 0,
  used: Size = 0,  // Their bits, if they had any, have been given out.
  waiting: Size = 0,
  bits: Size = 0,
}

// Returns none until some symbols have been used.
pub fn Yield.bits_per_symbol(self) -> F64? {
  if @used == 0 { none } else { F64(@bits) / F64(@used) }
}

// Turns a stream of symbols into bits, a block at a time.
pub type Extractor {
  dependence: Dependence,
  options: Options,
  block: List<Int> = [],
  pub readonly yield: Yield = Yield {},
}

pub fn Extractor.new(dependence: Dependence, options: Options = Options {}) -> Extractor {
  Extractor { dependence, options }
}

// Feeds in the next symbols, and appends the bits that are ready.
pub fn Extractor.push(edit self, symbols: [Int], edit bits: List<Bool>) {
  for symbol in symbols { @feed(symbol, edit bits) }
}

// Ends the input, and appends the bits of the symbols that were waiting. What's pushed next starts
// a new block. Choose when to finish without looking at the symbols, or the choice biases the bits.
pub fn Extractor.finish(edit self, edit bits: List<Bool>) { @end_block(edit bits) }

fn Extractor.feed(edit self, symbol: Int, edit bits: List<Bool>) {
  @yield.fed += 1
  @yield.waiting += 1
  @block.push(symbol)
  if @block.size == @options.block_size { @end_block(edit bits) }
}

fn Extractor.end_block(edit self, edit bits: List<Bool>) {
  found = blocks.bits_of(@block, @dependence, @options.method)
  bits.extend(found)
  @yield.bits += found.size
  @yield.used += @block.size
  @yield.waiting = 0
  @block.clear()
}

pub data Extraction { bits: List<Bool>, yield: Yield }

// Extracts the bits of a whole input at once.
pub fn extract(
  symbols: [Int],
  dependence: Dependence,
  options: Options = Options {},
) -> Extraction {
  var extractor = Extractor(dependence, options), bits = List<Bool>()
  extractor.push(symbols, edit bits)
  extractor.finish(edit bits)
  Extraction { bits, yield: extractor.yield }
}
