// What an Extractor is proved to do. A ledger keeps every symbol that has been fed in, in blocks,
// and says which of those blocks were used. It calls none of the Extractor's code.

import ../blocks { Dependence, Method }
import ../fairbits { Halted, Options }
import ../health
import ../history { times_full }
import ./lists { picked }

pub spec data Ledger {
  dependence: Dependence,
  options: Options,
  // The blocks that have ended, and the symbols that have come since.
  ended: [[Int]] = [],
  open: [Int] = [],
  // Whether each block was used or discarded. The blocks past the end of this are waiting.
  is_used: [Bool] = [],
  // How many blocks ended before the last reset.
  forgotten: Int = 0,
  is_halted: Bool = false,
} where is_used.size <= ended.size and 0 <= forgotten <= ended.size

pub spec fn Ledger.symbols(self) -> [Int] { joined(@ended) + @open }
pub spec fn Ledger.used(self) -> [[Int]] { picked(@ended[..@is_used.size], @is_used, true) }
pub spec fn Ledger.waiting(self) -> [[Int]] { @ended[@is_used.size..] }
pub spec fn Ledger.checked(self) -> [[Int]] { @ended[@forgotten..] }
pub spec fn Ledger.since_reset(self) -> [Int] { joined(@checked()) + @open }

// The bits that have been given out, and those that are held back.
pub spec fn Ledger.bits(self) -> [Bool] { bits_from(@used(), @dependence, @options.method) }
pub spec fn Ledger.held(self) -> [Bool] { bits_from(@waiting(), @dependence, @options.method) }

// Whether this is what to report of a ledger that has halted. No block has ended since it did.
pub spec fn Ledger.explains(self, halted: Halted) -> Bool {
  health.is_cause_of(halted.cause, @checked(), @options.limits)
    and halted.after == joined(@ended).size
}

pub spec fn Ledger.after_push(self, symbols: [Int]) -> Ledger {
  last = symbols.last() else return self
  @after_push(symbols[..symbols.size - 1]).after_symbol(last)
}

pub spec fn Ledger.after_symbol(self, symbol: Int) -> Ledger {
  next = Ledger { ..self, open: @open + [symbol] }
  if not @is_halted and next.open.size == @options.block_size { next.after_block() } else { next }
}

pub spec fn Ledger.after_finish(self) -> Ledger {
  if @is_halted { return self }
  next = @after_block()
  next.settled(not next.is_halted)
}

pub spec fn Ledger.after_reset(self) -> Ledger {
  Ledger { ..@closed().settled(false), forgotten: @ended.size + 1, is_halted: false }
}

// Forgets the last `count` of the symbols that have come since a block ended.
pub spec fn Ledger.without_open(self, count: Int) -> Ledger {
  if 0 <= count <= @open.size { Ledger { ..self, open: @open[..@open.size - count] } } else { self }
}

// How many of the last symbols of a push would be in reach after it.
pub spec fn Ledger.reach_after(self, symbols: [Int]) -> Int {
  claim 0 <= result <= symbols.size

  if symbols.size == 0 { return 0 }
  rest = symbols[..symbols.size - 1]
  if @after_push(symbols).keeps_reach_of(@after_push(rest)) { @reach_after(rest) + 1 } else { 0 }
}

// Whether it has used no symbols, given no bits, tripped no check and not filled the history since
// it was `earlier`.
pub spec fn Ledger.keeps_reach_of(self, earlier: Ledger) -> Bool {
  joined(@used()).size == joined(earlier.used()).size
    and @bits() == earlier.bits()
    and @is_halted == earlier.is_halted
    and times_full(@waiting()) == times_full(earlier.waiting())
}

// A block that trips a check is discarded with those that were waiting. Otherwise it waits in its
// turn, and if it shows two different symbols, those before it are used.
pub spec fn Ledger.after_block(self) -> Ledger {
  if health.trips(@closed().checked(), @options.limits) {
    Ledger { ..@closed().settled(false), is_halted: true }
  } else if is_alive(@open) {
    @settled(true).closed()
  } else {
    @closed()
  }
}

pub spec fn Ledger.closed(self) -> Ledger { Ledger { ..self, ended: @ended + [@open], open: [] } }

// Uses all the blocks that are waiting, or discards them.
pub spec fn Ledger.settled(self, is_used: Bool) -> Ledger {
  Ledger { ..self, is_used: @is_used + range_list(@is_used.size, @ended.size).map(_ => is_used) }
}

pub spec fn is_alive(block: [Int]) -> Bool {
  any symbol in block { symbol != block[0] }
}

pub spec fn joined(pieces: [[Int]]) -> [Int] { pieces.flat_map(piece => piece) }

pub spec fn bits_from(pieces: [[Int]], dependence: Dependence, method: Method) -> [Bool] {
  pieces.flat_map(block => blocks.bits_from(block, dependence, method))
}

pub proof fn settling_moves_the_waiting(ledger: Ledger, is_used: Bool) {
  spec next = ledger.settled(is_used)
  claim next.waiting().size == 0
  claim next.used() == ledger.used() + if is_used { ledger.waiting() } else { [] }

  count = ledger.is_used.size
  marks = range_list(count, ledger.ended.size).map(_ => is_used)
  lists.picked_join(ledger.ended[..count], ledger.is_used, ledger.waiting(), marks, is_used)
}

// Where the blocks go in each case of `after_block`.
pub proof fn ending_moves_blocks(ledger: Ledger) {
  spec closed = ledger.closed()
  spec discarded = closed.settled(false)
  spec released = ledger.settled(true).closed()
  claim closed.checked() == ledger.checked() + [ledger.open]
  claim closed.used() == ledger.used() and closed.waiting() == ledger.waiting() + [ledger.open]
  claim discarded.used() == ledger.used() and discarded.waiting().size == 0
  claim released.used() == ledger.used() + ledger.waiting() and released.waiting() == [ledger.open]
  claim is_alive(ledger.open) or closed.held() == ledger.held()

  settling_moves_the_waiting(closed, false)
  settling_moves_the_waiting(ledger, true)
  if not is_alive(ledger.open) {
    blocks.constant_gives_nothing(ledger.open, ledger.dependence, ledger.options.method)
  }
}

// Only a reset makes the checks forget a symbol.
pub proof fn pushing_forgets_nothing(ledger: Ledger, symbols: [Int]) {
  claim ledger.after_push(symbols).since_reset() == ledger.since_reset() + symbols

  if symbols.size > 0 {
    rest = symbols[..symbols.size - 1]
    pushing_forgets_nothing(ledger, rest)
    before = ledger.after_push(rest)
    ending_moves_blocks(Ledger { ..before, open: before.open + [symbols[symbols.size - 1]] })
  }
}

// Leaving off symbols that are in reach takes away no bits, and lifts no halt.
pub proof fn symbols_in_reach_can_go(ledger: Ledger, symbols: [Int], count: Int) {
  require 0 <= count <= ledger.reach_after(symbols)

  spec kept = symbols[..symbols.size - count]
  claim ledger.after_push(symbols).keeps_reach_of(ledger.after_push(kept))
  claim ledger.reach_after(kept) == ledger.reach_after(symbols) - count

  if count > 0 {
    symbols_in_reach_can_go(ledger, symbols[..symbols.size - 1], count - 1)
  }
}

// A stuck source fills up the open block, and then makes whole blocks of one symbol until they
// reach the limit.
pub proof fn sticking_trips(ledger: Ledger, symbols: [Int], stuck: Int) {
  require ledger.is_halted or ledger.open.size < ledger.options.block_size
  require every symbol in symbols { symbol == stuck }

  spec next = ledger.after_push(symbols)
  spec room = ledger.options.block_size - ledger.open.size
  spec whole = symbols.size - room - next.open.size
  claim next.options == ledger.options
  claim next.is_halted or (not ledger.is_halted and next.open.size < ledger.options.block_size)
  claim next.is_halted
    or if symbols.size < room {
      next.open.size == ledger.open.size + symbols.size
    } else {
      next.open.count_of(stuck) == next.open.size
        and whole <= health.run_of(next.checked(), stuck)
        and whole < ledger.options.limits.halt_run
    }

  if symbols.size > 0 {
    rest = symbols[..symbols.size - 1]
    sticking_trips(ledger, rest, stuck)
    before = ledger.after_push(rest)
    full = Ledger { ..before, open: before.open + [stuck] }
    prove full.closed().checked() == before.checked() + [full.open]
  }
}
