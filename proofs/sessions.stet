// Any series of pushes, finishes and resets of an Extractor, and the ledger that comes of it.

part sessions_twins

import ../blocks { Dependence, Method, can_stand_in, stand_ins_join }
import ../fairbits { Options }
import ../health
import ./ledger { Ledger, bits_from, is_alive, joined }
import ./lists { picked }
import ./twins { flipped, flipped_join }

// `push` feeds in that many of the source's next symbols. `recover` is a reset that's only made if
// a check has tripped. The calls are chosen beforehand, so they can't depend on the symbols.
pub type Call = push(Size) | finish | reset | recover

pub spec fn replayed(start: Ledger, calls: [Call], symbols: [Int]) -> Ledger {
  last = calls.last() else return start
  after_call(replayed(start, calls[..calls.size - 1], symbols), last, symbols)
}

spec fn after_call(ledger: Ledger, call: Call, symbols: [Int]) -> Ledger {
  match call {
    :push(count) => ledger.after_push(next_chunk(symbols, ledger.symbols().size, count))
    :finish => ledger.after_finish()
    :reset => ledger.after_reset()
    :recover => if ledger.is_halted { ledger.after_reset() } else { ledger }
  }
}

spec fn next_chunk(symbols: [Int], fed: Int, count: Int) -> [Int] {
  if fed < 0 or count < 0 { return [] }
  symbols[min(fed, symbols.size)..min(fed + count, symbols.size)]
}
