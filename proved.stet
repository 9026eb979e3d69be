// Laws about several calls. This file is only here for its proofs, and users can't import it.

import ./fairbits { Dependence, Extractor, Options, Stream, after_all }
import ./proofs/ledger { Ledger }
import ./proofs/sessions { Call, replayed }

// Pushing symbols in any chunks leaves the same bits and the same extractor, with its figures,
// warnings and halt, as pushing them all at once.
pub fn push_both_ways(start: Stream, chunks: [List<Int>]) -> (Stream, Stream) {
  claim identical(result.0, result.1)

  var chunked = copy start, symbols = List<Int>()
  for at, chunk in chunks {
    invariant symbols == chunks[..at].flat_map(each => each)
    invariant identical(after_all(start, symbols), some(chunked))

    chunked.extractor.push(chunk, edit chunked.bits) catch _ {}
    symbols.extend(chunk)
  }

  var whole = copy start
  whole.extractor.push(symbols, edit whole.bits) catch _ {}
  (chunked, whole)
}

// Makes any calls on a new extractor, and returns all the bits that it gives out.
pub fn session(
  dependence: Dependence,
  options: Options,
  calls: [Call],
  symbols: [Int],
) -> List<Bool> {
  spec start = Ledger { dependence, options }
  claim result == replayed(start, calls, symbols).bits()

  var extractor = Extractor(dependence, options), bits = List<Bool>()
  for at, call in calls {
    invariant extractor.follows_ledger() and bits == extractor.ledger.bits()
    invariant extractor.ledger == replayed(start, calls[..at], symbols)

    match call {
      :push(count) => {
        from = min(extractor.yield.fed, symbols.size)
        extractor.push(symbols[from..min(from + count, symbols.size)], edit bits) catch _ {}
      }
      :finish => extractor.finish(edit bits) catch _ {}
      :reset => extractor.reset()
      :recover => if extractor.halted is not none { extractor.reset() }
    }
  }

  bits
}
