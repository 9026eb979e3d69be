// Laws about several calls. This file is only here for its proofs, and users can't import it.

import ./blocks { is_as_likely }
import ./extractor { Stream, after_all }
import ./fairbits { Dependence, Extractor, Options, TooFarBack }
import ./proofs/ledger { Ledger }
import ./proofs/sessions { Call, replayed, steered }

// Pushing symbols in any chunks leaves the same bits and the same extractor, with its figures,
// warnings and halt, as pushing them all at once.
pub fn push_both_ways(start: Stream, chunks: [List<Int>]) -> (Stream, Stream) {
  claim identical(result.0, result.1)

  var chunked = copy start, symbols = List<Int>()
  for at, chunk in chunks {
    invariant symbols == chunks[..at].flat_map(each => each)  // So the one push has every chunk.
    invariant identical(after_all(start, symbols), some(chunked))

    chunked.extractor.push(chunk, edit chunked.bits) catch _ {}
    symbols.extend(chunk)
  }

  var whole = copy start
  whole.extractor.push(symbols, edit whole.bits) catch _ {}
  (chunked, whole)
}

// Pushing wrong symbols and taking them back leaves the same bits, figures, halt and reach. It also
// leaves the same ledger, which decides all the bits, figures and halts that come later.
pub fn push_and_take_back(start: Stream, wrong: [Int]) -> Stream fails TooFarBack {
  claim if succeeds and start.extractor.follows_ledger() {
    result.bits == start.bits and are_alike(result.extractor, start.extractor)
  }

  var stream = copy start
  stream.extractor.push(wrong, edit stream.bits) catch _ {}
  stream.extractor.take_back(wrong.size)
  stream
}

// Taking back in two goes is the same as in one. Each is none if it fails.
pub fn take_back_both_ways(
  start: Extractor,
  first: Size,
  second: Size,
) -> (Extractor?, Extractor?) {
  claim if start.follows_ledger() {
    if result is (some(a), some(b)) { are_alike(a, b) } else { result is (none, none) }
  }

  twice = if taken_back(start, first) is some(halfway) { taken_back(halfway, second) } else { none }
  (twice, taken_back(start, first + second))
}

fn taken_back(take extractor: Extractor, count: Size) -> Extractor? {
  extractor.take_back(count) catch _ { return none }
  extractor
}

pub spec fn are_alike(a: Extractor, b: Extractor) -> Bool {
  a.follows_ledger()
    and b.follows_ledger()
    and a.ledger == b.ledger
    and a.yield == b.yield
    and a.halted == b.halted
    and a.reach() == b.reach()
}

// Makes any pushes, finishes and resets on a new extractor, and returns the bits that it gives out.
pub fn session(
  dependence: Dependence,
  options: Options,
  calls: [Call],
  symbols: [Int],
) -> List<Bool> {
  spec start = Ledger { dependence, options }
  claim result == replayed(start, calls, symbols).bits()

  var extractor = Extractor(dependence, options), bits = List<Bool>()
  for at, call in calls {
    invariant extractor.follows_ledger() and bits == extractor.ledger.bits()
    invariant extractor.ledger == replayed(start, calls[..at], symbols)

    match call {
      :push(count) => {
        from = min(extractor.yield.fed, symbols.size)
        extractor.push(symbols[from..min(from + count, symbols.size)], edit bits) catch _ {}
      }
      :finish => extractor.finish(edit bits) catch _ {}
      :reset => extractor.reset()
      :recover => if extractor.halted is not none { extractor.reset() }
    }
  }

  bits
}

// All outputs of the same length are exactly equally likely. Each input that gives one of them is
// matched with an input of its own that's just as likely, and gives any other that's `wanted`. So
// no output is likelier than another. By `session`'s claim, a ledger's bits are the real output.
pub proof fn outputs_are_equally_likely(
  dependence: Dependence,
  options: Options,
  calls: [Call],
  symbols: [Int],
  others: [Int],
  wanted: [Bool],
) {
  spec start = Ledger { dependence, options }
  spec outcome = replayed(start, calls, symbols)

  require wanted.size == outcome.bits().size

  spec partner = steered(start, calls, symbols, wanted, wanted.size)
  claim is_permutation(partner, symbols) and is_as_likely(partner, symbols, dependence)
  claim replayed(start, calls, partner).bits() == wanted
  claim replayed(start, calls, partner).is_halted == outcome.is_halted
  claim if others != symbols and replayed(start, calls, others).bits() == outcome.bits() {
    steered(start, calls, others, wanted, wanted.size) != partner
  }

  sessions.steering_arrives(dependence, options, calls, symbols, wanted, wanted.size)
  if others != symbols and replayed(start, calls, others).bits() == outcome.bits() {
    sessions.steering_keeps_apart(dependence, options, calls, symbols, others, wanted, wanted.size)
  }
}

// This is the ledger that `extract` claims to follow. So it's fair too, since an input and its
// partner both trip a check or neither does.
pub proof fn extract_is_a_session(dependence: Dependence, options: Options, symbols: [Int]) {
  spec start = Ledger { dependence, options }
  spec calls = [Call.push(symbols.size), Call.finish]
  claim replayed(start, calls, symbols) == start.after_push(symbols).after_finish()
}
