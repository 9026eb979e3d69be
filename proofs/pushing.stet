// What holds partway through `Extractor.push`, for each of its claims. `earlier` is the extractor
// before the push, `done` is the symbols that have been fed so far, and `before` and `after` are
// the caller's bits then and now.

part of extractor

// For the claims about halts, and about the figures.
spec fn Extractor.tracks_figures(self, earlier: Extractor, count: Int) -> Bool {
  @yield.fed == earlier.yield.fed + count
    and @yield.used >= earlier.yield.used
    and (@halted is not none or @yield.discarded == earlier.yield.discarded)
    and (earlier.halted is none or @halted == earlier.halted)
}

// For the claim that the bits are those of the blocks that were used.
spec fn Extractor.tracks_ledger(
  self,
  earlier: Extractor,
  done: [Int],
  before: [Bool],
  after: [Bool],
) -> Bool {
  if earlier.follows_ledger() {
    @ledger == earlier.ledger.after_push(done)
      and @follows_ledger()
      and gave(earlier.ledger, @ledger, before, after)
  }
}

// For `used_only_ended_blocks`. Either the block in which the source stuck hasn't ended, or every
// block from here on is constant, and so lets nothing be used.
spec fn Extractor.tracks_sticking(
  self,
  earlier: Extractor,
  symbols: [Int],
  before: [Bool],
  after: [Bool],
) -> Bool {
  (@in_ended_blocks() == earlier.in_ended_blocks() and after == before and @held == earlier.held)
    or (@used_only_ended_blocks(earlier, before, after)
      and @block.all(symbol => symbol == symbols.first()))
}

// For `can_undo_push`. While the reach is kept, the symbols go into the recording, or if output has
// halted, only into the ledger's open block.
spec fn Extractor.tracks_reach(self, earlier: Extractor, done: [Int]) -> Bool {
  if not earlier.follows_ledger() { return true }
  if not @keeps_reach_of(earlier) { return @history.out_of_reach > earlier.yield.fed }
  @history.out_of_reach == earlier.history.out_of_reach
    and if @halted is none {
      @extends(earlier, done)
    } else {
      @ledger == Ledger { ..earlier.ledger, open: earlier.ledger.open + done }
    }
}

proof fn feeding_tracks_reach(
  earlier: Extractor,
  previous: Extractor,
  later: Extractor,
  done: [Int],
  symbol: Int,
) {
  require earlier.follows_ledger(), previous.follows_ledger(), previous.tracks_reach(earlier, done)
  require previous.tracks_figures(earlier, done.size), later.has_recorded(previous, [symbol])
  require later.ledger == previous.ledger.after_symbol(symbol)
  require later.keeps_reach_of(earlier)
    == (later.keeps_reach_of(previous) and previous.keeps_reach_of(earlier))
  claim later.tracks_reach(earlier, done + [symbol])
}

// For `never_fills_early`. Until symbols are used, the count of waiting blocks only grows.
spec fn Extractor.tracks_waiting_blocks(
  self,
  earlier: Extractor,
  symbols: [Int],
  is_stuck: Bool,
) -> Bool {
  if earlier.follows_ledger() and @yield.used == earlier.yield.used and @halted == earlier.halted {
    earlier.history.waiting.count <= @history.waiting.count
      and if is_stuck { @has_counted_stuck(earlier, symbols.first() else 0) }
  }
}

// Whether a source that has been stuck since `earlier` has added at most two blocks to the count:
// the one in which it stuck, and the first that it filled.
spec fn Extractor.has_counted_stuck(self, earlier: Extractor, stuck: Int) -> Bool {
  added = @history.waiting.count - earlier.history.waiting.count
  added == 0
    or ((every symbol in @block { symbol == stuck })
      and (added == 1 or (added == 2 and @history.waiting.is_stuck_on(stuck))))
}

// The rest is for the claim that a push only feeds its symbols one at a time.

// An extractor, and the bits that it has given out.
internal data Stream { extractor: Extractor, bits: List<Bool> }

// `feed` as a function that returns its result, so that claims can call it. The result is never
// none, but if it isn't optional, the prover loses track of some of `push`'s other claims.
fn after_one(stream: Stream, symbol: Int) -> Stream? {
  var after = copy stream
  after.extractor.feed(symbol, edit after.bits)
  after
}

// What feeding in these symbols one at a time leaves. `push_both_ways`, in proved.stet, builds on
// it.
internal spec fn after_all(stream: Stream, symbols: [Int]) -> Stream? {
  last = symbols.last() else return stream
  after_one(try after_all(stream, symbols[..symbols.size - 1]), last)
}
