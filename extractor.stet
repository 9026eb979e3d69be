// An extractor: what a user can call and what each call promises, and then how a symbol is fed in.
// history.stet says how far taking back can reach, and replay.stet how it's done.

part replay, proofs/checkpoints, proofs/extractor, proofs/pushing

import ./blocks
import ./fairbits { Dependence, Halted, Options, TooFarBack, Warning, Yield }
import ./health { Monitor }
import ./history { History, promised_symbols }
import ./proofs/ledger { Ledger, joined, settling_moves_the_waiting }
import ./tape

// Turns a stream of symbols into bits, a block at a time.
//
// A source can die partway through a block, and the health checks only see that in the blocks that
// follow. So a block's bits are held back until a later block shows that the source is still alive.
pub type Extractor {
  dependence: Dependence,
  options: Options,
  monitor: Monitor,
  block: List<Int> = [],  // The symbols since the last block ended.
  held: List<Bool> = [],  // The bits of the blocks that are waiting.
  history: History = History(0),
  pub readonly halted: Halted? = none,
  pub readonly yield: Yield = Yield {},
  // Proofs keep all that was ever fed here. It takes no room when the program runs.
  internal readonly ledger: ProofOnly<Ledger>,
}
  // Every symbol is accounted for.
  claim @yield.fed == @yield.used + @yield.waiting + @yield.discarded
  claim @block.size <= @yield.waiting
  claim if @halted is not none { @yield.waiting == 0 }

  // It does just what its ledger says, whatever is called and in whatever order. proved.stet shows
  // that what a ledger gives is fair.
  claim every pub method {
    if (old self).follows_ledger() { @follows_ledger() }
  }

  // Nothing but a reset lifts a halt, and no bits are given out until then.
  claim every pub method except [reset] {
    if old @halted is not none { @halted == old @halted and @yield.bits == old @yield.bits }
  }

pub fn Extractor.new(dependence: Dependence, options: Options = Options {}) -> Extractor {
  claim result.halted is none and result.yield == Yield {}
  claim every symbol: Int { result.holds_only(symbol) }
  claim result.reach() == 0
  claim result.follows_ledger() and result.ledger == Ledger { dependence, options }

  Extractor {
    dependence,
    options,
    monitor: Monitor(options.limits),
    ledger: proof_only(Ledger { dependence, options }),
  }
}

// Feeds in the next symbols, and appends the bits that are ready. If a check trips partway, the
// bits that were ready before then are still appended, and the remaining symbols are discarded.
pub fn Extractor.push(edit self, symbols: [Int], edit bits: List<Bool>) fails Halted {
  // It fails exactly when output has halted, and gives no bits if it already had.
  claim fails == (@halted is not none)
  claim if fails Halted(reported) { reported == @halted }
  claim if old @halted is not none { bits == old bits }

  // The figures count every symbol and every bit.
  claim @yield.fed == old @yield.fed + symbols.size
  claim if succeeds { @yield.discarded == old @yield.discarded }
  claim was_appended(old bits, bits, @yield.bits - old @yield.bits)

  // The bits are those of the blocks that were used.
  claim if (old self).follows_ledger() {
    @ledger == (old @ledger).after_push(symbols) and gave(old @ledger, @ledger, old bits, bits)
  }

  // A constant source gives no bits.
  claim every constant: Int {
    if (old self).holds_only(constant) and symbols.all(symbol => symbol == constant) {
      @holds_only(constant) and bits == old bits
    }
  }

  // A source that sticks gives no bits from then on, and trips a check if it stays stuck.
  spec is_stuck = symbols.all(symbol => symbol == symbols[0])
  spec run_sure_to_trip = old @options.limits.halt_run + 2 * old @options.block_size
  claim if is_stuck { @used_only_ended_blocks(old self, old bits, bits) }
  claim if (old self).follows_ledger() and is_stuck and symbols.size >= run_sure_to_trip {
    fails
  } by {
    ledger.sticking_trips(old @ledger, symbols, symbols[0])
  }

  // It can be taken back, unless it uses symbols, trips a check or fills the history.
  claim if (old self).follows_ledger() { @can_undo_push(old self, symbols.size) }
  claim if (old self).follows_ledger() { @never_fills_early(old self, is_stuck) }

  // It does nothing but feed its symbols one at a time, so chunks can't matter.
  spec start = Stream { extractor: old self, bits: old bits }
  claim identical(after_all(start, symbols), some(Stream { extractor: self, bits }))

  // proofs/pushing.stet says which claim each invariant serves.
  for at, symbol in symbols {
    invariant @tracks_figures(old self, at)
    invariant @tracks_ledger(old self, symbols[..at], old bits, bits)
    invariant if is_stuck { @tracks_sticking(old self, symbols, old bits, bits) }
    invariant @tracks_reach(old self, symbols[..at])
    invariant @tracks_waiting_blocks(old self, symbols, is_stuck)
    invariant identical(after_all(start, symbols[..at]), some(Stream { extractor: self, bits }))

    spec previous = self
    @feed(symbol, edit bits)
    proof if (old self).follows_ledger() {
      feeding_tracks_reach(old self, previous, self, symbols[..at], symbol)
    }
  }

  if @halted is some(halted) { fail halted }
}

// Ends the input, and appends the bits of the symbols that were waiting. What's pushed next starts
// a new block. Choose when to finish without looking at the symbols, or the choice biases the bits.
pub fn Extractor.finish(edit self, edit bits: List<Bool>) fails Halted {
  claim fails == (@halted is not none)
  claim if fails Halted(reported) { reported == @halted }
  claim if fails { bits == old bits } else { @yield.waiting == 0 }
  claim @yield.fed == old @yield.fed
  claim if old @halted is none { @reach() == 0 }
  claim if succeeds { @yield.discarded == old @yield.discarded }
  claim was_appended(old bits, bits, @yield.bits - old @yield.bits)
  claim every constant: Int {
    if (old self).holds_only(constant) { @holds_only(constant) and bits == old bits }
  }

  // The bits are those of the blocks that were used, and the checks keep their counts.
  claim if (old self).follows_ledger() {
    @ledger == (old @ledger).after_finish() and gave(old @ledger, @ledger, old bits, bits)
  }

  // The window that its last block falls in gets a warning if it's lopsided, even if it isn't full.
  claim if (old self).follows_ledger() and succeeds {
    health.reports_window(@warnings(), @ledger.checked(), @options.limits)
  }

  if @halted is none {
    // The history starts afresh first, so that no time goes on recording the last block.
    @history = History(@yield.fed)
    @end_block(edit bits)
  }

  if @halted is some(halted) { fail halted }
  @monitor.finish()
  proof settling_moves_the_waiting(@ledger, true)
  @ledger = proof_only(@ledger.settled(true))
  @release(edit bits)
}

// The latest warning of each kind since the last reset. Warnings don't change the output. Some
// depend on the symbols' order, so dropping bits because of one slightly biases those that you
// keep.
pub fn Extractor.warnings(self) -> List<Warning> {
  // A source that's stuck gets a warning, if it hasn't tripped a check.
  claim if @follows_ledger() and @halted is none {
    health.reports_run(result, @ledger.since_reset(), @options.limits)
  }

  @monitor.warnings()
}

// Lifts a halt, discards the symbols that were waiting and starts the health checks afresh. The
// yield figures carry on.
pub fn Extractor.reset(edit self) {
  claim @halted is none and @warnings().is_empty() and @reach() == 0
  claim @yield
    == Yield { ..old @yield, waiting: 0, discarded: old @yield.discarded + old @yield.waiting }
  claim every symbol: Int { @holds_only(symbol) }
  claim @ledger == (old @ledger).after_reset() and @ledger.bits() == (old @ledger).bits()

  proof settling_moves_the_waiting(@ledger.closed(), false)
  @ledger = proof_only(@ledger.after_reset())
  @discard_waiting()
  @monitor = Monitor(@options.limits)
  @halted = none
  @history = History(@yield.fed)
}

// Takes back the last `count` symbols as though they'd never been fed, or fails and changes
// nothing. It can't undo a finish, a reset, a halt or the use of any symbols. Nor can it reopen
// every 10,000th waiting block, not counting those that repeat the one before. Only use it to
// correct the record of what the source showed, since dropping real symbols biases the bits.
pub fn Extractor.take_back(edit self, count: Size) fails TooFarBack {
  claim fails == (count > (old self).reach())
  claim if fails TooFarBack(refusal) {
    refusal.count == count and refusal.most == (old self).reach()
  }

  claim if fails or count == 0 { identical(self, old self) }
  claim if succeeds and (old self).follows_ledger() {
    @ledger == (old self).ledger_before(count)
      and @yield.fed == old @yield.fed - count
      and @reach() == (old self).reach() - count
      and every more in 0..=@reach() {
        @ledger_before(more) == (old self).ledger_before(count + more)
      }
  }

  // No bit that was given out is ever waiting again.
  claim if (old self).follows_ledger() {
    (old self).keeps_reach_of(self) and @ledger.bits() == (old @ledger).bits()
  }

  reach = @yield.fed - @history.out_of_reach
  if count > reach { fail TooFarBack { count, most: reach } }
  if count == 0 { return }

  if @halted is none {
    proof if @follows_ledger() {
      ledger.symbols_in_reach_can_go(@rewound().ledger, @since(), count)
    }

    @replay(count)
  } else {
    @ledger = proof_only(@ledger.without_open(count))
    @yield.fed -= count
    @yield.discarded -= count
  }
}

fn Extractor.feed(edit self, symbol: Int, edit bits: List<Bool>) {
  // `after_one` is this very function, run on a copy, since a claim can't call one that edits. So
  // this only says that the same state and symbol always give the same result. That lets `push`
  // say that it's a series of feeds, which covers every field, even those that the ledger omits.
  claim identical(
    after_one(Stream { extractor: old self, bits: old bits }, symbol),
    some(Stream { extractor: self, bits }),
  )

  // It does what the ledger does.
  claim if (old self).is_in_step() {
    @ledger == (old @ledger).after_symbol(symbol)
      and @is_in_step()
      and gave(old @ledger, @ledger, old bits, bits)
  }

  // A replay could bring it back to here.
  claim if (old self).follows_ledger() { @has_counted_waiting() }
  claim if (old self).is_recording() { @has_recorded(old self, [symbol]) }
  claim if (old self).follows_ledger() { @follows_ledger() } by {
    recording_allows_replay(old self, self, symbol)
  }

  if @halted is not none {
    @ledger = proof_only(Ledger { ..@ledger, open: @ledger.open + [symbol] })
    @yield.fed += 1
    @yield.discarded += 1
    return
  }

  if @history.recording is none { @make_checkpoint() }
  @add_to_block(symbol)
  if @block.size == @options.block_size { @end_block(edit bits) }
}

fn Extractor.add_to_block(edit self, symbol: Int) {
  proved require @halted is none and @history.recording is not none
  claim @ledger == Ledger { ..old @ledger, open: (old @ledger).open + [symbol] }
  claim @ledger.bits() == (old @ledger).bits() and @block == old @block + [symbol]
  claim if (old self).has_ledger_so_far() { @has_ledger_so_far() }
  claim if (old self).is_recording() { @is_recording() and @extends(old self, [symbol]) }

  @ledger = proof_only(Ledger { ..@ledger, open: @ledger.open + [symbol] })
  @yield.fed += 1
  @yield.waiting += 1
  @monitor.watch(symbol)
  @block.push(symbol)
}

// Has the block checked. Unless that halts the output, the block then waits in its turn.
fn Extractor.end_block(edit self, edit bits: List<Bool>) {
  claim @ledger == (old @ledger).after_block()
  claim if (old self).has_ledger_so_far() and old @halted is none {
    @is_in_step()
      and gave(old @ledger, @ledger, old bits, bits)
      and (@halted is not none or @monitor.has_judged_if_full())
  }

  claim if (old self).is_recording()
      and old @history.recording is not none
      and old @block.size >= 2 {
    @has_recorded(old self, [])
  }

  proof ledger.ending_moves_blocks(@ledger)
  @ledger = proof_only(@ledger.after_block())
  if @monitor.check(@block) is some(cause) {
    @discard_waiting()
    @halted = Halted { cause, after: @yield.fed }
    @history = History(@yield.fed)
    return
  }

  // A constant block has no bits, and is no sign of life.
  used_before = @yield.used
  if not health.is_constant(@block) {
    @release(edit bits)
    @held = blocks.bits_of(@block, @dependence, @options.method)
  }

  @history.add_block(@block, @yield.fed, has_used_symbols: @yield.used > used_before)
  @block.clear()
}

// Gives out the held bits, which came from the symbols that are waiting ahead of this block.
fn Extractor.release(edit self, edit bits: List<Bool>) {
  bits.extend(@held)
  @yield.bits += @held.size
  @yield.used += @yield.waiting - @block.size
  @yield.waiting = @block.size
  @held.clear()
}

fn Extractor.discard_waiting(edit self) {
  @yield.discarded += @yield.waiting
  @yield.waiting = 0
  @block.clear()
  @held.clear()
}

// The claims above are written in terms of these definitions, which are never compiled.

// Whether the extractor's state and figures are those that its ledger gives, and would be again if
// symbols were taken back.
pub spec fn Extractor.follows_ledger(self) -> Bool { @is_in_step() and @can_replay() }

// How many symbols can be taken back.
pub spec fn Extractor.reach(self) -> Int { @yield.fed - @history.out_of_reach }

// Whether it has kept in reach all that was fed since it was `earlier`: it has used no symbols,
// tripped no check and not filled its history.
pub spec fn Extractor.keeps_reach_of(self, earlier: Extractor) -> Bool {
  @yield.used == earlier.yield.used
    and @halted == earlier.halted
    and @history.waiting.times_full() == earlier.history.waiting.times_full()
}

// Whether a push of `count` symbols onto `earlier` can be taken back exactly if it kept the reach,
// and would then leave the ledger that `earlier` had.
pub spec fn Extractor.can_undo_push(self, earlier: Extractor, count: Int) -> Bool {
  if @keeps_reach_of(earlier) {
    @reach() == earlier.reach() + count and @ledger_before(count) == earlier.ledger
  } else {
    @reach() < count
  }
}

// Whether a push onto `earlier` that used no symbols and tripped no check has kept the reach, if
// few symbols are waiting, or if it's a stuck run that began while few were.
pub spec fn Extractor.never_fills_early(self, earlier: Extractor, is_stuck: Bool) -> Bool {
  few_wait =
    @yield.waiting <= promised_symbols or (is_stuck and earlier.yield.waiting <= promised_symbols)
  if few_wait and @yield.used == earlier.yield.used and @halted == earlier.halted {
    @keeps_reach_of(earlier)
  }
}

// Whether it has used no block but those that had ended `earlier`, and given no bits but theirs.
pub spec fn Extractor.used_only_ended_blocks(
  self,
  earlier: Extractor,
  before: [Bool],
  after: [Bool],
) -> Bool {
  @yield.used <= earlier.in_ended_blocks() and (after == before or after == before + earlier.held)
}

// How many symbols are in the blocks that were used, or that have ended and are waiting.
spec fn Extractor.in_ended_blocks(self) -> Int { @yield.used + @yield.waiting - @block.size }

// Whether the bits that were appended are those that the later ledger has and the earlier lacks.
spec fn gave(earlier: Ledger, later: Ledger, before: [Bool], after: [Bool]) -> Bool {
  before.is_prefix_of(after) and later.bits() == earlier.bits() + after[before.size..]
}

// Whether all that's waiting came from a source that only shows `constant`.
pub spec fn Extractor.holds_only(self, constant: Int) -> Bool {
  @held.size == 0 and every symbol in @block { symbol == constant }
}

// Whether `after` is `before` with `count` more bits at its end.
pub spec fn was_appended(before: [Bool], after: [Bool], count: Int) -> Bool {
  before.is_prefix_of(after) and after.size == before.size + count
}
