// Why taking back is exact. An extractor's ledger is always its checkpoint's with the symbols since
// pushed onto it, so feeding in fewer of them gives the ledger that it had before.

part of extractor

// The ledger that it had before its last `count` symbols, if they're within reach.
internal spec fn Extractor.ledger_before(self, count: Int) -> Ledger {
  if @halted is not none { return @ledger.without_open(count) }
  if count < 0 or count > @since().size { return @ledger }
  @rewound().ledger.after_push(@since()[..@since().size - count])
}

spec fn Extractor.can_replay(self) -> Bool {
  @is_recording()
    and @has_counted_waiting()
    and if @halted is none {
      @rewound().is_in_step()
        and @rewound().has_counted_waiting()
        and @ledger == @rewound().ledger.after_push(@since())
        and @reach() == @rewound().ledger.reach_after(@since())
    }
}

spec fn Extractor.has_counted_waiting(self) -> Bool {
  @history.waiting.has_counted(@ledger.waiting())
}

// Whether it has recorded every symbol that a replay would need.
spec fn Extractor.is_recording(self) -> Bool {
  if @halted is some(halted) {
    return @history.recording is none and @history.out_of_reach == halted.after
  }

  start = @rewound()
  @yield.fed == start.yield.fed + @since().size
    and start.yield.fed <= @history.out_of_reach <= @yield.fed
    and (@history.recording is not none or @block.size == 0)
    and (@held.size == 0 or @yield.waiting > @block.size)
    and (start.held.size == 0 or start.yield.waiting > 0)
    and 2 * @history.waiting.count <= @yield.waiting - @block.size
    and 2 * start.history.waiting.count <= start.yield.waiting
}

// What it was at its checkpoint, and the symbols that it has been fed since.
spec fn Extractor.rewound(self) -> Extractor {
  recording = @history.recording else return self
  saved = recording.checkpoint
  Extractor {
    dependence: @dependence,
    options: @options,
    monitor: @monitor.rewound(),
    held: saved.held,
    history: @history.rewound(),
    yield: saved.yield,
    ledger: saved.ledger,
  }
}

spec fn Extractor.since(self) -> [Int] {
  if @history.recording is some(recording) { recording.blocks.symbols() + @block } else { [] }
}

// Whether it has the checkpoint that it had `earlier`, and has recorded these symbols too.
spec fn Extractor.extends(self, earlier: Extractor, symbols: [Int]) -> Bool {
  @rewound().ledger == earlier.rewound().ledger
    and (@rewound().is_in_step() or not earlier.rewound().is_in_step())
    and identical(@rewound().history.waiting, earlier.rewound().history.waiting)
    and @since() == earlier.since() + symbols
}

// Whether its checkpoint and its reach are as these symbols should leave them, if only the
// last can have ended a block.
spec fn Extractor.has_recorded(self, earlier: Extractor, symbols: [Int]) -> Bool {
  @is_recording()
    and @yield.fed == earlier.yield.fed + symbols.size
    and @history.out_of_reach
      == (if @keeps_reach_of(earlier) { earlier.history.out_of_reach } else { @yield.fed })
    and (@yield.bits == earlier.yield.bits or not @keeps_reach_of(earlier))
    and (@history.recording is none or @extends(earlier, symbols))
}

// Whether it's as `start` would be after these symbols.
spec fn Extractor.has_replayed(self, start: Extractor, symbols: [Int]) -> Bool {
  @follows_ledger()
    and @ledger == start.ledger.after_push(symbols)
    and @yield.fed == start.yield.fed + symbols.size
    and @reach() == start.ledger.reach_after(symbols)
    and (@halted is not none or @has_checkpoint_in(start.ledger, symbols))
}

// Whether its checkpoint was made at some point in a push of these symbols onto `start`.
spec fn Extractor.has_checkpoint_in(self, start: Ledger, symbols: [Int]) -> Bool {
  at = symbols.size - @since().size
  at >= 0 and @since() == symbols[at..] and @rewound().ledger == start.after_push(symbols[..at])
}

proof fn recording_allows_replay(earlier: Extractor, later: Extractor, symbol: Int) {
  require earlier.follows_ledger(), later.is_in_step(), later.has_counted_waiting()
  require later.has_recorded(earlier, [symbol])
  require later.ledger == earlier.ledger.after_symbol(symbol)
  require earlier.ledger.bits().is_prefix_of(later.ledger.bits())
  claim later.can_replay()

  if later.halted is none {
    prove later.keeps_reach_of(earlier) == later.ledger.keeps_reach_of(earlier.ledger)
  }
}
