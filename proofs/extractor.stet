// How an extractor is tied to its ledger.

part of extractor

// Whether its state and figures are those that its ledger gives.
spec fn Extractor.is_in_step(self) -> Bool {
  @has_ledger_so_far() and @block.size < @options.block_size
}

// The same, but also when the block has just filled up.
spec fn Extractor.has_ledger_so_far(self) -> Bool {
  @dependence == @ledger.dependence
    and @options == @ledger.options
    and (@halted is not none) == @ledger.is_halted
    and @block == (if @ledger.is_halted { [] } else { @ledger.open })
    and @held == @ledger.held()
    and @yield.fed == @ledger.symbols().size
    and @yield.used == joined(@ledger.used()).size
    and @yield.waiting == joined(@ledger.waiting()).size + @block.size
    and @yield.bits == @ledger.bits().size
    and (if @halted is some(halted) { @ledger.explains(halted) })
    and (@ledger.is_halted or @monitor.has_counted(@ledger.checked(), @options.limits))
    and (@ledger.is_halted or @monitor.has_watched(@ledger.since_reset()))
}
