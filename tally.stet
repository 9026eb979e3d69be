// Counts the symbols of a window, and can go back to a mark. A long window of wide readings has too
// many counts to copy or search at every finish, so each call only visits those since the mark.

pub data Share { symbol: Int = 0, count: Int = 0 }

pub type Tally {
  pub readonly size: Size = 0,
  pub readonly symbols: ProofOnly<[Int]> = proof_only([]),
  marked: Marked = Marked {},
  // The counts since the mark, or since it was cleared if that came later.
  added: Map<Int, Int> = Map(),
  is_cleared: Bool = false,
}
  claim @size == @symbols.size and @marked.is_true()
  claim every symbol: Int {
    @count_before(symbol) + (@added.get(symbol) else 0) == @symbols.count_of(symbol)
      and (@added.get(symbol) else 0) >= 0
  }

// What a tally had at its mark.
type Marked {
  size: Size = 0,
  symbols: ProofOnly<[Int]> = proof_only([]),
  counts: Map<Int, Size> = Map(),
  commonest: Share = Share {},
}

pub fn Tally.new() -> Tally { Tally {} }

pub fn Tally.extend(edit self, symbols: [Int]) {
  claim @symbols == old @symbols + symbols and identical(@rewound(), (old self).rewound())

  @size += symbols.size
  @symbols = proof_only(@symbols + symbols)
  for symbol in symbols { @added.increment(symbol) }
}

// Starts a new window. A rewind still goes back to the mark.
pub fn Tally.clear(edit self) {
  @size = 0
  @symbols = proof_only([])
  @added.clear()
  @is_cleared = true
}

pub fn Tally.commonest(self) -> Share {
  claim result.leads(@symbols)

  // Counts only grow, so only a symbol that has been added can have taken the lead.
  var best = if @is_cleared { Share {} } else { @marked.commonest }
  for symbol, added in @added {
    invariant 0 <= best.count <= @symbols.count_of(best.symbol)
    invariant every other: Int {
      so_far = if _rest.has(other) { @count_before(other) } else { @symbols.count_of(other) }
      so_far == 0 or so_far < best.count or (so_far == best.count and other >= best.symbol)
    }

    count = @count_before(symbol) + added

    // The counts are in the order that their symbols first came, which mustn't decide a tie.
    if (-count, symbol) < (-best.count, best.symbol) { best = Share { symbol, count } }
  }

  best
}

// A symbol's count without what has been added.
fn Tally.count_before(self, symbol: Int) -> Int {
  if @is_cleared { 0 } else { @marked.counts.get(symbol) else 0 }
}

pub fn Tally.mark(edit self) {
  claim @symbols == old @symbols and @rewound().symbols == @symbols

  @marked.commonest = @commonest()
  @marked.size = @size
  @marked.symbols = @symbols
  if @is_cleared { @marked.counts.clear() }
  for symbol, added in @added {
    invariant every other: Int {
      (@marked.counts.get(other) else 0)
        == if _rest.has(other) { (old self).count_before(other) } else { @symbols.count_of(other) }
    }

    @marked.counts.get_or_insert(symbol, 0) += added
  }

  // Clearing an empty map would drop its table, which the next block would have to build again.
  if not @added.is_empty() { @added.clear() }
  @is_cleared = false
}

pub fn Tally.rewind(edit self) {
  claim @symbols == (old self).rewound().symbols

  @size = @marked.size
  @symbols = @marked.symbols
  @added.clear()
  @is_cleared = false
}

// The claims above are written in terms of these definitions, which are never compiled.

// What it was at the mark.
pub spec fn Tally.rewound(self) -> Tally {
  Tally { size: @marked.size, symbols: @marked.symbols, marked: @marked }
}

spec fn Marked.is_true(self) -> Bool {
  @size == @symbols.size
    and @commonest.leads(@symbols)
    and every symbol: Int { (@counts.get(symbol) else 0) == @symbols.count_of(symbol) }
}

spec fn Share.leads(self, window: [Int]) -> Bool {
  @count == window.count_of(@symbol) and is_commonest(@symbol, window)
}

// Of symbols that tie, only the lowest counts.
pub spec fn is_commonest(symbol: Int, window: [Int]) -> Bool {
  every other in window {
    window.count_of(other) < window.count_of(symbol)
      or (window.count_of(other) == window.count_of(symbol) and other >= symbol)
  }
}
