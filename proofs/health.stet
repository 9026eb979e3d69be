// When the checks trip, in terms of the blocks that they've been given, and what that depends on.

part of health

// Whether the last of these blocks trips a check.
pub spec fn trips(blocks: [[Int]], limits: Limits) -> Bool {
  is_stuck(blocks, limits) or is_over(window_of(blocks, limits), limits.halt_percent, limits)
}

spec fn is_stuck(blocks: [[Int]], limits: Limits) -> Bool {
  blocks.last() is some(last) and last.size > 0 and run_of(blocks, last[0]) >= limits.halt_run
}

// How many symbols are in the latest blocks that show nothing but `symbol`.
pub spec fn run_of(blocks: [[Int]], symbol: Int) -> Int {
  claim result >= 0

  last = blocks.last() else return 0
  if last.count_of(symbol) < last.size { return 0 }
  run_of(earlier(blocks), symbol) + last.size
}

// Whether a window is full, and some symbol makes up more than `percent` of it.
spec fn is_over(window: [Int], percent: Int, limits: Limits) -> Bool {
  window.size >= limits.window and has_over(window, percent)
}

// The symbols of the window that the last of these blocks is in.
spec fn window_of(blocks: [[Int]], limits: Limits) -> [Int] {
  last = blocks.last() else return []
  unless_full(window_of(earlier(blocks), limits), limits) + last
}

spec fn unless_full(window: [Int], limits: Limits) -> [Int] {
  if window.size >= limits.window { [] } else { window }
}

spec fn earlier(blocks: [[Int]]) -> [[Int]] { blocks[..max(blocks.size - 1, 0)] }

// Whether this is the one reason to give when the last of these blocks trips a check.
pub spec fn is_cause_of(cause: Warning, blocks: [[Int]], limits: Limits) -> Bool {
  is_true_of(cause, blocks, limits) and (cause is :stuck(_, _)) == is_stuck(blocks, limits)
}

// Whether a reason to halt tells the truth about these blocks.
spec fn is_true_of(cause: Warning, blocks: [[Int]], limits: Limits) -> Bool {
  window = window_of(blocks, limits)
  match cause {
    :stuck(symbol, run) => run == run_of(blocks, symbol) and run >= limits.halt_run
    :alternating(_, _, _) | :trending(_, _) | :cycling(_, _) => false
    :lopsided(symbol, count, size) => count == window.count_of(symbol)
      and size == window.size
      and count * 100 > size * limits.halt_percent
      and is_commonest(symbol, window)
  }
}

// Whether these warnings report the latest window, full or not, if it's lopsided and at least half
// as large as a window should be.
pub spec fn reports_window(warnings: [Warning], blocks: [[Int]], limits: Limits) -> Bool {
  window = window_of(blocks, limits)
  if 2 * window.size >= limits.window and has_over(window, limits.warn_percent) {
    any warning in warnings { describes(warning, window) }
  }
}

spec fn has_over(window: [Int], percent: Int) -> Bool {
  any symbol in window { window.count_of(symbol) * 100 > window.size * percent }
}

// Whether this is a `:lopsided` warning with the true figures of this window.
spec fn describes(warning: Warning, window: [Int]) -> Bool {
  warning is :lopsided(symbol, count, size)
    and count == window.count_of(symbol)
    and size == window.size
    and is_commonest(symbol, window)
}

// Whether these warnings report the run that ends these symbols, if it's long enough.
pub spec fn reports_run(warnings: [Warning], symbols: [Int], limits: Limits) -> Bool {
  if last_run(symbols) >= limits.warn_run {
    any warning in warnings { is_last_run(warning, symbols) }
  }
}

spec fn is_last_run(warning: Warning, symbols: [Int]) -> Bool {
  warning is :stuck(symbol, run) and symbol == symbols.last() and run == last_run(symbols)
}

// How many of the last symbols are the same.
spec fn last_run(symbols: [Int]) -> Int {
  claim min(1, symbols.size) <= result <= symbols.size
  claim every at in symbols.size - result..symbols.size { symbols[at] == symbols.last() }
  claim result == symbols.size or symbols[symbols.size - result - 1] != symbols.last()

  last = symbols.last() else return 0
  rest = symbols[..symbols.size - 1]
  if rest.last() == last { last_run(rest) + 1 } else { 1 }
}

// Whether the monitor has the run that ends these symbols, and any warning that's due for it.
pub spec fn Monitor.has_watched(self, symbols: [Int]) -> Bool {
  @now.streaks.last == symbols.last()
    and @now.streaks.same == last_run(symbols)
    and if last_run(symbols) >= @limits.warn_run {
      @now.stuck is some(warning) and is_last_run(warning, symbols)
    }
}

// Whether the monitor has these limits, and its counts are those of these blocks.
pub spec fn Monitor.has_counted(self, blocks: [[Int]], limits: Limits) -> Bool {
  @limits == limits
    and @now.checked == blocks
    and @has_run_of(blocks)
    and @has_window(unless_full(window_of(blocks, limits), limits))
}

// Whether the latest window has had any warning that it's due for being full.
pub spec fn Monitor.has_judged_if_full(self) -> Bool {
  window = window_of(@now.checked, @limits)
  if window.size >= @limits.window { @has_judged(window) }
}

spec fn Monitor.has_judged(self, window: [Int]) -> Bool {
  if has_over(window, @limits.warn_percent) {
    @now.lopsided is some(warning) and describes(warning, window)
  }
}

spec fn Monitor.has_run_of(self, blocks: [[Int]]) -> Bool {
  every symbol: Int {
    run_of(blocks, symbol) == if symbol == @now.run_symbol { @now.run } else { 0 }
  }
}

spec fn Monitor.has_window(self, window: [Int]) -> Bool { @window.symbols == window }

// What it was at the mark.
pub spec fn Monitor.rewound(self) -> Monitor {
  Monitor { ..self, window: @window.rewound(), now: @marked }
}

// Halting can't favor one arrangement of a block over another.
pub proof fn order_never_trips(a: [[Int]], b: [[Int]], limits: Limits) {
  require a.size == b.size, every at in 0..a.size { is_permutation(a[at], b[at]) }
  claim trips(a, limits) == trips(b, limits)

  windows_ignore_order(a, b, limits)
  if a.last() is some(last) and last.size > 0 {
    runs_ignore_order(a, b, last[0])
    runs_ignore_order(a, b, b[b.size - 1][0])
    prove is_stuck(a, limits) == is_stuck(b, limits)
  }
}

// Nor can the reason for a halt, so it says nothing about the bits that were given out.
pub proof fn order_never_changes_the_cause(
  a: [[Int]],
  b: [[Int]],
  limits: Limits,
  a_cause: Warning,
  b_cause: Warning,
) {
  require a.size == b.size, every at in 0..a.size { is_permutation(a[at], b[at]) }
  require is_cause_of(a_cause, a, limits), is_cause_of(b_cause, b, limits)
  claim a_cause == b_cause

  windows_ignore_order(a, b, limits)
  if a.last() is some(last) and last.size > 0 {
    runs_ignore_order(a, b, last[0])
    runs_ignore_order(a, b, b[b.size - 1][0])
    prove is_stuck(a, limits) == is_stuck(b, limits)
  }
}

proof fn runs_ignore_order(a: [[Int]], b: [[Int]], symbol: Int) {
  require a.size == b.size, every at in 0..a.size { is_permutation(a[at], b[at]) }
  claim run_of(a, symbol) == run_of(b, symbol)

  if a.size > 0 { runs_ignore_order(earlier(a), earlier(b), symbol) }
}

proof fn windows_ignore_order(a: [[Int]], b: [[Int]], limits: Limits) {
  require a.size == b.size, every at in 0..a.size { is_permutation(a[at], b[at]) }
  claim is_permutation(window_of(a, limits), window_of(b, limits))

  if a.size > 0 { windows_ignore_order(earlier(a), earlier(b), limits) }
}

// No run can be long enough, since an extractor can't count that many symbols.
pub proof fn halting_can_be_turned_off(blocks: [[Int]]) {
  require blocks.sum(block => block.size) < Int.max_value()
  claim not trips(blocks, Limits.never_halt())

  if blocks.last() is some(last) and last.size > 0 { run_is_within(blocks, last[0]) }
}

proof fn run_is_within(blocks: [[Int]], symbol: Int) {
  claim run_of(blocks, symbol) <= blocks.sum(block => block.size)
}
