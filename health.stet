// Watches for signs of a failing source.

part proofs/health

import ./tally { Tally, is_commonest }

// Longer cycles than this aren't watched for.
const longest_period = 16

pub type Length = Int where it >= 2
pub type Percent = Int where 0 <= it <= 100

// The bias is unknown, so these say how much of it still counts as a working source.
pub data Limits {
  // There's a warning once this many symbols in a row are the same, alternate between two or repeat
  // a cycle, or once the source has risen this many times without falling, or the reverse.
  warn_run: Length = 32,
  // Output halts once whole blocks have shown one symbol at least this many times in a row.
  halt_run: Length = 64,

  // There's a warning, or output halts, if one symbol makes up more than this much of a window.
  warn_percent: Percent = 75,
  halt_percent: Percent = 95,
  // A window is the fewest whole blocks that have at least this many symbols. A finish can also
  // warn of an unfinished one that has at least half as many.
  window: Length = 100,
}

// Limits that never halt the output, though they still warn.
pub fn Limits.never_halt() -> Limits { Limits { halt_run: Int.max_value(), halt_percent: 100 } }

pub type Direction = rising | falling

pub type Warning =
  | stuck(symbol: Int, run: Size)
  | alternating(low: Int, high: Int, run: Size)
  | lopsided(symbol: Int, count: Size, window: Size)
  | trending(direction: Direction, steps: Size)
  // `run` is the whole stretch that repeats, with its first round.
  | cycling(period: Size, run: Size)

Warning is Shown {
  fn text(self) -> Text {
    match self {
      :stuck(symbol, run) => "the source showed {symbol} for {run} symbols in a row"
      :alternating(low, high, run) => "the source alternated {low} and {high} for {run} symbols"
      :lopsided(symbol, count, window) =>
        "the source showed {symbol} for {count} of {window} symbols"
      :trending(:rising, steps) => "the source rose {steps} times without falling"
      :trending(:falling, steps) => "the source fell {steps} times without rising"
      :cycling(period, run) => "the source repeated a cycle of {period} for {run} symbols"
    }
  }
}

pub fn is_constant(block: [Int]) -> Bool { block.all(symbol => symbol == block[0]) }

// A monitor has one mark to go back to, which it keeps as its Tally does: `mark` replaces it, and
// `rewind` goes back to it. The window isn't among the findings, since it can be too large to copy.
pub type Monitor {
  limits: Limits,
  window: Tally = Tally(),
  now: Findings = Findings {},
  marked: Findings = Findings {},
}

type Findings {
  checked: ProofOnly<[[Int]]> = proof_only([]),

  // The symbol that has filled the latest blocks, and how many times it came in them.
  run_symbol: Int = 0,
  run: Size = 0,

  streaks: Streaks = Streaks {},
  cycles: Cycles = Cycles {},
  stuck: Warning? = none,
  alternating: Warning? = none,
  lopsided: Warning? = none,
  trending: Warning? = none,
  cycling: Warning? = none,
}

// The last two symbols, and how many of the latest have been the same or have alternated.
type Streaks {
  last: Int? = none,
  before_last: Int? = none,
  same: Size = 0,
  alternating: Size = 0,

  // How often the source has risen since it last fell, and fallen since it last rose.
  rises: Size = 0,
  falls: Size = 0,
}

// The arrays have an item for each period, starting with 1.
type Cycles {
  // The latest symbols, newest first. Only the first `known` have been filled in.
  recent: [Int; longest_period] = [0; longest_period],
  known: Size = 0,
  // How many symbols in a row have equaled the one that came a period before them.
  repeats: [Size; longest_period] = [0; longest_period],
} where known <= longest_period

pub fn Monitor.new(limits: Limits) -> Monitor {
  claim result.has_counted([], limits) and result.has_watched([])

  Monitor { limits }
}

// The latest warning of each kind.
pub fn Monitor.warnings(self) -> List<Warning> {
  latest = [@now.stuck, @now.alternating, @now.lopsided, @now.trending, @now.cycling]
  latest.filter_map(warning => warning)
}

pub fn Monitor.mark(edit self) {
  @window.mark()
  @marked = @now
}

pub fn Monitor.rewind(edit self) {
  @window.rewind()
  @now = @marked
}

// Takes in the next symbol. What this notices depends on order, so it can only warn.
pub fn Monitor.watch(edit self, symbol: Int) {
  claim every seen: [Int] {
    if (old self).has_watched(seen) { @has_watched(seen + [symbol]) }
  }

  @now.watch(symbol, @limits.warn_run)
}

fn Findings.watch(edit self, symbol: Int, warn_run: Length) {
  @streaks.add(symbol)
  if @streaks.same >= warn_run { @stuck = :stuck(symbol, @streaks.same) }
  if @streaks.alternating >= warn_run and @streaks.before_last is some(other) {
    @alternating = :alternating(min(symbol, other), max(symbol, other), @streaks.alternating)
  }

  if @streaks.rises >= warn_run { @trending = :trending(:rising, @streaks.rises) }
  if @streaks.falls >= warn_run { @trending = :trending(:falling, @streaks.falls) }

  // A period of 1 or 2 is a stuck or alternating source, which has had its warning.
  @cycles.add(symbol)
  if @cycles.repeats.find_where(count => count >= warn_run) is some(at) and at >= 2 {
    period = at + 1
    @cycling = :cycling(period, period + @cycles.repeats[at])
  }
}

fn Streaks.add(edit self, symbol: Int) {
  @same = if symbol == @last { @same + 1 } else { 1 }
  @alternating = if @last is none or symbol == @last {
    1
  } else if symbol == @before_last {
    @alternating + 1
  } else {
    2
  }

  if @last is some(last) {
    @rises = if symbol < last { 0 } else { @rises + Int(symbol > last) }
    @falls = if symbol > last { 0 } else { @falls + Int(symbol < last) }
  }

  @before_last = @last
  @last = symbol
}

fn Cycles.add(edit self, symbol: Int) {
  for at, before in @recent[..@known] {
    @repeats[at] = if symbol == before { @repeats[at] + 1 } else { 0 }
  }

  for at in reverse 1..longest_period { @recent[at] = @recent[at - 1] }
  @recent[0] = symbol
  if @known < longest_period { @known += 1 }
}

// Takes in the next block, and returns a reason to halt if there is one.
//
// Whether it halts, and why, must depend only on how often each symbol is in each block. If the
// order mattered, some arrangements of a block would be singled out, and the rest give biased bits.
pub fn Monitor.check(edit self, block: [Int]) -> Warning? {
  spec blocks = old @now.checked + [block]
  claim if (old self).has_counted(old @now.checked, old @limits) {
    match result {
      some(cause) => trips(blocks, old @limits) and is_cause_of(cause, blocks, old @limits)
      none => not trips(blocks, old @limits)
        and @has_counted(blocks, old @limits)
        and @has_judged_if_full()
    }
  }

  @now.checked = proof_only(blocks)
  @check_run(block) else @check_window(block)
}

fn Monitor.check_run(edit self, block: [Int]) -> Warning? {
  claim if @now.checked.last() == block and (old self).has_run_of(earlier(@now.checked)) {
    @has_run_of(@now.checked)
      and (result is not none) == is_stuck(@now.checked, @limits)
      and if result is some(cause) { is_true_of(cause, @now.checked, @limits) }
  }

  first = try block.first()
  if not is_constant(block) {
    @now.run = 0
    return none
  }

  @now.run = if first == @now.run_symbol { @now.run + block.size } else { block.size }
  @now.run_symbol = first
  if @now.run >= @limits.halt_run { :stuck(first, @now.run) } else { none }
}

fn Monitor.check_window(edit self, block: [Int]) -> Warning? {
  spec before = unless_full(window_of(earlier(old @now.checked), old @limits), old @limits)
  spec is_counted = (old @now.checked).last() == block and (old self).has_window(before)
  claim if is_counted {
    @has_window(unless_full(before + block, @limits))
      and @has_judged_if_full()
      and (result is not none) == is_over(before + block, @limits.halt_percent, @limits)
      and if result is some(cause) { is_true_of(cause, @now.checked, @limits) }
  }

  @window.extend(block)
  if @window.size < @limits.window { return none }

  cause = @judge_window()
  @window.clear()
  cause
}

// Ends the input. A window that's at least half full can get a warning, but it can't halt the
// output, and it goes on filling.
pub fn Monitor.finish(edit self) {
  claim if (old self).has_counted(old @now.checked, old @limits) {
    @has_counted(old @now.checked, old @limits)
      and if (old self).has_judged_if_full() { reports_window(@warnings(), @now.checked, @limits) }
  }

  if 2 * @window.size >= @limits.window { _ = @judge_window() }
}

// Warns if the window so far is lopsided, and returns the same figures if it's over `halt_percent`.
fn Monitor.judge_window(edit self) -> Warning? {
  spec window = window_of(old @now.checked, old @limits)
  spec is_counted = (old self).has_window(window)
  claim identical(self, Monitor {
    ..old self,
    now: Findings { ..old @now, lopsided: @now.lopsided },
  })

  claim if is_counted { @has_judged(window) }

  claim if is_counted {
    (result is not none) == has_over(window, @limits.halt_percent)
      and if result is some(cause) { is_true_of(cause, @now.checked, @limits) }
  }

  commonest = @window.commonest()
  warning = Warning.lopsided(commonest.symbol, commonest.count, @window.size)
  if commonest.count * 100 > @window.size * @limits.warn_percent { @now.lopsided = warning }
  if commonest.count * 100 > @window.size * @limits.halt_percent { warning } else { none }
}
