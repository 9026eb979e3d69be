// Watches for signs of a failing source.

pub type Length = Int where it >= 2
pub type Percent = Int where 0 <= it <= 100

// The bias is unknown, so these say how much of it still counts as a working source.
pub data Limits {
  // Output halts once whole blocks have shown one symbol at least this many times in a row.
  halt_run: Length = 64,
  // Output halts if one symbol makes up more than this much of a window.
  halt_percent: Percent = 95,
  // A window is the fewest whole blocks that have at least this many symbols.
  window: Length = 100,
}

// Limits that no source reaches.
pub fn Limits.off() -> Limits { Limits { halt_run: Int.max_value(), halt_percent: 100 } }

pub type Warning = stuck(symbol: Int, run: Size) | lopsided(symbol: Int, count: Size, window: Size)

Warning is Shown {
  fn text(self) -> Text {
    match self {
      :stuck(symbol, run) => "the source showed {symbol} for {run} symbols in a row"
      :lopsided(symbol, count, window) =>
        "the source showed {symbol} for {count} of {window} symbols"
    }
  }
}

pub fn is_constant(block: [Int]) -> Bool { block.all(symbol => symbol == block[0]) }

pub type Monitor {
  limits: Limits,

  // The symbol that has filled the latest blocks, and how many times it came in them.
  run_symbol: Int = 0,
  run: Size = 0,

  // The window so far.
  counts: Map<Int, Int> = Map(),
  counted: Size = 0,
}

pub fn Monitor.new(limits: Limits) -> Monitor { Monitor { limits } }

// Takes in the next block, and returns a reason to halt if there is one.
//
// Whether it halts must depend only on how often each symbol is in each block. If the order
// mattered, some arrangements of a block would be withheld, and the bits of the rest be biased.
pub fn Monitor.check(edit self, block: [Int]) -> Warning? {
  @check_run(block) else @check_window(block)
}

fn Monitor.check_run(edit self, block: [Int]) -> Warning? {
  first = try block.first()
  if not is_constant(block) {
    @run = 0
    return none
  }

  @run = if first == @run_symbol { @run + block.size } else { block.size }
  @run_symbol = first
  if @run >= @limits.halt_run { :stuck(first, @run) } else { none }
}

fn Monitor.check_window(edit self, block: [Int]) -> Warning? {
  for symbol in block { @counts.increment(symbol) }
  @counted += block.size
  if @counted < @limits.window { return none }

  window = replace(edit @counted, 0)
  counts = @counts.entry_list()
  @counts.clear()
  commonest = counts.max_by(entry => entry.value) else panic("a full window has symbols")
  if commonest.value * 100 <= window * @limits.halt_percent { return none }
  :lopsided(commonest.key, commonest.value, window)
}
