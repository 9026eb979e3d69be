// Records symbols as runs, so that a source that's stuck for good takes no more room as it goes on.

pub data Run { symbol: Int, count: Size }

pub type Tape { pub readonly runs: List<Run> = [], pub readonly size: Size = 0 }
  claim @size == symbols_of(@runs).size

pub fn Tape.new() -> Tape {
  claim result.symbols().size == 0

  Tape {}
}

fn Tape.push(edit self, symbol: Int) {
  claim @symbols() == (old self).symbols() + [symbol]

  @size += 1
  if edit @runs.last() is some(run) and run.symbol == symbol {
    run.count += 1
  } else {
    @runs.push(Run { symbol, count: 1 })
  }
}

pub fn Tape.extend(edit self, symbols: [Int]) {
  claim @symbols() == (old self).symbols() + symbols

  for symbol in symbols { @push(symbol) }
}

// The claims above are written in terms of these definitions, which are never compiled.

pub spec fn Tape.symbols(self) -> [Int] { symbols_of(@runs) }

pub spec fn symbols_of(runs: [Run]) -> [Int] {
  runs.flat_map(run => range_list(0, run.count).map(_ => run.symbol))
}

pub proof fn run_is_in_place(runs: [Run], at: Int) {
  require 0 <= at < runs.size

  spec start = symbols_of(runs[..at]).size
  claim symbols_of(runs[..at + 1]).size == start + runs[at].count <= symbols_of(runs).size
  claim every place in start..start + runs[at].count { symbols_of(runs)[place] == runs[at].symbol }
}
