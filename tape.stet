// Records symbols as runs, so that a source that's stuck for good takes no more room as it goes on.

pub data Run { symbol: Int, count: Size }

pub type Tape { pub readonly runs: List<Run> = [], pub readonly size: Size = 0 }

pub fn Tape.new() -> Tape { Tape {} }

fn Tape.push(edit self, symbol: Int) {
  @size += 1
  if edit @runs.last() is some(run) and run.symbol == symbol {
    run.count += 1
  } else {
    @runs.push(Run { symbol, count: 1 })
  }
}

pub fn Tape.extend(edit self, symbols: [Int]) {
  for symbol in symbols { @push(symbol) }
}
