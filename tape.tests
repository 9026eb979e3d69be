test "equal symbols in a row share a run" {
  var tape = Tape()
  for symbol in [6, 6, 6, 1, 6] { tape.push(symbol) }
  expect tape.size == 5
  expect tape.runs.map(run => (run.symbol, Int(run.count))) == [(6, 3), (1, 1), (6, 1)]
}
