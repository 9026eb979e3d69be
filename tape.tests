test "equal symbols in a row share a run" {
  var tape = Tape()
  tape.extend([6, 6])
  tape.extend([6, 1, 6])
  expect tape.size == 5
  expect tape.runs.map(run => (run.symbol, Int(run.count))) == [(6, 3), (1, 1), (6, 1)]
}
