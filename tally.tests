type Reading = Int where -2 <= it <= 2
type Step = extend(List<Reading>) | clear | mark | rewind

test "a tally agrees with a plain list" (steps: List<Step>) {
  var tally = Tally(), window = List<Int>(), marked = List<Int>()
  for step in steps {
    match step {
      :extend(readings) => {
        symbols = readings.map(reading => Int(reading))
        tally.extend(symbols)
        window.extend(symbols)
      }
      :clear => {
        tally.clear()
        window.clear()
      }
      :mark => {
        tally.mark()
        marked = window
      }
      :rewind => {
        tally.rewind()
        window = marked
      }
    }

    expect tally.size == window.size
    shares = window.map(symbol => Share { symbol, count: window.count(other => other == symbol) })
    expect tally.commonest() == (shares.min_by(share => (-share.count, share.symbol)) else Share {})
  }
}
