// When each warning is given, what it says, and that it changes nothing else.

import ../fairbits { Dependence, Halted, Limits, Method, Options, Yield, extract }
import ../helpers { Face, SmallBlock, cycled, digits, rolls, short_runs, small_windows, texts }
import ./session { Outcome, Session, outcome_of }

type WatchedPeriod = Int where 1 <= it <= 16

const mostly_sixes = digits(("6".repeat(19) + "1").repeat(4) + "6".repeat(19))

// What a user is told about a whole input, with the defaults.
fn told(symbols: [Int]) -> List<Text> { texts(extract(symbols, :independent).warnings) }

fn counting(first: Int, last: Int) -> List<Int> {
  List.filled_by(last - first + 1, at => first + at)
}

test "warnings don't change the bits, the figures or the halt" (
  faces: List<Face>,
  dependence: Dependence,
  method: Method,
  block_size: SmallBlock,
) {
  limits = each(Limits.never_halt(), short_runs, small_windows)
  quiet = Limits { ..limits, warn_run: Int.max_value(), warn_percent: 100 }
  loud = Limits { ..limits, warn_run: 2, warn_percent: 0 }
  chunks = [faces.map(face => Int(face))]
  warned = outcome_of(chunks, dependence, Options { method, block_size, limits: loud })
  expect outcome_of(chunks, dependence, Options { method, block_size, limits: quiet })
    == Outcome { ..warned, warnings: [] }
}

test "the latest warning of each kind is listed in a fixed order, whichever came first" {
  cycles = cycled([1, 2, 3], 36) + cycled([9, 8, 7, 7], 40)
  trends = counting(10, 50) + counting(100, 140).reversed()
  symbols = cycles + trends + cycled([4, 5], 98) + cycled([6], 50)
  found = extract(symbols, each(Dependence.all), Options { method: each(Method.all) })
  expect found.warnings == [
    :stuck(6, 50),
    :alternating(4, 5, 98),
    :lopsided(6, 50, 50),
    :trending(:falling, 41),
    :cycling(4, 40),
  ]
}

test "a run inside a block gets a warning, which leaves the bits alone and lasts until a reset" {
  symbols = rolls(1, [1.0, 1.0, 1.0], 100) + List.filled(40, 5) + rolls(2, [1.0, 1.0, 1.0], 600)
  warned = extract(symbols, :independent)
  quiet = extract(symbols, :independent, Options { limits: Limits { warn_run: 41 } })
  expect warned.warnings == [:stuck(5, 40)] and quiet.warnings.is_empty()
  expect warned.bits == quiet.bits

  var session = Session(:independent)
  session.push(symbols[..140])
  expect session.warnings() == [:stuck(5, 40)]
  session.reset()
  expect session.warnings().is_empty()
}

test "a streak and its warning carry on across a finish" {
  var session = Session(:independent, Options { limits: short_runs })
  for symbol in digits("0111") {
    session.push([symbol])
    session.finish()
  }

  expect session.warnings() == [:stuck(1, 3)]
}

test "an input that doesn't fill a window is still called lopsided" {
  expect extract(mostly_sixes, :independent).bits.size == 20
  expect told(mostly_sixes) == ["the source showed 6 for 95 of 99 symbols"]
}

test "a short input needs half a window, and more than the usual share, to be called lopsided" {
  symbols = digits(("6".repeat(19) + "123451").repeat(2))
  expect told(symbols) == ["the source showed 6 for 38 of 50 symbols"]
  expect told(symbols[..49]).is_empty()
  expect told([2] + symbols[1..]).is_empty()
}

test "a window that a finish has judged keeps its counts, and can still halt once it's full" {
  var session = Session(:independent)
  session.push(mostly_sixes)
  session.finish()
  expect session.bits == extract(mostly_sixes, :independent).bits
  expect session.warnings() == [:lopsided(6, 95, 99)]

  session.push([6])
  expect session.finish() fails Halted { .. }
  expect session.halted().map(halted => "{halted}")
    == "output halted after 100 symbols: the source showed 6 for 96 of 100 symbols"
}

test "a counter gets a warning, whichever way it runs and even if it pauses" {
  expect extract(counting(0, 999), :independent).bits.size == 993
  expect told(counting(0, 999)) == ["the source rose 999 times without falling"]
  expect told(counting(0, 31)).is_empty()
  expect told(counting(0, 32).reversed()) == ["the source fell 32 times without rising"]

  doubled = List.filled_by(100, at => at / 2)
  expect told(doubled) == ["the source rose 49 times without falling"]
}

test "a counter's streak carries on across a finish, but not a reset" {
  is_reset = each(false, true)
  var session = Session(:independent)
  session.push(counting(0, 19))
  if is_reset { session.reset() } else { session.finish() }
  session.push(counting(20, 39))

  expect texts(session.warnings())
    == if is_reset { [] } else { ["the source rose 39 times without falling"] }
}

test "a cycle gets a warning, which counts its first round" {
  die = cycled(counting(1, 6), 1200)
  expect extract(die, :independent).bits.size == 2999
  expect told(die) == ["the source repeated a cycle of 6 for 1200 symbols"]

  expect told(cycled([1, 2, 3], 34)).is_empty()
  expect told(cycled([1, 2, 3], 35)) == ["the source repeated a cycle of 3 for 35 symbols"]
  expect told(cycled([1, 1, 2, 2], 40)) == ["the source repeated a cycle of 4 for 40 symbols"]
}

test "a long cycle of constant blocks gets a warning, and all of it waits" {
  var session = Session(:independent, Options { block_size: 2 })
  for _ in 0..10 { session.push(cycled([1, 1, 2, 2], 10_240)) }
  expect session.yield() == Yield { fed: 102_400, waiting: 102_400 }
  expect texts(session.warnings()) == ["the source repeated a cycle of 4 for 102400 symbols"]
}

test "cycles are watched for up to a length of 16" {
  expect told(cycled(counting(1, 16), 48)) == ["the source repeated a cycle of 16 for 48 symbols"]
  expect told(cycled(counting(1, 17), 170)).is_empty()
}

test "a stuck or alternating source isn't called a cycle too" {
  expect told(cycled([6], 40)) == ["the source showed 6 for 40 symbols in a row"]
  expect told(cycled([1, 2], 40)) == ["the source alternated 1 and 2 for 40 symbols"]
}

test "no source repeats a short cycle for 48 symbols without a warning" (
  earlier: List<Int>,
  round: [Int; 16],
  period: WatchedPeriod,
  dependence: Dependence,
  method: Method,
) {
  symbols = earlier + cycled(round[..period], 48)
  found = extract(symbols, dependence, Options { method, limits: Limits.never_halt() })
  expect found.warnings.any(
    warning => warning is :stuck(_, _) | :alternating(_, _, _) | :cycling(_, _)
  )
}
