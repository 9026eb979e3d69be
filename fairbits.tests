// The basics: what comes out, the figures, the defaults and bytes. Each of the extractor's other
// rules has a file in tests/, except that its memory is tested in extractor.tests.

import ./helpers { Face, SmallBlock, digits, rolls, short_runs, small_windows, spelled }
import ./tests/session { Outcome, Session, outcome_of }

test "blocks of two are von Neumann's method" {
  options = Options { method: each(Method.all), block_size: 2 }
  bits = extract(digits("01110010011"), :independent, options).bits
  expect spelled(bits) == if options.method == :peres { "010" } else { "101" }
}

test "the figures follow the symbols" {
  var session = Session(:independent, Options { block_size: 4 })
  session.push(digits("011"))
  expect session.yield() == Yield { fed: 3, waiting: 3 }
  expect session.yield().bits_per_symbol() is none

  session.push(digits("0100101"))
  expect session.yield() == Yield { fed: 10, used: 4, waiting: 6, bits: 2 }

  session.finish()
  expect spelled(session.bits) == "10111"
  expect session.yield() == Yield { fed: 10, used: 10, bits: 5 }
  expect session.yield().bits_per_symbol() == 0.5
}

test "extract reports what a push and a finish do" (
  faces: List<Face>,
  dependence: Dependence,
  method: Method,
  block_size: SmallBlock,
) {
  limits = each(short_runs, small_windows, Limits { warn_run: 2, warn_percent: 0, window: 2 })
  options = Options { method, block_size, limits }
  symbols = faces.map(face => Int(face))
  Outcome { bits, yield, halted, warnings } = outcome_of([symbols], dependence, options)
  found = extract(symbols, dependence, options) catch reported {
    expect reported == halted
    return
  }

  expect halted is none and found == Extraction { bits, yield, warnings }
}

test "the defaults are those that README.md gives" {
  limits = Limits { warn_run: 32, halt_run: 64, warn_percent: 75, halt_percent: 95, window: 100 }
  expect Options {} == Options { method: :rank, block_size: 256, limits }
  expect Limits.never_halt() == Limits { ..limits, halt_run: Int.max_value(), halt_percent: 100 }
}

test "a loaded die gives most of its entropy, and no more" {
  // This die has 2.161 bits a roll.
  symbols = rolls(1, [5.0, 1.0, 1.0, 1.0, 1.0, 1.0], 10_240)
  (dependence, method, least) = each(
    (Dependence.independent, Method.rank, 2.0),
    (:independent, :peres, 1.6),
    (:markov, :rank, 1.7),
    (:markov, :peres, 1.2),
  )

  rate = extract(symbols, dependence, Options { method }).yield.bits_per_symbol()
  expect rate is some(found) and least < found < 2.161
}

test "bytes are taken from the front, and never padded" {
  var bits = digits("1000001011111111011").map(digit => digit == 1)
  expect take_bytes(edit bits) == [0x82, 0xff] and spelled(bits) == "011"
  expect take_bytes(edit bits).is_empty() and spelled(bits) == "011"
}
