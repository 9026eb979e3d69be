// All outputs of one length are equally likely. These count that exactly over short inputs, and
// sample it over long ones.

import random
import ../fairbits { Dependence, Limits, Method, Options, extract, take_bytes }
import ../helpers { all_inputs, class_of, is_fair, rolls, short_runs, small_windows, symbol_counts }
import ./session { Session, outcome_of }

// Pearson's statistic. For fair bytes it's near 255, and over 400 once in about 60 million tries.
fn chi_square(take bits: List<Bool>) -> F64 {
  bytes = take_bytes(edit bits)
  expected = F64(bytes.size) / 256.0
  var total = 0.0
  for value in 0..256 {
    total += (F64(bytes.count(byte => byte == value)) - expected).powi(2) / expected
  }

  total
}

// A loaded die that often stays on the face that it last showed.
fn sticky_rolls(count: Size) -> List<Int> {
  var rng = random.new(1), symbols = rolls(2, [4.0, 1.0, 1.0, 2.0], count)
  for at in 1..count {
    if rng.chance(0.4) { symbols[at] = symbols[at - 1] }
  }

  symbols
}

test "a stream of several blocks is fair, even if checks trip" {
  dependence = each(Dependence.all)
  (faces, length) = each((2, 13), (3, 8))
  limits = each(Limits.never_halt(), short_runs, small_windows)
  options = Options { method: each(Method.all), block_size: 4, limits }
  expect is_fair(
    all_inputs(faces, length),
    input => class_of(input, dependence),
    input => outcome_of([input], dependence, options).bits,
  )
}

test "a stream stays fair across a finish and a reset" {
  dependence = each(Dependence.all)
  options = Options { method: each(Method.all), block_size: 4, limits: short_runs }
  expect is_fair(
    all_inputs(2, 14),
    input => class_of(input, dependence),
    input => {
      var session = Session(dependence, options)
      session.push(input[..5]) catch _ {}
      session.finish() catch _ {}
      session.push(input[5..10]) catch _ {}
      session.reset()
      session.push(input[10..]) catch _ {}
      session.finish() catch _ {}
      session.bits
    },
  )
}

test "the bits stay fair for a caller who acts on the reason for a halt" {
  // Two faces can each have three of a window's six symbols, which is over this limit.
  limits = Limits { halt_percent: 40, window: 6 }
  options = Options { method: each(Method.all), block_size: 2, limits }
  expect is_fair(all_inputs(3, 6), symbol_counts, input => {
    found = outcome_of([input], :independent, options)
    if found.halted?.cause is some(:lopsided(0, _, _)) { [] } else { found.bits }
  })
}

test "full-sized blocks give even bytes, as long as the declaration is true" {
  options = Options { method: each(Method.all) }
  loaded = rolls(1, [5.0, 1.0, 1.0, 1.0, 1.0, 1.0], 100_000)
  expect chi_square(extract(loaded, :independent, options).bits) < 400.0

  sticky = sticky_rolls(100_000)
  expect chi_square(extract(sticky, :markov, options).bits) < 400.0
  if options.method == :peres {
    expect chi_square(extract(sticky, :independent, options).bits) > 400.0
  }
}
