// When output halts, what a dead source gives before then, and what a reset does.

import ../fairbits { Dependence, Halted, Limits, Options, Warning, Yield, extract }
import ../helpers { SmallBlock, digits, rolls, short_runs, small_windows, spelled }
import ./session { Session, outcome_of }

// A hundred symbols, of which `count` are zeros. They're spread out, so that none make a long run.
fn with_zeros(count: Int) -> List<Int> {
  List.filled_by(100, at => if at * 37 % 100 < count { 0 } else { at + 1 })
}

test "a tripped check halts output until it's reset" {
  options = Options { block_size: 4, limits: short_runs }
  var session = Session(:independent, options)
  halted = Halted { cause: :stuck(1, 4), after: 12 }

  expect session.push(digits("0110010111110110")) fails Halted { after: 12, .. }
  expect session.push(digits("1001")) fails Halted { after: 12, .. }
  expect session.finish() fails Halted { after: 12, .. }
  expect session.halted() == halted and spelled(session.bits) == "10"
  expect "{halted}" == "output halted after 12 symbols: the source showed 1 for 4 symbols in a row"

  session.reset()
  session.push(digits("1001"))
  session.finish()
  expect spelled(session.bits) == "1011"
  expect session.yield() == Yield { fed: 24, used: 8, discarded: 16, bits: 4 }
}

test "the usual limits catch a dead source and a very lopsided one" {
  dependence = each(Dependence.all)
  expect extract(List.filled(64, 6), dependence) fails Halted { cause: :stuck(6, 64), after: 64 }
  expect extract(rolls(1, [99.0, 1.0], 200), dependence) fails Halted {
    cause: :lopsided(0, _, 200),
    ..,
  }

  expect extract(rolls(1, [80.0, 20.0], 20_000), dependence) succeeds
}

test "each usual limit is met at its edge, and not before" {
  expect extract(List.filled(31, 6), :independent).warnings.is_empty()
  expect extract(List.filled(32, 6), :independent).warnings == [:stuck(6, 32)]
  expect extract(digits("01".repeat(16))[1..], :independent).warnings.is_empty()
  expect extract(digits("01".repeat(16)), :independent).warnings == [:alternating(0, 1, 32)]

  expect extract(List.filled(63, 6), :independent) succeeds
  expect extract(List.filled(64, 6), :independent) fails Halted { cause: :stuck(6, 64), .. }

  expect extract(with_zeros(75), :independent).warnings.is_empty()
  expect extract(with_zeros(76), :independent).warnings == [:lopsided(0, 76, 100)]
  expect extract(with_zeros(95), :independent) succeeds
  expect extract(with_zeros(96), :independent) fails Halted { cause: :lopsided(0, 96, 100), .. }

  // One symbol fewer doesn't fill a window.
  expect extract(with_zeros(99)[1..], :independent) succeeds
}

test "the checks keep their counts across a finish" {
  (limits, before, after, cause) = each(
    (short_runs, "11", "11", Warning.stuck(1, 4)),
    (small_windows, "101", "11", Warning.lopsided(1, 4, 5)),
  )

  var session = Session(:independent, Options { limits })
  session.push(digits(before))
  session.finish()
  session.push(digits(after))
  expect session.finish() fails Halted { .. }
  expect session.halted()?.cause == cause
}

test "a constant source gives no bits" (
  symbol: Int,
  count: u8,
  dependence: Dependence,
  options: Options,
) {
  expect outcome_of([List.filled(count, symbol)], dependence, options).bits.is_empty()
}

test "a source that sticks for good gives no bits from the block in which it stuck" (
  seed: Int,
  lifetime: u8,
  dependence: Dependence,
  block_size: SmallBlock,
) {
  alive = rolls(seed, [1.0, 1.0, 1.0], lifetime)
  options = Options { block_size }
  found = outcome_of([alive, List.filled(64 + 2 * block_size, 7)], dependence, options)
  expect found.halted is not none

  sound_blocks = alive[..alive.size - alive.size % block_size]
  expect found.yield.used <= sound_blocks.size
  expect found.bits == extract(alive[..found.yield.used], dependence, options).bits
}

test "an input that ends soon after its source sticks gets a warning, but still gives those bits" {
  symbols = rolls(1, [1.0, 1.0, 1.0], 100) + List.filled(219, 7)
  found = extract(symbols, :independent)
  expect found.yield.used == symbols.size
  expect found.warnings == [:stuck(7, 219), :lopsided(7, 63, 63)]

  // One more symbol makes a last block that reaches the limit.
  expect extract(symbols + [7], :independent) fails Halted { cause: :stuck(7, 64), after: 320 }

  var session = Session(:independent)
  session.push(symbols)
  expect session.bits.is_empty()
}

test "a source that sticks after a reset has discarded blocks gives no bits from that block either" {
  options = Options { block_size: 4, limits: short_runs }
  var session = Session(:independent, options)
  session.push(digits("111101100110")) catch _ {}
  session.reset()
  session.push(digits("100101"))
  expect session.push(digits("000000")) fails Halted { after: 24, .. }
  expect spelled(session.bits) == "11"
  expect session.yield() == Yield { fed: 24, used: 4, discarded: 20, bits: 2 }
}

test "a reset forgets the symbols that were waiting, and what the checks had counted" {
  options = Options { block_size: 2, limits: short_runs }
  var session = Session(:independent, options)
  session.push(digits("01110"))
  session.reset()
  session.push(digits("1110"))
  session.finish()
  expect spelled(session.bits) == "0"
  expect session.yield() == Yield { fed: 9, used: 4, discarded: 5, bits: 1 }
}

test "a reset keeps the caller's limits" {
  options = Options { block_size: 2, limits: short_runs }
  var session = Session(:independent, options)
  session.reset()
  expect session.push(digits("1111")) fails Halted { cause: :stuck(1, 4), after: 4 }
  expect session.warnings() == [:stuck(1, 4)]

  session = Session(:independent, Options { limits: Limits.never_halt() })
  session.reset()
  expect session.push(List.filled(1000, 1)) succeeds
}
