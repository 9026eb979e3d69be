// That taking back leaves no trace of the symbols, and then how far it can reach.

import random
import ../fairbits { Dependence, Halted, Limits, Method, Options, TooFarBack, Yield, extract }
import ../helpers {
  SmallBlock, cycled, fair_rolls, short_runs, small_windows, spelled, texts, twelve,
}
import ./session { Session }

const their_bits = "001100101001010000"

// How many symbols it says that it could take back.
fn reach_of(session: Session) -> Size {
  var trial = copy session
  trial.take_back(session.yield().fed + 1) catch refusal { return refusal.most }
  panic("no more can be taken back than was fed")
}

test "two swapped rolls are taken back and put right" {
  var session = Session(:independent)
  session.push([6, 2, 6, 6, 1, 4, 6, 3, 6, 6, 2, 5])
  session.take_back(2)
  expect session.yield() == Yield { fed: 10, waiting: 10 }

  session.push([5, 2])
  session.finish()
  expect spelled(session.bits) == their_bits
    and session.yield() == Yield { fed: 12, used: 12, bits: 18 }
}

test "a warning goes with the symbols that caused it, and the one that it replaced comes back" {
  var session = Session(:independent)
  session.push(List.filled(33, 5) + [1] + List.filled(40, 6))
  expect texts(session.warnings()) == ["the source showed 6 for 40 symbols in a row"]
  session.take_back(5)
  expect texts(session.warnings()) == ["the source showed 6 for 35 symbols in a row"]
  session.take_back(4)
  expect texts(session.warnings()) == ["the source showed 5 for 33 symbols in a row"]
  session.take_back(34)
  expect texts(session.warnings()).is_empty() and session.yield().fed == 31
}

test "taking back reopens a block whose bits are still held" {
  var session = Session(:independent)
  session.push(twelve + List.filled(200, 3) + cycled(twelve, 48))
  expect session.yield().waiting == 260
  expect texts(session.warnings()) == [
    "the source showed 3 for 200 symbols in a row",
    "the source showed 3 for 205 of 256 symbols",
    "the source repeated a cycle of 12 for 48 symbols",
  ]

  session.take_back(248)
  session.finish()
  expect spelled(session.bits) == their_bits
    and session.yield() == Yield { fed: 12, used: 12, bits: 18 }
  expect texts(session.warnings()).is_empty()
}

test "a slip can be corrected anywhere in a long stream, except in the last place of a block" {
  dependence = each(Dependence.all)
  options = Options { method: each(Method.all), block_size: each(5, 256) }
  symbols = fair_rolls(1, 1100)
  var session = Session(dependence, options)
  for at, symbol in symbols {
    if (at + 1) % options.block_size != 0 {
      session.push([66])
      session.take_back(1)
    }

    session.push([symbol])
  }

  session.finish()
  expect extract(symbols, dependence, options) == session.extraction()
}

// Taking back is compared with keeping a copy after every symbol.
test "taking back agrees with an extractor that was never fed those symbols" (
  seed: Int,
  dependence: Dependence,
  method: Method,
  block_size: SmallBlock,
) {
  loud = Limits { ..Limits.never_halt(), warn_run: 2, warn_percent: 40, window: 11 }
  long = Limits { ..loud, warn_percent: 0, window: 600 }
  options = Options { method, block_size, limits: each(loud, long, short_runs, small_windows) }
  var rng = random.new(seed), real = Session(dependence, options)

  // `earlier` has what `plain` was before each symbol that can still be taken back.
  var plain = copy real, earlier = List<Session>()

  // Some sessions go on for long between their finishes and resets.
  calls = each(12, 200)
  for _ in 0..200 {
    call = rng.below(calls)
    if call == 0 {
      if plain.halted() is none { earlier.clear() }
      real.finish() catch _ {}
      plain.finish() catch _ {}
    } else if call == 1 {
      earlier.clear()
      real.reset()
      plain.reset()
    } else if call % 2 == 0 {
      faces = rng.between(1, 4)
      symbols = List.filled_by(rng.below(20), _ => call % 3 + rng.below(faces))
      real.push(symbols) catch _ {}
      for symbol in symbols {
        before = plain.outcome()
        earlier.push(plain)
        plain.push([symbol]) catch _ {}
        after = plain.outcome()
        if after.yield.used != before.yield.used or after.halted != before.halted {
          earlier.clear()
        }
      }
    } else {
      count = rng.below(earlier.size + 2)
      if count > earlier.size {
        expect real.take_back(count) fails TooFarBack { count, most: earlier.size }
      } else {
        real.take_back(count)
        for _ in 0..count { plain = earlier.pop() else panic("there are that many") }
      }
    }

    expect real.outcome() == plain.outcome()
  }
}

test "no more can be taken back than was fed" {
  var session = Session(:independent)
  expect session.take_back(0) succeeds
  expect session.take_back(1) fails TooFarBack { count: 1, most: 0 }

  session.push(twelve)
  expect session.take_back(13) fails TooFarBack { count: 13, most: 12 }
  expect session.yield().waiting == 12
  session.take_back(12)
  expect session.yield() == Yield {}
}

expect "{TooFarBack { count: 13, most: 12 }}" == "can't take back 13: the most is 12"

test "taking back stops at a finish or a reset" {
  is_reset = each(false, true)
  var session = Session(:independent)
  session.push(twelve)
  if is_reset { session.reset() } else { session.finish() }
  session.push([3, 1, 4])
  expect session.take_back(4) fails TooFarBack { count: 4, most: 3 }

  session.take_back(3)
  expect session.yield()
    == if is_reset {
      Yield { fed: 12, discarded: 12 }
    } else {
      Yield { fed: 12, used: 12, bits: 18 }
    }
}

test "the symbol that let a block be used can't be taken back, so no bit is given twice" {
  symbols = fair_rolls(1, 515)
  var session = Session(:independent)
  session.push(symbols[..511])
  expect session.take_back(512) fails TooFarBack { count: 512, most: 511 }

  session.push(symbols[511..])
  expect session.take_back(4) fails TooFarBack { count: 4, most: 3 }
  session.take_back(3)
  session.push(symbols[512..])
  session.finish()
  expect session.bits == extract(symbols, :independent).bits
}

test "taking back never lifts a halt, but does forget what was discarded after it" {
  var session = Session(:independent)
  expect session.push(List.filled(260, 6)) fails Halted { after: 256, .. }
  expect session.finish() fails Halted { after: 256, .. }
  expect session.take_back(5) fails TooFarBack { count: 5, most: 4 }
  expect session.take_back(0) succeeds

  session.take_back(4)
  expect session.yield() == Yield { fed: 256, discarded: 256 }
  expect session.push(twelve) fails Halted { after: 256, .. }
}

test "many blocks of a stuck key can be taken back if they haven't tripped a check" {
  symbols = fair_rolls(1, 512)
  var session = Session(:independent, Options { limits: Limits.never_halt() })
  session.push(symbols + List.filled(5000, 6))
  session.take_back(5000)
  session.finish()
  expect extract(symbols, :independent) == session.extraction()
}

test "10,000 symbols of a cycle of constant blocks can all be taken back" {
  var session = Session(:independent, Options { block_size: 2 })
  session.push(cycled([1, 1, 2, 2], 10_000))
  session.take_back(10_000)
  expect session.yield() == Yield {} and texts(session.warnings()).is_empty()
}

test "taking back stops at every 10,000th waiting block, not counting repeats" {
  (block_size, repeats) = each((2, 1), (2, 2), (3, 1))
  options = Options { block_size }
  run = block_size * repeats
  symbols = List.filled_by(20_002 * run, at => at / run % 3)
  var session = Session(:independent, options), out_of_reach = 0
  for next in [9999 * run + block_size, 19_999 * run + block_size] {
    session.push(symbols[out_of_reach..next - 1])
    expect reach_of(session) == next - 1 - out_of_reach

    // A correction doesn't move the limit.
    session.take_back(100)
    session.push(symbols[next - 101..next + 3])
    expect reach_of(session) == 3
    session.take_back(3)
    expect reach_of(session) == 0
    out_of_reach = next
  }

  session.push(twelve)
  session.finish()
  expect extract(symbols[..out_of_reach] + twelve, :independent, options) == session.extraction()
}

test "blocks that have stopped waiting don't count toward that limit" {
  var session = Session(:independent, Options { block_size: 2 })
  session.push(cycled([1, 1, 2, 2], 16_000))
  match each("finish", "reset", "use") {
    "finish" => session.finish()
    "reset" => session.reset()
    else => session.push([1, 2])
  }

  session.push(cycled([1, 1, 2, 2], 16_000))
  expect reach_of(session) == 16_000
}

test "a stuck key can be taken back however many blocks it fills, even after a long cycle" {
  options = Options { block_size: 2, limits: Limits.never_halt() }
  var session = Session(:independent, options)
  session.push(twelve + cycled([1, 1, 2, 2], each(0, 10_000, 30_000)))
  before = copy session
  session.push(List.filled(30_000, 6) + [5, 5])
  expect reach_of(session) == reach_of(before) + 30_002

  session.take_back(30_002)
  expect session.yield() == before.yield() and session.warnings() == before.warnings()
}
