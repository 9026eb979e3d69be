// What's kept for taking back doesn't grow with the input. Only these tests need an extractor's
// private fields, and the rest are in tests/.

import random
import ./fairbits { Limits }
import ./helpers { SmallBlock, cycled, fair_rolls }
import ./tests/session { Session }

// The most runs of symbols that are kept at the end of any block.
fn most_kept(symbols: [Int], dependence: Dependence, block_size: Int) -> Size {
  var session = Session(dependence, Options { block_size, limits: Limits.never_halt() }), most = 0
  for block in symbols.chunks(block_size) {
    session.push(block)
    most = max(most, session.extractor.history.recording?.blocks.runs.size else 0)
  }

  most
}

test "little is kept of a source that's fair, sticks or cycles within its blocks" {
  rest = each(fair_rolls(2, 5000), cycled([6], 5000), cycled([1, 2, 3], 5000))
  expect 0 < most_kept(fair_rolls(1, 600) + rest, each(Dependence.all), each(4, 256)) <= 256
}

test "at most 10,000 runs are kept of a short cycle of constant blocks" {
  expect 0 < most_kept(cycled([1, 1, 2, 2], 102_400), :independent, 2) <= 10_000
}

test "no source of constant blocks fills the memory, whether or not it cycles" (
  seed: Int,
  dependence: Dependence,
  block_size: SmallBlock,
) {
  var rng = random.new(seed), symbols = fair_rolls(seed, rng.below(100) * block_size)
  faces = [2, 3, 6, 1 << 60][rng.below(4)]
  is_cycle = rng.chance(0.5)
  for at in 0..25_000 {
    symbols.grow_by(block_size, if is_cycle { at % faces } else { rng.below(faces) })
  }

  // The recording may still have some of the rolls from before.
  expect most_kept(symbols, dependence, block_size) <= 10_000 + 256
}
