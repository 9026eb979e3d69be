// What an extractor keeps for taking back. Only these tests need its private fields.

import random
import ./fairbits { Limits }
import ./helpers { SmallBlock, cycled, fair_rolls, texts }

test "what's kept for taking back doesn't grow, even if the source sticks or cycles" {
  rest = each(fair_rolls(2, 5000), cycled([6], 5000), cycled([1, 2, 3], 5000))
  options = Options { block_size: each(4, 256), limits: Limits.never_halt() }
  var extractor = Extractor(each(Dependence.all), options), bits = List<Bool>()
  extractor.push(fair_rolls(1, 600) + rest, edit bits)
  expect extractor.history.recording is some(kept) and kept.blocks.runs.size <= 256
}

// How many runs of symbols it keeps for taking back.
fn Extractor.kept(self) -> Size { @history.recording?.blocks.runs.size else 0 }

test "a short cycle of constant blocks doesn't fill the memory" {
  var extractor = Extractor(:independent, Options { block_size: 2 }), bits = List<Bool>()
  for _ in 0..10 {
    extractor.push(cycled([1, 1, 2, 2], 10_240), edit bits)
    expect extractor.kept() <= 10_000
  }

  expect extractor.yield == Yield { fed: 102_400, waiting: 102_400 }
  expect texts(extractor.warnings()) == ["the source repeated a cycle of 4 for 102400 symbols"]
}

test "no source of constant blocks fills the memory, whether or not it cycles" (
  seed: Int,
  dependence: Dependence,
  block_size: SmallBlock,
) {
  var rng = random.new(seed), bits = List<Bool>()
  var extractor = Extractor(dependence, Options { block_size, limits: Limits.never_halt() })
  extractor.push(fair_rolls(seed, rng.below(100) * block_size), edit bits)

  faces = [2, 3, 6, 1 << 60][rng.below(4)]
  is_cycle = rng.chance(0.5)
  for at in 0..25_000 {
    symbol = if is_cycle { at % faces } else { rng.below(faces) }
    extractor.push(List.filled(block_size, symbol), edit bits)

    // The checkpoint may still have some of the rolls from before.
    expect extractor.kept() <= 10_000 + 256
  }
}
