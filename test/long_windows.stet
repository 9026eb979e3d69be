// Shows that a long window costs at most a few times as much as the default one, whichever calls
// come between the pushes.
import fairbits { Extractor, Length, Limits, Options }
import random

// What's done after each batch of readings.
type Habit = nothing | finish | correct | correct_and_finish

data Trial { bits: List<Bool>, time: Duration }

fn trial(symbols: [Int], batch: Size, habit: Habit, window: Length) -> Trial {
  start = Clock.monotonic()
  var extractor = Extractor(:independent, Options { limits: Limits { window } })
  var bits = List<Bool>()
  for chunk in symbols.chunks(batch) {
    extractor.push(chunk, edit bits)
    if habit is :correct | :correct_and_finish {
      // A reading that ended a block may be final.
      extractor.take_back(1) catch fairbits.TooFarBack(_) {}
    }

    if habit is :finish | :correct_and_finish { extractor.finish(edit bits) }
  }

  Trial { bits, time: Clock.monotonic() - start }
}

// This gives it three tries, in case the machine is busy.
fn keeps_up(symbols: [Int], batch: Size, habit: Habit, window: Length) -> Bool {
  for _ in 0..3 {
    usual = trial(symbols, batch, habit, Limits {}.window)
    long = trial(symbols, batch, habit, window)
    Console.print("Batches of {batch}, {habit.name}, window {window}: {long.time} for {usual.time}")
    if long.time < usual.time * 5 { return long.bits == usual.bits }
  }

  false
}

fn main() -> u8 {
  var rng = random.new(1), is_quick = true
  readings = List.filled_by(1_000_000, _ => rng.below(1 << 24))

  // The first window fills and starts again, the second gets over half full, and the last never
  // does.
  for window in [60_000, 100_001, Int.max_value()] {
    for habit in Habit.all {
      for batch in [rng.between(2, 30), rng.between(30, 255), rng.between(256, 1000)] {
        if not keeps_up(readings[..100_000], batch, habit, window) { is_quick = false }
      }
    }
  }

  if is_quick and [100, 300].all(batch => keeps_up(readings, batch, :finish, 1_000_000)) {
    0
  } else {
    1
  }
}
