// Shows that a long window costs at most a few times as much as the default one, whichever calls
// come between the pushes.
import fairbits { Extractor, Length, Limits, Options }
import random
import ./timing { passes_once, time_of }

// What's done after each batch of readings.
type Habit = nothing | finish | correct | correct_and_finish

fn feed(symbols: [Int], batch: Size, habit: Habit, window: Length, edit bits: List<Bool>) {
  var extractor = Extractor(:independent, Options { limits: Limits { window } })
  for chunk in symbols.chunks(batch) {
    extractor.push(chunk, edit bits)
    if habit is :correct | :correct_and_finish {
      // A reading that ended a block may be out of reach.
      extractor.take_back(1) catch fairbits.TooFarBack(_) {}
    }

    if habit is :finish | :correct_and_finish { extractor.finish(edit bits) }
  }
}

fn keeps_up(symbols: [Int], batch: Size, habit: Habit, window: Length) -> Bool {
  var is_same = true
  is_quick = passes_once(() => {
    var usual_bits = List<Bool>(), long_bits = List<Bool>()
    usual = time_of(() => feed(symbols, batch, habit, Limits {}.window, edit usual_bits))
    long = time_of(() => feed(symbols, batch, habit, window, edit long_bits))
    Console.print("Batches of {batch}, {habit.name}, window {window}: {long} for {usual}")
    if long_bits != usual_bits { is_same = false }
    long < usual * 5
  })

  is_quick and is_same
}

fn main() -> u8 {
  var rng = random.new(1), is_quick = true
  readings = List.filled_by(1_000_000, _ => rng.below(1 << 24))

  // The first window fills and starts again, the second gets over half full, and the last never
  // does.
  for window in [60_000, 100_001, Int.max_value()] {
    for habit in Habit.all {
      for batch in [rng.between(2, 30), rng.between(30, 255), rng.between(256, 1000)] {
        if not keeps_up(readings[..100_000], batch, habit, window) { is_quick = false }
      }
    }
  }

  if is_quick and [100, 300].all(batch => keeps_up(readings, batch, :finish, 1_000_000)) {
    0
  } else {
    1
  }
}
