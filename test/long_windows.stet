// Shows that a long window costs at most a few times as much as the default one.
import fairbits { Extractor, Length, Limits, Options }
import random

data Trial { bits: List<Bool>, time: Duration }

fn trial(symbols: [Int], batch: Size, window: Length) -> Trial {
  start = Clock.monotonic()
  var extractor = Extractor(:independent, Options { limits: Limits { window } })
  var bits = List<Bool>()
  for chunk in symbols.chunks(batch) {
    extractor.push(chunk, edit bits)
    extractor.finish(edit bits)
  }

  Trial { bits, time: Clock.monotonic() - start }
}

// This gives it three tries, in case the machine is busy.
fn keeps_up(symbols: [Int], batch: Size) -> Bool {
  for _ in 0..3 {
    usual = trial(symbols, batch, Limits {}.window)
    long = trial(symbols, batch, 1_000_000)
    Console.print("A finish after every {batch} took {long.time}, against {usual.time}")
    if long.time < usual.time * 5 { return long.bits == usual.bits }
  }

  false
}

fn main() -> u8 {
  var rng = random.new(1)
  readings = List.filled_by(1_000_000, _ => rng.below(1 << 24))
  if keeps_up(readings, 100) and keeps_up(readings, 300) { 0 } else { 1 }
}
