// Corrects a slip after every roll of a long stream, and takes back far more than a hand would
// type.
import fairbits { Extractor, Limits, Options }
import random

// Whether it ends up as if it had only been fed `symbols`.
fn ends_right(
  take extractor: Extractor,
  take bits: List<Bool>,
  symbols: [Int],
  options: Options,
) -> Bool {
  extractor.finish(edit bits)
  expected = fairbits.extract(symbols, :independent, options)
  bits == expected.bits
    and extractor.yield == expected.yield
    and extractor.warnings() == expected.warnings
}

fn survives_many_slips(symbols: [Int]) -> Bool {
  options = Options {}
  var extractor = Extractor(:independent, options), bits = List<Bool>()
  for at, symbol in symbols {
    // A slip that ended a block would be out of reach.
    if (at + 1) % options.block_size != 0 {
      extractor.push([66], edit bits)
      extractor.take_back(1)
    }

    extractor.push([symbol], edit bits)
  }

  ends_right(extractor, bits, symbols, options)
}

fn survives_a_stuck_key(symbols: [Int]) -> Bool {
  options = Options { block_size: 65_536, limits: Limits.never_halt() }
  var extractor = Extractor(:independent, options), bits = List<Bool>()
  extractor.push(symbols + List.filled(5_000_000, 6), edit bits)
  extractor.take_back(1)
  extractor.take_back(4_999_999)
  ends_right(extractor, bits, symbols, options)
}

// Nothing is ever used, and the history fills at every 20,000th symbol.
fn survives_a_short_cycle() -> Bool {
  options = Options { block_size: 2 }
  symbols = List.filled_by(10_240_000, at => 1 + at / 2 % 2)
  var extractor = Extractor(:independent, options), bits = List<Bool>()
  for chunk in symbols.chunks(10_240) { extractor.push(chunk, edit bits) }
  extractor.push(symbols[..19_999], edit bits)
  extractor.take_back(19_999)
  extractor.yield.waiting == symbols.size
    and bits.is_empty()
    and extractor.warnings() == [:cycling(4, symbols.size)]
    and ends_right(extractor, bits, symbols, options)
}

fn main() -> u8 {
  var rng = random.new(1)
  symbols = List.filled_by(200_000, _ => rng.between(1, 6))
  slips = survives_many_slips(symbols)
  stuck_key = survives_a_stuck_key(symbols[..60_000])
  Console.print("Many slips are corrected: {slips}. A stuck key is corrected: {stuck_key}.")
  cycle = survives_a_short_cycle()
  Console.print("A short cycle is corrected: {cycle}.")
  if slips and stuck_key and cycle { 0 } else { 1 }
}
