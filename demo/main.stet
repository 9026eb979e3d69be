// Rolls a loaded die for fair bits, until the die gets stuck. Then frees it and carries on.
import fairbits { Extractor }
import random

// This stands in for a real source. Half of its rolls are sixes.
fn roll(edit rng: random.Rng, count: Size) -> List<Int> {
  List.filled_by(count, _ => min(rng.between(1, 10), 6))
}

fn main() {
  var rng = random.new(2027)
  var extractor = Extractor(:independent), bits = List<Bool>()

  for _ in 0..100 { extractor.push(roll(edit rng, 100), edit bits) }
  Console.print("A loaded die gave {bits.size} bits, and {bits.count(bit => bit)} are ones.")

  extractor.push(List.filled(1000, 6), edit bits) catch halted {
    Console.print("Then {halted}.")
    for warning in extractor.warnings() { Console.print("Warning: {warning}.") }
    extractor.reset()
  }

  extractor.push(roll(edit rng, 1000), edit bits)
  extractor.finish(edit bits)

  totals = extractor.yield
  Console.print("Of {totals.fed} rolls, {totals.used} were used and {totals.discarded} discarded.")
  if totals.bits_per_symbol() is some(rate) {
    Console.print(
      "That made {fairbits.take_bytes(edit bits).size} bytes, at {rate.to_fixed(2)} bits a roll."
    )
  }
}
