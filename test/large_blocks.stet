// The proofs cover the calls that return. This shows that they do return on the largest blocks that
// README.md lists, and on the symbols that make the pairing of a die recurse deepest.
import fairbits { Dependence, Method, Options }
import random

const block_size = 65_536

fn is_extracted(name: Str, symbols: [Int], dependence: Dependence, method: Method) -> Bool {
  found = fairbits.extract(symbols, dependence, Options { method, block_size })
  ones = found.bits.count(bit => bit)
  Console.print("{name}, {dependence.name}, {method.name}: {ones} ones in {found.bits.size} bits")

  // Both sources have well over a bit a symbol. The ones may be off by six standard deviations.
  found.yield.used == symbols.size
    and found.bits.size > symbols.size
    and (2 * ones - found.bits.size).abs() <= 6 * found.bits.size.isqrt()
}

fn main() -> u8 {
  var rng = random.new(1), is_sound = true
  count = block_size + 1000
  loaded = List.filled_by(count, _ => min(rng.between(1, 10), 6))

  var faces: List<Int> = [Int.min_value(), 0, Int.max_value()]
  for power in 0..63 { faces.push(1 << power) }
  spread = List.filled_by(count, _ => faces[rng.below(faces.size)])

  for dependence in Dependence.all {
    for method in Method.all {
      if not is_extracted("a loaded die", loaded, dependence, method) { is_sound = false }
      if not is_extracted("powers of two", spread, dependence, method) { is_sound = false }
    }
  }

  if is_sound { 0 } else { 1 }
}
