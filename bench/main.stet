// Prints the yield and the speed of each method, on fair dice of several sizes.
import fairbits { BlockSize, Dependence, Method, Options }
import random

fn measure(faces: Int, block_size: BlockSize) {
  var rng = random.new(1)
  symbols = List.filled_by(1 << 20, _ => rng.below(faces))
  for dependence in Dependence.all {
    for method in Method.all {
      start = Clock.monotonic()
      found = fairbits.extract(symbols, dependence, Options { method, block_size })
      nanoseconds = (Clock.monotonic() - start).micros() * 1000 / symbols.size
      rate = F64(found.bits.size) / F64(symbols.size)
      Console.print(
        "{faces} faces, blocks of {block_size}, {dependence.name}, {method.name}: "
          + "{rate.to_fixed(2)} bits and {nanoseconds} ns a symbol"
      )
    }
  }
}

fn main() {
  for faces in [2, 6, 256] {
    for block_size in [256, 4096, 65_536] { measure(faces, block_size) }
  }
}
