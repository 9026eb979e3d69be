import ./helpers { all_inputs, digits, is_fair, rolls, spelled, step_counts, symbol_counts }

test "blocks of two are von Neumann's method" {
  options = Options { method: each(Method.all), block_size: 2 }
  bits = extract(digits("01110010011"), :independent, options).bits
  expect spelled(bits) == if options.method == :peres { "010" } else { "101" }
}

test "the figures follow the symbols" {
  var extractor = Extractor(:independent, Options { block_size: 4 }), bits = List<Bool>()
  extractor.push(digits("011"), edit bits)
  expect extractor.yield == Yield { fed: 3, waiting: 3 }
  expect extractor.yield.bits_per_symbol() is none

  extractor.push(digits("0100101"), edit bits)
  expect extractor.yield == Yield { fed: 10, used: 8, waiting: 2, bits: 4 }

  extractor.finish(edit bits)
  expect spelled(bits) == "10111"
  expect extractor.yield == Yield { fed: 10, used: 10, bits: 5 }
  expect extractor.yield.bits_per_symbol() == 0.5
}

fn class_of(input: [Int], dependence: Dependence) -> List<Int> {
  match dependence {
    :independent => symbol_counts(input)
    :markov => step_counts(input)
  }
}

test "a stream of several blocks is fair" {
  dependence = each(Dependence.all)
  (faces, length, block_size) = each((2, 11, 4), (3, 8, 4))
  options = Options { method: each(Method.all), block_size }
  expect is_fair(
    all_inputs(faces, length),
    input => class_of(input, dependence),
    input => extract(input, dependence, options).bits,
  )
}

type Face = Int where 0 <= it <= 2
type SmallBlock = Int where 2 <= it <= 9

test "chunks don't change the output" (
  chunks: List<List<Face>>,
  dependence: Dependence,
  method: Method,
  block_size: SmallBlock,
) {
  options = Options { method, block_size }
  var chunked = Extractor(dependence, options), bits = List<Bool>(), whole = List<Int>()
  for chunk in chunks {
    symbols = chunk.map(face => Int(face))
    chunked.push(symbols, edit bits)
    whole.extend(symbols)
  }

  chunked.finish(edit bits)
  expect Extraction { bits, yield: chunked.yield } == extract(whole, dependence, options)
}

test "a constant source gives no bits" (
  symbol: Int,
  count: u8,
  dependence: Dependence,
  options: Options,
) {
  expect extract(List.filled(count, symbol), dependence, options).bits.is_empty()
}

test "a loaded die gives most of its entropy, and no more" {
  // This die has 2.161 bits a roll.
  symbols = rolls(1, [5.0, 1.0, 1.0, 1.0, 1.0, 1.0], 10_240)
  (dependence, method, least) = each(
    (Dependence.independent, Method.rank, 2.0),
    (:independent, :peres, 1.6),
    (:markov, :rank, 1.7),
    (:markov, :peres, 1.2),
  )

  rate = extract(symbols, dependence, Options { method }).yield.bits_per_symbol()
  expect rate is some(found) and least < found < 2.161
}
