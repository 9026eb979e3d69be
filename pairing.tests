import ./helpers { all_inputs, digits, is_fair, rolls, spelled, symbol_counts }

fn bits_of(symbols: [Int]) -> List<Bool> {
  var bits = List<Bool>()
  extract(symbols, edit bits)
  bits
}

fn paired(text: Str) -> Text { spelled(bits_of(digits(text))) }

test paired {
  ""     => ""
  "7777" => ""
  "01"   => "0"
  "10"   => "1"
  "001"  => ""

  // Von Neumann would get one bit from the first of these, and none from the second.
  "0100" => "01"
  "1100" => "1"

  // The halves of the die pair up as 01 10, and then the lower gives 10 and the upper 23.
  "1230" => "0110"
}

test "every short block is paired fairly" {
  (faces, length) = each((2, 2), (2, 7), (2, 12), (3, 7), (6, 4))
  expect is_fair(all_inputs(faces, length), symbol_counts, bits_of)
}

test "symbols from the ends of the range are paired fairly" {
  faces = [Int.min_value(), -1, Int.max_value() - 1, Int.max_value()]
  inputs = all_inputs(4, 5).map(input => input.map(face => faces[face]))
  expect is_fair(inputs, symbol_counts, bits_of)
}

// The definition in Peres's paper of 1992.
fn plain_peres(flips: [Bool]) -> List<Bool> {
  if flips.size < 2 { return [] }
  pairs = List.filled_by(flips.size / 2, at => (flips[2 * at], flips[2 * at + 1]))
  unequal = pairs.filter(((a, b)) => a != b).map(((a, _)) => a)
  equal = pairs.filter(((a, b)) => a == b).map(((a, _)) => a)
  unequal + plain_peres(pairs.map(((a, b)) => a != b)) + plain_peres(equal)
}

test "a coin gives what Peres's definition does" (seed: Int, count: u8, heads: u8) {
  flips = rolls(seed, [64.0, F64(heads)], 5 * Int(count))
  expect bits_of(flips) == plain_peres(flips.map(flip => flip == 1))
}

test "a die of four faces gives what its three coins do" (seed: Int) {
  symbols = rolls(seed, [4.0, 1.0, 2.0, 3.0], 500)
  expect bits_of(symbols)
    == plain_peres(symbols.map(face => face >= 2))
      + plain_peres(symbols.filter(face => face < 2).map(face => face == 1))
      + plain_peres(symbols.filter(face => face >= 2).map(face => face == 3))
}
