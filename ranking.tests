import ./helpers { all_inputs, digits, is_fair, rolls, spelled, symbol_counts }

fn bits_of(symbols: [Int]) -> List<Bool> {
  var bits = List<Bool>()
  extract(symbols, edit bits)
  bits
}

fn ranked(text: Str) -> Text { spelled(bits_of(digits(text))) }

test ranked {
  ""     => ""
  "7777" => ""

  // Six arrangements make a group of four and a group of two.
  "1100" => "00"
  "1010" => "01"
  "0110" => "10"
  "1001" => "11"
  "0101" => "0"
  "0011" => "1"

  // Of three arrangements, the last is left over.
  "100"  => "0"
  "010"  => "1"
  "001"  => ""
}

test "every short block is ranked fairly" {
  (faces, length) = each((2, 2), (2, 7), (2, 12), (3, 7), (6, 4))
  expect is_fair(all_inputs(faces, length), symbol_counts, bits_of)
}

fn factorial(n: Int) -> Nat {
  var product = Nat.from_u64(1)
  for factor in 1..=n { product = product.mul(Nat.from_u64(u64(factor))) }
  product
}

fn multinomial(symbols: [Int]) -> Nat {
  var count = factorial(symbols.size)
  for symbol in Set.of(symbols) {
    division =
      count.div_rem(factorial(symbols.count(other => other == symbol))) else panic("0! is 1")
    count = division.quotient
  }

  count
}

// The textbook rank: at each position, count the arrangements that have a smaller symbol there and
// agree from there on.
fn plain_rank(symbols: [Int]) -> Nat {
  var rank = Nat.zero()
  for at, symbol in symbols {
    for smaller in Set.of(symbols[..at].filter(other => other < symbol)) {
      var rest = copy symbols[..at + 1]
      rest.remove(rest.find(smaller) else panic("it came from there"))
      rank = rank.add(multinomial(rest))
    }
  }

  rank
}

fn plain_standing(symbols: [Int]) -> Standing {
  Standing { rank: plain_rank(symbols), arrangements: multinomial(symbols) }
}

test "any symbols get the textbook rank" (symbols: List<Int>) {
  expect standing_of(symbols) == plain_standing(symbols)
}

test "a block that takes many words gets the textbook rank" {
  symbols = rolls(each(1, 2), [5.0, 1.0, 1.0, 3.0], each(20, 21, 22, 150))
  expect standing_of(symbols) == plain_standing(symbols)
}

test "a large rank is spelled as its place in its group" {
  group = Nat.from_u64(1).shl(64)
  arrangements = group.shl(66).add(group).add(nat(1))

  expect spelled(spell(Standing { rank: nat(5), arrangements })) == "0".repeat(127) + "101"

  second_group = group.shl(66)
  expect spelled(spell(Standing { rank: second_group.add(nat(6)), arrangements }))
    == "0".repeat(61) + "110"
  expect spell(Standing { rank: second_group.add(group), arrangements }).is_empty()
}
