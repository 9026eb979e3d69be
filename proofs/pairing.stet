// What pairing gives, written as Peres defined it in 1992.

part of pairing

// The bits of a die: those of the coin that says which half of the range each symbol is in, and
// then those of each half.
pub spec fn bits_from(symbols: [Int]) -> [Bool] {
  decreases symbols.size

  lower = half(symbols, false)
  upper = half(symbols, true)
  if lower.size == symbols.size or upper.size == symbols.size { return [] }
  peres(sides(symbols, middle_of(symbols))) + bits_from(lower) + bits_from(upper)
}

spec fn half(symbols: [Int], is_upper: Bool) -> [Int] {
  claim result.size <= symbols.size

  middle = middle_of(symbols)
  if is_upper {
    symbols.filter(symbol => symbol > middle)
  } else {
    symbols.filter(symbol => symbol <= middle)
  }
}

spec fn sides(symbols: [Int], middle: Int) -> [Bool] { symbols.map(symbol => symbol > middle) }

spec fn middle_of(symbols: [Int]) -> Int { (lowest_of(symbols) + highest_of(symbols)).floor_div(2) }

spec fn lowest_of(symbols: [Int]) -> Int {
  claim symbols.size == 0 or symbols.has(result)
  claim every symbol in symbols { result <= symbol }

  last = symbols.last() else return 0
  if symbols.size == 1 { last } else { min(lowest_of(symbols[..symbols.size - 1]), last) }
}

spec fn highest_of(symbols: [Int]) -> Int {
  claim symbols.size == 0 or symbols.has(result)
  claim every symbol in symbols { result >= symbol }

  last = symbols.last() else return 0
  if symbols.size == 1 { last } else { max(highest_of(symbols[..symbols.size - 1]), last) }
}

// The bits of a coin.
spec fn peres(flips: [Bool]) -> [Bool] {
  decreases flips.size

  if flips.size < 2 { return [] }
  shown(flips, true) + peres(differences(flips)) + peres(shown(flips, false))
}

// The first flip of each unequal pair, or of each equal one.
spec fn shown(flips: [Bool], is_unequal: Bool) -> [Bool] {
  picked(firsts(flips), differences(flips), is_unequal)
}

spec fn firsts(flips: [Bool]) -> [Bool] {
  claim result.size == flips.size / 2

  range_list(0, flips.size / 2).map(at => flips[2 * at])
}

spec fn differences(flips: [Bool]) -> [Bool] {
  claim result.size == flips.size / 2

  range_list(0, flips.size / 2).map(at => flips[2 * at] != flips[2 * at + 1])
}
