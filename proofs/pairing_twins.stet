// Why pairing is fair. A die splits into a coin and two smaller dice, and a coin into some bits and
// two shorter runs of flips. Nothing is lost in either split, so a twin of one piece can be put
// back with the others to make a twin of the whole. twins.stet says what a twin is.

part of pairing

pub proof fn twins_are_fair(symbols: [Int], at: Int) {
  spec other = twin(symbols, at)
  claim is_permutation(other, symbols)
  claim bits_from(other) == flipped(bits_from(symbols), at)
  claim twin(other, at) == symbols

  decreases symbols.size

  lower = half(symbols, false)
  upper = half(symbols, true)
  if lower.size != symbols.size and upper.size != symbols.size {
    middle = middle_of(symbols)
    coin = sides(symbols, middle)
    lower_at = at - peres(coin).size
    upper_at = lower_at - bits_from(lower).size
    coin_twins_are_fair(coin, at)
    twins_are_fair(lower, lower_at)
    twins_are_fair(upper, upper_at)
    die_comes_apart(symbols, coin_twin(coin, at), twin(lower, lower_at), twin(upper, upper_at))
    halves_are_picked(symbols, middle)
    merging_undoes_picking(symbols, coin)
    flipped_join(peres(coin), bits_from(lower), at)
    flipped_join(peres(coin) + bits_from(lower), bits_from(upper), at)
  }
}

pub spec fn twin(symbols: [Int], at: Int) -> [Int] {
  decreases symbols.size

  lower = half(symbols, false)
  upper = half(symbols, true)
  if lower.size == symbols.size or upper.size == symbols.size { return symbols }
  coin = sides(symbols, middle_of(symbols))
  lower_at = at - peres(coin).size
  upper_at = lower_at - bits_from(lower).size
  merged(coin_twin(coin, at), twin(upper, upper_at), twin(lower, lower_at))
}

// Rearranged pieces of a die merge into a rearrangement of it, which splits into those pieces.
proof fn die_comes_apart(symbols: [Int], coin: [Bool], lower: [Int], upper: [Int]) {
  require is_permutation(coin, sides(symbols, middle_of(symbols)))
  require is_permutation(lower, half(symbols, false)), is_permutation(upper, half(symbols, true))

  spec other = merged(coin, upper, lower)
  claim is_permutation(other, symbols) and other.size == symbols.size
  claim sides(other, middle_of(other)) == coin
  claim half(other, false) == lower and half(other, true) == upper

  middle = middle_of(symbols)
  halves_are_picked(symbols, middle)
  picking_undoes_merging(coin, upper, lower)
  picking_loses_nothing(other, coin)
  middle_ignores_order(other, symbols)
  prove every symbol in lower { symbol <= middle }
  prove every symbol in upper { symbol > middle }
  marks_are_sides(other, coin, middle)
  halves_are_picked(other, middle)
}

proof fn middle_ignores_order(a: [Int], b: [Int]) {
  require is_permutation(a, b)
  claim middle_of(a) == middle_of(b)
}

proof fn halves_are_picked(symbols: [Int], middle: Int) {
  claim symbols.filter(symbol => symbol > middle) == picked(symbols, sides(symbols, middle), true)
  claim symbols.filter(symbol => symbol <= middle) == picked(symbols, sides(symbols, middle), false)

  if symbols.size > 0 { halves_are_picked(symbols[..symbols.size - 1], middle) }
}

proof fn marks_are_sides(symbols: [Int], marks: [Bool], middle: Int) {
  require symbols.size == marks.size
  require every symbol in picked(symbols, marks, true) { symbol > middle }
  require every symbol in picked(symbols, marks, false) { symbol <= middle }
  claim sides(symbols, middle) == marks

  if symbols.size > 0 {
    marks_are_sides(symbols[..symbols.size - 1], marks[..marks.size - 1], middle)
  }
}

proof fn coin_twins_are_fair(flips: [Bool], at: Int) {
  spec other = coin_twin(flips, at)
  claim is_permutation(other, flips)
  claim peres(other) == flipped(peres(flips), at)
  claim coin_twin(other, at) == flips

  decreases flips.size

  if flips.size >= 2 {
    bits = shown(flips, true)
    unequal = differences(flips)
    doubles = shown(flips, false)
    unequal_at = at - bits.size
    doubles_at = unequal_at - peres(unequal).size
    coin_twins_are_fair(unequal, unequal_at)
    coin_twins_are_fair(doubles, doubles_at)
    coin_comes_apart(
      flips,
      flipped(bits, at),
      coin_twin(unequal, unequal_at),
      coin_twin(doubles, doubles_at),
    )
    coin_goes_together(flips, other)
    prove flipped(flipped(bits, at), at) == bits
  }
}

spec fn coin_twin(flips: [Bool], at: Int) -> [Bool] {
  decreases flips.size

  if flips.size < 2 { return flips }
  unequal_at = at - shown(flips, true).size
  doubles_at = unequal_at - peres(differences(flips)).size
  unpaired(
    flips,
    flipped(shown(flips, true), at),
    coin_twin(differences(flips), unequal_at),
    coin_twin(shown(flips, false), doubles_at),
  )
}

// The flips that split into these pieces. An odd flip at the end is kept from `flips`.
spec fn unpaired(flips: [Bool], bits: [Bool], unequal: [Bool], doubles: [Bool]) -> [Bool] {
  starts = merged(unequal, bits, doubles)
  range_list(0, flips.size).map(at => {
    pair = at / 2
    if pair >= starts.size or pair >= unequal.size {
      flips[at]
    } else if at % 2 == 0 {
      starts[pair]
    } else {
      starts[pair] != unequal[pair]
    }
  })
}

// The bits can be anything, since an unequal pair has one flip of each kind either way round.
proof fn coin_comes_apart(flips: [Bool], bits: [Bool], unequal: [Bool], doubles: [Bool]) {
  require bits.size == shown(flips, true).size
  require is_permutation(unequal, differences(flips)), is_permutation(doubles, shown(flips, false))

  spec other = unpaired(flips, bits, unequal, doubles)
  claim other.size == flips.size and (flips.size % 2 == 0 or other.last() == flips.last())
  claim differences(other) == unequal
  claim shown(other, true) == bits and shown(other, false) == doubles
  claim is_permutation(other, flips)

  permutation_count_of(unequal, differences(flips), true)
  permutation_count_of(unequal, differences(flips), false)
  permutation_count_of(doubles, shown(flips, false), true)
  permutation_count_of(doubles, shown(flips, false), false)
  picking_undoes_merging(unequal, bits, doubles)
  prove differences(other) == unequal and firsts(other) == merged(unequal, bits, doubles)
  pairs_are_counted(flips, true)
  pairs_are_counted(flips, false)
  pairs_are_counted(other, true)
  pairs_are_counted(other, false)
}

proof fn coin_goes_together(flips: [Bool], other: [Bool]) {
  require other.size == flips.size, flips.size % 2 == 0 or other.last() == flips.last()
  claim unpaired(other, shown(flips, true), differences(flips), shown(flips, false)) == flips

  merging_undoes_picking(firsts(flips), differences(flips))
}

proof fn pairs_are_counted(flips: [Bool], side: Bool) {
  claim flips.count_of(side)
    == shown(flips, true).size
      + 2 * shown(flips, false).count_of(side)
      + Int(flips.size % 2 == 1 and flips.last() == side)
  decreases flips.size

  if flips.size > 0 {
    pairs = flips.size / 2
    rest = flips[..flips.size - 2 + flips.size % 2]
    pairs_are_counted(rest, side)
    prove firsts(rest) == firsts(flips)[..rest.size / 2]
    prove differences(rest) == differences(flips)[..rest.size / 2]
  }
}
