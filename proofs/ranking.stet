// What ranking gives. A block has n! / (c1! c2! …) rearrangements, where each c counts one symbol.
// Writing that number as a sum of powers of two leaves room for exactly that many outputs, if a
// power 2^k stands for all the outputs of k bits. `bits_from` says which of them a block gets,
// and `twins_are_fair`, in ranking_twins.stet, is the law that this is fair.

part of ranking

pub spec fn bits_from(symbols: [Int]) -> [Bool] {
  place_in_group(rank_of(symbols), arrangements_of(symbols))
}

// The bits of a rank that come after the highest one in which it differs from `arrangements`.
spec fn place_in_group(rank: Int, arrangements: Int) -> [Bool] {
  decreases arrangements

  if not has_bits(rank, arrangements) { return [] }
  place_in_group(rank / 2, arrangements / 2) + [rank % 2 == 1]
}

spec fn has_bits(rank: Int, arrangements: Int) -> Bool { rank >= 0 and rank / 2 < arrangements / 2 }

// n! / (c1! c2! …)
spec fn arrangements_of(symbols: [Int]) -> Int { all_orders(symbols.size) / orders_alike(symbols) }

spec fn rank_of(symbols: [Int]) -> Int { orders_before(symbols) / orders_alike(symbols) }

// n!
spec fn all_orders(n: Int) -> Int {
  claim result >= 1

  if n <= 0 { 1 } else { all_orders(n - 1) * n }
}

// c1! c2! …
spec fn orders_alike(symbols: [Int]) -> Int {
  claim result >= 1

  last = symbols.last() else return 1
  rest = symbols[..symbols.size - 1]
  orders_alike(rest) * (rest.count_of(last) + 1)
}

spec fn orders_before(symbols: [Int]) -> Int {
  claim result >= 0

  last = symbols.last() else return 0
  rest = symbols[..symbols.size - 1]
  orders_before(rest) * (rest.count_of(last) + 1) + all_orders(rest.size) * count_below(rest, last)
}

spec fn count_below(symbols: [Int], limit: Int) -> Int { symbols.count(symbol => symbol < limit) }

// Whether `bits` are a rank's place in one of the groups that `arrangements` splits into.
spec fn spells(bits: [Bool], rank: Int, arrangements: Int) -> Bool {
  group = above(arrangements, bits.size)
  group % 2 == 1 and followed_by(group - 1, bits) == rank
}

// A number without its lowest `count` bits.
spec fn above(n: Int, count: Int) -> Int { n / big.power(2, count) }

// A number with more bits written after it.
spec fn followed_by(n: Int, bits: [Bool]) -> Int {
  claim n < 0 or result >= 0

  last = bits.last() else return n
  2 * followed_by(n, bits[..bits.size - 1]) + Int(last)
}

proof fn one_spelling(bits: [Bool], rank: Int, arrangements: Int) {
  require arrangements >= 0, spells(bits, rank, arrangements)
  claim 0 <= rank < arrangements and bits == place_in_group(rank, arrangements)

  if bits.size > 0 {
    one_spelling(bits[..bits.size - 1], rank / 2, arrangements / 2)
  }
}

proof fn halving(n: Int, count: Int) {
  require n >= 0, count >= 0
  claim above(n, count) >= 0 and above(n, count + 1) == above(n, count) / 2
}

proof fn nothing_above(n: Int, count: Int) {
  require n >= 0, count >= 0
  claim if n < big.power(2, count) { above(n, count) == 0 }
}

proof fn sorted_counts(seen: [Int], symbols: [Int], symbol: Int, from: Int, to: Int) {
  require is_permutation(seen, symbols), 0 <= from <= to <= seen.size
  require every i, other in seen {
    (other < symbol) == (i < from) and (other <= symbol) == (i < to)
  }

  claim count_below(symbols, symbol) == from and symbols.count_of(symbol) == to - from

  permutation_count_of(seen, symbols, symbol)
  below_ignores_order(seen, symbols, symbol)
  prove seen == seen[..from] + seen[from..to] + seen[to..]
  prove count_below(seen, symbol) == from
  prove seen.count_of(symbol) == to - from
}

proof fn below_ignores_order(a: [Int], b: [Int], limit: Int) {
  require is_permutation(a, b)
  claim count_below(a, limit) == count_below(b, limit)
}

// The symbols up to and including one are among those below any larger limit.
proof fn below_grows(symbols: [Int], symbol: Int, limit: Int) {
  claim count_below(symbols, symbol) + symbols.count_of(symbol) <= symbols.size
  claim if symbol < limit {
    count_below(symbols, symbol) + symbols.count_of(symbol) <= count_below(symbols, limit)
  }
}

// The orders that look like a block lie among those that end in its last symbol.
proof fn orders_end_alike(symbols: [Int]) {
  claim orders_before(symbols) + orders_alike(symbols) <= all_orders(symbols.size)
  claim if symbols.last() is some(last) {
    each = all_orders(symbols.size - 1)
    each * count_below(symbols, last) <= orders_before(symbols)
      and orders_before(symbols) + orders_alike(symbols)
        <= each * (count_below(symbols, last) + symbols.count_of(last))
  }

  if symbols.last() is some(last) {
    rest = symbols[..symbols.size - 1]
    orders_end_alike(rest)
    below_grows(symbols, last, last)
    prove count_below(symbols, last) == count_below(rest, last)
    prove symbols.count_of(last) == rest.count_of(last) + 1
  }
}

proof fn scaled(a: Int, b: Int, factor: Int) {
  require factor >= 0
  claim if a <= b { a * factor <= b * factor }
}

proof fn rank_is_in_range(symbols: [Int]) {
  claim 0 <= rank_of(symbols) < arrangements_of(symbols)

  orders_end_alike(symbols)
}

proof fn alike_without(symbols: [Int], at: Int) {
  require 0 <= at < symbols.size
  claim orders_alike(symbols) == orders_alike(symbols.without(at)) * symbols.count_of(symbols[at])

  rest = symbols[..symbols.size - 1]
  last = symbols[symbols.size - 1]
  if at < rest.size {
    alike_without(rest, at)
    prove rest.without(at).count_of(last) == rest.count_of(last) - Int(last == rest[at])
    prove orders_alike(symbols.without(at))
      == orders_alike(rest.without(at)) * (rest.without(at).count_of(last) + 1)
  }
}

proof fn alike_ignores_order(a: [Int], b: [Int]) {
  require is_permutation(a, b)
  claim orders_alike(a) == orders_alike(b)

  if a.last() is some(last) {
    rest = a[..a.size - 1]
    permutation_count_of(a, b, last)
    if b.find(last) is some(at) {
      alike_without(b, at)
      alike_ignores_order(rest, b.without(at))
    }
  }
}

// No order looks like two different arrangements.
proof fn orders_are_apart(a: [Int], b: [Int]) {
  require is_permutation(a, b), a != b
  claim orders_before(a) + orders_alike(a) <= orders_before(b)
    or orders_before(b) + orders_alike(b) <= orders_before(a)

  if a.last() is some(x) and b.last() is some(y) {
    a_rest = a[..a.size - 1]
    b_rest = b[..b.size - 1]
    if x == y {
      orders_are_apart(a_rest, b_rest)

      // The shared last symbol scales and shifts both blocks' counts by the same amounts.
      permutation_count_of(a_rest, b_rest, x)  // The scale.
      below_ignores_order(a_rest, b_rest, x)   // The shift.
      scaled(
        orders_before(a_rest) + orders_alike(a_rest),
        orders_before(b_rest),
        a_rest.count_of(x) + 1,
      )
      scaled(
        orders_before(b_rest) + orders_alike(b_rest),
        orders_before(a_rest),
        a_rest.count_of(x) + 1,
      )
    } else if x < y {
      // The block with the smaller last symbol comes first.
      last_symbol_decides(a, b)
    } else {
      last_symbol_decides(b, a)
    }
  }
}

proof fn last_symbol_decides(a: [Int], b: [Int]) {
  require is_permutation(a, b), a.size == b.size, a.size > 0, a[a.size - 1] < b[b.size - 1]
  claim orders_before(a) + orders_alike(a) <= orders_before(b)

  x = a[a.size - 1]
  y = b[b.size - 1]
  orders_end_alike(a)
  orders_end_alike(b)
  below_grows(a, x, y)
  below_ignores_order(a, b, y)
}
