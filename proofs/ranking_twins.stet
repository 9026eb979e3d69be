// Why ranking is fair. Flipping a bit of the output gives another rank in the same group, and every
// rank belongs to just one rearrangement, which is the twin. twins.stet says what a twin is.

part of ranking

pub proof fn twins_are_fair(symbols: [Int], at: Int) {
  spec other = twin(symbols, at)
  claim is_permutation(other, symbols)
  claim bits_from(other) == flipped(bits_from(symbols), at)
  claim twin(other, at) == symbols

  rank = twin_rank(rank_of(symbols), arrangements_of(symbols), at)
  rank_is_in_range(symbols)
  twin_ranks_are_fair(rank_of(symbols), arrangements_of(symbols), at)
  every_rank_is_taken(symbols, rank)
  alike_ignores_order(other, symbols)
  prove rank_of(other) == rank and arrangements_of(other) == arrangements_of(symbols)

  back = twin(other, at)
  every_rank_is_taken(other, rank_of(symbols))

  // It has the block's own rank, which no other rearrangement has.
  if back != symbols { orders_are_apart(back, symbols) }
}

pub spec fn twin(symbols: [Int], at: Int) -> [Int] {
  rank = twin_rank(rank_of(symbols), arrangements_of(symbols), at)
  arranged(symbols, rank * orders_alike(symbols))
}

spec fn twin_rank(rank: Int, arrangements: Int, at: Int) -> Int {
  decreases arrangements

  if not has_bits(rank, arrangements) { return rank }
  is_last = at == place_in_group(rank / 2, arrangements / 2).size
  2 * twin_rank(rank / 2, arrangements / 2, at) + if is_last { 1 - rank % 2 } else { rank % 2 }
}

proof fn twin_ranks_are_fair(rank: Int, arrangements: Int, at: Int) {
  require 0 <= rank < arrangements

  spec other = twin_rank(rank, arrangements, at)
  claim 0 <= other < arrangements
  claim place_in_group(other, arrangements) == flipped(place_in_group(rank, arrangements), at)
  claim twin_rank(other, arrangements, at) == rank

  decreases arrangements

  if has_bits(rank, arrangements) { twin_ranks_are_fair(rank / 2, arrangements / 2, at) }
}

// The rearrangements cover all the orders and don't overlap, so each starts where the last ended.
proof fn every_rank_is_taken(symbols: [Int], rank: Int) {
  require 0 <= rank < arrangements_of(symbols)

  spec alike = orders_alike(symbols)
  spec other = arranged(symbols, rank * alike)
  claim is_permutation(other, symbols) and orders_before(other) == rank * alike
  claim rank_of(other) == rank

  decreases rank

  every_order_is_taken(symbols, rank * alike)
  alike_ignores_order(other, symbols)
  if rank > 0 {
    previous = arranged(symbols, (rank - 1) * alike)
    every_rank_is_taken(symbols, rank - 1)
    orders_are_apart(previous, other)
  }
}

// The rearrangement that an order looks like, if all n! orders are numbered from 0.
spec fn arranged(symbols: [Int], order: Int) -> [Int] {
  decreases symbols.size

  each = all_orders(symbols.size - 1)
  last = nth_lowest(symbols, order / each)
  at = symbols.find(last) else return []
  within = (order - each * count_below(symbols, last)) / symbols.count_of(last)
  arranged(symbols.without(at), within) + [last]
}

proof fn every_order_is_taken(symbols: [Int], order: Int) {
  require 0 <= order < all_orders(symbols.size)

  spec other = arranged(symbols, order)
  claim is_permutation(other, symbols)
  claim orders_before(other) <= order < orders_before(other) + orders_alike(other)

  decreases symbols.size

  if symbols.size > 0 {
    each = all_orders(symbols.size - 1)
    last = nth_lowest(symbols, order / each)
    below = count_below(symbols, last)
    equal = symbols.count_of(last)
    nth_lowest_is_found(symbols, order / each)
    if symbols.find(last) is some(at) {
      within = (order - each * below) / equal
      prove each * below <= order < each * (below + equal)
      rest = arranged(symbols.without(at), within)
      every_order_is_taken(symbols.without(at), within)
      below_ignores_order(rest, symbols.without(at), last)
      moved_to_the_end(symbols, at, rest)
      prove other[..other.size - 1] == rest and all_orders(rest.size) == each
      prove rest.count_of(last) + 1 == equal and count_below(rest, last) == below
      prove orders_before(other) == orders_before(rest) * equal + each * below
      prove orders_alike(other) == orders_alike(rest) * equal
    }
  }
}

proof fn moved_to_the_end(symbols: [Int], at: Int, rest: [Int]) {
  require 0 <= at < symbols.size, is_permutation(rest, symbols.without(at))
  claim is_permutation(rest + [symbols[at]], symbols)
}

spec fn nth_lowest(symbols: [Int], n: Int) -> Int { ascending(symbols).get(n) else 0 }

// This stands in for `sorted`, which can't take a proof's unlimited numbers.
spec fn ascending(symbols: [Int]) -> [Int] {
  claim is_permutation(result, symbols)
  claim every i in 0..result.size {
    every j in i..result.size { result[i] <= result[j] }
  }

  last = symbols.last() else return []
  rest = ascending(symbols[..symbols.size - 1])
  at = rest.find_where(symbol => symbol > last) else rest.size
  rest[..at] + [last] + rest[at..]
}

proof fn nth_lowest_is_found(symbols: [Int], n: Int) {
  require 0 <= n < symbols.size

  spec symbol = nth_lowest(symbols, n)
  claim count_below(symbols, symbol) <= n < count_below(symbols, symbol) + symbols.count_of(symbol)

  sorted = ascending(symbols)
  below_ignores_order(sorted, symbols, symbol)
  permutation_count_of(sorted, symbols, symbol)
  prove count_below(sorted[n..], symbol) == 0
  prove count_below(sorted[..n + 1], symbol) + sorted[..n + 1].count_of(symbol) == n + 1
}
