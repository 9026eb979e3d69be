// Elias's method. Independent symbols are as likely to come in one order as in any other, whatever
// their bias, so a block's rank among its own rearrangements is a perfectly fair die roll.

part proofs/ranking, proofs/ranking_twins

import big { Nat }
import ./proofs/twins { flipped }

// Where a block stands among its distinct rearrangements, which are ranked from 0 by their last
// symbol, then by the one before it, and so on.
data Standing { rank: Nat, arrangements: Nat }

// Appends the fair bits that the order of some independent symbols holds.
pub fn extract(symbols: [Int], edit bits: List<Bool>) {
  claim bits == old bits + bits_from(symbols)

  proof rank_is_in_range(symbols)
  spelling = spell(standing_of(symbols))
  proof one_spelling(spelling, rank_of(symbols), arrangements_of(symbols))
  bits.append(spelling)
}

fn standing_of(symbols: [Int]) -> Standing {
  claim result.rank.value() == rank_of(symbols)
  claim result.arrangements.value() == arrangements_of(symbols)

  // Long arithmetic is slow, so symbols are gathered in a Stretch until a word can't hold them.
  var orders = Orders.new(), stretch = Stretch {}, seen = List<Int>()
  for at, symbol in symbols {
    invariant seen.is_sorted() and is_permutation(seen, symbols[..at])
    invariant stretch.all >= 1 and stretch.alike >= 1 and stretch.before >= 0
    invariant orders.all.value() * stretch.all == all_orders(at)
    invariant orders.alike.value() * stretch.alike == orders_alike(symbols[..at])
    invariant orders.before.value() * stretch.alike + orders.all.value() * stretch.before
      == orders_before(symbols[..at])

    smaller = seen.partition_point(other => other < symbol)
    equal = seen.partition_point(other => other <= symbol) - smaller + 1
    prove smaller == count_below(symbols[..at], symbol)
        and equal == symbols[..at].count_of(symbol) + 1 by {
      sorted_counts(seen, symbols[..at], symbol, smaller, smaller + equal - 1)
    }

    seen.insert(smaller + equal - 1, symbol)

    if stretch.all.checked_mul(seen.size) is none {
      orders.extend(stretch)
      stretch = Stretch {}
    }

    stretch.before = stretch.before * equal + stretch.all * smaller
    stretch.alike *= equal
    stretch.all *= seen.size
  }

  orders.extend(stretch)
  Standing { rank: orders.distinct(orders.before), arrangements: orders.distinct(orders.all) }
}

// Counts the orders that some symbols could come in if equal ones could be told apart: all of them,
// those that look like the order that they did come in, and those that rank before it. Counting
// this way leaves all division to the end.
type Orders { all: Nat, alike: Nat, before: Nat }

// What a few more symbols do to each count in Orders.
type Stretch { all: Int = 1, alike: Int = 1, before: Int = 0 }

fn Orders.new() -> Orders { Orders { all: nat(1), alike: nat(1), before: nat(0) } }

fn Orders.extend(edit self, stretch: Stretch) {
  @before = @before.mul(nat(stretch.alike)).add(@all.mul(nat(stretch.before)))
  @alike = @alike.mul(nat(stretch.alike))
  @all = @all.mul(nat(stretch.all))
}

// How many different arrangements some of the orders make.
fn Orders.distinct(self, count: Nat) -> Nat {
  division = count.div_rem(@alike) else panic("an order always looks like itself")
  division.quotient
}

fn nat(n: Int) -> Nat { Nat.from_u64(u64(n)) }

// Turns a rank into bits. The ranks are dealt into groups whose sizes are the powers of two that
// add up to the number of arrangements, largest first, and the bits are the rank's place in its
// group. That group is the one for the highest bit in which the two numbers differ.
fn spell(standing: Standing) -> List<Bool> {
  proved require standing.rank.value() < standing.arrangements.value()
  claim spells(result, standing.rank.value(), standing.arrangements.value())

  Standing { rank, arrangements } = standing
  var width = arrangements.bit_length() - 1

  // The two numbers agree above the top bit, since the smaller has no bits there either.
  proof nothing_above(rank.value(), width + 1)
  while rank.has_bit(width) == arrangements.has_bit(width) {
    invariant width >= 0
      and above(rank.value(), width + 1) == above(arrangements.value(), width + 1)
    decreases width

    width -= 1
  }

  proof halving(rank.value(), width)
  var bits = List<Bool>()
  for at in reverse 0..width {
    invariant followed_by(above(arrangements.value(), width) - 1, bits) == above(rank.value(), at)

    bits.push(rank.has_bit(at))
  }

  bits
}
