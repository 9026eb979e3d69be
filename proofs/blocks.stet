// What a block gives.

part of blocks

pub spec fn bits_from(block: [Int], dependence: Dependence, method: Method) -> [Bool] {
  match dependence {
    :independent => order_bits(block, method)
    :markov => follower_bits(block, leaders_of(block), method)
  }
}

spec fn order_bits(symbols: [Int], method: Method) -> [Bool] {
  match method {
    :rank => ranking.bits_from(symbols)
    :peres => pairing.bits_from(symbols)
  }
}

spec fn follower_bits(block: [Int], leaders: [Int], method: Method) -> [Bool] {
  last = leaders.last() else return []
  follower_bits(block, leaders[..leaders.size - 1], method)
    + order_bits(free_of(block, last), method)
}

spec fn free_of(block: [Int], leader: Int) -> [Int] {
  all = followers_of(block, leader)
  if block.last() == leader or all.size == 0 { all } else { all[..all.size - 1] }
}

pub proof fn constant_gives_nothing(block: [Int], dependence: Dependence, method: Method) {
  require every symbol in block { symbol == block[0] }
  claim bits_from(block, dependence, method).size == 0

  // If there were a bit, the block would have a twin that's different, and it has none.
  twins_are_fair(block, dependence, method, 0)
  prove twin(block, dependence, method, 0) == block
}
