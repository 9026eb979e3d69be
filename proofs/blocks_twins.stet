// Why a block is fair. Under `:markov`, its twin is the walk that takes each symbol's free
// followers in their twin's order. twins.stet says what a twin is.

part of blocks

// Whether every source of the declared kind is exactly as likely to show `a` as `b`. An independent
// source's odds are a product over the symbols, and a Markov source's over the first and the steps.
pub spec fn is_as_likely(a: [Int], b: [Int], dependence: Dependence) -> Bool {
  match dependence {
    :independent => is_permutation(a, b)
    :markov => a.first() == b.first() and is_permutation(steps_of(a), steps_of(b))
  }
}

// Whether `a` can also take the place of `b` within a longer input.
pub spec fn can_stand_in(a: [Int], b: [Int], dependence: Dependence) -> Bool {
  is_as_likely(a, b, dependence)
    and a.size == b.size
    and is_permutation(a, b)
    and (dependence == :independent or a.last() == b.last())
}

pub proof fn twins_are_fair(block: [Int], dependence: Dependence, method: Method, at: Int) {
  spec other = twin(block, dependence, method, at)
  claim can_stand_in(other, block, dependence)
  claim bits_from(other, dependence, method) == flipped(bits_from(block, dependence, method), at)
  claim twin(other, dependence, method, at) == block

  if dependence == :independent {
    order_twins_are_fair(block, method, at)
  } else if block.size > 0 {
    leaders = leaders_of(block)
    back = walk_twin(other, method, at)
    twin_is_walked(block, method, at)
    twin_is_walked(other, method, at)
    followers_are_fair(block, other, leaders, method, at)
    prove every symbol in block { followers_of(block, symbol) == followers_of(back, symbol) } by {
      walks.leaders_have_followers(block, symbol)
      walks.leaders_have_followers(back, symbol)
      if leaders.find(symbol) is some(i) {
        prove followers_of(block, leaders[i]) == followers_of(back, leaders[i])
      }
    }

    walks.followers_decide(block, back)
  }
}

pub spec fn twin(block: [Int], dependence: Dependence, method: Method, at: Int) -> [Int] {
  match dependence {
    :independent => order_twin(block, method, at)
    :markov => walk_twin(block, method, at)
  }
}

spec fn order_twin(symbols: [Int], method: Method, at: Int) -> [Int] {
  opaque
  match method {
    :rank => ranking.twin(symbols, at)
    :peres => pairing.twin(symbols, at)
  }
}

proof fn order_twins_are_fair(symbols: [Int], method: Method, at: Int) {
  spec other = order_twin(symbols, method, at)
  claim is_permutation(other, symbols) and other.size == symbols.size
  claim order_bits(other, method) == flipped(order_bits(symbols, method), at)
  claim order_twin(other, method, at) == symbols

  match method {
    :rank => ranking.twins_are_fair(symbols, at)
    :peres => pairing.twins_are_fair(symbols, at)
  }
}

spec fn walk_twin(block: [Int], method: Method, at: Int) -> [Int] {
  first = block.first() else return []
  walks.walk(first, twin_plan(block, leaders_of(block), method, at))
}

// The block's steps, with those that leave each of `leaders` put in their twin's order.
spec fn twin_plan(block: [Int], leaders: [Int], method: Method, at: Int) -> [Step] {
  last = leaders.last() else return steps_of(block)
  rest = leaders[..leaders.size - 1]
  followers = twin_followers(block, last, method, at - follower_bits(block, rest, method).size)
  walks.redirected(twin_plan(block, rest, method, at), last, followers)
}

spec fn twin_followers(block: [Int], leader: Int, method: Method, at: Int) -> [Int] {
  free = free_of(block, leader)
  order_twin(free, method, at) + followers_of(block, leader)[free.size..]
}

// Whether some steps leave each of `leaders` as the block's twin should.
spec fn is_twin_order(
  steps: [Step],
  block: [Int],
  leaders: [Int],
  method: Method,
  at: Int,
) -> Bool {
  every i, leader in leaders {
    leaving(steps, leader)
      == twin_followers(block, leader, method, at - follower_bits(block, leaders[..i], method).size)
  }
}

proof fn plan_is_sound(block: [Int], leaders: [Int], method: Method, at: Int, symbol: Int) {
  require walks.is_rising(leaders)

  spec plan = twin_plan(block, leaders, method, at)
  claim leaders.has(symbol) or leaving(plan, symbol) == followers_of(block, symbol)
  claim block.last() == symbol or leaving(plan, symbol).last() == followers_of(block, symbol).last()
  claim every i, leader in leaders {
    leader != symbol
      or leaving(plan, symbol) == twin_followers(
        block,
        symbol,
        method,
        at - follower_bits(block, leaders[..i], method).size,
      )
  }

  if leaders.last() is some(last) {
    rest = leaders[..leaders.size - 1]
    last_at = at - follower_bits(block, rest, method).size
    plan_is_sound(block, rest, method, at, symbol)
    order_twins_are_fair(free_of(block, last), method, last_at)
    walks.redirecting_changes_one_symbol(
      twin_plan(block, rest, method, at),
      last,
      twin_followers(block, last, method, last_at),
      symbol,
    )
  }
}

proof fn plan_has_the_steps(block: [Int], leaders: [Int], method: Method, at: Int) {
  require walks.is_rising(leaders)
  claim is_permutation(twin_plan(block, leaders, method, at), steps_of(block))

  if leaders.last() is some(last) {
    rest = leaders[..leaders.size - 1]
    last_at = at - follower_bits(block, rest, method).size
    followers = twin_followers(block, last, method, last_at)
    plan_has_the_steps(block, rest, method, at)
    plan_is_sound(block, rest, method, at, last)
    order_twins_are_fair(free_of(block, last), method, last_at)
    walks.redirecting_keeps_steps(twin_plan(block, rest, method, at), last, followers)
  }
}

proof fn twin_is_walked(block: [Int], method: Method, at: Int) {
  require block.size > 0

  spec other = walk_twin(block, method, at)
  claim can_stand_in(other, block, :markov) and leaders_of(other) == leaders_of(block)
  claim is_twin_order(steps_of(other), block, leaders_of(block), method, at)

  leaders = leaders_of(block)
  plan = twin_plan(block, leaders, method, at)
  plan_has_the_steps(block, leaders, method, at)
  prove every symbol in block {
    block.last() == symbol or leaving(plan, symbol).last() == followers_of(block, symbol).last()
  } by {
    plan_is_sound(block, leaders, method, at, symbol)
  }

  walks.any_plan_is_walked(block, plan)
  walks.same_steps_same_symbols(other, block)
  prove every i, leader in leaders {
    followers_of(other, leader)
      == twin_followers(block, leader, method, at - follower_bits(block, leaders[..i], method).size)
  } by {
    plan_is_sound(block, leaders, method, at, leader)
  }
}

proof fn followers_are_fair(block: [Int], other: [Int], leaders: [Int], method: Method, at: Int) {
  require other.last() == block.last(), is_twin_order(steps_of(other), block, leaders, method, at)
  claim follower_bits(other, leaders, method) == flipped(follower_bits(block, leaders, method), at)
  claim is_twin_order(steps_of(block), other, leaders, method, at)

  if leaders.last() is some(last) {
    rest = leaders[..leaders.size - 1]
    before = follower_bits(block, rest, method)
    free = free_of(block, last)
    last_at = at - before.size
    followers_are_fair(block, other, rest, method, at)
    order_twins_are_fair(free, method, last_at)
  }
}

pub proof fn stand_ins_join(a: [Int], b: [Int], c: [Int], d: [Int], dependence: Dependence) {
  require can_stand_in(a, b, dependence), can_stand_in(c, d, dependence)
  claim can_stand_in(a + c, b + d, dependence)

  if dependence == :markov and a.size > 0 and c.size > 0 {
    between = [Step { from: a[a.size - 1], to: c[0] }]
    prove steps_of(a + c) == steps_of(a) + between + steps_of(c)
    prove steps_of(b + d) == steps_of(b) + between + steps_of(d)
  }
}
