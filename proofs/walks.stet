// A block as a Markov source sees it: a walk from each symbol to the next.

pub spec data Step { from: Int, to: Int }

pub spec fn steps_of(block: [Int]) -> [Step] {
  claim result.size == max(block.size - 1, 0)

  range_list(0, max(block.size - 1, 0)).map(at => Step { from: block[at], to: block[at + 1] })
}

// Where the steps that leave `symbol` go, in order.
pub spec fn leaving(steps: [Step], symbol: Int) -> [Int] {
  steps.filter(step => step.from == symbol).map(step => step.to)
}

pub spec fn followers_of(block: [Int], symbol: Int) -> [Int] { leaving(steps_of(block), symbol) }

// The symbols that have a follower, lowest first.
pub spec fn leaders_of(block: [Int]) -> [Int] { faces_of(block[..max(block.size - 1, 0)]) }

pub spec fn faces_of(symbols: [Int]) -> [Int] {
  claim is_rising(result)
  claim every symbol in symbols { result.has(symbol) }
  claim every face in result { symbols.has(face) }

  last = symbols.last() else return []
  rest = faces_of(symbols[..symbols.size - 1])
  if rest.has(last) { return rest }
  at = rest.find_where(face => face > last) else rest.size
  rest[..at] + [last] + rest[at..]
}

pub spec fn is_rising(faces: [Int]) -> Bool {
  every i in 0..faces.size {
    every j in i + 1..faces.size { faces[i] < faces[j] }
  }
}

pub proof fn faces_are_known(faces: [Int], symbols: [Int]) {
  require is_rising(faces)
  require every symbol in symbols { faces.has(symbol) }, every face in faces { symbols.has(face) }
  claim faces == faces_of(symbols)

  same_members_sorted(faces, faces_of(symbols), (a, b) => a < b)
}

pub proof fn one_more_step(block: [Int], at: Int) {
  require 1 <= at < block.size
  claim steps_of(block[..at + 1])
    == steps_of(block[..at]) + [Step { from: block[at - 1], to: block[at] }]
}

// Sets out from `start`, and always takes the first step of `plan` that it can and hasn't yet.
pub spec fn walk(start: Int, plan: [Step]) -> [Int] {
  claim result.size > 0 and result[0] == start
  decreases plan.size

  at = plan.find_where(step => step.from == start) else return [start]
  [start] + walk(plan[at].to, plan.without(at))
}

// The steps that the walk never takes.
spec fn untaken(start: Int, plan: [Step]) -> [Step] {
  decreases plan.size

  at = plan.find_where(step => step.from == start) else return plan
  untaken(plan[at].to, plan.without(at))
}

// Zhou and Bruck's main lemma. A block's steps can be put in any order, and the walk will still
// take them all and end where the block does, as long as the same step leaves each symbol for good.
pub proof fn any_plan_is_walked(block: [Int], plan: [Step]) {
  require block.size > 0, is_permutation(plan, steps_of(block))
  require every symbol in block {
    block.last() == symbol or leaving(plan, symbol).last() == followers_of(block, symbol).last()
  }

  spec other = walk(block[0], plan)
  claim is_permutation(steps_of(other), steps_of(block))
  claim other.size == block.size and other.last() == block.last()
  claim every symbol in block { followers_of(other, symbol) == leaving(plan, symbol) }

  left = untaken(block[0], plan)
  end = other[other.size - 1]
  walk_takes_steps(block[0], plan)

  surplus_left(block, other, left, end)
  prove block.last() == end  // A walk can only get stuck where the block ends.

  // So as many of the untaken steps leave each symbol as reach it.
  prove every symbol in block { surplus(left, symbol) == 0 } by {
    surplus_left(block, other, left, symbol)  // It is zero because both walks have the same end.
  }

  prove every symbol in block {
    followers_of(other, symbol) + leaving(left, symbol) == leaving(plan, symbol)
  } by {
    walk_keeps_order(block[0], plan, symbol)
  }

  nothing_is_left(block, left)
  if left.first() is some(step) {
    prove steps_of(block).has(step)
    prove block.has(step.from)
    prove leaving(left, step.from).size > 0
  }
}

// How many more of the steps leave a symbol than reach it.
spec fn surplus(steps: [Step], symbol: Int) -> Int {
  steps.count(step => step.from == symbol) - steps.count(step => step.to == symbol)
}

proof fn surplus_is_at_the_ends(block: [Int], symbol: Int) {
  require block.size > 0
  claim surplus(steps_of(block), symbol) == Int(block[0] == symbol) - Int(block.last() == symbol)

  if block.size > 1 {
    surplus_is_at_the_ends(block[..block.size - 1], symbol)
    one_more_step(block, block.size - 1)
  }
}

proof fn surplus_left(block: [Int], other: [Int], left: [Step], symbol: Int) {
  require block.size > 0, other.size > 0, other[0] == block[0]
  require is_permutation(steps_of(other) + left, steps_of(block))
  claim surplus(left, symbol) == Int(other.last() == symbol) - Int(block.last() == symbol)

  surplus_is_at_the_ends(block, symbol)
  surplus_is_at_the_ends(other, symbol)
}

proof fn first_step(block: [Int], symbol: Int) {
  require block.size > 1
  claim steps_of(block) == [Step { from: block[0], to: block[1] }] + steps_of(block[1..])
  claim followers_of(block, symbol)
    == (if block[0] == symbol { [block[1]] } else { [] }) + followers_of(block[1..], symbol)
}

proof fn walk_takes_steps(start: Int, plan: [Step]) {
  spec path = walk(start, plan)
  claim is_permutation(steps_of(path) + untaken(start, plan), plan)
  claim leaving(untaken(start, plan), path[path.size - 1]).size == 0

  decreases plan.size

  if plan.find_where(step => step.from == start) is some(at) {
    walk_takes_steps(plan[at].to, plan.without(at))
    first_step(path, start)
    prove path[1..] == walk(plan[at].to, plan.without(at))
  }
}

proof fn walk_keeps_order(start: Int, plan: [Step], symbol: Int) {
  spec path = walk(start, plan)
  claim followers_of(path, symbol) + leaving(untaken(start, plan), symbol) == leaving(plan, symbol)

  decreases plan.size

  if plan.find_where(step => step.from == start) is some(at) {
    walk_keeps_order(plan[at].to, plan.without(at), symbol)
    first_step(path, symbol)
    prove path[1..] == walk(plan[at].to, plan.without(at))
    prove leaving(plan[..at], start).size == 0
    prove leaving(plan, symbol)
      == (if start == symbol { [plan[at].to] } else { [] }) + leaving(plan.without(at), symbol)
  }
}

// If a symbol had steps left, so would the one that it leaves for last, and so on up to the end.
proof fn nothing_is_left(block: [Int], left: [Step]) {
  require block.size > 0, leaving(left, block[block.size - 1]).size == 0
  require every symbol in block { surplus(left, symbol) == 0 }
  require every symbol in block {
    leaving(left, symbol).size == 0
      or leaving(left, symbol).last() == followers_of(block, symbol).last()
  }

  claim every symbol in block { leaving(left, symbol).size == 0 }

  if block.size > 1 {
    rest = block[1..]
    prove every symbol in rest {
      leaving(left, symbol).size == 0
        or leaving(left, symbol).last() == followers_of(rest, symbol).last()
    } by {
      first_step(block, symbol)
    }

    nothing_is_left(rest, left)
    if not rest.has(block[0]) {
      first_step(block, block[0])
      leaders_have_followers(rest, block[0])
      prove followers_of(block, block[0]) == [block[1]]
      prove not leaving(left, block[0]).has(block[1])
    }
  }
}

pub proof fn leaders_have_followers(block: [Int], symbol: Int) {
  claim followers_of(block, symbol).size == block[..max(block.size - 1, 0)].count_of(symbol)

  if block.size > 1 {
    leaders_have_followers(block[..block.size - 1], symbol)
    one_more_step(block, block.size - 1)
  }
}

// A block can be retraced from its first symbol and each symbol's followers.
pub proof fn followers_decide(a: [Int], b: [Int]) {
  require a.size == b.size, a.first() == b.first()
  require every symbol in a { followers_of(a, symbol) == followers_of(b, symbol) }
  claim a == b

  if a.size > 1 {
    first_step(a, a[0])
    first_step(b, a[0])
    prove every symbol in a[1..] {
      followers_of(a[1..], symbol) == followers_of(b[1..], symbol)
    } by {
      first_step(a, symbol)
    }

    followers_decide(a[1..], b[1..])
  }
}

pub proof fn same_steps_same_symbols(a: [Int], b: [Int]) {
  require a.size == b.size, a.last() == b.last(), is_permutation(steps_of(a), steps_of(b))
  claim is_permutation(a, b) and leaders_of(a) == leaders_of(b)

  if a.last() is some(last) {
    a_rest = a[..a.size - 1]
    b_rest = b[..b.size - 1]
    permutation_map(steps_of(a), steps_of(b), step => step.from)
    prove steps_of(a).map(step => step.from) == a_rest
    prove steps_of(b).map(step => step.from) == b_rest
    faces_are_known(faces_of(a_rest), b_rest)
  }
}

// The same steps, except that those which leave `leader` go to `followers` instead.
pub spec fn redirected(steps: [Step], leader: Int, followers: [Int]) -> [Step] {
  steps.filter(step => step.from != leader) + followers.map(to => Step { from: leader, to })
}

pub proof fn redirecting_changes_one_symbol(
  steps: [Step],
  leader: Int,
  followers: [Int],
  symbol: Int,
) {
  claim leaving(redirected(steps, leader, followers), symbol)
    == if symbol == leader { followers } else { leaving(steps, symbol) }

  prove leaving(steps.filter(step => step.from != leader), symbol)
    == if symbol == leader { [] } else { leaving(steps, symbol) }
  prove leaving(followers.map(to => Step { from: leader, to }), symbol)
    == if symbol == leader { followers } else { [] }
}

pub proof fn redirecting_keeps_steps(steps: [Step], leader: Int, followers: [Int]) {
  require is_permutation(followers, leaving(steps, leader))
  claim is_permutation(redirected(steps, leader, followers), steps)

  prove leaving(steps, leader).map(to => Step { from: leader, to })
    == steps.filter(step => step.from == leader)
}
