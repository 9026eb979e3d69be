// A block as a Markov source sees it: a walk from each symbol to the next.

pub spec data Step { from: Int, to: Int }

pub spec fn steps_of(block: [Int]) -> [Step] {
  claim result.size == max(block.size - 1, 0)

  range_list(0, max(block.size - 1, 0)).map(at => Step { from: block[at], to: block[at + 1] })
}

// Where the steps that leave `symbol` go, in order.
pub spec fn leaving(steps: [Step], symbol: Int) -> [Int] {
  steps.filter(step => step.from == symbol).map(step => step.to)
}

pub spec fn followers_of(block: [Int], symbol: Int) -> [Int] { leaving(steps_of(block), symbol) }

// The symbols that have a follower, lowest first.
pub spec fn leaders_of(block: [Int]) -> [Int] { faces_of(block[..max(block.size - 1, 0)]) }

pub spec fn faces_of(symbols: [Int]) -> [Int] {
  claim is_rising(result)
  claim every symbol in symbols { result.has(symbol) }
  claim every face in result { symbols.has(face) }

  last = symbols.last() else return []
  rest = faces_of(symbols[..symbols.size - 1])
  if rest.has(last) { return rest }
  at = rest.find_where(face => face > last) else rest.size
  rest[..at] + [last] + rest[at..]
}

pub spec fn is_rising(faces: [Int]) -> Bool {
  every i in 0..faces.size {
    every j in i + 1..faces.size { faces[i] < faces[j] }
  }
}

pub proof fn faces_are_known(faces: [Int], symbols: [Int]) {
  require is_rising(faces)
  require every symbol in symbols { faces.has(symbol) }, every face in faces { symbols.has(face) }
  claim faces == faces_of(symbols)

  same_members_sorted(faces, faces_of(symbols), (a, b) => a < b)
}

pub proof fn one_more_step(block: [Int], at: Int) {
  require 1 <= at < block.size
  claim steps_of(block[..at + 1])
    == steps_of(block[..at]) + [Step { from: block[at - 1], to: block[at] }]
}
