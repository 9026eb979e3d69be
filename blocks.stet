// Extracts the bits of one block, under what the user declared about the source.

part proofs/blocks, proofs/blocks_twins

import ./pairing
import ./proofs/twins { flipped, flipped_join }
import ./proofs/walks { Step, followers_of, leaders_of, leaving, steps_of }
import ./ranking

// What the user declares about the source. Under `independent`, each symbol is drawn afresh with
// the same odds. Under `markov`, the odds may depend on the symbol before, but on nothing else.
pub type Dependence = independent | markov

// `rank` gives more bits, and `peres` stays fast on very large blocks.
pub type Method = rank | peres

pub fn bits_of(block: [Int], dependence: Dependence, method: Method) -> List<Bool> {
  claim result == bits_from(block, dependence, method)

  var bits = List<Bool>()
  match dependence {
    :independent => extract(block, method, edit bits)
    :markov => for followers in free_followers(block) { extract(followers, method, edit bits) }
  }

  bits
}

fn extract(symbols: [Int], method: Method, edit bits: List<Bool>) {
  claim bits == old bits + order_bits(symbols, method)

  match method {
    :rank => ranking.extract(symbols, edit bits)
    :peres => pairing.extract(symbols, edit bits)
  }
}

// For each symbol, those of its followers that could have come in any order. Rearranging each of
// these lists gives another block with the same ends and the same steps, which is just as likely
// (Zhou and Bruck, "Efficient generation of random bits from finite state Markov chains", 2012).
fn free_followers(block: [Int]) -> List<List<Int>> {
  claim result.size == leaders_of(block).size
  claim every at, leader in leaders_of(block) { result[at] == free_of(block, leader) }

  var followers = Map<Int, List<Int>>()
  for at in 1..block.size {
    spec done = block[..min(at, block.size)]

    invariant every symbol: Int { followers.has(symbol) == block[..at - 1].has(symbol) }
    invariant every symbol: Int {
      (followers.get(symbol) else []) == followers_of(done, symbol)
    }

    proof walks.one_more_step(block, at)
    followers.get_or_insert(block[at - 1], []).push(block[at])
  }

  proof walks.faces_are_known(followers.keys().sorted(), block[..max(block.size - 1, 0)])

  // The lists go by symbol, because the order in which symbols first appear isn't free.
  followers.keys().sorted().map(symbol => {
    all = followers[symbol]

    // The step that leaves a symbol for good isn't free, since it has to lead on to the end.
    if symbol == block.last() { all } else { copy all[..all.size - 1] }
  })
}
