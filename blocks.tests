import random
import ./helpers { all_inputs, digits, is_fair, rolls, spelled, step_counts }

test "the last follower of a symbol is free only if the block returns to that symbol" {
  expect free_followers(digits("2001021220")) == [digits("012"), digits("0"), digits("012")]
  expect free_followers(digits("5")).is_empty() and free_followers([]).is_empty()
}

test "the method decides how a block is read" {
  expect spelled(bits_of(digits("1100"), :independent, :rank)) == "00"
  expect spelled(bits_of(digits("1100"), :independent, :peres)) == "1"
}

test "every short block from a Markov source is fair" {
  method = each(Method.all)
  (faces, length) = each((2, 4), (2, 12), (3, 8), (4, 6))
  expect is_fair(all_inputs(faces, length), step_counts, block => bits_of(block, :markov, method))
}

test "a Markov source isn't fair when it's declared independent" {
  method = each(Method.all)
  expect not is_fair(all_inputs(2, 8), step_counts, block => bits_of(block, :independent, method))
}

test "a Markov source that goes round a fixed cycle gives no bits" {
  cycle = digits(each("01", "314").repeat(20))
  expect bits_of(cycle, :markov, each(Method.all)).is_empty()
}

// Follows a block from its first symbol, with each symbol's followers taken from `queues`.
fn retraced(first: Int, take queues: Map<Int, List<Int>>) -> List<Int> {
  var block: List<Int> = [first], symbol = first
  while edit queues.get(symbol) is some(queue) and not queue.is_empty() {
    symbol = queue.remove(0)
    block.push(symbol)
  }

  block
}

test "the free followers of a long block can come in any order" (seed: Int) {
  block = rolls(seed, each([1.0, 1.0], [9.0, 3.0, 1.0, 0.1]), each(50, 256, 3000))
  var rng = random.new(seed), queues = Map<Int, List<Int>>()
  for at in 1..block.size { queues.get_or_insert(block[at - 1], []).push(block[at]) }

  var shuffled = free_followers(block)
  for at, symbol in queues.keys().sorted() {
    // Only the step that leaves a symbol for good is held in place.
    expect shuffled[at].size == queues[symbol].size - Int(symbol != block.last())
    rng.shuffle(edit shuffled[at])
    queues[symbol][..shuffled[at].size].copy_from(shuffled[at])
  }

  other = retraced(block[0], queues)
  expect step_counts(other) == step_counts(block)
  expect free_followers(other) == shuffled
}
