import ./helpers { all_inputs, digits, is_fair, spelled, step_counts }

test "the last follower of a symbol is free only if the block returns to that symbol" {
  expect free_followers(digits("2001021220")) == [digits("012"), digits("0"), digits("012")]
  expect free_followers(digits("5")).is_empty() and free_followers([]).is_empty()
}

test "the method decides how a block is read" {
  expect spelled(bits_of(digits("1100"), :independent, :rank)) == "00"
  expect spelled(bits_of(digits("1100"), :independent, :peres)) == "1"
}

test "every short block from a Markov source is fair" {
  method = each(Method.all)
  (faces, length) = each((2, 4), (2, 12), (3, 8), (4, 6))
  expect is_fair(all_inputs(faces, length), step_counts, block => bits_of(block, :markov, method))
}

test "a Markov source isn't fair when it's declared independent" {
  method = each(Method.all)
  expect not is_fair(all_inputs(2, 8), step_counts, block => bits_of(block, :independent, method))
}

test "a Markov source that goes round a fixed cycle gives no bits" {
  cycle = digits(each("01", "314").repeat(20))
  expect bits_of(cycle, :markov, each(Method.all)).is_empty()
}
