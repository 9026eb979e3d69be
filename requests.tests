test "the choices of several numbers are the outcome's digits" {
  request = Request.numbers(5, -2, 7)
  expect request.outcomes() == nat(100_000)
  expect request.choices(nat(2027)) == [0, 2, 0, 2, 7]
}

test "each way to pick comes from just one outcome" {
  (count, size, outcomes) =
    each((0, 0, 1), (0, 3, 1), (1, 1, 1), (1, 4, 4), (3, 7, 210), (6, 6, 720))
  request = Request.pick(count, size)
  expect request.outcomes() == nat(outcomes)

  picks = List.filled_by(outcomes, outcome => positions(request.choices(nat(outcome))))
  expect Set.of(picks).size == outcomes
  for pick in picks {
    expect pick.size == count and Set.of(pick).size == count
    expect pick.all(position => 0 <= position < size)
  }
}
