test "the choices of several numbers are the outcome's digits" {
  request = Request.numbers(5, -2, 7)
  expect request.outcomes() == nat(100_000)
  expect request.choices(nat(2027)) == [0, 2, 0, 2, 7]
}

test "each way to pick comes from just one outcome" {
  (count, size, outcomes) =
    each((0, 0, 1), (0, 3, 1), (1, 1, 1), (1, 4, 4), (3, 7, 210), (6, 6, 720))
  request = Request.pick(count, size)
  expect request.outcomes() == nat(outcomes)

  picks = List.filled_by(outcomes, outcome => positions(request.choices(nat(outcome))))
  expect Set.of(picks).size == outcomes
  for pick in picks {
    expect pick.size == count and Set.of(pick).size == count
    expect pick.all(position => 0 <= position < size)
  }
}

fn fewest_bits(request: Request) -> Int {
  (request.outcomes().checked_sub(nat(1)) else panic("there's an outcome")).bit_length()
}

test "an estimate is exact for ordinary requests" {
  count = each(101..400)
  request = each(
    Request.numbers(count, 7, 7),
    Request.numbers(count, 1, 6),
    Request.numbers(count, 1, 8),
    Request.numbers(count, Int.min_value(), Int.max_value()),
    Request.pick(count, count),
    Request.pick(count, 100_000),
  )
  expect request.estimated_bits() == fewest_bits(request)
}

test "an estimate is never too high" (extra: u8, a: Int, b: Int, unpicked: u32) {
  count = 101 + Int(extra)
  for request in [Request.numbers(count, min(a, b), max(a, b)), :pick(count, count + unpicked)] {
    fewest = fewest_bits(request)
    expect request.estimated_bits() is some(estimate) and fewest - 1 <= estimate <= fewest
  }
}
