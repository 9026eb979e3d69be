test "the choices of several numbers are the outcome's digits" {
  request = Request { count: 5, low: -2, high: 7 }
  expect request.outcomes() == nat(100_000)
  expect request.choices(nat(2027)) == [0, 2, 0, 2, 7]
}
