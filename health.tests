import ./helpers { digits }

// Checks blocks that are written with spaces between them, and returns the first reason to halt.
fn first_halt(blocks: Str, limits: Limits) -> Warning? {
  var monitor = Monitor(limits)
  for block in blocks.split(' ') {
    if monitor.check(digits(block)) is some(cause) { return cause }
  }

  none
}

test "a run halts when whole blocks of it reach the limit" {
  limits = Limits { halt_run: 6 }
  expect first_halt("333333", limits) == :stuck(3, 6)
  expect first_halt("12 33 33  33", limits) == :stuck(3, 6)
  expect first_halt("000 00", limits) is none
  expect first_halt("333 444 333", limits) is none
  expect first_halt("333 313 333", limits) is none
  expect first_halt("13333333 33333331", limits) is none
}

test "a window halts when one symbol has more than its share" {
  limits = Limits { halt_percent: 75, window: 8 }
  expect first_halt("5515 5555", limits) == :lopsided(5, 7, 8)
  expect first_halt("155 555 555", limits) == :lopsided(5, 8, 9)
  expect first_halt("5515 5255", limits) is none
  expect first_halt("5555 555", limits) is none

  // Each window is judged alone.
  expect first_halt("12345555 55551234", limits) is none
  expect first_halt("12341234 55555551", limits) == :lopsided(5, 7, 8)
}

test "nothing halts when the limits are off" {
  expect first_halt("7".repeat(1000), Limits.off()) is none
}

test "a warning says what was seen" {
  expect "{Warning.stuck(3, 64)}" == "the source showed 3 for 64 symbols in a row"
  expect "{Warning.lopsided(1, 99, 100)}" == "the source showed 1 for 99 of 100 symbols"
}
