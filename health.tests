import ./helpers { digits }

// Checks blocks that are written with spaces between them, and returns the first reason to halt.
fn first_halt(blocks: Str, limits: Limits) -> Warning? {
  var monitor = Monitor(limits)
  for block in blocks.split(' ') {
    if monitor.check(digits(block)) is some(cause) { return cause }
  }

  none
}

test "a run halts when whole blocks of it reach the limit" {
  limits = Limits { halt_run: 6 }
  expect first_halt("333333", limits) == :stuck(3, 6)
  expect first_halt("12 33 33  33", limits) == :stuck(3, 6)
  expect first_halt("000 00", limits) is none
  expect first_halt("333 444 333", limits) is none
  expect first_halt("333 313 333", limits) is none
  expect first_halt("13333333 33333331", limits) is none
}

test "a window halts when one symbol has more than its share" {
  limits = Limits { halt_percent: 75, window: 8 }
  expect first_halt("5515 5555", limits) == :lopsided(5, 7, 8)
  expect first_halt("155 555 555", limits) == :lopsided(5, 8, 9)
  expect first_halt("5515 5255", limits) is none
  expect first_halt("5555 555", limits) is none

  // Each window is judged alone.
  expect first_halt("12345555 55551234", limits) is none
  expect first_halt("12341234 55555551", limits) == :lopsided(5, 7, 8)
}

test "of two symbols that tie in a window, the lower is named whichever came first" {
  limits = Limits { warn_percent: 30, halt_percent: 40, window: 4 }
  block = each("1122", "2211")
  expect first_halt(block, limits) == :lopsided(1, 2, 4)
  expect warnings_after(block, limits) == [:lopsided(1, 2, 4)]
}

test "halting can be turned off" {
  expect first_halt("7".repeat(1000), Limits.never_halt()) is none
}

fn warnings_after(block: Str, limits: Limits = Limits { warn_run: 4, window: 8 }) -> List<Warning> {
  var monitor = Monitor(limits)
  for symbol in digits(block) { monitor.watch(symbol) }
  _ = monitor.check(digits(block))
  monitor.warnings()
}

test "a streak gets a warning once it's long enough" {
  expect warnings_after(each("", "000", "010", "1222122", "123123")).is_empty()
  expect warnings_after("1211211221") == [:cycling(3, 8)]
  expect warnings_after("123123123") == [:cycling(3, 9)]
  expect warnings_after("0000") == [:stuck(0, 4)]
  expect warnings_after("1222221") == [:stuck(2, 5)]
  expect warnings_after("3552522") == [:alternating(2, 5, 4)]
  expect warnings_after("4444101013333") == [:stuck(3, 4), :alternating(0, 1, 5)]
}

test "a trend is seen between the extremes of an Int" {
  var monitor = Monitor(Limits { warn_run: 3 })
  for symbol in [Int.min_value(), Int.max_value(), 1, 0, Int.min_value()] { monitor.watch(symbol) }
  expect monitor.warnings() == [:trending(:falling, 3)]
}

test "a lopsided window gets a warning before it would halt" {
  expect warnings_after("55155525").is_empty()
  expect warnings_after("55155515") == [:cycling(4, 8)]
  expect warnings_after("555155515") == [:lopsided(5, 7, 9), :cycling(4, 9)]
}

test "a warning says what was seen" {
  expect "{Warning.alternating(0, 1, 32)}" == "the source alternated 0 and 1 for 32 symbols"
  expect "{Warning.stuck(3, 64)}" == "the source showed 3 for 64 symbols in a row"
  expect "{Warning.lopsided(1, 99, 100)}" == "the source showed 1 for 99 of 100 symbols"
}
