import ./helpers { digits, rolls, spelled }

const twelve: List<Int> = [6, 2, 6, 6, 1, 4, 6, 3, 6, 6, 5, 2]

fn fair_rolls(seed: Int, count: Size) -> List<Int> { rolls(seed, [1.0; 6], count) }

fn finished(symbols: [Int]) -> Drawer {
  var drawer = Drawer(:independent)
  drawer.push(symbols)
  drawer.finish()
  drawer
}

test "bits come in the extractor's order, once their symbols have stopped waiting" {
  var drawer = Drawer(:independent)
  drawer.push(twelve)
  expect drawer.bits(3) fails Shortage { needed: 3 }
  expect drawer.yield().waiting == 12

  drawer.finish()
  expect spelled(drawer.bits(10)) == "0011001010"
  expect drawer.bits(10) fails Shortage { needed: 2 }
  expect drawer.spent() == 10 and drawer.unspent() == 8
  expect spelled(drawer.bits(8)) == "01010000"
}

expect "{Shortage { needed: 2 }}" == "not enough bits: need at least 2 more"

test "a halt refuses requests until a reset, which keeps the bits" {
  var drawer = finished(twelve)
  expect drawer.push(List.filled(256, 6)) fails Halted { .. }
  message = spelled(drawer.bits(18)) catch failure { "{failure}" }
  expect message == "output halted after 268 symbols: the source showed 6 for 256 symbols in a row"
  expect drawer.bits(0) fails Halted { after: 268, .. }
  expect drawer.bits(19) fails Halted { after: 268, .. }

  drawer.reset()
  expect spelled(drawer.bits(18)) == "001100101001010000"
}

test "a push that trips a check keeps the bits that were ready" {
  symbols = fair_rolls(1, 512)
  var drawer = Drawer(:independent)
  expect drawer.push(symbols + List.filled(256, 6)) fails Halted { .. }
  drawer.reset()
  expect drawer.bits(drawer.unspent()) == fairbits.extract(symbols[..256], :independent).bits
}

test "with nothing fed, a number says how many bits it needs" {
  var drawer = Drawer(:independent)
  expect drawer.number(1, 6) fails Shortage { needed: 3 }
  expect drawer.number(Int.min_value(), Int.max_value()) fails Shortage { needed: 64 }
  expect drawer.number(-1, Int.max_value()) fails Shortage { needed: 64 }
  expect drawer.number(0, Int.max_value()) fails Shortage { needed: 63 }
  expect drawer.number(7, 7) == 7
  expect drawer.number(6, 1) fails Impossible.empty_range(6, 1)
}

expect "{Impossible.empty_range(6, 1)}"
  == "impossible request: the low end 6 is above the high end 1"

test "a request never finishes the input" {
  var drawer = Drawer(:independent)
  drawer.push(twelve)
  expect drawer.number(1, 6) fails Shortage { needed: 3 }
  expect drawer.yield().waiting == 12
}

test "a halt refuses even a sure answer, but an impossible request is told so first" {
  var drawer = finished(twelve)
  expect drawer.push(List.filled(256, 6)) fails Halted { .. }
  expect drawer.number(7, 7) fails Halted { cause: :stuck(6, 256), after: 268 }
  expect drawer.number(6, 1) fails Impossible.empty_range(6, 1)
}

test "a constant source gives a warning and no number" {
  var drawer = finished(List.filled(40, 6))
  expect drawer.number(1, 2) fails Shortage { needed: 1 }
  expect drawer.warnings().map(warning => "{warning}")
    == ["the source showed 6 for 40 symbols in a row"]
}

// A drawer that has these bits. With blocks of two, each pair of unequal flips gives its second.
fn holding(bits: Str) -> Drawer {
  var drawer = Drawer(:independent, Options { block_size: 2 })
  drawer.give(bits)
  drawer
}

fn Drawer.give(edit self, bits: Str) {
  for bit in digits(bits) { @push([1 - bit, bit]) }
  @finish()
}

test "a number can be either end of the widest range" {
  var drawer = holding("0".repeat(64) + "1".repeat(64))
  expect drawer.number(Int.min_value(), Int.max_value()) == Int.min_value()
  expect drawer.number(Int.min_value(), Int.max_value()) == Int.max_value()
}

test "a request carries on from a miss, past a halt, a reset and requests that spend nothing" {
  var drawer = holding("1110")
  expect drawer.number(1, 6) fails Shortage { needed: 1 }
  expect drawer.spent() == 3 and drawer.unspent() == 1

  expect drawer.number(7, 7) == 7 and drawer.bits(0) == []
  expect drawer.number(6, 1) fails Impossible.empty_range(6, 1)
  expect drawer.number(2, 7) fails Shortage { needed: 2 }
  expect drawer.push(List.filled(64, 1)) fails Halted { .. }
  expect drawer.number(1, 6) fails Halted { .. }
  drawer.reset()

  drawer.give("1")
  expect drawer.number(1, 6) == 1 + 0b11101 % 6
  expect drawer.number(1, 6) fails Shortage { needed: 3 }
}

test "a request that spends bits takes the place of one that ran short" {
  var drawer = holding("1110")
  expect drawer.number(1, 6) fails Shortage { needed: 1 }
  if each(true, false) { expect drawer.number(1, 2) == 1 } else { expect drawer.bits(1) == [false] }
  expect drawer.number(1, 6) fails Shortage { needed: 3 }
}

test "several numbers are one draw" {
  var drawer = holding("11111100")
  expect drawer.numbers(3, 0, 9) fails Shortage { needed: 2 }
  expect drawer.spent() == 0

  // The first ten bits make 1,010, which is a miss. With six more they make 64,642.
  drawer.give("10" + "000010")
  expect drawer.numbers(3, 0, 9) == [6, 4, 2]
}

test "numbers with a single outcome need no bits, and an empty range has none to give" {
  var drawer = Drawer(:independent)
  expect drawer.numbers(0, 1, 6) == []
  expect drawer.numbers(3, 7, 7) == [7, 7, 7]
  expect drawer.numbers(each(0, 2), 6, 1) fails Impossible.empty_range(6, 1)
}

fn up_to(last: Size) -> List<Int> { List.filled_by(last, at => at + 1) }

test "with nothing fed, a pick says how many bits it needs" {
  var drawer = Drawer(:independent)
  expect drawer.pick(6, up_to(49)) fails Shortage { needed: 34 }
  expect drawer.shuffle(up_to(52)) fails Shortage { needed: 226 }
  expect drawer.shuffle(up_to(0)) == [] and drawer.pick(0, up_to(3)) == [] and drawer.bits(0) == []
  expect drawer.shuffle(up_to(1)) == [1]
  expect drawer.pick(4, up_to(3)) fails Impossible.too_few_items(4, 3)
}

expect "{Impossible.too_few_items(4, 3)}" == "impossible request: a pick of 4 from a list of 3"

test "a shuffle carries on from a pick of the whole list" {
  var drawer = holding("111")
  expect drawer.pick(3, ["A", "B", "C"]) fails Shortage { needed: 2 }
  drawer.give("01")
  expect drawer.shuffle(["A", "B", "C"]) == ["C", "A", "B"]
}

data Entrant { name: Text, tickets: List<F64> }

test "a list of any type can be picked from, and is left as it was" {
  entrants = up_to(4).map(n => Entrant { name: "no. {n}", tickets: [F64(n)] })
  var drawer = holding("10")
  expect drawer.pick(1, entrants) == [Entrant { name: "no. 3", tickets: [3.0] }]
  expect entrants.map(entrant => entrant.name) == ["no. 1", "no. 2", "no. 3", "no. 4"]
}

test "a request that's too large to count just runs short" {
  var drawer = finished(twelve)
  expect drawer.numbers(10_000_000_000, 1, 6) fails Shortage { needed: 25_849_624_990 }
  needed = drawer.numbers(1 << 56, Int.min_value(), Int.max_value()).size catch Shortage(short) {
    short.needed
  }

  expect 1 << 61 < needed < 1 << 62
  expect drawer.spent() == 0
}

test "a large request carries on from a miss with just the bits that it lacks" {
  // 3^101 is 1.06 times 2^160.
  var drawer = holding("11" + "0".repeat(159))
  expect drawer.numbers(101, 1, 3) fails Shortage { needed: 1 }
  drawer.give("0")
  expect drawer.numbers(101, 1, 3).size == 101
}
