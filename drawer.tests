import ./helpers { rolls, spelled }

const twelve: List<Int> = [6, 2, 6, 6, 1, 4, 6, 3, 6, 6, 5, 2]

fn fair_rolls(seed: Int, count: Size) -> List<Int> { rolls(seed, [1.0; 6], count) }

fn finished(symbols: [Int]) -> Drawer {
  var drawer = Drawer(:independent)
  drawer.push(symbols)
  drawer.finish()
  drawer
}

test "bits come in the extractor's order, once their symbols have stopped waiting" {
  var drawer = Drawer(:independent)
  drawer.push(twelve)
  expect drawer.bits(3) fails Shortage { needed: 3 }
  expect drawer.yield().waiting == 12

  drawer.finish()
  expect spelled(drawer.bits(10)) == "0011001010"
  expect drawer.bits(10) fails Shortage { needed: 2 }
  expect drawer.spent() == 10 and drawer.unspent() == 8
  expect spelled(drawer.bits(8)) == "01010000"
}

expect "{Shortage { needed: 2 }}" == "not enough bits: need at least 2 more"

test "a halt refuses requests until a reset, which keeps the bits" {
  var drawer = finished(twelve)
  expect drawer.push(List.filled(256, 6)) fails Halted { .. }
  message = spelled(drawer.bits(18)) catch failure { "{failure}" }
  expect message == "output halted after 268 symbols: the source showed 6 for 256 symbols in a row"
  expect drawer.bits(0) fails Halted { after: 268, .. }
  expect drawer.bits(19) fails Halted { after: 268, .. }

  drawer.reset()
  expect spelled(drawer.bits(18)) == "001100101001010000"
}

test "a push that trips a check keeps the bits that were ready" {
  symbols = fair_rolls(1, 512)
  var drawer = Drawer(:independent)
  expect drawer.push(symbols + List.filled(256, 6)) fails Halted { .. }
  drawer.reset()
  expect drawer.bits(drawer.unspent()) == fairbits.extract(symbols[..256], :independent).bits
}
