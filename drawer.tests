import big { Integer }
import random
import ./helpers { all_inputs, class_of, cycled, digits, fair_rolls, spelled, texts, twelve }
import ./tests/asks { Ask, answer }

fn finished(symbols: [Int]) -> Drawer {
  var drawer = Drawer(:independent)
  drawer.push(symbols)
  drawer.finish()
  drawer
}

test "bits come in the extractor's order, once their symbols have stopped waiting" {
  var drawer = Drawer(:independent)
  drawer.push(twelve)
  expect drawer.bits(3) fails Shortage { needed: 3 }
  expect drawer.yield().waiting == 12

  drawer.finish()
  expect spelled(drawer.bits(10)) == "0011001010"
  expect drawer.bits(10) fails Shortage { needed: 2 }
  expect drawer.spent() == 10 and drawer.unspent() == 8
  expect spelled(drawer.bits(8)) == "01010000"
}

expect "{Shortage { needed: 2 }}" == "not enough bits: need at least 2 more"

test "a halt refuses requests until a reset, which throws the bits away" {
  var drawer = finished(twelve)
  expect drawer.push(List.filled(256, 6)) fails Halted { .. }
  message = spelled(drawer.bits(18)) catch failure { "{failure}" }
  expect message == "output halted after 268 symbols: the source showed 6 for 256 symbols in a row"
  expect drawer.bits(0) fails Halted { after: 268, .. }
  expect drawer.bits(19) fails Halted { after: 268, .. }

  drawer.reset()
  expect drawer.bits(0) == []
  expect drawer.bits(18) fails Shortage { needed: 18 }
}

test "a push that trips a check counts the bits that were ready" {
  symbols = fair_rolls(1, 512)
  var drawer = Drawer(:independent)
  expect drawer.push(symbols + List.filled(256, 6)) fails Halted { .. }
  ready = fairbits.extract(symbols[..256], :independent).bits.size
  expect drawer.spent() == 0 and drawer.unspent() == ready
  drawer.reset()
  expect drawer.spent() == ready and drawer.unspent() == 0
}

test "with nothing fed, a number says how many bits it needs" {
  var drawer = Drawer(:independent)
  expect drawer.number(1, 6) fails Shortage { needed: 3 }
  expect drawer.number(Int.min_value(), Int.max_value()) fails Shortage { needed: 64 }
  expect drawer.number(-1, Int.max_value()) fails Shortage { needed: 64 }
  expect drawer.number(0, Int.max_value()) fails Shortage { needed: 63 }
  expect drawer.number(7, 7) == 7
  expect drawer.number(6, 1) fails Impossible.empty_range(6, 1)
}

expect "{Impossible.empty_range(6, 1)}"
  == "impossible request: the low end 6 is above the high end 1"

test "with nothing fed, finishes and resets succeed and leave nothing" {
  var drawer = Drawer(:independent)
  drawer.finish()
  drawer.reset()
  drawer.finish()
  expect drawer.yield() == Yield {} and drawer.spent() == 0 and drawer.unspent() == 0
  expect drawer.number(7, 7) == 7
  expect drawer.number(1, 6) fails Shortage { needed: 3 }
  expect refusal_of(() => drawer.take_back(1)) is some(refusal)
    and "{refusal}" == "can't take back 1: the most is 0"
}

test "a request never finishes the input" {
  var drawer = Drawer(:independent)
  drawer.push(twelve)
  expect drawer.number(1, 6) fails Shortage { needed: 3 }
  expect drawer.yield().waiting == 12
}

test "a halt refuses even a sure answer, but an impossible request is told so first" {
  var drawer = finished(twelve)
  expect drawer.push(List.filled(256, 6)) fails Halted { .. }
  expect drawer.number(7, 7) fails Halted { cause: :stuck(6, 256), after: 268 }
  expect drawer.number(6, 1) fails Impossible.empty_range(6, 1)
}

test "a constant source gives a warning and no number" {
  var drawer = finished(List.filled(40, 6))
  expect drawer.number(1, 2) fails Shortage { needed: 1 }
  expect texts(drawer.warnings()) == ["the source showed 6 for 40 symbols in a row"]
}

// A drawer that has these bits. With blocks of two, each pair of unequal flips gives its second.
fn holding(bits: Str) -> Drawer {
  var drawer = Drawer(:independent, Options { block_size: 2 })
  drawer.give(bits)
  drawer
}

fn Drawer.give(edit self, bits: Str) {
  for bit in digits(bits) { @push([1 - bit, bit]) }
  @finish()
}

test "a number can be either end of the widest range" {
  var drawer = holding("0".repeat(64) + "1".repeat(64))
  expect drawer.number(Int.min_value(), Int.max_value()) == Int.min_value()
  expect drawer.number(Int.min_value(), Int.max_value()) == Int.max_value()
}

test "a request carries on from a miss, past a reset and requests that spend nothing" {
  var drawer = holding("1110")
  expect drawer.number(1, 6) fails Shortage { needed: 1 }
  expect drawer.spent() == 3 and drawer.unspent() == 1

  expect drawer.number(7, 7) == 7 and drawer.bits(0) == []
  expect drawer.number(6, 1) fails Impossible.empty_range(6, 1)
  expect drawer.number(2, 7) fails Shortage { needed: 2 }
  drawer.reset()

  drawer.give("1")
  expect drawer.number(1, 6) == 1 + 0b11101 % 6
  expect drawer.number(1, 6) fails Shortage { needed: 3 }
}

test "a request that spends bits takes the place of one that ran short" {
  var drawer = holding("1110")
  expect drawer.number(1, 6) fails Shortage { needed: 1 }
  if each(true, false) { expect drawer.number(1, 2) == 1 } else { expect drawer.bits(1) == [false] }
  expect drawer.number(1, 6) fails Shortage { needed: 3 }
}

test "several numbers are one draw" {
  var drawer = holding("11111100")
  expect drawer.numbers(3, 0, 9) fails Shortage { needed: 2 }
  expect drawer.spent() == 0

  // The first ten bits make 1,010, which is a miss. With six more they make 64,642.
  drawer.give("10" + "000010")
  expect drawer.numbers(3, 0, 9) == [6, 4, 2]
}

test "numbers with a single outcome need no bits, and an empty range has none to give" {
  var drawer = Drawer(:independent)
  expect drawer.numbers(0, 1, 6) == []
  expect drawer.numbers(3, 7, 7) == [7, 7, 7]
  expect drawer.numbers(each(0, 2), 6, 1) fails Impossible.empty_range(6, 1)
}

fn up_to(last: Size) -> List<Int> { List.filled_by(last, at => at + 1) }

test "with nothing fed, a pick says how many bits it needs" {
  var drawer = Drawer(:independent)
  expect drawer.pick(6, up_to(49)) fails Shortage { needed: 34 }
  expect drawer.shuffle(up_to(52)) fails Shortage { needed: 226 }
  expect drawer.shuffle(up_to(0)) == [] and drawer.pick(0, up_to(3)) == [] and drawer.bits(0) == []
  expect drawer.shuffle(up_to(1)) == [1]
  expect drawer.pick(4, up_to(3)) fails Impossible.too_few_items(4, 3)
}

expect "{Impossible.too_few_items(4, 3)}" == "impossible request: a pick of 4 from a list of 3"

test "a shuffle carries on from a pick of the whole list" {
  var drawer = holding("111")
  expect drawer.pick(3, ["A", "B", "C"]) fails Shortage { needed: 2 }
  drawer.give("01")
  expect drawer.shuffle(["A", "B", "C"]) == ["C", "A", "B"]
}

test "the raffle in README.md" {
  var drawer = finished(twelve)
  expect drawer.pick(2, "ABCDEFGH".char_list()) == ['B', 'G']
  expect drawer.number(1, 5) == 1
  expect drawer.spent() == 10
}

test "the raffle has other winners by Peres's method, and from a Markov source" {
  (dependence, method, rounds, bits, winners) = each(
    (Dependence.independent, fairbits.Method.peres, 1, 15, ['G', 'F']),
    (:markov, :rank, 3, 30, ['H', 'F']),
  )

  var drawer = Drawer(dependence, Options { method })
  for _ in 0..rounds { drawer.push(twelve) }
  drawer.finish()
  expect drawer.yield().bits == bits
  expect drawer.pick(2, "ABCDEFGH".char_list()) == winners
  expect drawer.spent() == 6 and drawer.unspent() == bits - 6
}

test "a die that failed doesn't pick the winners once it's mended" {
  entrants = "ABCDEFGH".char_list()
  var drawer = finished(twelve + List.filled(88, 1))
  expect drawer.unspent() == 61
  drawer.push(List.filled(100, 1))
  expect drawer.finish() fails Halted { .. }

  drawer.reset()
  expect drawer.spent() == 61 and drawer.unspent() == 0
  expect drawer.yield() == Yield { fed: 200, used: 100, discarded: 100, bits: 61 }
  expect drawer.pick(2, entrants) fails Shortage { needed: 6 }

  drawer.push(twelve)
  drawer.finish()
  expect drawer.pick(2, entrants) == ['B', 'G']
  expect drawer.spent() == 67 and drawer.unspent() == 12
}

test "a second reset keeps the bits that came after the halt" {
  var drawer = finished(twelve)
  expect drawer.push(List.filled(256, 6)) fails Halted { .. }
  drawer.reset()
  drawer.push(twelve)
  drawer.finish()
  drawer.reset()
  expect drawer.pick(2, "ABCDEFGH".char_list()) == ['B', 'G']
  expect drawer.spent() == 24 and drawer.unspent() == 12
}

test "a request that ran short starts afresh after a reset, but only if that lifted a halt" {
  entrants = "ABCDEFGH".char_list()
  var drawer = finished([6, 2, 5, 2, 4, 5])
  expect drawer.pick(2, entrants) fails Shortage { needed: 2 }
  expect drawer.spent() == 6 and drawer.unspent() == 1

  halts = each(true, false)
  if halts {
    drawer.push(List.filled(100, 1))
    expect drawer.finish() fails Halted { .. }
  }

  drawer.reset()
  expect (drawer.spent(), drawer.unspent()) == if halts { (7, 0) } else { (6, 1) }

  drawer.push(twelve)
  drawer.finish()
  expect drawer.pick(2, entrants) == if halts { ['B', 'G'] } else { ['C', 'D'] }
  expect (drawer.spent(), drawer.unspent()) == if halts { (13, 12) } else { (9, 16) }
}

test "a run that's too short for a warning still gives its bits" {
  var drawer = finished(twelve + List.filled(5, 1))
  expect drawer.unspent() == 28 and drawer.warnings().is_empty()
  expect drawer.pick(2, "ABCDEFGH".char_list()) == ['A', 'B']
}

test "a few rolls of the first block can decide a raffle with no warning, as README.md says" {
  (dependence, method, before, deciding, after) = each(
    (Dependence.independent, fairbits.Method.rank, 44, "211111", 0),
    (:independent, :rank, 250, "211111", 744),
    (:independent, :peres, 0, "161616161616", 38),
    (:markov, :rank, 200, "11111111111111111111", 0),
    (:markov, :peres, 0, "116116116116116116", 200),
  )

  for seed in 0..100 {
    others = fair_rolls(seed, before + after).map(face => face + 1)
    var drawer = Drawer(dependence, Options { method })
    drawer.push(others[..before] + digits(deciding) + others[before..])
    drawer.finish()
    expect drawer.pick(2, "ABCDEFGH".char_list()) == ['A', 'B'] and drawer.warnings().is_empty()
  }
}

test "a slip is corrected before the raffle" {
  entrants = "ABCDEFGH".char_list()
  var drawer = Drawer(:independent)
  drawer.push([6, 2, 6, 6, 1, 4, 6, 3, 66])
  drawer.push([5, 2])
  expect drawer.pick(2, entrants) fails Shortage { needed: 6 }

  drawer.take_back(1)
  drawer.take_back(2)
  drawer.push([6, 6, 5, 2])
  drawer.finish()
  expect drawer.pick(2, entrants) == ['B', 'G']
  expect drawer.number(1, 5) == 1
  expect drawer.spent() == 10 and drawer.unspent() == 8
}

test "a request that ran short carries on past a correction" {
  var drawer = holding("1110")
  expect drawer.number(1, 6) fails Shortage { needed: 1 }
  drawer.push([1, 0])
  expect drawer.take_back(3) fails TooFarBack { count: 3, most: 2 }
  drawer.take_back(2)
  drawer.give("1")
  expect drawer.number(1, 6) == 1 + 0b11101 % 6
}

test "taking back what was fed after a halt leaves the halt" {
  var drawer = Drawer(:independent)
  halted = halt_of(() => drawer.push(List.filled(256, 6))) else panic("it halts")
  expect "{halted}"
    == "output halted after 256 symbols: the source showed 6 for 256 symbols in a row"
  expect halt_of(() => drawer.push([1, 2, 3])) == halted
  expect halt_of(() => drawer.finish()) == halted
  expect drawer.take_back(4) fails TooFarBack { count: 4, most: 3 }

  drawer.take_back(3)
  expect drawer.yield() == Yield { fed: 256, discarded: 256 }
  expect drawer.reply(:number(1, 6)) == :halted(halted)
}

test "a stuck key's first block is out of reach if it's a 10,000th waiting block" {
  var drawer = Drawer(:independent, Options { block_size: 2, limits: fairbits.Limits.never_halt() })
  drawer.push(cycled([1, 1, 2, 2], 19_998))
  drawer.push(List.filled(1000, 6))
  expect drawer.take_back(1000) fails TooFarBack { count: 1000, most: 998 }

  drawer.take_back(998)
  expect drawer.yield() == Yield { fed: 20_000, waiting: 20_000 }
  expect texts(drawer.warnings()) == ["the source repeated a cycle of 4 for 19998 symbols"]
}

test "how much can be taken back doesn't depend on what has been asked for" {
  var drawer = Drawer(:independent)
  drawer.push(fair_rolls(1, 515))
  if each(false, true) { _ = drawer.number(1, 6) }
  expect drawer.take_back(4) fails TooFarBack { count: 4, most: 3 }
}

data Entrant { name: Text, tickets: List<F64> }

test "a list of any type can be picked from, and is left as it was" {
  entrants = up_to(4).map(n => Entrant { name: "no. {n}", tickets: [F64(n)] })
  var drawer = holding("10")
  expect drawer.pick(1, entrants) == [Entrant { name: "no. 3", tickets: [3.0] }]
  expect entrants.map(entrant => entrant.name) == ["no. 1", "no. 2", "no. 3", "no. 4"]
}

test "a request that's too large to count just runs short" {
  var drawer = finished(twelve)
  expect drawer.numbers(10_000_000_000, 1, 6) fails Shortage { needed: 25_849_624_990 }
  needed = drawer.numbers(1 << 56, Int.min_value(), Int.max_value()).size catch Shortage(short) {
    short.needed
  }

  expect 1 << 61 < needed < 1 << 62
  expect drawer.spent() == 0
}

test "a large request carries on from a miss with just the bits that it lacks" {
  // 3^101 is 1.06 times 2^160.
  var drawer = holding("11" + "0".repeat(159))
  expect drawer.numbers(101, 1, 3) fails Shortage { needed: 1 }
  drawer.give("0")
  expect drawer.numbers(101, 1, 3).size == 101
}

fn orders_of_a_die() -> List<List<Int>> {
  all_inputs(6, 6)
    .filter(order => Set.of(order).size == 6)
    .map(order => order.map(face => face + 1))
}

// Whether there were this many different answers, and each came equally often.
fn is_even<Answer: Key>(counts: Map<Answer, Int>, outcomes: Int) -> Bool {
  counts.size == outcomes and Set.of(counts.values()).size == 1
}

test "the orders of a die's faces shuffle and pick evenly" {
  var shuffles = Map<Text, Int>(), picks = Map<Text, Int>()
  for order in orders_of_a_die() {
    var shuffler = finished(order), picker = finished(order)
    shuffles.increment(shuffler.shuffle(["A", "B", "C"]).join("")) catch Shortage(_) {}
    picks.increment(picker.pick(1, ["A", "A", "B"]).join("")) catch Shortage(_) {}
  }

  expect is_even(shuffles, 6) and shuffles["ABC"] >= 100
  expect picks["A"] == 2 * picks["B"]
}

test "a shortage's figure says nothing of what's asked for in its place" {
  var hundreds = Map<Int, Int>(), coins = Map<Int, Map<Int, Int>>()
  for order in orders_of_a_die() {
    var drawer = finished(order)
    hundreds.increment(drawer.number(1, 100)) catch Shortage(short) {
      coin = drawer.number(1, 2) catch Shortage(_) { continue }
      coins.get_or_insert(short.needed, Map()).increment(coin)
    }
  }

  expect is_even(hundreds, 100)
  expect coins.size > 1 and coins.all((_, counts) => is_even(counts, 2))
}

test "answers are fair for any bias, whatever came before and however a shortage is met" {
  dependence = each(Dependence.all)
  limits = fairbits.Limits { halt_run: 5 }
  options = Options { method: each(fairbits.Method.all), block_size: 5, limits }
  gives_up = each(true, false)
  asks: List<(Ask, Int)> = [
    (:bits(1), 2),
    (:number(1, 3), 3),
    (:pick(1, up_to(3)), 3),
    (:shuffle(up_to(2)), 2),
  ]

  // This counts answers by a class of equally likely inputs, all that was seen, and their outcomes.
  var groups = Map<(List<Int>, Text, Int), Map<List<Int>, Int>>()
  for input in all_inputs(2, 15) {
    class = class_of(input, dependence)
    var drawer = Drawer(dependence, options), seen = "", turn = 0
    loop {
      (ask, outcomes) = asks[turn % asks.size]
      seen.add("{drawer.spent()} {drawer.unspent()} ")
      given = answer(edit drawer, ask) catch failure {
        seen.add("{failure} ")
        if gives_up { turn += 1 }
        fed = drawer.yield().fed
        if fed == input.size { break }
        if drawer.halted() is not none { drawer.reset() }
        drawer.push(input[fed..fed + 5]) catch _ { continue }
        drawer.finish()
        continue
      }

      groups.get_or_insert((class, seen, outcomes), Map()).increment(given)
      seen.add("{given} ")
      turn += given[0]
    }
  }

  expect groups.any(((_, seen, _), _) => seen.contains("[") and seen.contains("halted"))
  expect groups.all(((_, _, outcomes), counts) => is_even(counts, outcomes))
}

test "asking early and rolling on gives the same answers as rolling first" {
  symbols = fair_rolls(each(1..=3), 2000)
  asks: List<Ask> = [
    :shuffle(up_to(52)),
    :number(-3, 3),
    :numbers(5, 1, 6),
    :bits(9),
    :pick(6, up_to(49)),
  ]

  // Small blocks make requests run short partway.
  options = each(Options {}, Options { block_size: 6 })
  var late = Drawer(:independent, options), early = Drawer(:independent, options)
  late.push(symbols)
  for turn in 0..5 * asks.size {
    ask = asks[turn % asks.size]
    expect early.answer_rolling_on(ask, symbols) == answer(edit late, ask)
  }
}

fn Drawer.answer_rolling_on(edit self, ask: Ask, symbols: [Int]) -> List<Int> {
  loop {
    return answer(edit self, ask) catch Shortage(_) {
      @push([symbols[@yield().fed]])
      continue
    }
  }
}

test "requests spend little more than the logarithm of their outcomes" {
  var drawer = finished(fair_rolls(8, 100_000))
  for _ in 0..1000 { expect drawer.shuffle(up_to(52)).sorted() == up_to(52) }
  shuffling = drawer.spent()
  expect shuffling <= 228_000

  expect drawer.numbers(1000, 1, 6).size == 1000
  expect drawer.spent() - shuffling <= 2620
}

// A slow account of the rule from bits to answers, which goes a bit and a digit at a time. It's
// only given lists from `up_to`, so picks from lists of one length are equal.
type Model {
  extractor: Extractor,
  bits: List<Bool> = [],
  spent: Int = 0,
  // The request that spent the latest bits and ran short, and where its bits began.
  unfinished: (Ask, Int)? = none,
}

fn Model.reset(edit self) {
  if @extractor.halted is not none {
    @spent = @bits.size
    @unfinished = none
  }

  @extractor.reset()
}

type Reply = answer(List<Int>) | impossible | halted(Halted) | short(Int)

fn Model.reply(edit self, ask: Ask) -> Reply {
  match ask {
    :number(low, high) => @reply(:numbers(1, low, high))
    :shuffle(items) => @reply(:pick(items.size, items))
    :bits(count) => @draw(ask, List.filled(count, 2), choices => choices)
    :numbers(_, low, high) if low > high => :impossible
    :numbers(count, low, high) => {
      @draw(ask, List.filled(count, high - low + 1), choices => choices.map(choice => low + choice))
    }
    :pick(count, items) if count > items.size => :impossible
    :pick(count, items) => @draw(ask, List.filled_by(count, at => items.size - at), choices => {
      var hand = copy items
      for at, choice in choices { hand.swap(at, at + choice) }
      hand[..count]
    })
  }
}

fn Model.draw(edit self, ask: Ask, bases: [Int], answer_of: fn([Int]) -> List<Int>) -> Reply {
  if @extractor.halted is some(halted) { return :halted(halted) }
  var outcomes = Integer.from_int(1)
  for base in bases { outcomes = outcomes.mul_int(base) }

  start = if @unfinished is some((earlier, began)) and earlier == ask { began } else { @spent }
  var end = start, number = Integer.from_int(0), limit = Integer.from_int(0)
  loop {
    next_limit = divided(Integer.from_int(2).pow(end - start), outcomes).quotient.mul(outcomes)
    could_end_here = next_limit != limit.mul_int(2)
    limit = next_limit
    if could_end_here {
      if end > @bits.size { return :short(end - @bits.size) }
      is_hit = number.compare(limit) < 0
      if end > @spent {
        @spent = end
        @unfinished = if is_hit { none } else { (ask, start) }
      }

      if is_hit { break }
    }

    if @bits.get(end) is some(bit) { number = number.mul_int(2).add_int(Int(bit)) }
    end += 1
  }

  var choices = List<Int>()
  for base in reverse bases {
    division = divided(number, Integer.from_int(base))
    choices.insert(0, division.remainder.to_int() else panic("it's below an Int"))
    number = division.quotient
  }

  :answer(answer_of(choices))
}

fn divided(a: Integer, b: Integer) -> big.Division { a.div_rem_floor(b) else panic("no base is 0") }

fn Drawer.reply(edit self, ask: Ask) -> Reply {
  Reply.answer(answer(edit self, ask)) catch failure {
    match failure {
      Impossible(_) => :impossible
      Halted(halted) => :halted(halted)
      Shortage(short) => :short(short.needed)
    }
  }
}

const some_asks: List<Ask> = [
  :number(1, 5),
  :numbers(1, 1, 5),
  :number(-2, 2),
  :number(7, 7),
  :number(6, 1),
  :numbers(2, 1, 3),
  :numbers(0, 1, 6),
  :numbers(29, -2, 3),
  :pick(1, up_to(5)),
  :pick(3, up_to(3)),
  :pick(3, up_to(9)),
  :pick(4, up_to(3)),
  :shuffle(up_to(3)),
  :shuffle(up_to(22)),
  :bits(0),
  :bits(1),
  :bits(5),
]

test "a drawer agrees with an extractor and the plain rule" (
  seed: Int,
  dependence: Dependence,
  method: fairbits.Method,
) {
  var rng = random.new(seed), ask = some_asks[0]
  limits = fairbits.Limits { warn_run: 4, halt_run: 6 }
  options = Options { method, block_size: rng.between(2, 12), limits }
  var drawer = Drawer(dependence, options)
  var model = Model { extractor: Extractor(dependence, options) }
  for _ in 0..300 {
    match rng.below(13) {
      0..=3 => {
        faces = [1, 2, 3, 6, 6, 6][rng.below(6)]
        symbols = List.filled_by(rng.below([4, 4, 12, 90][rng.below(4)]), _ => rng.below(faces))
        model.extractor.push(symbols, edit model.bits) catch _ {}
        expect halt_of(() => drawer.push(symbols)) == model.extractor.halted
      }
      4 => {
        model.extractor.finish(edit model.bits) catch _ {}
        expect halt_of(() => drawer.finish()) == model.extractor.halted
      }
      5 => {
        model.reset()
        drawer.reset()
      }
      6 => {
        count = rng.below(8)
        expect refusal_of(() => drawer.take_back(count))
          == refusal_of(() => model.extractor.take_back(count))
      }
      else => {
        if rng.below(2) == 0 { ask = some_asks[rng.below(some_asks.size)] }
        expect drawer.reply(ask) == model.reply(ask)
      }
    }

    expect drawer.yield() == model.extractor.yield and drawer.halted() == model.extractor.halted
    expect drawer.warnings() == model.extractor.warnings()
    expect drawer.spent() == model.spent
      and drawer.spent() + drawer.unspent() == drawer.yield().bits
  }
}

test "after a halt and a reset, a drawer answers just as a new one would" (
  seed: Int,
  dependence: Dependence,
  method: fairbits.Method,
) {
  var rng = random.new(seed), ask = some_asks[rng.below(some_asks.size)]
  options = Options { method, block_size: rng.between(2, 12) }
  var mended = Drawer(dependence, options), fresh = Drawer(dependence, options)

  // Some drawers are left with unspent bits, and some with a request that ran short.
  mended.push(List.filled_by(rng.below(40), _ => rng.below(6)))
  for _ in 0..each(0, 1, 40) { _ = mended.reply(ask) }
  failing = each(List.filled(100, 1), digits(("1".repeat(39) + "2").repeat(6)))
  expect mended.push(failing) fails Halted { .. }
  mended.reset()

  for _ in 0..20 {
    symbols = List.filled_by(rng.below(30), _ => rng.below(6))
    mended.push(symbols)
    fresh.push(symbols)
    expect mended.reply(ask) == fresh.reply(ask)
    ask = some_asks[rng.below(some_asks.size)]
  }
}

fn halt_of(call: fn() fails Halted) -> Halted? {
  call() catch halted { return halted }
  none
}

fn refusal_of(call: fn() fails TooFarBack) -> TooFarBack? {
  call() catch refusal { return refusal }
  none
}
