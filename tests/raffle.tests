// Checks raffles as a stranger would, by README.md's steps and with only what they say to publish.
// If those steps change, change this file to match.

import random
import ../fairbits { Dependence, Drawer, Extractor, Limits, Method, Options }
import ../helpers { twelve }
import ./asks { Ask, answer }

type Entry = roll(Int) | finish | reset | tried(Ask)

data Record { dependence: Dependence, options: Options, entries: List<Entry> = [] }

data OpenRequest { ask: Ask, start: Size }

type Checker {
  extractor: Extractor,
  bits: List<Bool> = [],
  spent: Size = 0,
  open: OpenRequest? = none,
}

// The answers that the steps lead to.
fn check(record: Record) -> List<List<Int>> {
  var checker = Checker { extractor: Extractor(record.dependence, record.options) }
  var answers = List<List<Int>>()
  for entry in record.entries {
    match entry {
      :roll(symbol) => checker.extractor.push([symbol], edit checker.bits) catch _ {}
      :finish => checker.extractor.finish(edit checker.bits) catch _ {}
      :reset => checker.reset()
      :tried(ask) => if checker.read_hit(ask) is some(x) { answers.push(read_off(ask, x)) }
    }
  }

  answers
}

fn Checker.reset(edit self) {
  if @extractor.halted is not none {
    @spent = @bits.size
    @open = none
  }

  @extractor.reset()
}

// Returns X, or none if the try has no answer.
fn Checker.read_hit(edit self, ask: Ask) -> Int? {
  if is_impossible(ask) or @extractor.halted is not none { return none }
  var n = 1
  for base in bases_of(ask) { n *= base }
  if n == 1 { return 0 }

  start = if @open is some(open) and kind_of(open.ask) == kind_of(ask) {
    open.start
  } else {
    @spent
  }

  var x = 0
  for k in 1..=@bits.size - start {
    x = 2 * x + Int(@bits[start + k - 1])
    if x < n * ((1 << k) / n) {
      @spent = start + k
      @open = none
      return x
    }
  }

  for k in reverse 1..@bits.size - start + 1 {
    if (1 << k) / n % 2 == 1 {
      @spent = start + k
      @open = OpenRequest { ask, start }
      break
    }
  }

  none
}

fn is_impossible(ask: Ask) -> Bool {
  match ask {
    :number(low, high) | :numbers(_, low, high) => low > high
    :pick(count, entrants) => count > entrants.size
    :shuffle(_) | :bits(_) => false
  }
}

// Requests of one kind count as the same.
fn kind_of(ask: Ask) -> Text {
  match ask {
    :number(low, high) => "1 from {low} to {high}"
    :numbers(count, low, high) => "{count} from {low} to {high}"
    :pick(count, entrants) => "{count} of {entrants.size} items"
    :shuffle(entrants) => "{entrants.size} of {entrants.size} items"
    :bits(count) => "{count} bits"
  }
}

fn bases_of(ask: Ask) -> List<Int> {
  match ask {
    :number(low, high) => [high - low + 1]
    :numbers(count, low, high) => List.filled(count, high - low + 1)
    :pick(count, entrants) => List.filled_by(count, at => entrants.size - at)
    :shuffle(entrants) => List.filled_by(entrants.size, at => entrants.size - at)
    :bits(count) => List.filled(count, 2)
  }
}

fn read_off(ask: Ask, x: Int) -> List<Int> {
  var choices = List<Int>(), quotient = x
  for base in reverse bases_of(ask) {
    choices.insert(0, quotient % base)
    quotient /= base
  }

  match ask {
    :number(low, _) | :numbers(_, low, _) => choices.map(choice => low + choice)
    :bits(_) => choices
    :pick(_, entrants) | :shuffle(entrants) => {
      var items = copy entrants
      for place, choice in choices { items.swap(place, place + choice) }
      items[..choices.size]
    }
  }
}

// Runs a raffle honestly, and keeps the record to publish.
type Organizer { drawer: Drawer, record: Record, answers: List<List<Int>> = [] }

fn Organizer.new(dependence: Dependence, options: Options = Options {}) -> Organizer {
  Organizer { drawer: Drawer(dependence, options), record: Record { dependence, options } }
}

fn Organizer.push(edit self, symbols: [Int]) {
  @drawer.push(symbols) catch _ {}
  for symbol in symbols { @record.entries.push(:roll(symbol)) }
}

fn Organizer.finish(edit self) {
  @drawer.finish() catch _ {}
  @record.entries.push(:finish)
}

fn Organizer.reset(edit self) {
  @drawer.reset()
  @record.entries.push(:reset)
}

fn Organizer.take_back(edit self, count: Size) {
  @drawer.take_back(count) catch _ { return }
  for _ in 0..count {
    last = @record.entries.find_last_where(entry => entry is :roll(_)) else panic("it was fed")
    @record.entries.remove(last)
  }
}

fn Organizer.ask(edit self, ask: Ask) {
  @record.entries.push(:tried(ask))
  given = answer(edit @drawer, ask) catch _ { return }
  @answers.push(given)
}

// Each entrant is a letter.
fn named(letters: Str) -> List<Int> { letters.bytes.map(letter => Int(letter)) }

test "a raffle passes its check after another was given up" {
  (entrants, winners, spent) = each(("STUVWXYZ", "UV", 9), ("RSTUVWXYZ", "SW", 13))
  var organizer = Organizer(:independent)
  organizer.push([6, 2, 5, 2, 4, 5])
  organizer.finish()
  organizer.ask(:pick(2, named("ABCDEFGH")))
  organizer.push(twelve)
  organizer.finish()
  organizer.ask(:pick(2, named(entrants)))
  expect organizer.answers == [named(winners)] and organizer.drawer.spent() == spent
  expect check(organizer.record) == [named(winners)]
}

// Each row has requests with the same N, of which only some count as the same request.
const lookalikes: List<List<Ask>> = [
  [
    :number(1, 5),
    :numbers(1, 1, 5),
    :number(0, 4),
    :pick(1, named("ABCDE")),
    :pick(1, named("VWXYZ")),
  ],
  [:shuffle(named("ABC")), :pick(3, named("XYZ")), :pick(2, named("ABC")), :number(1, 6)],
  [:numbers(2, 1, 3), :numbers(2, 0, 2), :number(1, 9)],
  [:pick(2, named("ABCDEFGHI")), :pick(2, named("RSTUVWXYZ")), :number(1, 72)],
  [:bits(2), :numbers(2, 0, 1), :number(1, 4)],
  [:bits(0), :number(7, 7), :pick(0, named("ABC")), :shuffle(named("A"))],
  [:number(2, 1), :pick(4, named("ABC"))],
]

test "every honest raffle passes its check, whatever was given up or come back to" (
  seed: Int,
  dependence: Dependence,
  method: Method,
) {
  var rng = random.new(seed), row = 0
  options = Options { method, block_size: rng.between(2, 8), limits: Limits { halt_run: 6 } }
  var organizer = Organizer(dependence, options)

  // A source that sticks is halted for much of the time, so few of its requests carry on.
  sticks = each(false, true)
  for _ in 0..2000 {
    match rng.below(24) {
      0..=6 => organizer.push(List.filled_by(rng.below(4), _ => rng.below(3)))
      7 if sticks => organizer.push(List.filled(rng.below(16), 1))
      8 | 9 => organizer.finish()
      10 | 11 => organizer.reset()
      12 => organizer.take_back(rng.below(4))
      else => {
        if rng.below(5) == 0 { row = rng.below(lookalikes.size) }
        organizer.ask(lookalikes[row][rng.below(lookalikes[row].size)])
      }
    }
  }

  expect check(organizer.record) == organizer.answers
}
