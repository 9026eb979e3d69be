// Checks raffles as a stranger would, by README.md's steps and with only what they say to publish.
// If those steps change, change this file to match.

import ./fairbits { Dependence, Drawer, Extractor, Options }

type Request =
  | number(Int, Int)
  | numbers(Size, Int, Int)
  | pick(Size, Text)
  | shuffle(Text)
  | bits(Size)

type Entry = roll(Int) | finish | reset | answered(Request) | gave_up(spent: Size)

data Record { dependence: Dependence, options: Options, entries: List<Entry> = [] }

type Checker { extractor: Extractor, bits: List<Bool> = [], spent: Size = 0 }

// The answers that the steps lead to.
fn check(record: Record) -> List<Text> {
  var checker = Checker { extractor: Extractor(record.dependence, record.options) }
  var answers = List<Text>()
  for entry in record.entries {
    match entry {
      :roll(symbol) => checker.extractor.push([symbol], edit checker.bits) catch _ {}
      :finish => checker.extractor.finish(edit checker.bits) catch _ {}
      :reset => checker.extractor.reset()
      :gave_up(spent) => checker.spent = spent
      :answered(request) => if checker.read_hit(request) is some(x) {
        answers.push(request.answer(x))
      }
    }
  }

  answers
}

// Returns X, or none if the bits so far make no hit.
fn Checker.read_hit(edit self, request: Request) -> Int? {
  var n = 1
  for base in request.bases() { n *= base }
  if n == 1 { return 0 }

  start = @spent
  var x = 0
  for k in 1..=@bits.size - start {
    x = 2 * x + Int(@bits[start + k - 1])
    if x < n * ((1 << k) / n) {
      @spent = start + k
      return x
    }
  }

  none
}

fn Request.bases(self) -> List<Int> {
  match self {
    :number(low, high) => [high - low + 1]
    :numbers(count, low, high) => List.filled(count, high - low + 1)
    :pick(count, entrants) => List.filled_by(count, at => entrants.size - at)
    :shuffle(entrants) => List.filled_by(entrants.size, at => entrants.size - at)
    :bits(count) => List.filled(count, 2)
  }
}

fn Request.answer(self, x: Int) -> Text {
  var choices = List<Int>(), quotient = x
  for base in reverse @bases() {
    choices.insert(0, quotient % base)
    quotient /= base
  }

  match self {
    :number(low, _) | :numbers(_, low, _) => "{choices.map(choice => low + choice)}"
    :bits(_) => "{choices}"
    :pick(_, entrants) | :shuffle(entrants) => {
      var items = entrants.char_list()
      for place, choice in choices { items.swap(place, place + choice) }
      letters(items[..choices.size])
    }
  }
}

fn letters(items: [Char]) -> Text { items.map(item => "{item}").join("") }

// Runs a raffle honestly, and keeps the record to publish.
type Organizer { drawer: Drawer, record: Record, answers: List<Text> = [] }

fn Organizer.new(dependence: Dependence, options: Options = Options {}) -> Organizer {
  Organizer { drawer: Drawer(dependence, options), record: Record { dependence, options } }
}

fn Organizer.push(edit self, symbols: [Int]) {
  @drawer.push(symbols) catch _ {}
  for symbol in symbols { @record.entries.push(:roll(symbol)) }
}

fn Organizer.finish(edit self) {
  @drawer.finish() catch _ {}
  @record.entries.push(:finish)
}

fn Organizer.ask(edit self, request: Request) {
  answer = @draw(request) catch _ {
    @record.entries.push(:gave_up(@drawer.spent()))
    return
  }

  @record.entries.push(:answered(request))
  @answers.push(answer)
}

fn Organizer.draw(edit self, request: Request) -> Text {
  match request {
    :number(low, high) => "[{@drawer.number(low, high)}]"
    :numbers(count, low, high) => "{@drawer.numbers(count, low, high)}"
    :pick(count, entrants) => letters(@drawer.pick(count, entrants.char_list()))
    :shuffle(entrants) => letters(@drawer.shuffle(entrants.char_list()))
    :bits(count) => "{@drawer.bits(count).map(bit => Int(bit))}"
  }
}

test "a raffle passes its check after another was given up" {
  (entrants, winners, spent) = each(("STUVWXYZ", "UV", 9), ("RSTUVWXYZ", "SW", 13))
  var organizer = Organizer(:independent)
  organizer.push([6, 2, 5, 2, 4, 5])
  organizer.finish()
  organizer.ask(:pick(2, "ABCDEFGH"))
  organizer.push([6, 2, 6, 6, 1, 4, 6, 3, 6, 6, 5, 2])
  organizer.finish()
  organizer.ask(:pick(2, entrants))
  expect organizer.answers == [winners] and organizer.drawer.spent() == spent
  expect check(organizer.record) == [winners]
}
