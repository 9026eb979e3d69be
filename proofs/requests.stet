// Why each answer to a request comes from exactly one of its outcomes.

part of requests

pub spec fn Request.is_possible(self) -> Bool {
  match self {
    :numbers(_, low, high) => low <= high
    :pick(count, size) => count <= size
  }
}

pub spec fn Request.total(self) -> Int { @product(0, @count()) }

// Whether `choices` are the digits of `outcome`.
pub spec fn Request.spells(self, choices: [u64], outcome: Int) -> Bool {
  choices.size == @count() and @allows(0, choices) and @number_of(0, choices) == outcome
}

spec fn Request.options(self, at: Int) -> Int {
  match self {
    :numbers(_, low, high) => high - low + 1
    :pick(_, size) => size - at
  }
}

spec fn Request.product(self, from: Int, to: Int) -> Int {
  claim if @is_possible() and to <= @count() { result >= 1 }
  claim if self is :numbers(_, _, _) { result == big.power(@options(0), to - from) }
  decreases to - from

  if to <= from { 1 } else { @product(from, to - 1) * @options(to - 1) }
}

spec fn Request.allows(self, from: Int, choices: [u64]) -> Bool {
  every at, choice in choices { choice < @options(from + at) }
}

spec fn Request.number_of(self, from: Int, choices: [u64]) -> Int {
  last = choices.last() else return 0
  rest = choices[..choices.size - 1]
  @number_of(from, rest) * @options(from + rest.size) + Int(last)
}

// Each series of choices is spelled by an outcome, which spells no other.
pub proof fn choices_have_outcomes_of_their_own(request: Request, a: [u64], b: [u64]) {
  require a.size == b.size, request.allows(0, a), request.allows(0, b)
  claim 0 <= request.number_of(0, a) < request.product(0, a.size)
  claim if request.number_of(0, a) == request.number_of(0, b) { a == b }

  if a.size > 0 {
    last = a.size - 1
    choices_have_outcomes_of_their_own(request, a[..last], b[..last])
  }
}

proof fn products_join(request: Request, from: Int, middle: Int, to: Int) {
  require from <= middle <= to
  claim request.product(from, to) == request.product(from, middle) * request.product(middle, to)
  decreases to - middle

  if to > middle { products_join(request, from, middle, to - 1) }
}

proof fn digits_join(request: Request, from: Int, a: [u64], b: [u64]) {
  spec middle = from + a.size
  claim request.number_of(from, a + b)
    == request.number_of(from, a) * request.product(middle, middle + b.size)
      + request.number_of(middle, b)

  if b.size > 0 { digits_join(request, from, a, b[..b.size - 1]) }
}

// The positions that some choices pick.
pub spec fn picked_by(choices: [u64]) -> [Int] {
  claim result.size == choices.size

  last = choices.last() else return []
  rest = choices[..choices.size - 1]
  picked_by(rest) + [position_at(rest, rest.size + Int(last))]
}

// The position that an item began in, if the choices' swaps have brought it to `place`.
spec fn position_at(choices: [u64], place: Int) -> Int {
  last = choices.last() else return place
  rest = choices[..choices.size - 1]
  position_at(rest, swapped(place, rest.size, rest.size + Int(last)))
}

spec fn place_of(choices: [u64], position: Int) -> Int {
  last = choices.last() else return position
  rest = choices[..choices.size - 1]
  swapped(place_of(rest, position), rest.size, rest.size + Int(last))
}

spec fn swapped(place: Int, a: Int, b: Int) -> Int {
  if place == a { b } else if place == b { a } else { place }
}

spec fn stay_within(choices: [u64], size: Int) -> Bool {
  every at, choice in choices { at + Int(choice) < size }
}

// Whatever has been picked so far, each position is in just one place, and the next choice can
// reach that place exactly if the position hasn't been picked. So each pick comes from one series
// of choices.
pub proof fn unpicked_positions_have_choices_of_their_own(
  choices: [u64],
  size: Int,
  position: Int,
  other: Int,
) {
  require stay_within(choices, size)

  spec place = place_of(choices, position)
  claim (position_at(choices, other) == position) == (other == place)
  claim (choices.size <= place < size)
    == (0 <= position < size and not picked_by(choices).has(position))

  if choices.last() is some(last) {
    rest = choices[..choices.size - 1]
    chosen = rest.size + Int(last)
    unpicked_positions_have_choices_of_their_own(
      rest,
      size,
      position,
      swapped(other, rest.size, chosen),
    )
    unpicked_positions_have_choices_of_their_own(rest, size, position, chosen)
  }
}

pub proof fn no_position_is_picked_twice(choices: [u64], size: Int) {
  require stay_within(choices, size)

  spec picked = picked_by(choices)
  claim every at, position in picked { 0 <= position < size and not picked[..at].has(position) }

  if choices.last() is some(last) {
    rest = choices[..choices.size - 1]
    chosen = rest.size + Int(last)
    no_position_is_picked_twice(rest, size)
    unpicked_positions_have_choices_of_their_own(rest, size, position_at(rest, chosen), chosen)
  }
}
