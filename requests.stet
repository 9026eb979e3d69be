// Numbers the outcomes of each kind of request from 0. A request is a series of choices, and those
// are the digits of its outcome, with the first highest. Each digit's base is its number of
// options.

part proofs/requests

import big { Integer, Nat }

pub type Request = numbers(count: Size, low: Int, high: Int) | pick(count: Size, size: Size)

pub fn Request.outcomes(self) -> Nat {
  proved require @is_possible()
  claim result.value() == @total()

  @ways(0, @count())
}

// The fewest bits that a large request could need, found without counting its outcomes, which might
// not even fit in memory. It's none for a request that's quick to count.
pub fn Request.estimated_bits(self) -> Int? {
  if @count() <= 100 { return none }

  // This outweighs any rounding, so the estimate may be a little low but is never high.
  margin = 1.0 - 1e-12
  logarithm = match self {
    :numbers(count, _, _) => margin * F64(count) * F64(@base(0)).ln()
    :pick(count, size) => margin * F64(size + 1).ln_gamma() - F64(size - count + 1).ln_gamma()
  }

  (logarithm / F64(2).ln()).ceil().to_int() else panic("no request needs more than 2^62 bits")
}

// The choices that an outcome stands for.
pub fn Request.choices(self, outcome: Nat) -> List<u64> {
  proved require @is_possible() and outcome.value() < @total()
  claim @spells(result, outcome.value())

  var choices = List<u64>()
  @split(outcome, 0, @count(), edit choices)
  choices
}

// The positions that a pick's choices stand for. Each place in turn swaps its item with the one
// that's `choice` places further on (Fisher and Yates).
pub fn positions(choices: [u64]) -> List<Int> {
  claim result == picked_by(choices)

  // Only the moves are kept, so that a small pick from a long list is quick.
  var moved = Map<Int, Int>(), picked = List<Int>()
  for place, choice in choices {
    invariant every later: Int {
      if later >= place {
        (moved.get(later) else later) == position_at(choices[..place], later)
      }
    }

    other = place + Int(choice)
    picked.push(moved.get(other) else other)
    moved[other] = moved.get(place) else place
  }

  picked
}

pub fn Request.count(self) -> Size {
  match self {
    :numbers(count, _, _) | :pick(count, _) => count
  }
}

// How many options a choice has. The widest range has 2^64.
fn Request.base(self, at: Size) -> i128 {
  match self {
    :numbers(_, low, high) => i128(high) - low + 1
    :pick(_, size) => size - at
  }
}

// How many ways there are to make the choices in `from..to`.
fn Request.ways(self, from: Size, to: Size) -> Nat {
  proved require @is_possible() and from <= to <= @count()
  claim result.value() == @product(from, to)
  claim terminates
  decreases to - from

  if self is :numbers(_, _, _) or to - from <= 1 { return nat(@base(from)).pow(to - from) }
  middle = (from + to) / 2
  proof products_join(self, from, middle, to)

  // allow(deep-input): each level halves the choices.
  @ways(from, middle).mul(@ways(middle, to))
}

// Appends the choices in `from..to`, which are the digits of `number`. It goes by halves, since
// dividing off one digit at a time would take quadratic time.
fn Request.split(self, number: Nat, from: Size, to: Size, edit choices: List<u64>) {
  proved require @is_possible() and from <= to <= @count() and choices.size == from
  proved require number.value() < @product(from, to)
  claim (old choices).is_prefix_of(choices) and choices.size == to
  claim @allows(from, choices[from..]) and @number_of(from, choices[from..]) == number.value()
  claim terminates
  decreases to - from

  if to - from == 1 {
    choices.push(number.to_u64() else panic("no base is above 2^64"))
  } else if to > from {
    middle = (from + to) / 2
    halves = number.div_rem(@ways(middle, to)) else panic("every choice has an option")
    proof products_join(self, from, middle, to)

    // allow(deep-input): each level halves the choices.
    @split(halves.quotient, from, middle, edit choices)
    @split(halves.remainder, middle, to, edit choices)
    proof digits_join(self, from, choices[from..middle], choices[middle..])
  }
}

fn nat(n: i128) -> Nat { Integer.from_i128(n).magnitude }
