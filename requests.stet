// Numbers the outcomes of each kind of request from 0. A request is a series of choices, and those
// are the digits of its outcome, with the first highest. Each digit's base is its number of
// options.

import big { Integer, Nat }

pub data Request { count: Size, low: Int, high: Int }

pub fn Request.outcomes(self) -> Nat { @ways(0, @count) }

// The choices that an outcome stands for.
pub fn Request.choices(self, outcome: Nat) -> List<u64> {
  var choices = List<u64>()
  @split(outcome, 0, @count, edit choices)
  choices
}

// How many options each choice has. The widest range has 2^64.
fn Request.base(self) -> i128 { i128(@high) - @low + 1 }

// How many ways there are to make the choices in `from..to`.
fn Request.ways(self, from: Size, to: Size) -> Nat { nat(@base()).pow(to - from) }

// Appends the choices in `from..to`, which are the digits of `number`. It goes by halves, since
// dividing off one digit at a time would take quadratic time.
fn Request.split(self, number: Nat, from: Size, to: Size, edit choices: List<u64>) {
  if to - from == 1 {
    choices.push(number.to_u64() else panic("no base is above 2^64"))
  } else if to > from {
    middle = (from + to) / 2
    halves = number.div_rem(@ways(middle, to)) else panic("every choice has an option")
    @split(halves.quotient, from, middle, edit choices)
    @split(halves.remainder, middle, to, edit choices)
  }
}

fn nat(n: i128) -> Nat { Integer.from_i128(n).magnitude }
