// What the tests share. None of it calls the package.

import random
import ./fairbits { Dependence, Limits, Warning }

// The rolls of README.md's examples.
pub const twelve: List<Int> = [6, 2, 6, 6, 1, 4, 6, 3, 6, 6, 5, 2]

// Limits that a few symbols can trip.
pub const short_runs = Limits { warn_run: 3, halt_run: 4 }
pub const small_windows = Limits { halt_percent: 70, window: 5 }

// Generated inputs are kept small, so that they repeat symbols and fill blocks.
pub type Face = Int where 0 <= it <= 2
pub type SmallBlock = Int where 2 <= it <= 9

// Reads "0120" as four symbols.
pub fn digits(text: Str) -> List<Int> { text.bytes.map(digit => Int(digit) - Int('0')) }

pub fn spelled(bits: [Bool]) -> Text {
  bits.map(bit => if bit { "1" } else { "0" }).join("")
}

pub fn texts(warnings: [Warning]) -> List<Text> { warnings.map(warning => "{warning}") }

// Every sequence of `length` rolls of a die whose faces are numbered from 0.
pub fn all_inputs(faces: Int, length: Size) -> List<List<Int>> {
  List.filled_by(faces.pow(length), n => List.filled_by(length, at => n / faces.pow(at) % faces))
}

pub fn rolls(seed: Int, weights: [F64], count: Size) -> List<Int> {
  var rng = random.new(seed)
  List.filled_by(count, _ => rng.weighted(weights) else panic("some face has a weight"))
}

pub fn fair_rolls(seed: Int, count: Size) -> List<Int> { rolls(seed, [1.0; 6], count) }

// The first `count` symbols of a source that shows `round` over and over.
pub fn cycled(round: [Int], count: Size) -> List<Int> {
  List.filled_by(count, at => round[at % round.size])
}

// Inputs with the same counts are equally likely to come from any independent source.
pub fn symbol_counts(input: [Int]) -> List<Int> { input.sorted() }

// Inputs with the same first symbol and the same steps are equally likely to come from any Markov
// source. This is for dice of up to ten faces.
pub fn step_counts(input: [Int]) -> List<Int> {
  steps = List.filled_by(input.size - 1, at => 10 * input[at] + input[at + 1])
  steps.sorted() + [input[0]]
}

// Inputs of one class are equally likely to come from any source that's as declared.
pub fn class_of(input: [Int], dependence: Dependence) -> List<Int> {
  match dependence {
    :independent => symbol_counts(input)
    :markov => step_counts(input)
  }
}

// Decides whether outputs of one length are exactly equally likely for every bias. They are if,
// within each class of equally likely inputs, each output of that length comes from as many inputs
// as any other does. Some input also has to give a bit, since silence is always fair.
pub fn is_fair(
  inputs: [List<Int>],
  class_of: fn([Int]) -> List<Int>,
  output_of: fn([Int]) -> List<Bool>,
) -> Bool {
  var groups = Map<(List<Int>, Int), Map<List<Bool>, Int>>()
  for input in inputs {
    output = output_of(input)
    groups.get_or_insert((class_of(input), output.size), Map()).increment(output)
  }

  groups.any(((_, length), _) => length > 0) and groups.all(((_, length), outputs) => {
    outputs.size == 1 << length and Set.of(outputs.values()).size == 1
  })
}

test "is_fair refuses raw rolls and silence, and accepts von Neumann's pairs" {
  pairs = all_inputs(2, 2)
  expect not is_fair(pairs, symbol_counts, pair => [pair[0] == 1])
  expect not is_fair(pairs, symbol_counts, _ => [])
  expect is_fair(pairs, symbol_counts, pair => if pair[0] == pair[1] { [] } else { [pair[0] == 1] })
}
