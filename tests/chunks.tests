// How the input is split into chunks never changes the output.

import ../fairbits { Dependence, Halted, Limits, Method, Options }
import ../helpers { Face, SmallBlock, digits, short_runs, small_windows, spelled }
import ./session { Session, outcome_of }

// Resets at each halt, and goes on from the symbol after the one that tripped the check.
fn resumed(chunks: [List<Int>], dependence: Dependence, options: Options) -> List<Bool> {
  var session = Session(dependence, options)
  for chunk in chunks {
    var left = chunk.size
    while left > 0 {
      rest = chunk.last_items(left)
      left = 0
      session.push(rest) catch halted {
        left = session.yield().fed - halted.after
        session.reset()
      }
    }
  }

  session.finish() catch _ {}
  session.bits
}

test "chunks don't change the outcome" (
  faces: List<List<Face>>,
  dependence: Dependence,
  method: Method,
  block_size: SmallBlock,
) {
  options = Options {
    method,
    block_size,
    limits: each(Limits.never_halt(), short_runs, small_windows),
  }

  chunks = faces.map(chunk => chunk.map(face => Int(face)))
  whole = chunks.flat_map(chunk => chunk)
  expect outcome_of(chunks, dependence, options) == outcome_of([whole], dependence, options)
}

test "chunks don't change the bits of a caller who resumes from where each halt came" (
  faces: List<List<Face>>,
  dependence: Dependence,
  method: Method,
  block_size: SmallBlock,
) {
  options = Options { method, block_size, limits: each(short_runs, small_windows) }
  chunks = faces.map(chunk => chunk.map(face => Int(face))) + [List.filled(20, 0), digits("0120")]
  whole = chunks.flat_map(chunk => chunk)
  expect resumed(chunks, dependence, options) == resumed([whole], dependence, options)
}

test "a halt discards the rest of its chunk, so where the chunk ends decides what a reset saves" {
  symbols = digits("1111" + "0110")
  (cut, expected) = each((4, "10"), (8, ""))
  var session = Session(:independent, Options { block_size: 4, limits: short_runs })
  expect session.push(symbols[..cut]) fails Halted { after: 4, .. }
  session.reset()
  session.push(symbols[cut..])
  session.finish()
  expect spelled(session.bits) == expected
}
