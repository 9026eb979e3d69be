// Compares the warnings and halts with a slow model, which shares no code with the health checks.

import ../fairbits { Dependence, Direction, Halted, Limits, Method, Options, Warning }
import ../helpers { Face, SmallBlock, cycled }
import ./session { Session }

// The health checks as README.md describes them, worked out afresh from all since the last reset.
type PlainChecks {
  limits: Limits,
  seen: List<Int> = [],
  window_start: Size = 0,
  cuts: List<Int> = [0],  // Where each block began.
  latest: [Warning?; 5] = [none; 5],
  cause: Warning? = none,
}

fn PlainChecks.see(edit self, symbol: Int) {
  @seen.push(symbol)
  run = longest_ending(@seen, ending => ending[0] == symbol)
  if run >= @limits.warn_run { @latest[0] = :stuck(symbol, run) }

  swings = longest_ending(@seen, ending => alternates(ending.first_items(3)))
  if swings >= @limits.warn_run {
    pair = @seen.last_items(2).sorted()
    @latest[1] = :alternating(pair[0], pair[1], swings)
  }

  // A stretch that's in order has taken a step for each different symbol after its first.
  for direction in Direction.all {
    size = longest_ending(@seen, ending => is_in_order(ending.first_items(2), direction))
    steps = Set.of(@seen.last_items(size)).size - 1
    if steps >= @limits.warn_run { @latest[3] = :trending(direction, steps) }
  }

  for period in 1..=16 {
    size = repeating_ending(@seen, period)
    if size - period < @limits.warn_run { continue }
    if period >= 3 { @latest[4] = :cycling(period, size) }
    break
  }
}

fn PlainChecks.end_block(edit self) {
  last = @seen.last() else return
  @cuts.push(@seen.size)
  run = @cuts
      .map(cut => @seen.size - cut)
      .first_where(size => { @seen.last_items(size).all(symbol => symbol == last) })
    else 0

  if run >= @limits.halt_run {
    @cause = :stuck(last, run)
    return
  }

  window = copy @seen[@window_start..]
  if window.size < @limits.window { return }
  @window_start = @seen.size

  @latest[2] = lopsided_over(window, @limits.warn_percent) else @latest[2]
  @cause = lopsided_over(window, @limits.halt_percent)
}

fn PlainChecks.finish(edit self) {
  @end_block()
  window = copy @seen[@window_start..]
  if @cause is none and window.size >= @limits.window.ceil_div(2) {
    @latest[2] = lopsided_over(window, @limits.warn_percent) else @latest[2]
  }
}

// How many of the last symbols have a shape. An ending is only tried if the shorter ones had it, so
// `has_shape` need only look at how it starts.
fn longest_ending(symbols: [Int], has_shape: fn([Int]) -> Bool) -> Size {
  var size = 0
  while size < symbols.size and has_shape(symbols.last_items(size + 1)) { size += 1 }
  size
}

fn alternates(symbols: [Int]) -> Bool {
  for at in 1..symbols.size {
    if symbols[at] == symbols[at - 1] or symbols[at] != symbols[at % 2] { return false }
  }

  true
}

fn is_in_order(symbols: [Int], direction: Direction) -> Bool {
  if direction == :rising { symbols.is_sorted() } else { symbols.reversed().is_sorted() }
}

// How many of the last symbols repeat with this period, counting their first round.
fn repeating_ending(symbols: [Int], period: Int) -> Size {
  longest_ending(symbols, ending => ending.size <= period or ending[0] == ending[period])
}

// The first symbol that's over the limit is named: the commonest, and of those the lowest.
fn lopsided_over(window: [Int], percent: Int) -> Warning? {
  for symbol in window.sorted_by(face => (-window.count(other => other == face), face)) {
    count = window.count(other => other == symbol)
    if 100 * count > percent * window.size { return :lopsided(symbol, count, window.size) }
  }

  none
}

type Repeats = Int where 1 <= it <= 5

type Majority = Int where 50 <= it <= 100

type Period = Int where 1 <= it <= 18

type Action =
  | repeat(Face, Repeats)
  | alternate(Face, Face, Repeats)
  | sweep([Int; 6], Direction)
  | cycle([Face; 18], Period, Repeats, Repeats)
  | finish
  | reset

test "the warnings and the reason for a halt agree with a plain account" (
  actions: List<Action>,
  dependence: Dependence,
  method: Method,
  block_size: SmallBlock,
  lengths: [SmallBlock; 3],
  percents: [Majority; 2],
) {
  drawn = Limits {
    warn_run: lengths[0],
    halt_run: lengths[1],
    window: lengths[2],
    // Below a half, several symbols can be over the limit.
    warn_percent: percents[0] - each(0, 50),
    halt_percent: percents[1] - each(0, 50),
  }

  // Limits this low would halt most long streaks before they got a warning.
  limits = each(drawn, Limits { ..drawn, halt_run: Int.max_value(), halt_percent: 100 })

  var session = Session(dependence, Options { method, block_size, limits })
  var plain = PlainChecks { limits }, fed = 0, halted_after = 0
  for action in actions {
    var symbols = List<Int>()
    match action {
      :repeat(face, count) => symbols.grow_by(count, face)
      :alternate(a, b, count) => for _ in 0..count { symbols.extend([Int(a), Int(b)]) }
      :sweep(readings, direction) => {
        symbols = readings.sorted()
        if direction == :falling { symbols.reverse() }
      }
      :cycle(faces, period, rounds, extra) =>
        symbols = cycled(faces[..period].map(face => Int(face)), period * rounds + extra)
      :finish => {
        session.finish() catch _ {}
        if plain.cause is none {
          plain.finish()
          halted_after = fed
        }
      }
      :reset => {
        session.reset()
        plain = PlainChecks { limits }
      }
    }

    session.push(symbols) catch _ {}
    for symbol in symbols {
      fed += 1
      if plain.cause is not none { continue }
      halted_after = fed
      plain.see(symbol)
      if plain.seen.size - plain.cuts[plain.cuts.size - 1] == block_size { plain.end_block() }
    }

    expect session.warnings() == plain.latest.filter_map(warning => warning)
    expect session.halted() == plain.cause.map(cause => Halted { cause, after: halted_after })
  }
}
