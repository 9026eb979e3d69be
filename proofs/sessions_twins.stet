// Why a whole session is fair. Its twin has the twin of each block that was used, and all the other
// symbols as they were. That only rearranges symbols within blocks, so the checks trip at the same
// places and the same blocks are used. twins.stet says what a twin is.

part of sessions

pub proof fn twins_are_fair(
  dependence: Dependence,
  options: Options,
  calls: [Call],
  symbols: [Int],
  at: Int,
) {
  spec start = Ledger { dependence, options }
  spec ledger = replayed(start, calls, symbols)
  spec other = twin(start, calls, symbols, at)
  claim can_stand_in(other, symbols, dependence)
  claim replayed(start, calls, other).bits() == flipped(ledger.bits(), at)
  claim replayed(start, calls, other).is_halted == ledger.is_halted
  claim twin(start, calls, other, at) == symbols

  feeds_in_order(dependence, options, calls, symbols)
  settled = ledger.ended[..ledger.is_used.size]
  twins = used_twins(settled, ledger.is_used, dependence, options.method, at)
  unsettled = symbols[joined(settled).size..]
  ended = twins + ledger.waiting()
  used_twins_are_fair(settled, ledger.is_used, dependence, options.method, at)
  prove ledger.ended == settled + ledger.waiting()
  prove symbols == joined(settled) + unsettled
  stand_ins_join(joined(twins), joined(settled), unsettled, unsettled, dependence)

  prove rearranges(ended, ledger.ended)
  replays_agree(dependence, options, calls, symbols, other, ended)
  prove replayed(start, calls, other).ended[..ledger.is_used.size] == twins
}

pub spec fn twin(start: Ledger, calls: [Call], symbols: [Int], at: Int) -> [Int] {
  ledger = replayed(start, calls, symbols)
  settled = ledger.ended[..ledger.is_used.size]
  twins = used_twins(settled, ledger.is_used, start.dependence, start.options.method, at)
  joined(twins) + symbols[min(joined(settled).size, symbols.size)..]
}

spec fn used_twins(
  settled: [[Int]],
  is_used: [Bool],
  dependence: Dependence,
  method: Method,
  at: Int,
) -> [[Int]] {
  claim result.size == settled.size

  if settled.size == 0 or is_used.size != settled.size { return settled }
  last = settled.size - 1
  before = bits_from(picked(settled[..last], is_used[..last], true), dependence, method)
  twin_block = blocks.twin(settled[last], dependence, method, at - before.size)
  used_twins(settled[..last], is_used[..last], dependence, method, at)
    + [if is_used[last] { twin_block } else { settled[last] }]
}

proof fn used_twins_are_fair(
  settled: [[Int]],
  is_used: [Bool],
  dependence: Dependence,
  method: Method,
  at: Int,
) {
  require settled.size == is_used.size

  spec twins = used_twins(settled, is_used, dependence, method, at)
  claim rearranges(twins, settled) and can_stand_in(joined(twins), joined(settled), dependence)
  claim bits_from(picked(twins, is_used, true), dependence, method)
    == flipped(bits_from(picked(settled, is_used, true), dependence, method), at)
  claim used_twins(twins, is_used, dependence, method, at) == settled

  if settled.size > 0 {
    last = settled.size - 1
    before = bits_from(picked(settled[..last], is_used[..last], true), dependence, method)
    used_twins_are_fair(settled[..last], is_used[..last], dependence, method, at)
    blocks.twins_are_fair(settled[last], dependence, method, at - before.size)
    prove twins[..last] == used_twins(settled[..last], is_used[..last], dependence, method, at)
    prove can_stand_in(twins[last], settled[last], dependence)
    stand_ins_join(
      joined(twins[..last]),
      joined(settled[..last]),
      twins[last],
      settled[last],
      dependence,
    )
    prove joined(twins) == joined(twins[..last]) + twins[last]
    prove joined(settled) == joined(settled[..last]) + settled[last]
    flipped_join(before, blocks.bits_from(settled[last], dependence, method), at)
  }
}

// Whether `others` starts with a rearrangement of each block of `ended`.
spec fn rearranges(others: [[Int]], ended: [[Int]]) -> Bool {
  ended.size <= others.size and every at in 0..ended.size { is_permutation(others[at], ended[at]) }
}

// Whether `b` is `a` with its blocks taken from `ended`, as long as those only rearrange them.
spec fn agrees(a: Ledger, b: Ledger, ended: [[Int]]) -> Bool {
  if rearranges(ended, a.ended) {
    b == Ledger { ..a, ended: ended[..a.ended.size], open: b.open } and b.open.size == a.open.size
  }
}

proof fn replays_agree(
  dependence: Dependence,
  options: Options,
  calls: [Call],
  symbols: [Int],
  other: [Int],
  ended: [[Int]],
) {
  require other.size == symbols.size, joined(ended).is_prefix_of(other)

  spec start = Ledger { dependence, options }
  claim agrees(replayed(start, calls, symbols), replayed(start, calls, other), ended)
  claim replayed(start, calls, symbols).symbols().size
    == replayed(start, calls, other).symbols().size

  if calls.last() is some(call) {
    rest = calls[..calls.size - 1]
    a = replayed(start, rest, symbols)
    b = replayed(start, rest, other)
    replays_agree(dependence, options, rest, symbols, other, ended)
    feeds_in_order(dependence, options, rest, other)
    if call is :push(count) {
      fed = a.symbols().size
      push_keeps_symbols(a, next_chunk(symbols, fed, count))
      push_keeps_symbols(b, next_chunk(other, fed, count))
      pushes_agree(
        a,
        b,
        next_chunk(symbols, fed, count),
        next_chunk(other, fed, count),
        ended,
        other,
      )
    } else {
      ends_agree(a, b, ended, other)
      ends_keep_symbols(a)
    }
  }
}

proof fn pushes_agree(
  a: Ledger,
  b: Ledger,
  a_chunk: [Int],
  b_chunk: [Int],
  ended: [[Int]],
  other: [Int],
) {
  require agrees(a, b, ended), a_chunk.size == b_chunk.size
  require joined(ended).is_prefix_of(other), (b.symbols() + b_chunk).is_prefix_of(other)
  claim agrees(a.after_push(a_chunk), b.after_push(b_chunk), ended)

  if a_chunk.size > 0 {
    last = a_chunk.size - 1
    pushes_agree(a, b, a_chunk[..last], b_chunk[..last], ended, other)
    push_keeps_symbols(b, b_chunk[..last])
    a_before = a.after_push(a_chunk[..last])
    b_before = b.after_push(b_chunk[..last])
    a_next = Ledger { ..a_before, open: a_before.open + [a_chunk[last]] }
    b_next = Ledger { ..b_before, open: b_before.open + [b_chunk[last]] }
    ends_agree(a_next, b_next, ended, other)
  }
}

// Each way of ending a block treats its rearrangements alike.
proof fn ends_agree(a: Ledger, b: Ledger, ended: [[Int]], other: [Int]) {
  require agrees(a, b, ended), joined(ended).is_prefix_of(other), b.symbols().is_prefix_of(other)
  claim agrees(a.after_block(), b.after_block(), ended)
  claim agrees(a.after_finish(), b.after_finish(), ended)
  claim agrees(a.after_reset(), b.after_reset(), ended)

  if rearranges(ended, a.closed().ended) {
    count = a.ended.size
    prove b.open == ended[count]
    health.order_never_trips(b.closed().checked(), a.closed().checked(), a.options.limits)
    prove is_alive(a.open) == is_alive(b.open)  // Nor does the order decide what's released.
  }
}

proof fn feeds_in_order(dependence: Dependence, options: Options, calls: [Call], symbols: [Int]) {
  spec start = Ledger { dependence, options }
  spec ledger = replayed(start, calls, symbols)
  claim ledger.symbols().is_prefix_of(symbols)
  claim ledger.dependence == dependence and ledger.options == options

  if calls.last() is some(call) {
    rest = calls[..calls.size - 1]
    before = replayed(start, rest, symbols)
    feeds_in_order(dependence, options, rest, symbols)
    if call is :push(count) {
      push_keeps_symbols(before, next_chunk(symbols, before.symbols().size, count))
    }
  }
}

proof fn push_keeps_symbols(ledger: Ledger, chunk: [Int]) {
  spec next = ledger.after_push(chunk)
  claim next.symbols() == ledger.symbols() + chunk
  claim next.dependence == ledger.dependence and next.options == ledger.options

  if chunk.size > 0 { push_keeps_symbols(ledger, chunk[..chunk.size - 1]) }
}

proof fn ends_keep_symbols(ledger: Ledger) {
  claim ledger.after_finish().symbols() == ledger.symbols()
  claim ledger.after_reset().symbols() == ledger.symbols()
}

// Goes from twin to twin, until the first `count` bits of the output are those that are wanted.
pub spec fn steered(
  start: Ledger,
  calls: [Call],
  symbols: [Int],
  wanted: [Bool],
  count: Int,
) -> [Int] {
  if count <= 0 { return symbols }
  near = steered(start, calls, symbols, wanted, count - 1)
  is_right = replayed(start, calls, near).bits().get(count - 1) == wanted.get(count - 1)
  if is_right { near } else { twin(start, calls, near, count - 1) }
}

pub proof fn steering_arrives(
  dependence: Dependence,
  options: Options,
  calls: [Call],
  symbols: [Int],
  wanted: [Bool],
  count: Int,
) {
  spec start = Ledger { dependence, options }
  spec ledger = replayed(start, calls, symbols)

  require 0 <= count <= wanted.size, wanted.size == ledger.bits().size

  spec other = steered(start, calls, symbols, wanted, count)
  claim can_stand_in(other, symbols, dependence)
  claim replayed(start, calls, other).bits() == wanted[..count] + ledger.bits()[count..]
  claim replayed(start, calls, other).is_halted == ledger.is_halted

  if count > 0 {
    near = steered(start, calls, symbols, wanted, count - 1)
    steering_arrives(dependence, options, calls, symbols, wanted, count - 1)
    twins_are_fair(dependence, options, calls, near, count - 1)
  }
}

pub proof fn steering_keeps_apart(
  dependence: Dependence,
  options: Options,
  calls: [Call],
  a: [Int],
  b: [Int],
  wanted: [Bool],
  count: Int,
) {
  spec start = Ledger { dependence, options }
  spec bits = replayed(start, calls, a).bits()

  require 0 <= count <= wanted.size, wanted.size == bits.size
  require a != b, replayed(start, calls, b).bits() == bits

  claim steered(start, calls, a, wanted, count) != steered(start, calls, b, wanted, count)

  if count > 0 {
    steering_keeps_apart(dependence, options, calls, a, b, wanted, count - 1)
    steering_arrives(dependence, options, calls, a, wanted, count - 1)
    steering_arrives(dependence, options, calls, b, wanted, count - 1)
    twins_are_fair(
      dependence,
      options,
      calls,
      steered(start, calls, a, wanted, count - 1),
      count - 1,
    )
    twins_are_fair(
      dependence,
      options,
      calls,
      steered(start, calls, b, wanted, count - 1),
      count - 1,
    )
  }
}
