// Limits how many waiting blocks can be taken back. Blocks that each show one symbol can go on
// waiting for ever, and keeping them all would fill the memory.

import ./health

// Taking back is cut off each time that this many more blocks have been counted.
const cutoff_spacing = 10_000

// Counts the blocks that are waiting. One that only repeats the symbol that filled the one before
// takes no more room to keep, so it isn't counted.
pub type Backlog { pub readonly count: Size = 0, last_filler: Int? = none }

pub fn Backlog.new() -> Backlog { Backlog {} }

// Takes in the next block, and returns whether taking back is cut off at its end.
pub fn Backlog.add(edit self, block: [Int]) -> Bool {
  claim result == (@cutoffs() != (old self).cutoffs())
  claim every earlier: [[Int]] {
    if (old self).has_counted(earlier) { @has_counted(earlier + [block]) }
  }

  filler = if health.is_constant(block) { block.first() } else { none }
  if filler is not none and filler == @last_filler { return false }
  @last_filler = filler
  @count += 1
  @count % cutoff_spacing == 0
}

// The claims above are written in terms of these definitions, which are never compiled.

// How many times taking back has been cut off.
pub spec fn Backlog.cutoffs(self) -> Int { @count / 10_000 }
pub spec fn cutoffs_in(blocks: [[Int]]) -> Int { count_without_repeats(blocks) / 10_000 }

pub spec fn Backlog.is_stuck_on(self, symbol: Int) -> Bool { @last_filler == symbol }

pub spec fn Backlog.has_counted(self, blocks: [[Int]]) -> Bool {
  @count == count_without_repeats(blocks) and @last_filler == last_filler_of(blocks)
}

spec fn count_without_repeats(blocks: [[Int]]) -> Int {
  if blocks.size == 0 { return 0 }
  rest = blocks[..blocks.size - 1]
  is_repeat = last_filler_of(blocks) is not none and last_filler_of(blocks) == last_filler_of(rest)
  count_without_repeats(rest) + if is_repeat { 0 } else { 1 }
}

// The symbol that the last block shows, if it shows only one.
spec fn last_filler_of(blocks: [[Int]]) -> Int? {
  last = try blocks.last()
  if every symbol in last { symbol == last[0] } { last.first() } else { none }
}
