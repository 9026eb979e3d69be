// Decides how far taking back can reach, and records the symbols that it would need.
//
// A symbol stays in reach until one of these puts it out of reach, along with all before it:
// - A finish, a reset or a halt. The extractor then starts a new History, with no checkpoint, since
//   feeding the same symbols in again wouldn't repeat any of those.
// - A block that lets earlier symbols be used, or that fills the history. `add_block` sees to both.
//   Feeding the symbols in again does repeat these, so an older checkpoint is still good.

import ./extractor { Checkpoint }
import ./health
import ./tape { Tape }

// The history is full each time that this many more blocks are waiting. Blocks that each show one
// symbol can go on waiting for ever, and keeping them all would fill the memory.
const blocks_to_fill = 10_000

// A checkpoint lasts for at least this many symbols, since making one for each small block would
// slow every push down.
const checkpoint_spacing = 256

pub type History {
  // How many of the symbols fed can no longer be taken back.
  pub readonly out_of_reach: Size,
  pub readonly waiting: WaitingBlocks = WaitingBlocks {},
  pub readonly recording: Recording? = none,
}

// What the extractor and its history were between two blocks, and the blocks that have ended since.
pub type Recording {
  pub readonly checkpoint: Checkpoint,
  pub readonly waiting: WaitingBlocks,
  pub readonly blocks: Tape = Tape(),
}

// Counts the blocks that are waiting. One that only repeats the symbol that filled the one before
// takes no more room to keep, so it isn't counted.
pub type WaitingBlocks { pub readonly count: Size = 0, last_filler: Int? = none }

// A history that can reach none of the `fed` symbols so far.
pub fn History.new(fed: Size) -> History { History { out_of_reach: fed } }

pub fn History.start_recording(edit self, take checkpoint: Checkpoint) {
  @recording = Recording { checkpoint, waiting: @waiting }
}

// Takes in a block that ended when `fed` symbols had been fed. Only a finish ends one when there's
// no recording, and that has already put it out of reach.
pub fn History.add_block(edit self, block: [Int], fed: Size, has_used_symbols: Bool) {
  edit recording = @recording else return
  if has_used_symbols { @waiting = WaitingBlocks {} }
  is_full = @waiting.add(block)

  // Bits that are out can't be recalled, so nor can the block that let them out.
  if has_used_symbols or is_full {
    @out_of_reach = fed
    if recording.blocks.size + block.size >= checkpoint_spacing {
      @recording = none
      return
    }
  }

  recording.blocks.extend(block)
}

// Goes back to the checkpoint, and returns it with the symbols that have been fed since, of which
// `unfinished` are the last. Feeding those in again works out the reach afresh.
pub fn History.rewind(edit self, unfinished: [Int]) -> (Checkpoint, Tape) {
  var recording = @recording.take() else panic("symbols that are in reach have a recording")
  @out_of_reach = recording.checkpoint.yield.fed
  @waiting = recording.waiting
  recording.blocks.extend(unfinished)
  (take recording.checkpoint, take recording.blocks)
}

// Takes in the next block, and returns whether it fills the history.
fn WaitingBlocks.add(edit self, block: [Int]) -> Bool {
  claim result == (@times_full() != (old self).times_full())
  claim every earlier: [[Int]] {
    if (old self).has_counted(earlier) { @has_counted(earlier + [block]) }
  }

  filler = if health.is_constant(block) { block.first() } else { none }
  if filler is not none and filler == @last_filler { return false }
  @last_filler = filler
  @count += 1
  @count % blocks_to_fill == 0
}

// The claims above are written in terms of these definitions, which are never compiled.

// README.md promises that the history fills at every 10,000th waiting block, and so never while at
// most 10,000 symbols are waiting. The claims have their own copies of those figures, so that a
// slip in the code's can't change them too.
const promised_blocks = 10_000
pub const promised_symbols = 10_000

// How many times the waiting blocks have filled the history.
pub spec fn WaitingBlocks.times_full(self) -> Int { @count / promised_blocks }
pub spec fn times_full(blocks: [[Int]]) -> Int { count_without_repeats(blocks) / promised_blocks }

pub spec fn WaitingBlocks.is_stuck_on(self, symbol: Int) -> Bool { @last_filler == symbol }

pub spec fn WaitingBlocks.has_counted(self, blocks: [[Int]]) -> Bool {
  @count == count_without_repeats(blocks) and @last_filler == last_filler_of(blocks)
}

// What it was at its checkpoint.
pub spec fn History.rewound(self) -> History {
  saved = @recording else return self
  History { out_of_reach: saved.checkpoint.yield.fed, waiting: saved.waiting }
}

spec fn count_without_repeats(blocks: [[Int]]) -> Int {
  claim result >= min(blocks.size, 1)

  if blocks.size == 0 { return 0 }
  rest = blocks[..blocks.size - 1]
  is_repeat = last_filler_of(blocks) is not none and last_filler_of(blocks) == last_filler_of(rest)
  count_without_repeats(rest) + if is_repeat { 0 } else { 1 }
}

// The symbol that the last block shows, if it shows only one.
spec fn last_filler_of(blocks: [[Int]]) -> Int? {
  last = try blocks.last()
  if every symbol in last { symbol == last[0] } { last.first() } else { none }
}
