// Takes symbols back by going back to a checkpoint, and feeding in again those that stay.

part of extractor

// What an extractor was between two blocks. The monitor isn't in it, as that keeps its own mark.
// A history has one checkpoint at a time, and each new one replaces the mark too.
internal type Checkpoint { held: List<Bool>, pub readonly yield: Yield, ledger: ProofOnly<Ledger> }
  claim @yield.fed == @yield.used + @yield.waiting + @yield.discarded

fn Extractor.make_checkpoint(edit self) {
  proved require @halted is none and @history.recording is none
  claim if (old self).is_in_step() { @is_in_step() }
  claim if (old self).is_recording() { @is_recording() and @extends(old self, []) }

  @monitor.mark()
  @history.start_recording(Checkpoint { held: @held, yield: @yield, ledger: @ledger })
}

// Goes back to the checkpoint, and feeds in all but the last `count` of the symbols since.
fn Extractor.replay(edit self, count: Size) {
  spec is_in_reach = (old self).follows_ledger() and count <= (old self).reach()
  spec start = (old self).rewound()
  spec all = (old self).since()
  proved require @halted is none
  claim if is_in_reach { @has_replayed(start, all[..all.size - count]) }

  (checkpoint, since) = @history.rewind(@block)
  @block.clear()
  @monitor.rewind()
  @held = take checkpoint.held
  @yield = checkpoint.yield
  @ledger = checkpoint.ledger
  prove if is_in_reach { @is_in_step() }

  // Any bits that come of this were given out the first time.
  var repeated = List<Bool>(), left = since.size - count
  for at, run in since.runs {
    spec done = all.size - count - left

    invariant if is_in_reach {
      done == min(tape.symbols_of(since.runs[..at]).size, all.size - count)
        and @has_replayed(start, all[..done])
    }

    proof tape.run_is_in_place(since.runs, at)
    for again in 0..min(run.count, left) {
      invariant if is_in_reach { @has_replayed(start, all[..done + again]) }

      prove if is_in_reach {
        all[..done + again + 1] == all[..done + again] + [run.symbol]
      }

      @feed(run.symbol, edit repeated)
    }

    left -= min(run.count, left)
  }
}
