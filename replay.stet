// Takes symbols back by going back to a checkpoint, and feeding in again those that stay.

part of extractor

// What an extractor was between two blocks. Its monitor is marked at the same time.
internal type Checkpoint {
  mark: health.Mark,
  held: List<Bool>,
  pub readonly yield: Yield,
  ledger: ProofOnly<Ledger>,
}
  claim @yield.fed == @yield.used + @yield.waiting + @yield.discarded

fn Extractor.make_checkpoint(edit self) {
  mark = @monitor.mark()
  @history.start_recording(Checkpoint { mark, held: @held, yield: @yield, ledger: @ledger })
}

// Goes back to the checkpoint, and feeds in all but the last `count` of the symbols since.
fn Extractor.replay(edit self, count: Size) {
  spec is_sound = (old self).follows_ledger() and count <= (old self).reach()
  spec start = (old self).rewound()
  spec all = (old self).since()
  proved require @halted is none
  claim if is_sound { @has_replayed(start, all[..all.size - count]) }

  (checkpoint, since) = @history.rewind(@block)
  @block.clear()
  @monitor.rewind(take checkpoint.mark)
  @held = take checkpoint.held
  @yield = checkpoint.yield
  @ledger = checkpoint.ledger
  prove if is_sound { @is_in_step() }

  // Any bits that come of this were given out the first time.
  var repeated = List<Bool>(), left = since.size - count
  for at, run in since.runs {
    spec done = all.size - count - left

    invariant if is_sound {
      done == min(tape.symbols_of(since.runs[..at]).size, all.size - count)
        and @has_replayed(start, all[..done])
    }

    proof tape.run_is_in_place(since.runs, at)
    for again in 0..min(run.count, left) {
      invariant if is_sound { @has_replayed(start, all[..done + again]) }

      prove if is_sound {
        all[..done + again + 1] == all[..done + again] + [run.symbol]
      }

      @feed(run.symbol, edit repeated)
    }

    left -= min(run.count, left)
  }
}
