// Keeps fair bits until they're spent.

import big { Nat }
import ./requests { Request }
import ./uniform { Draw }

// A request ran short. With fewer than `needed` new bits, it would surely fail again.
pub data Shortage { needed: Int } where needed >= 1

Shortage is Shown {
  fn text(self) -> Text { "not enough bits: need at least {@needed} more" }
}

// How far a request had got when it ran short.
type Progress { request: Request, draw: Draw }
  claim @draw.outcomes.value() == @request.total()

pub type Purse {
  // Those before `next` are spent.
  bits: List<Bool> = [],
  next: Size = 0,
  pub readonly spent: Size = 0,
  // It's that of the request that spent the latest bits, if that hasn't had its answer.
  progress: Progress? = none,
}
  claim @next <= @bits.size

pub fn Purse.new() -> Purse { Purse {} }

pub fn Purse.unspent(self) -> [Bool] { @bits[@next..] }

pub fn Purse.add(edit self, bits: [Bool]) {
  // Dropping the spent bits moves the rest, so it waits until they're the greater part.
  if @next > @bits.size / 2 {
    @bits.remove_range(0, @next)
    @next = 0
  }

  @bits.extend(bits)
}

// Spends the oldest `count` bits, or none if there are too few.
pub fn Purse.spend(edit self, count: Size) -> List<Bool> fails Shortage {
  @check_for(count)
  if count > 0 { @progress = none }
  @next += count
  @spent += count
  @bits[@next - count..@next]
}

// Draws one of a request's outcomes, carrying on from any progress that it has made. Bits are spent
// a whole round at a time, so the rounds are the same however early it's asked.
pub fn Purse.draw(edit self, request: Request) -> Nat fails Shortage {
  proved require request.is_possible()
  claim if succeeds { result.value() < request.total() }

  var draw = @progress_of(request) else @first_try(request)
  loop {
    invariant draw.outcomes.value() == request.total()

    if draw.advance(@spend(draw.wanted())) is some(outcome) { return outcome }
    @progress = Progress { request, draw }
  }
}

fn Purse.first_try(self, request: Request) -> Draw {
  proved require request.is_possible()

  if request.estimated_bits() is some(fewest) { @check_for(fewest) }
  Draw(request.outcomes())
}

fn Purse.check_for(self, count: Int) {
  if count > @unspent().size { fail Shortage { needed: count - @unspent().size } }
}

fn Purse.progress_of(self, request: Request) -> Draw? {
  progress = try @progress
  if progress.request == request { progress.draw } else { none }
}
