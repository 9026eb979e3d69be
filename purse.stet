// Keeps fair bits until they're spent.

import big { Nat }
import ./requests { Request }
import ./uniform { Draw, ends_at, is_hit, outcome_from }

// A request ran short. With fewer than `needed` new bits, it would surely fail again.
pub data Shortage { needed: Int } where needed >= 1

Shortage is Shown {
  fn text(self) -> Text { "not enough bits: need at least {@needed} more" }
}

// How far a request had got when it ran short.
type Progress { request: Request, draw: Draw }
  claim @draw.outcomes.value() == @request.total()

pub type Purse {
  // Those before `next` are spent.
  bits: List<Bool> = [],
  next: Size = 0,
  pub readonly spent: Size = 0,
  // It's that of the request that spent the latest bits, if that hasn't had its answer.
  progress: Progress? = none,
}
  claim @next <= @bits.size

pub fn Purse.new() -> Purse {
  claim result.spent == 0 and result.is_empty()

  Purse {}
}

pub fn Purse.unspent(self) -> [Bool] { @bits[@next..] }

pub fn Purse.add(edit self, bits: [Bool]) {
  claim @unspent() == (old self).unspent() + bits and @spent == old @spent
  claim identical(@progress, old @progress)

  // Dropping the spent bits moves the rest, so it waits until they're the greater part.
  if @next > @bits.size / 2 {
    @bits.remove_range(0, @next)
    @next = 0
  }

  @bits.extend(bits)
}

// Spends the oldest `count` bits, or none if there are too few.
pub fn Purse.spend(edit self, count: Size) -> List<Bool> fails Shortage {
  @check_for(count)
  if count > 0 { @progress = none }
  @next += count
  @spent += count
  @bits[@next - count..@next]
}

// Spends all the bits on nothing, and forgets any request's progress.
pub fn Purse.discard(edit self) { self = Purse { spent: @spent + @unspent().size } }

// Draws one of a request's outcomes, carrying on from any progress that it has made. Bits are spent
// a whole round at a time, so the rounds are the same however early it's asked.
pub fn Purse.draw(edit self, request: Request) -> Nat fails Shortage {
  proved require request.is_possible()
  claim @has_paid_for(request, old self)

  // It follows the rule, on all the bits that it has read in this try and in earlier ones.
  claim if succeeds {
    all = @read_for(request, old self)
    ends_at(all, request.total()) and result.value() == outcome_from(all, request.total())
  }

  claim if succeeds { @seen_by(request).size == 0 }
  claim if fails Shortage(short) { @ran_short(short, request, old self) }

  var draw = @progress_of(request) else @first_try(request)
  loop {
    invariant draw.outcomes.value() == request.total() and @has_paid_for(request, old self)
    invariant draw.seen == @seen_by(request) and draw.seen == @read_for(request, old self)

    proof uniform.fewer_bits_never_hit(draw)
    if draw.advance(@spend(draw.wanted())) is some(outcome) { return outcome }
    @progress = Progress { request, draw }
  }
}

fn Purse.first_try(self, request: Request) -> Draw {
  proved require request.is_possible()

  if request.estimated_bits() is some(fewest) { @check_for(fewest) }
  Draw(request.outcomes())
}

fn Purse.check_for(self, count: Int) {
  if count > @unspent().size { fail Shortage { needed: count - @unspent().size } }
}

fn Purse.progress_of(self, request: Request) -> Draw? {
  progress = try @progress
  if progress.request == request { progress.draw } else { none }
}

// The claims above are written in terms of these definitions, which are never compiled.

// Whether there's no bit that any request could read.
pub spec fn Purse.is_empty(self) -> Bool {
  @unspent().size == 0 and every request: Request { @seen_by(request).size == 0 }
}

// The bits that a request would carry on from.
pub spec fn Purse.seen_by(self, request: Request) -> [Bool] {
  if @progress is some(progress) and progress.request == request { progress.draw.seen } else { [] }
}

// The bits that a request carried on from, and those that have been spent since.
pub spec fn Purse.read_for(self, request: Request, before: Purse) -> [Bool] {
  before.seen_by(request) + @spent_since(before)
}

spec fn Purse.spent_since(self, before: Purse) -> [Bool] {
  before.unspent()[..max(before.unspent().size - @unspent().size, 0)]
}

// Whether just the oldest bits have gone, and no other request can read them. If none have gone,
// nothing has changed.
pub spec fn Purse.has_paid_for(self, request: Request, before: Purse) -> Bool {
  before.unspent() == @spent_since(before) + @unspent()
    and @spent == before.spent + @spent_since(before).size
    and if @spent == before.spent {
      identical(self, before)
    } else {
      if @progress is some(progress) { progress.request == request }
    }
}

// Whether a request has kept all that it read, and asks for no more than the rule needs. Larger
// requests are left out of that, since their figure may come from floating point.
pub spec fn Purse.ran_short(self, short: Shortage, request: Request, before: Purse) -> Bool {
  @has_paid_for(request, before)
    and @seen_by(request) == @read_for(request, before)
    and every more: [Bool] {
      if request.count() <= 100 and more.size < @unspent().size + short.needed {
        not is_hit(@seen_by(request) + more, request.total())
      }
    }
}
