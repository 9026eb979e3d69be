// Keeps fair bits until they're spent.

// A request ran short. With fewer than `needed` new bits, it would surely fail again.
pub data Shortage { needed: Int } where needed >= 1

Shortage is Shown {
  fn text(self) -> Text { "not enough bits: need at least {@needed} more" }
}

pub type Purse {
  // Those before `next` are spent.
  bits: List<Bool> = [],
  next: Size = 0,
  pub readonly spent: Size = 0,
}
  claim @next <= @bits.size

pub fn Purse.new() -> Purse { Purse {} }

pub fn Purse.unspent(self) -> [Bool] { @bits[@next..] }

pub fn Purse.add(edit self, bits: [Bool]) {
  // Dropping the spent bits moves the rest, so it waits until they're the greater part.
  if @next > @bits.size / 2 {
    @bits.remove_range(0, @next)
    @next = 0
  }

  @bits.extend(bits)
}

// Spends the oldest `count` bits, or none if there are too few.
pub fn Purse.spend(edit self, count: Size) -> List<Bool> fails Shortage {
  if count > @unspent().size { fail Shortage { needed: count - @unspent().size } }
  @next += count
  @spent += count
  @bits[@next - count..@next]
}
