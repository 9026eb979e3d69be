// Times the requests that have to take under two seconds, and shows that far larger ones return.
import fairbits { Drawer, Shortage }
import random
import ./timing { passes_once, time_of }

fn is_quick(name: Str, job: fn() fails fairbits.Impossible | fairbits.Halted | Shortage) -> Bool {
  passes_once(() => {
    time = time_of(job)
    Console.print("{name} took {time}")
    time < 2s
  })
}

fn main() -> u8 {
  var rng = random.new(1), drawer = Drawer(:independent)
  drawer.push(List.filled_by(6_500_000, _ => rng.below(6)))
  items = List.filled_by(100_000, at => at)

  shuffles_quickly = is_quick("A shuffle of 10,000", () => { _ = drawer.shuffle(items[..10_000]) })
  rolls_quickly = is_quick("A million numbers", () => {
    for _ in 0..1_000_000 { _ = drawer.number(1, 6) }
  })

  shuffled = drawer.shuffle(items)
  is_shuffled = shuffled != items and shuffled.sorted() == items

  // A face's count may be off by six standard deviations.
  numbers = drawer.numbers(600_000, 1, 6)
  is_even = [1, 2, 3, 4, 5, 6].all(face => (numbers.count(n => n == face) - 100_000).abs() < 1732)
  Console.print("100,000 items are shuffled: {is_shuffled}. 600,000 numbers are even: {is_even}.")

  if shuffles_quickly and rolls_quickly and is_shuffled and is_even { 0 } else { 1 }
}
