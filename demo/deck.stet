// Shuffles a deck with a die, and rolls on whenever it runs short.
import fairbits { Drawer, Shortage }

// This stands in for a real die.
fn roll(count: Size) -> List<Int> { List.filled_by(count, _ => 1 + Random.below(6)) }

fn main() {
  var deck = List<Text>()
  for suit in "CDHS".chars {
    for rank in "A23456789TJQK".chars { deck.push("{rank}{suit}") }
  }

  var drawer = Drawer(:independent)
  loop {
    shuffled = drawer.shuffle(deck) catch Shortage(short) {
      // A roll gives about two bits, but a short batch gives fewer, and one roll alone gives none.
      count = max(short.needed / 2, 20)
      Console.print("Rolling {count} times ({short}).")
      drawer.push(roll(count))
      drawer.finish()
      continue
    }

    for warning in drawer.warnings() { Console.print("Warning: {warning}.") }
    Console.print(shuffled.join(" "))
    return
  }
}
