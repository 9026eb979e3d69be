// Turns twelve rolls of a loaded die into fair bits, and into the winners of a raffle.
import fairbits { Drawer }

fn main() {
  rolls = [6, 2, 6, 6, 1, 4, 6, 3, 6, 6, 5, 2]

  // This prints "18 bits from 12 rolls".
  found = fairbits.extract(rolls, :independent)
  Console.print("{found.bits.size} bits from {found.yield.used} rolls")

  // A drawer spends those same bits on your requests. This prints "B and G".
  var drawer = Drawer(:independent)
  drawer.push(rolls)
  drawer.finish()
  for warning in drawer.warnings() { Console.print("Warning: {warning}.") }
  Console.print(drawer.pick(2, ["A", "B", "C", "D", "E", "F", "G", "H"]).join(" and "))
}
