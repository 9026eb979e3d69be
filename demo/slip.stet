// Corrects a mistyped roll before it draws a raffle.
import fairbits { Drawer, TooFarBack }

fn main() {
  var drawer = Drawer(:independent)
  drawer.push([6, 2, 6, 6, 1, 4, 6, 3, 66])  // That 66 should have been 6, 6.
  drawer.push([5, 2])

  drawer.take_back(3)
  drawer.push([6, 6, 5, 2])

  // This prints "can't take back 13: the most is 12", and changes nothing.
  drawer.take_back(13) catch TooFarBack(refusal) { Console.print("{refusal}") }

  // B and G win, just as if there had been no slip.
  drawer.finish()
  Console.print(drawer.pick(2, ["A", "B", "C", "D", "E", "F", "G", "H"]).join(" and "))
}
