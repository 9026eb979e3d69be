// A call that asks a drawer for something, as a value that a test can list, repeat or record.

import ../fairbits { Drawer }

pub type Ask =
  | number(low: Int, high: Int)
  | numbers(count: Size, low: Int, high: Int)
  | pick(count: Size, items: List<Int>)
  | shuffle(items: List<Int>)
  | bits(count: Size)

pub fn answer(edit drawer: Drawer, ask: Ask) -> List<Int> {
  match ask {
    :number(low, high) => [drawer.number(low, high)]
    :numbers(count, low, high) => drawer.numbers(count, low, high)
    :pick(count, items) => drawer.pick(count, items)
    :shuffle(items) => drawer.shuffle(items)
    :bits(count) => drawer.bits(count).map(bit => Int(bit))
  }
}
