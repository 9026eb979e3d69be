// Peres's method. It pairs up coin flips as von Neumann did, and then pairs up what that wasted.

part proofs/pairing, proofs/pairing_twins

import ./proofs/lists {
  merged, merging_undoes_picking, picked, picking_loses_nothing, picking_undoes_merging,
}
import ./proofs/twins { flipped, flipped_join }

// Appends the fair bits that the order of some independent symbols holds.
//
// A die is treated as a tree of coins. Whether a symbol is in the upper half of the range is one
// coin, and each half is a smaller die. The range doesn't depend on the symbols' order, so neither
// does the tree.
pub fn extract(symbols: [Int], edit bits: List<Bool>) {
  claim bits == old bits + bits_from(symbols)
  claim terminates
  decreases symbols.size

  lowest = symbols.min() else return
  highest = symbols.max() else return
  if lowest == highest { return }

  middle = Int((i128(lowest) + highest) >> 1)
  prove middle == middle_of(symbols)
  var flips = symbols.map(symbol => symbol > middle)
  var scratch = List.filled(flips.size / 2, false)
  pair_up(edit flips, edit scratch, edit bits)

  // allow(deep-input): each level halves the range, so there are at most 64.
  extract(symbols.filter(symbol => symbol <= middle), edit bits)
  extract(symbols.filter(symbol => symbol > middle), edit bits)
}

// Each unequal pair gives its first flip as a bit. That leaves two shorter runs of independent
// flips to treat in the same way: whether each pair was unequal, and what each equal pair showed.
// They overwrite `flips`.
fn pair_up(edit flips: [Bool], edit scratch: [Bool], edit bits: List<Bool>) {
  require scratch.size >= flips.size / 2
  claim bits == old bits + peres(old flips)
  claim terminates
  decreases flips.size

  pairs = flips.size / 2
  var doubles = 0
  spec all_firsts = firsts(flips)
  spec unequal = differences(flips)
  for at in 0..pairs {
    invariant flips[..at] == unequal[..at] and flips[2 * at..] == (old flips)[2 * at..]
    invariant bits == old bits + picked(all_firsts[..at], unequal[..at], true)
    invariant doubles <= at and scratch[..doubles] == picked(all_firsts[..at], unequal[..at], false)

    first = flips[2 * at]
    is_unequal = first != flips[2 * at + 1]
    flips[at] = is_unequal
    if is_unequal {
      bits.push(first)
    } else {
      scratch[doubles] = first
      doubles += 1
    }
  }

  flips[pairs..pairs + doubles].copy_from(scratch[..doubles])
  if pairs >= 2 { pair_up(edit flips[..pairs], edit scratch, edit bits) }
  if doubles >= 2 {
    pair_up(edit flips[pairs..pairs + doubles], edit scratch, edit bits)
  }
}
