// Ways of taking lists apart and putting them together, which several of the proofs share.

// The items whose mark is `wanted`.
pub spec fn picked<T: Exact>(items: [T], marks: [Bool], wanted: Bool) -> [T] {
  claim if items.size == marks.size { result.size == marks.count_of(wanted) }
  claim result.size <= items.size

  if items.size == 0 or marks.size == 0 { return [] }
  rest = picked(items[..items.size - 1], marks[..marks.size - 1], wanted)
  if marks[marks.size - 1] == wanted { rest + [items[items.size - 1]] } else { rest }
}
