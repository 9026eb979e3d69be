// Ways of taking lists apart and putting them together, which several of the proofs share.

// The items whose mark is `wanted`.
pub spec fn picked<T: Exact>(items: [T], marks: [Bool], wanted: Bool) -> [T] {
  claim if items.size == marks.size { result.size == marks.count_of(wanted) }
  claim result.size <= items.size

  if items.size == 0 or marks.size == 0 { return [] }
  rest = picked(items[..items.size - 1], marks[..marks.size - 1], wanted)
  if marks[marks.size - 1] == wanted { rest + [items[items.size - 1]] } else { rest }
}

// Takes an item from `marked` for each true mark, and from `unmarked` for each false one.
pub spec fn merged<T: Exact>(marks: [Bool], marked: [T], unmarked: [T]) -> [T] {
  mark = marks.last() else return []
  rest = marks[..marks.size - 1]
  if mark {
    item = marked.last() else return []
    merged(rest, marked[..marked.size - 1], unmarked) + [item]
  } else {
    item = unmarked.last() else return []
    merged(rest, marked, unmarked[..unmarked.size - 1]) + [item]
  }
}

pub proof fn picking_undoes_merging<T: Exact>(marks: [Bool], marked: [T], unmarked: [T]) {
  require marked.size == marks.count_of(true), unmarked.size == marks.count_of(false)

  spec items = merged(marks, marked, unmarked)
  claim items.size == marks.size
  claim identical(picked(items, marks, true), marked)
  claim identical(picked(items, marks, false), unmarked)

  if marks.last() is some(mark) {
    rest = marks[..marks.size - 1]
    if mark {
      picking_undoes_merging(rest, marked[..marked.size - 1], unmarked)
    } else {
      picking_undoes_merging(rest, marked, unmarked[..unmarked.size - 1])
    }
  }
}

pub proof fn merging_undoes_picking<T: Exact>(items: [T], marks: [Bool]) {
  require items.size == marks.size
  claim identical(merged(marks, picked(items, marks, true), picked(items, marks, false)), items)

  if items.size > 0 {
    merging_undoes_picking(items[..items.size - 1], marks[..marks.size - 1])
  }
}

pub proof fn picking_loses_nothing<T: Exact>(items: [T], marks: [Bool]) {
  require items.size == marks.size
  claim is_permutation(items, picked(items, marks, true) + picked(items, marks, false))

  if items.size > 0 {
    picking_loses_nothing(items[..items.size - 1], marks[..marks.size - 1])
  }
}

pub proof fn picked_join<T: Exact>(a: [T], a_marks: [Bool], b: [T], b_marks: [Bool], mark: Bool) {
  require a.size == a_marks.size, b.size == b_marks.size, every each in b_marks { each == mark }
  claim identical(
    picked(a + b, a_marks + b_marks, true),
    picked(a, a_marks, true) + if mark { b } else { [] },
  )

  if b.size > 0 {
    picked_join(a, a_marks, b[..b.size - 1], b_marks[..b.size - 1], mark)
  }
}
