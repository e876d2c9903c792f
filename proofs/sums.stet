// Facts about sums over a range of indexes.

// A sum whose terms are all 0 but one.
pub proof fn only_term(count: Int, at: Int, term: fn(Int) -> Int) {
  require count >= 0, every index in 0..count { index == at or term(index) == 0 }
  decreases count
  claim range_list(0, count).sum(term) == if 0 <= at < count { term(at) } else { 0 }

  if count > 0 { only_term(count - 1, at, term) }
}

// A sum over a list is one over its indexes.
pub proof fn by_index<T: Exact>(list: [T], of_value: fn(T) -> Int, of_index: fn(Int) -> Int) {
  require every index, value in list { of_value(value) == of_index(index) }
  decreases list.size
  claim list.sum(of_value) == range_list(0, list.size).sum(of_index)

  if list.size > 0 { by_index(list[..list.size - 1], of_value, of_index) }
}
