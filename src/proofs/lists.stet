// Lemmas about filtered lists.

// Two lists that agree item by item give the same ids when they're filtered.
pub proof fn same_picks<A: Exact, B: Exact>(
  left: [A],
  keeps_left: fn(A) -> Bool,
  left_id: fn(A) -> Text,
  right: [B],
  keeps_right: fn(B) -> Bool,
  right_id: fn(B) -> Text,
) {
  require left.size == right.size
  require every at, item in left {
    keeps_left(item) == keeps_right(right[at]) and left_id(item) == right_id(right[at])
  }

  claim identical(left.filter(keeps_left).map(left_id), right.filter(keeps_right).map(right_id))

  last = left.size - 1
  if last >= 0 {
    same_picks(left[..last], keeps_left, left_id, right[..last], keeps_right, right_id)
  }
}

pub proof fn filter_twice<T: Exact>(items: [T], first: fn(T) -> Bool, second: fn(T) -> Bool) {
  claim identical(
    items.filter(first).filter(second),
    items.filter(item => first(item) and second(item)),
  )

  if items.size > 0 { filter_twice(items[..items.size - 1], first, second) }
}
