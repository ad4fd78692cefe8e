// Adding something up group by group loses nothing, and counts nothing twice.

// Each item belongs to the one group that has its key.
pub proof fn by_key<G: Exact, T: Exact, K: Exact>(
  groups: [G],
  group_key: fn(G) -> K,
  total: fn(G) -> Int,
  items: [T],
  item_key: fn(T) -> K,
  amount: fn(T) -> Int,
) {
  require every i in 0..groups.size {
    every j in 0..i { not identical(group_key(groups[i]), group_key(groups[j])) }
  }

  require every item in items {
    any group in groups { identical(item_key(item), group_key(group)) }
  }

  require every group in groups {
    total(group) == items.sum(item => if identical(item_key(item), group_key(group)) {
      amount(item)
    } else {
      0
    })
  }

  claim groups.sum(total) == items.sum(amount)

  sum_by_rows_or_columns(
    groups,
    items,
    (group, item) => if identical(item_key(item), group_key(group)) { amount(item) } else { 0 },
    total,
    amount,
  )
}
