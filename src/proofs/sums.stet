// Adding something up group by group loses nothing, and counts nothing twice.

// Each item belongs to the one group that has its key.
pub proof fn by_key<G: Exact, T: Exact, K: Exact>(
  groups: [G],
  group_key: fn(G) -> K,
  total: fn(G) -> Int,
  items: [T],
  item_key: fn(T) -> K,
  amount: fn(T) -> Int,
) {
  require every i in 0..groups.size {
    every j in 0..i { not identical(group_key(groups[i]), group_key(groups[j])) }
  }

  require every item in items {
    any group in groups { identical(item_key(item), group_key(group)) }
  }

  require every group in groups {
    total(group) == items.sum(item => if identical(item_key(item), group_key(group)) {
      amount(item)
    } else {
      0
    })
  }

  claim groups.sum(total) == items.sum(amount)

  prove every item in items {
    amount(item) == groups.sum(group => if identical(item_key(item), group_key(group)) {
      amount(item)
    } else {
      0
    })
  } by {
    counted_once(groups, group_key, item_key(item), amount(item))
  }

  sum_by_rows_or_columns(
    groups,
    items,
    (group, item) => if identical(item_key(item), group_key(group)) { amount(item) } else { 0 },
    total,
    amount,
  )
}

proof fn counted_once<G: Exact, K: Exact>(groups: [G], group_key: fn(G) -> K, key: K, amount: Int) {
  require every i in 0..groups.size {
    every j in 0..i { not identical(group_key(groups[i]), group_key(groups[j])) }
  }

  decreases groups.size
  claim groups.sum(group => if identical(key, group_key(group)) { amount } else { 0 })
    == if any group in groups { identical(key, group_key(group)) } { amount } else { 0 }

  if groups.size > 0 {
    counted_once(groups[..groups.size - 1], group_key, key, amount)
  }
}
