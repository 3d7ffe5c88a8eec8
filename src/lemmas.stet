// Facts about lists and maps, for proofs.

// Two lists of different types have the same sum if their items have the same values in turn.
pub proof fn sums_match<A: Exact, B: Exact>(xs: [A], ys: [B], f: fn(A) -> Int, g: fn(B) -> Int) {
  require xs.size == ys.size, every at in 0..xs.size { f(xs[at]) == g(ys[at]) }

  claim xs.sum(f) == ys.sum(g)

  if xs.size > 0 { sums_match(xs[..xs.size - 1], ys[..ys.size - 1], f, g) }
}

spec fn value_at<V>(map: Map<Text, V>, key: Text, f: fn(V) -> Int) -> Int {
  if map.get(key) is some(value) { f(value) } else { 0 }
}

// Two maps have the same sum if each key has the same value in both, or 0 where it's missing.
pub proof fn sums_by_key<A: Copy, B: Copy>(
  a: Map<Text, A>,
  b: Map<Text, B>,
  f: fn(A) -> Int,
  g: fn(B) -> Int,
) {
  require every key: Text { value_at(a, key, f) == value_at(b, key, g) }

  claim a.values().sum(f) == b.values().sum(g)

  prove every row in a.entry_list() {
    f(row.value)
      == b.entry_list().sum(column => if column.key == row.key { g(column.value) } else { 0 })
  } by {
    only_one_entry(b, row.key, g)
    prove value_at(a, row.key, f) == f(row.value)
  }

  prove every column in b.entry_list() {
    g(column.value)
      == a.entry_list().sum(row => if column.key == row.key { g(column.value) } else { 0 })
  } by {
    only_one_entry(a, column.key, _ => g(column.value))
    prove value_at(a, column.key, f) == g(column.value)
  }

  sum_by_rows_or_columns(
    a.entry_list(),
    b.entry_list(),
    (row, column) => if column.key == row.key { g(column.value) } else { 0 },
    row => f(row.value),
    column => g(column.value),
  )
}

proof fn only_one_entry<V: Copy>(map: Map<Text, V>, key: Text, f: fn(V) -> Int) {
  claim map.entry_list().sum(entry => if entry.key == key { f(entry.value) } else { 0 })
    == value_at(map, key, f)
}
