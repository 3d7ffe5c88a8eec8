// Facts about lists and maps, for proofs.

// Two lists of different types have the same sum if their items have the same values in turn.
pub proof fn sums_match<A: Exact, B: Exact>(xs: [A], ys: [B], f: fn(A) -> Int, g: fn(B) -> Int) {
  require xs.size == ys.size, every at in 0..xs.size { f(xs[at]) == g(ys[at]) }

  claim xs.sum(f) == ys.sum(g)

  if xs.size > 0 { sums_match(xs[..xs.size - 1], ys[..ys.size - 1], f, g) }
}

spec fn value_at<V>(map: Map<Text, V>, key: Text, f: fn(V) -> Int) -> Int {
  if map.get(key) is some(value) { f(value) } else { 0 }
}

// Two maps have the same sum if each key has the same value in both, or 0 where it's missing.
pub proof fn sums_by_key<A: Copy, B: Copy>(
  a: Map<Text, A>,
  b: Map<Text, B>,
  f: fn(A) -> Int,
  g: fn(B) -> Int,
) {
  require every key: Text { value_at(a, key, f) == value_at(b, key, g) }

  claim a.values().sum(f) == b.values().sum(g)

  sum_by_rows_or_columns(
    a.entry_list(),
    b.entry_list(),
    (row, column) => if column.key == row.key { g(column.value) } else { 0 },
    row => f(row.value),
    column => g(column.value),
  )
}
