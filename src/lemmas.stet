// Facts about lists that proofs in several modules use.

// Two lists of different types have the same count if their items pass in the same places.
pub proof fn counts_match<A: Exact, B: Exact>(
  xs: [A],
  ys: [B],
  f: fn(A) -> Bool,
  g: fn(B) -> Bool,
) {
  require xs.size == ys.size, every at in 0..xs.size { f(xs[at]) == g(ys[at]) }

  claim xs.count(f) == ys.count(g)

  if xs.size > 0 { counts_match(xs[..xs.size - 1], ys[..ys.size - 1], f, g) }
}

pub proof fn sums_match<A: Exact, B: Exact>(xs: [A], ys: [B], f: fn(A) -> Int, g: fn(B) -> Int) {
  require xs.size == ys.size, every at in 0..xs.size { f(xs[at]) == g(ys[at]) }

  claim xs.sum(f) == ys.sum(g)

  if xs.size > 0 { sums_match(xs[..xs.size - 1], ys[..ys.size - 1], f, g) }
}
