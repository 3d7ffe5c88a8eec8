// Facts about lists, for proofs.

// Two lists of different types have the same sum if their items have the same values in turn.
pub proof fn sums_match<A: Exact, B: Exact>(xs: [A], ys: [B], f: fn(A) -> Int, g: fn(B) -> Int) {
  require xs.size == ys.size, every at in 0..xs.size { f(xs[at]) == g(ys[at]) }

  claim xs.sum(f) == ys.sum(g)

  if xs.size > 0 { sums_match(xs[..xs.size - 1], ys[..ys.size - 1], f, g) }
}
