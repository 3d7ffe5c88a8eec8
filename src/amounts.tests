test "an amount is divided by pages, and the odd cents aren't lost" {
  expect divide(100, [1, 3]) == [25, 75]
  expect divide(1, [1, 1, 1]) == [0.33, 0.33, 0.34]
  expect divide(0.01, [5, 5]) == [0, 0.01]
  expect divide(0, [7]) == [0]
}

test "the largest amount can be divided among the most pages" {
  most = Int.max_value()
  expect divide(Hundredths.units(most), [most - 1, 1]).map(share => share.units) == [most - 1, 1]
}

type FewPages = Int where 1 <= it <= 1000

test "every run of shares is within a cent of its proportion" (cents: u32, counts: List<FewPages>) {
  if counts.is_empty() { return }
  pages = counts.map(count => Pages(count))
  shares = divide(Hundredths.units(cents), pages)
  whole = pages.sum()
  for start in 0..pages.size {
    for end in start..=pages.size {
      got = shares[start..end].sum().units
      expect (got * whole - Int(cents) * pages[start..end].sum()).abs() < whole
    }
  }
}
