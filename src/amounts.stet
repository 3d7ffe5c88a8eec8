// Money, percentages and pages, and the exact division of an amount by pages.

pub type Hundredths = Decimal(2)
pub type Money = Hundredths where it >= 0
pub type Percent = Hundredths where 0 <= it <= 100
pub type Pages = Int where it >= 1

// 100%, in the hundredths that a Percent's `units` count.
pub const whole_percent = 10_000

// Divides `amount` in proportion to `pages`, which have to add up to an Int.
//
// What's lost by rounding one share down is carried into the next. So every run of neighboring
// shares is within a cent of its exact proportion, and a box or a series is such a run. The largest
// remainder method would only promise that for each folder.
pub fn divide(amount: Money, pages: [Pages]) -> List<Money> {
  require not pages.is_empty()
  spec all = pages.sum()

  claim result.size == pages.size
  claim result.sum(share => share.units) == amount.units
  claim every at, share in result { (share.units * all - amount.units * pages[at]).abs() < all }

  whole: Int = pages.sum()
  var shares = List<Money>(), carried: i128 = 0
  for at, count in pages {
    invariant shares.size == at and 0 <= carried < whole
    invariant shares.sum(share => share.units) * whole + carried == amount.units * pages[..at].sum()

    due = i128(amount.units) * count + carried
    shares.push(Hundredths.units(Int(due / whole)))
    carried = due % whole
  }

  shares
}
