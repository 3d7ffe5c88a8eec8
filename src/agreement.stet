// The terms on which a family deposited its papers.
import time { Date }
import ./amounts { Hundredths, Money, Percent, whole_percent }
import ./collection { Id }
import ./refusal { Refusal }

pub type Days = Int where it >= 0

pub data Agreement {
  // The id of the whole collection.
  collection: Id,
  title: Text = "",
  // Papers that are released on this day or later aren't taken back early, and owe nothing for
  // work.
  term_ends: Date,
  // How long the archive has to get papers ready, from the day of the request.
  notice_days: Days,
  // What each full year of public access takes off a share of a cost.
  percent_off_per_year: Percent,
}

internal fn Agreement.end_of_notice(self, requested: Date) -> Date {
  requested.plus_days(@notice_days) else fail Refusal.past_the_calendar
}

// Returns what's left of a share after some years of public access. A part of a cent is dropped, in
// the family's favor.
pub fn Agreement.reduce(self, share: Money, years_open: Size) -> Money {
  spec left = max(10_000 - years_open * @percent_off_per_year.units, 0)

  claim result.units == share.units * left / 10_000
  claim 0 <= result <= share

  off = min(i128(years_open) * @percent_off_per_year.units, whole_percent)
  Hundredths.units(Int(i128(share.units) * (whole_percent - off) / whole_percent))
}

pub proof fn more_access_never_costs_more(
  agreement: Agreement,
  share: Money,
  fewer: Size,
  more: Size,
) {
  require fewer <= more

  claim agreement.reduce(share, more) <= agreement.reduce(share, fewer)
}
