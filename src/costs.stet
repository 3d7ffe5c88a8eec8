// Work that the archive has done, each folder's share of its cost, and what that share is billed
// at.
import time { Date }
import ./agreement { Agreement }
import ./amounts { Money, divide }
import ./bill { Basis, Charge, Release, cents, lines_to }
import ./collection { Folder, Id }

pub type WorkKind = cataloging | conservation

pub data Work {
  id: Id,
  // The series, box or folder that was worked on, or the whole collection.
  part: Id,
  kind: WorkKind,
  date: Date,
  cost: Money,
  // The grant that paid for all of it. Record work that a grant paid part of as two pieces.
  paid_by: Id? = none,
}

pub data Share { folder: Text, amount: Money }

// The shares are fixed when the work is recorded. If they were worked out for each request, a
// folder that came or went in between would shift them, and part of the cost could be billed twice.
pub type Cost { pub readonly work: Work, pub readonly shares: List<Share> }
  claim @shares.sum(share => share.amount.units) == @work.cost.units

// Whether `share` is within a cent of the part of `cost` that `pages` are of `all_pages`.
pub spec fn is_proportional(share: Money, cost: Money, pages: Int, all_pages: Int) -> Bool {
  (share.units * all_pages - cost.units * pages).abs() < all_pages
}

internal fn Cost.apportion(work: Work, folders: [Folder]) -> Cost {
  require not folders.is_empty()

  claim result.work == work and result.shares.size == folders.size
  claim every at, share in result.shares { share.folder == folders[at].id }
  claim every id: Text {
    result.shares.count(share => share.folder == id) == folders.count(folder => folder.id == id)
  }

  claim every at, share in result.shares {
    is_proportional(share.amount, work.cost, folders[at].pages, folders.sum(folder => folder.pages))
  }

  amounts = divide(work.cost, folders.map(folder => folder.pages))
  shares = List.filled_by(folders.size, at => Share { folder: folders[at].id, amount: amounts[at] })
  Cost { work, shares }
}

// The cents of this cost that fall on the folders in a map.
pub spec fn shares_in<V>(shares: [Share], folders: Map<Text, V>) -> Int {
  shares.sum(share => if folders.has(share.folder) { share.amount.units } else { 0 })
}

// The cents of this cost that fall on one folder.
pub spec fn share_of(shares: [Share], folder: Text) -> Int {
  shares.sum(share => if share.folder == folder { share.amount.units } else { 0 })
}

// The number of anniversaries of `from` that have come by `to`.
spec fn full_years(from: Date, to: Date) -> Int {
  is_short = to.month < from.month or (to.month == from.month and to.day < from.day)
  max(Int(to.year) - from.year - if is_short { 1 } else { 0 }, 0)
}

// Whether a charge has the right amount for its share, and gives the right reason. This calls none
// of the code that prices a share, so that a slip there can't change the rule too.
spec fn Work.is_priced(
  self,
  charge: Charge,
  opened: Date?,
  released: Date,
  agreement: Agreement,
) -> Bool {
  if @paid_by is not none { return charge.basis is :paid_by_grant and charge.amount == 0 }
  if released >= agreement.term_ends { return charge.basis is :term_ended and charge.amount == 0 }

  years = if opened is some(opening) {
    min(full_years(opening, released), full_years(@date, released))
  } else {
    0
  }

  left = max(10_000 - years * agreement.percent_off_per_year.units, 0)
  charge.basis is :years_open(counted)
    and counted == years
    and charge.amount.units == charge.share.units * left / 10_000
}

// Whether `charges` has a line at the right price for each share of a folder that's released, and
// has no others.
internal spec fn Cost.is_billed_by(
  self,
  charges: [Charge],
  releases: Map<Text, Release>,
  opened: Map<Text, Date>,
  agreement: Agreement,
) -> Bool {
  owed = @shares.filter(share => releases.has(share.folder))
  charges.size == owed.size and every at, charge in charges {
    charge.folder == owed[at].folder
      and charge.share == owed[at].amount
      and releases.get(charge.folder) is some(release)
      and @work.is_priced(charge, opened.get(charge.folder), release.date, agreement)
  }
}

// Returns a charge for the share of each folder that's being released. `opened` has the day on
// which each folder was opened to the public.
internal fn Cost.charges(
  self,
  releases: Map<Text, Release>,
  opened: Map<Text, Date>,
  agreement: Agreement,
) -> List<Charge> {
  claim @is_billed_by(result, releases, opened, agreement)
  claim result.sum(charge => charge.share.units) == shares_in(@shares, releases)
  claim result.sum(charge => charge.amount.units) <= shares_in(@shares, releases)
  claim every id: Text { cents(lines_to(result, id)) <= share_of(@shares, id) }
  claim every charge in result {
    releases.has(charge.folder) and charge.amount <= charge.share
  }

  claim if @work.paid_by is not none {
    every charge in result { charge.amount == 0 }
  }

  // The archive gets back the whole share of papers that leave early and were never opened.
  claim every charge in result {
    if @work.paid_by is none
        and not opened.has(charge.folder)
        and releases[charge.folder].date < agreement.term_ends {
      charge.amount == charge.share
    }
  }

  var charges = List<Charge>()
  for at, share in @shares {
    invariant charges.sum(charge => charge.amount.units) <= shares_in(@shares[..at], releases)
    invariant every id: Text { cents(lines_to(charges, id)) <= share_of(@shares[..at], id) }
    invariant charges.size == @shares[..at].filter(done => releases.has(done.folder)).size

    invariant every charge in charges {
      releases.get(charge.folder) is some(release)
        and @work.is_priced(charge, opened.get(charge.folder), release.date, agreement)
    }

    release = releases.get(share.folder) else continue
    charges.push(@work.charge(share, opened.get(share.folder), release.date, agreement))
  }

  charges
}

fn Work.charge(self, share: Share, opened: Date?, released: Date, agreement: Agreement) -> Charge {
  claim result.folder == share.folder
    and result.share == share.amount
    and result.amount <= result.share
  claim @is_priced(result, opened, released, agreement)

  basis = @basis(opened, released, agreement)
  amount: Money = match basis {
    :years_open(years) => agreement.reduce(share.amount, years)
    :term_ended | :paid_by_grant => 0
  }

  Charge { folder: share.folder, share: share.amount, basis, amount }
}

fn Work.basis(self, opened: Date?, released: Date, agreement: Agreement) -> Basis {
  if @paid_by is not none { return :paid_by_grant }
  if released >= agreement.term_ends { return :term_ended }

  :years_open(@years_open(opened, released))
}

// Counts the full years for which the public has had the use of this work.
fn Work.years_open(self, opened: Date?, released: Date) -> Size {
  claim result
    == if opened is some(opening) {
      min(full_years(opening, released), full_years(@date, released))
    } else {
      0
    }

  opening = opened else return 0
  since = if opening < @date { @date } else { opening }
  if released < since { 0 } else { since.months_until(released) / 12 }
}
