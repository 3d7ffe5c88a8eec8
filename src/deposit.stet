// The library's entry point: one family's papers at an archive, and the requests to take them back.
//
// Record things in the order in which the archive learns of them. Every method that can be refused
// fails with a `Refusal`, and then changes nothing.
import ./agreement { Agreement }
import ./bill { Bill, Release, Request }
import ./collection { Collection, Container, Folder }
import ./refusal { Refusal }

pub type Deposit {
  pub readonly agreement: Agreement,
  pub readonly collection: Collection,
  // Every bill that has been issued, oldest first.
  pub readonly bills: List<Bill> = [],
}
  // No bill releases a gift.
  claim every bill in @bills {
    every id, _ in bill.releases {
      @collection.withdrawn.has(id) and not @collection.gifts.has(id)
    }
  }
  // No folder is released twice.
  claim every id: Text { @bills.count(bill => bill.releases.has(id)) <= 1 }
  claim every method {
    every id in old @collection.gifts { @collection.gifts.has(id) }
  }
  claim every method {
    if fails { identical(self, old self) }
  }

pub fn Deposit.new(agreement: Agreement) -> Deposit {
  Deposit { agreement, collection: Collection.new(agreement.collection) }
}

pub fn Deposit.add_series(edit self, series: Container) { @collection.add_series(series) }

pub fn Deposit.add_box(edit self, box: Container) { @collection.add_box(box) }

pub fn Deposit.add_folder(edit self, folder: Folder) { @collection.add_folder(folder) }

// Records that the family has given the archive every folder that it now holds in a part.
pub fn Deposit.give(edit self, part_id: Str) { @collection.give(part_id) }

// Returns the bill that `withdraw` would issue.
pub fn Deposit.quote(self, request: Request) -> Bill {
  claim if succeeds {
    every id, _ in result.releases { @collection.can_withdraw(id) }
  }

  if @bills.last() is some(last) and request.date < last.request.date {
    fail Refusal.before_last_request(last.request.date)
  }

  selection = @collection.select(request.parts, request.date)
  ready = @agreement.end_of_notice(request.date)
  releases = Map.of(selection.folders, folder => (Text(folder.id), Release { date: ready }))
  Bill { request, releases, gifts: selection.gifts }
}

// Issues the bill for a request. Its folders count as withdrawn from now on.
pub fn Deposit.withdraw(edit self, request: Request) -> Bill {
  claim if succeeds { identical(@bills, old @bills + [result]) }

  bill = @quote(request)
  @collection.mark_withdrawn(bill.releases, request.date)
  @bills.push(bill)
  bill
}
