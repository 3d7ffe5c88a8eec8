// Issuing a bill.
part of deposit

// Whether this has `before`'s departures and repayments, and those of one more bill.
spec fn Deposit.follows_bill(self, before: Deposit, bill: Bill) -> Bool {
  is_extended_by(@collection.withdrawn, before.collection.withdrawn, bill, before.bills.size)
    and every id: Text {
      @repaid.has(id) == (bill.repays(id) or before.repaid.has(id))
    }
}

// Issues the bill for a request. Its folders count as withdrawn from now on.
pub fn Deposit.withdraw(edit self, request: Request) -> Bill fails Refusal {
  claim succeeds == (old self).is_valid(request)
  claim if succeeds { identical(@bills, old @bills + [result]) }
  claim if succeeds { @issued == old @issued + [Issued.bill((old @bills).size)] }
  claim if succeeds { identical(result, (old self).quote(request)) }
  claim if succeeds { @follows_bill(old self, result) }

  // No request takes a folder that was in a part when the part was given.
  claim if succeeds {
    every id in @collection.barred_by_gift { not result.releases.has(id) }
  }

  // A funder is never left with too few papers and no repayment.
  claim every id, pledge in @pledges {
    if pledge.is_short(@collection.withdrawn) and not pledge.is_short(old @collection.withdrawn) {
      @stands_repaid(id)
    }
  }

  bill = @quote(request)
  @plan_releases(bill.releases, request.date).carry_out(edit @collection, edit @tallies)
  add_repayments(edit @repaid, bill)
  @requests.add(bill.releases, request.date)
  @balance += bill.total
  @issued.push(:bill(@bills.size))
  @bills.push(bill)
  proof a_bill_keeps_the_record(old self, bill, @collection.withdrawn, @repaid, @requests)
  bill
}

fn add_repayments(edit repaid: Set<Text>, bill: Bill) {
  claim every id: Text { repaid.has(id) == (bill.repays(id) or (old repaid).has(id)) }

  for id, check in bill.grants {
    if check.outcome is :repaid { repaid.add(id) }
  }
}
