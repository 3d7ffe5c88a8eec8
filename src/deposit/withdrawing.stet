// Issuing a bill.
part of deposit

// Whether this has `before`'s departures and repayments, and those of one more bill.
spec fn Deposit.follows_bill(self, before: Deposit, bill: Bill) -> Bool {
  is_extended_by(@collection.withdrawn, before.collection.withdrawn, bill, before.bills.size)
    and every id: Text {
      @repaid.has(id) == (bill.repays(id) or before.repaid.has(id))
    }
}

// Issues the bill for a request. Its folders count as withdrawn from now on.
pub fn Deposit.withdraw(edit self, request: Request) -> Bill fails Refusal {
  claim succeeds == (old self).is_valid(request)
  claim if succeeds { identical(@bills, old @bills + [result]) }
  claim if succeeds { @issued == old @issued + [Issued.bill((old @bills).size)] }
  claim if succeeds { identical(result, (old self).quote(request)) }
  claim if succeeds { @follows_bill(old self, result) }

  // No request takes a folder that was in a part when the part was given.
  claim if succeeds {
    every id in @collection.barred_by_gift { not result.releases.has(id) }
  }

  // A funder is never left with too few papers and no repayment.
  claim every id, pledge in @pledges {
    if pledge.is_short(@collection.withdrawn) and not pledge.is_short(old @collection.withdrawn) {
      @stands_repaid(id)
    }
  }

  bill = @quote(request)

  // Without this, the proof that no grant is repaid twice needs a long search.
  prove every id: Text {
    if bill.repays(id) { @pledges.has(id) and not @repaid.has(id) }
  }

  spec before = @collection.withdrawn
  @plan_releases(bill.releases, request.date).carry_out(edit @collection, edit @tallies)
  proof a_new_bill_is_the_latest(@bills, bill, before, @collection.withdrawn)
  proof a_bill_keeps_the_balance(@bills, @notes, bill, before, @collection.withdrawn)
  prove every _, pledge in @pledges {
    if pledge.is_short(@collection.withdrawn) and not pledge.is_short(before) {
      pledge.grant.awarded <= request.date and pledge.is_breached_by(bill.releases, before)
    }
  } by {
    only_a_breach_leaves_a_grant_short(
      pledge, bill.releases, request.date, @bills.size, before, @collection.withdrawn,
    )
  }

  // This steadies the proof that requests come in order.
  prove every _, gone in @collection.withdrawn { gone.requested <= bill.request.date }
  add_repayments(edit @repaid, bill)
  prove every id, pledge in @pledges {
    pledge.is_settled(@collection.withdrawn, @repaid.has(id))
  } by {
    a_bill_settles_a_grant(
      pledge,
      (old @repaid).has(id),
      bill,
      @bills.size,
      before,
      @collection.withdrawn,
    )
  }

  @requests.add(bill.releases, request.date)
  proof a_new_request_is_the_last(
    old @requests,
    @requests,
    bill,
    @bills.size,
    before,
    @collection.withdrawn,
  )
  @balance += bill.total
  @issued.push(:bill(@bills.size))
  @bills.push(bill)
  bill
}

fn add_repayments(edit repaid: Set<Text>, bill: Bill) {
  claim every id: Text { repaid.has(id) == (bill.repays(id) or (old repaid).has(id)) }

  for id, check in bill.grants {
    if check.outcome is :repaid { repaid.add(id) }
  }
}
