// The proof that calling off the latest bill undoes it. Nothing calls this.
part of deposit

// Whether a note credits a bill's total, and everything that a quote reads is as it was `before`.
spec fn Deposit.undoes(self, before: Deposit, bill: Bill, note: CreditNote) -> Bool {
  opaque

  note.total == bill.total
    and @has_the_record_of(before)
    and @requests.last() == before.requests.last()
    and every id: Text {
      @collection.withdrawn.get(id) == before.collection.withdrawn.get(id)
        and @repaid.has(id) == before.repaid.has(id)
    }
}

spec fn Deposit.has_the_record_of(self, other: Deposit) -> Bool {
  @agreement == other.agreement
    and identical(@costs, other.costs)
    and identical(@pledges, other.pledges)
    and identical(@collection.tree, other.collection.tree)
    and identical(@collection.folders, other.collection.folders)
    and identical(@collection.gifts, other.collection.gifts)
    and identical(@collection.opened, other.collection.opened)
}

spec fn calls_off_just(note: CreditNote, bill: Bill) -> Bool {
  every id: Text { note.called_off.has(id) == bill.releases.has(id) }
}

pub fn calling_off_a_bill_undoes_it(
  before: Deposit,
  request: Request,
  cancellation: Cancellation,
) -> ProofOnly<Bool> fails Refusal {
  claim if succeeds { result }

  var deposit = copy before
  bill = deposit.withdraw(request)

  // This steadies the proof.
  prove bill.total.units
    == bill.charges.values().sum(lines => cents(lines))
      + bill.grants.values().sum(check => check.amount.units)
  spec between = deposit
  note = deposit.cancel(cancellation)
  prove if calls_off_just(note, bill) { deposit.undoes(before, bill, note) } by {
    undoing_restores(before, between, deposit, bill, note)
  }

  proof_only(not calls_off_just(note, bill) or deposit.undoes(before, bill, note))
}

proof fn undoing_restores(
  before: Deposit,
  between: Deposit,
  after: Deposit,
  bill: Bill,
  note: CreditNote,
) {
  require calls_off_just(note, bill)
  require between.follows_bill(before, bill), after.follows_note(between, note)
  require between.has_the_record_of(before), after.has_the_record_of(before)

  require bill.total.units
    == bill.charges.values().sum(lines => cents(lines))
      + bill.grants.values().sum(check => check.amount.units)
  require note.adds_up()
  require every _, lines in bill.charges {
    every line in lines { bill.releases.has(line.folder) }
  }

  require are_refunds(
    note.credits,
    note.called_off,
    between.collection.withdrawn,
    before.bills + [bill],
  )

  require every id, check in bill.grants { is_whole_or_nothing(before.pledges, id, check) }
  require every id, check in note.grants { is_credited_whole_or_not(before.pledges, id, check) }
  require between.is_rechecked_by(note.grants, note.called_off, after.collection.withdrawn)
  require identical(between.bills, before.bills + [bill]), identical(between.notes, before.notes)

  claim after.undoes(before, bill, note)

  prove every id: Text {
    after.collection.withdrawn.get(id) == before.collection.withdrawn.get(id)
  }

  prove every id, pledge in before.pledges { note.credits_grant(id) == bill.repays(id) } by {
    prove net_repayments(between.bills, between.notes, id)
      == net_repayments(before.bills, before.notes, id) + if bill.repays(id) { 1 } else { 0 }
    prove if bill.repays(id) { not before.repaid.has(id) }
    a_note_settles_a_grant(
      pledge,
      between.repaid.has(id),
      note.called_off,
      between.collection.withdrawn,
      after.collection.withdrawn,
    )
    undoing_credits_a_grant(
      pledge,
      before.repaid.has(id),
      before.collection.withdrawn,
      after.collection.withdrawn,
    )
  }

  prove every id: Text { note.credits_grant(id) == bill.repays(id) }

  sums_by_key(note.grants, bill.grants, check => check.amount.units, check => check.amount.units)
  undoing_credits_the_work(
    before.bills, bill, note, before.collection.withdrawn, between.collection.withdrawn,
  )
}
