// Why the claims on a `Deposit` still hold after a bill, a handover or a credit note. Each lemma
// takes the deposit as it was `before`, and the fields that the method has changed.
part of deposit

spec fn are_settled(
  pledges: Map<Text, Pledge>,
  withdrawn: Map<Text, Departure>,
  repaid: Set<Text>,
) -> Bool {
  every id, pledge in pledges { pledge.is_settled(withdrawn, repaid.has(id)) }
}

proof fn a_bill_keeps_the_record(
  before: Deposit,
  bill: Bill,
  withdrawn: Map<Text, Departure>,
  repaid: Set<Text>,
  requests: Requests,
) {
  spec had = before.collection.withdrawn
  spec position = before.bills.size
  spec date = bill.request.date

  require is_extended_by(withdrawn, had, bill, position)
  require every id: Text { repaid.has(id) == (bill.repays(id) or before.repaid.has(id)) }
  require requests.extends(before.requests, bill.releases, date)
  require every _, gone in had { gone.requested <= date }
  require every _, lines in bill.charges {
    every line in lines { bill.releases.has(line.folder) }
  }

  require every id, _ in bill.grants { before.pledges.has(id) }
  require every id, pledge in before.pledges {
    bill.repays(id) == before.must_repay(id, pledge, bill.releases, date)
  }

  claim every id, gone in withdrawn { is_from_latest_bill(before.bills + [bill], id, gone) }
  claim is_balanced(before.bills + [bill], before.notes, withdrawn)
  claim requests.list_all(withdrawn) and requests.end_with_last_of(withdrawn)
  claim every id: Text {
    if bill.repays(id) { not before.repaid.has(id) }
  }

  claim are_settled(before.pledges, withdrawn, repaid)
  claim every id, pledge in before.pledges {
    if pledge.is_short(withdrawn) and not pledge.is_short(had) { repaid.has(id) }
  } by {
    only_a_breach_leaves_a_grant_short(pledge, bill.releases, date, position, had, withdrawn)
  }

  a_new_bill_is_the_latest(before.bills, bill, had, withdrawn)
  a_bill_keeps_the_balance(before.bills, before.notes, bill, had, withdrawn)
  a_new_request_is_the_last(before.requests, requests, bill, position, had, withdrawn)
  prove every id, pledge in before.pledges { pledge.is_settled(withdrawn, repaid.has(id)) } by {
    a_bill_settles_a_grant(pledge, before.repaid.has(id), bill, position, had, withdrawn)
  }
}

proof fn a_handover_keeps_the_record(
  before: Deposit,
  handover: Handover,
  collection: Collection,
  handed_over: Map<Text, Date>,
) {
  spec had = before.collection.withdrawn
  spec withdrawn = collection.withdrawn

  require handover.bills_before == before.bills.size
  require identical(collection.tree, before.collection.tree)
  require every id, gone in had {
    if collection.tree.holds(handover.part, id) { gone.requested <= handover.date }
  }

  require before.is_handed_over_in(withdrawn, handover.part, handover.date)
  require every id, _ in before.pledges { not before.would_owe(id, withdrawn) }
  require every id: Text {
    handed_over.get(id)
      == if collection.tree.holds(handover.part, id) and had.has(id) {
        earlier(before.handed_over.get(id), handover.date)
      } else {
        before.handed_over.get(id)
      }
  }

  claim every id, gone in withdrawn { is_from_latest_bill(before.bills, id, gone) }
  claim is_balanced(before.bills, before.notes, withdrawn)
  claim before.requests.list_all(withdrawn) and before.requests.end_with_last_of(withdrawn)
  claim are_earliest_of(handed_over, before.handovers + [handover], collection)
  claim are_settled(before.pledges, withdrawn, before.repaid)

  prove every _, gone in had { gone.bill < before.bills.size }
  a_handover_keeps_the_requests(before.requests, had, withdrawn)
  a_handover_keeps_the_bills(before.bills, before.notes, had, withdrawn)
  a_handover_keeps_the_earliest(
    before.handovers, handover, before.collection, collection, before.handed_over, handed_over,
  )
  prove every id, pledge in before.pledges {
    pledge.is_settled(withdrawn, before.repaid.has(id))
  } by {
    a_handover_only_harms_a_grant(pledge, before.repaid.has(id), had, withdrawn)
  }
}

proof fn a_handover_keeps_the_earliest(
  handovers: [Handover],
  added: Handover,
  before: Collection,
  after: Collection,
  had: Map<Text, Date>,
  has: Map<Text, Date>,
) {
  require are_earliest_of(had, handovers, before)
  require every handover in handovers {
    every id: Text { handover.took(id, after) == handover.took(id, before) }
  }

  require every id: Text {
    has.get(id)
      == if added.took(id, after) { earlier(had.get(id), added.date) } else { had.get(id) }
  }

  claim are_earliest_of(has, handovers + [added], after)

  prove every id, date in has {
    any handover in handovers + [added] { handover.took(id, after) and handover.date == date }
  }
}

proof fn a_note_keeps_the_record(
  before: Deposit,
  note: CreditNote,
  withdrawn: Map<Text, Departure>,
  repaid: Set<Text>,
) {
  spec had = before.collection.withdrawn

  require is_left_by(withdrawn, had, note.called_off)
  require every id: Text {
    repaid.has(id) == (before.repaid.has(id) and not note.credits_grant(id))
  }

  require every id, _ in note.called_off { not before.handed_over.has(id) }
  require are_refunds(note.credits, note.called_off, had, before.bills)
  require before.is_rechecked_by(note.grants, note.called_off, withdrawn)

  claim is_balanced(before.bills, before.notes + [note], withdrawn)
  claim every handover in before.handovers {
    every id, _ in note.called_off { not handover.took(id, before.collection) }
  }

  claim are_settled(before.pledges, withdrawn, repaid)

  a_note_keeps_the_balance(before.bills, before.notes, note, had, withdrawn)
  prove every id, pledge in before.pledges { pledge.is_settled(withdrawn, repaid.has(id)) } by {
    a_note_settles_a_grant(pledge, before.repaid.has(id), note.called_off, had, withdrawn)
  }
}
