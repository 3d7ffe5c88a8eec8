// Whether a grant's repayment still stands once some folders are called off.
part of grants

internal fn Pledge.covers_any(self, called_off: Map<Text, Date>) -> Bool {
  claim result == any item in @folders { called_off.has(item.folder) }

  @folders.any(item => called_off.has(item.folder))
}

// Checks the grant against the tally that it would have after a cancellation.
internal fn Pledge.check_repayment(self, tally: Tally) -> RepaymentCheck {
  claim every after: Map<Text, Departure> {
    if @is_tallied_by(tally, after) { @is_rechecked_by(result, after) }
  }

  claim result.amount == if result.is_credited { @grant.amount } else { 0 }

  is_credited = not @is_broken_by(tally)
  amount: Money = if is_credited { @grant.amount } else { 0 }
  RepaymentCheck { covered_pages: tally.covered, kept_pages: tally.kept, is_credited, amount }
}

// The rule, for claims. As for a bill, these call none of the code that applies it.
internal spec fn Pledge.is_rechecked_by(
  self,
  check: RepaymentCheck,
  withdrawn: Map<Text, Departure>,
) -> Bool {
  check.covered_pages == @promised(withdrawn)
    and check.kept_pages == @on_shelf(withdrawn)
    and check.is_credited == not @is_broken(withdrawn)
}

spec fn Grant.loses(self, gone: Departure) -> Bool {
  gone.requested >= @awarded and gone.released < @ends
}

// Whether too few pages stay, and a bill that was issued after the grant was recorded takes some of
// the others.
internal spec fn Pledge.is_broken(self, withdrawn: Map<Text, Departure>) -> Bool {
  @is_too_few(@on_shelf(withdrawn), withdrawn) and any item in @folders {
    withdrawn.get(item.folder) is some(gone) and @grant.loses(gone) and gone.bill >= @bills_before
  }
}

// Whether the grant stands repaid just when it has to.
internal spec fn Pledge.is_settled(self, withdrawn: Map<Text, Departure>, is_repaid: Bool) -> Bool {
  opaque

  is_repaid == @is_broken(withdrawn)
}

// The pages that leave early.
spec fn Pledge.lost(self, withdrawn: Map<Text, Departure>) -> Int {
  @folders.sum(item => {
    if withdrawn.get(item.folder) is some(gone) and @grant.loses(gone) {
      Int(item.pages)
    } else {
      0
    }
  })
}

proof fn shelf_is_what_was_not_lost(pledge: Pledge, withdrawn: Map<Text, Departure>) {
  claim pledge.on_shelf(withdrawn) == pledge.promised(withdrawn) - pledge.lost(withdrawn)
}

pub proof fn a_new_grant_is_settled(pledge: Pledge, withdrawn: Map<Text, Departure>) {
  require every _, gone in withdrawn { gone.bill < pledge.bills_before }

  claim pledge.is_settled(withdrawn, false)
}

pub proof fn spending_leaves_a_grant_settled(
  before: Pledge,
  after: Pledge,
  withdrawn: Map<Text, Departure>,
  is_repaid: Bool,
) {
  require before.is_settled(withdrawn, is_repaid), after.bills_before == before.bills_before
  require identical(after.grant, before.grant), identical(after.folders, before.folders)

  claim after.is_settled(withdrawn, is_repaid)
}

pub proof fn a_bill_settles_a_grant(
  pledge: Pledge,
  was_repaid: Bool,
  bill: Bill,
  position: Size,
  before: Map<Text, Departure>,
  after: Map<Text, Departure>,
) {
  require pledge.is_settled(before, was_repaid), is_extended_by(after, before, bill, position)
  require every _, gone in before { gone.requested <= bill.request.date }
  require pledge.bills_before <= position

  spec is_breached =
    pledge.grant.awarded <= bill.request.date and pledge.is_breached_by(bill.releases, before)

  claim pledge.is_settled(after, was_repaid or is_breached)

  // Requests come in order, so if this one is from before the award, the grant has lost nothing.
  if bill.request.date >= pledge.grant.awarded {
    prove pledge.promised(after) == pledge.promised(before)
    prove pledge.on_shelf(after) == pledge.staying(bill.releases, before)
    prove pledge.on_shelf(after) <= pledge.on_shelf(before)
    if every item in pledge.folders {
      not (bill.releases.get(item.folder) is some(release) and release.date < pledge.grant.ends)
    } {
      prove pledge.on_shelf(after) == pledge.on_shelf(before)
    }
  }
}

proof fn calling_off_breaks_no_grant(
  pledge: Pledge,
  called_off: Map<Text, Date>,
  before: Map<Text, Departure>,
  after: Map<Text, Departure>,
) {
  require is_left_by(after, before, called_off)

  claim if pledge.is_broken(after) { pledge.is_broken(before) }

  shelf_is_what_was_not_lost(pledge, before)
  shelf_is_what_was_not_lost(pledge, after)

  // No fewer pages are promised and no more are lost, so no smaller a share of them stays.
  prove pledge.promised(after) >= pledge.promised(before)
  prove pledge.lost(after) <= pledge.lost(before)
}

pub proof fn a_note_settles_a_grant(
  pledge: Pledge,
  was_repaid: Bool,
  called_off: Map<Text, Date>,
  before: Map<Text, Departure>,
  after: Map<Text, Departure>,
) {
  require pledge.is_settled(before, was_repaid), is_left_by(after, before, called_off)

  spec is_covered = any item in pledge.folders { called_off.has(item.folder) }
  spec stands = was_repaid and pledge.is_broken(after)

  claim pledge.is_settled(after, stands)
  claim if was_repaid and not is_covered { stands }

  calling_off_breaks_no_grant(pledge, called_off, before, after)
}

// Papers that leave sooner never mend a grant.
pub proof fn a_handover_only_harms_a_grant(
  pledge: Pledge,
  was_repaid: Bool,
  before: Map<Text, Departure>,
  after: Map<Text, Departure>,
) {
  require pledge.is_settled(before, was_repaid), is_brought_forward(after, before)

  claim if was_repaid { pledge.is_broken(after) }
  claim pledge.is_settled(after, pledge.is_broken(after))

  prove pledge.promised(after) == pledge.promised(before)
  prove pledge.on_shelf(after) <= pledge.on_shelf(before)
}

// Once the departures are as they were, the grant is broken only if it stood repaid then.
pub proof fn undoing_credits_a_grant(
  pledge: Pledge,
  was_repaid: Bool,
  before: Map<Text, Departure>,
  after: Map<Text, Departure>,
) {
  require pledge.is_settled(before, was_repaid)
  require every id: Text { after.get(id) == before.get(id) }

  claim pledge.is_broken(after) == was_repaid

  prove pledge.on_shelf(after) == pledge.on_shelf(before)
}
