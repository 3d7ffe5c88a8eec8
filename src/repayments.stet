// Whether a grant's repayment still stands once some folders are called off.
part of grants

internal fn Pledge.covers_any(self, called_off: Map<Text, Date>) -> Bool {
  claim result == any item in @folders { called_off.has(item.folder) }

  @folders.any(item => called_off.has(item.folder))
}

// Checks the grant against the releases that would still stand. `repaid_on` is the position of the
// bill that repaid it.
internal fn Pledge.check_repayment(
  self,
  repaid_on: Size,
  called_off: Map<Text, Date>,
  collection: Collection,
) -> RepaymentCheck {
  claim every after: Map<Text, Departure> {
    if is_left_by(after, collection.withdrawn, called_off) {
      @is_rechecked_by(result, after, repaid_on)
    }
  }

  claim result.amount == if result.is_credited { @grant.amount } else { 0 }

  covered_pages = @folders.sum(item => {
    if called_off.has(item.folder) or @covers(item.folder, collection) {
      Int(item.pages)
    } else {
      0
    }
  })

  kept_pages = @folders.sum(item => {
    stays = @covers(item.folder, collection) and not @has_lost(item.folder, collection)
    if called_off.has(item.folder) or stays { Int(item.pages) } else { 0 }
  })

  is_still_taken = @folders.any(item => {
    not called_off.has(item.folder)
      and @covers(item.folder, collection)
      and @has_lost(item.folder, collection)
      and collection.withdrawn[item.folder].bill >= repaid_on
  })

  is_credited = @grant.is_satisfied(kept_pages, covered_pages) or not is_still_taken
  amount: Money = if is_credited { @grant.amount } else { 0 }
  RepaymentCheck { covered_pages, kept_pages, is_credited, amount }
}

// The rule, for claims. As for a bill, these call none of the code that applies it.
internal spec fn Pledge.is_rechecked_by(
  self,
  check: RepaymentCheck,
  withdrawn: Map<Text, Departure>,
  repaid_on: Int,
) -> Bool {
  check.covered_pages == @promised(withdrawn)
    and check.kept_pages == @on_shelf(withdrawn)
    and check.is_credited == not @is_broken_since(withdrawn, repaid_on)
}

spec fn Pledge.on_shelf(self, withdrawn: Map<Text, Departure>) -> Int {
  @folders.sum(item => @grant.pages_on_shelf(item, withdrawn))
}

spec fn Grant.loses(self, gone: Departure) -> Bool {
  gone.requested >= @awarded and gone.released < @ends
}

// Whether too few pages stay, and the bill at `first` or a later one takes some of the others.
internal spec fn Pledge.is_broken_since(self, withdrawn: Map<Text, Departure>, first: Int) -> Bool {
  @is_too_few(@on_shelf(withdrawn), withdrawn) and any item in @folders {
    withdrawn.get(item.folder) is some(gone) and @grant.loses(gone) and gone.bill >= first
  }
}

// The pages that the bills before `end` take early.
spec fn Pledge.lost_before(self, withdrawn: Map<Text, Departure>, end: Int) -> Int {
  @folders.sum(item => {
    if withdrawn.get(item.folder) is some(gone) and @grant.loses(gone) and gone.bill < end {
      Int(item.pages)
    } else {
      0
    }
  })
}

// Whether it would be broken since `first` even with the bills from `end` on called off.
spec fn Pledge.is_broken_between(
  self,
  withdrawn: Map<Text, Departure>,
  first: Int,
  end: Int,
) -> Bool {
  @is_too_few(@promised(withdrawn) - @lost_before(withdrawn, end), withdrawn)
    and any item in @folders {
      withdrawn.get(item.folder) is some(gone) and @grant.loses(gone) and first <= gone.bill < end
    }
}

// Whether the grant stands repaid just when it has to, and by the first bill that breaks it.
// `first` is the position of the first bill that was issued after it was recorded.
internal spec fn Pledge.is_settled(
  self,
  withdrawn: Map<Text, Departure>,
  first: Int,
  repaid_on: Size?,
) -> Bool {
  opaque

  position = repaid_on else return not @is_broken_since(withdrawn, first)
  @is_broken_since(withdrawn, position) and not @is_broken_between(withdrawn, first, position)
}

proof fn shelf_is_what_was_not_lost(pledge: Pledge, withdrawn: Map<Text, Departure>, end: Int) {
  require every item in pledge.folders {
    if withdrawn.get(item.folder) is some(gone) and pledge.grant.loses(gone) { gone.bill < end }
  }

  claim pledge.on_shelf(withdrawn)
    == pledge.promised(withdrawn) - pledge.lost_before(withdrawn, end)
}

pub proof fn a_new_grant_is_settled(pledge: Pledge, withdrawn: Map<Text, Departure>, first: Int) {
  require every _, gone in withdrawn { gone.bill < first }

  claim pledge.is_settled(withdrawn, first, none)
}

pub proof fn spending_leaves_a_grant_settled(
  before: Pledge,
  after: Pledge,
  withdrawn: Map<Text, Departure>,
  first: Int,
  repaid_on: Size?,
) {
  require before.is_settled(withdrawn, first, repaid_on)
  require identical(after.grant, before.grant), identical(after.folders, before.folders)

  claim after.is_settled(withdrawn, first, repaid_on)
}

pub proof fn a_bill_settles_a_grant(
  pledge: Pledge,
  first: Int,
  repaid_on: Size?,
  bill: Bill,
  position: Size,
  before: Map<Text, Departure>,
  after: Map<Text, Departure>,
) {
  require pledge.is_settled(before, first, repaid_on), is_extended_by(after, before, bill, position)
  require every _, gone in before { gone.requested <= bill.request.date and gone.bill < position }

  spec repays = repaid_on is none
    and pledge.grant.awarded <= bill.request.date
    and pledge.is_breached_by(bill.releases, before)

  claim pledge.is_settled(after, first, if repays { position } else { repaid_on })

  // Requests come in order, so if this one is from before the award, the grant has lost nothing.
  if bill.request.date >= pledge.grant.awarded {
    prove pledge.promised(after) == pledge.promised(before)
    prove pledge.on_shelf(after) == pledge.staying(bill.releases, before)
    if repaid_on is some(earlier) {
      prove pledge.on_shelf(after) <= pledge.on_shelf(before)
      prove pledge.lost_before(after, earlier) == pledge.lost_before(before, earlier)
      prove not pledge.is_broken_between(after, first, earlier)
    } else if repays {
      shelf_is_what_was_not_lost(pledge, before, position)
      prove pledge.lost_before(after, position) == pledge.lost_before(before, position)
      prove not pledge.is_broken_between(after, first, position)
    } else {
      if every item in pledge.folders {
        not (bill.releases.get(item.folder) is some(release) and release.date < pledge.grant.ends)
      } {
        prove pledge.on_shelf(after) == pledge.on_shelf(before)
      }
    }
  }
}

proof fn calling_off_breaks_no_grant(
  pledge: Pledge,
  first: Int,
  end: Int,
  called_off: Map<Text, Date>,
  before: Map<Text, Departure>,
  after: Map<Text, Departure>,
) {
  require is_left_by(after, before, called_off)

  spec spare = 10_000 - pledge.grant.keep_percent.units

  claim if pledge.is_broken_between(after, first, end) {
    pledge.is_broken_between(before, first, end)
  }

  claim if pledge.is_broken_since(after, first) { pledge.is_broken_since(before, first) }

  prove pledge.promised(after) >= pledge.promised(before)
  prove pledge.promised(after) * spare >= pledge.promised(before) * spare

  // No bill's position is this large.
  shelf_is_what_was_not_lost(pledge, before, 1 << 64)
  shelf_is_what_was_not_lost(pledge, after, 1 << 64)
  prove pledge.lost_before(after, 1 << 64) <= pledge.lost_before(before, 1 << 64)
}

pub proof fn a_note_settles_a_grant(
  pledge: Pledge,
  first: Int,
  repaid_on: Size?,
  called_off: Map<Text, Date>,
  before: Map<Text, Departure>,
  after: Map<Text, Departure>,
) {
  require pledge.is_settled(before, first, repaid_on), is_left_by(after, before, called_off)

  spec is_covered = any item in pledge.folders { called_off.has(item.folder) }
  spec stands = repaid_on is some(position) and pledge.is_broken_since(after, position)

  claim pledge.is_settled(after, first, if stands { repaid_on } else { none })
  claim if repaid_on is not none and not is_covered { stands }

  calling_off_breaks_no_grant(pledge, first, repaid_on else 0, called_off, before, after)
  if not is_covered { prove pledge.on_shelf(after) == pledge.on_shelf(before) }

  if repaid_on is some(position) and not stands and pledge.is_broken_since(after, first) {
    shelf_is_what_was_not_lost(pledge, after, position)
    prove pledge.is_broken_between(after, first, position)
  }
}

pub proof fn a_repaid_grant_has_lost_a_folder(
  pledge: Pledge,
  withdrawn: Map<Text, Departure>,
  first: Int,
  repaid_on: Size,
) {
  require pledge.is_settled(withdrawn, first, repaid_on)

  claim any item in pledge.folders {
    withdrawn.get(item.folder) is some(gone) and gone.bill >= repaid_on
  }
}

// Once the bill at `position` is called off, only an earlier bill's repayment stands.
pub proof fn undoing_credits_a_grant(
  pledge: Pledge,
  first: Int,
  repaid_on: Size?,
  position: Int,
  before: Map<Text, Departure>,
  after: Map<Text, Departure>,
) {
  require pledge.is_settled(before, first, repaid_on)
  require every id: Text { after.get(id) == before.get(id) }
  require every _, gone in before { gone.bill < position }

  claim not pledge.is_broken_since(after, position)
  claim if repaid_on is some(earlier) { pledge.is_broken_since(after, earlier) }

  prove pledge.on_shelf(after) == pledge.on_shelf(before)
}
