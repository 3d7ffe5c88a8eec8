// The library's main type: one family's papers at an archive, and the requests to take them back.
//
// Record things in the order in which the archive learns of them. Every method that can be refused
// fails with a `Refusal`, and then changes nothing.
part undoing

import time { Date }
import ./agreement { Agreement }
import ./amounts { Money }
import ./bill { Bill, Charge, GrantCheck, Release, Request, cents, lines_for, lines_to }
import ./collection {
  Collected, Collection, Container, Departure, Folder, earlier, is_brought_forward, is_left_by,
  keep_earliest,
}
import ./costs { Cost, Share, Work, is_proportional, share_of, shares_in }
import ./credit { Cancellation, CreditNote, RepaymentCheck }
import ./cutoffs { Cutoffs }
import ./grants {
  Grant, Pledge, Tallies, Tally, a_bill_settles_a_grant, a_handover_only_harms_a_grant,
  a_new_grant_is_settled, a_note_settles_a_grant, earliest_releases, is_moved, moves_of,
  only_a_breach_leaves_a_grant_short, only_a_changed_tally_breaks_a_grant,
  spending_leaves_a_grant_settled, spending_leaves_the_tallies, undoing_credits_a_grant,
}
import ./ledger {
  a_bill_keeps_the_balance, a_handover_keeps_the_bills, a_new_bill_is_the_latest,
  a_note_keeps_the_balance, are_refunds, folders_add_up, is_balanced, is_extended_by,
  is_from_latest_bill, net_charged_for, net_charged_to, net_releases, net_repayments,
  standing_lines, undoing_credits_the_work, was_requested_before,
}
import ./lemmas { sums_by_key, sums_match }
import ./refunds { refunds }
import ./refusal { Refusal }
import ./requests { Requests, a_new_request_is_the_last }

// A position among a deposit's bills, or among its credit notes.
pub type Issued = bill(Size) | note(Size)

// `bills_before` is how many bills had been issued when it was recorded.
data Handover { part: Text, date: Date, bills_before: Size }

pub type Deposit {
  pub readonly agreement: Agreement,
  pub readonly collection: Collection,
  // By work.
  pub readonly costs: Map<Text, Cost> = Map(),
  // By grant.
  pub readonly pledges: Map<Text, Pledge> = Map(),
  // Every bill that has been issued, oldest first.
  pub readonly bills: List<Bill> = [],
  // Every credit note that has been issued, oldest first.
  pub readonly notes: List<CreditNote> = [],
  // The order in which those bills and notes were issued.
  pub readonly issued: List<Issued> = [],
  // The bills' totals, less the notes'.
  pub readonly balance: Money = 0,
  // The grants that stand repaid. This is kept so that a request needn't search all the bills and
  // notes.
  repaid: Set<Text> = Set(),
  // Every handover that has been recorded.
  handovers: ProofOnly<List<Handover>> = proof_only([]),
  // By folder, the day of its earliest handover.
  handed_over: Map<Text, Date> = Map(),
  // This is kept so that a cancellation needn't search for the last request that stands.
  requests: Requests = Requests.new(),
  // These are kept so that a handover needn't count any grant's pages.
  tallies: Tallies = Tallies.new(),
  // These are kept so that adding a folder needn't search all the work and grants.
  cutoffs: Cutoffs,
  // This is kept so that no bill's total can overflow.
  total_recorded: Money = 0,
}
  // No bill releases a gift, unless that was called off before it was given.
  claim every id in @collection.gifts { net_releases(@bills, @notes, id) == 0 }
  // A folder only leaves on a bill, and isn't released twice without being called off in between.
  claim every id: Text {
    net_releases(@bills, @notes, id) == if @collection.withdrawn.has(id) { 1 } else { 0 }
  }
  // Grants are checked against the dates that the bills gave, unless a handover came sooner.
  claim every id, gone in @collection.withdrawn { is_from_latest_bill(@bills, id, gone) }
  // Papers that were handed over count as released by that day.
  claim every handover in @handovers { handover.bills_before <= @bills.size }
  claim every handover in @handovers {
    every id, gone in @collection.withdrawn {
      if handover.took(id, @collection) { gone.released <= handover.date }
    }
  }
  // Each folder that was handed over has the day of its earliest handover.
  claim are_earliest_of(@handed_over, @handovers, @collection)
  // The last request is the latest that stands.
  claim @requests.list_all(@collection.withdrawn)
  claim @requests.end_with_last_of(@collection.withdrawn)
  claim @balance.units
    == @bills.sum(bill => bill.total.units) - @notes.sum(note => note.total.units)
  // Nothing is credited for work that wasn't billed, or credited twice, and a folder that's called
  // off has had all of it back.
  claim is_balanced(@bills, @notes, @collection.withdrawn)
  // No bill charges a folder more than its share.
  claim every bill in @bills { is_within_shares(bill.charges, @costs) }
  // A grant is repaid in full or not at all, and again only after it's been credited. It's credited
  // in full or not at all, and only while it stands repaid.
  claim every id: Text {
    net_repayments(@bills, @notes, id) == if @repaid.has(id) { 1 } else { 0 }
  }
  claim every bill in @bills {
    every id, check in bill.grants { is_whole_or_nothing(@pledges, id, check) }
  }
  claim every note in @notes {
    every id, check in note.grants { is_credited_whole_or_not(@pledges, id, check) }
  }
  // A grant stands repaid just when it has to. See no_grant_is_left_broken_and_unpaid.
  claim every id, pledge in @pledges { pledge.is_settled(@collection.withdrawn, @repaid.has(id)) }
  claim every _, pledge in @pledges { pledge.bills_before <= @bills.size }
  // The tallies are never out of date.
  claim @tallies.are_for(@pledges.values(), @collection.withdrawn)
  // A grant counts each of its folders once, at its real size.
  claim every id, pledge in @pledges {
    pledge.grant.id == id and pledge.matches(@collection.folders)
  }
  // No folder escapes a share of work, or a grant's cover, whichever was recorded first, unless it
  // had been requested before that day.
  claim every _, cost in @costs { is_shared_by_all(cost, @collection, @notes) }
  claim every _, pledge in @pledges { covers_all(pledge, @collection, @notes) }
  // The cutoffs are for the collection's parts, and leave out no work and no grant.
  claim @cutoffs.are_for(@collection.tree)
  claim every _, cost in @costs {
    @cutoffs.allow_for(@collection.tree, cost.work.part, cost.work.date)
  }
  claim every _, pledge in @pledges {
    @cutoffs.allow_for(@collection.tree, pledge.grant.part, pledge.grant.awarded)
  }
  // A grant pays only for work on its own part or within it.
  claim every _, cost in @costs {
    if cost.work.paid_by is some(id) {
      @pledges.get(id) is some(pledge) and @collection.tree.holds(pledge.grant.part, cost.work.part)
    }
  }
  // The work that a grant paid for never cost more than the grant.
  claim every id: Text {
    spent_from(@costs, id)
      == if @pledges.get(id) is some(pledge) {
        pledge.grant.amount.units - pledge.unspent.units
      } else {
        0
      }
  }
  claim @total_recorded.units
    == @costs.values().sum(cost => cost.work.cost.units)
      + @pledges.values().sum(pledge => pledge.grant.amount.units)
  // No bill or note is ever changed or forgotten, and a gift is a gift for good.
  claim every method {
    @bills.size >= (old @bills).size and identical(@bills[..(old @bills).size], (old @bills)[..])
  }
  claim every method {
    @notes.size >= (old @notes).size and identical(@notes[..(old @notes).size], (old @notes)[..])
  }
  claim every method {
    every id in old @collection.gifts { @collection.gifts.has(id) }
  }
  // No release date ever becomes later.
  claim every method {
    every id, gone in old @collection.withdrawn {
      if @collection.withdrawn.get(id) is some(now) { now.released <= gone.released }
    }
  }
  // A folder's record never changes, and no part moves.
  claim every method {
    every id, folder in old @collection.folders { @collection.folders.get(id) == folder }
  }
  claim every method except [add_series, add_box, add_folder] {
    identical(@collection.tree, old @collection.tree)
  }
  // A cost's shares never shift, and a grant's terms and folders never change.
  claim every method {
    every id, cost in old @costs { identical(@costs.get(id), cost) }
  }
  claim every method {
    every id, pledge in old @pledges {
      @pledges.get(id) is some(now) and now.grant == pledge.grant and now.folders == pledge.folders
    }
  }
  claim every method {
    every id, pledge in old @pledges { @pledges.get(id)?.bills_before == pledge.bills_before }
  }
  claim every method { @agreement == old @agreement }
  // Nothing becomes a gift, is opened, is withdrawn or is recorded as a side effect of another
  // call.
  claim every method except [withdraw] { identical(@bills, old @bills) }
  claim every method except [cancel] { identical(@notes, old @notes) }
  claim every method except [withdraw, cancel] { @issued == old @issued }
  claim every method except [withdraw, hand_over, cancel] {
    identical(@collection.withdrawn, old @collection.withdrawn)
  }
  claim every method except [hand_over] { identical(@handovers, old @handovers) }
  claim every method except [record_work] { identical(@costs, old @costs) }
  claim every method except [record_grant] { @pledges.size == (old @pledges).size }
  claim every method except [give, cancel] {
    every id, _ in old @collection.folders {
      @collection.gifts.has(id) == (old @collection.gifts).has(id)
    }
  }
  claim every method except [give] {
    identical(@collection.barred_by_gift, old @collection.barred_by_gift)
  }
  claim every method except [open] { identical(@collection.opened, old @collection.opened) }
  // A call that's refused changes nothing.
  claim every method {
    if fails { identical(self, old self) }
  }
  // No refusal misstates what has become of a part's papers.
  claim every method {
    if fails Refusal(refusal) { @collection.bears_out(refusal) }
  }

// Whether a folder is in the handover's part, on a bill that was issued before it.
spec fn Handover.took(self, id: Text, collection: Collection) -> Bool {
  collection.withdrawn.get(id) is some(gone)
    and collection.tree.holds(@part, id)
    and gone.bill < @bills_before
}

// Whether `dates` has each folder that a handover took, with the earliest such day, and no others.
spec fn are_earliest_of(
  dates: Map<Text, Date>,
  handovers: [Handover],
  collection: Collection,
) -> Bool {
  (every id, date in dates {
    any handover in handovers { handover.took(id, collection) and handover.date == date }
  })
    and every handover in handovers {
      every id, _ in collection.withdrawn {
        if handover.took(id, collection) { dates.get(id) is some(date) and date <= handover.date }
      }
    }
}

proof fn a_handover_keeps_the_earliest(
  handovers: [Handover],
  added: Handover,
  before: Collection,
  after: Collection,
  had: Map<Text, Date>,
  has: Map<Text, Date>,
) {
  require are_earliest_of(had, handovers, before)
  require every handover in handovers {
    every id: Text { handover.took(id, after) == handover.took(id, before) }
  }

  require every id: Text {
    has.get(id)
      == if added.took(id, after) { earlier(had.get(id), added.date) } else { had.get(id) }
  }

  claim are_earliest_of(has, handovers + [added], after)

  prove every id, date in has {
    any handover in handovers + [added] { handover.took(id, after) and handover.date == date }
  }
}

spec fn is_within_shares(charges: Map<Text, List<Charge>>, costs: Map<Text, Cost>) -> Bool {
  every work_id, lines in charges {
    costs.get(work_id) is some(cost)
      and every id: Text { cents(lines_to(lines, id)) <= share_of(cost.shares, id) }
  }
}

spec fn recoverable<V>(costs: Map<Text, Cost>, work_id: Text, folders: Map<Text, V>) -> Int {
  if costs.get(work_id) is some(cost) { shares_in(cost.shares, folders) } else { 0 }
}

spec fn is_shared_by_all(cost: Cost, collection: Collection, notes: [CreditNote]) -> Bool {
  every id: Text {
    if collection.was_held_in(cost.work.part, id, cost.work.date) {
      cost.shares.count(share => share.folder == id) == 1
        or was_requested_before(notes, id, cost.work.date)
    }
  }
}

spec fn covers_all(pledge: Pledge, collection: Collection, notes: [CreditNote]) -> Bool {
  every id: Text {
    if collection.was_held_in(pledge.grant.part, id, pledge.grant.awarded) {
      pledge.folders.count(item => item.folder == id) == 1
        or was_requested_before(notes, id, pledge.grant.awarded)
    }
  }
}

spec fn spent_from(costs: Map<Text, Cost>, grant_id: Text) -> Int {
  costs.values().sum(cost => if cost.work.paid_by is some(id) and id == grant_id {
    cost.work.cost.units
  } else {
    0
  })
}

spec fn is_whole_or_nothing(pledges: Map<Text, Pledge>, grant_id: Text, check: GrantCheck) -> Bool {
  pledges.get(grant_id) is some(pledge)
    and check.amount == if check.outcome is :repaid { pledge.grant.amount } else { 0 }
}

spec fn is_credited_whole_or_not(
  pledges: Map<Text, Pledge>,
  grant_id: Text,
  check: RepaymentCheck,
) -> Bool {
  pledges.get(grant_id) is some(pledge)
    and check.amount == if check.is_credited { pledge.grant.amount } else { 0 }
}

spec fn Deposit.stands_repaid(self, grant_id: Text) -> Bool {
  net_repayments(@bills, @notes, grant_id) > 0
}

// If too few of a grant's pages stay, and any of the others leaves on a bill that was issued after
// the grant was recorded, then it has been repaid and not credited.
pub proof fn no_grant_is_left_broken_and_unpaid(deposit: Deposit, grant_id: Text) {
  require deposit.pledges.has(grant_id)

  claim if deposit.pledges[grant_id].is_broken(deposit.collection.withdrawn) {
    deposit.stands_repaid(grant_id)
  }
}

// Bills less credits charge no more for a piece of work than the withdrawn folders' shares, and so
// no more than it cost.
pub proof fn no_cost_is_recovered_twice(deposit: Deposit, work_id: Text) {
  spec withdrawn = deposit.collection.withdrawn
  spec net = net_charged_for(deposit.bills, deposit.notes, work_id)

  claim net <= recoverable(deposit.costs, work_id, withdrawn)
  claim if deposit.costs.get(work_id) is some(cost) { net <= cost.work.cost.units }

  shares: [Share] = if deposit.costs.get(work_id) is some(cost) { cost.shares } else { [] }
  owed = shares.filter(share => withdrawn.has(share.folder))
  prove every id: Text {
    net_charged_to(deposit.bills, deposit.notes, work_id, id) <= share_of(owed, id)
  } by {
    prove net_charged_to(deposit.bills, deposit.notes, work_id, id)
      == cents(standing_lines(deposit.bills, withdrawn, work_id, id))
    prove share_of(owed, id) == if withdrawn.has(id) { share_of(shares, id) } else { 0 }
  }

  folders_add_up(deposit.bills, deposit.notes, work_id, owed)
}

pub fn Deposit.new(agreement: Agreement) -> Deposit {
  claim result.agreement == agreement and result.bills.is_empty()
  claim every id: Text {
    result.collection.tree.has(id) == (id == agreement.collection)
  }

  Deposit {
    agreement,
    collection: Collection.new(agreement.collection),
    cutoffs: Cutoffs.new(agreement.collection),
  }
}

pub fn Deposit.add_series(edit self, series: Container) fails Refusal {
  claim if succeeds {
    @collection.tree.extends(old @collection.tree, series.id, series.parent)
  }

  @collection.add_series(series)
  @cutoffs.inherit(series.id, series.parent)
}

pub fn Deposit.add_box(edit self, box: Container) fails Refusal {
  claim if succeeds {
    @collection.tree.extends(old @collection.tree, box.id, box.parent)
  }

  @collection.add_box(box)
  @cutoffs.inherit(box.id, box.parent)
}

// Whether a new folder would have come under work or a grant of this date on a part.
spec fn Deposit.would_cover(self, part_id: Text, date: Date, folder: Folder) -> Bool {
  @collection.tree.holds(part_id, folder.parent) and folder.received <= date
}

spec fn Deposit.has_missed_work(self, folder: Folder) -> Bool {
  any _, cost in @costs { @would_cover(cost.work.part, cost.work.date, folder) }
}

spec fn Deposit.has_missed_a_grant(self, folder: Folder) -> Bool {
  any _, pledge in @pledges {
    @would_cover(pledge.grant.part, pledge.grant.awarded, folder)
  }
}

// A folder is only called late for work that it missed, or if there's none, a grant that it missed.
spec fn Deposit.names_what_was_missed(self, refusal: Refusal, folder: Folder) -> Bool {
  match refusal {
    :late_for_work(id, work_id) => id == folder.id
      and @costs.get(work_id) is some(cost)
      and @would_cover(cost.work.part, cost.work.date, folder)
    :late_for_grant(id, grant_id) => id == folder.id
      and not @has_missed_work(folder)
      and @pledges.get(grant_id) is some(pledge)
      and @would_cover(pledge.grant.part, pledge.grant.awarded, folder)
    else => true
  }
}

// Refuses a folder that recorded work or a recorded grant should have covered, since their folders
// are fixed.
fn Deposit.check_in_time(self, folder: Folder) {
  proved require @collection.tree.has(folder.parent)

  claim succeeds == not (@has_missed_work(folder) or @has_missed_a_grant(folder))
  claim if fails Refusal(refusal) {
    refusal is :late_for_work(_, _) | :late_for_grant(_, _)
      and @names_what_was_missed(refusal, folder)
  }

  around = @collection.tree.around(folder.parent)
  for id, cost in @costs {
    if around.has(cost.work.part) and folder.received <= cost.work.date {
      fail Refusal.late_for_work(folder.id, id)
    }
  }

  for id, pledge in @pledges {
    if around.has(pledge.grant.part) and folder.received <= pledge.grant.awarded {
      fail Refusal.late_for_grant(folder.id, id)
    }
  }
}

// Add a folder before any work or grant on a part that it's in, if it had been received by then.
pub fn Deposit.add_folder(edit self, folder: Folder) fails Refusal {
  claim if succeeds {
    @collection.tree.extends(old @collection.tree, folder.id, folder.parent)
  }

  claim if succeeds { @collection.folders.get(folder.id) == folder }
  claim if succeeds { @collection.gifts.has(folder.id) == (folder.tenure is :gift) }

  claim if fails Refusal(refusal) { @names_what_was_missed(refusal, folder) }

  if not @cutoffs.is_clear(folder.parent, folder.received) {
    // Any other reason to refuse the folder comes first.
    @collection.check_fit(folder)
    @check_in_time(folder)
  }

  @collection.add_folder(folder)
}

// Records that the family has given the archive every folder that's now in a part. One that has
// been requested still leaves, unless it's called off.
pub fn Deposit.give(edit self, part_id: Str) fails Refusal {
  spec before = old @collection

  claim succeeds == any id, _ in before.folders { before.is_unrequested_in(part_id, id) }
  claim if succeeds {
    every id: Text {
      @collection.gifts.has(id) == (before.gifts.has(id) or before.is_unrequested_in(part_id, id))
    }
  }

  claim if succeeds {
    every id: Text {
      @collection.barred_by_gift.has(id)
        == (before.barred_by_gift.has(id) or before.has_folder_in(part_id, id))
    }
  }

  @collection.give(part_id)
}

// Records that every folder that's now in a part is open to the public from `date`. For one that
// has been requested, that only matters if it's called off.
pub fn Deposit.open(edit self, part_id: Str, date: Date) fails Refusal {
  spec before = old @collection

  claim succeeds == any id, _ in before.folders { before.is_unrequested_in(part_id, id) }
  claim if succeeds {
    every id: Text {
      @collection.opened.get(id)
        == if before.has_folder_in(part_id, id) {
          earlier(before.opened.get(id), date)
        } else {
          before.opened.get(id)
        }
    }
  }

  @collection.open(part_id, date)
}

spec fn is_divided_by_pages(cost: Cost, collection: Collection) -> Bool {
  all_pages = cost.shares.sum(share => collection.pages_of(share.folder))
  every share in cost.shares {
    is_proportional(share.amount, cost.work.cost, collection.pages_of(share.folder), all_pages)
  }
}

// Whether a part held any papers on a day, and there's room to count an amount that's spent on
// them.
spec fn Deposit.can_record(self, part_id: Text, date: Date, amount: Money) -> Bool {
  @total_recorded.units + amount.units <= Int.max_value()
    and any id, _ in @collection.folders { @collection.was_held_in(part_id, id, date) }
}

spec fn Deposit.can_fund(self, work: Work) -> Bool {
  grant_id = work.paid_by else return true
  @pledges.get(grant_id) is some(pledge)
    and spent_from(@costs, grant_id) + work.cost.units <= pledge.grant.amount.units
    and @collection.tree.holds(pledge.grant.part, work.part)
}

// Divides the work's cost among the folders that its part held on that day.
pub fn Deposit.record_work(edit self, work: Work) fails Refusal {
  claim succeeds
    == (not (old @costs).has(work.id)
      and (old self).can_record(work.part, work.date, work.cost)
      and (old self).can_fund(work))
  claim if succeeds { @costs.get(work.id) is some(cost) and cost.work == work }

  // Each folder that the part held has one share, and no other folder has any.
  claim if succeeds {
    every id: Text {
      @costs[work.id].shares.count(share => share.folder == id)
        == if @collection.was_held_in(work.part, id, work.date) { 1 } else { 0 }
    }
  }

  claim if succeeds { is_divided_by_pages(@costs[work.id], @collection) }

  if @costs.has(work.id) { fail Refusal.duplicate_id(work.id) }
  folders = @collection.held_on(work.part, work.date)
  total_recorded = @total_recorded.checked_add(work.cost) else fail Refusal.too_much_money
  if work.paid_by is some(grant_id) {
    edit pledge = @pledges.get(grant_id) else fail Refusal.unknown_grant(grant_id)
    pledge.pay_for(work, @collection.tree)
    proof spending_leaves_a_grant_settled(
      (old @pledges)[grant_id],
      pledge,
      @collection.withdrawn,
      @repaid.has(grant_id),
    )
    proof spending_leaves_the_tallies(
      @tallies,
      (old @pledges).values(),
      @pledges.values(),
      @collection.withdrawn,
    )
  }

  @total_recorded = total_recorded
  cost = Cost.apportion(work, folders)
  proof sums_match(
    cost.shares,
    folders,
    share => @collection.pages_of(share.folder),
    folder => Int(folder.pages),
  )
  prove is_divided_by_pages(cost, @collection)
  @costs[work.id] = cost
  @cutoffs.raise(@collection.tree, work.part, work.date)
}

// Pledges the folders that the grant's part held on the day of its award.
pub fn Deposit.record_grant(edit self, grant: Grant) fails Refusal {
  claim succeeds
    == (not (old @pledges).has(grant.id)
      and (old self).can_record(grant.part, grant.awarded, grant.amount))
  claim if succeeds {
    @pledges.get(grant.id) is some(pledge) and pledge.grant == grant
  }

  claim if succeeds {
    every id: Text {
      @pledges[grant.id].folders.count(item => item.folder == id)
        == if @collection.was_held_in(grant.part, id, grant.awarded) { 1 } else { 0 }
    }
  }

  claim if succeeds { @pledges[grant.id].bills_before == @bills.size }

  if @pledges.has(grant.id) { fail Refusal.duplicate_id(grant.id) }
  folders = @collection.held_on(grant.part, grant.awarded)
  @total_recorded = @total_recorded.checked_add(grant.amount) else fail Refusal.too_much_money
  prove not @repaid.has(grant.id)
  @pledges[grant.id] = Pledge.new(grant, folders, @bills.size)
  @tallies.add_grant(@pledges[grant.id], @collection.withdrawn)
  prove identical(@pledges.values(), (old @pledges).values() + [@pledges[grant.id]])
  proof a_new_grant_is_settled(@pledges[grant.id], @collection.withdrawn)
  @cutoffs.raise(@collection.tree, grant.part, grant.awarded)
}

// Whether a grant had been awarded by the day of a request, and doesn't stand repaid.
spec fn Deposit.binds(self, pledge: Pledge, requested: Date) -> Bool {
  pledge.grant.awarded <= requested and not @stands_repaid(pledge.grant.id)
}

spec fn Deposit.must_repay(
  self,
  id: Text,
  pledge: Pledge,
  releases: Map<Text, Release>,
  requested: Date,
) -> Bool {
  pledge.grant.awarded <= requested
    and pledge.is_breached_by(releases, @collection.withdrawn)
    and not @stands_repaid(id)
}

// A folder leaves as soon as the notice is over, unless the family chose to wait for a grant that
// can't spare it. Then it leaves on the day that the grant ends.
spec fn Deposit.are_earliest(
  self,
  releases: Map<Text, Release>,
  request: Request,
  ready: Date,
) -> Bool {
  opaque

  every id, release in releases {
    if release.waits_for is some(grant_id) {
      request.grants is :wait
        and @pledges.get(grant_id) is some(pledge)
        and @binds(pledge, request.date)
        and pledge.needs(id, releases, @collection)
        and release.date == pledge.grant.ends
        and release.date > ready
    } else {
      release.date == ready
    }
  }
}

// Whether `charges` bills all the work that was done by the day of the request, and nothing else.
spec fn Deposit.is_itemized_by(
  self,
  charges: Map<Text, List<Charge>>,
  releases: Map<Text, Release>,
  requested: Date,
) -> Bool {
  opaque

  (every id, _ in charges { @costs.get(id) is some(cost) and cost.work.date <= requested })
    and every id, cost in @costs {
      if cost.work.date <= requested {
        cost.is_billed_by(charges.get(id) else [], releases, @collection.opened, @agreement)
      }
    }
}

// Whether `checks` reports truly on every grant that had been awarded by the day of the request.
spec fn Deposit.is_reported_by(
  self,
  checks: Map<Text, GrantCheck>,
  releases: Map<Text, Release>,
  requested: Date,
  ready: Date,
) -> Bool {
  opaque

  every id, pledge in @pledges {
    if checks.get(id) is some(check) {
      pledge.grant.awarded <= requested
        and pledge.is_reported_by(check, releases, @collection.withdrawn, ready, @stands_repaid(id))
    } else {
      pledge.grant.awarded > requested
    }
  }
}

spec fn Deposit.is_valid(self, request: Request) -> Bool {
  request.parts.size > 0
    and request.parts.all(part_id => @collection.can_request(part_id, request.date))
    and (every _, gone in @collection.withdrawn { gone.requested <= request.date })
    and request.date.plus_days(@agreement.notice_days) is not none
}

// Returns the bill that `withdraw` would issue.
pub fn Deposit.quote(self, request: Request) -> Bill fails Refusal {
  claim succeeds == @is_valid(request)
  claim if fails Refusal(refusal) { @collection.bears_out(refusal) }
  claim if succeeds { result.request == request }

  // A request takes every folder in its parts that it may, and lists every gift there.
  claim if succeeds {
    every id: Text {
      result.releases.has(id)
        == (@collection.is_on_deposit(id) and @collection.is_in_any(request.parts, id))
    }
  }

  claim if succeeds {
    every id: Text {
      result.gifts.has(id)
        == (@collection.gifts.has(id) and @collection.is_in_any(request.parts, id))
    }
  }

  claim if succeeds {
    @is_itemized_by(result.charges, result.releases, request.date)
  }

  claim if succeeds {
    every id: Text {
      cents(lines_for(result.charges, id)) <= recoverable(@costs, id, result.releases)
    }
  }

  claim if succeeds { is_within_shares(result.charges, @costs) }
  claim if succeeds {
    every _, lines in result.charges {
      every line in lines { result.releases.has(line.folder) }
    }
  }

  claim if succeeds {
    request.date.plus_days(@agreement.notice_days) is some(ready)
      and @are_earliest(result.releases, request, ready)
  }

  // A family that waits never repays a grant.
  claim if succeeds and request.grants is :wait {
    every id: Text { not result.repays(id) }
  }

  // A grant is repaid exactly when this request is the first to breach it.
  claim if succeeds {
    every id, pledge in @pledges {
      result.repays(id) == @must_repay(id, pledge, result.releases, request.date)
    }
  }

  claim if succeeds {
    request.date.plus_days(@agreement.notice_days) is some(ready)
      and @is_reported_by(result.grants, result.releases, request.date, ready)
  }

  claim if succeeds {
    every id, check in result.grants { is_whole_or_nothing(@pledges, id, check) }
  }

  claim if succeeds {
    result.total.units
      == result.charges.values().sum(lines => lines.sum(charge => charge.amount.units))
        + result.grants.values().sum(check => check.amount.units)
  }

  if @requests.last() is some(last) and request.date < last {
    fail Refusal.before_last_request(last)
  }

  selection = @collection.select(request.parts, request.date)
  ready = @agreement.end_of_notice(request.date)
  releases = @releases_for(selection.folders, request, ready)
  charges = @charges_for(releases, request.date)
  grants = @check_grants(releases, request.date, ready)

  // This steadies the proof that a family that waits repays nothing.
  prove every id, _ in grants { @pledges.has(id) }
  total = charges.values().sum(lines => lines.sum(charge => charge.amount))
    + grants.values().sum(check => check.amount)
  Bill { request, releases, gifts: selection.gifts, charges, grants, total }
}

fn Deposit.releases_for(
  self,
  folders: [Folder],
  request: Request,
  ready: Date,
) -> Map<Text, Release> {
  proved require every id: Text { folders.count(folder => folder.id == id) <= 1 }
  proved require every folder in folders {
    @collection.folders.get(folder.id) == folder and not @collection.withdrawn.has(folder.id)
  }

  claim every id: Text { result.has(id) == folders.any(folder => folder.id == id) }
  claim every _, release in result { release.date >= ready }
  claim @are_earliest(result, request, ready)
  claim if request.grants is :wait {
    every id, pledge in @pledges { not @must_repay(id, pledge, result, request.date) }
  }

  earliest_releases(folders, @pledges_to_wait_for(request), @collection, ready)
}

fn Deposit.pledges_to_wait_for(self, request: Request) -> List<Pledge> {
  claim every pledge in result {
    request.grants is :wait
      and @pledges.get(pledge.grant.id) == pledge
      and @binds(pledge, request.date)
  }

  claim every _, pledge in @pledges {
    if request.grants is :wait and @binds(pledge, request.date) { result.has(pledge) }
  }

  match request.grants {
    :repay => []
    :wait => @pledges.values().filter(pledge => {
      pledge.grant.awarded <= request.date and not @is_repaid(pledge.grant.id)
    })
  }
}

fn Deposit.charges_for(
  self,
  releases: Map<Text, Release>,
  requested: Date,
) -> Map<Text, List<Charge>> {
  claim @is_itemized_by(result, releases, requested)
  claim every id, lines in result {
    lines.sum(charge => charge.amount.units) <= recoverable(@costs, id, releases)
  }

  claim is_within_shares(result, @costs)
  claim every _, lines in result {
    every line in lines { releases.has(line.folder) }
  }

  var charges = Map<Text, List<Charge>>()
  for id, cost in @costs {
    invariant every key, _ in charges {
      not _rest.has(key) and @costs.get(key) is some(item) and item.work.date <= requested
    }

    invariant every key, item in @costs {
      if not _rest.has(key) and item.work.date <= requested {
        item.is_billed_by(charges.get(key) else [], releases, @collection.opened, @agreement)
      }
    }

    if cost.work.date > requested { continue }
    lines = cost.charges(releases, @collection.opened, @agreement)
    if not lines.is_empty() { charges[id] = lines }
  }

  charges
}

fn Deposit.check_grants(
  self,
  releases: Map<Text, Release>,
  requested: Date,
  ready: Date,
) -> Map<Text, GrantCheck> {
  proved require every _, release in releases { release.date >= ready }

  claim every id, pledge in @pledges {
    (result.get(id) is some(check) and check.outcome is :repaid)
      == @must_repay(id, pledge, releases, requested)
  }

  claim @is_reported_by(result, releases, requested, ready)
  claim every id, check in result { is_whole_or_nothing(@pledges, id, check) }

  var checks = Map<Text, GrantCheck>()
  for id, pledge in @pledges {
    // Without these, the proof needs a long search.
    invariant every key, item in @pledges {
      checks.has(key) == (not _rest.has(key) and item.grant.awarded <= requested)
    }

    invariant every key, check in checks {
      @pledges.get(key) is some(item)
        and (check.outcome is :repaid) == @must_repay(key, item, releases, requested)
    }

    invariant every key, check in checks {
      @pledges.get(key) is some(item)
        and item.is_reported_by(check, releases, @collection.withdrawn, ready, @stands_repaid(key))
    }

    if pledge.grant.awarded > requested { continue }
    checks[id] = pledge.check(@collection, releases, ready, @is_repaid(id))
  }

  checks
}

// Whether a bill has repaid a grant, and that hasn't been credited.
pub fn Deposit.is_repaid(self, grant_id: Str) -> Bool {
  claim result == @stands_repaid(grant_id)

  @repaid.has(grant_id)
}

// Whether this has `before`'s departures and repayments, and those of one more bill.
spec fn Deposit.follows_bill(self, before: Deposit, bill: Bill) -> Bool {
  is_extended_by(@collection.withdrawn, before.collection.withdrawn, bill, before.bills.size)
    and every id: Text {
      @repaid.has(id) == (bill.repays(id) or before.repaid.has(id))
    }
}

// Issues the bill for a request. Its folders count as withdrawn from now on.
pub fn Deposit.withdraw(edit self, request: Request) -> Bill fails Refusal {
  claim succeeds == (old self).is_valid(request)
  claim if succeeds { identical(@bills, old @bills + [result]) }
  claim if succeeds { @issued == old @issued + [Issued.bill((old @bills).size)] }
  claim if succeeds { identical(result, (old self).quote(request)) }
  claim if succeeds { @follows_bill(old self, result) }

  // No request takes a folder that was in a part when the part was given.
  claim if succeeds {
    every id in @collection.barred_by_gift { not result.releases.has(id) }
  }

  // A funder is never left with too few papers and no repayment.
  claim every id, pledge in @pledges {
    if pledge.is_short(@collection.withdrawn) and not pledge.is_short(old @collection.withdrawn) {
      @stands_repaid(id)
    }
  }

  bill = @quote(request)

  // Without this, the proof that no grant is repaid twice needs a long search.
  prove every id: Text {
    if bill.repays(id) { @pledges.has(id) and not @repaid.has(id) }
  }

  spec before = @collection.withdrawn
  moves = moves_of(bill.releases, id => Departure {
    requested: request.date,
    released: bill.releases[id].date,
    bill: @bills.size,
  })

  @tallies.update(@tallies.after(moves, @pledges, @collection))
  @collection.mark_withdrawn(bill.releases, request.date, @bills.size)
  prove is_moved(@collection.withdrawn, before, moves)
  proof a_new_bill_is_the_latest(@bills, bill, before, @collection.withdrawn)
  proof a_bill_keeps_the_balance(@bills, @notes, bill, before, @collection.withdrawn)
  prove every _, pledge in @pledges {
    if pledge.is_short(@collection.withdrawn) and not pledge.is_short(before) {
      pledge.grant.awarded <= request.date and pledge.is_breached_by(bill.releases, before)
    }
  } by {
    only_a_breach_leaves_a_grant_short(
      pledge, bill.releases, request.date, @bills.size, before, @collection.withdrawn,
    )
  }

  // This steadies the proof that requests come in order.
  prove every _, gone in @collection.withdrawn { gone.requested <= bill.request.date }
  add_repayments(edit @repaid, bill)
  prove every id, pledge in @pledges {
    pledge.is_settled(@collection.withdrawn, @repaid.has(id))
  } by {
    a_bill_settles_a_grant(
      pledge,
      (old @repaid).has(id),
      bill,
      @bills.size,
      before,
      @collection.withdrawn,
    )
  }

  @requests.add(bill.releases, request.date)
  proof a_new_request_is_the_last(
    old @requests,
    @requests,
    bill,
    @bills.size,
    before,
    @collection.withdrawn,
  )
  @balance += bill.total
  @issued.push(:bill(@bills.size))
  @bills.push(bill)
  bill
}

fn add_repayments(edit repaid: Set<Text>, bill: Bill) {
  claim every id: Text { repaid.has(id) == (bill.repays(id) or (old repaid).has(id)) }

  for id, check in bill.grants {
    if check.outcome is :repaid { repaid.add(id) }
  }
}

fn drop_repayments(edit repaid: Set<Text>, note: CreditNote) {
  claim every id: Text {
    repaid.has(id) == ((old repaid).has(id) and not note.credits_grant(id))
  }

  for id, check in note.grants {
    if check.is_credited { _ = repaid.swap_remove(id) }
  }
}

// Whether `after` has these departures, with each one in a part released by a day at the latest.
spec fn Deposit.is_handed_over_in(
  self,
  after: Map<Text, Departure>,
  part_id: Text,
  date: Date,
) -> Bool {
  every id: Text {
    if @collection.withdrawn.get(id) is some(gone)
        and @collection.tree.holds(part_id, id)
        and gone.released > date {
      after.get(id) == Departure { ..gone, released: date }
    } else {
      after.get(id) == @collection.withdrawn.get(id)
    }
  }
}

// Whether these departures would leave a grant broken and unpaid.
spec fn Deposit.would_owe(self, grant_id: Text, after: Map<Text, Departure>) -> Bool {
  @pledges.get(grant_id) is some(pledge)
    and pledge.is_broken(after)
    and not @stands_repaid(grant_id)
}

// Records that the family collected a part's requested folders on `date`. Those that were still
// waiting are released on that day instead, and none can be called off any more. Nothing is priced
// again.
pub fn Deposit.hand_over(edit self, part_id: Str, date: Date) fails Refusal {
  spec before = old self

  claim if succeeds {
    before.is_handed_over_in(@collection.withdrawn, part_id, date)
  }

  claim if succeeds { before.collection.was_requested_by(part_id, date) }
  claim if succeeds {
    @handovers == before.handovers + [Handover { part: part_id, date, bills_before: @bills.size }]
  }

  claim if fails :not_yet_requested(id, requested) {
    @collection.tree.holds(part_id, id) and date < requested
  }

  // Otherwise it's only refused for a grant that it would leave broken and unpaid.
  claim if fails and before.collection.was_requested_by(part_id, date) {
    fails :needed_by_grant(_, _, _)
  }

  claim if fails :needed_by_grant(_, grant_id, _) {
    every after: Map<Text, Departure> {
      if before.is_handed_over_in(after, part_id, date) { before.would_owe(grant_id, after) }
    }
  }

  Collected { folders, waiting } = @collection.collected_from(part_id, date)
  prove every _, gone in @collection.withdrawn { gone.bill < @bills.size }
  moves = moves_of(waiting, id => Departure { ..@collection.withdrawn[id], released: date })
  prove every after: Map<Text, Departure> {
    if before.is_handed_over_in(after, part_id, date) {
      is_moved(after, @collection.withdrawn, moves)
    }
  }

  tallies = @tallies.after(moves, @pledges, @collection)
  @check_handover(part_id, tallies)
  @tallies.update(tallies)
  @collection.release_on(waiting, date)
  prove is_moved(@collection.withdrawn, before.collection.withdrawn, moves)
  keep_earliest(edit @handed_over, folders, date)
  @handovers =
    proof_only(@handovers + [Handover { part: part_id, date, bills_before: @bills.size }])
  prove every id: Text {
    folders.has(id)
      == Handover { part: part_id, date, bills_before: @bills.size }.took(id, @collection)
  }

  proof a_handover_keeps_the_earliest(
    before.handovers,
    Handover { part: part_id, date, bills_before: @bills.size },
    before.collection,
    @collection,
    before.handed_over,
    @handed_over,
  )
  proof a_handover_keeps_the_bills(
    @bills, @notes, waiting, date, before.collection.withdrawn, @collection.withdrawn,
  )
  prove every id, pledge in @pledges {
    pledge.is_settled(@collection.withdrawn, @repaid.has(id))
  } by {
    a_handover_only_harms_a_grant(
      pledge,
      @repaid.has(id),
      waiting,
      date,
      before.collection.withdrawn,
      @collection.withdrawn,
    )
  }
}

// A handover issues no bill, so it mustn't break a grant that doesn't stand repaid. `tallies` are
// those that it would change.
fn Deposit.check_handover(self, part_id: Str, tallies: Map<Size, Tally>) {
  claim if fails Refusal(refusal) { refusal is :needed_by_grant(_, _, _) }
  claim every after: Map<Text, Departure> {
    if @tallies.would_be_for(tallies, @pledges.values(), after) {
      if fails :needed_by_grant(_, id, _) {
        @would_owe(id, after)
      } else {
        every id, _ in @pledges { not @would_owe(id, after) }
      }
    }
  }

  owed = tallies.filter((at, tally) => {
    pledge = @pledges.value_at(at)
    pledge.is_broken_by(tally) and not @is_repaid(pledge.grant.id)
  })

  prove every after: Map<Text, Departure> {
    every id, _ in @pledges {
      if @tallies.would_be_for(tallies, @pledges.values(), after) {
        @pledges.position(id) is some(at) and @would_owe(id, after) == owed.has(at)
      }
    }
  } by {
    at = @pledges.position(id) else 0
    only_a_changed_tally_breaks_a_grant(
      @tallies,
      tallies,
      @pledges.values(),
      at,
      @repaid.has(id),
      @collection.withdrawn,
      after,
    )
    prove identical(@pledges.values()[at], @pledges[id])
      and identical(@pledges.value_at(at), @pledges[id])
  }

  first = owed.keys().min() else return
  grant = @pledges.value_at(first).grant
  fail Refusal.needed_by_grant(part_id, grant.id, grant.ends)
}

spec fn Deposit.finds_papers_waiting(self, cancellation: Cancellation) -> Bool {
  cancellation.parts.size > 0
    and every part_id in cancellation.parts { @collection.can_call_off(part_id, cancellation.date) }
}

spec fn Deposit.would_call_off(self, id: Text, cancellation: Cancellation) -> Bool {
  @collection.is_in_any(cancellation.parts, id)
    and @collection.due_after(id, cancellation.date) is not none
}

spec fn Deposit.can_cancel(self, cancellation: Cancellation) -> Bool {
  @finds_papers_waiting(cancellation)
    and every id, _ in @handed_over { not @would_call_off(id, cancellation) }
}

// Whether a note calls off the requested folders in its parts that are released after its day, and
// shows the rest of them as released.
spec fn Deposit.has_right_folders(self, note: CreditNote) -> Bool {
  every id: Text {
    if @collection.withdrawn.get(id) is some(gone)
        and @collection.is_in_any(note.cancellation.parts, id) {
      if gone.released > note.cancellation.date {
        note.called_off.get(id) == gone.requested and not note.released.has(id)
      } else {
        note.released.get(id) == gone.released and not note.called_off.has(id)
      }
    } else {
      not note.called_off.has(id) and not note.released.has(id)
    }
  }
}

// Whether `checks` is on each grant that stands repaid and covers a called-off folder, and no
// other, and reports truly on the departures that are left.
spec fn Deposit.is_rechecked_by(
  self,
  checks: Map<Text, RepaymentCheck>,
  called_off: Map<Text, Date>,
  left: Map<Text, Departure>,
) -> Bool {
  every id, pledge in @pledges {
    if @repaid.has(id) and any item in pledge.folders { called_off.has(item.folder) } {
      checks.get(id) is some(check) and pledge.is_rechecked_by(check, left)
    } else {
      not checks.has(id)
    }
  }
}

// Returns the credit note that `cancel` would issue.
pub fn Deposit.preview(self, cancellation: Cancellation) -> CreditNote fails Refusal {
  claim succeeds == @can_cancel(cancellation)

  claim if succeeds {
    every id, _ in result.called_off { not @handed_over.has(id) }
  }

  // A handover is only the reason if there's no other.
  claim if fails :handed_over(id, date) {
    @finds_papers_waiting(cancellation)
      and @would_call_off(id, cancellation)
      and @handed_over.get(id) == date
  }

  claim if fails Refusal(refusal) { @collection.bears_out(refusal) }
  claim if succeeds {
    result.cancellation == cancellation and @has_right_folders(result)
  }

  claim if succeeds {
    are_refunds(result.credits, result.called_off, @collection.withdrawn, @bills)
  }

  claim if succeeds { result.adds_up() }
  claim if succeeds { result.balance.units == @balance.units - result.total.units }

  claim if succeeds {
    every left: Map<Text, Departure> {
      if is_left_by(left, @collection.withdrawn, result.called_off) {
        @is_rechecked_by(result.grants, result.called_off, left)
      }
    }
  }

  claim if succeeds {
    every id, check in result.grants {
      @repaid.has(id) and is_credited_whole_or_not(@pledges, id, check)
    }
  }

  var called_off = Map<Text, Date>(), released = Map<Text, Date>()
  for id, gone in @collection.requested_in(cancellation.parts, cancellation.date) {
    if cancellation.date < gone.released {
      if @handed_over.get(id) is some(date) { fail Refusal.handed_over(id, date) }
      called_off[id] = gone.requested
    } else {
      released[id] = gone.released
    }
  }

  credits = refunds(called_off, @collection.withdrawn, @bills, @costs)
  grants = @check_repayments(called_off)
  total = credits.values().sum(lines => lines.sum(charge => charge.amount))
    + grants.values().sum(check => check.amount)
  balance = @balance - total
  CreditNote { cancellation, called_off, released, credits, grants, total, balance }
}

fn Deposit.check_repayments(self, called_off: Map<Text, Date>) -> Map<Text, RepaymentCheck> {
  claim every left: Map<Text, Departure> {
    if is_left_by(left, @collection.withdrawn, called_off) {
      @is_rechecked_by(result, called_off, left)
    }
  }

  claim every id, check in result {
    @repaid.has(id) and is_credited_whole_or_not(@pledges, id, check)
  }

  var checks = Map<Text, RepaymentCheck>()
  for id, pledge in @pledges {
    invariant every key, item in @pledges {
      checks.has(key)
        == (not _rest.has(key)
          and @repaid.has(key)
          and any each in item.folders { called_off.has(each.folder) })
    }

    invariant every key, check in checks {
      @repaid.has(key) and is_credited_whole_or_not(@pledges, key, check)
    }

    invariant every left: Map<Text, Departure> {
      if is_left_by(left, @collection.withdrawn, called_off) {
        every key, check in checks {
          @pledges.get(key) is some(item) and item.is_rechecked_by(check, left)
        }
      }
    }

    if @repaid.has(id) and pledge.covers_any(called_off) {
      checks[id] = pledge.check_repayment(called_off, @collection)
    }
  }

  checks
}

// Whether this has `before`'s departures and repayments, apart from those that a note calls off or
// credits.
spec fn Deposit.follows_note(self, before: Deposit, note: CreditNote) -> Bool {
  is_left_by(@collection.withdrawn, before.collection.withdrawn, note.called_off)
    and every id: Text {
      @repaid.has(id) == (before.repaid.has(id) and not note.credits_grant(id))
    }
}

// Calls off the folders that haven't been released by the day of the cancellation, and issues the
// credit note. They're on deposit again from now on, or are gifts if they've been given meanwhile.
pub fn Deposit.cancel(edit self, cancellation: Cancellation) -> CreditNote fails Refusal {
  claim succeeds == (old self).can_cancel(cancellation)
  claim if succeeds { identical(@notes, old @notes + [result]) }
  claim if succeeds { @issued == old @issued + [Issued.note((old @notes).size)] }
  claim if succeeds { identical(result, (old self).preview(cancellation)) }

  // Nothing is called off that was recorded as handed over, whatever the dates.
  claim if succeeds {
    every handover in @handovers {
      every id, _ in result.called_off { not handover.took(id, old @collection) }
    }
  }

  // The folders that are called off are no longer requested, and the others' release dates stand.
  claim if succeeds { @follows_note(old self, result) }

  // Those that have been given become gifts, and no other folder does.
  claim if succeeds
      and (every id, _ in result.called_off { not @collection.barred_by_gift.has(id) }) {
    identical(@collection.gifts, old @collection.gifts)
  }

  claim if succeeds {
    every id: Text {
      @collection.gifts.has(id)
        == ((old @collection.gifts).has(id)
          or (result.called_off.has(id) and @collection.barred_by_gift.has(id)))
    }
  }

  claim if succeeds {
    are_refunds(result.credits, result.called_off, old @collection.withdrawn, @bills)
  }

  claim if succeeds {
    (old self).is_rechecked_by(result.grants, result.called_off, @collection.withdrawn)
  }

  claim if succeeds { result.adds_up() }

  note = @preview(cancellation)
  prove every handover in @handovers {
    every id, _ in note.called_off { not handover.took(id, @collection) }
  }

  spec before = @collection.withdrawn
  moves = moves_of(note.called_off, _ => none)
  @tallies.update(@tallies.after(moves, @pledges, @collection))
  @collection.put_back(note.called_off)
  prove is_moved(@collection.withdrawn, before, moves)
  proof a_note_keeps_the_balance(@bills, @notes, note, before, @collection.withdrawn)
  @requests.rewind(@collection.withdrawn)
  drop_repayments(edit @repaid, note)
  prove every id, pledge in @pledges {
    pledge.is_settled(@collection.withdrawn, @repaid.has(id))
  } by {
    a_note_settles_a_grant(
      pledge,
      (old @repaid).has(id),
      note.called_off,
      before,
      @collection.withdrawn,
    )
  }

  @balance = note.balance
  @issued.push(:note(@notes.size))
  @notes.push(note)
  note
}
