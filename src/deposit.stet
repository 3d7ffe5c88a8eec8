// The library's main type: one family's papers at an archive, and the requests to take them back.
//
// Record things in the order in which the archive learns of them. Every method that can be refused
// fails with a `Refusal`, and then changes nothing.
//
// This file has the type and the rules that always hold of it. Its methods are in deposit/.
part deposit/recording, deposit/quoting, deposit/withdrawing, deposit/handovers, deposit/cancelling
part deposit/proofs, deposit/undoing

import time { Date }
import ./agreement { Agreement }
import ./amounts { Money }
import ./bill { Bill, Charge, GrantCheck, Release, Request, cents, lines_for, lines_to }
import ./collection {
  Collected, Collection, Container, Departure, Folder, Moves, earlier, is_brought_forward,
  is_left_by, is_moved, keep_earliest, moves_of,
}
import ./costs { Cost, Share, Work, is_proportional, share_of, shares_in }
import ./credit { Cancellation, CreditNote, RepaymentCheck }
import ./cutoffs { Cutoffs }
import ./grants {
  Grant, Plan, Pledge, Tallies, Tally, a_bill_settles_a_grant, a_handover_only_harms_a_grant,
  a_new_grant_is_settled, a_note_settles_a_grant, a_plan_tallies_a_bill,
  only_a_breach_leaves_a_grant_short, only_a_changed_tally_breaks_a_grant,
  spending_leaves_a_grant_settled, spending_leaves_the_tallies, undoing_credits_a_grant,
}
import ./ledger {
  a_bill_keeps_the_balance, a_handover_keeps_the_bills, a_new_bill_is_the_latest,
  a_note_keeps_the_balance, are_refunds, folders_add_up, is_balanced, is_extended_by,
  is_from_latest_bill, net_charged_for, net_charged_to, net_releases, net_repayments,
  standing_lines, undoing_credits_the_work, was_requested_before,
}
import ./lemmas { sums_by_key, sums_match }
import ./refunds { refunds }
import ./refusal { Refusal }
import ./requests { Requests, a_handover_keeps_the_requests, a_new_request_is_the_last }

// A position among a deposit's bills, or among its credit notes.
pub type Issued = bill(Size) | note(Size)

// `bills_before` is how many bills had been issued when it was recorded.
data Handover { part: Text, date: Date, bills_before: Size }

pub type Deposit {
  pub readonly agreement: Agreement,
  pub readonly collection: Collection,
  // By work.
  pub readonly costs: Map<Text, Cost> = Map(),
  // By grant.
  pub readonly pledges: Map<Text, Pledge> = Map(),
  // Every bill that has been issued, oldest first.
  pub readonly bills: List<Bill> = [],
  // Every credit note that has been issued, oldest first.
  pub readonly notes: List<CreditNote> = [],
  // The order in which those bills and notes were issued.
  pub readonly issued: List<Issued> = [],
  // The bills' totals, less the notes'.
  pub readonly balance: Money = 0,
  // The grants that stand repaid. This is kept so that a request needn't search all the bills and
  // notes.
  repaid: Set<Text> = Set(),
  // Every handover that has been recorded.
  handovers: ProofOnly<List<Handover>> = proof_only([]),
  // By folder, the day of its earliest handover.
  handed_over: Map<Text, Date> = Map(),
  // This is kept so that a cancellation needn't search for the last request that stands.
  requests: Requests = Requests.new(),
  // Each grant's pages, which are kept up to date so that no call has to count them.
  tallies: Tallies = Tallies.new(),
  // These are kept so that adding a folder needn't search all the work and grants.
  cutoffs: Cutoffs,
  // This is kept so that no bill's total can overflow.
  total_recorded: Money = 0,
}
  // No bill releases a gift, unless that was called off before it was given.
  claim every id in @collection.gifts { net_releases(@bills, @notes, id) == 0 }
  // A folder only leaves on a bill, and isn't released twice without being called off in between.
  claim every id: Text {
    net_releases(@bills, @notes, id) == if @collection.withdrawn.has(id) { 1 } else { 0 }
  }
  // Grants are checked against the dates that the bills gave, unless a handover came sooner.
  claim every id, gone in @collection.withdrawn { is_from_latest_bill(@bills, id, gone) }
  // Papers that were handed over count as released by that day.
  claim every handover in @handovers { handover.bills_before <= @bills.size }
  claim every handover in @handovers {
    every id, gone in @collection.withdrawn {
      if handover.took(id, @collection) { gone.released <= handover.date }
    }
  }
  // Each folder that was handed over has the day of its earliest handover.
  claim are_earliest_of(@handed_over, @handovers, @collection)
  // The last request is the latest that stands.
  claim @requests.list_all(@collection.withdrawn)
  claim @requests.end_with_last_of(@collection.withdrawn)
  claim @balance.units
    == @bills.sum(bill => bill.total.units) - @notes.sum(note => note.total.units)
  // Nothing is credited for work that wasn't billed, or credited twice, and a folder that's called
  // off has had all of it back.
  claim is_balanced(@bills, @notes, @collection.withdrawn)
  // No bill charges a folder more than its share.
  claim every bill in @bills { is_within_shares(bill.charges, @costs) }
  // A grant is repaid in full or not at all, and again only after it's been credited. It's credited
  // in full or not at all, and only while it stands repaid.
  claim every id: Text {
    net_repayments(@bills, @notes, id) == if @repaid.has(id) { 1 } else { 0 }
  }
  claim every bill in @bills {
    every id, check in bill.grants { is_whole_or_nothing(@pledges, id, check) }
  }
  claim every note in @notes {
    every id, check in note.grants { is_credited_whole_or_not(@pledges, id, check) }
  }
  // A grant stands repaid just when it has to. See no_grant_is_left_broken_and_unpaid.
  claim every id, pledge in @pledges { pledge.is_settled(@collection.withdrawn, @repaid.has(id)) }
  claim every _, pledge in @pledges { pledge.bills_before <= @bills.size }
  // The tallies are never out of date.
  claim @tallies.are_for(@pledges.values(), @collection.withdrawn)
  // A grant counts each of its folders once, at its real size.
  claim every id, pledge in @pledges {
    pledge.grant.id == id and pledge.matches(@collection.folders)
  }
  // No folder escapes a share of work, or a grant's cover, whichever was recorded first, unless it
  // had been requested before that day.
  claim every _, cost in @costs { is_shared_by_all(cost, @collection, @notes) }
  claim every _, pledge in @pledges { covers_all(pledge, @collection, @notes) }
  // The cutoffs are for the collection's parts, and leave out no work and no grant.
  claim @cutoffs.are_for(@collection.tree)
  claim every _, cost in @costs {
    @cutoffs.allow_for(@collection.tree, cost.work.part, cost.work.date)
  }
  claim every _, pledge in @pledges {
    @cutoffs.allow_for(@collection.tree, pledge.grant.part, pledge.grant.awarded)
  }
  // A grant pays only for work on its own part or within it.
  claim every _, cost in @costs {
    if cost.work.paid_by is some(id) {
      @pledges.get(id) is some(pledge) and @collection.tree.holds(pledge.grant.part, cost.work.part)
    }
  }
  // The work that a grant paid for never cost more than the grant.
  claim every id: Text {
    spent_from(@costs, id)
      == if @pledges.get(id) is some(pledge) {
        pledge.grant.amount.units - pledge.unspent.units
      } else {
        0
      }
  }
  claim @total_recorded.units
    == @costs.values().sum(cost => cost.work.cost.units)
      + @pledges.values().sum(pledge => pledge.grant.amount.units)
  // No bill or note is ever changed or forgotten, and a gift is a gift for good.
  claim every method {
    @bills.size >= (old @bills).size and identical(@bills[..(old @bills).size], (old @bills)[..])
  }
  claim every method {
    @notes.size >= (old @notes).size and identical(@notes[..(old @notes).size], (old @notes)[..])
  }
  claim every method {
    every id in old @collection.gifts { @collection.gifts.has(id) }
  }
  // No release date ever becomes later.
  claim every method {
    every id, gone in old @collection.withdrawn {
      if @collection.withdrawn.get(id) is some(now) { now.released <= gone.released }
    }
  }
  // A folder's record never changes, and no part moves.
  claim every method {
    every id, folder in old @collection.folders { @collection.folders.get(id) == folder }
  }
  claim every method except [add_series, add_box, add_folder] {
    identical(@collection.tree, old @collection.tree)
  }
  // A cost's shares never shift, and a grant's terms and folders never change.
  claim every method {
    every id, cost in old @costs { identical(@costs.get(id), cost) }
  }
  claim every method {
    every id, pledge in old @pledges {
      @pledges.get(id) is some(now) and now.grant == pledge.grant and now.folders == pledge.folders
    }
  }
  claim every method {
    every id, pledge in old @pledges { @pledges.get(id)?.bills_before == pledge.bills_before }
  }
  claim every method { @agreement == old @agreement }
  // Nothing becomes a gift, is opened, is withdrawn or is recorded as a side effect of another
  // call.
  claim every method except [withdraw] { identical(@bills, old @bills) }
  claim every method except [cancel] { identical(@notes, old @notes) }
  claim every method except [withdraw, cancel] { @issued == old @issued }
  claim every method except [withdraw, hand_over, cancel] {
    identical(@collection.withdrawn, old @collection.withdrawn)
  }
  claim every method except [hand_over] { identical(@handovers, old @handovers) }
  claim every method except [record_work] { identical(@costs, old @costs) }
  claim every method except [record_grant] { @pledges.size == (old @pledges).size }
  claim every method except [give, cancel] {
    every id, _ in old @collection.folders {
      @collection.gifts.has(id) == (old @collection.gifts).has(id)
    }
  }
  claim every method except [give] {
    identical(@collection.barred_by_gift, old @collection.barred_by_gift)
  }
  claim every method except [open] { identical(@collection.opened, old @collection.opened) }
  // A call that's refused changes nothing.
  claim every method {
    if fails { identical(self, old self) }
  }
  // No refusal misstates what has become of a part's papers.
  claim every method {
    if fails Refusal(refusal) { @collection.bears_out(refusal) }
  }

// Whether a folder is in the handover's part, on a bill that was issued before it.
spec fn Handover.took(self, id: Text, collection: Collection) -> Bool {
  collection.withdrawn.get(id) is some(gone)
    and collection.tree.holds(@part, id)
    and gone.bill < @bills_before
}

// Whether `dates` has each folder that a handover took, with the earliest such day, and no others.
spec fn are_earliest_of(
  dates: Map<Text, Date>,
  handovers: [Handover],
  collection: Collection,
) -> Bool {
  (every id, date in dates {
    any handover in handovers { handover.took(id, collection) and handover.date == date }
  })
    and every handover in handovers {
      every id, _ in collection.withdrawn {
        if handover.took(id, collection) { dates.get(id) is some(date) and date <= handover.date }
      }
    }
}

spec fn is_within_shares(charges: Map<Text, List<Charge>>, costs: Map<Text, Cost>) -> Bool {
  every work_id, lines in charges {
    costs.get(work_id) is some(cost)
      and every id: Text { cents(lines_to(lines, id)) <= share_of(cost.shares, id) }
  }
}

spec fn recoverable<V>(costs: Map<Text, Cost>, work_id: Text, folders: Map<Text, V>) -> Int {
  if costs.get(work_id) is some(cost) { shares_in(cost.shares, folders) } else { 0 }
}

spec fn is_shared_by_all(cost: Cost, collection: Collection, notes: [CreditNote]) -> Bool {
  every id: Text {
    if collection.was_held_in(cost.work.part, id, cost.work.date) {
      cost.shares.count(share => share.folder == id) == 1
        or was_requested_before(notes, id, cost.work.date)
    }
  }
}

spec fn covers_all(pledge: Pledge, collection: Collection, notes: [CreditNote]) -> Bool {
  every id: Text {
    if collection.was_held_in(pledge.grant.part, id, pledge.grant.awarded) {
      pledge.folders.count(item => item.folder == id) == 1
        or was_requested_before(notes, id, pledge.grant.awarded)
    }
  }
}

spec fn spent_from(costs: Map<Text, Cost>, grant_id: Text) -> Int {
  costs.values().sum(cost => if cost.work.paid_by is some(id) and id == grant_id {
    cost.work.cost.units
  } else {
    0
  })
}

spec fn is_whole_or_nothing(pledges: Map<Text, Pledge>, grant_id: Text, check: GrantCheck) -> Bool {
  pledges.get(grant_id) is some(pledge)
    and check.amount == if check.outcome is :repaid { pledge.grant.amount } else { 0 }
}

spec fn is_credited_whole_or_not(
  pledges: Map<Text, Pledge>,
  grant_id: Text,
  check: RepaymentCheck,
) -> Bool {
  pledges.get(grant_id) is some(pledge)
    and check.amount == if check.is_credited { pledge.grant.amount } else { 0 }
}

spec fn Deposit.stands_repaid(self, grant_id: Text) -> Bool {
  net_repayments(@bills, @notes, grant_id) > 0
}

// If too few of a grant's pages stay, and any of the others leaves on a bill that was issued after
// the grant was recorded, then it has been repaid and not credited.
pub proof fn no_grant_is_left_broken_and_unpaid(deposit: Deposit, grant_id: Text) {
  require deposit.pledges.has(grant_id)

  claim if deposit.pledges[grant_id].is_broken(deposit.collection.withdrawn) {
    deposit.stands_repaid(grant_id)
  }
}

// Bills less credits charge no more for a piece of work than the withdrawn folders' shares, and so
// no more than it cost.
pub proof fn no_cost_is_recovered_twice(deposit: Deposit, work_id: Text) {
  spec withdrawn = deposit.collection.withdrawn
  spec net = net_charged_for(deposit.bills, deposit.notes, work_id)

  claim net <= recoverable(deposit.costs, work_id, withdrawn)
  claim if deposit.costs.get(work_id) is some(cost) { net <= cost.work.cost.units }

  shares: [Share] = if deposit.costs.get(work_id) is some(cost) { cost.shares } else { [] }
  owed = shares.filter(share => withdrawn.has(share.folder))
  prove every id: Text {
    net_charged_to(deposit.bills, deposit.notes, work_id, id) <= share_of(owed, id)
  } by {
    prove net_charged_to(deposit.bills, deposit.notes, work_id, id)
      == cents(standing_lines(deposit.bills, withdrawn, work_id, id))
    prove share_of(owed, id) == if withdrawn.has(id) { share_of(shares, id) } else { 0 }
  }

  folders_add_up(deposit.bills, deposit.notes, work_id, owed)
}

pub fn Deposit.new(agreement: Agreement) -> Deposit {
  claim result.agreement == agreement and result.bills.is_empty()
  claim every id: Text {
    result.collection.tree.has(id) == (id == agreement.collection)
  }

  Deposit {
    agreement,
    collection: Collection.new(agreement.collection),
    cutoffs: Cutoffs.new(agreement.collection),
  }
}

// Whether a bill has repaid a grant, and that hasn't been credited.
pub fn Deposit.is_repaid(self, grant_id: Str) -> Bool {
  claim result == @stands_repaid(grant_id)

  @repaid.has(grant_id)
}

// Every change to the departures starts as a plan, which can be checked before it's carried out.
fn Deposit.plan(self, take moves: Moves) -> Plan { @tallies.plan(moves, @pledges, @collection) }

// Returns the tally that a grant would have if a plan were carried out.
fn Deposit.tally_under(self, plan: Plan, grant_id: Str) -> Tally {
  claim result == @planned_tally(plan, grant_id)

  @tallies.get(plan.changed, @pledges.position(grant_id) else panic("that's a recorded grant"))
}

spec fn Deposit.planned_tally(self, plan: Plan, grant_id: Text) -> Tally {
  @tallies.latest(plan.changed, @pledges.position(grant_id) else 0)
}
