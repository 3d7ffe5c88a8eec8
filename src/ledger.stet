// What a deposit's bills come to once its credit notes are taken off. Only claims use this.
import time { Date }
import ./bill { Bill, Charge, cents, lines_for, lines_to }
import ./collection { Departure, is_brought_forward, is_left_by }
import ./costs { Share, share_of }
import ./credit { CreditNote }
import ./lemmas { sums_by_key }

// How many more times a folder has been released than called off.
pub spec fn net_releases(bills: [Bill], notes: [CreditNote], id: Text) -> Int {
  bills.count(bill => bill.releases.has(id)) - notes.count(note => note.called_off.has(id))
}

// Whether a departure has the position and the dates of the latest bill to release its folder, or a
// release date that a handover has brought forward.
pub spec fn is_from_latest_bill(bills: [Bill], id: Text, gone: Departure) -> Bool {
  opaque

  bills.get(gone.bill) is some(bill)
    and bill.request.date == gone.requested
    and bill.releases.get(id) is some(release)
    and (release.date == gone.released or gone.requested <= gone.released < release.date)
    and every at, other in bills { at <= gone.bill or not other.releases.has(id) }
}

// Whether `after` has the departures that `before` has, and a new one for each folder on a bill.
pub spec fn is_extended_by(
  after: Map<Text, Departure>,
  before: Map<Text, Departure>,
  bill: Bill,
  position: Int,
) -> Bool {
  every id: Text {
    if bill.releases.get(id) is some(release) {
      not before.has(id)
        and after.get(id) is some(gone)
        and gone.requested == bill.request.date
        and gone.released == release.date
        and gone.bill == position
    } else {
      after.get(id) == before.get(id)
    }
  }
}

pub proof fn a_new_bill_is_the_latest(
  bills: [Bill],
  bill: Bill,
  before: Map<Text, Departure>,
  after: Map<Text, Departure>,
) {
  require every id, gone in before { is_from_latest_bill(bills, id, gone) }
  require is_extended_by(after, before, bill, bills.size)

  claim every id, gone in after { is_from_latest_bill(bills + [bill], id, gone) }
}

// Whether a request for a folder was dated before a day, and has been called off.
pub spec fn was_requested_before(notes: [CreditNote], id: Text, date: Date) -> Bool {
  any note in notes {
    note.called_off.get(id) is some(requested) and requested < date
  }
}

// How many more times a grant has been repaid than credited.
pub spec fn net_repayments(bills: [Bill], notes: [CreditNote], grant_id: Text) -> Int {
  bills.count(bill => bill.repays(grant_id)) - notes.count(note => note.credits_grant(grant_id))
}

// The cents that have been billed for a piece of work, less those that have been credited.
pub spec fn net_charged_for(bills: [Bill], notes: [CreditNote], work_id: Text) -> Int {
  bills.sum(bill => cents(lines_for(bill.charges, work_id)))
    - notes.sum(note => cents(lines_for(note.credits, work_id)))
}

// The same, for one folder.
pub spec fn net_charged_to(bills: [Bill], notes: [CreditNote], work_id: Text, id: Text) -> Int {
  bills.sum(bill => cents(lines_to(lines_for(bill.charges, work_id), id)))
    - notes.sum(note => cents(lines_to(lines_for(note.credits, work_id), id)))
}

// A folder's lines for a piece of work, on the bill that it's leaving on, if any.
pub spec fn standing_lines(
  bills: [Bill],
  withdrawn: Map<Text, Departure>,
  work_id: Text,
  id: Text,
) -> [Charge] {
  gone = withdrawn.get(id) else return []
  bill = bills.get(gone.bill) else return []
  lines_to(lines_for(bill.charges, work_id), id)
}

// Whether bills less credits come to just what's on each folder's standing bill, for all work.
pub spec fn is_balanced(
  bills: [Bill],
  notes: [CreditNote],
  withdrawn: Map<Text, Departure>,
) -> Bool {
  opaque

  every work_id: Text {
    every id: Text {
      net_charged_to(bills, notes, work_id, id)
        == cents(standing_lines(bills, withdrawn, work_id, id))
    }
  }
}

// Whether `credits` has the lines that the called-off folders have on their bills, and no others.
pub spec fn are_refunds(
  credits: Map<Text, List<Charge>>,
  called_off: Map<Text, Date>,
  withdrawn: Map<Text, Departure>,
  bills: [Bill],
) -> Bool {
  opaque

  every work_id: Text {
    every id: Text {
      is_permutation(
        lines_to(lines_for(credits, work_id), id),
        if called_off.has(id) { standing_lines(bills, withdrawn, work_id, id) } else { [] },
      )
    }
  }
}

pub proof fn a_bill_keeps_the_balance(
  bills: [Bill],
  notes: [CreditNote],
  bill: Bill,
  before: Map<Text, Departure>,
  after: Map<Text, Departure>,
) {
  require is_balanced(bills, notes, before), is_extended_by(after, before, bill, bills.size)
  require every _, gone in before { gone.bill < bills.size }
  require every _, lines in bill.charges {
    every line in lines { bill.releases.has(line.folder) }
  }

  claim is_balanced(bills + [bill], notes, after)

  prove every work_id: Text {
    every id: Text {
      net_charged_to(bills + [bill], notes, work_id, id)
        == cents(standing_lines(bills + [bill], after, work_id, id))
    }
  } by {
    prove net_charged_to(bills, notes, work_id, id)
      == cents(standing_lines(bills, before, work_id, id))
    prove bill.releases.has(id) or lines_to(lines_for(bill.charges, work_id), id).size == 0
  }
}

pub proof fn a_note_keeps_the_balance(
  bills: [Bill],
  notes: [CreditNote],
  note: CreditNote,
  before: Map<Text, Departure>,
  after: Map<Text, Departure>,
) {
  require is_balanced(bills, notes, before), is_left_by(after, before, note.called_off)
  require are_refunds(note.credits, note.called_off, before, bills)

  claim is_balanced(bills, notes + [note], after)

  prove every work_id: Text {
    every id: Text {
      net_charged_to(bills, notes + [note], work_id, id)
        == cents(standing_lines(bills, after, work_id, id))
    }
  }
}

pub proof fn a_handover_keeps_the_bills(
  bills: [Bill],
  notes: [CreditNote],
  before: Map<Text, Departure>,
  after: Map<Text, Departure>,
) {
  require is_balanced(bills, notes, before), is_brought_forward(after, before)
  require every id, gone in before { is_from_latest_bill(bills, id, gone) }

  claim is_balanced(bills, notes, after)
  claim every id, gone in after { is_from_latest_bill(bills, id, gone) }
}

// If no folder has paid more than its share of a piece of work, then nor have all of them together.
pub proof fn folders_add_up(bills: [Bill], notes: [CreditNote], work_id: Text, shares: [Share]) {
  require every id: Text {
    net_charged_to(bills, notes, work_id, id) <= share_of(shares, id)
  }

  claim net_charged_for(bills, notes, work_id) <= shares.sum(share => share.amount.units)

  billed = bills.flat_map(bill => lines_for(bill.charges, work_id))
  credited = notes.flat_map(note => lines_for(note.credits, work_id))
  prove every id: Text {
    cents(lines_to(billed, id)) - cents(lines_to(credited, id)) <= share_of(shares, id)
  } by {
    lines_add_up(bills, bill => lines_for(bill.charges, work_id), id)
    lines_add_up(notes, note => lines_for(note.credits, work_id), id)
  }

  lines_add_up(bills, bill => lines_for(bill.charges, work_id), work_id)
  lines_add_up(notes, note => lines_for(note.credits, work_id), work_id)
  one_folder_at_a_time(billed, credited, shares)
}

proof fn lines_add_up<T: Exact>(issued: [T], lines_of: fn(T) -> [Charge], id: Text) {
  claim cents(issued.flat_map(lines_of)) == issued.sum(item => cents(lines_of(item)))
  claim cents(lines_to(issued.flat_map(lines_of), id))
    == issued.sum(item => cents(lines_to(lines_of(item), id)))

  if issued.size > 0 { lines_add_up(issued[..issued.size - 1], lines_of, id) }
}

proof fn one_folder_at_a_time(billed: [Charge], credited: [Charge], shares: [Share]) {
  require every id: Text {
    cents(lines_to(billed, id)) - cents(lines_to(credited, id)) <= share_of(shares, id)
  }

  decreases billed.size

  claim cents(billed) - cents(credited) <= shares.sum(share => share.amount.units)

  if billed.first() is some(first) {
    other_billed = billed.filter(charge => charge.folder != first.folder)
    other_credited = credited.filter(charge => charge.folder != first.folder)
    other_shares = shares.filter(share => share.folder != first.folder)
    prove every id: Text {
      cents(lines_to(other_billed, id)) - cents(lines_to(other_credited, id))
        <= share_of(other_shares, id)
    } by {
      without_a_folder(billed, first.folder, id)
      without_a_folder(credited, first.folder, id)
      prove share_of(other_shares, id) == if id == first.folder { 0 } else { share_of(shares, id) }
    }

    without_a_folder(billed, first.folder, first.folder)
    without_a_folder(credited, first.folder, first.folder)
    one_folder_at_a_time(other_billed, other_credited, other_shares)
  }
}

proof fn without_a_folder(lines: [Charge], dropped: Text, id: Text) {
  spec others = lines.filter(charge => charge.folder != dropped)

  claim cents(lines) == cents(others) + cents(lines_to(lines, dropped))
  claim cents(lines_to(others, id)) == if id == dropped { 0 } else { cents(lines_to(lines, id)) }
}

pub proof fn undoing_credits_the_work(
  bills: [Bill],
  bill: Bill,
  note: CreditNote,
  before: Map<Text, Departure>,
  between: Map<Text, Departure>,
) {
  require is_extended_by(between, before, bill, bills.size)
  require every id: Text { note.called_off.has(id) == bill.releases.has(id) }
  require every _, lines in bill.charges {
    every line in lines { bill.releases.has(line.folder) }
  }

  require are_refunds(note.credits, note.called_off, between, bills + [bill])

  claim note.credits.values().sum(lines => cents(lines))
    == bill.charges.values().sum(lines => cents(lines))

  prove every work_id: Text {
    cents(lines_for(note.credits, work_id)) == cents(lines_for(bill.charges, work_id))
  } by {
    credited = lines_for(note.credits, work_id)
    billed = lines_for(bill.charges, work_id)
    prove every id: Text { cents(lines_to(credited, id)) == cents(lines_to(billed, id)) } by {
      prove bill.releases.has(id) or lines_to(billed, id).size == 0
      permutation_sum(
        lines_to(credited, id),
        if note.called_off.has(id) {
          standing_lines(bills + [bill], between, work_id, id)
        } else {
          []
        },
        charge => charge.amount.units,
      )
    }

    one_folder_at_a_time(billed, credited, [])
    one_folder_at_a_time(credited, billed, [])
  }

  sums_by_key(note.credits, bill.charges, lines => cents(lines), lines => cents(lines))
}
