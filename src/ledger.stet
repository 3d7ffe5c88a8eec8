// What a deposit's bills come to once its credit notes are taken off. Only claims use this.
import time { Date }
import ./bill { Bill }
import ./collection { Departure }
import ./credit { CreditNote }

// How many more times a folder has been released than called off.
pub spec fn net_releases(bills: [Bill], notes: [CreditNote], id: Text) -> Int {
  bills.count(bill => bill.releases.has(id)) - notes.count(note => note.called_off.has(id))
}

// Whether a departure has the position and the dates of the latest bill to release its folder.
pub spec fn is_from_latest_bill(bills: [Bill], id: Text, gone: Departure) -> Bool {
  opaque

  bills.get(gone.bill) is some(bill)
    and bill.request.date == gone.requested
    and bill.releases.get(id) is some(release)
    and release.date == gone.released
    and every at, other in bills { at <= gone.bill or not other.releases.has(id) }
}

// Whether `after` has the departures that `before` has, and a new one for each folder on a bill.
pub spec fn is_extended_by(
  after: Map<Text, Departure>,
  before: Map<Text, Departure>,
  bill: Bill,
  position: Int,
) -> Bool {
  every id: Text {
    if bill.releases.get(id) is some(release) {
      not before.has(id)
        and after.get(id) is some(gone)
        and gone.requested == bill.request.date
        and gone.released == release.date
        and gone.bill == position
    } else {
      after.get(id) == before.get(id)
    }
  }
}

pub proof fn a_new_bill_is_the_latest(
  bills: [Bill],
  bill: Bill,
  before: Map<Text, Departure>,
  after: Map<Text, Departure>,
) {
  require every id, gone in before { is_from_latest_bill(bills, id, gone) }
  require is_extended_by(after, before, bill, bills.size)

  claim every id, gone in after { is_from_latest_bill(bills + [bill], id, gone) }
}

// Whether a request for a folder was dated before a day, and has been called off.
pub spec fn was_requested_before(notes: [CreditNote], id: Text, date: Date) -> Bool {
  any note in notes {
    note.called_off.get(id) is some(requested) and requested < date
  }
}
