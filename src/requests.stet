// The order in which folders were requested. It gives the day of the last request that hasn't been
// wholly called off, with no search of the bills.
import time { Date }
import ./bill { Bill, Release }
import ./collection { Departure, is_brought_forward }
import ./ledger { is_extended_by }

type Requested { folder: Text, date: Date }

// A folder that's called off stays listed until no later one stands.
pub type Requests { oldest_first: List<Requested> = [] }
  claim every later in 0..@oldest_first.size {
    every at in 0..later { @oldest_first[at].date <= @oldest_first[later].date }
  }

pub fn Requests.new() -> Requests { Requests {} }

pub spec fn Requests.list_all(self, withdrawn: Map<Text, Departure>) -> Bool {
  opaque

  every id, gone in withdrawn {
    any item in @oldest_first { item.folder == id and item.date == gone.requested }
  }
}

// Whether `last` gives the latest day on which a withdrawn folder was requested.
pub spec fn Requests.end_with_last_of(self, withdrawn: Map<Text, Departure>) -> Bool {
  item = @oldest_first.last() else return every id: Text { not withdrawn.has(id) }
  withdrawn.get(item.folder) is some(latest)
    and latest.requested == item.date
    and every _, gone in withdrawn { gone.requested <= item.date }
}

pub fn Requests.last(self) -> Date? { @oldest_first.last()?.date }

// Whether this is `before`, and then the folders of one more request.
pub spec fn Requests.extends(
  self,
  before: Requests,
  releases: Map<Text, Release>,
  date: Date,
) -> Bool {
  opaque

  size = before.oldest_first.size
  @oldest_first.size == size + releases.size
    and @oldest_first[..size] == before.oldest_first
    and (every item in @oldest_first[size..] { item.date == date and releases.has(item.folder) })
    and every id, _ in releases {
      any item in @oldest_first { item.folder == id and item.date == date }
    }
}

pub fn Requests.add(edit self, releases: Map<Text, Release>, date: Date) {
  proved require if @last() is some(last) { last <= date }

  claim @extends(old self, releases, date)

  @oldest_first.append(releases.map((folder, _) => Requested { folder, date }))
}

pub proof fn a_new_request_is_the_last(
  earlier: Requests,
  later: Requests,
  bill: Bill,
  position: Int,
  before: Map<Text, Departure>,
  after: Map<Text, Departure>,
) {
  require earlier.list_all(before), earlier.end_with_last_of(before)
  require every _, gone in before { gone.requested <= bill.request.date }
  require later.extends(earlier, bill.releases, bill.request.date)
  require is_extended_by(after, before, bill, position)

  claim later.list_all(after) and later.end_with_last_of(after)
}

pub proof fn a_handover_keeps_the_requests(
  requests: Requests,
  before: Map<Text, Departure>,
  after: Map<Text, Departure>,
) {
  require requests.list_all(before), requests.end_with_last_of(before)
  require is_brought_forward(after, before)

  claim requests.list_all(after) and requests.end_with_last_of(after)
}

// Goes back to the last request that still stands.
pub fn Requests.rewind(edit self, withdrawn: Map<Text, Departure>) {
  proved require @list_all(withdrawn)

  claim @list_all(withdrawn) and @end_with_last_of(withdrawn)

  while @oldest_first.last() is some(last) and withdrawn.get(last.folder)?.requested != last.date {
    _ = @oldest_first.pop()
  }
}
