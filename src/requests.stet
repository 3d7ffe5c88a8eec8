// The order in which folders were requested. It gives the day of the last request that hasn't been
// wholly called off, with no search of the bills.
import time { Date }
import ./bill { Release }
import ./collection { Departure }

type Requested { folder: Text, date: Date }

// A folder that's called off stays listed until no later one stands.
pub type Requests { oldest_first: List<Requested> = [] }

pub fn Requests.new() -> Requests { Requests {} }

pub fn Requests.last(self) -> Date? { @oldest_first.last()?.date }

pub fn Requests.add(edit self, releases: Map<Text, Release>, date: Date) {
  for folder, _ in releases { @oldest_first.push(Requested { folder, date }) }
}

// Goes back to the last request that still stands.
pub fn Requests.rewind(edit self, withdrawn: Map<Text, Departure>) {
  while @oldest_first.last() is some(last) and withdrawn.get(last.folder)?.requested != last.date {
    _ = @oldest_first.pop()
  }
}
