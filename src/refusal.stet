// The one way in which the library fails. A call that's refused changes nothing.
import time { Date }

pub type Refusal =
  | unknown_part(Text)
  | duplicate_id(Text)
  | misplaced(part: Text, parent: Text)
  | late_for_work(folder: Text, work: Text)
  | late_for_grant(folder: Text, grant: Text)
  | nothing_held(part: Text)
  | nothing_held_on(part: Text, date: Date)
  | already_requested_by(part: Text, date: Date)
  | unknown_grant(Text)
  | grant_overspent(Text)
  | outside_grant(grant: Text, grant_part: Text, work_part: Text)
  | too_many_pages
  | too_much_money
  | empty_request
  | already_requested(part: Text)
  | given_outright(part: Text)
  | not_yet_received(folder: Text, received: Date)
  | before_last_request(last: Date)
  | past_the_calendar
  | already_released_by(part: Text, date: Date)
  | nothing_waiting(part: Text)
  | not_yet_requested(folder: Text, requested: Date)
  | needed_by_grant(part: Text, grant: Text, ends: Date)
  | handed_over(folder: Text, date: Date)

pub Refusal is Shown {
  fn text(self) -> Text {
    match self {
      :unknown_part(id) => "the collection has no series, box or folder \"{id}\""
      :duplicate_id(id) => "the id \"{id}\" is already in use"
      :misplaced(part, parent) =>
        "\"{part}\" can't go in \"{parent}\": a box holds only folders, and a folder only pages"
      :late_for_work(folder, work) => recorded_late(folder, "work", work)
      :late_for_grant(folder, grant) => recorded_late(folder, "grant", grant)
      :nothing_held(part) => "the archive holds no papers in \"{part}\""
      :nothing_held_on(part, date) => "the archive held no papers in \"{part}\" on {date}"
      :already_requested_by(part, date) =>
        "the papers in \"{part}\" had already been requested by {date}"
      :unknown_grant(id) => "there's no grant \"{id}\""
      :grant_overspent(id) => "the grant \"{id}\" hasn't enough left to pay for this work"
      :outside_grant(id, grant_part, work_part) =>
        "the grant \"{id}\" is for \"{grant_part}\", and can't pay for work on \"{work_part}\""
      :too_much_money => "the amounts add up to more than can be counted"
      :too_many_pages => "the collection has more pages than can be counted"
      :empty_request => "the request names no papers"
      :already_requested(part) => "the deposited papers in \"{part}\" have already been requested"
      :given_outright(part) => "\"{part}\" was given to the archive, and can't be withdrawn"
      :not_yet_received(folder, received) => "\"{folder}\" wasn't received until {received}"
      :before_last_request(last) => "a request can't be dated before the last one, of {last}"
      :past_the_calendar => "the notice would end after the year 9999"
      :already_released_by(part, date) =>
        "the requested papers in \"{part}\" had been released by {date}"
      :nothing_waiting(part) => "no papers in \"{part}\" are waiting to leave"
      :not_yet_requested(folder, requested) => "\"{folder}\" wasn't requested until {requested}"
      :needed_by_grant(part, grant, ends) => "handing over \"{part}\" before {ends} would break the grant \"{grant}\", which isn't repaid"
      :handed_over(folder, date) =>
        "\"{folder}\" was handed over on {date}, and can't be called off"
    }
  }
}

fn recorded_late(folder: Str, kind: Str, id: Str) -> Text {
  "\"{folder}\" has to be recorded before the {kind} \"{id}\", since it had been received by then"
}
