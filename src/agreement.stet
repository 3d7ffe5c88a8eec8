// The terms on which a family deposited its papers.
import time { Date }
import ./collection { Id }
import ./refusal { Refusal }

pub type Days = Int where it >= 0

pub data Agreement {
  // The id of the whole collection.
  collection: Id,
  title: Text = "",
  // How long the archive has to get papers ready, from the day of the request.
  notice_days: Days,
}

pub fn Agreement.end_of_notice(self, requested: Date) -> Date {
  requested.plus_days(@notice_days) else fail Refusal.past_the_calendar
}
