// The words of the refusals that several tests expect.

pub fn already_requested(part: Str) -> Text {
  "the deposited papers in \"{part}\" have already been requested"
}

pub fn given_outright(part: Str) -> Text {
  "\"{part}\" was given to the archive, and can't be withdrawn"
}

pub fn already_released(part: Str, date: Str) -> Text {
  "the requested papers in \"{part}\" had been released by {date}"
}

pub fn nothing_waiting(part: Str) -> Text { "no papers in \"{part}\" are waiting to leave" }

pub fn handed_over(folder: Str, date: Str) -> Text {
  "\"{folder}\" was handed over on {date}, and can't be called off"
}

pub fn before_last_request(last: Str) -> Text {
  "a request can't be dated before the last one, of {last}"
}
