// Shorthand that the tests share.
import time { Date }
import ./amounts { Pages }
import ./collection { Folder, Id, Tenure }

pub fn day(text: Str) -> Date { Date.read(text) else panic("that isn't a date") }

pub fn folder(id: Id, parent: Id, pages: Pages, tenure: Tenure = :deposit) -> Folder {
  Folder { id, parent, pages, received: day("2010-01-01"), tenure }
}
