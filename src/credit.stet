// Calling off a withdrawal, and the answer to that.
import json { Json }
import time { Date }
import ./amounts { Money }
import ./bill { Charge, cents }

pub data Cancellation {
  // Folders that are released on this day or earlier are past calling off.
  date: Date,
  // The ids of series, boxes or folders, or of the whole collection.
  parts: List<Text>,
}

// How a repaid grant stands after a cancellation. `kept_pages` are those that stay until it ends.
pub data RepaymentCheck { covered_pages: Int, kept_pages: Int, is_credited: Bool, amount: Money }

pub data CreditNote {
  cancellation: Cancellation,
  // The folders that stay, each with the day of its request.
  called_off: Map<Text, Date>,
  // The other requested folders in the cancellation's parts, each with the day of its release.
  released: Map<Text, Date>,
  // By work, the lines that the called-off folders had on their bills.
  credits: Map<Text, List<Charge>>,
  // By grant, for every grant that stood repaid and covers a called-off folder.
  grants: Map<Text, RepaymentCheck>,
  total: Money,
  // All the bills so far, less all the credit notes, including this one.
  balance: Money,
}

pub CreditNote is Json

pub fn CreditNote.credits_grant(self, grant_id: Str) -> Bool {
  @grants.get(grant_id) is some(check) and check.is_credited
}

// Whether the total is the sum of the lines.
pub spec fn CreditNote.adds_up(self) -> Bool {
  @total.units
    == @credits.values().sum(lines => cents(lines))
      + @grants.values().sum(check => check.amount.units)
}
