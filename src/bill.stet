// A withdrawal request, and the answer to it.
import json { Json }
import time { Date }
import ./amounts { Money }

// What the family wants done about a grant that its request would break.
pub type GrantChoice =
  | repay  // Repay the grant, and have everything once the notice is over.
  | wait   // Leave the folders that the grant can't spare until it ends.

pub data Request {
  date: Date,
  // The ids of series, boxes or folders, or of the whole collection. Where a grant can spare only
  // some of them, those that are named first leave first.
  parts: List<Text>,
  grants: GrantChoice = :repay,
}

// The earliest day on which a folder can leave, and the grant that keeps it past the notice, if
// any.
pub data Release { date: Date, waits_for: Text? = none }

// Why a charge is what it is.
pub type Basis =
  | years_open(Size)  // The share is reduced for this many full years of public access.
  | term_ended        // The folder isn't taken back early, so it owes nothing.
  | paid_by_grant     // The archive didn't pay for the work, so it has nothing to recover.

// What one folder owes toward one piece of work.
pub data Charge { folder: Text, share: Money, basis: Basis, amount: Money }

pub type Outcome =
  | satisfied      // Enough stays.
  | ended          // The condition is over by the time that anything leaves.
  | repaid         // Too little stays, so this bill repays the grant.
  | repaid_before  // An earlier bill repaid it, so it has no condition left.
  // Too little stays, but not because of this request. That takes a grant that was recorded late.
  | already_short

// How a grant stands after a request. `kept_pages` are those that stay until the grant ends.
pub data GrantCheck { covered_pages: Int, kept_pages: Int, outcome: Outcome, amount: Money }

pub data Bill {
  request: Request,
  // By folder.
  releases: Map<Text, Release>,
  // The folders in the request's parts that stay, because they were given to the archive.
  gifts: List<Text>,
  // By work. Work on none of the folders is left out.
  charges: Map<Text, List<Charge>>,
  // By grant, for every grant that had been awarded by the day of the request.
  grants: Map<Text, GrantCheck>,
  total: Money,
}

pub Bill is Json

pub fn Bill.repays(self, grant_id: Str) -> Bool {
  @grants.get(grant_id) is some(check) and check.outcome is :repaid
}

pub spec fn lines_for(by_work: Map<Text, List<Charge>>, work_id: Text) -> [Charge] {
  by_work.get(work_id) else []
}

// The lines that are for one folder.
pub spec fn lines_to(lines: [Charge], folder: Text) -> [Charge] {
  lines.filter(charge => charge.folder == folder)
}

pub spec fn cents(lines: [Charge]) -> Int { lines.sum(charge => charge.amount.units) }
