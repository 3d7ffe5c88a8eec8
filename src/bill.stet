// A withdrawal request, and the answer to it.
import time { Date }
import ./amounts { Money }

pub data Request {
  date: Date,
  // The ids of series, boxes or folders, or of the whole collection.
  parts: List<Text>,
}

// The earliest day on which a folder can leave.
pub data Release { date: Date }

// Why a charge is what it is.
pub type Basis =
  | years_open(Size)  // The share is reduced for this many full years of public access.
  | term_ended        // The folder isn't taken back early, so it owes nothing.

// What one folder owes toward one piece of work.
pub data Charge { folder: Text, share: Money, basis: Basis, amount: Money }

pub data Bill {
  request: Request,
  // By folder.
  releases: Map<Text, Release>,
  // The folders in the request's parts that stay, because they were given to the archive.
  gifts: List<Text>,
  // By work. Work on none of the folders is left out.
  charges: Map<Text, List<Charge>>,
  total: Money,
}
