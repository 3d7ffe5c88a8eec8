// A withdrawal request, and the answer to it.
import time { Date }

pub data Request {
  date: Date,
  // The ids of series, boxes or folders, or of the whole collection.
  parts: List<Text>,
}

// The earliest day on which a folder can leave.
pub data Release { date: Date }

pub data Bill {
  request: Request,
  // By folder.
  releases: Map<Text, Release>,
  // The folders in the request's parts that stay, because they were given to the archive.
  gifts: List<Text>,
}
