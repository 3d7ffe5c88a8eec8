// Whether a grant's repayment still stands once some folders are called off.
part of grants

// Returns a folder's departure, unless there's none or it's being called off.
fn standing_departure(
  folder: Str,
  called_off: Map<Text, Date>,
  withdrawn: Map<Text, Departure>,
) -> Departure? {
  if called_off.has(folder) { none } else { withdrawn.get(folder) }
}

internal fn Pledge.covers_any(self, called_off: Map<Text, Date>) -> Bool {
  @folders.any(item => called_off.has(item.folder))
}

// Checks the grant against the releases that would still stand. `repaid_on` is the position of the
// bill that repaid it.
internal fn Pledge.check_repayment(
  self,
  repaid_on: Size,
  called_off: Map<Text, Date>,
  withdrawn: Map<Text, Departure>,
) -> RepaymentCheck {
  var covered_pages = 0, lost_pages = 0, is_still_taken = false
  for item in @folders {
    if standing_departure(item.folder, called_off, withdrawn) is some(gone) {
      if gone.requested < @grant.awarded { continue }
      if gone.released < @grant.ends {
        lost_pages += item.pages
        if gone.bill >= repaid_on { is_still_taken = true }
      }
    }

    covered_pages += item.pages
  }

  kept_pages = covered_pages - lost_pages
  is_credited = @grant.is_satisfied(kept_pages, covered_pages) or not is_still_taken
  amount: Money = if is_credited { @grant.amount } else { 0 }
  RepaymentCheck { covered_pages, kept_pages, is_credited, amount }
}
