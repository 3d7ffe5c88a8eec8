// Recording parts, gifts, openings, work and grants.
part of deposit

pub fn Deposit.add_series(edit self, series: Container) fails Refusal {
  claim if succeeds {
    @collection.tree.extends(old @collection.tree, series.id, series.parent)
  }

  @collection.add_series(series)
  @cutoffs.inherit(series.id, series.parent)
}

pub fn Deposit.add_box(edit self, box: Container) fails Refusal {
  claim if succeeds {
    @collection.tree.extends(old @collection.tree, box.id, box.parent)
  }

  @collection.add_box(box)
  @cutoffs.inherit(box.id, box.parent)
}

// Whether a new folder would have come under work or a grant of this date on a part.
spec fn Deposit.would_cover(self, part_id: Text, date: Date, folder: Folder) -> Bool {
  @collection.tree.holds(part_id, folder.parent) and folder.received <= date
}

spec fn Deposit.has_missed_work(self, folder: Folder) -> Bool {
  any _, cost in @costs { @would_cover(cost.work.part, cost.work.date, folder) }
}

spec fn Deposit.has_missed_a_grant(self, folder: Folder) -> Bool {
  any _, pledge in @pledges {
    @would_cover(pledge.grant.part, pledge.grant.awarded, folder)
  }
}

// A folder is only called late for work that it missed, or if there's none, a grant that it missed.
spec fn Deposit.names_what_was_missed(self, refusal: Refusal, folder: Folder) -> Bool {
  match refusal {
    :late_for_work(id, work_id) => id == folder.id
      and @costs.get(work_id) is some(cost)
      and @would_cover(cost.work.part, cost.work.date, folder)
    :late_for_grant(id, grant_id) => id == folder.id
      and not @has_missed_work(folder)
      and @pledges.get(grant_id) is some(pledge)
      and @would_cover(pledge.grant.part, pledge.grant.awarded, folder)
    else => true
  }
}

// Refuses a folder that recorded work or a recorded grant should have covered, since their folders
// are fixed.
fn Deposit.check_in_time(self, folder: Folder) {
  proved require @collection.tree.has(folder.parent)

  claim succeeds == not (@has_missed_work(folder) or @has_missed_a_grant(folder))
  claim if fails Refusal(refusal) {
    refusal is :late_for_work(_, _) | :late_for_grant(_, _)
      and @names_what_was_missed(refusal, folder)
  }

  around = @collection.tree.around(folder.parent)
  for id, cost in @costs {
    if around.has(cost.work.part) and folder.received <= cost.work.date {
      fail Refusal.late_for_work(folder.id, id)
    }
  }

  for id, pledge in @pledges {
    if around.has(pledge.grant.part) and folder.received <= pledge.grant.awarded {
      fail Refusal.late_for_grant(folder.id, id)
    }
  }
}

// Add a folder before any work or grant on a part that it's in, if it had been received by then.
pub fn Deposit.add_folder(edit self, folder: Folder) fails Refusal {
  claim if succeeds {
    @collection.tree.extends(old @collection.tree, folder.id, folder.parent)
  }

  claim if succeeds { @collection.folders.get(folder.id) == folder }
  claim if succeeds { @collection.gifts.has(folder.id) == (folder.tenure is :gift) }

  claim if fails Refusal(refusal) { @names_what_was_missed(refusal, folder) }

  if not @cutoffs.is_clear(folder.parent, folder.received) {
    // Any other reason to refuse the folder comes first.
    @collection.check_fit(folder)
    @check_in_time(folder)
  }

  @collection.add_folder(folder)
}

// Records that the family has given the archive every folder that's now in a part. One that has
// been requested still leaves, unless it's called off.
pub fn Deposit.give(edit self, part_id: Str) fails Refusal {
  spec before = old @collection

  claim succeeds == any id, _ in before.folders { before.is_unrequested_in(part_id, id) }
  claim if succeeds {
    every id: Text {
      @collection.gifts.has(id) == (before.gifts.has(id) or before.is_unrequested_in(part_id, id))
    }
  }

  claim if succeeds {
    every id: Text {
      @collection.barred_by_gift.has(id)
        == (before.barred_by_gift.has(id) or before.has_folder_in(part_id, id))
    }
  }

  @collection.give(part_id)
}

// Records that every folder that's now in a part is open to the public from `date`. For one that
// has been requested, that only matters if it's called off.
pub fn Deposit.open(edit self, part_id: Str, date: Date) fails Refusal {
  spec before = old @collection

  claim succeeds == any id, _ in before.folders { before.is_unrequested_in(part_id, id) }
  claim if succeeds {
    every id: Text {
      @collection.opened.get(id)
        == if before.has_folder_in(part_id, id) {
          earlier(before.opened.get(id), date)
        } else {
          before.opened.get(id)
        }
    }
  }

  @collection.open(part_id, date)
}

spec fn is_divided_by_pages(cost: Cost, collection: Collection) -> Bool {
  all_pages = cost.shares.sum(share => collection.pages_of(share.folder))
  every share in cost.shares {
    is_proportional(share.amount, cost.work.cost, collection.pages_of(share.folder), all_pages)
  }
}

// Whether a part held any papers on a day, and there's room to count an amount that's spent on
// them.
spec fn Deposit.can_record(self, part_id: Text, date: Date, amount: Money) -> Bool {
  @total_recorded.units + amount.units <= Int.max_value()
    and any id, _ in @collection.folders { @collection.was_held_in(part_id, id, date) }
}

spec fn Deposit.can_fund(self, work: Work) -> Bool {
  grant_id = work.paid_by else return true
  @pledges.get(grant_id) is some(pledge)
    and spent_from(@costs, grant_id) + work.cost.units <= pledge.grant.amount.units
    and @collection.tree.holds(pledge.grant.part, work.part)
}

// Divides the work's cost among the folders that its part held on that day.
pub fn Deposit.record_work(edit self, work: Work) fails Refusal {
  claim succeeds
    == (not (old @costs).has(work.id)
      and (old self).can_record(work.part, work.date, work.cost)
      and (old self).can_fund(work))
  claim if succeeds { @costs.get(work.id) is some(cost) and cost.work == work }

  // Each folder that the part held has one share, and no other folder has any.
  claim if succeeds {
    every id: Text {
      @costs[work.id].shares.count(share => share.folder == id)
        == if @collection.was_held_in(work.part, id, work.date) { 1 } else { 0 }
    }
  }

  claim if succeeds { is_divided_by_pages(@costs[work.id], @collection) }

  if @costs.has(work.id) { fail Refusal.duplicate_id(work.id) }
  folders = @collection.held_on(work.part, work.date)
  total_recorded = @total_recorded.checked_add(work.cost) else fail Refusal.too_much_money
  if work.paid_by is some(grant_id) {
    edit pledge = @pledges.get(grant_id) else fail Refusal.unknown_grant(grant_id)
    pledge.pay_for(work, @collection.tree)
    proof spending_leaves_a_grant_settled(
      (old @pledges)[grant_id],
      pledge,
      @collection.withdrawn,
      @repaid.has(grant_id),
    )
    proof spending_leaves_the_tallies(
      @tallies,
      (old @pledges).values(),
      @pledges.values(),
      @collection.withdrawn,
    )
  }

  @total_recorded = total_recorded
  cost = Cost.apportion(work, folders)
  proof sums_match(
    cost.shares,
    folders,
    share => @collection.pages_of(share.folder),
    folder => Int(folder.pages),
  )
  prove is_divided_by_pages(cost, @collection)
  @costs[work.id] = cost
  @cutoffs.raise(@collection.tree, work.part, work.date)
}

// Pledges the folders that the grant's part held on the day of its award.
pub fn Deposit.record_grant(edit self, grant: Grant) fails Refusal {
  claim succeeds
    == (not (old @pledges).has(grant.id)
      and (old self).can_record(grant.part, grant.awarded, grant.amount))
  claim if succeeds {
    @pledges.get(grant.id) is some(pledge) and pledge.grant == grant
  }

  claim if succeeds {
    every id: Text {
      @pledges[grant.id].folders.count(item => item.folder == id)
        == if @collection.was_held_in(grant.part, id, grant.awarded) { 1 } else { 0 }
    }
  }

  claim if succeeds { @pledges[grant.id].bills_before == @bills.size }

  if @pledges.has(grant.id) { fail Refusal.duplicate_id(grant.id) }
  folders = @collection.held_on(grant.part, grant.awarded)
  @total_recorded = @total_recorded.checked_add(grant.amount) else fail Refusal.too_much_money
  prove not @repaid.has(grant.id)
  @pledges[grant.id] = Pledge.new(grant, folders, @bills.size)
  @tallies.add_grant(@pledges[grant.id], @collection.withdrawn)
  prove identical(@pledges.values(), (old @pledges).values() + [@pledges[grant.id]])
  proof a_new_grant_is_settled(@pledges[grant.id], @collection.withdrawn)
  @cutoffs.raise(@collection.tree, grant.part, grant.awarded)
}
