// Working out the bill for a request.
part of deposit

// Whether a grant had been awarded by the day of a request, and doesn't stand repaid.
spec fn Deposit.binds(self, pledge: Pledge, requested: Date) -> Bool {
  pledge.grant.awarded <= requested and not @stands_repaid(pledge.grant.id)
}

spec fn Deposit.must_repay(
  self,
  id: Text,
  pledge: Pledge,
  releases: Map<Text, Release>,
  requested: Date,
) -> Bool {
  pledge.grant.awarded <= requested
    and pledge.is_breached_by(releases, @collection.withdrawn)
    and not @stands_repaid(id)
}

// A folder leaves as soon as the notice is over, unless the family chose to wait for a grant that
// can't spare it. Then it leaves on the day that the grant ends.
spec fn Deposit.are_earliest(
  self,
  releases: Map<Text, Release>,
  request: Request,
  ready: Date,
) -> Bool {
  opaque

  every id, release in releases {
    if release.waits_for is some(grant_id) {
      request.grants is :wait
        and @pledges.get(grant_id) is some(pledge)
        and @binds(pledge, request.date)
        and pledge.needs(id, releases, @collection)
        and release.date == pledge.grant.ends
        and release.date > ready
    } else {
      release.date == ready
    }
  }
}

// Whether `charges` bills all the work that was done by the day of the request, and nothing else.
spec fn Deposit.is_itemized_by(
  self,
  charges: Map<Text, List<Charge>>,
  releases: Map<Text, Release>,
  requested: Date,
) -> Bool {
  opaque

  (every id, _ in charges { @costs.get(id) is some(cost) and cost.work.date <= requested })
    and every id, cost in @costs {
      if cost.work.date <= requested {
        cost.is_billed_by(charges.get(id) else [], releases, @collection.opened, @agreement)
      }
    }
}

// Whether `checks` reports truly on every grant that had been awarded by the day of the request.
spec fn Deposit.is_reported_by(
  self,
  checks: Map<Text, GrantCheck>,
  releases: Map<Text, Release>,
  requested: Date,
  ready: Date,
) -> Bool {
  opaque

  every id, pledge in @pledges {
    if checks.get(id) is some(check) {
      pledge.grant.awarded <= requested
        and pledge.is_reported_by(check, releases, @collection.withdrawn, ready, @stands_repaid(id))
    } else {
      pledge.grant.awarded > requested
    }
  }
}

spec fn Deposit.is_valid(self, request: Request) -> Bool {
  request.parts.size > 0
    and request.parts.all(part_id => @collection.can_request(part_id, request.date))
    and (every _, gone in @collection.withdrawn { gone.requested <= request.date })
    and request.date.plus_days(@agreement.notice_days) is not none
}

// Returns the bill that `withdraw` would issue.
pub fn Deposit.quote(self, request: Request) -> Bill fails Refusal {
  claim succeeds == @is_valid(request)
  claim if fails Refusal(refusal) { @collection.bears_out(refusal) }
  claim if succeeds { result.request == request }

  // A request takes every folder in its parts that it may, and lists every gift there.
  claim if succeeds {
    every id: Text {
      result.releases.has(id)
        == (@collection.is_on_deposit(id) and @collection.is_in_any(request.parts, id))
    }
  }

  claim if succeeds {
    every id: Text {
      result.gifts.has(id)
        == (@collection.gifts.has(id) and @collection.is_in_any(request.parts, id))
    }
  }

  claim if succeeds {
    @is_itemized_by(result.charges, result.releases, request.date)
  }

  claim if succeeds {
    every id: Text {
      cents(lines_for(result.charges, id)) <= recoverable(@costs, id, result.releases)
    }
  }

  claim if succeeds { is_within_shares(result.charges, @costs) }
  claim if succeeds {
    every _, lines in result.charges {
      every line in lines { result.releases.has(line.folder) }
    }
  }

  claim if succeeds {
    request.date.plus_days(@agreement.notice_days) is some(ready)
      and @are_earliest(result.releases, request, ready)
  }

  // A family that waits never repays a grant.
  claim if succeeds and request.grants is :wait {
    every id: Text { not result.repays(id) }
  }

  // A grant is repaid exactly when this request is the first to breach it.
  claim if succeeds {
    every id, pledge in @pledges {
      result.repays(id) == @must_repay(id, pledge, result.releases, request.date)
    }
  }

  claim if succeeds {
    request.date.plus_days(@agreement.notice_days) is some(ready)
      and @is_reported_by(result.grants, result.releases, request.date, ready)
  }

  claim if succeeds {
    every id, check in result.grants { is_whole_or_nothing(@pledges, id, check) }
  }

  claim if succeeds {
    result.total.units
      == result.charges.values().sum(lines => lines.sum(charge => charge.amount.units))
        + result.grants.values().sum(check => check.amount.units)
  }

  if @requests.last() is some(last) and request.date < last {
    fail Refusal.before_last_request(last)
  }

  selection = @collection.select(request.parts, request.date)
  ready = @agreement.end_of_notice(request.date)
  releases = @releases_for(selection.folders, request, ready)
  charges = @charges_for(releases, request.date)
  grants = @check_grants(releases, request.date, ready)

  // This steadies the proof that a family that waits repays nothing.
  prove every id, _ in grants { @pledges.has(id) }
  total = charges.values().sum(lines => lines.sum(charge => charge.amount))
    + grants.values().sum(check => check.amount)
  Bill { request, releases, gifts: selection.gifts, charges, grants, total }
}

fn Deposit.releases_for(
  self,
  folders: [Folder],
  request: Request,
  ready: Date,
) -> Map<Text, Release> {
  proved require every id: Text { folders.count(folder => folder.id == id) <= 1 }
  proved require every folder in folders {
    @collection.folders.get(folder.id) == folder and not @collection.withdrawn.has(folder.id)
  }

  claim every id: Text { result.has(id) == folders.any(folder => folder.id == id) }
  claim every _, release in result { release.date >= ready }
  claim @are_earliest(result, request, ready)
  claim if request.grants is :wait {
    every id, pledge in @pledges { not @must_repay(id, pledge, result, request.date) }
  }

  match request.grants {
    :repay => Map.of(folders, folder => (Text(folder.id), Release { date: ready }))
    :wait => @tallies.earliest_releases(
      folders,
      Departure { requested: request.date, released: ready, bill: @bills.size },
      @pledges,
      @repaid,
      @collection,
    )
  }
}

fn Deposit.charges_for(
  self,
  releases: Map<Text, Release>,
  requested: Date,
) -> Map<Text, List<Charge>> {
  claim @is_itemized_by(result, releases, requested)
  claim every id, lines in result {
    lines.sum(charge => charge.amount.units) <= recoverable(@costs, id, releases)
  }

  claim is_within_shares(result, @costs)
  claim every _, lines in result {
    every line in lines { releases.has(line.folder) }
  }

  var charges = Map<Text, List<Charge>>()
  for id, cost in @costs {
    invariant every key, _ in charges {
      not _rest.has(key) and @costs.get(key) is some(item) and item.work.date <= requested
    }

    invariant every key, item in @costs {
      if not _rest.has(key) and item.work.date <= requested {
        item.is_billed_by(charges.get(key) else [], releases, @collection.opened, @agreement)
      }
    }

    if cost.work.date > requested { continue }
    lines = cost.charges(releases, @collection.opened, @agreement)
    if not lines.is_empty() { charges[id] = lines }
  }

  charges
}

// Plans the departures of the next bill.
fn Deposit.plan_releases(self, releases: Map<Text, Release>, requested: Date) -> Plan {
  bill = @bills.size
  @plan(moves_of(releases, release => Departure { requested, released: release.date, bill }))
}

fn Deposit.check_grants(
  self,
  releases: Map<Text, Release>,
  requested: Date,
  ready: Date,
) -> Map<Text, GrantCheck> {
  proved require every id, release in releases {
    release.date >= ready and not @collection.withdrawn.has(id)
  }

  claim every id, pledge in @pledges {
    (result.get(id) is some(check) and check.outcome is :repaid)
      == @must_repay(id, pledge, releases, requested)
  }

  claim @is_reported_by(result, releases, requested, ready)
  claim every id, check in result { is_whole_or_nothing(@pledges, id, check) }

  plan = @plan_releases(releases, requested)
  prove every id, pledge in @pledges {
    if pledge.grant.awarded <= requested {
      pledge.is_tallied_with(@planned_tally(plan, id), releases, @collection.withdrawn)
    }
  } by {
    at = @pledges.position(id) else 0
    prove identical(@pledges.values()[at], @pledges[id])
    if pledge.grant.awarded <= requested {
      a_plan_tallies_a_bill(
        pledge,
        @planned_tally(plan, id),
        plan.moves,
        releases,
        @collection.withdrawn,
      )
    }
  }

  var checks = Map<Text, GrantCheck>()
  for id, pledge in @pledges {
    // Without these, the proof needs a long search.
    invariant every key, item in @pledges {
      checks.has(key) == (not _rest.has(key) and item.grant.awarded <= requested)
    }

    invariant every key, check in checks {
      @pledges.get(key) is some(item)
        and (check.outcome is :repaid) == @must_repay(key, item, releases, requested)
    }

    invariant every key, check in checks {
      @pledges.get(key) is some(item)
        and item.is_reported_by(check, releases, @collection.withdrawn, ready, @stands_repaid(key))
    }

    if pledge.grant.awarded > requested { continue }
    checks[id] = pledge.check(@tally_under(plan, id), releases, ready, @is_repaid(id))
  }

  checks
}
