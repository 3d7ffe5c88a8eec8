// Recording that the family has collected papers.
part of deposit

// Whether `after` has these departures, with each one in a part released by a day at the latest.
spec fn Deposit.is_handed_over_in(
  self,
  after: Map<Text, Departure>,
  part_id: Text,
  date: Date,
) -> Bool {
  every id: Text {
    if @collection.withdrawn.get(id) is some(gone)
        and @collection.tree.holds(part_id, id)
        and gone.released > date {
      after.get(id) == Departure { ..gone, released: date }
    } else {
      after.get(id) == @collection.withdrawn.get(id)
    }
  }
}

// Whether these departures would leave a grant broken and unpaid.
spec fn Deposit.would_owe(self, grant_id: Text, after: Map<Text, Departure>) -> Bool {
  @pledges.get(grant_id) is some(pledge)
    and pledge.is_broken(after)
    and not @stands_repaid(grant_id)
}

// Records that the family collected a part's requested folders on `date`. Those that were still
// waiting are released on that day instead, and none can be called off any more. Nothing is priced
// again.
pub fn Deposit.hand_over(edit self, part_id: Str, date: Date) fails Refusal {
  spec before = old self
  spec handover = Handover { part: part_id, date, bills_before: before.bills.size }

  claim if succeeds {
    before.is_handed_over_in(@collection.withdrawn, part_id, date)
  }

  claim if succeeds { before.collection.was_requested_by(part_id, date) }
  claim if succeeds { @handovers == before.handovers + [handover] }

  claim if fails :not_yet_requested(id, requested) {
    @collection.tree.holds(part_id, id) and date < requested
  }

  // Otherwise it's only refused for a grant that it would leave broken and unpaid.
  claim if fails and before.collection.was_requested_by(part_id, date) {
    fails :needed_by_grant(_, _, _)
  }

  claim if fails :needed_by_grant(_, grant_id, _) {
    every after: Map<Text, Departure> {
      if before.is_handed_over_in(after, part_id, date) { before.would_owe(grant_id, after) }
    }
  }

  Collected { folders, moves } = @collection.collected_from(part_id, date)
  plan = @plan(moves)
  @check_handover(part_id, plan)
  plan.carry_out(edit @collection, edit @tallies)
  keep_earliest(edit @handed_over, folders, date)
  @handovers = proof_only(@handovers + [handover])
  proof a_handover_keeps_the_record(before, handover, @collection, @handed_over)
}

// A handover issues no bill, so it mustn't break a grant that doesn't stand repaid.
fn Deposit.check_handover(self, part_id: Str, plan: Plan) {
  claim if fails Refusal(refusal) { refusal is :needed_by_grant(_, _, _) }
  claim every after: Map<Text, Departure> {
    if @tallies.would_be_for(plan.changed, @pledges.values(), after) {
      if fails :needed_by_grant(_, id, _) {
        @would_owe(id, after)
      } else {
        every id, _ in @pledges { not @would_owe(id, after) }
      }
    }
  }

  owed = plan.changed.filter((at, tally) => {
    pledge = @pledges.value_at(at)
    pledge.is_broken_by(tally) and not @is_repaid(pledge.grant.id)
  })

  prove every after: Map<Text, Departure> {
    every id, _ in @pledges {
      if @tallies.would_be_for(plan.changed, @pledges.values(), after) {
        @pledges.position(id) is some(at) and @would_owe(id, after) == owed.has(at)
      }
    }
  } by {
    at = @pledges.position(id) else 0
    only_a_changed_tally_breaks_a_grant(
      @tallies,
      plan.changed,
      @pledges.values(),
      at,
      @repaid.has(id),
      @collection.withdrawn,
      after,
    )
    prove identical(@pledges.values()[at], @pledges[id])
      and identical(@pledges.value_at(at), @pledges[id])
  }

  first = owed.keys().min() else return
  grant = @pledges.value_at(first).grant
  fail Refusal.needed_by_grant(part_id, grant.id, grant.ends)
}
