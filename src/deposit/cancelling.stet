// Calling requested folders off, and working out the credit note.
part of deposit

spec fn Deposit.finds_papers_waiting(self, cancellation: Cancellation) -> Bool {
  cancellation.parts.size > 0
    and every part_id in cancellation.parts { @collection.can_call_off(part_id, cancellation.date) }
}

spec fn Deposit.would_call_off(self, id: Text, cancellation: Cancellation) -> Bool {
  @collection.is_in_any(cancellation.parts, id)
    and @collection.due_after(id, cancellation.date) is not none
}

spec fn Deposit.can_cancel(self, cancellation: Cancellation) -> Bool {
  @finds_papers_waiting(cancellation)
    and every id, _ in @handed_over { not @would_call_off(id, cancellation) }
}

// Whether a note calls off the requested folders in its parts that are released after its day, and
// shows the rest of them as released.
spec fn Deposit.has_right_folders(self, note: CreditNote) -> Bool {
  every id: Text {
    if @collection.withdrawn.get(id) is some(gone)
        and @collection.is_in_any(note.cancellation.parts, id) {
      if gone.released > note.cancellation.date {
        note.called_off.get(id) == gone.requested and not note.released.has(id)
      } else {
        note.released.get(id) == gone.released and not note.called_off.has(id)
      }
    } else {
      not note.called_off.has(id) and not note.released.has(id)
    }
  }
}

// Whether `checks` is on each grant that stands repaid and covers a called-off folder, and no
// other, and reports truly on the departures that are left.
spec fn Deposit.is_rechecked_by(
  self,
  checks: Map<Text, RepaymentCheck>,
  called_off: Map<Text, Date>,
  left: Map<Text, Departure>,
) -> Bool {
  every id, pledge in @pledges {
    if @repaid.has(id) and any item in pledge.folders { called_off.has(item.folder) } {
      checks.get(id) is some(check) and pledge.is_rechecked_by(check, left)
    } else {
      not checks.has(id)
    }
  }
}

// Returns the credit note that `cancel` would issue.
pub fn Deposit.preview(self, cancellation: Cancellation) -> CreditNote fails Refusal {
  claim succeeds == @can_cancel(cancellation)

  claim if succeeds {
    every id, _ in result.called_off { not @handed_over.has(id) }
  }

  // A handover is only the reason if there's no other.
  claim if fails :handed_over(id, date) {
    @finds_papers_waiting(cancellation)
      and @would_call_off(id, cancellation)
      and @handed_over.get(id) == date
  }

  claim if fails Refusal(refusal) { @collection.bears_out(refusal) }
  claim if succeeds {
    result.cancellation == cancellation and @has_right_folders(result)
  }

  claim if succeeds {
    are_refunds(result.credits, result.called_off, @collection.withdrawn, @bills)
  }

  claim if succeeds { result.adds_up() }
  claim if succeeds { result.balance.units == @balance.units - result.total.units }

  claim if succeeds {
    every left: Map<Text, Departure> {
      if is_left_by(left, @collection.withdrawn, result.called_off) {
        @is_rechecked_by(result.grants, result.called_off, left)
      }
    }
  }

  claim if succeeds {
    every id, check in result.grants {
      @repaid.has(id) and is_credited_whole_or_not(@pledges, id, check)
    }
  }

  var called_off = Map<Text, Date>(), released = Map<Text, Date>()
  for id, gone in @collection.requested_in(cancellation.parts, cancellation.date) {
    if cancellation.date < gone.released {
      if @handed_over.get(id) is some(date) { fail Refusal.handed_over(id, date) }
      called_off[id] = gone.requested
    } else {
      released[id] = gone.released
    }
  }

  credits = refunds(called_off, @collection.withdrawn, @bills, @costs)
  grants = @check_repayments(called_off)
  total = credits.values().sum(lines => lines.sum(charge => charge.amount))
    + grants.values().sum(check => check.amount)
  balance = @balance - total
  CreditNote { cancellation, called_off, released, credits, grants, total, balance }
}

fn Deposit.check_repayments(self, called_off: Map<Text, Date>) -> Map<Text, RepaymentCheck> {
  claim every left: Map<Text, Departure> {
    if is_left_by(left, @collection.withdrawn, called_off) {
      @is_rechecked_by(result, called_off, left)
    }
  }

  claim every id, check in result {
    @repaid.has(id) and is_credited_whole_or_not(@pledges, id, check)
  }

  var checks = Map<Text, RepaymentCheck>()
  if @repaid.is_empty() { return checks }

  plan = @plan_call_off(called_off)
  prove every left: Map<Text, Departure> {
    every id, pledge in @pledges {
      if is_left_by(left, @collection.withdrawn, called_off) {
        pledge.is_tallied_by(@planned_tally(plan, id), left)
      }
    }
  } by {
    at = @pledges.position(id) else 0
    prove identical(@pledges.values()[at], @pledges[id])
    prove if is_left_by(left, @collection.withdrawn, called_off) {
      is_moved(left, @collection.withdrawn, plan.moves)
    }
  }

  for id, pledge in @pledges {
    invariant every key, item in @pledges {
      checks.has(key)
        == (not _rest.has(key)
          and @repaid.has(key)
          and any each in item.folders { called_off.has(each.folder) })
    }

    invariant every key, check in checks {
      @repaid.has(key) and is_credited_whole_or_not(@pledges, key, check)
    }

    invariant every left: Map<Text, Departure> {
      if is_left_by(left, @collection.withdrawn, called_off) {
        every key, check in checks {
          @pledges.get(key) is some(item) and item.is_rechecked_by(check, left)
        }
      }
    }

    if @repaid.has(id) and pledge.covers_any(called_off) {
      checks[id] = pledge.check_repayment(@tally_under(plan, id))
    }
  }

  checks
}

// Whether this has `before`'s departures and repayments, apart from those that a note calls off or
// credits.
spec fn Deposit.follows_note(self, before: Deposit, note: CreditNote) -> Bool {
  is_left_by(@collection.withdrawn, before.collection.withdrawn, note.called_off)
    and every id: Text {
      @repaid.has(id) == (before.repaid.has(id) and not note.credits_grant(id))
    }
}

// Calls off the folders that haven't been released by the day of the cancellation, and issues the
// credit note. They're on deposit again from now on, or are gifts if they've been given meanwhile.
pub fn Deposit.cancel(edit self, cancellation: Cancellation) -> CreditNote fails Refusal {
  claim succeeds == (old self).can_cancel(cancellation)
  claim if succeeds { identical(@notes, old @notes + [result]) }
  claim if succeeds { @issued == old @issued + [Issued.note((old @notes).size)] }
  claim if succeeds { identical(result, (old self).preview(cancellation)) }

  // Nothing is called off that was recorded as handed over, whatever the dates.
  claim if succeeds {
    every handover in @handovers {
      every id, _ in result.called_off { not handover.took(id, old @collection) }
    }
  }

  // The folders that are called off are no longer requested, and the others' release dates stand.
  claim if succeeds { @follows_note(old self, result) }

  // Those that have been given become gifts, and no other folder does.
  claim if succeeds
      and (every id, _ in result.called_off { not @collection.barred_by_gift.has(id) }) {
    identical(@collection.gifts, old @collection.gifts)
  }

  claim if succeeds {
    every id: Text {
      @collection.gifts.has(id)
        == ((old @collection.gifts).has(id)
          or (result.called_off.has(id) and @collection.barred_by_gift.has(id)))
    }
  }

  claim if succeeds {
    are_refunds(result.credits, result.called_off, old @collection.withdrawn, @bills)
  }

  claim if succeeds {
    (old self).is_rechecked_by(result.grants, result.called_off, @collection.withdrawn)
  }

  claim if succeeds { result.adds_up() }

  note = @preview(cancellation)
  @plan_call_off(note.called_off).carry_out(edit @collection, edit @tallies)
  drop_repayments(edit @repaid, note)
  @requests.rewind(@collection.withdrawn)
  @balance = note.balance
  @issued.push(:note(@notes.size))
  @notes.push(note)
  proof a_note_keeps_the_record(old self, note, @collection.withdrawn, @repaid)
  note
}

fn Deposit.plan_call_off(self, called_off: Map<Text, Date>) -> Plan {
  @plan(moves_of(called_off, _ => none))
}

fn drop_repayments(edit repaid: Set<Text>, note: CreditNote) {
  claim every id: Text {
    repaid.has(id) == ((old repaid).has(id) and not note.credits_grant(id))
  }

  for id, check in note.grants {
    if check.is_credited { _ = repaid.swap_remove(id) }
  }
}
