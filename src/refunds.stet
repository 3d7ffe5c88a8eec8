// What the bills charged for work on folders that are called off.
import time { Date }
import ./bill { Bill, Charge, lines_for, lines_to }
import ./collection { Departure }
import ./costs { Cost }
import ./ledger { are_refunds, standing_lines }

// Returns each folder's lines from its own bill, in the order that one bill would have had them.
pub fn refunds(
  called_off: Map<Text, Date>,
  withdrawn: Map<Text, Departure>,
  bills: [Bill],
  costs: Map<Text, Cost>,
) -> Map<Text, List<Charge>> {
  claim are_refunds(result, called_off, withdrawn, bills)

  gathered = gather(called_off, withdrawn, bills)
  work_ids = gathered.keys().sorted_by(id => costs.position(id) else panic("only work is charged"))
  var ordered = Map<Text, List<Charge>>()
  for at, work_id in work_ids {
    invariant every id: Text { ordered.has(id) == work_ids[..at].has(id) }
    invariant every id, lines in ordered { is_permutation(lines, lines_for(gathered, id)) }

    ordered[work_id] = in_shelf_order(gathered[work_id], costs[work_id])
  }

  prove every work_id: Text {
    is_permutation(lines_for(ordered, work_id), lines_for(gathered, work_id))
  }

  prove every work_id: Text {
    every id: Text {
      is_permutation(
        lines_to(lines_for(ordered, work_id), id),
        lines_to(lines_for(gathered, work_id), id),
      )
    }
  }

  ordered
}

// Reads each of the folders' bills once, however many of them it has.
fn gather(
  called_off: Map<Text, Date>,
  withdrawn: Map<Text, Departure>,
  bills: [Bill],
) -> Map<Text, List<Charge>> {
  claim every work_id: Text {
    every id: Text {
      lines_to(lines_for(result, work_id), id)
        == if called_off.has(id) { standing_lines(bills, withdrawn, work_id, id) } else { [] }
    }
  }

  var positions = Set<Size>()
  for id, _ in called_off { positions.add(withdrawn[id].bill) }
  prove every id, _ in called_off { withdrawn.get(id) is some(gone) and positions.has(gone.bill) }

  var gathered = Map<Text, List<Charge>>()
  for position in positions {
    invariant every work_id: Text {
      every id: Text {
        lines_to(lines_for(gathered, work_id), id)
          == if called_off.has(id)
              and withdrawn.get(id) is some(gone)
              and not _rest.has(gone.bill) {
                standing_lines(bills, withdrawn, work_id, id)
              } else {
                []
              }
      }
    }

    // A folder that has been requested again has lines on an earlier bill too.
    add_lines(edit gathered, bills[position].charges, id => {
      called_off.has(id) and withdrawn.get(id) is some(gone) and gone.bill == position
    })
  }

  gathered
}

fn add_lines(
  edit gathered: Map<Text, List<Charge>>,
  charges: Map<Text, List<Charge>>,
  is_wanted: pure fn(Text) -> Bool,
) {
  claim every work_id: Text {
    every id: Text {
      lines_to(lines_for(gathered, work_id), id)
        == lines_to(lines_for(old gathered, work_id), id)
          + if is_wanted(id) { lines_to(lines_for(charges, work_id), id) } else { [] }
    }
  } by {
    wanted_lines(lines_for(old gathered, work_id), lines_for(charges, work_id), is_wanted, id)
  }

  for work_id, lines in charges {
    invariant every key: Text {
      lines_for(gathered, key)
        == lines_for(old gathered, key)
          + if _rest.has(key) {
            []
          } else {
            lines_for(charges, key).filter(line => is_wanted(line.folder))
          }
    }

    refunded = lines.filter(line => is_wanted(line.folder))
    if not refunded.is_empty() { gathered.get_or_insert(work_id, []).append(refunded) }
  }
}

proof fn wanted_lines(earlier: [Charge], lines: [Charge], is_wanted: fn(Text) -> Bool, id: Text) {
  claim lines_to(earlier + lines.filter(line => is_wanted(line.folder)), id)
    == lines_to(earlier, id) + if is_wanted(id) { lines_to(lines, id) } else { [] }
}

fn in_shelf_order(lines: [Charge], cost: Cost) -> List<Charge> {
  claim is_permutation(result, lines)

  if lines.size == 1 { return lines }

  // Work can have far more shares than a note has lines, so only the note's are indexed.
  wanted = Set.of(lines.map(line => line.folder))
  shelf = Set.of(cost.shares.filter(share => wanted.has(share.folder)).map(share => share.folder))
  lines.sorted_by(line => shelf.position(line.folder) else panic("only a share is charged"))
}
