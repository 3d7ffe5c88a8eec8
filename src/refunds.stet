// What the bills charged for work on folders that are called off.
import time { Date }
import ./bill { Bill, Charge }
import ./collection { Departure }
import ./costs { Cost }

// Returns each folder's lines from its own bill, in the order that one bill would have had them.
pub fn refunds(
  called_off: Map<Text, Date>,
  withdrawn: Map<Text, Departure>,
  bills: [Bill],
  costs: Map<Text, Cost>,
) -> Map<Text, List<Charge>> {
  var gathered = Map<Text, List<Charge>>()
  for position in Set.of(called_off.map((id, _) => withdrawn[id].bill)) {
    for work_id, lines in bills[position].charges {
      // A folder that has been requested again has lines on an earlier bill too.
      refunded = lines.filter(
        line => called_off.has(line.folder) and withdrawn[line.folder].bill == position
      )
      if not refunded.is_empty() { gathered.get_or_insert(work_id, []).append(refunded) }
    }
  }

  var ordered = Map<Text, List<Charge>>()
  for work_id, cost in costs {
    if gathered.get(work_id) is some(lines) { ordered[work_id] = in_shelf_order(lines, cost) }
  }

  ordered
}

fn in_shelf_order(lines: [Charge], cost: Cost) -> List<Charge> {
  shelf = Set.of(cost.shares.map(share => share.folder))
  lines.sorted_by(line => shelf.position(line.folder) else panic("only a share is charged"))
}
