// Running counts of each grant's pages. Bills, notes, handovers and release dates all go by these,
// and `Pledge.tally_of` is the one place that says how a folder counts. To see how a grant would
// stand after some moves, make a `Plan` of them.
part of grants

// The pages that a grant covers, those of them that stay until it ends, and those that don't and
// are on a bill that was issued after it was recorded.
pub data Tally { covered: Int = 0, kept: Int = 0, taken: Int = 0 }

// Grants go by their positions among the deposit's. `grants_on` is by folder.
pub type Tallies { by_grant: List<Tally> = [], grants_on: Map<Text, List<Size>> = Map() }

// Some moves that haven't been made yet, and the tally that each grant on their folders would have.
pub type Plan { pub readonly moves: Moves, pub readonly changed: Map<Size, Tally> }

// What one folder adds to a grant's tally.
fn Pledge.tally_of(self, pages: Pages, departure: Departure?) -> Tally {
  gone = departure else return Tally { covered: pages, kept: pages }

  // A request can be entered after a grant that's dated later. Its folders were never promised.
  if gone.requested < @grant.awarded { return Tally {} }
  if gone.released >= @grant.ends { return Tally { covered: pages, kept: pages } }

  Tally { covered: pages, taken: if gone.bill >= @bills_before { Int(pages) } else { 0 } }
}

fn Tally.changed(self, less: Tally, more: Tally) -> Tally {
  Tally {
    covered: @covered - less.covered + more.covered,
    kept: @kept - less.kept + more.kept,
    taken: @taken - less.taken + more.taken,
  }
}

spec fn Tally.is_changed(self, before: Tally, less: Tally, more: Tally) -> Bool {
  @covered == before.covered - less.covered + more.covered
    and @kept == before.kept - less.kept + more.kept
    and @taken == before.taken - less.taken + more.taken
}

spec fn Pledge.adds_up_to(self, tally: Tally, departure_of: fn(Text) -> Departure?) -> Bool {
  tally.covered == @folders.sum(item => @tally_of(item.pages, departure_of(item.folder)).covered)
    and tally.kept == @folders.sum(item => @tally_of(item.pages, departure_of(item.folder)).kept)
    and tally.taken == @folders.sum(item => @tally_of(item.pages, departure_of(item.folder)).taken)
}

internal spec fn Pledge.is_tallied_by(self, tally: Tally, withdrawn: Map<Text, Departure>) -> Bool {
  opaque

  @adds_up_to(tally, id => withdrawn.get(id))
}

// Whether `tally` is right once some moves have been made.
internal spec fn Pledge.is_tallied_after(
  self,
  tally: Tally,
  moves: Moves,
  withdrawn: Map<Text, Departure>,
) -> Bool {
  opaque

  @adds_up_to(tally, id => departure_after(withdrawn, moves, moves.size, id))
}

// Whether `tally` has the pages that a bill with these releases has to show.
internal spec fn Pledge.is_tallied_with(
  self,
  tally: Tally,
  releases: Map<Text, Release>,
  withdrawn: Map<Text, Departure>,
) -> Bool {
  tally.covered == @promised(withdrawn) and tally.kept == @staying(releases, withdrawn)
}

pub proof fn a_plan_tallies_a_bill(
  pledge: Pledge,
  tally: Tally,
  moves: Moves,
  releases: Map<Text, Release>,
  withdrawn: Map<Text, Departure>,
) {
  require pledge.is_tallied_after(tally, moves, withdrawn)
  require every id: Text { moves.has(id) == releases.has(id) }
  require every id, release in releases {
    not withdrawn.has(id)
      and moves[id] is some(gone)
      and gone.requested >= pledge.grant.awarded
      and gone.released == release.date
  }

  claim pledge.is_tallied_with(tally, releases, withdrawn)

  prove every id: Text {
    departure_after(withdrawn, moves, moves.size, id)
      == if releases.has(id) { moves[id] } else { withdrawn.get(id) }
  }
}

internal fn Pledge.is_broken_by(self, tally: Tally) -> Bool {
  claim every withdrawn: Map<Text, Departure> {
    if @is_tallied_by(tally, withdrawn) { result == @is_broken(withdrawn) }
  } by {
    a_tally_follows_the_rule(self, tally, withdrawn)
  }

  tally.taken > 0 and not @grant.is_satisfied(tally.kept, tally.covered)
}

proof fn a_tally_follows_the_rule(pledge: Pledge, tally: Tally, withdrawn: Map<Text, Departure>) {
  require pledge.is_tallied_by(tally, withdrawn)

  claim tally.covered == pledge.promised(withdrawn) and tally.kept == pledge.on_shelf(withdrawn)
  claim (tally.taken > 0) == any item in pledge.folders {
    withdrawn.get(item.folder) is some(gone)
      and pledge.grant.loses(gone)
      and gone.bill >= pledge.bills_before
  }
}

// Whether `positions` has the position of each pledge as often as that pledge lists a folder.
spec fn are_covering(positions: [Size], pledges: [Pledge], id: Text) -> Bool {
  positions.all(at => at < pledges.size) and every at, pledge in pledges {
    positions.count(each => each == at) == pledge.entries_for(id)
  }
}

spec fn Tallies.indexes(self, pledges: [Pledge]) -> Bool {
  opaque

  every id: Text { are_covering(@positions(id), pledges, id) }
}

pub spec fn Tallies.are_for(self, pledges: [Pledge], withdrawn: Map<Text, Departure>) -> Bool {
  opaque

  @indexes(pledges)
    and @by_grant.size == pledges.size
    and every at, pledge in pledges { pledge.is_tallied_by(@by_grant[at], withdrawn) }
}

// Whether these would be right with the `changed` tallies in place of their own.
pub spec fn Tallies.would_be_for(
  self,
  changed: Map<Size, Tally>,
  pledges: [Pledge],
  withdrawn: Map<Text, Departure>,
) -> Bool {
  @indexes(pledges)
    and @by_grant.size == pledges.size
    and every at, pledge in pledges { pledge.is_tallied_by(@latest(changed, at), withdrawn) }
}

pub spec fn Tallies.latest(self, changed: Map<Size, Tally>, at: Size) -> Tally {
  changed.get(at) else (@by_grant.get(at) else Tally {})
}

// Returns a grant's tally, or the one that it's about to have if that's among the `changed`.
pub fn Tallies.get(self, changed: Map<Size, Tally>, at: Size) -> Tally {
  claim result == @latest(changed, at)

  changed.get(at) else @by_grant[at]
}

pub fn Tallies.new() -> Tallies {
  claim every withdrawn: Map<Text, Departure> { result.are_for([], withdrawn) }

  Tallies {}
}

pub fn Tallies.add_grant(edit self, pledge: Pledge, withdrawn: Map<Text, Departure>) {
  claim every pledges: List<Pledge> {
    if (old self).are_for(pledges, withdrawn) { @are_for(pledges + [pledge], withdrawn) }
  }

  position = @by_grant.size
  var tally = Tally {}
  for done, item in pledge.folders {
    invariant tally.covered == pledge.folders[..done].sum(
      each => pledge.tally_of(each.pages, withdrawn.get(each.folder)).covered
    )
    invariant tally.kept == pledge.folders[..done].sum(
      each => pledge.tally_of(each.pages, withdrawn.get(each.folder)).kept
    )
    invariant tally.taken == pledge.folders[..done].sum(
      each => pledge.tally_of(each.pages, withdrawn.get(each.folder)).taken
    )
    invariant every id: Text {
      every at: Int {
        @positions(id).count(each => each == at)
          == (old self).positions(id).count(each => each == at)
            + if at == position {
              pledge.folders[..done].count(each => each.folder == id)
            } else {
              0
            }
      }
    }

    invariant every id: Text {
      if (old self).positions(id).all(at => at <= position) {
        @positions(id).all(at => at <= position)
      }
    }

    tally = tally.changed(Tally {}, pledge.tally_of(item.pages, withdrawn.get(item.folder)))
    @grants_on.get_or_insert(item.folder, []).push(position)
  }

  @by_grant.push(tally)
}

spec fn Tallies.positions(self, id: Text) -> [Size] { @grants_on.get(id) else [] }

// A folder's departure once the first `count` moves have been made.
spec fn departure_after(
  withdrawn: Map<Text, Departure>,
  moves: Moves,
  count: Int,
  id: Text,
) -> Departure? {
  if moves.position(id) is some(at) and at < count { moves[id] } else { withdrawn.get(id) }
}

// Works out what some moves would do to the grants.
pub fn Tallies.plan(
  self,
  take moves: Moves,
  pledges: Map<Text, Pledge>,
  collection: Collection,
) -> Plan {
  spec withdrawn = collection.withdrawn

  proved require @are_for(pledges.values(), withdrawn)
  proved require every pledge in pledges.values() { pledge.matches(collection.folders) }

  claim identical(result.moves, moves)
  claim every at, pledge in pledges.values() {
    pledge.is_tallied_after(@latest(result.changed, at), moves, withdrawn)
  }

  claim every after: Map<Text, Departure> {
    if is_moved(after, withdrawn, moves) { @would_be_for(result.changed, pledges.values(), after) }
  }

  var changed = Map<Size, Tally>()
  changed.reserve(min(moves.size, pledges.size))
  for done in 0..moves.size {
    invariant every at, pledge in pledges.values() {
      pledge.adds_up_to(@latest(changed, at), id => departure_after(withdrawn, moves, done, id))
    }

    id = moves.key_at(done)
    spec before = changed
    @move_folder(edit changed, id, moves.value_at(done), pledges, collection)
    prove every at, pledge in pledges.values() {
      pledge.adds_up_to(
        @latest(changed, at),
        key => departure_after(withdrawn, moves, done + 1, key),
      )
    } by {
      one_more_move(pledge, @latest(before, at), @latest(changed, at), moves, done, collection)
    }
  }

  Plan { moves, changed }
}

// Makes the moves. This is the one way in which a deposit's departures change, so that its tallies
// always change with them.
pub fn Plan.carry_out(self, edit collection: Collection, edit tallies: Tallies) {
  proved require collection.allows(@moves)

  collection.apply(@moves)
  tallies.update(@changed)
}

// Whether `now` is a grant's tally after a folder's move, if it `was` that before.
spec fn Pledge.follows_move(
  self,
  now: Tally,
  was: Tally,
  id: Text,
  departure: Departure?,
  collection: Collection,
) -> Bool {
  if @entries_for(id) > 0 and collection.folders.get(id) is some(folder) {
    now.is_changed(
      was,
      @tally_of(folder.pages, collection.withdrawn.get(id)),
      @tally_of(folder.pages, departure),
    )
  } else {
    now == was
  }
}

fn Tallies.move_folder(
  self,
  edit changed: Map<Size, Tally>,
  id: Text,
  departure: Departure?,
  pledges: Map<Text, Pledge>,
  collection: Collection,
) {
  proved require @indexes(pledges.values())
  proved require every pledge in pledges.values() { pledge.entries_for(id) <= 1 }

  claim every at, pledge in pledges.values() {
    pledge.follows_move(@latest(changed, at), @latest(old changed, at), id, departure, collection)
  }

  positions = @grants_on.get(id) else return
  pages = collection.folders[id].pages
  had = collection.withdrawn.get(id)
  for done, at in positions {
    invariant every i, pledge in pledges.values() {
      if positions[..done].count(each => each == i) > 0 {
        @latest(changed, i).is_changed(
          @latest(old changed, i),
          pledge.tally_of(pages, had),
          pledge.tally_of(pages, departure),
        )
      } else {
        @latest(changed, i) == @latest(old changed, i)
      }
    }

    pledge = pledges.value_at(at)
    edit tally = changed.get_or_insert(at, @by_grant[at])
    tally = tally.changed(pledge.tally_of(pages, had), pledge.tally_of(pages, departure))
  }
}

proof fn one_more_move(
  pledge: Pledge,
  was: Tally,
  now: Tally,
  moves: Moves,
  done: Size,
  collection: Collection,
) {
  spec withdrawn = collection.withdrawn

  require done < moves.size, pledge.matches(collection.folders)
  require pledge.adds_up_to(was, id => departure_after(withdrawn, moves, done, id))
  require pledge.follows_move(now, was, moves.key_at(done), moves.value_at(done), collection)

  claim pledge.adds_up_to(now, id => departure_after(withdrawn, moves, done + 1, id))

  moved = moves.key_at(done)
  prove every id: Text {
    departure_after(withdrawn, moves, done + 1, id)
      == if id == moved {
        moves.value_at(done)
      } else {
        departure_after(withdrawn, moves, done, id)
      }
  }

  if pledge.folders.find_where(item => item.folder == moved) is some(at) {
    prove every i, item in pledge.folders { (item.folder == moved) == (i == at) }
    sum_differs_at(
      pledge.folders,
      at,
      item => pledge.tally_of(
        item.pages,
        departure_after(withdrawn, moves, done, item.folder),
      ).covered,
      item => pledge.tally_of(
        item.pages,
        departure_after(withdrawn, moves, done + 1, item.folder),
      ).covered,
    )
    sum_differs_at(
      pledge.folders,
      at,
      item => pledge.tally_of(
        item.pages,
        departure_after(withdrawn, moves, done, item.folder),
      ).kept,
      item => pledge.tally_of(
        item.pages,
        departure_after(withdrawn, moves, done + 1, item.folder),
      ).kept,
    )
    sum_differs_at(
      pledge.folders,
      at,
      item => pledge.tally_of(
        item.pages,
        departure_after(withdrawn, moves, done, item.folder),
      ).taken,
      item => pledge.tally_of(
        item.pages,
        departure_after(withdrawn, moves, done + 1, item.folder),
      ).taken,
    )
  }
}

fn Tallies.update(edit self, changed: Map<Size, Tally>) {
  claim every pledges: List<Pledge> {
    every withdrawn: Map<Text, Departure> {
      if (old self).would_be_for(changed, pledges, withdrawn) { @are_for(pledges, withdrawn) }
    }
  }

  for at, tally in changed {
    invariant every i, was in old @by_grant {
      @by_grant[i] == if _rest.has(i) { was } else { (old self).latest(changed, i) }
    }

    @by_grant[at] = tally
  }
}

pub proof fn spending_leaves_the_tallies(
  tallies: Tallies,
  before: [Pledge],
  after: [Pledge],
  withdrawn: Map<Text, Departure>,
) {
  require tallies.are_for(before, withdrawn), after.size == before.size
  require every at, pledge in before {
    identical(after[at], Pledge { ..pledge, unspent: after[at].unspent })
  }

  claim tallies.are_for(after, withdrawn)
}

// A grant is only newly broken if its tally has changed, and then that says whether it is.
pub proof fn only_a_changed_tally_breaks_a_grant(
  tallies: Tallies,
  changed: Map<Size, Tally>,
  pledges: [Pledge],
  at: Size,
  was_repaid: Bool,
  before: Map<Text, Departure>,
  after: Map<Text, Departure>,
) {
  require tallies.are_for(pledges, before), tallies.would_be_for(changed, pledges, after)
  require at < pledges.size, pledges[at].is_settled(before, was_repaid)

  claim if changed.get(at) is some(tally) {
    pledges[at].is_tallied_by(tally, after)
  } else {
    pledges[at].is_broken(after) == was_repaid
  }

  if not changed.has(at) {
    a_tally_follows_the_rule(pledges[at], tallies.by_grant[at], before)
    a_tally_follows_the_rule(pledges[at], tallies.by_grant[at], after)
  }
}
