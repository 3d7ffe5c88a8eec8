// The tree of series, boxes and folders, and who owns each folder.
import time { Date }
import ./amounts { Pages }
import ./refusal { Refusal }
import ./tree { Tree }

pub type Id = Text where not it.is_empty(), "can't be empty"

// A series or a box.
pub data Container { id: Id, parent: Id, title: Text = "" }

// How a folder arrived: as a deposit, which still belonged to the family, or as a gift.
pub type Tenure = deposit | gift

pub data Folder {
  id: Id,
  parent: Id,
  title: Text = "",
  pages: Pages,
  received: Date,
  // This is only how it arrived, and stays `deposit` if it's given later. `Collection.gifts` says
  // whether the archive owns it now.
  tenure: Tenure,
}

// A folder counts as withdrawn from the day of its request, even while it waits to be released,
// unless the request is called off. `released` is the date on its bill, or that of an earlier
// handover. `bill` is the position of its bill among the deposit's.
pub data Departure { requested: Date, released: Date, bill: Size }

// A change to the departures. By folder, it has the new one, or none if the folder is called off.
pub type Moves = Map<Text, Departure?>

// What a request's parts hold: the folders that can go, and the gifts that have to stay.
pub data Selection { folders: List<Folder>, gifts: List<Text> }

pub type Collection {
  internal readonly tree: Tree,
  pub readonly folders: Map<Text, Folder> = Map(),
  // The folders that the archive owns, whether they arrived as gifts or were given later.
  pub readonly gifts: Set<Text> = Set(),
  // The folders that no request can take any more, because they were in a part when it was given.
  // One that was already requested then still leaves, and only joins `gifts` if it's called off.
  internal readonly barred_by_gift: Set<Text> = Set(),
  // The day on which each folder was first opened to the public. An opening that's recorded while a
  // folder is requested is here too, though only the folder's next bill can go by it.
  pub readonly opened: Map<Text, Date> = Map(),
  pub readonly withdrawn: Map<Text, Departure> = Map(),
  // This is kept so that no sum of pages can overflow.
  total_pages: Int = 0,
}
  claim every id, folder in @folders { folder.id == id and @tree.has(id) }
  claim every id in @gifts { @folders.has(id) }
  claim every id, _ in @withdrawn { @folders.has(id) and not @gifts.has(id) }
  // A folder that was in a part when it was given is never on deposit again.
  claim every id in @barred_by_gift { @gifts.has(id) or @withdrawn.has(id) }
  // A gift is a gift for good.
  claim every method {
    every id in old @gifts { @gifts.has(id) }
  }

// `id` names the whole collection, which is the parent of its outermost parts.
internal fn Collection.new(id: Id) -> Collection { Collection { tree: Tree.new(id) } }

internal fn Collection.add_series(edit self, series: Container) {
  @tree.add(series.id, series.parent, :series)
}

internal fn Collection.add_box(edit self, box: Container) { @tree.add(box.id, box.parent, :box) }

fn Collection.total_pages_with(self, folder: Folder) -> Int {
  @total_pages.checked_add(folder.pages) else fail Refusal.too_many_pages
}

// Fails if `add_folder` would.
internal fn Collection.check_fit(self, folder: Folder) {
  _ = @total_pages_with(folder)
  @tree.check_fit(folder.id, folder.parent, :folder)
}

internal fn Collection.add_folder(edit self, folder: Folder) {
  claim if succeeds and folder.tenure is :gift { @gifts.has(folder.id) }

  total_pages = @total_pages_with(folder)
  @tree.add(folder.id, folder.parent, :folder)
  @total_pages = total_pages
  @folders[folder.id] = folder
  if folder.tenure is :gift { @gifts.add(folder.id) }
}

// Whether `id` is a folder at or below a part.
internal spec fn Collection.has_folder_in(self, part_id: Text, id: Text) -> Bool {
  @folders.has(id) and @tree.holds(part_id, id)
}

// Whether `folders` has each folder that's wanted once, as it was recorded, and has no others.
internal spec fn Collection.lists(self, folders: [Folder], is_wanted: fn(Text) -> Bool) -> Bool {
  folders.all(folder => @folders.get(folder.id) == folder) and every id: Text {
    folders.count(folder => folder.id == id) == if is_wanted(id) { 1 } else { 0 }
  }
}

// Returns the folders at or below a part, in shelf order: each series and box is a run of its own.
internal fn Collection.folders_in(self, part_id: Str) -> List<Folder> {
  claim succeeds == @tree.has(part_id)
  claim if fails { fails :unknown_part(part_id) }
  claim if succeeds { @lists(result, id => @has_folder_in(part_id, id)) }

  ids = @tree.contents(part_id)
  var found = List<Folder>()
  for at, id in ids {
    invariant every folder in found { @folders.get(folder.id) == folder }
    invariant every other: Text {
      found.count(folder => folder.id == other)
        == if @folders.has(other) { ids[..at].count(each => each == other) } else { 0 }
    }

    if @folders.get(id) is some(folder) { found.push(folder) }
  }

  found
}

// Whether `id` is a folder in a part that had been received by a day, and not requested before it.
internal spec fn Collection.was_held_in(self, part_id: Text, id: Text, date: Date) -> Bool {
  @tree.holds(part_id, id)
    and @folders.get(id) is some(folder)
    and folder.received <= date
    and not (@withdrawn.get(id) is some(gone) and gone.requested < date)
}

internal spec fn Collection.pages_of(self, id: Text) -> Int {
  if @folders.get(id) is some(folder) { Int(folder.pages) } else { 0 }
}

// Returns the folders that work or a grant of this date covers. There's always at least one.
internal fn Collection.held_on(self, part_id: Str, date: Date) -> List<Folder> {
  claim succeeds == any id, _ in @folders { @was_held_in(part_id, id, date) }
  claim if fails Refusal(refusal) { @bears_out(refusal) }
  claim if succeeds { @lists(result, id => @was_held_in(part_id, id, date)) }

  var held = @folders_in(part_id)
  if held.all(folder => date < folder.received) { fail Refusal.nothing_held_on(part_id, date) }
  held.retain(folder => folder.received <= date and not @was_withdrawn_before(folder.id, date))
  if held.is_empty() { fail Refusal.already_requested_by(part_id, date) }

  held
}

internal fn Collection.was_withdrawn_before(self, id: Str, date: Date) -> Bool {
  @withdrawn.get(id) is some(departure) and departure.requested < date
}

// Whether `id` is a folder in a part, and no request stands for it.
internal spec fn Collection.is_unrequested_in(self, part_id: Text, id: Text) -> Bool {
  @has_folder_in(part_id, id) and not @withdrawn.has(id)
}

// Returns the folders that a gift or an opening of a part is for. They can't all have been
// requested.
fn Collection.folders_to_mark(self, part_id: Str) -> List<Folder> {
  claim succeeds == any id, _ in @folders { @is_unrequested_in(part_id, id) }
  claim if fails Refusal(refusal) { @bears_out(refusal) }
  claim if succeeds {
    every id: Text {
      result.any(folder => folder.id == id) == @has_folder_in(part_id, id)
    }
  }

  contents = @folders_in(part_id)
  if contents.all(folder => @withdrawn.has(folder.id)) {
    fail @why_nothing_is_on_deposit(part_id, contents)
  }

  contents
}

// `contents` is all of the part's folders, each of which has been requested or given.
fn Collection.why_nothing_is_on_deposit(self, part_id: Str, contents: [Folder]) -> Refusal {
  if contents.any(folder => @withdrawn.has(folder.id)) { return :already_requested(part_id) }
  if contents.is_empty() { :nothing_held(part_id) } else { :given_outright(part_id) }
}

// Gives the archive a part's folders. One that's requested becomes a gift only if it's called off.
internal fn Collection.give(edit self, part_id: Str) {
  contents = @folders_to_mark(part_id)
  for at, folder in contents {
    invariant every id: Text {
      @barred_by_gift.has(id)
        == ((old @barred_by_gift).has(id) or contents[..at].any(done => done.id == id))
    }

    invariant every id: Text {
      @gifts.has(id)
        == ((old @gifts).has(id)
          or (contents[..at].any(done => done.id == id) and not @withdrawn.has(id)))
    }

    @barred_by_gift.add(folder.id)
    if not @withdrawn.has(folder.id) { @gifts.add(folder.id) }
  }
}

pub spec fn earlier(first: Date?, second: Date) -> Date? {
  if first is some(date) and date <= second { first } else { second }
}

// Gives each folder a date, unless it has an earlier one.
pub fn keep_earliest(edit dates: Map<Text, Date>, ids: [Text], date: Date) {
  claim every id: Text {
    dates.get(id)
      == if ids.has(id) { earlier((old dates).get(id), date) } else { (old dates).get(id) }
  }

  for at, id in ids {
    invariant every key: Text {
      dates.get(key)
        == if ids[..at].has(key) {
          earlier((old dates).get(key), date)
        } else {
          (old dates).get(key)
        }
    }

    edit earliest = dates.get_or_insert(id, date)
    if date < earliest { earliest = date }
  }
}

// Opens a part's folders. A folder's earliest opening counts.
internal fn Collection.open(edit self, part_id: Str, date: Date) {
  keep_earliest(edit @opened, @folders_to_mark(part_id).map(folder => Text(folder.id)), date)
}

internal fn Collection.can_withdraw(self, id: Str) -> Bool {
  @folders.has(id) and not @gifts.has(id) and not @withdrawn.has(id)
}

// Whether `id` is in one of the parts.
internal spec fn Collection.is_in_any(self, part_ids: [Text], id: Text) -> Bool {
  any part_id in part_ids { @tree.holds(part_id, id) }
}

// Whether a folder is still the family's to take. This doesn't call `can_withdraw`, so that a slip
// there can't change the rule too.
internal spec fn Collection.is_on_deposit(self, id: Text) -> Bool {
  @folders.has(id) and not @gifts.has(id) and not @withdrawn.has(id)
}

// Whether what a refusal says of a part's folders is true. An archivist passes it on to the family.
internal spec fn Collection.bears_out(self, refusal: Refusal) -> Bool {
  match refusal {
    :already_requested(part_id) => (any id, _ in @withdrawn { @has_folder_in(part_id, id) })
      and every id, _ in @folders { not (@tree.holds(part_id, id) and @is_on_deposit(id)) }
    :given_outright(part_id) => (any id, _ in @folders { @tree.holds(part_id, id) })
      and every id, _ in @folders {
        if @tree.holds(part_id, id) { @gifts.has(id) }
      }
    :nothing_held(part_id) => every id, _ in @folders { not @tree.holds(part_id, id) }
    :nothing_held_on(part_id, date) => every id, folder in @folders {
      if @tree.holds(part_id, id) { date < folder.received }
    }
    :already_requested_by(part_id, date) => (any id, folder in @folders {
      @tree.holds(part_id, id) and folder.received <= date
    }) and every id, _ in @folders { not @was_held_in(part_id, id, date) }
    :already_released_by(part_id, date) =>
      (any id, _ in @withdrawn { @tree.holds(part_id, id) }) and not @can_call_off(part_id, date)
    :nothing_waiting(part_id) => every id, _ in @withdrawn { not @tree.holds(part_id, id) }
    :not_yet_requested(id, requested) => @withdrawn.get(id)?.requested == requested
    else => true
  }
}

// Whether a part has something that can go, and all of that had arrived by the day of the request.
internal spec fn Collection.can_request(self, part_id: Text, requested: Date) -> Bool {
  (any id, _ in @folders { @tree.holds(part_id, id) and @is_on_deposit(id) })
    and every id, folder in @folders {
      if @tree.holds(part_id, id) and @is_on_deposit(id) { folder.received <= requested }
    }
}

// Finds the folders that a request takes, each once and in the order asked for. Every part that's
// named has to hold something that can go, so that a family is never left to think that it has
// asked for papers that won't come.
internal fn Collection.select(self, part_ids: [Text], requested: Date) -> Selection {
  claim succeeds
    == (part_ids.size > 0 and every part_id in part_ids { @can_request(part_id, requested) })
  claim if fails Refusal(refusal) { @bears_out(refusal) }
  claim if succeeds {
    @lists(result.folders, id => @is_on_deposit(id) and @is_in_any(part_ids, id))
  }

  claim if succeeds {
    every id: Text {
      result.gifts.has(id) == (@gifts.has(id) and @is_in_any(part_ids, id))
    }
  }

  if part_ids.is_empty() { fail Refusal.empty_request }

  var folders = Map<Text, Folder>(), gifts = Set<Text>()
  for at, part_id in part_ids {
    invariant every done in part_ids[..at] { @can_request(done, requested) }
    invariant every id, folder in folders { @folders.get(id) == folder }
    invariant every id: Text {
      folders.has(id) == (@is_on_deposit(id) and @is_in_any(part_ids[..at], id))
    }

    invariant every id: Text {
      gifts.has(id) == (@gifts.has(id) and @is_in_any(part_ids[..at], id))
    }

    selection = @select_part(part_id, requested)
    gifts.extend(selection.gifts)
    add_by_id(edit folders, selection.folders)
    prove every id: Text {
      @is_in_any(part_ids[..at + 1], id)
        == (@is_in_any(part_ids[..at], id) or @tree.holds(part_id, id))
    }
  }

  proof each_is_listed_once(folders)
  Selection { folders: folders.values(), gifts: gifts.keys() }
}

fn add_by_id(edit by_id: Map<Text, Folder>, folders: [Folder]) {
  claim every id: Text {
    by_id.has(id) == ((old by_id).has(id) or folders.any(folder => folder.id == id))
  }

  claim every id, folder in by_id {
    (old by_id).get(id) == folder or (folder.id == id and folders.has(folder))
  }

  by_id.reserve(folders.size)
  for folder in folders { by_id[folder.id] = folder }
}

proof fn each_is_listed_once(by_id: Map<Text, Folder>) {
  require every id, folder in by_id { folder.id == id }

  claim every id: Text {
    by_id.values().count(folder => folder.id == id) == if by_id.has(id) { 1 } else { 0 }
  }
}

fn Collection.select_part(self, part_id: Text, requested: Date) -> Selection {
  claim succeeds == @can_request(part_id, requested)
  claim if fails Refusal(refusal) { @bears_out(refusal) }
  claim if succeeds {
    every folder in result.folders { @folders.get(folder.id) == folder }
  }

  claim if succeeds {
    every id: Text {
      result.folders.any(folder => folder.id == id)
        == (@is_on_deposit(id) and @tree.holds(part_id, id))
    }
  }

  claim if succeeds {
    every id: Text {
      result.gifts.has(id) == (@gifts.has(id) and @tree.holds(part_id, id))
    }
  }

  contents = @folders_in(part_id)
  prove every id: Text {
    contents.any(folder => folder.id == id) == @has_folder_in(part_id, id)
  }

  gifts = contents.filter(folder => @gifts.has(folder.id)).map(folder => Text(folder.id))
  if not contents.any(folder => @can_withdraw(folder.id)) {
    fail @why_nothing_is_on_deposit(part_id, contents)
  }

  var folders = contents
  folders.retain(folder => @can_withdraw(folder.id))
  prove every id: Text {
    folders.any(folder => folder.id == id) == (@is_on_deposit(id) and @tree.holds(part_id, id))
  }

  prove every folder in folders { @folders.get(folder.id) == folder }
  if folders.first_where(folder => requested < folder.received) is some(late) {
    fail Refusal.not_yet_received(late.id, late.received)
  }

  Selection { folders, gifts }
}

// Whether a part has a requested folder that's released after a day.
internal spec fn Collection.can_call_off(self, part_id: Text, date: Date) -> Bool {
  any id, gone in @withdrawn { @tree.holds(part_id, id) and gone.released > date }
}

// Finds the requested folders in a cancellation's parts, each once and in the order asked for.
// Every part that's named has to hold one that's released after `date`.
internal fn Collection.requested_in(self, part_ids: [Text], date: Date) -> Map<Text, Departure> {
  claim succeeds
    == (part_ids.size > 0 and every part_id in part_ids { @can_call_off(part_id, date) })
  claim if fails Refusal(refusal) { @bears_out(refusal) and refusal is not :handed_over(_, _) }
  claim if succeeds {
    every id: Text {
      result.get(id) == if @is_in_any(part_ids, id) { @withdrawn.get(id) } else { none }
    }
  }

  if part_ids.is_empty() { fail Refusal.empty_request }

  var requested = Map<Text, Departure>()
  for at, part_id in part_ids {
    invariant every done in part_ids[..at] { @can_call_off(done, date) }
    invariant every id: Text {
      requested.get(id) == if @is_in_any(part_ids[..at], id) { @withdrawn.get(id) } else { none }
    }

    contents = @folders_in(part_id)
    prove every id: Text {
      contents.any(folder => folder.id == id) == @has_folder_in(part_id, id)
    }

    if not contents.any(folder => @leaves_after(folder.id, date)) {
      fail @why_nothing_is_waiting(part_id, contents, date)
    }

    prove every id: Text {
      @is_in_any(part_ids[..at + 1], id)
        == (@is_in_any(part_ids[..at], id) or @tree.holds(part_id, id))
    }

    spec before = requested
    for done, folder in contents {
      invariant every id: Text {
        requested.get(id)
          == if contents[..done].any(each => each.id == id) {
            @withdrawn.get(id)
          } else {
            before.get(id)
          }
      }

      if @withdrawn.get(folder.id) is some(gone) { requested[folder.id] = gone }
    }
  }

  requested
}

fn Collection.leaves_after(self, id: Str, date: Date) -> Bool {
  @withdrawn.get(id) is some(departure) and date < departure.released
}

// `contents` is all of the part's folders, none of which is released after `date`.
fn Collection.why_nothing_is_waiting(
  self,
  part_id: Str,
  contents: [Folder],
  date: Date,
) -> Refusal {
  has_released = contents.any(folder => @withdrawn.has(folder.id))
  if has_released { :already_released_by(part_id, date) } else { :nothing_waiting(part_id) }
}

// Whether a part has requested folders, and all of them had been requested by a day.
internal spec fn Collection.was_requested_by(self, part_id: Text, date: Date) -> Bool {
  (any id, _ in @withdrawn { @tree.holds(part_id, id) }) and every id, gone in @withdrawn {
    if @tree.holds(part_id, id) { gone.requested <= date }
  }
}

// The folders that a handover is for, and the moves of those that it releases early.
pub data Collected { folders: List<Text>, moves: Moves }

// The departure of a folder that was still waiting on a day, if it's released then instead.
internal spec fn Collection.brought_forward(self, id: Text, date: Date) -> Departure? {
  if @withdrawn.get(id) is some(gone) and gone.released > date {
    Departure { ..gone, released: date }
  } else {
    none
  }
}

internal fn Collection.collected_from(self, part_id: Str, date: Date) -> Collected {
  claim succeeds == @was_requested_by(part_id, date)
  claim if fails Refusal(refusal) {
    @bears_out(refusal) and refusal is not :needed_by_grant(_, _, _)
  }

  claim if fails :not_yet_requested(id, requested) { @tree.holds(part_id, id) and date < requested }
  claim if succeeds {
    every id: Text {
      result.folders.has(id) == (@tree.holds(part_id, id) and @withdrawn.has(id))
    }
  }

  claim if succeeds {
    every id: Text {
      result.moves.has(id) == (@tree.holds(part_id, id) and @due_after(id, date) is not none)
    }
  }

  claim if succeeds {
    every id, departure in result.moves { departure == @brought_forward(id, date) }
  }

  contents = @tree.contents(part_id)
  prove every id: Text { contents.any(each => each == id) == @tree.holds(part_id, id) }

  var folders = List<Text>(), moves = Moves()
  for at, id in contents {
    invariant every key: Text {
      folders.has(key) == (contents[..at].any(done => done == key) and @withdrawn.has(key))
    }

    invariant every done in contents[..at] {
      if @withdrawn.get(done) is some(gone) { gone.requested <= date }
    }

    invariant every key: Text {
      moves.has(key)
        == (contents[..at].any(done => done == key) and @due_after(key, date) is not none)
    }

    invariant every key, departure in moves { departure == @brought_forward(key, date) }

    gone = @withdrawn.get(id) else continue
    if date < gone.requested { fail Refusal.not_yet_requested(id, gone.requested) }
    folders.push(id)
    if date < gone.released { moves[id] = Departure { ..gone, released: date } }
  }

  if folders.is_empty() { fail Refusal.nothing_waiting(part_id) }

  Collected { folders, moves }
}

internal spec fn Collection.due_after(self, id: Text, date: Date) -> Date? {
  if @withdrawn.get(id) is some(gone) and gone.released > date { gone.released } else { none }
}

// Whether `after` has the departures that `before` has, apart from those that are called off.
pub spec fn is_left_by(
  after: Map<Text, Departure>,
  before: Map<Text, Departure>,
  called_off: Map<Text, Date>,
) -> Bool {
  every id: Text {
    after.get(id) == if called_off.has(id) { none } else { before.get(id) }
  }
}

// Whether `after` has the departures that `before` has, though some may be released sooner, but not
// before their request.
pub spec fn is_brought_forward(after: Map<Text, Departure>, before: Map<Text, Departure>) -> Bool {
  every id: Text {
    if before.get(id) is some(gone) {
      after.get(id) is some(now)
        and now == Departure { ..gone, released: now.released }
        and (now.released == gone.released or gone.requested <= now.released < gone.released)
    } else {
      not after.has(id)
    }
  }
}

pub spec fn is_moved(
  after: Map<Text, Departure>,
  before: Map<Text, Departure>,
  moves: Moves,
) -> Bool {
  every id: Text {
    after.get(id) == if moves.has(id) { moves[id] } else { before.get(id) }
  }
}

pub fn moves_of<V>(folders: Map<Text, V>, departure: pure fn(V) -> Departure?) -> Moves {
  claim every id: Text { result.has(id) == folders.has(id) }
  claim every id, value in folders { result[id] == departure(value) }

  var moves = Moves()
  moves.reserve(folders.size)
  for id, value in folders { moves[id] = departure(value) }
  moves
}

// Whether every folder that has a departure in `moves` is still the family's.
internal spec fn Collection.allows(self, moves: Moves) -> Bool {
  every id, departure in moves {
    departure is none or (@folders.has(id) and not @gifts.has(id))
  }
}

// Changes the departures. A folder that's called off is as if it had never been requested: on
// deposit, unless it's been given since. A deposit calls this through `Plan.carry_out`.
internal fn Collection.apply(edit self, moves: Moves) {
  proved require @allows(moves)

  claim is_moved(@withdrawn, old @withdrawn, moves)
  claim every id: Text {
    @gifts.has(id)
      == ((old @gifts).has(id) or (moves.has(id) and moves[id] is none and @barred_by_gift.has(id)))
  }

  claim if (every id, departure in moves { departure is not none or not @barred_by_gift.has(id) }) {
    identical(@gifts, old @gifts)
  }

  claim identical(self, Collection { ..old self, withdrawn: @withdrawn, gifts: @gifts })

  for id, departure in moves {
    if departure is some(gone) {
      @withdrawn[id] = gone
    } else {
      _ = @withdrawn.swap_remove(id)
      if @barred_by_gift.has(id) { @gifts.add(id) }
    }
  }
}
