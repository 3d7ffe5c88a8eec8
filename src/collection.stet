// The tree of series, boxes and folders, and who owns each folder.
import time { Date }
import ./amounts { Pages }
import ./bill { Release }
import ./refusal { Refusal }

pub type Id = Text where not it.is_empty(), "can't be empty"

// A series or a box.
pub data Container { id: Id, parent: Id, title: Text = "" }

// A deposit still belongs to the family. A gift belongs to the archive.
pub type Tenure = deposit | gift

pub data Folder {
  id: Id,
  parent: Id,
  title: Text = "",
  pages: Pages,
  received: Date,
  tenure: Tenure,
}

// A folder counts as withdrawn from the day of its request, even while it waits to be released.
pub data Departure { requested: Date, released: Date }

// What a request's parts hold: the folders that can go, and the gifts that have to stay.
pub data Selection { folders: List<Folder>, gifts: List<Text> }

type Level = collection | series | box | folder

table can_hold(outer: Level, inner: Level) -> Bool {
  :collection or :series | _       => true
  :box                   | :folder => true
  _                      | _       => false
}

// The collection itself, or a series, a box or a folder in it.
type Part { level: Level, children: List<Text> = [] }

pub type Collection {
  parts: Map<Text, Part>,
  pub readonly folders: Map<Text, Folder> = Map(),
  pub readonly gifts: Set<Text> = Set(),
  // The day on which each folder was first opened to the public.
  pub readonly opened: Map<Text, Date> = Map(),
  pub readonly withdrawn: Map<Text, Departure> = Map(),
  // This is kept so that no sum of pages can overflow.
  total_pages: Int = 0,
}
  claim every id, _ in @withdrawn { @parts.has(id) and not @gifts.has(id) }
  // A gift is a gift for good.
  claim every method {
    every id in old @gifts { @gifts.has(id) }
  }

// `id` names the whole collection, which is the parent of its outermost parts.
pub fn Collection.new(id: Id) -> Collection {
  Collection { parts: Map.of_pairs([(Text(id), Part { level: :collection })]) }
}

pub fn Collection.add_series(edit self, series: Container) {
  add_part(edit @parts, series.id, series.parent, :series)
}

pub fn Collection.add_box(edit self, box: Container) {
  add_part(edit @parts, box.id, box.parent, :box)
}

pub fn Collection.add_folder(edit self, folder: Folder) {
  claim if succeeds and folder.tenure is :gift { @gifts.has(folder.id) }

  total_pages = @total_pages.checked_add(folder.pages) else fail Refusal.too_many_pages
  add_part(edit @parts, folder.id, folder.parent, :folder)
  @total_pages = total_pages
  @folders[folder.id] = folder
  if folder.tenure is :gift { @gifts.add(folder.id) }
}

fn add_part(edit parts: Map<Text, Part>, id: Str, parent_id: Str, level: Level) {
  if parts.has(id) { fail Refusal.duplicate_id(id) }
  edit parent = parts.get(parent_id) else fail Refusal.unknown_part(parent_id)
  if not can_hold(parent.level, level) { fail Refusal.misplaced(id, parent_id) }

  parent.children.push(id)
  parts[id] = Part { level }
}

// Returns the folders at or below a part, in shelf order: each series and box is a run of its own.
pub fn Collection.folders_in(self, part_id: Str) -> List<Folder> {
  if not @parts.has(part_id) { fail Refusal.unknown_part(part_id) }

  var found = List<Folder>(), pending: List<Str> = [part_id]
  while pending.pop() is some(id) {
    if @folders.get(id) is some(folder) { found.push(folder) }
    part = @parts.get(id) else panic("every child is a part")
    for child in reverse part.children { pending.push(child) }
  }

  found
}

// Returns the folders that work or a grant of this date covers. There's always at least one.
pub fn Collection.held_on(self, part_id: Str, date: Date) -> List<Folder> {
  held = @folders_in(part_id).filter(folder => {
    folder.received <= date and not @was_withdrawn_before(folder.id, date)
  })

  if held.is_empty() { fail Refusal.nothing_held_on(part_id, date) }

  held
}

pub fn Collection.was_withdrawn_before(self, id: Str, date: Date) -> Bool {
  @withdrawn.get(id) is some(departure) and departure.requested < date
}

fn Collection.held_now(self, part_id: Str) -> List<Folder> {
  held = @folders_in(part_id).filter(folder => not @withdrawn.has(folder.id))
  if held.is_empty() { fail Refusal.nothing_held(part_id) }

  held
}

// Gives the archive every folder that it now holds in a part.
pub fn Collection.give(edit self, part_id: Str) {
  for folder in @held_now(part_id) { @gifts.add(folder.id) }
}

// Opens every folder that the archive now holds in a part. A folder's earliest opening counts.
pub fn Collection.open(edit self, part_id: Str, date: Date) {
  for folder in @held_now(part_id) {
    edit opened = @opened.get_or_insert(folder.id, date)
    if date < opened { opened = date }
  }
}

pub fn Collection.can_withdraw(self, id: Str) -> Bool {
  @parts.has(id) and not @gifts.has(id) and not @withdrawn.has(id)
}

// Finds the folders that a request takes, each once and in the order asked for. Every part that's
// named has to hold something that can go, so that a family is never left to think that it has
// asked for papers that won't come.
pub fn Collection.select(self, part_ids: [Text], requested: Date) -> Selection {
  claim if succeeds {
    every folder in result.folders { @can_withdraw(folder.id) }
  }

  if part_ids.is_empty() { fail Refusal.empty_request }

  var folders = Map<Text, Folder>(), gifts = Set<Text>()
  for part_id in part_ids {
    contents = @folders_in(part_id)
    given = contents.filter(folder => @gifts.has(folder.id))
    deposited = contents.filter(folder => @can_withdraw(folder.id))
    if deposited.is_empty() {
      fail if given.is_empty() {
        Refusal.nothing_held(part_id)
      } else {
        Refusal.given_outright(part_id)
      }
    }

    for folder in given { gifts.add(folder.id) }
    for folder in deposited {
      if requested < folder.received { fail Refusal.not_yet_received(folder.id, folder.received) }
      folders[folder.id] = folder
    }
  }

  Selection { folders: folders.values(), gifts: gifts.keys() }
}

pub fn Collection.mark_withdrawn(edit self, releases: Map<Text, Release>, requested: Date) {
  proved require every id, _ in releases { @can_withdraw(id) }

  claim every id: Text {
    @withdrawn.has(id) == ((old @withdrawn).has(id) or releases.has(id))
  }

  claim every id, departure in old @withdrawn { @withdrawn.get(id) == departure }
  claim every id, release in releases {
    @withdrawn.get(id) == Departure { requested, released: release.date }
  }

  claim identical(self, Collection { ..old self, withdrawn: @withdrawn })

  for id, release in releases {
    @withdrawn[id] = Departure { requested, released: release.date }
  }
}
