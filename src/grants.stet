// Grants, and whether the papers that remain still satisfy them.
import time { Date }
import ./amounts { Money, Pages, Percent, whole_percent }
import ./bill { GrantCheck, Outcome, Release }
import ./collection { Collection, Departure, Folder, Id }
import ./refusal { Refusal }

// Money that a funder gave on the condition that enough of a part stays at the archive.
pub data Grant {
  id: Id,
  // The series, box or folder that it was for, or the whole collection.
  part: Id,
  amount: Money,
  awarded: Date,
  // The condition no longer holds on this day.
  ends: Date,
  // How much of the part, in pages, has to stay until then.
  keep_percent: Percent,
} where awarded < ends, "a grant has to end after it's awarded"

pub data Covered { folder: Text, pages: Pages }

// A grant, and the folders that its part held when it was awarded.
pub type Pledge {
  pub readonly grant: Grant,
  pub readonly folders: List<Covered>,
  pub readonly unspent: Money,
}

pub fn Pledge.new(grant: Grant, folders: [Folder]) -> Pledge {
  claim every id: Text {
    result.folders.count(item => item.folder == id) == folders.count(folder => folder.id == id)
  }

  Pledge {
    grant,
    unspent: grant.amount,
    folders: folders.map(folder => Covered { folder: folder.id, pages: folder.pages }),
  }
}

// Whether this lists no folder twice, and has the pages that `folders` has for each.
pub spec fn Pledge.matches(self, folders: Map<Text, Folder>) -> Bool {
  @folders.all(item => folders.get(item.folder) is some(folder) and folder.pages == item.pages)
    and every id: Text { @folders.count(item => item.folder == id) <= 1 }
}

pub fn Pledge.spend(edit self, cost: Money) {
  if cost > @unspent { fail Refusal.grant_overspent(@grant.id) }
  @unspent -= cost
}

fn Grant.is_satisfied(self, kept_pages: Int, covered_pages: Int) -> Bool {
  i128(kept_pages) * whole_percent >= i128(covered_pages) * @keep_percent.units
}

// A request can be entered after a grant that's dated later. Its folders were never promised.
fn Pledge.covers(self, folder: Str, collection: Collection) -> Bool {
  not collection.was_withdrawn_before(folder, @grant.awarded)
}

fn Pledge.has_lost(self, folder: Str, collection: Collection) -> Bool {
  collection.withdrawn.get(folder) is some(departure) and departure.released < @grant.ends
}

fn Pledge.would_lose(self, folder: Str, releases: Map<Text, Release>) -> Bool {
  releases.get(folder) is some(release) and release.date < @grant.ends
}

fn Pledge.covered_pages(self, collection: Collection) -> Int {
  claim result == @promised(collection.withdrawn)

  @folders.sum(item => if @covers(item.folder, collection) { Int(item.pages) } else { 0 })
}

// Counts the covered pages that would stay until the grant ends.
fn Pledge.kept_pages(self, collection: Collection, releases: Map<Text, Release>) -> Int {
  claim result == @staying(releases, collection.withdrawn)

  @folders.sum(item => {
    stays = not @has_lost(item.folder, collection) and not @would_lose(item.folder, releases)
    if stays and @covers(item.folder, collection) { Int(item.pages) } else { 0 }
  })
}

// The rule, for claims. These call none of the functions above, so that a slip in one can't change
// the rule too.
pub spec fn Pledge.promised(self, withdrawn: Map<Text, Departure>) -> Int {
  @folders.sum(item => {
    if withdrawn.get(item.folder) is some(gone) and gone.requested < @grant.awarded {
      0
    } else {
      Int(item.pages)
    }
  })
}

pub spec fn Pledge.staying(
  self,
  releases: Map<Text, Release>,
  withdrawn: Map<Text, Departure>,
) -> Int {
  @folders.sum(item => @grant.pages_staying(item, releases, withdrawn))
}

spec fn Grant.pages_staying(
  self,
  item: Covered,
  releases: Map<Text, Release>,
  withdrawn: Map<Text, Departure>,
) -> Int {
  has_left = withdrawn.get(item.folder) is some(gone)
    and (gone.requested < @awarded or gone.released < @ends)
  leaves = releases.get(item.folder) is some(release) and release.date < @ends
  if has_left or leaves { 0 } else { Int(item.pages) }
}

pub spec fn Pledge.is_too_few(self, pages: Int, withdrawn: Map<Text, Departure>) -> Bool {
  pages * 10_000 < @promised(withdrawn) * @grant.keep_percent.units
}

// Whether `releases` takes any of the grant's papers before it ends, and leaves too few of them.
pub spec fn Pledge.is_breached_by(
  self,
  releases: Map<Text, Release>,
  withdrawn: Map<Text, Departure>,
) -> Bool {
  @is_too_few(@staying(releases, withdrawn), withdrawn) and any item in @folders {
    releases.get(item.folder) is some(release) and release.date < @grant.ends
  }
}

// Whether the funder would find too few pages on the grant's last day, going by the archive's own
// record of what has left.
pub spec fn Pledge.is_short(self, withdrawn: Map<Text, Departure>) -> Bool {
  opaque

  @is_too_few(@folders.sum(item => @grant.pages_on_shelf(item, withdrawn)), withdrawn)
}

spec fn Grant.pages_on_shelf(self, item: Covered, withdrawn: Map<Text, Departure>) -> Int {
  gone = withdrawn.get(item.folder) else return item.pages
  if gone.requested >= @awarded and gone.released >= @ends { Int(item.pages) } else { 0 }
}

// Whether the grant covers a folder, and would be left with too few pages if that one left too.
pub spec fn Pledge.needs(
  self,
  id: Text,
  releases: Map<Text, Release>,
  collection: Collection,
) -> Bool {
  @entries_for(id) > 0
    and @is_too_few(
      @staying(releases, collection.withdrawn) - collection.pages_of(id),
      collection.withdrawn,
    )
}

// Whether `check` tells the truth about how the grant stands after `releases`.
pub spec fn Pledge.is_reported_by(
  self,
  check: GrantCheck,
  releases: Map<Text, Release>,
  withdrawn: Map<Text, Departure>,
  ready: Date,
  was_repaid: Bool,
) -> Bool {
  is_binding = not was_repaid and ready < @grant.ends
  is_short = @is_too_few(check.kept_pages, withdrawn)
  check.covered_pages == @promised(withdrawn)
    and check.kept_pages == @staying(releases, withdrawn)
    and match check.outcome {
      :repaid_before => was_repaid
      :ended => not was_repaid and @grant.ends <= ready
      :satisfied => is_binding and not is_short
      :repaid => is_binding and @is_breached_by(releases, withdrawn)
      :already_short => is_binding and is_short and not @is_breached_by(releases, withdrawn)
    }
}

// Checks the grant against what would remain after `releases`, none of which is before `ready`.
pub fn Pledge.check(
  self,
  collection: Collection,
  releases: Map<Text, Release>,
  ready: Date,
  was_repaid: Bool,
) -> GrantCheck {
  proved require every _, release in releases { release.date >= ready }

  claim (result.outcome is :repaid)
    == (not was_repaid and @is_breached_by(releases, collection.withdrawn))
  claim @is_reported_by(result, releases, collection.withdrawn, ready, was_repaid)
  claim result.amount == if result.outcome is :repaid { @grant.amount } else { 0 }

  covered_pages = @covered_pages(collection)
  kept_pages = @kept_pages(collection, releases)
  outcome: Outcome = if was_repaid {
    :repaid_before
  } else if @grant.ends <= ready {
    :ended
  } else if @grant.is_satisfied(kept_pages, covered_pages) {
    :satisfied
  } else if @folders.any(item => @would_lose(item.folder, releases)) {
    :repaid
  } else {
    :already_short
  }

  amount: Money = if outcome is :repaid { @grant.amount } else { 0 }
  GrantCheck { covered_pages, kept_pages, outcome, amount }
}

// How a grant stands while folders are being given their dates.
type Standing { grant: Grant, covered_pages: Int, kept_pages: Int }

spec fn Standing.tracks(
  self,
  pledge: Pledge,
  releases: Map<Text, Release>,
  withdrawn: Map<Text, Departure>,
) -> Bool {
  @grant == pledge.grant
    and @covered_pages == pledge.promised(withdrawn)
    and @kept_pages == pledge.staying(releases, withdrawn)
}

spec fn Pledge.entries_for(self, id: Text) -> Int { @folders.count(item => item.folder == id) }

// Whether `positions` has the position of each pledge as often as that pledge lists a folder.
spec fn are_covering(positions: [Size], pledges: [Pledge], id: Text) -> Bool {
  positions.all(at => at < pledges.size) and every at, pledge in pledges {
    positions.count(each => each == at) == pledge.entries_for(id)
  }
}

// Whether a folder leaves when it's ready, or else on the day that a grant that needs it ends.
spec fn is_earliest(
  id: Text,
  release: Release,
  releases: Map<Text, Release>,
  pledges: [Pledge],
  collection: Collection,
  ready: Date,
) -> Bool {
  grant_id = release.waits_for else return release.date == ready
  release.date > ready and any pledge in pledges {
    pledge.grant.id == grant_id
      and pledge.grant.ends == release.date
      and pledge.needs(id, releases, collection)
  }
}

// Gives each folder in turn the earliest date, from `ready` on, that breaks none of the pledges.
pub fn earliest_releases(
  folders: [Folder],
  pledges: [Pledge],
  collection: Collection,
  ready: Date,
) -> Map<Text, Release> {
  proved require every id: Text { folders.count(folder => folder.id == id) <= 1 }
  proved require every folder in folders {
    collection.folders.get(folder.id) == folder and not collection.withdrawn.has(folder.id)
  }

  proved require every pledge in pledges { pledge.matches(collection.folders) }

  claim every id: Text { result.has(id) == folders.any(folder => folder.id == id) }
  claim every _, release in result { release.date >= ready }
  claim every pledge in pledges { not pledge.is_breached_by(result, collection.withdrawn) }
  claim every id, release in result { is_earliest(id, release, result, pledges, collection, ready) }

  var releases = Map<Text, Release>()
  var standings = pledges.map(pledge => Standing {
    grant: pledge.grant,
    covered_pages: pledge.covered_pages(collection),
    kept_pages: pledge.kept_pages(collection, releases),
  })

  covering = covering_pledges(folders, pledges)
  for done, folder in folders {
    invariant every id: Text {
      releases.has(id) == folders[..done].any(earlier => earlier.id == id)
    }

    invariant every _, release in releases { release.date >= ready }
    invariant standings.size == pledges.size
    invariant every id, release in releases {
      is_earliest(id, release, releases, pledges, collection, ready)
    }

    invariant every at, pledge in pledges {
      standings[at].tracks(pledge, releases, collection.withdrawn)
    }

    invariant every pledge in pledges { not pledge.is_breached_by(releases, collection.withdrawn) }

    prove folders.count(each => each.id == folder.id)
      == folders[..done].count(each => each.id == folder.id)
        + folders[done..].count(each => each.id == folder.id)
    prove not releases.has(folder.id)
    spec before = releases
    spec standings_before = standings
    positions = covering[folder.id]
    release = earliest_release(standings, positions, folder.pages, ready)
    prove every at in positions { pledges[at].entries_for(folder.id) > 0 } by {
      prove positions.count(each => each == at) > 0
    }

    prove is_earliest(folder.id, release, releases, pledges, collection, ready)
    deduct(edit standings, positions, folder.pages, release.date)
    releases[folder.id] = release
    prove every at, pledge in pledges {
      standings[at].tracks(pledge, releases, collection.withdrawn)
        and not pledge.is_breached_by(releases, collection.withdrawn)
    } by {
      one_more_release(pledge, folder, releases[folder.id], before, releases, collection)
      prove standings_before[at].tracks(pledge, before, collection.withdrawn)
      prove positions.count(each => each == at) == pledge.entries_for(folder.id)
      prove if pledge.entries_for(folder.id) > 0 {
        any each in positions { each == at }
      }
    }

    prove every pledge in pledges {
      pledge.staying(releases, collection.withdrawn) <= pledge.staying(before, collection.withdrawn)
        and (releases[folder.id].date < pledge.grant.ends
          or pledge.staying(releases, collection.withdrawn)
            == pledge.staying(before, collection.withdrawn))
    } by {
      one_more_release(pledge, folder, releases[folder.id], before, releases, collection)
    }
  }

  releases
}

// Returns the positions of the pledges that cover each folder.
fn covering_pledges(folders: [Folder], pledges: [Pledge]) -> Map<Text, List<Size>> {
  claim every folder in folders { result.has(folder.id) }
  claim every id, positions in result { are_covering(positions, pledges, id) }

  var covering = Map.of(folders, folder => (Text(folder.id), List<Size>()))
  for at, pledge in pledges {
    invariant every folder in folders { covering.has(folder.id) }
    invariant every id, positions in covering { are_covering(positions, pledges[..at], id) }

    spec before = covering
    for done, item in pledge.folders {
      invariant every id: Text { covering.has(id) == before.has(id) }
      invariant every _, positions in covering { positions.all(each => each <= at) }
      invariant every id, positions in covering {
        positions.count(each => each == at)
          == pledge.folders[..done].count(listed => listed.folder == id)
      }

      invariant every id, positions in covering {
        every other in 0..at {
          positions.count(each => each == other) == pledges[other].entries_for(id)
        }
      }

      if edit covering.get(item.folder) is some(positions) { positions.push(at) }
    }
  }

  covering
}

spec fn Standing.can_spare(self, pages: Int) -> Bool {
  (@kept_pages - pages) * 10_000 >= @covered_pages * @grant.keep_percent.units
}

spec fn is_forced(
  release: Release,
  standings: [Standing],
  positions: [Size],
  pages: Int,
  ready: Date,
) -> Bool {
  grant_id = release.waits_for else return release.date == ready
  release.date > ready and any at in positions {
    standings.get(at) is some(standing)
      and standing.grant.id == grant_id
      and standing.grant.ends == release.date
      and not standing.can_spare(pages)
  }
}

// A folder waits for the last to end of the grants that can't spare it.
fn earliest_release(
  standings: [Standing],
  positions: [Size],
  pages: Pages,
  ready: Date,
) -> Release {
  proved require every at in positions { at < standings.size }

  claim result.date >= ready
  claim is_forced(result, standings, positions, pages, ready)
  claim every at in positions {
    standings[at].grant.ends <= result.date or standings[at].can_spare(pages)
  }

  var release = Release { date: ready }
  for at in positions {
    Standing { grant, covered_pages, kept_pages } = standings[at]
    if release.date < grant.ends and not grant.is_satisfied(kept_pages - pages, covered_pages) {
      release = Release { date: grant.ends, waits_for: grant.id }
    }
  }

  release
}

// A folder that waits for one grant costs nothing to those that end no later.
fn deduct(edit standings: List<Standing>, positions: [Size], pages: Pages, released: Date) {
  claim standings.size == old standings.size
  claim every at, before in old standings {
    standings[at].grant == before.grant
      and standings[at].covered_pages == before.covered_pages
      and standings[at].kept_pages
        == before.kept_pages
          - if released < before.grant.ends {
            pages * positions.count(each => each == at)
          } else {
            0
          }
  }

  for done, at in positions {
    invariant every i, before in old standings {
      standings[i].grant == before.grant
        and standings[i].covered_pages == before.covered_pages
        and standings[i].kept_pages
          == before.kept_pages
            - if released < before.grant.ends {
              pages * positions[..done].count(each => each == i)
            } else {
              0
            }
    }

    if released < standings[at].grant.ends { standings[at].kept_pages -= pages }
  }
}

// What releasing one more folder does to a grant.
proof fn one_more_release(
  pledge: Pledge,
  folder: Folder,
  release: Release,
  before: Map<Text, Release>,
  after: Map<Text, Release>,
  collection: Collection,
) {
  require pledge.matches(collection.folders), collection.folders.get(folder.id) == folder
  require not collection.withdrawn.has(folder.id), not before.has(folder.id)
  require after.get(folder.id) == release
  require every id: Text { id == folder.id or after.get(id) == before.get(id) }

  spec is_lost = release.date < pledge.grant.ends and pledge.entries_for(folder.id) > 0

  claim 0 <= pledge.entries_for(folder.id) <= 1
  claim pledge.staying(after, collection.withdrawn)
    == pledge.staying(before, collection.withdrawn) - if is_lost { Int(folder.pages) } else { 0 }
  claim is_lost
    or pledge.is_breached_by(after, collection.withdrawn)
      == pledge.is_breached_by(before, collection.withdrawn)

  staying_drops(pledge.grant, pledge.folders, folder, release, before, after, collection.withdrawn)
}

proof fn staying_drops(
  grant: Grant,
  items: [Covered],
  folder: Folder,
  release: Release,
  before: Map<Text, Release>,
  after: Map<Text, Release>,
  withdrawn: Map<Text, Departure>,
) {
  require every item in items { item.folder != folder.id or item.pages == folder.pages }
  require not withdrawn.has(folder.id), not before.has(folder.id)
  require after.get(folder.id) == release
  require every id: Text { id == folder.id or after.get(id) == before.get(id) }

  claim items.sum(item => grant.pages_staying(item, after, withdrawn))
    == items.sum(item => grant.pages_staying(item, before, withdrawn))
      - if release.date < grant.ends {
        folder.pages * items.count(item => item.folder == folder.id)
      } else {
        0
      }

  if items.size > 0 {
    staying_drops(grant, items[..items.size - 1], folder, release, before, after, withdrawn)
  }
}

// A request that's dated before the award can't make a grant short, because requests come in order:
// everything that has left so far was never promised.
pub proof fn only_a_breach_leaves_a_grant_short(
  pledge: Pledge,
  releases: Map<Text, Release>,
  requested: Date,
  before: Map<Text, Departure>,
  after: Map<Text, Departure>,
) {
  require every id, gone in before { gone.requested <= requested and not releases.has(id) }
  require every id: Text {
    if releases.get(id) is some(release) {
      after.get(id) == Departure { requested, released: release.date }
    } else {
      after.get(id) == before.get(id)
    }
  }

  spec grant = pledge.grant
  spec on_shelf = pledge.folders.sum(item => grant.pages_on_shelf(item, after))

  claim if pledge.is_short(after) and not pledge.is_short(before) {
    grant.awarded <= requested and pledge.is_breached_by(releases, before)
  }

  if requested < grant.awarded {
    prove on_shelf == pledge.promised(after)
    prove on_shelf >= 0
  } else {
    prove pledge.promised(after) == pledge.promised(before)
    prove on_shelf == pledge.staying(releases, before)
    if every item in pledge.folders {
      not (releases.get(item.folder) is some(release) and release.date < grant.ends)
    } {
      prove on_shelf == pledge.folders.sum(item => grant.pages_on_shelf(item, before))
    }
  }
}
