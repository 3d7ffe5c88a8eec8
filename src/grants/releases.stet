// The earliest day on which each folder can leave without breaking a grant.
part of grants

// Whether the grant had been awarded by the day of a request, and doesn't stand repaid.
spec fn Pledge.binds(self, requested: Date, repaid: Set<Text>) -> Bool {
  @grant.awarded <= requested and not repaid.has(@grant.id)
}

// Whether a folder leaves when it's ready, or else on the day that a grant that needs it ends.
spec fn is_earliest(
  id: Text,
  release: Release,
  releases: Map<Text, Release>,
  pledges: [Pledge],
  repaid: Set<Text>,
  collection: Collection,
  soonest: Departure,
) -> Bool {
  grant_id = release.waits_for else return release.date == soonest.released
  release.date > soonest.released and any pledge in pledges {
    pledge.binds(soonest.requested, repaid)
      and pledge.grant.id == grant_id
      and pledge.grant.ends == release.date
      and pledge.needs(id, releases, collection)
  }
}

// Gives each folder in turn the earliest date that breaks none of the grants that bind the request.
// `soonest` is the departure of a folder that waits for none.
pub fn Tallies.earliest_releases(
  self,
  folders: [Folder],
  soonest: Departure,
  pledges: Map<Text, Pledge>,
  repaid: Set<Text>,
  collection: Collection,
) -> Map<Text, Release> {
  spec withdrawn = collection.withdrawn
  spec ready = soonest.released

  proved require @are_for(pledges.values(), withdrawn)
  proved require every id: Text { folders.count(folder => folder.id == id) <= 1 }
  proved require every folder in folders {
    collection.folders.get(folder.id) == folder and not withdrawn.has(folder.id)
  }

  proved require every pledge in pledges.values() { pledge.matches(collection.folders) }

  claim every id: Text { result.has(id) == folders.any(folder => folder.id == id) }
  claim every _, release in result { release.date >= ready }
  claim every pledge in pledges.values() {
    if pledge.binds(soonest.requested, repaid) { not pledge.is_breached_by(result, withdrawn) }
  }

  claim every id, release in result {
    is_earliest(id, release, result, pledges.values(), repaid, collection, soonest)
  }

  var releases = Map<Text, Release>(), changed = Map<Size, Tally>()
  releases.reserve(folders.size)
  prove every at, pledge in pledges.values() {
    pledge.is_tallied_with(@latest(changed, at), releases, withdrawn)
  } by {
    a_tally_follows_the_rule(pledge, @by_grant[at], withdrawn)
  }

  for done, folder in folders {
    invariant every id: Text {
      releases.has(id) == folders[..done].any(earlier => earlier.id == id)
    }

    invariant every _, release in releases { release.date >= ready }
    invariant every id, release in releases {
      is_earliest(id, release, releases, pledges.values(), repaid, collection, soonest)
    }

    invariant every at, pledge in pledges.values() {
      if pledge.binds(soonest.requested, repaid) {
        pledge.is_tallied_with(@latest(changed, at), releases, withdrawn)
          and not pledge.is_breached_by(releases, withdrawn)
      }
    }

    prove folders.count(each => each.id == folder.id)
      == folders[..done].count(each => each.id == folder.id)
        + folders[done..].count(each => each.id == folder.id)
    prove not releases.has(folder.id)
    spec before = releases
    spec changed_before = changed
    release = @earliest_release(changed, folder, soonest, pledges, repaid)
    prove is_earliest(folder.id, release, releases, pledges.values(), repaid, collection, soonest)
    departure = Departure { ..soonest, released: release.date }
    @move_folder(edit changed, folder.id, departure, pledges, collection)
    releases[folder.id] = release
    prove every at, pledge in pledges.values() {
      if pledge.binds(soonest.requested, repaid) {
        pledge.is_tallied_with(@latest(changed, at), releases, withdrawn)
          and not pledge.is_breached_by(releases, withdrawn)
      }
    } by {
      one_more_release(pledge, folder, releases[folder.id], before, releases, collection)
      prove pledge.follows_move(
        @latest(changed, at),
        @latest(changed_before, at),
        folder.id,
        departure,
        collection,
      )
    }

    prove every pledge in pledges.values() {
      pledge.staying(releases, withdrawn) <= pledge.staying(before, withdrawn)
        and (releases[folder.id].date < pledge.grant.ends
          or pledge.staying(releases, withdrawn) == pledge.staying(before, withdrawn))
    } by {
      one_more_release(pledge, folder, releases[folder.id], before, releases, collection)
    }
  }

  releases
}

spec fn Pledge.can_spare(self, pages: Int, tally: Tally) -> Bool {
  (tally.kept - pages) * 10_000 >= tally.covered * @grant.keep_percent.units
}

// A folder waits for the last to end of the binding grants that can't spare it. `changed` has the
// tallies after the folders before it.
fn Tallies.earliest_release(
  self,
  changed: Map<Size, Tally>,
  folder: Folder,
  soonest: Departure,
  pledges: Map<Text, Pledge>,
  repaid: Set<Text>,
) -> Release {
  spec ready = soonest.released

  proved require @indexes(pledges.values()) and @by_grant.size == pledges.size

  claim result.date >= ready
  claim if result.waits_for is some(grant_id) {
    result.date > ready and any at, pledge in pledges.values() {
      pledge.binds(soonest.requested, repaid)
        and pledge.entries_for(folder.id) > 0
        and pledge.grant.id == grant_id
        and pledge.grant.ends == result.date
        and not pledge.can_spare(folder.pages, @latest(changed, at))
    }
  } else {
    result.date == ready
  }

  claim every at, pledge in pledges.values() {
    if pledge.binds(soonest.requested, repaid) and pledge.entries_for(folder.id) > 0 {
      pledge.grant.ends <= result.date or pledge.can_spare(folder.pages, @latest(changed, at))
    }
  }

  var release = Release { date: soonest.released }
  positions = @grants_on.get(folder.id) else return release
  for done, at in positions {
    invariant every i, pledge in pledges.values() {
      if pledge.binds(soonest.requested, repaid)
          and positions[..done].count(each => each == i) > 0 {
        pledge.grant.ends <= release.date or pledge.can_spare(folder.pages, @latest(changed, i))
      }
    }

    pledge = pledges.value_at(at)
    grant = pledge.grant
    if soonest.requested < grant.awarded or grant.ends <= release.date { continue }
    tally = @get(changed, at)
    if grant.is_satisfied(tally.kept - folder.pages, tally.covered) { continue }
    if not repaid.has(grant.id) { release = Release { date: grant.ends, waits_for: grant.id } }
  }

  release
}

// What releasing one more folder does to a grant.
proof fn one_more_release(
  pledge: Pledge,
  folder: Folder,
  release: Release,
  before: Map<Text, Release>,
  after: Map<Text, Release>,
  collection: Collection,
) {
  require pledge.matches(collection.folders), collection.folders.get(folder.id) == folder
  require not collection.withdrawn.has(folder.id), not before.has(folder.id)
  require after.get(folder.id) == release
  require every id: Text { id == folder.id or after.get(id) == before.get(id) }

  spec is_lost = release.date < pledge.grant.ends and pledge.entries_for(folder.id) > 0

  claim 0 <= pledge.entries_for(folder.id) <= 1
  claim pledge.staying(after, collection.withdrawn)
    == pledge.staying(before, collection.withdrawn) - if is_lost { Int(folder.pages) } else { 0 }
  claim is_lost
    or pledge.is_breached_by(after, collection.withdrawn)
      == pledge.is_breached_by(before, collection.withdrawn)

  staying_drops(pledge.grant, pledge.folders, folder, release, before, after, collection.withdrawn)
}

proof fn staying_drops(
  grant: Grant,
  items: [Covered],
  folder: Folder,
  release: Release,
  before: Map<Text, Release>,
  after: Map<Text, Release>,
  withdrawn: Map<Text, Departure>,
) {
  require every item in items { item.folder != folder.id or item.pages == folder.pages }
  require not withdrawn.has(folder.id), not before.has(folder.id)
  require after.get(folder.id) == release
  require every id: Text { id == folder.id or after.get(id) == before.get(id) }

  claim items.sum(item => grant.pages_staying(item, after, withdrawn))
    == items.sum(item => grant.pages_staying(item, before, withdrawn))
      - if release.date < grant.ends {
        folder.pages * items.count(item => item.folder == folder.id)
      } else {
        0
      }

  if items.size > 0 {
    staying_drops(grant, items[..items.size - 1], folder, release, before, after, withdrawn)
  }
}
