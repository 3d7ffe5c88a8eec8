// The earliest day on which each folder can leave without breaking a grant.
part of grants

// How a grant stands while folders are being given their dates.
type Standing { grant: Grant, covered_pages: Int, kept_pages: Int }

spec fn Standing.tracks(
  self,
  pledge: Pledge,
  releases: Map<Text, Release>,
  withdrawn: Map<Text, Departure>,
) -> Bool {
  @grant == pledge.grant
    and @covered_pages == pledge.promised(withdrawn)
    and @kept_pages == pledge.staying(releases, withdrawn)
}

// Whether `positions` has the position of each pledge as often as that pledge lists a folder.
spec fn are_covering(positions: [Size], pledges: [Pledge], id: Text) -> Bool {
  positions.all(at => at < pledges.size) and every at, pledge in pledges {
    positions.count(each => each == at) == pledge.entries_for(id)
  }
}

// Whether a folder leaves when it's ready, or else on the day that a grant that needs it ends.
spec fn is_earliest(
  id: Text,
  release: Release,
  releases: Map<Text, Release>,
  pledges: [Pledge],
  collection: Collection,
  ready: Date,
) -> Bool {
  grant_id = release.waits_for else return release.date == ready
  release.date > ready and any pledge in pledges {
    pledge.grant.id == grant_id
      and pledge.grant.ends == release.date
      and pledge.needs(id, releases, collection)
  }
}

// Gives each folder in turn the earliest date, from `ready` on, that breaks none of the pledges.
pub fn earliest_releases(
  folders: [Folder],
  pledges: [Pledge],
  collection: Collection,
  ready: Date,
) -> Map<Text, Release> {
  proved require every id: Text { folders.count(folder => folder.id == id) <= 1 }
  proved require every folder in folders {
    collection.folders.get(folder.id) == folder and not collection.withdrawn.has(folder.id)
  }

  proved require every pledge in pledges { pledge.matches(collection.folders) }

  claim every id: Text { result.has(id) == folders.any(folder => folder.id == id) }
  claim every _, release in result { release.date >= ready }
  claim every pledge in pledges { not pledge.is_breached_by(result, collection.withdrawn) }
  claim every id, release in result { is_earliest(id, release, result, pledges, collection, ready) }

  var releases = Map<Text, Release>()
  var standings = pledges.map(pledge => Standing {
    grant: pledge.grant,
    covered_pages: pledge.covered_pages(collection),
    kept_pages: pledge.kept_pages(collection, releases),
  })

  covering = covering_pledges(folders, pledges)
  for done, folder in folders {
    invariant every id: Text {
      releases.has(id) == folders[..done].any(earlier => earlier.id == id)
    }

    invariant every _, release in releases { release.date >= ready }
    invariant standings.size == pledges.size
    invariant every id, release in releases {
      is_earliest(id, release, releases, pledges, collection, ready)
    }

    invariant every at, pledge in pledges {
      standings[at].tracks(pledge, releases, collection.withdrawn)
    }

    invariant every pledge in pledges { not pledge.is_breached_by(releases, collection.withdrawn) }

    prove folders.count(each => each.id == folder.id)
      == folders[..done].count(each => each.id == folder.id)
        + folders[done..].count(each => each.id == folder.id)
    prove not releases.has(folder.id)
    spec before = releases
    spec standings_before = standings
    positions = covering[folder.id]
    release = earliest_release(standings, positions, folder.pages, ready)
    prove every at in positions { pledges[at].entries_for(folder.id) > 0 } by {
      prove positions.count(each => each == at) > 0
    }

    prove is_earliest(folder.id, release, releases, pledges, collection, ready)
    deduct(edit standings, positions, folder.pages, release.date)
    releases[folder.id] = release
    prove every at, pledge in pledges {
      standings[at].tracks(pledge, releases, collection.withdrawn)
        and not pledge.is_breached_by(releases, collection.withdrawn)
    } by {
      one_more_release(pledge, folder, releases[folder.id], before, releases, collection)
      prove standings_before[at].tracks(pledge, before, collection.withdrawn)
      prove positions.count(each => each == at) == pledge.entries_for(folder.id)
      prove if pledge.entries_for(folder.id) > 0 {
        any each in positions { each == at }
      }
    }

    prove every pledge in pledges {
      pledge.staying(releases, collection.withdrawn) <= pledge.staying(before, collection.withdrawn)
        and (releases[folder.id].date < pledge.grant.ends
          or pledge.staying(releases, collection.withdrawn)
            == pledge.staying(before, collection.withdrawn))
    } by {
      one_more_release(pledge, folder, releases[folder.id], before, releases, collection)
    }
  }

  releases
}

// Returns the positions of the pledges that cover each folder.
fn covering_pledges(folders: [Folder], pledges: [Pledge]) -> Map<Text, List<Size>> {
  claim every folder in folders { result.has(folder.id) }
  claim every id, positions in result { are_covering(positions, pledges, id) }

  var covering = Map.of(folders, folder => (Text(folder.id), List<Size>()))
  for at, pledge in pledges {
    invariant every folder in folders { covering.has(folder.id) }
    invariant every id, positions in covering { are_covering(positions, pledges[..at], id) }

    spec before = covering
    for done, item in pledge.folders {
      invariant every id: Text { covering.has(id) == before.has(id) }
      invariant every _, positions in covering { positions.all(each => each <= at) }
      invariant every id, positions in covering {
        positions.count(each => each == at)
          == pledge.folders[..done].count(listed => listed.folder == id)
      }

      invariant every id, positions in covering {
        every other in 0..at {
          positions.count(each => each == other) == pledges[other].entries_for(id)
        }
      }

      if edit covering.get(item.folder) is some(positions) { positions.push(at) }
    }
  }

  covering
}

spec fn Standing.can_spare(self, pages: Int) -> Bool {
  (@kept_pages - pages) * 10_000 >= @covered_pages * @grant.keep_percent.units
}

spec fn is_forced(
  release: Release,
  standings: [Standing],
  positions: [Size],
  pages: Int,
  ready: Date,
) -> Bool {
  grant_id = release.waits_for else return release.date == ready
  release.date > ready and any at in positions {
    standings.get(at) is some(standing)
      and standing.grant.id == grant_id
      and standing.grant.ends == release.date
      and not standing.can_spare(pages)
  }
}

// A folder waits for the last to end of the grants that can't spare it.
fn earliest_release(
  standings: [Standing],
  positions: [Size],
  pages: Pages,
  ready: Date,
) -> Release {
  proved require every at in positions { at < standings.size }

  claim result.date >= ready
  claim is_forced(result, standings, positions, pages, ready)
  claim every at in positions {
    standings[at].grant.ends <= result.date or standings[at].can_spare(pages)
  }

  var release = Release { date: ready }
  for at in positions {
    Standing { grant, covered_pages, kept_pages } = standings[at]
    if release.date < grant.ends and not grant.is_satisfied(kept_pages - pages, covered_pages) {
      release = Release { date: grant.ends, waits_for: grant.id }
    }
  }

  release
}

// A folder that waits for one grant costs nothing to those that end no later.
fn deduct(edit standings: List<Standing>, positions: [Size], pages: Pages, released: Date) {
  claim standings.size == old standings.size
  claim every at, before in old standings {
    standings[at].grant == before.grant
      and standings[at].covered_pages == before.covered_pages
      and standings[at].kept_pages
        == before.kept_pages
          - if released < before.grant.ends {
            pages * positions.count(each => each == at)
          } else {
            0
          }
  }

  for done, at in positions {
    invariant every i, before in old standings {
      standings[i].grant == before.grant
        and standings[i].covered_pages == before.covered_pages
        and standings[i].kept_pages
          == before.kept_pages
            - if released < before.grant.ends {
              pages * positions[..done].count(each => each == i)
            } else {
              0
            }
    }

    if released < standings[at].grant.ends { standings[at].kept_pages -= pages }
  }
}

// What releasing one more folder does to a grant.
proof fn one_more_release(
  pledge: Pledge,
  folder: Folder,
  release: Release,
  before: Map<Text, Release>,
  after: Map<Text, Release>,
  collection: Collection,
) {
  require pledge.matches(collection.folders), collection.folders.get(folder.id) == folder
  require not collection.withdrawn.has(folder.id), not before.has(folder.id)
  require after.get(folder.id) == release
  require every id: Text { id == folder.id or after.get(id) == before.get(id) }

  spec is_lost = release.date < pledge.grant.ends and pledge.entries_for(folder.id) > 0

  claim 0 <= pledge.entries_for(folder.id) <= 1
  claim pledge.staying(after, collection.withdrawn)
    == pledge.staying(before, collection.withdrawn) - if is_lost { Int(folder.pages) } else { 0 }
  claim is_lost
    or pledge.is_breached_by(after, collection.withdrawn)
      == pledge.is_breached_by(before, collection.withdrawn)

  staying_drops(pledge.grant, pledge.folders, folder, release, before, after, collection.withdrawn)
}

proof fn staying_drops(
  grant: Grant,
  items: [Covered],
  folder: Folder,
  release: Release,
  before: Map<Text, Release>,
  after: Map<Text, Release>,
  withdrawn: Map<Text, Departure>,
) {
  require every item in items { item.folder != folder.id or item.pages == folder.pages }
  require not withdrawn.has(folder.id), not before.has(folder.id)
  require after.get(folder.id) == release
  require every id: Text { id == folder.id or after.get(id) == before.get(id) }

  claim items.sum(item => grant.pages_staying(item, after, withdrawn))
    == items.sum(item => grant.pages_staying(item, before, withdrawn))
      - if release.date < grant.ends {
        folder.pages * items.count(item => item.folder == folder.id)
      } else {
        0
      }

  if items.size > 0 {
    staying_drops(grant, items[..items.size - 1], folder, release, before, after, withdrawn)
  }
}
