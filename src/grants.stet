// Grants, and whether the papers that remain still satisfy them. A grant's pages are counted
// only by its `Tally`, in grants/tallies.stet.
part grants/releases, grants/repayments, grants/tallies

import time { Date }
import ./amounts { Money, Pages, Percent, whole_percent }
import ./bill { Bill, GrantCheck, Outcome, Release }
import ./collection {
  Collection, Departure, Folder, Id, Moves, is_brought_forward, is_left_by, is_moved,
}
import ./costs { Work }
import ./credit { RepaymentCheck }
import ./ledger { is_extended_by }
import ./refusal { Refusal }
import ./tree { Tree }

// Money that a funder gave on the condition that enough of a part stays at the archive.
pub data Grant {
  id: Id,
  // The series, box or folder that it was for, or the whole collection.
  part: Id,
  amount: Money,
  awarded: Date,
  // The condition no longer holds on this day.
  ends: Date,
  // How much of the part, in pages, has to stay until then.
  keep_percent: Percent,
} where awarded < ends, "a grant has to end after it's awarded"

pub data Covered { folder: Text, pages: Pages }

// A grant, and the folders that its part held when it was awarded.
pub type Pledge {
  pub readonly grant: Grant,
  pub readonly folders: List<Covered>,
  pub readonly unspent: Money,
  // How many bills had been issued when it was recorded. It can only bind the later ones.
  internal readonly bills_before: Size,
}

internal fn Pledge.new(grant: Grant, folders: [Folder], bills_before: Size) -> Pledge {
  claim every id: Text {
    result.folders.count(item => item.folder == id) == folders.count(folder => folder.id == id)
  }

  Pledge {
    grant,
    unspent: grant.amount,
    bills_before,
    folders: folders.map(folder => Covered { folder: folder.id, pages: folder.pages }),
  }
}

// Whether this lists no folder twice, and has the pages that `folders` has for each.
internal spec fn Pledge.matches(self, folders: Map<Text, Folder>) -> Bool {
  @folders.all(item => folders.get(item.folder) is some(folder) and folder.pages == item.pages)
    and every id: Text { @folders.count(item => item.folder == id) <= 1 }
}

internal fn Pledge.pay_for(edit self, work: Work, tree: Tree) {
  if work.cost > @unspent { fail Refusal.grant_overspent(@grant.id) }
  if not tree.is_in(work.part, @grant.part) {
    fail Refusal.outside_grant(@grant.id, @grant.part, work.part)
  }

  @unspent -= work.cost
}

fn Grant.is_satisfied(self, kept_pages: Int, covered_pages: Int) -> Bool {
  i128(kept_pages) * whole_percent >= i128(covered_pages) * @keep_percent.units
}

fn Pledge.would_lose(self, folder: Str, releases: Map<Text, Release>) -> Bool {
  releases.get(folder) is some(release) and release.date < @grant.ends
}

// The rule, for claims. These call none of the code that applies it, so that a slip there can't
// change the rule too.
internal spec fn Pledge.promised(self, withdrawn: Map<Text, Departure>) -> Int {
  @folders.sum(item => {
    if withdrawn.get(item.folder) is some(gone) and gone.requested < @grant.awarded {
      0
    } else {
      Int(item.pages)
    }
  })
}

internal spec fn Pledge.staying(
  self,
  releases: Map<Text, Release>,
  withdrawn: Map<Text, Departure>,
) -> Int {
  @folders.sum(item => @grant.pages_staying(item, releases, withdrawn))
}

spec fn Grant.pages_staying(
  self,
  item: Covered,
  releases: Map<Text, Release>,
  withdrawn: Map<Text, Departure>,
) -> Int {
  has_left = withdrawn.get(item.folder) is some(gone)
    and (gone.requested < @awarded or gone.released < @ends)
  leaves = releases.get(item.folder) is some(release) and release.date < @ends
  if has_left or leaves { 0 } else { Int(item.pages) }
}

internal spec fn Pledge.is_too_few(self, pages: Int, withdrawn: Map<Text, Departure>) -> Bool {
  pages * 10_000 < @promised(withdrawn) * @grant.keep_percent.units
}

// Whether `releases` takes any of the grant's papers before it ends, and leaves too few of them.
internal spec fn Pledge.is_breached_by(
  self,
  releases: Map<Text, Release>,
  withdrawn: Map<Text, Departure>,
) -> Bool {
  @is_too_few(@staying(releases, withdrawn), withdrawn) and any item in @folders {
    releases.get(item.folder) is some(release) and release.date < @grant.ends
  }
}

// Whether the funder would find too few pages on the grant's last day, going by the archive's own
// record of what has left.
internal spec fn Pledge.is_short(self, withdrawn: Map<Text, Departure>) -> Bool {
  opaque

  @is_too_few(@on_shelf(withdrawn), withdrawn)
}

spec fn Pledge.on_shelf(self, withdrawn: Map<Text, Departure>) -> Int {
  @folders.sum(item => @grant.pages_on_shelf(item, withdrawn))
}

spec fn Grant.pages_on_shelf(self, item: Covered, withdrawn: Map<Text, Departure>) -> Int {
  gone = withdrawn.get(item.folder) else return item.pages
  if gone.requested >= @awarded and gone.released >= @ends { Int(item.pages) } else { 0 }
}

spec fn Pledge.entries_for(self, id: Text) -> Int { @folders.count(item => item.folder == id) }

// Whether the grant covers a folder, and would be left with too few pages if that one left too.
internal spec fn Pledge.needs(
  self,
  id: Text,
  releases: Map<Text, Release>,
  collection: Collection,
) -> Bool {
  @entries_for(id) > 0
    and @is_too_few(
      @staying(releases, collection.withdrawn) - collection.pages_of(id),
      collection.withdrawn,
    )
}

// Whether `check` tells the truth about how the grant stands after `releases`.
internal spec fn Pledge.is_reported_by(
  self,
  check: GrantCheck,
  releases: Map<Text, Release>,
  withdrawn: Map<Text, Departure>,
  ready: Date,
  was_repaid: Bool,
) -> Bool {
  is_binding = not was_repaid and ready < @grant.ends
  is_short = @is_too_few(check.kept_pages, withdrawn)
  check.covered_pages == @promised(withdrawn)
    and check.kept_pages == @staying(releases, withdrawn)
    and match check.outcome {
      :repaid_before => was_repaid
      :ended => not was_repaid and @grant.ends <= ready
      :satisfied => is_binding and not is_short
      :repaid => is_binding and @is_breached_by(releases, withdrawn)
      :already_short => is_binding and is_short and not @is_breached_by(releases, withdrawn)
    }
}

// Checks the grant against the tally that it would have after `releases`, none of which is before
// `ready`.
internal fn Pledge.check(
  self,
  tally: Tally,
  releases: Map<Text, Release>,
  ready: Date,
  was_repaid: Bool,
) -> GrantCheck {
  proved require every _, release in releases { release.date >= ready }

  claim every withdrawn: Map<Text, Departure> {
    if @is_tallied_with(tally, releases, withdrawn) {
      (result.outcome is :repaid) == (not was_repaid and @is_breached_by(releases, withdrawn))
        and @is_reported_by(result, releases, withdrawn, ready, was_repaid)
    }
  }

  claim result.amount == if result.outcome is :repaid { @grant.amount } else { 0 }

  outcome: Outcome = if was_repaid {
    :repaid_before
  } else if @grant.ends <= ready {
    :ended
  } else if @grant.is_satisfied(tally.kept, tally.covered) {
    :satisfied
  } else if @folders.any(item => @would_lose(item.folder, releases)) {
    :repaid
  } else {
    :already_short
  }

  amount: Money = if outcome is :repaid { @grant.amount } else { 0 }
  GrantCheck { covered_pages: tally.covered, kept_pages: tally.kept, outcome, amount }
}

// A request that's dated before the award can't make a grant short, because requests come in order:
// everything that has left so far was never promised.
pub proof fn only_a_breach_leaves_a_grant_short(
  pledge: Pledge,
  releases: Map<Text, Release>,
  requested: Date,
  bill: Size,
  before: Map<Text, Departure>,
  after: Map<Text, Departure>,
) {
  require every id, gone in before { gone.requested <= requested and not releases.has(id) }
  require every id: Text {
    if releases.get(id) is some(release) {
      after.get(id) == Departure { requested, released: release.date, bill }
    } else {
      after.get(id) == before.get(id)
    }
  }

  spec grant = pledge.grant
  spec on_shelf = pledge.on_shelf(after)

  claim if pledge.is_short(after) and not pledge.is_short(before) {
    grant.awarded <= requested and pledge.is_breached_by(releases, before)
  }

  if requested < grant.awarded {
    prove on_shelf == pledge.promised(after)
    prove on_shelf >= 0
  } else {
    prove pledge.promised(after) == pledge.promised(before)
    prove on_shelf == pledge.staying(releases, before)
    if every item in pledge.folders {
      not (releases.get(item.folder) is some(release) and release.date < grant.ends)
    } {
      prove on_shelf == pledge.on_shelf(before)
    }
  }
}
