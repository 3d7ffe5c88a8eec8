// Runs random histories through the library and through a slow model, and compares every bill. The
// model calls nothing of the library's, and counts in plain cents and days.
import random
import time { Date }
import ./agreement { Agreement }
import ./amounts { Hundredths }
import ./bill { Bill, Request }
import ./collection { Container, Folder }
import ./costs { Work }
import ./deposit { Deposit }
import ./grants { Grant }
import ./samples { day }

// An id spells out its path, so a folder is in a part if its id starts with the part's.
const containers: List<Text> = ["h", "h/1", "h/1/1", "h/1/2", "h/2"]

// Percentages are in hundredths.
data Terms { notice_days: Int, ends: Int, off_per_year: Int }
data Paper { id: Text, pages: Int, received: Int, is_gift: Bool, opened: Int?, gone: Gone? }
data Gone { requested: Int, released: Int }
data Job { id: Text, on: Int, is_funded: Bool, shares: Map<Text, Int> }
data Award { id: Text, cents: Int, from: Int, ends: Int, keep: Int, papers: List<Text> }

data Model {
  terms: Terms,
  papers: List<Paper> = [],
  jobs: List<Job> = [],
  awards: List<Award> = [],
  repaid: List<Text> = [],
}

fn date(days: Int) -> Date {
  day("2000-01-01").plus_days(days) else panic("that's a date")
}

fn full_years(from: Int, to: Int) -> Int {
  a = date(from)
  b = date(to)
  max(b.year - a.year - if (b.month, b.day) < (a.month, a.day) { 1 } else { 0 }, 0)
}

fn Paper.is_held_on(self, on: Int) -> Bool {
  @received <= on and not (@gone is some(gone) and gone.requested < on)
}

fn Model.held(self, part: Str, on: Int) -> List<Paper> {
  @papers.filter(paper => paper.id.starts_with(part) and paper.is_held_on(on))
}

// The folders up to and including each one pay their proportion together, rounded down.
fn shares_of(cents: Int, papers: [Paper]) -> Map<Text, Int> {
  var shares = Map<Text, Int>()
  for at, paper in papers {
    so_far = cents * papers[..at + 1].sum(p => p.pages) / papers.sum(p => p.pages)
    shares[paper.id] = so_far - shares.values().sum()
  }

  shares
}

fn Model.is_broken(self, award: Award) -> Bool {
  covered = @held("h", award.from).filter(paper => award.papers.has(paper.id))
  kept = covered.filter(paper => not (paper.gone is some(gone) and gone.released < award.ends))
  kept.sum(paper => paper.pages) * 10_000 < covered.sum(paper => paper.pages) * award.keep
}

// Returns the awards that are broken, and that this paper leaves early.
fn Model.breached_by(self, paper: Paper) -> List<Award> {
  gone = paper.gone else return []
  @awards.filter(award => {
    award.from <= gone.requested
      and gone.released < award.ends
      and award.papers.has(paper.id)
      and not @repaid.has(award.id)
      and @is_broken(award)
  })
}

// Returns the awards that would be breached if a paper left on a day, and notes that it does.
fn Model.leave(edit self, at: Int, today: Int, released: Int) -> List<Award> {
  @papers[at].gone = Gone { requested: today, released }
  @breached_by(@papers[at])
}

// Takes one paper, and adds a line for everything that it leads to.
fn Model.take_out(edit self, at: Int, today: Int, waits: Bool, edit lines: List<(Text, Int)>) {
  var released = today + @terms.notice_days
  if waits {
    // This finds the day that counting one by one would, since leaving later never harms a grant.
    for stride in [512, 64, 8, 1] {
      while not @leave(at, today, released + stride - 1).is_empty() { released += stride }
    }
  }

  breached = @leave(at, today, released)
  paper = @papers[at]
  lines.push(("{paper.id} leaves {date(released)}", 0))
  for award in breached {
    @repaid.push(award.id)
    lines.push(("repay {award.id}", award.cents))
  }

  for job in @jobs {
    share = job.shares.get(paper.id) else continue
    if job.on > today { continue }
    years = if paper.opened is some(opened) { full_years(max(opened, job.on), released) } else { 0 }
    is_free = job.is_funded or released >= @terms.ends
    owed = if is_free {
      0
    } else {
      share * max(10_000 - years * @terms.off_per_year, 0) / 10_000
    }

    lines.push(("{paper.id} for {job.id}, of {share}", owed))
  }
}

// Returns none if the request is refused.
fn Model.withdraw(edit self, parts: [Text], today: Int, waits: Bool) -> List<(Text, Int)>? {
  var taken = List<Int>()
  for part in parts {
    var is_empty = true
    for at, paper in @papers {
      if not paper.id.starts_with(part) or paper.is_gift or paper.gone is not none { continue }
      if paper.received > today { return none }
      is_empty = false
      taken.push_unique(at)
    }

    if is_empty { return none }
  }

  var lines = List<(Text, Int)>()
  for at in taken { @take_out(at, today, waits, edit lines) }
  lines.sorted()
}

fn lines_of(bill: Bill) -> List<(Text, Int)> {
  var lines = bill.releases.map((id, release) => ("{id} leaves {release.date}", 0))
  for id, check in bill.grants {
    if check.outcome is :repaid { lines.push(("repay {id}", check.amount.units)) }
  }

  for id, charges in bill.charges {
    for charge in charges {
      lines.push(("{charge.folder} for {id}, of {charge.share.units}", charge.amount.units))
    }
  }

  lines.sorted()
}

// The source of a history's numbers. Its dates are about `grain` days apart, so that they often
// tie.
data Dice { rng: random.Rng, grain: Int, is_ragged: Bool }

// With a grain of 73, which is a fifth of a year, dates fall on and around each other's
// anniversaries.
fn Dice.new(seed: Int) -> Dice {
  var rng = random.new(seed)
  Dice { grain: [100, 100, 73, 73, 1][rng.below(5)], is_ragged: rng.below(2) == 0, rng }
}

fn Dice.below(edit self, limit: Int) -> Int { @rng.below(limit) }

// In a ragged history, this is often a day over or under a multiple of the grain.
fn Dice.days(edit self, limit: Int) -> Int {
  days = @grain * @below(limit.ceil_div(@grain))
  if @is_ragged { max(days + @below(3) - 1, 0) } else { days }
}

// A round percentage can be met exactly, and one that's a hundredth off it can be just missed.
fn Dice.percent(edit self, limit: Int) -> Int {
  round = limit / 4 * @below(5)
  match @below(4) {
    0 => @below(limit + 1)
    1 => (round + 2 * @below(2) - 1).clamp(0, limit)
    else => round
  }
}

data World { deposit: Deposit, model: Model, dice: Dice, today: Int }

fn World.new(seed: Int) -> World {
  var dice = Dice.new(seed)
  today = 1000 + dice.below(1461)
  terms = Terms {
    notice_days: dice.days(400),
    ends: today + dice.days(5000),
    off_per_year: dice.percent(if dice.below(4) == 0 { 10_000 } else { 2000 }),
  }

  var deposit = Deposit.new(Agreement {
    collection: "h",
    term_ends: date(terms.ends),
    notice_days: terms.notice_days,
    percent_off_per_year: Hundredths.units(terms.off_per_year),
  })

  deposit.add_series(Container { id: "h/1", parent: "h" })
  deposit.add_series(Container { id: "h/1/1", parent: "h/1" })
  deposit.add_box(Container { id: "h/1/2", parent: "h/1" })
  deposit.add_box(Container { id: "h/2", parent: "h" })
  World { deposit, model: Model { terms }, dice, today }
}

fn World.any_part(edit self) -> Text {
  ids = containers + @model.papers.map(paper => paper.id)
  ids[@dice.below(ids.size)]
}

// This is usually in the past, but can be a little in the future.
fn World.any_day(edit self) -> Int { @today + @dice.grain - @dice.days(1000) }

// Each folder comes after its container's other contents, so sorting by id gives shelf order.
fn World.add_folder(edit self, number: Int) {
  parent = containers[@dice.below(containers.size)]
  id = "{parent}/f{number.zero_pad(2)}"
  pages = 1 + @dice.below(9)
  received = @any_day() - @dice.days(1000)
  is_gift = @dice.below(5) == 0
  @deposit.add_folder(Folder {
    id,
    parent,
    pages,
    received: date(received),
    tenure: if is_gift { :gift } else { :deposit },
  })

  @model.papers.push(Paper { id, pages, received, is_gift, opened: none, gone: none })
  @model.papers.sort_by(paper => paper.id[..])
}

fn World.give_or_open(edit self, is_gift: Bool) {
  part = @any_part()
  on = @any_day()
  var count = 0
  for edit paper in @model.papers {
    if not paper.id.starts_with(part) or paper.gone is not none { continue }
    count += 1
    if is_gift { paper.is_gift = true } else { paper.opened = min(paper.opened else on, on) }
  }

  if count == 0 { return }
  if is_gift { @deposit.give(part) } else { @deposit.open(part, date(on)) }
}

fn World.record_work(edit self, id: Str, cents: Int, paid_by: Text?) {
  part = @any_part()
  on = @any_day()
  held = @model.held(part, on)
  cost = Hundredths.units(cents)
  work = Work { id, part, kind: :conservation, date: date(on), cost, paid_by }
  if held.is_empty() {
    expect @deposit.record_work(work) fails :nothing_held_on(_, _)
    return
  }

  @deposit.record_work(work)
  @model.jobs.push(Job { id, on, is_funded: paid_by is not none, shares: shares_of(cents, held) })
}

// Most grants are on a container, so that they overlap.
fn World.record_grant(edit self, id: Str) {
  part = if @dice.below(4) == 0 { @any_part() } else { containers[@dice.below(containers.size)] }
  from = @any_day()
  papers = @model.held(part, from).map(paper => paper.id)
  if papers.is_empty() { return }

  ends = from + max(@dice.days(2600), 1)
  award = Award { id, cents: @dice.below(9999), from, ends, keep: @dice.percent(10_000), papers }
  @deposit.record_grant(Grant {
    id,
    part,
    amount: Hundredths.units(award.cents),
    awarded: date(from),
    ends: date(ends),
    keep_percent: Hundredths.units(award.keep),
  })

  @model.awards.push(award)
  if @dice.below(3) == 0 { @record_work("funded by {id}", award.cents, id) }
}

fn World.withdraw(edit self) {
  parts = List.filled_by(1 + @dice.below(2), _ => @any_part())
  waits = @dice.below(4) > 0
  request = Request { date: date(@today), parts, grants: if waits { :wait } else { :repay } }
  expected = @model.withdraw(parts, @today, waits) else {
    expect @deposit.withdraw(request) fails _
    return
  }

  bill = @deposit.withdraw(request)
  expect lines_of(bill) == expected
  expect bill.total.units == expected.sum(line => line.1)
  if waits { expect bill.grants.all((_, check) => check.amount == 0) }
}

fn run_history(seed: Int) {
  var world = World.new(seed)
  for number in 0..16 { world.add_folder(number) }
  for number in 0..3 { world.record_grant("grant {number}") }
  for number in 16..50 {
    match world.dice.below(16) {
      0 | 1 => world.add_folder(number)
      2 => if world.dice.below(3) == 0 { world.give_or_open(is_gift: true) }
      3 | 4 => world.give_or_open(is_gift: false)
      5..=7 => world.record_work("work {number}", world.dice.below(9999), none)
      8 | 9 => world.record_grant("grant {number}")
      10 | 11 => world.today += world.dice.days(900)
      else => world.withdraw()
    }
  }
}

test "every bill agrees with the model" (seed: u32) { run_history(seed) }

// Few histories have a folder that waits for one grant while another can just spare the next.
test "every bill agrees with the model, in many more histories" {
  set_time_limit(120s)
  for seed in 0..1000 { run_history(seed) }
}
