// Runs random histories through the library and through a slow model, and compares the whole of
// every bill and credit note, and the reason for every call that's refused. The model calls nothing
// of the library's, and counts in plain cents and days.
import json
import random
import time { Date }
import ./agreement { Agreement }
import ./amounts { Hundredths }
import ./bill { Basis, Bill, Charge, GrantCheck, Outcome, Release, Request }
import ./collection { Container, Folder }
import ./costs { Work }
import ./credit { Cancellation, CreditNote, RepaymentCheck }
import ./deposit { Deposit }
import ./grants { Grant }
import ./refusal { Refusal }
import ./samples { day }

// An id spells out its path, so a folder is in a part if its id starts with the part's.
const containers: List<Text> = ["h", "h/1", "h/1/1", "h/1/2", "h/2"]

// Percentages are in hundredths.
data Terms { notice_days: Int, ends: Int, off_per_year: Int }
data Paper { id: Text, pages: Int, received: Int, is_gift: Bool, opened: Int?, gone: Gone? }

// The last three are what was recorded for the paper's parts while it was requested.
data Gone {
  requested: Int,
  released: Int,
  bill: Int,
  is_given: Bool = false,
  openings: List<Int> = [],
  handovers: List<Int> = [],
}

data Job { id: Text, part: Text, on: Int, is_funded: Bool, shares: Map<Text, Int> }

data Award {
  id: Text,
  part: Text,
  cents: Int,
  from: Int,
  ends: Int,
  keep: Int,
  papers: List<Text>,
  first_bill: Int,
}

data Model {
  terms: Terms,
  papers: List<Paper> = [],
  jobs: List<Job> = [],
  awards: List<Award> = [],
  repaid: List<Text> = [],
  bills: List<Bill> = [],
  notes: List<CreditNote> = [],
  has_handover: Bool = false,
}

fn date(days: Int) -> Date {
  day("2000-01-01").plus_days(days) else panic("that's a date")
}

fn full_years(from: Int, to: Int) -> Int {
  a = date(from)
  b = date(to)
  max(b.year - a.year - if (b.month, b.day) < (a.month, a.day) { 1 } else { 0 }, 0)
}

fn Paper.is_held_on(self, on: Int) -> Bool {
  @received <= on and not (@gone is some(gone) and gone.requested < on)
}

fn Model.held(self, part: Str, on: Int) -> List<Paper> {
  @papers.filter(paper => paper.id.starts_with(part) and paper.is_held_on(on))
}

// Returns the refusal for a job or an award on a part that held nothing on its day.
fn Model.why_none_held(self, part: Str, on: Int) -> Refusal {
  if @papers.any(paper => paper.id.starts_with(part) and paper.received <= on) {
    :already_requested_by(part, date(on))
  } else {
    :nothing_held_on(part, date(on))
  }
}

// Returns the refusal for a new paper, if it has missed a job or an award.
fn Model.missed_by(self, id: Str, received: Int) -> Refusal? {
  if @jobs.first_where(job => id.starts_with(job.part) and received <= job.on) is some(first) {
    return :late_for_work(id, first.id)
  }

  first = try @awards.first_where(award => id.starts_with(award.part) and received <= award.from)
  :late_for_grant(id, first.id)
}

// The folders up to and including each one pay their proportion together, rounded down.
fn shares_of(cents: Int, papers: [Paper]) -> Map<Text, Int> {
  var shares = Map<Text, Int>()
  for at, paper in papers {
    so_far = cents * papers[..at + 1].sum(p => p.pages) / papers.sum(p => p.pages)
    shares[paper.id] = so_far - shares.values().sum()
  }

  shares
}

// Returns the pages that an award covers, and those of them that stay until it ends.
fn Model.pages_of(self, award: Award) -> (Int, Int) {
  covered = @held("h", award.from).filter(paper => award.papers.has(paper.id))
  kept = covered.filter(paper => not (paper.gone is some(gone) and gone.released < award.ends))
  (covered.sum(paper => paper.pages), kept.sum(paper => paper.pages))
}

// Whether too few of an award's pages stay until it ends, whichever bills take the others.
fn Model.is_short(self, award: Award) -> Bool {
  (covered, kept) = @pages_of(award)
  kept * 10_000 < covered * award.keep
}

// Returns the awards that are short, and that this paper leaves early.
fn Model.breached_by(self, paper: Paper) -> List<Award> {
  gone = paper.gone else return []
  @awards.filter(award => {
    award.from <= gone.requested
      and gone.released < award.ends
      and award.papers.has(paper.id)
      and not @repaid.has(award.id)
      and @is_short(award)
  })
}

// Returns the awards that would be breached if a paper left on a day, and notes that it does.
fn Model.leave(edit self, at: Int, today: Int, released: Int) -> List<Award> {
  @papers[at].gone = Gone { requested: today, released, bill: @bills.size }
  @breached_by(@papers[at])
}

// Takes one paper, and adds its release to the bill.
fn Model.take_out(edit self, at: Int, today: Int, waits: Bool, edit bill: Bill) {
  ready = today + @terms.notice_days
  var released = ready
  if waits {
    // This finds the day that counting one by one would, since leaving later never harms a grant.
    for stride in [512, 64, 8, 1] {
      while not @leave(at, today, released + stride - 1).is_empty() { released += stride }
    }
  }

  var release = Release { date: date(released) }
  if released > ready { release.waits_for = @leave(at, today, released - 1)[0].id }
  for award in @leave(at, today, released) { @repaid.push(award.id) }
  bill.releases[@papers[at].id] = release
}

fn Model.charge(self, job: Job, paper: Paper, released: Int) -> Charge {
  share = job.shares[paper.id]
  years = if paper.opened is some(opened) { full_years(max(opened, job.on), released) } else { 0 }
  var basis = Basis.years_open(years)
  var owed = share * max(10_000 - years * @terms.off_per_year, 0) / 10_000
  if job.is_funded or released >= @terms.ends {
    basis = if job.is_funded { :paid_by_grant } else { :term_ended }
    owed = 0
  }

  Charge { folder: paper.id, share: Hundredths.units(share), basis, amount: Hundredths.units(owed) }
}

fn Model.check(self, award: Award, today: Int, was_repaid: Bool) -> GrantCheck {
  (covered_pages, kept_pages) = @pages_of(award)
  is_over = today + @terms.notice_days >= award.ends
  outcome = outcome_of(was_repaid, @repaid.has(award.id), is_over, @is_short(award))
  amount = Hundredths.units(if outcome is :repaid { award.cents } else { 0 })
  GrantCheck { covered_pages, kept_pages, outcome, amount }
}

table outcome_of(was_repaid: Bool, is_repaid: Bool, is_over: Bool, is_short: Bool) -> Outcome {
  true | _    | _    | _     => :repaid_before
  _    | true | _    | _     => :repaid
  _    | _    | true | _     => :ended
  _    | _    | _    | true  => :already_short
  _    | _    | _    | false => :satisfied
}

// Returns the first reason that fits a part with nothing that can go.
fn Model.refusal_for(self, part: Str) -> Refusal {
  papers = @papers.filter(paper => paper.id.starts_with(part))
  if papers.any(paper => paper.gone is not none) { return :already_requested(part) }
  if papers.size > 0 and papers.all(paper => paper.is_gift) { return :given_outright(part) }
  expect papers.is_empty()
  :nothing_held(part)
}

// Returns the positions of the papers that a request takes, and the ids of the gifts that stay.
fn Model.select(self, parts: [Text], today: Int) -> (List<Int>, List<Text>) {
  if @papers.filter_map(paper => paper.gone).max_by(gone => gone.bill) is some(last)
      and today < last.requested {
    fail Refusal.before_last_request(date(last.requested))
  }

  var taken = List<Int>(), gifts = List<Text>()
  for part in parts {
    var has_deposit = false
    for at, paper in @papers {
      if not paper.id.starts_with(part) or paper.gone is not none { continue }
      if paper.is_gift {
        gifts.push_unique(paper.id)
        continue
      }

      if paper.received > today {
        fail Refusal.not_yet_received(paper.id, date(paper.received))
      }

      has_deposit = true
      taken.push_unique(at)
    }

    if not has_deposit { fail @refusal_for(part) }
  }

  (taken, gifts)
}

fn Model.withdraw(edit self, request: Request, today: Int) -> Bill {
  (taken, gifts) = @select(request.parts, today)
  repaid_before = copy @repaid
  var bill = Bill { request, releases: Map(), gifts, charges: Map(), grants: Map(), total: 0 }
  for at in taken { @take_out(at, today, request.grants is :wait, edit bill) }

  for job in @jobs {
    for paper in @papers {
      gone = paper.gone else continue
      if job.on > today or not bill.releases.has(paper.id) or not job.shares.has(paper.id) {
        continue
      }

      charge = @charge(job, paper, gone.released)
      bill.charges.get_or_insert(job.id, []).push(charge)
      bill.total += charge.amount
    }
  }

  for award in @awards {
    if award.from > today { continue }
    check = @check(award, today, repaid_before.has(award.id))
    bill.grants[award.id] = check
    bill.total += check.amount
  }

  @bills.push(bill)
  bill
}

// Returns the note for a cancellation, with only its folders filled in.
fn Model.start_note(self, cancellation: Cancellation, today: Int) -> CreditNote {
  var called_off = Map<Text, Date>(), released = Map<Text, Date>()
  for part in cancellation.parts {
    var has_waiting = false, has_released = false
    for paper in @papers {
      gone = paper.gone else continue
      if not paper.id.starts_with(part) { continue }
      if gone.released > today {
        has_waiting = true
        called_off[paper.id] = date(gone.requested)
      } else {
        has_released = true
        released[paper.id] = date(gone.released)
      }
    }

    if has_waiting { continue }
    if has_released { fail Refusal.already_released_by(part, date(today)) }
    fail Refusal.nothing_waiting(part)
  }

  for id, _ in called_off {
    gone = @papers.first_where(paper => paper.id == id)?.gone else panic("it's been requested")
    if gone.handovers.min() is some(on) { fail Refusal.handed_over(id, date(on)) }
  }

  CreditNote {
    cancellation,
    called_off,
    released,
    credits: Map(),
    grants: Map(),
    total: 0,
    balance: 0,
  }
}

// Whether any of an award's papers leaves before it ends, on this bill or a later one.
fn Model.loses_papers_from(self, award: Award, first_bill: Int) -> Bool {
  @held("h", award.from).any(paper => {
    award.papers.has(paper.id)
      and paper.gone is some(gone)
      and gone.released < award.ends
      and gone.bill >= first_bill
  })
}

// Whether papers that were requested after an award was recorded leave in breach of it.
fn Model.is_broken(self, award: Award) -> Bool {
  @is_short(award) and @loses_papers_from(award, award.first_bill)
}

fn Model.repaid_on(self, award: Award) -> Int {
  @bills.find_last_where(bill => bill.grants.get(award.id)?.outcome == Outcome.repaid)
    else panic("a bill repaid it")
}

// With no handover, this goes by the rule from before there were any, so no answer can have
// changed.
fn Model.check_repayment(self, award: Award) -> RepaymentCheck {
  (covered_pages, kept_pages) = @pages_of(award)
  is_mended = not @is_short(award) or not @loses_papers_from(award, @repaid_on(award))
  is_credited = is_mended and not (@has_handover and @is_broken(award))
  amount = Hundredths.units(if is_credited { award.cents } else { 0 })
  RepaymentCheck { covered_pages, kept_pages, is_credited, amount }
}

fn Model.cancel(edit self, cancellation: Cancellation, today: Int) -> CreditNote {
  var note = @start_note(cancellation, today)
  for job in @jobs {
    for paper in @papers {
      gone = paper.gone else continue
      for charge in @bills[gone.bill].charges.get(job.id) else [] {
        if charge.folder != paper.id or not note.called_off.has(paper.id) { continue }
        note.credits.get_or_insert(job.id, []).push(charge)
        note.total += charge.amount
      }
    }
  }

  for edit paper in @papers {
    if not note.called_off.has(paper.id) { continue }
    gone = paper.gone.take() else panic("it was requested")
    if gone.is_given { paper.is_gift = true }
    for on in gone.openings { paper.opened = min(paper.opened else on, on) }
  }

  for award in @awards {
    if not @repaid.has(award.id) or not award.papers.any(id => note.called_off.has(id)) { continue }
    check = @check_repayment(award)
    if check.is_credited { @repaid.retain(id => id != award.id) }
    note.grants[award.id] = check
    note.total += check.amount
  }

  note.balance = @bills.sum(bill => bill.total) - @notes.sum(past => past.total) - note.total
  @notes.push(note)
  note
}

// Returns the model as it would be after a handover.
fn Model.handed_over(self, part: Str, on: Int) -> Model {
  var after = Model { ..self, has_handover: true }
  for edit paper in after.papers {
    gone = paper.gone else continue
    if not paper.id.starts_with(part) { continue }
    if gone.requested > on {
      fail Refusal.not_yet_requested(paper.id, date(gone.requested))
    }

    paper.gone = Gone { ..gone, released: min(gone.released, on), handovers: gone.handovers + [on] }
  }

  if not @papers.any(paper => paper.id.starts_with(part) and paper.gone is not none) {
    fail Refusal.nothing_waiting(part)
  }

  for award in @awards {
    if after.is_broken(award) and not @repaid.has(award.id) {
      fail Refusal.needed_by_grant(part, award.id, date(award.ends))
    }
  }

  after
}

// The source of a history's numbers. Its dates are about `grain` days apart, so that they often
// tie.
data Dice { rng: random.Rng, grain: Int, is_ragged: Bool }

// With a grain of 73, which is a fifth of a year, dates fall on and around each other's
// anniversaries.
fn Dice.new(seed: Int) -> Dice {
  var rng = random.new(seed)
  Dice { grain: [100, 100, 73, 73, 1][rng.below(5)], is_ragged: rng.below(2) == 0, rng }
}

fn Dice.below(edit self, limit: Int) -> Int { @rng.below(limit) }

// In a ragged history, this is often a day over or under a multiple of the grain.
fn Dice.days(edit self, limit: Int) -> Int {
  days = @grain * @below(limit.ceil_div(@grain))
  if @is_ragged { max(days + @below(3) - 1, 0) } else { days }
}

// A round percentage can be met exactly, and one that's a hundredth off it can be just missed.
fn Dice.percent(edit self, limit: Int) -> Int {
  round = limit / 4 * @below(5)
  match @below(4) {
    0 => @below(limit + 1)
    1 => (round + 2 * @below(2) - 1).clamp(0, limit)
    else => round
  }
}

// `seen` names the kinds of answer that the history has had.
data World { deposit: Deposit, model: Model, dice: Dice, today: Int, seen: Set<Text> = Set() }

fn World.new(seed: Int) -> World {
  var dice = Dice.new(seed)
  today = 1000 + dice.below(1461)
  terms = Terms {
    notice_days: dice.days(400),
    ends: today + dice.days(5000),
    off_per_year: dice.percent(if dice.below(4) == 0 { 10_000 } else { 2000 }),
  }

  var deposit = Deposit.new(Agreement {
    collection: "h",
    term_ends: date(terms.ends),
    notice_days: terms.notice_days,
    percent_off_per_year: Hundredths.units(terms.off_per_year),
  })

  deposit.add_series(Container { id: "h/1", parent: "h" })
  deposit.add_series(Container { id: "h/1/1", parent: "h/1" })
  deposit.add_box(Container { id: "h/1/2", parent: "h/1" })
  deposit.add_box(Container { id: "h/2", parent: "h" })
  World { deposit, model: Model { terms }, dice, today }
}

fn World.any_part(edit self) -> Text {
  ids = containers + @model.papers.map(paper => paper.id)
  ids[@dice.below(ids.size)]
}

// This is usually in the past, but can be a little in the future.
fn World.any_day(edit self) -> Int { @today + @dice.grain - @dice.days(1000) }

// Each folder comes after its container's other contents, so sorting by id gives shelf order. One
// that's refused is tried again with later dates, until it has missed nothing.
fn World.add_folder(edit self, number: Int) {
  parent = containers[@dice.below(containers.size)]
  id = "{parent}/f{number.zero_pad(2)}"
  pages = 1 + @dice.below(9)
  var received = @any_day() - @dice.days(1000)
  is_gift = @dice.below(5) == 0
  var folder = Folder {
    id,
    parent,
    pages,
    received: date(received),
    tenure: if is_gift { :gift } else { :deposit },
  }

  while @model.missed_by(id, received) is some(refusal) {
    expect @deposit.add_folder(folder) fails refusal
    @seen.add(refusal.name)
    received += max(@dice.days(300), 1)
    folder.received = date(received)
  }

  @deposit.add_folder(folder)
  @model.papers.push(Paper { id, pages, received, is_gift, opened: none, gone: none })
  @model.papers.sort_by(paper => paper.id[..])
}

fn World.give_or_open(edit self, is_gift: Bool) {
  part = @any_part()
  on = @any_day()
  var count = 0
  for edit paper in @model.papers {
    if not paper.id.starts_with(part) or paper.gone is not none { continue }
    count += 1
    if is_gift { paper.is_gift = true } else { paper.opened = min(paper.opened else on, on) }
  }

  if count == 0 {
    refusal = @model.refusal_for(part)
    expect @deposit.give(part) fails refusal
    expect @deposit.open(part, date(on)) fails refusal
    @seen.add("gift or opening: {refusal.name}")
    return
  }

  for edit paper in @model.papers {
    if not paper.id.starts_with(part) { continue }
    edit gone = paper.gone else continue
    if is_gift { gone.is_given = true } else { gone.openings.push(on) }
  }

  if is_gift { @deposit.give(part) } else { @deposit.open(part, date(on)) }
}

fn World.record_work(edit self, id: Str, part: Str, cents: Int, funder: Award?) {
  on = @any_day()
  held = @model.held(part, on)
  cost = Hundredths.units(cents)
  work = Work { id, part, kind: :conservation, date: date(on), cost, paid_by: funder?.id }
  if held.is_empty() {
    refusal = @model.why_none_held(part, on)
    expect @deposit.record_work(work) fails refusal
    @seen.add("work: {refusal.name}")
    return
  }

  if funder is some(award) and not part.starts_with(award.part) {
    expect @deposit.record_work(work) fails :outside_grant(award.id, award.part, part)
    @seen.add("outside_grant")
    @record_work(id, award.part, cents, funder)
    return
  }

  @deposit.record_work(work)
  @model.jobs.push(Job {
    id,
    part,
    on,
    is_funded: funder is not none,
    shares: shares_of(cents, held),
  })
}

// Most grants are on a container, so that they overlap.
fn World.record_grant(edit self, id: Str) {
  part = if @dice.below(4) == 0 { @any_part() } else { containers[@dice.below(containers.size)] }
  from = @any_day()
  papers = @model.held(part, from).map(paper => paper.id)
  ends = from + max(@dice.days(2600), 1)
  award = Award {
    id,
    part,
    cents: @dice.below(9999),
    from,
    ends,
    keep: @dice.percent(10_000),
    papers,
    first_bill: @model.bills.size,
  }

  grant = Grant {
    id,
    part,
    amount: Hundredths.units(award.cents),
    awarded: date(from),
    ends: date(ends),
    keep_percent: Hundredths.units(award.keep),
  }

  if papers.is_empty() {
    refusal = @model.why_none_held(part, from)
    expect @deposit.record_grant(grant) fails refusal
    @seen.add("grant: {refusal.name}")
    return
  }

  @deposit.record_grant(grant)
  @model.awards.push(award)
  if @dice.below(3) == 0 {
    @record_work("funded by {id}", @any_part(), award.cents, award)
  }
}

fn answer(deposit: Deposit, request: Request) -> Text {
  bill = deposit.quote(request) catch refusal { return "{refusal}" }
  json.encode(bill)
}

// Calls off the bill that has just been issued, in a copy of the deposit. This doesn't use the
// model.
fn World.try_undoing(edit self, before: Deposit, bill: Bill) {
  var undone = copy @deposit
  note = undone.cancel(Cancellation { date: date(-9999), parts: bill.releases.keys() })
  expect note.total == bill.total and note.balance == before.balance
  for parts in [bill.request.parts, ["h"], [@any_part()]] {
    on = if @dice.below(2) == 0 { @any_day() } else { @today }
    request = Request {
      date: date(on),
      parts,
      grants: if @dice.below(2) == 0 { :wait } else { :repay },
    }

    expect answer(undone, request) == answer(before, request)
  }
}

// A few requests are dated before today, and so perhaps before the last one.
fn World.withdraw(edit self, repays_in_4: Int = 1) {
  parts = List.filled_by(1 + @dice.below(2), _ => @any_part())
  waits = @dice.below(4) >= repays_in_4
  on = if @dice.below(8) == 0 { @any_day() } else { @today }
  request = Request { date: date(on), parts, grants: if waits { :wait } else { :repay } }
  expected = @model.withdraw(request, on) catch refusal {
    expect @deposit.withdraw(request) fails refusal
    @seen.add(refusal.name)
    return
  }

  before = copy @deposit
  bill = @deposit.withdraw(request)
  expect bill == expected
  @try_undoing(before, bill)
  expect json.decode_strict<Bill>(json.encode(bill)) == bill

  // A Map's order isn't part of `==`, but it's the order of the printed bill.
  expect bill.releases.keys() == expected.releases.keys()
  expect bill.charges.keys() == expected.charges.keys()
  expect bill.grants.keys() == expected.grants.keys()
  if waits { expect bill.grants.all((_, check) => check.amount == 0) }

  if bill.releases.any((_, release) => release.waits_for is not none) { @seen.add("waits") }
  for _, check in bill.grants { @seen.add(check.outcome.name) }
  for _, charges in bill.charges {
    for charge in charges { @seen.add(charge.basis.name) }
  }
}

// Most cancellations name a paper that's been requested, and some are dated around its release.
// Others name all the papers on the latest bill to repay a grant.
fn World.cancel(edit self) {
  requested = @model.papers.filter(paper => paper.gone is not none)
  var parts = List.filled_by(1 + @dice.below(3) / 2, _ => @any_part())
  var on = @any_day()
  if not requested.is_empty() and @dice.below(4) > 0 {
    paper = requested[@dice.below(requested.size)]
    parts[0] = paper.id
    if @dice.below(3) == 0 { on = (paper.gone?.released else on) - @dice.below(2) }
  }

  if @dice.below(3) == 0
      and @model.bills.last_where(bill => bill.grants.any((_, check) => check.amount > 0))
        is some(bill) {
    parts = bill.releases.keys()
  }

  cancellation = Cancellation { date: date(on), parts }
  expected = @model.cancel(cancellation, on) catch refusal {
    expect @deposit.cancel(cancellation) fails refusal
    @seen.add(refusal.name)
    return
  }

  expect @deposit.preview(cancellation) == expected
  note = @deposit.cancel(cancellation)
  expect note == expected and @deposit.bills == @model.bills
  expect json.decode_strict<CreditNote>(json.encode(note)) == note
  expect note.called_off.keys() == expected.called_off.keys()
  expect note.released.keys() == expected.released.keys()
  expect note.credits.keys() == expected.credits.keys()
  expect note.grants.keys() == expected.grants.keys()

  for paper in requested {
    if not note.called_off.has(paper.id) { continue }
    if paper.gone?.is_given == true { @seen.add("called off after a gift") }
    if paper.gone?.openings.is_empty() == false { @seen.add("called off after an opening") }
  }

  if not note.released.is_empty() { @seen.add("partly released") }
  for award in @model.awards {
    check = note.grants.get(award.id) else continue
    verdict = if check.is_credited { "credited" } else { "not credited" }
    @seen.add(if @model.is_short(award) { "short and {verdict}" } else { verdict })
    if not check.is_credited and not @model.loses_papers_from(award, @model.repaid_on(award)) {
      @seen.add("not credited because of a handover")
    }
  }
}

// Most handovers name a paper that's been requested, or a part around it. They're dated around its
// request, its release or the end of a grant.
fn World.hand_over(edit self) {
  requested = @model.papers.filter(paper => paper.gone is not none)
  var part = @any_part(), days: List<Int> = [@today, @any_day()]
  if not requested.is_empty() and @dice.below(4) > 0 {
    paper = requested[@dice.below(requested.size)]
    gone = paper.gone else panic("it's been requested")
    if not paper.id.starts_with(part) { part = paper.id }
    days.extend([gone.requested, gone.released])
    days.extend(@model.awards.map(award => award.ends).filter(ends => ends <= gone.released))
  }

  on = days[@dice.below(days.size)] + @dice.below(3) - 1
  after = @model.handed_over(part, on) catch refusal {
    expect @deposit.hand_over(part, date(on)) fails refusal
    @seen.add("handover: {refusal.name}")
    return
  }

  @deposit.hand_over(part, date(on))
  for paper in after.papers {
    expect @deposit.collection.withdrawn.get(paper.id)?.released
      == paper.gone.map(gone => date(gone.released))
  }

  expect @deposit.bills == after.bills and @deposit.notes == after.notes
  expect @deposit.preview(Cancellation {
    date: date(on),
    parts: [part],
  }) fails :already_released_by(part, date(on))

  is_early = @model.papers.any(
    paper => paper.id.starts_with(part) and paper.gone is some(gone) and on < gone.released
  )
  @seen.add(if is_early { "handover: early" } else { "handover: no change" })
  for award in after.awards {
    if after.is_short(award) and not @model.is_short(award) { @seen.add("handover: left short") }
  }

  @model = after
}

// Returns the kinds of answer that came up.
fn run_history(seed: Int, has_handovers: Bool = false) -> Set<Text> {
  var world = World.new(seed)
  for number in 0..16 { world.add_folder(number) }
  for number in 0..3 { world.record_grant("grant {number}") }

  // A third of the histories call nothing off.
  cancellations_in_8 = world.dice.below(3)
  for number in 16..50 {
    if world.dice.below(8) < cancellations_in_8 { world.cancel() }
    if has_handovers and world.dice.below(3) == 0 { world.hand_over() }
    match world.dice.below(16) {
      0 | 1 => world.add_folder(number)
      2 => if world.dice.below(3) == 0 { world.give_or_open(is_gift: true) }
      3 | 4 => world.give_or_open(is_gift: false)
      5..=7 => world.record_work("work {number}", world.any_part(), world.dice.below(9999), none)
      8 | 9 => world.record_grant("grant {number}")
      10 | 11 => world.today += world.dice.days(900)
      else => world.withdraw()
    }
  }

  world.seen
}

test "every bill agrees with the model" (seed: u32) { _ = run_history(seed) }

test "every bill agrees with the model, when papers are handed over" (seed: u32) {
  _ = run_history(seed, has_handovers: true)
}

// Few histories have a folder that waits for one grant while another can just spare the next.
test "every bill agrees with the model, in many more histories" {
  set_time_limit(120s)
  var seen = Set<Text>()
  for seed in 0..1000 { seen.add_all(run_history(seed)) }

  // A change to the dice mustn't stop a kind of answer from being compared.
  expect seen.keys().sorted() == [
    "already_released_by",
    "already_requested",
    "already_short",
    "before_last_request",
    "called off after a gift",
    "called off after an opening",
    "credited",
    "ended",
    "gift or opening: already_requested",
    "gift or opening: nothing_held",
    "given_outright",
    "grant: already_requested_by",
    "grant: nothing_held_on",
    "late_for_grant",
    "late_for_work",
    "not_yet_received",
    "nothing_held",
    "nothing_waiting",
    "outside_grant",
    "paid_by_grant",
    "partly released",
    "repaid",
    "repaid_before",
    "satisfied",
    "short and credited",
    "short and not credited",
    "term_ended",
    "waits",
    "work: already_requested_by",
    "work: nothing_held_on",
    "years_open",
  ]
}

// Few of those histories repay a grant that an earlier bill had left short, and then call that off.
test "every credit note agrees with the model, when grants come late and minds change often" {
  set_time_limit(120s)
  var histories = Map<Text, Int>()
  for seed in 0..300 {
    var world = World.new(seed)
    for number in 0..12 { world.add_folder(number) }
    world.today += 500
    world.record_work("work", "h", 9999, none)
    for number in 0..40 {
      match world.dice.below(8) {
        0 => world.record_grant("grant {number}")
        1..=4 => world.withdraw(repays_in_4: 3)
        else => world.cancel()
      }
    }

    for kind in world.seen { histories.increment(kind) }
  }

  for kind in ["credited", "short and credited", "short and not credited"] {
    expect histories[kind] >= 10
  }
}

// Few of those histories hand over papers that a grant needs, and then call off its repayment.
test "every handover agrees with the model, when families wait and then collect early" {
  set_time_limit(120s)
  var histories = Map<Text, Int>()
  for seed in 0..800 {
    var world = World.new(seed)
    for number in 0..12 { world.add_folder(number) }
    world.today += 500
    world.record_work("work", "h", 9999, none)
    for number in 0..6 {
      world.record_grant("grant {number}")
      world.withdraw(repays_in_4: 0)
      world.record_grant("late grant {number}")
      if world.dice.below(2) == 0 { world.withdraw(repays_in_4: 4) }
      for _ in 0..4 { world.hand_over() }
      for _ in 0..3 { world.cancel() }
    }

    for kind in world.seen { histories.increment(kind) }
  }

  for kind in [
    "handed_over",
    "handover: early",
    "handover: left short",
    "handover: needed_by_grant",
    "handover: no change",
    "handover: not_yet_requested",
    "handover: nothing_waiting",
    "not credited because of a handover",
  ] {
    expect histories[kind] >= 10
  }
}
