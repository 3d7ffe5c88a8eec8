import ./bill { Basis }
import ./collection { Id }
import ./amounts { Hundredths, Percent }
import ./samples { day, folder }

// hale
//   letters
//     box: a (10 pages), b (20)
//     c (30, a gift)
//   d (40)
fn hale() -> Deposit {
  var deposit = Deposit.new(Agreement {
    collection: "hale",
    term_ends: day("2040-01-01"),
    notice_days: 30,
    percent_off_per_year: 7.5,
  })

  deposit.add_series(Container { id: "letters", parent: "hale" })
  deposit.add_box(Container { id: "box", parent: "letters" })
  deposit.add_folder(folder("a", "box", 10))
  deposit.add_folder(folder("b", "box", 20))
  deposit.add_folder(folder("c", "letters", 30, :gift))
  deposit.add_folder(folder("d", "hale", 40))
  deposit
}

fn ask(parts: [Text], date: Str = "2020-06-01") -> Request { Request { date: day(date), parts } }

test "a series is released after the notice, without its gifts" {
  bill = hale().quote(ask(["letters"]))
  expect bill.releases.keys() == ["a", "b"] and bill.gifts == ["c"]
  expect bill.releases["a"].date == day("2020-07-01")
}

test "parts that overlap take each folder once, in the order asked for" {
  expect hale().quote(ask(["d", "b", "hale", "b"])).releases.keys() == ["d", "b", "a"]
}

test "a gift can't be withdrawn, whenever it was given" {
  var deposit = hale()
  expect deposit.withdraw(ask(["d", "c"])) fails :given_outright("c")
  deposit.give("box")
  expect deposit.withdraw(ask(["letters"])) fails :given_outright("letters")
  expect deposit.withdraw(ask(["hale"])).releases.keys() == ["d"]
}

test "a folder that has been withdrawn can't be withdrawn again, or given" {
  var deposit = hale()
  _ = deposit.withdraw(ask(["a"]))
  expect deposit.withdraw(ask(["a"])) fails :already_requested("a")
  expect deposit.give("a") fails :already_requested("a")
  expect deposit.withdraw(ask(["box"])).releases.keys() == ["b"]
}

test "a request that's refused changes nothing" {
  var deposit = hale()
  expect deposit.withdraw(ask([])) fails :empty_request
  expect deposit.withdraw(ask(["a", "x"])) fails :unknown_part("x")
  expect deposit.withdraw(ask(["a"], "2009-12-31")) fails :not_yet_received("a", _)
  expect deposit.withdraw(ask(["a"], "9999-12-31")) fails :past_the_calendar
  expect deposit.collection == hale().collection and deposit.bills.is_empty()
}

test "requests come in the order of their dates" {
  var deposit = hale()
  _ = deposit.withdraw(ask(["a"], "2020-06-01"))
  expect deposit.quote(ask(["b"], "2020-05-31")) fails :before_last_request(_)
  expect deposit.quote(ask(["b"], "2020-06-01")).releases.has("b")
}

fn work(id: Id, part: Id, cost: Money, date: Str = "2015-01-01") -> Work {
  Work { id, part, kind: :cataloging, date: day(date), cost }
}

fn shares(deposit: Deposit, work_id: Str) -> List<Text> {
  deposit.costs[work_id].shares.map(share => "{share.folder} {share.amount}")
}

test "work at each level is billed by pages, and the archive bears a gift's share" {
  var deposit = hale()
  deposit.record_work(work("survey", "hale", 1000))
  deposit.record_work(work("listing", "letters", 100))
  deposit.record_work(work("repair", "d", 7))
  expect shares(deposit, "listing") == ["a 16.66", "b 33.34", "c 50.00"]

  bill = deposit.quote(ask(["letters"]))
  expect bill.charges.keys() == ["survey", "listing"]
  expect bill.charges["survey"].map(charge => charge.amount) == [100, 200]
  expect bill.total == 350
}

test "a folder that arrives between two requests doesn't shift a cost" {
  var deposit = hale()
  deposit.record_work(work("listing", "box", 90))
  expect deposit.withdraw(ask(["a"])).total == 30
  deposit.add_folder(Folder { ..folder("e", "box", 1000), received: day("2020-06-01") })
  expect deposit.withdraw(ask(["box"])).total == 60
}

test "work is shared only by the folders that were held on its day" {
  var deposit = hale()
  deposit.add_folder(Folder { ..folder("e", "box", 20), received: day("2021-01-01") })
  _ = deposit.withdraw(ask(["a"], "2020-06-01"))
  deposit.record_work(work("same day", "box", 60, "2020-06-01"))
  deposit.record_work(work("next day", "box", 60, "2020-06-02"))
  deposit.record_work(work("next year", "box", 60, "2021-01-01"))
  expect shares(deposit, "same day") == ["a 20.00", "b 40.00"]
  expect shares(deposit, "next day") == ["b 60.00"]
  expect shares(deposit, "next year") == ["b 30.00", "e 30.00"]
}

test "a part's papers had been requested, even if more of them arrived later" {
  var deposit = hale()
  _ = deposit.withdraw(ask(["box"], "2020-06-01"))
  deposit.add_folder(Folder { ..folder("e", "box", 20), received: day("2021-01-01") })
  repair = work("repair", "box", 60, each("2020-06-02", "2020-12-31"))
  expect deposit.record_work(repair) fails :already_requested_by("box", repair.date)
}

test "work that's dated after a request isn't billed to it" {
  var deposit = hale()
  deposit.record_work(work("repair", "a", 5, "2020-06-02"))
  expect deposit.quote(ask(["a"], "2020-06-01")).total == 0
  expect deposit.quote(ask(["a"], "2020-06-02")).total == 5
}

test "work that can't be divided or counted is refused" {
  var deposit = hale()
  most = Hundredths.units(Int.max_value())
  deposit.record_work(work("all", "box", most))
  expect deposit.record_work(work("all", "a", 0)) fails :duplicate_id("all")
  expect deposit.record_work(work("early", "a", 0, "2009-12-31")) fails :nothing_held_on("a", _)
  expect deposit.record_work(work("more", "a", 0.01)) fails :too_much_money
  expect deposit.quote(ask(["box"])).total == most
}

fn charge_for_a(deposit: Deposit, requested: Str) -> (Basis, Money) {
  charge = deposit.quote(ask(["a"], requested)).charges["repair"][0]
  (charge.basis, charge.amount)
}

fn repaired_in_2015() -> Deposit {
  var deposit = hale()
  deposit.record_work(work("repair", "a", 100.01, "2015-01-01"))
  deposit
}

test "each full year of access before the release takes a part off" {
  var deposit = repaired_in_2015()
  expect charge_for_a(deposit, "2020-06-01") == (:years_open(0), 100.01)

  deposit.open("letters", day("2018-07-01"))
  expect charge_for_a(deposit, "2016-01-01") == (:years_open(0), 100.01)
  expect charge_for_a(deposit, "2020-05-31") == (:years_open(1), 92.50)
  expect charge_for_a(deposit, "2020-06-01") == (:years_open(2), 85.00)
  expect charge_for_a(deposit, "2031-06-01") == (:years_open(13), 2.50)
  expect charge_for_a(deposit, "2032-06-01") == (:years_open(14), 0)
}

test "access counts from the earliest opening, but not from before the work" {
  var deposit = repaired_in_2015()
  deposit.open("a", day("2018-01-01"))
  deposit.open("hale", day("2011-01-01"))
  deposit.open("box", day("2019-01-01"))
  expect charge_for_a(deposit, "2020-06-01") == (:years_open(5), 62.50)
}

test "a year from 29 February is full on 1 March" {
  var deposit = repaired_in_2015()
  deposit.open("a", day("2016-02-29"))
  expect charge_for_a(deposit, "2017-01-29").0 == :years_open(0)
  expect charge_for_a(deposit, "2017-01-30").0 == :years_open(1)
}

test "papers that are released once the term has ended owe nothing for work" {
  deposit = repaired_in_2015()
  expect charge_for_a(deposit, "2039-12-01") == (:years_open(0), 100.01)
  expect charge_for_a(deposit, "2039-12-02") == (:term_ended, 0)
}

fn grant(id: Id, part: Id, keep_percent: Percent, ends: Str = "2025-01-01") -> Grant {
  Grant { id, part, amount: 500, awarded: day("2015-01-01"), ends: day(ends), keep_percent }
}

test "a grant is repaid by the request that breaks it, and by no other" {
  var deposit = hale()
  deposit.record_grant(grant("fund", "hale", 90))

  first = deposit.withdraw(ask(["a"]))
  expect first.grants["fund"]
    == GrantCheck { covered_pages: 100, kept_pages: 90, outcome: :satisfied, amount: 0 }

  second = deposit.withdraw(ask(["b"]))
  expect second.grants["fund"].outcome == :repaid and second.total == 500

  third = deposit.withdraw(ask(["d"]))
  expect third.grants["fund"].outcome == :repaid_before and third.total == 0
}

test "gifts count toward what stays" {
  var deposit = hale()
  deposit.record_grant(grant("half", "letters", 50))
  deposit.record_grant(grant("more", "letters", 50.01))
  bill = deposit.quote(ask(["hale"]))
  expect bill.grants["half"].outcome == :satisfied and bill.grants["more"].outcome == :repaid
}

test "papers that arrived after a grant neither help nor break it" {
  var deposit = hale()
  deposit.add_folder(Folder { ..folder("e", "box", 1000), received: day("2015-01-02") })
  deposit.record_grant(grant("fund", "box", 90))
  expect deposit.quote(ask(["e"])).grants["fund"].outcome == :satisfied
  expect deposit.quote(ask(["a"])).grants["fund"].outcome == :repaid
}

test "a folder that's recorded after work and a grant is refused, unless it arrived after both" {
  var deposit = hale()
  deposit.record_grant(grant("fund", "box", 90))
  late = folder("e", "box", 1000)
  expect deposit.add_folder(late) fails :late_for_grant("e", "fund")
  deposit.record_work(work("listing", "box", 90))
  expect deposit.add_folder(late) fails :late_for_work("e", "listing")
  expect deposit.collection == hale().collection

  deposit.add_folder(Folder { ..late, received: day("2015-01-02") })
  bill = deposit.quote(ask(["e"]))
  expect bill.charges.is_empty()
  expect bill.grants["fund"]
    == GrantCheck { covered_pages: 30, kept_pages: 30, outcome: :satisfied, amount: 0 }
}

test "a late folder is refused in parts that are newer than the work, however deep" {
  var deposit = hale()
  deposit.record_work(work("listing", "letters", 90))
  deposit.add_series(Container { id: "attic", parent: "letters" })
  deposit.add_box(Container { id: "trunk", parent: "attic" })
  late = folder("e", each("attic", "trunk"), 1)
  expect deposit.add_folder(late) fails :late_for_work("e", "listing")
  deposit.add_folder(Folder { ..late, parent: "hale" })
}

test "a late folder that doesn't fit is refused for that" {
  var deposit = hale()
  deposit.record_work(work("survey", "hale", 90))
  expect deposit.add_folder(folder("a", "box", 1)) fails :duplicate_id("a")
  expect deposit.add_folder(folder("e", "x", 1)) fails :unknown_part("x")
  expect deposit.add_folder(folder("e", "a", 1)) fails :misplaced("e", "a")
  expect deposit.add_folder(folder(each("a", "e"), "box", Int.max_value())) fails :too_many_pages
}

test "papers are free to leave on the day that a grant ends" {
  var deposit = hale()
  deposit.record_grant(grant("fund", "a", 100, "2020-07-01"))
  expect deposit.quote(ask(["a"], "2020-05-31")).grants["fund"].outcome == :repaid
  expect deposit.quote(ask(["a"], "2020-06-01")).grants["fund"].outcome == :ended
}

test "a grant doesn't bind a request that's dated before its award" {
  var deposit = hale()
  deposit.record_grant(grant("fund", "hale", 100))
  expect deposit.withdraw(ask(["a"], "2014-12-31")).grants.is_empty()
  expect deposit.quote(ask(["b"])).grants["fund"].covered_pages == 90
}

test "a grant that's recorded late is repaid by the next request that takes its papers" {
  var deposit = hale()
  _ = deposit.withdraw(ask(["b"]))
  deposit.record_grant(grant("fund", "box", 50))
  expect deposit.withdraw(ask(["d"])).grants["fund"].outcome == :already_short
  expect deposit.withdraw(ask(["a"])).grants["fund"].outcome == :repaid
}

test "a grant that can't be pledged or counted is refused" {
  var deposit = hale()
  deposit.record_grant(grant("fund", "box", 50))
  expect deposit.record_grant(grant("fund", "d", 50)) fails :duplicate_id("fund")
  expect deposit.record_grant(grant("other", "x", 50)) fails :unknown_part("x")
  huge = Grant { ..grant("huge", "d", 50), amount: Hundredths.units(Int.max_value()) }
  expect deposit.record_grant(huge) fails :too_much_money
}

test "a family that repays a grant doesn't also pay for the work that it funded" {
  var deposit = hale()
  deposit.record_grant(grant("fund", "box", 100))
  deposit.record_work(Work { ..work("funded", "box", 500), paid_by: "fund" })
  deposit.record_work(work("own", "box", 30))
  bill = deposit.quote(ask(["box"]))
  expect bill.charges["funded"].all(charge => charge.basis == :paid_by_grant)
  expect bill.total == 530
}

test "a grant can't pay for more than its amount" {
  var deposit = hale()
  funded = Work { ..work("first", "box", 300), paid_by: "fund" }
  expect deposit.record_work(funded) fails :unknown_grant("fund")
  deposit.record_grant(grant("fund", "box", 100))
  deposit.record_work(funded)
  expect deposit.record_work(Work { ..funded, id: "second", cost: 200.01 }) fails :grant_overspent(
    _
  )
  deposit.record_work(Work { ..funded, id: "second", cost: 200 })
}

test "a grant pays for work at any depth in its part, and spends nothing on work that's refused" {
  var deposit = hale()
  deposit.record_grant(grant("fund", "letters", 100))
  deposit.add_folder(Folder { ..folder("e", "box", 1), received: day("2016-01-01") })
  outside = each("d", "hale")
  funded = Work { ..work("repair", outside, 500, "2016-01-01"), paid_by: "fund" }
  expect deposit.record_work(funded) fails :outside_grant("fund", "letters", outside)
  deposit.record_work(Work { ..funded, part: each("letters", "box", "a", "e") })
}

test "work outside its grant's part is refused for any other reason first" {
  var deposit = repaired_in_2015()
  deposit.record_grant(grant("fund", "box", 100))
  funded = Work { ..work("new", "d", 1), paid_by: "fund" }
  most = Hundredths.units(Int.max_value())
  expect deposit.record_work(Work { ..funded, id: "repair" }) fails :duplicate_id("repair")
  expect deposit.record_work(Work { ..funded, part: "x" }) fails :unknown_part("x")
  expect deposit.record_work(Work { ..funded, cost: most }) fails :too_much_money
  expect deposit.record_work(Work { ..funded, cost: 500.01 }) fails :grant_overspent("fund")
  early = Work { ..funded, date: day("2009-12-31") }
  expect deposit.record_work(early) fails :nothing_held_on("d", _)
}

fn ask_to_wait(parts: [Text]) -> Request { Request { ..ask(parts), grants: :wait } }

fn dates(bill: Bill) -> List<Text> {
  bill.releases.map((id, release) => "{id} {release.date} {release.waits_for else "-"}")
}

test "a family that waits gets what the grant can spare at once, in the order asked for" {
  var deposit = hale()
  deposit.record_grant(grant("fund", "hale", 50))

  bill = deposit.quote(ask_to_wait(["d", "b", "a"]))
  expect dates(bill) == ["d 2020-07-01 -", "b 2025-01-01 fund", "a 2020-07-01 -"]
  expect bill.grants["fund"].outcome == :satisfied and bill.total == 0
  expect dates(deposit.quote(ask_to_wait(["hale"])))
    == ["a 2020-07-01 -", "b 2020-07-01 -", "d 2025-01-01 fund"]
}

test "a folder waits for the last grant that needs it, and so spares the others" {
  var deposit = hale()
  deposit.record_grant(grant("long", "b", 100, "2030-01-01"))
  deposit.record_grant(grant("short", "letters", 60, "2025-01-01"))
  expect dates(deposit.quote(ask_to_wait(["b", "a"]))) == ["b 2030-01-01 long", "a 2020-07-01 -"]
}

test "nobody waits for a grant that has been repaid" {
  var deposit = hale()
  deposit.record_grant(grant("fund", "box", 100))
  _ = deposit.withdraw(ask(["a"]))
  expect dates(deposit.quote(ask_to_wait(["b"]))) == ["b 2020-07-01 -"]
}

test "the years of waiting count as access" {
  var deposit = repaired_in_2015()
  deposit.open("a", day("2015-01-01"))
  deposit.record_grant(grant("fund", "a", 100))
  expect deposit.quote(ask_to_wait(["a"])).charges["repair"][0].basis == :years_open(10)
}

// The notice on a request of 2020-06-01 is over on 2020-07-01.
fn call_off(parts: [Text], date: Str = "2020-06-30") -> Cancellation {
  Cancellation { date: day(date), parts }
}

fn credits(note: CreditNote) -> List<Text> {
  note.credits.map((id, lines) => {
    "{id}: {lines.map(line => "{line.folder} {line.amount}").join(", ")}"
  })
}

test "a cancellation credits its folders' lines from every bill, in a bill's order" {
  var deposit = hale()
  deposit.record_work(work("repair", "a", 7))
  deposit.record_work(work("survey", "hale", 1000))
  for part in ["d", "b", "a"] { _ = deposit.withdraw(ask([part])) }

  note = deposit.cancel(call_off(["b", "letters"]))
  expect note.called_off.keys() == ["b", "a"]
  expect credits(note) == ["repair: a 7.00", "survey: a 100.00, b 200.00"]
  expect note.total == 307 and note.balance == 400
  expect deposit.notes == [note] and deposit.balance == 400 and deposit.bills.size == 3
}

test "a folder is credited what its latest bill charged, and only once" {
  var deposit = repaired_in_2015()
  deposit.record_work(work("listing", "box", 90))
  _ = deposit.withdraw(ask(["box"]))
  expect deposit.cancel(call_off(["a"])).total == 130.01
  expect deposit.cancel(call_off(["a"])) fails :nothing_waiting("a")

  deposit.open("a", day("2019-01-01"))
  _ = deposit.withdraw(ask(["a"]))
  note = deposit.cancel(call_off(["box"]))
  expect credits(note) == ["repair: a 92.50", "listing: a 27.75, b 60.00"] and note.balance == 0
}

test "a share that wasn't billed isn't credited, and is billed when it's next requested" {
  var deposit = hale()
  deposit.record_work(work("dated later", "a", 5, "2020-06-02"))
  _ = deposit.withdraw(ask(["a"]))
  deposit.record_work(work("recorded later", "a", 7))
  expect deposit.cancel(call_off(["a"])).credits.is_empty()
  expect deposit.quote(ask(["a"], "2020-06-02")).total == 12
}

test "a folder can be called off until the day before its release, even before its request" {
  var deposit = hale()
  _ = deposit.withdraw(ask(["a"], "2020-06-01"))
  _ = deposit.withdraw(ask(["b"], "2020-06-02"))
  expect deposit.preview(call_off(["box"], each("1900-01-01", "2020-06-30"))).called_off.size == 2

  note = deposit.preview(call_off(["box"], "2020-07-01"))
  expect note.called_off == Map.of_pairs([("b", day("2020-06-02"))])
  expect note.released == Map.of_pairs([("a", day("2020-07-01"))])
}

test "a cancellation that's refused changes nothing" {
  var deposit = repaired_in_2015()
  _ = deposit.withdraw(ask(["a"]))
  before = deposit.collection
  expect deposit.cancel(call_off(["a", "b"])) fails :nothing_waiting("b")
  expect deposit.collection == before and deposit.notes.is_empty() and deposit.balance == 100.01
}

test "a folder that's called off gains the gift and the opening that it missed, but not the work" {
  var deposit = hale()
  _ = deposit.withdraw(ask(["a"]))
  deposit.record_work(work("meanwhile", "box", 60, "2020-06-02"))
  deposit.open("box", day("2016-01-01"))
  deposit.give("box")
  _ = deposit.cancel(call_off(["a"]))
  deposit.record_work(work("afterwards", "box", 60, "2020-06-02"))
  expect shares(deposit, "meanwhile") == ["b 60.00"]
  expect shares(deposit, "afterwards") == ["a 20.00", "b 40.00"]
  expect deposit.collection.opened.keys() == ["a", "b"]
  expect deposit.collection.gifts.keys() == ["c", "b", "a"]
}

test "a gift or an opening that's refused doesn't apply once its folder is called off" {
  var deposit = repaired_in_2015()
  _ = deposit.withdraw(ask(["box"]))
  expect deposit.give("box") fails :already_requested("box")
  expect deposit.open("box", day("2016-01-01")) fails :already_requested("box")
  _ = deposit.cancel(call_off(["box"]))
  expect deposit.quote(ask(["a"])).total == 100.01
}

test "a folder that's added after a gift is on deposit again when it's called off" {
  var deposit = hale()
  deposit.give("box")
  deposit.add_folder(folder("e", "box", 1))
  _ = deposit.withdraw(ask(["e"]))
  _ = deposit.cancel(call_off(["e"]))
  expect deposit.quote(ask(["box"])).releases.keys() == ["e"]
}

test "bills that are credited can add up to more than can be counted" {
  var deposit = hale()
  most = Hundredths.units(Int.max_value())
  deposit.record_work(work("all", "box", most))
  for _ in 0..3 {
    expect deposit.withdraw(ask(["box"])).total == most
    expect deposit.cancel(call_off(["box"])).balance == 0
  }
}

test "a request counts as the last until all of it is called off" {
  var deposit = hale()
  _ = deposit.withdraw(ask(["d"], "2020-06-01"))
  _ = deposit.withdraw(ask(["box"], "2072-06-01"))
  (first, second) = each(("a", "b"), ("b", "a"))
  _ = deposit.cancel(call_off([first]))
  expect deposit.quote(ask([first])) fails :before_last_request(day("2072-06-01"))
  _ = deposit.cancel(call_off([second]))
  expect deposit.quote(ask(["a"], "2020-05-31")) fails :before_last_request(day("2020-06-01"))
  _ = deposit.cancel(call_off(["d"]))
  expect deposit.quote(ask(["a"], "2010-01-01")).releases.has("a")
}

test "the last request that stands can be several bills back" {
  var deposit = hale()
  for (part, date) in [("a", "2020-06-01"), ("b", "2021-06-01"), ("d", "2022-06-01")] {
    _ = deposit.withdraw(ask([part], date))
  }

  _ = deposit.cancel(call_off(["b"]))
  expect deposit.quote(ask(["b"])) fails :before_last_request(day("2022-06-01"))
  _ = deposit.withdraw(ask(["b"], "2023-06-01"))
  _ = deposit.cancel(call_off(["d", "b"]))
  expect deposit.quote(ask(["b"], "2020-05-31")) fails :before_last_request(day("2020-06-01"))
}

fn repayments(note: CreditNote) -> List<Text> {
  note.grants.map((id, check) => {
    "{id} {check.kept_pages}/{check.covered_pages} {check.is_credited} {check.amount}"
  })
}

test "a grant is credited once just enough stays, whichever bill repaid it, and binds again" {
  var deposit = hale()
  deposit.record_grant(grant("fund", "hale", 80))
  deposit.record_grant(grant("more", "hale", 80.01))
  _ = deposit.withdraw(ask(["a"]))
  expect deposit.withdraw(ask(["b"])).total == 1000

  note = deposit.cancel(call_off(["a"]))
  expect repayments(note) == ["fund 80/100 true 500.00", "more 80/100 false 0.00"]
  expect note.total == 500 and note.balance == 500
  expect deposit.is_repaid("more") and not deposit.is_repaid("fund")
  expect deposit.quote(ask(["a"])).total == 500
  expect dates(deposit.quote(ask_to_wait(["a"]))) == ["a 2025-01-01 fund"]
}

test "a grant is only checked if it stands repaid and covers a folder that's called off" {
  var deposit = hale()
  deposit.record_grant(grant("repaid", "a", 100))
  deposit.record_grant(grant("satisfied", "hale", 50))
  _ = deposit.withdraw(ask(["box"]))
  expect deposit.cancel(call_off(["b"])).grants.is_empty()
  expect repayments(deposit.cancel(call_off(["a"]))) == ["repaid 10/10 true 500.00"]
}

test "a grant that's still short is credited if only earlier bills take its papers early" {
  var deposit = hale()
  _ = deposit.withdraw(ask(["d"]))
  deposit.record_grant(grant("fund", "hale", 100))
  _ = deposit.withdraw(ask(["a"]))
  (date, outcome) =
    each(("2024-12-01", "fund 40/100 false 0.00"), ("2024-12-02", "fund 60/100 true 500.00"))

  _ = deposit.withdraw(ask(["b"], date))
  expect repayments(deposit.cancel(call_off(["a"]))) == [outcome]
}

// Otherwise it would stay repaid with enough pages, and calling off a later bill could credit it.
test "a grant covers a folder again if a request from before its award is called off" {
  var deposit = hale()
  deposit.record_grant(grant("fund", "box", 60))
  _ = deposit.withdraw(ask(["b"], "2014-12-31"))
  expect deposit.withdraw(ask(["a"])).total == 500
  expect repayments(deposit.cancel(call_off(["b"], "2015-01-01"))) == ["fund 20/30 true 500.00"]
}

test "a grant that was recorded while a folder was requested doesn't gain it" {
  var deposit = hale()
  _ = deposit.withdraw(ask(["b"], "2014-12-31"))
  deposit.record_grant(grant("fund", "box", 60))
  expect deposit.withdraw(ask(["a"])).total == 500
  expect deposit.cancel(call_off(["b"], "2015-01-01")).grants.is_empty()
  expect deposit.quote(ask(["b"])).grants["fund"].covered_pages == 10
}

fn release_dates(deposit: Deposit) -> List<Text> {
  deposit.collection.withdrawn.map((id, gone) => "{id} {gone.released}")
}

test "a handover releases the folders that still wait in its part, whichever bill they're on" {
  var deposit = hale()
  _ = deposit.withdraw(ask(["a"], "2020-06-01"))
  _ = deposit.withdraw(ask(["b", "d"], "2020-06-20"))
  bills = deposit.bills
  deposit.hand_over("letters", day("2020-07-02"))
  expect release_dates(deposit) == ["a 2020-07-01", "b 2020-07-02", "d 2020-07-20"]
  deposit.hand_over("hale", day("2020-06-20"))
  expect release_dates(deposit) == ["a 2020-06-20", "b 2020-06-20", "d 2020-06-20"]
  expect deposit.bills == bills and deposit.issued.size == 2
}

test "a handover on or after the release date moves no date" {
  var deposit = hale()
  _ = deposit.withdraw(ask(["a"]))
  before = deposit.collection
  deposit.hand_over("box", day(each("2020-07-01", "9999-12-31")))
  expect deposit.collection == before
}

test "papers that were handed over can't be called off, even by an earlier cancellation" {
  var deposit = repaired_in_2015()
  _ = deposit.withdraw(ask(["a"]))
  deposit.hand_over("a", day("2020-06-15"))
  expect deposit.cancel(call_off(["a"], "2020-06-15")) fails :already_released_by("a", _)
  expect deposit.cancel(call_off(["a"], each("0001-01-01", "2020-06-14"))) fails :handed_over(
    "a",
    day("2020-06-15"),
  )
  expect release_dates(deposit) == ["a 2020-06-15"] and deposit.balance == 100.01
}

test "a handover doesn't hold a folder in its part that's only requested afterwards" {
  var deposit = hale()
  _ = deposit.withdraw(ask(["a"]))
  deposit.hand_over("box", day("2020-06-15"))
  _ = deposit.withdraw(ask(["b"]))
  expect deposit.cancel(call_off(["box"], "2020-06-15")).called_off.keys() == ["b"]
}

test "a handover that's refused names the first folder in the tree, and changes nothing" {
  var deposit = hale()
  expect deposit.hand_over("x", day("2020-06-01")) fails :unknown_part("x")
  expect deposit.hand_over("hale", day("2020-06-01")) fails :nothing_waiting("hale")
  for (part, date) in [("a", "2020-06-01"), ("d", "2020-06-03"), ("b", "2020-06-04")] {
    _ = deposit.withdraw(ask([part], date))
  }

  before = deposit.collection
  expect deposit.hand_over("hale", day("2020-06-02")) fails :not_yet_requested(
    "b",
    day("2020-06-04"),
  )
  expect deposit.collection == before
}

test "papers that wait for a grant can't be handed over until it ends" {
  var deposit = hale()
  deposit.record_grant(grant("fund", "box", 50))
  deposit.record_grant(grant("other", "box", 50))
  _ = deposit.withdraw(ask_to_wait(["box"]))
  before = deposit.collection
  expect deposit.hand_over("box", day(each("2020-06-01", "2024-12-31"))) fails :needed_by_grant(
    "box",
    "fund",
    day("2025-01-01"),
  )
  expect deposit.collection == before and deposit.preview(call_off(["box"])).called_off.size == 2

  deposit.hand_over("a", day("2020-06-01"))
  deposit.hand_over("box", day("2025-01-01"))
  expect release_dates(deposit) == ["a 2020-06-01", "b 2025-01-01"]
}

test "a grant that ends during the notice lets go of just what it can spare" {
  var deposit = hale()
  deposit.record_grant(grant("fund", "hale", 80, "2020-07-01"))
  expect deposit.withdraw(ask(["box"])).grants["fund"].outcome == :ended
  deposit.hand_over("b", day("2020-06-30"))
  expect deposit.hand_over("a", day("2020-06-30")) fails :needed_by_grant("a", "fund", _)
}

test "papers that wait can be handed over once the grant can spare them" {
  var deposit = hale()
  deposit.record_grant(grant("fund", "hale", 80))
  _ = deposit.withdraw(ask_to_wait(["box"]))
  _ = deposit.cancel(call_off(["a"]))
  deposit.hand_over("b", day("2021-01-01"))
  expect deposit.quote(ask(["a"])).grants["fund"]
    == GrantCheck { covered_pages: 100, kept_pages: 70, outcome: :repaid, amount: 500 }
}

test "a repayment that let papers be handed over stands when its own bill is called off" {
  var deposit = hale()
  deposit.record_grant(grant("fund", "box", 100))
  _ = deposit.withdraw(ask_to_wait(["b"]))
  expect deposit.withdraw(ask(["a"])).total == 500
  deposit.hand_over("b", day("2020-06-15"))
  expect repayments(deposit.cancel(call_off(["a"]))) == ["fund 10/30 false 0.00"]
  expect deposit.cancel(call_off(["b"], "2020-06-14")) fails :handed_over("b", _)
}

fn with_grant_recorded_after_b() -> Deposit {
  var deposit = hale()
  _ = deposit.withdraw(ask(["b"]))
  deposit.record_grant(grant("fund", "box", 50, "2020-06-20"))
  deposit
}

test "a grant that was recorded after the request doesn't stop its handover" {
  var deposit = with_grant_recorded_after_b()
  deposit.hand_over("b", day("2020-06-01"))
  expect deposit.quote(ask(["a"])).grants["fund"].kept_pages == 10
}

test "a handover can't put a later request in breach of a grant that was recorded in between" {
  var deposit = with_grant_recorded_after_b()
  _ = deposit.withdraw(ask(["a"]))
  (first, second) = each(("a", "b"), ("b", "a"))
  deposit.hand_over(first, day("2020-06-01"))
  expect deposit.hand_over(second, day("2020-06-01")) fails :needed_by_grant(second, "fund", _)
}
