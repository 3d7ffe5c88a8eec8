import ./samples { day, folder }

// hale
//   letters
//     box: a (10 pages), b (20)
//     c (30, a gift)
//   d (40)
fn hale() -> Deposit {
  var deposit = Deposit.new(Agreement { collection: "hale", notice_days: 30 })
  deposit.add_series(Container { id: "letters", parent: "hale" })
  deposit.add_box(Container { id: "box", parent: "letters" })
  deposit.add_folder(folder("a", "box", 10))
  deposit.add_folder(folder("b", "box", 20))
  deposit.add_folder(folder("c", "letters", 30, :gift))
  deposit.add_folder(folder("d", "hale", 40))
  deposit
}

fn ask(parts: [Text], date: Str = "2020-06-01") -> Request { Request { date: day(date), parts } }

test "a series is released after the notice, without its gifts" {
  bill = hale().quote(ask(["letters"]))
  expect bill.releases.keys() == ["a", "b"] and bill.gifts == ["c"]
  expect bill.releases["a"].date == day("2020-07-01")
}

test "parts that overlap take each folder once, in the order asked for" {
  expect hale().quote(ask(["d", "b", "hale", "b"])).releases.keys() == ["d", "b", "a"]
}

test "a gift can't be withdrawn, whenever it was given" {
  var deposit = hale()
  expect deposit.withdraw(ask(["d", "c"])) fails :given_outright("c")
  deposit.give("box")
  expect deposit.withdraw(ask(["letters"])) fails :given_outright("letters")
  expect deposit.withdraw(ask(["hale"])).releases.keys() == ["d"]
}

test "a folder that has been withdrawn can't be withdrawn again, or given" {
  var deposit = hale()
  _ = deposit.withdraw(ask(["a"]))
  expect deposit.withdraw(ask(["a"])) fails :nothing_held("a")
  expect deposit.give("a") fails :nothing_held("a")
  expect deposit.withdraw(ask(["box"])).releases.keys() == ["b"]
}

test "a request that's refused changes nothing" {
  var deposit = hale()
  expect deposit.withdraw(ask([])) fails :empty_request
  expect deposit.withdraw(ask(["a", "x"])) fails :unknown_part("x")
  expect deposit.withdraw(ask(["a"], "2009-12-31")) fails :not_yet_received("a", _)
  expect deposit.withdraw(ask(["a"], "9999-12-31")) fails :past_the_calendar
  expect deposit.collection == hale().collection and deposit.bills.is_empty()
}

test "requests come in the order of their dates" {
  var deposit = hale()
  _ = deposit.withdraw(ask(["a"], "2020-06-01"))
  expect deposit.quote(ask(["b"], "2020-05-31")) fails :before_last_request(_)
  expect deposit.quote(ask(["b"], "2020-06-01")).releases.has("b")
}
