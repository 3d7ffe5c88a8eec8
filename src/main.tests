// These tests run the real main on a simulated machine.
import unix { FileControl }
import server/scenarios {
  CommandResult, check_all_or_nothing, check_concurrent, main_host, read_file, read_file_bytes,
  run_command, start_command, write_file,
}

const hale: Str = embed "../examples/hale.jsonl"

fn with_tool(scene: fn()) {
  scenarios.run(main, autostart: false, files: [("hale", hale)], scene)
}

fn failure(exit_code: u8, message: Str) -> CommandResult {
  CommandResult { exit_code, stderr: "papers: {message}\n" }
}

test "a quote changes nothing, and is the bill that a withdrawal then issues" with scenarios {
  with_tool(() => {
    quote = run_command("quote hale letters --date 2027-01-08 --wait")
    expect quote.stdout.ends_with("Total due: 447.99\n") and read_file("hale") == hale
    expect run_command("bills hale") == CommandResult {}
    expect run_command("withdraw hale letters --date 2027-01-08 --wait") == quote
    expect run_command("bills hale") == quote
  })
}

test "several requests cost what one would" with scenarios {
  with_tool(() => {
    expect run_command("quote hale hale --date 2027-01-08").stdout.ends_with("due: 3,433.33\n")
    for part in ["edith", "letters", "hale"] {
      expect run_command("withdraw hale {part} --date 2027-01-08").exit_code == 0
    }

    bills = run_command("bills hale --json").stdout.lines().map(line => json.decode<Bill>(line))
    expect bills.map(bill => bill.total) == [320, 2713.33, 400]
  })
}

test "a failure says why, and leaves the journal alone" with scenarios {
  with_tool(() => {
    command = each("quote", "withdraw")
    write_file("bad", "\n\{\}")
    expect run_command("{command} hale tom mill --date 2027-01-08")
      == failure(1, `"mill" was given to the archive, and can't be withdrawn`)
    expect run_command("{command} bad tom --date 2027-01-08")
      == failure(2, `line 2: "type": is needed`)
    expect run_command("{command} x tom --date 2027-01-08")
      == failure(2, `"x": no such file or folder`)
    expect run_command("{command} hale tom").exit_code == 2
    expect run_command("{command} hale --date 2027-01-08").exit_code == 2
    expect read_file("hale") == hale and read_file("x") is none
  })
}

// Tom's letters wait until 2031, Edith's leave in April, and the letters about the mill are a gift.
fn with_letters_withdrawn(scene: fn()) {
  with_tool(() => {
    withdrawal = run_command("withdraw hale letters --date 2027-01-08 --wait")
    expect withdrawal.stdout.ends_with("Total due: 447.99\n")
    scene()
  })
}

fn add_line(line: Str) {
  saved = read_file("hale") else panic("the journal is there")
  write_file("hale", "{saved}{line}\n")
}

fn expect_refused(parts: Str, date: Str, reason: Str) {
  before = read_file("hale")
  for command in ["quote", "withdraw"] {
    expect run_command("{command} hale {parts} --date {date}") == failure(1, reason)
    expect read_file("hale") == before
  }
}

fn already_requested(part: Str) -> Text {
  "the deposited papers in \"{part}\" have already been requested"
}

fn given_outright(part: Str) -> Text {
  "\"{part}\" was given to the archive, and can't be withdrawn"
}

test "a part with papers on a bill has been requested, even if it also has gifts" with scenarios {
  with_letters_withdrawn(() => {
    expect_refused("letters", "2027-01-09", already_requested("letters"))
    expect run_command("withdraw hale diaries --date 2027-02-01").stdout.ends_with("due: 400.00\n")
    expect_refused("hale", "2027-03-01", already_requested("hale"))
  })
}

test "papers have been requested whether they still wait or have left" with scenarios {
  with_letters_withdrawn(() => {
    expect_refused("tom", "2027-01-09", already_requested("tom"))
    expect_refused("box-1", "2032-01-01", already_requested("box-1"))
  })
}

test "a box of gifts was given, even if a bill lists them as staying" with scenarios {
  with_letters_withdrawn(() => expect_refused("box-2", "2027-01-09", given_outright("box-2")))
}

test "the first part that's refused gives the reason" with scenarios {
  with_letters_withdrawn(() => {
    expect_refused("mill letters", "2027-01-09", given_outright("mill"))
    expect_refused("diaries letters mill", "2027-01-09", already_requested("letters"))
  })
}

test "an empty box holds no papers, and a later deposit in it can be requested" with scenarios {
  with_letters_withdrawn(() => {
    add_line(`{"type":"box","id":"box-3","parent":"letters"}`)
    expect_refused("box-3", "2027-03-01", `the archive holds no papers in "box-3"`)

    add_line(
      `{"type":"folder","id":"cards","parent":"box-3","pages":10,"received":"2027-02-01","tenure":"deposit"}`
    )
    bill = json.decode<Bill>(run_command("quote hale letters --date 2027-03-01 --json").stdout)
    expect bill.releases.map((id, release) => "{id} {release.date}") == ["cards 2027-05-30"]
    expect bill.gifts == ["mill"] and bill.total == 0
  })
}

test "papers that have been requested can't be given or opened" with scenarios {
  line = each(`{"type":"gift","part":"tom"}`, `{"type":"opening","part":"tom","date":"2027-02-01"}`)
  with_letters_withdrawn(() => {
    add_line(line)
    expect run_command("bills hale") == failure(2, "line 22: {already_requested("tom")}")
  })
}

// The journal's last line has to be the one that's refused.
fn expect_line_refused(reason: Str) {
  before = read_file("hale") else panic("the journal is there")
  refused = failure(2, "line {before.lines().size}: {reason}")
  expect run_command("bills hale") == refused
  for command in ["quote", "withdraw"] {
    expect run_command("{command} hale diaries --date 2027-01-08") == refused
  }

  expect read_file("hale") == before
}

fn expect_accepted() { expect run_command("bills hale").exit_code == 0 }

fn quote_for(part: Str) -> Bill {
  json.decode<Bill>(run_command("quote hale {part} --date 2027-01-08 --json").stdout)
}

fn found_in(parent: Str, received: Str, tenure: Str = "deposit") -> Text {
  `{"type":"folder","id":"found","parent":"PARENT","pages":900,"received":"DATE","tenure":"TENURE"}`
    .replace("PARENT", parent)
    .replace("DATE", received)
    .replace("TENURE", tenure)
}

fn recorded_late(kind: Str, id: Str) -> Text {
  "\"found\" has to be recorded before the {kind} \"{id}\", since it had been received by then"
}

test "a folder that's recorded late is refused for the first work that it missed" with scenarios {
  (received, work) = each(
    ("2015-01-12", "survey"),
    ("2015-06-01", "survey"),
    ("2015-06-02", "listing"),
    ("2021-04-01", "repairs"),
    ("2022-02-01", "repairs"),
  )

  with_tool(() => {
    add_line(found_in("box-1", received))
    expect_line_refused(recorded_late("work", work))
  })
}

test "a late folder pays its share once its line is moved up" with scenarios {
  with_tool(() => {
    tom = hale.lines()[7]
    write_file("hale", hale.replace(tom, "{tom}\n{found_in("box-1", "2015-01-12")}"))
    expect quote_for("found").total == 3268.75
  })
}

test "a folder that's received after all the work and grants owes nothing" with scenarios {
  with_tool(() => {
    add_line(found_in("box-1", "2022-02-02"))
    expect quote_for("found").total == 0
  })
}

test "a late gift that missed no work is refused for the grant" with scenarios {
  with_tool(() => {
    add_line(found_in("box-2", "2021-04-01", "gift"))
    expect_line_refused(recorded_late("grant", "heritage"))
    write_file("hale", hale + found_in("box-2", "2021-04-02", "gift"))
    expect_accepted()
  })
}

test "a new box doesn't hide a late folder from the work around it" with scenarios {
  with_tool(() => {
    with_box = hale + `{"type":"box","id":"box-3","parent":"diaries"}` + "\n"
    write_file("hale", with_box + found_in("box-3", "2015-06-01"))
    expect_line_refused(recorded_late("work", "survey"))
    write_file("hale", with_box + found_in("box-3", "2015-06-02"))
    expect_accepted()
  })
}

test "a late folder is refused after a bill too" with scenarios {
  with_letters_withdrawn(() => {
    add_line(found_in("box-1", "2015-01-12"))
    expect_line_refused(recorded_late("work", "survey"))
  })
}

test "a folder that's received on the day it was found leaves an issued bill alone" with scenarios {
  with_letters_withdrawn(() => {
    add_line(found_in("box-1", "2027-02-01"))
    expect run_command("bills hale").stdout.ends_with("Total due: 447.99\n")
  })
}

fn county_on(part: Str, awarded: Str = "2025-01-01") -> Text {
  (
    `{"type":"grant","id":"county","part":"PART","amount":800,`
      + `"awarded":"DATE","ends":"2033-01-01","keep_percent":75}`
  )
    .replace("PART", part)
    .replace("DATE", awarded)
}

fn rebind(part: Str, date: Str, funding: Str = `"cost":800`) -> Text {
  `{"type":"work","id":"rebind","part":"PART","kind":"conservation","date":"DATE",FUNDING}`
    .replace("PART", part)
    .replace("DATE", date)
    .replace("FUNDING", funding)
}

// The work is from before the award.
fn add_work_paid_by_county(grant_part: Str, work_part: Str, cost: Str = "800") {
  add_line(county_on(grant_part))
  add_line(rebind(work_part, "2024-02-01", `"paid_by":"county","cost":` + cost))
}

test "a grant can't pay for work beside its part, or around it" with scenarios {
  (grant_part, work_part) = each(("mill", "diary-1920"), ("diaries", "hale"))
  with_tool(() => {
    add_work_paid_by_county(grant_part, work_part)
    expect_line_refused(
      "the grant \"county\" is for \"{grant_part}\", and can't pay for work on \"{work_part}\""
    )
  })
}

test "work that also costs more than the grant has left is refused for that" with scenarios {
  with_tool(() => {
    add_work_paid_by_county("mill", "diary-1920", cost: "800.01")
    expect_line_refused(`the grant "county" hasn't enough left to pay for this work`)
  })
}

test "a grant can pay for earlier work on its part, or within it" with scenarios {
  work_part = each("diary-1920", "diaries")
  with_tool(() => {
    add_work_paid_by_county("diaries", work_part)
    bill = quote_for("diaries")
    expect bill.charges["survey"].map(charge => charge.amount) == [400]
    expect bill.grants["county"].amount == 800 and bill.total == 1200
  })
}

fn work_or_grant(part: Str, date: Str) -> Text { each(rebind(part, date), county_on(part, date)) }

test "work or a grant on papers that wait, or have left, is refused as requested" with scenarios {
  part = each("tom", "edith", "box-1")
  line = work_or_grant(part, "2028-02-01")
  with_letters_withdrawn(() => {
    add_line(line)
    expect_line_refused("the papers in \"{part}\" had already been requested by 2028-02-01")
  })
}

test "work or a grant is accepted where a gift stays, or on the request's day" with scenarios {
  (part, date) = each(("letters", "2028-02-01"), ("tom", "2027-01-08"))
  line = work_or_grant(part, date)
  with_letters_withdrawn(() => {
    add_line(line)
    expect_accepted()
  })
}

test "the archive held no papers in a part before the first was received" with scenarios {
  line = work_or_grant("tom", "2015-01-11")
  with_letters_withdrawn(() => {
    add_line(line)
    expect_line_refused(`the archive held no papers in "tom" on 2015-01-11`)
  })
}

test "a bill that couldn't be printed can be printed again" with scenarios {
  with_tool(() => {
    process = start_command("withdraw hale edith --date 2027-01-08")
    process.close_output()
    expect process.wait_for_exit(1m) == 3
    expect run_command("bills hale").stdout.ends_with("Total due: 320.00\n")
  })
}

fn withdraw_for(arguments: Str, total: Str, date: Str = "2027-01-08") -> Text {
  bill = run_command("withdraw hale {arguments} --date {date}").stdout
  expect bill.ends_with("Total due: {total}\n")
  bill
}

fn cancel_for(arguments: Str, total: Str, balance: Str, date: Str = "2027-03-01") -> Text {
  note = run_command("cancel hale {arguments} --date {date}").stdout
  expect note.ends_with("\nTotal credit: {total}\nBilled to date, less credits: {balance}\n")
  note
}

fn expect_quote(arguments: Str, total: Str) {
  quote = run_command("quote hale {arguments} --date 2027-03-01")
  expect quote.stdout.ends_with("Total due: {total}\n")
}

test "a preview changes nothing, and is the note that a cancellation then issues" with scenarios {
  with_tool(() => {
    bill = withdraw_for("letters", "3,033.33")
    before = read_file("hale")
    preview = cancel_for("letters --preview", "3,033.33", "0.00")
    expect read_file("hale") == before
    expect cancel_for("letters", "3,033.33", "0.00") == preview
    expect run_command("bills hale").stdout == "{bill}\n{preview}"
    expect_quote("letters", "3,033.33")
    expect_quote("letters --wait", "447.99")
  })
}

fn last_note() -> CreditNote {
  deposit = journal.read(read_file("hale") else panic("the journal is there"))
  deposit.notes.last() else panic("a note has been issued")
}

test "part of a bill is credited line by line, and a later request is priced afresh"
    with scenarios {
  with_tool(() => {
    _ = withdraw_for("letters", "3,033.33")
    _ = cancel_for("tom", "2,713.33", "320.00")
    note = last_note()
    expect note.credits.map((id, lines) => "{id} {lines.map(line => line.amount)}")
      == ["survey [80.00]", "listing [133.33]", "repairs [0.00]"]
    heritage = note.grants["heritage"]
    expect (heritage.kept_pages, heritage.covered_pages, heritage.amount) == (180, 300, 2500)
    expect withdraw_for("tom", "2,670.66", "2029-01-08").contains("to be repaid  2,500.00")
  })
}

test "a journal isn't read if a credited cost or a note's total is edited" with scenarios {
  (before, after) = each((`"cost":1400`, `"cost":1500`), (`"total":2713.33`, `"total":2813.33`))
  with_tool(() => {
    _ = withdraw_for("letters", "3,033.33")
    _ = cancel_for("tom", "2,713.33", "320.00")
    write_file("hale", (read_file("hale") else "").replace(before, after))
    expect run_command("bills hale").exit_code == 2
  })
}

test "papers that wait are called off, and those that had left are shown" with scenarios {
  with_letters_withdrawn(() => {
    _ = cancel_for("letters", "127.99", "320.00", "2028-06-01")
    note = last_note()
    expect note.called_off.keys() == ["tom"] and note.released.keys() == ["edith"]
    expect note.grants.is_empty()
    expect withdraw_for("tom", "2,691.99", "2028-06-01").contains("1915-17  2028-08-30\n")
  })
}

fn add_county_on_hale() { add_line(county_on("hale").replace(":75", ":90")) }

test "a repayment stands while a later bill breaks the grant, and is credited after"
    with scenarios {
  with_tool(() => {
    add_county_on_hale()
    _ = withdraw_for("diary-1920", "1,200.00")
    _ = withdraw_for("tom --wait", "213.33", "2027-02-01")
    expect cancel_for("diary-1920", "400.00", "1,013.33")
      .contains("620 of 700  repayment stands    0.00\n")
    expect cancel_for("tom", "1,013.33", "0.00").contains("700 of 700  credited  800.00\n")
  })
}

fn expect_not_called_off(parts: Str, date: Str, reason: Str) {
  before = read_file("hale")
  for command in ["cancel", "cancel --preview"] {
    expect run_command("{command} hale {parts} --date {date}") == failure(1, reason)
    expect read_file("hale") == before
  }
}

test "papers can be called off once, and only before the day of their release" with scenarios {
  with_letters_withdrawn(() => {
    released = `the requested papers in "edith" had been released by 2027-04-08`
    expect_not_called_off("edith", "2027-04-08", released)
    expect_not_called_off("mill", "2027-03-01", `no papers in "mill" are waiting to leave`)
    expect_not_called_off(
      "tom diaries",
      "2027-03-01",
      `no papers in "diaries" are waiting to leave`,
    )

    _ = cancel_for("edith", "320.00", "127.99", "2027-04-07")
    expect_not_called_off("edith", "2027-04-07", `no papers in "edith" are waiting to leave`)
    expect run_command("cancel hale tom --date 2031-03-31 --preview").exit_code == 0
    expect_not_called_off(
      "tom",
      "2031-04-01",
      released.replace("edith", "tom").replace("2027-04-08", "2031-04-01"),
    )
  })
}

test "a request that was dated far ahead by a slip stops blocking others" with scenarios {
  with_tool(() => {
    _ = withdraw_for("letters", "0.00", "2072-01-08")
    expect_refused(
      "diaries",
      "2027-01-08",
      "a request can't be dated before the last one, of 2072-01-08",
    )
    _ = cancel_for("letters", "0.00", "0.00", "2027-01-09")
    _ = withdraw_for("diaries", "400.00")
  })
}

test "a called-off folder shares only the work recorded since, and can be given" with scenarios {
  with_tool(() => {
    bill = withdraw_for("tom", "213.33")
    add_line(rebind("box-1", "2027-02-01", `"cost":100`))
    note = cancel_for("tom", "213.33", "0.00")
    add_line(rebind("box-1", "2027-02-01", `"cost":50`).replace("rebind", "rebox"))
    expect_quote("tom", "233.33")
    expect_quote("edith", "450.00")

    add_line(`{"type":"gift","part":"tom"}`)
    expect run_command("bills hale").stdout == "{bill}\n{note}"
    expect_refused("tom", "2027-01-08", given_outright("tom"))
  })
}

fn gift_of(part: Str) -> Text { `{"type":"gift","part":"PART"}`.replace("PART", part) }

test "a folder that's called off is a gift if its series was given meanwhile" with scenarios {
  with_tool(() => {
    _ = withdraw_for("edith", "320.00")
    note = cancel_for("edith --preview", "320.00", "0.00")
    before = read_file("hale") else panic("the journal is there")
    add_line(gift_of("edith"))
    expect_line_refused(already_requested("edith"))

    write_file("hale", before + gift_of("letters"))
    expect cancel_for("edith", "320.00", "0.00") == note
    for part in ["edith", "letters"] { expect_refused(part, "2027-01-08", given_outright(part)) }
    bill = json.decode<Bill>(run_command("quote hale hale --date 2027-03-01 --json").stdout)
    expect bill.total == 400 and bill.gifts == ["edith", "tom", "mill", "diary-1921"]
  })
}

test "a folder that's called off isn't given with the one beside it" with scenarios {
  with_tool(() => {
    _ = withdraw_for("edith", "320.00")
    add_line(gift_of("tom"))
    _ = cancel_for("edith", "320.00", "0.00")
    expect_quote("hale", "720.00")
  })
}

test "a folder that's called off gains an opening that it missed, but not work" with scenarios {
  with_tool(() => {
    _ = withdraw_for("diary-1920", "400.00")
    add_line(`{"type":"opening","part":"diaries","date":"2027-02-01"}`)
    add_line(rebind("diaries", "2027-02-01", `"cost":100`))
    _ = cancel_for("diary-1920", "400.00", "0.00")
    bill = json.decode<Bill>(run_command("quote hale diary-1920 --date 2037-01-08 --json").stdout)
    expect bill.total == 200 and bill.charges.keys() == ["survey"]
    expect bill.charges["survey"][0].basis == :years_open(10)
  })
}

test "a grant that was short before it was recorded is credited with its bill" with scenarios {
  with_tool(() => {
    _ = withdraw_for("diary-1920", "400.00")
    add_county_on_hale()
    _ = withdraw_for("tom", "1,013.33", "2027-02-01")
    expect cancel_for("tom", "1,013.33", "400.00").contains("500 of 700  credited  800.00\n")
    expect_quote("tom", "1,013.33")
  })
}

test "bills and credit notes are printed as JSON in the order issued" with scenarios {
  with_tool(() => {
    var printed = ""
    for command in [
      "withdraw hale tom", "cancel hale tom", "withdraw hale hale", "cancel hale edith",
    ] {
      printed.add(run_command("{command} --date 2027-01-08 --json").stdout)
    }

    expect run_command("bills hale --json").stdout == printed and printed.lines().size == 4
    note = printed.lines()[1]
    expect note.starts_with(`{"cancellation":{"date":"2027-01-08","parts":["tom"]},`)
    expect note.ends_with(`"total":213.33,"balance":0.00}`)
  })
}

test "a cancellation that fails says why, and leaves the journal alone" with scenarios {
  with_tool(() => {
    command = each("cancel", "cancel --preview")
    write_file("bad", "\n\{\}")
    expect run_command("{command} hale x --date 2027-03-01")
      == failure(1, `the collection has no series, box or folder "x"`)
    expect run_command("{command} bad tom --date 2027-03-01")
      == failure(2, `line 2: "type": is needed`)
    expect run_command("{command} x tom --date 2027-03-01")
      == failure(2, `"x": no such file or folder`)
    for arguments in ["tom", "--date 2027-03-01", "tom --date 2027-03-01 --wait"] {
      expect run_command("{command} hale {arguments}").exit_code == 2
    }

    expect read_file("hale") == hale and read_file("x") is none
  })
}

test "a credit note that couldn't be printed can be printed again" with scenarios {
  with_letters_withdrawn(() => {
    process = start_command("cancel hale edith --date 2027-03-01")
    process.close_output()
    expect process.wait_for_exit(1m) == 3
    expect run_command("bills hale").stdout.ends_with("less credits: 127.99\n")
  })
}

fn handover(part: Str, date: Str) -> Text {
  `{"type":"handover","part":"PART","date":"DATE"}`.replace("PART", part).replace("DATE", date)
}

fn folders_on(note: CreditNote) -> (List<Text>, List<Text>) {
  (note.called_off.keys(), note.released.map((id, date) => "{id} {date}"))
}

test "papers count as released from the day of their handover, and their bill stands"
    with scenarios {
  with_tool(() => {
    bill = withdraw_for("edith", "320.00")
    as_json = run_command("bills hale --json")
    add_line(handover("edith", "2027-02-01"))
    for date in ["2027-03-01", "2027-02-01"] {
      reason = "the requested papers in \"edith\" had been released by {date}"
      expect_not_called_off("edith", date, reason)
    }

    expect_not_called_off("edith", "2027-01-31", handed_over("edith", "2027-02-01"))
    expect run_command("bills hale").stdout == bill and bill.contains("1915-18  2027-04-08\n")
    expect run_command("bills hale --json") == as_json
  })
}

fn handed_over(folder: Str, date: Str) -> Text {
  "\"{folder}\" was handed over on {date}, and can't be called off"
}

test "a misdated cancellation doesn't refund papers that were handed over" with scenarios {
  with_tool(() => {
    _ = withdraw_for("letters", "3,033.33")
    add_line(handover("letters", "2027-02-01"))
    for date in ["2026-03-01", "2027-01-31"] {
      expect_not_called_off("letters", date, handed_over("edith", "2027-02-01"))
    }

    expect_not_called_off("tom edith", "2027-01-31", handed_over("tom", "2027-02-01"))
    expect_not_called_off(
      "letters diaries",
      "2027-01-31",
      `no papers in "diaries" are waiting to leave`,
    )
    expect_not_called_off(
      "letters",
      "2027-02-01",
      `the requested papers in "letters" had been released by 2027-02-01`,
    )
  })
}

test "a handover that moved no date still stops a cancellation, and the earliest is named"
    with scenarios {
  with_tool(() => {
    _ = withdraw_for("letters", "3,033.33")
    for (date, earliest) in [
      ("2027-05-01", "2027-05-01"),
      ("2027-04-20", "2027-04-20"),
      ("2027-06-01", "2027-04-20"),
    ] {
      add_line(handover("edith", date))
      expect_not_called_off("letters", "2027-03-01", handed_over("edith", earliest))
    }

    _ = cancel_for("tom", "2,713.33", "320.00", "2026-03-01")
  })
}

test "a note shows the day of a handover, whose line then can't be deleted" with scenarios {
  with_tool(() => {
    _ = withdraw_for("diary-1920 tom", "613.33")
    line = handover("diaries", "2027-02-01")
    add_line(line)
    expect cancel_for("hale", "213.33", "400.00").contains("diary, 1920  2027-02-01\n")
    expect folders_on(last_note()) == (["tom"], ["diary-1920 2027-02-01"])

    write_file("hale", (read_file("hale") else "").replace("{line}\n", ""))
    expect_line_refused(
      "the lines above no longer give the credit note that was issued here; "
        + "record new things at the end"
    )
  })
}

test "a handover leaves alone what had been released, or is requested later" with scenarios {
  with_tool(() => {
    _ = withdraw_for("diary-1920", "400.00")
    _ = withdraw_for("tom", "213.33", "2027-03-01")
    add_line(handover("hale", "2027-05-01"))
    _ = withdraw_for("edith", "2,820.00", "2027-05-02")
    _ = cancel_for("hale", "2,820.00", "613.33", "2027-05-10")
    expect folders_on(last_note()) == (["edith"], ["tom 2027-05-01", "diary-1920 2027-04-08"])
  })
}

test "papers that are handed over after fewer years of access aren't priced again" with scenarios {
  with_tool(() => {
    bill = withdraw_for("tom", "191.99", "2027-12-01")
    add_line(handover("tom", "2027-12-15"))
    expect run_command("bills hale").stdout == bill and bill.contains("11 years of access")
    _ = withdraw_for("diary-1920", "400.00", "2027-12-20")
    _ = cancel_for("diary-1920", "400.00", "191.99", "2027-12-21")
  })
}

test "a bad handover is refused like any other line" with scenarios {
  (part, date, reason) = each(
    ("mill", "2027-02-01", `no papers in "mill" are waiting to leave`),
    ("edith", "2027-01-07", `"edith" wasn't requested until 2027-01-08`),
    ("attic", "2027-02-01", `the collection has no series, box or folder "attic"`),
  )

  with_tool(() => {
    _ = withdraw_for("edith", "320.00")
    add_line(handover(part, date))
    expect_line_refused(reason)
  })
}

test "papers can be handed over on the day of their request" with scenarios {
  with_tool(() => {
    _ = withdraw_for("edith", "320.00")
    add_line(handover("edith", "2027-01-08"))
    expect_accepted()
  })
}

test "the earliest of several handovers counts" with scenarios {
  with_tool(() => {
    _ = withdraw_for("diary-1920 tom", "613.33")
    for date in ["2027-06-01", "2027-02-01", "2027-02-15"] { add_line(handover("tom", date)) }
    expect cancel_for("hale --preview", "400.00", "213.33").contains("1915-17  2027-02-01\n")
  })
}

test "papers that wait for a grant are only handed over once it's repaid" with scenarios {
  with_letters_withdrawn(() => {
    before = read_file("hale") else panic("the journal is there")
    add_line(handover("letters", "2027-03-01"))
    expect_line_refused(
      `handing over "letters" before 2031-04-01 would break the grant "heritage", which isn't repaid`
    )

    write_file("hale", before)
    _ = cancel_for("tom", "127.99", "320.00")
    _ = withdraw_for("tom", "2,713.33", "2027-03-01")
    add_line(handover("letters", "2027-03-01"))
    expect_accepted()
  })
}

// The two withdrawals break the grant only together.
table Concurrent | arguments: Str {
  edith          | "withdraw hale edith --date 2027-01-08"
  tom            | "withdraw hale tom --date 2027-01-08"
  bills          | "bills hale"
}

test "two commands at once act as if one ran after the other" (
  first: Concurrent,
  second: Concurrent,
) with scenarios {
  with_tool(() => check_concurrent(first.arguments, second.arguments))
}

// A power cut, or a write that stops partway, can leave an unfinished line. A test below has those.
fn check_recorded_whole(command: Str) {
  check_all_or_nothing(command, reads: ["bills hale"], except: [:power_loss, :cut_short])
}

test "after a kill or a disk error, a withdrawal is recorded whole or not at all" with scenarios {
  with_tool(() => check_recorded_whole("withdraw hale letters --date 2027-01-08"))
}

// Both cancellations take Tom's letters, which can't be withdrawn again until one has.
table AfterLetters | arguments: Str {
  cancel_tom       | "cancel hale tom --date 2027-03-01"
  cancel_letters   | "cancel hale letters --date 2027-03-01"
  withdraw_tom     | "withdraw hale tom --date 2027-03-01"
}

test "a cancellation and another command at once act as if one ran after the other" (
  first: AfterLetters,
  second: AfterLetters,
) with scenarios {
  with_letters_withdrawn(() => check_concurrent(first.arguments, second.arguments))
}

test "after a kill or a disk error, a cancellation is recorded whole or not at all" with scenarios {
  with_letters_withdrawn(() => check_recorded_whole("cancel hale tom --date 2027-03-01"))
}

fn either_command() -> Str {
  each("withdraw hale diaries --date 2027-01-08", "cancel hale edith --date 2027-03-01")
}

test "a power cut or a broken write at worst leaves an unfinished line, refused by its number"
    with scenarios {
  command = either_command()
  with_letters_withdrawn(() => {
    before = read_file("hale") else panic("the journal is there")
    bills_before = run_command("bills hale")
    _ = run_command(command)
    bills_after = run_command("bills hale")
    write_file("hale", before)

    outcome =
      simulate(only: [:power_loss, :cut_short, :disk_full, :crash], () => run_command(command))
    scenarios.power_loss()
    left = read_file_bytes("hale") else panic("the journal is there")
    expect left.starts_with(before) and left[before.size..].count(byte => byte == '\n') <= 1

    bills = run_command("bills hale")
    if outcome.exit_code == 0 {
      expect bills == bills_after
    } else if bills.exit_code == 0 {
      expect bills == bills_before or bills == bills_after
    } else {
      expect bills.exit_code == 2 and bills.stderr.starts_with("papers: line 22: ")
    }
  })
}

test "a full disk leaves only blanks, and the next line that's appended is read" with scenarios {
  with_tool(() => {
    main_host().edit_disk(disk => { disk.free_bytes = 100 })
    expect run_command("withdraw hale edith --date 2027-01-08").exit_code == 2
    expect read_file("hale") == hale + " ".repeat(100)

    main_host().edit_disk(disk => { disk.free_bytes = 100_000 })
    add_line(`{"type":"gift","part":"edith"}`)
    expect_refused("edith", "2027-01-08", given_outright("edith"))
  })
}

test "a line that's cut off anywhere is refused by its number" with scenarios {
  with_tool(() => {
    add_line(
      `{"type":"folder","id":"é","parent":"hale","pages":1,"received":"2027-01-08","tenure":"deposit"}`
    )
    start = (read_file("hale") else "").size
    _ = withdraw_for("é", "0.00")
    whole = read_file_bytes("hale") else panic("the journal is there")
    for end in start + 1..whole.size - 1 {
      write_file("hale", whole[..end])
      bills = run_command("bills hale")
      expect bills.exit_code == 2 and bills.stderr.starts_with("papers: line 22: ")
    }
  })
}

test "a journal in another encoding isn't read" with scenarios {
  with_tool(() => {
    write_file("hale", concat([[0x23, 0xe9, 0x0a], hale]))
    expect run_command("bills hale") == failure(2, `"hale": it isn't UTF-8 text`)
  })
}

// What an archivist may append. Some of these change a bill or a note, or are a reason to refuse
// it.
table Appended  | line: Str {
  comment       | "# Tom's grandson called."
  gift_of_tom   | `{"type":"gift","part":"tom"}`
  gift_of_diary | `{"type":"gift","part":"diary-1920"}`
  opening       | `{"type":"opening","part":"diaries","date":"2020-01-01"}`
  handover      | `{"type":"handover","part":"edith","date":"2027-02-01"}`
}

// An archivist's script. `append NAME` takes no lock, as with `>>`, and `show` prints the journal's
// lines, apart from blank ones. Anything else goes to the command.
fn archivist() -> u8 {
  match Env.args().map(argument => "{argument}") {
    ["append", name] => {
      appended = Appended.from_name(name) else panic("that's in the table")
      :ok(file) = FileControl.open_append(:path("hale"), 0x1a4) else return 1
      :done = FileControl.append(file, "{appended.line}\n") else return 1
    }
    ["show"] => for line in (io.read_text("hale") catch _ { return 1 }).lines() {
      if not line.is_blank() { Console.print(line) }
    }
    else => return main()
  }

  0
}

test "a line that's appended at any moment of a command stays, as if it came before or after"
    with scenarios {
  set_time_limit(120s)
  command = either_command()
  append = "append {each(Appended.all).name}"
  (first, second) = each((command, append), (append, command))
  scenarios.run(archivist, autostart: false, files: [("hale", hale)], () => {
    _ = withdraw_for("edith", "320.00")
    check_concurrent(first, second, reads: ["show", "bills hale"])
  })
}
