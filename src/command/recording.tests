// The lines that an archivist adds for gifts, openings, folders, work and grants.
import server/scenarios { run_command, write_file }
import ../main {
  add_line, expect_accepted, expect_line_refused, failure, hale, quote_for, with_letters_withdrawn,
  with_tool,
}
import ./lines
import ./reasons { already_requested }

test "papers that have been requested can't be given or opened" with scenarios {
  line = each(lines.gift("tom"), lines.opening("tom", "2027-02-01"))
  with_letters_withdrawn(() => {
    add_line(line)
    expect run_command("bills hale") == failure(2, "line 22: {already_requested("tom")}")
  })
}

fn found_in(parent: Str, received: Str, tenure: Str = "deposit") -> Text {
  lines.folder("found", parent, 900, received, tenure)
}

fn recorded_late(kind: Str, id: Str) -> Text {
  "\"found\" has to be recorded before the {kind} \"{id}\", since it had been received by then"
}

test "a folder that's recorded late is refused for the first work that it missed" with scenarios {
  (received, work) = each(
    ("2015-01-12", "survey"),
    ("2015-06-01", "survey"),
    ("2015-06-02", "listing"),
    ("2021-04-01", "repairs"),
    ("2022-02-01", "repairs"),
  )

  with_tool(() => {
    add_line(found_in("box-1", received))
    expect_line_refused(recorded_late("work", work))
  })
}

test "a late folder pays its share once its line is moved up" with scenarios {
  with_tool(() => {
    tom = hale.lines()[7]
    write_file("hale", hale.replace(tom, "{tom}\n{found_in("box-1", "2015-01-12")}"))
    expect quote_for("found").total == 3268.75
  })
}

test "a folder that's received after all the work and grants owes nothing" with scenarios {
  with_tool(() => {
    add_line(found_in("box-1", "2022-02-02"))
    expect quote_for("found").total == 0
  })
}

test "a late gift that missed no work is refused for the grant" with scenarios {
  with_tool(() => {
    add_line(found_in("box-2", "2021-04-01", "gift"))
    expect_line_refused(recorded_late("grant", "heritage"))
    write_file("hale", hale + found_in("box-2", "2021-04-02", "gift"))
    expect_accepted()
  })
}

test "a new box doesn't hide a late folder from the work around it" with scenarios {
  with_tool(() => {
    with_box = hale + lines.box("box-3", "diaries") + "\n"
    write_file("hale", with_box + found_in("box-3", "2015-06-01"))
    expect_line_refused(recorded_late("work", "survey"))
    write_file("hale", with_box + found_in("box-3", "2015-06-02"))
    expect_accepted()
  })
}

test "a late folder is refused after a bill too" with scenarios {
  with_letters_withdrawn(() => {
    add_line(found_in("box-1", "2015-01-12"))
    expect_line_refused(recorded_late("work", "survey"))
  })
}

test "a folder that's received on the day it was found leaves an issued bill alone" with scenarios {
  with_letters_withdrawn(() => {
    add_line(found_in("box-1", "2027-02-01"))
    expect run_command("bills hale").stdout.ends_with("Total due: 447.99\n")
  })
}

// The work is from before the award.
fn add_work_paid_by_county(grant_part: Str, work_part: Str, cost: Str = "800") {
  add_line(lines.grant("county", grant_part))
  add_line(lines.work("rebind", work_part, "2024-02-01", cost, paid_by: "county"))
}

test "a grant can't pay for work beside its part, or around it" with scenarios {
  (grant_part, work_part) = each(("mill", "diary-1920"), ("diaries", "hale"))
  with_tool(() => {
    add_work_paid_by_county(grant_part, work_part)
    expect_line_refused(
      "the grant \"county\" is for \"{grant_part}\", and can't pay for work on \"{work_part}\""
    )
  })
}

test "work that also costs more than the grant has left is refused for that" with scenarios {
  with_tool(() => {
    add_work_paid_by_county("mill", "diary-1920", cost: "800.01")
    expect_line_refused(`the grant "county" hasn't enough left to pay for this work`)
  })
}

test "a grant can pay for earlier work on its part, or within it" with scenarios {
  work_part = each("diary-1920", "diaries")
  with_tool(() => {
    add_work_paid_by_county("diaries", work_part)
    bill = quote_for("diaries")
    expect bill.charges["survey"].map(charge => charge.amount) == [400]
    expect bill.grants["county"].amount == 800 and bill.total == 1200
  })
}

test "a grant can pay for work on papers that came after its award, and doesn't protect them"
    with scenarios {
  with_tool(() => {
    add_line(lines.folder("maps", "box-2", 50, "2024-01-01"))
    add_line(lines.grant("county", "letters", 5000, 100, awarded: "2023-01-01", ends: "2037-01-01"))
    add_line(lines.work("flatten", "maps", "2025-01-01", "5000", paid_by: "county"))
    bill = quote_for("maps")
    expect bill.total == 0
    expect bill.grants.map((id, check) => {
      "{id}: {check.kept_pages} of {check.covered_pages}, {check.outcome.name}"
    }) == ["heritage: 300 of 300, satisfied", "county: 300 of 300, satisfied"]
  })
}

fn work_or_grant(part: Str, date: Str) -> Text {
  each(lines.work("rebind", part, date, "800"), lines.grant("county", part, awarded: date))
}

test "work or a grant on papers that wait, or have left, is refused as requested" with scenarios {
  part = each("tom", "edith", "box-1")
  line = work_or_grant(part, "2028-02-01")
  with_letters_withdrawn(() => {
    add_line(line)
    expect_line_refused("the papers in \"{part}\" had already been requested by 2028-02-01")
  })
}

test "work or a grant is accepted where a gift stays, or on the request's day" with scenarios {
  (part, date) = each(("letters", "2028-02-01"), ("tom", "2027-01-08"))
  line = work_or_grant(part, date)
  with_letters_withdrawn(() => {
    add_line(line)
    expect_accepted()
  })
}

test "the archive held no papers in a part before the first was received" with scenarios {
  line = work_or_grant("tom", "2015-01-11")
  with_letters_withdrawn(() => {
    add_line(line)
    expect_line_refused(`the archive held no papers in "tom" on 2015-01-11`)
  })
}
