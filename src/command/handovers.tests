// Handovers: the dates that they move, the cancellations that they stop, and why one is refused.
import server/scenarios { run_command, write_file }
import ../credit { CreditNote }
import ../main {
  add_line, cancel_for, expect_accepted, expect_cancellation_refused, expect_line_refused,
  expect_quote, expect_request_refused, failure, last_note, quote_for, saved_text,
  with_letters_withdrawn, with_tool, withdraw_for,
}
import ./lines
import ./reasons { already_released, before_last_request, handed_over, nothing_waiting }

fn folders_on(note: CreditNote) -> (List<Text>, List<Text>) {
  (note.called_off.keys(), note.released.map((id, date) => "{id} {date}"))
}

test "papers count as released from the day of their handover, and their bill stands"
    with scenarios {
  with_tool(() => {
    bill = withdraw_for("edith", "320.00")
    as_json = run_command("bills hale --json")
    add_line(lines.handover("edith", "2027-02-01"))
    for date in ["2027-03-01", "2027-02-01"] {
      expect_cancellation_refused("edith", date, already_released("edith", date))
    }

    expect_cancellation_refused("edith", "2027-01-31", handed_over("edith", "2027-02-01"))
    expect run_command("bills hale").stdout == bill and bill.contains("1915-18  2027-04-08\n")
    expect run_command("bills hale --json") == as_json
  })
}

test "the earliest of several handovers counts" with scenarios {
  with_tool(() => {
    _ = withdraw_for("diary-1920 tom", "613.33")
    for date in ["2027-06-01", "2027-02-01", "2027-02-15"] { add_line(lines.handover("tom", date)) }
    expect cancel_for("hale --preview", "400.00", "213.33").contains("1915-17  2027-02-01\n")
  })
}

test "a handover leaves alone what had been released, or is requested later" with scenarios {
  with_tool(() => {
    _ = withdraw_for("diary-1920", "400.00")
    _ = withdraw_for("tom", "213.33", "2027-03-01")
    add_line(lines.handover("hale", "2027-05-01"))
    _ = withdraw_for("edith", "2,820.00", "2027-05-02")
    _ = cancel_for("hale", "2,820.00", "613.33", "2027-05-10")
    expect folders_on(last_note()) == (["edith"], ["tom 2027-05-01", "diary-1920 2027-04-08"])
  })
}

test "papers that are handed over after fewer years of access aren't priced again" with scenarios {
  with_tool(() => {
    bill = withdraw_for("tom", "191.99", "2027-12-01")
    add_line(lines.handover("tom", "2027-12-15"))
    expect run_command("bills hale").stdout == bill and bill.contains("11 years of access")
    _ = withdraw_for("diary-1920", "400.00", "2027-12-20")
    _ = cancel_for("diary-1920", "400.00", "191.99", "2027-12-21")
  })
}

test "a note shows the day of a handover, whose line then can't be deleted" with scenarios {
  with_tool(() => {
    _ = withdraw_for("diary-1920 tom", "613.33")
    line = lines.handover("diaries", "2027-02-01")
    add_line(line)
    expect cancel_for("hale", "213.33", "400.00").contains("diary, 1920  2027-02-01\n")
    expect folders_on(last_note()) == (["tom"], ["diary-1920 2027-02-01"])

    write_file("hale", saved_text().replace("{line}\n", ""))
    expect_line_refused(
      "the lines above no longer give the credit note that was issued here; "
        + "record new things at the end"
    )
  })
}

test "a misdated cancellation doesn't refund papers that were handed over" with scenarios {
  with_tool(() => {
    _ = withdraw_for("letters", "3,033.33")
    add_line(lines.handover("letters", "2027-02-01"))
    for date in ["2026-03-01", "2027-01-31"] {
      expect_cancellation_refused("letters", date, handed_over("edith", "2027-02-01"))
    }

    expect_cancellation_refused("tom edith", "2027-01-31", handed_over("tom", "2027-02-01"))
    expect_cancellation_refused("letters diaries", "2027-01-31", nothing_waiting("diaries"))
    expect_cancellation_refused("letters", "2027-02-01", already_released("letters", "2027-02-01"))
  })
}

test "a handover that moved no date still stops a cancellation, and the earliest is named"
    with scenarios {
  with_tool(() => {
    _ = withdraw_for("letters", "3,033.33")
    for (date, earliest) in [
      ("2027-05-01", "2027-05-01"),
      ("2027-04-20", "2027-04-20"),
      ("2027-06-01", "2027-04-20"),
    ] {
      add_line(lines.handover("edith", date))
      expect_cancellation_refused("letters", "2027-03-01", handed_over("edith", earliest))
    }

    _ = cancel_for("tom", "2,713.33", "320.00", "2026-03-01")
  })
}

test "papers can be handed over on the day of their request" with scenarios {
  with_tool(() => {
    _ = withdraw_for("edith", "320.00")
    add_line(lines.handover("edith", "2027-01-08"))
    expect_accepted()
  })
}

test "a bad handover is refused like any other line" with scenarios {
  (part, date, reason) = each(
    ("mill", "2027-02-01", nothing_waiting("mill")),
    ("edith", "2027-01-07", `"edith" wasn't requested until 2027-01-08`),
    ("attic", "2027-02-01", `the collection has no series, box or folder "attic"`),
  )

  with_tool(() => {
    _ = withdraw_for("edith", "320.00")
    add_line(lines.handover(part, date))
    expect_line_refused(reason)
  })
}

test "papers that wait for a grant are only handed over once it's repaid" with scenarios {
  with_letters_withdrawn(() => {
    before = saved_text()
    add_line(lines.handover("letters", "2027-03-01"))
    expect_line_refused(
      `handing over "letters" before 2031-04-01 would break the grant "heritage", which isn't repaid`
    )

    write_file("hale", before)
    _ = cancel_for("tom", "127.99", "320.00")
    _ = withdraw_for("tom", "2,713.33", "2027-03-01")
    add_line(lines.handover("letters", "2027-03-01"))
    expect_accepted()
  })
}

test "a handover that's recorded late passes over a folder that was called off" with scenarios {
  with_tool(() => {
    _ = withdraw_for("letters", "3,033.33")
    _ = cancel_for("edith", "2,820.00", "213.33")
    before = run_command("bills hale")
    add_line(lines.handover("letters", "2027-02-01"))
    expect run_command("bills hale") == before
    expect_cancellation_refused("tom", "2027-01-31", handed_over("tom", "2027-02-01"))
    expect_quote("edith", "2,820.00")
  })
}

test "papers that were priced for the end of the term can be collected inside it" with scenarios {
  with_tool(() => {
    expect quote_for("diary-1920", "2039-10-02").total == 400
    bill = withdraw_for("diary-1920", "0.00", "2039-10-03")
    expect bill.contains("diary, 1920  2040-01-01\n")
    add_line(lines.handover("diary-1920", "2039-10-03"))
    expect run_command("bills hale").stdout == bill
  })
}

test "repaying a grant doesn't let a handover in if a later request stands" with scenarios {
  with_letters_withdrawn(() => {
    _ = withdraw_for("diaries", "400.00", "2027-03-01")
    _ = cancel_for("tom", "127.99", "720.00", "2027-02-01")
    expect_request_refused("tom", "2027-02-01", before_last_request("2027-03-01"))
    _ = withdraw_for("tom", "2,713.33", "2027-03-01")
    add_line(lines.handover("tom", "2027-02-01"))
    expect run_command("bills hale")
      == failure(2, `line 25: "tom" wasn't requested until 2027-03-01`)
  })
}
