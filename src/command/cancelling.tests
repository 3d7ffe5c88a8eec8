// Calling a withdrawal off: what's credited, what's refused, and what becomes of the folders.
import server/scenarios { read_file, run_command, write_file }
import ../main {
  add_line, cancel_for, expect_cancellation_refused, expect_line_refused, expect_quote,
  expect_request_refused, last_note, quote_for, saved_text, with_letters_withdrawn, with_tool,
  withdraw_for,
}
import ./lines
import ./reasons {
  already_released, already_requested, before_last_request, given_outright, nothing_waiting,
}

test "a preview changes nothing, and is the note that a cancellation then issues" with scenarios {
  with_tool(() => {
    bill = withdraw_for("letters", "3,033.33")
    before = read_file("hale")
    preview = cancel_for("letters --preview", "3,033.33", "0.00")
    expect read_file("hale") == before
    expect cancel_for("letters", "3,033.33", "0.00") == preview
    expect run_command("bills hale").stdout == "{bill}\n{preview}"
    expect_quote("letters", "3,033.33")
    expect_quote("letters --wait", "447.99")
  })
}

test "part of a bill is credited line by line, and a later request is priced afresh"
    with scenarios {
  with_tool(() => {
    _ = withdraw_for("letters", "3,033.33")
    _ = cancel_for("tom", "2,713.33", "320.00")
    note = last_note()
    expect note.credits.map((id, credits) => "{id} {credits.map(line => line.amount)}")
      == ["survey [80.00]", "listing [133.33]", "repairs [0.00]"]
    heritage = note.grants["heritage"]
    expect (heritage.kept_pages, heritage.covered_pages, heritage.amount) == (180, 300, 2500)
    expect withdraw_for("tom", "2,670.66", "2029-01-08").contains("to be repaid  2,500.00")
  })
}

test "papers that wait are called off, and those that had left are shown" with scenarios {
  with_letters_withdrawn(() => {
    _ = cancel_for("letters", "127.99", "320.00", "2028-06-01")
    note = last_note()
    expect note.called_off.keys() == ["tom"] and note.released.keys() == ["edith"]
    expect note.grants.is_empty()
    expect withdraw_for("tom", "2,691.99", "2028-06-01").contains("1915-17  2028-08-30\n")
  })
}

test "a repayment stands while a later bill breaks the grant, and is credited after"
    with scenarios {
  with_tool(() => {
    add_line(lines.grant("county", "hale", keep_percent: 90))
    _ = withdraw_for("diary-1920", "1,200.00")
    _ = withdraw_for("tom --wait", "213.33", "2027-02-01")
    expect cancel_for("diary-1920", "400.00", "1,013.33")
      .contains("620 of 700  repayment stands    0.00\n")
    expect cancel_for("tom", "1,013.33", "0.00").contains("700 of 700  credited  800.00\n")
  })
}

test "a repayment can stand for a request that asked to wait" with scenarios {
  with_tool(() => {
    add_line(lines.grant("county", "hale", amount: 5000, keep_percent: 90, ends: "2035-01-01"))
    _ = withdraw_for("tom", "5,213.33")
    expect withdraw_for("diary-1920 --wait", "400.00").contains("diary, 1920  2027-04-08\n")
    expect cancel_for("tom", "213.33", "5,400.00", "2027-02-01")
      .contains("county  90% of hale until 2035-01-01  500 of 700  repayment stands")
  })
}

test "a grant that was short before it was recorded is credited with its bill" with scenarios {
  with_tool(() => {
    _ = withdraw_for("diary-1920", "400.00")
    add_line(lines.grant("county", "hale", keep_percent: 90))
    _ = withdraw_for("tom", "1,013.33", "2027-02-01")
    expect cancel_for("tom", "1,013.33", "400.00").contains("500 of 700  credited  800.00\n")
    expect_quote("tom", "1,013.33")
  })
}

test "papers can be called off once, and only before the day of their release" with scenarios {
  with_letters_withdrawn(() => {
    expect_cancellation_refused("edith", "2027-04-08", already_released("edith", "2027-04-08"))
    expect_cancellation_refused("mill", "2027-03-01", nothing_waiting("mill"))
    expect_cancellation_refused("tom diaries", "2027-03-01", nothing_waiting("diaries"))

    _ = cancel_for("edith", "320.00", "127.99", "2027-04-07")
    expect_cancellation_refused("edith", "2027-04-07", nothing_waiting("edith"))
    expect run_command("cancel hale tom --date 2031-03-31 --preview").exit_code == 0
    expect_cancellation_refused("tom", "2031-04-01", already_released("tom", "2031-04-01"))
  })
}

test "a request that was dated far ahead by a slip stops blocking others" with scenarios {
  with_tool(() => {
    _ = withdraw_for("letters", "0.00", "2072-01-08")
    expect_request_refused("diaries", "2027-01-08", before_last_request("2072-01-08"))
    _ = cancel_for("letters", "0.00", "0.00", "2027-01-09")
    _ = withdraw_for("diaries", "400.00")
  })
}

test "a journal isn't read if a credited cost or a note's total is edited" with scenarios {
  (before, after) = each((`"cost":1400`, `"cost":1500`), (`"total":2713.33`, `"total":2813.33`))
  with_tool(() => {
    _ = withdraw_for("letters", "3,033.33")
    _ = cancel_for("tom", "2,713.33", "320.00")
    write_file("hale", saved_text().replace(before, after))
    expect run_command("bills hale").exit_code == 2
  })
}

test "a called-off folder shares only the work recorded since, and can be given" with scenarios {
  with_tool(() => {
    bill = withdraw_for("tom", "213.33")
    add_line(lines.work("rebind", "box-1", "2027-02-01", "100"))
    note = cancel_for("tom", "213.33", "0.00")
    add_line(lines.work("rebox", "box-1", "2027-02-01", "50"))
    expect_quote("tom", "233.33")
    expect_quote("edith", "450.00")

    add_line(lines.gift("tom"))
    expect run_command("bills hale").stdout == "{bill}\n{note}"
    expect_request_refused("tom", "2027-01-08", given_outright("tom"))
  })
}

test "a folder that's called off is a gift if its series was given meanwhile" with scenarios {
  with_tool(() => {
    _ = withdraw_for("edith", "320.00")
    note = cancel_for("edith --preview", "320.00", "0.00")
    before = saved_text()
    add_line(lines.gift("edith"))
    expect_line_refused(already_requested("edith"))

    write_file("hale", before + lines.gift("letters"))
    expect cancel_for("edith", "320.00", "0.00") == note
    for part in ["edith", "letters"] {
      expect_request_refused(part, "2027-01-08", given_outright(part))
    }

    bill = quote_for("hale", "2027-03-01")
    expect bill.total == 400 and bill.gifts == ["edith", "tom", "mill", "diary-1921"]
  })
}

test "a folder that's called off isn't given with the one beside it" with scenarios {
  with_tool(() => {
    _ = withdraw_for("edith", "320.00")
    add_line(lines.gift("tom"))
    _ = cancel_for("edith", "320.00", "0.00")
    expect_quote("hale", "720.00")
  })
}

test "a folder that's called off gains an opening that it missed, but not work" with scenarios {
  with_tool(() => {
    _ = withdraw_for("diary-1920", "400.00")
    add_line(lines.opening("diaries", "2027-02-01"))
    add_line(lines.work("rebind", "diaries", "2027-02-01", "100"))
    _ = cancel_for("diary-1920", "400.00", "0.00")
    bill = quote_for("diary-1920", "2037-01-08")
    expect bill.total == 200 and bill.charges.keys() == ["survey"]
    expect bill.charges["survey"][0].basis == :years_open(10)
  })
}
