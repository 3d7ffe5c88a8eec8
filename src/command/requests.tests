// Quoting and withdrawing, and why a request is refused.
import json
import server/scenarios { CommandResult, read_file, run_command }
import ../bill { Bill }
import ../main {
  add_line, expect_request_refused, hale, quote_for, with_letters_withdrawn, with_tool,
}
import ./lines
import ./reasons { already_requested, given_outright }

test "a quote changes nothing, and is the bill that a withdrawal then issues" with scenarios {
  with_tool(() => {
    quote = run_command("quote hale letters --date 2027-01-08 --wait")
    expect quote.stdout.ends_with("Total due: 447.99\n") and read_file("hale") == hale
    expect run_command("bills hale") == CommandResult {}
    expect run_command("withdraw hale letters --date 2027-01-08 --wait") == quote
    expect run_command("bills hale") == quote
  })
}

test "several requests cost what one would" with scenarios {
  with_tool(() => {
    expect run_command("quote hale hale --date 2027-01-08").stdout.ends_with("due: 3,433.33\n")
    for part in ["edith", "letters", "hale"] {
      expect run_command("withdraw hale {part} --date 2027-01-08").exit_code == 0
    }

    bills = run_command("bills hale --json").stdout.lines().map(line => json.decode<Bill>(line))
    expect bills.map(bill => bill.total) == [320, 2713.33, 400]
  })
}

test "a part with papers on a bill has been requested, even if it also has gifts" with scenarios {
  with_letters_withdrawn(() => {
    expect_request_refused("letters", "2027-01-09", already_requested("letters"))
    expect run_command("withdraw hale diaries --date 2027-02-01").stdout.ends_with("due: 400.00\n")
    expect_request_refused("hale", "2027-03-01", already_requested("hale"))
  })
}

test "papers have been requested whether they still wait or have left" with scenarios {
  with_letters_withdrawn(() => {
    expect_request_refused("tom", "2027-01-09", already_requested("tom"))
    expect_request_refused("box-1", "2032-01-01", already_requested("box-1"))
  })
}

test "a box of gifts was given, even if a bill lists them as staying" with scenarios {
  with_letters_withdrawn(
    () => expect_request_refused("box-2", "2027-01-09", given_outright("box-2"))
  )
}

test "the first part that's refused gives the reason" with scenarios {
  with_letters_withdrawn(() => {
    expect_request_refused("mill letters", "2027-01-09", given_outright("mill"))
    expect_request_refused("diaries letters mill", "2027-01-09", already_requested("letters"))
  })
}

test "an empty box holds no papers, and a later deposit in it can be requested" with scenarios {
  with_letters_withdrawn(() => {
    add_line(lines.box("box-3", "letters"))
    expect_request_refused("box-3", "2027-03-01", `the archive holds no papers in "box-3"`)

    add_line(lines.folder("cards", "box-3", 10, "2027-02-01"))
    bill = quote_for("letters", "2027-03-01")
    expect bill.releases.map((id, release) => "{id} {release.date}") == ["cards 2027-05-30"]
    expect bill.gifts == ["mill"] and bill.total == 0
  })
}
