// These tests run the real main on a simulated machine.
import server/scenarios {
  CommandResult, check_all_or_nothing, check_concurrent, read_file, run_command, start_command,
  write_file,
}

const hale: Str = embed "../examples/hale.jsonl"

fn with_tool(scene: fn()) {
  scenarios.run(main, autostart: false, files: [("hale", hale)], scene)
}

fn failure(exit_code: u8, message: Str) -> CommandResult {
  CommandResult { exit_code, stderr: "papers: {message}\n" }
}

test "a quote changes nothing, and is the bill that a withdrawal then issues" with scenarios {
  with_tool(() => {
    quote = run_command("quote hale letters --date 2027-01-08 --wait")
    expect quote.stdout.ends_with("Total due: 447.99\n") and read_file("hale") == hale
    expect run_command("bills hale") == CommandResult {}
    expect run_command("withdraw hale letters --date 2027-01-08 --wait") == quote
    expect run_command("bills hale") == quote
  })
}

test "several requests cost what one would" with scenarios {
  with_tool(() => {
    expect run_command("quote hale hale --date 2027-01-08").stdout.ends_with("due: 3,433.33\n")
    for part in ["edith", "letters", "hale"] {
      expect run_command("withdraw hale {part} --date 2027-01-08").exit_code == 0
    }

    bills = run_command("bills hale --json").stdout.lines().map(line => json.decode<Bill>(line))
    expect bills.map(bill => bill.total) == [320, 2713.33, 400]
  })
}

test "a failure says why, and leaves the journal alone" with scenarios {
  with_tool(() => {
    command = each("quote", "withdraw")
    write_file("bad", "\n\{\}")
    expect run_command("{command} hale tom mill --date 2027-01-08")
      == failure(1, `"mill" was given to the archive, and can't be withdrawn`)
    expect run_command("{command} bad tom --date 2027-01-08")
      == failure(2, `line 2: "type": is needed`)
    expect run_command("{command} x tom --date 2027-01-08")
      == failure(2, `"x": no such file or folder`)
    expect run_command("{command} hale tom").exit_code == 2
    expect run_command("{command} hale --date 2027-01-08").exit_code == 2
    expect read_file("hale") == hale and read_file("x") is none
  })
}

test "a bill that couldn't be printed can be printed again" with scenarios {
  with_tool(() => {
    process = start_command("withdraw hale edith --date 2027-01-08")
    process.close_output()
    expect process.wait_for_exit(1m) == 3
    expect run_command("bills hale").stdout.ends_with("Total due: 320.00\n")
  })
}

// The two withdrawals break the grant only together.
table Concurrent | arguments: Str {
  edith          | "withdraw hale edith --date 2027-01-08"
  tom            | "withdraw hale tom --date 2027-01-08"
  bills          | "bills hale"
}

test "two commands at once act as if one ran after the other" (
  first: Concurrent,
  second: Concurrent,
) with scenarios {
  with_tool(() => check_concurrent(first.arguments, second.arguments))
}

test "whatever fails, a withdrawal is recorded whole or not at all" with scenarios {
  with_tool(() => check_all_or_nothing("withdraw hale letters --date 2027-01-08", reads: [
    "bills hale",
  ]))
}
