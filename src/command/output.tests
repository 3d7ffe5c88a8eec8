// What the command prints, and its exit codes.
import server/scenarios { read_file, run_command, start_command, write_file }
import ../main { failure, hale, with_letters_withdrawn, with_tool }

test "bills and credit notes are printed as JSON in the order issued" with scenarios {
  with_tool(() => {
    var printed = ""
    for command in [
      "withdraw hale tom", "cancel hale tom", "withdraw hale hale", "cancel hale edith",
    ] {
      printed.add(run_command("{command} --date 2027-01-08 --json").stdout)
    }

    expect run_command("bills hale --json").stdout == printed and printed.lines().size == 4
    note = printed.lines()[1]
    expect note.starts_with(`{"cancellation":{"date":"2027-01-08","parts":["tom"]},`)
    expect note.ends_with(`"total":213.33,"balance":0.00}`)
  })
}

test "a failure says why, and leaves the journal alone" with scenarios {
  with_tool(() => {
    command = each("quote", "withdraw")
    write_file("bad", "\n\{\}")
    expect run_command("{command} hale tom mill --date 2027-01-08")
      == failure(1, `"mill" was given to the archive, and can't be withdrawn`)
    expect run_command("{command} bad tom --date 2027-01-08")
      == failure(2, `line 2: "type": is needed`)
    expect run_command("{command} x tom --date 2027-01-08")
      == failure(2, `"x": no such file or folder`)
    expect run_command("{command} hale tom").exit_code == 2
    expect run_command("{command} hale --date 2027-01-08").exit_code == 2
    expect read_file("hale") == hale and read_file("x") is none
  })
}

test "a cancellation that fails says why, and leaves the journal alone" with scenarios {
  with_tool(() => {
    command = each("cancel", "cancel --preview")
    write_file("bad", "\n\{\}")
    expect run_command("{command} hale x --date 2027-03-01")
      == failure(1, `the collection has no series, box or folder "x"`)
    expect run_command("{command} bad tom --date 2027-03-01")
      == failure(2, `line 2: "type": is needed`)
    expect run_command("{command} x tom --date 2027-03-01")
      == failure(2, `"x": no such file or folder`)
    for arguments in ["tom", "--date 2027-03-01", "tom --date 2027-03-01 --wait"] {
      expect run_command("{command} hale {arguments}").exit_code == 2
    }

    expect read_file("hale") == hale and read_file("x") is none
  })
}

test "a journal in another encoding isn't read" with scenarios {
  with_tool(() => {
    write_file("hale", concat([[0x23, 0xe9, 0x0a], hale]))
    expect run_command("bills hale") == failure(2, `"hale": it isn't UTF-8 text`)
  })
}

test "a bill that couldn't be printed can be printed again" with scenarios {
  with_tool(() => {
    process = start_command("withdraw hale edith --date 2027-01-08")
    process.close_output()
    expect process.wait_for_exit(1m) == 3
    expect run_command("bills hale").stdout.ends_with("Total due: 320.00\n")
  })
}

test "a credit note that couldn't be printed can be printed again" with scenarios {
  with_letters_withdrawn(() => {
    process = start_command("cancel hale edith --date 2027-03-01")
    process.close_output()
    expect process.wait_for_exit(1m) == 3
    expect run_command("bills hale").stdout.ends_with("less credits: 127.99\n")
  })
}

const readme: Str = embed "../../README.md"

// Runs a command that README.md shows, on the Hale example.
fn run_as_shown(command: Str, arguments: Str) -> Text {
  expect readme.contains("\n    out/papers {command} journal.jsonl {arguments}\n")
  run_command("{command} hale {arguments}").stdout
}

test "README.md's commands print what it says" with scenarios {
  with_tool(() => {
    bill = run_as_shown("quote", "letters --date 2027-01-08")
    indented = bill.lines().map(line => if line.is_empty() { "" } else { "    {line}" })
    expect bill.ends_with("Total due: 3,033.33\n") and readme.contains(indented.join("\n"))
    expect run_as_shown("withdraw", "letters --date 2027-01-08 --wait").ends_with("due: 447.99\n")
    expect run_as_shown("cancel", "letters --date 2028-06-01 --preview")
      .contains("credit: 127.99\n")
  })
}
