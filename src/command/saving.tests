// Adding to the journal while other runs or an archivist do, and when the machine or the disk
// fails.
import io
import unix { FileControl }
import server/scenarios {
  check_all_or_nothing, check_concurrent, main_host, read_file, run_command, write_file,
}
import ../main {
  add_line, expect_request_refused, hale, run_main, saved_bytes, saved_text, with_letters_withdrawn,
  with_tool, withdraw_for,
}
import ./lines
import ./reasons { given_outright }

// The two withdrawals break the grant only together.
table Concurrent | arguments: Str {
  edith          | "withdraw hale edith --date 2027-01-08"
  tom            | "withdraw hale tom --date 2027-01-08"
  bills          | "bills hale"
}

test "two commands at once act as if one ran after the other" (
  first: Concurrent,
  second: Concurrent,
) with scenarios {
  with_tool(() => check_concurrent(first.arguments, second.arguments))
}

// Both cancellations take Tom's letters, which can't be withdrawn again until one has.
table AfterLetters | arguments: Str {
  cancel_tom       | "cancel hale tom --date 2027-03-01"
  cancel_letters   | "cancel hale letters --date 2027-03-01"
  withdraw_tom     | "withdraw hale tom --date 2027-03-01"
}

test "a cancellation and another command at once act as if one ran after the other" (
  first: AfterLetters,
  second: AfterLetters,
) with scenarios {
  with_letters_withdrawn(() => check_concurrent(first.arguments, second.arguments))
}

fn either_command() -> Str {
  each("withdraw hale diaries --date 2027-01-08", "cancel hale edith --date 2027-03-01")
}

// What an archivist may append. Some of these change a bill or a note, or are a reason to refuse
// it.
table Appended  | line: Str {
  comment       | "# Tom's grandson called."
  gift_of_tom   | `{"type":"gift","part":"tom"}`
  gift_of_diary | `{"type":"gift","part":"diary-1920"}`
  opening       | `{"type":"opening","part":"diaries","date":"2020-01-01"}`
  handover      | `{"type":"handover","part":"edith","date":"2027-02-01"}`
}

// An archivist's script. `append NAME` takes no lock, as with `>>`, and `show` prints the journal's
// lines, apart from blank ones. Anything else goes to the command.
fn archivist() -> u8 {
  match Env.args().map(argument => "{argument}") {
    ["append", name] => {
      appended = Appended.from_name(name) else panic("that's in the table")
      :ok(file) = FileControl.open_append(:path("hale"), 0x1a4) else return 1
      :done = FileControl.append(file, "{appended.line}\n") else return 1
    }
    ["show"] => for line in (io.read_text("hale") catch _ { return 1 }).lines() {
      if not line.is_blank() { Console.print(line) }
    }
    else => return run_main()
  }

  0
}

test "a line that's appended at any moment of a command stays, as if it came before or after"
    with scenarios {
  set_time_limit(120s)
  command = either_command()
  append = "append {each(Appended.all).name}"
  (first, second) = each((command, append), (append, command))
  scenarios.run(archivist, autostart: false, files: [("hale", hale)], () => {
    _ = withdraw_for("edith", "320.00")
    check_concurrent(first, second, reads: ["show", "bills hale"])
  })
}

// A power cut, or a write that stops partway, can leave an unfinished line. A test below has those.
fn check_recorded_whole(command: Str) {
  check_all_or_nothing(command, reads: ["bills hale"], except: [:power_loss, :cut_short])
}

test "after a kill or a disk error, a withdrawal is recorded whole or not at all" with scenarios {
  with_tool(() => check_recorded_whole("withdraw hale letters --date 2027-01-08"))
}

test "after a kill or a disk error, a cancellation is recorded whole or not at all" with scenarios {
  with_letters_withdrawn(() => check_recorded_whole("cancel hale tom --date 2027-03-01"))
}

test "a power cut or a broken write at worst leaves an unfinished line, refused by its number"
    with scenarios {
  command = either_command()
  with_letters_withdrawn(() => {
    before = saved_text()
    bills_before = run_command("bills hale")
    _ = run_command(command)
    bills_after = run_command("bills hale")
    write_file("hale", before)

    outcome =
      simulate(only: [:power_loss, :cut_short, :disk_full, :crash], () => run_command(command))
    scenarios.power_loss()
    left = saved_bytes()
    expect left.starts_with(before) and left[before.size..].count(byte => byte == '\n') <= 1

    bills = run_command("bills hale")
    if outcome.exit_code == 0 {
      expect bills == bills_after
    } else if bills.exit_code == 0 {
      expect bills == bills_before or bills == bills_after
    } else {
      expect bills.exit_code == 2 and bills.stderr.starts_with("papers: line 22: ")
    }
  })
}

test "a full disk leaves only blanks, and the next line that's appended is read" with scenarios {
  with_tool(() => {
    main_host().edit_disk(disk => { disk.free_bytes = 100 })
    expect run_command("withdraw hale edith --date 2027-01-08").exit_code == 2
    expect read_file("hale") == hale + " ".repeat(100)

    main_host().edit_disk(disk => { disk.free_bytes = 100_000 })
    add_line(lines.gift("edith"))
    expect_request_refused("edith", "2027-01-08", given_outright("edith"))
  })
}

test "a line that's cut off anywhere is refused by its number" with scenarios {
  with_tool(() => {
    add_line(lines.folder("é", "hale", 1, "2027-01-08"))
    start = saved_text().size
    _ = withdraw_for("é", "0.00")
    whole = saved_bytes()
    for end in start + 1..whole.size - 1 {
      write_file("hale", whole[..end])
      bills = run_command("bills hale")
      expect bills.exit_code == 2 and bills.stderr.starts_with("papers: line 22: ")
    }
  })
}
