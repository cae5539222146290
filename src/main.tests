// These tests run the real main on a simulated machine. So do those in main_*.tests, which share
// the helpers here.
import file_details
import server/scenarios { CommandResult, run_command }
import ./page { page_size }

// Runs a command that has to succeed, and returns what it prints.
pub fn output_of(arguments: Str, input: Str = "") -> Text {
  outcome = run_command("q {arguments}", input: input)
  expect outcome.exit_code == 0 and outcome.stderr == ""
  outcome.stdout
}

pub fn expect_error(arguments: Str, exit_code: Int, message: Str, input: Str = "") {
  expect run_command(arguments, input: input)
    == CommandResult { exit_code, stderr: "renewals: {message}\n" }
}

pub fn with_machine(scene: fn()) { scenarios.run(main, autostart: false, () => scene()) }

// Runs a test's commands on a machine whose queue has a, b and c, due in that order.
pub fn with_queue(scene: fn()) {
  with_machine(() => {
    _ = output_of("init")
    for entry in ["b 2027-02-01", "a 2027-01-01", "c 2027-03-01"] { _ = output_of("add {entry}") }
    scene()
  })
}

// The queue has three levels, and no free slot, so an add has to grow the file and split a bucket.
pub fn fill_queue() {
  _ = output_of("init")
  entries = List.filled_by(46, number => "c{number} {2100 + number}-01-01\n")
  _ = output_of("import", entries.join(""))
}

pub fn with_full_queue(scene: fn()) {
  with_machine(() => {
    fill_queue()
    scene()
  })
}

pub fn file_at(path: Str) -> List<u8> { scenarios.read_file_bytes(path) else panic("it's missing") }

// The log of an add to a full queue fits in this, but the page file that it grows doesn't.
pub const room_for_log_only = 10 * page_size
pub const plenty_of_room = 1 << 30

pub fn limit_file_size(size: Size) {
  scenarios.main_host().edit_disk(disk => disk.max_file_size = size)
}

// Makes an add to a full queue, which is done, but can't get further than the log.
pub fn leave_in_log(arguments: Str) {
  limit_file_size(room_for_log_only)
  outcome = run_command(arguments)
  expect outcome.exit_code == 0 and outcome.stderr.contains("only in the redo log")
  limit_file_size(plenty_of_room)
}

pub fn move(from: Path, to: Path) {
  scenarios.main_host().run_function(() => io.rename(from, to, durable: false))
}

test "a day's work" with scenarios {
  with_queue(() => {
    expect output_of("next") == "a 2027-01-01T00:00:00Z 0\n"
    expect output_of("retry a 2027-02-01T06:00:00Z") == "a 2027-02-01T06:00:00Z 1\n"
    expect output_of("next") == "b 2027-02-01T00:00:00Z 0\n"
    expect output_of("remove b") == "b 2027-02-01T00:00:00Z 0\n"
    expect output_of("retry a 2027-03-01") == "a 2027-03-01T00:00:00Z 2\n"
    expect output_of("next") == "a 2027-03-01T00:00:00Z 2\n"  // It's tied with c.
    expect output_of("show c") == "c 2027-03-01T00:00:00Z 0\n"

    for name in ["a", "c"] { _ = output_of("remove {name}") }
    expect output_of("next") == ""
    expect output_of("add a 2028-01-01") == "a 2028-01-01T00:00:00Z 0\n"
  })
}

test "a certificate is due from the moment of its deadline" with scenarios {
  with_queue(() => {
    (a, b) = ("a 2027-01-01T00:00:00Z 0\n", "b 2027-02-01T00:00:00Z 0\n")
    expect output_of("due 2026-12-31") == ""
    expect output_of("due 2027-01-31T23:59:59.999999Z") == a
    expect output_of("due 2027-02-01") == a + b
    expect output_of("list") == a + b + "c 2027-03-01T00:00:00Z 0\n"

    for name in ["a", "b", "c"] { _ = output_of("remove {name}") }
    later = output_of("add later +1h")
    expect output_of("due") == "" and output_of("due +2h") == later
    scenarios.move_clock(1h)
    expect output_of("due") == later
  })
}

test "ties go by name, byte by byte, however their deadlines were written" with scenarios {
  with_machine(() => {
    input = "\u{feff}b.example 2027-03-01\r\nlate.example 2027-03-01T00:00:00.000001Z\r\n"
      + "\u{feff}B.example 2027-03-01T01:00:00+01:00\n-x.example 2027-02-01 2027-03-20"
    expect output_of("init") == "" and output_of("import --now 2027-03-01", input) == ""
    a = "a.example 2027-03-01T00:00:00Z 0 2027-03-31T00:00:00Z\n"
    expect output_of("add a.example 2027-03-01 +30d --now 2027-03-01") == a
    expect output_of("remove -- -x.example")
      == "-x.example 2027-02-01T00:00:00Z 0 2027-03-20T00:00:00Z\n"

    first = "B.example 2027-03-01T00:00:00Z 0\n"
    tied = first + a + "b.example 2027-03-01T00:00:00Z 0\n"
    expect output_of("next --now 2027-01-01") == first
    expect output_of("due --now 2027-03-01") == tied
    expect output_of("list") == tied + "late.example 2027-03-01T00:00:00.000001Z 0\n"
  })
}

test "--now stands in for the clock, also in waits" with scenarios {
  with_queue(() => {
    a = "a 2027-01-01T00:00:00Z 0\n"
    expect output_of("due --now 2026-12-31") == "" and output_of("due --now 2027-01-01") == a
    expect output_of("--now 2026-12-31 due +1d") == a
    expect output_of("add d +6h --now 2030-01-01") == "d 2030-01-01T06:00:00Z 0\n"
    expect output_of("retry d +1d --now=2031-01-01") == "d 2031-01-02T00:00:00Z 1\n"
    _ = output_of("import --now 2032-01-01", "e +30m\n")
    expect output_of("show e --now 2000-01-01") == "e 2032-01-01T00:30:00Z 0\n"

    // Its own wait counts from the real clock.
    for name in ["a", "b", "c", "d", "e"] { _ = output_of("remove {name} --now +1h") }
    later = output_of("add later +1h --now +1h")
    expect output_of("due +119m") == "" and output_of("due --now +2h") == later
  })
}

test "every command refuses a --now that isn't a time" with scenarios {
  with_queue(() => {
    before = output_of("list")
    for command in ["init", "add d +1h", "import", "remove a", "show a", "next", "list", "check"] {
      expect_error(
        "q {command} --now soon",
        2,
        "\"soon\" isn't a time such as 2027-03-01, 2027-03-01T09:30:00Z or +6h",
      )
    }

    expect output_of("list") == before
  })
}

test "the help has set-expiry" with scenarios {
  with_queue(() => {
    expect output_of("--help").contains("set-expiry NAME EXPIRY")
  })
}

test "a name that looks like an option can follow --" with scenarios {
  with_queue(() => {
    name = each("-Ab3_x", "-h", "--help", "--")
    _ = output_of("import", "{name} 2026-01-01\n")
    retried = "{name} 2026-02-01T00:00:00Z 1\n"
    expect output_of("retry -- {name} 2026-02-01") == retried
    expect output_of("remove -- {name}") == retried
  })
}

test "a request that's refused changes nothing" with scenarios {
  with_queue(() => {
    before = file_at("q/pages")
    expect_error("q add a 2030-01-01", 1, "a is already queued")
    for command in ["remove x", "retry x +1h", "show x"] {
      expect_error("q {command}", 1, "x isn't queued")
    }

    expect_error("q init", 1, "there's already a queue in that folder")
    for command in ["next", "add x +1h"] {
      expect_error("typo {command}", 1, "there's no queue in that folder (init makes one)")
    }

    expect_error(
      "q retry a soon",
      2,
      "\"soon\" isn't a time such as 2027-03-01, 2027-03-01T09:30:00Z or +6h",
    )
    expect run_command("q add {"x".repeat(256)} +1h").exit_code == 2
    expect file_at("q/pages") == before
  })
}

test "a reader that goes away ends the tool with 141" with scenarios {
  with_queue(() => {
    process = scenarios.start_command("q next")
    process.close_output()
    expect process.wait_for_exit(1m) == 141
  })
}

test "a page file that's a link is still followed" with scenarios {
  with_queue(() => {
    move("q/pages", "q/real")
    scenarios.main_host().run_function(() => file_details.make_symlink("real", "q/pages"))
    expect output_of("retry a 2027-04-01") == output_of("show a") and output_of("check") == ""
  })
}
