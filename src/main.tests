// These tests run the real main on a simulated machine.
import file_details
import sim
import tasks
import server/scenarios { CommandResult, check_all_or_nothing, check_concurrent, run_command }
import ./page { page_size }
import ./page_helpers { put_back }

// Runs a command that has to succeed, and returns what it prints.
fn output_of(arguments: Str, input: Str = "") -> Text {
  outcome = run_command("q {arguments}", input: input)
  expect outcome.exit_code == 0 and outcome.stderr == ""
  outcome.stdout
}

fn expect_error(arguments: Str, exit_code: Int, message: Str, input: Str = "") {
  expect run_command(arguments, input: input)
    == CommandResult { exit_code, stderr: "renewals: {message}\n" }
}

fn with_machine(scene: fn()) { scenarios.run(main, autostart: false, () => scene()) }

// Runs a test's commands on a machine whose queue has a, b and c, due in that order.
fn with_queue(scene: fn()) {
  with_machine(() => {
    _ = output_of("init")
    for entry in ["b 2027-02-01", "a 2027-01-01", "c 2027-03-01"] { _ = output_of("add {entry}") }
    scene()
  })
}

// The queue has three levels, and no free slot, so an add has to grow the file and split a bucket.
fn fill_queue() {
  _ = output_of("init")
  entries = List.filled_by(46, number => "c{number} {2100 + number}-01-01\n")
  _ = output_of("import", entries.join(""))
}

fn with_full_queue(scene: fn()) {
  with_machine(() => {
    fill_queue()
    scene()
  })
}

fn file_at(path: Str) -> List<u8> { scenarios.read_file_bytes(path) else panic("it's missing") }

// The log of an add to a full queue fits in this, but the page file that it grows doesn't.
const room_for_log_only = 10 * page_size
const plenty_of_room = 1 << 30

fn limit_file_size(size: Size) {
  scenarios.main_host().edit_disk(disk => disk.max_file_size = size)
}

// Makes an add to a full queue, which is done, but can't get further than the log.
fn leave_in_log(arguments: Str) {
  limit_file_size(room_for_log_only)
  outcome = run_command(arguments)
  expect outcome.exit_code == 0 and outcome.stderr.contains("only in the redo log")
  limit_file_size(plenty_of_room)
}

fn move(from: Path, to: Path) {
  scenarios.main_host().run_function(() => io.rename(from, to, durable: false))
}

fn files_in(folder: Path) -> Map<Text, List<u8>> {
  scenarios.main_host().run_function(() => {
    Map.of(io.list_names(folder), name => (copy name, io.read("{folder}/{name}")))
  })
}

fn with_files(files: [(Str, [u8])], scene: fn()) {
  with_machine(() => {
    for (name, contents) in files { scenarios.write_file("q/{name}", contents) }
    scene()
  })
}

test "a day's work" with scenarios {
  with_queue(() => {
    expect output_of("next") == "a 2027-01-01T00:00:00Z 0\n"
    expect output_of("retry a 2027-02-01T06:00:00Z") == "a 2027-02-01T06:00:00Z 1\n"
    expect output_of("next") == "b 2027-02-01T00:00:00Z 0\n"
    expect output_of("remove b") == "b 2027-02-01T00:00:00Z 0\n"
    expect output_of("retry a 2027-03-01") == "a 2027-03-01T00:00:00Z 2\n"
    expect output_of("next") == "a 2027-03-01T00:00:00Z 2\n"  // It's tied with c.
    expect output_of("show c") == "c 2027-03-01T00:00:00Z 0\n"

    for name in ["a", "c"] { _ = output_of("remove {name}") }
    expect output_of("next") == ""
    expect output_of("add a 2028-01-01") == "a 2028-01-01T00:00:00Z 0\n"
  })
}

test "a certificate is due from the moment of its deadline" with scenarios {
  with_queue(() => {
    (a, b) = ("a 2027-01-01T00:00:00Z 0\n", "b 2027-02-01T00:00:00Z 0\n")
    expect output_of("due 2026-12-31") == ""
    expect output_of("due 2027-01-31T23:59:59.999999Z") == a
    expect output_of("due 2027-02-01") == a + b
    expect output_of("list") == a + b + "c 2027-03-01T00:00:00Z 0\n"

    for name in ["a", "b", "c"] { _ = output_of("remove {name}") }
    later = output_of("add later +1h")
    expect output_of("due") == "" and output_of("due +2h") == later
    scenarios.move_clock(1h)
    expect output_of("due") == later
  })
}

test "--now stands in for the clock, also in waits" with scenarios {
  with_queue(() => {
    a = "a 2027-01-01T00:00:00Z 0\n"
    expect output_of("due --now 2026-12-31") == "" and output_of("due --now 2027-01-01") == a
    expect output_of("--now 2026-12-31 due +1d") == a
    expect output_of("add d +6h --now 2030-01-01") == "d 2030-01-01T06:00:00Z 0\n"
    expect output_of("retry d +1d --now=2031-01-01") == "d 2031-01-02T00:00:00Z 1\n"
    _ = output_of("import --now 2032-01-01", "e +30m\n")
    expect output_of("show e --now 2000-01-01") == "e 2032-01-01T00:30:00Z 0\n"

    // Its own wait counts from the real clock.
    for name in ["a", "b", "c", "d", "e"] { _ = output_of("remove {name} --now +1h") }
    later = output_of("add later +1h --now +1h")
    expect output_of("due +119m") == "" and output_of("due --now +2h") == later
  })
}

test "every command refuses a --now that isn't a time" with scenarios {
  with_queue(() => {
    before = output_of("list")
    for command in ["init", "add d +1h", "import", "remove a", "show a", "next", "list", "check"] {
      expect_error(
        "q {command} --now soon",
        2,
        "\"soon\" isn't a time such as 2027-03-01, 2027-03-01T09:30:00Z or +6h",
      )
    }

    expect output_of("list") == before
  })
}

test "an import queues every line or none" with scenarios {
  with_queue(() => {
    before = output_of("list")
    for bad in ["e", "e soon", "e +1h 3", "e +1h +2h +3h", "{"e".repeat(256)} +1h"] {
      expect_error("q import", 2, "line 3 isn't a valid name and time", "d +1h\n\n{bad}\n")
    }

    expect_error("q import", 1, "a is already queued", "d +1h\na +1h\n")
    expect_error("q import", 1, "d is already queued", "d +1h\nd +2h\n")
    expect output_of("import", "") == "" and output_of("list") == before

    expect output_of("import", "e 2026-02-01\r\n\n  d\t2026-01-01") == ""
    expect output_of("list") == "d 2026-01-01T00:00:00Z 0\ne 2026-02-01T00:00:00Z 0\n" + before
  })
}

test "an import with an empty cell queues nothing" with scenarios {
  with_queue(() => {
    before = output_of("list")
    for bad in ["x\t\t2027-06-01", "\t2027-05-01\t2027-06-01"] {
      expect_error(
        "q import",
        2,
        "line 3 has an empty cell",
        "ok\t2027-04-01\t2027-05-01\n\n{bad}\n",
      )
    }

    expect output_of("list") == before

    others =
      "ok\t2027-04-01\t\n\tx\t\t2027-03-02\t\t2027-03-20\n\t\t\n  y \t 2027-12-01\n# 2028-01-01"
    expect output_of("import", others) == ""
    expect output_of("list")
      == before
        + "x 2027-03-02T00:00:00Z 0 2027-03-20T00:00:00Z\nok 2027-04-01T00:00:00Z 0\n"
        + "y 2027-12-01T00:00:00Z 0\n# 2028-01-01T00:00:00Z 0\n"
  })
}

test "whichever cells of a row are empty, none is read as another column" with scenarios {
  (name, deadline, expiry) = (each("", "d"), each("", "2020-01-01"), each("", "2030-01-01"))
  padding = each("", " ")
  row = [name, deadline, expiry].map(cell => "{padding}{cell}{padding}").join("\t")
  input = each("", "\u{feff}") + row + each("\n", "\t\r\n")
  with_queue(() => {
    before = output_of("list")
    exit_code = run_command("q import", input: "\n{input}").exit_code
    if name != "" and deadline != "" {
      ending = if expiry == "" { "" } else { " {expiry}T00:00:00Z" }
      expect exit_code == 0 and output_of("list") == "d {deadline}T00:00:00Z 0{ending}\n" + before
    } else {
      expect exit_code == (if row.is_blank() { 0 } else { 2 }) and output_of("list") == before
    }
  })
}

test "an expiry is kept by a retry, and printed everywhere" with scenarios {
  with_queue(() => {
    expect output_of("add d 2026-01-01 2026-06-01T02:00:00.000001+02:00")
      == "d 2026-01-01T00:00:00Z 0 2026-06-01T00:00:00.000001Z\n"
    retried = "d 2026-02-01T00:00:00Z 1 2026-06-01T00:00:00.000001Z\n"
    for command in ["retry d 2026-02-01", "show d", "next", "due 2026-12-31"] {
      expect output_of(command) == retried
    }

    expect output_of("list").starts_with(retried + "a 2027-01-01T00:00:00Z 0\n")
    expect output_of("remove d") == retried
    expect output_of("add d 2026-01-01") == "d 2026-01-01T00:00:00Z 0\n"
    expect run_command("q add e +1h soon").exit_code == 2
  })
}

test "a deadline can't be later than an expiry that's ahead" with scenarios {
  with_queue(() => {
    (expiry, late) = ("2028-01-01T00:00:00Z", "2028-01-01T00:00:00.000001Z")
    just_before = "--now 2027-12-31T23:59:59.999999Z"
    expect output_of("add d {expiry} {expiry} {just_before}") == "d {expiry} 0 {expiry}\n"
    before = file_at("q/pages")
    for (command, name) in [
      ("add e {late} {expiry}", "e"),
      ("import", "e"),
      ("retry d {late}", "d"),
    ] {
      message = "the deadline for {name} would be later than its expiry"
      expect_error("q {command} {just_before}", 1, message, "f +1h\ne {late} {expiry}\n")
    }

    expect file_at("q/pages") == before
    expect output_of("retry d {expiry} {just_before}") == "d {expiry} 1 {expiry}\n"

    // Once it has expired, any deadline will do.
    expect output_of("retry d {late} --now {expiry}") == "d {late} 2 {expiry}\n"
    expect output_of("add e {late} {expiry} --now {expiry}") == "e {late} 0 {expiry}\n"
    expect output_of("import --now {expiry}", "f {late} {expiry}\n") == ""
  })
}

test "a retry with no time waits twice as long each time, up to a day" with scenarios {
  with_queue(() => {
    for earlier, at in ["01T01", "01T02", "01T04", "01T08", "01T16", "02T00", "02T00"] {
      expect output_of("retry a --now 2027-03-01") == "a 2027-03-{at}:00:00Z {earlier + 1}\n"
    }

    expect_error("q retry x", 1, "x isn't queued")
  })
}

test "a deadline that's worked out can't be after the year 9999" with scenarios {
  with_queue(() => {
    last = "9999-12-31T23:59:59.999999Z"
    expect_error(
      "q retry a --now 9999-12-31T23:00:00Z",
      2,
      "the deadline for a would be after the year 9999",
    )
    expect output_of("retry a --now 9999-12-31T22:59:59.999999Z") == "a {last} 1\n"

    _ = output_of("add d 2027-01-01 {last}")
    expect output_of("retry d --now 9999-12-31T23:59:00Z") == "d {last} 1 {last}\n"
    expect run_command("q retry d --now {last}").exit_code == 2
  })
}

test "a renewal sets the expiry, the count and the deadline" with scenarios {
  with_queue(() => {
    _ = output_of("retry a")
    expect output_of("renewed a +90d --now 2027-01-01")
      == "a 2027-03-02T00:00:00Z 0 2027-04-01T00:00:00Z\n"
    expect output_of("next") == "b 2027-02-01T00:00:00Z 0\n"

    earlier = "a 2027-01-03T00:00:00Z 0 2027-01-04T00:00:00Z\n"
    expect output_of("renewed a 2027-01-04 --now 2027-01-01") == earlier
    expect output_of("next") == earlier
  })
}

test "a renewal that's refused changes nothing" with scenarios {
  with_queue(() => {
    _ = output_of("renewed a 2027-04-01 --now 2027-01-01")
    before = file_at("q/pages")
    expect_error("q renewed x +1h", 1, "x isn't queued")
    for expiry in ["+0s", "2000-01-01"] {
      expect_error("q renewed a {expiry}", 1, "the new expiry for a has to be later than now")
    }

    for now in ["2027-01-02", "2028-01-01"] {
      expect_error("q renewed a 2027-04-01 --now {now}", 1, "a already has that expiry")
    }

    for bad in ["", "soon", "+9000y"] { expect run_command("q renewed a {bad}").exit_code == 2 }
    expect file_at("q/pages") == before
  })
}

test "expiring goes by expiry and name, whatever has happened to the deadlines" with scenarios {
  with_queue(() => {
    expect output_of("expiring 9999-12-31") == ""
    _ = output_of("import", "f 2026-01-01 2027-06-01\ne 2026-02-01 2027-06-01\n")
    _ = output_of("add d 2026-01-01 2027-07-01")
    e = output_of("retry e 2030-01-01 --now 2027-06-01")
    f = output_of("retry f --now 2027-05-01")
    d = output_of("show d")
    expect output_of("expiring --now 2027-05-31T23:59:59.999999Z") == ""
    expect output_of("expiring --now 2027-06-01") == e + f
    expect output_of("expiring 2027-06-01 --now 2040-01-01") == e + f
    expect output_of("expiring +30d --now 2027-06-01") == e + f + d
    expect run_command("q expiring soon").exit_code == 2
  })
}

test "a round of failures, a renewal and what's expiring" with scenarios {
  with_machine(() => {
    now = "--now 2027-03-01T00:00:00Z"
    entries = """
      shop.example 2027-02-01 2027-03-01T01:20:00Z
      mail.example 2027-02-20 +10m
      api.example 2027-02-25 2027-03-08
      plain.example 2027-02-26
      old.example +2d 2027-02-27
      far.example 2027-03-02 2027-03-08T00:00:01Z
      Admin.example 2027-03-08 2027-03-08
      """
    expect output_of("init") == "" and output_of("import {now}", entries + "\n") == ""
    expect output_of("retry shop.example {now}")
      == "shop.example 2027-03-01T00:40:00Z 1 2027-03-01T01:20:00Z\n"
    mail = "mail.example 2027-03-01T00:10:00Z 1 2027-03-01T00:10:00Z\n"
    expect output_of("retry mail.example {now}") == mail
    expect_error(
      "q retry api.example +8d {now}",
      1,
      "the deadline for api.example would be later than its expiry",
    )
    expect output_of("renewed shop.example 2027-05-30T00:40:00Z --now 2027-03-01T00:40:00Z")
      == "shop.example 2027-04-30T00:40:00Z 0 2027-05-30T00:40:00Z\n"
    expect_error(
      "q renewed shop.example 2027-05-30T02:40:00+02:00 --now 2027-03-02",
      1,
      "shop.example already has that expiry",
    )
    expect output_of("expiring +7d {now}")
      == "old.example 2027-03-03T00:00:00Z 0 2027-02-27T00:00:00Z\n"
        + mail
        + "Admin.example 2027-03-08T00:00:00Z 0 2027-03-08T00:00:00Z\n"
        + "api.example 2027-02-25T00:00:00Z 0 2027-03-08T00:00:00Z\n"
  })
}

test "expiries are recorded and corrected, with the deadlines and counts kept" with scenarios {
  with_machine(() => {
    entries = """
      shop.example 2027-02-20
      mail.example 2027-03-10 2028-04-09
      old.example 2027-02-01 2026-02-27
      plain.example 2027-02-26
      """
    expect output_of("init") == "" and output_of("import --now 2027-03-01", entries + "\n") == ""
    expect output_of("retry shop.example --now 2027-03-01")
      == "shop.example 2027-03-01T01:00:00Z 1\n"

    shop = "shop.example 2027-03-01T01:00:00Z 1 2027-03-22T00:00:00Z\n"
    mail = "mail.example 2027-03-10T00:00:00Z 0 2027-04-09T00:00:00Z\n"
    expired = "old.example 2027-02-01T00:00:00Z 0 2027-02-27T00:00:00Z\n"
    now = "--now 2027-03-02"
    expect output_of("set-expiry shop.example +21d --now 2027-03-01") == shop
    expect output_of("set-expiry shop.example 2027-03-22T02:00:00+02:00 {now}") == shop
    expect output_of("set-expiry mail.example 2027-04-09 {now}") == mail
    expect output_of("set-expiry old.example 2027-02-27 {now}") == expired
    expect output_of("expiring +60d {now}") == expired + shop + mail
  })
}

test "correcting a mistyped expiry leaves time to renew" with scenarios {
  with_queue(() => {
    now = "--now 2027-03-01"
    expect output_of("renewed a 2037-05-30 {now}")
      == "a 2033-12-29T08:00:00Z 0 2037-05-30T00:00:00Z\n"
    corrected = "a 2027-04-30T00:00:00Z 0 2027-05-30T00:00:00Z\n"
    expect output_of("set-expiry a 2027-05-30 {now}") == corrected
    expect output_of("due 2027-04-30").ends_with(corrected)

    _ = output_of("import", "y 2027-12-01\nok 2027-04-01\n")
    expect output_of("set-expiry y +10s {now}")
      == "y 2027-03-01T00:00:06.666666Z 0 2027-03-01T00:00:10Z\n"
    expect output_of("set-expiry ok 2027-04-01 {now}")
      == "ok 2027-04-01T00:00:00Z 0 2027-04-01T00:00:00Z\n"
  })
}

test "a new expiry only moves a deadline that would pass it while it's ahead" with scenarios {
  with_queue(() => {
    (now, deadline) = ("2026-12-01T00:00:00Z", "2027-03-01T00:00:00Z")
    _ = output_of("retry c {deadline}")
    for fits in ["2027-03-01T00:00:00.000001Z", deadline, now, "1960-01-01T00:00:00Z"] {
      expect output_of("set-expiry c {fits} --now {now}") == "c {deadline} 1 {fits}\n"
    }

    for (sooner, moved) in [
      ("2027-02-28T23:59:59.999999Z", "2027-01-29T23:59:59.999999Z"),
      ("2026-12-01T00:00:00.000001Z", now),
    ] {
      expect output_of("set-expiry c {sooner} --now {now}") == "c {moved} 1 {sooner}\n"
    }

    expect output_of("next") == output_of("show c") and output_of("check") == ""
  })
}

test "setting the expiry that it has changes nothing, whatever the time is" with scenarios {
  with_queue(() => {
    c = "c 2027-03-01T00:00:00Z 0 2027-02-01T00:00:00Z\n"
    expect output_of("set-expiry c 2027-02-01 --now 2027-02-02") == c
    before = file_at("q/pages")
    for now in ["2027-01-01", "2027-02-01", "2028-01-01"] {
      expect output_of("set-expiry c 2027-02-01 --now {now}") == c
    }

    expect file_at("q/pages") == before
  })
}

test "a set-expiry that's refused changes nothing" with scenarios {
  with_queue(() => {
    before = file_at("q/pages")
    expect_error("q set-expiry x +1h", 1, "x isn't queued")
    for bad in ["", "soon", "2027-02-30", "+3000000d", "9999-12-31T23:00:00-05:00"] {
      expect run_command("q set-expiry a {bad}").exit_code == 2
    }

    expect file_at("q/pages") == before
  })
}

test "expiring, retry and renewed go by a corrected expiry" with scenarios {
  with_queue(() => {
    now = "--now 2027-01-01"
    _ = output_of("set-expiry a +1m {now}")
    a = output_of("set-expiry a +40m {now}")
    expect output_of("expiring +39m {now}") == "" and output_of("expiring +40m {now}") == a
    expect output_of("retry a {now}") == "a 2027-01-01T00:20:00Z 1 2027-01-01T00:40:00Z\n"
    expect_error("q retry a +1h {now}", 1, "the deadline for a would be later than its expiry")
    expect_error("q renewed a +40m {now}", 1, "a already has that expiry")
  })
}

test "the help has set-expiry" with scenarios {
  with_queue(() => {
    expect output_of("--help").contains("set-expiry NAME EXPIRY")
  })
}

test "a byte-order mark from a second file isn't part of a name" with scenarios {
  with_queue(() => {
    _ = output_of("import", "\u{feff}d 2026-01-01\r\n\u{feff}e 2026-02-01\r\n")
    expect output_of("retry e 2026-03-01") == "e 2026-03-01T00:00:00Z 1\n"
  })
}

type Line = entry | indented_entry | entry_after_tab | blank
data ImportFile { has_mark: Bool, has_crlf: Bool, lines: List<Line> }

test "files that are joined import just their entries" (files: List<ImportFile>) with scenarios {
  var input = "", names = List<Text>()
  for file in files {
    if file.has_mark { input.add("\u{feff}") }
    for line in file.lines {
      if line is :indented_entry { input.add("  ") }
      if line is :entry_after_tab { input.add(" \t") }
      if line is not :blank {
        name = "c{names.size}"
        input.add("{name} 2027-01-01")
        names.push(name)
      }

      input.add(if file.has_crlf { "\r\n" } else { "\n" })
    }
  }

  with_machine(() => {
    _ = output_of("init")
    if files.flat_map(file => file.lines).find(:entry_after_tab) is some(at) {
      expect_error("q import", 2, "line {at + 1} has an empty cell", input)
    }

    _ = output_of("import", input.replace("\t", ""))
    expected = names.sorted().map(name => "{name} 2027-01-01T00:00:00Z 0\n")
    expect output_of("list") == expected.join("")
  })
}

test "a name that looks like an option can follow --" with scenarios {
  with_queue(() => {
    name = each("-Ab3_x", "-h", "--help", "--")
    _ = output_of("import", "{name} 2026-01-01\n")
    retried = "{name} 2026-02-01T00:00:00Z 1\n"
    expect output_of("retry -- {name} 2026-02-01") == retried
    expect output_of("remove -- {name}") == retried
  })
}

test "a request that's refused changes nothing" with scenarios {
  with_queue(() => {
    before = file_at("q/pages")
    expect_error("q add a 2030-01-01", 1, "a is already queued")
    for command in ["remove x", "retry x +1h", "show x"] {
      expect_error("q {command}", 1, "x isn't queued")
    }

    expect_error("q init", 1, "there's already a queue in that folder")
    for command in ["next", "add x +1h"] {
      expect_error("typo {command}", 1, "there's no queue in that folder (init makes one)")
    }

    expect_error(
      "q retry a soon",
      2,
      "\"soon\" isn't a time such as 2027-03-01, 2027-03-01T09:30:00Z or +6h",
    )
    expect run_command("q add {"x".repeat(256)} +1h").exit_code == 2
    expect file_at("q/pages") == before
  })
}

test "damage is reported" with scenarios {
  with_queue(() => {
    expect output_of("check") == ""
    var pages = file_at("q/pages")
    pages[2 * page_size + 9] ^= 1
    scenarios.write_file("q/pages", pages)
    for command in ["next", "check", "retry a +1h"] {
      expect_error("q {command}", 4, "the queue is damaged: page 2 fails its checksum")
    }

    scenarios.write_file("q/pages", pages[..5 * page_size])
    expect_error(
      "q next",
      4,
      "the queue is damaged: the page file isn't the size that its header gives",
    )
  })
}

test "list, expiring and check report a page that has gone back to what it was" with scenarios {
  with_queue(() => {
    earlier = file_at("q/pages")
    _ = output_of("retry a {each("2027-03-01", "2027-01-02")}")  // Only the first moves it.
    var pages = file_at("q/pages")
    put_back(edit pages, earlier, 2)
    scenarios.write_file("q/pages", pages)
    for command in ["list", "expiring", "check"] {
      expect_error("q {command}", 4, "the queue is damaged: a page is out of date")
    }
  })
}

test "two outdated pages don't hide each other" with scenarios {
  with_machine(() => {
    _ = output_of("init")
    entries = List.filled_by(3000, number => "h{number.zero_pad(4)}.example 2027-03-01\n")
    _ = output_of("import", entries.join(""))
    earlier = file_at("q/pages")
    for name in ["h0526", "h2116"] { _ = output_of("retry {name}.example 2027-03-02") }
    _ = output_of("add new.example 2027-04-01")

    var pages = file_at("q/pages")
    for number in [47, 179] { put_back(edit pages, earlier, number) }
    scenarios.write_file("q/pages", pages)
    for command in ["list", "expiring", "check"] {
      expect_error("q {command}", 4, "the queue is damaged: a page is out of date")
    }
  })
}

test "a change isn't reported as done on a full disk" with scenarios {
  with_queue(() => {
    scenarios.set_disk_fault(:full)
    outcome = run_command("q retry a +1h")
    expect outcome.exit_code == 5 and outcome.stdout == ""
    expect output_of("next") == "a 2027-01-01T00:00:00Z 0\n"
  })
}

test "a file that can't be opened is an error, and never an empty queue" with scenarios {
  with_queue(() => {
    before = output_of("list")
    path = each("q/pages", "q/redo.log")
    scenarios.main_host().edit_disk(disk => disk.denied = [path])
    for command in ["init", "list", "retry a +1h"] {
      expect_error("q {command}", 3, "\"{path}\": access is denied")
    }

    scenarios.main_host().edit_disk(disk => disk.denied = [])
    expect output_of("list") == before
  })
}

test "a reader that goes away ends the tool with 141" with scenarios {
  with_queue(() => {
    process = scenarios.start_command("q next")
    process.close_output()
    expect process.wait_for_exit(1m) == 141
  })
}

test "each command warns while a change is only in the log" with scenarios {
  with_full_queue(() => {
    limit_file_size(room_for_log_only)
    added = "new 2000-01-01T00:00:00Z 0\n"
    warning = "warning: the latest change is only in the redo log for now: "
      + "\"q/pages\": it's too large\n"
    for command in ["add new 2000-01-01", "next"] {
      expect run_command("q {command}") == CommandResult { stdout: added, stderr: warning }
    }

    // Now the log can't be saved again either.
    limit_file_size(page_size)
    expect run_command("q next")
      == CommandResult { stdout: added, stderr: warning.replace("pages", "redo.log") }

    limit_file_size(plenty_of_room)
    expect output_of("next") == added and scenarios.read_file_bytes("q/redo.log") is none
  })
}

test "a log from an earlier backup is refused, and costs no certificate" with scenarios {
  with_full_queue(() => {
    leave_in_log("q add new 2000-01-01")
    log = file_at("q/redo.log")
    _ = output_of("import", List.filled_by(100, number => "later{number} 2030-01-01\n").join(""))
    before = output_of("list")

    scenarios.write_file("q/redo.log", log)
    for command in ["next", "check", "init", "retry c0 +1h"] {
      expect_error("q {command}", 4, "the queue is damaged: the redo log is for another page file")
    }

    scenarios.main_host().edit_disk(disk => { _ = disk.files.swap_remove("q/redo.log") })
    expect output_of("list") == before
  })
}

test "a backup that's moved in during a retry's last sync keeps its log" with scenarios {
  with_full_queue(() => {
    before = file_at("q/pages")
    scenarios.write_file("backup/pages", before)
    leave_in_log("backup add new 2000-01-01")
    scenarios.set_disk_fault(:slow(1s))
    retry = scenarios.start_command("q retry c5 2200-01-01")
    scenarios.wait_for(1m, () => file_at("q/pages") != before)
    move("q", "old")
    move("backup", "q")
    scenarios.set_disk_fault(:ok)
    expect retry.wait_for_exit(1m) == 5
    expect output_of("next") == "new 2000-01-01T00:00:00Z 0\n" and output_of("check") == ""
  })
}

test "a log with a change that was reported as done is kept, though its page file is replaced"
    with scenarios {
  with_full_queue(() => {
    expect run_command("backup init").exit_code == 0
    (before, backup) = (file_at("q/pages"), file_at("backup/pages"))
    leave_in_log("q add ours 2000-01-01")
    logged = file_at("q/pages")

    // The retry's recovery fails, so its own log has the add too.
    scenarios.main_host().edit_disk(disk => disk.failing_changes = [0])
    scenarios.set_disk_fault(:slow(1s))
    retry = scenarios.start_command("q retry c5 2200-01-01")
    scenarios.wait_for(1m, () => file_at("q/pages") != logged)
    move("backup/pages", "q/pages")
    scenarios.set_disk_fault(:ok)
    expect retry.wait_for_exit(1m) == 5
    expect file_at("q/pages") == backup and files_in("q").has("redo.log")

    scenarios.write_file("q/pages", before)
    expect output_of("next") == "ours 2000-01-01T00:00:00Z 0\n" and output_of("check") == ""
    expect output_of("show c5") == "c5 2200-01-01T00:00:00Z 1\n"
  })
}

table Restore    | moves_folder: Bool | has_log: Bool {
  folder         | true               | false
  folder_and_log | true               | true
  pages          | false              | false
  pages_and_log  | false              | true
}

fn Restore.carry_out(self) {
  if @moves_folder {
    move("q", "old")
    move("backup", "q")
  } else {
    move("backup/pages", "q/pages")
    if @has_log { move("backup/redo.log", "q/redo.log") }
  }
}

// The backup starts as an exact copy, so nothing in its pages shows that it's another queue.
test "whenever a backup is moved in, it's left as it came, and a change exits with 5"
    with scenarios {
  set_time_limit(120s)
  restore = each(Restore.all)
  (command, recovers) = each(("retry c5", false), ("retry c5", true), ("show c5", true))
  with_full_queue(() => {
    scenarios.write_file("backup/pages", file_at("q/pages"))
    if restore.has_log { leave_in_log("backup add theirs 2000-01-01") }
    if recovers { leave_in_log("q add ours 2000-01-01") }
    (ours, backup) = (files_in("q"), files_in("backup"))

    var answers = List<(Int, Text)>()
    loop {
      (outcome, moved) = sim.pause_at_file_operation(
        5 + answers.size,  // The first four open the folder and the page file.
        1m,
        () => run_command("q {command}"),
        _ => restore.carry_out(),
      )
      if moved is none { break }
      answers.push((outcome.exit_code, outcome.stdout))

      // A page file that comes alone may land beside the log that was waiting.
      var found = files_in("q")
      if restore is :pages {
        found.retain((name, contents) => name != "redo.log" or ours.get(name) != contents)
      }

      expect found == backup
      scenarios.main_host().run_function(() => {
        io.remove_tree("q")
        io.remove_tree("old")
      })

      for name, contents in ours { scenarios.write_file("q/{name}", contents) }
      for name, contents in backup { scenarios.write_file("backup/{name}", contents) }
    }

    // The last operation only gives up the lock, and by then the command is done.
    expect answers.pop()?.0 == 0
    expected: (Int, Text) = if command == "show c5" {
      (0, "c5 2105-01-01T00:00:00Z 0\n")
    } else {
      (5, "")
    }

    for answer in answers { expect answer == expected }
  })
}

test "a change exits with 5 if another page file lands beside its log, as it waits its turn"
    with scenarios {
  with_full_queue(() => {
    expect run_command("backup init").exit_code == 0
    leave_in_log("q add ours 2000-01-01")
    files = (file_at("backup/pages"), file_at("q/redo.log"))
    lock = scenarios.main_host().run_function(() => io.lock("q/"))
    retry = scenarios.start_command("q retry c5")
    expect retry.wait_for_exit(1s) is none
    move("backup/pages", "q/pages")
    _ = take lock
    expect retry.wait_for_exit(1m) == 5 and (file_at("q/pages"), file_at("q/redo.log")) == files
  })
}

test "a page file that's a link is still followed" with scenarios {
  with_queue(() => {
    move("q/pages", "q/real")
    scenarios.main_host().run_function(() => file_details.make_symlink("real", "q/pages"))
    expect output_of("retry a 2027-04-01") == output_of("show a") and output_of("check") == ""
  })
}

// The last build before expiries wrote these files. Its last add is only in the log.
const before_expiries = embed "before_expiries/"

test "a queue from before expiries opens with nothing lost, even with a log waiting"
    with scenarios {
  with_files(before_expiries, () => {
    expect output_of("list")
      == "{"x".repeat(255)} 1960-01-01T00:00:00.000001Z 0\nlogged 2000-01-01T00:00:00Z 0\n"
        + List.filled_by(104, n => "c{n + 1} {2101 + n}-01-01T00:00:00Z 0\n").join("")
        + "c0 2301-01-01T00:00:00Z 2\n"
    expect output_of("retry c0 2302-01-01") == "c0 2302-01-01T00:00:00Z 3\n"
    expect output_of("check") == ""
  })
}

test "a certificate from before expiries can be given one, and no other changes" with scenarios {
  with_files(before_expiries, () => {
    others = output_of("due 2300-01-01")
    c0 = "c0 2301-01-01T00:00:00Z 2 2400-01-01T00:00:00Z\n"
    expect output_of("set-expiry c0 2400-01-01") == c0
    expect output_of("expiring 9999-12-31") == c0
    expect output_of("list") == others + c0 and output_of("check") == ""
  })
}

// The last build of version 2 wrote these, and was killed after two of the five pages of a retry.
const version_2 = embed "version_2/"

test "a queue of version 2 opens with nothing lost, even halfway through a change" with scenarios {
  with_files(version_2, () => {
    others =
      List.filled_by(39, n => "c{n + 1} {2101 + n}-01-01T00:00:00Z 0 {2301 + n}-01-01T00:00:00Z\n")
    expect output_of("list") == others.join("") + "c0 2200-01-01T00:00:00Z 1 2300-01-01T00:00:00Z\n"
    _ = output_of("remove c0")
    expect output_of("list") == others.join("") and output_of("check") == ""
  })
}

// Updating c0 or c46 moves it to a position whose expiry is on another page.
fn fill_queue_with_expiries() {
  _ = output_of("init")

  // The soonest child of position 0 is 3, and the soonest child of that is 46.
  entries = List.filled_by(47, n => {
    year = if n == 0 { 2100 } else if n == 3 { 2101 } else { 2102 + n }
    "c{n} {year}-01-01 {2300 + n}-01-01\n"
  })

  _ = output_of("import", entries.join(""))
  _ = output_of("retry c0 2100-01-01")
}

table Change    | has_expiries: Bool | arguments: Str | input: Str = "" {
  put_off       | false              | "q retry c0 2200-01-01"
  bring_forward | false              | "q retry c45 2000-01-01"
  add           | false              | "q add new 2000-01-01"
  remove        | false              | "q remove c0"
  import_two    | false              | "q import"     | "x 2000-01-01\ny 2200-01-01\n"
  retry_at      | true               | "q retry c0 2200-01-01 --now 2190-01-01"
  retry         | true               | "q retry c0 --now 2190-01-01"
  renewed       | true               | "q renewed c0 2400-01-01 --now 2190-01-01"
  set_expiry    | true               | "q set-expiry c46 2090-01-01 --now 2080-01-01"
}

// This tries a kill, a power cut and a failing disk at each file operation, and in the recovery.
test "whatever fails, a change is made whole or not at all" with scenarios {
  set_time_limit(120s)
  change = each(Change.all)
  with_machine(() => {
    if change.has_expiries { fill_queue_with_expiries() } else { fill_queue() }
    check_all_or_nothing(change.arguments, input: change.input, reads: ["q list", "q check"])
  })
}

test "whatever fails, a queue from before expiries gets its first one or is as it was"
    with scenarios {
  set_time_limit(120s)
  command = each("renewed", "set-expiry")
  with_files(before_expiries, () => {
    check_all_or_nothing("q {command} logged 2400-01-01 --now 2190-01-01", reads: [
      "q list", "q check",
    ])
  })
}

test "an interrupted retry leaves the old pair or the new, and what was shown lasts"
    with scenarios {
  set_time_limit(120s)
  with_queue(() => {
    others = "b 2027-02-01T00:00:00Z 0\nc 2027-03-01T00:00:00Z 0\n"
    (before, after) = ("a 2027-01-01T00:00:00Z 0\n" + others, others + "a 2027-04-01T00:00:00Z 1\n")
    retry = simulate(() => run_command("q retry a 2027-04-01"))
    shown = output_of("list")
    expect shown == after or (shown == before and retry.exit_code != 0 and retry.stdout == "")

    scenarios.power_loss()
    expect output_of("list") == shown and output_of("check") == ""
  })
}

test "whatever fails, init makes an empty queue or none" with scenarios {
  with_machine(() => check_all_or_nothing("q init", reads: ["q list", "q check"]))
}

table Concurrent | arguments: Str {
  retry_at       | "q retry a 2027-04-01"
  renewed        | "q renewed a 2027-03-01 --now 2027-01-01"
  set_expiry     | "q set-expiry a 2027-03-01 --now 2027-01-01"
  add            | "q add d 2026-01-01"
  remove         | "q remove a"
  list           | "q list"
}

test "two commands at once act as if one ran after the other" with scenarios {
  set_time_limit(120s)
  (first, second) = (each(Concurrent.all), each(Concurrent.all))
  with_queue(() => check_concurrent(first.arguments, second.arguments, reads: [
    "q list", "q check",
  ]))
}

test "retries at the same time are all counted" with scenarios {
  with_queue(() => {
    lines = simulate(only: [], () => tasks.map_index(3, _ => output_of("retry a 2027-04-01")))
    expect lines.sorted() == List.filled_by(3, n => "a 2027-04-01T00:00:00Z {n + 1}\n")
    expect output_of("show a") == "a 2027-04-01T00:00:00Z 3\n"
  })
}

test "retries at the same time each wait by their own count, and one renewal of three is made"
    with scenarios {
  with_queue(() => {
    lines = simulate(only: [], () => tasks.map_index(3, _ => output_of("retry a --now 2027-04-01")))
    expect lines.sorted() == List.filled_by(3, n => "a 2027-04-01T0{1 << n}:00:00Z {n + 1}\n")
    codes = tasks.map_index(3, _ => run_command("q renewed a 2999-01-01").exit_code)
    expect codes.sorted() == [0, 1, 1]
  })
}
