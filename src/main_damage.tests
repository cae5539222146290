// Damaged files and disks that refuse, through the real main.
import server/scenarios { CommandResult, run_command }
import ./main {
  expect_error, file_at, leave_in_log, limit_file_size, output_of, plenty_of_room,
  room_for_log_only, with_full_queue, with_machine, with_queue,
}
import ./page { page_size }
import ./page_helpers { put_back }

test "damage is reported" with scenarios {
  with_queue(() => {
    expect output_of("check") == ""
    var pages = file_at("q/pages")
    pages[2 * page_size + 9] ^= 1
    scenarios.write_file("q/pages", pages)
    for command in ["next", "check", "retry a +1h"] {
      expect_error("q {command}", 4, "the queue is damaged: page 2 fails its checksum")
    }

    scenarios.write_file("q/pages", pages[..5 * page_size])
    expect_error(
      "q next",
      4,
      "the queue is damaged: the page file isn't the size that its header gives",
    )
  })
}

test "a file that isn't a page file is reported as damaged" with scenarios {
  with_machine(() => {
    scenarios.write_file("q/pages", "not a page file\n")
    expect_error("q check", 4, "the queue is damaged: the page file has been cut short")
  })
}

test "list, expiring and check report a page that has gone back to what it was" with scenarios {
  with_queue(() => {
    earlier = file_at("q/pages")
    _ = output_of("retry a {each("2027-03-01", "2027-01-02")}")  // Only the first moves it.
    var pages = file_at("q/pages")
    put_back(edit pages, earlier, 2)
    scenarios.write_file("q/pages", pages)
    for command in ["list", "expiring", "check"] {
      expect_error("q {command}", 4, "the queue is damaged: a page is out of date")
    }
  })
}

test "two outdated pages don't hide each other" with scenarios {
  with_machine(() => {
    _ = output_of("init")
    entries = List.filled_by(3000, number => "h{number.zero_pad(4)}.example 2027-03-01\n")
    _ = output_of("import", entries.join(""))
    earlier = file_at("q/pages")
    for name in ["h0526", "h2116"] { _ = output_of("retry {name}.example 2027-03-02") }
    _ = output_of("add new.example 2027-04-01")

    var pages = file_at("q/pages")
    for number in [47, 179] { put_back(edit pages, earlier, number) }
    scenarios.write_file("q/pages", pages)
    for command in ["list", "expiring", "check"] {
      expect_error("q {command}", 4, "the queue is damaged: a page is out of date")
    }
  })
}

test "a change isn't reported as done on a full disk" with scenarios {
  with_queue(() => {
    scenarios.set_disk_fault(:full)
    outcome = run_command("q retry a +1h")
    expect outcome.exit_code == 5 and outcome.stdout == ""
    expect output_of("next") == "a 2027-01-01T00:00:00Z 0\n"
  })
}

test "a file that can't be opened is an error, and never an empty queue" with scenarios {
  with_queue(() => {
    before = output_of("list")
    path = each("q/pages", "q/redo.log")
    scenarios.main_host().edit_disk(disk => disk.denied = [path])
    for command in ["init", "list", "retry a +1h"] {
      expect_error("q {command}", 3, "\"{path}\": access is denied")
    }

    scenarios.main_host().edit_disk(disk => disk.denied = [])
    expect output_of("list") == before
  })
}

test "each command warns while a change is only in the log" with scenarios {
  with_full_queue(() => {
    limit_file_size(room_for_log_only)
    added = "new 2000-01-01T00:00:00Z 0\n"
    warning = "warning: the latest change is only in the redo log for now: "
      + "\"q/pages\": it's too large\n"
    for command in ["add new 2000-01-01", "next"] {
      expect run_command("q {command}") == CommandResult { stdout: added, stderr: warning }
    }

    // Now the log can't be saved again either.
    limit_file_size(page_size)
    expect run_command("q next")
      == CommandResult { stdout: added, stderr: warning.replace("pages", "redo.log") }

    limit_file_size(plenty_of_room)
    expect output_of("next") == added and scenarios.read_file_bytes("q/redo.log") is none
  })
}

test "a log from an earlier backup is refused, and costs no certificate" with scenarios {
  with_full_queue(() => {
    leave_in_log("q add new 2000-01-01")
    log = file_at("q/redo.log")
    _ = output_of("import", List.filled_by(100, number => "later{number} 2030-01-01\n").join(""))
    before = output_of("list")

    scenarios.write_file("q/redo.log", log)
    for command in ["next", "check", "init", "retry c0 +1h"] {
      expect_error("q {command}", 4, "the queue is damaged: the redo log is for another page file")
    }

    scenarios.main_host().edit_disk(disk => { _ = disk.files.swap_remove("q/redo.log") })
    expect output_of("list") == before
  })
}
