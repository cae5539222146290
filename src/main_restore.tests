// Backups that are moved in while the real main runs.
import io
import sim
import server/scenarios { run_command }
import ./main { file_at, leave_in_log, move, output_of, with_full_queue }

fn files_in(folder: Path) -> Map<Text, List<u8>> {
  scenarios.main_host().run_function(() => {
    Map.of(io.list_names(folder), name => (copy name, io.read("{folder}/{name}")))
  })
}

test "a backup that's moved in during a retry's last sync keeps its log" with scenarios {
  with_full_queue(() => {
    before = file_at("q/pages")
    scenarios.write_file("backup/pages", before)
    leave_in_log("backup add new 2000-01-01")
    scenarios.set_disk_fault(:slow(1s))
    retry = scenarios.start_command("q retry c5 2200-01-01")
    scenarios.wait_for(1m, () => file_at("q/pages") != before)
    move("q", "old")
    move("backup", "q")
    scenarios.set_disk_fault(:ok)
    expect retry.wait_for_exit(1m) == 5
    expect output_of("next") == "new 2000-01-01T00:00:00Z 0\n" and output_of("check") == ""
  })
}

test "a log with a change that was reported as done is kept, though its page file is replaced"
    with scenarios {
  with_full_queue(() => {
    expect run_command("backup init").exit_code == 0
    (before, backup) = (file_at("q/pages"), file_at("backup/pages"))
    leave_in_log("q add ours 2000-01-01")
    logged = file_at("q/pages")

    // The retry's recovery fails, so its own log has the add too.
    scenarios.main_host().edit_disk(disk => disk.failing_changes = [0])
    scenarios.set_disk_fault(:slow(1s))
    retry = scenarios.start_command("q retry c5 2200-01-01")
    scenarios.wait_for(1m, () => file_at("q/pages") != logged)
    move("backup/pages", "q/pages")
    scenarios.set_disk_fault(:ok)
    expect retry.wait_for_exit(1m) == 5
    expect file_at("q/pages") == backup and files_in("q").has("redo.log")

    scenarios.write_file("q/pages", before)
    expect output_of("next") == "ours 2000-01-01T00:00:00Z 0\n" and output_of("check") == ""
    expect output_of("show c5") == "c5 2200-01-01T00:00:00Z 1\n"
  })
}

table Restore    | moves_folder: Bool | has_log: Bool {
  folder         | true               | false
  folder_and_log | true               | true
  pages          | false              | false
  pages_and_log  | false              | true
}

fn Restore.carry_out(self) {
  if @moves_folder {
    move("q", "old")
    move("backup", "q")
  } else {
    move("backup/pages", "q/pages")
    if @has_log { move("backup/redo.log", "q/redo.log") }
  }
}

// The backup starts as an exact copy, so nothing in its pages shows that it's another queue.
test "whenever a backup is moved in, it's left as it came, and a change exits with 5"
    with scenarios {
  set_time_limit(120s)
  restore = each(Restore.all)
  (command, recovers) = each(("retry c5", false), ("retry c5", true), ("show c5", true))
  with_full_queue(() => {
    scenarios.write_file("backup/pages", file_at("q/pages"))
    if restore.has_log { leave_in_log("backup add theirs 2000-01-01") }
    if recovers { leave_in_log("q add ours 2000-01-01") }
    (ours, backup) = (files_in("q"), files_in("backup"))

    var answers = List<(Int, Text)>()
    loop {
      (outcome, moved) = sim.pause_at_file_operation(
        5 + answers.size,  // The first four open the folder and the page file.
        1m,
        () => run_command("q {command}"),
        _ => restore.carry_out(),
      )
      if moved is none { break }
      answers.push((outcome.exit_code, outcome.stdout))

      // A page file that comes alone may land beside the log that was waiting.
      var found = files_in("q")
      if restore is :pages {
        found.retain((name, contents) => name != "redo.log" or ours.get(name) != contents)
      }

      expect found == backup
      scenarios.main_host().run_function(() => {
        io.remove_tree("q")
        io.remove_tree("old")
      })

      for name, contents in ours { scenarios.write_file("q/{name}", contents) }
      for name, contents in backup { scenarios.write_file("backup/{name}", contents) }
    }

    // The last operation only gives up the lock, and by then the command is done.
    expect answers.pop()?.0 == 0
    expected: (Int, Text) = if command == "show c5" {
      (0, "c5 2105-01-01T00:00:00Z 0\n")
    } else {
      (5, "")
    }

    for answer in answers { expect answer == expected }
  })
}

test "a change exits with 5 if another page file lands beside its log, as it waits its turn"
    with scenarios {
  with_full_queue(() => {
    expect run_command("backup init").exit_code == 0
    leave_in_log("q add ours 2000-01-01")
    files = (file_at("backup/pages"), file_at("q/redo.log"))
    lock = scenarios.main_host().run_function(() => io.lock("q/"))
    retry = scenarios.start_command("q retry c5")
    expect retry.wait_for_exit(1s) is none
    move("backup/pages", "q/pages")
    _ = take lock
    expect retry.wait_for_exit(1m) == 5 and (file_at("q/pages"), file_at("q/redo.log")) == files
  })
}
