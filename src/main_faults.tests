// Kills, power cuts, failing disks and races, through the real main.
import tasks
import server/scenarios { check_all_or_nothing, check_concurrent, run_command }
import ./main { fill_queue, output_of, with_machine, with_queue }

// Updating c0 or c46 moves it to a position whose expiry is on another page.
fn fill_queue_with_expiries() {
  _ = output_of("init")

  // The soonest child of position 0 is 3, and the soonest child of that is 46.
  entries = List.filled_by(47, n => {
    year = if n == 0 { 2100 } else if n == 3 { 2101 } else { 2102 + n }
    "c{n} {year}-01-01 {2300 + n}-01-01\n"
  })

  _ = output_of("import", entries.join(""))
  _ = output_of("retry c0 2100-01-01")
}

table Change    | has_expiries: Bool | arguments: Str | input: Str = "" {
  put_off       | false              | "q retry c0 2200-01-01"
  bring_forward | false              | "q retry c45 2000-01-01"
  add           | false              | "q add new 2000-01-01"
  remove        | false              | "q remove c0"
  import_two    | false              | "q import"     | "x 2000-01-01\ny 2200-01-01\n"
  retry_at      | true               | "q retry c0 2200-01-01 --now 2190-01-01"
  retry         | true               | "q retry c0 --now 2190-01-01"
  renewed       | true               | "q renewed c0 2400-01-01 --now 2190-01-01"
  set_expiry    | true               | "q set-expiry c46 2090-01-01 --now 2080-01-01"
}

// This tries a kill, a power cut and a failing disk at each file operation, and in the recovery.
test "whatever fails, a change is made whole or not at all" with scenarios {
  set_time_limit(120s)
  change = each(Change.all)
  with_machine(() => {
    if change.has_expiries { fill_queue_with_expiries() } else { fill_queue() }
    check_all_or_nothing(change.arguments, input: change.input, reads: ["q list", "q check"])
  })
}

test "an interrupted retry leaves the old pair or the new, and what was shown lasts"
    with scenarios {
  set_time_limit(120s)
  with_queue(() => {
    others = "b 2027-02-01T00:00:00Z 0\nc 2027-03-01T00:00:00Z 0\n"
    (before, after) = ("a 2027-01-01T00:00:00Z 0\n" + others, others + "a 2027-04-01T00:00:00Z 1\n")
    retry = simulate(() => run_command("q retry a 2027-04-01"))
    shown = output_of("list")
    expect shown == after or (shown == before and retry.exit_code != 0 and retry.stdout == "")

    scenarios.power_loss()
    expect output_of("list") == shown and output_of("check") == ""
  })
}

test "whatever fails, init makes an empty queue or none" with scenarios {
  with_machine(() => check_all_or_nothing("q init", reads: ["q list", "q check"]))
}

table Concurrent | arguments: Str {
  retry_at       | "q retry a 2027-04-01"
  renewed        | "q renewed a 2027-03-01 --now 2027-01-01"
  set_expiry     | "q set-expiry a 2027-03-01 --now 2027-01-01"
  add            | "q add d 2026-01-01"
  remove         | "q remove a"
  list           | "q list"
}

test "two commands at once act as if one ran after the other" with scenarios {
  set_time_limit(120s)
  (first, second) = (each(Concurrent.all), each(Concurrent.all))
  with_queue(() => check_concurrent(first.arguments, second.arguments, reads: [
    "q list", "q check",
  ]))
}

test "retries at the same time are all counted" with scenarios {
  with_queue(() => {
    lines = simulate(only: [], () => tasks.map_index(3, _ => output_of("retry a 2027-04-01")))
    expect lines.sorted() == List.filled_by(3, n => "a 2027-04-01T00:00:00Z {n + 1}\n")
    expect output_of("show a") == "a 2027-04-01T00:00:00Z 3\n"
  })
}

test "retries at the same time each wait by their own count, and one renewal of three is made"
    with scenarios {
  with_queue(() => {
    lines = simulate(only: [], () => tasks.map_index(3, _ => output_of("retry a --now 2027-04-01")))
    expect lines.sorted() == List.filled_by(3, n => "a 2027-04-01T0{1 << n}:00:00Z {n + 1}\n")
    codes = tasks.map_index(3, _ => run_command("q renewed a 2999-01-01").exit_code)
    expect codes.sorted() == [0, 1, 1]
  })
}
