// Queues that older builds wrote, through the real main.
import server/scenarios { check_all_or_nothing }
import ./main { output_of, with_machine }

fn with_files(files: [(Str, [u8])], scene: fn()) {
  with_machine(() => {
    for (name, contents) in files { scenarios.write_file("q/{name}", contents) }
    scene()
  })
}

// The last build before expiries wrote these files. Its last add is only in the log.
const before_expiries = embed "before_expiries/"

test "a queue from before expiries opens with nothing lost, even with a log waiting"
    with scenarios {
  with_files(before_expiries, () => {
    expect output_of("list")
      == "{"x".repeat(255)} 1960-01-01T00:00:00.000001Z 0\nlogged 2000-01-01T00:00:00Z 0\n"
        + List.filled_by(104, n => "c{n + 1} {2101 + n}-01-01T00:00:00Z 0\n").join("")
        + "c0 2301-01-01T00:00:00Z 2\n"
    expect output_of("retry c0 2302-01-01") == "c0 2302-01-01T00:00:00Z 3\n"
    expect output_of("check") == ""
  })
}

test "a certificate from before expiries can be given one, and no other changes" with scenarios {
  with_files(before_expiries, () => {
    others = output_of("due 2300-01-01")
    c0 = "c0 2301-01-01T00:00:00Z 2 2400-01-01T00:00:00Z\n"
    expect output_of("set-expiry c0 2400-01-01") == c0
    expect output_of("expiring 9999-12-31") == c0
    expect output_of("list") == others + c0 and output_of("check") == ""
  })
}

// The last build of version 2 wrote these, and was killed after two of the five pages of a retry.
const version_2 = embed "version_2/"

test "a queue of version 2 opens with nothing lost, even halfway through a change" with scenarios {
  with_files(version_2, () => {
    others =
      List.filled_by(39, n => "c{n + 1} {2101 + n}-01-01T00:00:00Z 0 {2301 + n}-01-01T00:00:00Z\n")
    expect output_of("list") == others.join("") + "c0 2200-01-01T00:00:00Z 1 2300-01-01T00:00:00Z\n"
    _ = output_of("remove c0")
    expect output_of("list") == others.join("") and output_of("check") == ""
  })
}

test "whatever fails, a queue from before expiries gets its first one or is as it was"
    with scenarios {
  set_time_limit(120s)
  command = each("renewed", "set-expiry")
  with_files(before_expiries, () => {
    check_all_or_nothing("q {command} logged 2400-01-01 --now 2190-01-01", reads: [
      "q list", "q check",
    ])
  })
}
