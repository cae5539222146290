// Expiries, retries and renewals, through the real main.
import server/scenarios { run_command }
import ./main { expect_error, file_at, output_of, with_machine, with_queue }

test "an expiry is kept by a retry, and printed everywhere" with scenarios {
  with_queue(() => {
    expect output_of("add d 2026-01-01 2026-06-01T02:00:00.000001+02:00")
      == "d 2026-01-01T00:00:00Z 0 2026-06-01T00:00:00.000001Z\n"
    retried = "d 2026-02-01T00:00:00Z 1 2026-06-01T00:00:00.000001Z\n"
    for command in ["retry d 2026-02-01", "show d", "next", "due 2026-12-31"] {
      expect output_of(command) == retried
    }

    expect output_of("list").starts_with(retried + "a 2027-01-01T00:00:00Z 0\n")
    expect output_of("remove d") == retried
    expect output_of("add d 2026-01-01") == "d 2026-01-01T00:00:00Z 0\n"
    expect run_command("q add e +1h soon").exit_code == 2
  })
}

test "a deadline can't be later than an expiry that's ahead" with scenarios {
  with_queue(() => {
    (expiry, late) = ("2028-01-01T00:00:00Z", "2028-01-01T00:00:00.000001Z")
    just_before = "--now 2027-12-31T23:59:59.999999Z"
    expect output_of("add d {expiry} {expiry} {just_before}") == "d {expiry} 0 {expiry}\n"
    before = file_at("q/pages")
    for (command, name) in [
      ("add e {late} {expiry}", "e"),
      ("import", "e"),
      ("retry d {late}", "d"),
    ] {
      message = "the deadline for {name} would be later than its expiry"
      expect_error("q {command} {just_before}", 1, message, "f +1h\ne {late} {expiry}\n")
    }

    expect file_at("q/pages") == before
    expect output_of("retry d {expiry} {just_before}") == "d {expiry} 1 {expiry}\n"

    // Once it has expired, any deadline will do.
    expect output_of("retry d {late} --now {expiry}") == "d {late} 2 {expiry}\n"
    expect output_of("add e {late} {expiry} --now {expiry}") == "e {late} 0 {expiry}\n"
    expect output_of("import --now {expiry}", "f {late} {expiry}\n") == ""
  })
}

test "a retry with no time waits twice as long each time, up to a day" with scenarios {
  with_queue(() => {
    for earlier, at in ["01T01", "01T02", "01T04", "01T08", "01T16", "02T00", "02T00"] {
      expect output_of("retry a --now 2027-03-01") == "a 2027-03-{at}:00:00Z {earlier + 1}\n"
    }

    expect_error("q retry x", 1, "x isn't queued")
  })
}

test "a deadline that's worked out can't be after the year 9999" with scenarios {
  with_queue(() => {
    last = "9999-12-31T23:59:59.999999Z"
    expect_error(
      "q retry a --now 9999-12-31T23:00:00Z",
      2,
      "the deadline for a would be after the year 9999",
    )
    expect output_of("retry a --now 9999-12-31T22:59:59.999999Z") == "a {last} 1\n"

    _ = output_of("add d 2027-01-01 {last}")
    expect output_of("retry d --now 9999-12-31T23:59:00Z") == "d {last} 1 {last}\n"
    expect run_command("q retry d --now {last}").exit_code == 2
  })
}

test "a renewal sets the expiry, the count and the deadline" with scenarios {
  with_queue(() => {
    _ = output_of("retry a")
    expect output_of("renewed a +90d --now 2027-01-01")
      == "a 2027-03-02T00:00:00Z 0 2027-04-01T00:00:00Z\n"
    expect output_of("next") == "b 2027-02-01T00:00:00Z 0\n"

    earlier = "a 2027-01-03T00:00:00Z 0 2027-01-04T00:00:00Z\n"
    expect output_of("renewed a 2027-01-04 --now 2027-01-01") == earlier
    expect output_of("next") == earlier
  })
}

test "a renewal that's refused changes nothing" with scenarios {
  with_queue(() => {
    _ = output_of("renewed a 2027-04-01 --now 2027-01-01")
    before = file_at("q/pages")
    expect_error("q renewed x +1h", 1, "x isn't queued")
    for expiry in ["+0s", "2000-01-01"] {
      expect_error("q renewed a {expiry}", 1, "the new expiry for a has to be later than now")
    }

    for now in ["2027-01-02", "2028-01-01"] {
      expect_error("q renewed a 2027-04-01 --now {now}", 1, "a already has that expiry")
    }

    for bad in ["", "soon", "+9000y"] { expect run_command("q renewed a {bad}").exit_code == 2 }
    expect file_at("q/pages") == before
  })
}

test "expiring goes by expiry and name, whatever has happened to the deadlines" with scenarios {
  with_queue(() => {
    expect output_of("expiring 9999-12-31") == ""
    _ = output_of("import", "f 2026-01-01 2027-06-01\ne 2026-02-01 2027-06-01\n")
    _ = output_of("add d 2026-01-01 2027-07-01")
    e = output_of("retry e 2030-01-01 --now 2027-06-01")
    f = output_of("retry f --now 2027-05-01")
    d = output_of("show d")
    expect output_of("expiring --now 2027-05-31T23:59:59.999999Z") == ""
    expect output_of("expiring --now 2027-06-01") == e + f
    expect output_of("expiring 2027-06-01 --now 2040-01-01") == e + f
    expect output_of("expiring +30d --now 2027-06-01") == e + f + d
    expect run_command("q expiring soon").exit_code == 2
  })
}

test "a round of failures, a renewal and what's expiring" with scenarios {
  with_machine(() => {
    now = "--now 2027-03-01T00:00:00Z"
    entries = """
      shop.example 2027-02-01 2027-03-01T01:20:00Z
      mail.example 2027-02-20 +10m
      api.example 2027-02-25 2027-03-08
      plain.example 2027-02-26
      old.example +2d 2027-02-27
      far.example 2027-03-02 2027-03-08T00:00:01Z
      Admin.example 2027-03-08 2027-03-08
      """
    expect output_of("init") == "" and output_of("import {now}", entries + "\n") == ""
    expect output_of("retry shop.example {now}")
      == "shop.example 2027-03-01T00:40:00Z 1 2027-03-01T01:20:00Z\n"
    mail = "mail.example 2027-03-01T00:10:00Z 1 2027-03-01T00:10:00Z\n"
    expect output_of("retry mail.example {now}") == mail
    expect_error(
      "q retry api.example +8d {now}",
      1,
      "the deadline for api.example would be later than its expiry",
    )
    expect output_of("renewed shop.example 2027-05-30T00:40:00Z --now 2027-03-01T00:40:00Z")
      == "shop.example 2027-04-30T00:40:00Z 0 2027-05-30T00:40:00Z\n"
    expect_error(
      "q renewed shop.example 2027-05-30T02:40:00+02:00 --now 2027-03-02",
      1,
      "shop.example already has that expiry",
    )
    expect output_of("expiring +7d {now}")
      == "old.example 2027-03-03T00:00:00Z 0 2027-02-27T00:00:00Z\n"
        + mail
        + "Admin.example 2027-03-08T00:00:00Z 0 2027-03-08T00:00:00Z\n"
        + "api.example 2027-02-25T00:00:00Z 0 2027-03-08T00:00:00Z\n"
  })
}

test "expiries are recorded and corrected, with the deadlines and counts kept" with scenarios {
  with_machine(() => {
    entries = """
      shop.example 2027-02-20
      mail.example 2027-03-10 2028-04-09
      old.example 2027-02-01 2026-02-27
      plain.example 2027-02-26
      """
    expect output_of("init") == "" and output_of("import --now 2027-03-01", entries + "\n") == ""
    expect output_of("retry shop.example --now 2027-03-01")
      == "shop.example 2027-03-01T01:00:00Z 1\n"

    shop = "shop.example 2027-03-01T01:00:00Z 1 2027-03-22T00:00:00Z\n"
    mail = "mail.example 2027-03-10T00:00:00Z 0 2027-04-09T00:00:00Z\n"
    expired = "old.example 2027-02-01T00:00:00Z 0 2027-02-27T00:00:00Z\n"
    now = "--now 2027-03-02"
    expect output_of("set-expiry shop.example +21d --now 2027-03-01") == shop
    expect output_of("set-expiry shop.example 2027-03-22T02:00:00+02:00 {now}") == shop
    expect output_of("set-expiry mail.example 2027-04-09 {now}") == mail
    expect output_of("set-expiry old.example 2027-02-27 {now}") == expired
    expect output_of("expiring +60d {now}") == expired + shop + mail
  })
}

test "correcting a mistyped expiry leaves time to renew" with scenarios {
  with_queue(() => {
    now = "--now 2027-03-01"
    expect output_of("renewed a 2037-05-30 {now}")
      == "a 2033-12-29T08:00:00Z 0 2037-05-30T00:00:00Z\n"
    corrected = "a 2027-04-30T00:00:00Z 0 2027-05-30T00:00:00Z\n"
    expect output_of("set-expiry a 2027-05-30 {now}") == corrected
    expect output_of("due 2027-04-30").ends_with(corrected)

    _ = output_of("import", "y 2027-12-01\nok 2027-04-01\n")
    expect output_of("set-expiry y +10s {now}")
      == "y 2027-03-01T00:00:06.666666Z 0 2027-03-01T00:00:10Z\n"
    expect output_of("set-expiry ok 2027-04-01 {now}")
      == "ok 2027-04-01T00:00:00Z 0 2027-04-01T00:00:00Z\n"
  })
}

test "a new expiry only moves a deadline that would pass it while it's ahead" with scenarios {
  with_queue(() => {
    (now, deadline) = ("2026-12-01T00:00:00Z", "2027-03-01T00:00:00Z")
    _ = output_of("retry c {deadline}")
    for fits in ["2027-03-01T00:00:00.000001Z", deadline, now, "1960-01-01T00:00:00Z"] {
      expect output_of("set-expiry c {fits} --now {now}") == "c {deadline} 1 {fits}\n"
    }

    for (sooner, moved) in [
      ("2027-02-28T23:59:59.999999Z", "2027-01-29T23:59:59.999999Z"),
      ("2026-12-01T00:00:00.000001Z", now),
    ] {
      expect output_of("set-expiry c {sooner} --now {now}") == "c {moved} 1 {sooner}\n"
    }

    expect output_of("next") == output_of("show c") and output_of("check") == ""
  })
}

test "setting the expiry that it has changes nothing, whatever the time is" with scenarios {
  with_queue(() => {
    c = "c 2027-03-01T00:00:00Z 0 2027-02-01T00:00:00Z\n"
    expect output_of("set-expiry c 2027-02-01 --now 2027-02-02") == c
    before = file_at("q/pages")
    for now in ["2027-01-01", "2027-02-01", "2028-01-01"] {
      expect output_of("set-expiry c 2027-02-01 --now {now}") == c
    }

    expect file_at("q/pages") == before
  })
}

test "a set-expiry that's refused changes nothing" with scenarios {
  with_queue(() => {
    before = file_at("q/pages")
    expect_error("q set-expiry x +1h", 1, "x isn't queued")
    for bad in ["", "soon", "2027-02-30", "+3000000d", "9999-12-31T23:00:00-05:00"] {
      expect run_command("q set-expiry a {bad}").exit_code == 2
    }

    expect file_at("q/pages") == before
  })
}

test "expiring, retry and renewed go by a corrected expiry" with scenarios {
  with_queue(() => {
    now = "--now 2027-01-01"
    _ = output_of("set-expiry a +1m {now}")
    a = output_of("set-expiry a +40m {now}")
    expect output_of("expiring +39m {now}") == "" and output_of("expiring +40m {now}") == a
    expect output_of("retry a {now}") == "a 2027-01-01T00:20:00Z 1 2027-01-01T00:40:00Z\n"
    expect_error("q retry a +1h {now}", 1, "the deadline for a would be later than its expiry")
    expect_error("q renewed a +40m {now}", 1, "a already has that expiry")
  })
}
