const now = Moment.from_seconds(1_800_000_000)

fn wait_after(retries: Size, time_left: Duration?) -> Duration {
  was = Certificate { name: "a", deadline: now, retries, expiry: time_left.map(left => now + left) }
  apply(was, :retry, now).deadline - now
}

test "the wait stays at a day, however high the count" {
  expect wait_after(4, none) == 16h
  expect wait_after(each(5, 6, 31, 32, 63, 64, 65, 1 << 55), each(none, 48h, 1000h)) == 24h
}

test "the wait is at most half of the time left, rounded down" {
  expect wait_after(0, 2h) == 1h and wait_after(0, 2h - 1us) == 1h - 1us
  expect wait_after(9, 47h) == 23h + 30m
  expect wait_after(9, 30m + 3us) == 15m + 1us
}

test "the wait is never under 15 minutes, unless that would pass the expiry" {
  retries = each(0, 9)
  expect wait_after(retries, each(30m - 1us, 15m + 1us, 15m, 0s, -1us, -1000h)) == 15m
  left = each(15m - 1us, 1us)
  expect wait_after(retries, left) == left
}

fn wait_after_renewal(from: Moment, lifetime: Duration) -> Duration {
  apply(Certificate { name: "a", deadline: now }, :renewed(from + lifetime), from).deadline - from
}

test "a renewal waits two thirds of the lifetime, rounded down, even before 1970" {
  from = each(now, Moment.from_seconds(-62_167_219_200))
  expect [1us, 2us, 3us, 4us, 5us].map(lifetime => wait_after_renewal(from, lifetime))
    == [0us, 1us, 2us, 2us, 3us]
  expect wait_after_renewal(from, 60_000_000h + 2us) == 40_000_000h + 1us
}
