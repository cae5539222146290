import ./certificate { Certificate }

const now = Moment.from_seconds(1_800_000_000)  // 2027-01-15T08:00:00Z

fn printed(text: Str) -> Text? {
  Certificate { name: "a", deadline: try parse(text, now) }.line()
}

test "a time is a date, a timestamp or a wait" {
  expect printed("2027-03-01") == "a 2027-03-01T00:00:00Z 0"
  expect printed("2027-03-01T10:30:00+02:00") == "a 2027-03-01T08:30:00Z 0"
  expect printed("1969-12-31T23:59:59.25Z") == "a 1969-12-31T23:59:59.25Z 0"
  expect printed("9999-12-31T23:59:59.999999Z") == "a 9999-12-31T23:59:59.999999Z 0"
  expect printed("+1d6h") == "a 2027-01-16T14:00:00Z 0"
}

test "anything else isn't a time" {
  expect printed(each("", "soon", "2027-02-30", "2027-03-01T10:30:00", "6h", "+", "+-1h")) is none
  expect printed(each("+8000y", "+99999999y", "9999-12-31T23:59:59-01:00")) is none
}
