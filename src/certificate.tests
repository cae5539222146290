const now = Moment.from_seconds(1_800_000_000)  // 2027-01-15T08:00:00Z

fn printed(text: Str) -> Text? {
  Certificate { name: "a", deadline: try parse_time(text, now) }.line()
}

test "a time is a date, a timestamp or a wait" {
  expect printed("2027-03-01") == "a 2027-03-01T00:00:00Z 0"
  expect printed("2027-03-01T10:30:00+02:00") == "a 2027-03-01T08:30:00Z 0"
  expect printed("1969-12-31T23:59:59.25Z") == "a 1969-12-31T23:59:59.25Z 0"
  expect printed("9999-12-31T23:59:59.999999Z") == "a 9999-12-31T23:59:59.999999Z 0"
  expect printed("+1d6h") == "a 2027-01-16T14:00:00Z 0"
}

test "anything else isn't a time" {
  expect printed(each("", "soon", "2027-02-30", "2027-03-01T10:30:00", "6h", "+", "+-1h")) is none
  expect printed(each("+8000y", "+99999999y", "9999-12-31T23:59:59-01:00")) is none
}

test "a name is one word that fits its slot" {
  expect Name.of(each("*.example.com", "bücher.example", "0A:1B")) is not none
  expect Name.of("x".repeat(255)) is not none
  expect Name.of("x".repeat(256)) is none
  expect Name.of(each("", "a b", "a\tb", "a\n", "a\u{1b}[2J", "a\u{a0}b")) is none
}

test "only a line of two words has an empty cell" {
  expect has_empty_cell(each("\ta b", " \t a b", "\r\ta\tb", "a\t\tb", "a \t \t b\t"))
  expect not has_empty_cell(each("  a  b", " a \t b", "a\tb\t\t", "\ta\t\tb\t\tc", "\t\ta", "\t\t"))
}

test "no line of an import can cause a panic" (line: List<u8>, wait: Text) {
  _ = has_empty_cell(line)
  _ = parse_entry(line, now)
  _ = parse_entry("a +{wait}", now)
  _ = parse_entry("a +1h +{wait}", now)
}
