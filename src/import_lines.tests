const now = Moment.from_seconds(1_800_000_000)

test "only a line of two words has an empty cell" {
  expect has_empty_cell(each("\ta b", " \t a b", "\r\ta\tb", "a\t\tb", "a \t \t b\t"))
  expect not has_empty_cell(each("  a  b", " a \t b", "a\tb\t\t", "\ta\t\tb\t\tc", "\t\ta", "\t\t"))
}

test "no line of an import can cause a panic" (line: List<u8>, wait: Text) {
  _ = has_empty_cell(line)
  _ = parse(line, now)
  _ = parse("a +{wait}", now)
  _ = parse("a +1h +{wait}", now)
}
