test "a name is one word that fits its slot" {
  expect Name.of(each("*.example.com", "bücher.example", "0A:1B")) is not none
  expect Name.of("x".repeat(255)) is not none
  expect Name.of("x".repeat(256)) is none
  expect Name.of(each("", "a b", "a\tb", "a\n", "a\u{1b}[2J", "a\u{a0}b")) is none
}
