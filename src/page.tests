test "a checksum holds until a byte changes, or the page moves" (at: u16, flip: u8, number: u8) {
  var page: Page = blank()
  page[7] = 1
  set_checksum(edit page, number)
  expect is_intact(page, number)
  expect not is_intact(page, Int(number) + 1)

  page[Int(at) % page_size] ^= flip
  expect is_intact(page, number) == (flip == 0)
}

test "a page of zeros isn't intact" { expect not is_intact(blank(), each(0..20)) }
