import ./page

fn sample() -> Record {
  var marked = page.blank()
  marked[9] = 7
  Record { old_page_count: 3, pages: Map.of_pairs([(Size(3), marked), (Size(0), page.blank())]) }
}

test "a record reads back" { expect decode(encode(sample())) == sample() }

test "a log that's changed or cut short is reported" (position: u16, cuts: Bool) {
  var log = encode(sample())
  at = Int(position) % log.size
  if cuts { log.truncate(at) } else { log[at] ^= 1 }
  expect decode(log) fails Damaged { .. }
}

// A log that's waiting has to be read by the next build, whatever that calls the record's fields.
test "the log's format stays as it is" {
  record = Record {
    ..sample(),
    earlier_header_checksums: [1, 2],
    earlier_other_checksums: Map.of_pairs([(Size(3), List.filled(1, u32(4)))]),
  }

  expect crc.crc64(0, encode(record)) == 12104157473350338488
}
