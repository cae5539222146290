// The redo log's format: one record, and then its checksum.
import bytes { Bytes }
import crc
import ./page { Damaged, Page, header_page }

// All that a change does to the page file. It has whole pages, so replaying it mends a torn page,
// and replaying it twice is the same as once.
pub data Record {
  old_page_count: Size,    // how many pages the file had before the change
  pages: Map<Size, Page>,  // each page that was changed or added, by its number

  // The checksums that each page had before each change in this record. They're in two fields only
  // because logs gained them at two times (see version.stet), so go by `earlier_checksums`.
  earlier_header_checksums: List<u32>? = none,
  earlier_other_checksums: Map<Size, List<u32>>? = none,
}

Record is Bytes {
  is_saved = true
  earlier_header_checksums as "earlier_seals"
  earlier_other_checksums as "other_earlier_seals"
}

// Returns a record with no change in it yet.
pub fn Record.new(old_page_count: Size) -> Record {
  Record {
    old_page_count,
    pages: Map(),
    earlier_header_checksums: [],
    earlier_other_checksums: Map(),
  }
}

// Returns none if the log is too old to have them for this page.
fn Record.earlier_checksums(self, number: Size) -> read List<u32>? {
  if number == header_page {
    @earlier_header_checksums
  } else {
    @earlier_other_checksums?.get(number)
  }
}

fn Record.add_earlier_checksum(edit self, number: Size, checksum: u32) {
  if number == header_page {
    if edit @earlier_header_checksums is some(checksums) { checksums.push(checksum) }
  } else if edit @earlier_other_checksums is some(by_page) {
    by_page.get_or_insert(number, []).push(checksum)
  }
}

// Notes what each page replaces. This has to come before their checksums are set again.
pub fn Record.note_checksums(edit self) {
  claim @old_page_count == old @old_page_count and identical(@pages, old @pages)

  for number in @pages.keys() {
    @add_earlier_checksum(number, page.checksum_in(@pages[number]))
  }
}

// Every change writes the header page.
pub fn Record.has_one_change(self) -> Bool { @earlier_checksums(header_page)?.size == 1 }

// Returns whether a crash could have left this, in place of one of the record's pages.
pub fn Record.may_leave(self, found: Page, number: Size) -> Bool {
  earlier = @earlier_checksums(number) else return true
  is_torn = not page.is_intact(found, number)
  is_torn or earlier.has(page.checksum_in(found)) or @pages.get(number) == found
}

// The number of pages that the file has after the change.
pub spec fn pages_after(record: Record) -> Int {
  opaque

  claim result >= record.old_page_count
  claim every number, _ in record.pages { number < result }
  claim result == record.old_page_count or record.pages.has(result - 1)

  end_of(record.pages.entry_list(), record.old_page_count)
}

spec fn end_of(entries: [MapEntry<Size, Page>], least: Int) -> Int {
  claim result >= least and every entry in entries { entry.key < result }
  claim result == least or any entry in entries { entry.key == result - 1 }

  last = entries.last() else return least
  max(end_of(entries[..entries.size - 1], least), last.key + 1)
}

// The log has this record, and then the right checksum.
spec fn spells(log: [u8], record: Record) -> Bool {
  end = log.size - 4
  end >= 0 and bytes.spells(log[..end], record) and log.load_le32(end) == crc.crc32c(0, log[..end])
}

pub fn encode(record: Record) -> List<u8> {
  claim spells(result, record)

  var log = bytes.encode(record)
  log.put_le32(crc.crc32c(0, log))
  log
}

// The log is only ever replaced whole, so no crash can tear it. One that doesn't read back has been
// damaged, and may hold a change that was reported as done.
pub fn decode(log: [u8]) -> Record {
  claim every record: Record {
    if spells(log, record) { succeeds and identical(result, record) }
  }

  proof maps_go_by_entries()
  end = log.size - 4
  if end < 0 or log.load_le32(end) != crc.crc32c(0, log[..end]) {
    fail Damaged { problem: "the redo log fails its checksum" }
  }

  bytes.try_decode<Record>(log[..end]) else fail Damaged { problem: "the redo log can't be read" }
}
