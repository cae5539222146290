// Reads a log that an earlier run left, and decides whether it's this page file's.
import ./disk_model { recovered }
import ./page { Damaged, Page, header_page, page_size }
import ./redo { Record }
import ./storage { Storage }
import ./total { Tally }

const stray = "the redo log is for another page file"

// Returns none if no log is waiting, and fails if one doesn't go with the page file.
pub fn read(edit storage: Storage) -> Record? {
  claim identical(storage.disk, (old storage).disk)
  claim if storage.is_faithful { (old storage).is_faithful }
  claim if succeeds and storage.is_faithful {
    storage.disk.may_hold(recovered(storage.disk.pages, result))
  }

  claim if succeeds {
    last Storage.read_log returned found and identical(result, found)
  }

  claim if succeeds and result is some(record) { has_been_checked(record) }

  record = try storage.read_log()
  check_goes_with(record, edit storage)
  record
}

pub spec fn has_been_checked(record: Record) -> Bool {
  last check_goes_with(checked, _) returned _ and identical(checked, record)
}

// Replaying a record on any file but its own would cut that short, and mix their pages. The header
// page can't show that by itself, since the file may be halfway through another change.
fn check_goes_with(record: Record, edit storage: Storage) {
  size = storage.pages_size() else 0
  if size / page_size < record.old_page_count {
    fail Damaged { problem: "the page file has been cut short" }
  }

  var replayed = Tally {}
  for number in 0..size.ceil_div(page_size) {
    found: Page = storage.read_page(number) else page.blank()  // It's torn.
    if record.pages.has(number) {
      if not record.may_leave(found, number) { fail Damaged { problem: stray } }
    } else {
      if number >= record.old_page_count { fail Damaged { problem: stray } }
      page.check(found, number)
      replayed.add(found, number)
    }
  }

  for number, contents in record.pages {
    if number != header_page { replayed.add(contents, number) }
  }

  if not (record.pages.get(header_page) is some(header) and replayed.agrees_with(header)) {
    fail Damaged { problem: "{stray}, or a page is out of date" }
  }
}
