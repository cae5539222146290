// A fixed-size page. It has a body, then four bytes for page 0's total or another page's mark, and
// then four for its checksum.
import crc

pub const page_size = 4096
pub const body_size = page_size - 8
const total_at = body_size
const mark_at = body_size
const checksum_at = page_size - 4

pub type Page = List<u8> where it.size == page_size

// What's in the files isn't what this program wrote there.
pub data Damaged { problem: Text }

pub fn blank() -> Page { List.filled(page_size, u8(0)) }

// Sets the mark and the checksum, once the rest is ready to be written.
pub fn seal(edit page: Page, number: Size) {
  if number > 0 { page[mark_at] = 1 }
  page.store_le32(checksum_at, checksum(page, number))
}

// Pages had no mark before version 3, so one that has it is newer than any page 0 from then.
pub fn is_marked(page: Page) -> Bool { page[mark_at] != 0 }

// Returns the checksum that the page was last sealed with, or 0 if it's new.
pub fn seal_of(page: Page) -> u32 { page.load_le32(checksum_at) }

pub fn is_intact(page: Page, number: Size) -> Bool { seal_of(page) == checksum(page, number) }

pub fn check(page: Page, number: Size) {
  if not is_intact(page, number) { fail Damaged { problem: "page {number} fails its checksum" } }
}

pub fn total_in(page: Page) -> u32 { page.load_le32(total_at) }

pub fn set_total(edit page: Page, total: u32) { page.store_le32(total_at, total) }

// It covers the page's number too, to catch a page that has landed in the wrong place.
fn checksum(page: Page, number: Size) -> u32 {
  crc.crc32c(crc.crc32c(0, u64(number).le_bytes()), page[..checksum_at])
}
