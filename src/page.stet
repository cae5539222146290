// A fixed-size page. It has a body, then four bytes for the header page's total or another page's
// mark (see version.stet), and then four for its checksum.
import crc

pub const page_size = 4096
pub const body_size = page_size - 8
const total_at = body_size
const mark_at = body_size
const checksum_at = page_size - 4

pub const header_page = 0

pub type Page = List<u8> where it.size == page_size

// What's in the files isn't what this program wrote there.
pub data Damaged { problem: Text }

pub fn blank() -> Page { List.filled(page_size, u8(0)) }

// Sets the mark and the checksum, once the rest is ready to be written.
pub fn set_checksum(edit page: Page, number: Size) {
  if number != header_page { page[mark_at] = 1 }
  page.store_le32(checksum_at, checksum_for(page, number))
}

pub fn is_marked(page: Page) -> Bool { page[mark_at] != 0 }

// Returns the checksum that was last set, or 0 if the page is new.
pub fn checksum_in(page: Page) -> u32 { page.load_le32(checksum_at) }

pub fn is_intact(page: Page, number: Size) -> Bool {
  checksum_in(page) == checksum_for(page, number)
}

pub fn check(page: Page, number: Size) {
  if not is_intact(page, number) { fail Damaged { problem: "page {number} fails its checksum" } }
}

pub fn total_in(page: Page) -> u32 { page.load_le32(total_at) }

pub fn set_total(edit page: Page, total: u32) { page.store_le32(total_at, total) }

// It covers the page's number too, to catch a page that has landed in the wrong place.
fn checksum_for(page: Page, number: Size) -> u32 {
  crc.crc32c(crc.crc32c(0, u64(number).le_bytes()), page[..checksum_at])
}
