// A fixed-size page, whose last four bytes are a checksum.
import crc

pub const page_size = 4096
pub const body_size = page_size - 4

pub type Page = List<u8> where it.size == page_size

// What's in the files isn't what this program wrote there.
pub data Damaged { problem: Text }

pub fn blank() -> Page { List.filled(page_size, u8(0)) }

// Sets the checksum, once the body is ready to be written.
pub fn seal(edit page: Page, number: Size) { page.store_le32(body_size, checksum(page, number)) }

pub fn is_intact(page: Page, number: Size) -> Bool {
  page.load_le32(body_size) == checksum(page, number)
}

// It covers the page's number too, to catch a page that has landed in the wrong place.
fn checksum(page: Page, number: Size) -> u32 {
  crc.crc32c(crc.crc32c(0, u64(number).le_bytes()), page[..body_size])
}
