// An outdated page passes its own checksum, so the header page has a total of all the others'.
//
// Before version 3 that was their plain sum, and at first it was 0, which stood for none.
import splitmix
import ./layout
import ./page { Page }

// Returns whether this header page is from before version 3.
pub fn is_plain(header: Page) -> Bool {
  header.starts_with(layout.magic_v1) or header.starts_with(layout.magic_v2)
}

// What a page adds to the total, which is nothing until it has a checksum. The same change flips
// the same bits of any page's checksum, so unless those are scrambled, two changes often cancel
// out.
pub fn share_of(contents: Page, number: Size) -> u32 {
  checksum = page.checksum_in(contents)
  if checksum == 0 { 0 } else { u32.wrap(splitmix.mix((u64(number) <<% 32) | u64(checksum))) }
}

// Adds up the pages after the header page.
pub data Tally { total: u32 = 0, plain_sum: u32 = 0, has_marked_page: Bool = false }

pub fn Tally.add(edit self, contents: Page, number: Size) {
  @total +%= share_of(contents, number)
  @plain_sum +%= page.checksum_in(contents)
  if page.is_marked(contents) { @has_marked_page = true }
}

// Returns whether they're the pages that this header page was written for.
pub fn Tally.agrees_with(self, header: Page) -> Bool {
  expected = page.total_in(header)
  if not is_plain(header) { return @total == expected }
  not @has_marked_page and (expected == 0 or @plain_sum == expected)
}
