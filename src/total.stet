// An outdated page passes its own checksum, so page 0 has a total of all the others' checksums.
//
// Before version 3 that was their plain sum, and at first it was 0, which stood for none.
import splitmix
import ./layout
import ./page { Page }

// Returns whether this page 0 is from before version 3.
pub fn is_plain(first: Page) -> Bool {
  first.starts_with(layout.magic_v1) or first.starts_with(layout.magic_v2)
}

// What a page adds to the total, which is nothing until it's first sealed. The same change flips
// the same bits of any page's checksum, so unless those are scrambled, two changes often cancel
// out.
pub fn share_of(contents: Page, number: Size) -> u32 {
  seal = page.seal_of(contents)
  if seal == 0 { 0 } else { u32.wrap(splitmix.mix((u64(number) <<% 32) | u64(seal))) }
}

// Adds up the pages after page 0.
pub data Tally { total: u32 = 0, plain_sum: u32 = 0, has_marked_page: Bool = false }

pub fn Tally.add(edit self, contents: Page, number: Size) {
  @total +%= share_of(contents, number)
  @plain_sum +%= page.seal_of(contents)
  if page.is_marked(contents) { @has_marked_page = true }
}

// Returns whether they're the pages that this page 0 was written for.
pub fn Tally.agrees_with(self, first: Page) -> Bool {
  expected = page.total_in(first)
  if not is_plain(first) { return @total == expected }
  not @has_marked_page and (expected == 0 or @plain_sum == expected)
}
