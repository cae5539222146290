// An outdated page passes its own checksum, so the header page has a total of all the others'.
import splitmix
import ./page { Page }
import ./version { OldTally }

// What a page adds to the total, which is nothing until it has a checksum. The same change flips
// the same bits of any page's checksum, so unless those are scrambled, two changes often cancel
// out.
pub fn share_of(contents: Page, number: Size) -> u32 {
  checksum = page.checksum_in(contents)
  if checksum == 0 { 0 } else { u32.wrap(splitmix.mix((u64(number) <<% 32) | u64(checksum))) }
}

// Adds up the pages after the header page.
pub data Tally { total: u32 = 0, old_tally: OldTally = OldTally {} }

pub fn Tally.add(edit self, contents: Page, number: Size) {
  @total +%= share_of(contents, number)
  @old_tally.add(contents)
}

// Returns whether they're the pages that this header page was written for.
pub fn Tally.agrees_with(self, header: Page) -> Bool {
  expected = page.total_in(header)
  if version.has_old_total(header) { @old_tally.agrees_with(expected) } else { @total == expected }
}
