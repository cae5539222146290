// An outdated page passes its own checksum, so the header page has a total of all the others'.
import splitmix
import ./disk_model { body_of }
import ./page { Page, header_page }
import ./version { OldTally }

// What a page adds to the total, which is nothing until it has a checksum. The same change flips
// the same bits of any page's checksum, so unless those are scrambled, two changes often cancel
// out.
fn share_of(contents: Page, number: Size) -> u32 {
  checksum = page.checksum_in(contents)
  if checksum == 0 { 0 } else { u32.wrap(splitmix.mix((u64(number) <<% 32) | u64(checksum))) }
}

// Gives each changed page its checksum, and the header page, which has to be among them, their new
// total. That's adjusted, and not counted afresh, so a change that was made on top of an outdated
// page doesn't hide it.
pub fn set_checksums(edit changed: Map<Size, Page>) {
  // No page comes or goes, and no body changes.
  claim every number: Size { changed.has(number) == (old changed).has(number) }
  claim every number, contents in changed { body_of(contents) == body_of((old changed)[number]) }

  var total = page.total_in(changed[header_page])
  for number, edit contents in changed {
    if number == header_page { continue }
    total -%= share_of(contents, number)
    page.set_checksum(edit contents, number)
    total +%= share_of(contents, number)
  }

  page.set_total(edit changed[header_page], total)
  page.set_checksum(edit changed[header_page], header_page)
}

// Adds up the pages after the header page.
pub data Tally { total: u32 = 0, old_tally: OldTally = OldTally {} }

pub fn Tally.add(edit self, contents: Page, number: Size) {
  @total +%= share_of(contents, number)
  @old_tally.add(contents)
}

// Returns whether they're the pages that this header page was written for.
pub fn Tally.agrees_with(self, header: Page) -> Bool {
  expected = page.total_in(header)
  if version.has_old_total(header) { @old_tally.agrees_with(expected) } else { @total == expected }
}
