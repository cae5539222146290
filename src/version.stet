// What each version of the files means. Any of them can be read. Every change makes the queue the
// latest version, which keeps out older builds, as they'd spoil what's new.
//
// Version 1 has no expiries. Its total is the plain sum of the pages' checksums, or from the very
// first build 0, which stands for no total. Its later logs have the header's earlier checksums, and
// its first ones have none.
//
// Version 2 adds expiries, in room that version 1 didn't use, so both are read in the same way.
//
// Version 3 scrambles each checksum before it's added to the total. It marks each page that it
// writes, to show that the page is newer than any header of an older version. Its logs have the
// earlier checksums of all their pages.
import ./page { Page }

// The header page begins with one of these.
pub const latest_magic = "renewal heap v3\n"
const magic_v2 = "renewal heap v2\n"
const magic_v1 = "renewal heap v1\n"

// Returns the rest of the header page's body, or none if it's of no version.
pub fn after_magic(body: [u8]) -> [u8]? {
  body.strip_prefix(latest_magic) else body.strip_prefix(magic_v2) else body.strip_prefix(magic_v1)
}

pub fn has_old_total(header: Page) -> Bool {
  header.starts_with(magic_v1) or header.starts_with(magic_v2)
}

// Adds up pages as versions 1 and 2 did.
pub data OldTally { sum: u32 = 0, has_newer_page: Bool = false }

pub fn OldTally.add(edit self, contents: Page) {
  @sum +%= page.checksum_in(contents)
  if page.is_marked(contents) { @has_newer_page = true }
}

pub fn OldTally.agrees_with(self, total: u32) -> Bool {
  not @has_newer_page and (total == 0 or @sum == total)
}
