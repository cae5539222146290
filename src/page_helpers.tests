// Helpers for the tests that work on pages.
import io
import ./layout
import ./page { page_size }
import ./pager { Pager }

// Returns no bytes if the file ends first.
pub fn page_in(file: [u8], number: Int) -> [u8] {
  file.slice(number * page_size, (number + 1) * page_size) else []
}

// Makes one page of a file what it was earlier, with its old checksum.
pub fn put_back(edit file: [u8], earlier: [u8], number: Int) {
  file[number * page_size..][..page_size].copy_from(page_in(earlier, number))
}

// Starts a page file in the folder q, with this many blank groups.
pub fn pager_with(groups: Size) -> Pager {
  io.make_folders("q")
  var opened = pager.open("q")
  for _ in 0..layout.page_count(groups) { opened.append() }
  opened
}
