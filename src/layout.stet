// Where everything is in the page file.
//
// The header page is first. The rest is in groups, each with one bucket of the index and then four
// pages of the heap. So the two grow in step, at the end of the file, and neither has to be moved.
//
// The heap's pages are full, so a group's expiries are at the end of its bucket's page.
import ./heap { fanout }
import ./page { body_size, header_page }

const heap_pages_per_group = 4
pub const pages_per_group = 1 + heap_pages_per_group
pub const positions_per_group = heap_pages_per_group * fanout
pub const expiry_size = 8
pub const bucket_size = body_size - positions_per_group * expiry_size

// The top of the heap has the first page to itself, so that each set of siblings shares a page.
const unused_slots = fanout - 1

pub data Place { page: Size, slot: Size }

pub fn place_of(position: Size) -> Place {
  claim result.slot < fanout and is_heap_page(result.page)

  heap_page = (position + unused_slots) / fanout
  Place {
    page: bucket_page(heap_page / heap_pages_per_group) + 1 + heap_page % heap_pages_per_group,
    slot: (position + unused_slots) % fanout,
  }
}

pub fn expiry_place_of(position: Size) -> Place {
  claim result.slot < positions_per_group and is_bucket_page(result.page)

  Place {
    page: bucket_page((position + unused_slots) / positions_per_group),
    slot: (position + unused_slots) % positions_per_group,
  }
}

pub fn bucket_page(bucket: Size) -> Size { 1 + bucket * pages_per_group }

pub spec fn is_bucket_page(number: Int) -> Bool {
  number > header_page and number % pages_per_group == 1
}

pub spec fn is_heap_page(number: Int) -> Bool {
  number > header_page and not is_bucket_page(number)
}

// These are the two parts of a bucket's page.
pub spec fn bucket_in(body: [u8]) -> [u8] {
  if body.size == body_size { body[..bucket_size] } else { [] }
}

pub spec fn expiries_in(body: [u8]) -> [u8] {
  if body.size == body_size { body[bucket_size..] } else { [] }
}

pub spec fn same_heap(pages: [[u8]], earlier: [[u8]]) -> Bool {
  pages.size >= earlier.size and every number in 0..earlier.size {
    (if is_heap_page(number) { pages[number] == earlier[number] })
      and if is_bucket_page(number) { expiries_in(pages[number]) == expiries_in(earlier[number]) }
  }
}

pub spec fn same_index(pages: [[u8]], earlier: [[u8]]) -> Bool {
  pages.size >= earlier.size and every number in 0..earlier.size {
    if is_bucket_page(number) { bucket_in(pages[number]) == bucket_in(earlier[number]) }
  }
}

pub fn page_count(groups: Size) -> Size { 1 + groups * pages_per_group }

// Returns whether a file with this many groups has a slot for the position.
pub fn has_room(groups: Size, position: Size) -> Bool {
  claim result == (place_of(position).page < page_count(groups))

  position + unused_slots < groups * positions_per_group
}

// A certificate is never stored on top of another, the index or the header.
pub proof fn nothing_overlaps(position: Size, other: Size, bucket: Size) {
  claim if position != other { place_of(position) != place_of(other) }
  claim if position != other { expiry_place_of(position) != expiry_place_of(other) }
  claim place_of(position).page != bucket_page(bucket)
  claim place_of(position).page != header_page and bucket_page(bucket) != header_page
}

expect place_of(0) == Place { page: 2, slot: 14 }
expect place_of(1) == Place { page: 3, slot: 0 } and place_of(15) == Place { page: 3, slot: 14 }
expect place_of(46) == Place { page: 7, slot: 0 } and bucket_page(1) == 6
expect expiry_place_of(45) == Place { page: 1, slot: 59 }
expect expiry_place_of(46) == Place { page: 6, slot: 0 }
