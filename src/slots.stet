// The heap's pages. Each is a row of slots, and each slot holds one certificate:
//
//     bytes 0-7    the deadline, in microseconds since 1970
//     bytes 8-15   the retry count
//     byte  16     the name's size
//     bytes 17-271 the name, and then zeros
import ./certificate { Certificate, Name, max_name_bytes }
import ./disk_model { page_at }
import ./heap { fanout }
import ./layout
import ./page { Damaged, body_size }
import ./pager { Pager }

const retries_at = 8
const name_size_at = 16
const name_at = 17
const slot_size = name_at + max_name_bytes

// The most that a list can have, and so the most that the proofs cover. It would take 87 petabytes.
pub const max_positions = 1 << 48

// The certificate that these pages have at a position of the heap.
pub spec fn stored_at(pages: [[u8]], position: Size) -> Certificate? {
  opaque

  place = layout.place_of(position)
  body = page_at(pages, place.page)
  if body.size == body_size { decode(slot_in(body, place.slot)) } else { none }
}

spec fn slot_in(body: [u8], slot: Int) -> [u8] {
  require body.size == body_size and 0 <= slot < fanout

  body[slot * slot_size..][..slot_size]
}

// The pages have these certificates, each at its position.
pub spec fn hold(pages: [[u8]], heap: [Certificate]) -> Bool {
  heap.size <= max_positions
    and every position in 0..heap.size { stored_at(pages, position) == heap[position] }
}

// The heap that the pages have, with a stand-in wherever a slot can't be read.
pub spec fn heap_in(pages: [[u8]], size: Size) -> [Certificate] {
  range_list(0, size).map(position => {
    stored_at(pages, position) else Certificate { name: "?", deadline: Moment.epoch() }
  })
}

// The index and every other position are as they were.
pub spec fn only_changed(pages: [[u8]], earlier: [[u8]], position: Size) -> Bool {
  layout.same_bucket_pages(pages, earlier) and every other: Size {
    other == position or stored_at(pages, other) == stored_at(earlier, other)
  }
}

pub fn get(edit pager: Pager, position: Size) -> Certificate {
  claim pager.only_read_since(old pager)
  claim if succeeds and pager.is_faithful() { stored_at(pager.pages, position) == result }

  place = layout.place_of(position)
  found =
    pager.read(place.page, contents => decode(contents[place.slot * slot_size..][..slot_size]))
  found else fail Damaged { problem: "position {position} of the heap has no certificate" }
}

pub fn put(edit pager: Pager, position: Size, certificate: Certificate) {
  claim pager.follows(old pager)
  claim if succeeds and pager.is_faithful() {
    stored_at(pager.pages, position) == certificate
      and only_changed(pager.pages, (old pager).pages, position)
  }

  proof reads_back(certificate)
  store(edit pager, position, encode(certificate))
}

pub fn clear(edit pager: Pager, position: Size) {
  claim pager.follows(old pager)
  claim if succeeds and pager.is_faithful() {
    only_changed(pager.pages, (old pager).pages, position)
  }

  store(edit pager, position, [0; slot_size])
}

fn store(edit pager: Pager, position: Size, slot: [u8; slot_size]) {
  claim pager.follows(old pager)
  claim if succeeds and pager.is_faithful() {
    stored_at(pager.pages, position) == decode(slot)
      and only_changed(pager.pages, (old pager).pages, position)
  }

  spec earlier = pager.pages
  place = layout.place_of(position)
  pager.write(place.page, place.slot * slot_size, slot)
  proof if pager.is_faithful() {
    prove every other: Size {
      stored_at(pager.pages, other)
        == if other == position { decode(slot) } else { stored_at(earlier, other) }
    } by {
      layout.nothing_overlaps(position, other, 0)
    }
  }
}

// Changes to the index or the header, and new pages, leave the heap as it was.
pub proof fn still_hold(pages: [[u8]], earlier: [[u8]], heap: [Certificate]) {
  claim if hold(earlier, heap) and layout.same_heap_pages(pages, earlier) { hold(pages, heap) }
}

fn encode(certificate: Certificate) -> [u8; slot_size] {
  var slot = [u8(0); slot_size]
  slot.store_le64(0, u64.wrap(certificate.deadline.micros()))  // It's negative before 1970.
  slot.store_le64(retries_at, u64(certificate.retries))
  slot[name_size_at] = u8(certificate.name.size)
  slot[name_at..name_at + certificate.name.size].copy_from(certificate.name)
  slot
}

fn decode(slot: [u8]) -> Certificate? {
  require slot.size == slot_size

  Certificate {
    name: try Name.of(try slot[name_at..name_at + Int(slot[name_size_at])].utf8()),
    deadline: try Moment.checked_from_micros(Int.wrap(slot.load_le64(0))),
    retries: try Size.of(slot.load_le64(retries_at)),
  }
}

pub proof fn reads_back(certificate: Certificate) {
  claim decode(encode(certificate)) == certificate
}
