// The heap's pages. Each is a row of slots, and each slot holds one certificate:
//
//     bytes 0-7    the deadline, in microseconds since 1970
//     bytes 8-15   the retry count, plus 2^63 if it has an expiry
//     byte  16     the name's size
//     bytes 17-271 the name, and then zeros
//
// An expiry is kept as a deadline is, but on another page (see layout). That's only read or written
// for a certificate that has one.
import ./certificate { Certificate, Name, max_name_bytes }
import ./disk_model { page_at }
import ./heap { fanout }
import ./layout { bucket_size, expiry_size }
import ./page { Damaged, body_size }
import ./pager { Pager }

const retries_at = 8
const name_size_at = 16
const name_at = 17
const slot_size = name_at + max_name_bytes
const expiry_flag: u64 = 1 << 63

// The most that a list can have, and so the most that the proofs cover. It would take 87 petabytes.
pub const max_positions = 1 << 48

// The certificate that these pages have at a position of the heap.
pub spec fn stored_at(pages: [[u8]], position: Size) -> Certificate? {
  opaque

  (certificate, has_expiry) = try slot_at(pages, position)
  if not has_expiry { return certificate }
  Certificate { ..certificate, expiry: try expiry_at(pages, position) }
}

spec fn slot_at(pages: [[u8]], position: Size) -> (Certificate, Bool)? {
  opaque

  place = layout.place_of(position)
  body = page_at(pages, place.page)
  if body.size == body_size { decode(slot_in(body, place.slot)) } else { none }
}

spec fn expiry_at(pages: [[u8]], position: Size) -> Moment? {
  opaque

  place = layout.expiry_place_of(position)
  expiries = layout.expiries_in(page_at(pages, place.page))
  if expiries.is_empty() { none } else { decode_time(expiries.load_le64(place.slot * expiry_size)) }
}

spec fn slot_in(body: [u8], slot: Int) -> [u8] {
  require body.size == body_size and 0 <= slot < fanout

  body[slot * slot_size..][..slot_size]
}

// The pages have these certificates, each at its position.
pub spec fn hold(pages: [[u8]], heap: [Certificate]) -> Bool {
  heap.size <= max_positions
    and every position in 0..heap.size { stored_at(pages, position) == heap[position] }
}

// The heap that the pages have, with a stand-in wherever a slot can't be read.
pub spec fn heap_in(pages: [[u8]], size: Size) -> [Certificate] {
  range_list(0, size).map(position => {
    stored_at(pages, position) else Certificate { name: "?", deadline: Moment.epoch() }
  })
}

// The index and every other position are as they were.
pub spec fn only_changed(pages: [[u8]], earlier: [[u8]], position: Size) -> Bool {
  layout.same_index(pages, earlier) and every other: Size {
    other == position or stored_at(pages, other) == stored_at(earlier, other)
  }
}

pub fn get(edit pager: Pager, position: Size) -> Certificate {
  claim pager.only_read_since(old pager)
  claim if succeeds and pager.is_faithful() { stored_at(pager.pages, position) == result }

  place = layout.place_of(position)
  (found, has_expiry) = pager.read(
    place.page,
    contents => decode(contents[place.slot * slot_size..][..slot_size]),
  ) else fail Damaged { problem: "position {position} of the heap has no certificate" }
  if has_expiry {
    Certificate { ..found, expiry: get_expiry(edit pager, position) }
  } else {
    found
  }
}

fn get_expiry(edit pager: Pager, position: Size) -> Moment {
  claim pager.only_read_since(old pager)
  claim if succeeds and pager.is_faithful() { expiry_at(pager.pages, position) == result }

  place = layout.expiry_place_of(position)
  at = bucket_size + place.slot * expiry_size
  pager.read(place.page, contents => decode_time(contents.load_le64(at)))
    else fail Damaged { problem: "position {position} of the heap has an impossible expiry" }
}

pub fn put(edit pager: Pager, position: Size, certificate: Certificate) {
  claim pager.follows(old pager)
  claim if succeeds and pager.is_faithful() {
    stored_at(pager.pages, position) == certificate
      and only_changed(pager.pages, (old pager).pages, position)
  }

  proof reads_back(certificate)
  store(edit pager, position, encode(certificate))
  if certificate.expiry is some(expiry) { store_expiry(edit pager, position, expiry) }
}

pub fn clear(edit pager: Pager, position: Size) {
  claim pager.follows(old pager)
  claim if succeeds and pager.is_faithful() {
    only_changed(pager.pages, (old pager).pages, position)
  }

  store(edit pager, position, [0; slot_size])
}

fn store(edit pager: Pager, position: Size, slot: [u8; slot_size]) {
  claim pager.follows(old pager)
  claim if succeeds and pager.is_faithful() {
    slot_at(pager.pages, position) == decode(slot)
      and only_changed(pager.pages, (old pager).pages, position)
  }

  spec earlier = pager.pages
  place = layout.place_of(position)
  pager.write(place.page, place.slot * slot_size, slot)
  proof if pager.is_faithful() {
    prove every other: Size {
      slot_at(pager.pages, other)
        == if other == position { decode(slot) } else { slot_at(earlier, other) }
    } by {
      layout.nothing_overlaps(position, other, 0)
    }
  }
}

fn store_expiry(edit pager: Pager, position: Size, expiry: Moment) {
  claim pager.follows(old pager)
  claim if succeeds and pager.is_faithful() {
    expiry_at(pager.pages, position) == expiry
      and slot_at(pager.pages, position) == slot_at((old pager).pages, position)
      and only_changed(pager.pages, (old pager).pages, position)
  }

  place = layout.expiry_place_of(position)
  pager.write(place.page, bucket_size + place.slot * expiry_size, encode_time(expiry).le_bytes())
}

// Changes to the index or the header, and new pages, leave the heap as it was.
pub proof fn still_hold(pages: [[u8]], earlier: [[u8]], heap: [Certificate]) {
  claim if hold(earlier, heap) and layout.same_heap(pages, earlier) { hold(pages, heap) }
}

fn encode(certificate: Certificate) -> [u8; slot_size] {
  var slot = [u8(0); slot_size]
  flag = if certificate.expiry is none { 0 } else { expiry_flag }
  slot.store_le64(0, encode_time(certificate.deadline))
  slot.store_le64(retries_at, u64(certificate.retries) + flag)
  slot[name_size_at] = u8(certificate.name.size)
  slot[name_at..name_at + certificate.name.size].copy_from(certificate.name)
  slot
}

// Returns the certificate without its expiry, and whether it has one.
fn decode(slot: [u8]) -> (Certificate, Bool)? {
  require slot.size == slot_size

  count = slot.load_le64(retries_at)
  certificate = Certificate {
    name: try Name.of(try slot[name_at..name_at + Int(slot[name_size_at])].utf8()),
    deadline: try decode_time(slot.load_le64(0)),
    retries: try Size.of(count % expiry_flag),
  }

  (certificate, count >= expiry_flag)
}

fn encode_time(time: Moment) -> u64 { u64.wrap(time.micros()) }  // It's negative before 1970.

fn decode_time(encoded: u64) -> Moment? { Moment.checked_from_micros(Int.wrap(encoded)) }

pub proof fn reads_back(certificate: Certificate) {
  claim decode(encode(certificate))
    == (Certificate { ..certificate, expiry: none }, certificate.expiry is not none)
  claim if certificate.expiry is some(expiry) { decode_time(encode_time(expiry)) == expiry }
}
