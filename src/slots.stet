// The heap's pages. Each is a row of slots, and each slot holds one certificate:
//
//     bytes 0-7    the deadline, in microseconds since 1970
//     bytes 8-15   the retry count
//     byte  16     the name's size
//     bytes 17-271 the name, and then zeros
import ./certificate { Certificate, Name, max_name_bytes }
import ./heap { fanout }
import ./layout
import ./page { Damaged }
import ./pager { Pager }

const retries_at = 8
const name_size_at = 16
const name_at = 17
const slot_size = name_at + max_name_bytes

pub fn get(edit pager: Pager, position: Size) -> Certificate {
  place = layout.place_of(position)
  found =
    pager.read(place.page, contents => decode(contents[place.slot * slot_size..][..slot_size]))
  found else fail Damaged { problem: "position {position} of the heap has no certificate" }
}

pub fn put(edit pager: Pager, position: Size, certificate: Certificate) {
  store(edit pager, position, encode(certificate))
}

pub fn clear(edit pager: Pager, position: Size) { store(edit pager, position, [0; slot_size]) }

fn store(edit pager: Pager, position: Size, slot: [u8; slot_size]) {
  place = layout.place_of(position)
  pager.write(place.page, place.slot * slot_size, slot)
}

fn encode(certificate: Certificate) -> [u8; slot_size] {
  var slot = [u8(0); slot_size]
  slot.store_le64(0, u64.wrap(certificate.deadline.micros()))  // It's negative before 1970.
  slot.store_le64(retries_at, u64(certificate.retries))
  slot[name_size_at] = u8(certificate.name.size)
  slot[name_at..name_at + certificate.name.size].copy_from(certificate.name)
  slot
}

fn decode(slot: [u8]) -> Certificate? {
  require slot.size == slot_size

  Certificate {
    name: try Name.of(try slot[name_at..name_at + Int(slot[name_size_at])].utf8()),
    deadline: try Moment.checked_from_micros(Int.wrap(slot.load_le64(0))),
    retries: try Size.of(slot.load_le64(retries_at)),
  }
}

pub proof fn reads_back(certificate: Certificate) {
  claim decode(encode(certificate)) == certificate
}
