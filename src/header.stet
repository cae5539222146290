// The header page's body: the version's magic, then a Header, and then zeros.
import bytes { Bytes }
import ./index { Index }
import ./page { body_size }
import ./version

// `size` is the number of certificates.
pub data Header { size: Size, index: Index }

Header is Bytes { is_saved = true }

pub fn Header.decode(body: [u8]) -> Header? {
  encoded = try version.after_magic(body)
  var at = 0
  bytes.try_decode_at<Header>(encoded, edit at)
}

pub fn Header.encode(self) -> List<u8> {
  claim result.size >= body_size and Header.decode(result) == self

  var body = concat([version.latest_magic, bytes.encode(self)])
  body.grow_to(body_size, 0)
  body
}
