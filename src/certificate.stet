// A queued certificate, and the order in which certificates are renewed.
import time

pub const max_name_bytes = 255

// A name is one word, so that it can be printed and read back as part of a line.
pub type Name = Text
  where 1 <= it.size <= max_name_bytes, "has to be 1 to 255 bytes long",
    is_one_word(it), "can't have spaces or control characters"

fn is_one_word(text: Str) -> Bool {
  for letter in text.chars {
    if letter.is_space() or letter.is_unsafe_to_print() { return false }
  }

  true
}

pub data Certificate { name: Name, deadline: Moment, retries: Size = 0, expiry: Moment? = none }

// A certificate starts with a retry count of 0.
pub type NewCertificate = Certificate where it.retries == 0

// The earlier deadline goes first, and names settle a tie.
pub fn Certificate.comes_before(self, other: Certificate) -> Bool {
  claim if @deadline != other.deadline { result == (@deadline < other.deadline) }
  claim if @deadline == other.deadline { result == (@name < other.name) }

  @deadline < other.deadline or (@deadline == other.deadline and @name < other.name)
}

// No tie is left to chance: of two different certificates, exactly one comes first.
pub proof fn ties_are_settled(a: Certificate, b: Certificate) {
  claim if a.name != b.name { a.comes_before(b) != b.comes_before(a) }
}

pub fn Certificate.expires_by(self, by: Moment) -> Bool {
  claim result == (@expiry is some(expiry) and expiry <= by)

  expiry = @expiry else return false
  expiry <= by
}

// The earlier expiry goes first, and names settle a tie. Those that never expire go last.
pub fn Certificate.expires_before(self, other: Certificate) -> Bool {
  claim if @expiry is some(mine) and other.expiry is some(theirs) {
    result == (mine < theirs or (mine == theirs and @name < other.name))
  }

  if @expiry == other.expiry { return @name < other.name }
  mine = @expiry else return false
  theirs = other.expiry else return true
  mine < theirs
}

pub spec fn times_queued(certificates: [Certificate], name: Name) -> Int {
  certificates.count(queued => queued.name == name)
}

pub spec fn has_no_repeats(certificates: [Certificate]) -> Bool {
  opaque

  every name: Name { times_queued(certificates, name) <= 1 }
}

pub proof fn adding_repeats_nothing(
  before: [Certificate],
  after: [Certificate],
  added: Certificate,
) {
  claim if has_no_repeats(before)
      and times_queued(before, added.name) == 0
      and is_permutation(after, before + [added]) {
    has_no_repeats(after)
  }
}

pub proof fn removing_repeats_nothing(before: [Certificate], after: [Certificate], position: Size) {
  claim if has_no_repeats(before)
      and position < before.size
      and is_permutation(after, before.without(position)) {
    has_no_repeats(after) and is_permutation(after + [before[position]], before)
  }
}

pub proof fn replacing_repeats_nothing(
  before: [Certificate],
  after: [Certificate],
  position: Size,
  changed: Certificate,
) {
  claim if has_no_repeats(before)
      and position < before.size
      and before[position].name == changed.name
      and is_permutation(after, before.with_item_at(position, changed)) {
    has_no_repeats(after)
  }
}

pub fn Certificate.line(self) -> Text {
  var line = "{@name} {time.Timestamp.of(@deadline)} {@retries}"
  if @expiry is some(expiry) { line.add(" {time.Timestamp.of(expiry)}") }
  line
}
