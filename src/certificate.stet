// A queued certificate, and the order in which certificates are renewed.
import time

pub const max_name_bytes = 255

// A name is one word, so that it can be printed and read back as part of a line.
pub type Name = Text
  where 1 <= it.size <= max_name_bytes, "has to be 1 to 255 bytes long",
    is_one_word(it), "can't have spaces or control characters"

fn is_one_word(text: Str) -> Bool {
  for letter in text.chars {
    if letter.is_space() or letter.is_unsafe_to_print() { return false }
  }

  true
}

pub data Certificate { name: Name, deadline: Moment, retries: Size = 0, expiry: Moment? = none }

// The earlier deadline goes first, and names settle a tie.
pub fn Certificate.comes_before(self, other: Certificate) -> Bool {
  claim if @deadline != other.deadline { result == (@deadline < other.deadline) }
  claim if @deadline == other.deadline { result == (@name < other.name) }

  @deadline < other.deadline or (@deadline == other.deadline and @name < other.name)
}

// No tie is left to chance: of two different certificates, exactly one comes first.
pub proof fn ties_are_settled(a: Certificate, b: Certificate) {
  claim if a.name != b.name { a.comes_before(b) != b.comes_before(a) }
}

pub spec fn times_queued(certificates: [Certificate], name: Name) -> Int {
  certificates.count(queued => queued.name == name)
}

pub spec fn has_no_repeats(certificates: [Certificate]) -> Bool {
  opaque

  every name: Name { times_queued(certificates, name) <= 1 }
}

pub proof fn adding_repeats_nothing(
  before: [Certificate],
  after: [Certificate],
  added: Certificate,
) {
  claim if has_no_repeats(before)
      and times_queued(before, added.name) == 0
      and is_permutation(after, before + [added]) {
    has_no_repeats(after)
  }
}

pub proof fn removing_repeats_nothing(before: [Certificate], after: [Certificate], position: Size) {
  claim if has_no_repeats(before)
      and position < before.size
      and is_permutation(after, before.without(position)) {
    has_no_repeats(after) and is_permutation(after + [before[position]], before)
  }
}

pub proof fn replacing_repeats_nothing(
  before: [Certificate],
  after: [Certificate],
  position: Size,
  changed: Certificate,
) {
  claim if has_no_repeats(before)
      and position < before.size
      and before[position].name == changed.name
      and is_permutation(after, before.with_item_at(position, changed)) {
    has_no_repeats(after)
  }
}

// The name is queued exactly once, with this deadline and a count that's one higher than before.
// No other certificate has come, gone or changed.
pub spec fn is_retry(
  before: [Certificate],
  after: [Certificate],
  name: Name,
  deadline: Moment,
) -> Bool {
  opaque

  times_queued(before, name) == 1
    and times_queued(after, name) == 1
    and (every was in before {
      every now in after {
        if was.name == name and now.name == name {
          now.deadline == deadline and now.retries == was.retries + 1 and now.expiry == was.expiry
        }
      }
    })
    and every other: Certificate {
      other.name == name or after.count_of(other) == before.count_of(other)
    }
}

pub proof fn replacing_is_retry(
  before: [Certificate],
  after: [Certificate],
  position: Size,
  changed: Certificate,
) {
  claim if has_no_repeats(before)
      and position < before.size
      and before[position].name == changed.name
      and changed.retries == before[position].retries + 1
      and changed.expiry == before[position].expiry
      and is_permutation(after, before.with_item_at(position, changed)) {
    is_retry(before, after, changed.name, changed.deadline)
  }
}

// Returns the certificate as it is after one more failed attempt.
pub fn Certificate.retried(self, deadline: Moment) -> Certificate {
  claim result.name == @name and result.deadline == deadline and result.retries == @retries + 1
  claim result.expiry == @expiry

  Certificate { ..self, deadline, retries: @retries + 1 }
}

pub fn Certificate.line(self) -> Text {
  var line = "{@name} {time.Timestamp.of(@deadline)} {@retries}"
  if @expiry is some(expiry) { line.add(" {time.Timestamp.of(expiry)}") }
  line
}

// Reads a date, which stands for the start of that day in UTC, an RFC 3339 time, or a length of
// time from now, such as +6h.
pub fn parse_time(text: Str, now: Moment) -> Moment? {
  if text.strip_prefix("+") is some(length) {
    wait = try time.parse_duration(length)
    later = now + wait

    // A time after the year 9999 couldn't be printed.
    return if wait >= 0s and later.ms() <= time.max_millis { later } else { none }
  }

  if time.Date.parse(text) is some(date) { date.start_of_day() } else { time.parse(text) }
}

// A line of an import.
pub data Entry { name: Name, deadline: Moment, expiry: Moment? }

// Reads a line with a name, a deadline and perhaps an expiry.
pub fn parse_entry(line: [u8], now: Moment) -> Entry? {
  words = (try line.utf8()).words().list()
  if not (2 <= words.size <= 3) { return none }
  Entry {
    name: try Name.of(words[0]),
    deadline: try parse_time(words[1], now),
    expiry: if words.size == 3 { try parse_time(words[2], now) } else { none },
  }
}
