// The input of an import. Each line has a name, a deadline and perhaps an expiry.
import io
import ./certificate { Certificate, Name, NewCertificate }
import ./times

pub table Flaw | message: Str {
  empty_cell   | "has an empty cell"
  invalid      | "isn't a valid name and time"
}

pub data BadLine { number: Int, flaw: Flaw }

// Reads all of standard input, and fails at the first line that's wrong.
pub fn read(now: Moment) -> List<NewCertificate> {
  var certificates = List<NewCertificate>(), number = 0
  io.each_stdin_line(raw_line => {
    number += 1
    line = without_byte_order_marks(raw_line)
    if line.trim().is_empty() { return }
    if has_empty_cell(line) { fail BadLine { number, flaw: :empty_cell } }
    certificates.push(parse(line, now) else fail BadLine { number, flaw: :invalid })
  })

  certificates
}

// Any line may begin with these, if the input is several files that were joined.
fn without_byte_order_marks(line: [u8]) -> [u8] {
  var rest = line
  while rest.strip_prefix("\u{feff}") is some(after) { rest = after }
  rest
}

// With tabs between the columns, two words that aren't in the first two would be misread.
fn has_empty_cell(line: [u8]) -> Bool {
  indent = line[..line.size - line.trim_start().size]
  (indent.has('\t') or line.trim().count(byte => byte == '\t') > 1) and line.words().count() == 2
}

fn parse(line: [u8], now: Moment) -> NewCertificate? {
  words = (try line.utf8()).words().list()
  if not (2 <= words.size <= 3) { return none }
  Certificate {
    name: try Name.of(words[0]),
    deadline: try times.parse(words[1], now),
    expiry: if words.size == 3 { try times.parse(words[2], now) } else { none },
  }
}
