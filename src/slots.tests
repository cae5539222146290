import io
import system { FakeDisk }
import ./page
import ./pager as pagers

with Fs, Disk, FileInfo, FileControl = FakeDisk.new()

expect fanout * slot_size <= page.body_size

fn two_groups() -> Pager {
  io.make_folders("q")
  var pager = pagers.open("q")
  for _ in 0..layout.page_count(2) { pager.append() }
  pager
}

test "a certificate reads back from its slot" (earlier: Certificate, certificate: Certificate) {
  var pager = two_groups()
  put(edit pager, 45, earlier)
  put(edit pager, 45, certificate)
  expect get(edit pager, 45) == certificate
}

test "slots with the longest names don't disturb each other" {
  var pager = two_groups()
  have_expiries = each(false, true)
  certificates = List.filled_by(106, number => Certificate {
    name: number.zero_pad(255),
    deadline: Moment.from_seconds(50 - number),
    retries: number,
    expiry: if have_expiries { Moment.from_seconds(number - 50) } else { none },
  })

  for position, certificate in certificates { put(edit pager, position, certificate) }
  clear(edit pager, 20)
  pager.commit()

  var reopened = pagers.open("q")
  for position, certificate in certificates {
    if position == 20 {
      expect get(edit reopened, position) fails Damaged { .. }
    } else {
      expect get(edit reopened, position) == certificate
    }
  }
}
