import system { FakeDisk }
import ./page
import ./page_helpers { pager_with }
import ./pager as pagers

with Fs, Disk, FileInfo, FileControl = FakeDisk.new()

expect fanout * slot_size <= page.body_size

test "a certificate reads back from its slot" (earlier: Certificate, certificate: Certificate) {
  var pager = pager_with(2)
  put(edit pager, 45, earlier)
  put(edit pager, 45, certificate)
  expect get(edit pager, 45) == certificate
}

test "slots with the longest names don't disturb each other" {
  var pager = pager_with(2)
  have_expiries = each(false, true)
  certificates = List.filled_by(106, number => Certificate {
    name: number.zero_pad(255),
    deadline: Moment.from_seconds(50 - number),
    retries: number,
    expiry: if have_expiries { Moment.from_seconds(number - 50) } else { none },
  })

  for position, certificate in certificates { put(edit pager, position, certificate) }
  clear(edit pager, 20)
  pager.commit()

  var reopened = pagers.open("q")
  for position, certificate in certificates {
    if position == 20 {
      expect get(edit reopened, position) fails Damaged { .. }
    } else {
      expect get(edit reopened, position) == certificate
    }
  }
}
