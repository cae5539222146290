import system { FakeDisk }
import ./certificate { Certificate }
import ./page_helpers { pager_with }
import ./slots

with Fs, Disk, FileInfo, FileControl = FakeDisk.new()

test "every name is still found after each split, until it's unlinked" {
  var pager = pager_with(10), index = Index { key: [7; 16], bucket_count: 1 }
  for number in 0..600 {
    if number == index.bucket_count * 60 {
      index.add_bucket(edit pager)
      for earlier in 0..number {
        expect index.candidates(edit pager, "c{earlier}") == [earlier]
      }
    }

    index.link(edit pager, "c{number}", number)
  }

  for number in 0..600 by 2 { index.unlink(edit pager, "c{number}", number) }
  for number in 0..600 {
    expect index.candidates(edit pager, "c{number}") == if number % 2 == 0 { [] } else { [number] }
  }

  expect index.size(edit pager) == 300
}

test "links with the same hash are told apart by their positions" {
  var pager = pager_with(1)
  index = Index { key: [7; 16], bucket_count: 1 }
  for position in [4, 5, 6] { index.link(edit pager, "a", position) }
  index.unlink(edit pager, "a", 5)
  expect index.candidates(edit pager, "a") == [4, 6]
  expect index.unlink(edit pager, "a", 5) fails Damaged { .. }
}

test "a full bucket and the expiries on its page don't disturb each other, even in a split" {
  var pager = pager_with(2), index = Index { key: [7; 16], bucket_count: 1 }
  certificates = List.filled_by(46, number => Certificate {
    name: "c{number}",
    deadline: Moment.epoch(),
    expiry: Moment.from_seconds(-1 - number),
  })

  for position, certificate in certificates { slots.put(edit pager, position, certificate) }
  for number in 0..max_links { index.link(edit pager, "c{number}", number) }
  slots.put(edit pager, 0, certificates[0])
  index.add_bucket(edit pager)
  for number in 0..max_links { expect index.candidates(edit pager, "c{number}") == [number] }
  for position, certificate in certificates {
    expect slots.get(edit pager, position) == certificate
  }
}
