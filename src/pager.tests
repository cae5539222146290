import system { FakeDisk }
import ./page_helpers { page_in, put_back }

with Fs, Disk, FileInfo, FileControl = FakeDisk.new()

// Each commit or recovery here makes at most this many writes, syncs and other changes to the disk,
// and this many calls in all. So a fault at each count up to these leaves none out.
const max_disk_changes = 16
const max_disk_calls = 60

// Adds a page, and writes the mark on every page.
fn grow_and_mark(mark: u8) {
  var pager = open("q")
  pager.append()
  for number in 0..pager.page_count { pager.write(number, 0, [mark]) }
  pager.commit()
}

fn marks() -> List<u8> {
  var pager = open("q"), found = List<u8>()
  pager.check()
  for number in 0..pager.page_count { found.push(pager.read(number, contents => contents[0])) }
  found
}

fn start_with_two_pages() {
  io.make_folders("q")
  grow_and_mark(1)
  grow_and_mark(2)
}

// Returns whether the commit was reported as done.
fn try_third_commit() -> Bool {
  grow_and_mark(3) catch _ { return false }
  true
}

fn expect_old_or_new(was_done: Bool) {
  found = marks()
  expect found == [3, 3, 3] or (not was_done and found == [2, 2])
}

test "a commit reaches the page file, and trims the log" {
  start_with_two_pages()
  expect marks() == [2, 2]
  expect Fs.files["q/pages"].size == 2 * page_size and not Fs.files.has("q/redo.log")
}

test "edits that aren't committed are dropped" {
  start_with_two_pages()
  var pager = open("q")
  pager.write(0, 0, [9])
  expect pager.read(0, contents => contents[0]) == 9
  _ = take pager
  expect marks() == [2, 2]
}

test "the power may fail at any point in a commit, and again in its recovery" {
  set_time_limit(120s)
  start_with_two_pages()
  first_cut = each(0..=max_disk_changes)
  Disk.power_loss_after = first_cut
  was_done = try_third_commit()

  // None was left out.
  if first_cut == max_disk_changes { expect not Fs.files.has("q/redo.log") and was_done }
  Disk.restart(each(0..5))

  Disk.power_loss_after = each(0..=max_disk_changes)
  _ = marks() catch _ { [] }
  Disk.restart(each(0..5))
  expect_old_or_new(was_done)
}

test "any write or sync may fail, and then the power during recovery" {
  start_with_two_pages()
  Fs.failing_changes = [each(0..=max_disk_changes)]
  was_done = try_third_commit()
  Fs.failing_changes = []

  Disk.power_loss_after = each(0..=max_disk_changes)
  _ = marks() catch _ { [] }
  Disk.restart(each(0..5))
  expect_old_or_new(was_done)
}

// The disk has room for the log of a new page and the header, but not for that page as well.
fn strand_a_commit_in_the_log() {
  start_with_two_pages()
  var pager = open("q")
  pager.append()
  pager.write(2, 0, [3])
  Fs.free_bytes = 2 * page_size + 100
  pager.commit()
  expect Fs.files.has("q/redo.log")
}

test "on a full disk, a change that's only in the log can be read, and is replayed later" {
  strand_a_commit_in_the_log()
  expect marks() == [2, 2, 3] and Fs.files.has("q/redo.log")
  expect grow_and_mark(4) fails Unconfirmed { .. }

  Fs.free_bytes = 1_000_000
  expect marks() == [2, 2, 3] and not Fs.files.has("q/redo.log")
}

test "a commit after a failed recovery keeps the change that was in the log" {
  strand_a_commit_in_the_log()
  var pager = open("q")
  pager.write(0, 0, [4])
  Fs.free_bytes = 1_000_000
  pager.commit()
  Disk.restart(each(0..5))
  expect marks() == [4, 2, 3]
}

test "a disk that can't swap names, or refuse to replace one, still recovers" {
  Fs.supports_swaps = false
  Fs.supports_new_renames = false
  strand_a_commit_in_the_log()
  Fs.free_bytes = 1_000_000
  expect marks() == [2, 2, 3] and io.list_names("q") == ["pages"]
}

test "a commit may fail on top of one that's unfinished, and then the power" {
  set_time_limit(120s)
  start_with_two_pages()
  Fs.failing_changes = [each(0..=max_disk_changes)]
  was_done = try_third_commit()

  Fs.failing_changes = [0]  // This stops any recovery.
  var pager = open("q")
  seen = pager.page_count
  expect seen == 3 or not was_done
  for number in 0..seen { pager.write(number, 0, [4]) }
  Fs.failing_changes = [each(0..=max_disk_changes)]
  is_done = {
    pager.commit()
    true
  } catch _ {
    false
  }

  Fs.failing_changes = []
  Disk.restart(each(0..5))

  found = marks()
  if is_done or found[0] == 4 {
    expect found == List.filled(seen, u8(4))
  } else {
    expect_old_or_new(was_done)
  }
}

test "a log from before logs named their page file is still replayed" {
  strand_a_commit_in_the_log()
  Fs.free_bytes = 1_000_000
  record = redo.decode(io.read("q/redo.log"))
  io.save("q/redo.log", redo.encode(redo.Record {
    ..record,
    earlier_header_checksums: none,
    earlier_other_checksums: none,
  }))

  expect marks() == [2, 2, 3]
}

test "a log or a page file that can't be opened isn't taken to be missing" {
  if each(true, false) { strand_a_commit_in_the_log() } else { start_with_two_pages() }
  Fs.denied = [each("q/redo.log", "q/pages")]
  expect open("q") fails io.Error { reason: :denied, .. }
}

fn marks_unless_unreadable() -> List<u8>? {
  marks() catch io.Error(_) { return none }
}

test "whichever call fails, a change that's only in the log is read or the failure is reported" {
  strand_a_commit_in_the_log()
  Fs.free_bytes = 1_000_000
  working_calls = each(0..=max_disk_calls)
  Fs.failing_calls = [working_calls]
  expect marks_unless_unreadable() is none | some([2, 2, 3])

  // None was left out.
  if working_calls == max_disk_calls { expect not Fs.failing_calls.is_empty() }
  Fs.failing_calls = []
  expect marks() == [2, 2, 3]
}

test "a damaged page or log is reported" {
  strand_a_commit_in_the_log()
  path = each("q/pages", "q/redo.log")
  Fs.files[path][page_size + 100] ^= 1  // The log has no copy of page 1.
  expect marks() fails Damaged { .. }
}

// Returns the four bytes that flip just these bits of a page's checksum, if they replace zeros at
// the end of its body. It runs the CRC backward.
fn bytes_that_flip(bits: u32) -> [u8; 4] {
  var state = bits
  for _ in 0..64 {
    state = if state >> 31 == 1 { ((state ^ 0x82f6_3b78) <<% 1) | 1 } else { state <<% 1 }
  }

  state.le_bytes()
}

type Bits = u32 where it != 0

test "any pages that are put back are found, however alike their changes" (
  flipped: Bits,
  is_put_back: [Bool; 8],
) {
  io.make_folders("q")
  for _ in 0..8 { grow_and_mark(1) }
  earlier = io.read("q/pages")
  var pager = open("q")
  for number in 1..8 { pager.write(number, body_size - 4, bytes_that_flip(flipped)) }
  pager.append()  // So the file as a whole never goes back.
  pager.commit()
  checksum_at = 2 * page_size - 4
  expect (earlier.load_le32(checksum_at) ^ Fs.files["q/pages"].load_le32(checksum_at)) == flipped

  for number in 0..8 {
    if is_put_back[number] {
      put_back(edit Fs.files["q/pages"], earlier, number)
      expect marks() fails Damaged { problem: "a page is out of date" }
    }
  }
}

test "a log that's put back after a later change is refused" {
  strand_a_commit_in_the_log()
  earlier = copy Fs.files["q/redo.log"]
  Fs.free_bytes = 1_000_000
  grow_and_mark(4)
  Fs.files["q/redo.log"] = earlier
  expect marks() fails Damaged { problem: "the redo log is for another page file" }
}

// A change to a copy of any earlier version of the page file. Version 0 has no pages.
data Edit { version: u8, page: u8, grows: Bool }
type Edits = List<Edit> where it.size <= 6

// `log` turned version `from` into this one.
data Version { file: List<u8> = [], marks: List<u8> = [], from: Size = 0, log: List<u8> = [] }

fn versions_after(edits: Edits) -> List<Version> {
  io.make_folders("q")
  var versions: List<Version> = [Version {}]
  for edited in edits {
    from = Int(edited.version) % versions.size
    if from == 0 { io.remove("q/pages") } else { io.save("q/pages", versions[from].file) }
    var pager = open("q")
    if from == 0 or edited.grows { pager.append() }
    pager.write(Int(edited.page) % pager.page_count, 0, [u8(versions.size)])
    Disk.resize.answer_next(:failed(:other))  // This keeps the log from being trimmed.
    pager.commit()
    log = io.read("q/redo.log")
    replayed = marks()
    versions.push(Version { file: io.read("q/pages"), marks: replayed, from, log })
  }

  versions
}

test "a log is replayed on the pages that it came from or led to, and no others" (edits: Edits) {
  versions = versions_after(edits)
  for logged in 1..versions.size {
    for found, version in versions {
      io.save("q/pages", version.file)
      io.save("q/redo.log", versions[logged].log)
      if found == logged or found == versions[logged].from {
        expect marks() == versions[logged].marks
      } else {
        expect open("q") fails Damaged { .. }
        expect io.read("q/pages") == version.file and io.read("q/redo.log") == versions[logged].log
      }
    }
  }
}

type Write = lost | torn | whole

// Returns the file as a power cut might leave it, while this log was being written to it.
fn interrupted(take file: List<u8>, log: [u8], writes: [Write; 6]) -> List<u8> {
  for number, contents in redo.decode(log).pages {
    if writes[number] is :lost { continue }
    at = number * page_size
    file.grow_to(at + page_size, 0)
    file[at..][..page_size].copy_from(contents)
    if writes[number] is :torn { file[at + 512] ^= 1 }
  }

  file
}

test "a log is replayed on a half-written file just if its own change could have left that" (
  edits: Edits,
  writes: [Write; 6],
) {
  versions = versions_after(edits)
  for other in versions[1..] {
    file = interrupted(versions[other.from].file, other.log, writes)
    for logged in versions[1..] {
      is_its_own = [0, 1, 2, 3, 4, 5].all(number => {
        (was, becomes) = (page_in(versions[logged.from].file, number), page_in(logged.file, number))
        found = page_in(file, number)
        if found.is_empty() { return was.is_empty() }
        was == found
          or becomes == found
          or (was != becomes and not page.is_intact(copy found, number))
      })

      io.save("q/pages", file)
      io.save("q/redo.log", logged.log)
      if is_its_own {
        expect marks() == logged.marks and io.read("q/pages") == logged.file
      } else {
        expect open("q") fails Damaged { .. }
        expect io.read("q/pages") == file and io.read("q/redo.log") == logged.log
      }
    }
  }
}

test "a commit writes to the pages that it read, and no others" (edits: Edits, moves_folder: Bool) {
  versions = versions_after(edits)
  for opened in 1..versions.size {
    for found, replacement in versions {
      io.save("q/pages", versions[opened].file)
      var pager = open("q")
      pager.write(0, 0, [99])

      if moves_folder {
        io.rename("q", "old-{opened}-{found}")
        io.make_folders("q")
      }

      io.save("q/pages", replacement.file)
      expect pager.commit() fails Unconfirmed { .. }
      expect io.list_names("q") == ["pages"] and io.read("q/pages") == replacement.file
    }
  }
}

test "a first commit leaves no log beside a page file that has been moved in" {
  start_with_two_pages()
  io.rename("q/pages", "backup")
  var pager = open("q")
  pager.append()
  io.rename("backup", "q/pages")
  expect pager.commit() fails Unconfirmed { .. }
  expect marks() == [2, 2]
}

test "a page file that's cut short is reported" {
  if each(true, false) { strand_a_commit_in_the_log() } else { start_with_two_pages() }
  size = each(0, page_size + 1)
  Fs.files["q/pages"].truncate(size)
  expect marks() fails Damaged { .. }
}
