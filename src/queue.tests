import crc
import random
import system { FakeDisk }
import ./page { page_size }
import ./page_helpers { page_in, put_back }
import ./redo

with Fs, Disk, FileInfo, FileControl = FakeDisk.new()

const now = Moment.epoch()

fn Queue.add_due(edit self, name: Name, second: Int, expiry: Moment? = none) -> Certificate {
  @add(Certificate { name, deadline: Moment.from_seconds(second), expiry }, now)
}

fn add_many(count: Int, expiry: Moment? = none) {
  change("q", queue => for number in 0..count { _ = queue.add_due("c{number}", number, expiry) })
}

// The model is written from the spec. Its times count from now, and an Int is in seconds.
data Row { deadline: Duration, retries: Size = 0, expiry: Int? = none }
type Model { entries: Map<Text, Row> = Map() }

fn Row.named(self, name: Name) -> Certificate {
  Certificate {
    name,
    deadline: now + @deadline,
    retries: @retries,
    expiry: @expiry.map(second => Moment.from_seconds(second)),
  }
}

// The tests' expiries are even or close, so this is a whole number of seconds.
fn Row.wait(self) -> Int {
  var wait = 3600, doubled = 0
  while doubled < @retries and wait < 86_400 {
    (wait, doubled) = (min(wait * 2, 86_400), doubled + 1)
  }

  left = @expiry else return wait
  if wait > left / 2 { wait = left / 2 }
  if wait < 900 { wait = 900 }
  if 0 < left and left < wait { left } else { wait }
}

fn Model.in_order(self) -> List<Certificate> {
  @entries
    .map((name, row) => row.named(name))
    .sorted_by(each_one => (each_one.deadline.micros(), each_one.name[..]))
}

type Action = add | remove | retry_at | retry | renewed | set_expiry

// Two thirds of this is a whole number of seconds.
fn renewed_until(second: Int) -> Int { second * 3 }

// Returns the name's new row, or none if it's removed.
fn Model.answer(self, action: Action, name: Name, second: Int, expiry: Int?) -> Row? {
  changed = match (action, @entries.get(name)) {
    (:add, none) => Row { deadline: second * 1s, expiry }
    (:add, some(_)) => fail Refusal.already_queued(name)
    (_, none) => fail Refusal.not_queued(name)
    (:remove, some(_)) => return none
    (:retry_at, some(row)) => Row { ..row, deadline: second * 1s, retries: row.retries + 1 }
    (:retry, some(row)) => Row { ..row, deadline: row.wait() * 1s, retries: row.retries + 1 }
    (:renewed, some(row)) => {
      end = renewed_until(second)
      if row.expiry == end { fail schedule.Conflict.same_expiry(name) }
      if end <= 0 { fail schedule.Conflict.expiry_not_ahead(name) }
      Row { deadline: (end - end / 3) * 1s, expiry: end }
    }
    (:set_expiry, some(row)) => {
      if row.expiry == second { return row }
      left = second * 1s
      Row {
        ..row,
        deadline: if 0s < left < row.deadline { left * 2 / 3 } else { row.deadline },
        expiry: second,
      }
    }
  }

  if changed.expiry is some(end) and end > 0 and changed.deadline > end * 1s {
    fail schedule.Conflict.deadline_after_expiry(name)
  }

  changed
}

fn Queue.answer(edit self, action: Action, name: Name, second: Int, expiry: Int?) -> Certificate {
  deadline = Moment.from_seconds(second)
  match action {
    :add => @add_due(name, second, expiry.map(end => Moment.from_seconds(end)))
    :remove => @remove(name)
    :retry_at => @apply(name, :retry_at(deadline), now)
    :retry => @apply(name, :retry, now)
    :renewed => @apply(name, :renewed(Moment.from_seconds(renewed_until(second))), now)
    :set_expiry => @apply(name, :set_expiry(Moment.from_seconds(second)), now)
  }
}

// Takes one step in both, and expects them to agree on whether it's refused, and why.
fn step(
  edit queue: Queue,
  edit model: Model,
  action: Action,
  name: Name,
  second: Int,
  expiry: Int? = none,
) {
  changed = model.answer(action, name, second, expiry) catch e {
    match e {
      Refusal(expected) => {
        expect queue.answer(action, name, second, expiry) fails Refusal(found) and found == expected
      }
      schedule.Conflict(expected) => {
        expect queue.answer(action, name, second, expiry) fails schedule.Conflict(found)
          and found == expected
      }
    }

    return
  }

  answer = queue.answer(action, name, second, expiry)
  if changed is some(row) {
    expect answer == row.named(name)
    model.entries[name] = row
  } else {
    expect model.entries.swap_remove(name)?.named(name) == answer
  }
}

fn expect_same(model: Model) {
  view("q", queue => {
    queue.check()
    expected = model.in_order()
    expect queue.list() == expected
    for second in [-3, -1, 0, 1, 50, 100] {
      expect queue.due(Moment.from_seconds(second))
        == expected.filter(certificate => certificate.deadline <= now + second * 1s)
      expiring = model.entries.filter_map((name, row) => {
        end = try row.expiry
        if end <= second { (end, copy name) } else { none }
      })

      expect queue.expiring(Moment.from_seconds(second))
        == expiring.sorted().map(((_, name)) => model.entries[name].named(name))
    }

    for certificate in expected { expect queue.get(certificate.name) == certificate }

    // Empty the queue from the top. A view doesn't save that.
    for certificate in expected {
      expect queue.next() == certificate
      _ = queue.remove(certificate.name)
    }

    expect queue.next() is none
  })
}

type Few = Int where -2 <= it <= 2

test "a small queue agrees with the model after every change" (
  steps: List<(Action, Few, Few, Few?)>,
) {
  create("q")
  var model = Model {}
  for (action, number, second, expiry) in steps {
    change("q", queue => step(edit queue, edit model, action, "c{number}", second, expiry))
    expect_same(model)
  }
}

test "a queue agrees with the model as it grows to four levels, shrinks and grows again" {
  create("q")
  var model = Model {}, rng = random.new(each(1, 2))
  for favored in [Action.add, :retry_at, :remove, :add] {
    change(
      "q",
      queue => for _ in 0..1500 {
        action = if rng.below(3) > 0 { favored } else { Action.all[rng.below(Action.all.size)] }
        expiry: Int? = if rng.below(3) > 0 {
          (rng.below(400) - 100) * [1, 60][rng.below(2)]
        } else {
          none
        }

        step(edit queue, edit model, action, "c{rng.below(600)}", rng.below(100), expiry)
      },
    )

    expect_same(model)
  }
}

test "long names, distant deadlines and large counts are kept as certificates move" {
  create("q")
  counts: List<Size> = [255, 256, 65_535, 65_536, 1 << 32, (1 << 55) + 1]
  (year_0, year_9999) = (-62_167_219_200, 253_402_300_799)
  expiries: List<Int?> = [none, year_0, -1, 0, year_9999]
  names: List<Name> = List.filled_by(40, number => number.zero_pad(255))
  var model = Model {}
  change(
    "q",
    queue => for number, name in names {
      row = Row {
        deadline: (year_0 + number) * 1s,
        retries: counts[number % counts.size],
        expiry: expiries[number % expiries.size],
      }

      queue.push(row.named(name))
      model.entries[name] = row
    },
  )

  for number, name in names {
    change("q", queue => step(edit queue, edit model, :retry_at, name, year_9999 - number))
    expect_same(model)
  }
}

test "a change that fails halfway saves nothing" {
  create("q")
  expect change("q", queue => {
    _ = queue.add_due("a", 0)
    queue.remove("b")
  }) fails :not_queued(_)

  expect_same(Model {})
}

test "a backup that's moved into place during a change loses nothing" {
  create("q")
  add_many(100)
  io.rename("q", "backup")
  create("q")

  expect change("q", queue => {
    _ = queue.add_due("a", 0)
    io.rename("q", "old")
    io.rename("backup", "q")
  }) fails pager.Unconfirmed { .. }

  expect view("q", queue => queue.list()).size == 100
}

test "a queue has to be made, and only once" {
  expect view("q", queue => queue.next()) fails :no_queue
  io.make_folders("q")
  expect view("q", queue => queue.next()) fails :no_queue
  create("q")
  expect create("q") fails :queue_exists
}

test "a change to one of 3,000 certificates reads only a few of the 256 pages" {
  create("q")
  add_many(3000)
  expect Fs.files["q/pages"].size == 256 * page_size
  reads = Disk.read_at.calls.size
  _ = change("q", queue => queue.apply("c0", :retry_at(Moment.from_seconds(5000)), now))
  expect 0 < Disk.read_at.calls.size - reads <= 9  // the header, and two for each level
}

test "expiries cost a retry or a renewal at most one more page for each level" {
  create("q")
  add_many(3000, now + 100h)
  reads = Disk.read_at.calls.size
  _ = reschedule("q", "c0", each(:retry_at(now + 2h), :retry, :renewed(now + 200h)), now)
  expect 0 < Disk.read_at.calls.size - reads <= 14
}

test "setting an expiry reads only a few pages, whether or not the certificate moves" {
  create("q")
  add_many(3000, each(none, now + 100h))
  reads = Disk.read_at.calls.size
  _ = reschedule("q", each("c0", "c2999"), :set_expiry(now + each(1us, 200h)), now)
  expect 0 < Disk.read_at.calls.size - reads <= 14
}

table Flaw     | problem: Str {
  out_of_order | "b is out of order"
  queued_twice | "the index doesn't lead to a"
  lost_link    | "the index doesn't lead to b"
  extra_link   | "the index has more links than the heap has certificates"
}

test "a check finds flaws that checksums can't" {
  create("q")
  flaw = each(Flaw.all)
  change("q", queue => {
    a = queue.add_due("a", 1)
    b = queue.add_due("b", 2)
    match flaw {
      :out_of_order => slots.put(edit queue.pager, 1, Certificate { ..b, deadline: Moment.epoch() })
      :queued_twice => queue.push(a)
      :lost_link => queue.header.index.unlink(edit queue.pager, "b", 1)
      :extra_link => queue.header.index.link(edit queue.pager, "c", 2)
    }
  })

  var reopened = open("q")
  expect reopened.check() fails Damaged { problem } and problem == flaw.problem
}

test "a check finds a changed byte anywhere in the file" (position: u16) {
  create("q")
  _ = change("q", queue => queue.add_due("a", 0))
  at = Int(position) % Fs.files["q/pages"].size
  Fs.files["q/pages"][at] ^= 1
  expect view("q", queue => queue.check()) fails Damaged { .. }
}

test "any page that's put back as it was is found, even after another change" {
  create("q")
  add_many(100)
  earlier = copy Fs.files["q/pages"]
  _ = change("q", queue => queue.apply("c0", :retry_at(Moment.from_seconds(500)), now))
  changed = List
    .filled_by(earlier.size / page_size, number => number)
    .filter(number => page_in(earlier, number) != page_in(Fs.files["q/pages"], number))
  expect changed.size >= 5  // the header, a bucket and three levels

  outdated = changed[each(0..changed.size)]
  put_back(edit Fs.files["q/pages"], earlier, outdated)
  if each(false, true) { _ = change("q", queue => queue.add_due("late", 900)) }

  expect view("q", queue => queue.check()) fails Damaged { problem: "a page is out of date" }
  expect view("q", queue => queue.list()) fails Damaged { problem: "a page is out of date" }
}

// Leaves the files as a kill would, once a retry had saved its log and written this many pages.
fn kill_retry(name: Name, pages_written: Size) {
  Disk.resize.answer_next(:failed(:other))
  _ = reschedule("q", name, :retry, now)
  for entry in redo.decode(io.read("q/redo.log")).pages.entry_list()[..pages_written] {
    io.open_to_write("q/pages").write_at(entry.key * page_size, entry.value)
  }
}

test "a log isn't replayed on a page file that's halfway through another change" {
  create("q")
  add_many(3000)
  original = io.read("q/pages")
  kill_retry("c0", 2)
  halfway = io.read("q/pages")
  io.remove("q/redo.log")
  io.save("q/pages", original)
  kill_retry("c2500", 0)
  var record = redo.decode(io.read("q/redo.log"))
  if each(false, true) { record.earlier_other_checksums = none }  // as before version 3
  log = redo.encode(record)

  io.save("q/redo.log", log)
  io.save("q/pages", halfway)
  expect view("q", queue => queue.due(now + 2h).size) fails Damaged { .. }
  expect io.read("q/pages") == halfway and io.read("q/redo.log") == log
}

table OldFormat | magic: Str          | has_total: Bool {
  first         | "renewal heap v1\n" | false
  version_1     | "renewal heap v1\n" | true
  version_2     | "renewal heap v2\n" | true
}

// Makes the file what an earlier build would have written.
fn rewrite_as(format: OldFormat) {
  var file = copy Fs.files["q/pages"], sum: u32 = 0
  file[..16].copy_from(format.magic)
  for number in reverse 0..file.size / 4096 {
    edit contents = file[number * 4096..][..4096]
    contents.store_le32(4088, if number == header_page and format.has_total { sum } else { 0 })
    checksum = crc.crc32c(crc.crc32c(0, u64(number).le_bytes()), contents[..4092])
    contents.store_le32(4092, checksum)
    sum +%= checksum
  }

  Fs.files["q/pages"] = file
}

test "an older queue can be read, and only its next change reads the whole file" {
  create("q")
  add_many(3000)
  rewrite_as(each(OldFormat.all))
  earlier = copy Fs.files["q/pages"]
  expect view("q", queue => queue.list()).size == 3000

  _ = change("q", queue => queue.apply("c0", :retry_at(Moment.from_seconds(-1)), now))
  reads = Disk.read_at.calls.size
  _ = reschedule("q", "c0", :retry, now)
  expect Disk.read_at.calls.size - reads <= 10

  view("q", queue => queue.check())
  put_back(edit Fs.files["q/pages"], earlier, layout.place_of(0).page)
  expect view("q", queue => queue.check()) fails Damaged { problem: "a page is out of date" }
}

test "an older queue's next change may grow it" {
  create("q")
  rewrite_as(each(OldFormat.all))
  add_many(100)
  expect view("q", queue => queue.list()).size == 100
}

test "an older queue's next change doesn't hide an outdated page" {
  create("q")
  add_many(100)
  rewrite_as(:version_2)
  earlier = copy Fs.files["q/pages"]
  _ = reschedule("q", "c99", :retry, now)
  rewrite_as(:version_2)
  put_back(edit Fs.files["q/pages"], earlier, layout.place_of(99).page)
  expect reschedule("q", "c0", :retry, now) fails Damaged { problem: "a page is out of date" }
  expect view("q", queue => queue.check()) fails Damaged { problem: "a page is out of date" }
}

test "a header page that's put back from an older format is found too" {
  create("q")
  add_many(100)
  rewrite_as(each(OldFormat.all))
  earlier = copy Fs.files["q/pages"]
  for name in ["c0", "c99"] { _ = reschedule("q", name, :set_expiry(now + 1h), now) }
  for number in 0..each(1..=3) { put_back(edit Fs.files["q/pages"], earlier, number) }
  expect view("q", queue => queue.check()) fails Damaged { problem: "a page is out of date" }
}

// The slots, the buckets and the hash are laid out by hand, so nothing else would notice a change
// that made existing queues unreadable. Such a change needs a new version.
test "the page file's format stays as it is" {
  Random.bytes.answer_next(List.filled(16, u8(7)))
  create("q")
  change(
    "q",
    queue => for number in 0..200 {
      _ = queue.add_due("c{number}", number)
      _ = queue.apply("c{number}", :retry_at(Moment.from_seconds(-number)), now)
    },
  )

  expect Fs.files["q/pages"].starts_with("renewal heap v3\n")
  expect page.total_in(copy page_in(Fs.files["q/pages"], header_page)) == 2212280938

  // Without expiries, only the magic, the total and the marks tell it from version 1.
  rewrite_as(:version_1)
  expect page.total_in(copy page_in(Fs.files["q/pages"], header_page)) == 2558925219
  rewrite_as(:first)
  expect crc.crc64(0, Fs.files["q/pages"]) == 14156968792181482986
}

test "an expiry's place in the page file stays as it is" {
  create("q")
  expiry = Moment.epoch() + 258us
  change("q", queue => queue.push(Certificate { name: "a", deadline: expiry, retries: 3, expiry }))
  file = Fs.files["q/pages"]
  expect page_in(file, 2)[14 * 272..][..18]
    == [2, 1, 0, 0, 0, 0, 0, 0, 3, 0, 0, 0, 0, 0, 0, 128, 1, 'a']
  expect page_in(file, 1).load_le64(3608 + 14 * 8) == 258
}
