// Keeps a file of pages in a folder, and changes it all at once or not at all.
//
// Edits stay in memory until `commit`, which saves them in the redo log, writes them to the page
// file, and trims the log. So there's a log only if a commit was interrupted, and recovery is just
// to commit its record again.
//
// The storage fails with an io.Error if the disk does, and with Replaced if a backup has been moved
// in. What that means for the command depends on when it happens:
//
//                                    io.Error      Replaced
//     while a log is replayed        a warning     a warning
//     until a commit's log is saved  Unconfirmed   Unconfirmed
//     while its pages are written    a warning     Unconfirmed, and the log may be withdrawn
//     at its last look               Unconfirmed   Unconfirmed
import io
import ./disk_model { DiskModel, body_of, has_no_garbage, page_at, placeholder, recovered }
import ./held_file { Replaced }
import ./log_file
import ./page { Damaged, Page, body_size, header_page, page_size }
import ./redo
import ./storage { Storage }
import ./total { Tally }
import ./version
import ./waiting_log { has_been_checked }

const max_cached_pages = 1024

// The change may or may not have been saved. Saving a log can fail even after it has taken effect,
// and a change that was saved in a replaced queue isn't in the one that's there now.
pub data Unconfirmed { cause: io.Error }

// One turn at the folder. Other runs wait until it's committed or dropped.
pub type Pager {
  storage: Storage,
  pending: redo.Record,  // the pages that the file doesn't have yet
  cache: Map<Size, Page> = Map(),
  pub readonly page_count: Size,
  pub readonly pages: ProofOnly<List<List<u8>>>,  // the body of each page, as this turn sees it
}
  claim @page_count == redo.pages_after(@pending)
  claim every number, _ in @cache { number < @page_count and not @pending.pages.has(number) }
  claim if @storage.is_faithful {
    @pages == recovered(@storage.disk.pages, @pending)
      and has_no_garbage(@pages)
      and every number, contents in @cache { body_of(contents) == page_at(@pages, number) }
  }

// The disk has behaved as its model says, so far.
pub spec fn Pager.is_faithful(self) -> Bool {
  opaque

  claim if result { @pages.size == @page_count and has_no_garbage(@pages) }

  @storage.is_faithful
}

// No page has been added since `earlier`, and if the disk is still faithful, it was then too.
pub spec fn Pager.follows(self, earlier: Pager) -> Bool {
  @page_count == earlier.page_count and if @is_faithful() { earlier.is_faithful() }
}

// Nothing has happened since `earlier` but reading.
pub spec fn Pager.only_read_since(self, earlier: Pager) -> Bool {
  @follows(earlier) and @pages == earlier.pages
}

// Waits for its turn, and finishes any commit that was interrupted. A folder that has never had a
// commit has no pages.
pub fn open(folder: Path, disk: ProofOnly<DiskModel> = placeholder()) -> Pager {
  // It shows one of the outcomes that the disk could have had. Its recovery only saves such an
  // outcome again, so a crash there can't lead to any other.
  claim if succeeds and result.is_faithful() { disk.may_hold(result.pages) }
  claim before Storage.save_log(storage, record) {
    if storage.is_faithful { disk.may_hold(recovered(storage.disk.pages, record)) }
  }

  var storage = Storage(folder, disk)
  unfinished = recover(edit storage)
  spec pages = recovered(storage.disk.pages, unfinished)
  prove if storage.is_faithful { has_no_garbage(pages) }
  file_size = storage.pages_size()
  size = file_size else 0
  if unfinished is none and file_size is not none and (size == 0 or size % page_size != 0) {
    fail Damaged { problem: "the page file has been cut short" }
  }

  pending = unfinished else redo.Record(size / page_size)
  var page_count = pending.old_page_count
  for number, _ in pending.pages { page_count = max(page_count, number + 1) }
  prove if storage.is_faithful { pages == recovered(storage.disk.pages, pending) }
  Pager { storage, pending, page_count, pages: proof_only(pages) }
}

// Replays the log, if there is one. If the disk won't allow that, as when it's full, this returns
// the log's record, so that the pages can still be read, and the next commit includes it.
fn recover(edit storage: Storage) -> redo.Record? {
  claim if storage.is_faithful { (old storage).is_faithful }
  claim if succeeds and storage.is_faithful {
    (old storage).disk.may_hold(recovered(storage.disk.pages, result))
  }

  claim before Storage.save_log(saving, record) {
    if saving.is_faithful {
      (old storage).disk.may_hold(recovered(saving.disk.pages, record))
    }
  }

  // A log is only replayed, or read from, once it has been found to go with the page file.
  claim before write_through(_, record) { has_been_checked(record) }
  claim if succeeds and result is some(record) { has_been_checked(record) }

  found = waiting_log.read(edit storage) catch Damaged(damage) {
    // A page file that has just been moved in beside the old queue's log looks like damage. Then
    // it's the move that's reported.
    confirm_in_place(storage)
    fail damage
  }

  record = try found
  prove if storage.is_faithful {
    (old storage).disk.may_hold(recovered(storage.disk.pages, record))
  }

  // The log is saved again, because a log that can be read may not have reached the disk.
  write_through(edit storage, record) catch e {
    match e {
      io.Error(cause) | Replaced { cause } | Unconfirmed { cause } => warn_of_unfinished(cause)
    }

    return record
  }

  none
}

// Looks at a page's body, with this turn's changes.
pub inline fn Pager.read<T: Owned, E>(edit self, number: Size, look: fn([u8]) -> T fails E) -> T {
  @fetch(number)
  look(@fetched_body(number))
}

// Replaces some of a page's body. The change is saved by the next commit.
pub fn Pager.write(edit self, number: Size, at: Size, data: [u8]) {
  require at + data.size <= body_size
  claim @follows(old self)
  claim if succeeds { number < @page_count }
  claim if succeeds and @is_faithful() {
    @pages == (old @pages).with_item_at(number, overwritten((old @pages)[number], at, data))
  }

  @stage(number)
  @pending.pages[number][at..at + data.size].copy_from(data)
  @pages = proof_only(recovered(@storage.disk.pages, @pending))
}

// Replaces the header page's body with one of the latest version, and brings the total into line.
pub fn Pager.write_header(edit self, body: [u8]) {
  require body.size == body_size
  claim @follows(old self)
  claim if succeeds { header_page < @page_count }
  claim if succeeds and @is_faithful() { @pages == (old @pages).with_item_at(header_page, body) }

  @upgrade_total()  // This goes by the header that's being replaced.
  @write(header_page, 0, body)
}

spec fn overwritten(body: [u8], at: Size, data: [u8]) -> [u8] {
  require at + data.size <= body.size

  body[..at] + data + body[at + data.size..]
}

// Adds a blank page at the end.
pub fn Pager.append(edit self) {
  claim @page_count == old @page_count + 1 and @is_faithful() == (old self).is_faithful()
  claim if @is_faithful() { @pages == old @pages + [repeated_byte(0, body_size)] }

  @pending.pages[@page_count] = page.blank()
  @page_count += 1
  @pages = proof_only(recovered(@storage.disk.pages, @pending))
}

// Brings a page into memory.
fn Pager.fetch(edit self, number: Size) {
  claim @only_read_since(old self) and identical(@pending, old @pending)
  claim if succeeds {
    number < @page_count and (@pending.pages.has(number) or @cache.has(number))
  }

  if not @pending.pages.has(number) and not @cache.has(number) {
    if @cache.size >= max_cached_pages { @cache.clear() }
    @cache[number] = @load(number)
  }
}

fn Pager.fetched(self, number: Size) -> read Page {
  if @pending.pages.get(number) is some(changed) { changed } else { @cache[number] }
}

fn Pager.fetched_body(self, number: Size) -> [u8] {
  claim result.size == body_size
  claim if @is_faithful() { result == page_at(@pages, number) }

  @fetched(number)[..body_size]
}

// Makes a page part of the next commit.
fn Pager.stage(edit self, number: Size) {
  claim @only_read_since(old self)
  claim if succeeds { @pending.pages.has(number) }

  if not @pending.pages.has(number) {
    @pending.pages[number] = @cache.swap_remove(number) else @load(number)
  }
}

fn Pager.load(edit self, number: Size) -> Page {
  if number < @page_count and @storage.read_page(number) is some(loaded) {
    page.check(loaded, number)
    return loaded
  }

  fail Damaged { problem: "page {number} is missing" }
}

// Reads every page, and fails if one is damaged, or is from another time than the rest.
pub fn Pager.check(edit self) {
  claim @only_read_since(old self)

  _ = @checked_tally()
}

// Gives a file of an older version the latest kind of total. It checks every page, or the new total
// would hide an outdated one.
fn Pager.upgrade_total(edit self) {
  claim @only_read_since(old self)

  @stage(header_page)
  if version.has_old_total(@pending.pages[header_page]) {
    tally = @checked_tally()
    page.set_total(edit @pending.pages[header_page], tally.total)
  }
}

fn Pager.checked_tally(edit self) -> Tally {
  claim @only_read_since(old self) and identical(@pending, old @pending)

  var tally = Tally {}
  for number in header_page + 1..@page_count {
    @fetch(number)
    tally.add(@fetched(number), number)
  }

  @fetch(header_page)
  if not tally.agrees_with(@fetched(header_page)) {
    fail Damaged { problem: "a page is out of date" }
  }

  tally
}

// Makes the changed pages ready to be written.
fn Pager.set_checksums(edit self) {
  claim @only_read_since(old self)

  @stage(header_page)
  @pending.note_checksums()
  total.set_checksums(edit @pending.pages)
}

// Saves every change, and ends the turn. Once this returns, no crash can lose them.
pub fn Pager.commit(take self) {
  require @page_count > 0  // An empty page file would look as if it had been cut short.
  claim if succeeds { log_file.save returned _ and Storage.save_log returned _ }
  claim before Storage.withdraw_log(_) { write_through failed Replaced }
  claim before Storage.save_log(storage, record) {
    if storage.is_faithful {
      @is_faithful() and recovered(storage.disk.pages, record) == @pages
    }
  }

  @set_checksums()

  write_through(edit @storage, @pending) catch e {
    match e {
      // Once the log has it, the change is done, even if the page file has to catch up later.
      io.Error(cause) => warn_of_unfinished(cause)
      Unconfirmed(failure) => fail failure
      Replaced(failure) => {
        // A log that has an earlier change too is kept, since that one may have been reported.
        if @pending.has_one_change() {
          @storage.withdraw_log() catch cause { fail Unconfirmed { cause } }
        }

        fail Unconfirmed { cause: failure.cause }
      }
    }
  }

  confirm_in_place(@storage)
}

fn confirm_in_place(storage: Storage) {
  storage.check_in_place() catch e {
    match e {
      io.Error(cause) | Replaced { cause } => fail Unconfirmed { cause }
    }
  }
}

fn write_through(edit storage: Storage, record: redo.Record) {
  spec changed = recovered((old storage).disk.pages, record)

  // Once the log is saved, a crash can only leave the changed pages. Until then it may leave those
  // or whatever it could before.
  claim if not fails Unconfirmed(_) { storage.disk.must_hold(changed) }
  claim if fails Unconfirmed(_) {
    identical(storage.disk, (old storage).disk.replacing_log(record))
  }

  claim if succeeds {
    storage.disk.pages == changed
  } else {
    recovered(storage.disk.pages, record) == changed
  }

  claim storage.is_faithful == (old storage).is_faithful
  claim fails Unconfirmed(_) or (Storage.save_log returned _ and log_file.save returned _)
  claim before Storage.save_log(saving, saved) {
    identical(saved, record)
      and saving.disk.pages == (old storage).disk.pages
      and saving.is_faithful == (old storage).is_faithful
  }

  // No page is touched until the log is durable, and the log stays until the pages are.
  claim before log_file.save(_, _, log) {
    last redo.encode(record) returned encoded and log == encoded
  }

  claim before io.open_to_write(_, _, _) { log_file.save returned _ }
  claim before io.Folder.create_new(_, _, _, _, _) { log_file.save returned _ }
  claim before io.File.resize(_, _) { log_file.save returned _ }
  claim before io.File.write_at(_, _, _) { log_file.save returned _ and io.File.sync never called }
  claim before log_file.remove(_, _) { io.File.sync returned _ and io.File.write_at never failed }
  claim never uses files except [
    files.read,
    log_file.save,
    io.open_to_write,
    io.Folder.create_new,
    io.Folder.sync,
    io.File.resize,
    io.File.write_at,
    io.File.sync,
    log_file.remove,
  ]

  storage.save_log(record) catch e {
    match e {
      io.Error(cause) | Replaced { cause } => fail Unconfirmed { cause }
    }
  }

  storage.open_for_writing()

  // Pages that an earlier try added are cut off first. If that try's sync failed, writing over
  // them may never save them.
  storage.cut(record)
  for number, contents in record.pages {
    invariant storage.is_faithful == (old storage).is_faithful
    invariant identical(storage.disk.logs, [some(record)])
    invariant recovered(storage.disk.pages, record) == changed
    invariant record.old_page_count <= storage.disk.after_sync.size <= changed.size
    invariant every other in 0..changed.size {
      _rest.has(other) or page_at(storage.disk.after_sync, other) == changed[other]
    }

    storage.write_page(number, contents)
  }

  prove storage.disk.after_sync == changed
  storage.sync_pages()
  prove recovered(storage.disk.pages, storage.disk.logs[0]) == storage.disk.pages
  storage.remove_log()
}

fn warn_of_unfinished(cause: io.Error) {
  Log.line("warning: the latest change is only in the redo log for now: {cause}")
}
