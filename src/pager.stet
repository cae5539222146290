// Keeps a file of pages in a folder, and changes it all at once or not at all.
//
// Edits stay in memory until `commit`, which saves them in the redo log, writes them to the page
// file, and trims the log. So there's a log only if a commit was interrupted, and recovery is just
// to commit its record again.
import io
import ./disk_model { DiskModel, body_of, page_at, placeholder, recovered }
import ./page { Damaged, Page, body_size, page_size }
import ./redo
import ./storage { Storage, log_path, pages_path }

const max_cached_pages = 1024

// Saving the log failed, which can happen even after it has taken effect.
pub data Unconfirmed { cause: io.Error }

// One turn at the folder. Other runs wait until it's committed or dropped.
pub type Pager {
  storage: Storage,
  pending: redo.Record,  // the pages that the file doesn't have yet
  cache: Map<Size, Page> = Map(),
  pub readonly page_count: Size,
}

// Waits for its turn, and finishes any commit that was interrupted. A folder that has never had a
// commit has no pages.
pub fn open(folder: Path, disk: ProofOnly<DiskModel> = placeholder()) -> Pager {
  var storage = Storage(folder, disk)
  unfinished = recover(edit storage)
  file_size = storage.open_pages()
  size = file_size else 0
  if unfinished is none and file_size is not none and (size == 0 or size % page_size != 0) {
    fail Damaged { problem: "the page file has been cut short" }
  }

  pending = unfinished else redo.Record { old_page_count: size / page_size, pages: Map() }
  var page_count = pending.old_page_count
  for number, _ in pending.pages { page_count = max(page_count, number + 1) }
  Pager { storage, pending, page_count }
}

// Replays the log, if there is one. If the disk won't allow that, as when it's full, this returns
// the log's record, so that the pages can still be read, and the next commit includes it.
fn recover(edit storage: Storage) -> redo.Record? {
  record = try storage.read_log()
  size = io.stat(pages_path(storage.folder))?.size else 0
  if size / page_size < record.old_page_count {
    fail Damaged { problem: "the page file has been cut short" }
  }

  // The log is saved again, because a log that can be read may not have reached the disk.
  write_through(edit storage, record) catch e {
    match e {
      Unconfirmed(failure) => warn_of_unfinished(failure.cause)
      io.Error(cause) => warn_of_unfinished(cause)
    }

    return record
  }

  none
}

pub fn Pager.read<T: Owned, E>(edit self, number: Size, look: fn(Page) -> T fails E) -> T {
  if @pending.pages.get(number) is some(changed) { return look(changed) }
  if not @cache.has(number) {
    if @cache.size >= max_cached_pages { @cache.clear() }
    @cache[number] = @load(number)
  }

  look(@cache[number])
}

// Returns a page's body to change. The change is saved by the next commit.
pub fn Pager.modify(edit self, number: Size) -> edit [u8] fails Damaged | io.Error {
  @stage(number)
  @pending.pages[number][..body_size]
}

fn Pager.stage(edit self, number: Size) {
  if not @pending.pages.has(number) {
    @pending.pages[number] = @cache.swap_remove(number) else @load(number)
  }
}

// Adds a blank page at the end.
pub fn Pager.append(edit self) {
  @pending.pages[@page_count] = page.blank()
  @page_count += 1
}

fn Pager.load(edit self, number: Size) -> Page {
  if number < @page_count and @storage.read_page(number) is some(loaded) {
    if page.is_intact(loaded, number) { return loaded }
    fail Damaged { problem: "page {number} fails its checksum" }
  }

  fail Damaged { problem: "page {number} is missing" }
}

// Reads every page, and fails if one is damaged, or is from another time than the rest.
pub fn Pager.check(edit self) {
  found = @add_up_seals()
  if @read(0, contents => page.total_in(contents)) is some(total) and total != found {
    fail Damaged { problem: "a page is out of date" }
  }
}

fn Pager.add_up_seals(edit self) -> u32 {
  var total: u32 = 0
  for number in 1..@page_count { total +%= @read(number, contents => page.seal_of(contents)) }
  total
}

// Gives each changed page its checksum, and page 0 their new total. The total is adjusted, and not
// counted afresh, so a change that was made on top of an outdated page doesn't hide it.
fn Pager.seal(edit self) {
  @stage(0)
  var total = page.total_in(@pending.pages[0]) else @add_up_seals()
  for number, edit changed in @pending.pages {
    if number == 0 { continue }
    total -%= page.seal_of(changed)
    page.seal(edit changed, number)
    total +%= page.seal_of(changed)
  }

  page.set_total(edit @pending.pages[0], total)
  page.seal(edit @pending.pages[0], 0)
}

// Saves every change, and ends the turn. Once this returns, no crash can lose them.
pub fn Pager.commit(take self) {
  require @page_count > 0  // An empty page file would look as if it had been cut short.
  claim if succeeds { io.save returned _ }

  @seal()

  // Once the log has it, the change is done, even if the page file has to catch up later.
  write_through(edit @storage, @pending) catch io.Error(cause) { warn_of_unfinished(cause) }
}

fn write_through(edit storage: Storage, record: redo.Record) {
  spec changed = recovered((old storage).disk.pages, record)

  // Once the log is saved, a crash can only leave the changed pages. Until then it may leave those
  // or whatever it could before.
  claim if succeeds or fails io.Error(_) { storage.disk.must_hold(changed) }
  claim if fails Unconfirmed(_) {
    identical(storage.disk, (old storage).disk.replacing_log(record))
  }

  claim if succeeds { storage.disk.pages == changed }

  // No page is touched until the log is durable, and the log stays until the pages are.
  claim before io.save(path, log, durable) {
    path == log_path((old storage).folder)
      and durable
      and last redo.encode(record) returned encoded
      and log == encoded
  }

  claim before io.open_to_write(_, _, _) { io.save returned _ }
  claim before io.File.resize(_, _) { io.save returned _ }
  claim before io.File.write_at(_, _, _) { io.save returned _ and io.File.sync never called }
  claim before io.remove(path, _) {
    path == log_path((old storage).folder)
      and io.File.sync returned _
      and io.File.write_at never failed
  }

  claim never uses files except [
    io.save,
    io.open_to_write,
    io.File.resize,
    io.File.write_at,
    io.File.sync,
    io.remove,
  ]

  storage.save_log(record) catch cause { fail Unconfirmed { cause } }

  // Pages that an earlier try added are cut off first. If that try's sync failed, writing over
  // them may never save them.
  storage.cut(record.old_page_count)
  for number, contents in record.pages {
    invariant storage.folder == (old storage).folder
    invariant identical(storage.disk.logs, [some(record)])
    invariant recovered(storage.disk.pages, record) == changed
    invariant record.old_page_count <= storage.disk.after_sync.size <= changed.size
    invariant every other in 0..changed.size {
      _rest.has(other) or page_at(storage.disk.after_sync, other) == changed[other]
    }

    storage.write_page(number, contents)
  }

  prove storage.disk.after_sync == changed
  storage.sync_pages()
  storage.remove_log()
}

fn warn_of_unfinished(cause: io.Error) {
  Log.line("warning: the latest change is only in the redo log for now: {cause}")
}
