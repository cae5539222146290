// Keeps a file of pages in a folder, and changes it all at once or not at all.
//
// Edits stay in memory until `commit`, which saves them in the redo log, writes them to the page
// file, and trims the log. So there's a log only if a commit was interrupted, and recovery is just
// to commit its record again.
import io
import ./page { Damaged, Page, body_size, page_size }
import ./redo

const max_cached_pages = 1024

// The folder has no page file.
pub data Missing {}

// Saving the log failed, which can happen even after it has taken effect.
pub data Unconfirmed { cause: io.Error }

// One turn at the folder. Other runs wait until it's committed or dropped.
pub type Pager {
  folder: Path,
  lock: io.Lock,
  file: io.File?,        // none until the first commit has made it
  pending: redo.Record,  // the pages that the file doesn't have yet
  cache: Map<Size, Page> = Map(),
  pub readonly page_count: Size,
}

fn pages_path(folder: Path) -> Path { "{folder}/pages" }

fn log_path(folder: Path) -> Path { "{folder}/redo.log" }

// Waits for its turn, and finishes any commit that was interrupted. A folder that has never had a
// commit has no pages.
pub fn open(folder: Path) -> Pager {
  lock = io.lock("{folder}/")
  unfinished = recover(folder)
  file = open_pages(folder)
  size = if file is some(opened) { opened.size() } else { 0 }
  if unfinished is none and file is not none and (size == 0 or size % page_size != 0) {
    fail Damaged { problem: "the page file has been cut short" }
  }

  pending = unfinished else redo.Record { old_page_count: size / page_size, pages: Map() }
  var page_count = pending.old_page_count
  for number, _ in pending.pages { page_count = max(page_count, number + 1) }
  Pager { folder, lock, file, pending, page_count }
}

fn open_pages(folder: Path) -> io.File? {
  io.open(pages_path(folder)) catch io.Error { reason: :missing, .. } { return none }
}

// Replays the log, if there is one. If the disk won't allow that, as when it's full, this returns
// the log's record, so that the pages can still be read, and the next commit includes it.
fn recover(folder: Path) -> redo.Record? {
  log = io.read(log_path(folder)) catch io.Error { reason: :missing, .. } { return none }
  record = redo.decode(log)
  size = io.stat(pages_path(folder))?.size else 0
  if size / page_size < record.old_page_count {
    fail Damaged { problem: "the page file has been cut short" }
  }

  // The log is saved again, because a log that can be read may not have reached the disk.
  write_through(folder, record) catch e {
    match e {
      Unconfirmed(failure) => warn_of_unfinished(failure.cause)
      io.Error(cause) => warn_of_unfinished(cause)
    }

    return record
  }

  none
}

pub fn Pager.read<T: Owned, E>(edit self, number: Size, look: fn(Page) -> T fails E) -> T {
  if @pending.pages.get(number) is some(changed) { return look(changed) }
  if not @cache.has(number) {
    if @cache.size >= max_cached_pages { @cache.clear() }
    @cache[number] = @load(number)
  }

  look(@cache[number])
}

// Returns a page's body to change. The change is saved by the next commit.
pub fn Pager.modify(edit self, number: Size) -> edit [u8] fails Damaged | io.Error {
  @stage(number)
  @pending.pages[number][..body_size]
}

fn Pager.stage(edit self, number: Size) {
  if not @pending.pages.has(number) {
    @pending.pages[number] = @cache.swap_remove(number) else @load(number)
  }
}

// Adds a blank page at the end.
pub fn Pager.append(edit self) {
  @pending.pages[@page_count] = page.blank()
  @page_count += 1
}

fn Pager.load(self, number: Size) -> Page {
  if @file is some(file)
      and number < @page_count
      and file.read_exact(number * page_size, page_size) is some(loaded) {
    if page.is_intact(loaded, number) { return loaded }
    fail Damaged { problem: "page {number} fails its checksum" }
  }

  fail Damaged { problem: "page {number} is missing" }
}

// Reads every page, and fails if one is damaged, or is from another time than the rest.
pub fn Pager.check(edit self) {
  found = @add_up_seals()
  if @read(0, contents => page.total_in(contents)) is some(total) and total != found {
    fail Damaged { problem: "a page is out of date" }
  }
}

fn Pager.add_up_seals(edit self) -> u32 {
  var total: u32 = 0
  for number in 1..@page_count { total +%= @read(number, contents => page.seal_of(contents)) }
  total
}

// Gives each changed page its checksum, and page 0 their new total. The total is adjusted, and not
// counted afresh, so a change that was made on top of an outdated page doesn't hide it.
fn Pager.seal(edit self) {
  @stage(0)
  var total = page.total_in(@pending.pages[0]) else @add_up_seals()
  for number, edit changed in @pending.pages {
    if number == 0 { continue }
    total -%= page.seal_of(changed)
    page.seal(edit changed, number)
    total +%= page.seal_of(changed)
  }

  page.set_total(edit @pending.pages[0], total)
  page.seal(edit @pending.pages[0], 0)
}

// Saves every change, and ends the turn. Once this returns, no crash can lose them.
pub fn Pager.commit(take self) {
  require @page_count > 0  // An empty page file would look as if it had been cut short.
  claim if succeeds { io.save returned _ }

  @seal()

  // Once the log has it, the change is done, even if the page file has to catch up later.
  write_through(@folder, @pending) catch io.Error(cause) { warn_of_unfinished(cause) }
}

fn write_through(folder: Path, record: redo.Record) {
  // No page is touched until the log is durable, and the log stays until the pages are.
  claim before io.save(path, log, durable) {
    path == log_path(folder)
      and durable
      and last redo.encode(record) returned encoded
      and log == encoded
  }

  claim before io.open_to_write(_, _, _) { io.save returned _ }
  claim before io.File.resize(_, _) { io.save returned _ }
  claim before io.File.write_at(_, _, _) { io.save returned _ and io.File.sync never called }
  claim before io.remove(path, _) {
    path == log_path(folder) and io.File.sync returned _ and io.File.write_at never failed
  }

  claim never uses files except [
    io.save,
    io.open_to_write,
    io.File.resize,
    io.File.write_at,
    io.File.sync,
    io.remove,
  ]

  io.save(log_path(folder), redo.encode(record)) catch cause { fail Unconfirmed { cause } }

  // Pages that an earlier try added are cut off first. If that try's sync failed, writing over
  // them may never save them.
  file = io.open_to_write(pages_path(folder))
  file.resize(record.old_page_count * page_size)
  for number, contents in record.pages { file.write_at(number * page_size, contents) }
  file.sync()

  // If a power cut brings the log back, it's still the latest change, and is safe to replay.
  io.remove(log_path(folder), durable: false)
}

fn warn_of_unfinished(cause: io.Error) {
  Log.line("warning: the latest change is only in the redo log for now: {cause}")
}
