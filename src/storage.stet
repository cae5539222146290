// The queue's two files, with a method for each thing that's done to them.
//
// Each method keeps a model of the disk in step with its call. It first moves the model to where
// an interrupted call would leave it, so a call that's killed leaves it as one that fails does, and
// the claims cover both.
import io
import ./disk_model { DiskModel, body_of, has_no_garbage, page_at, recovered }
import ./page { Damaged, Page, page_size }
import ./redo { Record }
import ./total { Tally }

// The folder is locked for as long as this lasts.
pub type Storage {
  pub readonly folder: Path,
  lock: io.Lock,
  reader: io.File? = none,
  writer: io.File? = none,
  pub readonly disk: ProofOnly<DiskModel>,

  // The disk was undamaged at first, and each read has given what the model says. This is the
  // assumption that the claims about what's read depend on. Only `new` and the reads set it.
  pub readonly is_faithful: ProofOnly<Bool>,
}
  // Only saving a log can change what a crash would leave.
  claim every method except [save_log] { @disk.adds_no_outcome(old @disk) }
  claim every method {
    if @is_faithful { old @is_faithful }
  }
  claim every method except [read_log, open_pages, read_page] { @is_faithful == old @is_faithful }

pub fn pages_path(folder: Path) -> Path { "{folder}/pages" }

pub fn log_path(folder: Path) -> Path { "{folder}/redo.log" }

// Waits until no other run is using the folder.
pub fn Storage.new(folder: Path, disk: ProofOnly<DiskModel>) -> Storage {
  spec is_undamaged = every log in disk.logs { has_no_garbage(recovered(disk.pages, log)) }
  Storage { folder, lock: io.lock("{folder}/"), disk, is_faithful: proof_only(is_undamaged) }
}

// It fails if there's a log that doesn't go with the page file.
pub fn Storage.read_log(edit self) -> Record? {
  claim if succeeds and result is none { io.read failed io.Error { reason: :missing, .. } }
  claim identical(@disk, old @disk)
  claim if succeeds and @is_faithful { @disk.may_hold(recovered(@disk.pages, result)) }

  found = read_record(log_path(@folder))
  if found is some(record) { check_every_page(record, open_if_there(pages_path(@folder))) }
  @is_faithful = proof_only(@is_faithful and any log in @disk.logs { identical(log, found) })
  found
}

fn read_record(path: Path) -> Record? {
  log = io.read(path) catch io.Error { reason: :missing, .. } { return none }
  redo.decode(log)
}

// Replaying a record on any file but its own would cut that short, and mix their pages.
fn check_goes_with(record: Record, file: read io.File?) {
  if (file?.size() else 0) / page_size < record.old_page_count {
    fail Damaged { problem: "the page file has been cut short" }
  }

  if file?.read_exact(0, page_size) is some(first) and not record.may_leave(first, 0) {
    fail Damaged { problem: "the redo log is for another page file" }
  }
}

// Replaying a record on any file but its own would cut that short, and mix their pages. Page 0
// can't show that by itself, since the file may be halfway through another change.
fn check_every_page(record: Record, file: read io.File?) {
  size = file?.size() else 0
  if size / page_size < record.old_page_count {
    fail Damaged { problem: "the page file has been cut short" }
  }

  stray = "the redo log is for another page file"
  var replayed = Tally {}
  for number in 0..size.ceil_div(page_size) {
    found: Page = file?.read_exact(number * page_size, page_size) else page.blank()  // It's torn.
    if record.pages.has(number) {
      if not record.may_leave(found, number) { fail Damaged { problem: stray } }
    } else {
      if number >= record.old_page_count { fail Damaged { problem: stray } }
      page.check(found, number)
      replayed.add(found, number)
    }
  }

  for number, contents in record.pages {
    if number > 0 { replayed.add(contents, number) }
  }

  if not (record.pages.get(0) is some(first) and replayed.agrees_with(first)) {
    fail Damaged { problem: "{stray}, or a page is out of date" }
  }
}

// Returns the page file's size in bytes, or none if there's no such file.
pub fn Storage.open_pages(edit self) -> Size? {
  claim if succeeds and result is none { io.open failed io.Error { reason: :missing, .. } }
  claim identical(@disk, old @disk)

  @reader = open_if_there(pages_path(@folder))
  size: Size? = if @reader is some(file) { file.size() } else { none }
  @is_faithful = proof_only(
    @is_faithful
      and if has_no_garbage(@disk.pages) { (size else 0) == @disk.pages.size * page_size },
  )
  size
}

fn open_if_there(path: Path) -> io.File? {
  io.open(path) catch io.Error { reason: :missing, .. } { return none }
}

// Returns none if the file ends first.
pub fn Storage.read_page(edit self, number: Size) -> Page? {
  claim before io.File.read_exact(_, at, _) { at == number * page_size }

  file = try @reader
  found: Page = try file.read_exact(number * page_size, page_size)
  spec expected = page_at(@disk.pages, number)
  @is_faithful =
    proof_only(@is_faithful and (expected == disk_model.garbage() or expected == body_of(found)))
  found
}

pub fn Storage.save_log(edit self, record: Record) {
  claim if succeeds { io.save returned _ }
  claim identical(
    @disk,
    if succeeds { (old @disk).log_saved(record) } else { (old @disk).replacing_log(record) },
  )

  @disk = proof_only(@disk.replacing_log(record))
  io.save(log_path(@folder), redo.encode(record))
  @disk = proof_only(@disk.log_saved(record))
}

// Opens the page file for writing, and cuts it to the size that it had before this change.
pub fn Storage.cut(edit self, change: Record) {
  proved require every log in @disk.logs { identical(log, some(change)) }
  claim before io.open_to_write(path, _, _) { path == pages_path(old @folder) }
  claim before io.File.resize(_, size) { size == change.old_page_count * page_size }
  claim if succeeds { io.File.resize returned _ }

  // The lock doesn't keep the file from being replaced, so it's the one that's open that counts.
  claim before io.File.resize(file, _) {
    last check_goes_with(record, checked) returned _
      and identical(record, change)
      and checked?.handle == file.handle
  }

  count = change.old_page_count
  @disk = proof_only(@disk.cutting(count))
  file = io.open_to_write(pages_path(@folder))
  check_goes_with(change, file)
  file.resize(count * page_size)
  @writer = file
  @disk = proof_only(@disk.cut(count))
}

pub fn Storage.write_page(edit self, number: Size, contents: Page) {
  proved require every log in @disk.logs { log is some(record) and record.pages.has(number) }
  claim before io.File.write_at(_, at, data) { at == number * page_size and data == contents }
  claim if succeeds { io.File.write_at returned _ }

  file = @writer else panic("the file is cut before it's written")
  @disk = proof_only(@disk.written(number, disk_model.garbage()))
  file.write_at(number * page_size, contents)
  @disk = proof_only(@disk.written(number, body_of(contents)))
}

pub fn Storage.sync_pages(edit self) {
  proved require every log in @disk.logs {
    recovered(@disk.after_sync, log) == recovered(@disk.pages, log)
  }

  claim if succeeds { io.File.sync returned _ }

  file = @writer else panic("the file is cut before it's synced")
  spec synced = @disk.synced()
  @disk = proof_only(@disk.syncing())
  file.sync()
  @disk = proof_only(synced)
}

// This isn't synced. If a power cut brings the log back, it's still the latest change, and is safe
// to replay.
pub fn Storage.remove_log(edit self) {
  proved require @disk.may_hold(@disk.pages)

  @disk = proof_only(@disk.replacing_log(none))
  io.remove(log_path(@folder), durable: false)
}
