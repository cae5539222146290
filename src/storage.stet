// The queue's two files, with a method for each thing that's done to them.
//
// Each method keeps a model of the disk in step with its call. It first moves the model to where
// an interrupted call would leave it, so a call that's killed leaves it as one that fails does, and
// the claims cover both.
//
// A method fails with Replaced if it finds that a backup has been moved in (see held_file.stet).
import io
import ./disk_model { DiskModel, body_of, has_no_garbage, page_at, recovered }
import ./held_file { Replaced, is_same }
import ./log_file
import ./page { Page, page_size }
import ./redo { Record }

const pages_name = "pages"

// The folder is locked for as long as this lasts.
pub type Storage {
  path: Path,
  folder: io.Folder,
  lock: io.Lock,
  reader: io.File?,
  writer: io.File? = none,  // the same file, once it's needed
  log: io.File?,

  // This is set if the page file was replaced while `new` was opening it. The new one can still be
  // read, so it's `check_in_place` that fails with it.
  replaced: Replaced?,

  pub readonly disk: ProofOnly<DiskModel>,

  // The disk was undamaged at first, and each read has given what the model says. This is the
  // assumption that the claims about what's read depend on. Only `new` and the reads set it.
  pub readonly is_faithful: ProofOnly<Bool>,
}
  // Only saving a log can change what a crash would leave.
  claim every method except [save_log] { @disk.adds_no_outcome(old @disk) }
  claim every method {
    if @is_faithful { old @is_faithful }
  }
  claim every method except [read_log, pages_size, read_page] { @is_faithful == old @is_faithful }

  // A run keeps to one page file, so the one that was checked is the one that's read and written.
  claim every method {
    if old @reader is some(file) { @reader?.handle == file.handle }
  }
  claim every method except [open_for_writing, open_writer] {
    @writer?.handle == (old @writer)?.handle
  }

fn pages_path(folder: Path) -> Path { "{folder}/pages" }

// Opens the folder and its files, and waits until no other run is using them.
pub fn Storage.new(path: Path, disk: ProofOnly<DiskModel>) -> Storage {
  claim if succeeds and result.reader is none { open_reader returned none }
  claim if succeeds and result.log is none {
    io.Folder.open(path: "redo.log") failed io.Error { reason: :missing, .. }
  }

  spec is_undamaged = every log in disk.logs { has_no_garbage(recovered(disk.pages, log)) }
  folder = io.Folder.open_to_edit("{path}/")

  // This comes before the wait, so that a page file that's moved in meanwhile is noticed.
  var reader = open_reader(folder, path)
  lock = folder.lock()

  // The log has to be the one that was beside the page file, even if both have just been moved in.
  var log: io.File? = none, replaced: Replaced? = none
  loop {
    log = log_file.open(folder)
    latest = open_reader(folder, path)
    if is_same(latest?.stat(), reader) { break }
    if reader is not none { replaced = Replaced { cause: io.error(path, :changed) } }
    reader = latest
  }

  Storage { path, folder, lock, reader, log, replaced, disk, is_faithful: proof_only(is_undamaged) }
}

fn open_reader(folder: io.Folder, path: Path) -> io.File? {
  claim if succeeds and result is none {
    io.Folder.open failed io.Error { reason: :missing, .. }
      or io.open failed io.Error { reason: :missing, .. }
  }

  (folder.open(pages_name) catch io.Error { reason: :link, .. } {
    io.open(pages_path(path))
  }) catch io.Error { reason: :missing, .. } {
    return none
  }
}

// Fails unless the queue's path still leads to the folder and the files that this run began with.
pub fn Storage.check_in_place(self) {
  if @replaced is some(replaced) { fail replaced }
  is_in_place = log_file.is_in_place(@folder, @log)
    and io.stat(@path) is some(found)
    and @folder.stat() is some(opened)
    and found.is_same_file(opened)
    and is_same(io.stat(pages_path(@path)), @reader)
  if not is_in_place { fail Replaced { cause: io.error(@path, :changed) } }
}

// The log may be another page file's, which is for waiting_log.stet to find out.
pub fn Storage.read_log(edit self) -> Record? {
  claim if succeeds and result is none { @log is none }
  claim identical(@disk, old @disk)
  claim if succeeds and @is_faithful { @disk.may_hold(recovered(@disk.pages, result)) }

  found: Record? = if @log is some(file) { redo.decode(file.read_all()) } else { none }
  @is_faithful = proof_only(@is_faithful and any log in @disk.logs { identical(log, found) })
  found
}

// Returns the page file's size in bytes, or none if there's no such file.
pub fn Storage.pages_size(edit self) -> Size? {
  claim if succeeds and result is none { @reader is none }
  claim identical(@disk, old @disk)

  size: Size? = if @reader is some(file) { file.size() } else { none }
  @is_faithful = proof_only(
    @is_faithful
      and if has_no_garbage(@disk.pages) { (size else 0) == @disk.pages.size * page_size },
  )
  size
}

// Returns none if the file ends first.
pub fn Storage.read_page(edit self, number: Size) -> Page? {
  claim before io.File.read_exact(_, at, _) { at == number * page_size }

  file = try @reader
  found: Page = try file.read_exact(number * page_size, page_size)
  spec expected = page_at(@disk.pages, number)
  @is_faithful =
    proof_only(@is_faithful and (expected == disk_model.garbage() or expected == body_of(found)))
  found
}

pub fn Storage.save_log(edit self, record: Record) {
  claim if succeeds { log_file.save returned _ }
  claim identical(
    @disk,
    if succeeds { (old @disk).log_saved(record) } else { (old @disk).replacing_log(record) },
  )

  @disk = proof_only(@disk.replacing_log(record))
  @check_in_place()
  log_file.save(@folder, edit @log, redo.encode(record))
  @disk = proof_only(@disk.log_saved(record))
}

// Opens the page file for writing, unless that has been done, and creates it if there was none.
pub fn Storage.open_for_writing(edit self) {
  claim identical(@disk, old @disk)
  claim before io.open_to_write(path, _, _) { path == pages_path(old @path) }

  // The file that's opened for writing has been found to be the one that was read.
  claim if @writer is some(file) {
    (old @writer)?.handle == file.handle
      or (last is_same(found, held) returned true
        and (old @reader is none or held?.handle == (old @reader)?.handle)
        and any io.File.stat(checked) returned stat {
          checked.handle == file.handle and identical(found, some(stat))
        })
  }

  if @writer is none {
    @open_writer() catch io.Error(cause) {
      if cause.reason is :changed | :exists | :missing { fail Replaced { cause } }
      fail cause
    }
  }

  @folder.sync()  // The file may be new.
}

fn Storage.open_writer(edit self) {
  file = if @reader is none {
    @folder.create_new(pages_name, replacing: none)
  } else {
    io.open_to_write(pages_path(@path), create: false)
  }

  if @reader is none { @reader = @folder.open(pages_name) }
  if not is_same(file.stat(), @reader) { fail Replaced { cause: file.error(:changed) } }
  @writer = file
}

// Cuts the page file to the size that it had before this change.
pub fn Storage.cut(edit self, change: Record) {
  proved require every log in @disk.logs { identical(log, some(change)) }
  claim before io.File.resize(file, size) {
    (old @writer)?.handle == file.handle and size == change.old_page_count * page_size
  }

  claim if succeeds { io.File.resize returned _ }

  file = @writer else panic("the file is opened before it's cut")
  count = change.old_page_count
  @disk = proof_only(@disk.cutting(count))
  file.resize(count * page_size)
  @disk = proof_only(@disk.cut(count))
}

pub fn Storage.write_page(edit self, number: Size, contents: Page) {
  proved require every log in @disk.logs { log is some(record) and record.pages.has(number) }
  claim before io.File.write_at(_, at, data) { at == number * page_size and data == contents }
  claim if succeeds { io.File.write_at returned _ }

  file = @writer else panic("the file is opened before it's written")
  @disk = proof_only(@disk.written(number, disk_model.garbage()))
  file.write_at(number * page_size, contents)
  @disk = proof_only(@disk.written(number, body_of(contents)))
}

pub fn Storage.sync_pages(edit self) {
  proved require every log in @disk.logs {
    recovered(@disk.after_sync, log) == recovered(@disk.pages, log)
  }

  claim if succeeds { io.File.sync returned _ }

  file = @writer else panic("the file is opened before it's synced")
  spec synced = @disk.synced()
  @disk = proof_only(@disk.syncing())
  file.sync() catch io.Error { reason: :missing, .. } {
    fail Replaced { cause: file.error(:changed) }
  }

  @disk = proof_only(synced)
}

// This isn't synced. If a power cut brings the log back, it's still the latest change, and is safe
// to replay.
pub fn Storage.remove_log(edit self) {
  proved require @disk.may_hold(@disk.pages)

  @disk = proof_only(@disk.replacing_log(none))
  log_file.remove(@folder, edit @log)
}

// Takes back a log whose page file was replaced, as it would keep the new one from being used. The
// model has no such step, since it assumes that no file is moved.
pub fn Storage.withdraw_log(edit self) { log_file.remove(@folder, edit @log) }
