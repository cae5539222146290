// Saves and removes the redo log, but never one that has been moved into its place.
//
// That could happen just after any look at the name. So a log is first taken to a spare name, and
// put back if it turns out not to be the one that this run holds open.
import io
import ./held_file { Replaced, is_same }

const name = "redo.log"
const spare = ".redo.log.spare"

pub fn open(folder: io.Folder) -> io.File? {
  folder.open(name) catch io.Error { reason: :missing, .. } { return none }
}

pub fn is_in_place(folder: io.Folder, held: read io.File?) -> Bool {
  is_same(folder.stat(name), held)
}

// Saves a log whole and durably, in place of any that's held, and then holds that one.
pub fn save(folder: io.Folder, edit held: io.File?, contents: [u8]) {
  // It only gets its name once all of it has been synced, and then the name is synced too.
  claim before io.Folder.stage(_, _, data, at, _, _, _) { data == contents and at == spare }
  claim before io.Folder.sync(_, path) {
    if path == spare { io.Folder.stage returned _ } else { put_in_place returned _ }
  }

  claim before put_in_place(_, _) { io.Folder.sync(path: spare) returned _ }
  claim if succeeds { io.Folder.sync(path: "") returned _ }
  claim before io.Folder.remove(_, path, _) { path == spare }
  claim never uses files except [
    files.read,
    io.Folder.remove,
    io.Folder.stage,
    io.Folder.sync,
    put_in_place,
  ]

  if folder.exists(spare) { folder.remove(spare, durable: false) }  // A crash left it.
  {
    folder.stage(name, contents, at: spare, durable: false)
    folder.sync(spare)
  } catch e {
    fail folder.error(name, e.reason)
  }

  saved = folder.open(spare)
  put_in_place(folder, held) catch e {
    if is_same(folder.stat(spare), saved) { folder.remove(spare, durable: false) }
    fail e
  }

  earlier = replace(edit held, saved)
  folder.sync()
  if earlier is not none { folder.remove(spare, durable: false) }
}

fn put_in_place(folder: io.Folder, held: read io.File?) {
  claim if succeeds {
    io.Folder.rename_new(from: spare, to: name) returned _
      or io.Folder.swap(from: spare, to: name) returned true
      or io.Folder.rename(from: spare, to: name) returned _
  }

  if held is none {
    folder.rename_new(spare, name, durable: false) catch io.Error(cause) {
      if cause.reason is :exists { fail Replaced { cause } }
      fail cause
    }
  } else if not is_in_place(folder, held) {
    fail Replaced { cause: folder.error(name, :changed) }
  } else if not folder.swap(spare, name, durable: false) {
    folder.rename(spare, name, durable: false)  // This disk can't swap names.
  } else if not is_same(folder.stat(spare), held) {
    _ = folder.swap(spare, name)
    fail Replaced { cause: folder.error(name, :changed) }
  }
}

// Removes the log that's held, if it's still there. This isn't synced.
pub fn remove(folder: io.Folder, edit held: io.File?) {
  // It only removes what it has taken from the log's name, and found to be the log that's held.
  claim before io.Folder.rename(_, from, to, _, into) {
    from == name and to == spare and into is none
  }

  claim before io.Folder.remove(_, path, _) {
    path == spare
      and io.Folder.rename returned _
      and last is_same(found, removed) returned true
      and removed?.handle == (old held)?.handle
      and last io.Folder.stat(_, looked_at) returned stat
      and looked_at == spare
      and identical(found, stat)
  }

  // Anything else is put back.
  claim before io.Folder.rename_new(_, from, to, _, into) {
    from == spare and to == name and into is none
  }

  claim never uses files except [
    files.read,
    io.Folder.remove,
    io.Folder.rename,
    io.Folder.rename_new,
  ]

  if not is_in_place(folder, held) { return }
  folder.rename(name, spare, durable: false)
  removed = held.take()
  if is_same(folder.stat(spare), removed) {
    folder.remove(spare, durable: false)
  } else {
    folder.rename_new(spare, name)
  }
}
