// The storage engine: a queue of certificates in a folder. This file says what makes one sound, and
// opens and saves it.
part queue_commands, queue_writes

import io
import ./certificate { Certificate, Name, NewCertificate, has_no_repeats, times_queued }
import ./disk_model { DiskModel, page_at, placeholder, recovered }
import ./header { Header }
import ./heap { Move, after_moves, is_ordered }
import ./index { Index }
import ./layout
import ./page { Damaged, header_page }
import ./pager { Pager }
import ./schedule { Update, is_in_time, is_outcome }
import ./slots
import ./storage { Storage }

pub type Queue {
  pager: Pager,
  header: Header,
  pub readonly certificates: ProofOnly<List<Certificate>>,  // in the heap's order
}

// The pages have these certificates, and the index leads to each of them.
spec fn is_stored(pages: [[u8]], header: Header, certificates: [Certificate]) -> Bool {
  certificates.size == header.size
    and slots.hold(pages, certificates)
    and every position, queued in certificates {
      header.index.leads_to(pages, queued.name, position)
    }
}

spec fn Queue.is_stored(self) -> Bool { is_stored(@pager.pages, @header, @certificates) }

// The same as `is_queue`, for a queue that's open and whose header may not have been saved yet.
pub spec fn Queue.is_sound(self) -> Bool {
  @is_stored() and is_ordered(@certificates) and has_no_repeats(@certificates)
}

spec fn header_in(pages: [[u8]]) -> Header? {
  body = page_at(pages, header_page)
  if body.size == page.body_size { Header.decode(body) } else { none }
}

// The certificates that these pages have, in the heap's order.
pub spec fn certificates_in(pages: [[u8]]) -> [Certificate] {
  opaque

  header = header_in(pages) else return []
  slots.heap_in(pages, header.size)
}

// The pages have a heap that's in order, with no name twice, and an index that leads to each.
pub spec fn is_queue(pages: [[u8]]) -> Bool {
  opaque

  certificates = certificates_in(pages)
  header_in(pages) is some(header)
    and is_stored(pages, header, certificates)
    and is_ordered(certificates)
    and has_no_repeats(certificates)
}

// Every outcome that a crash could have is such a queue.
pub spec fn has_queue(disk: DiskModel) -> Bool {
  every log in disk.logs { is_queue(recovered(disk.pages, log)) }
}

// The disk has behaved as its model says, so far.
pub spec fn Queue.is_faithful(self) -> Bool { @pager.is_faithful() }

Queue is heap.Source {
  fn read_slot(edit self, position: Size) -> Certificate { slots.get(edit @pager, position) }

  spec fn holds(self, heap: [Certificate]) -> Bool {
    @is_faithful() and slots.hold(@pager.pages, heap)
  }

  spec fn only_read_since(self, earlier: Queue) -> Bool {
    @pager.only_read_since(earlier.pager)
      and @header == earlier.header
      and @certificates == earlier.certificates
  }
}

// The request doesn't fit what's in the folder, so nothing was changed.
pub type Refusal = no_queue | queue_exists | already_queued(Name) | not_queued(Name)

// Makes an empty queue, and its folder if need be.
pub fn create(folder: Path, disk: ProofOnly<DiskModel> = placeholder()) {
  // It never replaces anything.
  claim if succeeds { Pager.commit returned _ }
  claim before Storage.save_log(storage, record) {
    pages = recovered(storage.disk.pages, record)
    if storage.is_faithful {
      disk.may_hold(pages)
        or (disk.may_hold([]) and is_queue(pages) and certificates_in(pages).is_empty())
    }
  }

  io.make_folders(folder)
  var pages = pager.open(folder, disk)
  if pages.page_count > 0 { fail Refusal.queue_exists }
  for _ in 0..layout.page_count(1) { pages.append() }

  var key = [u8(0); 16]
  key.copy_from(Random.bytes(16))
  header = Header { size: 0, index: Index { key, bucket_count: 1 } }
  save(Queue { pager: pages, header, certificates: proof_only([]) })
}

// Looks at the queue, while no other run can change it. Any edits are dropped.
pub fn view<T: Owned, E>(folder: Path, look: fn(edit Queue) -> T fails E) -> T {
  claim never uses Pager.commit

  var queue = open(folder)
  look(edit queue)
}

// Saves all the edits that `work` makes, or none of them if it fails.
pub fn change<T: Owned, E>(
  folder: Path,
  work: fn(edit Queue) -> T fails E,
  disk: ProofOnly<DiskModel> = placeholder(),
) -> T {
  claim if succeeds { Pager.commit returned _ }

  // Whatever the command, and wherever it's cut off, what it leaves is still a queue.
  claim before Storage.save_log(storage, record) {
    if storage.is_faithful and has_queue(disk) { is_queue(recovered(storage.disk.pages, record)) }
  }

  var queue = open(folder, disk)
  outcome = work(edit queue)

  // This is what each command's work has to prove, including any that's added later.
  prove if queue.is_faithful() and has_queue(disk) { queue.is_sound() }
  save(queue)
  outcome
}

// Applies an update, as a change of its own. The claims are the spec's promise about a crash.
//
// Saving a log is the only step that changes what a crash can leave (see Storage). So it's enough
// to say what each log would leave, and that covers any number of crashes during recovery too.
pub fn reschedule(
  folder: Path,
  name: Name,
  update: Update,
  now: Moment,
  disk: ProofOnly<DiskModel> = placeholder(),
) -> Certificate {
  claim before Storage.save_log(storage, record) {
    pages = recovered(storage.disk.pages, record)
    if storage.is_faithful and has_queue(disk) {
      disk.may_hold(pages)
        or (is_queue(pages) and is_rescheduled(certificates_in(pages), disk, name, update, now))
    }
  }

  // It only succeeds once the new values have been committed, which leaves no other outcome.
  claim if succeeds { Pager.commit returned _ }
  claim before Pager.commit(committed) {
    if committed.is_faithful() and has_queue(disk) {
      is_rescheduled(certificates_in(committed.pages), disk, name, update, now)
    }
  }

  // Its answer is the certificate that was queued.
  claim if succeeds {
    last Queue.apply(_, _, _, _) returned updated and result == updated
  }

  change(folder, queue => queue.apply(name, update, now), disk)
}

// This is a queue that the disk may have held, after one more update to this name.
spec fn is_rescheduled(
  certificates: [Certificate],
  disk: DiskModel,
  name: Name,
  update: Update,
  now: Moment,
) -> Bool {
  opaque

  any log in disk.logs {
    before = certificates_in(recovered(disk.pages, log))
    schedule.is_applied(before, certificates, name, update, now)
  }
}

fn open(folder: Path, disk: ProofOnly<DiskModel> = placeholder()) -> Queue {
  claim if succeeds and result.is_faithful() {
    disk.may_hold(result.pager.pages)
      and result.certificates == certificates_in(result.pager.pages)
      and result.is_sound() == is_queue(result.pager.pages)
  }

  claim before Storage.save_log(storage, record) {
    if storage.is_faithful { disk.may_hold(recovered(storage.disk.pages, record)) }
  }

  var pages = pager.open(folder, disk) catch io.Error { reason: :missing, .. } {
    fail Refusal.no_queue
  }

  if pages.page_count == 0 { fail Refusal.no_queue }
  header = pages.read(header_page, contents => Header.decode(contents))
    else fail Damaged { problem: "the header isn't one that this program wrote" }
  if pages.page_count != layout.page_count(header.index.bucket_count) {
    fail Damaged { problem: "the page file isn't the size that its header gives" }
  }

  spec certificates = slots.heap_in(pages.pages, header.size)
  Queue { pager: pages, header, certificates: proof_only(certificates) }
}

fn save(take queue: Queue) {
  claim if succeeds { Pager.commit returned _ }
  claim before Pager.commit(committed) {
    if committed.is_faithful() {
      queue.is_faithful()
        and if queue.is_sound() { certificates_in(committed.pages) == queue.certificates }
    }
  }

  claim before Storage.save_log(storage, record) {
    pages = recovered(storage.disk.pages, record)
    if storage.is_faithful {
      queue.is_faithful()
        and if queue.is_sound() {
          is_queue(pages) and certificates_in(pages) == queue.certificates
        }
    }
  }

  spec earlier = queue.pager.pages
  queue.pager.write_header(queue.header.encode())
  proof {
    slots.still_hold(queue.pager.pages, earlier, queue.certificates)
    index.still_leads(queue.header.index, queue.pager.pages, earlier)
    if queue.is_faithful() and (old queue).is_sound() {
      prove queue.pager.pages[header_page] == queue.header.encode()
      prove certificates_in(queue.pager.pages) == queue.certificates
      prove is_queue(queue.pager.pages)
    }
  }

  (take queue.pager).commit()
}
