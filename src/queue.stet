// The storage engine: a queue of certificates in a folder. It keeps the heap and the index in step.
import io
import ./certificate { Certificate, Entry, Name, has_no_repeats, times_queued }
import ./disk_model { DiskModel, page_at, placeholder, recovered }
import ./header { Header }
import ./heap { Move, after_moves, is_ordered }
import ./index { Index }
import ./layout
import ./page { Damaged, header_page }
import ./pager { Pager }
import ./schedule { Update, is_in_time, is_outcome }
import ./slots
import ./storage { Storage }

pub type Queue {
  pager: Pager,
  header: Header,
  pub readonly certificates: ProofOnly<List<Certificate>>,  // in the heap's order
}

// The pages have these certificates, and the index leads to each of them.
spec fn is_stored(pages: [[u8]], header: Header, certificates: [Certificate]) -> Bool {
  certificates.size == header.size
    and slots.hold(pages, certificates)
    and every position, queued in certificates {
      header.index.leads_to(pages, queued.name, position)
    }
}

spec fn Queue.is_stored(self) -> Bool { is_stored(@pager.pages, @header, @certificates) }

// The same as `is_queue`, for a queue that's open and whose header may not have been saved yet.
pub spec fn Queue.is_sound(self) -> Bool {
  @is_stored() and is_ordered(@certificates) and has_no_repeats(@certificates)
}

spec fn header_in(pages: [[u8]]) -> Header? {
  body = page_at(pages, header_page)
  if body.size == page.body_size { Header.decode(body) } else { none }
}

// The certificates that these pages have, in the heap's order.
pub spec fn certificates_in(pages: [[u8]]) -> [Certificate] {
  opaque

  header = header_in(pages) else return []
  slots.heap_in(pages, header.size)
}

// The pages have a heap that's in order, with no name twice, and an index that leads to each.
pub spec fn is_queue(pages: [[u8]]) -> Bool {
  opaque

  certificates = certificates_in(pages)
  header_in(pages) is some(header)
    and is_stored(pages, header, certificates)
    and is_ordered(certificates)
    and has_no_repeats(certificates)
}

// Every outcome that a crash could have is such a queue.
pub spec fn has_queue(disk: DiskModel) -> Bool {
  every log in disk.logs { is_queue(recovered(disk.pages, log)) }
}

// The disk has behaved as its model says, so far.
pub spec fn Queue.is_faithful(self) -> Bool { @pager.is_faithful() }

Queue is heap.Source {
  fn read_slot(edit self, position: Size) -> Certificate { slots.get(edit @pager, position) }

  spec fn holds(self, heap: [Certificate]) -> Bool {
    @is_faithful() and slots.hold(@pager.pages, heap)
  }

  spec fn only_read_since(self, earlier: Queue) -> Bool {
    @pager.only_read_since(earlier.pager)
      and @header == earlier.header
      and @certificates == earlier.certificates
  }
}

// The request doesn't fit what's in the folder, so nothing was changed.
pub type Refusal = no_queue | queue_exists | already_queued(Name) | not_queued(Name)

// Makes an empty queue, and its folder if need be.
pub fn create(folder: Path, disk: ProofOnly<DiskModel> = placeholder()) {
  // It never replaces anything.
  claim if succeeds { Pager.commit returned _ }
  claim before Storage.save_log(storage, record) {
    pages = recovered(storage.disk.pages, record)
    if storage.is_faithful {
      disk.may_hold(pages)
        or (disk.may_hold([]) and is_queue(pages) and certificates_in(pages).is_empty())
    }
  }

  io.make_folders(folder)
  var pages = pager.open(folder, disk)
  if pages.page_count > 0 { fail Refusal.queue_exists }
  for _ in 0..layout.page_count(1) { pages.append() }

  var key = [u8(0); 16]
  key.copy_from(Random.bytes(16))
  header = Header { size: 0, index: Index { key, bucket_count: 1 } }
  save(Queue { pager: pages, header, certificates: proof_only([]) })
}

// Looks at the queue, while no other run can change it. Any edits are dropped.
pub fn view<T: Owned, E>(folder: Path, look: fn(edit Queue) -> T fails E) -> T {
  claim never uses Pager.commit

  var queue = open(folder)
  look(edit queue)
}

// Saves all the edits that `work` makes, or none of them if it fails.
pub fn change<T: Owned, E>(
  folder: Path,
  work: fn(edit Queue) -> T fails E,
  disk: ProofOnly<DiskModel> = placeholder(),
) -> T {
  claim if succeeds { Pager.commit returned _ }

  // Whatever the command, and wherever it's cut off, what it leaves is still a queue.
  claim before Storage.save_log(storage, record) {
    if storage.is_faithful and has_queue(disk) { is_queue(recovered(storage.disk.pages, record)) }
  }

  var queue = open(folder, disk)
  outcome = work(edit queue)

  // This is what each command's work has to prove, including any that's added later.
  prove if queue.is_faithful() and has_queue(disk) { queue.is_sound() }
  save(queue)
  outcome
}

// Applies an update, as a change of its own. The claims are the spec's promise about a crash.
//
// Saving a log is the only step that changes what a crash can leave (see Storage). So it's enough
// to say what each log would leave, and that covers any number of crashes during recovery too.
pub fn reschedule(
  folder: Path,
  name: Name,
  update: Update,
  now: Moment,
  disk: ProofOnly<DiskModel> = placeholder(),
) -> Certificate {
  claim before Storage.save_log(storage, record) {
    pages = recovered(storage.disk.pages, record)
    if storage.is_faithful and has_queue(disk) {
      disk.may_hold(pages)
        or (is_queue(pages) and is_rescheduled(certificates_in(pages), disk, name, update, now))
    }
  }

  // It only succeeds once the new values have been committed, which leaves no other outcome.
  claim if succeeds { Pager.commit returned _ }
  claim before Pager.commit(committed) {
    if committed.is_faithful() and has_queue(disk) {
      is_rescheduled(certificates_in(committed.pages), disk, name, update, now)
    }
  }

  // Its answer is the certificate that was queued.
  claim if succeeds {
    last Queue.apply(_, _, _, _) returned updated and result == updated
  }

  change(folder, queue => queue.apply(name, update, now), disk)
}

// This is a queue that the disk may have held, after one more update to this name.
spec fn is_rescheduled(
  certificates: [Certificate],
  disk: DiskModel,
  name: Name,
  update: Update,
  now: Moment,
) -> Bool {
  opaque

  any log in disk.logs {
    before = certificates_in(recovered(disk.pages, log))
    schedule.is_applied(before, certificates, name, update, now)
  }
}

fn open(folder: Path, disk: ProofOnly<DiskModel> = placeholder()) -> Queue {
  claim if succeeds and result.is_faithful() {
    disk.may_hold(result.pager.pages)
      and result.certificates == certificates_in(result.pager.pages)
      and result.is_sound() == is_queue(result.pager.pages)
  }

  claim before Storage.save_log(storage, record) {
    if storage.is_faithful { disk.may_hold(recovered(storage.disk.pages, record)) }
  }

  var pages = pager.open(folder, disk) catch io.Error { reason: :missing, .. } {
    fail Refusal.no_queue
  }

  if pages.page_count == 0 { fail Refusal.no_queue }
  header = pages.read(header_page, contents => Header.decode(contents))
    else fail Damaged { problem: "the header isn't one that this program wrote" }
  if pages.page_count != layout.page_count(header.index.bucket_count) {
    fail Damaged { problem: "the page file isn't the size that its header gives" }
  }

  spec certificates = slots.heap_in(pages.pages, header.size)
  Queue { pager: pages, header, certificates: proof_only(certificates) }
}

fn save(take queue: Queue) {
  claim if succeeds { Pager.commit returned _ }
  claim before Pager.commit(committed) {
    if committed.is_faithful() {
      queue.is_faithful()
        and if queue.is_sound() { certificates_in(committed.pages) == queue.certificates }
    }
  }

  claim before Storage.save_log(storage, record) {
    pages = recovered(storage.disk.pages, record)
    if storage.is_faithful {
      queue.is_faithful()
        and if queue.is_sound() {
          is_queue(pages) and certificates_in(pages) == queue.certificates
        }
    }
  }

  spec earlier = queue.pager.pages
  queue.pager.write_header(queue.header.encode())
  proof {
    slots.still_hold(queue.pager.pages, earlier, queue.certificates)
    index.still_leads(queue.header.index, queue.pager.pages, earlier)
    if queue.is_faithful() and (old queue).is_sound() {
      prove queue.pager.pages[header_page] == queue.header.encode()
      prove certificates_in(queue.pager.pages) == queue.certificates
      prove is_queue(queue.pager.pages)
    }
  }

  (take queue.pager).commit()
}

// Returns the certificate that's due soonest, and leaves it queued.
pub fn Queue.next(edit self) -> Certificate? {
  claim @certificates == old @certificates
  claim if succeeds and @is_faithful() and (old self).is_sound() {
    if result is some(first) {
      @certificates.has(first) and every other in @certificates { not other.comes_before(first) }
    } else {
      @certificates.is_empty()
    }
  }

  heap.top(@header.size, edit self)
}

// Returns the certificates whose deadlines are at or before a time, soonest first.
pub fn Queue.due(edit self, by: Moment) -> List<Certificate> {
  heap.due(@header.size, by, edit self)
}

pub fn Queue.list(edit self) -> List<Certificate> {
  claim @certificates == old @certificates
  claim if succeeds and @is_faithful() and (old self).is_sound() {
    is_permutation(result, @certificates)
      and every at in 1..result.size { not result[at].comes_before(result[at - 1]) }
  }

  var all = @read_all()
  all.sort_with((a, b) => a.comes_before(b))
  all
}

// Returns the certificates that expire at or before a time, earliest expiry first.
pub fn Queue.expiring(edit self, by: Moment) -> List<Certificate> {
  claim @certificates == old @certificates
  claim if succeeds and @is_faithful() and (old self).is_sound() {
    is_permutation(result, @certificates.filter(queued => queued.expires_by(by)))
      and every at in 1..result.size { not result[at].expires_before(result[at - 1]) }
  }

  var found = @read_all()
  found.retain(queued => queued.expires_by(by))
  found.sort_with((a, b) => a.expires_before(b))
  found
}

// This has to read most of the file anyway, so it makes sure that no page is out of date.
fn Queue.read_all(edit self) -> List<Certificate> {
  claim @only_read_since(old self)
  claim if succeeds and @is_faithful() and @is_stored() { result == @certificates }

  @pager.check()
  var all = List<Certificate>()
  for position in 0..@header.size { all.push(slots.get(edit @pager, position)) }

  all
}

pub fn Queue.get(edit self, name: Name) -> Certificate {
  claim if succeeds and @is_faithful() and (old self).is_sound() {
    result.name == name and (old @certificates).has(result)
  }

  claim if fails :not_queued(_) and @is_faithful() and (old self).is_sound() {
    times_queued(old @certificates, name) == 0
  }

  @locate(name).1
}

pub fn Queue.add(
  edit self,
  name: Name,
  deadline: Moment,
  expiry: Moment?,
  now: Moment,
) -> Certificate {
  claim if @is_faithful() { (old self).is_faithful() }
  claim if succeeds { result == Certificate { name, deadline, retries: 0, expiry } }
  claim if succeeds { is_in_time(result, now) }
  claim if succeeds and @is_faithful() and (old self).is_sound() {
    @is_sound() and is_permutation(@certificates, old @certificates + [result])
  }

  claim if fails :already_queued(_) and @is_faithful() and (old self).is_sound() {
    times_queued(old @certificates, name) > 0
  }

  if @find(name) is not none { fail Refusal.already_queued(name) }
  added = Certificate { name, deadline, expiry }
  schedule.check_deadline(added, now)
  moves = heap.insert(@header.size, added, edit self)
  @push(added)
  @make_moves(moves)
  proof certificate.adding_repeats_nothing(old @certificates, @certificates, added)
  added
}

pub fn Queue.add_all(edit self, entries: [Entry], now: Moment) {
  claim if @is_faithful() { (old self).is_faithful() }
  claim if succeeds {
    every added in newly_queued(entries) { is_in_time(added, now) }
  }

  claim if succeeds and @is_faithful() and (old self).is_sound() {
    @is_sound() and is_permutation(@certificates, old @certificates + newly_queued(entries))
  }

  for done, entry in entries {
    invariant if @is_faithful() { (old self).is_faithful() }
    invariant if @is_faithful() and (old self).is_sound() {
      @is_sound()
        and is_permutation(@certificates, old @certificates + newly_queued(entries[..done]))
    }

    _ = @add(entry.name, entry.deadline, entry.expiry, now)
  }
}

spec fn newly_queued(entries: [Entry]) -> [Certificate] {
  entries.map(entry => Certificate {
    name: entry.name,
    deadline: entry.deadline,
    expiry: entry.expiry,
  })
}

pub fn Queue.remove(edit self, name: Name) -> Certificate {
  claim if @is_faithful() { (old self).is_faithful() }
  claim if succeeds { result.name == name }
  claim if succeeds and @is_faithful() and (old self).is_sound() {
    @is_sound() and is_permutation(@certificates + [result], old @certificates)
  }

  claim if fails :not_queued(_) and @is_faithful() and (old self).is_sound() {
    times_queued(old @certificates, name) == 0
  }

  (position, removed) = @locate(name)
  moves = heap.remove(@header.size, position, edit self)
  @pop()
  @make_moves(moves)
  proof certificate.removing_repeats_nothing(old @certificates, @certificates, position)
  removed
}

// Applies an update, and moves the certificate to its new deadline.
pub fn Queue.apply(edit self, name: Name, update: Update, now: Moment) -> Certificate {
  claim if @is_faithful() { (old self).is_faithful() }
  claim if succeeds { result.name == name }

  // It can only be left due after an expiry that's ahead if nothing about it has changed.
  claim if succeeds and not is_in_time(result, now) {
    update is :set_expiry(_) and last Queue.locate returned found and result == found.1
  }

  claim if succeeds and update is :retry_at(deadline) { result.deadline == deadline }
  claim before heap.update(_, at, changed, _) {
    last Queue.locate returned found and at == found.0 and is_outcome(found.1, changed, update, now)
  }

  claim if succeeds and @is_faithful() and (old self).is_sound() {
    @is_sound() and any position, was in old @certificates {
      was.name == name
        and is_outcome(was, result, update, now)
        and is_permutation(@certificates, (old @certificates).with_item_at(position, result))
    }
  }

  claim if succeeds and @is_faithful() and (old self).is_sound() {
    schedule.is_applied(old @certificates, @certificates, name, update, now)
  }

  claim if fails :not_queued(_) and @is_faithful() and (old self).is_sound() {
    times_queued(old @certificates, name) == 0
  }

  (position, current) = @locate(name)
  updated = schedule.apply(current, update, now)
  moves = heap.update(@header.size, position, updated, edit self)
  @make_moves(moves)
  proof certificate.replacing_repeats_nothing(old @certificates, @certificates, position, updated)
  proof schedule.replacing_applies(old @certificates, @certificates, position, updated, update, now)
  updated
}

// Reads every page, and fails unless the heap is in order and the index agrees with it.
pub fn Queue.check(edit self) {
  @pager.check()
  for position in 0..@header.size {
    certificate = slots.get(edit @pager, position)
    if position > 0 and certificate.comes_before(slots.get(edit @pager, heap.parent(position))) {
      fail Damaged { problem: "{certificate.name} is out of order" }
    }

    // A name that's queued twice is found at only one of its positions.
    if @find(certificate.name)?.0 != position {
      fail Damaged { problem: "the index doesn't lead to {certificate.name}" }
    }
  }

  if @header.index.size(edit @pager) != @header.size {
    fail Damaged { problem: "the index has more links than the heap has certificates" }
  }
}

fn Queue.locate(edit self, name: Name) -> (Size, Certificate) {
  claim if fails :not_queued(_) and @is_faithful() and (old self).is_sound() {
    times_queued(old @certificates, name) == 0
  }

  @find(name) else fail Refusal.not_queued(name)
}

fn Queue.find(edit self, name: Name) -> (Size, Certificate)? {
  claim @only_read_since(old self)
  claim if succeeds and result is none and @is_faithful() and @is_stored() {
    times_queued(@certificates, name) == 0
  }

  claim if succeeds and result is some((position, found)) {
    position < @header.size
      and found.name == name
      and if @is_faithful() and @is_stored() { @certificates[position] == found }
  }

  candidates = @header.index.candidates(edit @pager, name)
  for done, position in candidates {
    invariant if @is_faithful() and @is_stored() {
      every tried in candidates[..done] {
        tried < @header.size and @certificates[tried].name != name
      }
    }

    if position >= @header.size {
      fail Damaged { problem: "the index points outside the heap" }
    }

    candidate = slots.get(edit @pager, position)
    if candidate.name == name { return (position, candidate) }
  }

  none
}

// Only `push`, `pop` and `make_moves` write to the heap. Each leaves the index with exactly one
// link for each position, under the name that's there.
fn Queue.push(edit self, added: Certificate) {
  require @header.size < slots.max_positions
  claim if @is_faithful() { (old self).is_faithful() }
  claim if succeeds { @certificates == old @certificates + [added] }
  claim if succeeds and @is_faithful() and (old self).is_stored() { @is_stored() }

  if not layout.has_room(@header.index.bucket_count, @header.size) { @grow() }
  spec grown = @pager.pages
  slots.put(edit @pager, @header.size, added)
  proof index.still_leads(@header.index, @pager.pages, grown)
  @certificates = proof_only(@certificates + [added])
  spec earlier = @pager.pages
  @header.index.link(edit @pager, added.name, @header.size)
  proof slots.still_hold(@pager.pages, earlier, @certificates)
  @header.size += 1
}

fn Queue.grow(edit self) {
  claim if @is_faithful() { (old self).is_faithful() }
  claim @certificates == old @certificates
  claim if succeeds and @is_faithful() and (old self).is_stored() { @is_stored() }

  for _ in 0..layout.pages_per_group {
    invariant @is_faithful() == (old self).is_faithful()
    invariant if @is_faithful() { (old @pager.pages).is_prefix_of(@pager.pages) }

    @pager.append()
  }

  proof index.still_leads(@header.index, @pager.pages, old @pager.pages)
  @header.index.add_bucket(edit @pager)
  proof slots.still_hold(@pager.pages, old @pager.pages, @certificates)
}

fn Queue.pop(edit self) {
  claim if @is_faithful() { (old self).is_faithful() }
  claim if succeeds and @is_faithful() and (old self).is_stored() {
    @is_stored()
      and @certificates == (old @certificates)[..@header.size]
      and @header.size == old @header.size - 1
  }

  @header.size -= 1
  last = slots.get(edit @pager, @header.size)
  @header.index.unlink(edit @pager, last.name, @header.size)
  proof slots.still_hold(@pager.pages, old @pager.pages, @certificates)
  spec unlinked = @pager.pages
  slots.clear(edit @pager, @header.size)
  proof index.still_leads(@header.index, @pager.pages, unlinked)
  @certificates = proof_only(@certificates.first_items(@header.size))
}

fn Queue.make_moves(edit self, moves: [Move]) {
  claim if @is_faithful() { (old self).is_faithful() }
  claim if succeeds { @certificates == after_moves(old @certificates, moves) }
  claim if succeeds and @is_faithful() and (old self).is_stored() { @is_stored() }

  for done, move in moves {
    invariant @certificates == after_moves(old @certificates, moves[..done])
    invariant if @is_faithful() and (old self).is_stored() { @is_stored() }

    replaced = slots.get(edit @pager, move.position)
    spec before_move = @pager.pages
    slots.put(edit @pager, move.position, move.certificate)
    proof index.still_leads(@header.index, @pager.pages, before_move)
    @certificates = proof_only(after_moves(old @certificates, moves[..done + 1]))
    spec earlier = @pager.pages
    if replaced.name != move.certificate.name {
      @header.index.unlink(edit @pager, replaced.name, move.position)
      @header.index.link(edit @pager, move.certificate.name, move.position)
    }

    proof slots.still_hold(@pager.pages, earlier, @certificates)
  }
}
