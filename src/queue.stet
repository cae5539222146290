// The storage engine: a queue of certificates in a folder. It keeps the heap and the index in step.
import bytes { Bytes }
import io
import ./certificate { Certificate, Name }
import ./heap { Move }
import ./index { Index }
import ./layout
import ./page { Damaged }
import ./pager { Pager }
import ./slots

const magic = "renewal heap v1\n"

data Header { size: Size, index: Index }

Header is Bytes { is_saved = true }

pub type Queue { pager: Pager, header: Header }

// The request doesn't fit what's in the folder, so nothing was changed.
pub type Refusal = no_queue | queue_exists | already_queued(Name) | not_queued(Name)

// Makes an empty queue, and its folder if need be.
pub fn create(folder: Path) {
  io.make_folders(folder)
  var pages = pager.open(folder)
  if pages.page_count > 0 { fail Refusal.queue_exists }
  for _ in 0..layout.page_count(1) { pages.append() }

  var key = [u8(0); 16]
  key.copy_from(Random.bytes(16))
  save(Queue { pager: pages, header: Header { size: 0, index: Index { key, bucket_count: 1 } } })
}

// Looks at the queue, while no other run can change it. Any edits are dropped.
pub fn view<T: Owned, E>(folder: Path, look: fn(edit Queue) -> T fails E) -> T {
  var queue = open(folder)
  look(edit queue)
}

// Saves all the edits that `work` makes, or none of them if it fails.
pub fn change<T: Owned, E>(folder: Path, work: fn(edit Queue) -> T fails E) -> T {
  claim if succeeds { Pager.commit returned _ }

  var queue = open(folder)
  outcome = work(edit queue)
  save(queue)
  outcome
}

fn open(folder: Path) -> Queue {
  var pages = pager.open(folder) catch io.Error { reason: :missing, .. } { fail Refusal.no_queue }
  if pages.page_count == 0 { fail Refusal.no_queue }
  header = pages.read(layout.header_page, contents => decode_header(contents))
    else fail Damaged { problem: "the header isn't one that this program wrote" }
  if pages.page_count != layout.page_count(header.index.bucket_count) {
    fail Damaged { problem: "the page file isn't the size that its header gives" }
  }

  Queue { pager: pages, header }
}

fn decode_header(contents: [u8]) -> Header? {
  var at = 0
  bytes.try_decode_at<Header>(try contents.strip_prefix(magic), edit at)
}

fn save(take queue: Queue) {
  var body = concat([magic, bytes.encode(queue.header)])
  body.grow_to(page.body_size, 0)
  queue.pager.write(layout.header_page, 0, body)
  (take queue.pager).commit()
}

// Returns the certificate that's due soonest, and leaves it queued.
pub fn Queue.next(edit self) -> Certificate? {
  heap.top(@header.size, at => slots.get(edit @pager, at))
}

// Returns the certificates whose deadlines are at or before a time, soonest first.
pub fn Queue.due(edit self, by: Moment) -> List<Certificate> {
  heap.due(@header.size, by, at => slots.get(edit @pager, at))
}

// This has to read most of the file anyway, so it makes sure that no page is out of date.
pub fn Queue.list(edit self) -> List<Certificate> {
  @pager.check()
  var all = List<Certificate>()
  for position in 0..@header.size { all.push(slots.get(edit @pager, position)) }
  all.sort_with((a, b) => a.comes_before(b))
  all
}

pub fn Queue.get(edit self, name: Name) -> Certificate { @locate(name).1 }

pub fn Queue.add(edit self, name: Name, deadline: Moment) -> Certificate {
  if @find(name) is not none { fail Refusal.already_queued(name) }
  added = Certificate { name, deadline }
  moves = heap.insert(@header.size, added, at => slots.get(edit @pager, at))
  @push(added)
  @make(moves)
  added
}

pub fn Queue.remove(edit self, name: Name) -> Certificate {
  (position, removed) = @locate(name)
  moves = heap.remove(@header.size, position, at => slots.get(edit @pager, at))
  @pop()
  @make(moves)
  removed
}

// Records a failed attempt, and gives the certificate its new deadline.
pub fn Queue.retry(edit self, name: Name, deadline: Moment) -> Certificate {
  claim if succeeds { result.name == name and result.deadline == deadline }
  claim before heap.update(_, at, changed, _) {
    last Queue.locate returned found and at == found.0 and changed == found.1.retried(deadline)
  }

  (position, current) = @locate(name)
  retried = current.retried(deadline)
  moves = heap.update(@header.size, position, retried, at => slots.get(edit @pager, at))
  @make(moves)
  retried
}

// Reads every page, and fails unless the heap is in order and the index agrees with it.
pub fn Queue.check(edit self) {
  @pager.check()
  for position in 0..@header.size {
    certificate = slots.get(edit @pager, position)
    if position > 0 and certificate.comes_before(slots.get(edit @pager, heap.parent(position))) {
      fail Damaged { problem: "{certificate.name} is out of order" }
    }

    // A name that's queued twice is found at only one of its positions.
    if @find(certificate.name)?.0 != position {
      fail Damaged { problem: "the index doesn't lead to {certificate.name}" }
    }
  }

  if @header.index.size(edit @pager) != @header.size {
    fail Damaged { problem: "the index has more links than the heap has certificates" }
  }
}

fn Queue.locate(edit self, name: Name) -> (Size, Certificate) {
  @find(name) else fail Refusal.not_queued(name)
}

fn Queue.find(edit self, name: Name) -> (Size, Certificate)? {
  for position in @header.index.candidates(edit @pager, name) {
    if position >= @header.size {
      fail Damaged { problem: "the index points outside the heap" }
    }

    candidate = slots.get(edit @pager, position)
    if candidate.name == name { return (position, candidate) }
  }

  none
}

// Only `push`, `pop` and `make` write to the heap. Each leaves the index with exactly one link for
// each position, under the name that's there.
fn Queue.push(edit self, added: Certificate) {
  if not layout.has_room(@header.index.bucket_count, @header.size) {
    for _ in 0..layout.pages_per_group { @pager.append() }
    @header.index.add_bucket(edit @pager)
  }

  slots.put(edit @pager, @header.size, added)
  @header.index.link(edit @pager, added.name, @header.size)
  @header.size += 1
}

fn Queue.pop(edit self) {
  @header.size -= 1
  last = slots.get(edit @pager, @header.size)
  @header.index.unlink(edit @pager, last.name, @header.size)
  slots.clear(edit @pager, @header.size)
}

fn Queue.make(edit self, moves: [Move]) {
  for move in moves {
    replaced = slots.get(edit @pager, move.position)
    slots.put(edit @pager, move.position, move.certificate)
    if replaced.name != move.certificate.name {
      @header.index.unlink(edit @pager, replaced.name, move.position)
      @header.index.link(edit @pager, move.certificate.name, move.position)
    }
  }
}
