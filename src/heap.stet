// The priority heap, apart from where it's stored. Its positions count from 0, which is the top.
//
// Each function reads the few positions that it needs from a Source. One that changes the heap
// writes nothing itself, and returns the moves for its caller to make. The claims are about any
// heap that the source holds.
import io
import ./certificate { Certificate }
import ./page { Damaged }

// The number of children that a position has. One page holds them all, so each level of the heap
// costs one page.
pub const fanout = 15

// Says to store a certificate at a position, in place of what's there.
pub data Move { position: Size, certificate: Certificate }

// Where the heap is stored.
pub trait Source {
  read_slot(edit self, position: Size) -> Certificate fails Damaged | io.Error
    claim @only_read_since(old self)
    claim every heap: List<Certificate> {
      if succeeds and @holds(heap) and position < heap.size { heap[position] == result }
    }

  // It has these certificates at its first positions, and has read them truly so far.
  spec holds(self, heap: [Certificate]) -> Bool
  spec only_read_since(self, earlier: Self) -> Bool
}

// No certificate comes before its parent.
pub spec fn is_ordered(heap: [Certificate]) -> Bool {
  every child in 1..heap.size { not heap[child].comes_before(heap[(child - 1) / fanout]) }
}

pub spec fn after_moves(heap: [Certificate], moves: [Move]) -> [Certificate] {
  claim result.size == heap.size

  move = moves.last() else return heap
  earlier = after_moves(heap, moves[..moves.size - 1])
  if move.position < heap.size {
    earlier.with_item_at(move.position, move.certificate)
  } else {
    earlier
  }
}

// The moves leave the heap in order, with exactly the certificates that are wanted.
pub spec fn arranges(moves: [Move], heap: [Certificate], wanted: [Certificate]) -> Bool {
  (every move in moves { move.position < heap.size })
    and is_ordered(after_moves(heap, moves))
    and is_permutation(after_moves(heap, moves), wanted)
}

// Returns the moves that add a certificate to a heap of `size`, which then has one more position.
pub fn insert<S: Source>(size: Size, added: Certificate, edit source: S) -> List<Move> {
  claim source.only_read_since(old source)
  claim every grown: List<Certificate> {
    if succeeds
        and grown.size == size + 1
        and source.holds(grown[..size])
        and is_ordered(grown[..size]) {
      arranges(result, grown, grown[..size] + [added])
    }
  }

  rise(size, added, edit source)
}

// Returns the moves that put `changed` in place of the certificate at a position.
pub fn update<S: Source>(
  size: Size,
  position: Size,
  changed: Certificate,
  edit source: S,
) -> List<Move> {
  require position < size
  claim source.only_read_since(old source)
  claim every heap: List<Certificate> {
    if succeeds and heap.size == size and source.holds(heap) and is_ordered(heap) {
      arranges(result, heap, heap.with_item_at(position, changed))
    }
  }

  if position > 0 and changed.comes_before(source.read_slot(parent(position))) {
    rise(position, changed, edit source)
  } else {
    sink(size, position, changed, edit source)
  }
}

// Returns the moves that remove the certificate at a position. The heap loses its last position.
pub fn remove<S: Source>(size: Size, position: Size, edit source: S) -> List<Move> {
  require position < size
  claim source.only_read_since(old source)
  claim every heap: List<Certificate> {
    if succeeds and heap.size == size and source.holds(heap) and is_ordered(heap) {
      arranges(result, heap[..size - 1], heap.without(position))
    }
  }

  last = size - 1
  if position == last { [] } else { update(last, position, source.read_slot(last), edit source) }
}

// Returns the certificate that comes before all the others.
pub fn top<S: Source>(size: Size, edit source: S) -> Certificate? {
  claim if succeeds { (result is none) == (size == 0) }
  claim source.only_read_since(old source)
  claim every heap: List<Certificate> {
    if succeeds
        and result is some(first)
        and heap.size == size
        and source.holds(heap)
        and is_ordered(heap) {
      heap.has(first) and every other in heap { not other.comes_before(first) }
    }
  } by {
    top_is_first(heap)
  }

  if size == 0 { none } else { source.read_slot(0) }
}

// Returns the certificates that are due by a time, in order. It reads only those and their
// children.
pub fn due<S: Source>(size: Size, by: Moment, edit source: S) -> List<Certificate> {
  var found = List<Certificate>(), waiting: List<Size> = if size > 0 { [0] } else { [] }
  while waiting.pop() is some(position) {
    certificate = source.read_slot(position)
    if certificate.deadline > by { continue }
    found.push(certificate)
    first = position * fanout + 1
    for child in first..min(first + fanout, size) { waiting.push(child) }
  }

  found.sort_with((a, b) => a.comes_before(b))
  found
}

pub fn parent(position: Size) -> Size {
  require position > 0

  (position - 1) / fanout
}

// Moves parents down into the hole, until it's where the certificate belongs.
fn rise<S: Source>(start: Size, certificate: Certificate, edit source: S) -> List<Move> {
  claim source.only_read_since(old source)
  claim every heap: List<Certificate> {
    if succeeds
        and start < heap.size
        and source.holds(heap[..start])
        and is_ordered_around(heap, start)
        and fits_above_children(heap, start, certificate) {
      arranges(result, heap, heap.with_item_at(start, certificate))
    }
  }

  var moves = List<Move>(), hole = start
  while hole > 0 {
    invariant hole <= start and every move in moves { move.position <= start }
    invariant source.only_read_since(old source)
    invariant every heap: List<Certificate> {
      if start < heap.size
          and source.holds(heap[..start])
          and is_ordered_around(heap, start)
          and fits_above_children(heap, start, certificate) {
        is_ordered_around(after_moves(heap, moves), hole)
          and fits_above_children(after_moves(heap, moves), hole, certificate)
          and is_permutation(
            after_moves(heap, moves).with_item_at(hole, certificate),
            heap.with_item_at(start, certificate),
          )
          and every at in 0..hole { after_moves(heap, moves)[at] == heap[at] }
      }
    }

    above = source.read_slot(parent(hole))
    if not certificate.comes_before(above) { break }
    moves.push(Move { position: hole, certificate: above })
    hole = parent(hole)
  }

  moves.push(Move { position: hole, certificate })
  moves
}

// Moves children up into the hole, until it's where the certificate belongs.
fn sink<S: Source>(
  size: Size,
  start: Size,
  certificate: Certificate,
  edit source: S,
) -> List<Move> {
  claim source.only_read_since(old source)
  claim every heap: List<Certificate> {
    if succeeds
        and heap.size == size
        and source.holds(heap)
        and is_ordered_around(heap, start)
        and fits_below_parent(heap, start, certificate) {
      arranges(result, heap, heap.with_item_at(start, certificate))
    }
  }

  var moves = List<Move>(), hole = start
  while hole * fanout + 1 < size {
    invariant every move in moves { move.position < size }
    invariant source.only_read_since(old source)
    invariant every heap: List<Certificate> {
      if heap.size == size
          and source.holds(heap)
          and is_ordered_around(heap, start)
          and fits_below_parent(heap, start, certificate) {
        is_ordered_around(after_moves(heap, moves), hole)
          and fits_below_parent(after_moves(heap, moves), hole, certificate)
          and is_permutation(
            after_moves(heap, moves).with_item_at(hole, certificate),
            heap.with_item_at(start, certificate),
          )
          and every at in hole + 1..size { after_moves(heap, moves)[at] == heap[at] }
      }
    }

    (child, below) = soonest_child(size, hole, edit source)
    if not below.comes_before(certificate) { break }
    moves.push(Move { position: hole, certificate: below })
    hole = child
  }

  moves.push(Move { position: hole, certificate })
  moves
}

fn soonest_child<S: Source>(size: Size, position: Size, edit source: S) -> (Size, Certificate) {
  require position * fanout + 1 < size
  claim if succeeds { 0 < result.0 < size and (result.0 - 1) / fanout == position }
  claim source.only_read_since(old source)
  claim every heap: List<Certificate> {
    if succeeds and heap.size == size and source.holds(heap) {
      heap[result.0] == result.1 and fits_above_children(heap, position, result.1)
    }
  }

  first = position * fanout + 1
  var best: Size = first, soonest = source.read_slot(first)
  for child in first + 1..min(first + fanout, size) {
    invariant first <= best < child and best < min(first + fanout, size)
    invariant every heap: List<Certificate> {
      if heap.size == size and source.holds(heap) {
        heap[best] == soonest
          and every at in first..min(child, size) { not heap[at].comes_before(soonest) }
      }
    }

    certificate = source.read_slot(child)
    if certificate.comes_before(soonest) { (best, soonest) = (child, certificate) }
  }

  (best, soonest)
}

// The heap is in order if we ignore what's in the hole, and treat its children as its parent's.
spec fn is_ordered_around(heap: [Certificate], hole: Int) -> Bool {
  0 <= hole < heap.size and every child in 1..heap.size {
    if (child - 1) / fanout == hole {
      hole == 0 or not heap[child].comes_before(heap[(hole - 1) / fanout])
    } else {
      child == hole or not heap[child].comes_before(heap[(child - 1) / fanout])
    }
  }
}

spec fn fits_above_children(heap: [Certificate], hole: Int, certificate: Certificate) -> Bool {
  every child in 1..heap.size {
    (child - 1) / fanout != hole or not heap[child].comes_before(certificate)
  }
}

spec fn fits_below_parent(heap: [Certificate], hole: Int, certificate: Certificate) -> Bool {
  0 <= hole < heap.size and (hole == 0 or not certificate.comes_before(heap[(hole - 1) / fanout]))
}

proof fn top_is_first(heap: [Certificate]) {
  claim every position in 0..heap.size {
    if is_ordered(heap) { not heap[position].comes_before(heap[0]) }
  }
}
