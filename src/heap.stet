// The priority heap, apart from where it's stored. Its positions count from 0, which is the top.
//
// Each function reads the few positions that it needs through `read`. One that changes the heap
// writes nothing itself, and returns the moves for its caller to make.
import ./certificate { Certificate }

// The number of children that a position has. One page holds them all, so each level of the heap
// costs one page.
pub const fanout = 15

// Says to store a certificate at a position, in place of what's there.
pub data Move { position: Size, certificate: Certificate }

// Returns the moves that add a certificate to a heap of `size`, which then has one more position.
pub fn insert<E>(
  size: Size,
  added: Certificate,
  read: fn(Size) -> Certificate fails E,
) -> List<Move> {
  rise(size, added, read)
}

// Returns the moves that put `changed` in place of the certificate at a position.
pub fn update<E>(
  size: Size,
  position: Size,
  changed: Certificate,
  read: fn(Size) -> Certificate fails E,
) -> List<Move> {
  require position < size

  if position > 0 and changed.comes_before(fetch(parent(position), read)) {
    rise(position, changed, read)
  } else {
    sink(size, position, changed, read)
  }
}

// Returns the moves that remove the certificate at a position. The heap loses its last position.
pub fn remove<E>(size: Size, position: Size, read: fn(Size) -> Certificate fails E) -> List<Move> {
  require position < size

  last = size - 1
  if position == last { [] } else { update(last, position, fetch(last, read), read) }
}

// Returns the certificate that comes before all the others.
pub fn top<E>(size: Size, read: fn(Size) -> Certificate fails E) -> Certificate? {
  if size == 0 { none } else { fetch(0, read) }
}

// Returns the certificates that are due by a time, in order. It reads only those and their
// children.
pub fn due<E>(size: Size, by: Moment, read: fn(Size) -> Certificate fails E) -> List<Certificate> {
  var found = List<Certificate>(), waiting: List<Size> = if size > 0 { [0] } else { [] }
  while waiting.pop() is some(position) {
    certificate = fetch(position, read)
    if certificate.deadline > by { continue }
    found.push(certificate)
    first = position * fanout + 1
    for child in first..min(first + fanout, size) { waiting.push(child) }
  }

  found.sort_with((a, b) => a.comes_before(b))
  found
}

pub fn parent(position: Size) -> Size {
  require position > 0

  (position - 1) / fanout
}

// Moves parents down into the hole, until it's where the certificate belongs.
fn rise<E>(
  start: Size,
  certificate: Certificate,
  read: fn(Size) -> Certificate fails E,
) -> List<Move> {
  var moves = List<Move>(), hole = start
  while hole > 0 {
    above = fetch(parent(hole), read)
    if not certificate.comes_before(above) { break }
    moves.push(Move { position: hole, certificate: above })
    hole = parent(hole)
  }

  moves.push(Move { position: hole, certificate })
  moves
}

// Moves children up into the hole, until it's where the certificate belongs.
fn sink<E>(
  size: Size,
  start: Size,
  certificate: Certificate,
  read: fn(Size) -> Certificate fails E,
) -> List<Move> {
  var moves = List<Move>(), hole = start
  while hole * fanout + 1 < size {
    (child, below) = soonest_child(size, hole, read)
    if not below.comes_before(certificate) { break }
    moves.push(Move { position: hole, certificate: below })
    hole = child
  }

  moves.push(Move { position: hole, certificate })
  moves
}

fn soonest_child<E>(
  size: Size,
  position: Size,
  read: fn(Size) -> Certificate fails E,
) -> (Size, Certificate) {
  require position * fanout + 1 < size

  first = position * fanout + 1
  var best: Size = first, soonest = fetch(first, read)
  for child in first + 1..min(first + fanout, size) {
    certificate = fetch(child, read)
    if certificate.comes_before(soonest) { (best, soonest) = (child, certificate) }
  }

  (best, soonest)
}

// Every read goes through here, so that claims can refer to it.
fn fetch<E>(position: Size, read: fn(Size) -> Certificate fails E) -> Certificate { read(position) }
