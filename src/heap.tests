import random

type InMemory { slots: List<Certificate> = [] }

InMemory is Source {
  fn read_slot(edit self, position: Size) -> Certificate { @slots[position] }
  spec fn holds(self, heap: [Certificate]) -> Bool { heap.is_prefix_of(@slots) }
  spec fn only_read_since(self, earlier: InMemory) -> Bool { self == earlier }
}

fn make_moves(edit heap: InMemory, moves: [Move]) {
  for move in moves { heap.slots[move.position] = move.certificate }
}

// There are few deadlines, so that many are tied.
fn any_certificate(edit rng: random.Rng, number: Int) -> Certificate {
  Certificate { name: "c{number}", deadline: Moment.from_seconds(rng.below(40)) }
}

fn in_order(certificates: [Certificate]) -> List<Certificate> {
  certificates.sorted_by(each_one => (each_one.deadline.micros(), each_one.name[..]))
}

test "a heap of four levels gives its certificates back in order" {
  var rng = random.new(each(1, 2, 3)), heap = InMemory {}, model = List<Certificate>()
  for number in 0..900 {
    fresh = any_certificate(edit rng, number)
    if number < 300 or number % 3 == 0 {
      moves = insert(heap.slots.size, fresh, edit heap)
      heap.slots.push(fresh)
      make_moves(edit heap, moves)
      model.push(fresh)
      continue
    }

    position = rng.below(heap.slots.size)
    model.retain(kept => kept != heap.slots[position])
    if number % 3 == 1 {
      moves = update(heap.slots.size, position, fresh, edit heap)
      make_moves(edit heap, moves)
      model.push(fresh)
    } else {
      moves = remove(heap.slots.size, position, edit heap)
      _ = heap.slots.pop()
      make_moves(edit heap, moves)
    }
  }

  for expected in in_order(model) {
    expect top(heap.slots.size, edit heap) == expected
    moves = remove(heap.slots.size, 0, edit heap)
    _ = heap.slots.pop()
    make_moves(edit heap, moves)
  }

  expect top(heap.slots.size, edit heap) is none
}
