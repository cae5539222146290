import random

fn make(edit heap: List<Certificate>, moves: [Move]) {
  for move in moves { heap[move.position] = move.certificate }
}

// There are few deadlines, so that many are tied.
fn any_certificate(edit rng: random.Rng, number: Int) -> Certificate {
  Certificate { name: "c{number}", deadline: Moment.from_seconds(rng.below(40)) }
}

fn in_order(certificates: [Certificate]) -> List<Certificate> {
  certificates.sorted_by(each_one => (each_one.deadline.micros(), each_one.name[..]))
}

test "a heap of four levels gives its certificates back in order" {
  var rng = random.new(each(1, 2, 3)), heap = List<Certificate>(), model = List<Certificate>()
  for number in 0..900 {
    fresh = any_certificate(edit rng, number)
    if number < 300 or number % 3 == 0 {
      moves = insert(heap.size, fresh, at => heap[at])
      heap.push(fresh)
      make(edit heap, moves)
      model.push(fresh)
      continue
    }

    position = rng.below(heap.size)
    model.retain(kept => kept != heap[position])
    if number % 3 == 1 {
      moves = update(heap.size, position, fresh, at => heap[at])
      make(edit heap, moves)
      model.push(fresh)
    } else {
      moves = remove(heap.size, position, at => heap[at])
      _ = heap.pop()
      make(edit heap, moves)
    }
  }

  for expected in in_order(model) {
    expect top(heap.size, at => heap[at]) == expected
    moves = remove(heap.size, 0, at => heap[at])
    _ = heap.pop()
    make(edit heap, moves)
  }

  expect top(heap.size, at => heap[at]) is none
}
