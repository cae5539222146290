// What each command does with a queue that's open. It's for `view` or `change` to open it.
part of queue

// Returns the certificate that's due soonest, and leaves it queued.
pub fn Queue.next(edit self) -> Certificate? {
  claim @certificates == old @certificates
  claim if succeeds and @is_faithful() and (old self).is_sound() {
    if result is some(first) {
      @certificates.has(first) and every other in @certificates { not other.comes_before(first) }
    } else {
      @certificates.is_empty()
    }
  }

  heap.top(@header.size, edit self)
}

// Returns the certificates whose deadlines are at or before a time, soonest first.
pub fn Queue.due(edit self, by: Moment) -> List<Certificate> {
  heap.due(@header.size, by, edit self)
}

pub fn Queue.list(edit self) -> List<Certificate> {
  claim @certificates == old @certificates
  claim if succeeds and @is_faithful() and (old self).is_sound() {
    is_permutation(result, @certificates)
      and every at in 1..result.size { not result[at].comes_before(result[at - 1]) }
  }

  var all = @read_all()
  all.sort_with((a, b) => a.comes_before(b))
  all
}

// Returns the certificates that expire at or before a time, earliest expiry first.
pub fn Queue.expiring(edit self, by: Moment) -> List<Certificate> {
  claim @certificates == old @certificates
  claim if succeeds and @is_faithful() and (old self).is_sound() {
    is_permutation(result, @certificates.filter(queued => queued.expires_by(by)))
      and every at in 1..result.size { not result[at].expires_before(result[at - 1]) }
  }

  var found = @read_all()
  found.retain(queued => queued.expires_by(by))
  found.sort_with((a, b) => a.expires_before(b))
  found
}

// This has to read most of the file anyway, so it makes sure that no page is out of date.
fn Queue.read_all(edit self) -> List<Certificate> {
  claim @only_read_since(old self)
  claim if succeeds and @is_faithful() and @is_stored() { result == @certificates }

  @pager.check()
  var all = List<Certificate>()
  for position in 0..@header.size { all.push(slots.get(edit @pager, position)) }

  all
}

pub fn Queue.get(edit self, name: Name) -> Certificate {
  claim if succeeds and @is_faithful() and (old self).is_sound() {
    result.name == name and (old @certificates).has(result)
  }

  claim if fails :not_queued(_) and @is_faithful() and (old self).is_sound() {
    times_queued(old @certificates, name) == 0
  }

  @locate(name).1
}

pub fn Queue.add(edit self, added: NewCertificate, now: Moment) -> Certificate {
  claim if @is_faithful() { (old self).is_faithful() }
  claim if succeeds { result == added and result.retries == 0 }
  claim if succeeds { is_in_time(result, now) }
  claim if succeeds and @is_faithful() and (old self).is_sound() {
    @is_sound() and is_permutation(@certificates, old @certificates + [result])
  }

  claim if fails :already_queued(_) and @is_faithful() and (old self).is_sound() {
    times_queued(old @certificates, added.name) > 0
  }

  if @find(added.name) is not none { fail Refusal.already_queued(added.name) }
  schedule.check_deadline(added, now)
  moves = heap.insert(@header.size, added, edit self)
  @push(added)
  @make_moves(moves)
  proof certificate.adding_repeats_nothing(old @certificates, @certificates, added)
  added
}

pub fn Queue.add_all(edit self, all_added: [NewCertificate], now: Moment) {
  claim if @is_faithful() { (old self).is_faithful() }
  claim if succeeds {
    every added in all_added { added.retries == 0 and is_in_time(added, now) }
  }

  claim if succeeds and @is_faithful() and (old self).is_sound() {
    @is_sound() and is_permutation(@certificates, old @certificates + all_added)
  }

  for done, added in all_added {
    invariant if @is_faithful() { (old self).is_faithful() }
    invariant if @is_faithful() and (old self).is_sound() {
      @is_sound() and is_permutation(@certificates, old @certificates + all_added[..done])
    }

    _ = @add(added, now)
  }
}

pub fn Queue.remove(edit self, name: Name) -> Certificate {
  claim if @is_faithful() { (old self).is_faithful() }
  claim if succeeds { result.name == name }
  claim if succeeds and @is_faithful() and (old self).is_sound() {
    @is_sound() and is_permutation(@certificates + [result], old @certificates)
  }

  claim if fails :not_queued(_) and @is_faithful() and (old self).is_sound() {
    times_queued(old @certificates, name) == 0
  }

  (position, removed) = @locate(name)
  moves = heap.remove(@header.size, position, edit self)
  @pop()
  @make_moves(moves)
  proof certificate.removing_repeats_nothing(old @certificates, @certificates, position)
  removed
}

// Applies an update, and moves the certificate to its new deadline.
pub fn Queue.apply(edit self, name: Name, update: Update, now: Moment) -> Certificate {
  claim if @is_faithful() { (old self).is_faithful() }
  claim if succeeds { result.name == name }

  // It can only be left due after an expiry that's ahead if nothing about it has changed.
  claim if succeeds and not is_in_time(result, now) {
    update is :set_expiry(_) and last Queue.locate returned found and result == found.1
  }

  claim if succeeds and update is :retry_at(deadline) { result.deadline == deadline }
  claim before heap.update(_, at, changed, _) {
    last Queue.locate returned found and at == found.0 and is_outcome(found.1, changed, update, now)
  }

  claim if succeeds and @is_faithful() and (old self).is_sound() {
    @is_sound() and any position, was in old @certificates {
      was.name == name
        and is_outcome(was, result, update, now)
        and is_permutation(@certificates, (old @certificates).with_item_at(position, result))
    }
  }

  claim if succeeds and @is_faithful() and (old self).is_sound() {
    schedule.is_applied(old @certificates, @certificates, name, update, now)
  }

  claim if fails :not_queued(_) and @is_faithful() and (old self).is_sound() {
    times_queued(old @certificates, name) == 0
  }

  (position, current) = @locate(name)
  updated = schedule.apply(current, update, now)
  moves = heap.update(@header.size, position, updated, edit self)
  @make_moves(moves)
  proof certificate.replacing_repeats_nothing(old @certificates, @certificates, position, updated)
  proof schedule.replacing_applies(old @certificates, @certificates, position, updated, update, now)
  updated
}

// Reads every page, and fails unless the heap is in order and the index agrees with it.
pub fn Queue.check(edit self) {
  @pager.check()
  for position in 0..@header.size {
    certificate = slots.get(edit @pager, position)
    if position > 0 and certificate.comes_before(slots.get(edit @pager, heap.parent(position))) {
      fail Damaged { problem: "{certificate.name} is out of order" }
    }

    // A name that's queued twice is found at only one of its positions.
    if @find(certificate.name)?.0 != position {
      fail Damaged { problem: "the index doesn't lead to {certificate.name}" }
    }
  }

  if @header.index.size(edit @pager) != @header.size {
    fail Damaged { problem: "the index has more links than the heap has certificates" }
  }
}

fn Queue.locate(edit self, name: Name) -> (Size, Certificate) {
  claim if fails :not_queued(_) and @is_faithful() and (old self).is_sound() {
    times_queued(old @certificates, name) == 0
  }

  @find(name) else fail Refusal.not_queued(name)
}

fn Queue.find(edit self, name: Name) -> (Size, Certificate)? {
  claim @only_read_since(old self)
  claim if succeeds and result is none and @is_faithful() and @is_stored() {
    times_queued(@certificates, name) == 0
  }

  claim if succeeds and result is some((position, found)) {
    position < @header.size
      and found.name == name
      and if @is_faithful() and @is_stored() { @certificates[position] == found }
  }

  candidates = @header.index.candidates(edit @pager, name)
  for done, position in candidates {
    invariant if @is_faithful() and @is_stored() {
      every tried in candidates[..done] {
        tried < @header.size and @certificates[tried].name != name
      }
    }

    if position >= @header.size {
      fail Damaged { problem: "the index points outside the heap" }
    }

    candidate = slots.get(edit @pager, position)
    if candidate.name == name { return (position, candidate) }
  }

  none
}
