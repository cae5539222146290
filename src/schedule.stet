// The rules for a certificate's deadline, and what each update to it changes. An expiry is
// ahead if it's later than now.
import ./certificate { Certificate, Name, has_no_repeats, times_queued }
import ./times { is_too_distant }

const first_wait = 1h
const longest_wait = 24h
const shortest_wait = 15m

// News of a queued certificate. After a failure, the next deadline is either given or worked out.
pub type Update =
  | retry_at(deadline: Moment)
  | retry
  | renewed(expiry: Moment)
  | set_expiry(expiry: Moment)  // The others are attempts at renewal, and this isn't.

// The request doesn't fit the certificate's expiry, so nothing was changed.
pub type Conflict = deadline_after_expiry(Name) | expiry_not_ahead(Name) | same_expiry(Name)

// The deadline that was worked out is after the year 9999.
pub data TooDistant { name: Name }

// It will be offered before it expires, unless it has expired already.
pub spec fn is_in_time(certificate: Certificate, now: Moment) -> Bool {
  if certificate.expiry is some(expiry) and expiry > now { certificate.deadline <= expiry }
}

pub fn check_deadline(certificate: Certificate, now: Moment) {
  claim succeeds == is_in_time(certificate, now)

  if is_late(certificate, now) { fail Conflict.deadline_after_expiry(certificate.name) }
}

// Its deadline is later than an expiry that's ahead.
fn is_late(certificate: Certificate, now: Moment) -> Bool {
  certificate.expiry is some(expiry) and now < expiry < certificate.deadline
}

// Returns the certificate as it is after the update.
pub fn apply(was: Certificate, update: Update, now: Moment) -> Certificate {
  claim if succeeds { is_outcome(was, result, update, now) }
  claim fails == match update {
    :retry_at(deadline) => not is_in_time(Certificate { ..was, deadline }, now)
    :retry => retry_micros(was, now) >= 253_402_300_800_000_000  // the year 10000
    :renewed(expiry) => expiry <= now or was.expiry == expiry
    :set_expiry(_) => false
  }

  // No change lets it expire before it's offered again, and no failure changes when it expires.
  claim if succeeds {
    is_in_time(result, now) or (update is :set_expiry(_) and result == was)
  }

  claim if succeeds and update is :retry | :retry_at(_) { result.expiry == was.expiry }

  // A deadline that's worked out is never in the past, so a loop that takes what's due moves on.
  claim if succeeds and update is :retry { now < result.deadline <= now + 24h }

  // A renewal always leaves some time to make the next one.
  claim if succeeds and update is :renewed(expiry) { now <= result.deadline < expiry }

  // Recording an expiry never counts as an attempt, puts the work off or moves a deadline that
  // fits.
  claim if succeeds and update is :set_expiry(expiry) {
    result.retries == was.retries
      and result.deadline <= was.deadline
      and if is_in_time(Certificate { ..was, expiry }, now) { result.deadline == was.deadline }
  }

  // If it does move one, that leaves at least a third of the remaining time for renewing.
  claim if succeeds and update is :set_expiry(expiry) and result.deadline != was.deadline {
    now <= result.deadline
      and 3 * (expiry.micros() - result.deadline.micros()) >= expiry.micros() - now.micros()
  }

  match update {
    :retry_at(deadline) => retried(was, deadline, now)
    :retry => {
      deadline = retry_deadline(was, now)
      if is_too_distant(deadline) { fail TooDistant { name: was.name } }
      retried(was, deadline, now)
    }
    :renewed(expiry) => {
      if was.expiry == expiry { fail Conflict.same_expiry(was.name) }
      if expiry <= now { fail Conflict.expiry_not_ahead(was.name) }
      deadline = two_thirds_of_the_way(now, expiry)
      Certificate { name: was.name, deadline, retries: 0, expiry }
    }
    :set_expiry(expiry) => {
      if was.expiry == expiry { return was }
      var changed = Certificate { ..was, expiry }
      if is_late(changed, now) { changed.deadline = two_thirds_of_the_way(now, expiry) }
      changed
    }
  }
}

// It's rounded down to the microsecond.
fn two_thirds_of_the_way(from: Moment, to: Moment) -> Moment {
  from + (to - from).micros() * 2 / 3 * 1us
}

fn retried(was: Certificate, deadline: Moment, now: Moment) -> Certificate {
  changed = Certificate { ..was, deadline, retries: was.retries + 1 }
  check_deadline(changed, now)
  changed
}

fn retry_deadline(was: Certificate, now: Moment) -> Moment {
  // Five doublings already pass the longest wait.
  wait = min(first_wait * (1 << min(was.retries, 5)), longest_wait)
  expiry = was.expiry else return now + wait
  deadline = now + max(min(wait, (expiry - now) / 2), shortest_wait)
  if expiry > now { min(deadline, expiry) } else { deadline }
}

// The deadline for a retry with no time, in microseconds. The wait doubles up to a day. It's at
// most half of the time left but at least 15 minutes, and it stops at an expiry that's ahead.
spec fn retry_micros(was: Certificate, now: Moment) -> Int {
  hours = if was.retries < 5 { [1, 2, 4, 8, 16][was.retries] } else { 24 }
  usual = hours * 3_600_000_000
  expiry = was.expiry else return now.micros() + usual
  left = expiry.micros() - now.micros()
  wait = if left < 1_800_000_000 { 900_000_000 } else { min(usual, left / 2) }
  now.micros() + if 0 < left < wait { left } else { wait }
}

spec fn two_thirds_micros(expiry: Moment, now: Moment) -> Int {
  (now.micros() + 2 * expiry.micros()).floor_div(3)
}

// The update turns `was` into `changed`. This gives every field, so it allows no mix of the two.
pub spec fn is_outcome(
  was: Certificate,
  changed: Certificate,
  update: Update,
  now: Moment,
) -> Bool {
  opaque

  claim if result { changed.name == was.name }

  is_retry = changed.retries == was.retries + 1 and changed.expiry == was.expiry
  changed.name == was.name and match update {
    :retry_at(deadline) => is_retry and changed.deadline == deadline
    :retry => is_retry and changed.deadline.micros() == retry_micros(was, now)
    :renewed(expiry) => {
      deadline = two_thirds_micros(expiry, now)
      changed.expiry == expiry and changed.retries == 0 and changed.deadline.micros() == deadline
    }
    :set_expiry(expiry) => {
      would_be_late = was.expiry != expiry and now < expiry < was.deadline
      deadline = if would_be_late { two_thirds_micros(expiry, now) } else { was.deadline.micros() }
      changed.expiry == expiry
        and changed.retries == was.retries
        and changed.deadline.micros() == deadline
    }
  }
}

// The name is queued exactly once, as the update leaves it. No other certificate has come, gone or
// changed.
pub spec fn is_applied(
  before: [Certificate],
  after: [Certificate],
  name: Name,
  update: Update,
  now: Moment,
) -> Bool {
  opaque

  times_queued(before, name) == 1
    and times_queued(after, name) == 1
    and (every was in before {
      every changed in after {
        if was.name == name and changed.name == name { is_outcome(was, changed, update, now) }
      }
    })
    and every other: Certificate {
      other.name == name or after.count_of(other) == before.count_of(other)
    }
}

pub proof fn replacing_applies(
  before: [Certificate],
  after: [Certificate],
  position: Size,
  changed: Certificate,
  update: Update,
  now: Moment,
) {
  claim if has_no_repeats(before)
      and position < before.size
      and is_outcome(before[position], changed, update, now)
      and is_permutation(after, before.with_item_at(position, changed)) {
    is_applied(before, after, changed.name, update, now)
  }
}
