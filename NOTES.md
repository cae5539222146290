# Notes

## Open questions about the spec
None.

## Rules that must always hold
README.md's "Limits" says where rules 8 to 10 stop.

1. The certificate that I'm offered next is the one due soonest. Ties go by name, byte by byte, so
   the order doesn't depend on the queue's history.
2. Every certificate that I added and haven't removed is queued exactly once.
3. Every change is all or nothing, even if it's killed, or the recovery after it is. So `retry`,
   `renewed` and `set-expiry` leave their certificate either as it was or as they would have printed
   it, and they change no other.
4. A change that was reported as done is never lost, even if the power fails.
5. No page is touched until the change is safe in the redo log, and the log isn't trimmed until the
   pages are safe.
6. Attempts and expiries are kept apart. A retry raises the retry count by one, and never changes an
   expiry or hides a certificate from `expiring`. Recording an expiry never changes the count.
7. No certificate that a command adds or changes is left with a deadline later than an expiry that's
   ahead. When `set-expiry` has to move a deadline for that, it leaves at least a third of the
   remaining time for renewing.
8. A damaged page or log is reported, and never taken for my data. Outdated pages are reported by
   `list`, `expiring` and `check`, however many there are, and a later change doesn't hide them.
9. A change is only written to the page file that it was made from. A log that's beside any other is
   reported, even if that file is only halfway through another change, and neither file is touched.
10. No command harms a backup that's moved into place while it runs, log included.

## Other rules that a user would notice
- Only `init` makes a queue, so a mistyped folder is an error, and never an empty queue.
- Names are compared exactly, so `A.example` and `a.example` are two certificates. A name may have
  invisible characters.
- A name may be `-h` or `--help`. A command without `--` then prints its help and exits with 0,
  having done nothing.
- `import` skips blank lines, and a byte-order mark at the start of any line. A `#` is part of a
  name, and doesn't begin a comment.
- An `add` of a name that's queued says so, even if its deadline is past its expiry too.
- A certificate that's removed and added again starts with a retry count of 0.
- A deadline or an expiry may be in the past. Each is kept to the microsecond, in the years 0 to
  9999. A retry may bring a deadline forward, and a renewal may bring an expiry forward.
- A command reads the clock once, as it starts, before it waits for its input or its turn. A wait
  that's given to `--now` itself counts from the real clock.
- The deadline that `retry NAME` works out is held to an expiry that's ahead first, and only exits
  with 2 if it's still after the year 9999.
- An expiry that the certificate already has is looked for before anything else. `renewed` says
  "already" even if it has passed, so that doesn't mean that the certificate is still valid.
  `set-expiry` keeps a later deadline, even if an earlier `--now` puts the expiry ahead again.
- `next` prints the soonest certificate even if it isn't due yet. With nothing to print, `next`,
  `due` and `list` still exit with 0.
- If a change reaches the log but the page file can't be written, as on a full disk, it's still
  done. Each command warns of that, and reads from the log, until one can finish the replay. That
  takes room for a second copy of the log.
- A change exits with 5 when a backup is moved in, even if it was still waiting for its turn, and
  even if the backup is an exact copy. One that would have been refused may still exit with 1, 2
  or 4. A command that only reads warns if it has to leave a log waiting, and exits with 5 if the
  move has left it with a log and a page file that don't go together.
