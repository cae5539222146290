# Notes

## Open questions about the spec
- **Should a queue's own log replay if some other page is damaged or out of date?** The files then
  look just as they do halfway through another change. Here rule 8 wins: every command exits with 4,
  and touches neither file, until that page is put right.

## Rules that must always hold
1. The certificate that I'm offered next is the one due soonest, and ties always go the same way.
2. Every certificate that I added and haven't removed is queued exactly once.
3. If `set-expiry`, `renewed` or either `retry` is killed, or the recovery after it is, the
   certificate is queued exactly once, either as it was or as the command would have printed it, and
   never a mix. No other certificate changes. Every other change is all or nothing too.
4. A change that was reported as done is never lost, even if the power fails.
5. No page is touched until the change is safe in the redo log, and the log isn't trimmed until the
   pages are safe.
6. A retry raises that certificate's retry count by one, and changes no other certificate.
7. A damaged page or log is reported, and never taken for my data. If pages have instead gone back
   to what they once held, whole and with their old checksums, `list`, `expiring` and `check` report
   that, whether it's one or several. README.md says where this stops.
8. A change is only written to the page file that it was made from. A log that's beside any other is
   reported, even one that's only halfway through another change, and neither file is touched.
   README.md says where this stops.
9. No certificate that a command adds or changes is left with a deadline later than an expiry that's
   ahead, which means later than now.
10. Failed attempts never change an expiry, or hide a certificate from `expiring`.
11. Recording an expiry is no attempt at renewal: it changes no retry count, and no other
    certificate.
12. When `set-expiry` moves a deadline, it leaves at least a third of the remaining time for
    renewing.
13. No command harms a backup that's moved into place while it runs, log included. README.md says
    where this stops.

## Other rules that a user would notice
- Only `init` makes a queue, so a mistyped folder is an error, and never an empty queue.
- Names are compared exactly, so `A.example` and `a.example` are two certificates.
- A name longer than 255 bytes is refused, and never cut short. A name may have invisible
  characters. It may also be `-h` or `--help`, and then a command without `--` prints its help and
  exits with 0, having done nothing.
- Ties go by name, byte by byte, so the order doesn't depend on the queue's history.
- `import` skips blank lines, and a byte-order mark at the start of any line. It has no comments, so
  a `#` is part of a name.
- A certificate that's removed and added again starts with a retry count of 0.
- A deadline or an expiry may be in the past. Each is kept to the microsecond, in the years 0 to
  9999. A retry may bring a deadline forward, and a renewal may bring an expiry forward.
- A command reads the clock once, as it starts, before it waits for its input or its turn. A wait
  that's given to `--now` itself counts from the real clock.
- A certificate has expired from the very moment of its expiry.
- The deadline that `retry NAME` works out is held to an expiry that's ahead first, and only exits
  with 2 if it's still after the year 9999.
- `renewed` says "already" for the expiry that the certificate has, even if that has passed. So
  "already" doesn't mean that the certificate is still valid.
- `set-expiry` leaves a certificate that already has that expiry as it is, even if its deadline is
  later and an earlier `--now` puts the expiry ahead again.
- An `add` of a name that's queued says so, even if its deadline is past its expiry too.
- `next` prints the soonest certificate even if it isn't due yet. With nothing to print, `next`,
  `due` and `list` still exit with 0.
- If a change reaches the log but the page file can't be written, as on a full disk, it's still
  done. Each command warns of that, and reads from the log, until one can finish the replay. That
  takes room for a second copy of the log.
- The page file never shrinks. Later certificates reuse the room.
- Only `list`, `expiring` and `check` notice an outdated page, since they read the whole file. No
  crash leaves one, but restoring part of a backup can, as can a disk that drops a write after
  syncing it, or deleting a log partway through its replay. The other commands may answer from an
  outdated page or change it, though a change doesn't hide it from `check`.
- A build from before version 3 can't read today's logs.
- If another folder, page file or log is moved into place during a change, the command exits with 5,
  even if it was still waiting for its turn, and even if that's an exact copy. One that would have
  been refused may still exit with 1, 2 or 4. A command that only reads answers from the files that
  it opened, and warns if it has to leave their log waiting. It exits with 5 too if the move has left
  it with a log and a page file that don't go together.
- Damage is reported, and not repaired. To back a queue up or restore it, copy its whole folder to a
  new one while no command is running. Copying over an old folder can leave that one's log behind.
