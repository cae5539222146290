# Notes

## Open questions about the spec
- **Must every command notice an outdated page?** No crash leaves one, but restoring part of a
  backup can, or a disk that drops a write after syncing it. Here only `list` and `check` notice,
  since they read the whole file. The other commands read a few pages, and may answer from an
  outdated one or change it, though a change doesn't hide it from `check`. To catch it on every read
  would take a tree of checksums, with a new file format and more writes for each change. A log
  that's deleted partway through its replay leaves outdated pages too. Nothing notices if all the
  pages end up as they once were together, as when the whole file is put back, or a log is deleted
  before its replay.
- **Should some names be refused?** A name may have an invisible character, such as a pasted
  zero-width space, and then it looks like another certificate's. It may also be `-h` or `--help`,
  and then a command without `--` prints its help and exits with 0, having done nothing. Both
  could be refused as they're added, though some languages need invisible joiners in a name.
- **How long can a certificate's name be?** The spec doesn't say, but pages have a fixed size. A
  name has room for 255 bytes, which holds any DNS name, serial number or fingerprint. A longer one
  is refused, and never cut short.
- **How are ties settled?** The spec only asks for the same way every time. Here it's by name, byte
  by byte, so the order doesn't depend on the queue's history.
- **May rescheduling bring a deadline forward?** Here it may, since a retry in an hour can come
  before the expiry that was queued.

## Rules that must always hold
1. The certificate that I'm offered next is the one due soonest, and ties always go the same way.
2. Every certificate that I added and haven't removed is queued exactly once.
3. If a reschedule is killed, or the recovery after it is, the certificate has its old deadline and
   count or its new ones, and never one of each. Every other change is all or nothing too.
4. A change that was reported as done is never lost, even if the power fails.
5. No page is touched until the change is safe in the redo log, and the log isn't trimmed until the
   pages are safe.
6. Rescheduling raises that certificate's retry count by one, and changes no other certificate.
7. A damaged page or log is reported, and never taken for my data. If a page has instead gone back
   to what it once held, whole and with its old checksum, `list` and `check` report it. The open
   question about that says where this stops.
8. A change is only written to the page file that it was made from. A log that's beside any other is
   reported, and neither file is touched.

## Other rules that a user would notice
- Only `init` makes a queue, so a mistyped folder is an error, and never an empty queue.
- Names are compared exactly, so `A.example` and `a.example` are two certificates.
- `import` skips blank lines, and a byte-order mark at the start of any line.
- A certificate that's removed and added again starts with a retry count of 0.
- A deadline may be in the past. It's kept to the microsecond, in the years 0 to 9999.
- `next` prints the soonest certificate even if it isn't due yet. With nothing to print, `next`,
  `due` and `list` still exit with 0.
- If a change reaches the log but the page file can't be written, as on a full disk, it's still
  done. Each command warns of that, and reads from the log, until one can finish the replay. That
  takes room for a second copy of the log.
- The page file never shrinks. Later certificates reuse the room.
- A queue that was last changed before outdated pages were caught isn't checked for them. Its next
  change reads the whole file once, and from then on it is.
- Rule 8 goes by page 0. A stray log is still replayed if that page is damaged too, if later changes
  have put the file back exactly as the log found it, or if the log is from before logs named their
  page file. A build from before then can't read today's logs, so run `check` before you go back to
  one.
- If another folder or page file is moved into place during a change, the command exits with 5. It
  leaves the new pages alone, but may leave its log there, in place of any that came with them.
  Nothing guards against copying over `pages` while a command is running.
- Damage is reported, and not repaired. To back a queue up or restore it, copy its whole folder to a
  new one while no command is running. Copying over an old folder can leave that one's log behind.
