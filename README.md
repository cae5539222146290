# renewals

A crash-safe queue of certificate renewal deadlines, retry counts and expiries. It keeps them in a
priority heap, in a file of fixed-size pages, and saves each change in a redo log first.

## Using it
Build it with `stet build`, which writes tmp/main, and put that on your PATH as `renewals`.

    $ renewals certs init
    $ renewals certs add shop.example 2027-03-01 2027-03-31
    shop.example 2027-03-01T00:00:00Z 0 2027-03-31T00:00:00Z
    $ printf 'mail.example 2027-02-20 2027-03-05\napi.example 2027-06-01\n' | renewals certs import

Here's a whole round. Two certificates are due. The first attempt fails, the second succeeds, and
that leaves one which expires within 30 days. Without `--now`, each command would go by the clock.

    $ renewals certs due --now 2027-03-01
    mail.example 2027-02-20T00:00:00Z 0 2027-03-05T00:00:00Z
    shop.example 2027-03-01T00:00:00Z 0 2027-03-31T00:00:00Z
    $ renewals certs retry mail.example --now 2027-03-01
    mail.example 2027-03-01T01:00:00Z 1 2027-03-05T00:00:00Z
    $ renewals certs renewed shop.example 2027-05-30 --now 2027-03-01
    shop.example 2027-04-30T00:00:00Z 0 2027-05-30T00:00:00Z
    $ renewals certs expiring +30d --now 2027-03-01
    mail.example 2027-03-01T01:00:00Z 1 2027-03-05T00:00:00Z

The first argument is the queue's folder. A certificate is printed as its name, its deadline, its
retry count and its expiry if it has one, with times in UTC. A name is one word of up to 255 bytes.
A time or an expiry is a date (the start of that day in UTC), an RFC 3339 time, or a wait from now,
such as `+6h` or `+30d`. Every command takes `--now TIME`, which stands in for the clock, also in
waits. In a script, put `--` after any options and before the name, as in `retry -- "$name" +6h`, or
a name that begins with a dash is taken for an option.

| Command | What it does |
|-|-|
| `init` | Makes an empty queue |
| `add NAME TIME [EXPIRY]` | Queues a certificate |
| `import` | Queues each `NAME TIME [EXPIRY]` line of standard input, or none if one is refused |
| `remove NAME` | Takes a certificate off the queue |
| `retry NAME [TIME]` | Reschedules it after a failed attempt, and raises its retry count by one |
| `renewed NAME EXPIRY` | Records a success, and reschedules it by the new expiry |
| `set-expiry NAME EXPIRY` | Records or corrects its expiry, without counting an attempt |
| `next` | Prints the one that's due soonest, and leaves it queued. Ties go by name |
| `due [TIME]` | Prints those that are due by then, or by now, soonest first |
| `expiring [TIME]` | Prints those that expire by then, or by now, earliest expiry first |
| `show NAME`, `list` | Prints one, or all of them in order |
| `check` | Reads every page, and reports any that's damaged or out of date |

Spaces or tabs separate the words of an import. To catch an empty cell, a line of exactly two words
is refused if any tab comes before the first, or more than one tab comes between them. The import
then exits with 2, gives the line's number, and queues nothing.

An expiry is *ahead* if it's later than now.
- `add`, `import` and `retry NAME TIME` refuse a deadline that's later than an expiry that's ahead.
  Once a certificate has expired, any deadline will do.
- `retry NAME` waits an hour, doubled for each earlier retry, up to 24 hours. With an expiry, the
  wait is at most half of the time left, but at least 15 minutes. If that would pass an expiry
  that's ahead, the deadline is the expiry itself.
- `renewed` sets the expiry, a count of 0, and a deadline two thirds of the way from now to that
  expiry. It refuses an expiry that isn't ahead, or that the certificate already has.
- `set-expiry` takes any expiry, even one that has passed, and keeps the retry count. It keeps the
  deadline too, unless the new expiry is ahead and earlier than the deadline. Then the deadline is
  two thirds of the way from now to that expiry, rounded down to the microsecond. If the certificate
  already has that expiry, it's printed as it is.
- `expiring` includes those that have expired, and leaves out those with no expiry. Ties go by name.

| Exit code | What it means |
|-|-|
| 0 | It's done, and any change is on the disk |
| 1 | It was refused, as when the name is already queued, or isn't, or the expiry doesn't fit |
| 2 | The command line or the input is wrong, or the deadline would be after the year 9999 |
| 3 | A file couldn't be read, or the folder couldn't be made or locked |
| 4 | The queue is damaged |
| 5 | The disk failed or was full, or the queue was replaced, and the change may or may not have been saved |
| 6 | It's done, but the output was lost |
| 141 | It's done, but the pipe that it printed to had closed |

Codes 1 to 4 change no certificate. After a kill or a 5, look with `show` before you repeat a
`retry`, since each one that takes effect counts as an attempt. A `renewed` can just be repeated,
if its EXPIRY isn't a wait, and says "already" if the first took effect. A repeated `set-expiry` exits
with 0. Commands that run at the same time take turns.

## How it works
- **The page file,** `pages`, has 4,096-byte pages, each with a checksum. Each position in the heap
  has 15 children, which share a page, so a million certificates make seven levels. A hash index in
  the same file finds a name's position by reading one page (src/layout.stet). Page 0 has a total of
  the other pages' checksums, each scrambled first, so `list`, `expiring` and `check` notice pages
  that are out of date (src/total.stet). The other commands don't.
- **Expiries** are at the end of the index's pages, since the heap's are full.
- **A queue from an older build** opens as it is. If it's from before expiries, its certificates have
  none. Its next change reads the whole file once, and exits with 4 if a page is damaged or out of
  date. Otherwise that makes it version 3, which older builds report as damaged.
- **The redo log,** `redo.log`, holds the new contents of each page that a change touches. It's
  saved first, then the pages are written and synced, and then it's trimmed, by removing it. The
  next command replays a log that a crash left behind, so never delete one (src/pager.stet). It
  first reads the whole page file, to see that the log belongs to it. If the log is reported as being
  for another page file, as after copying a backup over an old folder, move it away, put in that
  file's own log if it had one, and run `check`.
- **A backup may be moved in** while a command runs. The command holds its folder and files open, and
  changes only those. A change then exits with 5, and a command that only reads answers from the
  queue that it opened. A log comes and goes by way of `.redo.log.spare`, so that one which was moved
  in can be put back (src/log_file.stet). A crash may leave that file, and the next change removes it.

With a million certificates, the file took 326 MB, with expiries or without. `add`, `retry`,
`renewed`, `set-expiry`, `remove` and `next` took 1 to 4 ms, though a change waits for four syncs,
which depend on the disk. `expiring` took 0.3 to 0.6 s. Importing them all took 1.9 s and 745 MB of
memory. Recovering from a killed retry took 0.1 s, as did an older queue's first change.

## What's proved, and what's tested
**Proved, on a model of the disk** (src/disk_model.stet):
- If `set-expiry`, `renewed` or either `retry` is killed or loses power at any step, or any number
  of recoveries do, the files hold either the queue as it was, or that queue with the certificate's
  new deadline, count and expiry together. The certificate is there exactly once, and no other has
  changed (`reschedule` in src/queue.stet).
- Every other change is saved whole or not at all, too. Once a change has succeeded, no crash can
  undo it, and the next command sees it.
- `init` makes an empty queue, and only where there was none. After every command, cut off or not,
  the heap is in order, no name is in it twice, and the index leads to every certificate.
- An add, import or removal adds or takes out just the certificates that it was given. Looking a
  name up finds it exactly when it's queued.
- No queued certificate comes before the one that `next` picks. `list` finds each one once, in
  order, and `show` finds the one that was named.
- `expiring` finds exactly those that expire by the given time, whatever their deadlines and counts.
  It finds each once, in order of expiry and then name.

**Proved without that model:**
- The earlier deadline comes first, and names settle every tie.
- No certificate that's added, imported, retried, renewed or given a new expiry is left with a
  deadline that's later than an expiry that's ahead.
- A retry keeps the expiry, and raises the count by one. A retry and a renewal give exactly the
  values that the rules above do, rounded down to the microsecond.
- `set-expiry` sets the expiry that it's given and keeps the count. It never puts the deadline off,
  and only brings it forward as the rule above says, which leaves at least a third of the remaining
  time for renewing.
- The scheduling code refuses a retry or a renewal exactly when the rules above say to, or when the
  deadline would be after the year 9999. It never refuses a `set-expiry` (src/schedule.stet).
- The page file is only written after the log has been synced, named and had its name synced. The log
  is only removed after those writes have been synced, or once the page file is found to have been
  replaced. No other code writes to the queue's files.
- A log or a page file that can't be opened is only taken as missing if the system says that it is.
- A certificate, its expiry, the file's header and the log each read back as they were written.

**Where the proofs stop:**
- The model assumes that a log is replaced whole, that a write can tear its own page but no other,
  that a sync which succeeds is durable, and that reads give what was written. It assumes that the
  queue was undamaged, and that the lock keeps other runs out. That the model keeps in step with
  the real calls, in src/storage.stet and src/log_file.stet, is taken on trust.
- The proofs, with or without the model, assume that nothing else changes or moves the files. What
  happens when a backup is moved in is only tested.
- They say that a command which succeeds is right, and not that it succeeds. That recovery finishes,
  and that a sound queue isn't reported as damaged, are only tested.
- For an add, import or removal, the edit is proved and so is the saving, but it's only tested that
  what's saved is that edit. It's likewise only tested that `next`, `show`, `list` and `expiring`
  are handed the queue as it was opened (`change` and `view` in src/queue.stet).
- The proofs leave out the checksums, and end at the engine's answers, before anything is printed.

**Only tested:**
- Recovery on a fuller imitation of a disk. Simulations try kills, power cuts, torn writes and
  failed syncs during each kind of change, and again during recovery. test/kill.py kills the real
  program.
- That each command hands the engine the right request and the right time for now, and what it
  prints, with its exit code and any warning. Which certificates `due` finds, and that the index
  keeps no leftover links. The answers are compared with a simple model, and with `sort` on 100,000
  certificates.
- That a refused command changes nothing, as when one line of an import is refused.
- That a queue from an older build opens with nothing lost, even with a log waiting, and that
  `retry`, `renewed` and `set-expiry` read only a few pages.
- That damaged pages and logs are reported, as is a log for another page file, even a half-written
  one, and any set of outdated pages by `list`, `expiring` and `check`.
- That a backup is left as it came, at whichever file operation it's moved in.
- Commands that run at the same time, and reading names, times and the lines of an import.

**Checked at run time:**
- The checksum of the log, and of each page that's read.
- That a waiting log goes with the page file, before it's read from or replayed. Each page that it
  replaces has to be as it found it, as it leaves it, or torn. The rest have to give its total.
- That the page file that's written is the one that was read.
- That the folder and its files are still in place, before a log is saved and again before a change
  is reported as done. A move after that last look counts as coming after the command.
- In `list`, `expiring` and `check` alone, that no page is out of date. Any other command may take a
  page that has gone back to an earlier version for your data. Outdated pages are missed about once
  in four billion times, give or take a factor of two, however many they are and however alike their
  changes.
- That no bucket of the index overflows. The hash has a random key, so the odds of that are under
  1 in 10^17 for a bucket, and it would stop the command before it saved anything. Buckets had more
  room before expiries, so the same odds cover an older one that's too full, which would be
  reported as damaged.

## Limits
- Damage is reported, and not repaired. To back a queue up or restore it, copy its whole folder to a
  new one while no command is running. Copying over an old folder can leave that one's log behind.
- A queue's own log is refused while some other page is damaged or out of date, since the files then
  look just as they do halfway through another change. Every command exits with 4, and touches
  neither file, until that page is put right.
- The page file never shrinks. Later certificates reuse the room.
- A build from before version 3 can't read today's logs.
- No crash leaves an outdated page, but restoring part of a backup can, as can a disk that drops a
  write after syncing it, or deleting a log partway through its replay.
- Nothing notices if all the pages end up as they once were together, as when the whole file is put
  back, or a log is deleted before its replay.
- Until a queue from before version 3 is changed, two of its outdated pages can hide each other (1
  pair in 79,000, in one queue), and one from the very first build isn't checked for them at all.
  What's missed by then stays missed.
- A stray log is replayed if its own change could have left the page file as it is. That's so if the
  file is a copy of the one that the log was made from, if later changes have put it back exactly so,
  or if it only differs in torn pages that the log replaces. The result is the log's own queue.
- A log from before version 3 doesn't say what it replaces, apart from page 0. So it's also replayed
  if another change has only written pages that it replaces. The rest are checked by that version's
  weaker total, or for the very first build's logs, only by their own checksums.
- It's safest to move a backup in as a whole folder. If its files are moved in one at a time:
  - A log that arrives before its page file may be taken for the queue's own, as above. So move
    `pages` first.
  - A command that found no page file, and is still waiting for its turn, takes the backup for a
    queue that `init` has just made.
  - The old queue's log stays beside the new page file if it was already waiting, or if the command
    is killed or its disk fails. The next command treats it as any stray log.
  - A log that arrives in the instant that the command replaces or removes its own is put back. But a
    crash just then leaves it as `.redo.log.spare`, and on a disk that can't swap two names, such as
    NFS, replacing overwrites it.
- Copying over `pages` or `redo.log` while a command runs isn't noticed, since it's still the same
  file. Nor is a hard link to `pages` a backup.
