# renewals

`renewals` is a command for a team that has thousands of digital certificates to renew. It keeps a
queue of them in a folder, and tells you which are due. You do the renewing, and tell it how each
attempt went, so that it can set the next deadline. It's built so that a crash or a power cut never
loses a certificate, or a change that was reported as done.

## A first round
Build the program, and give it its name for this shell:

    $ stet build
    $ alias renewals="$PWD/tmp/main"

Make a queue in a new folder called certs, and add three certificates. Each has a name, a deadline
for renewing it, and perhaps an expiry.

    $ renewals certs init
    $ renewals certs add shop.example 2027-03-01 2027-03-31
    shop.example 2027-03-01T00:00:00Z 0 2027-03-31T00:00:00Z
    $ printf 'mail.example 2027-02-20 2027-03-05\napi.example 2027-06-01\n' | renewals certs import

A certificate is printed as its name, its deadline, its retry count and its expiry if it has one,
with times in UTC. On the first of March, two are due. The attempt to renew one fails, and the other
succeeds, which leaves one that expires within 30 days. `--now` stands in for the clock here, so
that you get the same answers on any day.

    $ renewals certs due --now 2027-03-01
    mail.example 2027-02-20T00:00:00Z 0 2027-03-05T00:00:00Z
    shop.example 2027-03-01T00:00:00Z 0 2027-03-31T00:00:00Z
    $ renewals certs retry mail.example --now 2027-03-01
    mail.example 2027-03-01T01:00:00Z 1 2027-03-05T00:00:00Z
    $ renewals certs renewed shop.example 2027-05-30 --now 2027-03-01
    shop.example 2027-04-30T00:00:00Z 0 2027-05-30T00:00:00Z
    $ renewals certs expiring +30d --now 2027-03-01
    mail.example 2027-03-01T01:00:00Z 1 2027-03-05T00:00:00Z

## Commands
The queue's folder comes first, and then one of these. Commands that run at the same time take
turns.

| Command | What it does |
|-|-|
| `init` | Makes an empty queue. |
| `add NAME TIME [EXPIRY]` | Queues a certificate, with TIME as its deadline. |
| `import` | Queues each `NAME TIME [EXPIRY]` line of standard input, or none if one is refused. |
| `remove NAME` | Takes a certificate off the queue. |
| `retry NAME [TIME]` | Reschedules it after a failed attempt, and raises its retry count by one. |
| `renewed NAME EXPIRY` | Records a success, and reschedules it by the new expiry. |
| `set-expiry NAME EXPIRY` | Records or corrects its expiry, and keeps its retry count. |
| `next` | Prints the one that's due soonest, and leaves it queued. |
| `due [TIME]` | Prints those that are due by then, or by now, soonest first. |
| `expiring [TIME]` | Prints those that expire by then, or by now, or have expired, earliest first. |
| `show NAME`, `list` | Prints one, or all of them, soonest first. |
| `check` | Reads the whole queue, and reports any damage. |

Ties always go by name. A name is one word of up to 255 bytes, and a longer one is refused. In a
script, put `--` after any options and before the name, as in `retry -- "$name" +6h`, or a name that
begins with a dash is taken for an option.

A time or an expiry is a date (the start of that day in UTC), an RFC 3339 time, or a wait from now,
such as `+6h` or `+30d`. Note that `+3m` is three minutes, and not three months. Every command takes
`--now TIME`, and waits then count from that time.

Spaces or tabs separate the words of an import. To catch an empty cell, a line of exactly two words
is refused if any tab comes before the first, or more than one tab comes between them. The import
then exits with 2, and gives the line's number.

### How deadlines are set
An expiry is *ahead* if it's later than now. Otherwise the certificate has expired.
- `add`, `import` and `retry NAME TIME` refuse a deadline that's later than an expiry that's ahead.
  Once a certificate has expired, any deadline will do.
- `retry NAME` waits an hour, doubled for each earlier retry, up to 24 hours. With an expiry, the
  wait is at most half of the time left, but at least 15 minutes. If that would pass an expiry
  that's ahead, the deadline is the expiry itself.
- `renewed` sets the expiry, a count of 0, and a deadline two thirds of the way from now to that
  expiry, rounded down to the microsecond. It refuses an expiry that isn't ahead, or that the
  certificate already has.
- `set-expiry` takes any expiry, even one that has passed. It keeps the deadline, unless the new
  expiry is ahead and earlier than the deadline. Then it sets the deadline that `renewed` would. If
  the certificate already has that expiry, it's printed as it is.

### Exit codes
| Code | What it means |
|-|-|
| 0 | It's done, and any change is on the disk. |
| 1 | It was refused, as when the name is already queued, or isn't, or the expiry doesn't fit. |
| 2 | The command line or the input is wrong, or the deadline would be after the year 9999. |
| 3 | A file couldn't be read, or the folder couldn't be made or locked. |
| 4 | The queue is damaged. |
| 5 | The disk failed or was full, or the queue was replaced. The change may or may not have been saved. |
| 6 | It's done, but the output was lost. |
| 141 | It's done, but the pipe that it printed to had closed. |

Codes 1 to 4 change no certificate. After a kill or a 5, look with `show` before you repeat a
`retry`, since each one that takes effect counts as an attempt. A `set-expiry` can just be repeated.
So can a `renewed` whose EXPIRY isn't a wait, and it says "already" if the first took effect.

## The files
The queue's folder has a *page file*, called `pages`, which is made of 4,096-byte pages. They hold
a priority heap with the earliest deadline on top, and an index that finds a name in it
(src/layout.stet). So most commands read only a few pages.

Each page has a checksum. A page is *outdated* if it has gone back to what it once held, checksum
and all. To show that, the first page, which is the header, has a total of the others' checksums
(src/total.stet).

A change is first saved in the *redo log*, `redo.log`. Then its pages are written and synced, and
the log is removed (src/pager.stet). If a crash leaves a log waiting, the next command replays it,
so never delete one. A crash may also leave `.redo.log.spare`, which the next change removes.

To back a queue up, copy its whole folder while no command is running. To restore it, copy the
backup to a new folder, and move that into place. You may move it in while a command runs. A change
then exits with 5, and a command that only reads answers from the queue that it opened. If a log is
reported as being for another page file, move it away, put in that file's own log if it had one, and
run `check`.

A queue from an older build opens as it is, and if it's from before expiries, its certificates have
none. Its next change reads the whole file once, and exits with 4 if a page is damaged or outdated.
Otherwise the queue becomes version 3 (src/version.stet).

With a million certificates, the page file took 326 MB, with expiries or without. `add`, `retry`,
`renewed`, `set-expiry`, `remove` and `next` took 1 to 4 ms, though a change waits for four syncs,
which depend on the disk. `expiring` took about 0.6 s. Importing them all took 2 to 3 s and about
760 MB of memory. Recovering from a killed retry took 0.1 s, as did an older queue's first change.

## What's proved, and what's tested
`stet prove` checks the proofs, and `stet test --scripts` runs the tests.

### Proved
These are proved on a model of the disk (src/disk_model.stet):
- If `set-expiry`, `renewed` or either `retry` is killed or loses power at any step, or any number
  of recoveries do, the files hold either the queue as it was, or that queue with the certificate's
  new deadline, count and expiry together. The certificate is there exactly once, and no other has
  changed (`reschedule` in src/queue.stet).
- Every other change is saved whole or not at all, too. Once a change has succeeded, no crash can
  undo it, and the next command sees it.
- `init` makes an empty queue, and only where there was none. After every command, cut off or not,
  the heap is in order, no name is in it twice, and the index leads to every certificate.
- An add, import or removal adds or takes out just the certificates that it was given. Looking a
  name up finds it exactly when it's queued.
- No queued certificate comes before the one that `next` picks. `list` finds each one once, in
  order, and `show` finds the one that was named.
- `expiring` finds exactly those that expire by the given time, whatever their deadlines and counts.
  It finds each once, in order of expiry and then name.

These are proved without that model:
- The earlier deadline comes first, and names settle every tie.
- No certificate that's added, imported, retried, renewed or given a new expiry is left with a
  deadline that's later than an expiry that's ahead.
- `retry`, `renewed` and `set-expiry` give exactly the deadline, count and expiry that the rules
  above do. `set-expiry` never puts a deadline off, and one that it brings forward leaves at least a
  third of the remaining time for renewing.
- The scheduling code refuses a retry or a renewal exactly when the rules above say to, or when the
  deadline would be after the year 9999. It never refuses a `set-expiry` (src/schedule.stet).
- A waiting log is only replayed, or read from, after it has passed the check against the page file.
  That the check tells the right logs from the wrong ones is only tested.
- The page file is only written after the log has been synced, named and had its name synced. The log
  is only removed after those writes have been synced, or once the page file is found to have been
  replaced. Removing it deletes only a file that has been found to be the command's own log. No
  other code writes to the queue's files.
- A log or a page file that can't be opened is only taken as missing if the system says that it is.
- A certificate, its expiry, the file's header and the log each read back as they were written.

The model assumes that a log is replaced whole, that a write can tear its own page but no other,
that a sync which succeeds is durable, and that reads give what was written. It also assumes that
the queue was undamaged, and that the lock keeps other runs out. That it keeps in step with the real
calls, in src/storage.stet and src/log_file.stet, is taken on trust. All the proofs assume that
nothing else changes or moves the files. They leave out the checksums, and say that a command which
succeeds is right, but not that it succeeds.

### Only tested
- Recovery finishes, and a sound queue isn't reported as damaged. Simulations try kills, power cuts,
  torn writes and failed syncs during each kind of change, and again during recovery. test/kill.py
  kills the real program.
- What an add, import or removal saves is the edit that was proved. `next`, `show`, `list` and
  `expiring` are handed the queue as it was opened (`change` and `view` in src/queue.stet).
- Names, times and the lines of an import are read rightly. Each command hands the engine the right
  request and the right time for now, and prints the right answer, exit code and warning.
- `due` finds the right certificates, and the index keeps no leftover links. The answers are
  compared with a simple model, and with `sort` on 100,000 certificates.
- A refused command changes nothing, as when one line of an import is refused.
- A queue from an older build opens with nothing lost, even with a log waiting.
- `retry`, `renewed` and `set-expiry` read only a few pages.
- Damaged pages and logs are reported, as are outdated pages, and a log for another page file.
- A backup is left as it came, at whichever file operation it's moved in. A log that holds a change
  which was reported as done is kept, even if its page file is replaced.
- Commands that run at the same time act as if one ran after the other.

### Checked as it runs
- The log, and each page that's read, has to match its checksum.
- A waiting log has to go with the page file, which takes reading all of that. Each page that the
  log replaces has to be as it found it, as it leaves it, or torn, and the rest have to give its
  total (src/waiting_log.stet).
- The page file that's written has to be the one that was read. The folder and its files have to be
  in place before a log is saved, and again before a change is reported as done. A move after that
  last look counts as coming after the command.

## Limits
### Scheduling
- Recording an expiry that has passed doesn't make a certificate due. It keeps its deadline, so only
  `expiring` warns of it.
- If `set-expiry` recorded the new expiry first, `renewed` says "already", and the old deadline and
  retry count stay.

### Damage
- Damage is reported, and not repaired. Any damaged page stops `list` and `expiring` altogether.
- A queue's own log is refused while some other page is damaged or outdated, since the files then
  look just as they do halfway through another change. Every command exits with 4, and touches
  neither file, until that page is put right.
- No crash leaves an outdated page, but restoring part of a backup can, as can a disk that drops a
  write after syncing it, or deleting a log partway through its replay. Only `list`, `expiring` and
  `check` always look for one. The other commands may answer from it or change it. `next` and `due`
  can answer from another queue's page in the same way.
- Outdated pages are missed about once in four billion times, give or take a factor of two, however
  many they are and however alike their changes.
- Nothing notices if all the pages end up as they once were together, as when the whole file is put
  back, or a log is deleted before its replay.

### Backups
- Copying a backup over an old folder can leave that one's log behind. Such a stray log is replayed
  if its own change could have left the page file as it is. That's so if the file is a copy of the
  one that the log was made from, if later changes have put it back exactly so, or if it only differs
  in torn pages that the log replaces. The result is the log's own queue.
- Copying over `pages` or `redo.log` while a command runs isn't noticed, since it's still the same
  file. Nor is a hard link to `pages` a backup.
- Moving a backup in one file at a time has risks that moving its folder doesn't:
  - A log that arrives before its page file may be taken for the queue's own, as above. So move
    `pages` first.
  - A command that found no page file, and is still waiting for its turn, takes the backup for a
    queue that `init` has just made.
  - The old queue's log stays beside the new page file if it was already waiting, or if the command
    is killed or its disk fails. The next command treats it as any stray log.
  - A log that arrives in the instant that the command replaces or removes its own is put back. But a
    crash just then leaves it as `.redo.log.spare`, and on a disk that can't swap two names, such as
    NFS, replacing overwrites it.

### Older builds
- A build from before version 3 reports a version 3 queue as damaged, and can't read today's logs.
- Until a queue from before version 3 is changed, two of its outdated pages can hide each other (1
  pair in 79,000, in one queue), and one from the very first build isn't checked for them at all.
  What's missed by then stays missed.
- A log from before version 3 doesn't say what it replaces, apart from the header. So it's also
  replayed if another change has only written pages that it replaces. The rest are checked by that
  version's weaker total, or for the very first build's logs, only by their own checksums.

### Room and permissions
- The page file never shrinks, but later certificates reuse the room.
- A bucket of the index could overflow, which would stop the command before it saved anything. The
  hash has a random key, so the odds are under 1 in 10^17 for a bucket. The same odds cover a bucket
  from before expiries that's too full for today's layout, which would be reported as damaged.
- The log doesn't take the page file's permissions. So it may show whole pages to someone who can't
  read `pages`, or keep out a teammate who can.
