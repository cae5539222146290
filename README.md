# renewals

A crash-safe queue of certificate renewal deadlines and retry counts. It keeps them in a priority
heap, in a file of fixed-size pages, and saves each change in a redo log first.

## Using it
Build it with `stet build`, which writes tmp/main, and put that on your PATH as `renewals`.

    $ renewals certs init
    $ renewals certs add shop.example 2027-03-01
    shop.example 2027-03-01T00:00:00Z 0
    $ printf 'mail.example 2027-02-01\napi.example 2027-06-01\n' | renewals certs import
    $ renewals certs next
    mail.example 2027-02-01T00:00:00Z 0
    $ renewals certs retry mail.example 2027-03-01T09:30:00Z
    mail.example 2027-03-01T09:30:00Z 1
    $ renewals certs due 2027-04-01
    shop.example 2027-03-01T00:00:00Z 0
    mail.example 2027-03-01T09:30:00Z 1
    $ renewals certs remove shop.example
    shop.example 2027-03-01T00:00:00Z 0

The first argument is the queue's folder. A certificate is printed as its name, its deadline in UTC
and its retry count. A name is one word of up to 255 bytes. A time is a date (the start of that day
in UTC), an RFC 3339 time, or a wait from now, such as `+6h` or `+30d`. In a script, put `--` before
the name, as in `retry -- "$name" +6h`, or one that begins with a dash is taken for an option.

| Command | What it does |
|-|-|
| `init` | Makes an empty queue |
| `add NAME TIME` | Queues a certificate |
| `import` | Queues each `NAME TIME` line of standard input, or none of them if one is refused |
| `remove NAME` | Takes a certificate off the queue |
| `retry NAME TIME` | Reschedules it after a failed attempt, and raises its retry count by one |
| `next` | Prints the one that's due soonest, and leaves it queued. Ties go by name |
| `due [TIME]` | Prints those that are due by then, or by now, soonest first |
| `show NAME`, `list` | Prints one, or all of them in order |
| `check` | Reads every page, and reports any that's damaged or out of date |

| Exit code | What it means |
|-|-|
| 0 | It's done, and any change is on the disk |
| 1 | It was refused, as when the name is already queued, or isn't |
| 2 | The command line or the input is wrong |
| 3 | A file couldn't be read, or the folder couldn't be made or locked |
| 4 | The queue is damaged |
| 5 | The disk failed or was full, or the queue was replaced, and the change may or may not have been saved |
| 6 | It's done, but the output was lost |
| 141 | It's done, but the pipe that it printed to had closed |

Codes 1 to 4 change no certificate. After a kill or a 5, look with `show` before you repeat a
`retry`, since each one that takes effect counts as an attempt. Commands that run at the same time
take turns.

## How it works
- **The page file,** `pages`, has 4,096-byte pages, each with a checksum. Each position in the heap
  has 15 children, which share a page, so a million certificates make seven levels. A hash index in
  the same file finds a name's position by reading one page (src/layout.stet). Page 0 has the total
  of the other pages' checksums, so `list` and `check` notice a page that's out of date. The other
  commands don't (NOTES.md).
- **The redo log,** `redo.log`, holds the new contents of each page that a change touches. It's
  saved first, then the pages are written and synced, and then it's trimmed, by removing it. The
  next command replays a log that a crash left behind, so never delete one (src/pager.stet). The
  exception is a log that's reported as being for another page file, as after copying a backup over
  an old folder. Move that one away, and run `check`.

With a million certificates, the file took 326 MB. `add`, `retry`, `remove` and `next` took 1 to
3 ms, though a change waits for four syncs, which depend on the disk. Importing them all took 1.3 s
and 730 MB of memory.

## What's proved, and what's tested
**Proved, on a model of the disk** (src/disk_model.stet):
- If a reschedule is killed or loses power at any step, or any number of recoveries do, the files
  hold either the queue as it was, or that queue with the new deadline and a count that's one
  higher. The certificate is there exactly once, and no other has changed (`reschedule` in
  src/queue.stet).
- Every other change leaves all of its pages or none, too. A change only succeeds once its pages are
  all that a crash can leave, and the next command that opens the queue sees them.
- `init` makes an empty queue, and only where there was none. After every command, cut off or not,
  the heap is in order, no name is in it twice, and the index leads to every certificate.
- An add, import or removal adds or takes out just the certificates that it was given. Looking a
  name up finds it exactly when it's queued.
- No queued certificate comes before the one that `next` picks. `list` finds each one once, in
  order, and `show` finds the one that was named.

**Proved without that model:**
- The earlier deadline comes first, and names settle every tie.
- The page file is only written after the log has been saved durably, and the log is only removed
  after those writes have been synced. No other code writes to the queue's files.
- Opening the log or the page file only finds none when the system says that it's missing.
- A slot, the header and the log each read back as they were written.

**Where the proofs stop:**
- The model assumes that a log is replaced whole, that a write can tear its own page but no other,
  that a sync which succeeds is durable, and that reads give what was written. It assumes that the
  queue was undamaged, that the lock keeps other runs out, and that nothing else changes the files.
  The few lines in src/storage.stet that keep the model in step with the real calls are taken on
  trust.
- They say that a command which succeeds is right, and not that it succeeds. That recovery finishes,
  and that a sound queue isn't reported as damaged, are only tested.
- For an add, import or removal, the edit is proved and so is the saving, but that the one is handed
  to the other is only tested (`change` in src/queue.stet).
- They leave out the checksums, and end at the engine's answers, before anything is printed.

**Only tested:**
- Recovery on a fuller imitation of a disk. Simulations try kills, power cuts, torn writes and
  failed syncs during each kind of change, and again during recovery. test/kill.py kills the real
  program.
- That each command hands the engine the right request, and what it prints, with its exit code and
  any warning. Which certificates `due` finds, and that the index keeps no leftover links. The
  answers are compared with a simple model, and with `sort` on 100,000 certificates.
- That damaged pages and logs are reported, as is a log for another page file, and outdated pages by
  `list` and `check`.
- Commands that run at the same time, and reading names and times.

**Checked at run time:**
- The checksum of the log, and of each page that's read.
- That a log goes with the page file, by the checksum of page 0, before it's read from or written
  to that file.
- In `list` and `check` alone, that no page is out of date. Any other command may take a page that
  has gone back to an earlier version for your data. Nothing notices a whole queue that has gone
  back. Like a checksum, the total has 32 bits, so it misses about one case in four billion.
- That no bucket of the index overflows. The hash has a random key, so the odds of that are under
  1 in 10^24 for a bucket, and it would stop the command before it saved anything.
