# renewals

A crash-safe queue of certificate renewal deadlines and retry counts. It keeps them in a priority
heap, in a file of fixed-size pages, and saves each change in a redo log first.

## Using it
Build it with `stet build`, which writes tmp/main, and put that on your PATH as `renewals`.

    $ renewals certs init
    $ renewals certs add shop.example 2027-03-01
    shop.example 2027-03-01T00:00:00Z 0
    $ printf 'mail.example 2027-02-01\napi.example 2027-06-01\n' | renewals certs import
    $ renewals certs next
    mail.example 2027-02-01T00:00:00Z 0
    $ renewals certs retry mail.example 2027-03-01T09:30:00Z
    mail.example 2027-03-01T09:30:00Z 1
    $ renewals certs due 2027-04-01
    shop.example 2027-03-01T00:00:00Z 0
    mail.example 2027-03-01T09:30:00Z 1
    $ renewals certs remove shop.example
    shop.example 2027-03-01T00:00:00Z 0

The first argument is the queue's folder. A certificate is printed as its name, its deadline in UTC
and its retry count. A name is one word of up to 255 bytes. A time is a date (the start of that day
in UTC), an RFC 3339 time, or a wait from now, such as `+6h` or `+30d`.

| Command | What it does |
|-|-|
| `init` | Makes an empty queue |
| `add NAME TIME` | Queues a certificate |
| `import` | Queues each `NAME TIME` line of standard input, or none of them if one is refused |
| `remove NAME` | Takes a certificate off the queue |
| `retry NAME TIME` | Reschedules it after a failed attempt, and raises its retry count by one |
| `next` | Prints the one that's due soonest, and leaves it queued. Ties go by name |
| `due [TIME]` | Prints those that are due by then, or by now, soonest first |
| `show NAME`, `list` | Prints one, or all of them in order |
| `check` | Reads every page, and reports any that's damaged or out of date |

| Exit code | What it means |
|-|-|
| 0 | It's done, and any change is on the disk |
| 1 | It was refused, as when the name is already queued, or isn't |
| 2 | The command line or the input is wrong |
| 3 | A file couldn't be read, or the folder couldn't be made or locked |
| 4 | The queue is damaged |
| 5 | The disk failed or was full, and the change may or may not have been saved |
| 6 | It's done, but the output was lost |

Codes 1 to 4 change no certificate. After a kill or a 5, look with `show` before you repeat a
`retry`, since each one that takes effect counts as an attempt. Commands that run at the same time
take turns.

## How it works
- **The page file,** `pages`, has 4,096-byte pages, each with a checksum. Each position in the heap
  has 15 children, which share a page, so a million certificates make seven levels. A hash index in
  the same file finds a name's position by reading one page (src/layout.stet). Page 0 has the total
  of the other pages' checksums, so `list` and `check` notice a page that's out of date. The other
  commands don't (NOTES.md).
- **The redo log,** `redo.log`, holds the new contents of each page that a change touches. It's
  saved first, then the pages are written and synced, and then it's trimmed, by removing it. The
  next command replays a log that a crash left behind, so never delete one (src/pager.stet).

With a million certificates, the file took 326 MB. `add`, `retry`, `remove` and `next` took 1 to
3 ms, though a change waits for four syncs, which depend on the disk. Importing them all took 1.3 s
and 730 MB of memory.

## What's proved, and what's tested
**Proved:**
- Given a heap that's in order, the moves that are planned for an add, a removal or a reschedule
  leave it in order, and lose or repeat no certificate. No certificate in such a heap comes before
  the one that `next` picks. The earlier deadline comes first, and names settle every tie.
- A reschedule gives the heap the certificate that was found under that name, with the new deadline
  and a count that's one higher.
- A certificate reads back from its slot as it was written. No two positions share a slot, and no
  slot is on a page of the index or the header. A new bucket only takes names from the one that's
  split.
- The page file is only written after the log has been saved durably, and the log is only removed
  after those writes have been synced. No other code writes to the queue's files. An add, import,
  removal or reschedule only succeeds once a log has been saved.

**Only tested:**
- That the heap's reads and moves reach the right pages, that the index follows them, and what the
  commands print. These are compared with a simple model, and with `sort` on 100,000 certificates.
- That recovery gives the old state or the new one, and loses nothing that was reported as done.
  Simulations try kills, power cuts, torn writes and failed syncs during each kind of change, and
  again during recovery. test/kill.py kills the real program.
- Commands that run at the same time, and reading names and times.

**Checked at run time:** the checksum of the log and of each page that's read, and that no bucket of
the index overflows. The hash has a random key, so the odds of that are under 1 in 10^24 for a
bucket, and it would stop the command before it saved anything.
