# Reviews

## 2027-01-06, at 180c1f2
I found two bugs. Each takes a restore or a faulty disk. No kill or failed call, by itself, lost a
change or gave a wrong answer.

### What I tried, on the built program
- About 27,000 random changes against a model of my own, on new queues and on the one from before
  expiries. They had many ties, odd names, and times a microsecond either side of each rule. I aimed
  a kill, an I/O error or a full disk at half of them, and again at the 4,100 recoveries that
  followed. Every answer matched. I didn't try real power cuts.
- 53 odd times and waits, odd import lines, piping a queue into itself, closed standard streams,
  files cut short, links, and six callers at once (all 600 retries were counted).
- A million tied certificates with 255-byte names, in reverse order. The import took 11 s, `check`
  4 s, and `set-expiry` 4 ms.
- Replacing the queue during a command, and most of the gaps that README.md and NOTES.md name.

### Bugs
Each starts from queues made like this:

    renewals q init
    seq -f 'h%04g.example 2027-03-01' 0 2999 | renewals q import

**1. If a backup is moved into place late in a change, the command exits with 0, and the backup can
lose a certificate.** Make `q` and `backup`. Kill a retry in `backup`, so that it has a log waiting.
It's still sound: a copy of it passes `check`, and shows h0000.example with a count of 1. Then move
it in while a retry in `q` waits for its last sync.

    strace -o /dev/null -e inject=pwrite64:signal=KILL:when=4 \
      renewals backup retry h0000.example 2027-04-01
    strace -o /dev/null -e inject=fsync:delay_enter=2s:when=4 \
      renewals q retry h0005.example 2027-05-01 &
    sleep 1; mv q q.old; mv backup q; wait

- *Right:* exit 5. NOTES.md says "If another folder or page file is moved into place during a
  change, the command exits with 5", and rule 4 says that a change reported as done is never lost.
  The backup should still have each certificate once (rule 2), or be refused.
- *What it did:* it printed `h0005.example 2027-05-01T00:00:00Z 1` and exited with 0, with no
  warning, but `show` then gave the old deadline and a count of 0. The backup's log was gone too.
  `show h0000.example` said that it "isn't queued", and `due 2030-01-01` left it out, listed
  h0001.example twice, and exited with 0. `check` exited with 4.
- The delay isn't needed. The same move, while an import of 300,000 was writing its pages, also gave
  exit 0 and lost h0000.example.
- If the backup has no log, the retry still exits with 0, and its change is only in `q.old`.
- If only `pages` is moved in, the retry exits with 0 and warns that the change is in the redo log.
  The next command refuses that log, with 4.

**2. Two outdated pages can hide each other from `list`, `expiring` and `check`, far more often than
the one case in four billion that README.md gave.**

    cp q/pages old
    renewals q retry h0526.example 2027-03-02
    renewals q retry h2116.example 2027-03-02
    renewals q add new.example 2027-04-01
    for p in 47 179; do dd if=old of=q/pages bs=4096 skip=$p seek=$p count=1 conv=notrunc; done

- *Right:* all three exit with 4 (rule 7), as `check` does when only page 47 is put back. The file
  as a whole never was like this, so the exception in NOTES.md doesn't apply.
- *What it did:* all three exited with 0. `list` had new.example, and both retries were lost.
- *How often:* I worked out the checksums for each pair from h0241 to h2999, with both retried to
  the same day, for each of 30 days. Of 114 million pairs, 1,445 would be missed, or 1 in 79,000.
- The same pair gets a stray log past rule 8. Copy a fresh `q` to `b`, and kill
  `b retry h0527.example 2027-03-05` at its second pwrite64. Make the two retries in `q`, and copy
  `q/pages` into `b`. Then `b show h0526.example` should exit with 4 and touch neither file. It
  replayed the log, printed the old deadline and count, and exited with 0. `check` then exited with 4.

### For the owner to decide
These work as the tickets, README.md or NOTES.md say, but could hurt. I saw each one.
1. **A corrected expiry can leave no time to renew** (the open question in NOTES.md). On 2027-03-01,
   mistype `renewed x 2037-05-30`, and correct it with `set-expiry x 2027-05-30`. The deadline
   becomes the expiry, so `due` still leaves it out a second before it expires. The ticket's "keeps
   its deadline" would leave it in 2033. Should it get the deadline that `renewed` gives, 2027-04-30?
2. **A certificate that's found to have expired doesn't become due.** With a deadline of 2027-12-01,
   `set-expiry x 2027-02-01` on 2027-03-01 leaves it out of `due` for nine months. `expiring` is the
   only warning.
3. **An inventory run can block `renewed`.** If `set-expiry` records the new expiry first, `renewed`
   says "already", as if it had taken effect. The old deadline and retry count stay.
4. **A stray log beside a damaged page 0 destroys the rest of the file.** With one byte of page 0
   changed, and a log from a queue of 100, `next` cut a queue of 3,000 from 256 pages to 11. It
   exited with 0.
5. **`next` answers from an outdated page,** with exit 0. `check` does report it.
6. **Deleting a log that's waiting loses a change that was reported as done,** and `check` passes.

Also, a wait of `+3m` is three minutes, so `renewed x +3m`, meant as months, is taken without a word.

## 2027-01-06, a second review, at 29844fa
The code hasn't changed since the review above, so I looked where that one didn't. I found two more
bugs. Both are unlikely, since each takes a restore that's partial or badly timed. No kill, failed
call or imitated power cut lost a change or gave a wrong answer.

### What I tried, on the built program
- 8,960 imitated power cuts, against a model. Each 512-byte sector of `pages` was old or new at
  random, and new pages could be missing. In 5,748 of them the log held several changes.
- 6,675 runs with one of 12 errors, or TERM, INT or HUP, at each file call of `retry`, `renewed`,
  `import` and a recovery. Also limits on file size and open files, and a full standard error.
- Queues and logs from four earlier builds, killed at each write, and today's log under those builds.
- Recovering a 2.4 GB log of seven million certificates, which took 6 s, and 500 retries at once,
  which took 1.5 s and were all counted.
- Odd folder names, names that look like options, hard links, repointing a link to the queue during
  a command, and the gaps in NOTES.md that the first review doesn't list.
- I didn't try real power cuts, other users or a network disk.

### Bugs
Each starts from a `q` of 3,000, made as in the first review.

**1. A log is replayed on a page file that's halfway through a different change, and a certificate
is lost.**

    cp -r q b
    strace -o /dev/null -e inject=pwrite64:signal=KILL:when=4 \
      renewals b retry h0000.example 2027-04-01
    strace -o /dev/null -e inject=pwrite64:signal=KILL:when=2 \
      renewals q retry h2500.example 2027-05-01
    cp b/pages q/
    renewals q due 2030-01-01

- *Right:* exit 4, with neither file touched (rule 8). None of the three exceptions in NOTES.md
  applies: page 0 is sound, `cmp` shows that the file isn't as the log found it, and the log is new.
- *What it did:* it replayed the log, removed it, and exited with 0. It left out h0000.example, and
  listed h0001.example twice. `show h0000.example` said that it "isn't queued". `check` exited with
  4, but copying in `b/redo.log` was then too late, as that was "for another page file".
- It takes no lucky pair of checksums, unlike bug 2 above, and no command is running at the copy.
- It also happens with a whole, sound backup. Make `b` by the first two commands, and move it in
  *early* in a change, before any log is saved. NOTES.md promises exit 5, with the new pages left
  alone. The retry wrote to them and exited with 0, and h0000.example was lost.

      strace -o /dev/null -e inject=pread64:delay_enter=2s:when=2 \
        renewals q retry h2500.example 2027-05-01 &
      sleep 1; mv q q.old; mv b q; wait $!

**2. In a queue from the first build, an outdated page 0 turns off the check for outdated pages.**
Make `q` with a build of 91b3ada, and then use today's:

    cp q/pages old
    renewals q set-expiry h0000.example 2027-04-01
    renewals q set-expiry h2000.example 2027-04-01
    dd if=old of=q/pages bs=4096 count=3 conv=notrunc
    renewals q expiring 2030-01-01

- *Right:* `expiring`, `list` and `check` exit with 4 (rule 7). NOTES.md says that such a queue is
  checked from its next change on, and the file as a whole never was like this. The same steps are
  caught in a queue that today's build made.
- *What it did:* all three exited with 0, and `expiring` left out h0000.example, whose expiry was
  lost. `check` still passed after another change.
- With `retry h0000.example 2027-06-01` as the only change, `list` exited with 0, and had
  h0000.example twice and no h0001.example. `check` did report that one.

Bug 1 of the first review isn't limited to changes. A `next` that was replaying a log did the same
when a backup was moved in at its last sync: it exited with 0, and the backup lost its log and
h0000.example.

### For the owner to decide
These could fairly be wanted, or are as NOTES.md says, but could hurt. I saw each one.
1. **An import with an empty cell is misread, with exit 0.** With tabs between the columns and no
   deadline, `x.example<tab><tab>2027-06-01` takes the expiry for the deadline. So it isn't due until
   it expires, and `expiring` never lists it. With no name, a certificate called `2027-05-01` is
   queued. Lines such as `# 2027-01-06` and `#retired.example 2027-02-01` are queued too.
2. **One damaged byte stops `list` and `expiring` altogether,** even on a page with no certificates
   (page 255 of `q`). On page 200 it stopped `due` too, and then no command lists the sound ones.
3. **The log doesn't take the page file's permissions.** With `pages` at mode 600, a kill left a
   `redo.log` at 644, with whole pages in it. With `pages` at 664 and a umask of 077, it left one
   at 600, which would keep the rest of a team out. I only saw the modes.
4. **A restore over the old folder can be undone without a word.** Copy `q` to `b`, kill
   `q remove h0000.example` at its second pwrite64, and run `cp b/* q/`. The next command removes
   the certificate from the restored queue, and `check` passes.
5. **Even with the promised exit 5, a backup that's moved in can lose a change that was reported as
   done.** Its log, with an `add` in it, was replaced. After I moved the stray log away, as README.md
   says to, `check` passed, and that certificate was gone.
6. **A page from another queue is taken for this one's.** With page 2 from a queue that had one
   certificate, due in 2031, `next` offered that one, and `due 2030-01-01` printed none of the 3,000.
   Both exited with 0. `check` does report it.
