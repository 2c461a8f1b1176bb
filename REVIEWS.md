# Reviews

## 2027-01-07, at ab11270
One bug, which takes an input file that changes during its session. None in `undo` or `revert`.

### Bug: a session whose input file is changed under it commits the wrong thing, and exits with 0
Input, on a cell with `add a x=0:0..9999` and `add b x=0:0..9999` committed:

```sh
{ yes 'jog a x=1' | head -n 2000; echo commit; } > lines
{ yes 'jog b x=1' | head -n 2000; echo commit; } > next
offsets cell session bob < lines | { read -r _; read -r _; cp next lines; cat > /dev/null; }
offsets cell show
```

- **Right answer:** one whole calibration (a=2000, b=0), or a discarded session that says why.
  SPEC.md says that a session's corrections only make sense together, and none is left half-applied.
- **What it did:** it committed a=410, b=1590, the start of one calibration and the end of the other,
  with nothing on standard error. That was so in three runs of three, and with 500 jogs too.
- **The same with `echo cancel >> lines` in place of the `cp`,** or with more jogs appended.
  README.md says that any such line after the commit discards the session, and NOTES.md's rule 8 that
  each request is applied or reported. It committed a=2000 in silence, though the lines were added
  long before it reached the commit.

It's narrow. The mix took a file over 4 KB, and a new one at least as long, whose lines start at the
same places. A file that was cut short gave exit code 3, and one replaced by `mv` was applied whole.

### For the owner to decide
README.md or NOTES.md names each of these. I saw each, and each could hurt.
- **`sessions` says `reverted 2` for a committed session whose revert was undone.** Someone who
  checks there that a bad calibration was taken back is misled, since its offsets are still in force.
- **At a terminal, a paste of `jog`, `commit`, `jog`, `commit` applies only the first jog,** and exits
  with 0. The same lines in a pipe are refused.
- **A commit that `last-commit` couldn't record can be lost unnoticed.** The session warns, but exits
  with 0. With the older log then put back, `show` gave the older offsets and no warning.
- **A wrong clock that leaves the stamps in order hides a correction.** With the clock 8 days slow
  for one session, `compare` over the last two days said `no offset differs`, and no more.
- **A log that loses only discarded sessions uses their numbers again,** and their history is gone.

Two more, which neither names:
- **Without `journal.1`, a 64-byte file that looks like a rotated log,** `show` says "session 2 was
  committed, but that record is gone". It isn't gone, and the next session mends the folder. But
  README.md's advice for that case is to restore a backup, which would lose the later commits.
- **If standard error fails after `line 1 is rejected: `,** the reason is lost, and a piped
  `commit anyway` still exits with 0. I saw that only by injecting the fault.

### What I tried, and found right
- 22,500 drawn sessions against a model written from the tickets, with odd names and values up to a
  trillion: every answer and rejection, and then `show`, `history` and `compare`.
- Odd numbers, ranges, dates, folder names and line endings, and a session at a real terminal.
- About 1,100 runs with a kill or a disk error injected at a system call, and a minute of three
  writers, often killed, against three readers. No session was half-applied or lost.
- The log cut, and a bit flipped, at every byte. Its files and folder removed, replaced or linked,
  during a session and between two. Closed standard streams, and the program piped into itself.
- A journal with names outside ASCII from the build at 39afcc5, reverted and undone by this one.
- Journals of a million jogs, limits, reverts or undos, and one of 100,000 frames. Each command that
  reads them took under two seconds.
