# Reviews

## 2027-01-07, at ab11270
One bug, which takes an input file that changes during its session. None in `undo` or `revert`.

### Bug: a session whose input file is changed under it commits the wrong thing, and exits with 0
Input, on a cell with `add a x=0:0..9999` and `add b x=0:0..9999` committed:

```sh
{ yes 'jog a x=1' | head -n 2000; echo commit; } > lines
{ yes 'jog b x=1' | head -n 2000; echo commit; } > next
offsets cell session bob < lines | { read -r _; read -r _; cp next lines; cat > /dev/null; }
offsets cell show
```

- **Right answer:** one whole calibration (a=2000, b=0), or a discarded session that says why.
  SPEC.md says that a session's corrections only make sense together, and none is left half-applied.
- **What it did:** it committed a=410, b=1590, the start of one calibration and the end of the other,
  with nothing on standard error. That was so in three runs of three, and with 500 jogs too.
- **The same with `echo cancel >> lines` in place of the `cp`,** or with more jogs appended.
  README.md says that any such line after the commit discards the session, and NOTES.md's rule 8 that
  each request is applied or reported. It committed a=2000 in silence, though the lines were added
  long before it reached the commit.

It's narrow. The mix took a file over 4 KB, and a new one at least as long, whose lines start at the
same places. A file that was cut short gave exit code 3, and one replaced by `mv` was applied whole.

### For the owner to decide
README.md or NOTES.md names each of these. I saw each, and each could hurt.
- **`sessions` says `reverted 2` for a committed session whose revert was undone.** Someone who
  checks there that a bad calibration was taken back is misled, since its offsets are still in force.
- **At a terminal, a paste of `jog`, `commit`, `jog`, `commit` applies only the first jog,** and exits
  with 0. The same lines in a pipe are refused.
- **A commit that `last-commit` couldn't record can be lost unnoticed.** The session warns, but exits
  with 0. With the older log then put back, `show` gave the older offsets and no warning.
- **A wrong clock that leaves the stamps in order hides a correction.** With the clock 8 days slow
  for one session, `compare` over the last two days said `no offset differs`, and no more.
- **A log that loses only discarded sessions uses their numbers again,** and their history is gone.

Two more, which neither names:
- **Without `journal.1`, a 64-byte file that looks like a rotated log,** `show` says "session 2 was
  committed, but that record is gone". It isn't gone, and the next session mends the folder. But
  README.md's advice for that case is to restore a backup, which would lose the later commits.
- **If standard error fails after `line 1 is rejected: `,** the reason is lost, and a piped
  `commit anyway` still exits with 0. I saw that only by injecting the fault.

### What I tried, and found right
- 22,500 drawn sessions against a model written from the tickets, with odd names and values up to a
  trillion: every answer and rejection, and then `show`, `history` and `compare`.
- Odd numbers, ranges, dates, folder names and line endings, and a session at a real terminal.
- About 1,100 runs with a kill or a disk error injected at a system call, and a minute of three
  writers, often killed, against three readers. No session was half-applied or lost.
- The log cut, and a bit flipped, at every byte. Its files and folder removed, replaced or linked,
  during a session and between two. Closed standard streams, and the program piped into itself.
- A journal with names outside ASCII from the build at 39afcc5, reverted and undone by this one.
- Journals of a million jogs, limits, reverts or undos, and one of 100,000 frames. Each command that
  reads them took under two seconds.

## 2027-01-07, at b9be065, a second look
Two small bugs. Neither gave wrong offsets or lost a commit. The code is as it was at the review
above, so that one's bug is still open.

### Bug: removing `last-commit` often doesn't get a cell going after its log is cut short
Input, with no crash or fault before the cut. The loop ended after 12 sessions, in three runs of three:

```sh
printf 'add a x=0:0..9999\ncommit\n' | offsets cell session ann
until [ "$(wc -c < cell/journal.0)" = 64 ]; do
  printf 'jog a x=1\ncommit\n' | offsets cell session bob
done
truncate -s 400 cell/journal.1
rm cell/last-commit
offsets cell show
```

- **Right answer:** the offsets of the last whole session that's left. For a log that has lost its
  commit, README.md says "remove `last-commit` to go on from the last whole session". With the same
  cut one session earlier, when the log is still in `journal.0`, that works, and gives a=1.
- **What it did:** `show` said `the journal is damaged: the journal is damaged`, and exited with 3.
  `session` exited with 3 too, so without a backup the cell can't be used.

It takes a cut into what was written before the log last moved between its two files. A cell in use
soon has such a part: the log moved after a kill, and in 10 of 600 sessions that followed a clean one.

### Bug: a reader holds up a session, though there's no new commit
Input, on a journal of a million jogs, whose `last-commit` is up to date:
1. Kill a session as it writes a jog (I used `strace -e inject=fdatasync:signal=KILL:when=2`).
2. Start the next session, and start `show` 0.2 to 1.2 seconds later.
3. Suspend `show` once /proc/locks lists it, and type a jog in the session.

- **Right answer:** the jog is answered at once. NOTES.md says that readers don't hold up a session,
  except one that finds a commit which `last-commit` didn't name. README.md says the same of a slow
  or suspended reader. Here nothing was committed after `show` started, or by the killed session.
- **What it did:** the jog got no answer until I resumed `show`, 15 seconds later, in six runs of six.
  A log of five sessions did the same, with the reader slowed by `strace`.

It's narrow, since a reader that isn't suspended or slow takes about a second at that size.

### For the owner to decide
- **A comment that ends in a lone CR hides the requests after it.** Piped in,
  `# probe run\rjog a x=1\rjog b x=1\r\ncommit\n` says that it's committed, and exits with 0, but moves
  nothing and reports nothing. `commit\n# done\rcancel\r` commits. It takes mixed line endings, as when
  a script adds the `commit` to an instrument's output. No page says what ends a line, so rule 8 may
  or may not cover it.
- **One commit that's stamped far in the future spoils `compare` by dates from then on.** NOTES.md
  names this. After one stamped 2106, and two real corrections on January 5 and 6, comparing those
  days said `no offset differs`, and exited with 0. It did warn on standard error.

### What I tried, and found right
- About 28,000 power cuts, made by replaying the built program's file calls up to a drawn one, and
  keeping drawn sectors of what wasn't synced. They came in runs of up to 40, so they also hit a
  cell's creation and its recoveries. No session was half-applied, and none that was told or shown
  as committed was lost. A real power cut is still untried.
- About 35,000 runs with up to three kinds of disk error at once, many of them lasting, and limits on
  file size and open files. The exit code was true each time, and the next clean run worked.
- A log that had moved between its files, cut, flipped and zeroed at every byte, and each file
  removed and put back. None gave wrong offsets while `last-commit` was there.
- The built program under a wrong clock: ties, midnight, 1969, 1970, 2038 and 2106.
- Signals between a piped `commit` and the end of the input. Input from a socket that's reset, a
  non-blocking pipe, a half-read file, and a terminal that hangs up.
- Frames called `-h`, `--` or `#1`, a name of 70 MB, odd technicians, and a million six-axis jogs.
- Journals from the builds at c40f910, 9cd5af9 and 39b19c8, continued by this one. Those builds then
  refused them, and left the files alone.
