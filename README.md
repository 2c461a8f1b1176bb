# Frame Offset Journal

`offsets` is a command that keeps track of where the fixtures and tools of a robot cell are. They
drift as they're bumped or replaced, so a technician recalibrates them now and then. The program
writes every correction to a journal, and can tell you what changed, when, and who changed it. If
the power fails during a calibration, the next shift still starts with offsets that it can trust.

A **frame** is a fixture or a tool, such as a vise, under a name that you choose. Its **offset** is
its position and rotation relative to the robot's base, on six axes. The axes `x`, `y` and `z` are in
millimeters, and `rx`, `ry` and `rz` are in degrees, all with up to three decimal places. Each axis
has a low and a high **limit**, and a correction that would take it past one is rejected.

A **session** is one calibration, whose corrections only make sense together. None of them applies
until you **commit** the session, and then they all do. A session that's canceled, or cut off by a
crash or a power cut, changes no offset. Only one session is open at a time, and each gets a number.

## Running a calibration

Build the program with `stet release -o out/offsets`. Its first argument is the folder that holds the
cell's journal, which the first session creates. A session takes the technician's name, and reads
lines that you type or pipe in. It answers each edit with the frame's new offset.

Here Ann sets up a vise. It starts at 500 mm on `x`, where it has to stay between 495 and 505.

```console
$ out/offsets cell session ann <<END
add vise x=500:495..505 y=0:-5..5 rz=90:88..92
commit
END
journal: journal wasn't in cell, so a new empty one was created there
session 1 is open: add, jog or limit frames, then commit or cancel
vise x=500.000 y=0.000 z=0.000 rx=0.000 ry=0.000 rz=90.000
session 1 is committed
```

Later the vise is bumped, and Bob corrects it. Such a correction is called a **jog**. He mistypes his
second one, and takes it back.

```console
$ out/offsets cell session bob <<END
jog vise x=0.25 rz=-0.1
jog vise y=4.5
undo
jog vise y=1.5
commit
END
session 2 is open: add, jog or limit frames, then commit or cancel
vise x=500.250 y=0.000 z=0.000 rx=0.000 ry=0.000 rz=89.900
vise x=500.250 y=4.500 z=0.000 rx=0.000 ry=0.000 rz=89.900
line 2 is undone
vise x=500.250 y=0.000 z=0.000 rx=0.000 ry=0.000 rz=89.900
vise x=500.250 y=1.500 z=0.000 rx=0.000 ry=0.000 rz=89.900
session 2 is committed
```

Now you can see where the vise is, and how far it moved from session 1 to session 2.

```console
$ out/offsets cell show
frame        x      y      z     rx     ry      rz
vise   500.250  1.500  0.000  0.000  0.000  89.900
$ out/offsets cell compare 1 2
frame  at            x      y      z     rx     ry      rz
vise   1       500.000  0.000  0.000  0.000  0.000  90.000
vise   2       500.250  1.500  0.000  0.000  0.000  89.900
vise   change    0.250  1.500  0.000  0.000  0.000  -0.100
```

A session understands these lines. It skips blank ones, and comments, which start with `#`.

| Line | What it does |
|-|-|
| `add FRAME AXIS=START:LOW..HIGH ...` | Adds a frame. An axis that's left out is held at 0. |
| `jog FRAME AXIS=AMOUNT ...` | Corrects a frame by these amounts. |
| `limit FRAME AXIS=LOW..HIGH` | Changes an axis's limits, which have to include its present value. |
| `revert N [FRAME ...]` | Takes back what session N changed, in all frames or in these. |
| `undo` | Takes back this session's latest `add`, `jog`, `limit` or `revert` that isn't undone yet. |
| `commit` | Applies the session and exits. After a rejected line, you have to type `commit anyway`. |
| `cancel` | Discards the session and exits, as the end of the input does. |

These commands read the journal. They work while a session is open, and see only committed offsets.

| Command | What it prints |
|-|-|
| `show [FRAME]` | Every frame's offset, or one frame's with its limits. |
| `history FRAME` | Every edit of the frame, and what became of its session. |
| `sessions` | Every session, with its number and the frames that it edited. |
| `compare FROM TO` | The offsets that differ between two points. A point is a session's number, a date such as `2027-01-06`, which means the end of that day in UTC, or a time such as `2027-01-06T14:00:00-05:00`. |

## The fine print

**Reverts.** A revert puts back each value, and each axis's pair of limits, that differs between just
before session N and its commit. Everything else stays, including later corrections to other axes and
the frames that N added. It's rejected whole if N isn't committed, if there's nothing to revert in N
or in a named frame, if something that would go back is no longer as N left it, or if the result
would be outside its limits. To clear the way, revert the later session first. Like any edit, a
revert only applies if its session commits, and can be reverted in turn.

**Undos.** After an undo, the session goes on as if that line had never been typed, and another undo
takes back the one before. The answer names the line, and gives the offset of each frame that it
edited, or says that a frame which it added is no longer one. An undo passes over rejected lines, and
is rejected itself if there's nothing left to undo. `history` lists an undone line and its undo, but
`sessions` leaves them out.

**Names.** A new frame's name may only have printable ASCII characters other than `=` and the space,
so that it can't pass for another. An older frame with another kind of name can still be used.
Technicians' names needn't be ASCII.

**Piped input.** At a terminal, a commit takes effect at once. Otherwise it takes effect when the
input ends, so **a program that drives a session has to close its input**. Only blank lines and
comments may follow it. Any other line, even `cancel`, is rejected, and the session is discarded.

**Line endings.** Only a line feed ends a line, and carriage returns at either end are ignored. A line
that has one inside it, with more than white space on both sides, is rejected, even if it's a comment.

**An input file that changes.** If the input is a file, and its size, its time of modification or its
lines change before the commit, the session is discarded. A `touch` counts too, but a file that's
renamed, removed or replaced by a rename is applied whole, as it was. The check has these limits:
- It covers the time from the program's start until just before the commit is written.
- It misses a change that keeps the size and the time, if that came before the session opened or is
  put back before the session reads it. No mix of old and new lines comes of that.
- If the file was partly read before the session, or is open for writing too, only its size and time
  are checked, and only where `/dev/stdin` leads to it. A change that keeps both can then commit a mix.
- A file behind a pipe, as with `cat file |`, isn't checked.

**Readers.** A command that reads the journal doesn't hold up a session, unless it has to read again
under the folder's lock. It does that if it finds a commit that `last-commit` didn't name when it
started, or one of the log's files missing. After a killed session it can also do so with no new
commit, if it overlaps the start of the next session. If it's suspended there, the session's next
write waits.

### Exit codes

| Code | Meaning |
|-|-|
| 0 | Done. For a session, it's committed, even if the line that says so couldn't be printed. |
| 1 | The session was discarded, or there's no such frame or session. |
| 2 | The command line is wrong. |
| 3 | Nothing was committed: another session is open, the journal is missing or damaged, the input changed, or a read or write failed. |
| 4 | The disk failed during the commit. Look at `history` before you repeat the session. |
| Other | It was killed or it crashed, or `--help` couldn't be printed. Treat a session as for 4. |

### The cell's folder, and what to do after damage

Back up the whole folder, while no session is open. `journal.0` and `journal.1` are the log, which
only their owner can read. It's never trimmed, and each command replays all of it. A million
corrections take 70 MB on disk, and about a second and 250 to 350 MB of memory to replay. A revert or
an undo costs about as much as a jog for each frame that it changes, in up to about twice the memory.

The log moves between its two files now and then, and the one that's not in use has 64 bytes. If that
one is missing, nothing is lost. Any command puts it back, or exits with 3 and says why it can't.

`last-commit` names the last committed session, so that a log which has lost its end is noticed.
Every command refuses a damaged journal with exit code 3, and says what's wrong:

| It says | What helps |
|-|-|
| `session N was committed, but that record is gone` | The log has lost its end. Restore a backup, or remove `last-commit` to go on from the last whole session that's left. The next session writes it again. If the larger of the log's two files is missing, no session is left, and only a backup helps. |
| `last-commit doesn't hold a session's number` | Remove `last-commit`. Until it's written again, a lost commit isn't noticed. |
| `its log can't be read, so restore a backup` | Only a backup helps, and removing `last-commit` doesn't. The log has a flipped bit, say, or is cut in the part that was copied when it last moved between its two files. It's left as it is. |
| `this build can't replay its record N` | The log is whole, but a later build has written to it, as a build from before `revert` or `undo` finds. Use that later build, and keep the log. |

## What's proved, and what's only tested

These rules are proved of the engine that works out the offsets in memory:
- No offset is ever outside its limits. An edit to a known frame, or an add of a new one, is rejected
  only if it would break a limit, and the rejection carries the first such axis. An accepted edit does
  exactly what it asks.
- Only a commit changes the cell's frames, and it makes them exactly what the session had. The offsets
  after any session are those that the committed sessions recorded.
- A revert puts back exactly the values and limits that it covers, and overwrites none that differs
  from what session N left. It's rejected just when one of the four reasons above applies, and then
  changes nothing.
- An undo takes back the latest line that stands, and is rejected just when there's none. A commit
  gives the frames that the accepted lines would have given without the undone ones, and a later
  revert takes back the same. The lines that `sessions` counts are just those that weren't undone.
- The history keeps every accepted edit, in order, and no edit alters an earlier session's record.
- Replaying the entries that sessions journaled refuses none, and gives the last commit's frames.

These are proved of the commands:
- An edit, a revert, an undo or a commit only succeeds once the log has accepted its entry. A session
  that has opened returns 0 just if its commit succeeded.
- Nothing is shown, and no session begins, if `last-commit` is garbled or names a session that isn't
  committed in the log. If the log ends in a later commit, it's recovered before that's shown.
- A session only commits after a line that reads as `commit`, or as `commit anyway` once a line has
  been rejected. By then it has tried each edit, revert and undo that it read, has read no `cancel`,
  and has checked its input for changes.
- A piped session only commits after its input has ended, and if no notice of a rejection was lost.
  The reason that follows a notice can still be lost.
- A line with a carriage return inside it is never skipped or obeyed, and no frame is added under a
  name that isn't allowed.

The proofs stop at the files, and at the text that's read and printed. The rest is only tested:
- That a restart from the files gives the last commit, and that offsets which were shown are never
  taken back. The tests simulate kills, power cuts and disk faults, and pause commands at each file
  operation.
- That only one session is open at a time, and that a reader doesn't hold one up, except as above.
- That damage gets the right advice, that a changed input file is noticed, and that each failure has
  the right exit code.
- That a session hands the engine just the lines that were typed, once each and in order, and that only
  blank lines and comments may follow a piped commit.
- How lines and dates are read, and all that's printed. That includes the line that an undo names, the
  frames that a revert or an undo is listed under, the reason that's given when several apply, and the
  warning about a wrong clock. The tests compare whole runs of sessions with a plain model.

Speed and memory were measured by hand, apart from a test that `history` copies no edits.

## The code

src/model has the offsets and their rules, src/journal is the storage engine, and src/technician is
the command's input and output. src/tests has the tests of the whole program, by subject, and the
scripts in test/ try the built one. NOTES.md lists the rules that this page leaves out.
