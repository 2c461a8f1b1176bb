# Frame Offset Journal

`offsets` keeps a robot cell's frame offsets, and journals every jog correction. Corrections are
made in calibration sessions. After a crash or a power cut, each session is either applied
completely or discarded entirely.

## Using it

Build it with `stet release -o out/offsets`. Its first argument is the cell's folder, which the
first session creates.

```sh
out/offsets cell session ann <<END
add vise x=500:495..505 y=0:-5..5 rz=90:88..92
commit
END

out/offsets cell session bob <<END
jog vise x=0.25 rz=-0.1
jog vise y=1.5
commit
END

out/offsets cell show                            # every frame's committed offset
out/offsets cell show vise                       # one frame, with its limits
out/offsets cell history vise                    # every edit, and what became of its session
out/offsets cell sessions                        # every session, and the frames that it edited
out/offsets cell compare 2027-01-06 2027-01-07   # what changed between two dates
out/offsets cell compare 1 2                     # or between the ends of two sessions
```

A session reads these lines, typed or piped, and answers each edit with the frame's new offset.

| Line | What it does |
|-|-|
| `add FRAME AXIS=START:LOW..HIGH ...` | Adds a frame. An axis that's left out is held at 0. |
| `jog FRAME AXIS=AMOUNT ...` | Corrects a frame by these amounts. |
| `limit FRAME AXIS=LOW..HIGH` | Changes an axis's limits, which have to include its present value. |
| `revert N [FRAME ...]` | Takes back what session N changed, in all frames or in these. |
| `undo` | Takes back this session's latest `add`, `jog`, `limit` or `revert` that isn't undone yet. |
| `commit` | Applies the session and exits. After a rejected line, it takes `commit anyway`. |
| `cancel` | Discards the session and exits, as the end of the input does. |

Only a line feed ends a line. Carriage returns at either end of a line are ignored. A line that has
one inside it, with more than white space on both sides, is rejected, even if it's a comment.

At a terminal, a commit takes effect at once. Otherwise it has to be the last request, and takes
effect when the input ends, so **a program that drives a session has to close its input**. Blank
lines and comments may follow it. Any other line, even `cancel`, is rejected, and the session is
discarded with exit code 1. If the rest can't be read, it's discarded with 3.

If the input is a file, and it's overwritten, cut short or added to before the commit, the session is
discarded with exit code 3, and says `the input changed during the session`. A file that's renamed,
removed or replaced by a rename is still applied whole, as it was. What's noticed has these limits:
- A change shows in the file's size, its time of modification or its lines. So a `touch` counts too.
- The file is last checked once all of it has been read, just before the commit is written. A change
  after that isn't noticed, and the file is applied as it was. Nor is one before the program starts.
- The lines are compared from when the session opens. A change that keeps the size and the time is
  missed if it came before that, or is put back before the session reads it. No mix comes of that.
- If some of the file was read before the session, or it's open for writing too, only its size and time
  are checked, and only where `/dev/stdin` leads to it. A change that keeps both can then commit a mix.
- A file behind a pipe, as with `cat file |`, isn't checked.

A revert puts back each value, and each axis's pair of limits, that differs between just before
session N and its commit. Everything else stays, including later corrections to other axes and the
frames that N added. It's rejected whole if N isn't committed, if there's nothing to revert in N or
in a named frame, if something that would go back is no longer as N left it, or if the result would
be outside its limits. To clear the way, revert the later session first. Like any edit, a revert
only applies if its session commits, and can be reverted in turn. `sessions` gives the numbers.

After an undo, the session goes on as if that line had never been typed, and another undo takes back
the one before. It answers `line 3 is undone`, and then gives the offset of each frame that line 3
edited, or says that a frame which it added is no longer one. It passes over rejected lines, which
still call for `commit anyway`, and is rejected itself if there's nothing left to undo. An undone
line stays on record: `history` lists it and its undo. `sessions` leaves it out, so a session whose
lines were all undone has only its heading there.

A new frame's name may only have printable ASCII characters other than `=` and the space, so that
none can hide an invisible or look-alike one. A frame that a journal already holds under another
name can still be jogged, limited, shown and compared. Technicians' names needn't be ASCII.

The axes are `x`, `y` and `z` in millimeters, and `rx`, `ry` and `rz` in degrees, with up to three
decimal places. In `compare`, a date means the end of that day in UTC. A time such as
`2027-01-06T14:00:00-05:00` works too.

| Exit code | Meaning |
|-|-|
| 0 | Done. For a session, it's committed, even if the line that says so couldn't be printed. |
| 1 | The session was discarded, or there's no such frame or session. |
| 2 | The command line is wrong. |
| 3 | Nothing was committed: another session is open, the journal is missing or damaged, the input changed, or a read or write failed. |
| 4 | The disk failed during the commit. Look at `history` before you repeat the session. |
| Other | It was killed or it crashed, or `--help` couldn't be printed. Treat a session as for 4. |

## The cell's folder

`journal.0` and `journal.1` are the log, which only their owner can read. It's never trimmed, and
each command replays all of it. A million corrections take 70 MB on disk, and about a second and
250 to 500 MB of memory to replay, depending on how they're spread over sessions. A revert or an undo
costs about as much as a jog for each frame that it changes, in about twice the memory at most. Back
up the whole folder, while no session is open.

The log moves between its two files now and then, and the one that's not in use has 64 bytes. If that
one is missing, nothing is lost. Any command puts it back, or exits with 3 and says why it can't.

`last-commit` names the last committed session, so that a log which has lost its end is noticed.
Every command refuses a damaged journal with exit code 3, and says what's wrong:

| It says | What helps |
|-|-|
| `session N was committed, but that record is gone` | The log has lost its end. Restore a backup, or remove `last-commit` to go on from the last whole session that's left. The next session writes it again. If the larger of the log's two files is missing, no session is left, and only a backup helps. |
| `last-commit doesn't hold a session's number` | Remove `last-commit`. Until it's written again, a lost commit isn't noticed. |
| `its log can't be read, so restore a backup` | Only a backup helps, and removing `last-commit` doesn't. The log has a flipped bit, say, or is cut in the part that was copied when it last moved between its two files. It's left as it is. |
| `this build can't replay its record N` | The log is whole, but a later build has written to it, as a build from before `revert` or `undo` finds. Use that later build, and keep the log. |

## What's proved, and what's tested

The rules for edits, reverts and undos are proved of the engine that works them out in memory. That a
session hands it just the lines that were typed, once each and in order, and adds no rejection of its
own, is only tested.

Proved of the offsets:
- No offset is ever outside its limits. An edit to a known frame, or an add of a new one, is rejected
  only if it would leave an axis outside them, and the rejection carries the first such axis.
- An accepted edit does exactly what it asks. A jog moves each axis by its amount, an add gives the
  offset and limits that it names, and a limit sets that axis's limits. Nothing else changes.
- Only a commit changes the cell's frames, and it makes them exactly what the session had in memory.
  A new session starts with nothing left from one that didn't commit.
- The offsets, now or after any earlier session, are those that the committed sessions recorded.

Proved of a revert:
- An accepted revert puts back exactly the values and limits that session N changed, in all frames
  or in those that it names, and changes nothing else. A rejected one changes nothing.
- It never overwrites a value or a pair of limits that differs from what session N left.
- It's rejected just when one of the four reasons above applies, and the reason that it carries is
  true. Which one is given when several apply is only tested.

Proved of an undo:
- It leaves the session with exactly the frames, values and limits that it had just before the undone
  line. It's rejected just when the open session has no edit or revert left, and then changes nothing.
- A commit gives the frames, values and limits that the accepted lines would have given without the
  undone ones. That leaves out a rejected line, even if an undone one caused its rejection.
- The lines that `sessions` counts are just those that weren't undone. Naming their frames and the
  sessions that they reverted is only tested.
- Undone lines make no difference to whether a later revert is accepted, or to what it takes back.
  That they make none to its answer or its reason for rejection is only tested.

Proved of a replay and the history, where an edit may also be a revert or an undo:
- Replaying the entries that sessions journaled refuses none of them. It gives exactly the frames of
  the last commit, limits included, whatever was journaled after that.
- An edit or a commit only succeeds once the log has accepted its entry, which reads back as just
  what memory got. An edit that fails leaves memory as it was.
- No edit alters the record of an earlier session, which `history` and `compare` report from.
- The history keeps every accepted edit, in order, even if it was undone or its session was
  discarded. A frame's history has all of its own edits, under the right sessions, and no others.
  Which frames a revert or an undo is listed under is only tested.

These proofs stop at the log's files. That the log hands back each record that it accepted, in
order, and that each is passed on to the replay, is only tested here.

Proved of the commands:
- A `last-commit` that's garbled or unreadable is never taken for a missing one. Nothing is shown, and
  no session begins, unless the session that it names is committed in the log.
- If the log ends in a commit that `last-commit` doesn't name, it's only shown after the log has been
  recovered. That recovery makes it survive a power cut is only tested.
- No session begins without trying to bring `last-commit` up to date.
- A reader that takes no lock only shows the commit that `last-commit` names.
- A session only commits after a line that reads as a commit.
- Once a session has opened, the program returns 0 just if its commit succeeded. It's only tested that
  a session which can't open never exits with 0, that lost output doesn't change a 0, and that each
  failure has the right code.
- Once a line has been rejected, a session doesn't commit without a line that reads as
  `commit anyway`.
- A piped session only commits after its input has ended, and never if it has read a `cancel`.
- A session only commits if its input was checked for changes after its last line was read. That the
  check notices a change is only tested, on the built program too.
- A line with a carriage return inside it is never skipped as a comment, or taken for a request.
- Before a commit, each line that was read has been parsed, and each edit, revert or undo tried.
- A piped session that has left out a line only commits if it has since written to standard error,
  and no notice of a rejection was lost. The reason that follows a notice can still be lost.
- A new frame's name only has printable ASCII characters other than `=` and the space. That all such
  names are accepted is only tested.

The compiler checks that only one function opens the log to write and only one appends to it, and
each has to be handed the lock.

Only tested:
- That a restart from the files gives the last commit's frames. The tests simulate kills, power
  cuts and disk faults, and damage the log. They compare runs of adds, jogs, limits, reverts and
  undos with a plain model, in each answer and in `show`, `history`, `sessions` and `compare`.
- That a damaged log gets the right advice, and that no commit is called gone while the log holds it.
  The tests cut the log and flip its bits, and follow the advice. They also remove any of the files.
- That a reader never sees a commit that the disk then refuses, or that a power cut takes back. The
  tests pause a commit, and a reader, at each file operation.
- That a slow or suspended reader doesn't hold up a session, unless it has had to take the lock. After
  a killed session, one that overlaps the next session's start can take it, with no new commit.
- That only one session is open at a time, which rests on a file lock.
- That only blank lines and comments may follow a piped commit, and that one at a terminal doesn't
  wait. The tests compare drawn inputs with a plain model.
- That a frame with an older name outside ASCII can still be used.
- That `compare` warns when a wrong clock has stamped the commits around a date out of order.
- Reading the typed lines and dates, and all that's printed. That includes the answer to a revert or
  an undo, and the lines of `show`, `history`, `sessions` and `compare`.

How fast a journal with many reverts or undos opens was measured by hand.

The code has three layers: src/model is the offsets and their rules, src/journal is the storage
engine, and src/technician is the command's input and output.
