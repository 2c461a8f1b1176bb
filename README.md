# Frame Offset Journal

`offsets` keeps a robot cell's frame offsets, and journals every jog correction. Corrections are
made in calibration sessions. After a crash or a power cut, each session is either applied
completely or discarded entirely.

## Using it

Build it with `stet release -o out/offsets`. Its first argument is the cell's folder, which the
first session creates.

```sh
out/offsets cell session ann <<END
add vise x=500:495..505 y=0:-5..5 rz=90:88..92
commit
END

out/offsets cell session bob <<END
jog vise x=0.25 rz=-0.1
jog vise y=1.5
commit
END

out/offsets cell show                            # every frame's committed offset
out/offsets cell show vise                       # one frame, with its limits
out/offsets cell history vise                    # every edit, and what became of its session
out/offsets cell compare 2027-01-06 2027-01-07   # what changed between two dates
out/offsets cell compare 1 2                     # or between the ends of two sessions
```

A session reads these lines, typed or piped, and answers each edit with the frame's new offset.

| Line | What it does |
|-|-|
| `add FRAME AXIS=START:LOW..HIGH ...` | Adds a frame. An axis that's left out is held at 0. |
| `jog FRAME AXIS=AMOUNT ...` | Corrects a frame by these amounts. |
| `limit FRAME AXIS=LOW..HIGH` | Changes an axis's limits, which have to include its present value. |
| `commit` | Applies the session and exits. After a rejected line, it takes `commit anyway`. |
| `cancel` | Discards the session and exits, as the end of the input does. |

The axes are `x`, `y` and `z` in millimeters, and `rx`, `ry` and `rz` in degrees, with up to three
decimal places. In `compare`, a date means the end of that day in UTC. A time such as
`2027-01-06T14:00:00-05:00` works too.

| Exit code | Meaning |
|-|-|
| 0 | Done. For a session, it's committed, even if the line that says so couldn't be printed. |
| 1 | The session was discarded, or there's no such frame or session. |
| 2 | The command line is wrong. |
| 3 | Nothing was committed: another session is open, the journal is missing or damaged, or a read or write failed. |
| 4 | The disk failed during the commit. Look at `history` before you repeat the session. |
| Other | It was killed or it crashed, or `--help` couldn't be printed. Treat a session as for 4. |

## The cell's folder

`journal.0` and `journal.1` are the log, which only their owner can read. It's never trimmed, and
each command replays all of it. A million corrections take 70 MB on disk, and about a second and
250 MB of memory to replay. Back up the whole folder, while no session is open.

`last-commit` names the last committed session. If the log has lost that commit, every command
refuses to run. Restore a backup, or remove `last-commit` to go on from the last whole session.

## What's proved, and what's tested

Proved, for the state in memory, which a session and a replay change by the same code:
- No offset is ever outside its limits. A correction to a known frame is rejected only if it would
  exceed one, and the rejection carries such an axis. Otherwise each axis moves by exactly its amount.
- Only a commit changes the cell's frames, and it makes them exactly what the session had in memory.
  A new session starts with nothing left from one that didn't commit.
- The offsets, now or after any earlier session, are those that the committed sessions recorded.

Proved of the journal:
- An entry's bytes decode to the same entry.
- An edit or a commit only succeeds once the log has accepted its entry. An edit that fails leaves
  memory as it was.

Only tested:
- That a restart from the files gives the last commit's offsets. The tests simulate kills, power
  cuts and disk faults, damage the log, and compare runs of sessions with a plain model.
- That only one session is open at a time, which rests on a file lock.
- Reading the typed lines and dates, and all that's printed.

The code has three layers: src/model is the offsets and their rules, src/journal is the storage
engine, and src/technician is the command's input and output.
