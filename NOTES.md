# Notes

## Open questions about the spec
None.

## Rules that must always hold
1. A restart gives exactly the offsets that were in memory when the last session committed. So each
   session is there completely or not at all.
2. A session that I was told is committed is never lost, and a power cut never takes back offsets that
   I was shown. I'm never told that a commit is gone while the log holds it.
3. No offset is ever outside its axis limits. A correction that would take it there is rejected,
   names the axis, and changes nothing.
4. Only one session is open at a time.
5. A session that exits with 0 is committed, and one that exits with 1, 2 or 3 isn't.
6. If a piped session exits with 0, each request in its input was either applied or reported as
   rejected. Any standard input that isn't a terminal counts as piped.
7. After a rejected line, nothing but `commit anyway` commits that session, whatever is undone.
8. The past is never rewritten. Every accepted correction stays in its frame's history, even if it was
   undone, reverted or discarded, and earlier sessions compare as they did.
9. An accepted revert leaves what it covers exactly as it was before session N, changes nothing else,
   and never overwrites a value or a pair of limits that differs from what N left. A rejected one
   changes nothing.
10. After an undo, the session has exactly the frames, values and limits that it had just before the
    undone line, which is never an earlier session's. `show`, `compare`, `sessions` and a later revert
    give what they would have given without that line, whatever becomes of its session.
11. Every journal that opened before still opens, with the same offsets, and any committed session in
    it can be reverted. So the limit on names is for new frames, and never for a replay or a revert.
12. A journal with many reverts opens about as fast as one with as many jogs, counting a revert as one
    jog for each frame that it changes.

## Other rules that a user would notice

### Frames and numbers
- Rotations add per axis, and don't wrap, so a frame near 180 degrees needs limits such as 175..185.
- Limits include their ends, and apply after each correction, not just at the commit. A jog on several
  axes is rejected whole, and names the first that's out, in the order x, y, z, rx, ry, rz.
- A number that needs more than three decimal places is rejected, never rounded. So is one beyond a
  trillion either way. `1.0000` and `1e-3` are accepted.
- A frame's name is compared byte by byte, so its case matters. Once a frame is committed, it can't
  be removed or renamed.

### A session's lines
- A second session is refused. It waits for a write that's under way, but not for the first to end.
- Lines after a `cancel`, or after a commit at a terminal, aren't read.
- A piped session keeps other sessions out until its input ends. The first request that follows its
  commit discards it at once, and `history` calls it canceled.
- A rejected line isn't journaled. A plain `commit` that's refused after a rejection is one too, so
  others may follow it.
- A line that's wrong in several ways is told the first of these: that it follows a piped commit, has
  a carriage return inside it, isn't UTF-8, or adds a name outside ASCII. The last gives the first
  such character, as in `U+200B`. White space is the ASCII space, tab, form feed and carriage return.
- A line that isn't understood is told "expected add, jog, limit, revert, undo, commit or cancel".
- A revert's N is written in digits alone. Any such number that isn't a committed session's, however
  large, is told that it isn't committed. Every word after it is taken for a frame's name.
- A session is discarded, and exits with 3, if a line can't be journaled, or if standard output fails
  before the commit. So is a piped one if what follows its commit can't be read, or at its
  `commit anyway` if standard error couldn't take one of its rejections.
- A session whose input file has changed exits with 3, even if it ends in a `cancel` or has no commit.
  It says `the input changed during the session`, but may answer more lines before it notices, and
  `history` has those under a canceled session.

### What the readers print
- Every session takes the next number, even one that's discarded. In `compare`, 0 is the empty cell.
- `history` and `sessions` call an open session "unfinished", as they do one that a crash cut off, and
  may list an edit of it that's still being written.
- A revert or an undo is journaled whole, so after a crash it's in the history of all of its frames
  or of none.
- In `history`, an undo says what it took back, as in `undo jog x=8.000`. A name whose `add` was undone
  keeps its history, with no result.
- In `sessions`, a revert has edited the frames that it changed, and not those that stay. An edit
  counts even if it moved nothing, or its session was discarded.
- `compare` leaves out changes to limits, which are in `history`.
- A session counts from the time of its commit. If the clock was set back, a date stops at the first
  commit that's stamped later. `compare` warns if the commit on either side of that cut is stamped
  out of order, or if the first one that's left out is stamped in the future. A wrong clock that
  leaves the stamps in order isn't noticed.

### The cell's files
- A cell is run from one login. Only the user who ran the first session can write the log.
- A reader first recovers the log if it ends in a commit that `last-commit` doesn't name, which it
  then updates, or if one of its files is missing and the other has more than 64 bytes. That takes the
  right to write, and may take room for a copy of the log. Without them it exits with 3.
- If one of the log's files is missing and the other has 64 bytes or fewer, there's no log, and a
  reader creates nothing. If the other is unreadable, a command may leave an empty file in the missing
  one's place.
- A recovery moves a half-written end of the log to `journal.torn`, and says so on standard error.
- If `last-commit` can't be updated, the command warns and goes on.
- The loss of what came after the commit that `last-commit` names isn't noticed. If that file is up to
  date the offsets are right, but `history` lacks the discarded sessions that were lost, and their
  numbers are used again.
