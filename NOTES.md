# Notes

## Open questions about the spec
None.

## Rules that must always hold
1. After a restart, each session is there completely or not at all.
2. A session that I was told is committed is never lost.
3. No offset is ever outside its axis limits. A correction that would take it there is rejected,
   names the axis, and changes nothing.
4. Only one session is open at a time.
5. A restart gives exactly the offsets that were in memory when the last session committed.
6. Every accepted correction stays in its frame's history, even if it was undone or its session was
   discarded.
7. A session that exits with 0 is committed, and one that exits with 1, 2 or 3 isn't.
8. If a piped session exits with 0, each request in its input was either applied or reported as
   rejected. Any standard input that isn't a terminal counts as piped.
9. Every journal that opened before still opens, with the same offsets. So the limit on names is for
   new frames, and never for a replay.
10. After a rejected line, nothing but `commit anyway` commits that session, whatever is undone.
11. An accepted revert leaves what it covers exactly as it was before session N, and changes nothing
    else. A rejected one changes nothing.
12. A revert never overwrites a value or a pair of limits that differs from what session N left.
13. A revert never rewrites the past: earlier sessions' history and comparisons stay as they were.
14. Any committed session can be reverted, however old its journal and whatever its frames are
    called. A journal with many reverts opens about as fast as one with as many jogs, counting a
    revert as one jog for each frame that it changes.
15. After an undo, the session has exactly the frames, values and limits that it had just before the
    undone line. An undo never reaches into an earlier session.
16. Once a session commits, `show`, `compare` and a later revert of it give what they would have given
    without its undone lines.
17. `sessions` never counts an undone line, whatever became of its session.
18. I'm never told that a commit is gone while the log holds it.

## Other rules that a user would notice
- Sessions add frames. Each frame has its own limits, which are journaled like any correction.
- Rotations add per axis, and don't wrap, so a frame near 180 degrees needs limits such as 175..185.
- A cell is run from one login. Only the user who ran the first session can read or write the log.
- `show`, `history`, `sessions` and `compare` work while a session is open, and see only committed
  offsets. `history` and `sessions` call that session "unfinished", as they do one that a crash cut
  off, and may list an edit of it that's still being written.
- Readers don't hold up a session, unless one has to read the log again under the lock. The session's
  next write then waits for it, for as long as it's suspended. A reader does that if it finds a commit
  which `last-commit` didn't name when it started, or one of the log's files missing. After a killed
  session it can also do so with no new commit, if it overlaps the start of the next session.
- Offsets that were shown as committed are never taken back by a power cut. So if the log ends in a
  commit that `last-commit` doesn't name yet, a reader first recovers the log and updates that file.
  That takes the right to write, and may take room for a copy of the log. Without them it exits with 3,
  even on a full disk.
- If one of the log's files is missing and the other has more than 64 bytes, a reader recovers the log
  too. With 64 or fewer there's no log, and it creates nothing. A command that finds such a log
  unreadable may leave an empty file in the missing one's place.
- A recovery moves a half-written end of the log to `journal.torn`, and says so on standard error.
- If `last-commit` can't be updated, the command warns and goes on. Until it's updated, the loss of
  a later commit than the one that it names isn't noticed.
- If the log loses only what came after the marked commit, that isn't noticed. The offsets are
  right, but `history` lacks those discarded sessions, and their numbers are used again.
- A second session is refused. It waits for a write that's under way, but not for the first to end.
- Every session takes the next number, even one that's discarded. In `compare`, 0 is the empty cell.
- One run is one session. Lines after its `cancel`, or after a commit at a terminal, aren't read.
- A piped session stays open after its commit until the input ends, and keeps other sessions out.
  The first request that follows the commit discards it at once, and `history` calls it canceled.
- A session whose input file has changed exits with 3, even if it ends in a `cancel` or has no commit.
  It may answer more lines before it notices, and `history` has those under a canceled session.
- A plain `commit` that's refused after a rejection is only a rejected line, so others may follow it.
- Blank lines and lines that start with `#` are skipped, unless a carriage return is inside them.
- A line with a carriage return inside it is told so, whatever else is wrong with it. After a piped
  commit, it's told that nothing may follow the commit. White space is the ASCII space, tab, form feed
  and carriage return.
- A line that isn't understood is told "expected add, jog, limit, revert, undo, commit or cancel".
  The opening line names neither `revert` nor `undo`.
- A rejected line isn't journaled. A jog on several axes is rejected whole, and names the first axis
  that's out, in the order x, y, z, rx, ry, rz.
- Limits include their ends, and apply after each correction, not just at the commit.
- A number that needs more than three decimal places is rejected, never rounded. So is one beyond a
  trillion either way. `1.0000` and `1e-3` are accepted.
- A frame's name is compared byte by byte, so its case matters. Once a frame is committed, it can't
  be removed or renamed.
- An `add` whose name has a character outside ASCII is told the first one, as in `U+200B`, whatever
  else is wrong with the line, so long as it's UTF-8 and has no carriage return inside it.
- If an edit or an undo can't be journaled, or standard output fails before the commit, the session
  is discarded, and exits with 3. So is a piped session at its `commit anyway`, if standard error
  couldn't take one of its rejections.
- A revert's N is written in digits alone. Any such number that isn't a committed session's, however
  large, is told that it isn't committed. Every word after it is taken for a frame's name.
- A revert or an undo is journaled whole, so after a crash it's in the history of all of its frames
  or of none.
- In `history`, an undone edit keeps its line, and the undo has its own, such as `undo jog x=8.000`.
- A name whose `add` was undone keeps that history, with no result. An undo can't be undone.
- In `sessions`, a revert has edited the frames that it changed, and not those that stay. An edit
  counts even if it moved nothing, or its session was discarded.
- A session counts from the time of its commit. If the clock was set back, a date stops at the first
  commit that's stamped later. `compare` warns if the commit on either side of that cut is stamped
  out of order, or if the first one that's left out is stamped in the future. A wrong clock that
  leaves the stamps in order isn't noticed.
- `compare` lists only offsets that differ. Changes to limits are in `history`.
