# Notes

## Open questions about the spec
- **Where do frames and their limits come from?** The spec doesn't say. Here a session adds them,
  and each frame has its own limits, which are journaled like any correction.
- **May a session be committed after one of its corrections was rejected?** Its corrections "only
  make sense together", so a plain `commit` is then refused, and it takes `commit anyway`.
- **Are rotations composed?** Here they aren't. All six axes are added separately, and angles don't
  wrap around, so a frame that sits near 180 degrees needs limits such as 175..185.

## Rules that must always hold
1. After a restart, each session is there completely or not at all.
2. A session that I was told is committed is never lost.
3. No offset is ever outside its axis limits. A correction that would take it there is rejected,
   names the axis, and changes nothing.
4. Only one session is open at a time.
5. A restart gives exactly the offsets that were in memory when the last session committed.
6. Every accepted correction stays in its frame's history, even if its session was discarded.
