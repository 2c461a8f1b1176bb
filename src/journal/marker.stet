// A log that has lost its end looks like one that a crash cut off, and would quietly give older
// offsets. So the marker, a file beside the log, names a session that's known to be committed.
part of journal

const marker_name = "last-commit"

// Returns the number in the marker, or 0 if there's no marker.
fn read_marker(folder: Path) -> Int fails Failure {
  // Only a missing file counts as no marker. One that's garbled or can't be read never does.
  claim if succeeds {
    if result == 0 {
      any io.read(_, _) failed e { e.reason is :missing }
    } else {
      result >= 1 and any io.read(_, _) returned text { text.trim().to_int() == result }
    }
  }

  text = io.read("{folder}/{marker_name}") catch e {
    if e.reason is :missing { return 0 }
    fail Failure.disk("{e}")
  }

  if text.trim().to_int() is some(number) and number >= 1 { return number }
  fail Failure.damaged("{marker_name} doesn't hold a session's number")
}

spec fn has_marked_commit(state: Ledger, marked: Int) -> Bool {
  marked <= 0
    or (marked <= state.sessions.size and state.sessions[marked - 1].outcome is :committed(_))
}

fn check_marker(state: Ledger, marked: Int) fails Failure {
  claim succeeds == has_marked_commit(state, marked)

  if marked > 0 and state.sessions.get(marked - 1)?.outcome is not some(:committed(_)) {
    fail Failure.damaged("session {marked} was committed, but that record is gone")
  }
}

// The session is committed whether or not this works, and the old marker is still true.
fn mark(folder: Path, number: Int) {
  claim before io.save(_, text, _) { text == "{number}\n".bytes }
  claim io.save called

  io.save("{folder}/{marker_name}", "{number}\n") catch e {
    Log.line("the commit is saved, but {marker_name} wasn't updated: {e}")
  }
}
