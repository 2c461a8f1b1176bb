// The open session, which journals each of its events before memory gets it.
part of journal

// The open session. It holds the log, which keeps every other session out.
pub unique type Calibration {
  pub readonly number: Int,
  pub readonly state: Ledger,
  folder: Path,
  log: wal.BlockingLog,
} must finish
  claim @state.is_open() and @number == @state.sessions.size + 1

// Replays the journal, which is created if there's none, and opens a session.
pub fn begin(take folder: Path, technician: Str) -> Calibration fails Failure {
  // No session builds on a log that has lost the marked commit.
  claim before save(_, _, replayed, _) {
    any read_marker(_) returned marked { has_marked_commit(replayed, marked) }
  }

  // Nor does one build on a commit that could be lost unnoticed, without trying to mark it.
  claim before save(_, _, replayed, _) {
    (any read_marker(_) returned marked { replayed.last_commit() <= marked })
      or mark(_, replayed.last_commit()) called
  }

  io.make_folders(folder) catch e { fail Failure.disk("{e}") }
  held = lock_to_write(folder)
  var opened = open(folder, held)
  save(held, edit opened.log, edit opened.state, :begin(technician)) catch e { fail failure_of(e) }
  Opened { log, state } = take opened
  Calibration { number: state.sessions.size + 1, state, folder, log }
}

// Journals an event, and then applies it.
fn save(_held: WriteLock, edit log: wal.BlockingLog, edit state: Ledger, take event: Event)
    fails error.Error {
  // Nothing is journaled that a replay would refuse.
  proved require state.accepts(event)

  // The log gets one record, and memory gets the entry in it, once the log has accepted that.
  claim wal.BlockingLog.append.calls.size == 1
  claim if succeeds {
    any wal.BlockingLog.append(_, record) returned _ {
      bytes.try_decode<Entry>(record) is some(entry)
        and entry.event == event
        and state.entries() == (old state).entries() + [entry]
    }
  }

  claim if fails { identical(state, old state) }

  // An edit, a revert or an undo leaves its session open, and the earlier ones as they were.
  claim if succeeds and event is :change(_) | :revert(_) | :undo {
    state.is_open() and identical(state.sessions, old state.sessions)
  }

  entry = Entry { at: Clock.now(), event }
  log.append(bytes.encode(entry))
  state.apply(entry) catch _ { panic("an entry is checked before it's journaled") }
}

// Saves an event under a lock of its own. A begin and a commit hold theirs for longer.
fn lock_and_save(folder: Path, edit log: wal.BlockingLog, edit state: Ledger, take event: Event)
    fails Failure {
  proved require state.accepts(event)

  held = lock_to_write(folder)
  save(held, edit log, edit state, event) catch e { fail failure_of(e) }
}

spec fn holds(record: [u8], event: Event) -> Bool {
  bytes.try_decode<Entry>(record) is some(entry) and entry.event == event
}

// Journals an edit, and returns its frame as the session now has it.
pub fn Calibration.record(edit self, wanted: Edit) -> Frame fails ledger.Refusal | Failure {
  // An edit is only accepted once it's journaled, and one that fails leaves memory as it was.
  claim if succeeds {
    any wal.BlockingLog.append(_, record) returned _ { holds(record, :change(wanted)) }
  }

  claim if fails { identical(@state, old @state) }

  // The frame that the technician is shown is the one that a commit would apply.
  claim if succeeds { @state.working_frame(wanted.frame) == result }

  frame = @state.preview(wanted)
  lock_and_save(@folder, edit @log, edit @state, :change(wanted))
  frame
}

// Journals a revert as one entry, and returns the frames that it changed.
pub fn Calibration.revert(edit self, wanted: Revert) -> Map<Text, Restored>
    fails Obstacle | Failure {
  // A revert is only accepted once it's journaled, and one that fails leaves memory as it was.
  claim if succeeds {
    any wal.BlockingLog.append(_, record) returned _ { holds(record, :revert(wanted)) }
  }

  claim if fails { identical(@state, old @state) }

  // The frames that the technician is shown are those that a commit would apply.
  claim if succeeds {
    every name, each in result { @state.working_frame(name) == each.frame }
  }

  restored = @state.preview_revert(wanted)
  lock_and_save(@folder, edit @log, edit @state, :revert(wanted))
  restored
}

// Journals an undo, and returns what it took back.
pub fn Calibration.undo(edit self) -> Undone fails NothingToUndo | Failure {
  // An undo is only accepted once it's journaled, and one that fails leaves memory as it was.
  claim if succeeds {
    any wal.BlockingLog.append(_, record) returned _ { holds(record, :undo) }
  }

  claim if fails { identical(@state, old @state) }

  // The offsets that the technician is shown are those that a commit would apply.
  claim if succeeds {
    every name, offset in result.offsets { @state.working_frame(name)?.offset == offset }
  }

  undone = @state.preview_undo()
  lock_and_save(@folder, edit @log, edit @state, :undo)
  undone
}

// Applies the whole session, and returns once that would survive a power failure.
pub fn Calibration.commit(take self) fails Failure {
  claim if succeeds {
    any wal.BlockingLog.append(_, record) returned _ { holds(record, :commit) }
  }

  // The marker names this session, and only once its commit is in the log.
  claim before mark(_, marked) { wal.BlockingLog.append returned _ and marked == @number }
  claim if succeeds { mark called }

  Calibration { number, folder, log, state } = take self

  // The log is dropped before the lock, so that a reader who gets that can recover the log.
  held = lock_to_write(folder)
  var open_log = take log, committed = take state
  save(held, edit open_log, edit committed, :commit) catch e {
    fail if e.had_no_effect() {
      failure_of(e)
    } else {
      Failure.commit_unknown(e.operator_message())
    }
  }

  mark(folder, number)
}

// Discards the session. If this fails it's still discarded, but its history says "unfinished".
pub fn Calibration.cancel(take self) fails Failure {
  Calibration { folder, log, state, .. } = take self
  var open_log = take log, canceled = take state
  lock_and_save(folder, edit open_log, edit canceled, :cancel)
}
