// Reads the journal for the commands that only report, and recovers it first if it has to.
part of journal

// The log has two files, which take turns. The one that's not in use has this many bytes, which is
// too few to hold a commit.
const spare_size = 64

// Replays the journal. This works while another process has a session open, which then shows as
// unfinished.
pub fn read(folder: Path) -> Ledger fails Failure {
  // A log that has lost the marked commit is never shown.
  claim if succeeds {
    any read_marker(_) returned marked { has_marked_commit(result, marked) }
  }

  // A commit is only shown if it's marked, if a later session has begun, or once it's recovered.
  claim if succeeds {
    (any read_marker(_) returned marked { not ends_in_new_commit(result, marked) })
      or (wal.open_blocking returned _ and last wal.BlockingLog.is_ok returned true)
  }

  // Without the lock, the only commit that's shown is the one that the marker names.
  claim if succeeds and (lock never called) {
    any read_marker(_) returned marked { result.last_commit() == marked }
  }

  // The first try takes no lock, since readers that overlap would keep a session waiting for as
  // long as they kept coming. A session may change the files under it, so a failure doesn't count.
  {
    if take read_files(folder) is :marked(state) { return state }
  } catch _ {}

  if take read_under_lock(folder) is :marked(state) | :followed(state) { return state }
  recover(folder) catch :session_open {
    // A session began in the meantime, and has recovered the log itself.
    :marked(state) | :followed(state) = take read_under_lock(folder) else fail Failure.session_open
    state
  }
}

spec fn ends_in_new_commit(state: Ledger, marked: Int) -> Bool {
  state.sessions.size > marked and state.sessions.last()?.outcome is some(:committed(_))
}

// What a reader finds in the files.
type Reading =
  // The marker names the last commit, which is therefore on disk for good.
  | marked(Ledger)
  // It doesn't, but a session has begun since that commit. That only counts under the lock.
  | followed(Ledger)
  // The log ends in a commit that may not be on disk, or can't be read without its spare file.
  | needs_recovery

fn read_under_lock(folder: Path) -> Reading fails Failure {
  _held = lock(folder, shared: true)
  read_files(folder)
}

fn read_files(folder: Path) -> Reading fails Failure {
  claim never uses files except [files.read]

  marked = read_marker(folder)
  var replayer = Replayer {}
  wal.read(folder, log_name, record => replayer.accept(record)) catch e {
    if e.cause is not :missing { fail replayer.failure_of(e) }
    if may_hold_commit(folder) { return :needs_recovery }
    if marked == 0 { fail Failure.no_journal }
  }

  var state = take replayer.state
  state.abandon()
  check_marker(state, marked)
  if state.last_commit() == marked { return :marked(state) }
  if state.last_commit() < state.sessions.size { :followed(state) } else { :needs_recovery }
}

fn may_hold_commit(folder: Path) -> Bool fails Failure {
  [0, 1].any(number => {
    found = io.stat("{folder}/{log_name}.{number}") catch e { fail Failure.disk("{e}") }
    found is some(file) and file.size > spare_size
  })
}

// A session that's killed as it commits may leave that record written, but not yet on disk. Nobody
// may be shown offsets that a power failure could still take back. A sync won't do, since it
// doesn't save what a failed one has lost. Opening the log does, by making a new copy.
fn recover(folder: Path) -> Ledger fails Failure {
  held = lock_to_write(folder)
  var opened = open(folder, held)
  opened.state.abandon()
  take opened.state
}
