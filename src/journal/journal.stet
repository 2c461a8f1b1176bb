// The storage engine. It keeps every entry in a write-ahead log, and rebuilds the ledger from them.
// The log is also the frames' history, so it's never checkpointed.
pub module

import bytes
import error
import io
import model/frames { Frame }
import model/ledger { Edit, Entry, Event, Ledger }
import server/wal

const log_name = "journal"

pub type Failure =
  | no_journal
  | session_open
  | damaged(detail: Text)
  | disk(detail: Text)            // Nothing was saved.
  | commit_unknown(detail: Text)  // A restart may find the session, or may not.

pub Failure is Shown {
  fn text(self) -> Text {
    match self {
      :no_journal => "that folder has no journal"
      :session_open => "another session is open"
      :damaged(detail) => "the journal is damaged: {detail}"
      :disk(detail) => "the journal can't be used: {detail}"
      :commit_unknown(detail) => "the session may or may not be committed: {detail}"
    }
  }
}

fn failure_of(e: error.Error) -> Failure {
  if e.cause is :damaged { :damaged(e.operator_message()) } else { :disk(e.operator_message()) }
}

fn replay(edit state: Ledger, record: [u8]) -> Bool {
  entry = bytes.try_decode<Entry>(record) else return false
  state.apply(entry) catch _ { return false }
  true
}

// Readers share this lock, and a session takes it for each write. So a reader never sees a commit
// that the disk may yet refuse.
fn lock(folder: Path, shared: Bool = false) -> io.Lock fails Failure {
  io.lock("{folder}/", shared: shared) catch e {
    fail if e.reason is :missing { Failure.no_journal } else { Failure.disk("{e}") }
  }
}

// Replays the journal without changing it. This works while another process has a session open,
// which then shows as unfinished.
pub fn read(folder: Path) -> Ledger fails Failure {
  var state = Ledger.new()
  _lock = lock(folder, shared: true)
  wal.read(folder, log_name, record => replay(edit state, record)) catch e {
    fail if e.cause is :missing { Failure.no_journal } else { failure_of(e) }
  }

  sync_log(folder) catch e { fail Failure.disk("{e}") }
  state.abandon()
  state
}

// A session that's killed as it commits may leave that record written, but not yet on disk. Nobody
// may be shown offsets that a power failure could still take back.
fn sync_log(folder: Path) fails io.Error {
  io.sync("{folder}/{log_name}.0")
  io.sync("{folder}/{log_name}.1")
}

// The open session. It holds the log, which keeps every other session out until the program ends.
pub unique type Calibration {
  pub readonly number: Int,
  pub readonly state: Ledger,
  folder: Path,
  log: wal.BlockingLog,
} must finish

// Replays the journal, which is created if there's none, and opens a session.
pub fn begin(take folder: Path, technician: Str) -> Calibration fails Failure {
  io.make_folders(folder) catch e { fail Failure.disk("{e}") }
  var state = Ledger.new()
  _lock = lock(folder)
  var log = wal.open_blocking(folder, log_name, record => replay(edit state, record)) catch e {
    fail if e.cause is :busy { Failure.session_open } else { failure_of(e) }
  }

  save(edit log, edit state, :begin(technician)) catch e { fail failure_of(e) }
  Calibration { number: state.sessions.size + 1, state, folder, log }
}

// Journals an event, and then applies it. The caller has made sure that the ledger will accept it.
fn save(edit log: wal.BlockingLog, edit state: Ledger, take event: Event) fails error.Error {
  entry = Entry { at: Clock.now(), event }
  log.append(bytes.encode(entry))
  state.apply(entry) catch _ { panic("an entry is checked before it's journaled") }
}

spec fn holds(record: [u8], event: Event) -> Bool {
  bytes.try_decode<Entry>(record) is some(entry) and entry.event == event
}

// Journals an edit, and returns its frame as the session now has it.
pub fn Calibration.record(edit self, wanted: Edit) -> Frame fails ledger.Refusal | Failure {
  // An edit is only accepted once it's journaled, and one that fails leaves memory as it was.
  claim if succeeds {
    any wal.BlockingLog.append(_, record) returned _ { holds(record, :change(wanted)) }
  }

  claim if fails { identical(@state, old @state) }

  frame = @state.preview(wanted)
  _lock = lock(@folder)
  save(edit @log, edit @state, :change(wanted)) catch e { fail failure_of(e) }
  frame
}

// Applies the whole session, and returns once that would survive a power failure.
pub fn Calibration.commit(take self) fails Failure {
  claim if succeeds {
    any wal.BlockingLog.append(_, record) returned _ { holds(record, :commit) }
  }

  Calibration { folder, log, state, .. } = take self
  var open_log = take log, committed = take state
  _lock = lock(folder)
  save(edit open_log, edit committed, :commit) catch e {
    fail if e.had_no_effect() {
      failure_of(e)
    } else {
      Failure.commit_unknown(e.operator_message())
    }
  }
}

// Discards the session. If this fails it's still discarded, but its history says "unfinished".
pub fn Calibration.cancel(take self) fails Failure {
  Calibration { folder, log, state, .. } = take self
  var open_log = take log, canceled = take state
  _lock = lock(folder)
  save(edit open_log, edit canceled, :cancel) catch e { fail failure_of(e) }
}
