// The storage engine. It keeps every entry in a write-ahead log, and rebuilds the ledger from them.
// The log is also the frames' history, so it's never checkpointed. This file has what readers and
// sessions share: the failures, the replay and opening the log.
pub module

part calibration, locks, marker, reading

import bytes
import error
import io
import model/frames { Frame }
import model/ledger {
  Edit, Entry, Event, Ledger, NothingToUndo, Obstacle, Restored, Revert, Undone,
}
import server/wal

const log_name = "journal"

pub type Failure =
  | no_journal
  | session_open
  | damaged(detail: Text)
  | disk(detail: Text)            // Nothing was saved.
  | commit_unknown(detail: Text)  // A restart may find the session, or may not.

pub Failure is Shown {
  fn text(self) -> Text {
    match self {
      :no_journal => "that folder has no journal"
      :session_open => "another session is open"
      :damaged(detail) => "the journal is damaged: {detail}"
      :disk(detail) => "the journal can't be used: {detail}"
      :commit_unknown(detail) => "the session may or may not be committed: {detail}"
    }
  }
}

fn failure_of(e: error.Error) -> Failure {
  if e.cause is :damaged { :damaged(e.operator_message()) } else { :disk(e.operator_message()) }
}

fn replay(edit state: Ledger, record: [u8]) -> Bool {
  // A record is never skipped or altered, and it's only refused if no session could have written
  // it.
  claim if bytes.try_decode<Entry>(record) is some(entry) {
    result == (old state).accepts(entry.event)
      and if result { state.entries() == (old state).entries() + [entry] }
  } else {
    not result
  }

  entry = bytes.try_decode<Entry>(record) else return false
  state.apply(entry) catch _ { return false }
  true
}

// Rebuilds the ledger from the records that the log hands over.
type Replayer { state: Ledger = Ledger.new(), was_refused: Bool = false }

fn Replayer.accept(edit self, record: [u8]) -> Bool {
  @was_refused = not replay(edit @state, record)
  not @was_refused
}

// The log also calls it damage if a whole record was refused. That record may be a later build's,
// as the log's own message says, and a backup would lose it.
fn Replayer.failure_of(self, e: error.Error) -> Failure {
  if e.cause is :damaged and not @was_refused {
    :damaged("its log can't be read, so restore a backup")
  } else {
    failure_of(e)
  }
}

// A log that's open to write, and what it holds. It keeps every other session out until it's
// dropped.
type Opened { log: wal.BlockingLog, state: Ledger }

// Replays the log, and marks its last commit.
fn open(folder: Path, _held: WriteLock) -> Opened fails Failure {
  // Only a commit that's on disk for good is marked, or a power cut would look like damage.
  claim before mark(_, _) { last wal.BlockingLog.is_ok returned true }

  marked = read_marker(folder)
  var replayer = Replayer {}
  log = wal.open_blocking(folder, log_name, record => replayer.accept(record)) catch e {
    fail if e.cause is :busy { Failure.session_open } else { replayer.failure_of(e) }
  }

  state = take replayer.state
  check_marker(state, marked)
  if not log.is_ok() { fail Failure.disk("there's no room to recover it") }
  if state.last_commit() > marked { mark(folder, state.last_commit()) }
  Opened { log, state }
}
