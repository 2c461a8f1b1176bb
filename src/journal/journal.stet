// The storage engine. It keeps every entry in a write-ahead log, and rebuilds the ledger from them.
// The log is also the frames' history, so it's never checkpointed.
pub module

import bytes
import error
import io
import model/frames { Frame }
import model/ledger {
  Edit, Entry, Event, Ledger, NothingToUndo, Obstacle, Restored, Revert, Undone,
}
import server/wal

const log_name = "journal"

// The log has two files, which take turns. The one that's not in use has this many bytes, which is
// too few to hold a commit.
const spare_size = 64

// A log that has lost its end looks like one that a crash cut off, and would quietly give older
// offsets. So this file has the number of a session that's known to be committed.
const marker_name = "last-commit"

pub type Failure =
  | no_journal
  | session_open
  | damaged(detail: Text)
  | disk(detail: Text)            // Nothing was saved.
  | commit_unknown(detail: Text)  // A restart may find the session, or may not.

pub Failure is Shown {
  fn text(self) -> Text {
    match self {
      :no_journal => "that folder has no journal"
      :session_open => "another session is open"
      :damaged(detail) => "the journal is damaged: {detail}"
      :disk(detail) => "the journal can't be used: {detail}"
      :commit_unknown(detail) => "the session may or may not be committed: {detail}"
    }
  }
}

fn failure_of(e: error.Error) -> Failure {
  if e.cause is :damaged { :damaged(e.operator_message()) } else { :disk(e.operator_message()) }
}

fn replay(edit state: Ledger, record: [u8]) -> Bool {
  // A record is never skipped or altered, and it's only refused if no session could have written
  // it.
  claim if bytes.try_decode<Entry>(record) is some(entry) {
    result == (old state).accepts(entry.event)
      and if result { state.entries() == (old state).entries() + [entry] }
  } else {
    not result
  }

  entry = bytes.try_decode<Entry>(record) else return false
  state.apply(entry) catch _ { return false }
  true
}

// Rebuilds the ledger from the records that the log hands over.
type Replayer { state: Ledger = Ledger.new(), was_refused: Bool = false }

fn Replayer.accept(edit self, record: [u8]) -> Bool {
  @was_refused = not replay(edit @state, record)
  not @was_refused
}

// The log also calls it damage if a whole record was refused. That record may be a later build's,
// as the log's own message says, and a backup would lose it.
fn Replayer.failure_of(self, e: error.Error) -> Failure {
  if e.cause is :damaged and not @was_refused {
    :damaged("its log can't be read, so restore a backup")
  } else {
    failure_of(e)
  }
}

// Returns the number in the marker, or 0 if there's no marker.
fn read_marker(folder: Path) -> Int fails Failure {
  // Only a missing file counts as no marker. One that's garbled or can't be read never does.
  claim if succeeds {
    if result == 0 {
      any io.read(_, _) failed e { e.reason is :missing }
    } else {
      result >= 1 and any io.read(_, _) returned text { text.trim().to_int() == result }
    }
  }

  text = io.read("{folder}/{marker_name}") catch e {
    if e.reason is :missing { return 0 }
    fail Failure.disk("{e}")
  }

  if text.trim().to_int() is some(number) and number >= 1 { return number }
  fail Failure.damaged("{marker_name} doesn't hold a session's number")
}

spec fn has_marked_commit(state: Ledger, marked: Int) -> Bool {
  marked <= 0
    or (marked <= state.sessions.size and state.sessions[marked - 1].outcome is :committed(_))
}

fn check_marker(state: Ledger, marked: Int) fails Failure {
  claim succeeds == has_marked_commit(state, marked)

  if marked > 0 and state.sessions.get(marked - 1)?.outcome is not some(:committed(_)) {
    fail Failure.damaged("session {marked} was committed, but that record is gone")
  }
}

// The session is committed whether or not this works, and the old marker is still true.
fn mark(folder: Path, number: Int) {
  claim before io.save(_, text, _) { text == "{number}\n".bytes }
  claim io.save called

  io.save("{folder}/{marker_name}", "{number}\n") catch e {
    Log.line("the commit is saved, but {marker_name} wasn't updated: {e}")
  }
}

// A session takes this lock for each write, and readers share it if the marker can't vouch for what
// they read. So a reader never shows a commit that the disk may yet refuse. A function that needs
// the lock borrows it, as `_held`, so that its caller can't drop it early.
fn lock(folder: Path, shared: Bool) -> io.Lock fails Failure {
  io.lock("{folder}/", shared: shared) catch e {
    fail if e.reason is :missing { Failure.no_journal } else { Failure.disk("{e}") }
  }
}

type WriteLock { _lock: io.Lock }

fn lock_to_write(folder: Path) -> WriteLock fails Failure {
  claim if succeeds { io.lock(shared: false) returned _ }

  WriteLock { _lock: lock(folder, shared: false) }
}

// Replays the journal. This works while another process has a session open, which then shows as
// unfinished.
pub fn read(folder: Path) -> Ledger fails Failure {
  // A log that has lost the marked commit is never shown.
  claim if succeeds {
    any read_marker(_) returned marked { has_marked_commit(result, marked) }
  }

  // A commit is only shown if it's marked, if a later session has begun, or once it's recovered.
  claim if succeeds {
    (any read_marker(_) returned marked { not ends_in_new_commit(result, marked) })
      or (wal.open_blocking returned _ and last wal.BlockingLog.is_ok returned true)
  }

  // Without the lock, the only commit that's shown is the one that the marker names.
  claim if succeeds and (lock never called) {
    any read_marker(_) returned marked { result.last_commit() == marked }
  }

  // The first try takes no lock, since readers that overlap would keep a session waiting for as
  // long as they kept coming. A session may change the files under it, so a failure doesn't count.
  {
    if take read_files(folder) is :marked(state) { return state }
  } catch _ {}

  if take read_under_lock(folder) is :marked(state) | :followed(state) { return state }
  recover(folder) catch :session_open {
    // A session began in the meantime, and has recovered the log itself.
    :marked(state) | :followed(state) = take read_under_lock(folder) else fail Failure.session_open
    state
  }
}

spec fn ends_in_new_commit(state: Ledger, marked: Int) -> Bool {
  state.sessions.size > marked and state.sessions.last()?.outcome is some(:committed(_))
}

// What a reader finds in the files.
type Reading =
  // The marker names the last commit, which is therefore on disk for good.
  | marked(Ledger)
  // It doesn't, but a session has begun since that commit. That only counts under the lock.
  | followed(Ledger)
  // The log ends in a commit that may not be on disk, or can't be read without its spare file.
  | needs_recovery

fn read_under_lock(folder: Path) -> Reading fails Failure {
  _held = lock(folder, shared: true)
  read_files(folder)
}

fn read_files(folder: Path) -> Reading fails Failure {
  claim never uses files except [files.read]

  marked = read_marker(folder)
  var replayer = Replayer {}
  wal.read(folder, log_name, record => replayer.accept(record)) catch e {
    if e.cause is not :missing { fail replayer.failure_of(e) }
    if may_hold_commit(folder) { return :needs_recovery }
    if marked == 0 { fail Failure.no_journal }
  }

  var state = take replayer.state
  state.abandon()
  check_marker(state, marked)
  if state.last_commit() == marked { return :marked(state) }
  if state.last_commit() < state.sessions.size { :followed(state) } else { :needs_recovery }
}

fn may_hold_commit(folder: Path) -> Bool fails Failure {
  [0, 1].any(number => {
    found = io.stat("{folder}/{log_name}.{number}") catch e { fail Failure.disk("{e}") }
    found is some(file) and file.size > spare_size
  })
}

// A session that's killed as it commits may leave that record written, but not yet on disk. Nobody
// may be shown offsets that a power failure could still take back. A sync won't do, since it
// doesn't save what a failed one has lost. Opening the log does, by making a new copy.
fn recover(folder: Path) -> Ledger fails Failure {
  held = lock_to_write(folder)
  var opened = open(folder, held)
  opened.state.abandon()
  take opened.state
}

// A log that's open to write, and what it holds. It keeps every other session out until it's
// dropped.
type Opened { log: wal.BlockingLog, state: Ledger }

// Replays the log, and marks its last commit.
fn open(folder: Path, _held: WriteLock) -> Opened fails Failure {
  // Only a commit that's on disk for good is marked, or a power cut would look like damage.
  claim before mark(_, _) { last wal.BlockingLog.is_ok returned true }

  marked = read_marker(folder)
  var replayer = Replayer {}
  log = wal.open_blocking(folder, log_name, record => replayer.accept(record)) catch e {
    fail if e.cause is :busy { Failure.session_open } else { replayer.failure_of(e) }
  }

  state = take replayer.state
  check_marker(state, marked)
  if not log.is_ok() { fail Failure.disk("there's no room to recover it") }
  if state.last_commit() > marked { mark(folder, state.last_commit()) }
  Opened { log, state }
}

// The open session. It holds the log, which keeps every other session out.
pub unique type Calibration {
  pub readonly number: Int,
  pub readonly state: Ledger,
  folder: Path,
  log: wal.BlockingLog,
} must finish
  claim @state.is_open() and @number == @state.sessions.size + 1

// Replays the journal, which is created if there's none, and opens a session.
pub fn begin(take folder: Path, technician: Str) -> Calibration fails Failure {
  // No session builds on a log that has lost the marked commit.
  claim before save(_, _, replayed, _) {
    any read_marker(_) returned marked { has_marked_commit(replayed, marked) }
  }

  // Nor does one build on a commit that could be lost unnoticed, without trying to mark it.
  claim before save(_, _, replayed, _) {
    (any read_marker(_) returned marked { replayed.last_commit() <= marked })
      or mark(_, replayed.last_commit()) called
  }

  io.make_folders(folder) catch e { fail Failure.disk("{e}") }
  held = lock_to_write(folder)
  var opened = open(folder, held)
  save(held, edit opened.log, edit opened.state, :begin(technician)) catch e { fail failure_of(e) }
  Opened { log, state } = take opened
  Calibration { number: state.sessions.size + 1, state, folder, log }
}

// Journals an event, and then applies it.
fn save(_held: WriteLock, edit log: wal.BlockingLog, edit state: Ledger, take event: Event)
    fails error.Error {
  // Nothing is journaled that a replay would refuse.
  proved require state.accepts(event)

  // The log gets one record, and memory gets the entry in it, once the log has accepted that.
  claim wal.BlockingLog.append.calls.size == 1
  claim if succeeds {
    any wal.BlockingLog.append(_, record) returned _ {
      bytes.try_decode<Entry>(record) is some(entry)
        and entry.event == event
        and state.entries() == (old state).entries() + [entry]
    }
  }

  claim if fails { identical(state, old state) }

  // An edit, a revert or an undo leaves its session open, and the earlier ones as they were.
  claim if succeeds and event is :change(_) | :revert(_) | :undo {
    state.is_open() and identical(state.sessions, old state.sessions)
  }

  entry = Entry { at: Clock.now(), event }
  log.append(bytes.encode(entry))
  state.apply(entry) catch _ { panic("an entry is checked before it's journaled") }
}

// Saves an event under a lock of its own. A begin and a commit hold theirs for longer.
fn lock_and_save(folder: Path, edit log: wal.BlockingLog, edit state: Ledger, take event: Event)
    fails Failure {
  proved require state.accepts(event)

  held = lock_to_write(folder)
  save(held, edit log, edit state, event) catch e { fail failure_of(e) }
}

spec fn holds(record: [u8], event: Event) -> Bool {
  bytes.try_decode<Entry>(record) is some(entry) and entry.event == event
}

// Journals an edit, and returns its frame as the session now has it.
pub fn Calibration.record(edit self, wanted: Edit) -> Frame fails ledger.Refusal | Failure {
  // An edit is only accepted once it's journaled, and one that fails leaves memory as it was.
  claim if succeeds {
    any wal.BlockingLog.append(_, record) returned _ { holds(record, :change(wanted)) }
  }

  claim if fails { identical(@state, old @state) }

  // The frame that the technician is shown is the one that a commit would apply.
  claim if succeeds { @state.working_frame(wanted.frame) == result }

  frame = @state.preview(wanted)
  lock_and_save(@folder, edit @log, edit @state, :change(wanted))
  frame
}

// Journals a revert as one entry, and returns the frames that it changed.
pub fn Calibration.revert(edit self, wanted: Revert) -> Map<Text, Restored>
    fails Obstacle | Failure {
  // A revert is only accepted once it's journaled, and one that fails leaves memory as it was.
  claim if succeeds {
    any wal.BlockingLog.append(_, record) returned _ { holds(record, :revert(wanted)) }
  }

  claim if fails { identical(@state, old @state) }

  // The frames that the technician is shown are those that a commit would apply.
  claim if succeeds {
    every name, each in result { @state.working_frame(name) == each.frame }
  }

  restored = @state.preview_revert(wanted)
  lock_and_save(@folder, edit @log, edit @state, :revert(wanted))
  restored
}

// Journals an undo, and returns what it took back.
pub fn Calibration.undo(edit self) -> Undone fails NothingToUndo | Failure {
  // An undo is only accepted once it's journaled, and one that fails leaves memory as it was.
  claim if succeeds {
    any wal.BlockingLog.append(_, record) returned _ { holds(record, :undo) }
  }

  claim if fails { identical(@state, old @state) }

  // The offsets that the technician is shown are those that a commit would apply.
  claim if succeeds {
    every name, offset in result.offsets { @state.working_frame(name)?.offset == offset }
  }

  undone = @state.preview_undo()
  lock_and_save(@folder, edit @log, edit @state, :undo)
  undone
}

// Applies the whole session, and returns once that would survive a power failure.
pub fn Calibration.commit(take self) fails Failure {
  claim if succeeds {
    any wal.BlockingLog.append(_, record) returned _ { holds(record, :commit) }
  }

  // The marker names this session, and only once its commit is in the log.
  claim before mark(_, marked) { wal.BlockingLog.append returned _ and marked == @number }
  claim if succeeds { mark called }

  Calibration { number, folder, log, state } = take self

  // The log is dropped before the lock, so that a reader who gets that can recover the log.
  held = lock_to_write(folder)
  var open_log = take log, committed = take state
  save(held, edit open_log, edit committed, :commit) catch e {
    fail if e.had_no_effect() {
      failure_of(e)
    } else {
      Failure.commit_unknown(e.operator_message())
    }
  }

  mark(folder, number)
}

// Discards the session. If this fails it's still discarded, but its history says "unfinished".
pub fn Calibration.cancel(take self) fails Failure {
  Calibration { folder, log, state, .. } = take self
  var open_log = take log, canceled = take state
  lock_and_save(folder, edit open_log, edit canceled, :cancel)
}
