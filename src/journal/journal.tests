import system { FakeDisk }
import model/frames { Component, Limits, Offset }

with Fs, Disk, FileInfo, FileControl = FakeDisk.new()

const add_vise = Edit {
  frame: "vise",
  change: :add(Offset {}, Limits { low: Offset { x: -5 }, high: Offset { x: 5 } }),
}

fn jog_vise(x: Component) -> Edit { Edit { frame: "vise", change: :jog(Offset { x }) } }

// Opens a session, and makes those of the edits that are accepted.
fn begin_with(edits: [Edit]) -> Calibration {
  var session = begin("cell", "ann")
  for wanted in edits {
    _ = session.record(wanted) catch _ { continue }
  }

  session
}

fn vise_x() -> Component? { read("cell").frames.get("vise")?.offset.x }

test "a replay gives what was in memory at the commit" {
  session = begin_with([add_vise, jog_vise(1.5), jog_vise(9), jog_vise(0.25)])
  in_memory = copy session.state.working_frame("vise")
  session.commit()
  expect read("cell").frames.get("vise") == in_memory
  expect vise_x() == 1.75
}

test "a replay gives what a revert left in memory" {
  begin_with([add_vise, jog_vise(1)]).commit()
  begin_with([jog_vise(2)]).commit()
  var session = begin_with([])
  _ = session.revert(Revert { session: 2, names: [] }) catch _ { panic("nothing is in its way") }
  in_memory = copy session.state.working_frame("vise")
  session.commit()
  expect read("cell").frames.get("vise") == in_memory
  expect vise_x() == 1
}

test "a replay gives what an undo left in memory" {
  var session = begin_with([add_vise, jog_vise(1), jog_vise(2), jog_vise(9)])
  _ = session.undo() catch _ { panic("there are three edits") }
  in_memory = copy session.state.working_frame("vise")
  session.commit()
  expect read("cell").frames.get("vise") == in_memory
  expect vise_x() == 1
}

test "a canceled session is journaled, and not applied" {
  begin_with([add_vise]).cancel()
  expect vise_x() is none
  expect read("cell").sessions.map(session => (session.outcome is :canceled(_), session.steps.size))
    == [(true, 1)]
}

test "a reader doesn't see an open session's edits" {
  session = begin_with([add_vise])
  seen = read("cell") catch _ { panic("a reader isn't kept out") }
  session.commit()
  expect seen.frames.is_empty() and seen.sessions[0].outcome is :unfinished
}

test "reading doesn't create a journal" {
  expect read("cell") fails Failure.no_journal
  io.make_folders("cell")
  expect read("cell") fails Failure.no_journal
}

test "a record that the ledger can't apply is damage" {
  var log = wal.open_blocking("cell", log_name, _ => true)
  log.append(each(copy "nonsense".bytes, bytes.encode(Entry {
    at: Moment.epoch(),
    event: :commit,
  })))

  expect read("cell") fails Failure.damaged(_)
}
