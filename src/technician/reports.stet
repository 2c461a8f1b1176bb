// Lays out what the commands print.
pub module

import unicode
import model/frames { Axis, Limits, Offset }
import model/ledger { Action, Change, Excerpt, Ledger, Outcome, Restored, Session }
import ./points { Point }
import ./wording

pub data UnknownFrame { name: Text }

// Lists the committed offsets, or one frame's offset with its limits.
pub fn show(state: Ledger, only: Text?) -> Text fails UnknownFrame {
  var rows = [heading(["frame"])].list()
  if only is some(name) {
    frame = state.frames.get(name) else fail UnknownFrame { name }
    rows.push(row([name], frame.offset))
    rows.push(row(["low limit"], frame.limits.low))
    rows.push(row(["high limit"], frame.limits.high))
  } else {
    for name in state.frames.keys().sorted() { rows.push(row([name], state.frames[name].offset)) }
  }

  lay_out(rows)
}

// Lists every edit of a frame by session, including the sessions that were discarded.
pub fn history(state: Ledger, name: Str) -> Text fails UnknownFrame {
  excerpts = state.history(name)
  if excerpts.is_empty() { fail UnknownFrame { name } }
  var report = ""
  for Excerpt { number, session, steps } in excerpts {
    report.add("{describe_session(number, session)}\n")
    for step in steps {
      report.add("  {step.at} {describe_action(step.action, session, name)}\n")
    }

    if session.outcome is :committed(_) and steps.last()?.offset_of(name) is some(offset) {
      report.add("  result {wording.describe(offset)}\n")
    }
  }

  report
}

// Lists every session, oldest first, with the frames that it edited and the sessions it reverted.
// Lines that were undone don't count.
pub fn sessions(state: Ledger) -> Text {
  var report = ""
  for index, session in state.sessions {
    report.add("{describe_session(index + 1, session)}\n")
    var edited = Set<Text>(), reverted = Set<Int>()
    for at in session.standing_steps() {
      match session.steps[at].action {
        :change(made, _) => edited.add(made.frame)
        :revert(made, restored) => {
          for name, _ in restored { edited.add(name) }
          reverted.add(made.session)
        }
        :undo(_) => panic("an undo isn't among the steps that stand")
      }
    }

    if not edited.is_empty() { report.add("  edited {edited.keys().sorted().join(" ")}\n") }
    if not reverted.is_empty() {
      report.add("  reverted {reverted.keys().sorted().map(number => "{number}").join(" ")}\n")
    }
  }

  report
}

// Lists each frame whose offset differs between two points, and by how much.
pub fn compare(state: Ledger, first: Point, second: Point) -> Text fails points.UnknownSession {
  before = state.offsets_after(first.session_count(state))
  after = state.offsets_after(second.session_count(state))
  var rows = [heading(["frame", "at"])].list()
  for name in state.frames.keys().sorted() {
    if before.get(name) == after.get(name) { continue }
    rows.push(row_or_dashes([name, "{first}"], before.get(name)))
    rows.push(row_or_dashes([name, "{second}"], after.get(name)))
    if before.get(name) is some(from) and after.get(name) is some(to) {
      rows.push([name, "change"].list() + Axis.all.map(axis => "{to.on(axis) - from.on(axis)}"))
    }
  }

  if rows.size == 1 { "no offset differs\n" } else { lay_out(rows) }
}

fn describe_session(number: Int, session: Session) -> Text {
  "session {number} by {session.technician}, {describe_outcome(session.outcome)}"
}

fn describe_outcome(outcome: Outcome) -> Text {
  match outcome {
    :committed(at) => "committed at {at}"
    :canceled(_) => "canceled, so not applied"
    :unfinished => "unfinished, so not applied"
  }
}

// Words a step of this frame's history.
fn describe_action(action: Action, session: Session, name: Str) -> Text {
  match action {
    :change(made, _) => describe_change(made.change)
    :revert(made, restored) => {
      Restored { frame, is_changed } = restored[name]
      var text = "revert {made.session}"
      for axis in Axis.all {
        if is_changed[Int(axis)] {
          text.add(" {describe_axis(axis, frame.offset, frame.limits)}")
        }
      }

      text
    }
    :undo(undone) => "undo {describe_action(session.steps[undone.step].action, session, name)}"
  }
}

fn describe_axis(axis: Axis, offset: Offset, limits: Limits) -> Text {
  "{axis.name}={offset.on(axis)}:{limits.low.on(axis)}..{limits.high.on(axis)}"
}

// Words a change as it's typed, without the frame's name or the axes that it leaves at 0.
fn describe_change(change: Change) -> Text {
  match change {
    :add(offset, limits) => {
      var text = "add"
      for axis in Axis.all {
        if limits.on(axis) != (0, 0) { text.add(" {describe_axis(axis, offset, limits)}") }
      }

      text
    }
    :jog(correction) => {
      var text = "jog"
      for axis in Axis.all {
        if correction.on(axis) != 0 { text.add(" {axis.name}={correction.on(axis)}") }
      }

      text
    }
    :limit(axis, low, high) => "limit {axis.name}={low}..{high}"
  }
}

fn heading(labels: [Text]) -> List<Text> { copy labels + Axis.all.map(axis => "{axis.name}") }

fn row(labels: [Text], offset: Offset) -> List<Text> {
  copy labels + Axis.all.map(axis => "{offset.on(axis)}")
}

// A frame that hadn't been added yet has no offset.
fn row_or_dashes(labels: [Text], offset: Offset?) -> List<Text> {
  if offset is some(known) {
    row(labels, known)
  } else {
    copy labels + Axis.all.map(_ => Text("-"))
  }
}

// The first row is the heading. Each row has its labels, and then a number for each axis.
fn lay_out(rows: [List<Text>]) -> Text {
  labels = List.filled(rows[0].size - Axis.all.size, unicode.Align.left)
  unicode.format_table(rows, labels + List.filled(Axis.all.size, unicode.Align.right))
}
