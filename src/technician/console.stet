// Runs a calibration session from standard input.
pub module

import io
import journal/journal { Calibration }
import model/frames { Breach, Offset }
import model/ledger { Edit, Ledger, NothingToUndo, Obstacle, Refusal, Restored, Revert }
import ./input { Input }
import ./reports
import ./requests { Mistake }

type Decision = commit | cancel(reason: Text)

// Standard error didn't take the news that a line was rejected.
pub data LostReport {}

// Returns whether the session was committed.
pub fn calibrate(folder: Path, technician: Str) -> Bool
    fails journal.Failure | io.Error | LostReport | input.Changed {
  // Once it's committed, nothing can make it look as if it wasn't, or a script would repeat it.
  claim (succeeds and result) == (Calibration.commit returned _)

  // Nothing is committed unless a commit was typed.
  claim before Calibration.commit(_) {
    any requests.parse(_) returned request { request is some(:commit | :commit_anyway) }
  }

  // Once a line has been rejected, for any reason, only `commit anyway` commits the session.
  claim before Calibration.commit(_) {
    not was_any_rejected() or requests.parse returned some(:commit_anyway)
  }

  // Unless it's typed at a terminal, all of the input is read before a commit.
  claim before Calibration.commit(_) {
    Terminal.is_terminal(:input) returned true or last Input.read_line returned none
  }

  // Once its last line has been read, the input is found to be unchanged.
  claim before Calibration.commit(_) { Input.check_unchanged returned _ }
  claim before Input.read_line(_) { Input.check_unchanged never called }

  // No line that was read is passed over, nor is a cancel, an edit, a revert or an undo in it.
  claim before Calibration.commit(_) {
    after Input.read_line(_) returned some(line) { requests.parse(line) called }
  }

  claim before Calibration.commit(_) {
    requests.parse never returned some(:cancel)
      and after requests.parse(_) returned some(:change(wanted)) {
        Calibration.record(_, wanted) called
      }
  }

  claim before Calibration.commit(_) {
    after requests.parse(_) returned some(:revert(wanted)) { Calibration.revert(_, wanted) called }
  }

  claim before Calibration.commit(_) {
    after requests.parse(_) returned some(:undo) { Calibration.undo called }
  }

  // A piped session doesn't commit in silence after it has left out a line.
  claim before Calibration.commit(_) {
    Terminal.is_terminal(:input) returned true
      or ((after requests.parse(_) failed _ { Stderr.write returned :done })
        and (after Calibration.record(_, _) failed _ { Stderr.write returned :done })
        and (after Calibration.revert(_, _) failed _ { Stderr.write returned :done })
        and after Calibration.undo(_) failed _ { Stderr.write returned :done })
  }

  // Nor does a later report make up for one that was lost.
  claim before Calibration.commit(_) {
    Terminal.is_terminal(:input) returned true or report_rejection never failed
  }

  // The claims above see every line that's read.
  claim never uses io.Reader.read_line except [Input.read_line]

  // A print that's lost would change the exit code to 101.
  claim never uses Console except [io.write_stdout]

  // The input is only taken over once the session has begun, so that a refused one can be repeated.
  at_start = input.stat()
  var session = journal.begin(folder, technician)
  number = session.number
  decision = take_input(edit session, at_start) catch failure {
    discard(take session, "reading, journaling or answering a line failed")
    fail failure
  }

  match decision {
    :commit => {
      session.commit()
      say("session {number} is committed") catch e {
        io.print_error("session {number} is committed, but that couldn't be printed: {e}")
      }

      true
    }
    :cancel(reason) => {
      discard(take session, reason)
      false
    }
  }
}

spec fn was_any_rejected() -> Bool {
  requests.parse failed _
    or Calibration.record failed _
    or Calibration.revert failed _
    or Calibration.undo failed _
    or report_rejection called
}

fn say(line: Str) fails io.Error { io.write_stdout("{line}\n") }

fn discard(take session: Calibration, reason: Str) {
  io.print_error("session {session.number} is discarded: {reason}")
  session.cancel() catch failure { io.print_error("the cancel wasn't journaled: {failure}") }
}

fn take_input(edit session: Calibration, at_start: io.Stat?) -> Decision
    fails journal.Failure | io.Error | LostReport | input.Changed {
  var lines = Input.open(at_start)
  decision = take_requests(edit session, edit lines)
  lines.check_unchanged()
  decision
}

fn take_requests(edit session: Calibration, edit lines: Input) -> Decision
    fails journal.Failure | io.Error | LostReport | input.Changed {
  say("session {session.number} is open: add, jog or limit frames, then commit or cancel")
  is_piped = not Terminal.is_terminal(:input)
  var line_number = 0, has_rejection = false, has_lost_report = false
  var step_lines = List<Int>()  // the line of each of the session's steps
  while lines.read_line() is some(line) {
    invariant has_rejection or not was_any_rejected()
    invariant requests.parse never returned some(:cancel)
    invariant after requests.parse(_) returned some(:change(wanted)) {
      Calibration.record(_, wanted) called
    }

    invariant after requests.parse(_) returned some(:revert(wanted)) {
      Calibration.revert(_, wanted) called
    }

    // Each undo has been tried too.
    invariant after requests.parse(_) returned some(:undo) { Calibration.undo called }
    invariant has_lost_report or report_rejection never failed
    invariant has_lost_report or after requests.parse(_) failed _ { Stderr.write returned :done }
    invariant has_lost_report
      or after Calibration.record(_, _) failed _ { Stderr.write returned :done }
    invariant has_lost_report
      or after Calibration.revert(_, _) failed _ { Stderr.write returned :done }
    invariant has_lost_report or after Calibration.undo(_) failed _ { Stderr.write returned :done }

    line_number += 1
    decision = answer(
      edit session,
      edit step_lines,
      line,
      line_number,
      has_rejection,
    ) catch Mistake(mistake) {
      report_rejection(line_number, mistake.message) catch _ { has_lost_report = true }
      has_rejection = true
      continue
    }

    if is_piped and decision is some(:commit) {
      if has_lost_report { fail LostReport {} }
      return commit_if_last(edit lines, line_number)
    }

    if decision is some(made) { return made }
  }

  :cancel("the input ended without a commit")
}

// Reads what follows a piped commit. Whoever sent more would take it that all of it was applied.
fn commit_if_last(edit lines: Input, commit_line: Int) -> Decision fails io.Error | input.Changed {
  var line_number = commit_line
  while lines.read_line() is some(line) {
    line_number += 1
    is_skipped = (requests.parse(line) is none) catch _ { false }
    if is_skipped { continue }
    reason = "nothing may follow the commit on line {commit_line}"
    report_rejection(line_number, reason) catch _ {}  // The exit code says that it's discarded.
    return :cancel("a line followed its commit")
  }

  :commit
}

fn report_rejection(line_number: Int, reason: Str) fails LostReport {
  claim if succeeds { Stderr.write returned :done }

  // print_error makes what was typed safe to show, but doesn't tell whether it was written.
  if Stderr.write("line {line_number} is rejected: ") is :failed(_) { fail LostReport {} }
  io.print_error(reason)
}

// Carries out one line, and returns none if the session goes on.
fn answer(
  edit session: Calibration,
  edit step_lines: List<Int>,
  line: [u8],
  line_number: Int,
  has_rejection: Bool,
) -> Decision? fails Mistake | journal.Failure | io.Error {
  match try requests.parse(line) {
    :change(wanted) => {
      frame = session.record(wanted) catch Refusal(refusal) { fail explain(wanted, refusal) }
      step_lines.push(line_number)
      say_offset(wanted.frame, frame.offset)
      none
    }
    :revert(wanted) => {
      restored = session.revert(wanted) catch Obstacle(obstacle) {
        fail explain_revert(wanted, obstacle)
      }

      step_lines.push(line_number)
      say_reverted(session.state, wanted, restored)
      none
    }
    :undo => {
      undone = session.undo() catch NothingToUndo(_) {
        fail Mistake { message: "there's nothing to undo" }
      }

      step_lines.push(line_number)
      say_undone(step_lines[undone.step], undone.offsets)
      none
    }
    // A script or a paste doesn't stop at a rejection, and would commit the rest without it.
    :commit if has_rejection => fail Mistake {
      message: "an earlier line was rejected, so type 'commit anyway' or 'cancel'",
    }
    :commit | :commit_anyway => :commit
    :cancel => :cancel("it was canceled")
  }
}

fn say_offset(name: Str, offset: Offset) fails io.Error { say("{name} {reports.describe(offset)}") }

fn say_reverted(state: Ledger, wanted: Revert, restored: Map<Text, Restored>) fails io.Error {
  var names = restored.keys()
  if wanted.names.is_empty() { names.extend(state.added_by(wanted.session)) }
  for name in names.sorted() {
    if restored.get(name) is some(changed) {
      say_offset(name, changed.frame.offset)
    } else {
      say("{name} stays, since session {wanted.session} added it")
    }
  }
}

fn say_undone(line_number: Int, offsets: Map<Text, Offset?>) fails io.Error {
  say("line {line_number} is undone")
  for name in offsets.keys().sorted() {
    if offsets[name] is some(offset) {
      say_offset(name, offset)
    } else {
      say("{name} is no longer a frame")
    }
  }
}

fn explain(wanted: Edit, refusal: Refusal) -> Mistake {
  message: Text = match refusal {
    :unknown_frame => "there's no frame named {wanted.frame}"
    :name_taken => "there's already a frame named {wanted.frame}"
    :out_of_limits(breach) => describe_breach(wanted.frame, breach)
    :no_session => panic("a Calibration's session is open")
  }

  Mistake { message }
}

fn explain_revert(wanted: Revert, obstacle: Obstacle) -> Mistake {
  number = wanted.session
  message: Text = match obstacle {
    :not_committed => return requests.not_committed("{number}")
    :nothing_to_revert => "session {number} has nothing to revert"
    :nothing_in(frame) => "session {number} has nothing to revert in {frame}"
    :changed_since(frame, axis) => "{frame} axis {axis.name} has changed since session {number}"
    :out_of_limits(frame, breach) => describe_breach(frame, breach)
  }

  Mistake { message }
}

fn describe_breach(frame: Str, breach: Breach) -> Text {
  "{frame} axis {breach.axis.name} would be {breach.value}, outside {breach.low}..{breach.high}"
}
