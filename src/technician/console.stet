// Runs a calibration session from standard input.
pub module

import io
import journal/journal { Calibration }
import model/ledger { NothingToUndo, Obstacle, Refusal }
import ./input { Input }
import ./requests { Mistake }
import ./wording { Discard, Rejection }

type Decision = commit | cancel(Discard)

// Standard error didn't take the news that a line was rejected.
pub data LostReport {}

// Returns whether the session was committed.
pub fn calibrate(folder: Path, technician: Str) -> Bool
    fails journal.Failure | io.Error | LostReport | input.Changed {
  // Once it's committed, nothing can make it look as if it wasn't, or a script would repeat it.
  claim (succeeds and result) == (Calibration.commit returned _)

  // Nothing is committed unless a commit was typed.
  claim before Calibration.commit(_) {
    any requests.parse(_) returned request { request is some(:commit | :commit_anyway) }
  }

  // Once a line has been rejected, for any reason, only `commit anyway` commits the session.
  claim before Calibration.commit(_) {
    not was_any_rejected() or requests.parse returned some(:commit_anyway)
  }

  // Unless it's typed at a terminal, all of the input is read before a commit.
  claim before Calibration.commit(_) {
    Terminal.is_terminal(:input) returned true or last Input.read_line returned none
  }

  // Once its last line has been read, the input is found to be unchanged.
  claim before Calibration.commit(_) { Input.check_unchanged returned _ }
  claim before Input.read_line(_) { Input.check_unchanged never called }

  // No line that was read is passed over, nor is a cancel, an edit, a revert or an undo in it.
  claim before Calibration.commit(_) {
    after Input.read_line(_) returned some(line) { requests.parse(line) called }
  }

  claim before Calibration.commit(_) {
    requests.parse never returned some(:cancel)
      and after requests.parse(_) returned some(:change(wanted)) {
        Calibration.record(_, wanted) called
      }
  }

  claim before Calibration.commit(_) {
    after requests.parse(_) returned some(:revert(wanted)) { Calibration.revert(_, wanted) called }
  }

  claim before Calibration.commit(_) {
    after requests.parse(_) returned some(:undo) { Calibration.undo called }
  }

  // A piped session doesn't commit in silence after it has left out a line.
  claim before Calibration.commit(_) {
    Terminal.is_terminal(:input) returned true
      or ((after requests.parse(_) failed _ { Stderr.write returned :done })
        and (after Calibration.record(_, _) failed _ { Stderr.write returned :done })
        and (after Calibration.revert(_, _) failed _ { Stderr.write returned :done })
        and after Calibration.undo(_) failed _ { Stderr.write returned :done })
  }

  // Nor does a later report make up for one that was lost.
  claim before Calibration.commit(_) {
    Terminal.is_terminal(:input) returned true or report_rejection never failed
  }

  // The claims above see every line that's read.
  claim never uses io.Reader.read_line except [Input.read_line]

  // A print that's lost would change the exit code to 101.
  claim never uses Console except [io.write_stdout]

  // The input is only taken over once the session has begun, so that a refused one can be repeated.
  at_start = input.stat()
  var session = journal.begin(folder, technician)
  number = session.number
  decision = take_input(edit session, at_start) catch failure {
    discard(take session, :failed)
    fail failure
  }

  match decision {
    :commit => {
      session.commit()
      say(wording.committed(number)) catch e {
        io.print_error("{wording.committed(number)}, but that couldn't be printed: {e}")
      }

      true
    }
    :cancel(why) => {
      discard(take session, why)
      false
    }
  }
}

spec fn was_any_rejected() -> Bool {
  requests.parse failed _
    or Calibration.record failed _
    or Calibration.revert failed _
    or Calibration.undo failed _
    or report_rejection called
}

fn say(line: Str) fails io.Error { io.write_stdout("{line}\n") }

fn discard(take session: Calibration, why: Discard) {
  io.print_error(wording.discarded(session.number, why))
  session.cancel() catch failure { io.print_error("the cancel wasn't journaled: {failure}") }
}

fn take_input(edit session: Calibration, at_start: io.Stat?) -> Decision
    fails journal.Failure | io.Error | LostReport | input.Changed {
  var lines = Input.open(at_start)
  decision = take_requests(edit session, edit lines)
  lines.check_unchanged()
  decision
}

fn take_requests(edit session: Calibration, edit lines: Input) -> Decision
    fails journal.Failure | io.Error | LostReport | input.Changed {
  say(wording.opened(session.number))
  is_piped = not Terminal.is_terminal(:input)
  var line_number = 0, has_rejection = false, has_lost_report = false
  var step_lines = List<Int>()  // the line of each of the session's steps
  while lines.read_line() is some(line) {
    invariant has_rejection or not was_any_rejected()
    invariant requests.parse never returned some(:cancel)
    invariant after requests.parse(_) returned some(:change(wanted)) {
      Calibration.record(_, wanted) called
    }

    invariant after requests.parse(_) returned some(:revert(wanted)) {
      Calibration.revert(_, wanted) called
    }

    // Each undo has been tried too.
    invariant after requests.parse(_) returned some(:undo) { Calibration.undo called }
    invariant has_lost_report or report_rejection never failed
    invariant has_lost_report or after requests.parse(_) failed _ { Stderr.write returned :done }
    invariant has_lost_report
      or after Calibration.record(_, _) failed _ { Stderr.write returned :done }
    invariant has_lost_report
      or after Calibration.revert(_, _) failed _ { Stderr.write returned :done }
    invariant has_lost_report or after Calibration.undo(_) failed _ { Stderr.write returned :done }

    line_number += 1
    decision = answer(
      edit session,
      edit step_lines,
      line,
      line_number,
      has_rejection,
    ) catch Rejection(rejection) {
      report_rejection(line_number, rejection) catch _ { has_lost_report = true }
      has_rejection = true
      continue
    }

    if is_piped and decision is some(:commit) {
      if has_lost_report { fail LostReport {} }
      return commit_if_last(edit lines, line_number)
    }

    if decision is some(made) { return made }
  }

  :cancel(:no_commit)
}

// Reads what follows a piped commit. Whoever sent more would take it that all of it was applied.
fn commit_if_last(edit lines: Input, commit_line: Int) -> Decision fails io.Error | input.Changed {
  var line_number = commit_line
  while lines.read_line() is some(line) {
    line_number += 1
    is_skipped = (requests.parse(line) is none) catch _ { false }
    if is_skipped { continue }

    // If this is lost, the exit code still says that the session is discarded.
    report_rejection(line_number, :follows_commit(commit_line)) catch _ {}
    return :cancel(:line_after_commit)
  }

  :commit
}

fn report_rejection(line_number: Int, rejection: Rejection) fails LostReport {
  claim if succeeds { Stderr.write returned :done }

  // print_error makes what was typed safe to show, but doesn't tell whether it was written.
  if Stderr.write(wording.rejected(line_number)) is :failed(_) { fail LostReport {} }
  io.print_error(rejection.reason())
}

// Carries out one line, and returns none if the session goes on.
fn answer(
  edit session: Calibration,
  edit step_lines: List<Int>,
  line: [u8],
  line_number: Int,
  has_rejection: Bool,
) -> Decision? fails Rejection | journal.Failure | io.Error {
  request = requests.parse(line) catch Mistake(mistake) { fail Rejection.mistake(mistake) }
  match try request {
    :change(wanted) => {
      frame = session.record(wanted) catch Refusal(refusal) {
        fail Rejection.edit(wanted.frame, refusal)
      }

      step_lines.push(line_number)
      say(wording.edited(wanted.frame, frame.offset))
      none
    }
    :revert(wanted) => {
      restored = session.revert(wanted) catch Obstacle(obstacle) {
        fail Rejection.revert(wanted.session, obstacle)
      }

      step_lines.push(line_number)
      for text in wording.reverted(session.state, wanted, restored) { say(text) }
      none
    }
    :undo => {
      undone = session.undo() catch NothingToUndo(_) { fail Rejection.nothing_to_undo }
      step_lines.push(line_number)
      for text in wording.undone(step_lines[undone.step], undone.offsets) { say(text) }
      none
    }
    // A script or a paste doesn't stop at a rejection, and would commit the rest without it.
    :commit if has_rejection => fail Rejection.commit_after_rejection
    :commit | :commit_anyway => :commit
    :cancel => :cancel(:canceled)
  }
}
