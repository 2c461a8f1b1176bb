// Runs a calibration session from standard input, and commits or discards it.
pub module

part dialog

import io
import journal/journal { Calibration }
import model/ledger { NothingToUndo, Obstacle, Refusal }
import ./input { Input }
import ./requests { Mistake }
import ./wording { Discard, Rejection }

// Returns whether the session was committed.
pub fn calibrate(folder: Path, technician: Str) -> Bool
    fails journal.Failure | io.Error | LostReport | input.Changed {
  // Once it's committed, nothing can make it look as if it wasn't, or a script would repeat it.
  claim (succeeds and result) == (Calibration.commit returned _)

  // Nothing is committed unless a commit was typed.
  claim before Calibration.commit(_) {
    any requests.parse(_) returned request { request is some(:commit | :commit_anyway) }
  }

  // Once a line has been rejected, for any reason, only `commit anyway` commits the session.
  claim before Calibration.commit(_) {
    not was_any_rejected() or requests.parse returned some(:commit_anyway)
  }

  // Unless it's typed at a terminal, all of the input is read before a commit.
  claim before Calibration.commit(_) {
    Terminal.is_terminal(:input) returned true or last Input.read_line returned none
  }

  // Once its last line has been read, the input is found to be unchanged.
  claim before Calibration.commit(_) { Input.check_unchanged returned _ }
  claim before Input.read_line(_) { Input.check_unchanged never called }

  // No line that was read is passed over, nor is a cancel, an edit, a revert or an undo in it.
  claim before Calibration.commit(_) {
    after Input.read_line(_) returned some(line) { requests.parse(line) called }
  }

  claim before Calibration.commit(_) { was_each_request_tried() }

  // A piped session doesn't commit in silence after it has left out a line.
  claim before Calibration.commit(_) {
    Terminal.is_terminal(:input) returned true or was_each_rejection_reported()
  }

  // The claims above see every line that's read.
  claim never uses io.Reader.read_line except [Input.read_line]

  // A print that's lost would change the exit code to 101.
  claim never uses Console except [io.write_stdout]

  // The input is only taken over once the session has begun, so that a refused one can be repeated.
  at_start = input.stat()
  var session = journal.begin(folder, technician)
  number = session.number
  decision = {
    var lines = Input.open(at_start)
    decided = answer_until_decided(edit session, edit lines)
    lines.check_unchanged()
    decided
  } catch failure {
    discard(take session, :failed)
    fail failure
  }

  match decision {
    :commit => {
      session.commit()
      say(wording.committed(number)) catch e {
        io.print_error("{wording.committed(number)}, but that couldn't be printed: {e}")
      }

      true
    }
    :cancel(why) => {
      discard(take session, why)
      false
    }
  }
}

// Each edit, revert and undo that was read has since been tried, and no cancel was read.
spec fn was_each_request_tried() -> Bool {
  after requests.parse(_) returned some(request) {
    match request {
      :change(wanted) => Calibration.record(_, wanted) called
      :revert(wanted) => Calibration.revert(_, wanted) called
      :undo => Calibration.undo called
      :cancel => false
      :commit | :commit_anyway => true
    }
  }
}

// Something was written after each line that was left out, and a later report doesn't make up for
// one that was lost.
spec fn was_each_rejection_reported() -> Bool {
  (after requests.parse(_) failed _ { Stderr.write returned :done })
    and (after Calibration.record(_, _) failed _ { Stderr.write returned :done })
    and (after Calibration.revert(_, _) failed _ { Stderr.write returned :done })
    and (after Calibration.undo(_) failed _ { Stderr.write returned :done })
    and report_rejection never failed
}

spec fn was_any_rejected() -> Bool {
  requests.parse failed _
    or Calibration.record failed _
    or Calibration.revert failed _
    or Calibration.undo failed _
    or report_rejection called
}

fn say(line: Str) fails io.Error { io.write_stdout("{line}\n") }

fn discard(take session: Calibration, why: Discard) {
  io.print_error(wording.discarded(session.number, why))
  session.cancel() catch failure { io.print_error("the cancel wasn't journaled: {failure}") }
}
