// Reads a session's lines and answers each, until one decides how the session ends.
part of console

type Decision = commit | cancel(Discard)

// Standard error didn't take the news that a line was rejected.
pub data LostReport {}

// What a session remembers of its lines so far.
type Dialog {
  line_number: Int = 0,        // of the latest one
  step_lines: List<Int> = [],  // the number of the line that made each of the session's steps
  has_rejection: Bool = false,
  has_lost_report: Bool = false,
}

fn answer_until_decided(edit session: Calibration, edit lines: Input) -> Decision
    fails journal.Failure | io.Error | LostReport | input.Changed {
  say(wording.opened(session.number))
  is_piped = not Terminal.is_terminal(:input)
  var dialog = Dialog {}
  while dialog.next_line(edit lines) is some(line) {
    invariant was_each_request_tried()
    invariant dialog.has_rejection or not was_any_rejected()
    invariant dialog.has_lost_report or was_each_rejection_reported()

    decision = dialog.answer(edit session, line) catch Rejection(rejection) {
      dialog.reject(rejection)
      continue
    }

    if is_piped and decision is some(:commit) {
      if dialog.has_lost_report { fail LostReport {} }
      return dialog.commit_if_last(edit lines)
    }

    if decision is some(made) { return made }
  }

  :cancel(:no_commit)
}

fn Dialog.next_line(edit self, edit lines: Input) -> List<u8>? fails io.Error | input.Changed {
  @line_number += 1
  lines.read_line()
}

// Carries out one line, and returns none if the session goes on.
fn Dialog.answer(edit self, edit session: Calibration, line: [u8]) -> Decision?
    fails Rejection | journal.Failure | io.Error {
  request = requests.parse(line) catch Mistake(mistake) { fail Rejection.mistake(mistake) }
  match try request {
    :change(wanted) => {
      frame = session.record(wanted) catch Refusal(refusal) {
        fail Rejection.edit(wanted.frame, refusal)
      }

      @confirm_step([wording.edited(wanted.frame, frame.offset)])
    }
    :revert(wanted) => {
      restored = session.revert(wanted) catch Obstacle(obstacle) {
        fail Rejection.revert(wanted.session, obstacle)
      }

      @confirm_step(wording.reverted(session.state, wanted, restored))
    }
    :undo => {
      undone = session.undo() catch NothingToUndo(_) { fail Rejection.nothing_to_undo }
      @confirm_step(wording.undone(@step_lines[undone.step], undone.offsets))
    }
    // A script or a paste doesn't stop at a rejection, and would commit the rest without it.
    :commit if @has_rejection => fail Rejection.commit_after_rejection
    :commit | :commit_anyway => return :commit
    :cancel => return :cancel(:canceled)
  }

  none
}

// Notes that the latest line made a step, and answers it.
fn Dialog.confirm_step(edit self, answers: [Text]) fails io.Error {
  @step_lines.push(@line_number)
  for text in answers { say(text) }
}

// Reads what follows a piped commit. Whoever sent more would take it that all of it was applied.
fn Dialog.commit_if_last(edit self, edit lines: Input) -> Decision fails io.Error | input.Changed {
  commit_line = @line_number
  while @next_line(edit lines) is some(line) {
    is_skipped = (requests.parse(line) is none) catch _ { false }
    if is_skipped { continue }

    // If this report is lost, the exit code still says that the session is discarded.
    @reject(:follows_commit(commit_line))
    return :cancel(:line_after_commit)
  }

  :commit
}

fn Dialog.reject(edit self, rejection: Rejection) {
  @has_rejection = true
  report_rejection(@line_number, rejection) catch _ { @has_lost_report = true }
}

fn report_rejection(line_number: Int, rejection: Rejection) fails LostReport {
  claim if succeeds { Stderr.write returned :done }

  // print_error makes what was typed safe to show, but doesn't tell whether it was written.
  if Stderr.write(wording.rejected(line_number)) is :failed(_) { fail LostReport {} }
  io.print_error(rejection.reason())
}
