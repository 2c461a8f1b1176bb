// The words of a session's answers and rejections. The other modules only decide which to give.
import model/frames { Axis, Breach, Offset }
import model/ledger { Ledger, Obstacle, Refusal, Restored, Revert }
import ./requests { Mistake, Verb }

pub fn opened(session: Int) -> Text {
  "session {session} is open: add, jog or limit frames, then commit or cancel"
}

pub fn committed(session: Int) -> Text { "session {session} is committed" }

// Why a session isn't committed.
pub table Discard   | reason: Str {
  canceled          | "it was canceled"
  no_commit         | "the input ended without a commit"
  line_after_commit | "a line followed its commit"
  failed            | "reading, journaling or answering a line failed"
}

pub fn discarded(session: Int, why: Discard) -> Text {
  "session {session} is discarded: {why.reason}"
}

pub fn describe(offset: Offset) -> Text {
  Axis.all.map(axis => "{axis.name}={offset.on(axis)}").join(" ")
}

pub fn edited(frame: Str, offset: Offset) -> Text { "{frame} {describe(offset)}" }

// Returns the lines that answer a revert.
pub fn reverted(state: Ledger, wanted: Revert, restored: Map<Text, Restored>) -> List<Text> {
  var names = restored.keys()
  if wanted.names.is_empty() { names.extend(state.added_by(wanted.session)) }
  names.sorted().map(name => match restored.get(name) {
    some(changed) => edited(name, changed.frame.offset)
    none => "{name} stays, since session {wanted.session} added it"
  })
}

// Returns the lines that answer the undo of the line with this number.
pub fn undone(line_number: Int, offsets: Map<Text, Offset?>) -> List<Text> {
  var lines: List<Text> = ["line {line_number} is undone"]
  for name in offsets.keys().sorted() {
    lines.push(match offsets[name] {
      some(offset) => edited(name, offset)
      none => "{name} is no longer a frame"
    })
  }

  lines
}

// Why a line is rejected.
pub type Rejection =
  | mistake(Mistake)
  | edit(frame: Text, refusal: Refusal)
  | revert(session: Size, obstacle: Obstacle)
  | nothing_to_undo
  | commit_after_rejection
  | follows_commit(commit_line: Int)

// This comes before a rejection's reason, on the same line.
pub fn rejected(line_number: Int) -> Text { "line {line_number} is rejected: " }

pub fn Rejection.reason(self) -> Text {
  match self {
    :mistake(mistake) => explain_mistake(mistake)
    :edit(frame, refusal) => explain_refusal(frame, refusal)
    :revert(session, obstacle) => explain_obstacle(session, obstacle)
    :nothing_to_undo => "there's nothing to undo"
    :commit_after_rejection => "an earlier line was rejected, so type 'commit anyway' or 'cancel'"
    :follows_commit(commit_line) => "nothing may follow the commit on line {commit_line}"
  }
}

table usage(verb: Verb) -> Str {
  :add    => "add FRAME AXIS=START:LOW..HIGH ..."
  :jog    => "jog FRAME AXIS=AMOUNT ..."
  :limit  => "limit FRAME AXIS=LOW..HIGH"
  :revert => "revert N [FRAME ...]"
  :undo   => "undo"
}

fn explain_mistake(mistake: Mistake) -> Text {
  match mistake {
    :inner_return => "a carriage return can't be inside a line"
    :not_utf8 => "the line isn't UTF-8"
    :unknown_verb => "expected add, jog, limit, revert, undo, commit or cancel"
    :malformed(verb) => "expected {usage(verb)}"
    :name_not_ascii(first) =>
      "a new frame's name has to be ASCII, but this one has U+{Int(first).hex(4).upper_ascii()}"
    :bad_name => "a frame's name can't have '=', a space or a control character"
    :huge_session(digits) => not_committed(digits)
    :unknown_axis(name) => "'{name}' isn't an axis: use x, y, z, rx, ry or rz"
    :repeated_axis(axis) => "axis {axis.name} is given twice"
    :low_above_high(axis) => "axis {axis.name}: the low limit is above the high one"
    :bad_number(axis, text) => "axis {axis.name}: '{text}' isn't a number within a trillion of 0, with at most 3 decimal places"
  }
}

fn explain_refusal(frame: Str, refusal: Refusal) -> Text {
  match refusal {
    :unknown_frame => "there's no frame named {frame}"
    :name_taken => "there's already a frame named {frame}"
    :out_of_limits(breach) => explain_breach(frame, breach)
    :no_session => panic("a Calibration's session is open")
  }
}

fn explain_obstacle(session: Size, obstacle: Obstacle) -> Text {
  match obstacle {
    :not_committed => not_committed("{session}")
    :nothing_in(frame) => "session {session} has nothing to revert in {frame}"
    :nothing_to_revert => "session {session} has nothing to revert"
    :changed_since(frame, axis) => "{frame} axis {axis.name} has changed since session {session}"
    :out_of_limits(frame, breach) => explain_breach(frame, breach)
  }
}

fn not_committed(session: Str) -> Text { "session {session} isn't committed" }

fn explain_breach(frame: Str, breach: Breach) -> Text {
  "{frame} axis {breach.axis.name} would be {breach.value}, outside {breach.low}..{breach.high}"
}
