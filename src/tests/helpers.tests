// What most tests of the whole program use: a cell, its commands, and what they should print.
import time
import journal/journal
import model/frames { Limits, Offset }
import model/ledger { Edit }
import server/scenarios { CommandResult, HostProcess, becomes_true, run_command, start_command }
import ../main { with_empty_disk }
import ./plain_input { Typed }

pub const opened = "is open: add, jog or limit frames, then commit or cancel\n"

pub const first_session = """
  add vise x=500:495..505 rz=90:88..92
  add gripper z=120:119..121
  commit
  """

pub const first_offsets = """
  frame          x      y        z     rx     ry      rz
  gripper    0.000  0.000  120.000  0.000  0.000   0.000
  vise     500.000  0.000    0.000  0.000  0.000  90.000

  """

pub const two_jogs = "jog vise x=0.25 rz=-1\njog gripper z=-0.5\n"

pub const jogged_offsets = """
  frame          x      y        z     rx     ry      rz
  gripper    0.000  0.000  119.500  0.000  0.000   0.000
  vise     500.250  0.000    0.000  0.000  0.000  89.000

  """

// Runs a scene in which the first session has been committed.
pub fn with_cell(scene: fn()) {
  with_empty_disk(() => {
    expect calibrate(first_session).exit_code == 0
    scene()
  })
}

pub const every_reader = ["show", "history vise", "sessions", "compare 1 9999-12-31"]

pub fn calibrate(lines: Str) -> CommandResult { run_command("cell session ann", input: lines) }

// Returns what a command prints, which has to succeed with nothing to warn of.
pub fn output_of(command: Str) -> Text {
  result = run_command("cell {command}")
  expect (result.exit_code, result.stderr) == (0, "")
  result.stdout
}

// Returns what a command prints, with one space between words, and without the times.
pub fn words_of(command: Str) -> List<Text> {
  output_of(command)
    .lines()
    .map(line => line.words().filter(word => time.parse(word) is none).join(" "))
}

// What a session answers when it has put a frame at this offset.
pub fn answer_for(
  frame: Str,
  x: Str = "0.000",
  y: Str = "0.000",
  z: Str = "0.000",
  rx: Str = "0.000",
  ry: Str = "0.000",
  rz: Str = "0.000",
) -> Text {
  "{frame} x={x} y={y} z={z} rx={rx} ry={ry} rz={rz}\n"
}

// Checks a session's exit code, its output after the first line, and a part of its errors.
pub fn check_session(number: Int, technician: Str, input: Str, expected: CommandResult) {
  result = run_command("cell session {technician}", input: input)
  expect result.exit_code == expected.exit_code
  expect result.stdout == "session {number} {opened}{expected.stdout}"
  expect result.stderr.contains(expected.stderr)
}

// Starts a session, and leaves it open after two corrections.
pub fn session_under_way() -> HostProcess {
  process = start_command("cell session bob")
  process.type_text(two_jogs)
  expect becomes_true(1s, () => process.stdout().contains("z=119.500"))
  process
}

// Types a session's last lines, and closes its input.
pub fn finish_with(process: HostProcess, lines: Str) {
  process.type_text(lines)
  process.close_input()
}

// Journals a session that adds a frame, under a name that the command may no longer accept.
pub fn add_to_journal(name: Str) {
  var session = journal.begin("cell", "ann")
  limits = Limits { high: Offset { x: 2 } }
  _ = session.record(Edit { frame: name, change: :add(Offset { x: 1 }, limits) }) catch e {
    session.cancel()
    fail e
  }

  session.commit()
}

pub type TypedLines = List<Typed> where it.size <= 5
