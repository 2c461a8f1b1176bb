import cli
import io
import system
import journal/journal
import model/ledger { Ledger }
import server/wal
import technician/console
import technician/input
import technician/points { Point }
import technician/reports

// Memory and the log only change together, and nothing is ever trimmed from the log.
claim never uses Ledger.apply except [journal.replay, journal.save]
claim never uses wal.BlockingLog.append except [journal.save]
claim never uses wal.BlockingLog.checkpoint_if_due

// The log is only written under the folder's lock, and only read in a way that checks the marker.
claim never uses wal.read except [journal.read_files]
claim never uses journal.read_files except [journal.read]
claim never uses wal.open_blocking except [journal.open]
claim never uses wal.open except [journal.open]
claim never uses wal.open_existing except [journal.open]

// No frame is added under a name that could pass for another. A replay isn't held to this, since a
// journal may have older names.
claim before journal.save(_, _, _, event) {
  if event is :change(made) and made.change is :add(_, _) {
    made.frame.chars.all(c => c is '!'..='~' and c != '=')
  }
}

// Keeps a robot cell's frame offsets, in a journal in the folder CELL.
data Options { cell: cli.File, command: Command }
Options is cli.Cli { cell as "CELL", command as "COMMAND" }

type Command =
  | session(technician: Technician)  // calibrate, by the lines on standard input
  | show(frame: Text?)               // print the offsets, or one frame's with its limits
  | history(frame: Text)             // print every edit of a frame
  | sessions                         // list every session, with the frames that it edited
  // print what changed between two dates, times or session numbers
  | compare(from: Point, to: Point)

type Technician = Text
  where not it.is_blank(), "can't be blank",
    not it.chars.any(c => c.is_unsafe_to_print() or c == '\n'), "can't have control characters"

fn run(cell: Path, command: Command) -> u8 {
  report = match command {
    :session(technician) => return if console.calibrate(cell, technician) { 0 } else { 1 }
    :show(frame) => reports.show(journal.read(cell), frame)
    :history(frame) => reports.history(journal.read(cell), frame)
    :sessions => reports.sessions(journal.read(cell))
    :compare(from, to) => compare(journal.read(cell), from, to)
  }

  io.write_stdout(report)
  0
}

fn compare(state: Ledger, from: Point, to: Point) -> Text {
  for point in [from, to] {
    warning = point.clock_warning(state, Clock.now()) else continue
    io.print_error("offsets: {warning}")
  }

  reports.compare(state, from, to)
}

fn report_error(exit_code: u8, message: Str) -> u8 {
  io.report(exit_code, "offsets: {system.unquoted_line(message)}")
}

fn main() -> u8 {
  // A session that's committed exits with 0, and one that's reported as done is committed.
  claim if journal.Calibration.commit returned _ { result == 0 }
  claim if result == 0 {
    after journal.begin(_, _) returned _ { journal.Calibration.commit returned _ }
  }

  options = cli.read<Options>("offsets") catch e { return cli.report(e) }
  run(options.cell.path(), options.command) catch e {
    match e {
      reports.UnknownFrame(frame) => report_error(1, "there's no frame named {frame.name}")
      points.UnknownSession(session) => report_error(1, "there's no session {session.number}")
      journal.Failure(failure) =>
        report_error(if failure is :commit_unknown(_) { 4 } else { 3 }, "{failure}")
      console.LostReport(_) => report_error(3, "a rejected line couldn't be reported")
      input.Changed(_) => report_error(3, "the input changed during the session")
      io.Error(reason) => report_error(3, "{reason}")
    }
  }
}
